// Three made-up bids, for trying the app on a new server. None is signed, since only an executive
// can do that.
import calls
import server/backend { Tx, User }
import ../share/money { Price }
import ../share/pricing { Pricing, lump_sum }
import ./access
import ./bid { Bid, Details }
import ./changes
import ./sheet { Allowance, Item, Markup, MarkupRule, Name, Offer, Quote, Remark, Sheet, Work }
import ./state { State }

export mutation load(user: User, edit db: State, edit tx: Tx) {
  access.permit(user, :manage)
  if db.bids.size() > 0 {
    fail calls.invalid("The sample is only for a server that has no bids yet.")
  }

  on_the_hour = Moment.epoch() + 1h * ((tx.now - Moment.epoch()).ms() / 3_600_000)
  add(
    edit db,
    edit tx,
    "Riverside Branch Library",
    "City of Alder Falls",
    on_the_hour + 5h,
    library(),
  )
  add(edit db, edit tx, "Fire Station 9 Reroof", "Marlow County", on_the_hour + 26h, reroof())
  add(
    edit db,
    edit tx,
    "Hillcrest Dental Fit-Out",
    "Hillcrest Partners",
    on_the_hour + 197h,
    clinic(),
  )
}

fn add(edit db: State, edit tx: Tx, project: Name, client: Name, due: Moment, sheet: Sheet) {
  sample = Bid { details: Details { project, client, due }, sheet }
  _ = changes.start(edit db, edit tx, sample, "loaded this sample bid")
}

// It's bid day, and there are gaps and overlaps to settle.
fn library() -> Sheet {
  var made = SampleSheet {}
  made.list("Sitework", [
    "Clearing", "Excavation", "Site utilities", "Asphalt paving", "Landscaping",
  ])
  made.list("Concrete", ["Footings", "Slab on grade", "Rebar", "Sidewalks and curbs"])
  made.list("Steel", ["Structural frame", "Metal deck", "Stairs and railings"])
  made.list("Roofing", ["Roof membrane", "Roof insulation", "Flashing", "Skylights"])
  made.list("Mechanical", ["Plumbing", "Rooftop units", "Ductwork", "Controls"])
  made.list("Electrical", ["Power", "Lighting", "Fire alarm", "Data cabling"])

  made.choose(
    "Granite Earthworks",
    412_000,
    ["Clearing", "Excavation", "Site utilities"],
    "Excludes rock.",
  )
  made.choose("Blacktop Paving", 148_500, ["Asphalt paving", "Sidewalks and curbs"])
  made.receive("Dunmore Civil", 574_000, [
    "Clearing", "Excavation", "Site utilities", "Asphalt paving",
  ])
  made.choose("Keystone Concrete", 538_900, [
    "Footings",
    "Slab on grade",
    "Rebar",
    "Sidewalks and curbs",
  ])
  made.receive("Ortega & Sons", 471_250, ["Footings", "Slab on grade"], "Rebar by others.")
  made.receive("Tri-State Rebar", 88_400, ["Rebar"])
  made.choose("Ironline Fabricators", 689_000, ["Structural frame", "Metal deck"])
  made.receive("Northern Steel", 771_500, ["Structural frame", "Metal deck", "Stairs and railings"])
  made.choose(
    "Summit Roofing",
    264_800,
    ["Roof membrane", "Roof insulation", "Flashing"],
    "20-year warranty.",
  )
  made.receive("Apex Exteriors", 291_000, [
    "Roof membrane", "Roof insulation", "Flashing", "Skylights",
  ])
  made.choose("Clearwater Plumbing", 218_300, ["Plumbing"])
  made.choose("Breeze Mechanical", 496_000, ["Rooftop units", "Ductwork", "Controls"])
  made.choose("Volt Electric", 603_750, ["Power", "Lighting", "Fire alarm"], "Holds for 30 days.")
  made.choose("Sentry Systems", 97_200, ["Controls", "Fire alarm"])

  made.allow("Landscaping", 65_000, "18,500 sq ft at $3.50, from the Eastside Clinic job.")
  made.allow("Skylights", 42_000, "Six units at $7,000, installed.")

  made.mark_up("General conditions", lump_sum(285_000))
  made.mark_up("Fee", :of_subtotal(4))
  made.mark_up("Bond", :of_total(1))
  made.sheet
}

// This one is ready to sign.
fn reroof() -> Sheet {
  var made = SampleSheet {}
  made.list("Roofing", ["Tear-off", "Roof membrane", "Gutters", "Deck repairs"])
  made.list("Mechanical", ["Reset rooftop units"])
  made.choose("Summit Roofing", 186_400, ["Tear-off", "Roof membrane", "Gutters"])
  made.receive("Apex Exteriors", 179_900, ["Tear-off", "Roof membrane"], "Gutters by others.")
  made.choose("Breeze Mechanical", 14_250, ["Reset rooftop units"])
  made.allow("Deck repairs", 12_000, "A tenth of the deck, which can't be seen until tear-off.")
  made.sheet
}

// The quotes have only begun to come in.
fn clinic() -> Sheet {
  var made = SampleSheet {}
  made.list("Finishes", ["Partitions", "Ceilings", "Flooring", "Painting", "Casework"])
  made.list("Mechanical", ["Plumbing", "Medical gas"])
  made.choose("Level Five Drywall", 84_600, ["Partitions", "Ceilings"])
  made.sheet
}

// Builds a sheet from the names of its items.
data SampleSheet { sheet: Sheet = Sheet {} }

fn SampleSheet.list(edit self, trade: Name, names: [Name]) {
  for name in names {
    id = @sheet.new_id()
    @sheet.items.push(Item { id, work: Work { trade, name } })
  }
}

fn SampleSheet.receive(
  edit self,
  company: Name,
  price: Price,
  includes: [Str],
  notes: Remark = "",
) {
  item_ids = @sheet.items.filter(item => includes.has(item.work.name)).map(item => item.id)
  id = @sheet.new_id()
  @sheet.quotes.push(Quote { id, offer: Offer { company, price, item_ids, notes } })
}

fn SampleSheet.choose(edit self, company: Name, price: Price, includes: [Str], notes: Remark = "") {
  @receive(company, price, includes, notes)
  @sheet.quotes[@sheet.quotes.size - 1].is_chosen = true
}

fn SampleSheet.allow(edit self, name: Str, amount: Price, basis: Remark) {
  for edit item in @sheet.items {
    if item.work.name == name { item.allowance = Allowance { amount, basis } }
  }
}

fn SampleSheet.mark_up(edit self, name: Name, pricing: Pricing) {
  id = @sheet.new_id()
  @sheet.markups.push(Markup { id, rule: MarkupRule { name, pricing } })
}
