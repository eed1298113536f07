// Helpers for the scenes. A Workbench is one person's hands on one bid: it finds items and quotes
// by name, and sends the calls that an up-to-date page would. A test only writes a call out to send
// it late, twice or as no page would.
import calls { Edit, Seen }
import test_tabs { BrowserTab, css }
import server/scenarios { TestClient }
import ./bid { Details }
import ./bids { library }
import ./history { story }
import ./people { invited }
import ./review { Review, ShownItem }
import ./roles { Role }
import ./sheet { Allowance, Markup, MarkupRule, Offer, Quote, Remark, Work }
import ./allowances
import ./overlaps
import ../share/money { Price }
import ../share/pricing { Pricing, lump_sum }
import ./markups
import ./quotes { OfferEdit }
import ./signing
import ./items
import ./swap { Swap }

pub data Workbench { client: TestClient, id: Text }

// Ann, an estimator, starts a bid with no work in it.
pub fn empty_bid() -> Workbench {
  (client, _) = invited("ann", :estimator)
  Workbench { client, id: client.send(Server.bids.start(none, library())) }
}

// The same, with five items in two trades.
pub fn bid_with_work() -> Workbench {
  ann = empty_bid()
  ann.add_items("Concrete", "Footings\nSlab\nSidewalks")
  ann.add_items("Roofing", "Membrane\nFlashing")
  ann
}

// Someone else, on the same bid.
pub fn Workbench.colleague(self, name: Str, role: Role) -> Workbench {
  Workbench { client: invited(name, role).0, id: @id }
}

pub fn Workbench.open(self, tab: Str) -> BrowserTab { @client.open_tab("/bids/{@id}?tab={tab}") }

pub fn Workbench.review(self) -> Review { @client.send(Server.review.of_bid(@id)) }

pub fn Workbench.last_event(self) -> Text { copy story(@client, @id)[0] }

// `name` may begin with the item's trade, as in "Roofing/Permits".
pub fn Workbench.item(self, name: Str) -> ShownItem {
  named =
    @review().items.filter(it => name == it.work.name or name == "{it.work.trade}/{it.work.name}")
  copy (named.first() else panic("no such item"))
}

pub fn Workbench.add_items(self, trade: Str, lines: Str) {
  @client.send(Server.items.add(@id, trade, lines))
}

pub fn Workbench.rename_item(self, name: Str, new_name: Str) {
  item = @item(name)
  renaming = Edit.of(item.work, Work { ..item.work, name: new_name })
  _ = @client.send(Server.items.update(@id, item.id, renaming))
}

pub fn Workbench.move_item(self, name: Str, trade: Str) {
  item = @item(name)
  move = Edit.of(item.work, Work { ..item.work, trade })
  _ = @client.send(Server.items.update(@id, item.id, move))
}

pub fn Workbench.remove_item(self, name: Str) {
  @client.send(Server.items.remove(@id, Seen.of(@item(name))))
}

pub fn Workbench.quote(self, company: Str) -> Quote {
  copy (@review().quotes.first_where(it => it.offer.company == company) else panic("no such quote"))
}

pub fn Workbench.add_quote(self, company: Str, price: Price, includes: [Str]) {
  item_ids = includes.map(name => @item(name).id)
  @client.send(Server.quotes.add(@id, Offer { company, price, item_ids }))
}

// The names of the items that a quote includes, in the order of the work.
pub fn Workbench.includes(self, company: Str) -> List<Text> {
  ids = @quote(company).offer.item_ids
  @review().items.filter(it => ids.has(it.id)).map(it => Text(it.work.name))
}

pub fn Workbench.choose(self, company: Str, is_chosen: Bool = true) {
  @client.send(Server.quotes.set_chosen(@id, Seen.of(@quote(company)), is_chosen))
}

// If the server offers no swap for this quote, this makes one up for it to refuse.
pub fn Workbench.swap_for(self, company: Str) -> Swap {
  quote = @quote(company)
  made_up = Swap {
    quote_id: quote.id,
    offer: quote.offer,
    replaces: [],
    difference: 0,
    fills: 0,
    doubles: 0,
  }

  copy (@review().swaps.first_where(it => it.quote_id == quote.id) else made_up)
}

pub fn Workbench.swap_in(self, company: Str) {
  @client.send(Server.quotes.swap_in(@id, Seen.of(@swap_for(company))))
}

pub fn Workbench.remove_quote(self, company: Str) {
  @client.send(Server.quotes.remove(@id, Seen.of(@quote(company))))
}

pub fn Workbench.reprice(self, company: Str, price: Price) {
  @edit_quote(company, offer => offer.price = price)
}

pub fn Workbench.set_includes(self, company: Str, includes: [Str]) {
  @edit_quote(company, offer => offer.item_ids = includes.map(name => @item(name).id))
}

pub fn Workbench.edit_quote(self, company: Str, change: fn(edit Offer) fails calls.CallError) {
  quote = @quote(company)
  var typed = copy quote.offer
  change(edit typed)
  _ = @client.send(
    Server.quotes.update(@id, quote.id, Edit.of(OfferEdit(quote.offer), OfferEdit(typed)))
  )
}

pub fn Workbench.edit_details(self, change: fn(edit Details)) {
  was = @review().details
  var typed = copy was
  change(edit typed)
  _ = @client.send(Server.bids.update(@id, Edit.of(was, typed)))
}

pub fn Workbench.archive(self, is_archived: Bool = true) {
  @client.send(Server.bids.set_archived(@id, is_archived))
}

pub fn Workbench.allow(self, name: Str, amount: Price) {
  @client.send(Server.allowances.add(@id, @item(name).id, Allowance { amount, basis: "" }))
}

pub fn Workbench.reguess(self, name: Str, amount: Price, basis: Str = "") {
  (item, typed) = (@item(name), Allowance { amount, basis })
  _ = @client.send(
    Server.allowances.update(@id, item.id, Edit.of(item.allowance else typed, typed))
  )
}

pub fn Workbench.remove_allowance(self, name: Str) {
  @client.send(Server.allowances.remove(@id, Seen.of(@item(name))))
}

pub fn Workbench.acknowledge(self, name: Str, reason: Remark = "Credit to come") {
  @client.send(Server.overlaps.acknowledge(@id, Seen.of(@item(name)), reason))
}

pub fn Workbench.reopen(self, name: Str) {
  @client.send(Server.overlaps.reopen(@id, Seen.of(@item(name))))
}

pub fn Workbench.markup(self, name: Str) -> Markup {
  @review().markups.first_where(it => it.markup.rule.name == name)?.markup
    else panic("no such markup")
}

pub fn Workbench.add_markup(self, name: Str, pricing: Pricing) {
  @client.send(Server.markups.add(@id, MarkupRule { name, pricing }))
}

pub fn Workbench.set_pricing(self, name: Str, pricing: Pricing) {
  @edit_markup(name, rule => rule.pricing = pricing)
}

pub fn Workbench.edit_markup(self, name: Str, change: fn(edit MarkupRule)) {
  markup = @markup(name)
  var typed = copy markup.rule
  change(edit typed)
  _ = @client.send(Server.markups.update(@id, markup.id, Edit.of(markup.rule, typed)))
}

pub fn Workbench.move_markup(self, name: Str, above: Str? = none) {
  @client.send(Server.markups.move(@id, @markup(name).id, above.map(other => @markup(other).id)))
}

pub fn Workbench.remove_markup(self, name: Str) {
  @client.send(Server.markups.remove(@id, Seen.of(@markup(name))))
}

pub fn Workbench.sign(self) {
  @client.send(Server.signing.sign(@id, Seen.of(@review().proposal)))
}

pub fn Workbench.withdraw(self) {
  @client.send(Server.signing.withdraw(@id, Seen.of(@review().proposal)))
}

// Acme and Brook are chosen and both include the slab. Crest isn't chosen, so the roof is two gaps.
pub fn bid_with_quotes() -> Workbench {
  ann = bid_with_work()
  ann.add_quote("Acme", 100_000, ["Footings", "Slab"])
  ann.add_quote("Brook", 40_000.50, ["Slab", "Sidewalks"])
  ann.add_quote("Crest", 70_000, ["Membrane"])
  ann.choose("Acme")
  ann.choose("Brook")
  ann
}

// It's ready to sign at $218,000.50, of which $8,000 is an allowance for the flashing.
pub fn finished_bid() -> Workbench {
  ann = bid_with_quotes()
  ann.choose("Crest")
  ann.allow("Flashing", 8_000)
  ann.acknowledge("Slab")
  ann
}

// It's ready to sign at $130,000. Acme and Brook both include the footings, which is acknowledged.
pub fn acknowledged_bid() -> Workbench {
  ann = empty_bid()
  ann.add_items("Concrete", "Slab\nFootings\nRebar")
  ann.add_quote("Acme", 100_000, ["Slab", "Footings"])
  ann.add_quote("Brook", 30_000, ["Footings", "Rebar"])
  ann.choose("Acme")
  ann.choose("Brook")
  ann.acknowledge("Footings")
  ann
}

// It's ready to sign at $150,000, of which $20,000 is an allowance for the rebar. Acme and Brook
// both include the curbs, which is acknowledged.
pub fn concrete_bid() -> Workbench {
  ann = empty_bid()
  ann.add_items("Concrete", "Slab\nRebar\nCurbs")
  ann.allow("Rebar", 20_000)
  ann.add_quote("Acme", 100_000, ["Slab", "Curbs"])
  ann.add_quote("Brook", 30_000, ["Curbs"])
  ann.choose("Acme")
  ann.choose("Brook")
  ann.acknowledge("Curbs")
  ann
}

// It's ready to sign at $1,183,053.43, on a cost of $1,000,000.
pub fn marked_up_bid() -> Workbench {
  ann = empty_bid()
  ann.add_items("Concrete", "Slab\nRebar")
  ann.add_quote("Acme", 900_000, ["Slab"])
  ann.choose("Acme")
  ann.allow("Rebar", 100_000)
  ann.add_markup("Bond", :of_total(1))
  ann.add_markup("General conditions", lump_sum(80_000))
  ann.add_markup("Contingency", :of_subtotal(2.5))
  ann.add_markup("Fee", :of_subtotal(5))
  ann.add_markup("Insurance", :of_total(0.75))
  ann
}

// It's ready to sign at $1,050,000, on a cost of $1,000,000.
pub fn three_trade_bid() -> Workbench {
  ann = empty_bid()
  ann.add_items("Concrete", "Slab\nRebar")
  ann.add_items("Roofing", "Membrane\nFlashing")
  ann.add_items("Steel", "Joists")
  ann.add_quote("Acme", 600_000, ["Slab"])
  ann.add_quote("Summit", 250_000, ["Membrane", "Flashing"])
  ann.add_quote("Crest", 50_000, ["Joists"])
  for company in ["Acme", "Summit", "Crest"] { ann.choose(company) }
  ann.allow("Rebar", 100_000)
  ann.add_markup("Fee", :of_subtotal(5))
  ann
}

// A trade's rows as the grid shows them: the item, its coverage, and the mark in each column.
pub fn grid_rows(tab: BrowserTab, trade: Str) -> List<Text> {
  rows = "section[aria-label='{trade}'] tbody tr"
  List.filled_by(tab.count(css(rows)), i => {
    row = "{rows}:nth-child({i + 1})"
    marks = List.filled_by(tab.count(css("{row} .mark")), column => {
      tab.name_of(css("{row} > :nth-child({column + 2}) .mark"))
    })

    (tab.texts(css("{row} :is(.item-name, .badge, .guess)")) + marks).join(" | ")
  })
}

// The total, the guesswork, the gaps and the open overlaps, as a bid's screen shows them.
pub fn figures(tab: BrowserTab) -> List<Text> { tab.texts(css(".figures dt + dd")) }

// Downloads the bid's spreadsheet, and returns its rows.
pub fn spreadsheet(tab: BrowserTab) -> List<Text> {
  tab.click("More for this bid")
  tab.click("Download a spreadsheet")
  tab.downloads()[0].text().lines().map(row => Text(row))
}
