import test_tabs { css, wait }
import server/scenarios
import ./estimate { item }
import ./main { play }
import ./workbench { bid_with_quotes, bid_with_work, figures }

with scenarios

test "a quote counts only while it's chosen, and then at its whole price" {
  play(() => {
    ann = bid_with_quotes()
    summary = ann.review().summary
    expect (summary.total, summary.gaps, summary.overlaps) == (140_000.50, 2, 1)

    ann.choose("Brook", is_chosen: false)
    expect ann.review().summary.total == 100_000 and ann.item("Sidewalks").coverage is :gap
    expect ann.last_event() == "ann set aside Brook’s quote of $40,000.50"
  })
}

test "a quote has to include listed work, and isn't entered twice" {
  play(() => {
    ann = bid_with_quotes()
    expect ann.add_quote("Dale", 5, []) fails e and e.message.contains("Tick at least one item")
    expect ann.add_quote(" ACME", 100_000, ["Slab", "Footings", "Slab"]) fails e
      and e.message == "That quote has already been entered."

    // The same company may quote an alternate.
    ann.add_quote("Acme", 60_000, ["Footings"])
    expect ann.review().quotes.size == 4
  })
}

test "a price of nothing, or less, is refused even without the page" {
  play(() => {
    ann = bid_with_work()
    price = each("1", "0", "-5", "0.001", "10000000000.01")
    offer = `{"company":"Acme","item_ids":[1],"notes":"","price":` + price + "}"
    reply =
      ann.client.post("/_calls/quotes/add", `{"bid_id":"` + ann.id + `","offer":` + offer + "}")
    expect ann.review().quotes.size == (if price == "1" { 1 } else { 0 })
    expect (reply.status() < 300) == (price == "1")
  })
}

test "nobody chooses or removes a quote that has changed since they saw it" {
  play(() => {
    ann = bid_with_quotes()
    seen = ann.quote("Crest")
    ann.colleague("bo", :estimator).reprice("Crest", 700_000)
    expect ann.last_event() == "bo edited Crest’s quote: $70,000 became $700,000"
    expect ann.client.send(Server.quotes.set_chosen(ann.id, Seen.of(seen), true)) fails e
      and e.code == "changed_elsewhere"
    expect ann.client.send(Server.quotes.remove(ann.id, Seen.of(seen))) fails e
      and e.code == "changed_elsewhere"
    expect ann.review().summary.total == 140_000.50 and ann.review().quotes.size == 3
  })
}

test "removing an item takes nothing off a quote's price, and never leaves a quote empty" {
  play(() => {
    ann = bid_with_quotes()
    ann.remove_item("Slab")
    expect ann.review().summary.total == 140_000.50
    expect ann.quote("Acme").offer.item_ids == [ann.item("Footings").id]
    expect ann.remove_item("Footings") fails e
      and e.message == "That's all that Acme quoted for. Edit or remove their quote first."
  })
}

test "a quote still takes notes once a removed item has made it the same as another" {
  play(() => {
    ann = bid_with_quotes()
    ann.add_quote("Acme", 100_000, ["Footings"])
    ann.remove_item("Slab")
    ann.edit_quote("Acme", offer => offer.notes = "Excludes rock.")
    expect ann.quote("Acme").offer.notes == "Excludes rock."
  })
}

// Old sheets, and those that have lost an item, may hold twins.
test "an edit is refused just when it turns a quote into the twin of another" {
  var offers = List<Offer>()
  for company in ["Acme", "ACME", "Brook"] {
    offers.push(Offer { company, price: 100, item_ids: [1] })
    offers.push(Offer { company, price: 200, item_ids: [1] })
    offers.push(Offer { company, price: 100, item_ids: [2] })
  }

  (was, other, typed) = (each(offers), each(offers), Offer { ..each(offers), notes: "No rock." })
  var sheet = Sheet {
    items: [item(1), item(2)],
    quotes: [Quote { id: 3, offer: was }, Quote { id: 4, offer: other }],
    next_id: 5,
  }

  is_new_twin = terms_of(typed) == terms_of(other) and terms_of(typed) != terms_of(was)
  expect (set_offer(edit sheet, 3, typed) succeeds) == not is_new_twin
  expect sheet.quotes.map(it => copy it.offer) == [if is_new_twin { was } else { typed }, other]
}

fn terms_of(offer: Offer) -> Text {
  "{offer.company.lower_ascii()}, {offer.price}, {offer.item_ids[0]}"
}

test "an item that's removed while a quote is being typed is left out of it" {
  play(() => {
    ann = bid_with_work()
    (slab, footings) = (ann.item("Slab"), ann.item("Footings"))
    ann.remove_item("Slab")
    offer = Offer { company: "Dale", price: 5, item_ids: [slab.id, footings.id] }
    ann.client.send(Server.quotes.add(ann.id, offer))
    expect ann.quote("Dale").offer.item_ids == [footings.id]
  })
}

test "the history says which items went into a quote, and which came out" {
  play(() => {
    ann = bid_with_quotes()
    ann.set_includes("Crest", ["Flashing"])
    expect ann.last_event() == "ann edited Crest’s quote: “Membrane” is out, “Flashing” is in"
  })
}

// ## Through the page

test "an estimator enters a quote as it's written, chooses it, and corrects it" with test_tabs {
  play(() => {
    tab = bid_with_work().open("quotes")
    tab.click("Enter a quote")
    tab.type("Subcontractor", "Acme")
    tab.type("Whole price", "1,250,000.50")
    tab.type("Exclusions and notes", "No winter heat.")
    tab.click("Save quote")
    expect tab.is_visible("Tick at least one item that the quote includes.")
    tab.click("All of Concrete")
    tab.click("Sidewalks")
    tab.click("Flashing")
    tab.click("Save quote")
    expect tab.texts(css("tbody tr"))
      == ["Acme Concrete, Roofing Footings, Slab, Flashing No winter heat. $1,250,000.50 Choose"]
    expect figures(tab) == ["$0", "$0", "5", "0"]

    tab.click("Choose Acme")
    tab.click("Edit Acme’s quote")
    tab.type("Whole price", "0")
    tab.click("Save quote")
    expect tab.is_visible("Enter an amount from $0.01 to $10 billion.")
    tab.type("Whole price", "125,000")
    tab.click("Slab")
    tab.click("Save quote")
    expect tab.texts(css("tbody tr"))
      == ["Acme Concrete, Roofing Footings, Flashing No winter heat. $125,000 Chosen"]
    expect figures(tab) == ["$125,000", "$0", "3", "0"]

    tab.click("Edit Acme’s quote")
    tab.click("Remove quote")
    tab.click("Remove")
    expect tab.is_visible("No quotes yet") and figures(tab) == ["$0", "$0", "5", "0"]
  })
}

test "an edit doesn't overwrite a colleague's new price until the person says so" with test_tabs {
  play(() => {
    ann = bid_with_quotes()
    tab = ann.open("quotes")
    tab.click("Edit Acme’s quote")
    tab.type("Whole price", "99,000")
    ann.colleague("bo", :estimator).reprice("Acme", 105_000)
    tab.click("Save quote")
    expect ann.quote("Acme").offer.price == 105_000
    tab.click("Keep mine")
    tab.click("Save quote")
    expect ann.quote("Acme").offer.price == 99_000
  })
}

test "two estimators who both go to choose a quote leave it chosen" with test_tabs {
  play(() => {
    ann = bid_with_quotes()
    tab = ann.open("grid")
    ann.colleague("bo", :estimator).choose("Crest")
    wait(200ms)
    tab.click("Choose Crest")
    expect ann.last_event() == "bo chose Crest’s quote of $70,000"
  })
}

test "an edit that has been undone doesn't stop a quote from being chosen or removed" {
  play(() => {
    ann = bid_with_quotes()
    (acme, crest) = (Seen.of(ann.quote("Acme")), Seen.of(ann.quote("Crest")))
    for (company, includes) in [("Acme", ["Footings", "Slab"]), ("Crest", ["Membrane"])] {
      ann.set_includes(company, ["Flashing"])
      ann.set_includes(company, includes)
    }

    ann.client.send(Server.quotes.remove(ann.id, acme))
    ann.client.send(Server.quotes.set_chosen(ann.id, crest, true))
    expect ann.review().summary.total == 110_000.50
  })
}
