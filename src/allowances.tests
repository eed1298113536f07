import test_tabs { css }
import server/scenarios
import ./main { play }
import ./workbench { bid_with_quotes, concrete_bid, figures, grid_rows }

with scenarios

test "an allowance fills a gap, and can be changed or removed" {
  play(() => {
    ann = bid_with_quotes()
    ann.allow("Flashing", 8_000)
    summary = ann.review().summary
    expect (summary.total, summary.guesswork, summary.gaps) == (148_000.50, 8_000, 1)

    change = Edit.of(
      Allowance { amount: 8_000, basis: "" },
      Allowance { amount: 9_500, basis: "Last job" },
    )
    updating = Server.allowances.update(ann.id, ann.item("Flashing").id, change)
    _ = ann.client.send(updating)
    expect ann.last_event() == "ann changed the allowance for “Flashing” from $8,000 to $9,500"
    expect ann.client.send(updating) fails e and e.code == "changed_elsewhere"

    ann.remove_allowance("Flashing")
    expect ann.review().summary.total == 140_000.50 and ann.item("Flashing").coverage is :gap
    expect ann.client.send(updating) fails e and e.message == "Someone has removed that allowance."
  })
}

test "an item that has just been covered gets no allowance on top" {
  play(() => {
    ann = bid_with_quotes()
    ann.allow("Flashing", 8_000)
    expect ann.allow(each("Flashing", "Footings"), 1) fails e
      and e.message.contains("has just covered")
    expect ann.review().summary.guesswork == 8_000
  })
}

test "a late quote doesn't make an allowance vanish from the total" {
  play(() => {
    ann = bid_with_quotes()
    ann.allow("Membrane", 65_000)
    ann.choose("Crest")
    expect ann.review().summary.total == 275_000.50 and ann.item("Membrane").coverage is :overlap
  })
}

// ## Through the page

test "an estimator fills a gap from the grid, changes the guess, and removes it" with test_tabs {
  play(() => {
    tab = bid_with_quotes().open("grid")
    tab.click("Add an allowance for Flashing")
    tab.type("Amount", "8,000")
    tab.click("Save allowance")
    expect figures(tab) == ["$148,000.50", "$8,000", "1", "1"]

    tab.click("Edit the allowance for Flashing")
    tab.type("Amount", "9500")
    tab.click("Save allowance")
    expect grid_rows(tab, "Roofing")[1] == "Flashing | Allowance | $9,500 | Left out"

    tab.click("Edit the allowance for Flashing")
    tab.click("Remove allowance")
    expect figures(tab) == ["$140,000.50", "$0", "2", "1"] and not tab.is_visible("Save allowance")
  })
}

test "someone who is typing an allowance is told that a colleague has filled the gap"
    with test_tabs {
  play(() => {
    ann = bid_with_quotes()
    tab = ann.open("grid")
    tab.click("Add an allowance for Membrane")
    tab.type("Amount", "65,000")
    ann.colleague("bo", :estimator).choose("Crest")
    tab.click("Save allowance")
    expect tab.is_visible("Someone has just covered “Membrane”, so it needs no allowance.")
    expect ann.review().summary.guesswork == 0
  })
}

test "the form for an allowance mentions an unchosen quote only if that includes the item"
    with test_tabs {
  play(() => {
    tab = bid_with_quotes().open("grid")
    name = each("Membrane", "Flashing")
    tab.click("Add an allowance for {name}")
    expect tab.has_text(css("dialog"), "Crest’s quote includes this item") == (name == "Membrane")
  })
}

// With no delay, the press is sent before the screen has heard of the change.
test "removing an allowance that a colleague has just changed is stopped once" with test_tabs {
  delay = each(0s, 5s)
  play(() => {
    ann = concrete_bid()
    (tab, bo) = (ann.open("grid"), ann.colleague("bo", :estimator))
    tab.click("Edit the allowance for Rebar")
    bo.reguess("Rebar", 25_000)
    test_tabs.wait(delay)
    tab.click("Remove allowance")
    expect ann.review().summary.total == 155_000 and tab.has_text(css("body"), "changed since")

    tab.click("Remove allowance")
    expect ann.last_event() == "ann removed the allowance of $25,000 for “Rebar”"
    expect figures(tab)[0] == "$130,000" and ann.item("Rebar").coverage is :gap
  })
}
