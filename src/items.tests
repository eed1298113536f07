import test_tabs { css, role }
import server/scenarios
import ./bids { library }
import ./main { play }
import ./workbench { Workbench, bid_with_quotes, bid_with_work, concrete_bid, empty_bid }

with scenarios

fn listed(reader: Workbench) -> List<Text> {
  reader.review().items.map(item => "{item.work.trade}: {item.work.name}")
}

test "pasted lines become items, which stay with their trade however it's spelled" {
  play(() => {
    ann = empty_bid()
    ann.add_items("Concrete", " Footings \r\n\r\nSlab\n")
    ann.add_items("Roofing", "Membrane")
    ann.add_items(" concrete", "Curbs")
    expect listed(ann)
      == ["Concrete: Footings", "Concrete: Slab", "Concrete: Curbs", "Roofing: Membrane"]
    expect ann.review().summary.gaps == 4
  })
}

test "a trade's only item can respell it, and later items follow" {
  play(() => {
    ann = concrete_bid()
    ann.add_items("hvac", "Ducts")
    ann.move_item("Ducts", "HVAC")
    expect ann.last_event() == "ann changed “Ducts” (hvac) to “Ducts” (HVAC)"
    ann.add_items("Hvac", "Fans")
    expect listed(ann)[3..] == ["HVAC: Ducts", "HVAC: Fans"]
  })
}

test "a list with a mistake in it adds nothing, and says why" {
  play(() => {
    ann = bid_with_work()
    too_many = List.filled_by(max_items - 4, i => "Item {i}").join("\n")
    for (lines, reason) in [
      ("Curbs\nSLAB", "“Slab” is already listed under Concrete."),
      ("Curbs\ncurbs", "“Curbs” is already listed under Concrete."),
      (" \n\u{a0}", "Enter at least one item."),
      ("Curbs\n{"x".repeat(121)}", "Each name needs 1 to 120 characters."),
      (too_many, "A bid can list up to 500 items."),
    ] {
      expect ann.add_items("Concrete", lines) fails e and e.message == reason
    }

    expect ann.review().items.size == 5
  })
}

test "a pasted item isn't listed again because of a stray space inside it" {
  play(() => {
    ann = empty_bid()
    ann.add_items("Concrete", "Slab on grade")
    expect ann.add_items("Concrete", each("Slab  on grade", "Slab\u{a0}on grade")) fails e
      and e.message == "“Slab on grade” is already listed under Concrete."
  })
}

test "an item can be renamed or moved to another trade, but not over someone else's edit" {
  play(() => {
    ann = bid_with_work()
    footings = ann.item("Footings")
    moving = Edit.of(footings.work, Work { trade: "roofing", name: "Gutters" })
    _ = ann.client.send(Server.items.update(ann.id, footings.id, moving))
    expect listed(ann)[4] == "Roofing: Gutters" and ann.item("Gutters").id == footings.id

    late = Edit.of(footings.work, Work { trade: "Concrete", name: "Piers" })
    expect ann.client.send(Server.items.update(ann.id, footings.id, late)) fails e
      and e.code == "changed_elsewhere"
  })
}

test "an item is removed once, and whoever tries next is told" {
  play(() => {
    ann = bid_with_work()
    removing = Server.items.remove(ann.id, Seen.of(ann.item("Slab")))
    ann.client.send(removing)
    expect ann.review().items.size == 4 and ann.last_event() == "ann removed “Slab”"
    expect ann.client.send(removing) fails e and e.message.contains("Someone has removed that item")
  })
}

test "a bid takes exactly 500 items, and so does one that reuses its work" {
  play(() => {
    ann = bid_with_work()
    ann.add_items("Steel", List.filled_by(495, i => "Beam {i}").join("\n"))
    next = Workbench { ..ann, id: ann.client.send(Server.bids.start(ann.id, library())) }
    expect listed(ann).size == 500 and listed(next) == listed(ann)
    expect next.add_items("Steel", "Stairs") fails e
      and e.message == "A bid can list up to 500 items."
  })
}

// ## Through the page

test "an estimator lists work, edits an item and removes another" with test_tabs {
  play(() => {
    ann = empty_bid()
    tab = ann.open("work")
    expect tab.is_visible("No work is listed yet")
    tab.type("Trade", "Conc")
    tab.click(role(:option, "Concrete"))
    tab.type("Items, one on each line", "Footings\nSlab")
    tab.click("Add to the list")
    expect tab.value(role(:field, "Trade")) == "" and tab.value("Items, one on each line") == ""

    tab.click("Edit Slab")
    tab.type("Item", "Footings")
    tab.click("Save")
    expect tab.is_visible("“Footings” is already listed under Concrete.")
    tab.type("Item", "Slab on grade")
    tab.click("Save")
    tab.click("Remove Footings")
    tab.click("Remove")
    expect tab.is_visible("Slab on grade") and not tab.is_visible("Footings")
    expect listed(ann) == ["Concrete: Slab on grade"]
  })
}

test "general conditions aren't suggested as a trade, but can be typed" with test_tabs {
  play(() => {
    ann = empty_bid()
    tab = ann.open("work")
    tab.type("Trade", "ition")
    expect tab.texts(css("[role=option]")) == ["Demolition"]
    tab.type("Trade", "General conditions")
    expect tab.texts(css("[role=option]")).is_empty()
    tab.type("Items, one on each line", "Trailer")
    tab.click("Add to the list")
    expect listed(ann) == ["General conditions: Trailer"]
  })
}

test "an executive is offered no way to change the work, and the server agrees" with test_tabs {
  play(() => {
    eve = bid_with_work().colleague("eve", :executive)
    tab = eve.open("work")
    expect tab.is_visible("Slab")
    expect not tab.is_visible("Remove Slab") and not tab.is_visible("Add to the list")
    expect eve.add_items("Concrete", "Curbs") fails e
      and e.message == "Only an estimator can change a bid."
  })
}

test "the list counts every quote for an item, chosen or not" with test_tabs {
  play(() => {
    expect bid_with_quotes().open("work").texts(css("tbody tr")) == [
      "Footings Concrete 1",
      "Slab Concrete 2",
      "Sidewalks Concrete 1",
      "Membrane Roofing 1",
      "Flashing Roofing 0",
    ]
  })
}

test "removing an item warns that its allowance goes too, and the history says so" with test_tabs {
  play(() => {
    ann = bid_with_quotes()
    ann.allow("Flashing", 8_000)
    tab = ann.open("work")
    tab.click("Remove Flashing")
    expect tab.has_text(css("dialog"), "Its allowance of $8,000 goes too.")
    tab.click("Remove")
    expect ann.last_event() == "ann removed “Flashing” and its allowance of $8,000"
  })
}

// With no delay, the confirmation is sent before the screen has heard of the change.
test "removing an item is stopped once if its quote has just been repriced" with test_tabs {
  delay = each(0s, 5s)
  play(() => {
    ann = concrete_bid()
    (tab, bo) = (ann.open("work"), ann.colleague("bo", :estimator))
    tab.click("Remove Slab")
    bo.reprice("Acme", 110_000)
    test_tabs.wait(delay)
    tab.click("Remove")
    expect listed(ann).has("Concrete: Slab") and tab.has_text(css("body"), "changed since")

    tab.click("Remove Slab")
    tab.click("Remove")
    expect listed(ann) == ["Concrete: Rebar", "Concrete: Curbs"]
    expect ann.review().summary.total == 160_000 and ann.item("Curbs").coverage is :overlap
  })
}

// ## Names that look alike

// The ways in which two words come out of a PDF, a spreadsheet or an email.
fn spellings(first: Str, second: Str) -> List<Text> {
  var found = List<Text>()
  for gap in [" ", "  ", "\t", "\u{a0}", " \u{2009}", "\u{202f}", "\u{3000}"] {
    for unseen in ["", "\u{ad}", "\u{200b}", "\u{200e}", "\u{2060}", "\u{feff}"] {
      found.push("{first[..2]}{unseen}{first[2..]}{gap}{second}")
      found.push("{unseen} {first}{gap}{unseen}{gap}{second.upper_ascii()}{unseen}")
    }
  }

  found
}

test "names that look alike are one trade, one item or one company" {
  set_time_limit(2m)
  (trades, names) = (spellings("Fire", "protection"), spellings("Dry", "pipe"))
  first = each(0, names.size - 1)
  play(() => {
    ann = empty_bid()
    ann.add_items(trades[first], "{names[first]}\nPump")
    pump = ann.item("Pump")
    ann.add_quote(trades[first], 5, ["Pump"])
    for i, name in names {
      expect ann.add_items(trades[i], name) fails e and e.message.contains("already listed")
      renaming = Edit.of(pump.work, Work { trade: trades[i], name })
      expect ann.client.send(Server.items.update(ann.id, pump.id, renaming)) fails e
        and e.message.contains("already listed")
      expect ann.add_quote(trades[i], 5, ["Pump"]) fails e
        and e.message == "That quote has already been entered."
    }

    // Having a space or not is still a difference, so this is another item of the same trade.
    ann.add_items("Fire protection", "Drypipe")
    expect ann.item("Drypipe").work.trade == pump.work.trade
  })
}

// ## Changes that only an acknowledgment rests on

test "removing an item doesn't stop the removal of its quote's next item, or of an allowance"
    with test_tabs {
  delay = each(0s, 5s)
  play(() => {
    ann = bid_with_work()
    ann.allow("Slab", 500)
    ann.add_quote("Acme", 9_000, ["Footings", "Slab", "Sidewalks", "Membrane"])
    ann.choose("Acme")
    (grid, first, second) = (ann.open("grid"), ann.open("work"), ann.open("work"))
    grid.click("Edit the allowance for Slab")
    for (tab, name) in [(first, "Footings"), (first, "Sidewalks"), (second, "Membrane")] {
      tab.click("Remove {name}")
      tab.click("Remove")
      test_tabs.wait(delay)
    }

    grid.click("Remove allowance")
    expect listed(ann) == ["Concrete: Slab", "Roofing: Flashing"]
    expect ann.item("Slab").allowance is none
  })
}
