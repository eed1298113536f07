import test_tabs { BrowserTab, css, wait }
import server/scenarios
import ../share/money { Money }
import ../share/pricing { lump_sum }
import ./history { story }
import ./main { play }
import ./signing
import ./workbench { Workbench, acknowledged_bid, empty_bid, marked_up_bid, spreadsheet }
import ./roles
import ./quotes

with scenarios

fn amounts(reader: Workbench) -> List<Text> {
  reader.review().markups.map(it => "{it.markup.rule.name} {money.dollars(it.amount)}")
}

fn names(reader: Workbench) -> Text {
  reader.review().markups.map(it => Text(it.markup.rule.name)).join(", ")
}

fn total(reader: Workbench) -> Money { reader.review().summary.total }

test "each new line goes as low as its kind allows, and the executive signs for them all" {
  play(() => {
    ann = marked_up_bid()
    expect amounts(ann) == [
      "General conditions $80,000",
      "Contingency $27,000",
      "Fee $55,350",
      "Bond $11,830.53",
      "Insurance $8,872.90",
    ]
    expect ann.last_event() == "ann added the markup “Insurance” (0.75% of the total)"
    ann.colleague("eve", :executive).sign()
    expect ann.last_event() == "eve signed for $1,183,053.43"

    reader = ann.colleague("bo", each(:viewer, :executive))
    expect amounts(reader) == amounts(ann)
    expect reader.set_pricing("Fee", :of_subtotal(6)) fails e and e.kind is :forbidden
  })
}

test "a move outdates the executive's screen even at the same total, and saving no change doesn't" {
  play(() => {
    ann = marked_up_bid()
    eve = ann.colleague("eve", :executive)
    from_old_screen = Server.signing.sign(ann.id, Seen.of(eve.review().proposal))
    ann.move_markup("Fee", above: "Contingency")
    expect amounts(ann)[1..3] == ["Fee $54,000", "Contingency $28,350"]
    expect total(ann) == 1_183_053.43
    expect ann.last_event()
      == "ann moved the markup “Fee” (5% of the subtotal) from line 3 to line 2"
    expect eve.client.send(from_old_screen) fails e and e.code == "changed_elsewhere"

    eve.sign()
    ann.edit_markup("Fee", rule => rule.name = each("Fee", " Fee "))
    ann.move_markup("Fee", above: each("Fee", "Contingency"))
    expect ann.review().summary.status is :signed
    expect ann.last_event() == "eve signed for $1,183,053.43"

    ann.move_markup("General conditions")
    expect ann.review().signing is :canceled(_) and total(ann) == 1_176_844.79
    for name in ["Fee", "Contingency", "General conditions"] {
      expect ann.move_markup("Bond", above: name) fails e and e.message.contains("stay below")
      expect ann.move_markup(name, above: "Insurance") fails e and e.message.contains("stay below")
    }

    ann.move_markup("Bond")
    expect names(ann) == "Fee, Contingency, General conditions, Insurance, Bond"
  })
}

test "a line that someone else has just changed isn't edited or removed" {
  play(() => {
    ann = marked_up_bid()
    (bo, fee) = (ann.colleague("bo", :estimator), ann.markup("Fee"))
    ann.set_pricing("Fee", :of_subtotal(4.5))
    line = ann.client.send(Server.history.latest(ann.id, 1)).newest_first[0]
    expect line.text == "changed the markup “Fee” from 5% of the subtotal to 4.5% of the subtotal"
    expect (line.total, line.difference) == (1_177_419.85, -5_633.58)

    raising = Edit.of(fee.rule, MarkupRule { name: "Fee", pricing: :of_subtotal(6) })
    expect bo.client.send(Server.markups.update(ann.id, fee.id, raising)) fails e
      and e.code == "changed_elsewhere"
    expect bo.client.send(Server.markups.remove(ann.id, Seen.of(fee))) fails e
      and e.code == "changed_elsewhere"
    expect total(ann) == 1_177_419.85

    // A new place or a new cost isn't a change to the line.
    removing = Server.markups.remove(ann.id, Seen.of(bo.markup("Fee")))
    ann.move_markup("Fee", above: "Contingency")
    ann.reprice("Acme", 1)
    bo.client.send(removing)
    expect ann.last_event() == "bo removed the markup “Fee” (4.5% of the subtotal)"
    expect names(ann) == "General conditions, Contingency, Bond, Insurance"
    expect ann.client.send(Server.markups.move(ann.id, fee.id, none)) fails e
      and e.message == "Someone has removed that markup."
  })
}

test "a line moves only if its new kind needs it to, and the history has each old and new value" {
  play(() => {
    ann = marked_up_bid()
    ann.set_pricing("General conditions", lump_sum(none))
    ann.set_pricing("Contingency", lump_sum(30_000))
    ann.edit_markup("Bond", rule => rule.name = "BOND")
    expect names(ann) == "General conditions, Contingency, Fee, BOND, Insurance"
    ann.edit_markup("Fee", rule => rule = MarkupRule { name: "Profit", pricing: :of_total(5) })
    expect story(ann.client, ann.id)[..4].reversed() == [
      "ann changed the markup “General conditions” from a lump sum of $80,000 to a blank lump sum",
      "ann changed the markup “Contingency” from 2.5% of the subtotal to a lump sum of $30,000",
      "ann renamed the markup “Bond” (1% of the total) to “BOND”",
      "ann changed the markup “Fee” from 5% of the subtotal to 5% of the total, and renamed it “Profit”",
    ]
    ann.set_pricing("Insurance", :of_subtotal(1))
    expect names(ann) == "General conditions, Contingency, Insurance, BOND, Profit"
  })
}

test "a name that's taken, rates past 75% and a 21st line are refused" {
  play(() => {
    ann = empty_bid()
    ann.add_items("Concrete", "Slab")
    ann.allow("Slab", 100.10)
    ann.add_markup("Fee", :of_subtotal(5))
    expect ann.add_markup(each(" fee", "F\u{200b}EE"), lump_sum(1)) fails e
      and e.message == "There's already a markup named “Fee”."
    expect ann.add_markup("Tax", :of_total(70.001)) fails e
      and e.message == "That would take the rates together to 75.001%. They can't pass 75%."
    ann.add_markup("Tax", :of_total(70))
    expect amounts(ann) == ["Fee $5.01", "Tax $245.26"] and total(ann) == 350.37

    expect ann.edit_markup("Tax", rule => rule.name = "FEE") fails e
      and e.message.contains("already")
    expect ann.set_pricing("Fee", :of_total(30)) fails e and e.message.contains("to 100%")
    ann.set_pricing("Tax", :of_subtotal(70))

    for i in 2..20 { ann.add_markup("Line {i}", lump_sum(1)) }
    expect ann.add_markup("More", lump_sum(1)) fails e
      and e.message == "A bid can have up to 20 markups."
    ann.set_pricing("Line 2", lump_sum(2))
  })
}

test "a blank lump sum cancels the signature and stops another, but leaves an acknowledgment" {
  play(() => {
    ann = acknowledged_bid()
    (eve, vic) = (ann.colleague("eve", :executive), ann.colleague("vic", :viewer))
    eve.sign()
    expect total(vic) == 130_000
    ann.add_markup("General conditions", lump_sum(none))
    now = ann.review()
    expect (now.summary.total, now.summary.status, now.summary.acknowledged)
      == (130_000, :in_progress, 1)
    expect now.signing is :canceled(_)
    expect vic.review() fails e and e.kind is :not_found
    expect eve.sign() fails e and e.message.contains("every lump sum is priced")

    ann.set_pricing("General conditions", lump_sum(0.01))
    eve.sign()
    expect total(vic) == 130_000.01
  })
}

// ## Through the page

test "the figures, the sign-off, the spreadsheet and the list all have the marked-up total"
    with test_tabs {
  play(() => {
    tab = marked_up_bid().colleague("eve", :executive).open("sign_off")
    expect tab.texts(css(".figures > div"))[..2] == [
      "Bid total $1,183,053.43 $1,000,000 cost + $183,053.43 markups $900,000 in chosen quotes",
      "Guesswork $100,000 10.0% of the cost",
    ]
    expect tab.texts(css(".ledger dl > div")) == [
      "Chosen quotes $900,000",
      "Allowances $100,000",
      "Cost $1,000,000",
      "General conditions Lump sum $80,000",
      "Contingency 2.5% of the subtotal $27,000",
      "Fee 5% of the subtotal $55,350",
      "Bond 1% of the total $11,830.53",
      "Insurance 0.75% of the total $8,872.90",
      "Bid total $1,183,053.43",
    ]

    tab.click("Sign for $1,183,053.43")
    expect tab.is_visible("Sign Library for $1,183,053.43?")
    expect tab.is_visible("Guesswork is $100,000, or 10.0% of the cost.")
    tab.click("Sign")
    expect tab.texts(css(".checklist li"))[2..] == ["Every markup is priced"]
    expect tab.texts(css(".signature")) == ["eve signed for $1,183,053.43 on Mar 1, 2027, 9:00 AM"]
    expect spreadsheet(tab)[3..] == [
      "Cost,,,1000000.00",
      "Markup,General conditions,Lump sum,80000.00",
      "Markup,Contingency,2.5% of the subtotal,27000.00",
      "Markup,Fee,5% of the subtotal,55350.00",
      "Markup,Bond,1% of the total,11830.53",
      "Markup,Insurance,0.75% of the total,8872.90",
      "Bid total,Library,Signed by eve,1183053.43",
      "Cost by trade,Trade,Notes,Subtotal",
      "Trade,Concrete,,1000000.00",
      "Cost,All trades,,1000000.00",
    ]

    tab.click("Bids")
    expect tab.texts(css("tbody tr"))[0]
      .ends_with("Signed Nothing $1,183,053.43 $100,000 10.0% of the cost")
  })
}

test "the sign-off, the spreadsheet and the list each flag a blank lump sum" with test_tabs {
  play(() => {
    ann = marked_up_bid()
    ann.set_pricing("General conditions", lump_sum(none))
    tab = ann.colleague("eve", :executive).open("sign_off")
    expect tab.texts(css(".checklist .gap")) == ["Not priced: General conditions"]
    expect tab.texts(css(".ledger dl > div"))[3] == "General conditions Lump sum Not priced"
    expect tab.is_disabled("Sign for $1,095,419.85")
    expect spreadsheet(tab)[4] == "Not priced,General conditions,Lump sum,"
    tab.click("Bids")
    expect tab.texts(css("tbody .badge")) == ["In progress", "1 markup not priced"]
  })
}

test "a signed bid with no markups still says so" with test_tabs {
  play(() => {
    eve = acknowledged_bid().colleague("eve", :executive)
    eve.sign()
    expect eve.open("sign_off").is_visible("No markup is included")
  })
}

fn tab_lines(tab: BrowserTab) -> List<Text> { tab.texts(css(".markups .line")) }

test "every role reads the tab, with what each percent is taken of, and only estimators edit it"
    with test_tabs {
  play(() => {
    ann = marked_up_bid()
    ann.colleague("eve", :executive).sign()
    (role, is_archived) = (each(roles.Role.all), each(false, true))
    ann.archive(is_archived: is_archived)
    tab = ann.colleague("bo", role).open("markups")
    expect tab_lines(tab) == [
      "Cost $1,000,000",
      "General conditions Lump sum $80,000",
      "Contingency 2.5% of the subtotal, $1,080,000 $27,000",
      "Fee 5% of the subtotal, $1,107,000 $55,350",
      "Bond 1% of the total, $1,183,053.43 $11,830.53",
      "Insurance 0.75% of the total, $1,183,053.43 $8,872.90",
      "Bid total $1,183,053.43",
    ]
    may_edit = role is :estimator | :admin and not is_archived
    for control in ["Add a markup", "Edit Fee", "Move Fee"] {
      expect tab.is_visible(control) == may_edit
    }
  })
}

test "the form refuses a bad name, rate or sum, and adds, edits and removes a good one"
    with test_tabs {
  play(() => {
    ann = empty_bid()
    ann.add_items("Concrete", "Slab")
    ann.allow("Slab", 100.10)
    tab = ann.open("markups")
    expect tab.is_visible("No markup is included")
    tab.click("Add a markup")
    save_markup(tab, "Fee", "Percent of the subtotal", "5")

    tab.click("Add a markup")
    for (name, kind, figure, refusal) in [
      (" fee", "Lump sum", "1", "already a markup named “Fee”"),
      ("Tax", "Lump sum", "0", "from $0.01 to $10 billion"),
      ("Tax", "Lump sum", "10000000000.01", "from $0.01 to $10 billion"),
      ("Tax", "Percent of the total", "0", "a rate above 0"),
      ("Tax", "Percent of the subtotal", "1.2345", "decimal"),
      ("Tax", "Percent of the total", "70.001", "can't pass 75%"),
    ] {
      save_markup(tab, name, kind, figure)
      expect tab.has_text(css("dialog"), refusal) and names(ann) == "Fee"
    }

    save_markup(tab, "Tax", "Percent of the total", "70")
    expect tab.texts(css(".markups .amount")) == ["$100.10", "$5.01", "$245.26", "$350.37"]

    tab.click("Edit Tax")
    save_markup(tab, "Permit", "Lump sum", "")
    tab.click("Edit Fee")
    tab.click("Remove markup")
    tab.click("Remove")
    expect tab_lines(tab) == ["Cost $100.10", "Permit Lump sum Not priced", "Bid total $100.10"]
  })
}

fn save_markup(tab: BrowserTab, name: Str, kind: Str, figure: Str) {
  tab.type("Name", name)
  tab.type("Kind", kind)
  tab.type(if kind == "Lump sum" { "Amount" } else { "Rate" }, figure)
  tab.click("Save markup")
}

test "of two estimators who have a line open, the second is stopped once" with test_tabs {
  play(() => {
    ann = marked_up_bid()
    (first, second) = (ann.open("markups"), ann.colleague("bo", :estimator).open("markups"))
    first.click("Edit Fee")
    second.click("Edit Fee")
    second.type("Rate", "6")
    first.type("Rate", "4.5")
    first.click("Save markup")
    wait(each(0s, 5s))
    is_removing = each(false, true)
    presses: List<Text> = if is_removing { ["Remove markup", "Remove"] } else { ["Save markup"] }
    for button in presses { second.click(button) }
    expect total(ann) == 1_177_419.85 and second.has_text(css("body"), "changed")

    if is_removing {
      wait(5s)
      for button in presses { second.click(button) }
      expect names(ann) == "General conditions, Contingency, Bond, Insurance"
    }
  })
}

fn move_by_keys(tab: BrowserTab, name: Str, keys: [Str]) {
  tab.press_in("Move {name}", "space")
  for key in keys { tab.press(key) }
  tab.press("space")
}

test "a line moves among its own kinds, and asks first if that would cancel a signature"
    with test_tabs {
  set_time_limit(2m)
  play(() => {
    ann = marked_up_bid()
    tab = ann.open("markups")
    move_by_keys(tab, "Fee", ["up"])
    move_by_keys(tab, "Insurance", ["up", "up", "up"])
    expect names(ann) == "General conditions, Fee, Contingency, Insurance, Bond"

    ann.colleague("eve", :executive).sign()
    wait(5s)
    tab.click("Edit Fee")
    tab.click("Save markup")
    move_by_keys(tab, "General conditions", ["down", "down"])
    tab.click("Leave it signed")
    expect ann.last_event() == "eve signed for $1,183,053.43"

    move_by_keys(tab, "General conditions", ["down", "down"])
    tab.click("Make the change")
    expect tab_lines(tab)[3..] == [
      "General conditions Lump sum $80,000",
      "Insurance 0.75% of the total, $1,176,844.79 $8,826.34",
      "Bond 1% of the total, $1,176,844.79 $11,768.45",
      "Bid total $1,176,844.79",
    ]
  })
}

test "75% of the total on 200 quotes of $10 billion is shown and signed exactly" with test_tabs {
  set_time_limit(3m)
  play(() => {
    ann = empty_bid()
    ann.add_items("Concrete", List.filled_by(200, i => "Pour {i}").join("\n"))
    for item in ann.review().items {
      offer = sheet.Offer { company: "Acme", price: 10_000_000_000, item_ids: [item.id] }
      ann.client.send(Server.quotes.add(ann.id, offer))
    }

    for quote in ann.review().quotes {
      ann.client.send(Server.quotes.set_chosen(ann.id, Seen.of(quote), true))
    }

    ann.add_markup("Tax", :of_total(75))
    tab = ann.colleague("eve", :executive).open("sign_off")
    expect tab.texts(css(".ledger dl > div"))[3] == "Tax 75% of the total $6,000,000,000,000"
    tab.click("Sign for $8,000,000,000,000")
    tab.click("Sign")
    expect ann.last_event() == "eve signed for $8,000,000,000,000"
  })
}
