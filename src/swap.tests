import calls { Seen }
import test_tabs { becomes_true, css }
import server/scenarios
import ./estimate { item, quote }
import ./main { play }
import ./quotes
import ./workbench {
  acknowledged_bid, bid_with_quotes, empty_bid, figures, finished_bid, marked_up_bid,
}

// Company 10 has items 1 and 2, Company 11 has 3 and 4, item 5 has an allowance, and 6 is a gap.
fn swap_with(price: money.Price, item_ids: List<Int>) -> Swap? {
  newcomer = quote(12, price, item_ids, is_chosen: false)
  sheet = Sheet {
    items: [item(1), item(2), item(3), item(4), item(5, allowance: 30), item(6)],
    quotes: [quote(10, 500, [1, 2]), quote(11, 200, [3, 4]), copy newcomer],
  }

  swap_for(sheet, newcomer, labels.namesakes_in(sheet))
}

test "a cheaper quote that leaves work out replaces nothing" {
  expect swap_with(1, [1]) is none
  expect swap_with(1, [2, 3, 6]) is none
}

test "a quote replaces what it fully covers, and overlaps what it partly covers" {
  found = swap_with(600, [1, 2, 3, 5, 6]) else panic("it covers Company 10")
  expect found.replaces == ["Company 10", "the allowance for Item 5"]
  expect (found.difference, found.fills, found.doubles) == (70, 1, 1)
  expect swap_with(650, [1, 2, 3, 4])?.difference == -50
}

test "the grid points out a late low quote, and one click swaps it in" with scenarios, test_tabs {
  play(() => {
    ann = finished_bid()
    ann.add_quote("Dale", 75_000, ["Membrane", "Flashing"])
    ann.add_quote("Elm", 71_000, ["Membrane"])
    tab = ann.open("grid")
    expect tab.texts(css(".saving p"))
      == ["Dale would save $3,000 in place of Crest and the allowance for Flashing."]
    expect tab.texts(css(".swap")) == ["Swap: −$3,000", "Swap: +$1,000"]

    tab.click("Swap in Dale")
    expect tab.is_visible("The total goes from $218,000.50 to $215,000.50.")
    tab.click("Make the swap")
    expect figures(tab) == ["$215,000.50", "$0", "0", "0"] and tab.count(css(".saving")) == 0
    expect ann.last_event()
      == "ann chose Dale’s quote of $75,000 in place of Crest and the allowance for Flashing"
  })
}

test "a saving is at cost, and its confirmation has the markups worked out afresh"
    with scenarios, test_tabs {
  play(() => {
    ann = marked_up_bid()
    ann.colleague("eve", :executive).sign()
    ann.add_quote("Crest", 950_000, ["Slab"])
    ann.add_quote("Brook", 880_000, ["Slab"])
    expect ann.review().summary.status is :signed
    tab = ann.open("grid")
    expect tab.texts(css(".saving strong")) == ["Brook would save $20,000"]
    expect tab.texts(css(".swap")).sorted() == ["Swap: +$50,000", "Swap: −$20,000"]

    tab.click(each("Swap in Brook", "Take the saving from Brook"))
    expect tab.is_visible(
      "The total goes from $1,183,053.43 to $1,161,145.04. This cancels eve’s signature."
    )
    tab.click("Make the swap")
    expect ann.review().markups[2].amount == 54_325
    expect ann.open("history")
      .texts(css(".history li"))[0]
      .ends_with("This canceled the signature −$21,908.39 to $1,161,145.04")
  })
}

test "a swap is refused if it no longer does what was shown, and otherwise cancels the signature"
    with scenarios {
  play(() => {
    ann = finished_bid()
    ann.add_quote("Dale", 75_000, ["Membrane", "Flashing"])
    outdated = Server.quotes.swap_in(ann.id, Seen.of(ann.swap_for("Dale")))
    ann.reprice("Crest", 60_000)
    expect ann.client.send(outdated) fails e and e.code == "changed_elsewhere"

    ann.colleague("eve", :executive).sign()
    ann.swap_in("Dale")
    expect ann.review().signing is :canceled(_)
    expect ann.client.send(outdated) fails e and e.message.contains("no longer replaces anything")
  })
}

test "the best saving comes first, and a swap owns up to all that it would do"
    with scenarios, test_tabs {
  play(() => {
    ann = bid_with_quotes()
    ann.add_quote("Dale", 39_000, ["Slab", "Sidewalks"])
    ann.add_quote("Elm", 30_000, ["Slab", "Sidewalks", "Membrane", "Flashing"])
    tab = ann.open("grid")
    expect tab.texts(css(".saving strong"))
      == ["Elm would save $10,000.50", "Dale would save $1,000.50"]
    tab.click("Take the saving from Elm")
    expect tab.is_visible(
      "The total goes from $140,000.50 to $130,000. It also fills 2 gaps. It overlaps other quotes on 1 item."
    )
  })
}

test "the grid points out the three best savings, and an equal price isn't one"
    with scenarios, test_tabs {
  play(() => {
    ann = finished_bid()
    ann.add_quote("Dale", 70_000, ["Membrane"])
    expect ann.open("grid").count(css(".saving")) == 0

    ann.add_quote("Elm", 69_000, ["Membrane"])
    ann.add_quote("Fir", 66_000, ["Membrane"])
    ann.add_quote("Glen", 68_000, ["Membrane"])
    ann.add_quote("Holt", 67_000, ["Membrane"])
    expect ann.open("grid").texts(css(".saving strong"))
      == ["Fir would save $4,000", "Holt would save $3,000", "Glen would save $2,000"]
  })
}

test "no saving is announced in place of an allowance that could just be removed"
    with scenarios, test_tabs {
  play(() => {
    ann = empty_bid()
    ann.add_items("Concrete", "Slab")
    ann.allow("Slab", 50_000)
    ann.add_quote("Acme", 40_000, ["Slab"])
    ann.choose("Acme")
    ann.add_quote("Brook", 45_000, ["Slab"])
    ann.add_quote("Crest", 38_000, ["Slab"])
    if each(false, true) { ann.acknowledge("Slab") }
    tab = ann.open("grid")
    expect tab.texts(css(".saving strong")).is_empty()
    expect tab.texts(css(".swap")) == ["Swap: −$45,000", "Swap: −$52,000"]

    tab.click("Edit the allowance for Slab")
    tab.click("Remove allowance")
    expect tab.texts(css(".saving strong")) == ["Crest would save $2,000"]
  })
}

test "a saving is announced in place of quotes that overlap, if neither could go by itself"
    with scenarios, test_tabs {
  play(() => {
    ann = acknowledged_bid()
    ann.add_quote("Crest", 120_000, ["Slab", "Footings", "Rebar"])
    expect ann.open("grid").texts(css(".saving strong")) == ["Crest would save $10,000"]
  })
}

// Dale is needless, since Acme and Brook have its items between them.
test "the three savings are the best of those that replace nothing needless"
    with scenarios, test_tabs {
  play(() => {
    ann = acknowledged_bid()
    ann.add_quote("Dale", 50_000, ["Slab", "Rebar"])
    ann.add_items("Roofing", "Membrane")
    ann.allow("Membrane", 9_000)
    ann.choose("Dale")
    ann.add_quote("Elm", 1_000, ["Slab", "Rebar", "Membrane"])
    for i, company in ["Fir", "Glen", "Holt", "Ivy"] {
      ann.add_quote(company, money.Money(8_000 - 1_000 * i), ["Membrane"])
    }

    tab = ann.open("grid")
    expect tab.texts(css(".saving strong"))
      == ["Ivy would save $4,000", "Holt would save $3,000", "Glen would save $2,000"]
    tab.click(css("section[aria-label=Roofing] [aria-label='Swap in Elm']"))
    tab.click("Make the swap")
    expect figures(tab)[0] == "$131,000"
  })
}

test "a swap warns of the quote's exclusions, and that it cancels the signature"
    with scenarios, test_tabs {
  play(() => {
    ann = finished_bid()
    ann.add_quote("Dale", 60_000, ["Membrane"])
    ann.edit_quote("Dale", offer => offer.notes = "No crane.")
    ann.colleague("eve", :executive).sign()
    tab = ann.open("grid")
    tab.click("Swap in Dale")
    expect tab.is_visible(
      "The total goes from $218,000.50 to $208,000.50. Its notes say: “No crane.” This cancels eve’s signature."
    )
  })
}

test "an executive with only a keyboard can find out what a swap replaces"
    with scenarios, test_tabs {
  play(() => {
    ann = finished_bid()
    ann.add_quote("Dale", 80_000, ["Membrane", "Flashing"])
    tab = ann.colleague("eve", :executive).open("grid")
    tab.focus("Only trades with gaps or overlaps")
    for _ in 0..10 {
      if not tab.is_focused(css(".swap")) { tab.press("tab") }
    }

    expect becomes_true(
      1s,
      () => tab.is_visible("In place of Crest and the allowance for Flashing"),
    )
  })
}
