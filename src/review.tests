// These read the grid back from the page, and compare it with answers that were worked out by hand.
import test_tabs { becomes_true, css }
import server/scenarios
import ./main { play }
import ./media { Medium, show_on }
import ./roles { Role }
import ./workbench { bid_with_quotes, empty_bid, figures, finished_bid, grid_rows }

with scenarios

test "the grid shows what's covered, what's priced twice and what's left out" with test_tabs {
  play(() => {
    tab = bid_with_quotes().open("grid")
    expect tab.texts(css(".figures > div")) == [
      "Bid total $140,000.50 $140,000.50 cost + $0 markups $140,000.50 in chosen quotes",
      "Guesswork $0 0% of the cost",
      "Gaps 2 3 of 5 items covered",
      "Open overlaps 1 0 acknowledged",
    ]
    expect tab.texts(css("th.quote"))
      == ["Acme $100,000 Chosen", "Brook $40,000.50 Chosen", "Crest $70,000 Choose"]
    expect grid_rows(tab, "Concrete") == [
      "Footings | Quoted | Covered | Left out",
      "Slab | Overlap | Priced twice | Priced twice",
      "Sidewalks | Quoted | Left out | Covered",
    ]
    expect grid_rows(tab, "Roofing")
      == ["Membrane | Gap | In a quote that isn't chosen", "Flashing | Gap | Left out"]
    expect ["covered", "overlap", "gap"].map(tone => tab.count(css(".square.{tone}"))) == [2, 1, 2]
  })
}

test "an allowance is shown as guesswork, and an acknowledged overlap stays marked" with test_tabs {
  play(() => {
    tab = finished_bid().open("grid")
    expect tab.texts(css(".figures > div")) == [
      "Bid total $218,000.50 $218,000.50 cost + $0 markups $210,000.50 in chosen quotes",
      "Guesswork $8,000 3.7% of the cost",
      "Gaps 0 5 of 5 items covered",
      "Open overlaps 0 1 acknowledged",
    ]
    expect grid_rows(tab, "Concrete")[1]
      == "Slab | Acknowledged | Priced twice, knowingly | Priced twice, knowingly"
    expect grid_rows(tab, "Roofing")[1] == "Flashing | Allowance | $8,000 | Left out"
  })
}

test "a quote for two trades has a column in each, and counts once" with test_tabs {
  play(() => {
    ann = bid_with_quotes()
    ann.add_quote("Dale", 9_000, ["Sidewalks", "Flashing"])
    tab = ann.open("grid")
    tab.click(css("section[aria-label=Roofing] [aria-label='Choose Dale']"))
    expect tab.texts(css("th.quote", showing: "Dale"))
      == ["Dale $9,000 Also in Roofing Chosen", "Dale $9,000 Also in Concrete Chosen"]
    expect figures(tab) == ["$149,000.50", "$0", "1", "2"]
  })
}

test "an executive watches the grid change, and can narrow it to what's open" with test_tabs {
  play(() => {
    ann = bid_with_quotes()
    (desk, office) = (ann.open("grid"), ann.colleague("eve", :executive).open("grid"))
    expect not office.is_visible("Choose Crest") and not office.is_visible("Enter a quote")
    desk.click("Choose Crest")
    ann.allow("Flashing", 8_000)
    expect becomes_true(5s, () => figures(office) == ["$218,000.50", "$8,000", "0", "1"])

    office.click("Only trades with gaps or overlaps")
    expect office.texts(css(".trade-name")) == ["Concrete"]
    office.click("Go to Roofing")
    expect office.is_focused(css("section[aria-label=Roofing]"))
  })
}

test "an empty grid leads to the list of work" with test_tabs {
  play(() => {
    tab = empty_bid().open("grid")
    expect figures(tab) == ["$0", "$0", "0", "0"]
    tab.click("List the work")
    expect tab.is_visible("Add to the list")
  })
}

test "gaps stand out in the grid and in the form for a quote, and the filter keeps them"
    with test_tabs {
  play(() => {
    ann = bid_with_quotes()
    ann.acknowledge("Slab")
    tab = ann.open("grid")
    expect tab.texts(css(".item-name.open")) == ["Membrane", "Flashing"]
    tab.click("Only trades with gaps or overlaps")
    expect tab.texts(css(".trade-name")) == ["Roofing"]
    tab.click("Enter a quote for Roofing")
    expect tab.texts(css("dialog .choice"))
      == ["Membrane Gap", "Flashing Gap", "Footings", "Slab", "Sidewalks"]
  })
}

test "someone who can't edit the grid still reads each allowance, and which quotes are chosen"
    with test_tabs {
  play(() => {
    ann = bid_with_quotes()
    ann.allow("Membrane", 65_000)
    ann.allow("Flashing", 8_000)
    tab = ann.colleague("eve", :executive).open("grid")
    expect tab.texts(css(".guess")) == ["$65,000", "$8,000"]
    expect tab.texts(css("th.quote")) == [
      "Acme $100,000 Chosen",
      "Brook $40,000.50 Chosen",
      "Crest $70,000 Swap: +$5,000 Not chosen",
    ]
  })
}

test "a long bid loses no row from the grid, the ledger or the list of work" with test_tabs {
  set_time_limit(2m)
  play(() => {
    ann = empty_bid()
    names = List.filled_by(101, i => "Pour {i + 1}")
    ann.add_items("Concrete", names.join("\n"))
    for name in names { ann.allow(name, 10) }
    expect ann.open("grid").texts(css(".item-name")) == names
    expect ann.open("sign_off").texts(css(".ledger tbody tr"))
      == names.map(name => "Allowance {name} $10")

    tab = ann.open("work")
    tab.click("Next page")
    expect tab.texts(css("tbody tr")) == ["Pour 101 Concrete 0"]
  })
}

// A square repeats a row of the grid, and a quote's notes are in full in the list of quotes.
test "every tooltip that says something new takes the focus, for every role" with test_tabs {
  play(() => {
    ann = finished_bid()
    ann.add_quote("Dale", 80_000, ["Membrane", "Flashing"])
    ann.edit_quote("Dale", offer => offer.notes = "No crane.")
    ann.colleague("eve", :executive).sign()
    reader = ann.colleague("bo", each(Role.all))
    for name in ["grid", "quotes", "work", "markups", "sign_off", "history"] {
      out_of_reach = css("[data-tip]:not(button, a, [tabindex='0'], .square, .notes)")
      expect reader.open(name).texts(out_of_reach).is_empty()
    }
  })
}

test "on a phone the six tabs are side by side, all in sight, and each opens" with test_tabs {
  set_time_limit(2m)
  play(() => {
    tab = empty_bid().open("grid")
    for medium in [Medium.phone, :small_phone, :smallest_phone] {
      show_on(tab, medium)
      boxes = tab.bounding_boxes(css("[role=tab]"))
      expect boxes.size == 6
      expect boxes.all(it => it.y == boxes[0].y and it.width >= 24 and it.height >= 24)
      expect not tab.overflows_horizontally(css("html, [role=tablist], [role=tab]"))
      for name in ["History", "Sign-off", "Markups", "Required work", "Quotes", "Grid"] {
        tab.click(name)
        expect tab.texts(css("[role=tab][aria-selected=true]")) == [name]
      }
    }
  })
}
