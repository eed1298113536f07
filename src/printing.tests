// Nothing may be cut off on paper, which can't be scrolled. These tests measure the page with its
// print styles. remarks.tests does that for notes, bases and reasons, on screens too, and
// test/printed_pages.py reads what lands on each sheet of a real printout.
import test_tabs { css }
import server/scenarios
import ../share/pricing { lump_sum }
import ./main { play }
import ./media { Medium, print_preview, show_on }
import ./workbench { bid_with_quotes, finished_bid, marked_up_bid, three_trade_bid }

with scenarios

test "a quote's exclusions don't push the next quote off a printed grid" with test_tabs {
  set_time_limit(2m)
  play(() => {
    ann = bid_with_quotes()
    ann.edit_quote("Acme", offer => {
      offer.notes = "Excludes crane, hoisting, permits, rock, dewatering and all winter protection."
    })

    expect not print_preview(ann, "grid").overflows_horizontally(css(".trade"))
  })
}

test "nothing is cut off the side of any printed tab, however many quotes a trade has"
    with test_tabs {
  set_time_limit(3m)
  play(() => {
    ann = finished_bid()
    ann.edit_quote("Crest", offer => offer.notes = "No crane. ".repeat(100))
    for count in [4, 10, 40] {
      for i in ann.review().quotes.size..count {
        ann.add_quote("Weatherproofing Contractors {i}", 12_345_678.90, ["Sidewalks", "Membrane"])
      }

      for reader in [copy ann, ann.colleague("eve{count}", :executive)] {
        tab = print_preview(reader, "grid")
        expect not tab.overflows_horizontally(css("html, .trade, .coverage-grid, th.quote, td"))
        tab.close()
      }
    }

    for name in ["quotes", "work", "sign_off", "history"] {
      expect not print_preview(ann, name)
        .overflows_horizontally(css("html, main, table, :has(> table)"))
    }
  })
}

test "long names and large amounts fit on a phone and on paper" with test_tabs {
  set_time_limit(2m)
  play(() => {
    ann = marked_up_bid()
    ann.add_markup("W".repeat(120), lump_sum(9_999_999_999.99))
    ann.add_markup("M".repeat(120), lump_sum(none))
    reader = ann.colleague("bo", each(:estimator, :executive))
    for name in ["markups", "sign_off"] {
      tab = reader.open(name)
      for medium in [Medium.small_phone, :paper] {
        show_on(tab, medium)
        expect not tab.overflows_horizontally(
          css("html, main, .figures > div, .line, small, .ledger dl > div")
        )
      }

      expect not tab.is_visible("Move Fee") and not tab.is_visible("Edit Fee")
    }
  })
}

test "large subtotals are whole and full size on a phone, and on a printed grid that's shrunk"
    with test_tabs {
  set_time_limit(2m)
  play(() => {
    ann = three_trade_bid()
    ann.add_items("W".repeat(120), "Tower\nSpire")
    ann.allow("Spire", 9_999_999_999.99)
    for i in 0..12 {
      ann.add_quote("Dale {i}", 10_000_000_000, if i == 0 { ["Tower", "Slab"] } else { ["Tower"] })
      ann.choose("Dale {i}")
    }

    (tab, sign_off) = (ann.open("grid"), ann.open("sign_off"))
    for medium in [Medium.wide, :small_phone, :paper] {
      show_on(tab, medium)
      expect tab.texts(css(".subtotal"))
        == ["$700,000", "$250,000", "$50,000", "$119,999,999,999.99"]
      expect tab.bounding_boxes(css(".subtotal")).all(it => 16 <= it.height < 32)
      expect not tab.overflows_horizontally(css("html, .trade, .trade-heading, .trade-title"))

      show_on(sign_off, medium)
      expect sign_off.texts(css(".cost-by-trade tbody tr")).last() == "Cost $130,000,999,999.99"
      expect not sign_off.overflows_horizontally(css(".cost-by-trade, .cost-by-trade :is(th, td)"))
    }
  })
}
