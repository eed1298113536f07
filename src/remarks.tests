// Notes, bases and reasons have to be read whole, and with their lines. These tests measure the
// page, since text that's run together or cut off is still all there to read back.
import test_tabs { BrowserTab, css, wait }
import server/scenarios
import ./main { play }
import ./sheet { Remark }
import ./workbench { Workbench, empty_bid, figures }

with scenarios

// A Letter page is about this wide, inside its margins.
table Medium | width: Int {
  wide       | 1_280
  phone      | 390
  paper      | 700
}

fn show_on(tab: BrowserTab, medium: Medium) {
  tab.resize(medium.width, 900)
  tab.set_printing(medium is :paper)
}

// The elements that show this text, and all those around them.
fn around(text: Str) -> Text { css("body *", showing: text) }

// How many lines high the text is drawn, in the lowest of its places. A line is 18 to 22 pixels.
fn lines_drawn(tab: BrowserTab, text: Str) -> Int {
  heights =
    tab.bounding_boxes(around(text)).map(box => box.height.to_int() else panic("not a number"))
  ((heights.min() else panic("it isn't shown")) + 9) / 19
}

// Acme's $600,000 for the slab is chosen, and the rebar has an allowance of $100,000.
fn slab_and_rebar(notes: Remark, basis: Remark) -> Workbench {
  ann = empty_bid()
  ann.add_items("Concrete", "Slab\nRebar")
  ann.add_quote("Acme", 600_000, ["Slab"])
  ann.edit_quote("Acme", offer => offer.notes = notes)
  ann.choose("Acme")
  ann.allow("Rebar", 100_000)
  ann.reguess("Rebar", 100_000, basis)
  ann
}

const exclusions = "Pumping: yes\nDewatering: no\nWinter heat included"

test "exclusions and a basis keep their lines on the sign-off, the Quotes tab and a swap"
    with test_tabs {
  set_time_limit(2m)
  play(() => {
    ann = slab_and_rebar(exclusions, "Takeoff: 50 tons\n2,000 a ton")
    ann.add_quote("Brook", 590_000, ["Slab"])
    ann.edit_quote("Brook", offer => offer.notes = exclusions)
    (sign_off, quotes) = (ann.open("sign_off"), ann.open("quotes"))
    for medium in Medium.all {
      show_on(sign_off, medium)
      expect (lines_drawn(sign_off, "Dewatering"), lines_drawn(sign_off, "Takeoff")) == (3, 2)
      show_on(quotes, medium)
      expect quotes.count(css("td small"), showing: "Dewatering") == 2
      expect lines_drawn(quotes, "Dewatering") == 3
    }

    grid = ann.open("grid")
    grid.click("Swap in Brook")
    expect grid.has_text(css("dialog"), "The total goes from $700,000 to $690,000.")
    expect grid.bounding_box(css("dialog p")).height > 4 * 18
    grid.click("Make the swap")
    expect figures(grid)[0] == "$690,000"
  })
}
