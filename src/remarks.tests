// Notes, bases and reasons have to be read whole, and with their lines. These tests measure the
// page, since text that's run together or cut off is still all there to read back.
import test_tabs { BrowserTab, css, in_row, wait }
import server/scenarios
import ./main { play }
import ./media { Medium, show_on, usual_media }
import ./sheet { Remark }
import ./workbench { Workbench, concrete_bid, empty_bid, figures }

with scenarios

// The elements that show this text, and all those around them.
fn around(text: Str) -> Text { css("body *", showing: text) }

// The boxes that have to hold what's in them. A table's sort and edit buttons are meant to reach a
// little past their rows, so a table is judged by its other cells and by the box that scrolls it.
const table_parts = ":has(table), table, thead, thead *, tbody, tr, .table-actions"

const boxes = "html, [role=tooltip], :has(> table), "
  + ":is(main, dialog) :not({table_parts}, svg *, option, .sr-only)"

// Whether any of this text spills out of its box, is cut short or has to be scrolled to.
fn is_cut_off(tab: BrowserTab, text: Str) -> Bool {
  tab.overflows_horizontally(css(boxes, showing: text))
}

// How many lines high the text is drawn, in the lowest of its places. A line is 18 to 22 pixels.
fn lines_drawn(tab: BrowserTab, text: Str) -> Int {
  heights =
    tab.bounding_boxes(around(text)).map(box => box.height.to_int() else panic("not a number"))
  ((heights.min() else panic("it isn't shown")) + 9) / 19
}

// Acme's $600,000 for the slab is chosen, and the rebar has an allowance of $100,000.
fn slab_and_rebar(notes: Remark, basis: Remark) -> Workbench {
  ann = empty_bid()
  ann.add_items("Concrete", "Slab\nRebar")
  ann.add_quote("Acme", 600_000, ["Slab"])
  ann.edit_quote("Acme", offer => offer.notes = notes)
  ann.choose("Acme")
  ann.allow("Rebar", 100_000)
  ann.reguess("Rebar", 100_000, basis)
  ann
}

const exclusions = "Pumping: yes\nDewatering: no\nWinter heat included"

test "exclusions and a basis keep their lines on the sign-off, the Quotes tab and a swap"
    with test_tabs {
  set_time_limit(2m)
  play(() => {
    ann = slab_and_rebar(exclusions, "Takeoff: 50 tons\n2,000 a ton")
    ann.add_quote("Brook", 590_000, ["Slab"])
    ann.edit_quote("Brook", offer => offer.notes = exclusions)
    (sign_off, quotes) = (ann.open("sign_off"), ann.open("quotes"))
    for medium in usual_media {
      show_on(sign_off, medium)
      expect (lines_drawn(sign_off, "Dewatering"), lines_drawn(sign_off, "Takeoff")) == (3, 2)
      show_on(quotes, medium)
      expect quotes.count(css("td small"), showing: "Dewatering") == 2
      expect lines_drawn(quotes, "Dewatering") == 3
    }

    grid = ann.open("grid")
    show_on(grid, :wide)
    grid.click("Swap in Brook")
    expect grid.has_text(css("dialog"), "The total goes from $700,000 to $690,000.")
    expect grid.bounding_box(css("dialog p")).height > 4 * 18
    grid.click("Make the swap")
    expect figures(grid)[0] == "$690,000"
  })
}

test "notes of two lines are searched, previewed, and set apart in a swap's confirmation"
    with test_tabs {
  set_time_limit(2m)
  play(() => {
    ann = concrete_bid()
    ann.add_quote("Crest", 95_000, ["Slab", "Curbs"])
    ann.edit_quote("Crest", offer => offer.notes = "Pumping: yes\nDewatering: no")
    tab = ann.open("quotes")
    for (words, found) in [
      ("dewatering", "Crest"), ("slab", "Acme Crest"), ("concrete", "Acme Brook Crest"),
    ] {
      tab.type("Find a quote", words)
      wait(1s)
      expect tab.texts(css("tbody .titled > strong")).join(" ") == found
    }

    ann.colleague("eve", :executive).sign()
    grid = ann.open("grid")
    show_on(grid, :wide)
    expect grid.texts(css(".notes")) == ["Pumping: yes | Dewatering: no"]
    expect grid.count(css(".saving")) == 0
    grid.click("Swap in Crest")
    expect grid.texts(css("dialog p")) == [
      "The total goes from $150,000 to $115,000. Its notes say: “Pumping: yes Dewatering: no” This cancels eve’s signature.",
    ]
    expect lines_drawn(grid, "Its notes say") == 4
  })
}

const link = "https://example.sharepoint.com/sites/Estimating/Shared%20Documents/2027/"
  + "Riverside_Branch_Library/Quotes/Acme_Concrete_Proposal_Rev3_2027_01_08_final.pdf"

// Whether the row that has this name has this text too, and all of it is within the window.
fn has_beside(tab: BrowserTab, medium: Medium, name: Str, text: Str) -> Bool {
  box = tab.bounding_box(in_row(name, css("td", showing: text)))
  box.x + box.width <= F64(medium.width)
}

test "a link or a long word leaves the amounts on the sign-off and the Quotes tab" with test_tabs {
  set_time_limit(2m)
  word = "W".repeat(300)
  (notes, basis) = each((Text(link), Text("")), (word, Text("")), (Text(""), word))
  play(() => {
    ann = slab_and_rebar(notes, basis)
    ann.colleague("eve", :executive).sign()
    expect ann.last_event() == "eve signed for $700,000"
    (sign_off, quotes) = (ann.open("sign_off"), ann.open("quotes"))
    for medium in usual_media {
      show_on(sign_off, medium)
      expect has_beside(sign_off, medium, "Acme", "$600,000")
      expect has_beside(sign_off, medium, "Allowance", "$100,000")
      expect sign_off.is_visible(notes + basis) and not is_cut_off(sign_off, notes + basis)
      show_on(quotes, medium)
      expect has_beside(quotes, medium, "Acme", "$600,000")
      expect has_beside(quotes, medium, "Acme", "Chosen")
      expect not is_cut_off(quotes, "Acme")
    }
  })
}

const condition = """
  Keystone has agreed to give us a credit for the curbs after the award, but only if we also give
  them the parking structure. Otherwise we pay both.
  """.replace("\n", " ")

test "an executive reads the whole of an overlap's reason on the sign-off" with test_tabs {
  set_time_limit(2m)
  longest = "{"Yes.\n".repeat(20)}{"So. ".repeat(188)}{condition.pad_start(148)}"
  expect longest.size == 1_000
  (reason, least_lines) = each((Text(condition), 2), (longest, 26))
  play(() => {
    ann = empty_bid()
    ann.add_items("Concrete", "Slab\nCurbs")
    ann.add_quote("Acme", 600_000, ["Slab", "Curbs"])
    ann.add_quote("Keystone", 40_000, ["Curbs"])
    ann.choose("Acme")
    ann.choose("Keystone")
    ann.acknowledge("Curbs", reason)
    tab = ann.colleague("eve", :executive).open("sign_off")
    for medium in usual_media {
      show_on(tab, medium)
      expect not is_cut_off(tab, "Otherwise we pay both.")
      expect lines_drawn(tab, "Otherwise we pay both.") >= least_lines
    }

    show_on(tab, :wide)
    tab.click("Sign for $640,000")
    tab.click("Sign")
    expect ann.last_event() == "eve signed for $640,000"
  })
}

// ## Wherever a remark is shown

const tabs = ["grid", "quotes", "work", "markups", "sign_off", "history"]

// Acme and the allowance overlap on the rebar, and Brook could be swapped in. Both quotes, the
// allowance and the acknowledgment all have this remark.
fn remarked_bid(remark: Remark) -> Workbench {
  ann = slab_and_rebar(remark, remark)
  ann.set_includes("Acme", ["Slab", "Rebar"])
  ann.acknowledge("Rebar", remark)
  ann.add_quote("Brook", 590_000, ["Slab", "Rebar"])
  ann.edit_quote("Brook", offer => offer.notes = remark)
  ann
}

// Calls `check` with each tab on each medium, and with everything that opens over them.
fn visit_every_place(ann: Workbench, check: fn(BrowserTab, Str)) {
  for name in tabs {
    tab = ann.open(name)
    for medium in usual_media {
      show_on(tab, medium)
      check(tab, "{name}, {medium.name}")
    }

    tab.close()
  }

  tab = ann.open("grid")
  for medium in [Medium.wide, Medium.phone] {
    show_on(tab, medium)
    for button in ["Swap in Brook", "Why the overlap on Rebar stays"] {
      tab.click(button)
      check(tab, "{button}, {medium.name}")
      tab.press("escape")
    }

    tab.hover(css("th.chosen [data-tip]"))
    wait(1s)
    expect tab.is_visible(css("[role=tooltip]"))
    check(tab, "the tooltip, {medium.name}")
    tab.press("escape")
  }

  // The form quotes a colleague's notes if they clash with the person's own.
  (bo, notes) = (ann.colleague("bo", :estimator), ann.quote("Acme").offer.notes)
  bo.edit_quote("Acme", offer => offer.notes = "")
  wait(2s)
  tab.click("Edit Acme’s quote")
  tab.type("Exclusions and notes", "Mine")
  tab.set_network(:late_request(1s))
  tab.click("Save quote")
  bo.edit_quote("Acme", offer => offer.notes = notes)
  wait(5s)
  expect tab.is_visible("Keep mine")
  check(tab, "a clash")
}

// Eight lines that are so short that they'd never wrap onto as many.
const short_lines = "q1\nq2\nq3\nq4\nq5\nq6\nq7\nq8"

test "nowhere are a remark's lines run together, with only a space between them" with test_tabs {
  set_time_limit(5m)
  play(() => {
    var run_together = List<Text>()
    visit_every_place(remarked_bid(short_lines), (tab, place) => {
      if tab.count(around("q1 q2")) > 0 and lines_drawn(tab, "q1 q2") < 8 {
        run_together.push(place)
      }
    })

    expect run_together == []
  })
}

// Each is as long as a remark may be, and has `mark` in it.
type Shape = one_word | sentences | many_lines | indented

const mark = "zq"

fn remark_of(shape: Shape) -> Remark {
  match shape {
    :one_word => mark + "W".repeat(998)
    :sentences => "No {mark} rock. ".repeat(83)
    :many_lines => "{mark}.\n".repeat(250)
    :indented => "{mark}{" ".repeat(400)}\t\t{link}\n{"\t".repeat(400)}Excluded"
  }
}

test "nowhere is a remark cut off, or anything pushed aside by one" with test_tabs {
  set_time_limit(5m)
  remark = remark_of(each(Shape.all))
  play(() => {
    var cut_off = List<Text>()
    visit_every_place(remarked_bid(remark), (tab, place) => {
      // On a screen the grid scrolls, and has only a preview, so there just what's over it counts.
      is_cut = if tab.is_visible(css(".notes.screen-only")) {
        over = css(":is(dialog, [role=tooltip]), dialog *", showing: mark)
        tab.count(over) > 0 and tab.overflows_horizontally(over)
      } else {
        tab.count(around(mark)) > 0 and is_cut_off(tab, mark)
      }

      if is_cut { cut_off.push(place) }
    })

    expect cut_off == []
  })
}

test "nothing on the sign-off or in the history is cut off, with every name and sum at its longest"
    with test_tabs {
  set_time_limit(5m)
  play(() => {
    (ann, name) = (empty_bid(), "W".repeat(119))
    ann.edit_details(details => (details.project, details.client) = (name, name))
    ann.add_items(name, "{name}1\n{name}2")
    ann.allow("{name}1", 9_999_999_999.99)
    ann.allow("{name}2", 9_999_999_999.99)
    for i in 0..9 {
      ann.add_quote("{name}{i}", 9_999_999_999.99, ["{name}1"])
      ann.choose("{name}{i}")
    }

    ann.add_markup(name, :of_total(74.999))
    ann.acknowledge("{name}1", link)
    ann.colleague("w".repeat(60), :executive).sign()

    var cut_off = List<Text>()
    for is_signed in [true, false] {
      if not is_signed { ann.reprice("{name}0", 5) }
      for tab_name in ["sign_off", "history"] {
        tab = ann.open(tab_name)
        for medium in usual_media {
          show_on(tab, medium)
          if is_cut_off(tab, "") { cut_off.push("{tab_name}, {medium.name}") }
        }

        tab.close()
      }
    }

    expect cut_off == []
  })
}
