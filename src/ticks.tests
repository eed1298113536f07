// Two people change one quote's items at the same time.
import test_tabs { BrowserTab, css, wait }
import server/scenarios
import ../share/money { Price }
import ./account { signed_in }
import ./main { play }
import ./sample
import ./workbench { Workbench, empty_bid, figures }
import ./bids

with scenarios

// Acme is chosen for `includes`, and Crest's $50,000 for the joists.
fn concrete_and_steel(price: Price, includes: [Str]) -> Workbench {
  ann = empty_bid()
  ann.add_items("Concrete", "Slab\nRebar\nCurbs")
  ann.add_items("Steel", "Joists")
  ann.add_quote("Acme", price, includes)
  ann.add_quote("Crest", 50_000, ["Joists"])
  ann.choose("Acme")
  ann.choose("Crest")
  ann
}

fn editing_acme(person: Workbench) -> BrowserTab {
  tab = person.open("quotes")
  tab.click("Edit Acme’s quote")
  tab
}

// Bo ticks or unticks the rebar in his own form, gives Acme a new price, and saves.
fn bo_changes_rebar(ann: Workbench, price: Str) {
  tab = editing_acme(ann.colleague("bo", :estimator))
  tab.click("Rebar")
  tab.type("Whole price", price)
  tab.click("Save quote")
}

// What the form says that someone else has done to the items.
fn told(tab: BrowserTab) -> List<Text> { tab.texts(css(".their-changes li > span")) }

// The items that have a mark in the list.
fn marked(tab: BrowserTab) -> List<Text> { tab.texts(css(".choice:has(small)")) }

test "a colleague's new item is named and kept, so its overlap stops the signing" with test_tabs {
  play(() => {
    ann = concrete_and_steel(600_000, ["Slab"])
    ann.allow("Rebar", 100_000)
    tab = editing_acme(ann)
    tab.click("Curbs")
    bo_changes_rebar(ann, "690,000")
    tab.click("Save quote")
    expect ann.last_event() == "bo edited Acme’s quote: $600,000 became $690,000, “Rebar” is in"
    expect told(tab) == ["Rebar was added."] and marked(tab) == ["Rebar Added"]

    tab.click("Save quote")
    expect ann.quote("Acme").offer.price == 690_000
    expect ann.includes("Acme") == ["Slab", "Rebar", "Curbs"]
    expect figures(tab) == ["$840,000", "$100,000", "0", "1"]
    expect ann.item("Rebar").coverage is :overlap
    expect ann.colleague("eve", :executive).sign() fails _
  })
}

test "an item that a colleague took out stays out, unless it's put back by name" with test_tabs {
  puts_back = each(false, true)
  play(() => {
    ann = concrete_and_steel(690_000, ["Slab", "Rebar"])
    tab = editing_acme(ann)
    tab.click("Curbs")
    bo_changes_rebar(ann, "600,000")
    tab.click("Save quote")
    expect ann.includes("Acme") == ["Slab"] and told(tab) == ["Rebar was taken out."]

    if puts_back { tab.click("Put Rebar back") }
    tab.click("Save quote")
    expect ann.quote("Acme").offer.price == 600_000
    expect ann.includes("Acme").join(" ")
      == (if puts_back { "Slab Rebar Curbs" } else { "Slab Curbs" })
    expect figures(tab) == ["$650,000", "$0", if puts_back { "0" } else { "1" }, "0"]
    expect (ann.colleague("eve", :executive).sign() succeeds) == puts_back
  })
}

test "a colleague's change can be read without scrolling the sample's long list" with test_tabs {
  set_time_limit(2m)
  notes = "No rock.\n".repeat(each(0, 30))
  play(() => {
    admin = signed_in("admin")
    admin.send(Server.sample.load())
    listed = admin.send(Server.bids.list())
    library = listed.first_where(it => it.project.contains("Library")) else panic("no library")
    ann = Workbench { client: admin, id: library.id }.colleague("ann", :estimator)
    ann.edit_quote("Keystone Concrete", offer => offer.notes = notes)
    tab = ann.open("quotes")
    tab.resize(1_280, 720)
    tab.click("Edit Keystone Concrete’s quote")
    tab.click("Footings")
    bo = ann.colleague("bo", :estimator)
    bo.set_includes("Keystone Concrete", ["Footings", "Slab on grade", "Rebar"])
    tab.click("Save quote")
    expect told(tab) == ["Sidewalks and curbs was taken out."]
    expect marked(tab) == ["Sidewalks and curbs Taken out"]

    dialog = tab.bounding_box(css("dialog.quote-form"))
    expect tab.bounding_box(css("dialog .columns")).y >= dialog.y
    for box in tab.bounding_boxes(css(".their-changes li > span, .form-buttons")) {
      expect dialog.y <= box.y and box.y + box.height <= dialog.y + dialog.height <= 720
    }

    expect tab.bounding_box(css(".their-changes li > span")).height < 32
    tab.click("Save quote")
    expect ann.quote("Keystone Concrete").offer.price == 538_900
    expect ann.includes("Keystone Concrete") == ["Slab on grade", "Rebar"]
  })
}

// ## Any mix of two people's ticks

table Job | label: Str {
  slab    | "Slab"
  rebar   | "Rebar"
  curbs   | "Curbs"
}

// Ann ticks or unticks in her form, and `agrees` is her answer if it asks about that. Bo's changes
// are saved at once.
type Move =
  | ann_ticks(Job, agrees: Bool)
  | ann_ticks_trade(agrees: Bool)
  | bo_ticks(Job)
  | bo_reprices

type Moves = List<Move> where it.size <= 10

// What the quote has, what it should have once Ann has saved, and which items Bo has changed.
data Expected { saved: List<Job>, wanted: List<Job>, bos: List<Job> = [] }

fn with_job(jobs: [Job], job: Job, is_in: Bool) -> List<Job> {
  Job.all.filter(it => if it == job { is_in } else { jobs.has(it) })
}

// Acme's quote always includes the joists, so that it's never empty.
fn names_of(jobs: [Job]) -> List<Text> { jobs.map(job => Text(job.label)) + ["Joists"] }

// Ann has just set these boxes. Any that would undo Bo's change has to be named in a question.
fn Expected.tick(edit self, tab: BrowserTab, jobs: [Job], is_in: Bool, agrees: Bool) {
  undoing = jobs.filter(it => @bos.has(it) and @saved.has(it) != is_in and @wanted.has(it) != is_in)
  question = tab.texts(css("dialog:not(.quote-form)")).join(" ")
  expect Job.all.filter(it => question.contains(it.label)) == undoing
  if not undoing.is_empty() {
    tab.click(if agrees { "Undo their change" } else { "Keep their change" })
  }

  for job in jobs {
    if agrees or not undoing.has(job) { @wanted = with_job(@wanted, job, is_in) }
  }
}

fn check_moves(moves: [Move]) {
  play(() => {
    ann = concrete_and_steel(600_000, ["Slab", "Joists"])
    (tab, bo) = (editing_acme(ann), ann.colleague("bo", :estimator))
    var expected = Expected { saved: [:slab], wanted: [:slab] }
    var price: Price = 600_000
    for move in moves {
      match move {
        :ann_ticks(job, agrees) => {
          tab.click(job.label)
          expected.tick(tab, [job], not expected.wanted.has(job), agrees)
        }
        :ann_ticks_trade(agrees) => {
          tab.click("All of Concrete")
          expected.tick(tab, Job.all, expected.wanted.size < Job.all.size, agrees)
        }
        :bo_ticks(job) => {
          is_in = not expected.saved.has(job)
          expected.saved = with_job(expected.saved, job, is_in)
          expected.wanted = with_job(expected.wanted, job, is_in)
          expected.bos = with_job(expected.bos, job, true)
          bo.set_includes("Acme", names_of(expected.saved).map(name => name[..]))
        }
        :bo_reprices => {
          price += 1
          bo.reprice("Acme", price)
        }
      }

      wait(2s)
      expect Job.all.filter(job => tab.is_checked(job.label)) == expected.wanted
      expect Job.all.filter(job => told(tab).any(it => it.contains(job.label))) == expected.bos
    }

    tab.click("Save quote")
    if tab.is_visible("Save quote") {
      expect ann.includes("Acme") == names_of(expected.saved)
      tab.click("Save quote")
    }

    expect ann.includes("Acme") == names_of(expected.wanted)
    expect ann.quote("Acme").offer.price == price
  })
}

test "a save has both people's ticks, and undoes only what was named and agreed to" (moves: Moves)
    with test_tabs {
  set_time_limit(3m)
  check_moves(moves)
}

test "the same holds when one item goes back and forth between them" with test_tabs {
  set_time_limit(3m)
  moves: [Move] = [:bo_ticks(:rebar), :ann_ticks(:rebar, true), :ann_ticks_trade(false)]
  check_moves([each(moves), :bo_ticks(:rebar), each(moves), each(moves)])
}

// ## Other ways to meet

test "a save that crosses a colleague's is stopped once, and names their item" with test_tabs {
  play(() => {
    ann = concrete_and_steel(600_000, ["Slab"])
    (tab, bo) = (editing_acme(ann), ann.colleague("bo", :estimator))
    tab.click("Curbs")
    tab.set_network(:late_request(1s))
    tab.click("Save quote")
    bo.set_includes("Acme", ["Slab", "Rebar"])
    wait(5s)
    expect ann.includes("Acme") == ["Slab", "Rebar"] and told(tab) == ["Rebar was added."]
    tab.click("Save quote")
    expect ann.includes("Acme") == ["Slab", "Rebar", "Curbs"]
  })
}

test "a person's own save isn't taken for a colleague's, however late its reply" with test_tabs {
  play(() => {
    ann = concrete_and_steel(600_000, ["Slab"])
    tab = editing_acme(ann)
    tab.click("Curbs")
    tab.set_network(:late_reply(1500ms))
    tab.click("Save quote")
    wait(1s)
    expect ann.includes("Acme") == ["Slab", "Curbs"] and told(tab) == []
    wait(5s)
    expect not tab.is_visible("Save quote")
  })
}

test "an item that leaves the work is named, and is no longer counted or saved" with test_tabs {
  play(() => {
    ann = concrete_and_steel(690_000, ["Slab", "Rebar"])
    (tab, bo) = (editing_acme(ann), ann.colleague("bo", :estimator))
    tab.click("Curbs")
    bo.remove_item("Rebar")
    bo.remove_item("Curbs")
    wait(2s)
    tab.click("Save quote")
    expect told(tab) == ["Rebar was removed from the required work."]
    expect tab.is_visible("1 ticked") and not tab.is_visible("Put Rebar back")
    tab.click("Save quote")
    expect ann.includes("Acme") == ["Slab"] and not tab.is_visible("Save quote")
  })
}

test "a namesake is told with its trade, and an undoing can be taken back" with test_tabs {
  play(() => {
    ann = concrete_and_steel(600_000, ["Slab"])
    ann.add_items("Steel", "Rebar")
    tab = editing_acme(ann)
    ann.colleague("bo", :estimator).set_includes("Acme", ["Slab", "Steel/Rebar"])
    wait(2s)
    tab.click("Take Rebar (Steel) out")
    expect told(tab) == ["Rebar (Steel) was added, but you’re undoing that."]
    tab.click("Put Rebar (Steel) back")
    expect told(tab) == ["Rebar (Steel) was added."]
    tab.click("Save quote")
    expect ann.last_event() == "bo edited Acme’s quote: “Rebar (Steel)” is in"
  })
}
