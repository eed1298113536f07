import test_tabs { BrowserTab, css, wait }
import time
import server/scenarios
import ./account { signed_in }
import ./main { play }
import ./people { invited }
import ./roles { Role }
import ./sample
import ./workbench {
  Workbench, bid_with_quotes, empty_bid, figures, finished_bid, marked_up_bid, spreadsheet,
}

with scenarios

// It's due five hours into a scene.
pub fn library() -> Details {
  due = time.parse("2027-03-01T14:00:00Z") else panic("that's a time")
  Details { project: "Library", client: "City of Alder", due }
}

test "an estimator starts a bid, and an executive sees it listed" with test_tabs {
  play(() => {
    tab = invited("ann", :estimator).0.open_tab("/")
    expect tab.is_visible("No bids yet")
    tab.click("New bid")
    tab.type("Project", "Library")
    tab.type("Client", "City of Alder")
    tab.type("Bid due", "2027-03-01T14:00")
    tab.click("Start bid")

    boss = invited("eve", :executive).0.open_tab("/")
    expect boss.texts(css("tbody tr")) == [
      "Library City of Alder Mar 1, 2027, 2:00 PM 4 h 59 min left In progress No work listed $0 $0 0% of the cost",
    ]
    expect not boss.is_visible("New bid")
  })
}

test "an archived bid can't be changed until it's restored" {
  play(() => {
    ann = empty_bid()
    renaming =
      Server.bids.update(ann.id, Edit.of(library(), Details { ..library(), project: "School" }))
    ann.archive()
    expect ann.client.send(renaming) fails e and e.message.contains("This bid is archived")
    ann.archive(is_archived: false)
    expect ann.client.send(renaming).project == "School"
  })
}

test "the deadline counts down, and an estimator can move it" with test_tabs {
  play(() => {
    tab = empty_bid().open("work")
    expect tab.texts(css(".due")) == ["Mar 1, 2027, 2:00 PM 4 h 59 min left"]
    move_deadline(tab, "2027-03-01T09:02")
    expect tab.texts(css(".due")) == ["Mar 1, 2027, 9:02 AM 1 min left"]
    wait(2m + 1s)
    expect tab.is_visible("Past due")
    move_deadline(tab, "2027-03-04T15:00")
    expect tab.texts(css(".due")) == ["Mar 4, 2027, 3:00 PM 3 days left"]
  })
}

fn move_deadline(tab: BrowserTab, to: Str) {
  tab.click("More for this bid")
  tab.click("Edit the details")
  tab.type("Bid due", to)
  tab.click("Save")
}

test "an archived bid leaves the list, offers no changes, and can be restored" with test_tabs {
  play(() => {
    tab = empty_bid().open("work")
    tab.click("More for this bid")
    tab.click("Archive")
    expect not tab.is_visible("Add to the list")
    tab.click("Bids")
    expect not tab.is_visible("Library")
    tab.click("Archived")
    tab.click("Library")
    tab.click("Restore")
    tab.click("Bids")
    expect tab.is_visible("Library")
  })
}

test "a server whose only bid is archived doesn't look empty, unless it's hidden from the reader"
    with test_tabs {
  play(() => {
    vic = invited("vic", :viewer).0
    on_empty_server = vic.open_tab("/").screen()
    empty_bid().archive()

    office = signed_in("admin").open_tab("/")
    expect office.texts(css(".empty")) == ["No current bids Earlier ones are under Archived."]
    expect not office.is_visible("Load sample bids")
    tab = vic.open_tab("/")
    expect tab.is_visible("No bids yet") and tab.screen() == on_empty_server
  })
}

type Kept = absent | unsigned | signed

test "the first screen says what each role can find, and offers the sample just when it loads"
    with test_tabs {
  set_time_limit(3m)
  (current, archived) = (each(Kept.all), each(Kept.all))
  play(() => {
    readers = Role.all.map(role => (role, invited("{role.name}1", role).0))
    for (kept, is_archived) in [(current, false), (archived, true)] {
      if kept is :absent { continue }
      client = signed_in("admin")
      ann = Workbench { client, id: client.send(Server.bids.start(none, library())) }
      ann.add_items("Roofing", "Gutters")
      ann.allow("Gutters", 900)
      if kept is :signed { Workbench { ..ann, client: signed_in("executive1") }.sign() }
      ann.archive(is_archived: is_archived)
    }

    for (role, reader) in readers {
      in_sight: List<Kept> = if role is :viewer { [:signed] } else { [:unsigned, :signed] }
      headings: List<Text> = match (in_sight.has(current), in_sight.has(archived)) {
        (true, _) => []
        (false, true) => ["No current bids"]
        (false, false) => ["No bids yet"]
      }

      tab = reader.open_tab("/")
      expect tab.texts(css(".empty h2")) == headings
      is_offered = tab.is_visible("Load sample bids")
      expect is_offered == (reader.send(Server.sample.load()) succeeds)
    }
  })
}

test "a new bid can start with another's work, and takes none of its prices" with test_tabs {
  play(() => {
    ann = finished_bid()
    tab = ann.open("grid")
    tab.click("More for this bid")
    tab.click("Start a bid with the same work")
    tab.type("Project", "School")
    tab.type("Client", "County")
    tab.type("Bid due", "2027-04-01T14:00")
    tab.click("Start bid")
    expect tab.texts(css("h1")) == ["School"] and figures(tab) == ["$0", "$0", "5", "0"]
    expect tab.texts(css("tbody tr"))[3] == "Membrane Roofing 0"
    expect ann.review().summary.total == 218_000.50
  })
}

test "a new bid gets another's markups with their rates, and can't be signed until its sums are in"
    with test_tabs {
  play(() => {
    earlier = marked_up_bid()
    tab = earlier.open("grid")
    tab.click("More for this bid")
    tab.click("Start a bid with the same work")
    expect tab.has_text(
      css("dialog"),
      "markups, in order, with their rates and with every lump sum blank",
    )
    tab.type("Project", "School")
    tab.type("Client", "County")
    tab.type("Bid due", "2027-04-01T14:00")
    tab.click("Start bid")

    ann = Workbench { ..earlier, id: earlier.client.send(Server.bids.list())[1].id }
    expect ann.last_event() == "ann started the bid with the work and the markups of an earlier one"
    var rules = earlier.review().markups.map(it => copy it.markup.rule)
    rules[0].pricing = lump_sum(none)
    expect ann.review().markups.map(it => copy it.markup.rule) == rules

    ann.add_quote("Acme", 500_000, ["Slab", "Rebar"])
    ann.choose("Acme")
    eve = ann.colleague("eve", :executive)
    office = eve.open("sign_off")
    expect figures(office) == ["$547,709.92", "$0", "0", "0"]
    expect office.is_visible("In progress") and office.is_visible("Not priced: General conditions")
    expect eve.sign() fails e and e.message.contains("can't be signed until")

    ann.set_pricing("General conditions", lump_sum(40_000))
    eve.sign()
    expect ann.last_event() == "eve signed for $591,526.72"
    expect earlier.review().summary.total == 1_183_053.43
  })
}

test "the spreadsheet has each line of the total, and owns up to the gaps and the open overlaps"
    with test_tabs {
  play(() => {
    ann = bid_with_quotes()
    ann.allow("Flashing", 8_000)
    tab = ann.open("grid")
    expect spreadsheet(tab) == [
      "Priced by,Covers,Notes,Amount",
      `Acme,"Footings, Slab",,100000.00`,
      `Brook,"Slab, Sidewalks",,40000.50`,
      "Allowance,Flashing,,8000.00",
      "Priced twice,Slab,,",
      "Not covered,Membrane,,",
      "Cost,,,148000.50",
      "Bid total,Library,Not signed,148000.50",
      "Cost by trade,Trade,Notes,Subtotal",
      "Trade,Concrete,,140000.50",
      "Trade,Roofing,1 gap,8000.00",
      "Cost,All trades,,148000.50",
    ]
    file = tab.downloads()[0]
    expect file.name == "Library.csv" and file.body.starts_with("\u{feff}")
  })
}

test "the spreadsheet has an unpriced row for just the items that stop the signing" with test_tabs {
  play(() => {
    ann = bid_with_quotes()
    if each(true, false) { ann.acknowledge("Slab") }
    if each(true, false) { ann.allow("Membrane", 65_000) }
    if each(true, false) { ann.choose("Crest") }
    ann.allow("Flashing", 8_000)
    tab = ann.open("grid")
    unpriced =
      spreadsheet(tab).filter(row => row.ends_with(",")).map(row => Text(row.split(',').list()[1]))

    expect unpriced == tab.texts(css(".item-name.open"))
    expect unpriced.is_empty() == (ann.review().summary.status is :ready)
  })
}

test "a signed bid's ledger and spreadsheet have its exclusions, and no note runs as a formula"
    with test_tabs {
  play(() => {
    ann = finished_bid()
    ann.edit_quote("Crest", offer => offer.notes = "No crane.")
    ann.reguess("Flashing", 8_000, "=400*20")
    ann.colleague("eve", :executive).sign()
    tab = ann.open("sign_off")
    expect tab.texts(css(".ledger tbody tr"))[2..]
      == ["Crest Membrane No crane. $70,000", "Allowance Flashing =400*20 $8,000"]

    expect spreadsheet(tab)[3..] == [
      "Crest,Membrane,No crane.,70000.00",
      `"Allowance","Flashing","'=400*20","8000.00"`,
      "Cost,,,218000.50",
      "Bid total,Library,Signed by eve,218000.50",
      "Cost by trade,Trade,Notes,Subtotal",
      "Trade,Concrete,,140000.50",
      "Trade,Roofing,,78000.00",
      "Cost,All trades,,218000.50",
    ]
  })
}

test "the archive has the latest deadline first, and doesn't offer an executive Restore"
    with test_tabs {
  play(() => {
    ann = empty_bid()
    later = Details { ..library(), project: "School", due: library().due + 24h }
    school = Workbench { ..ann, id: ann.client.send(Server.bids.start(none, later)) }
    ann.archive()
    school.archive()

    tab = invited("eve", :executive).0.open_tab("/")
    tab.click("Archived")
    expect tab.texts(css(".row-link")) == ["School", "Library"]
    tab.click("Library")
    expect tab.texts(css(".notice")) == ["This bid is archived, so it can't be changed or signed."]
  })
}
