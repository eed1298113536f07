import calls { Seen }
import tasks
import server/access_test { Customer }
import server/scenarios { TestClient, anonymous }
import server/two_worlds
import ../share/pricing { lump_sum }
import ./account { signed_in }
import ./main { play }
import ./people { invited, seen_account }
import ./bid { signed_bid }
import ./bids { library }
import ./sheet { Offer }
import ./workbench { Workbench, bid_with_work, finished_bid }
import ./history
import ./quotes
import ./review
import ./roles { Role }
import ./sample
import ./signing

// Everyone works for the same builder, so they share their data. This finds each export by itself,
// and fails if a role can use one that isn't listed for it below.
test "each route refuses the roles that it isn't for" with scenarios {
  set_time_limit(5m)
  access_test.run(play, set_up_users, [:shared("/*")])
}

// The test above lets a `:shared` route send anything. This one plays a scene twice, changing only
// a secret, and fails if any route then sends an outsider something different.
test "only an admin can tell what a member's email address is" with scenarios {
  set_time_limit(5m)
  two_worlds.run(play, worlds => {
    (admin, (bo, _)) = (signed_in("admin"), invited("bo", :executive))
    _ = worlds.secretly_either(
      owner: admin,
      outsiders: [bo, anonymous()],
      () => admin.post_call(Server.people.invite("Ann", "ann@example.com", :viewer)),
      () => admin.post_call(Server.people.invite("Ann", "amy@example.com", :viewer)),
    )
    expect bo.send(Server.sample.load()) fails e and e.kind is :forbidden
  })
}

test "a viewer can't learn a price in a bid that isn't signed" with scenarios {
  set_time_limit(5m)
  two_worlds.run(play, worlds => {
    ann = bid_with_work()
    (vic, slab) = (ann.colleague("vic", :viewer), ann.item("Slab"))
    quoting = (
      Offer { company: "Acme", price: 100, item_ids: [slab.id] },
      Offer { company: "Brook", price: 200, item_ids: [slab.id] },
    )
    _ = worlds.secretly_either(
      owner: ann.client,
      outsiders: [vic.client, anonymous()],
      () => ann.client.post_call(Server.quotes.add(ann.id, quoting.0)),
      () => ann.client.post_call(Server.quotes.add(ann.id, quoting.1)),
    )
    expect vic.client.send(Server.sample.load()) fails e and e.kind is :forbidden
  })
}

type Past = never_signed | canceled | withdrawn

// The viewer may have seen this bid while it was signed, and can see another that's signed later.
test "a viewer learns nothing of an unsigned bid's total, grid or notes, whatever its past"
    with scenarios {
  set_time_limit(5m)
  past = each(Past.all)
  two_worlds.run(play, worlds => {
    ann = finished_bid()
    (eve, vic) = (ann.colleague("eve", :executive), ann.colleague("vic", :viewer))
    seen = Seen.of(eve.review().proposal)
    if past is not :never_signed { eve.sign() }
    if past is :withdrawn { eve.withdraw() }
    _ = worlds.secretly_either(
      owner: ann.client,
      outsiders: [vic.client, anonymous()],
      () => {
        ann.reprice("Crest", 61_000)
        ann.reguess("Flashing", 17_000, "From the last job")
        ann.add_markup("Fee", :of_subtotal(5))
        ann.remove_markup("Fee")
        ann.client.post_call(Server.history.add_note(ann.id, "It's ready, at the same total."))
      },
      () => {
        ann.reprice("Brook", 940_000)
        ann.reguess("Flashing", 5, "A hunch")
        ann.add_markup("Trailer", lump_sum(none))
        ann.choose("Crest", is_chosen: false)
        ann.client.post_call(Server.history.add_note(ann.id, "It has a gap and an overlap."))
      },
    )

    // This is a right guess at the total in only one of the worlds.
    expect vic.client.send(Server.signing.sign(ann.id, seen)) fails e and e.kind is :forbidden
    expect vic.client.send(Server.sample.load()) fails e and e.kind is :forbidden

    other = Workbench { ..ann, id: ann.client.send(Server.bids.start(none, library())) }
    other.add_items("Roofing", "Gutters")
    other.allow("Gutters", 900)
    Workbench { ..eve, id: other.id }.sign()
    expect vic.client.send(Server.bids.list()).map(it => it.summary.total) == [900]
  })
}

// Each role is refused everything but what's listed, so that a route that's added later is too.
const for_visitors = """
  /_calls/* except /_calls/account/join /_calls/account/sign_in /_calls/reset/* /_calls/session
  /_calls/sign_out
  """

const for_everyone = """
  /_calls/* except /_calls/account/* /_calls/reset/* /_calls/session /_calls/sign_out
  /_calls/bids/list /_calls/bids/has_archived /_calls/history/latest /_calls/review/of_bid
  """

const for_executives = "{for_everyone} /_calls/history/add_note /_calls/signing/*"

// This is called for each of two teams, on one server.
fn set_up_users(name: Str) -> Customer {
  (admin, signed_out) = (signed_in("admin"), invited("old-{name}").0)
  expect signed_out.post("/_calls/sign_out", "").status() == 204
  (estimator, _) = invited("estimator-{name}", :estimator)
  (executive, _) = invited("executive-{name}", :executive)
  (viewer, _) = invited("viewer-{name}", :viewer)
  (leaver, leaver_id) = invited("left-{name}", :estimator)
  for role in [Role.viewer, Role.admin, Role.executive, Role.estimator] {
    admin.send(Server.people.set_role(seen_account(admin, leaver_id), role))
  }

  admin.send(Server.people.set_disabled(seen_account(admin, leaver_id), true))
  work_on_a_bid(estimator, executive)
  Customer {
    people: [copy estimator, copy executive, copy viewer],
    staff: [admin],
    staff_only: ["/_calls/people/*", "/_calls/sample/*"],
    refused: [
      (signed_out, for_visitors),
      (leaver, for_visitors),
      (viewer, for_everyone),
      (executive, for_executives),
      (estimator, "/_calls/signing/*"),
    ],
  }
}

// Sends each mutation a request that works, for the test to have the other roles try.
fn work_on_a_bid(estimator: TestClient, executive: TestClient) {
  id = estimator.send(Server.bids.start(none, library()))
  ann = Workbench { client: estimator, id }
  ann.add_items("Concrete", "Footings\nSlab\nCurbs")
  ann.rename_item("Curbs", "Curbs")
  ann.remove_item("Curbs")

  ann.allow("Slab", 50)
  ann.reguess("Slab", 50)
  ann.add_quote("Acme", 100, ["Footings", "Slab"])
  ann.reprice("Acme", 90)
  ann.choose("Acme")
  ann.acknowledge("Slab")
  ann.reopen("Slab")
  ann.remove_allowance("Slab")

  ann.add_quote("Brook", 80, ["Footings", "Slab"])
  ann.swap_in("Brook")
  ann.remove_quote("Acme")

  ann.add_markup("Fee", :of_subtotal(5))
  ann.add_markup("Trailer", lump_sum(none))
  ann.set_pricing("Fee", :of_subtotal(4))
  ann.move_markup("Trailer", above: "Fee")
  ann.remove_markup("Trailer")

  eve = Workbench { client: executive, id }
  eve.sign()
  eve.withdraw()
}

// No bid and no line of history is ever deleted, so a query that holds them all fails in the end.
// These take over 10 MB each. A viewer reads them, since that's the only user a test can make.
test "a query holds one bid at a time, and only the history that it sends" {
  var db = State {}, large = signed_bid()
  large.sheet.quotes.append(List.filled_by(100, i => sheet.Quote {
    id: 10 + i,
    offer: Offer { company: "Acme", price: 1, item_ids: [1], notes: "x".repeat(1_000) },
  }))

  for i in 0..120 {
    db.bids.put("{i}", Private("{i}", Bid { ..large, is_archived: i >= 20 }))
  }

  note = Event { kind: :note, by: "ann", at: Moment.epoch(), text: "x".repeat(1_000), total: 1_050 }
  for i in 0..12_000 { db.history.put(("0", "{i}"), Private("0", note)) }

  (query, rows) =
    each(("current", 20), ("archive", 100), ("any archived", 1), ("bid", 2), ("history", 50))
  expect rows == tasks.isolated(limits: tasks.Limits { memory: 2 << 20 }, () => {
    vic = backend.fake_user("vic")
    match query {
      "current" => bids.list(vic, db).size
      "archive" => bids.list(vic, db, is_archived: true).size
      "any archived" => if bids.has_archived(vic, db) { 1 } else { 0 }
      "bid" => review.of_bid(vic, db, "0").items.size
      else => history.latest(vic, db, "0", 50).newest_first.size
    }
  })
}
