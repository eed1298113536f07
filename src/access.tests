import server/access_test { Customer }
import server/scenarios { anonymous }
import server/two_worlds
import ./account { joined, signed_in }
import ./main { play }
import ./people { invited }

// Everyone works for the same builder, so they share their data. This finds each export by itself,
// and fails if a role can use one that isn't listed for it below.
test "each route refuses the roles that it isn't for" with scenarios {
  set_time_limit(5m)
  access_test.run(play, set_up_users, [:shared("/*")])
}

// The test above lets a `:shared` route send anything. This one plays a scene twice, changing only
// a secret, and fails if any route then sends an outsider something different.
test "only an admin can tell what a member's email address is" with scenarios {
  set_time_limit(5m)
  two_worlds.run(play, worlds => {
    (admin, (bo, _)) = (signed_in("admin"), invited("bo", :executive))
    _ = worlds.secretly_either(
      owner: admin,
      outsiders: [bo, anonymous()],
      () => admin.post_call(Server.people.invite("Ann", "ann@example.com", :viewer)),
      () => admin.post_call(Server.people.invite("Ann", "amy@example.com", :viewer)),
    )
  })
}

// Each role is refused everything but what's listed, so that a route that's added later is too.
const for_everyone = """
  /_calls/* except /_calls/account/* /_calls/reset/* /_calls/session /_calls/sign_out
  /_calls/bids/list /_calls/history/latest /_calls/review/of_bid
  """

const for_executives = "{for_everyone} /_calls/history/add_note /_calls/signing/*"

// This is called for each of two teams, on one server.
fn set_up_users(name: Str) -> Customer {
  (admin, signed_out) = (signed_in("admin"), joined("old-{name}"))
  expect signed_out.post("/_calls/sign_out", "").status() == 204
  (estimator, _) = invited("estimator-{name}", :estimator)
  (executive, _) = invited("executive-{name}", :executive)
  (viewer, _) = invited("viewer-{name}", :viewer)
  (leaver, leaver_id) = invited("left-{name}", :estimator)
  admin.send(Server.people.set_disabled(leaver_id, true))
  Customer {
    people: [copy estimator, copy executive, copy viewer],
    staff: [admin],
    staff_only: ["/_calls/people/*"],
    refused: [
      (signed_out, "/_calls/account/me /_calls/bids/*"),
      (leaver, "/_calls/account/me /_calls/bids/*"),
      (viewer, for_everyone),
      (executive, for_executives),
      (estimator, "/_calls/signing/*"),
    ],
  }
}
