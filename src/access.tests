import server/access_test { Customer }
import server/scenarios { anonymous }
import server/two_worlds
import ./account { joined, signed_in }
import ./main { play }
import ./people { collector, invited, outreach_worker }

// This finds each export by itself, and fails if one lets a user see or change what's another's,
// or use what isn't for their role. `:shared` lists what the whole team is meant to see.
test "each route keeps users apart" with scenarios {
  set_time_limit(5m)
  access_test.run(play, set_up_users, [
    :shared("/_calls/account/join"),
    :shared("/_calls/reset/*"),
    :shared("/_calls/lanes/*"),
  ])
}

// The test above lets a `:shared` route send anything. This one plays a scene twice, changing only
// a secret, and fails if any route then sends an outsider something different.
test "only a coordinator can tell what a member's email address is" with scenarios {
  set_time_limit(5m)
  two_worlds.run(play, worlds => {
    (admin, (bo, _)) = (signed_in("admin"), invited("bo"))
    _ = worlds.secretly_either(
      owner: admin,
      outsiders: [bo, anonymous()],
      () => admin.post_call(Server.people.invite("Ann", "ann@example.com", :collector)),
      () => admin.post_call(Server.people.invite("Ann", "amy@example.com", :collector)),
    )
  })
}

// Each lists what the role may use after `except`, so that a route that's added later is refused.
const not_for_visitors = """
  /_calls/* except /_calls/account/join /_calls/account/sign_in /_calls/reset/* /_calls/session
  /_calls/sign_out
  """

const not_for_collectors = "/_calls/lanes/* except /_calls/lanes/list"
const not_for_outreach_workers = "/_calls/people/*"

// This is called for each of two users, on one server.
fn set_up_users(name: Str) -> Customer {
  (user, worker, admin) = (collector(name), outreach_worker("worker-{name}"), signed_in("admin"))
  (signed_out, (leaver, leaver_id)) = (joined("old-{name}"), invited("left-{name}", :coordinator))
  expect signed_out.post("/_calls/sign_out", "").status() == 204
  admin.send(Server.people.set_disabled(leaver_id, true))
  Customer {
    people: [copy user],
    staff: [admin, copy worker],
    staff_only: ["/_calls/people/*"],
    refused: [
      (signed_out, not_for_visitors),
      (leaver, not_for_visitors),
      (user, not_for_collectors),
      (worker, not_for_outreach_workers),
    ],
  }
}
