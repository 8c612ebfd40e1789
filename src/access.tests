import server/access_test { Customer }
import server/scenarios { anonymous }
import server/two_worlds
import ./helpers {
  add_lane, add_plan, add_tally, add_visit, collector, correct_tally, entry, invited,
  outreach_worker, seen_in, set_aside, signed_in,
}
import ./main { play }
import ./people
import ./plans
import ./tallies

// This finds each export by itself, and fails if one lets a user see or change what's another's,
// or use what isn't for their role. `:shared` lists what the whole team is meant to see.
test "each route keeps users apart" with scenarios {
  set_time_limit(5m)
  access_test.run(play, set_up_users, [
    :shared("/_calls/account/join"),
    :shared("/_calls/reset/*"),
    :shared("/_calls/agenda/*"),
    :shared("/_calls/days_aside/*"),
    :shared("/_calls/lanes/*"),
    :shared("/_calls/overview/*"),
    :shared("/_calls/plans/*"),
    :shared("/_calls/reports/*"),
    :shared("/_calls/revisits/*"),
    :shared("/_calls/visits/*"),
    :shared("/daily-totals.csv"),
    :shared_input("/_calls/tallies/*", "lane_id"),  // Any collector may tally in any lane.
  ])
}

// The test above lets a `:shared` route send anything. This one plays a scene twice, changing only
// a secret, and fails if any route then sends an outsider something different.
test "only a coordinator can tell what a member's email address is" with scenarios {
  set_time_limit(5m)
  two_worlds.run(play, worlds => {
    (admin, (bo, _)) = (signed_in("admin"), invited("bo"))
    _ = worlds.secretly_either(
      owner: admin,
      outsiders: [bo, anonymous()],
      () => admin.post_call(Server.people.invite("Ann", "ann@example.com", :collector)),
      () => admin.post_call(Server.people.invite("Ann", "amy@example.com", :collector)),
    )

    // A correction's arguments have to agree with a saved tally, so the test can't make them up.
    own = entry(add_lane(admin, "Temple Lane"), day: -1, separated: 10)
    add_plan(admin, own.lane_id, day: 3)
    expect add_plan(bo, own.lane_id, day: 4) fails _
    expect bo.send(Server.plans.mark_done(seen_in(bo, own.lane_id))) fails _
    bo.send(Server.tallies.add(own))
    correct_tally(bo, own, entry(own.lane_id, day: -2, separated: 20))
  })
}

test "nobody else can tell which collector made a tally, not even a coordinator" with scenarios {
  set_time_limit(5m)
  two_worlds.run(play, worlds => {
    (admin, asha, bo) = (signed_in("admin"), collector("asha"), collector("bo"))
    secret = entry(add_lane(admin, "Temple Lane"), day: -1, separated: 10)
    outsiders = [admin, collector("cy"), outreach_worker("om"), anonymous()]
    _ = worlds.secretly_either(
      owner: asha,
      outsiders: outsiders,
      () => asha.post_call(Server.tallies.add(secret)),
      () => bo.post_call(Server.tallies.add(secret)),
    )

    for outsider in outsiders { expect correct_tally(outsider, secret, secret) fails _ }

    add_plan(admin, secret.lane_id, day: 3)
    set_aside(admin, secret.lane_id, day: -1)

    // They try to move a tally of their own onto it, too.
    own = entry(secret.lane_id, day: -2, separated: 20)
    for outsider in outsiders[..2] {
      outsider.send(Server.tallies.add(own))
      correct_tally(outsider, own, secret)
    }
  })
}

// Each lists what the role may use after `except`, so that a route that's added later is refused.
const not_for_visitors = """
  /_calls/* except /_calls/account/join /_calls/account/sign_in /_calls/reset/* /_calls/session
  /_calls/sign_out
  """

const not_for_collectors = """
  /_calls/days_aside/* /_calls/lanes/* /_calls/plans/* /_calls/visits/*
  except /_calls/lanes/list /_calls/visits/list
  """

const not_for_outreach_workers = """
  /_calls/days_aside/* /_calls/people/* /_calls/tallies/* /_calls/lanes/*
  except /_calls/lanes/list /_calls/lanes/add
  """

// This is called for each of two users, on one server.
fn set_up_users(name: Str) -> Customer {
  (user, worker, admin) = (collector(name), outreach_worker("worker-{name}"), signed_in("admin"))
  (signed_out, (leaver, leaver_id)) =
    (collector("old-{name}"), invited("left-{name}", :coordinator))
  expect signed_out.post("/_calls/sign_out", "").status() == 204
  admin.send(Server.people.set_disabled(leaver_id, true))
  lane = add_lane(admin, "Lane of {name}")
  add_tally(user, lane, day: -1, separated: 10)
  add_visit(worker, lane, day: -2)
  add_plan(worker, lane, day: 3)
  Customer {
    people: [copy user],
    staff: [admin, copy worker],
    staff_only: ["/_calls/people/*"],
    refused: [
      (signed_out, not_for_visitors),
      (leaver, not_for_visitors),
      (user, not_for_collectors),
      (worker, not_for_outreach_workers),
    ],
  }
}
