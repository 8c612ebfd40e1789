// Marking a plan as done.
import calls { Seen }
import tasks
import server/scenarios { TestClient, kill, start, wait }
import ./helpers {
  add_plan, add_visit, agenda_of, move_plan, on_day, outreach_worker, own_id, seen_in, signed_in,
  visits_seen_by, wait_until, who_goes, who_went,
}
import ./main { play }
import ./overview
import ./plans
import ./reports
import ./revisits
import ./sample_team { empty_team }
import ./visits

with scenarios

fn mark_done(person: TestClient, lane_id: Str) -> Int? {
  person.send(Server.plans.mark_done(seen_in(person, lane_id)))
}

test "Done gives every figure and list that the form would give for the plan's day" {
  play(() => {
    team = empty_team()
    (om, lane) = (team.om, team.temple)
    add_plan(om, lane, day: 2)
    wait_until(day: 5)
    team.fill(lane, [], [(-12, 20), (1, 50), (2, 90), (3, 70)])
    expect mark_done(om, lane) == 35
    expect who_went(om) == ["om on day 2"] and who_goes(om, lane) == "nobody"
    expect om.send(Server.overview.of("", :all)).points.map(it => (it.week, it.gain)) == [(1, 35)]

    by_done = results(om, lane)
    om.send(Server.visits.delete(Seen.of(visits_seen_by(om)[0].visit)))
    expect results(om, lane) != by_done
    add_visit(om, lane, day: 2)
    expect results(om, lane) == by_done
  })
}

fn results(person: TestClient, lane_id: Str) -> List<Text> {
  [
    person.post_call(Server.overview.of("", :all)).body,
    person.post_call(Server.reports.summaries()).body,
    person.post_call(Server.reports.of_lane(lane_id)).body,
    person.post_call(Server.revisits.list()).body,
    person.post_call(Server.visits.list()).body,
    person.get("/daily-totals.csv").body,
    agenda_of(person),
  ]
}

test "a coordinator's Done is the coordinator's visit, on the day that the plan was moved to" {
  play(() => {
    (team, admin) = (empty_team(), signed_in("admin"))
    add_plan(team.om, team.temple, day: 2)
    wait_until(day: 1)
    move_plan(team.om, team.temple, day: 4)
    wait_until(day: 4)
    expect mark_done(admin, team.temple) is none
    expect who_went(admin) == ["Coordinator on day 4"] and who_goes(admin, team.temple) == "nobody"
    listed = copy visits_seen_by(team.om)[0]
    expect not listed.may_delete
    expect team.om.send(Server.visits.delete(Seen.of(listed.visit))) fails e
      and e.kind is :forbidden
  })
}

test "Done is refused to other people, and for a plan that isn't the one that was seen" {
  play(() => {
    (team, pia, admin) = (empty_team(), outreach_worker("pia"), signed_in("admin"))
    (om, lane) = (team.om, team.temple)
    add_plan(om, lane, day: 0)
    for other in [pia, team.asha] {
      expect mark_done(other, lane) fails e and e.kind is :forbidden
    }

    stale = seen_in(admin, lane)
    om.send(Server.plans.cancel(stale))
    expect admin.send(Server.plans.mark_done(stale)) fails e and e.message == "That plan has ended."
    add_plan(om, lane, day: 0)
    expect admin.send(Server.plans.mark_done(stale)) fails e and e.code == "changed_elsewhere"

    // The day and the worker come from the browser too.
    real = seen_in(pia, lane).value
    expect om.send(Server.plans.mark_done(Seen.of(plans.Plan { ..real, day: on_day(-1) }))) fails e
      and e.code == "changed_elsewhere"
    as_hers = plans.Plan { ..real, worker_id: own_id(pia), worker: "pia" }
    expect pia.send(Server.plans.mark_done(Seen.of(as_hers))) fails e and e.kind is :forbidden
    expect who_went(om).is_empty() and who_goes(om, lane) == "om on day 0"
  })
}

test "Done is refused until the plan's day begins in Pune, and the plan stays" {
  play(() => {
    team = empty_team()
    (om, lane) = (team.om, team.temple)
    add_plan(om, lane, day: 1)
    wait_until(day: 0, at: "23:58")
    expect mark_done(om, lane) fails e and e.message == "That day hasn't come yet."
    expect who_went(om).is_empty() and who_goes(om, lane) == "om on day 1"
    wait(3m)
    _ = mark_done(om, lane)
    expect who_went(om) == ["om on day 1"] and who_goes(om, lane) == "nobody"
  })
}

test "Done is accepted on a plan's seventh day overdue, and not on its eighth" {
  play(() => {
    team = empty_team()
    om = team.om
    for lane in [team.temple, team.well] { add_plan(om, lane, day: 0) }
    wait_until(day: 7)
    _ = mark_done(om, team.temple)
    last_seen = seen_in(om, team.well)
    wait_until(day: 8)
    expect om.send(Server.plans.mark_done(last_seen)) fails e
      and e.message == "That plan has ended."
    expect who_went(om) == ["om on day 0"] and visits_seen_by(om)[0].lane.id == team.temple
  })
}

test "of two who agree to Done at once, one succeeds, and the plan never comes back" (delay: u8) {
  set_time_limit(2m)
  play(() => {
    (team, admin) = (empty_team(), signed_in("admin"))
    add_plan(team.om, team.temple, day: 0)
    (pair, done) = ([team.om, admin], Server.plans.mark_done(seen_in(admin, team.temple)))
    statuses = tasks.map_index(2, i => {
      wait(Duration.from_ms((delay >> i) & 1))
      pair[i].post_call(done).status()
    })

    expect statuses.sorted() == [200, 404]
    expect who_went(admin)
      == [if statuses[0] == 200 { "om on day 0" } else { "Coordinator on day 0" }]
    admin.send(Server.visits.delete(Seen.of(visits_seen_by(admin)[0].visit)))
    expect who_went(admin).is_empty() and who_goes(admin, team.temple) == "nobody"
    kill()
    start([])
    expect admin.send(done) fails e and e.message == "That plan has ended."
    expect who_went(admin).is_empty() and who_goes(admin, team.temple) == "nobody"
  })
}

test "Done records its visit and ends its plan, or neither, if the server or its disk fails" {
  play(() => {
    team = empty_team()
    (om, lane) = (team.om, team.temple)
    add_plan(om, lane, day: 0)
    done = Server.plans.mark_done(seen_in(om, lane))
    reply = simulate(() => om.post_call(done))
    kill()
    start([])
    if who_goes(om, lane) == "nobody" {
      expect who_went(om) == ["om on day 0"]
    } else {
      expect who_went(om).is_empty() and reply.end is not :status(200)
    }
  })
}
