// These call the server directly, as anyone could.
import tasks
import server/scenarios { kill, start, wait }
import ./helpers {
  add_lane, add_plan, add_visit, close_lane, id_of, invited, move_plan, on_day, outreach_worker,
  own_id, seen_in, send_invitation, signed_in, visits_seen_by, wait_until, who_goes,
}
import ./main { play }
import ./people
import ./sample_team { empty_team }

with scenarios

test "a lane has one plan, which only its worker or a coordinator changes" {
  play(() => {
    (team, pia, admin) = (empty_team(), outreach_worker("pia"), signed_in("admin"))
    (om, asha, lane) = (team.om, team.asha, team.temple)
    add_plan(om, lane, day: 5)
    expect add_plan(pia, lane, day: 9) fails e
      and e.message == "om already plans to visit that lane on Mar 6, 2027."
    his = seen_in(pia, lane)
    for other in [pia, asha] {
      expect other.send(Server.plans.move(his, on_day(6))) fails e and e.kind is :forbidden
      expect other.send(Server.plans.cancel(his)) fails e and e.kind is :forbidden
      expect other.send(Server.plans.make(team.well, own_id(om), on_day(1))) fails e
        and e.kind is :forbidden
    }

    for other in [pia, asha, om] {
      expect other.send(Server.plans.hand_over(his, own_id(pia))) fails e and e.kind is :forbidden
    }

    expect who_goes(asha, lane) == "om on day 5"
    expect add_plan(asha, team.well, day: 1) fails e and e.kind is :forbidden

    _ = send_invitation(admin, "new", :outreach_worker)
    left_id = invited("left", :outreach_worker).1
    admin.send(Server.people.set_disabled(left_id, true))
    for id in [own_id(asha), id_of(admin, "new"), left_id, "nobody"] {
      expect admin.send(Server.plans.hand_over(his, id)) fails e and e.kind is :invalid
      expect admin.send(Server.plans.make(team.well, id, on_day(1))) fails e and e.kind is :invalid
    }

    admin.send(Server.plans.hand_over(his, own_id(pia)))
    expect om.send(Server.plans.cancel(seen_in(om, lane))) fails e and e.kind is :forbidden
    expect invited("ann", :coordinator).0.send(Server.plans.cancel(his)) fails e
      and e.code == "changed_elsewhere"
    expect who_goes(asha, lane) == "pia on day 5"
    pia.send(Server.plans.cancel(seen_in(pia, lane)))
    expect who_goes(asha, lane) == "nobody"
  })
}

test "a plan is for a day from today to 28 days ahead, on which its lane has no visit" {
  play(() => {
    team = empty_team()
    om = team.om
    for day in [-1, 29] {
      expect add_plan(om, team.temple, day) fails e and e.kind is :invalid
    }

    add_plan(om, team.temple, day: 0)
    add_plan(om, team.well, day: 28)
    expect add_plan(om, "nowhere", day: 1) fails e and e.kind is :invalid

    visited = add_lane(om, "Visited Lane")
    add_visit(om, visited, day: 0)
    expect add_plan(om, visited, day: 0) fails e
      and e.message == "om has already visited that lane on Mar 1, 2027."
    add_plan(om, visited, day: 1)
    for day in [-1, 0, 29] {
      expect move_plan(om, visited, day) fails e and e.kind is :invalid
    }

    move_plan(signed_in("admin"), visited, day: 28)
    expect [team.temple, team.well, visited].map(lane => who_goes(om, lane))
      == ["om on day 0", "om on day 28", "om on day 28"]
  })
}

test "if two workers plan one lane at the same moment, exactly one succeeds" (delay: u8) {
  play(() => {
    team = empty_team()
    workers = [team.om, outreach_worker("pia")]
    ids = workers.map(own_id)
    statuses = tasks.map_index(2, i => {
      wait(Duration.from_ms((delay >> i) & 1))
      workers[i].post_call(Server.plans.make(team.temple, ids[i], on_day(i))).status()
    })

    expect statuses.sorted() == [200, 400]
    expect who_goes(team.asha, team.temple)
      == if statuses[0] == 200 { "om on day 0" } else { "pia on day 1" }
  })
}

test "a plan that was changed back, or made again, isn't the one that was seen" {
  play(() => {
    (team, admin) = (empty_team(), signed_in("admin"))
    add_plan(team.om, team.temple, day: 5)
    stale = seen_in(admin, team.temple)
    if each(true, false) {
      for day in [6, 5] { move_plan(team.om, team.temple, day) }
    } else {
      team.om.send(Server.plans.cancel(stale))
      add_plan(team.om, team.temple, day: 5)
    }

    expect admin.send(Server.plans.cancel(stale)) fails e and e.code == "changed_elsewhere"
    expect admin.send(Server.plans.move(stale, on_day(7))) fails e and e.code == "changed_elsewhere"
    expect admin.send(Server.plans.hand_over(stale, own_id(admin))) fails e
      and e.code == "changed_elsewhere"
  })
}

test "an overdue plan can be handed over or moved, until its seventh day ends in Pune" {
  play(() => {
    (team, admin) = (empty_team(), signed_in("admin"))
    for lane in [team.temple, team.well] { add_plan(team.om, lane, day: 0) }
    wait_until(day: 7, at: "23:58")
    admin.send(Server.plans.hand_over(seen_in(admin, team.temple), own_id(admin)))
    expect who_goes(admin, team.temple) == "Coordinator on day 0"
    move_plan(team.om, team.well, day: 7)
    last_seen = seen_in(admin, team.temple)
    wait(3m)
    expect admin.send(Server.plans.move(last_seen, on_day(9))) fails e and e.kind is :not_found
    expect who_goes(admin, team.temple) == "nobody" and who_goes(admin, team.well) == "om on day 7"
  })
}

// ## What ends a plan

test "anyone's visit ends a plan for good, unless it's from before the plan was first made" {
  play(() => {
    (team, pia) = (empty_team(), outreach_worker("pia"))
    for lane in [team.temple, team.well] { add_plan(team.om, lane, day: 5) }
    wait_until(day: 2)
    move_plan(team.om, team.temple, day: 8)
    wait_until(day: 3)
    add_visit(pia, team.temple, day: -1)
    expect who_goes(pia, team.temple) == "om on day 8"
    add_visit(pia, team.temple, day: each(1, 0))
    visit = visits_seen_by(pia)[0].visit
    expect visit.worker == "pia" and who_goes(pia, team.temple) == "nobody"
    pia.send(Server.visits.delete(Seen.of(visit)))
    expect who_goes(pia, team.temple) == "nobody"
    kill()
    start([])
    expect who_goes(pia, team.temple) == "nobody" and who_goes(pia, team.well) == "om on day 5"
  })
}

test "a plan ends for good when its lane is closed, or its worker can no longer visit" {
  play(() => {
    (team, admin) = (empty_team(), signed_in("admin"))
    (om_id, pia_id) = (own_id(team.om), invited("pia", :outreach_worker).1)
    (x, x_id) = invited("x", :coordinator)
    third = add_lane(admin, "Lane 3")
    for lane in [team.temple, team.well] { add_plan(team.om, lane, day: 5) }
    x.send(Server.plans.make(third, pia_id, on_day(6)))

    close_lane(admin, team.temple)
    expect add_plan(team.om, team.temple, day: 5) fails e
      and e.message == "That lane has been closed."
    close_lane(admin, team.temple, is_closed: false)
    expect who_goes(admin, team.temple) == "nobody"

    // An invitation gives a role too, but not to someone who has joined.
    expect admin.send(Server.people.invite("om", "om@example.com", :collector)) fails e
      and e.status is some(400..=409)
    admin.send(Server.people.set_role(om_id, :coordinator))
    expect who_goes(admin, team.well) == "om on day 5"
    admin.send(Server.people.set_role(om_id, :collector, plans_warned_of: 1))
    admin.send(Server.people.set_role(om_id, :outreach_worker))
    expect who_goes(admin, team.well) == "nobody"

    admin.send(Server.people.set_disabled(x_id, true))
    expect who_goes(admin, third) == "pia on day 6"
    admin.send(Server.people.set_disabled(pia_id, true, plans_warned_of: 1))
    admin.send(Server.people.set_disabled(pia_id, false))
    expect who_goes(admin, third) == "nobody"
  })
}
