import tasks
import test_tabs
import server/scenarios
import ./helpers {
  add_lane, add_visit, collector, on_day, outreach_worker, signed_in, table_rows, visits_seen_by,
}
import ./main { play }
import ./sample_team { sample_team }

with scenarios

test "everyone sees who visited, newest first, but a collector can't record a visit" {
  play(() => {
    (om, asha) = (outreach_worker("om"), collector("asha"))
    (temple, well) = (add_lane(om, "Temple Lane"), add_lane(om, "Well Lane"))
    for (lane, day) in [(temple, -9), (well, -5), (temple, 0)] { add_visit(om, lane, day) }
    expect visits_seen_by(asha).map(it => "{it.visit.day} {it.visit.worker}")
      == ["2027-03-01 om", "2027-02-24 om", "2027-02-20 om"]
    expect add_visit(asha, temple, day: -1) fails e
      and e.message == "Only outreach workers and coordinators record visits."
  })
}

test "a visit can't be in the future, years ago or nowhere" {
  play(() => {
    om = outreach_worker("om")
    temple = add_lane(om, "Temple Lane")
    expect add_visit(om, temple, day: 1) fails e and e.message == "That day hasn't come yet."
    expect add_visit(om, temple, day: -3650) fails e and e.message.contains("over a year ago")
    expect add_visit(om, "nowhere", day: 0) fails e and e.message == "Choose a lane."
  })
}

// With a parameter, this runs a few hundred times. A scene without one gets only a few orders.
test "two workers who went together and both record it make one visit" (age: u8) {
  play(() => {
    simulate(only: [], () => {
      pair = [outreach_worker("om"), outreach_worker("priya")]
      recording = Server.visits.record(add_lane(pair[0], "Temple Lane"), on_day(-Int(age)))
      replies = tasks.map_index(2, i => pair[i].post_call(recording))
      [only] = visits_seen_by(pair[0]) else panic("there should be one")
      expect replies.count(reply => reply.status() == 200) == 1
      expect replies.any(
        reply => reply.contains("{only.visit.worker} has already recorded a visit")
      )
    })
  })
}

test "its worker and a coordinator are offered Delete, and only they can delete a visit" {
  play(() => {
    om = outreach_worker("om")
    add_visit(om, add_lane(om, "Temple Lane"), day: 0)
    people = [copy om, signed_in("admin"), outreach_worker("priya"), collector("asha")]
    turn = each(0..4)
    seen = copy visits_seen_by(people[turn])[0]
    expect seen.may_delete == (turn < 2)
    deleting = Server.visits.delete(Seen.of(seen.visit))
    if turn < 2 {
      people[turn].send(deleting)
      expect people[turn].send(deleting) fails e and e.message == "That visit has been deleted."
    } else {
      expect people[turn].send(deleting) fails e and e.kind is :forbidden
    }

    expect visits_seen_by(om).is_empty() == (turn < 2)
  })
}

// ## Through the page

test "a worker records a visit, and is told its starting level or that it has none" with test_tabs {
  play(() => {
    tab = sample_team().om.open_tab("/visits")
    for (lane, notice) in [
      ("Banyan Lane, Kothrud", "The lane starts from 47%."),
      ("Station Road, Aundh", "It can't be measured until someone adds tallies"),
    ] {
      tab.click("Record a visit")
      tab.type("Lane", lane)
      tab.click("Record visit")
      expect tab.screen().contains(notice)
    }

    expect table_rows(tab)[..3] == [
      "Mar 1, 2027 | Banyan Lane | Kothrud | om | ",
      "Mar 1, 2027 | Station Road | Aundh | om | ",
      "Feb 27, 2027 | Market Lane | Aundh | om | ",
    ]
  })
}

test "deleting a visit gives its tallies back to the one before" with test_tabs {
  play(() => {
    team = sample_team()
    button = "Delete the visit to Well Lane on Feb 19, 2027"
    expect not outreach_worker("priya").open_tab("/visits").is_visible(button)
    expect not team.asha.open_tab("/visits").is_visible("Record a visit")
    tab = team.om.open_tab("/visits")
    tab.click(button)
    tab.click("Delete it")
    tab.click("Lanes")
    expect table_rows(tab)[5]
      .starts_with("Well Lane | Kothrud | Holding | Jan 20, 2027 | 20% | 45%")
  })
}
