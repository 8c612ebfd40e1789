import test_tabs { css }
import server/scenarios
import ./helpers {
  add_plan, add_tally, agenda_of, collector, move_plan, outreach_worker, plan_in, set_aside,
  signed_in, wait_until, who_goes,
}
import ./main { play }
import ./rounds
import ./sample_team { Team, empty_team }

with scenarios

// Returns the days that Temple Lane's plan needs, and whether Asha's round marks the lane.
fn needed_and_marked(team: Team) -> (Int, Bool) {
  plan = plan_in(team.asha, team.temple) else panic("it has no plan")
  (plan.days_needed, team.asha.send(Server.rounds.round()).to_count.has(team.temple))
}

test "an overdue plan goes by today, and is gone after 7 days with nothing saved" {
  play(() => {
    (team, pia) = (empty_team(), outreach_worker("pia"))
    team.fill(team.temple, [], [(-12, 40), (-11, 40), (-10, 40)])
    add_plan(team.om, team.temple, day: 2)
    for (day, is_overdue, needed) in [(2, false, 0), (3, true, 1), (9, true, 3)] {
      wait_until(day)
      expect plan_in(pia, team.temple)?.is_overdue == is_overdue
      expect needed_and_marked(team) == (needed, false)
      expect add_plan(pia, team.temple, day: 12) fails e and e.kind is :invalid
    }

    wait_until(day: 10)
    expect who_goes(pia, team.temple) == "nobody"
    expect agenda_of(pia) == " |  | Well Lane, Temple Lane"
    add_plan(pia, team.temple, day: 12)
    expect who_goes(pia, team.temple) == "pia on day 12"
  })
}

test "a round marks a lane while its plan isn't ready, and today is among its 14 days" {
  play(() => {
    team = empty_team()
    lane = team.temple
    team.fill(lane, [], [(-10, 40), (-9, 40), (-1, 40)])
    add_plan(team.om, lane, day: 4)
    expect needed_and_marked(team) == (0, false)
    move_plan(team.om, lane, day: 5)
    expect needed_and_marked(team) == (1, true)
    add_tally(collector("bo"), lane, day: -1, separated: 40)
    expect needed_and_marked(team) == (1, true)
    add_tally(team.asha, lane, day: 0, separated: 40)
    expect needed_and_marked(team) == (0, false)
    set_aside(signed_in("admin"), lane, day: -9)
    expect needed_and_marked(team) == (1, true)
    move_plan(team.om, lane, day: 0)
    expect needed_and_marked(team) == (1, false)
    move_plan(team.om, lane, day: 15)
    expect needed_and_marked(team) == (3, false)
    wait_until(day: 1)
    expect needed_and_marked(team) == (3, true)
  })
}

test "the mark is on just that lane, in English or Marathi" with test_tabs {
  play(() => {
    team = empty_team()
    for lane in [team.temple, team.well] { team.fill(lane, [], [(-1, 40)]) }
    add_plan(team.om, team.well, day: 5)
    tab = team.asha.open_tab("/tallies")
    expect tab.texts(css(".stop .badge")) == ["Visit coming: please count"]
    expect tab.count(css(".round li:nth-child(2) .badge")) == 1
    tab.click("Marathi")
    expect tab.texts(css(".stop .badge")) == ["भेट होणार आहे: कृपया मोजा"]
  })
}
