// A week that has only just begun.
import test_tabs { css }
import server/scenarios { becomes_true }
import ./helpers { add_tally, collector, on_day, table_rows, wait_until }
import ./main { play }
import ./overview
import ./reports { Summary }
import ./sample_team { Team, empty_team, team_visited_on }

with scenarios, test_tabs

fn summary_of(team: Team) -> Summary { team.om.send(Server.reports.of_lane(team.temple)).summary }

test "one bad day doesn't list a lane as slipped until its week is over" {
  play(() => {
    visit = each(-15, -16, -21, -22)
    team = team_visited_on(visit, List.filled(14, 70) + [40])
    tab = team.om.open_tab("/lanes/{team.temple}")
    is_over = visit == -22
    badge = if is_over { "Slipped back" } else { "Holding" }
    expect tab.texts(css(".badge")) == [badge, badge]
    expect tab.texts(css(".stats dd")) == ["40%", "70%", if is_over { "40%" } else { "70%" }]
    expect tab.screen().contains("Week 3 isn't counted yet.") == not is_over
    expect tab.texts(css(".visit li"))[2].starts_with("Wk 3 40%")
    tab.visit("/slipped")
    if is_over {
      expect tab.texts(css(".loss")) == ["Back by week 3. About 30 homes have gone back to mixing."]
    } else {
      expect tab.is_visible("No lane has slipped back. 1 lane is holding.")
    }
  })
}

test "a week counts from its third day of tallies" {
  play(() => {
    team = team_visited_on(-17, List.filled(14, 70) + [40, 40])
    expect summary_of(team).standing is :holding
    add_tally(team.asha, team.temple, day: 0, separated: 40)
    summary = summary_of(team)
    expect summary.standing is :slipped and summary.now == 40 and summary.week_not_counted is none
  })
}

test "a week is over at midnight in Pune, and an open screen shows that with nothing saved" {
  play(() => {
    team = team_visited_on(-21, List.filled(14, 70) + [40])
    wait_until(day: 0, at: "23:58")
    tab = team.om.open_tab("/slipped")
    expect tab.count(css(".card")) == 0
    expect becomes_true(4m, () => tab.count(css("#slipped .card")) == 1)
  })
}

test "one good day doesn't hide a lane that has slipped, or change its card" {
  play(() => {
    team = team_visited_on(-40, List.filled(7, 70) + List.filled(7, 40))
    add_tally(team.asha, team.temple, day: -1, separated: 500, served: 500)
    tab = team.om.open_tab("/slipped")
    expect tab.texts(css("#slipped dd")) == ["40%", "70%", "40%"]
    expect tab.texts(css(".loss")) == ["Back by week 2. About 30 homes have gone back to mixing."]
    expect tab.texts(css(".basis"))
      == ["Visited Jan 20, 2027. “Now” is from 7 days of tallies, up to Feb 3, 2027."]

    // A new visit could still start from that day, and it's still the lane's last tally.
    expect tab.count(css(".card .alert")) == 0
    expect summary_of(team).last_tally == on_day(-1)
  })
}

test "a lane is waiting while its only week has two days, however many collectors tallied them" {
  play(() => {
    team = team_visited_on(-2, [70, 70])
    if each(false, true) {
      add_tally(collector("bo"), team.temple, day: 0, separated: 70)
    }

    expect summary_of(team).standing is :waiting
    tab = team.om.open_tab("/lanes")
    tab.click("Filter by Status")
    tab.click("Waiting, or no tallies since")
    expect table_rows(tab)
      == ["Temple Lane | Kothrud | Waiting | Feb 27, 2027 | 40% | – |  | Mar 1, 2027"]
    expect team.om.send(Server.overview.of("", :all)).points.map(it => (it.week, it.gain))
      == [(1, 30)]
    expect team.om.get("/daily-totals.csv").body.contains("2027-03-01")
  })
}

test "an earlier visit uses every tally, even if the latest visit is today" {
  play(() => {
    team = team_visited_on(-8, List.filled(7, 70) + [40])
    team.fill(team.temple, [0], [])
    tab = team.om.open_tab("/lanes/{team.temple}")
    expect tab.texts(css(".visit .badge")) == ["No tallies since", "Slipped back"]
    expect not tab.screen().contains("counted yet")
  })
}

test "a lane with no starting level has no Now until a week counts" {
  play(() => {
    team = empty_team()
    team.fill(team.temple, [-2], [(-1, 70)])
    summary = summary_of(team)
    expect summary.standing is :no_start and summary.now is none and summary.week_not_counted == 1
  })
}
