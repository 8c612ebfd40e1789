import random
import test_tabs { css }
import server/scenarios { TestClient, kill, start, wait }
import ./helpers {
  add_tally, collector, correct_tally, entry, on_day, set_aside, shown_day, signed_in, table_rows,
  tallies_of,
}
import ./lanes
import ./main { play }
import ./overview { Overview }
import ./reports { LaneReport, Summary }
import ./revisits { Revisits }
import ./rounds
import ./sample_team { Team, empty_team, team_visited_on }
import ./tallies
import ./visits

with scenarios

// Week 1 has 70% and week 2 has 40%, but Bo has entered 500 of 500 for day -2.
fn with_stray_tally() -> (Team, TestClient) {
  (team, bo) = (team_visited_on(-14, List.filled(7, 70) + List.filled(7, 40)), collector("bo"))
  add_tally(bo, team.temple, day: -2, separated: 500, served: 500)
  (team, bo)
}

// Returns the level now, the days that it's from, and the homes lost, if the lane has slipped.
fn slipped_card(team: Team) -> (Int, Int, Int)? {
  found = team.om.send(Server.revisits.list())
  card = try found.slipped.first()
  (card.now.percent(), card.now.days, card.homes_lost)
}

test "setting aside a stray tally's day puts its lane back on the slipped list" {
  play(() => {
    (team, bo) = with_stray_tally()
    summary = team.om.send(Server.reports.of_lane(team.temple)).summary
    expect summary.standing is :holding and summary.now == 65
    (round, own) = (bo.send(Server.rounds.round()), tallies_of(bo))
    set_aside(signed_in("admin"), team.temple, day: -2)
    expect slipped_card(team) == (40, 6, 30)
    expect team.om.send(Server.overview.of("", :all)).points.map(point => point.gain) == [30, 0]
    sheet = team.om.get("/daily-totals.csv").body
    expect sheet.lines().size == 15 and not sheet.contains("2027-02-27")
    expect bo.send(Server.rounds.round()) == round and tallies_of(bo) == own
  })
}

test "a day stays aside through a correction and a restart, until a coordinator puts it back" {
  play(() => {
    ((team, bo), admin) = (with_stray_tally(), signed_in("admin"))
    set_aside(admin, team.temple, day: -2)
    for person in [bo, team.om] {
      expect set_aside(person, team.temple, day: -2, is_aside: false) fails e
        and e.kind is :forbidden
      expect set_aside(person, team.temple, day: -3) fails e and e.kind is :forbidden
    }

    correct_tally(
      bo,
      entry(team.temple, -2, 500, served: 500),
      entry(team.temple, -2, 200, served: 500),
    )
    kill()
    start([])
    expect shown_day(team.om, team.temple, day: -2) == LaneDay {
      lane_id: team.temple,
      day: on_day(-2),
      served: 600,
      separated: 240,
      is_aside: true,
    }

    expect slipped_card(team) == (40, 6, 30)
    set_aside(admin, team.temple, day: -2, is_aside: false)
    expect slipped_card(team) == (40, 7, 51)
  })
}

test "a day that's set aside isn't one of a new week's three" {
  play(() => {
    team = team_visited_on(-10, List.filled(7, 70) + [40, 40, 40])
    expect slipped_card(team) == (40, 3, 30)
    set_aside(signed_in("admin"), team.temple, day: -1)
    expect slipped_card(team) is none
  })
}

test "a day can't be set aside if its totals have changed since they were seen, or if it has none" {
  play(() => {
    ((team, bo), admin) = (with_stray_tally(), signed_in("admin"))
    seen = shown_day(admin, team.temple, day: -2)
    bo.send(Server.tallies.delete(Seen.of(entry(team.temple, -2, 500, served: 500))))
    expect admin.send(Server.days_aside.set(Seen.of(seen), true)) fails _
    expect set_aside(admin, team.temple, day: each(1, -14)) fails e
      and e.message == "That day has no tallies to set aside."
    expect admin.send(Server.reports.of_lane(team.temple)).days_aside.is_empty()
  })
}

// All that the team is told of a lane, which is the only one with any records.
fn everything_shown(team: Team) -> (LaneReport, List<Summary>, Revisits, Overview, Text) {
  (
    LaneReport { ..team.om.send(Server.reports.of_lane(team.temple)), days_aside: [] },
    team.om.send(Server.reports.summaries()),
    team.om.send(Server.revisits.list()),
    team.om.send(Server.overview.of("", :all)),
    team.om.get("/daily-totals.csv").body,
  )
}

test "everything is as if a day that's set aside had no tallies, and as it was once it's put back" (
  seed: u64,
) {
  set_time_limit(5m)
  play(() => {
    (team, admin) = (empty_team(), signed_in("admin"))
    var rng = random.new(seed), days = List.filled_by(40, i => -Int(i))
    rng.shuffle(edit days)
    team.fill(team.temple, days[..rng.below(3)], [])
    rng.shuffle(edit days)
    (kept, stray) = (days[..rng.below(20)], days[20..21 + rng.below(5)])
    for day in kept { add_tally(team.asha, team.temple, day, rng.below(101)) }
    without_them = everything_shown(team)
    for day in stray { add_tally(team.asha, team.temple, day, rng.below(101)) }
    with_them = everything_shown(team)

    for day in stray { set_aside(admin, team.temple, day) }
    expect everything_shown(team) == without_them
    for day in stray { set_aside(admin, team.temple, day, is_aside: false) }
    expect everything_shown(team) == with_them
  })
}

test "a new visit's starting level leaves out a day that's set aside in its own lane, and no other" {
  play(() => {
    team = empty_team()
    for lane in [team.temple, team.well] { team.fill(lane, [], [(-2, 20), (-1, 80)]) }
    set_aside(signed_in("admin"), team.temple, day: -1)
    expect team.om.send(Server.visits.record(team.temple, on_day(0))) == 20
    expect team.om.send(Server.visits.record(team.well, on_day(0))) == 50
  })
}

// ## Through the page

test "a coordinator sets a day aside and puts it back, in an open or a closed lane" with test_tabs {
  play(() => {
    ((team, bo), admin) = (with_stray_tally(), signed_in("admin"))
    if each(false, true) {
      admin.send(Server.lanes.set_closed(Seen.of(admin.send(Server.lanes.list())[0]), true))
    }

    tab = admin.open_tab("/lanes/{team.temple}")
    expect tab.texts(css(".stats dd")) == ["40%", "70%", "65%"]
    tab.click("Set Feb 27, 2027 aside")
    tab.click("Set it aside")
    expect tab.texts(css(".stats dd")) == ["40%", "70%", "40%"]
    expect tab.texts(css(".visit li")) == ["Wk 1 70%", "Wk 2 40%"]
    expect tab.count(css(".plot circle")) == 14

    for person in [bo, team.om] {
      theirs = person.open_tab("/lanes/{team.temple}")
      expect table_rows(theirs)[1..3] == [
        "Feb 28, 2027 | 40 of 100 (40%) | Week 2 from Feb 15",
        "Feb 27, 2027 | 540 of 600 (90%) | Set aside",
      ]
      expect theirs.count(css("tbody button")) == 0
    }

    tab.click("Put Feb 27, 2027 back")
    expect tab.texts(css(".stats dd")) == ["40%", "70%", "65%"]
    expect table_rows(tab)[2] == "Feb 27, 2027 | 540 of 600 (90%) | Week 2 from Feb 15 | "
  })
}

test "a day stays aside, and can be put back, when its tallies are deleted or added to"
    with test_tabs {
  play(() => {
    (team, admin) = (empty_team(), signed_in("admin"))
    add_tally(team.asha, team.temple, day: -1, separated: 90)
    set_aside(admin, team.temple, day: -1)
    team.asha.send(Server.tallies.delete(Seen.of(entry(team.temple, -1, 90))))
    is_added_to = each(false, true)
    if is_added_to { add_tally(team.asha, team.temple, day: -1, separated: 30) }
    tab = admin.open_tab("/lanes/{team.temple}")
    counts = if is_added_to { "30 of 100 (30%)" } else { "No tallies" }
    expect table_rows(tab) == ["Feb 28, 2027 | {counts} | Set aside | "]
    expect tab.screen().contains("There are no tallies that count.")
    tab.click("Put Feb 28, 2027 back")
    expect not tab.is_visible("Set aside")
    expect tab.count(css(".plot circle")) == if is_added_to { 1 } else { 0 }
  })
}

test "a tally that's mended while the coordinator is being asked isn't set aside" with test_tabs {
  play(() => {
    ((team, bo), admin) = (with_stray_tally(), signed_in("admin"))
    tab = admin.open_tab("/lanes/{team.temple}")
    tab.click("Set Feb 27, 2027 aside")
    bo.send(Server.tallies.delete(Seen.of(entry(team.temple, -2, 500, served: 500))))
    wait(2s)
    tab.click("Set it aside")
    expect not shown_day(admin, team.temple, day: -2).is_aside
  })
}
