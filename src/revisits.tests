import test_tabs { css }
import server/scenarios { wait }
import ./helpers { add_lane, add_tally, collector, on_day, outreach_worker }
import ./main { play }
import ./sample_team { sample_team }
import ./visits

with scenarios, test_tabs

test "just the lanes that are back where they started are listed, with the evidence" {
  play(() => {
    tab = sample_team().om.open_tab("/")
    expect tab.address() == "/slipped"
    expect tab.texts(css("#slipped h3")) == ["Temple Lane"]
    expect tab.texts(css("#slipped dd")) == ["40%", "70%", "41%"]

    // That's 29% of its 300 homes.
    expect tab.texts(css(".loss")) == ["Back by week 4. About 87 homes have gone back to mixing."]
    expect tab.texts(css("#slipped .basis"))
      == ["Visited Feb 1, 2027. “Now” is from 3 days of tallies, up to Feb 26, 2027."]
    expect tab.texts(css("#no-rise h3")) == ["Station Road"]
    expect tab.texts(css("#no-rise dd")) == ["50%", "52%", "44%"]

    // Only Station Road has gone two weeks without a tally.
    expect tab.count(css("#no-rise .alert")) == 1 and tab.count(css("#slipped .alert")) == 0
  })
}

test "the lane that has lost the most homes on a day comes first, and then the lowest" {
  play(() => {
    team = sample_team()

    // It falls 50 points from its best, and has 200 homes on each of three days.
    large = add_lane(team.om, "Long Lane")
    team.fill(large, [-20], [(-22, 10), (-18, 60)])
    for day in [-1, -2, -3] { add_tally(team.asha, large, day, separated: 20, served: 200) }
    team.fill(add_lane(team.om, "Low Lane"), [-8], [(-9, 12), (-1, 11)])
    tab = team.om.open_tab("/slipped")
    expect tab.texts(css("h3")) == ["Long Lane", "Temple Lane", "Low Lane", "Station Road"]
    expect tab.texts(css(".loss"))[0] == "Back by week 3. About 100 homes have gone back to mixing."
  })
}

test "a new visit takes a lane off the list" {
  play(() => {
    tab = sample_team().om.open_tab("/slipped")
    tab.click("Record a visit to Temple Lane")
    wait(1s)
    tab.click("Record visit")
    expect tab.is_visible("Visit recorded. The lane starts from 41%.")
    expect tab.is_visible("No lane has slipped back. 1 lane is holding.")
  })
}

test "a collector sees the list, even an empty one, but isn't offered a visit" {
  play(() => {
    tab = collector("cy").open_tab("/slipped")
    expect tab.is_visible("No lane has slipped back.")
    _ = sample_team()
    wait(2s)
    expect tab.is_visible("Temple Lane") and not tab.is_visible("Record a visit to Temple Lane")
  })
}

test "a tally from today doesn't end the warning, since a visit today can't start from it" {
  play(() => {
    team = sample_team()
    team.fill(add_lane(team.om, "Quiet Lane"), [-40], [(-41, 20), (-35, 60), (-30, 20), (0, 20)])
    expect team.om.open_tab("/slipped").count(css("#slipped .alert")) == 1
  })
}

test "a card has a warning exactly when a visit today would have no starting level" {
  play(() => {
    (asha, om) = (collector("asha"), outreach_worker("om"))
    lane = add_lane(om, "Quiet Lane")
    _ = om.send(Server.visits.record(lane, on_day(-40)))
    for (day, separated) in [(-41, 20), (-35, each(60, 20)), (-30, 20)] {
      add_tally(asha, lane, day, separated)
    }

    for day in [0, -1, -14, -15] {
      if each(false, true) { add_tally(asha, lane, day, separated: 20) }
    }

    tab = om.open_tab("/slipped")
    expect tab.texts(css("h3")) == ["Quiet Lane"]
    is_warned = tab.count(css(".card .alert")) == 1
    expect is_warned == (om.send(Server.visits.record(lane, on_day(0))) is none)
  })
}
