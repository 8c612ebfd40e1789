import test_tabs { BrowserTab, css }
import server/scenarios
import ./helpers { add_lane, collector, table_rows }
import ./main { play }
import ./sample_team { empty_team, sample_team }

with scenarios, test_tabs

fn headline(tab: BrowserTab) -> List<Text> { tab.texts(css("main > header :is(h1, p)")) }

test "every visit that can be measured is lined up by its own weeks" {
  play(() => {
    tab = sample_team().asha.open_tab("/curve")
    expect table_rows(tab).map(row => row.replace(" | ", "|")) == [
      "Well Lane Kothrud|Jan 20, 2027|20%|+40|+11|0|||||",
      "Station Road Aundh|Jan 30, 2027|50%|+2|−6||||||",
      "Temple Lane Kothrud|Feb 1, 2027|40%|+30|+20||+1||||",
      "Well Lane Kothrud|Feb 19, 2027|20%|+25|+15||||||",
    ]
    expect tab.texts(css(".gain.level")) == ["0", "+2", "+1"]
    expect tab.texts(css(".gain.below")) == ["−6"]
    expect tab.texts(css("#basis"))
      == ["4 visits in 3 lanes. 2 more have no tallies before or after to compare."]
  })
}

test "the curve is their average, and the headline says when it's back" {
  play(() => {
    tab = sample_team().asha.open_tab("/curve")
    expect headline(tab) == [
      "A talk lasts about 2 weeks",
      "Separation peaks 24 points up in week 1, and is back where it started by week 3.",
    ]
    expect tab.is_visible("Treat that as a first guess. Week 3 rests on only 1 visit.")

    // It has 8 weeks across, and runs from +40 at the top to −10, so the starting level is 80%
    // down.
    expect tab.texts(css(".plot .down")) == ["−10", "0", "+10", "+20", "+30", "+40"]
    expect tab.texts(css(".plot .across")) == ["0", "1", "2", "3", "4", "5", "6", "7", "8"]
    expect tab.attribute(css("line.start"), "y1") == "80"
    expect tab.attribute(css("polyline.average"), "points") == "0,80 12.5,32 25,60 37.5,80 50,78"
    expect tab.count(css(`polyline.one[points="0,80 12.5,20 25,40 50,78"]`)) == 1
    expect tab.count(css("polyline.one")) == 4 and tab.count(css("circle.thin")) == 2
    expect tab.attribute(css(`circle[cx="25%"][cy="60%"]`), "aria-label")
      == "Week 2: +10, from 4 visits"
  })
}

test "the headline is a first guess until its deciding week has 3 visits" {
  play(() => {
    team = sample_team()
    tab = team.om.open_tab("/curve")
    team.fill(add_lane(team.om, "Long Lane"), [-20], [(-21, 10), (-1, 10)])
    tab.reload()
    expect tab.is_visible("Treat that as a first guess. Week 3 rests on only 2 visits.")
    team.fill(add_lane(team.om, "Low Lane"), [-20], [(-21, 10), (-1, 10)])
    tab.reload()
    expect headline(tab)[0] == "A talk lasts about 2 weeks"
    expect not tab.screen().contains("first guess")
  })
}

test "the headline is about the real rise, and not a small one before it" {
  play(() => {
    team = empty_team()
    weeks = [(-34, 43), (-27, 42), (-20, 70), (-13, 70), (-6, 41)]
    team.fill(add_lane(team.om, "Long Lane"), [-35], [(-36, 40)] + weeks)
    tab = team.om.open_tab("/curve")
    expect headline(tab) == [
      "A talk lasts about 4 weeks",
      "Separation peaks 30 points up in week 3, and is back where it started by week 5.",
    ]
    expect tab.is_visible("Treat that as a first guess. Week 5 rests on only 1 visit.")
  })
}

test "one lane's late rise doesn't take the headline from ten lanes' early one" {
  play(() => {
    team = empty_team()
    lanes = List.filled_by(10, i => add_lane(team.om, "Lane {i}"))
    for lane in lanes {
      team.fill(lane, [-42], [(-43, 40), (-41, 60), (-34, 50), (-27, 42)])
    }

    team.fill(lanes[0], [], [(-20, 80), (-13, 80), (-6, 80)])
    tab = team.om.open_tab("/curve")
    expect headline(tab) == [
      "A talk lasts about 2 weeks",
      "Separation peaks 20 points up in week 1, and is back where it started by week 3.",
    ]
    expect not tab.screen().contains("first guess")
  })
}

test "the curve can be of one area, and of first or repeat visits" {
  play(() => {
    tab = sample_team().om.open_tab("/curve")
    tab.type("Which visits", "Repeat visits")
    expect headline(tab) == [
      "A talk lasts at least 2 weeks",
      "Separation peaks 25 points up in week 1, and is still 15 up in week 2.",
    ]
    tab.type("Which visits", "First visits")
    tab.type("Area", "Kothrud")
    expect headline(tab)[1].starts_with("Separation peaks 35 points up in week 1")
    expect tab.texts(css("#basis")) == ["2 visits in 2 lanes."]
    tab.type("Area", "Aundh")
    expect headline(tab)[0] == "No rise so far"
  })
}

test "with no data, it says what's needed" {
  play(() => {
    tab = collector("asha").open_tab("/curve")
    expect headline(tab) == ["How long does a talk last?", "It's too soon to say."]
    expect tab.count(css(".plot")) == 0
  })
}
