import test_tabs { BrowserTab, css }
import server/scenarios { becomes_true }
import ./helpers { add_lane, add_tally, table_rows }
import ./main { play }
import ./sample_team { empty_team, sample_team }

with scenarios, test_tabs

test "each lane shows where it stands since its latest visit" {
  play(() => {
    tab = sample_team().asha.open_tab("/lanes")
    expect table_rows(tab) == [
      "Canal Road | Aundh | No starting level | Feb 20, 2027 | – | 90% |  | Feb 25, 2027",
      "Market Lane | Aundh | No tallies since | Feb 27, 2027 | 33% | – |  | Feb 24, 2027",
      "Station Road | Aundh | No rise | Jan 30, 2027 | 50% | 44% |  | Feb 9, 2027",
      "Banyan Lane | Kothrud | Not visited | – | – | 25% |  | Feb 28, 2027",
      "Temple Lane | Kothrud | Slipped back | Feb 1, 2027 | 40% | 41% |  | Feb 26, 2027",
      "Well Lane | Kothrud | Holding | Feb 19, 2027 | 20% | 45% |  | Feb 28, 2027",
    ]

    // In a drawing, y goes down.
    expect tab.count(css("tbody polyline")) == 3
    expect tab.count(css(`polyline[points="0,0 1,-30 2,-20 4,-1"]`)) == 1
  })
}

test "a small chart shades a fall apart from a rise, from where its line crosses the start" {
  play(() => {
    team = empty_team()
    team.fill(team.temple, [-30], [(-31, 40), (-25, 70), (-10, 30)])
    tab = team.om.open_tab(each("/lanes", "/slipped"))
    expect tab.attribute(css("polygon.rise"), "points") == "0,0 1,-30 2.50,0 3,0"
    expect tab.attribute(css("polygon.fall"), "points") == "0,0 2.50,0 3,10 3,0"
  })
}

test "a collector's tally reaches an outreach worker's open screen" {
  play(() => {
    team = sample_team()
    tab = team.om.open_tab("/lanes")
    add_tally(team.asha, team.well, day: -2, separated: 22)
    add_tally(team.asha, team.well, day: 0, separated: 9)
    expect becomes_true(
      2s,
      () => table_rows(tab)[5].contains("Slipped back | Feb 19, 2027 | 20% | 22%"),
    )
  })
}

test "a lane's screen shows its levels, and which visit each day belongs to" {
  play(() => {
    tab = sample_team().asha.open_tab("/lanes")
    tab.click("Temple Lane")
    expect tab.texts(css(".stats dd")) == ["40%", "70%", "41%"]
    expect tab.is_visible("Started at 40%, from 2 days of tallies.")
    expect tab.texts(css(".visit li")) == ["Wk 1 70%", "Wk 2 60%", "Wk 4 41%"]
    expect table_rows(tab) == [
      "Feb 26, 2027 | 123 of 300 (41%) | Week 4 from Feb 1",
      "Feb 25, 2027 | 123 of 300 (41%) | Week 4 from Feb 1",
      "Feb 24, 2027 | 123 of 300 (41%) | Week 4 from Feb 1",
      "Feb 9, 2027 | 60 of 100 (60%) | Week 2 from Feb 1",
      "Feb 2, 2027 | 70 of 100 (70%) | Week 1 from Feb 1",
      "Feb 1, 2027 | 99 of 100 (99%) | –",
      "Jan 31, 2027 | 50 of 100 (50%) | –",
      "Jan 18, 2027 | 30 of 100 (30%) | –",
      "Jan 17, 2027 | 0 of 100 (0%) | –",
    ]

    // The chart spans 40 days, so each is 2.5% across. The visit is on the 15th.
    expect tab.texts(css(".plot .across")) == ["Jan 17", "Jan 30", "Feb 12", "Feb 26"]
    expect tab.attribute(css("line.visit"), "x1") == "37.5%"
    expect tab.attribute(css("polyline.start"), "points") == "2.5,60 100,60"
    expect tab.count(css("polyline.week")) == 3
    for week in ["37.5,30 55,30", "55,40 72.5,40", "90,59 100,59"] {
      expect tab.count(css("polyline.week[points='{week}']")) == 1
    }

    expect tab.count(css(".plot circle")) == 9
    expect tab.attribute(css(`circle[cx="40%"]`), "cy") == "30%"
  })
}

test "a lane with two visits shows each with its own weeks" {
  play(() => {
    team = sample_team()
    tab = team.om.open_tab("/lanes/{team.well}")
    expect tab.texts(css(".stats dd")) == ["20%", "45%", "45%"]
    expect tab.texts(css(".visit .badge")) == ["Holding", "Slipped back"]
    expect tab.texts(css(".visit li"))
      == ["Wk 1 45%", "Wk 2 35% not counted yet", "Wk 1 60%", "Wk 2 31%", "Wk 3 20%"]
    expect table_rows(tab)[1..3] == [
      "Feb 21, 2027 | 45 of 100 (45%) | Week 1 from Feb 19",
      "Feb 9, 2027 | 20 of 100 (20%) | Week 3 from Jan 20",
    ]

    // The chart spans 53 days. The first visit's starting level ends at the second, on the 44th.
    for start in ["0,80 83,80", "56.6,80 100,80"] {
      expect tab.count(css("polyline.start[points='{start}']")) == 1
    }

    // The two overlap. Each has its own dashes, and its visit's color, pin and key.
    (first, second) = (css("polyline.start[points^='0,']"), css("polyline.start[points^='56.6,']"))
    for look in ["stroke", "stroke-dasharray"] {
      expect tab.attribute(first, look) != tab.attribute(second, look)
      expect tab.attribute(css(".key.start:last-child line"), look) == tab.attribute(second, look)
    }

    for (line, across) in [(first, "26.4%"), (second, "83%")] {
      color = tab.attribute(line, "stroke")
      expect tab.attribute(css("line.visit[x1='{across}']"), "stroke") == color
      expect tab.attribute(css("rect[x='{across}'][y='80%']"), "fill") == color
    }

    expect tab.texts(css(".key.start"))
      == ["Start for the Jan 20 visit: 20%", "Start for the Feb 19 visit: 20%"]
  })
}

test "visits that are close together share a caption, and each keeps its line" {
  set_time_limit(5m)
  play(() => {
    team = empty_team()
    team.fill(team.temple, [-30, -29, -28], List.filled_by(22, i => (-1 - 2 * i, 40)))

    // This chart spans 182 days, and has visits at both of its edges.
    visits = [-200, -182, -181, -130, -112, -60] + List.filled_by(12, i => -Int(i))
    team.fill(team.well, visits, [(-190, 40)])
    tab = team.om.open_tab("/")
    for width in [320, 390, 768, 769, 1280] {
      tab.resize(width, 800)
      tab.visit("/lanes/{team.temple}")
      expect readable_captions(tab) == ["3 visits"] and tab.count(css("line.visit")) == 3
      tab.visit("/lanes/{team.well}")
      expect tab.count(css("line.visit")) == 17
      expect readable_captions(tab)
        == if width <= 768 {
          ["2 visits", "2 visits", "Visit", "12 visits"]
        } else {
          ["2 visits", "Visit", "Visit", "Visit", "12 visits"]
        }
    }
  })
}

// Fails if any runs into another, or off the screen.
fn readable_captions(tab: BrowserTab) -> List<Text> {
  (boxes, page) = (tab.bounding_boxes(css(".caption")), tab.bounding_box(css("html")))
  for i, box in boxes {
    expect box.x >= 0.0 and box.x + box.width <= page.width
    expect not boxes[..i].any(other => other.overlaps(box))
  }

  tab.texts(css(".caption"))
}

test "a lane can have no tallies, just one, or more than the chart has room for" {
  play(() => {
    team = sample_team()
    lane = add_lane(team.om, "New Lane")
    tab = team.om.open_tab("/lanes/{lane}")
    expect tab.is_visible("Nobody has visited yet.") and tab.count(css(".plot")) == 0
    team.fill(lane, [], [(0, 10)])
    expect becomes_true(2s, () => tab.count(css(".plot circle")) == 1)
    team.fill(lane, [-300], [(-301, 10), (-183, 20), (-182, 30)])
    expect becomes_true(2s, () => table_rows(tab).size == 4)
    expect tab.count(css(".plot circle")) == 2 and tab.count(css("line.visit")) == 0
    tab.visit("/lanes/nowhere")
    expect tab.is_visible("There's no such lane.")
  })
}
