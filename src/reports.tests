import test_tabs { css }
import server/scenarios { becomes_true }
import ./main { play }
import ./sample_team { sample_team, table_rows }
import ./tallies { add_tally }

with scenarios, test_tabs

test "each lane shows where it stands since its latest visit" {
  play(() => {
    tab = sample_team().asha.open_tab("/lanes")
    expect table_rows(tab) == [
      "Canal Road | Aundh | No starting level | Feb 20, 2027 | – | 90% |  | Feb 25, 2027",
      "Market Lane | Aundh | No tallies since | Feb 27, 2027 | 33% | – |  | Feb 24, 2027",
      "Station Road | Aundh | No rise | Jan 30, 2027 | 50% | 44% |  | Feb 9, 2027",
      "Banyan Lane | Kothrud | Not visited | – | – | 25% |  | Feb 28, 2027",
      "Temple Lane | Kothrud | Slipped back | Feb 1, 2027 | 40% | 41% |  | Feb 26, 2027",
      "Well Lane | Kothrud | Holding | Feb 19, 2027 | 20% | 35% |  | Feb 28, 2027",
    ]

    // In a drawing, y goes down.
    expect tab.count(css("tbody polyline")) == 3
    expect tab.count(css(`polyline[points="0,0 1,-30 2,-20 4,-1"]`)) == 1
  })
}

test "a collector's tally reaches an outreach worker's open screen" {
  play(() => {
    team = sample_team()
    tab = team.om.open_tab("/lanes")
    add_tally(team.asha, team.well, ago: 0, separated: 9)
    expect becomes_true(
      2s,
      () => table_rows(tab)[5].contains("Slipped back | Feb 19, 2027 | 20% | 22%"),
    )
  })
}
