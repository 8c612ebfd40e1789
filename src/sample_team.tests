// A team with one lane of each standing. The tests of the results compare what's shown with figures
// that were worked out by hand from this.
import random { Rng }
import test_tabs { BrowserTab, css }
import unicode
import server/scenarios { TestClient }
import ./lanes { add_lane }
import ./people { collector, outreach_worker }
import ./state { PlaceName }
import ./tallies { add_tally }
import ./visits { add_visit }

pub type Team { pub asha: TestClient, pub om: TestClient, pub temple: Text, pub well: Text }

// Each tally is how many days ago it was, and how many of 100 homes separated.
pub fn Team.fill(self, lane_id: Str, visits: [Int], tallies: [(Int, Int)]) {
  for ago in visits { add_visit(@om, lane_id, ago) }
  for (ago, separated) in tallies { add_tally(@asha, lane_id, ago, separated) }
}

// Its two lanes have no tallies or visits.
pub fn empty_team() -> Team {
  (asha, om) = (collector("asha"), outreach_worker("om"))
  (temple, well) = (add_lane(om, "Temple Lane"), add_lane(om, "Well Lane"))
  Team { asha, om, temple, well }
}

pub fn sample_team() -> Team {
  team = empty_team()
  om = team.om

  // From 40%: 70%, 60%, a gap, and 41%. The first tally is a day too early to count, and the last
  // week has a second collector's too, which makes 123 of 300 homes.
  team.fill(team.temple, [28], [(43, 0), (42, 30), (29, 50), (28, 99), (27, 70), (20, 60), (3, 43)])
  bo = collector("bo")
  add_tally(bo, team.temple, ago: 3, separated: 80, served: 200)

  // That week isn't over, so it needs two more days to count.
  for ago in [4, 5] { add_tally(bo, team.temple, ago, separated: 123, served: 300) }

  // From 20%: 60%, 31% and 20%. Then a second visit, from 20%: 45%, and a day of 35% that isn't
  // counted yet.
  team.fill(team.well, [40, 10], [(45, 20), (35, 60), (30, 31), (20, 20), (8, 45), (1, 35)])

  // From 50%: 52% and 44%.
  team.fill(add_lane(om, "Station Road", "Aundh"), [30], [(31, 50), (25, 52), (20, 44)])
  team.fill(add_lane(om, "Market Lane", "Aundh"), [2], [(5, 33)])
  team.fill(add_lane(om, "Canal Road", "Aundh"), [9], [(4, 90)])
  team.fill(add_lane(om, "Banyan Lane"), [], [(8, 90), (7, 20), (1, 30)])
  team
}

// Returns each row of the screen's table, with a bar between its cells.
pub fn table_rows(tab: BrowserTab) -> List<Text> {
  List.filled_by(tab.count(css("tbody tr")), i => {
    tab.texts(css("tbody td")).chunks(tab.count(css("thead th"))).list()[i].join(" | ")
  })
}

// The same name, with its capitals, spaces and invisible marks chosen at random.
pub fn respelled(name: Str, edit rng: Rng) -> PlaceName {
  gaps: [Str] = [" ", "\u{a0}", "\u{2003}", "\u{ad}", "\u{200b}", "\u{200d}", "\u{200e}"]
  var spelled = ""
  for c in name.replace(" ", "").chars {
    if not spelled.is_empty() and rng.below(4) == 0 { spelled.add(gaps[rng.below(gaps.size)]) }
    spelled.push_char(if rng.below(2) == 0 { unicode.upper_char(c) } else { unicode.lower_char(c) })
  }

  PlaceName.of(spelled) else panic("it's too long to respell")
}
