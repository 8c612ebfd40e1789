// Teams with lanes, tallies and visits. The tests compare what's shown with figures that were
// worked out by hand from these.
import server/scenarios { TestClient }
import ./helpers {
  add_lane, add_tally, add_visit, close_lane, collector, outreach_worker, signed_in,
}
import ./state { PlaceName }

pub type Team { pub asha: TestClient, pub om: TestClient, pub temple: Text, pub well: Text }

// Each visit is a day. Each tally is a day, and how many of 100 homes separated.
pub fn Team.fill(self, lane_id: Str, visits: [Int], tallies: [(Int, Int)]) {
  for day in visits { add_visit(@om, lane_id, day) }
  for (day, separated) in tallies { add_tally(@asha, lane_id, day, separated) }
}

// Its two lanes have no tallies or visits.
pub fn empty_team() -> Team {
  (asha, om) = (collector("asha"), outreach_worker("om"))
  (temple, well) = (add_lane(om, "Temple Lane"), add_lane(om, "Well Lane"))
  Team { asha, om, temple, well }
}

// It has one lane of each standing.
pub fn sample_team() -> Team {
  team = empty_team()
  om = team.om

  // From 40%: 70%, 60%, a gap, and 41%. The first tally is a day too early to count, and the last
  // week has a second collector's too, which makes 123 of 300 homes.
  team.fill(
    team.temple,
    [-28],
    [(-43, 0), (-42, 30), (-29, 50), (-28, 99), (-27, 70), (-20, 60), (-3, 43)],
  )
  bo = collector("bo")
  add_tally(bo, team.temple, day: -3, separated: 80, served: 200)

  // That week isn't over, so it needs two more days to count.
  for day in [-4, -5] { add_tally(bo, team.temple, day, separated: 123, served: 300) }

  // From 20%: 60%, 31% and 20%. Then a second visit, from 20%: 45%, and a day of 35% that isn't
  // counted yet.
  team.fill(team.well, [-40, -10], [(-45, 20), (-35, 60), (-30, 31), (-20, 20), (-8, 45), (-1, 35)])

  // From 50%: 52% and 44%.
  team.fill(add_lane(om, "Station Road", "Aundh"), [-30], [(-31, 50), (-25, 52), (-20, 44)])
  team.fill(add_lane(om, "Market Lane", "Aundh"), [-2], [(-5, 33)])
  team.fill(add_lane(om, "Canal Road", "Aundh"), [-9], [(-4, 90)])
  team.fill(add_lane(om, "Banyan Lane"), [], [(-8, 90), (-7, 20), (-1, 30)])
  team
}

pub fn team_without_open_lanes() -> Team {
  team = empty_team()
  for lane in [team.temple, team.well] { close_lane(signed_in("admin"), lane) }
  team
}

// It starts from 40%, rises by `lost` of its 100 homes, and is back at 40% on each of `days`.
pub fn add_slipped(team: Team, name: PlaceName, area: PlaceName, lost: Int, days: [Int]) -> Text {
  lane = add_lane(team.om, name, area)
  team.fill(lane, [-40], [(-41, 40), (-35, 40 + lost)])
  team.fill(lane, [], days.map(day => (day, 40)))
  lane
}

// Days -1 to -14.
pub fn fortnight() -> List<Int> { List.filled_by(14, i => -1 - i) }

// Returns the team, and the ids of lanes A and G. They're added last to first.
pub fn lanes_a_to_i() -> (Team, Text, Text) {
  team = team_without_open_lanes()
  om = team.om
  close_lane(signed_in("admin"), add_lane(om, "I"))
  _ = add_lane(om, "H")
  g = add_slipped(team, "G", "Kothrud", lost: 20, [-20])
  team.fill(add_lane(om, "F"), [-305], [(-306, 40), (-300, 70)])
  (e, d, c) = (add_lane(om, "E"), add_lane(om, "D"), add_lane(om, "C"))
  team.fill(e, [-40], [(-41, 40)])
  for day in fortnight() {
    add_tally(team.asha, e, day, separated: 70)
    add_tally(team.asha, d, day, separated: 10, served: 50)
    add_tally(team.asha, c, day, separated: 100, served: 200)
  }

  _ = add_slipped(team, "B", "Kothrud", lost: 12, fortnight())
  a = add_slipped(team, "A", "Kothrud", lost: 30, fortnight())
  (team, a, g)
}

// Temple Lane starts from 40%, and has these `percents` on the days that follow its visit.
pub fn team_visited_on(day: Int, percents: [Int]) -> Team {
  team = empty_team()
  team.fill(team.temple, [day], [(day - 1, 40)])
  for i, percent in percents { add_tally(team.asha, team.temple, day + 1 + i, percent) }
  team
}
