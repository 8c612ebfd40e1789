import server/scenarios { TestClient }
import ./account { signed_in }
import ./days_aside { set_aside }
import ./lanes { add_lane }
import ./main { play }
import ./overview
import ./people { outreach_worker }
import ./plans { add_plan, close_lane }
import ./sample_team { Team, empty_team }
import ./state { PlaceName }
import ./tallies { add_tally }

with scenarios

// It starts from 40%, rises by `lost` of its 100 homes, and is back at 40% on each of `days_ago`.
pub fn add_slipped(
  team: Team,
  name: PlaceName,
  area: PlaceName,
  lost: Int,
  days_ago: [Int],
) -> Text {
  lane = add_lane(team.om, name, area)
  team.fill(lane, [40], [(41, 40), (35, 40 + lost)])
  team.fill(lane, [], days_ago.map(ago => (ago, 40)))
  lane
}

pub fn fortnight() -> List<Int> { List.filled_by(14, i => i + 1) }

pub fn team_without_open_lanes() -> Team {
  team = empty_team()
  for lane in [team.temple, team.well] { close_lane(signed_in("admin"), lane) }
  team
}

// Returns the team, and the ids of lanes A and G. They're added last to first.
pub fn lanes_a_to_i() -> (Team, Text, Text) {
  team = team_without_open_lanes()
  om = team.om
  close_lane(signed_in("admin"), add_lane(om, "I"))
  _ = add_lane(om, "H")
  g = add_slipped(team, "G", "Kothrud", lost: 20, [20])
  team.fill(add_lane(om, "F"), [305], [(306, 40), (300, 70)])
  (e, d, c) = (add_lane(om, "E"), add_lane(om, "D"), add_lane(om, "C"))
  team.fill(e, [40], [(41, 40)])
  for ago in fortnight() {
    add_tally(team.asha, e, ago, separated: 70)
    add_tally(team.asha, d, ago, separated: 10, served: 50)
    add_tally(team.asha, c, ago, separated: 100, served: 200)
  }

  _ = add_slipped(team, "B", "Kothrud", lost: 12, fortnight())
  a = add_slipped(team, "A", "Kothrud", lost: 30, fortnight())
  (team, a, g)
}

// Returns the three lists, with a bar between them.
pub fn agenda_of(person: TestClient) -> Text {
  found = person.send(Server.agenda.lists())
  [
    found.planned.map(it => "{it.lane.name} needs {it.listed.days_needed}"),
    found.to_plan.map(it => "{it.lane.name} {it.homes}"),
    found.needs_tallies.map(it => "{it.lane.name}"),
  ]
    .map(names => names.join(", "))
    .join(" | ")
}

test "a planned lane leaves the other two lists, and the curve and the download are as before" {
  play(() => {
    (team, a, g) = lanes_a_to_i()
    om = team.om
    expect agenda_of(team.asha) == " | A 30, B 12, C 100, D 40 | H, F, G"
    (curve, summaries) =
      (om.send(Server.overview.of("", :all)), om.send(Server.reports.summaries()))
    download = om.get("/daily-totals.csv").body
    add_plan(om, a, day: 3)
    add_plan(outreach_worker("pia"), g, day: 2)
    expect agenda_of(team.asha) == "G needs 3, A needs 0 | B 12, C 100, D 40 | H, F"
    expect om.send(Server.overview.of("", :all)) == curve
    expect om.send(Server.reports.summaries()) == summaries
    expect om.get("/daily-totals.csv").body == download
  })
}

test "the homes mixing are from an average day of Now, and a day that's set aside is no tally" {
  play(() => {
    (team, admin) = (empty_team(), signed_in("admin"))
    team.fill(team.temple, [], [(14, 0), (7, 40), (1, 41)])
    team.fill(team.well, [], [(0, 40)])
    expect agenda_of(admin) == " | Temple Lane 60 | Well Lane"
    set_aside(admin, team.temple, ago: 1)
    expect agenda_of(admin) == " |  | Temple Lane, Well Lane"
    set_aside(admin, team.well, ago: 0)
    expect agenda_of(admin) == " |  | Well Lane, Temple Lane"
  })
}

test "a week that isn't counted yet still makes a lane ready" {
  play(() => {
    team = team_without_open_lanes()
    _ = add_slipped(team, "A", "Kothrud", lost: 30, [10, 2, 1])
    expect agenda_of(team.om) == " | A 30 | "
  })
}
