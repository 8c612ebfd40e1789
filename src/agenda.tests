import server/scenarios
import ./helpers { add_plan, agenda_of, outreach_worker, set_aside, signed_in }
import ./main { play }
import ./overview
import ./sample_team { add_slipped, empty_team, lanes_a_to_i, team_without_open_lanes }

with scenarios

test "a planned lane leaves the other two lists, and the curve and the download are as before" {
  play(() => {
    (team, a, g) = lanes_a_to_i()
    om = team.om
    expect agenda_of(team.asha) == " | A 30, B 12, C 100, D 40 | H, F, G"
    (curve, summaries) =
      (om.send(Server.overview.of("", :all)), om.send(Server.reports.summaries()))
    download = om.get("/daily-totals.csv").body
    add_plan(om, a, day: 3)
    add_plan(outreach_worker("pia"), g, day: 2)
    expect agenda_of(team.asha) == "G needs 3, A needs 0 | B 12, C 100, D 40 | H, F"
    expect om.send(Server.overview.of("", :all)) == curve
    expect om.send(Server.reports.summaries()) == summaries
    expect om.get("/daily-totals.csv").body == download
  })
}

test "the homes mixing are from an average day of Now, and a day that's set aside is no tally" {
  play(() => {
    (team, admin) = (empty_team(), signed_in("admin"))
    team.fill(team.temple, [], [(-14, 0), (-7, 40), (-1, 41)])
    team.fill(team.well, [], [(0, 40)])
    expect agenda_of(admin) == " | Temple Lane 60 | Well Lane"
    set_aside(admin, team.temple, day: -1)
    expect agenda_of(admin) == " |  | Temple Lane, Well Lane"
    set_aside(admin, team.well, day: 0)
    expect agenda_of(admin) == " |  | Well Lane, Temple Lane"
  })
}

test "a week that isn't counted yet still makes a lane ready" {
  play(() => {
    team = team_without_open_lanes()
    _ = add_slipped(team, "A", "Kothrud", lost: 30, [-10, -2, -1])
    expect agenda_of(team.om) == " | A 30 | "
  })
}
