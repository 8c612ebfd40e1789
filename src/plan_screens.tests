// Plans as the page shows them.
import test_tabs { BrowserTab, css }
import server/scenarios { wait }
import ./helpers {
  add_lane, add_plan, add_tally, add_visit, close_lane, move_plan, outreach_worker, send_invitation,
  set_area, set_aside, signed_in, wait_until, who_goes,
}
import ./main { play }
import ./sample_team {
  Team, add_slipped, empty_team, fortnight, lanes_a_to_i, sample_team, team_without_open_lanes,
}
import ./state { PlaceName }

with scenarios, test_tabs

const temple_menu = "Change the plan for Temple Lane, Kothrud"
const temple_offer = "Plan a visit to Temple Lane, Kothrud"

fn plans_on(tab: BrowserTab) -> List<Text> { tab.texts(css(".plan > p")) }

test "a worker makes, moves and cancels a plan, on a lane's screen or its card" {
  set_time_limit(5m)
  play(() => {
    team = sample_team()
    screen: Text = each("/slipped", "/lanes/{team.temple}")
    expect not team.asha.open_tab(screen).is_visible(temple_offer)
    tab = team.om.open_tab(screen)
    tab.click(temple_offer)
    tab.type("Day of the visit", "2027-03-06")
    tab.click("Plan visit")
    expect plans_on(tab) == ["Planned for om on Mar 6, 2027 Ready"]
    for other in [team.asha, outreach_worker("pia")] {
      theirs = other.open_tab(screen)
      expect plans_on(theirs) == plans_on(tab) and not theirs.is_visible(temple_menu)
    }

    tab.click(temple_menu)
    expect not tab.is_visible("Hand to another worker")
    tab.click("Move to another day")
    expect tab.value("Day of the visit") == "2027-03-06"
    tab.type("Day of the visit", "2027-03-11")
    tab.click("Move it")
    expect plans_on(tab) == ["Planned for om on Mar 11, 2027 Needs 1 more day of tallies"]
    tab.click(temple_menu)
    tab.click("Cancel this plan")
    tab.click("Cancel the plan")
    expect plans_on(tab).is_empty() and tab.is_visible(temple_offer)
    close_lane(signed_in("admin"), team.temple)
    wait(3s)
    expect not tab.is_visible(temple_offer)
  })
}

test "a coordinator plans for any worker, and hands an overdue plan to another" {
  play(() => {
    (team, _, admin) = (empty_team(), outreach_worker("pia"), signed_in("admin"))
    _ = send_invitation(admin, "new", :outreach_worker)
    first = admin.open_tab("/lanes/{team.temple}")
    first.click(temple_offer)
    expect first.texts(css("dialog option")) == ["Coordinator", "om", "pia"]
    first.type("Who goes", "om")
    first.click("Plan visit")
    expect who_goes(admin, team.temple) == "om on day 0"
    first.close()
    wait_until(day: 1)
    tab = admin.open_tab("/lanes/{team.temple}")
    tab.click(temple_menu)
    tab.click("Hand to another worker")
    tab.type("Who goes", "pia")
    tab.click("Hand it over")
    expect plans_on(tab) == ["Planned for pia on Mar 1, 2027 Overdue Needs 3 more days of tallies"]
  })
}

test "an open form doesn't undo what someone else has done meanwhile" {
  set_time_limit(5m)
  play(() => {
    team = empty_team()
    tab = signed_in("admin").open_tab("/lanes/{team.temple}")
    tab.click(temple_offer)
    add_plan(team.om, team.temple, day: 5)
    wait(3s)
    tab.click("Plan visit")
    expect tab.is_visible("om already plans to visit that lane on Mar 6, 2027.")
    tab.click("Go back")
    tab.click(temple_menu)
    tab.click("Move to another day")
    tab.type("Day of the visit", "2027-03-03")
    move_plan(team.om, team.temple, day: 9)
    wait(3s)
    tab.click("Move it")
    expect who_goes(team.om, team.temple) == "om on day 9"
  })
}

// ## A dialog that's open as its lane changes

// Temple Lane has slipped back, and is ready for a visit.
fn team_and_screens() -> (Team, List<Text>) {
  team = empty_team()
  team.fill(team.temple, [-40], [(-41, 40), (-35, 70), (-3, 40), (-2, 40), (-1, 40)])
  screens: List<Text> = ["/plan", "/slipped", "/lanes/{team.temple}"]
  (team, screens)
}

test "a dialog follows its lane's name on the lane's screen, and so does a card's new plan" {
  play(() => {
    (team, screens) = team_and_screens()
    (screen, is_done) = (screens[each(0..3)], each(false, true))
    if is_done { add_plan(team.om, team.temple, day: 0) }
    tab = team.om.open_tab(screen)
    tab.click(if is_done { "Done with the plan for Temple Lane, Kothrud" } else { temple_offer })
    set_area(team.temple, "Aundh")
    follows = screen.starts_with("/lanes/") or (screen == "/slipped" and not is_done)
    expect tab.texts(css("dialog"))[0]
      .contains(if follows { "Temple Lane, Aundh" } else { "Temple Lane, Kothrud" })
  })
}

test "a new plan's form outlasts its button, but not its card" {
  play(() => {
    (team, screens) = team_and_screens()
    screen = screens[each(0..3)]
    tab = team.om.open_tab(screen)
    tab.click(temple_offer)
    add_plan(outreach_worker("pia"), team.temple, day: 1)
    wait(3s)
    expect tab.is_visible("New plan")

    // Without its one good week, the lane's card moves to No rise. A closed lane has none.
    (admin, is_closed) = (signed_in("admin"), each(false, true))
    for is_away in [true, false] {
      if is_closed {
        close_lane(admin, team.temple, is_away)
      } else {
        set_aside(admin, team.temple, day: -35, is_aside: is_away)
      }

      wait(3s)
      expect tab.is_visible("New plan") == (screen != "/slipped")
    }
  })
}

// ## The Plan screen

fn cells(tab: BrowserTab, list: Str, column: Int) -> List<Text> {
  tab.texts(css("#{list} tbody td:nth-child({column})"))
}

test "each of the three lists shows what it's ordered by, and Slipped keeps its planned lanes" {
  set_time_limit(5m)
  play(() => {
    (team, _, g) = lanes_a_to_i()
    tab = team.om.open_tab("/plan")
    expect tab.is_visible("No visits are planned.")
    expect cells(tab, "to-plan", 1) == ["A", "B", "C", "D"]
    expect cells(tab, "to-plan", 3) == [
      "Slipped back: 30 homes lost",
      "Slipped back: 12 homes lost",
      "Not visited: 100 homes mixing",
      "Not visited: 40 homes mixing",
    ]
    expect cells(tab, "needs-tallies", 1) == ["H", "F", "G"]
    expect cells(tab, "needs-tallies", 3) == ["No tallies", "May 5, 2026", "Feb 9, 2027"]

    tab.click("Plan a visit to A, Kothrud")
    tab.type("Day of the visit", "2027-03-04")
    tab.click("Plan visit")
    add_plan(outreach_worker("pia"), g, day: 2)
    wait(3s)
    expect cells(tab, "planned", 1) == ["G", "A"]
    expect cells(tab, "planned", 3) == ["Mar 3, 2027", "Mar 4, 2027"]
    expect cells(tab, "planned", 4) == ["pia", "om"]
    expect cells(tab, "planned", 5) == ["Needs 3 more days of tallies", "Ready"]
    expect cells(tab, "to-plan", 1) == ["B", "C", "D"]
      and cells(tab, "needs-tallies", 1) == ["H", "F"]
    tab.click("Only mine")
    expect cells(tab, "planned", 1) == ["A"]
    tab.visit("/slipped")
    expect tab.texts(css("#slipped h3")) == ["A", "G", "B"]
    expect plans_on(tab) == [
      "Planned for om on Mar 4, 2027 Ready",
      "Planned for pia on Mar 3, 2027 Needs 3 more days of tallies",
    ]
  })
}

test "ties go by area and then name" {
  play(() => {
    team = team_without_open_lanes()
    _ = add_slipped(team, "Lane 1", "Kothrud", lost: 30, fortnight())
    _ = add_slipped(team, "Lane 10", "Aundh", lost: 30, fortnight())
    _ = add_slipped(team, "Lane 2", "AUNDH", lost: 30, fortnight())
    tab = team.asha.open_tab("/tallies")
    expect tab.texts(css(".stop strong")) == ["Lane 2", "Lane 10", "Lane 1"]
    tab.visit("/plan")
    expect cells(tab, "to-plan", 1) == ["Lane 2", "Lane 10", "Lane 1"]
  })
}

// The lists that have paging controls.
fn paged(tab: BrowserTab) -> List<Text> {
  lists: List<Text> = ["planned", "to-plan", "needs-tallies"]
  lists.filter(list => tab.is_visible(css("#{list} :is(select, [aria-label^='Pages of'])")))
}

test "only a list of more than 10 rows has paging controls" {
  play(() => {
    team = empty_team()
    for lane in [team.temple, team.well] { add_plan(team.om, lane, day: 1) }
    added = List.filled_by(26, i => {
      add_lane(team.om, PlaceName.of("Lane {i}") else never, if i < 10 { "Aundh" } else { "Baner" })
    })

    tab = team.om.open_tab("/plan")
    expect paged(tab) == ["needs-tallies"]

    // Narrowing a list from a later page leaves none of its rows out of reach.
    tab.type("Rows per page", "10")
    tab.click("Next page")
    tab.type(css("select[aria-label=Area]"), "Aundh")
    expect paged(tab).is_empty() and cells(tab, "needs-tallies", 1).size == 10

    tab.type(css("select[aria-label=Area]"), "All areas")
    for lane in added[..8] { add_plan(team.om, lane, day: 1) }
    for lane in added[8..18] { team.fill(lane, [], [(-3, 40), (-2, 40), (-1, 40)]) }
    wait(3s)
    expect paged(tab).is_empty()
    add_plan(team.om, added[18], day: 1)
    team.fill(added[19], [], [(-3, 40), (-2, 40), (-1, 40)])
    wait(3s)
    expect paged(tab) == ["planned", "to-plan"]
  })
}

test "each list turns its own pages" {
  play(() => {
    om = outreach_worker("om")
    names = List.filled_by(24, i => "Lane {i + 1}")
    added = names.map(name => add_lane(om, PlaceName.of(name) else never))
    for lane in added[..12] { add_plan(om, lane, day: 1) }
    tab = om.open_tab("/plan")
    tab.type(css("#planned select"), "10")
    tab.click(css("#planned [aria-label='Next page']"))
    expect cells(tab, "planned", 1) == ["Lane 11", "Lane 12"]
    expect cells(tab, "needs-tallies", 1) == names[12..]
  })
}

test "a collector sees all three lists, but nothing that would change a plan" {
  play(() => {
    team = team_without_open_lanes()
    add_plan(team.om, add_lane(team.om, "Lane 1"), day: 0)
    team.fill(add_lane(team.om, "Lane 2"), [], [(-3, 99), (-2, 99), (-1, 99)])
    _ = add_lane(team.om, "Lane 3")
    for (person, may_plan) in [(team.asha, false), (team.om, true)] {
      tab = person.open_tab("/plan")
      for (list, lane) in [
        ("planned", "Lane 1"), ("to-plan", "Lane 2"), ("needs-tallies", "Lane 3"),
      ] {
        expect cells(tab, list, 1) == [lane]
        expect tab.texts(css("#{list} thead th")).has("Changes") == may_plan
        expect (tab.count(css("#{list} tbody button")) > 0) == may_plan
      }

      expect cells(tab, "to-plan", 3) == ["Not visited: 1 home mixing"]
      expect tab.is_visible("Only mine") == may_plan
    }
  })
}

test "Plan and Slipped both round 13.5 homes lost to 14" {
  play(() => {
    team = empty_team()
    add_visit(team.om, team.temple, day: -40)
    tallies = [(-41, 20, 50), (-35, 35, 50), (-3, 20, 50), (-2, 18, 45), (-1, 16, 40)]
    for (day, separated, served) in tallies {
      add_tally(team.asha, team.temple, day, separated, served)
    }

    tab = team.om.open_tab("/slipped")
    expect tab.texts(css(".loss")) == ["Back by week 6. About 14 homes have gone back to mixing."]
    tab.visit("/plan")
    expect cells(tab, "to-plan", 3) == ["Slipped back: 14 homes lost"]
  })
}
