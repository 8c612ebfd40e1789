// "Done" as the page shows it.
import test_tabs { BrowserTab, css }
import server/scenarios { wait }
import ./helpers {
  add_plan, move_plan, outreach_worker, seen_in, signed_in, wait_until, who_goes, who_went,
}
import ./main { play }
import ./plans
import ./reports
import ./sample_team { Team, empty_team }

with scenarios, test_tabs

const done = "Done with the plan for Temple Lane, Kothrud"
const agree = "Yes, it's done"

// Om visited Temple Lane on day -40, and it has slipped back to 40%.
fn team_with_slipped_lane() -> Team {
  team = empty_team()
  team.fill(team.temple, [-40], [(-41, 40), (-35, 70), (-10, 40)])
  team
}

fn screens_of(team: Team) -> List<Text> { ["/plan", "/slipped", "/lanes/{team.temple}"] }

fn says(tab: BrowserTab, words: Str) -> Bool { tab.screen().contains(words) }

test "Done asks once, and then records the visit and says what it starts from" {
  set_time_limit(5m)
  play(() => {
    team = empty_team()
    (om, lane) = (team.om, team.temple)
    team.fill(lane, [], [(-3, 40), (-2, 40), (-1, 40)])
    add_plan(om, lane, day: 0)
    tab = om.open_tab("/plan")
    tab.click(done)
    expect tab.is_visible("Was Temple Lane, Kothrud visited on Mar 1, 2027?")
    expect tab.count(css("dialog :is(input, select, textarea)")) == 0
    tab.click("Go back")
    expect who_went(om).is_empty() and who_goes(om, lane) == "om on day 0"

    tab.click(done)
    tab.set_network(each(:ok, :lost_reply(1)))
    tab.click(agree)
    expect scenarios.becomes_true(30s, () => says(tab, "Visit recorded. The lane starts from 40%."))
    expect who_went(om) == ["om on day 0"]
    expect tab.texts(css("tbody a")) == ["Well Lane"]
    expect om.send(Server.reports.of_lane(lane)).summary.standing is :waiting
  })
}

test "an overdue plan's Done names the plan's day, and not today" {
  play(() => {
    team = empty_team()
    add_plan(team.om, team.temple, day: 2)
    wait_until(day: 5)
    team.fill(team.temple, [], [(-12, 20), (1, 50), (2, 90), (3, 70)])
    tab = team.om.open_tab("/plan")
    expect tab.is_visible("Overdue")
    tab.click(done)
    expect tab.is_visible("Was Temple Lane, Kothrud visited on Mar 3, 2027?")
    tab.click(agree)
    expect says(tab, "The lane starts from 35%.") and who_went(team.om) == ["om on day 2"]
  })
}

test "Done comes on the plan's day, and warns a coordinator if the visit can't be measured" {
  play(() => {
    (team, admin) = (empty_team(), signed_in("admin"))
    add_plan(team.om, team.temple, day: 2)
    wait_until(day: 1)
    move_plan(team.om, team.temple, day: 4)
    wait_until(day: 3, at: "23:58")
    tab = admin.open_tab("/lanes/{team.temple}")
    expect not tab.is_visible(done)
    wait(3m)
    tab.click(done)
    tab.click(agree)
    expect says(tab, "Visit recorded. It can't be measured until someone adds tallies")
    expect who_went(admin) == ["Coordinator on day 4"] and not tab.is_visible(done)
  })
}

test "Done on a card under No rise takes away the card and the plan" {
  play(() => {
    team = empty_team()
    team.fill(team.temple, [-40], [(-41, 40), (-35, 42), (-10, 39)])
    add_plan(team.om, team.temple, day: 0)
    tab = team.om.open_tab("/slipped")
    expect tab.texts(css("#no-rise h3")) == ["Temple Lane"]
    tab.click(done)
    tab.click(agree)
    expect tab.is_visible("Visit recorded. The lane starts from 39%.")
    expect tab.count(css(".card")) == 0 and who_goes(team.om, team.temple) == "nobody"
  })
}

test "on every screen, Done is only for the plan's worker and coordinators" {
  play(() => {
    team = team_with_slipped_lane()
    add_plan(team.om, team.temple, day: 0)
    people = [team.om, signed_in("admin"), outreach_worker("pia"), team.asha]
    for screen in screens_of(team) {
      expect people.map(it => it.open_tab(screen).is_visible(done)) == [true, true, false, false]
    }
  })
}

test "a question that's open while its plan is made again is refused, and a new one isn't" {
  set_time_limit(5m)
  play(() => {
    team = team_with_slipped_lane()
    (om, lane) = (team.om, team.temple)
    add_plan(om, lane, day: 0)
    (his, theirs) =
      (om.open_tab("/slipped"), signed_in("admin").open_tab(screens_of(team)[each(0..3)]))
    theirs.click(done)
    om.send(Server.plans.cancel(seen_in(om, lane)))

    // With a pause, the screen behind the question loses its button for a while.
    wait(each(0s, 3s))
    add_plan(om, lane, day: 0)
    wait(3s)
    theirs.click(agree)
    expect says(theirs, "That plan has changed since you saw it. Go back and check it.")
    expect who_went(om) == ["om on day -40"] and who_goes(om, lane) == "om on day 0"

    his.click(done)
    his.click(agree)
    expect says(his, "The lane starts from 40%.") and says(his, "No lane has slipped back.")
    expect who_went(om) == ["om on day 0", "om on day -40"]
  })
}

test "a question that's still open when its plan runs out is refused" {
  play(() => {
    team = empty_team()
    add_plan(team.om, team.temple, day: 0)
    wait_until(day: 7, at: "23:58")
    tab = team.om.open_tab("/plan")
    tab.click(done)
    wait(3m)
    tab.click(agree)
    expect says(tab, "That plan has ended.") and who_went(team.om).is_empty()
  })
}

test "on a small phone, Done is big enough for a finger, and clear of the plan's badges" {
  set_time_limit(5m)
  play(() => {
    team = team_with_slipped_lane()
    add_plan(team.om, team.temple, day: 0)
    wait_until(day: 1)
    tab = team.om.open_tab("/")
    tab.resize(360, 740)
    for screen in screens_of(team) {
      tab.visit(screen)
      button = tab.bounding_box(done)
      expect button.height >= 44.0 and button.x + button.width <= 360.0
      expect not tab.bounding_boxes(css(".badges .badge")).any(badge => badge.overlaps(button))
      expect not tab.overflows_horizontally(css("html"))
    }
  })
}
