// Plans as the page shows them. Day 0 is March 1.
import test_tabs { BrowserTab, css }
import server/scenarios { wait }
import ./account { signed_in }
import ./main { play }
import ./people { outreach_worker, send_invitation }
import ./plans { add_plan, close_lane, move_plan, who_goes }
import ./sample_team { empty_team, sample_team }

with scenarios, test_tabs

const temple_menu = "Change the plan for Temple Lane, Kothrud"
const temple_offer = "Plan a visit to Temple Lane, Kothrud"

fn plans_on(tab: BrowserTab) -> List<Text> { tab.texts(css(".plan > p")) }

test "a worker makes, moves and cancels a plan, on a lane's screen or its card" {
  play(() => {
    team = sample_team()
    screen: Text = each("/slipped", "/lanes/{team.temple}")
    expect not team.asha.open_tab(screen).is_visible(temple_offer)
    tab = team.om.open_tab(screen)
    tab.click(temple_offer)
    tab.type("Day of the visit", "2027-03-06")
    tab.click("Plan visit")
    expect plans_on(tab) == ["Planned for om on Mar 6, 2027 Ready"]
    for other in [team.asha, outreach_worker("pia")] {
      theirs = other.open_tab(screen)
      expect plans_on(theirs) == plans_on(tab) and not theirs.is_visible(temple_menu)
    }

    tab.click(temple_menu)
    expect not tab.is_visible("Hand to another worker")
    tab.click("Move to another day")
    expect tab.value("Day of the visit") == "2027-03-06"
    tab.type("Day of the visit", "2027-03-11")
    tab.click("Move it")
    expect plans_on(tab) == ["Planned for om on Mar 11, 2027 Needs 1 more day of tallies"]
    tab.click(temple_menu)
    tab.click("Cancel this plan")
    tab.click("Cancel the plan")
    expect plans_on(tab).is_empty() and tab.is_visible(temple_offer)
    close_lane(signed_in("admin"), team.temple)
    wait(3s)
    expect not tab.is_visible(temple_offer)
  })
}

test "a coordinator plans for any worker, and hands an overdue plan to another" {
  play(() => {
    (team, _, admin) = (empty_team(), outreach_worker("pia"), signed_in("admin"))
    _ = send_invitation(admin, "new", :outreach_worker)
    first = admin.open_tab("/lanes/{team.temple}")
    first.click(temple_offer)
    expect first.texts(css("dialog option")) == ["Coordinator", "om", "pia"]
    first.type("Who goes", "om")
    first.click("Plan visit")
    expect who_goes(admin, team.temple) == "om on day 0"
    first.close()
    wait(24h)
    tab = admin.open_tab("/lanes/{team.temple}")
    tab.click(temple_menu)
    tab.click("Hand to another worker")
    tab.type("Who goes", "pia")
    tab.click("Hand it over")
    expect plans_on(tab) == ["Planned for pia on Mar 1, 2027 Overdue Needs 3 more days of tallies"]
  })
}

test "an open form doesn't undo what someone else has done meanwhile" {
  play(() => {
    team = empty_team()
    tab = signed_in("admin").open_tab("/lanes/{team.temple}")
    tab.click(temple_offer)
    add_plan(team.om, team.temple, day: 5)
    wait(3s)
    tab.click("Plan visit")
    expect tab.is_visible("om already plans to visit that lane on Mar 6, 2027.")
    tab.click("Go back")
    tab.click(temple_menu)
    tab.click("Move to another day")
    tab.type("Day of the visit", "2027-03-03")
    move_plan(team.om, team.temple, day: 9)
    wait(3s)
    tab.click("Move it")
    expect who_goes(team.om, team.temple) == "om on day 9"
  })
}
