// The question that People asks before it ends someone's plans. Day 0 is March 1.
import test_tabs { BrowserTab, css }
import server/scenarios { TestClient, wait }
import ./account { signed_in }
import ./lanes { add_lane }
import ./main { play }
import ./people { outreach_worker }
import ./plans { add_plan, who_goes }
import ./sample_team { empty_team }

with scenarios, test_tabs

fn choose(tab: BrowserTab, name: Str, change: Str) {
  tab.click("Change {name}@example.com")
  tab.click(change)
}

fn is_asking(tab: BrowserTab) -> Bool { tab.is_visible("Go back") }
fn question(tab: BrowserTab) -> List<Text> { tab.texts(css("dialog :is(h2, p)")) }
fn agree(tab: BrowserTab, change: Str) { tab.click(css("dialog button", text: change)) }

fn listed(admin: TestClient, name: Str) -> people.Person {
  admin.send(Server.people.list()).first_where(it => it.name == name) else panic("not listed")
}

test "it asks about the plans that haven't run out, and going back changes nothing" {
  play(() => {
    (team, admin) = (empty_team(), signed_in("admin"))
    lanes = [copy team.temple, copy team.well, add_lane(admin, "Lane 3")]
    for i, day in [0, 8, 12] { add_plan(team.om, lanes[i], day) }
    wait(9 * 24h)
    tab = admin.open_tab("/people")
    choose(tab, "om", "Disable")
    expect question(tab) == ["Disable om?", "This ends om's 2 plans for good."]
    tab.click("Go back")
    expect lanes.map(lane => who_goes(team.om, lane)) == ["nobody", "om on day 8", "om on day 12"]

    choose(tab, "om", "Make collector")
    expect question(tab) == ["Make om a collector?", "This ends om's 2 plans for good."]
    agree(tab, "Make collector")
    expect not is_asking(tab) and team.om.send(Server.account.me()).role is :collector
    expect lanes.all(lane => who_goes(admin, lane) == "nobody")
  })
}

test "a change that ends no plan asks nothing" {
  play(() => {
    (team, _, admin) = (empty_team(), outreach_worker("pia"), signed_in("admin"))
    add_plan(team.om, team.well, day: 5)
    tab = admin.open_tab("/people")
    choose(tab, "om", "Make coordinator")
    expect not is_asking(tab) and listed(admin, "om").role is :coordinator
    for change in ["Disable", "Enable"] {
      choose(tab, "pia", change)
      expect not is_asking(tab) and listed(admin, "pia").is_disabled == (change == "Disable")
    }

    expect who_goes(admin, team.well) == "om on day 5"
  })
}
