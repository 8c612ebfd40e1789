// The question that People asks before it ends someone's plans.
import tasks
import test_tabs { BrowserTab, css }
import server/scenarios { TestClient, wait }
import ./account
import ./helpers {
  add_lane, add_plan, invited, on_day, outreach_worker, own_id, signed_in, wait_until, who_goes,
}
import ./main { play }
import ./people
import ./plans
import ./roles { Role }
import ./sample_team { empty_team }

with scenarios, test_tabs

fn choose(tab: BrowserTab, name: Str, change: Str) {
  tab.click("Change {name}@example.com")
  tab.click(change)
}

fn is_asking(tab: BrowserTab) -> Bool { tab.is_visible("Go back") }
fn question(tab: BrowserTab) -> List<Text> { tab.texts(css("dialog :is(h2, p)")) }
fn agree(tab: BrowserTab, change: Str) { tab.click(css("dialog button", text: change)) }

fn listed(admin: TestClient, name: Str) -> people.Person {
  admin.send(Server.people.list()).first_where(it => it.name == name) else panic("not listed")
}

test "it asks about the plans that haven't run out, and going back changes nothing" {
  play(() => {
    (team, admin) = (empty_team(), signed_in("admin"))
    lanes = [copy team.temple, copy team.well, add_lane(admin, "Lane 3")]
    for i, day in [0, 8, 12] { add_plan(team.om, lanes[i], day) }
    wait_until(day: 9)
    tab = admin.open_tab("/people")
    choose(tab, "om", "Disable")
    expect question(tab) == ["Disable om?", "This ends om's 2 plans for good."]
    tab.click("Go back")
    expect lanes.map(lane => who_goes(team.om, lane)) == ["nobody", "om on day 8", "om on day 12"]

    choose(tab, "om", "Make collector")
    expect question(tab) == ["Make om a collector?", "This ends om's 2 plans for good."]
    agree(tab, "Make collector")
    expect not is_asking(tab) and team.om.send(Server.account.me()).role is :collector
    expect lanes.all(lane => who_goes(admin, lane) == "nobody")
  })
}

test "a change that ends no plan asks nothing" {
  play(() => {
    (team, _, admin) = (empty_team(), outreach_worker("pia"), signed_in("admin"))
    add_plan(team.om, team.well, day: 5)
    tab = admin.open_tab("/people")
    choose(tab, "om", "Make coordinator")
    expect not is_asking(tab) and listed(admin, "om").role is :coordinator
    for change in ["Disable", "Enable"] {
      choose(tab, "pia", change)
      expect not is_asking(tab) and listed(admin, "pia").is_disabled == (change == "Disable")
    }

    expect who_goes(admin, team.well) == "om on day 5"
  })
}

// It takes the changes from the menu, so it tries any that's added later.
test "no change in People ends more plans than it warned of, even ones that were just made" {
  set_time_limit(5m)
  play(() => {
    (om, admin) = (invited("om", each(Role.outreach_worker, :coordinator)).0, signed_in("admin"))
    lanes = List.filled_by(4, i => add_lane(admin, "Lane {i}"))
    add_plan(admin, lanes[3], day: 1)
    if each(false, true) { add_plan(om, lanes[0], day: 1) }
    tab = admin.open_tab("/people")
    tab.click("Change om@example.com")
    changes = tab.texts(css("[role=menuitem]"))
    change = changes[each(0..changes.size)]

    // The screen hasn't heard of this one yet.
    if each(false, true) { add_plan(om, lanes[1], day: 1) }
    warned_of = plans_of_om(admin, lanes)
    tab.click(change)
    if not is_asking(tab) { return expect_plans_of_om(admin, lanes, warned_of) }
    expect question(tab)[1] == "This ends om's {warned_of.with_noun("plan", "plans")} for good."
    expect_plans_of_om(admin, lanes, warned_of)

    if each(false, true) {
      add_plan(om, lanes[2], day: 1)
      wait(each(0s, 3s))
      agree(tab, change)
      expect tab.screen().contains("om has more plans than you were warned of")
      expect_plans_of_om(admin, lanes, warned_of + 1)
      expect listed(admin, "om").is_worker
      choose(tab, "om", change)
      expect question(tab)[1] == "This ends om's {warned_of + 1} plans for good."
    }

    agree(tab, change)
    expect not is_asking(tab) and not listed(admin, "om").is_worker
    expect_plans_of_om(admin, lanes, 0)
  })
}

fn plans_of_om(admin: TestClient, lanes: [Text]) -> Int {
  lanes.count(lane => who_goes(admin, lane).starts_with("om "))
}

// The last lane's plan is someone else's.
fn expect_plans_of_om(admin: TestClient, lanes: [Text], count: Int) {
  expect plans_of_om(admin, lanes) == count
  expect who_goes(admin, lanes[3]) == "Coordinator on day 1"
}

test "of a new plan and a change that would end it unwarned, just one is saved" (delay: u8) {
  play(() => {
    (team, admin) = (empty_team(), signed_in("admin"))
    om_id = own_id(team.om)
    is_saved = tasks.map_index(2, i => {
      wait(Duration.from_ms((delay >> (2 * i)) & 3))
      reply = match (i, delay >> 7) {
        (0, _) => team.om.post_call(Server.plans.make(team.well, om_id, on_day(1)))
        (_, 0) => admin.post_call(Server.people.set_disabled(om_id, true))
        else => admin.post_call(Server.people.set_role(om_id, :collector))
      }

      reply.status() == 200
    })

    expect is_saved[0] != is_saved[1] and listed(admin, "om").is_worker == is_saved[0]
    expect who_goes(admin, team.well) == if is_saved[0] { "om on day 1" } else { "nobody" }
  })
}
