import test_tabs { css }
import server/scenarios { TestClient, anonymous }
import ./account { signed_in }
import ./main { play }
import ./people { collector }

with scenarios

// Returns the new lane's id.
pub fn add_lane(person: TestClient, name: PlaceName, area: PlaceName = "Kothrud") -> Text {
  person.send(Server.lanes.add(LaneDetails { name, area }))
}

test "a lane is added, without its stray spaces" with test_tabs {
  play(() => {
    tab = signed_in("admin").open_tab("/lanes")
    expect tab.is_visible("There are no lanes yet.")
    tab.click("Add a lane")
    tab.type("Lane name", " Temple   Lane ")
    tab.type("Area or ward", "Kothrud")
    tab.click("Add lane")
    expect tab.texts(css("tbody td"))[..3] == ["Temple Lane", "Kothrud", "Not visited"]
    expect signed_in("admin").send(Server.lanes.list())[0].name == "Temple Lane"
    expect anonymous().send(Server.lanes.list()) fails e and e.kind is :signed_out
  })
}

test "two lanes can share a name only if they're in different areas" {
  play(() => {
    admin = signed_in("admin")
    _ = add_lane(admin, "Lane 4", "Kothrud")
    _ = add_lane(admin, "Lane 4", "Aundh")
    expect add_lane(admin, each("lane 4", "LANE4"), " kothrud") fails e
      and e.message == "Kothrud already has a lane called Lane 4."
    expect admin.send(Server.lanes.list()).size == 2
  })
}

test "a collector isn't offered a way to add a lane, and is refused one" with test_tabs {
  play(() => {
    asha = collector("asha")
    expect not asha.open_tab("/lanes").is_visible("Add a lane")
    expect add_lane(asha, "Temple Lane") fails e
      and e.message == "Only outreach workers and coordinators add lanes."
  })
}
