import test_tabs { css }
import server/scenarios { anonymous, wait }
import ./helpers {
  add_lane, add_tally, add_visit, collector, correct_tally, entry, outreach_worker, signed_in,
}
import ./main { play }
import ./overview
import ./revisits
import ./rounds
import ./sample_team { sample_team }

with scenarios

test "a lane is added, without its stray spaces" with test_tabs {
  play(() => {
    tab = signed_in("admin").open_tab("/lanes")
    expect tab.is_visible("There are no lanes yet.")
    tab.click("Add a lane")
    tab.type("Lane name", " Temple   Lane ")
    tab.type("Area or ward", "Kothrud")
    tab.click("Add lane")
    expect tab.texts(css("tbody td"))[..3] == ["Temple Lane", "Kothrud", "Not visited"]
    expect signed_in("admin").send(Server.lanes.list())[0].name == "Temple Lane"
    expect anonymous().send(Server.lanes.list()) fails e and e.kind is :signed_out
  })
}

test "two lanes can share a name only if they're in different areas" {
  play(() => {
    admin = signed_in("admin")
    _ = add_lane(admin, "Lane 4", "Kothrud")
    _ = add_lane(admin, "Lane 4", "Aundh")
    expect add_lane(admin, each("lane 4", "LANE4"), " kothrud") fails e
      and e.message == "Kothrud already has a lane called Lane 4."
    expect admin.send(Server.lanes.list()).size == 2
  })
}

// A name that's pasted from a chat or a spreadsheet often has one of these.
test "a no-break space or an invisible mark doesn't make another lane" {
  play(() => {
    admin = signed_in("admin")
    _ = add_lane(admin, "Lane 4", "Karve Nagar")
    expect add_lane(admin, each("Lane\u{a0}4", "Lane 4\u{200e}"), "Karve Nagar") fails e
      and e.message == "Karve Nagar already has a lane called Lane 4."
  })
}

test "a lane or an area can't have a name that nobody can see" {
  play(() => {
    admin = signed_in("admin")
    expect add_lane(admin, "\u{200b}", "Kothrud") fails e and e.field == "name"
    expect add_lane(admin, "Lane 4", "\u{200b}") fails e and e.field == "area"
  })
}

test "a collector isn't offered a way to add a lane, and is refused one" with test_tabs {
  play(() => {
    asha = collector("asha")
    expect not asha.open_tab("/lanes").is_visible("Add a lane")
    expect add_lane(asha, "Temple Lane") fails e
      and e.message == "Only outreach workers and coordinators add lanes."
  })
}

test "a coordinator renames a lane, but not to another's name" with test_tabs {
  play(() => {
    admin = signed_in("admin")
    _ = add_lane(admin, "Well Lane", "Aundh")
    tab = admin.open_tab("/lanes/{add_lane(admin, "Temple Lane")}")
    tab.click("Change this lane")
    tab.click("Rename")
    tab.type("Lane name", "well lane")
    tab.type("Area or ward", "au")
    tab.click("Aundh")
    tab.click("Save")
    expect tab.is_visible("Aundh already has a lane called Well Lane.")
    tab.type("Lane name", "Mandir Lane")
    tab.click("Save")
    expect tab.texts(css("hgroup > *")) == ["Mandir Lane", "Aundh Not visited"]
  })
}

test "only a coordinator is offered changes to a lane, or can make them" with test_tabs {
  play(() => {
    om = outreach_worker("om")
    id = add_lane(om, "Temple Lane")
    details = LaneDetails { name: "Temple Lane", area: "Kothrud" }
    for person in [collector("asha"), om] {
      expect not person.open_tab("/lanes/{id}").is_visible("Change this lane")
      closing = Server.lanes.set_closed(Seen.of(person.send(Server.lanes.list())[0]), true)
      expect person.send(closing) fails e and e.message == "Only a coordinator can do that."
      expect person.send(Server.lanes.rename(id, Edit.of(details, details))) fails e
        and e.kind is :forbidden
    }
  })
}

test "a closed lane takes nothing new and isn't listed, but its past still counts" with test_tabs {
  play(() => {
    team = sample_team()
    tab = signed_in("admin").open_tab("/lanes/{team.temple}")
    tab.click("Change this lane")
    tab.click("Close this lane")
    tab.click("Close it")
    expect not tab.is_visible("Record a visit")
    expect add_tally(team.asha, team.temple, day: 0, separated: 40) fails e
      and e.message == "That lane has been closed."
    expect add_visit(team.om, team.temple, day: 0) fails e
      and e.message == "That lane has been closed."
    expect team.asha.send(Server.rounds.round()).latest.all(own => own.lane.id != team.temple)
    expect team.om.send(Server.revisits.list()).slipped.is_empty()
    expect team.om.send(Server.overview.of("", :all)).visits.size == 4
    correct_tally(team.asha, entry(team.temple, -3, 43), entry(team.temple, -3, 42))

    wait(2s)
    tab.click("Change this lane")
    tab.click("Reopen")
    expect tab.is_visible("Record a visit")
      and team.om.send(Server.revisits.list()).slipped.size == 1
  })
}

test "a name can be in any script, up to its limit" {
  play(() => {
    admin = signed_in("admin")
    name = PlaceName.of(each("ग", "🌳", "İ", "ﷺ").repeat(60)) else never
    _ = add_lane(admin, name, name)
    expect admin.send(Server.lanes.list())[0].name == name
  })
}
