// The Area filter on every screen that has one.
import random
import test_tabs { BrowserTab, css, role }
import unicode
import server/scenarios { TestClient, wait }
import ./helpers { add_lane, add_plan, add_visit, outreach_worker, respelled, set_area, table_rows }
import ./main { play }
import ./overview
import ./sample_team { add_slipped, empty_team, fortnight, sample_team, team_without_open_lanes }
import ./state { PlaceName }

with scenarios, test_tabs

// Add any other screen that can be narrowed by area.
type Screen = slipped | plan | curve | lanes | visits

fn Screen.has_select(self) -> Bool { self is :slipped | :plan | :curve }

const select = "select[aria-label=Area]"

fn Screen.choose(self, tab: BrowserTab, area: Str) {
  if @has_select() { return tab.type(css(select), area) }
  tab.click("Filter by Area")
  tab.click(role(:checkbox, area))
  tab.press("escape")
}

// Checks that the filter has just these entries, and shows that one of them is chosen.
fn Screen.expect_filter(self, tab: BrowserTab, entries: [Str], chosen: Str) {
  if @has_select() {
    expect tab.texts(css("{select} option"))[1..].sorted() == entries.map(it => Text(it)).sorted()
    expect tab.value(css(select)) == chosen
    return
  }

  tab.click("Filter by Area (1)")
  expect tab.count(role(:checkbox)) == entries.size
  for entry in entries {
    expect tab.is_checked(role(:checkbox, entry)) == (entry == chosen)
  }

  tab.press("escape")
}

fn lanes_in(tab: BrowserTab, part: Str = "main") -> List<Text> {
  tab.texts(css("{part} a[href^='/lanes/']")).map(link => Text(link.first_bytes(6))).sorted()
}

// ## One entry for each area

// The names that the server gives the areas.
fn areas_of(person: TestClient) -> List<Text> {
  var names = List<Text>()
  for _, area in person.send(Server.overview.areas()) {
    if not names.has(area.name) { names.push(area.name) }
  }

  names.sorted()
}

test "an area is one area, however it's spelled" {
  play(() => {
    team = sample_team()
    team.fill(add_lane(team.om, "Long Lane", "AUNDH"), [-5], [(-6, 10), (-1, 20)])
    expect areas_of(team.om) == ["Aundh", "Kothrud"]
    expect team.om.send(Server.overview.of("Aundh", :all)).visits.size == 2

    _ = add_lane(team.om, "Lane 4", "Karve Nagar")
    _ = add_lane(team.om, "Lane 5", "Karve\u{a0}Nagar")
    expect areas_of(team.om) == ["Aundh", "Karve Nagar", "Kothrud"]
  })
}

test "every screen offers each area once, and it finds all of that area's lanes" {
  set_time_limit(5m)
  play(() => {
    team = empty_team()
    spellings: List<PlaceName> = [
      "Karve Nagar",
      "KARVE NAGAR",
      "karvenagar",
      "Karve\u{200b}Nagar",
      "karve\u{200e} nagar",
    ]

    // Whichever is added first gives the area its name.
    first = each(0..spellings.size)
    for i, area in spellings[first..] + spellings[..first] {
      _ = add_slipped(team, PlaceName.of("Lane {9 - i}") else never, area, lost: 30, [-10])
    }

    _ = add_slipped(team, "Lane 1", "Kothrud", lost: 30, [-10])
    areas = areas_of(team.om)
    expect areas.size == 2 and areas.has(spellings[first])
    screen = Screen.all[each(0..Screen.all.size)]
    tab = team.om.open_tab("/{screen.name}")
    screen.choose(tab, spellings[first])
    screen.expect_filter(tab, [spellings[first], "Kothrud"], chosen: spellings[first])
    expect lanes_in(tab) == ["Lane 5", "Lane 6", "Lane 7", "Lane 8", "Lane 9"]
  })
}

test "two spellings of an area are one entry in its filter, which finds both" {
  play(() => {
    om = outreach_worker("om")
    for (name, area) in [("Lane 1", "Aundh"), ("Lane 2", "AUNDH"), ("Lane 3", "Kothrud")] {
      add_visit(
        om,
        add_lane(om, PlaceName.of(name) else never, PlaceName.of(area) else never),
        day: -1,
      )
    }

    tab = om.open_tab(each("/lanes", "/visits"))
    tab.click("Filter by Area")
    expect not tab.is_visible(role(:checkbox, "AUNDH"))
    tab.click(role(:checkbox, "Aundh"))
    expect tab.texts(css("tbody a")).sorted() == ["Lane 1", "Lane 2"]
    expect table_rows(tab).any(row => row.contains("Lane 2 | AUNDH"))
  })
}

test "on Plan and Slipped, an area's one entry shows all of its lanes" {
  play(() => {
    team = team_without_open_lanes()
    _ = add_slipped(team, "Lane 1", "Kothrud", lost: 30, fortnight())
    _ = add_slipped(team, "Lane 10", "Aundh", lost: 30, fortnight())
    _ = add_slipped(team, "Lane 2", "AUNDH", lost: 30, fortnight())
    tab = team.asha.open_tab("/")
    for screen in ["/plan", "/slipped"] {
      tab.visit(screen)
      expect tab.texts(css("{select} option")) == ["All areas", "Aundh", "Kothrud"]
      tab.type(css(select), "Aundh")
      expect tab.texts(css("main a")).sorted() == ["Lane 10", "Lane 2"]
    }

    tab.visit("/slipped?area=Baner")
    expect tab.is_visible("No lane in Baner has slipped back.")
  })
}

// ## The order of the areas

// Adds Lane 1, Lane 2 and so on in these areas, and returns their ids.
fn lanes_added_in(om: TestClient, areas: [PlaceName]) -> List<Text> {
  List.filled_by(areas.size, i => add_lane(om, PlaceName.of("Lane {i + 1}") else never, areas[i]))
}

test "Plan and Slipped go by a ward's number, and the curve letter by letter" {
  play(() => {
    om = outreach_worker("om")
    _ = lanes_added_in(om, ["Ward 2", "Ward 10", "baner", "Aundh"])
    for (address, areas) in [
      ("/plan", "Aundh, baner, Ward 2, Ward 10"),
      ("/slipped", "Aundh, baner, Ward 2, Ward 10"),
      ("/curve", "Aundh, baner, Ward 10, Ward 2"),
      ("/plan?area=Kothrud", "Aundh, baner, Kothrud, Ward 2, Ward 10"),
      ("/slipped?area=Kothrud", "Aundh, baner, Kothrud, Ward 2, Ward 10"),
      ("/curve?area=Kothrud", "Aundh, baner, Ward 10, Ward 2, Kothrud"),
    ] {
      expect om.open_tab(address).texts(css("{select} option")).join(", ") == "All areas, {areas}"
    }
  })
}

test "the lane form suggests each area once, unless it's been typed in full" {
  play(() => {
    om = outreach_worker("om")
    _ = lanes_added_in(om, ["Karve Nagar", "KARVENAGAR", "Kothrud", "Aundh"])
    tab = om.open_tab("/lanes")
    tab.click("Add a lane")
    for (typed, suggested) in [
      ("k", "Karve Nagar, Kothrud"),
      ("nagar", "Karve Nagar"),
      ("Karve Nagar", ""),
      ("d", "Aundh, Kothrud"),
    ] {
      tab.type("Area or ward", typed)
      expect tab.texts(css("dialog [role=option]")).join(", ") == suggested
    }
  })
}

// ## As a spelling changes

// A saved link keeps an area's old name after it's been respelled or renamed.
test "the curve always says which area it's of, whatever its link has" {
  play(() => {
    (area, name) = each(("Aundh", "Aundh"), ("aundh", "Aundh"), ("Old Aundh", "Old Aundh"))
    tab = sample_team().om.open_tab("/curve?area={area.replace(" ", "%20")}")
    expect tab.value("Area") == name
    tab.type("Area", "All areas")
    expect tab.texts(css("h1"))[0] == "A talk lasts about 2 weeks"
  })
}

test "correcting an area's capitals keeps its lanes, on an open screen and from its address" {
  set_time_limit(5m)
  play(() => {
    team = team_without_open_lanes()
    first = add_slipped(team, "Lane 1", "AUNDH", lost: 30, [-10])
    add_plan(team.om, add_slipped(team, "Lane 2", "Aundh", lost: 30, [-10]), day: 0)
    _ = add_slipped(team, "Lane 3", "Kothrud", lost: 30, [-10])
    screen = Screen.all[each(0..Screen.all.size)]
    tab = team.om.open_tab("/{screen.name}")
    screen.choose(tab, "AUNDH")
    link = tab.address()
    set_area(first, "Aundh")
    for shown in [tab, team.om.open_tab(link)] {
      expect lanes_in(shown) == ["Lane 1", "Lane 2"]
      screen.expect_filter(shown, ["Aundh", "Kothrud"], chosen: "Aundh")
      if screen is :plan {
        expect lanes_in(shown, "#planned") == ["Lane 2"]
        expect lanes_in(shown, "#needs-tallies") == ["Lane 1"]
      }
    }
  })
}

test "an area that has no lanes left has empty lists" {
  set_time_limit(5m)
  play(() => {
    team = team_without_open_lanes()
    only = add_slipped(team, "Lane 1", "Aundh", lost: 30, [-10])
    screen = Screen.all[each(0..Screen.all.size)]
    tab = team.om.open_tab("/{screen.name}")
    screen.choose(tab, "Aundh")
    set_area(only, "Kothrud")
    expect lanes_in(tab).is_empty()
    screen.expect_filter(tab, ["Aundh", "Kothrud"], chosen: "Aundh")
  })
}

// Lanes are respelled, and moved out of the area and back, except that Lane 3 always stays.
test "a filter has its area's lanes, under the oldest one's spelling" (screen: Screen, seed: u64) {
  set_time_limit(5m)
  play(() => {
    team = team_without_open_lanes()
    var rng = random.new(seed), ids = List<Text>(), spellings = List<PlaceName?>()
    names: List<PlaceName> = ["Lane 1", "Lane 2", "Lane 3"]
    for name in names {
      area = respelled("Ward 3, Karve Nagar", edit rng)
      ids.push(add_slipped(team, name, area, lost: 30, [-10]))
      spellings.push(area)
    }

    _ = add_slipped(team, "Lane 4", "Kothrud", lost: 30, [-10])
    tab = team.om.open_tab("/{screen.name}")
    screen.choose(tab, name_of(spellings))
    link = tab.address()
    for step in 0..4 {
      i = rng.below(3)
      spellings[i] = if i < 2 and rng.below(3) == 0 {
        none
      } else {
        respelled("Ward 3, Karve Nagar", edit rng)
      }

      set_area(ids[i], spellings[i] else "Kothrud")
      if step == 3 { tab.visit(link) }
      in_area = [0, 1, 2].filter(at => spellings[at] is not none)
      expect lanes_in(tab) == in_area.map(at => Text(names[at]))
      screen.expect_filter(tab, [name_of(spellings), "Kothrud"], chosen: name_of(spellings))
    }

    if screen is :lanes | :visits {
      tab.click("Filter by Area (1)")
      tab.click(role(:checkbox, name_of(spellings)))
    } else {
      screen.choose(tab, "All areas")
    }

    expect lanes_in(tab).has("Lane 4")
  })
}

// The oldest lane's, as it's saved. A lane that has left the area has none.
fn name_of(spellings: [PlaceName?]) -> Text {
  unicode.words(spellings.filter_map(it => copy it)[0]).join(" ")
}

// ## With a table's other controls

test "a filtered table still pages, sorts and resets" {
  set_time_limit(5m)
  play(() => {
    team = team_without_open_lanes()
    for i in 10..22 {
      area: PlaceName = if i == 21 { "Baner" } else { "Aundh" }
      team.fill(add_lane(team.om, PlaceName.of("Lane {i}") else never, area), [-i], [])
    }

    tab = team.om.open_tab("/{each(Screen.lanes, :visits).name}?filter=area:AUNDH")
    tab.type("Rows per page", "10")
    tab.click("Next page")
    expect tab.texts(css("tbody a")) == ["Lane 20"]
    for _ in 0..2 { tab.click(css("th button", showing: "Lane")) }
    expect tab.texts(css("tbody a"))[0] == "Lane 20" and tab.count(css("tbody a")) == 10
    tab.click("Reset")
    expect tab.texts(css("tbody a")).has("Lane 21") and not tab.address().contains("filter")
  })
}

test "two areas can be chosen along with a status and a search, or by a saved link" {
  play(() => {
    om = outreach_worker("om")
    add_visit(om, lanes_added_in(om, ["Aundh", "AUNDH", "Baner", "Kothrud"])[1], day: -1)
    tab = om.open_tab("/lanes")
    tab.click("Filter by Area")
    for area in ["Aundh", "Baner"] { tab.click(role(:checkbox, area)) }
    tab.press("escape")
    expect lanes_in(tab) == ["Lane 1", "Lane 2", "Lane 3"]
    tab.click("Filter by Status")
    tab.click(role(:checkbox, "Not visited"))
    tab.press("escape")
    expect lanes_in(tab) == ["Lane 1", "Lane 3"]
    tab.type(css("[type=search]"), "lane3")
    wait(2s)
    expect lanes_in(tab) == ["Lane 3"]

    link = "/lanes?filter=area%3AAundh%2Carea%3ABaner%2Crow.standing%3Aunvisited"
    expect lanes_in(om.open_tab(link)) == ["Lane 1", "Lane 3"]
  })
}
