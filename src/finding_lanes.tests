// Finding a lane by typing, in the pickers and the three searches.
import random
import test_tabs { BrowserTab, css }
import unicode
import server/scenarios { wait }
import ./helpers { add_lane, close_lane, respelled, signed_in }
import ./main { play }
import ./sample_team { Team, empty_team }
import ./state { PlaceName }

with scenarios, test_tabs

// Add any other place where a lane is looked for.
type Place = tally_picker | visit_picker | own_tallies | lanes | visits

fn Place.is_picker(self) -> Bool { self is :tally_picker | :visit_picker }

// Each lane gets a visit of Om's on Feb 26, and a tally of Asha's on Feb 28. The tables search
// their days too, so "Lane 7," would find any lane on Feb 27.
fn team_with(lanes: [(Str, Str)]) -> Team {
  team = empty_team()
  for (name, area) in lanes {
    lane = add_lane(team.om, PlaceName.of(name) else never, PlaceName.of(area) else never)
    team.fill(lane, [-3], [(-1, 40)])
  }

  team
}

fn Place.open(self, team: Team) -> BrowserTab {
  tab = match self {
    :tally_picker | :own_tallies => team.asha.open_tab("/tallies")
    :visit_picker | :visits => team.om.open_tab("/visits")
    :lanes => team.om.open_tab("/lanes")
  }

  if @is_picker() { tab.click(css("main > header .primary")) }
  tab
}

// Returns the lanes that are then listed, such as "Lane 4, Kothrud".
fn Place.find(self, tab: BrowserTab, typed: Str) -> List<Text> {
  if @is_picker() {
    tab.type(css("dialog [role=combobox]"), typed)
    return tab.texts(css("dialog [role=option]"))
  }

  tab.type(css("[type=search]"), typed)
  wait(2s)
  if self is :own_tallies { return tab.texts(css("tbody td:nth-child(2)")) }
  areas = tab.texts(css("tbody td:has(a) + td"))
  names = tab.texts(css("tbody td a"))
  List.filled_by(names.size, i => "{names[i]}, {areas[i]}")
}

const karve_nagar: [(Str, Str)] = [
  ("Lane 14", "Karvenagar"),
  ("Lane 4", "Karve Nagar"),
  ("Lane 7", "Karve Nagar"),
]

test "a lane is found by its area as the filter spells it, and without its spaces" {
  play(() => {
    place = Place.all[each(0..Place.all.size)]
    tab = place.open(team_with(karve_nagar))
    for typed in ["Lane 7, Karvenagar", "Lane 7, Karve Nagar", "lane7 karvenagar", "Lane7"] {
      expect place.find(tab, typed) == ["Lane 7, Karve Nagar"]
    }

    if place.is_picker() {
      expect place.find(tab, "Lane 4, Karvenagar") == ["Lane 4, Karve Nagar", "Lane 14, Karvenagar"]
    }

    expect place.find(tab, "Lane 9, Karvenagar").is_empty()
    expect tab.is_visible("No such lane. Ask your coordinator to add it.") == place.is_picker()
  })
}

test "a picker offers the lane that was typed in full first, and the rest in their order" {
  play(() => {
    var lanes = List<(Str, Str)>()
    for name in ["Lane 1", "Lane 3", "Lane 5", "Lane 15"] {
      for area in ["Ward 3", "Ward 13", "Ward 35"] { lanes.push((name, area)) }
    }

    place = each(Place.tally_picker, :visit_picker)
    tab = place.open(team_with(lanes))
    in_order = place.find(tab, "Lane 5, War 3")
    expect in_order.size == 8 and in_order[2] == "Lane 5, Ward 3"
    expect place.find(tab, "Lane 5, Ward 3") == [copy in_order[2]] + in_order[..2] + in_order[3..]
  })
}

test "a word is found without the invisible joiner that it was saved with" {
  play(() => {
    place = Place.all[each(0..Place.all.size)]
    tab = place.open(team_with([("दुसर्\u{200d}या गल्ली", "Aundh")]))
    expect place.find(tab, "दुसर्या") == ["दुसर्\u{200d}या गल्ली, Aundh"]
  })
}

test "a closed lane is never offered, even if it's typed in full" {
  play(() => {
    (team, place) = (empty_team(), each(Place.tally_picker, :visit_picker))
    close_lane(signed_in("admin"), team.temple)
    expect place.find(place.open(team), "Temple Lane, Kothrud").is_empty()
  })
}

// Some have all of another's words, and some read the same without their comma and spaces.
const addresses: [(Str, Str)] = [
  ("Lane 14", "Karve Nagar"),
  ("Lane 4", "Karve Nagar"),
  ("Lane 1", "Ward 35"),
  ("Lane 5", "Ward 3"),
  ("Lane 1", "13"),
  ("Lane 11", "3"),
  ("St. Mary's, East", "Café Corner"),
  ("दुसर्या गल्ली २", "कर्वे नगर"),
]

// Saves all of `addresses`, and looks for those at `wanted`, each spelled at random both times.
fn expect_found_however_spelled(place: Place, wanted: [Int], seed: u64) {
  var rng = random.new(seed), saved = List<(Text, Text)>()
  for (name, area) in addresses {
    saved.push((respelled(name, edit rng), respelled(area, edit rng)))
  }

  tab = place.open(team_with(saved.map(lane => (lane.0[..], lane.1[..]))))
  for i in wanted {
    (name, area) = addresses[i]
    label = unicode.words("{saved[i].0}, {saved[i].1}").join(" ")
    (typed_name, typed_area) = (respelled(name, edit rng), respelled(area, edit rng))
    expect place.find(tab, typed_name).has(label)
    gap = ["", " ", ",", ", ", " , "][rng.below(5)]
    found = place.find(tab, "{typed_name}{gap}{typed_area}")
    expect found.has(label)

    // Without a comma, "Lane113" is the whole of two lanes.
    is_ambiguous = area.to_int() is not none and not gap.has(',')
    if place.is_picker() {
      expect found[..if is_ambiguous { 2 } else { 1 }].has(label)
    }
  }
}

test "every kind of name is found in every place, and offered first" {
  set_time_limit(5m)
  play(() => {
    all = List.filled_by(addresses.size, i => Int(i))
    expect_found_however_spelled(Place.all[each(0..Place.all.size)], all, seed: 0)
  })
}

test "a lane is found however it was saved and is typed" (place: Place, lane: u8, seed: u64) {
  set_time_limit(5m)
  play(() => expect_found_however_spelled(place, [Int(lane) % addresses.size], seed))
}

test "Visits is still searched by its other columns, and a day isn't taken for a lane" {
  play(() => {
    team = team_with([("Lane 7", "Aundh"), ("Lane 25", "Aundh")])
    team.fill(team.temple, [-4], [])
    tab = Place.visits.open(team)
    expect Place.visits.find(tab, "Feb 25, 2027") == ["Temple Lane, Kothrud"]
    expect Place.visits.find(tab, "lane7 om") == ["Lane 7, Aundh"]
    expect Place.visits.find(tab, "lane7 pia").is_empty()
  })
}
