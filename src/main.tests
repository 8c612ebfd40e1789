// What has to hold of every screen.
import test_tabs { css, role }
import server/scenarios { wait }
import ./helpers { add_lane, add_plan, add_tally, new_day, play, signed_in }
import ./overview
import ./sample_team { empty_team, sample_team }
import ./state { PlaceName }

test "each person starts at their own screen, and is offered just the ones for their role"
    with scenarios, test_tabs {
  play(() => {
    team = sample_team()
    tabs = [team.asha.open_tab("/"), team.om.open_tab("/"), signed_in("admin").open_tab("/")]
    expect tabs.map(tab => tab.address()) == ["/tallies", "/slipped", "/curve"]
    expect tabs.map(tab => tab.texts(css(".shell > header nav a")).join(" ")) == [
      "Tallies Curve Slipped Plan Lanes",
      "Curve Slipped Plan Lanes Visits",
      "Tallies Curve Slipped Plan Lanes Visits People",
    ]
  })
}

// Each is a screen, and the buttons that open a form there. Add any other form that has a day.
fn forms_with_a_day(unplanned: Str, planned: Str) -> List<(Text, List<Text>)> {
  moving: List<Text> = ["Change the plan for Temple Lane, Kothrud", "Move to another day"]
  [
    ("/tallies", ["Add a tally"]),
    ("/tallies", [css(".stop:not(.done)")]),
    ("/tallies", [css(".stop.done")]),
    ("/tallies", ["Correct Temple Lane, Feb 28, 2027"]),
    ("/visits", ["Record a visit"]),
    ("/slipped", ["Record a visit to Temple Lane"]),
    ("/slipped", ["Plan a visit to Station Road, Aundh"]),
    ("/slipped", copy moving),
    ("/plan", ["Plan a visit to Station Road, Aundh"]),
    ("/plan", copy moving),
    ("/lanes/{unplanned}", ["Record a visit"]),
    ("/lanes/{unplanned}", ["Plan a visit to Well Lane, Kothrud"]),
    ("/lanes/{planned}", moving),
  ]
}

test "every form keeps its day past midnight, and says that a new one has begun"
    with scenarios, test_tabs {
  set_time_limit(5m)
  play(() => {
    (team, admin) = (sample_team(), signed_in("admin"))
    add_tally(admin, team.well, day: 0, separated: 10)
    add_tally(admin, team.temple, day: -1, separated: 10)
    add_plan(admin, team.temple, day: 0)
    forms = forms_with_a_day(team.well, team.temple)
    (screen, buttons) = forms[each(0..forms.size)]
    wait(9h + 28m)
    tab = admin.open_tab(screen)

    // Without a signal, it's opened after midnight on a screen that's still a day behind.
    if each(false, true) {
      tab.set_network(:offline)
      wait(3m)
    }

    for button in buttons { tab.click(button) }
    field = css("[type=date]")
    day = tab.value(field)
    expect day == if buttons[0].starts_with("Correct") { "2027-02-28" } else { "2027-03-01" }
    expect not tab.is_visible(new_day)
    tab.set_network(:ok)
    wait(3m)
    expect tab.is_visible(new_day) and tab.value(field) == day
    last_day = if tab.attribute(field, "min") is none { "2027-03-02" } else { "2027-03-30" }
    expect tab.attribute(field, "max") == last_day
  })
}

test "a plan's form keeps its day past midnight too, and says so" with scenarios, test_tabs {
  play(() => {
    team = empty_team()
    wait(9h + 28m)
    tab = team.om.open_tab("/lanes/{team.well}")
    tab.click("Plan a visit to Well Lane, Kothrud")
    wait(3m)
    field = css("[type=date]")
    expect tab.attribute(field, "min") == "2027-03-02"
      and tab.attribute(field, "max") == "2027-03-30"
    expect tab.value(field) == "2027-03-01"
    expect tab.is_visible(new_day)
  })
}

// Add any other screen that can be narrowed by area.
test "every screen offers each area once, and it finds all of that area's lanes"
    with scenarios, test_tabs {
  play(() => {
    team = empty_team()
    spellings: List<PlaceName> = [
      "Karve Nagar",
      "KARVE NAGAR",
      "karvenagar",
      "Karve\u{200b}Nagar",
      "karve\u{200e} nagar",
    ]

    // Whichever is added first gives the area its name.
    first = each(0..spellings.size)
    for i, area in spellings[first..] + spellings[..first] {
      name = PlaceName.of("Lane {9 - i}") else never
      team.fill(add_lane(team.om, name, area), [-9], [(-10, 40), (-5, 60)])
    }

    team.fill(team.temple, [-9], [(-10, 40), (-5, 60)])
    areas = team.om.send(Server.overview.areas())
    expect areas.size == 2 and areas.has(spellings[first])
    screen = each("/curve", "/lanes", "/visits")
    tab = team.om.open_tab(screen)
    if screen == "/curve" {
      expect tab.count(css("[aria-label=Area] option")) == 1 + areas.size
      tab.type("Area", spellings[first])
    } else {
      tab.click("Filter by Area")
      expect tab.count(role(:checkbox)) == areas.size
      tab.click(role(:checkbox, spellings[first]))
    }

    expect tab.texts(css("tbody a")).map(link => Text(link.first_bytes(6))).sorted()
      == ["Lane 5", "Lane 6", "Lane 7", "Lane 8", "Lane 9"]
  })
}

test "every screen fits a small phone, and the top bar fits any window" with scenarios, test_tabs {
  set_time_limit(5m)
  play(() => {
    team = sample_team()
    add_plan(team.om, team.well, day: 20)
    tab = signed_in("admin").open_tab("/")
    tab.resize(360, 740)
    for screen in ["tallies", "curve", "slipped", "plan", "lanes", "visits", "people", "account"] {
      tab.visit("/{screen}")
      expect not tab.overflows_horizontally(css("html"))
    }

    tab.visit("/lanes/{team.well}")
    for width in [360, 660, 750, 770, 900, 980, 1060, 1160, 1250, 1350] {
      tab.resize(width, 740)
      expect not tab.overflows_horizontally(css("html"))
      expect not tab.overflows_horizontally(css("div:has(> table)"))
    }
  })
}

test "clicking and typing at random never breaks a screen" with scenarios, test_tabs {
  set_time_limit(5m)
  play(() => {
    team = sample_team()
    (each(team.asha, team.om, signed_in("admin"))).open_tab("/").run_random_steps(80)
  })
}
