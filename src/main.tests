// What has to hold of every screen.
import test_tabs { css }
import server/scenarios { wait }
import ./helpers { add_plan, add_tally, new_day, signed_in, wait_until }
import ./sample_team { sample_team }

// Starts the real server on a simulated network, disk and clock, and runs a scene. It has to be
// in this file for `stet eval src/main.stet` to find it.
pub fn play(scene: fn()) {
  settings: [Str] = [
    "ADMIN_EMAIL=admin@example.com",
    "ADMIN_PASSWORD=a-password",
    "SMTP={scenarios.mail_relay_address("smtp")}",
    "MAIL_FROM=app@example.com",
    "SITE_URL=https://app.example",
  ]

  scenarios.run(main, settings: settings, scene)
}

test "each person starts at their own screen, and is offered just the ones for their role"
    with scenarios, test_tabs {
  play(() => {
    team = sample_team()
    tabs = [team.asha.open_tab("/"), team.om.open_tab("/"), signed_in("admin").open_tab("/")]
    expect tabs.map(tab => tab.address()) == ["/tallies", "/slipped", "/curve"]
    expect tabs.map(tab => tab.texts(css(".shell > header nav a")).join(" ")) == [
      "Tallies Curve Slipped Plan Lanes",
      "Curve Slipped Plan Lanes Visits",
      "Tallies Curve Slipped Plan Lanes Visits People",
    ]
  })
}

// Each is who opens a form, on which screen, and by which buttons. Add any other that has a day.
fn forms_with_a_day(unplanned: Str, planned: Str) -> List<(Text, Text, List<Text>)> {
  moving: List<Text> = ["Change the plan for Temple Lane, Kothrud", "Move to another day"]
  [
    ("admin", "/tallies", ["Add a tally"]),
    ("admin", "/tallies", [css(".stop:not(.done)")]),
    ("admin", "/tallies", [css(".stop.done")]),
    ("admin", "/tallies", ["Correct Temple Lane, Feb 28, 2027"]),
    ("admin", "/visits", ["Record a visit"]),
    ("admin", "/slipped", ["Record a visit to Temple Lane"]),
    ("admin", "/slipped", ["Plan a visit to Station Road, Aundh"]),
    ("admin", "/slipped", copy moving),
    ("admin", "/plan", ["Plan a visit to Station Road, Aundh"]),
    ("admin", "/plan", copy moving),
    ("admin", "/lanes/{unplanned}", ["Record a visit"]),
    ("admin", "/lanes/{unplanned}", ["Plan a visit to Well Lane, Kothrud"]),
    ("admin", "/lanes/{planned}", moving),
    ("om", "/lanes/{unplanned}", ["Plan a visit to Well Lane, Kothrud"]),
  ]
}

test "every form keeps its day past midnight, and says that a new one has begun"
    with scenarios, test_tabs {
  set_time_limit(5m)
  play(() => {
    (team, admin) = (sample_team(), signed_in("admin"))
    add_tally(admin, team.well, day: 0, separated: 10)
    add_tally(admin, team.temple, day: -1, separated: 10)
    add_plan(admin, team.temple, day: 0)
    forms = forms_with_a_day(team.well, team.temple)
    (person, screen, buttons) = forms[each(0..forms.size)]
    wait_until(day: 0, at: "23:58")
    tab = signed_in(person).open_tab(screen)

    // Without a signal, it's opened after midnight on a screen that's still a day behind.
    if each(false, true) {
      tab.set_network(:offline)
      wait(3m)
    }

    for button in buttons { tab.click(button) }
    field = css("[type=date]")
    day = tab.value(field)
    expect day == if buttons[0].starts_with("Correct") { "2027-02-28" } else { "2027-03-01" }
    expect not tab.is_visible(new_day)
    tab.set_network(:ok)
    wait(3m)
    expect tab.is_visible(new_day) and tab.value(field) == day
    (earliest, latest) = (tab.attribute(field, "min"), tab.attribute(field, "max"))
    if tab.is_visible("Day of the visit") {
      expect earliest == "2027-03-02" and latest == "2027-03-30"
    } else {
      expect earliest is none and latest == "2027-03-02"
    }
  })
}

test "every screen fits a small phone, and the top bar fits any window" with scenarios, test_tabs {
  set_time_limit(5m)
  play(() => {
    team = sample_team()
    add_plan(team.om, team.well, day: 20)
    tab = signed_in("admin").open_tab("/")
    tab.resize(360, 740)
    for screen in ["tallies", "curve", "slipped", "plan", "lanes", "visits", "people", "account"] {
      tab.visit("/{screen}")
      expect not tab.overflows_horizontally(css("html"))
    }

    tab.visit("/lanes/{team.well}")
    for width in [360, 660, 750, 770, 900, 980, 1060, 1160, 1250, 1350] {
      tab.resize(width, 740)
      expect not tab.overflows_horizontally(css("html"))
      expect not tab.overflows_horizontally(css("div:has(> table)"))
    }
  })
}

test "clicking and typing at random never breaks a screen" with scenarios, test_tabs {
  set_time_limit(5m)
  play(() => {
    team = sample_team()
    (each(team.asha, team.om, signed_in("admin"))).open_tab("/").run_random_steps(80)
  })
}
