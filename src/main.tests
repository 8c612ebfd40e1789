// Scenes run the real main on a simulated network, disk and clock.
import test_tabs { css }
import server/scenarios { wait }
import ./account { signed_in }
import ./sample_team { sample_team }
import ./tallies { add_tally }

// Starts the server and runs a scene.
pub fn play(scene: fn()) {
  settings: [Str] = [
    "ADMIN_EMAIL=admin@example.com",
    "ADMIN_PASSWORD=a-password",
    "SMTP={scenarios.mail_relay_address("smtp")}",
    "MAIL_FROM=app@example.com",
    "SITE_URL=https://app.example",
  ]

  scenarios.run(main, settings: settings, scene)
}

test "each person starts at their own screen, and is offered just the ones for their role"
    with scenarios, test_tabs {
  play(() => {
    team = sample_team()
    tabs = [team.asha.open_tab("/"), team.om.open_tab("/"), signed_in("admin").open_tab("/")]
    expect tabs.map(tab => tab.address()) == ["/tallies", "/slipped", "/curve"]
    expect tabs.map(tab => tab.texts(css(".shell > header nav a")).join(" ")) == [
      "Tallies Curve Slipped Lanes",
      "Curve Slipped Lanes Visits",
      "Tallies Curve Slipped Lanes Visits People",
    ]
  })
}

// Add any other form that has a day.
test "every form keeps the day that it was opened with, past midnight" with scenarios, test_tabs {
  play(() => {
    (team, admin) = (sample_team(), signed_in("admin"))
    add_tally(admin, team.well, ago: 0, separated: 10)
    add_tally(admin, team.temple, ago: 1, separated: 10)
    forms: List<(Text, Text)> = [
      ("/tallies", "main > header .primary"),
      ("/tallies", ".stop:not(.done)"),
      ("/tallies", ".stop.done"),
      ("/visits", "main > header .primary"),
      ("/slipped", "#slipped button"),
      ("/lanes/{team.well}", "main > header .primary"),
    ]

    (screen, button) = forms[each(0..forms.size)]
    wait(9h + 28m)
    tab = admin.open_tab(screen)
    tab.click(css(button))
    wait(3m)
    expect tab.attribute(css("[type=date]"), "max") == "2027-03-02"
    expect tab.value(css("[type=date]")) == "2027-03-01"
  })
}

test "every screen fits a small phone, and the top bar fits any window" with scenarios, test_tabs {
  set_time_limit(5m)
  play(() => {
    team = sample_team()
    tab = signed_in("admin").open_tab("/")
    tab.resize(360, 740)
    for screen in ["tallies", "curve", "slipped", "lanes", "visits", "people", "account"] {
      tab.visit("/{screen}")
      expect not tab.overflows_horizontally(css("html"))
    }

    tab.visit("/lanes/{team.well}")
    for width in [360, 660, 750, 770, 900, 1060, 1250] {
      tab.resize(width, 740)
      expect not tab.overflows_horizontally(css("html"))
    }
  })
}

test "clicking and typing at random never breaks a screen" with scenarios, test_tabs {
  set_time_limit(5m)
  play(() => {
    team = sample_team()
    (each(team.asha, team.om, signed_in("admin"))).open_tab("/").run_random_steps(80)
  })
}
