// A collector's screen.
import test_tabs { BrowserTab, css, open_blank_tab }
import server/scenarios { TestClient, becomes_true, wait }
import ./helpers {
  add_lane, add_tally, collector, correct_tally, entry, new_day, outreach_worker, sign_in_by_form,
  signed_in, tallies_of, wait_until,
}
import ./main { play }
import ./state { PlaceName }

with scenarios, test_tabs

// Returns Asha, who tallied 20 of 50 homes in Temple Lane yesterday, and that lane's id.
fn asha_and_her_lane() -> (TestClient, Text) {
  (asha, temple) = (collector("asha"), add_lane(signed_in("admin"), "Temple Lane"))
  add_tally(asha, temple, day: -1, separated: 20, served: 50)
  (asha, temple)
}

fn results(tab: BrowserTab) -> List<Text> { tab.texts(css(".stop .result")) }

test "a first tally puts its lane on the round" {
  play(() => {
    _ = add_lane(signed_in("admin"), "Temple Lane")
    tab = collector("asha").open_tab("/tallies")
    expect tab.is_visible("You have no tallies yet.")
    tab.click("Add a tally")
    tab.type("Lane", "temp")
    tab.click("Temple Lane, Kothrud")
    tab.type("Homes served", "48")
    tab.type("Homes separating", "32")
    tab.click("Save")
    expect results(tab) == ["32 of 48 homes (67%)"] and tab.is_visible("Lanes done: 1 of 1")
  })
}

test "a round goes by area and then name, however they're spelled, with 2 before 10" {
  play(() => {
    (asha, admin) = (collector("asha"), signed_in("admin"))
    places: List<(PlaceName, PlaceName)> = [
      ("Lane 2", "AUNDH"),
      ("Lane 2 3rd Cross", "aundh"),
      ("lane3", "Aun dh"),
      ("Lane\u{200b} 4", "Aundh"),
      ("Lane 10", "Aundh"),
      ("Lane 1", "Kothrud"),
      ("गल्ली २", "Ward9"),
      ("गल्ली १०", "Ward 9"),
      ("Lane 1", "Ward 10"),
    ]

    for (name, area) in each(copy places, places.reversed()) {
      add_tally(asha, add_lane(admin, name, area), day: -1, separated: 1)
    }

    tab = asha.open_tab("/tallies")
    expect tab.texts(css(".stop strong")) == places.map(place => Text(place.0))
    expect tab.texts(css(".stop small")) == places.map(place => Text(place.1))
  })
}

test "a lane is still offered after the space that a phone's keyboard adds to its name" {
  play(() => {
    tab = asha_and_her_lane().0.open_tab("/tallies")
    tab.click("Add a tally")
    tab.type("Lane", "Temple Lane ")
    expect tab.texts(css("dialog [role=option]")) == ["Temple Lane, Kothrud"]
  })
}

test "the picker and the search both find just the lane whose name and area are typed" {
  play(() => {
    (asha, admin) = (collector("asha"), signed_in("admin"))
    add_tally(asha, add_lane(admin, "Lane 4", "Karve Nagar"), day: -1, separated: 1)
    add_tally(asha, add_lane(admin, "Lane 4", "Aundh"), day: -1, separated: 1)
    add_tally(asha, add_lane(admin, "Lane 5", "Karve Nagar"), day: -1, separated: 1)
    var texts = List<Text>()
    for (first, second) in [("Lane 4", "Karve Nagar"), ("karve nagar", "LANE 4"), ("4", "kar")] {
      for gap in [" ", "  ", ", ", ","] {
        for end in ["", " "] { texts.push("{first}{gap}{second}{end}") }
      }
    }

    tab = asha.open_tab("/tallies")
    if each(true, false) {
      for typed in texts {
        tab.type("Search by lane", typed)
        wait(2s)
        expect tab.texts(css("tbody td:nth-child(2)")) == ["Lane 4, Karve Nagar"]
      }
    } else {
      tab.click("Add a tally")
      for typed in texts {
        tab.type("Lane", typed)
        expect tab.texts(css("dialog [role=option]")) == ["Lane 4, Karve Nagar"]
      }
    }
  })
}

test "the round has just the collector's own recent lanes, and needs one number for each" {
  play(() => {
    ((asha, temple), admin) = (asha_and_her_lane(), signed_in("admin"))
    add_tally(asha, temple, day: -2, separated: 20, served: 70)
    add_tally(asha, add_lane(admin, "Banyan Lane"), day: -28, separated: 1)
    add_tally(asha, add_lane(admin, "Old Lane"), day: -29, separated: 1)
    add_tally(collector("bo"), temple, day: 0, separated: 1)
    tab = asha.open_tab("/tallies")
    expect tab.texts(css(".stop strong")) == ["Banyan Lane", "Temple Lane"]
    expect tab.is_visible("Lanes done: 0 of 2")

    tab.click(css(".stop strong", text: "Temple Lane"))
    tab.type("Homes separating", "25")
    tab.click("Save")
    expect results(tab) == ["Not counted yet", "25 of 50 homes (50%)"]
    expect tab.is_visible("Lanes done: 1 of 2")
  })
}

test "the round starts afresh at midnight in Pune, wherever the phone is" {
  play(() => {
    (asha, temple) = asha_and_her_lane()
    add_tally(asha, temple, day: 0, separated: 30)
    wait_until(day: 0, at: "23:59")
    tab = open_blank_tab()
    tab.set_time_zone("America/New_York")
    tab.visit("/tallies")
    sign_in_by_form(tab, "asha", "a-password")
    expect results(tab) == ["30 of 100 homes (30%)"]
    expect becomes_true(2m, () => results(tab) == ["Not counted yet"])
    tab.click(css(".stop"))
    expect tab.value("Day") == "2027-03-02"
  })
}

test "a tally that couldn't be sent until after midnight is saved for the day it was typed" {
  play(() => {
    (asha, temple) = asha_and_her_lane()
    wait_until(day: 0, at: "23:58")
    tab = asha.open_tab("/tallies")
    tab.click(css(".stop"))
    tab.type("Homes separating", "25")
    tab.set_network(:offline)
    tab.click("Save")
    wait(3m)
    expect not tab.screen().contains("A new day")
    tab.set_network(:ok)
    wait(1m)
    expect tab.is_visible(new_day)
    tab.click("Save")
    expect tallies_of(asha)[0] == entry(temple, day: 0, separated: 25, served: 50)
  })
}

test "a round that was a day behind warns before today's count replaces yesterday's" {
  set_time_limit(5m)
  play(() => {
    (asha, temple) = (collector("asha"), add_lane(signed_in("admin"), "Temple Lane"))
    add_tally(asha, temple, day: 0, separated: 40)
    wait_until(day: 0, at: "23:30")
    tab = asha.open_tab("/tallies")
    tab.set_network(:offline)
    wait_until(day: 1, at: "06:30")
    tab.click(css(".stop"))
    tab.type("Homes separating", "75")
    tab.set_network(:ok)
    expect becomes_true(2m, () => tab.is_visible(new_day))
    expect tab.value("Day") == "2027-03-01" and tab.value("Homes separating") == "75"

    tab.click("Cancel")
    tab.click(css(".stop"))
    expect tab.is_visible("New tally") and not tab.is_visible(new_day)
    tab.type("Homes separating", "75")
    tab.click("Save")
    expect tallies_of(asha) == [entry(temple, day: 1, separated: 75), entry(temple, 0, 40)]
  })
}

test "a correction warns in Marathi at midnight, but not if it's opened afterward" {
  play(() => {
    (asha, temple) = (collector("asha"), add_lane(signed_in("admin"), "Temple Lane"))
    add_tally(asha, temple, day: 0, separated: 40)
    wait_until(day: 0, at: "23:58")
    tab = asha.open_tab("/tallies")
    tab.click("Marathi")
    tab.click(css(".stop"))
    warning = css("dialog .alert")
    expect tab.is_visible("नोंद दुरुस्त करा") and tab.count(warning) == 0
    wait(3m)
    expect tab.texts(warning) == ["नवा दिवस सुरू झाला आहे. जतन करण्यापूर्वी तारीख तपासा."]

    tab.press("escape")
    wait(4m)
    tab.click(css("tbody button"))
    tab.type("वेगळा देणारी घरे", "45")
    expect tab.count(warning) == 0
    tab.click("जतन करा")
    expect tallies_of(asha) == [entry(temple, day: 0, separated: 45)]
  })
}

test "a mistake is explained, and what was typed stays" {
  play(() => {
    tab = asha_and_her_lane().0.open_tab("/tallies")
    tab.click(css(".stop"))
    tab.type("Homes separating", "51")
    tab.click("Save")
    expect tab.is_visible("That's more homes than you served.")
    expect tab.value("Homes separating") == "51"
    tab.type("Homes served", "1")
    tab.click("Save")
    expect tab.is_visible("Enter from 5 to 2,000 homes. Fewer could point to a household.")
  })
}

test "a tally is added once, whatever the network does" {
  play(() => {
    asha = asha_and_her_lane().0
    tab = asha.open_tab("/tallies")
    tab.click(css(".stop"))
    tab.type("Homes separating", "25")
    tab.set_network(each(:lost_request(1), :lost_reply(1), :repeat(5s)))
    tab.click("Save")
    wait(45s)
    expect tallies_of(asha).size == 2 and results(tab) == ["25 of 50 homes (50%)"]
    expect not tab.is_visible("Save")
  })
}

test "a collector corrects a tally and then deletes it" {
  play(() => {
    tab = asha_and_her_lane().0.open_tab("/tallies")
    tab.click("Correct Temple Lane, Feb 28, 2027")
    tab.type("Homes separating", "35")
    tab.type("Day", "2027-02-27")
    tab.click("Save")
    expect tab.texts(css("tbody td"))[..3]
      == ["Feb 27, 2027", "Temple Lane, Kothrud", "35 of 50 homes (70%)"]
    tab.click("Correct Temple Lane, Feb 27, 2027")
    tab.click("Delete")
    tab.click("Delete it")
    expect tab.is_visible("You have no tallies yet.")
  })
}

test "a correction doesn't overwrite one from another phone until the collector says so" {
  play(() => {
    (asha, temple) = asha_and_her_lane()
    tab = asha.open_tab("/tallies")
    tab.click("Correct Temple Lane, Feb 28, 2027")
    tab.type("Homes separating", "35")
    correct_tally(asha, entry(temple, -1, 20, served: 50), entry(temple, -1, 22, served: 50))
    tab.click("Save")
    expect tallies_of(asha)[0].separated == 22
    tab.click("Keep mine")
    tab.click("Save")
    expect tallies_of(asha)[0].separated == 35
  })
}

test "earlier tallies come a page at a time, newest first, and can be searched" {
  play(() => {
    (asha, well) = (asha_and_her_lane().0, add_lane(signed_in("admin"), "Well Lane"))
    for day in reverse -12..=-2 { add_tally(asha, well, day, separated: -day) }
    tab = asha.open_tab("/tallies?page=2")
    expect tab.texts(css("tbody td:first-child")) == ["Feb 18, 2027", "Feb 17, 2027"]
    tab.type("Search by lane", "temple")
    expect becomes_true(2s, () => tab.texts(css("tbody td:first-child")) == ["Feb 28, 2027"])
  })
}

test "an outreach worker isn't offered a tally" {
  play(() => {
    tab = outreach_worker("om").open_tab("/tallies")
    expect tab.is_visible("Only collectors and coordinators keep tallies.")
    expect not tab.is_visible("Add a tally") and not tab.is_visible("Tallies")
  })
}

test "a collector can tally in Marathi, with its own digits" {
  play(() => {
    asha = asha_and_her_lane().0
    tab = asha.open_tab("/tallies")
    tab.click("Marathi")
    expect tab.is_visible("आजची फेरी")
    tab.click(css(".stop"))
    tab.type("वेगळा देणारी घरे", "५१")
    tab.click("जतन करा")
    expect tab.is_visible("हा आकडा कचरा घेतलेल्या घरांपेक्षा जास्त आहे.")
    tab.type("वेगळा देणारी घरे", "२५")
    tab.click("जतन करा")
    expect tallies_of(asha)[0].separated == 25
    tab.click("English")
    expect results(tab) == ["25 of 50 homes (50%)"]
  })
}
