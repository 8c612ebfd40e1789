// These call the server directly, as anyone could.
import json
import tasks
import server/scenarios { checkpoint, count_writes_containing, kill, start, wait }
import ./helpers {
  add_lane, add_tally, collector, correct_tally, entry, outreach_worker, signed_in, tallies_of,
  wait_until,
}
import ./main { play }

with scenarios

test "a collector adds, corrects, moves and deletes a tally" {
  play(() => {
    (admin, asha) = (signed_in("admin"), collector("asha"))
    (temple, well) = (add_lane(admin, "Temple Lane"), add_lane(admin, "Well Lane"))
    add_tally(asha, temple, day: 0, separated: 40)
    correct_tally(asha, entry(temple, 0, 40), entry(temple, 0, 45))
    expect tallies_of(asha) == [entry(temple, 0, 45)]
    correct_tally(asha, entry(temple, 0, 45), entry(well, -3, 45))
    expect tallies_of(asha) == [entry(well, -3, 45)]
    asha.send(Server.tallies.delete(Seen.of(entry(well, -3, 45))))
    expect tallies_of(asha).is_empty()
  })
}

test "nobody else can correct or delete a tally, not even a coordinator" {
  play(() => {
    (admin, asha) = (signed_in("admin"), collector("asha"))
    hers = entry(add_lane(admin, "Temple Lane"), 0, 40)
    asha.send(Server.tallies.add(hers))
    for other in [collector("bo"), admin] {
      expect correct_tally(other, hers, Entry { ..hers, separated: 99 }) fails e
        and e.message == no_such_tally
      expect other.send(Server.tallies.delete(Seen.of(hers))) fails e and e.kind is :not_found
      expect tallies_of(other).is_empty()
    }

    expect tallies_of(asha) == [hers]
  })
}

test "a tally that can't be right is refused in words, whether it's new or a correction" {
  play(() => {
    (temple, asha) = (add_lane(signed_in("admin"), "Temple Lane"), collector("asha"))
    for day in [-1, -2] { add_tally(asha, temple, day, 40) }
    mistakes: List<(Entry, Text)> = [
      (entry(temple, 0, 101), "That's more homes than you served."),
      (entry(temple, 1, 40), "That day hasn't come yet."),
      (entry(temple, -400, 40), "That's over a year ago."),
      (entry("nowhere", 0, 40), "Choose a lane."),
      (entry(temple, -2, 50), "You already have a tally for that lane and day."),
    ]

    for (mistake, reason) in mistakes {
      expect asha.send(Server.tallies.add(mistake)) fails e and e.message.starts_with(reason)
      expect correct_tally(asha, entry(temple, -1, 40), mistake) fails e
        and e.message.starts_with(reason)
    }

    expect Set.of(tallies_of(asha)) == Set.of([entry(temple, -1, 40), entry(temple, -2, 40)])
  })
}

test "a tally of a few homes is refused, even from a caller who skips the page" {
  play(() => {
    (temple, asha) = (add_lane(signed_in("admin"), "Temple Lane"), collector("asha"))
    served = each(1, 4, 5)
    counts = `"day":"2027-03-01","separated":0,"served":`
    reply =
      asha.post("/_calls/tallies/add", "\{\"entry\":\{\"lane_id\":\"{temple}\",{counts}{served}}}")
    expect reply.contains("Fewer could point to a household.") == (served < 5)
    expect tallies_of(asha).size == if served < 5 { 0 } else { 1 }
  })
}

test "a household's name that's sent with a tally is refused, and isn't saved or logged" {
  play(() => {
    (admin, asha) = (signed_in("admin"), collector("asha"))
    (temple, since) = (add_lane(admin, "Temple Lane"), checkpoint())
    bodies = [
      json.fill(
        `{"entry":{"lane_id":?,"day":"2027-03-01","served":9,"separated":8,"note":"Joshi"}}`,
        temple,
      ),
      json.fill(
        `{"entry":{"lane_id":?,"day":"2027-02-28","served":9,"separated":8},"note":"Joshi"}`,
        temple,
      ),
      json.fill(`{"entry":{"lane_id":?,"day":"2027-02-27","served":9,"separated":8}}`, "Joshi"),
      json.fill(
        `{"entry":{"lane_id":?,"day":"2027-02-26","served":9,"separated":"Joshi"}}`,
        temple,
      ),
    ]

    expect bodies.map(body => asha.post("/_calls/tallies/add", body).text_at("field"))
      == ["entry.note", "note", "lane_id", "entry.separated"]
    expect tallies_of(asha).is_empty()
    wait(10s)
    expect count_writes_containing("Joshi") == 0 and since.places_reached("Joshi").is_empty()

    // The search does find a text that was saved.
    expect count_writes_containing("Temple Lane") > 0
  })
}

test "an outreach worker can't tally" {
  play(() => {
    om = outreach_worker("om")
    expect add_tally(om, add_lane(om, "Temple Lane"), day: 0, separated: 90) fails e
      and e.message == "Only collectors and coordinators keep tallies."
  })
}

test "a screen that's out of date can't overwrite or delete a correction" {
  play(() => {
    (temple, asha) = (add_lane(signed_in("admin"), "Temple Lane"), collector("asha"))
    first = entry(temple, 0, 40)
    asha.send(Server.tallies.add(first))
    correct_tally(asha, first, entry(temple, 0, 45))
    expect correct_tally(asha, first, entry(temple, 0, 50)) fails e
      and e.code == "changed_elsewhere"
    expect asha.send(Server.tallies.delete(Seen.of(first))) fails e
      and e.code == "changed_elsewhere"
    expect tallies_of(asha) == [entry(temple, 0, 45)]
  })
}

// With a parameter, this runs a few hundred times. A scene without one gets only a few orders.
test "when two collectors each send a tally twice at once, each keeps one" (age: u8) {
  play(() => {
    simulate(only: [], () => {
      temple = add_lane(signed_in("admin"), "Temple Lane")
      team = [collector("asha"), collector("bo")]
      replies = tasks.map_index(4, i => {
        team[i % 2].post_call(Server.tallies.add(entry(temple, -Int(age), 40 + i)))
      })

      expect replies.count(reply => reply.status() == 200) == 2
      expect team.all(person => tallies_of(person).size == 1)
    })
  })
}

test "a tally is saved once, even if the server crashes or its disk fails" {
  play(() => {
    (temple, asha) = (add_lane(signed_in("admin"), "Temple Lane"), collector("asha"))
    same_call = asha.with_header("idempotency-key", "first-tally")
    _ = simulate(() => same_call.post_call(Server.tallies.add(entry(temple, 0, 40))))
    add_tally(same_call, temple, day: 0, separated: 40)
    kill()
    start([])
    expect tallies_of(asha) == [entry(temple, 0, 40)]
  })
}

test "a tally's counts can be corrected after it's too old to add" {
  play(() => {
    (temple, asha) = (add_lane(signed_in("admin"), "Temple Lane"), collector("asha"))
    add_tally(asha, temple, day: -365, separated: 40)
    wait_until(day: 1, at: "00:30")
    expect add_tally(collector("bo"), temple, day: -365, separated: 40) fails e
      and e.message.contains("a year ago")
    correct_tally(asha, entry(temple, -365, 40), entry(temple, -365, 45))
  })
}
