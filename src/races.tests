// Several people act on one lane at once. Whatever they're told has to be what they would have been
// told if they had taken turns.
import calls { Edit, Seen }
import concurrency_check { Call, Timing }
import random { Rng }
import tasks
import server/scenarios { TestClient }
import ./days_aside { LaneDay }
import ./helpers {
  add_lane, add_tally, add_visit, collector, correct_tally, entry, on_day, set_aside, signed_in,
}
import ./lanes { Lane }
import ./main { play }
import ./reports
import ./tallies
import ./visits { Visit }

with scenarios

type Person = asha | bo | coordinator

const two_days = [0, -1]

// A tally of 100 homes, of which `separated` did. With two of each, calls often collide.
data Count { day: Int, separated: Int }

type Act =
  | add(Count)
  | correct(was: Count, now: Count)
  | delete(Count)
  | record_visit(day: Int)
  | delete_visit(day: Int)
  | set_closed(Bool)
  | set_aside(Count, is_aside: Bool)
  | look

data Step { person: Person, act: Act }

// `days` has the lane's total for each day, today's first, and whether it's set aside.
type Answer = done | refused | seen(days: List<(Int, Bool)>, visits: Int)

// One lane, as NOTES.md describes it.
data Model {
  tallies: Map<(Person, Int), Int> = Map(),
  visits: Set<Int> = Set(),
  days_aside: Set<Int> = Set(),
  is_closed: Bool = false,
}

fn Model.separated(self, day: Int) -> Int { Person.all.sum(who => @tallies.get((who, day)) else 0) }

fn Model.answer(edit self, step: Step) -> Answer {
  person = step.person
  match step.act {
    :add(count) => {
      if @is_closed or @tallies.has((person, count.day)) { return :refused }
      @tallies[(person, count.day)] = count.separated
    }
    :correct(was, now) => {
      saved = copy @tallies.get((person, was.day)) else return :refused
      if saved != was.separated { return :refused }
      if now.day != was.day and (@is_closed or @tallies.has((person, now.day))) { return :refused }
      _ = @tallies.swap_remove((person, was.day))
      @tallies[(person, now.day)] = now.separated
    }
    :delete(count) => {
      if @tallies.get((person, count.day)) != count.separated { return :refused }
      _ = @tallies.swap_remove((person, count.day))
    }
    :record_visit(day) => {
      if person != :coordinator or @is_closed or @visits.has(day) { return :refused }
      @visits.add(day)
    }
    :delete_visit(day) => {
      if person != :coordinator or not @visits.has(day) { return :refused }
      _ = @visits.swap_remove(day)
    }
    :set_closed(is_closed) => {
      if person != :coordinator or @is_closed == is_closed { return :refused }
      @is_closed = is_closed
    }
    :set_aside(seen, is_aside) => {
      if person != :coordinator or @days_aside.has(seen.day) == is_aside { return :refused }
      if @separated(seen.day) != seen.separated
          or Person.all.count(who => @tallies.has((who, seen.day))) != 1 {
        return :refused
      }

      if is_aside { @days_aside.add(seen.day) } else { _ = @days_aside.swap_remove(seen.day) }
    }
    :look => {
      days = two_days.map(day => (@separated(day), @days_aside.has(day)))
      return :seen(days, @visits.size)
    }
  }

  :done
}

fn send(client: TestClient, lane: Lane, act: Act) -> Answer {
  id = lane.id
  {
    match act {
      :add(count) => add_tally(client, id, count.day, count.separated)
      :correct(was, now) =>
        correct_tally(client, entry(id, was.day, was.separated), entry(id, now.day, now.separated))
      :delete(count) =>
        client.send(Server.tallies.delete(Seen.of(entry(id, count.day, count.separated))))
      :record_visit(day) => add_visit(client, id, day)
      :delete_visit(day) => client.send(Server.visits.delete(Seen.of(Visit {
        lane_id: id,
        day: on_day(day),
        worker: "Coordinator",
      })))
      :set_closed(is_closed) => client.send(
        Server.lanes.set_closed(Seen.of(Lane { ..lane, is_closed: not is_closed }), is_closed)
      )
      :set_aside(count, is_aside) => {
        seen = LaneDay {
          lane_id: id,
          day: on_day(count.day),
          served: 100,
          separated: count.separated,
          is_aside: not is_aside,
        }

        client.send(Server.days_aside.set(Seen.of(seen), is_aside))
      }
      :look => {
        report = client.send(Server.reports.of_lane(id))
        days = two_days.map(day => {
          kept = report.days.first_where(it => it.day == on_day(day))
          aside = report.days_aside.first_where(it => it.day == on_day(day))
          ((kept?.separated else 0) + (aside?.separated else 0), aside is not none)
        })

        return :seen(days, report.outcomes.size)
      }
    }
  } catch e {
    expect e.status is some(400..=409)
    return :refused
  }

  :done
}

fn any_day(edit rng: Rng) -> Int { two_days[rng.below(2)] }

fn any_count(edit rng: Rng) -> Count {
  Count { day: any_day(edit rng), separated: 10 + 30 * rng.below(2) }
}

fn any_act(edit rng: Rng, person: Person) -> Act {
  match rng.below(if person is :coordinator { 15 } else { 8 }) {
    0..=2 => :add(any_count(edit rng))
    3..=5 => :correct(any_count(edit rng), any_count(edit rng))
    6 => :delete(any_count(edit rng))
    7 => :look
    8 | 9 => :record_visit(any_day(edit rng))
    10 => :delete_visit(any_day(edit rng))
    11 => :set_closed(rng.below(2) == 0)
    else => :set_aside(any_count(edit rng), is_aside: rng.below(3) > 0)
  }
}

// Starting the server takes most of a run, so each run has many races, in a new lane each.
test "calls that overlap get the answers that taking turns would give" (seed: u64) {
  set_time_limit(5m)
  play(() => {
    clients = [collector("asha"), collector("bo"), signed_in("admin")]
    phones = [Person.asha, :asha, :bo, :coordinator, :coordinator]
    var rng = random.new(seed)
    for round in 0..10 {
      name = "Lane {round}"
      lane = Lane { id: add_lane(clients[2], name), name, area: "Kothrud", is_closed: false }
      plans = phones.map(person => List.filled_by(4, _ => Step {
        person,
        act: any_act(edit rng, person),
      }))

      var made = tasks.map(plans, plan => plan.map(step => {
        concurrency_check.call(
          step,
          Timing { gaps: [0s, 0s, 1ms] },
          it => send(clients[Int(it.person)], lane, it.act),
        )
      }))

      last_look = Step { person: :bo, act: :look }
      made.push([
        concurrency_check.call(last_look, Timing {}, it => send(clients[1], lane, it.act)),
      ])
      history = concurrency_check.merge(made)
      unexplained = concurrency_check.find_violation(Model {}, history, (model, call) => {
        call.result == model.answer(call.request)
      })

      expect unexplained is none
    }
  })
}
