// What the tests share. sample_team.tests has the teams whose figures were worked out by hand, and
// main.tests has `play`, which runs a scene. No other test file exports anything.
//
// `Server.FILE.NAME(…)` makes the call that the page would. A client's `send` sends it and returns
// the result, or fails as it would on the page. `post_call` returns the whole reply.
import calls { Edit, Seen }
import random { Rng }
import test_tabs { BrowserTab, css }
import time { Date }
import unicode
import extra/data_table { Query }
import server/scenarios {
  Checkpoint, TestClient, anonymous, as_user, becomes_true, checkpoint, last_as_reply, wait,
}
import ./account
import ./agenda
import ./days_aside { LaneDay }
import ./lanes { LaneDetails }
import ./people
import ./plans { ListedPlan, Plan }
import ./reports
import ./reset
import ./roles { Role }
import ./rounds
import ./state { PlaceName }
import ./tallies { Entry }
import ./visits { ListedVisit }

// ## Days
// A `day` is a number. A scene starts on day 0, which is March 1, 2027, at 14:30 in Pune. Day -1 is
// the day before, and the numbers stay the same as the scene's clock moves on.

pub fn on_day(day: Int) -> Date {
  Date { year: 2027, month: 3, day: 1 }.plus_days(day) else panic("it's in range")
}

// Lets time pass until the clocks in Pune show `at` on that day.
pub fn wait_until(day: Int, at: Str = "14:30") {
  time_of_day = time.TimeOfDay.parse(at) else panic("it isn't a time")
  midnight_in_pune = on_day(day).start_of_day() - 330m
  left = midnight_in_pune + Duration.from_ms(time_of_day.ms_since_midnight()) - Clock.now()
  expect left > 0s
  wait(left)
}

// ## People

// The settings in `play` add an admin, who is `signed_in("admin")`.
pub fn signed_in(name: Str) -> TestClient {
  signing_in = Server.account.sign_in("{name}@example.com", "a-password")
  as_user(name).with_login(anonymous().post_call(signing_in))
}

pub fn sign_in_by_form(tab: BrowserTab, name: Str, password: Str) {
  tab.type("Email", "{name}@example.com")
  tab.type("Password", password)
  tab.click("Sign in")
}

// Returns someone whom the admin has invited, and their account's id.
pub fn invited(name: Str, role: Role = :collector) -> (TestClient, Text) {
  admin = signed_in("admin")
  accept(send_invitation(admin, name, role))
  (signed_in(name), id_of(admin, name))
}

pub fn collector(name: Str) -> TestClient { invited(name, :collector).0 }

pub fn outreach_worker(name: Str) -> TestClient { invited(name, :outreach_worker).0 }

// Returns the code in their link.
pub fn send_invitation(staff: TestClient, name: Str, role: Role) -> Text {
  since = checkpoint()
  staff.send(Server.people.invite(name, "{name}@example.com", role))
  mailed_code(name, since)
}

pub fn accept(code: Str) {
  anonymous().send(Server.reset.set_password(code, "a-password"))
}

// Returns the code in the newest mail to them, which starts with a link that ends in it.
pub fn mailed_code(name: Str, since: Checkpoint) -> Text {
  to_them: Text = "MAIL {name.lower_ascii()}@example.com"
  expect becomes_true(20s, () => not since.outgoing_calls(to_them).is_empty())
  line = copy last_as_reply(since.outgoing_calls(to_them)).body.lines()[0]
  Text(line.cut('#').1 else panic("it has no link"))
}

pub fn id_of(staff: TestClient, name: Str) -> Text {
  everyone = staff.send(Server.people.list())
  copy (everyone.first_where(it => it.email == "{name}@example.com") else panic("not listed")).id
}

pub fn own_id(person: TestClient) -> Text { person.send(Server.account.me()).id }

// ## Lanes

// Returns the new lane's id.
pub fn add_lane(person: TestClient, name: PlaceName, area: PlaceName = "Kothrud") -> Text {
  person.send(Server.lanes.add(LaneDetails { name, area }))
}

// Has a coordinator move the lane to this area, and lets open screens hear of it.
pub fn set_area(lane_id: Str, area: PlaceName) {
  admin = signed_in("admin")
  lane = admin.send(Server.lanes.list()).first_where(it => it.id == lane_id) else never
  was = LaneDetails { name: lane.name, area: lane.area }
  _ = admin.send(Server.lanes.rename(lane_id, Edit.of(was, LaneDetails { ..was, area })))
  wait(3s)
}

pub fn close_lane(admin: TestClient, lane_id: Str, is_closed: Bool = true) {
  lane = admin.send(Server.reports.of_lane(lane_id)).summary.lane
  admin.send(Server.lanes.set_closed(Seen.of(lane), is_closed))
}

// The same name, with its capitals, spaces and invisible marks chosen at random.
pub fn respelled(name: Str, edit rng: Rng) -> PlaceName {
  gaps: [Str] = [" ", "\u{a0}", "\u{2003}", "\u{ad}", "\u{200b}", "\u{200d}", "\u{200e}"]
  var spelled = ""
  for c in name.replace(" ", "").chars {
    if not spelled.is_empty() and rng.below(4) == 0 { spelled.add(gaps[rng.below(gaps.size)]) }
    spelled.push_char(if rng.below(2) == 0 { unicode.upper_char(c) } else { unicode.lower_char(c) })
  }

  PlaceName.of(spelled) else panic("it's too long to respell")
}

// ## Tallies

pub fn entry(lane_id: Str, day: Int, separated: Int, served: Int = 100) -> Entry {
  Entry { lane_id, day: on_day(day), served, separated }
}

pub fn add_tally(person: TestClient, lane_id: Str, day: Int, separated: Int, served: Int = 100) {
  person.send(Server.tallies.add(entry(lane_id, day, separated, served)))
}

pub fn correct_tally(person: TestClient, was: Entry, now: Entry) {
  _ = person.send(Server.tallies.correct(was.lane_id, was.day, Edit.of(was, now)))
}

pub fn tallies_of(person: TestClient) -> List<Entry> {
  person.send(Server.rounds.history(Query {})).rows.map(own => own.entry)
}

// A day as the lane's table has it now.
pub fn shown_day(person: TestClient, lane_id: Str, day: Int) -> LaneDay {
  (report, date) = (person.send(Server.reports.of_lane(lane_id)), on_day(day))
  if report.days_aside.first_where(it => it.day == date) is some(aside) { return aside }
  total = report.days.first_where(it => it.day == date)
  LaneDay {
    lane_id,
    day: date,
    served: total?.served else 0,
    separated: total?.separated else 0,
    is_aside: false,
  }
}

pub fn set_aside(person: TestClient, lane_id: Str, day: Int, is_aside: Bool = true) {
  person.send(Server.days_aside.set(Seen.of(shown_day(person, lane_id, day)), is_aside))
}

// ## Visits

pub fn add_visit(person: TestClient, lane_id: Str, day: Int) {
  _ = person.send(Server.visits.record(lane_id, on_day(day)))
}

pub fn visits_seen_by(person: TestClient) -> List<ListedVisit> { person.send(Server.visits.list()) }

// Such as "om on day 5", with the newest first.
pub fn who_went(person: TestClient) -> List<Text> {
  visits_seen_by(person)
    .map(it => "{it.visit.worker} on day {time.days_between(on_day(0), it.visit.day)}")
}

// ## Plans

pub fn add_plan(person: TestClient, lane_id: Str, day: Int) {
  person.send(Server.plans.make(lane_id, own_id(person), on_day(day)))
}

pub fn move_plan(person: TestClient, lane_id: Str, day: Int) {
  person.send(Server.plans.move(seen_in(person, lane_id), on_day(day)))
}

pub fn plan_in(person: TestClient, lane_id: Str) -> ListedPlan? {
  person.send(Server.reports.of_lane(lane_id)).plan
}

pub fn seen_in(person: TestClient, lane_id: Str) -> Seen<Plan> {
  Seen.of(plan_in(person, lane_id)?.plan else panic("it has no plan"))
}

// Such as "om on day 5".
pub fn who_goes(person: TestClient, lane_id: Str) -> Text {
  plan = plan_in(person, lane_id)?.plan else return "nobody"
  "{plan.worker} on day {time.days_between(on_day(0), plan.day)}"
}

// Returns the three lists, with a bar between them.
pub fn agenda_of(person: TestClient) -> Text {
  found = person.send(Server.agenda.lists())
  [
    found.planned.map(it => "{it.lane.name} needs {it.listed.days_needed}"),
    found.to_plan.map(it => match it.reason {
      :slipped(homes) | :unvisited(homes) => "{it.lane.name} {homes}"
    }),
    found.needs_tallies.map(it => "{it.lane.name}"),
  ]
    .map(names => names.join(", "))
    .join(" | ")
}

// ## Reading a screen

pub const new_day = "A new day has begun. Check the day before you save."

// Returns each row of the screen's table, with a bar between its cells.
pub fn table_rows(tab: BrowserTab) -> List<Text> {
  List.filled_by(tab.count(css("tbody tr")), i => {
    tab.texts(css("tbody td")).chunks(tab.count(css("thead th"))).list()[i].join(" | ")
  })
}
