// These tests break each rule on purpose. The mutations never do, so nothing else would notice if
// a rule were weakened or removed.
import system
import ./helpers { on_day }

const tally = Tally { served: 40, separated: 10 }
const temple_lane = Lane { name: "Temple Lane", area: "Kothrud" }

fn sample_state() -> State {
  var sample = State {}
  sample.lanes.insert("temple", temple_lane)
  sample.lanes.insert("old", Lane { name: "Old Lane", area: "Kothrud", is_closed: true })
  sample.tallies.insert(("temple", on_day(-1), "asha"), tally)
  sample.visits.insert(("temple", on_day(-1)), Visit { worker_id: "om" })
  sample.days_aside.insert(("old", on_day(-1)), ())
  sample.invitations.insert("invited", Invitation { sender_id: "nobody" })
  sample
}

// Returns the first rule that this person would break by making this edit to the sample.
fn broken_rule(
  user_id: Str,
  role: Role,
  make_edit: fn(edit State),
  before: State,
  accounts: members.Members? = none,
) -> Text? {
  var after = copy before, tx = saved_state.fake_tx(user_id, on_day(0).start_of_day(), role.rank())
  if accounts is some(known) { tx.members = copy known }
  make_edit(edit after)
  saved_state.run_rules(before, after, edit tx)
  tx.broken_rule.map(rule => Text(rule.text()))
}

fn is_allowed(user_id: Str, role: Role, make_edit: fn(edit State)) -> Bool {
  broken_rule(user_id, role, make_edit, sample_state()) is none
}

test "only a coordinator can set someone else's name" {
  expect is_allowed("ann", :collector, db => db.names.put("ann", "Ann"))
  expect not is_allowed("bo", each(:collector, :outreach_worker), db => db.names.put("ann", "Ann"))
  expect is_allowed("bo", :coordinator, db => db.names.put("ann", "Ann"))
}

test "an invitation whose sender isn't a coordinator can be withdrawn, but not accepted" {
  expect not is_allowed("invited", :collector, db => db.invitations.remove("invited"))
  expect is_allowed("ann", :coordinator, db => db.invitations.remove("invited"))
  for role in Role.all {
    sender = members.Member { id: "ann", name: "ann@example.com", role: role.rank() }
    expect is_in_charge(sender) == (role == :coordinator)
    expect not is_in_charge(members.Member { ..sender, disabled: true })
  }
}

test "collectors don't add lanes, only a coordinator changes one, and none is removed" {
  other = Lane { name: "Well Lane", area: "Kothrud" }
  for role in Role.all {
    expect is_allowed("ann", role, db => db.lanes.put("well", other)) == (role != :collector)
    expect is_allowed("ann", role, db => db.lanes.put("temple", other)) == (role == :coordinator)
    expect not is_allowed("ann", role, db => db.lanes.remove("temple"))
  }
}

test "a lane isn't given another's name, but two that already share one can still be mended" {
  twin = Lane { ..temple_lane, name: "temple\u{a0}lane" }
  expect not is_allowed("ann", :coordinator, db => db.lanes.put(each("well", "old"), twin))

  var before = sample_state()
  before.lanes.insert("twin", twin)
  var after = copy before
  after.lanes.put("twin", each(Lane { ..twin, is_closed: true }, Lane { ..twin, name: "Lane 2" }))
  var tx = saved_state.fake_tx("ann", on_day(0).start_of_day(), Role.coordinator.rank())
  saved_state.run_rules(before, after, edit tx)
  expect tx.broken_rule is none
}

test "a tally is only added, changed or deleted by its own collector" {
  saved: TallyKey = ("temple", on_day(-1), "asha")
  unsaved: TallyKey = ("temple", on_day(-2), "asha")
  other = Tally { served: 40, separated: 30 }
  (user_id, role) = (each("asha", "bo"), each(Role.collector, :outreach_worker, :coordinator))
  is_hers = user_id == "asha" and role != :outreach_worker
  expect is_allowed(user_id, role, db => db.tallies.put(unsaved, other)) == is_hers
  expect is_allowed(user_id, role, db => db.tallies.put(saved, other)) == is_hers
  expect is_allowed(user_id, role, db => db.tallies.remove(saved)) == is_hers
}

test "a tally is in a lane that exists, on a day that has come" {
  expect is_allowed("bo", :collector, db => db.tallies.put(("temple", on_day(0), "bo"), tally))
  expect not is_allowed("bo", :collector, db => db.tallies.put(("well", on_day(0), "bo"), tally))
  tomorrow = on_day(1)
  expect not is_allowed("bo", :collector, db => db.tallies.put(("temple", tomorrow, "bo"), tally))
}

test "a visit is recorded in one's own name, and only a coordinator deletes another's" {
  (user_id, role) = (each("om", "bo"), each(Role.collector, :outreach_worker, :coordinator))
  (visit, is_his) = (Visit { worker_id: "om" }, user_id == "om" and role != :collector)
  expect is_allowed(user_id, role, db => db.visits.put(("temple", on_day(0)), visit)) == is_his
  expect is_allowed(user_id, role, db => db.visits.remove(("temple", on_day(-1))))
    == (is_his or role == :coordinator)
}

test "a visit is to a lane that exists, on a day that has come" {
  visit = Visit { worker_id: "om" }
  expect not is_allowed("om", :outreach_worker, db => db.visits.put(("well", on_day(0)), visit))
  expect not is_allowed("om", :outreach_worker, db => db.visits.put(("temple", on_day(1)), visit))
}

test "only a coordinator sets a day aside or puts it back, and only in a lane that exists" {
  role = each(Role.collector, :outreach_worker, :coordinator)
  expect is_allowed("asha", role, db => db.days_aside.put(("temple", on_day(-1)), ()))
    == (role == :coordinator)
  expect is_allowed("asha", role, db => db.days_aside.remove(("old", on_day(-1))))
    == (role == :coordinator)
  expect not is_allowed("asha", role, db => db.days_aside.put(("well", on_day(-1)), ()))
}

test "a closed lane takes nothing new" {
  expect not is_allowed("bo", :coordinator, db => db.tallies.put(("old", on_day(0), "bo"), tally))
  expect not is_allowed("bo", :coordinator, db => db.visits.put(("old", on_day(0)), Visit {
    worker_id: "bo",
  }))
}

// ## Plans

// A plan's worker needs an account. `om` and `pia` are the ids of two outreach workers'.
type Workers { accounts: members.Members, om: Text, pia: Text }

fn Workers.new() -> Workers {
  var tx = saved_state.fake_tx("ann", on_day(0).start_of_day())
  (om, pia) = (add_worker(edit tx, "om@example.com"), add_worker(edit tx, "pia@example.com"))
  Workers { accounts: tx.members, om, pia }
}

fn add_worker(edit tx: Tx, email: Str) -> Text {
  id = members.add_account(edit tx, email, any_password(), database).id
  members.set_role(edit tx, id, Role.outreach_worker.rank(), members.allowed_by_app(), database)
  id
}

// Someone with no password counts as only invited. Hashing one takes an open store.
fn any_password() -> members.PasswordHash {
  with Fs, Disk, FileInfo, FileControl = system.FakeDisk.new() {
    with saved_state.Store = database.open(store_options) {
      members.hash_password("a-password", database)
    }
  }
}

fn plan_of(worker_id: Str, day: Int = -7) -> Plan {
  Plan { day: on_day(day), worker_id, made_on: on_day(-9), revision: "1" }
}

fn with_plan(saved: Plan) -> State {
  var sample = sample_state()
  sample.lanes.insert("planned", Lane { name: "Planned Lane", area: "Kothrud" })
  sample.plans.insert("planned", saved)
  sample
}

// Whether the edit keeps every rule, when Om has a plan for this day in the lane "planned".
fn Workers.allow(self, user_id: Str, role: Role, make_edit: fn(edit State), day: Int = -7) -> Bool {
  broken_rule(user_id, role, make_edit, with_plan(plan_of(@om, day)), copy @accounts) is none
}

test "only its worker or a coordinator makes, moves or cancels a plan" {
  workers = Workers()
  (om, pia) = (workers.om, workers.pia)
  (user_id, role) = (each(om, pia), each(Role.collector, :outreach_worker, :coordinator))
  may_change = role == :coordinator or (user_id == om and role == :outreach_worker)
  (moved, handed) = (plan_of(om, day: 0), plan_of(pia))
  expect workers.allow(user_id, role, db => db.plans.put("temple", plan_of(om))) == may_change
  expect workers.allow(user_id, role, db => db.plans.put("planned", moved)) == may_change
  expect workers.allow(user_id, role, db => db.plans.remove("planned")) == may_change
  expect workers.allow(user_id, role, db => db.plans.put("planned", handed))
    == (role == :coordinator)
}

test "another worker only ends a plan by a visit since it was made, or once it has run out" {
  (workers, day) = (Workers(), each(-9, -10))
  expect (day == -9) == workers.allow(workers.pia, :outreach_worker, db => {
    db.visits.put(("planned", on_day(day)), Visit { worker_id: workers.pia })
    db.plans.remove("planned")
  })

  expect workers.allow(workers.pia, :outreach_worker, db => db.plans.remove("planned"), day: -8)
}

test "every plan has a worker who may record visits" {
  plan = plan_of("nobody")
  expect broken_rule("nobody", :outreach_worker, db => db.plans.put("temple", plan), sample_state())
    == Text(worker_rule)
  expect broken_rule("ann", :coordinator, _ => {}, with_plan(plan)) == Text(worker_rule)
  for role in Role.all {
    member = members.Member { id: "om", name: "om@example.com", role: role.rank() }
    expect is_worker(member) == (role != :collector)
    expect not is_worker(members.Member { ..member, disabled: true })
    expect not is_worker(members.Member { ..member, invited: true })
  }
}

test "every plan has an open lane" {
  workers = Workers()
  closed = Lane { name: "Planned Lane", area: "Kothrud", is_closed: true }
  expect not workers.allow("ann", :coordinator, db => db.lanes.put("planned", closed))
  lane_id = each("old", "well", "temple")
  expect workers.allow("ann", :coordinator, db => db.plans.put(lane_id, plan_of(workers.om)))
    == (lane_id == "temple")
}

// ## Spelling

fn chars_with(property: Str) -> List<Char> {
  ranges = unicode.property_ranges(property) else panic("Unicode has that property")
  var chars = List<Char>()
  for range in ranges.chunks(2) {
    for code in range[0]..=range[1] {
      chars.push(Char.of(u32(code)) else panic("it's a character"))
    }
  }

  chars
}

test "a character that can't be seen never makes another name, wherever it is" {
  // The last has an accent that's typed after its letter.
  name = each("Lane 4", "गल्ली ४", "Cafe\u{301} Road")
  for unseen in chars_with("White_Space") + chars_with("Default_Ignorable_Code_Point") {
    for (at, _) in unicode.char_indices("{name} ") {
      expect plain_spelling("{name[..at]}{unseen}{name[at..]}") == plain_spelling(name)
    }
  }
}

test "any digit, and any of Marathi's letters and signs, makes another name" {
  for seen in chars_with("Nd") + chars_with("Devanagari") {
    expect plain_spelling("Lane 4{seen}") != plain_spelling("Lane 4")
  }
}
