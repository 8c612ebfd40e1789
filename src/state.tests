// These tests break each rule on purpose. The mutations never do, so nothing else would notice if
// a rule were weakened or removed.

const temple_lane = Lane { name: "Temple Lane", area: "Kothrud" }

fn sample_state() -> State {
  var sample = State {}
  sample.lanes.insert("temple", temple_lane)
  sample
}

// Returns whether the rules let this person make this edit to the sample.
fn is_allowed(user_id: Str, role: Role, make_edit: fn(edit State)) -> Bool {
  before = sample_state()
  var after = copy before, tx = saved_state.fake_tx(user_id, Moment.epoch(), role.rank())
  make_edit(edit after)
  saved_state.run_rules(before, after, edit tx)
  tx.broken_rule is none
}

test "only a coordinator can set someone else's name" {
  expect is_allowed("ann", :collector, db => db.names.put("ann", "Ann"))
  expect not is_allowed("bo", each(:collector, :outreach_worker), db => db.names.put("ann", "Ann"))
  expect is_allowed("bo", :coordinator, db => db.names.put("ann", "Ann"))
}

test "collectors don't add lanes, only a coordinator changes one, and none is removed" {
  other = Lane { name: "Well Lane", area: "Kothrud" }
  for role in Role.all {
    expect is_allowed("ann", role, db => db.lanes.put("well", other)) == (role != :collector)
    expect is_allowed("ann", role, db => db.lanes.put("temple", other)) == (role == :coordinator)
    expect not is_allowed("ann", role, db => db.lanes.remove("temple"))
  }
}
