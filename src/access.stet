// Who may see and do what. Queries and mutations get their rows from these functions, and don't
// test the user themselves.
part of state

pub type Action = tally | record_visit | add_lane | manage

// Outreach workers don't tally, since they'd be marking their own work.
table may(role: Role, action: Action) -> Bool {
  :coordinator     | _                          => true
  :collector       | :tally                     => true
  :outreach_worker | :record_visit or :add_lane => true
  _                | _                          => false
}

table refusal(action: Action) -> Str {
  :tally        => "Only collectors and coordinators keep tallies."
  :record_visit => "Only outreach workers and coordinators record visits."
  :add_lane     => "Only outreach workers and coordinators add lanes."
  :manage       => "Only a coordinator can do that."
}

// The page asks for this, so that it offers only what the server would allow.
pub fn allowed(user: User) -> List<Action> {
  Action.all.filter(action => may(roles.with_rank(user.role), action))
}

pub fn permit(user: User, action: Action) {
  if not may(roles.with_rank(user.role), action) { fail calls.forbidden(refusal(action)) }
}

// ## Lanes
// Everyone on the team sees every lane.

pub fn State.all_lanes(self, _user: User) -> List<(Text, Lane)> { @lanes.all().to_list() }

pub fn State.lane(self, _user: User, id: Str) -> Lane {
  @lanes.get(id) else fail calls.not_found("There's no such lane.")
}

pub fn State.lane_to_change(self, user: User, id: Str) -> Lane {
  permit(user, :manage)
  @lane(user, id)
}

pub fn State.check_lane_is_open(self, id: Str) {
  lane = @lanes.get(id) else fail calls.invalid("Choose a lane.", field: "lane_id")
  if lane.is_closed {
    fail calls.invalid("That lane has been closed.", field: "lane_id")
  }
}

// ## Tallies
// The table is private to this module. Others get only a lane's total for each day, so that no
// collector is marked down for an honest count.

// Gives the oldest first.
pub fn State.day_totals(self, _user: User, lane_id: Str) -> List<DayTotal> {
  var totals = List<DayTotal>()
  for row in @tallies.all().under(lane_id) {
    (day, tally) = (row.key().1.day_number(), row.value())
    var total = DayTotal { day, served: tally.served, separated: tally.separated }

    // The rows are in order of their day, so another collector's tally can only be the last one.
    if totals.last()?.day == day and totals.pop() is some(other) {
      total = DayTotal {
        day,
        served: other.served + total.served,
        separated: other.separated + total.separated,
      }
    }

    totals.push(total)
  }

  totals
}

pub fn State.own_tally(self, user: User, lane_id: Str, day: Date) -> Tally? {
  @tallies.get((lane_id, day, user.id))
}

// Gives the newest first, each with its lane's id and its day.
pub fn State.own_tallies(self, user: User) -> List<(Text, Date, Tally)> {
  @tallies.all_by(it => it.collector_and_day).under(user.id).reversed().map(row => {
    (lane_id, day, _) = row.key()
    (lane_id, day, row.value())
  })
}

pub fn State.put_own_tally(edit self, user: User, lane_id: Str, day: Date, tally: Tally) {
  @tallies.put((lane_id, day, user.id), tally)
}

pub fn State.remove_own_tally(edit self, user: User, lane_id: Str, day: Date) {
  @tallies.remove((lane_id, day, user.id))
}

// ## Visits
// Everyone on the team sees every visit.

pub fn State.all_visits(self, _user: User) -> List<((Text, Date), Visit)> {
  @visits.all().to_list()
}

// Gives the oldest first.
pub fn State.visit_days(self, _user: User, lane_id: Str) -> List<Date> {
  @visits.all().under(lane_id).map(row => row.key().1)
}

pub fn may_delete_visit(user: User, visit: Visit) -> Bool {
  role = roles.with_rank(user.role)
  may(role, :manage) or (may(role, :record_visit) and visit.worker_id == user.id)
}

pub fn State.visit_to_delete(self, user: User, lane_id: Str, day: Date) -> Visit {
  permit(user, :record_visit)
  visit = @visits.get((lane_id, day)) else fail calls.not_found("That visit has been deleted.")
  if not may_delete_visit(user, visit) {
    fail calls.forbidden("Only whoever recorded a visit, or a coordinator, can delete it.")
  }

  visit
}
