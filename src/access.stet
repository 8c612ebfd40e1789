// Who may see and do what. Queries and mutations get their rows from these functions, and don't
// test the user themselves.
part of state

pub type Action = tally | record_visit | plan | add_lane | manage

// Outreach workers don't tally, since they'd be marking their own work.
table may(role: Role, action: Action) -> Bool {
  :coordinator     | _                                   => true
  :collector       | :tally                              => true
  :outreach_worker | :record_visit or :plan or :add_lane => true
  _                | _                                   => false
}

table refusal(action: Action) -> Str {
  :tally        => "Only collectors and coordinators keep tallies."
  :record_visit => "Only outreach workers and coordinators record visits."
  :plan         => "Only outreach workers and coordinators plan visits."
  :add_lane     => "Only outreach workers and coordinators add lanes."
  :manage       => "Only a coordinator can do that."
}

// The page asks for this, so that it offers only what the server would allow.
pub fn allowed(user: User) -> List<Action> {
  Action.all.filter(action => may(roles.with_rank(user.role), action))
}

pub fn permit(user: User, action: Action) {
  if not may(roles.with_rank(user.role), action) { fail calls.forbidden(refusal(action)) }
}

// ## Lanes
// Everyone on the team sees every lane.

pub fn State.all_lanes(self, _user: User) -> List<(Text, Lane)> { @lanes.all().to_list() }

pub fn State.lane(self, _user: User, id: Str) -> Lane {
  @lanes.get(id) else fail calls.not_found("There's no such lane.")
}

pub fn State.lane_to_change(self, user: User, id: Str) -> Lane {
  permit(user, :manage)
  @lane(user, id)
}

pub fn State.check_lane_is_open(self, id: Str) {
  lane = @lanes.get(id) else fail calls.invalid("Choose a lane.", field: "lane_id")
  if lane.is_closed {
    fail calls.invalid("That lane has been closed.", field: "lane_id")
  }
}

// ## Tallies
// The table is private to this module. Others get only a lane's total for each day, so that no
// collector is marked down for an honest count.

// Every tally that's saved for a lane, without who made it. Only claims can call this.
pub spec fn State.saved_tallies(self, lane_id: Str) -> [DayTotal] {
  @tallies.entries().filter(row => row.0.0 == lane_id).map(unsigned)
}

fn unsigned(row: (TallyKey, Tally)) -> DayTotal {
  claim result.day == row.0.1.day_number()
  claim result.served == row.1.served and result.separated == row.1.separated

  ((_, day, _), tally) = row
  DayTotal { day: day.day_number(), served: tally.served, separated: tally.separated }
}

pub fn State.day_totals(self, _user: User, lane_id: Str) -> List<DayTotal> {
  claim follow_up.are_totals_of(result, @saved_tallies(lane_id))

  follow_up.by_day(@tally_rows(lane_id).map(unsigned))
}

fn State.tally_rows(self, lane_id: Str) -> List<(TallyKey, Tally)> {
  claim result == @tallies.entries().filter(row => row.0.0 == lane_id)
  claim every i in 1..result.size { result[i - 1].0.1.day_number() <= result[i].0.1.day_number() }

  rows = @tallies.all().under(lane_id).to_list()
  proof walk_is_filter(rows, @tallies.entries(), row => row.0.0 == lane_id, (a, b) => a.0 < b.0)
  rows
}

pub spec fn State.tally_of(self, collector_id: Str, lane_id: Str, day: Date) -> Tally? {
  @tallies.row((lane_id, day, collector_id))
}

// Nothing at all is different, but for this collector's tallies in these lanes on these days.
pub spec fn State.differs_only_in_tallies(
  self,
  before: State,
  collector_id: Str,
  places: [(Text, Date)],
) -> Bool {
  identical(self, State { ..before, tallies: @tallies }) and every key: TallyKey {
    (key.2 == collector_id and places.has((key.0, key.1)))
      or @tallies.row(key) == before.tallies.row(key)
  }
}

pub fn State.own_tally(self, user: User, lane_id: Str, day: Date) -> Tally? {
  @tallies.get((lane_id, day, user.id))
}

// Gives the newest first, each with its lane's id and its day.
pub fn State.own_tallies(self, user: User) -> List<(Text, Date, Tally)> {
  claim every (lane_id, day, tally) in result { @tally_of(user.id, lane_id, day) == tally }
  claim every lane_id: Text, day: Date {
    if @tally_of(user.id, lane_id, day) is some(tally) { result.has((lane_id, day, tally)) }
  }

  rows = @tallies.all_by(it => it.collector_and_day).under(user.id).reversed().to_list()
  prove every lane_id: Text, day: Date {
    if @tally_of(user.id, lane_id, day) is some(tally) {
      rows.has(((lane_id, day, user.id), tally))
    }
  }

  rows.map(row => (row.0.0, row.0.1, row.1))
}

pub fn State.put_own_tally(edit self, user: User, lane_id: Str, day: Date, tally: Tally) {
  @tallies.put((lane_id, day, user.id), tally)
}

pub fn State.remove_own_tally(edit self, user: User, lane_id: Str, day: Date) {
  @tallies.remove((lane_id, day, user.id))
}

// ## Days that are set aside
// Everyone on the team sees which they are.

// A lane's saved tallies, but for those on a day that's set aside. Every figure comes from these.
pub spec fn State.kept_tallies(self, lane_id: Str) -> [DayTotal] {
  @saved_tallies(lane_id)
    .filter(tally => @days_aside.row((lane_id, Date.from_day_number(tally.day))) is none)
}

pub fn State.kept_totals(self, user: User, lane_id: Str) -> List<DayTotal> {
  claim follow_up.are_totals_of(result, @kept_tallies(lane_id))

  totals = @day_totals(user, lane_id)
  aside = Set.of(@days_set_aside(user, lane_id).map(day => day.day_number()))
  prove every day: DayNumber {
    aside.has(day) == (@days_aside.row((lane_id, Date.from_day_number(day))) is not none)
  }

  proof follow_up.totals_of_some_days(totals, @saved_tallies(lane_id), day => not aside.has(day))
  prove identical(
    @kept_tallies(lane_id),
    @saved_tallies(lane_id).filter(tally => not aside.has(tally.day)),
  )
  if aside.is_empty() { totals } else { totals.filter(total => not aside.has(total.day)) }
}

// Gives the oldest first.
pub fn State.days_set_aside(self, _user: User, lane_id: Str) -> List<Date> {
  claim every day: Date {
    result.has(day) == (@days_aside.row((lane_id, day)) is not none)
  }

  @days_aside.all().under(lane_id).keys().map(key => key.1)
}

// Nothing at all is different, but for whether this one day is set aside.
pub spec fn State.differs_only_in_day_aside(self, before: State, lane_id: Str, day: Date) -> Bool {
  identical(self, State { ..before, days_aside: @days_aside })
    and @days_aside.differs_only_at(before.days_aside, (lane_id, day))
}

// ## Visits
// Everyone on the team sees every visit.

pub fn State.all_visits(self, _user: User) -> List<((Text, Date), Visit)> {
  @visits.all().to_list()
}

// The days of all the visits that are saved for a lane.
pub spec fn State.saved_visits(self, lane_id: Str) -> [DayNumber] {
  claim every i in 1..result.size { result[i - 1] < result[i] }

  @visits.entries().filter(row => row.0.0 == lane_id).map(row => row.0.1.day_number())
}

// Gives the oldest first.
pub fn State.visit_days(self, _user: User, lane_id: Str) -> List<Date> {
  claim result.map(day => day.day_number()) == @saved_visits(lane_id)
  claim every day: Date { result.has(day) == (@visits.row((lane_id, day)) is not none) }
  claim every i in 1..result.size { result[i - 1].day_number() < result[i].day_number() }

  rows = @visits.all().under(lane_id).to_list()
  proof walk_is_filter(rows, @visits.entries(), row => row.0.0 == lane_id, (a, b) => a.0 < b.0)
  rows.map(row => row.0.1)
}

pub fn may_delete_visit(user: User, visit: Visit) -> Bool {
  role = roles.with_rank(user.role)
  may(role, :manage) or (may(role, :record_visit) and visit.worker_id == user.id)
}

pub fn State.visit_to_delete(self, user: User, lane_id: Str, day: Date) -> Visit {
  permit(user, :record_visit)
  visit = @visits.get((lane_id, day)) else fail calls.not_found("That visit has been deleted.")
  if not may_delete_visit(user, visit) {
    fail calls.forbidden("Only whoever recorded a visit, or a coordinator, can delete it.")
  }

  visit
}

// ## Plans
// Everyone on the team sees every plan.

pub fn State.plan(self, _user: User, lane_id: Str, today: Date) -> Plan? {
  saved = try @plans.get(lane_id)
  if saved.has_run_out(today) { none } else { saved }
}

// Counts the overdue ones too.
pub fn State.count_plans_of(self, worker_id: Str, today: Date) -> Int {
  @plans.all().values().count(plan => plan.worker_id == worker_id and not plan.has_run_out(today))
}

// Nothing at all is different, but for this lane's plan.
pub spec fn State.differs_only_in_plan(self, before: State, lane_id: Str) -> Bool {
  identical(self, State { ..before, plans: @plans })
    and @plans.differs_only_at(before.plans, lane_id)
}

// Nothing at all is different, but for this lane's plan, and its visit on this day.
pub spec fn State.differs_only_in_visit_and_plan(
  self,
  before: State,
  lane_id: Str,
  day: Date,
) -> Bool {
  identical(self, State { ..before, plans: @plans, visits: @visits })
    and @plans.differs_only_at(before.plans, lane_id)
    and @visits.differs_only_at(before.visits, (lane_id, day))
}

// Whether a plan may be in this person's name.
pub fn is_worker(member: members.Member?) -> Bool {
  member is some(found)
    and not found.invited
    and not found.disabled
    and may(roles.with_rank(found.role), :record_visit)
}

pub fn may_plan_for(user: User, worker_id: Str) -> Bool {
  role = roles.with_rank(user.role)
  may(role, :manage) or (may(role, :plan) and worker_id == user.id)
}

pub fn permit_plan_for(user: User, worker_id: Str) {
  permit(user, :plan)
  if not may_plan_for(user, worker_id) {
    fail calls.forbidden("Only a coordinator can make or change someone else's plan.")
  }
}

pub fn State.plan_to_change(self, user: User, lane_id: Str, today: Date) -> Plan {
  permit(user, :plan)
  plan = @plan(user, lane_id, today) else fail calls.not_found("That plan has ended.")
  permit_plan_for(user, plan.worker_id)
  plan
}
