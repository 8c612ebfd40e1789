// What every change has to keep, whichever mutation, job or sign-up makes it. If a rule is broken,
// nothing is saved. `rules` lists them, and each has its sentence and then its condition below.
part of state

pub State is saved_state.Stored {
  keeps_members = true
  keeps_jobs = true
  staff_role = Role.coordinator.rank()  // The lowest rank for an export that takes `Staff`.

  // Each rule is checked as a change is saved. `stet prove` also shows that no change breaks one
  // that has a `proved require`, which has to be here, and can't go in the rule's own function.
  fn rules(before: State, after: State, edit tx: Tx) {
    // A new table won't compile until it's listed here, as a reminder to give it a rule.
    State { names: _, lanes: _, visits: _, days_aside: _, invitations: _, plans: _, tallies: _ } =
      after

    kept_names = tx.keeps_rule(name_rule, only_own_name(before, after, tx))
    proved require kept_names
    tx.guard_rule(invitation_rule, sender_is_in_charge(before, after, tx))
    kept_lanes = tx.keeps_rule(lane_rule, lanes_in_good_hands(before, after, tx))
    proved require kept_lanes
    tx.guard_rule(address_rule, addresses_are_free(before, after))
    kept_own_tallies = tx.keeps_rule(tally_rule, only_own_tallies(before, after, tx))
    proved require kept_own_tallies
    kept_own_visits = tx.keeps_rule(visit_rule, only_own_visits(before, after, tx))
    proved require kept_own_visits
    kept_days_aside = tx.keeps_rule(day_aside_rule, days_aside_in_good_hands(before, after, tx))
    proved require kept_days_aside
    kept_past = tx.keeps_rule(future_rule, none_in_future(before, after, tx))
    proved require kept_past
    kept_closed = tx.keeps_rule(closed_lane_rule, records_in_open_lanes(before, after))
    proved require kept_closed
    kept_own_plans = tx.keeps_rule(plan_rule, only_own_plans(before, after, tx))
    proved require kept_own_plans
    kept_plans_open = tx.keeps_rule(plan_lane_rule, plans_in_open_lanes(before, after))
    proved require kept_plans_open
    tx.guard_rule(worker_rule, plans_have_workers(before, after, tx))
  }

  // These also hold of the rows that a release starts with. No lane is ever removed, so it's enough
  // to look at the rows that refer to one.
  fn invariants(before: State, after: State, edit checks: saved_state.Checks) {
    kept = checks.keeps_rule(
      "every record is in a lane that exists",
      all_new_keys(before.tallies, after.tallies, key => after.lanes.has(key.0))
        and all_new_keys(before.visits, after.visits, key => after.lanes.has(key.0))
        and all_new_keys(before.days_aside, after.days_aside, key => after.lanes.has(key.0)),
    )
    proved require kept
  }
}

// ## People

const name_rule: Literal = "only a coordinator can set someone else's name"

fn only_own_name(before: State, after: State, tx: Tx) -> Bool {
  after.names.all_changes(before.names, (member_id, _, _) => member_id == tx.user_id)
    or role_in(tx) is :coordinator
}

const invitation_rule: Literal = "an invitation is only accepted while its sender is a coordinator"

// people.stet ends a sender's invitations as they leave. This is for code that forgets to.
fn sender_is_in_charge(before: State, after: State, tx: Tx) -> Bool {
  after.invitations.all_changes(before.invitations, (invited_id, was, _) => {
    accepted = was else return true
    invited_id != tx.user_id or is_in_charge(tx.members.get(accepted.sender_id))
  })
}

// ## Lanes

const lane_rule: Literal =
  "collectors don't add lanes, only a coordinator changes one, and none is removed"

fn lanes_in_good_hands(before: State, after: State, tx: Tx) -> Bool {
  after.lanes.all_changes(before.lanes, (_, old_lane, new_lane) => match (old_lane, new_lane) {
    (_, none) => false
    (none, _) => role_in(tx) is not :collector
    else => role_in(tx) is :coordinator
  })
}

const address_rule: Literal = "a lane isn't given the name of another in its area"

fn addresses_are_free(before: State, after: State) -> Bool {
  after.lanes.all_new_values(
    before.lanes,
    lane => lane.address(),
    address => after.lanes.count_by(it => it.address, address) == 1,
  )
}

// ## Tallies and visits

const tally_rule: Literal = "a tally is only added, changed or deleted by its own collector"

fn only_own_tallies(before: State, after: State, tx: Tx) -> Bool {
  after.tallies.all_changes(before.tallies, (key, _, _) => {
    key.2 == tx.user_id and role_in(tx) is not :outreach_worker
  })
}

const visit_rule: Literal =
  "a visit is recorded in one's own name, and only a coordinator deletes another's"

fn only_own_visits(before: State, after: State, tx: Tx) -> Bool {
  after.visits.all_changes(before.visits, (_, old_visit, new_visit) => {
    mine = Visit { worker_id: tx.user_id }
    role_in(tx) is not :collector
      and (old_visit is none or old_visit == mine or role_in(tx) is :coordinator)
      and (new_visit is none or new_visit == mine)
  })
}

const day_aside_rule: Literal = "only a coordinator sets a day aside or puts it back"

fn days_aside_in_good_hands(before: State, after: State, tx: Tx) -> Bool {
  after.days_aside.all_changes(before.days_aside, (_, _, _) => role_in(tx) is :coordinator)
}

const future_rule: Literal = "nothing is recorded for a day that hasn't come"

fn none_in_future(before: State, after: State, tx: Tx) -> Bool {
  today = calendar.today(tx.now)
  all_new_keys(before.tallies, after.tallies, key => key.1 <= today)
    and all_new_keys(before.visits, after.visits, key => key.1 <= today)
}

const closed_lane_rule: Literal = "a closed lane takes nothing new"

fn records_in_open_lanes(before: State, after: State) -> Bool {
  all_new_keys(before.tallies, after.tallies, key => after.is_open(key.0))
    and all_new_keys(before.visits, after.visits, key => after.is_open(key.0))
}

// ## Plans

const plan_rule: Literal = "only its worker or a coordinator makes, moves or cancels a plan"

fn only_own_plans(before: State, after: State, tx: Tx) -> Bool {
  if role_in(tx) is :coordinator { return true }
  after.plans.all_changes(before.plans, (lane_id, old_plan, new_plan) => {
    role_in(tx) is :outreach_worker
      and (new_plan is none or new_plan?.worker_id == tx.user_id)
      and match old_plan {
        // Anyone may replace a plan that has run out, and anyone's visit may end one.
        some(was) => was.worker_id == tx.user_id
          or was.has_run_out(calendar.today(tx.now))
          or (new_plan is none and after.has_new_visit(before, lane_id, was.made_on))
        none => true
      }
  })
}

const plan_lane_rule: Literal = "every plan has an open lane"

fn plans_in_open_lanes(before: State, after: State) -> Bool {
  all_new_keys(before.plans, after.plans, lane_id => after.is_open(lane_id))
    and after.lanes.all_changes(before.lanes, (id, was, _) => {
      was?.is_closed == true or after.is_open(id) or not after.plans.has(id)
    })
}

const worker_rule: Literal = "every plan has a worker who may record visits"

fn plans_have_workers(before: State, after: State, tx: Tx) -> Bool {
  // Only a coordinator can change an account, so for anyone else the changed plans are enough.
  if role_in(tx) is :coordinator {
    after.plans.all().values().all(plan => is_worker(tx.members.get(plan.worker_id)))
  } else {
    after.plans.all_new_values(
      before.plans,
      plan => plan.worker_id,
      id => is_worker(tx.members.get(id)),
    )
  }
}

// ## What the rules ask

// Whether `holds` is true of the key of each row that this change has added.
fn all_new_keys<K: store.SavedKey, V: Equal + Copy + Owned, By: store.Indexes<K, V>>(
  before: store.Table<K, V, store.InMemory, By>,
  after: store.Table<K, V, store.InMemory, By>,
  holds: fn(K) -> Bool,
) -> Bool {
  after.all_changes(before, (key, was, _) => was is not none or holds(key))
}

// The role of whoever is making the change.
fn role_in(tx: Tx) -> Role { roles.with_rank(tx.role) }

fn is_in_charge(member: members.Member?) -> Bool {
  member is some(found) and not found.disabled and roles.with_rank(found.role) is :coordinator
}

fn State.is_open(self, lane_id: Str) -> Bool { @lanes.get(lane_id)?.is_closed == false }

// Whether this change has recorded a visit to the lane that's dated `since` or later.
fn State.has_new_visit(self, before: State, lane_id: Str, since: Date) -> Bool {
  claim every day: Date {
    if day >= since
        and @visits.row((lane_id, day)) is not none
        and before.visits.row((lane_id, day)) is none {
      result
    }
  }

  @visits.all().under(lane_id).keys().any(key => key.1 >= since and not before.visits.has(key))
}
