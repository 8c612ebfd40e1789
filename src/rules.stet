// What every change has to keep, whichever mutation or job makes it.
part of state

const worker_rule: Literal = "every plan has a worker who may record visits"

pub State is saved_state.Stored {
  keeps_members = true
  keeps_jobs = true
  staff_role = Role.coordinator.rank()  // The lowest rank for an export that takes `Staff`.

  // This runs after every change, whichever mutation, job or sign-up made it. If a rule is broken,
  // nothing is saved. `stet prove` shows that no change breaks a rule that has a `proved require`.
  fn rules(before: State, after: State, edit tx: saved_state.Tx) {
    State { names, lanes, visits, days_aside, invitations, plans, tallies } = after
    role = roles.with_rank(tx.role)

    only_own_name = names.all_changes(before.names, (member_id, _, _) => member_id == tx.user_id)
    kept_names = tx.keeps_rule(
      "only a coordinator can set someone else's name",
      only_own_name or role is :coordinator,
    )
    proved require kept_names

    // people.stet ends a sender's invitations as they leave. This is for code that forgets to.
    senders_in_charge = invitations.all_changes(before.invitations, (invited_id, was, _) => {
      accepted = was else return true
      invited_id != tx.user_id or is_in_charge(tx.members.get(accepted.sender_id))
    })

    tx.guard_rule(
      "an invitation is only accepted while its sender is a coordinator",
      senders_in_charge,
    )

    lanes_in_good_hands = lanes.all_changes(before.lanes, (_, old_lane, new_lane) => {
      match (old_lane, new_lane) {
        (_, none) => false
        (none, _) => role is not :collector
        else => role is :coordinator
      }
    })

    kept_lanes = tx.keeps_rule(
      "collectors don't add lanes, only a coordinator changes one, and none is removed",
      lanes_in_good_hands,
    )
    proved require kept_lanes

    addresses_are_free = lanes.all_new_values(
      before.lanes,
      lane => lane.address(),
      address => lanes.count_by(it => it.address, address) == 1,
    )

    tx.guard_rule("a lane isn't given the name of another in its area", addresses_are_free)

    only_own_tallies = tallies.all_changes(before.tallies, (key, _, _) => {
      key.2 == tx.user_id and role is not :outreach_worker
    })

    kept_own_tallies = tx.keeps_rule(
      "a tally is only added, changed or deleted by its own collector",
      only_own_tallies,
    )
    proved require kept_own_tallies

    only_own_visits = visits.all_changes(before.visits, (_, old_visit, new_visit) => {
      mine = Visit { worker_id: tx.user_id }
      role is not :collector
        and (old_visit is none or old_visit == mine or role is :coordinator)
        and (new_visit is none or new_visit == mine)
    })

    kept_own_visits = tx.keeps_rule(
      "a visit is recorded in one's own name, and only a coordinator deletes another's",
      only_own_visits,
    )
    proved require kept_own_visits

    kept_days_aside = tx.keeps_rule(
      "only a coordinator sets a day aside or puts it back",
      days_aside.all_changes(before.days_aside, (_, _, _) => role is :coordinator),
    )
    proved require kept_days_aside

    today = calendar.today(tx.now)
    none_in_future = tallies.all_changes(
      before.tallies,
      (key, was, _) => was is not none or key.1 <= today,
    ) and visits.all_changes(before.visits, (key, was, _) => was is not none or key.1 <= today)
    kept_past = tx.keeps_rule("nothing is recorded for a day that hasn't come", none_in_future)
    proved require kept_past

    in_open_lanes = tallies.all_changes(
      before.tallies,
      (key, was, _) => was is not none or after.is_open(key.0),
    )
      and visits.all_changes(
        before.visits,
        (key, was, _) => was is not none or after.is_open(key.0),
      )
    kept_closed = tx.keeps_rule("a closed lane takes nothing new", in_open_lanes)
    proved require kept_closed

    // Anyone's visit may end a plan, and anyone may replace one that has run out.
    only_own_plans = plans.all_changes(before.plans, (lane_id, old_plan, new_plan) => {
      role is :outreach_worker
        and (new_plan is none or new_plan?.worker_id == tx.user_id)
        and match old_plan {
          some(was) => was.worker_id == tx.user_id
            or was.has_run_out(today)
            or (new_plan is none and after.has_new_visit(before, lane_id, was.made_on))
          none => true
        }
    })

    kept_own_plans = tx.keeps_rule(
      "only its worker or a coordinator makes, moves or cancels a plan",
      only_own_plans or role is :coordinator,
    )
    proved require kept_own_plans

    plans_are_open = plans.all_changes(
      before.plans,
      (lane_id, was, _) => was is not none or after.is_open(lane_id),
    )
      and lanes.all_changes(
        before.lanes,
        (id, was, _) => was?.is_closed == true or after.is_open(id) or not plans.has(id),
      )
    kept_plans_open = tx.keeps_rule("every plan has an open lane", plans_are_open)
    proved require kept_plans_open

    // Only a coordinator can change an account, so for anyone else the changed plans are enough.
    have_workers = if role is :coordinator {
      plans.all().values().all(plan => is_worker(tx.members.get(plan.worker_id)))
    } else {
      plans.all_new_values(
        before.plans,
        plan => plan.worker_id,
        id => is_worker(tx.members.get(id)),
      )
    }

    tx.guard_rule(worker_rule, have_workers)
  }

  // These also hold of the rows that a release starts with. No lane is ever removed, so it's enough
  // to look at the rows that refer to one.
  fn invariants(before: State, after: State, edit checks: saved_state.Checks) {
    State { lanes, visits, days_aside, tallies, .. } = after
    all_in_lanes = tallies.all_changes(
      before.tallies,
      (key, was, _) => was is not none or lanes.has(key.0),
    )
      and visits.all_changes(before.visits, (key, was, _) => was is not none or lanes.has(key.0))
      and days_aside.all_changes(
        before.days_aside,
        (key, was, _) => was is not none or lanes.has(key.0),
      )
    kept_in_lanes = checks.keeps_rule("every record is in a lane that exists", all_in_lanes)
    proved require kept_in_lanes
  }
}

fn is_in_charge(member: members.Member?) -> Bool {
  member is some(found) and not found.disabled and roles.with_rank(found.role) is :coordinator
}

fn State.is_open(self, lane_id: Str) -> Bool { @lanes.get(lane_id)?.is_closed == false }

// Whether this change has recorded a visit to the lane that's dated `since` or later.
fn State.has_new_visit(self, before: State, lane_id: Str, since: Date) -> Bool {
  claim every day: Date {
    if day >= since
        and @visits.row((lane_id, day)) is not none
        and before.visits.row((lane_id, day)) is none {
      result
    }
  }

  @visits.all().under(lane_id).keys().any(key => key.1 >= since and not before.visits.has(key))
}
