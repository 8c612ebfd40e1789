// A lane's plan, as several screens show it. `on.open` asks the screen to open a dialog.
import icons { Icon }
import ../../src/account { Me }
import ../../src/lanes { Lane }
import ../../src/plans { ListedPlan }
import ./lane_picker { full_name }
import ./plan_forms { PlanDialog, PlanMenu, who_and_when }

// Shows the lane's plan, or offers to make one.
pub view PlanOrOffer(lane: Lane, listed: ListedPlan?, me: Me, on.open: PlanDialog) {
  if listed is some(found) {
    <div class="plan">
      <p><span>"Planned for {who_and_when(found.plan)}"</span>" "<PlanBadges listed={found}/></p>
      <PlanActions lane={lane} listed={found} me={me} on.open={on.open(value)}/>
    </div>
  } else if me.allowed.has(:plan) and not lane.is_closed {
    <div class="offer"><PlanButton lane={lane} on.open={on.open(value)}/></div>
  }
}

pub view PlanActions(lane: Lane, listed: ListedPlan, me: Me, on.open: PlanDialog) {
  if listed.may_change {
    <div class="plan-actions">
      if listed.may_mark_done {
        <button
          aria-label="Done with the plan for {full_name(lane)}"
          on.click={on.open(:done(lane, listed.plan))}
        >
          <Icon name={icons.check}/>"Done"
        </button>
      }
      <PlanMenu lane={lane} plan={listed.plan} me={me}/>
    </div>
  }
}

pub view PlanButton(lane: Lane, on.open: PlanDialog) {
  <button aria-label="Plan a visit to {full_name(lane)}" on.click={on.open(:new_plan(lane))}>
    <Icon name={icons.calendar_plus}/>"Plan a visit"
  </button>
}

pub view PlanBadges(listed: ListedPlan) {
  <span class="badges">
    if listed.is_overdue { <span class="badge danger">"Overdue"</span>" " }
    if listed.days_needed == 0 {
      <span class="badge success">"Ready"</span>
    } else {
      <span class="badge warning">
        "Needs {listed.days_needed.with_noun("more day", "more days")} of tallies"
      </span>
    }
  </span>
}
