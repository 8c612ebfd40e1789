// A lane's plan, as several screens show it.
import icons { Icon }
import ../../src/account { Me }
import ../../src/lanes { Lane }
import ../../src/plans { ListedPlan }
import ./lane_picker { full_name }
import ./plan_forms { NewPlanDialog, PlanMenu, who_and_when }

// Shows the lane's plan, or offers to make one.
pub view PlanOrOffer(lane: Lane, listed: ListedPlan?, me: Me) {
  var is_planning = false

  if listed is some(found) {
    <div class="plan">
      <p><span>"Planned for {who_and_when(found.plan)}"</span>" "<PlanBadges listed={found}/></p>
      if found.may_change { <PlanMenu lane={lane} plan={found.plan} me={me}/> }
    </div>
  } else if me.allowed.has(:plan) and not lane.is_closed {
    <div class="offer"><PlanButton lane={lane} on.plan={@is_planning = true}/></div>
  }
  if @is_planning {
    <NewPlanDialog lane={lane} me={me} on.close={@is_planning = false}/>
  }
}

pub view PlanButton(lane: Lane, on.plan) {
  <button aria-label="Plan a visit to {full_name(lane)}" on.click={on.plan()}>
    <Icon name={icons.calendar_plus}/>"Plan a visit"
  </button>
}

pub view PlanBadges(listed: ListedPlan) {
  <span class="badges">
    if listed.is_overdue { <span class="badge danger">"Overdue"</span>" " }
    if listed.days_needed == 0 {
      <span class="badge success">"Ready"</span>
    } else {
      <span class="badge warning">
        "Needs {listed.days_needed.with_noun("more day", "more days")} of tallies"
      </span>
    }
  </span>
}
