// Making a plan, changing one, and marking one as done.
import calls { Seen }
import icons { Icon }
import locale
import time { Date }
import widgets/dialog
import widgets/menus { MenuItem }
import widgets/toasts
import ../../share/planning { max_days_ahead }
import ../../src/account { Me }
import ../../src/lanes { Lane }
import ../../src/people
import ../../src/plans { Plan }
import ./day_field { DayField }
import ./lane_picker { full_name }
import ./visit_form

pub fn who_and_when(plan: Plan) -> Text { "{plan.worker} on {locale.date(plan.day)}" }

// `done` has the plan as it was when "Done" was pressed.
pub type PlanDialog = new_plan(Lane) | done(Lane, Plan)

// A screen keeps the dialog that's `open`, and draws this once. In a row, or with `dialog.confirm`,
// the dialog would go with its button if someone else made or ended the lane's plan meanwhile.
// It names the lane as it was when it was opened, unless the screen passes `lane_now`.
pub view PlanDialogs(edit open: PlanDialog?, me: Me, lane_now: Lane? = none) {
  if @open is some(:new_plan(lane)) {
    <NewPlanDialog key={lane.id} lane={lane_now else lane} me={me} on.close={@open = none}/>
  } else if @open is some(:done(lane, plan)) {
    <DoneDialog key={plan.revision} lane={lane_now else lane} plan={plan} on.close={@open = none}/>
  }
}

view NewPlanDialog(lane: Lane, me: Me, on.close) {
  var worker_id = me.id

  <dialog.Dialog aria-label="New plan" on.close={on.close()}>
    <hgroup><h2>"New plan"</h2><p>{full_name(lane)}</p></hgroup>
    // allow(unchecked-edit): It only adds a plan, and its first values are suggestions.
    <form
      on.submit={
        await Server.plans.make(lane.id, @worker_id, form)
        toasts.show("Visit planned.", kind: :success)
        await on.close()
      }
    >
      <PlanDayField today={me.today}/>
      if me.allowed.has(:manage) { <WorkerField id={edit @worker_id}/> }
      <Buttons accept="Plan visit" on.close={on.close()}/>
    </form>
  </dialog.Dialog>
}

view DoneDialog(lane: Lane, plan: Plan, on.close) {
  <dialog.Dialog aria-label="Mark this plan as done" on.close={on.close()}>
    <h2>"Was {full_name(lane)} visited on {locale.date(plan.day)}?"</h2>
    <p>
      "This ends {plan.worker}'s plan, and records the visit in your name. For any other day, use “Record a visit”."
    </p>
    <form
      on.submit={
        // allow(unchecked-edit): This is the plan that the question names, and no refresh changes it.
        start = await Server.plans.mark_done(Seen.of(plan)) catch e {
          if e.code != "changed_elsewhere" { fail e }
          fail calls.invalid("That plan has changed since you saw it. Go back and check it.")
        }
        visit_form.announce(start)
        await on.close()
      }
    >
      <Buttons accept="Yes, it's done" on.close={on.close()}/>
    </form>
  </dialog.Dialog>
}

type Change = moving | handing_over

pub view PlanMenu(lane: Lane, plan: Plan, me: Me) {
  live decision = calls.deciding_on(plan)
  var change: Change? = none
  var worker_id = ""

  fn cancel() {
    question = "Cancel the plan for {lane.name}?"
    if await dialog.confirm(
      question,
      "It's for {who_and_when(plan)}.",
      accept: "Cancel the plan",
      decline: "Keep it",
      is_destructive: true,
    ) {
      await Server.plans.cancel(@decision.seen)
    }
  }

  <menus.Menu class="ghost icon" aria-label="Change the plan for {full_name(lane)}">
    view label() { <Icon name={icons.ellipsis}/> }
    <MenuItem on.click={@change = :moving}>"Move to another day"</MenuItem>
    if me.allowed.has(:manage) {
      <MenuItem
        on.click={
          @worker_id = plan.worker_id
          @change = :handing_over
        }
      >
        "Hand to another worker"
      </MenuItem>
    }
    <MenuItem on.click={await cancel()}>"Cancel this plan"</MenuItem>
  </menus.Menu>
  if @change is some(chosen) {
    <dialog.Dialog aria-label="Change this plan" on.close={@change = none}>
      <hgroup><h2>"Change this plan"</h2><p>"{full_name(lane)}: {who_and_when(plan)}"</p></hgroup>
      if chosen is :moving {
        <form
          on.submit={
            await Server.plans.move(@decision.seen, form)
            if @change == chosen { @change = none }
          }
        >
          <PlanDayField today={me.today} planned={plan.day}/>
          <Buttons accept="Move it" on.close={@change = none}/>
        </form>
      } else {
        <form
          on.submit={
            await Server.plans.hand_over(@decision.seen, @worker_id)
            if @change == chosen { @change = none }
          }
        >
          <WorkerField id={edit @worker_id}/>
          <Buttons accept="Hand it over" on.close={@change = none}/>
        </form>
      }
    </dialog.Dialog>
  }
}

// Here, "Cancel" could be taken to cancel the plan.
view Buttons(accept: Str, on.close) {
  <footer>
    <button class="primary">{accept}</button>
    <button type="button" on.click={on.close()}>"Go back"</button>
  </footer>
}

view PlanDayField(today: Date, planned: Date? = none) {
  <DayField
    label="Day of the visit"
    today={today}
    initial={if planned is some(day) and day > today { day } else { today }}
    earliest={today}
    latest={today.plus_days(max_days_ahead)}
  />
}

// It's only for coordinators, who may see the email addresses that tell namesakes apart.
view WorkerField(edit id: Text) {
  live everyone = Server.people.list()

  workers = (@everyone else return).filter(person => person.is_worker)

  <div>
    <label>
      "Who goes"
      <select value={edit @id}>
        for worker in workers.sorted_by(it => it.name.lower_ascii()) {
          has_namesake = workers.count(other => other.name == worker.name) > 1
          <option value={worker.id}>
            {if has_namesake { "{worker.name} ({worker.email})" } else { worker.name }}
          </option>
        }
      </select>
    </label>
  </div>
}
