// The form that records a visit, which several screens open.
import time { Date }
import widgets/dialog
import widgets/toasts
import ../../src/lanes { Lane }
import ../../src/visits
import ./day_field { DayField }
import ./lane_picker { LanePicker }

pub view VisitDialog(lane: Lane?, today: Date, on.close) {
  <dialog.Dialog aria-label="New visit" on.close={on.close()}>
    <h2>"New visit"</h2>
    // allow(unchecked-edit): It only adds a visit, and its first values are suggestions.
    <form
      on.submit={
        start = await Server.visits.record(form)
        announce(start)
        await on.close()
      }
    >
      <LanePicker initial={lane}/>
      <DayField label="Day you went door to door" today={today}/>
      <footer>
        <button class="primary">"Record visit"</button>
        <button type="button" on.click={on.close()}>"Cancel"</button>
      </footer>
    </form>
  </dialog.Dialog>
}

pub fn announce(start: Int?) {
  if start is some(percent) {
    toasts.show("Visit recorded. The lane starts from {percent}%.", kind: :success)
  } else {
    toasts.show(
      "Visit recorded. It can't be measured until someone adds tallies from the two weeks before it.",
      kind: :warning,
      duration: 12s,
    )
  }
}
