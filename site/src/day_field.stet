// The day of a new tally or visit.
import time { Date }
import ./layout { Field }
import ./words { say }

// A form can wait all night for a signal, so it keeps the day that it was opened with. It may also
// have been opened on a screen that was a day behind, so it asks for a second look.
pub view DayField(label: Str, today: Date) {
  var opened_on = today

  <Field label={label} name="day" type="date" value={@opened_on} max={today} required/>
  if today != @opened_on { <p class="alert warning" role="status">{say(:new_day)}</p> }
}
