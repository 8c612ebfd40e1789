// The day of a new tally or visit, or of a plan.
import time { Date }
import ./layout { Field }
import ./words { say }

// A form can wait all night for a signal, so it keeps the day that it was opened with. It may also
// have been opened on a screen that was a day behind, so it asks for a second look.
pub view DayField(
  label: Str,
  today: Date,
  initial: Date? = none,
  earliest: Date? = none,
  latest: Date? = none,
) {
  var opened_on = today
  var suggested = initial else today

  <Field
    label={label}
    name="day"
    type="date"
    value={@suggested}
    min={earliest}
    max={latest else today}
    required
  />
  if today != @opened_on { <p class="alert warning" role="status">{say(:new_day)}</p> }
}
