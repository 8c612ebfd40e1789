// The day of a tally, a visit or a plan. Every form gets its day's field from here.
import time { Date }
import ./layout { Field }
import ./words { say }

// A form can wait all night for a signal, so it keeps the day that it was opened with.
pub view DayField(
  label: Str,
  today: Date,
  initial: Date? = none,
  earliest: Date? = none,
  latest: Date? = none,
) {
  var suggested = initial else today

  <DayInput
    label={label}
    today={today}
    name="day"
    value={@suggested}
    min={earliest}
    max={latest else today}
  />
}

// Asks for a second look once a new day has begun, since the form may have been opened on a screen
// that was a day behind. A form that edits a draft ties this to the draft's day.
pub view DayInput(label: Str, today: Date, ...Field) {
  var opened_on = today

  <Field label={label} type="date" required .../>
  if today != @opened_on { <p class="alert warning" role="status">{say(:new_day)}</p> }
}
