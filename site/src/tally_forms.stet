// The forms that add a tally and correct one.
import calls
import editing { Draft }
import time { Date }
import widgets/dialog
import widgets/toasts
import ../../src/lanes { Lane }
import ../../src/rounds { OwnTally }
import ../../src/tallies { Entry }
import ./day_field { DayField, DayInput }
import ./lane_picker { LanePicker, full_name }
import ./words { say }

// `last` is the collector's last tally in the lane, if they began by choosing one.
pub view NewTallyDialog(last: OwnTally?, today: Date, on.close) {
  fn save(entry: Entry) {
    await Server.tallies.add(entry)
    toasts.show(say(:saved(entry.separated, entry.served)), kind: :success)
    await on.close()
  }

  <dialog.Dialog aria-label={say(:new_tally)} on.close={on.close()}>
    <h2>{say(:new_tally)}</h2>
    // allow(unchecked-edit): It only adds a tally, and its first values are suggestions.
    <form on.submit={await save(form)}>
      <LanePicker initial={last?.lane}/>
      <DayField label={say(:day)} today={today}/>
      <div class="counts">
        <Count label={say(:homes_served)} name="served" value={last?.entry.served}/>
        <Count label={say(:homes_separating)} name="separated" autofocus={last is not none}/>
      </div>
      <footer>
        <button class="primary">{say(:save)}</button>
        <button type="button" on.click={on.close()}>{say(:cancel)}</button>
      </footer>
    </form>
  </dialog.Dialog>
}

// `round` has the lanes that the tally can be moved to.
pub view CorrectionDialog(own: OwnTally, round: List<Lane>, today: Date, on.close) {
  live saved = own.entry
  live decision = calls.deciding_on(@saved)
  live choices = if round.has(own.lane) { round } else { round + [own.lane] }
  var draft = Draft.of(own.entry)

  fn delete() {
    if await dialog.confirm(say(:confirm_delete), accept: say(:delete_it), is_destructive: true) {
      await Server.tallies.delete(@decision.seen)
      await on.close()
    }
  }

  <dialog.Dialog aria-label={say(:correct_tally)} on.close={on.close()}>
    <h2>{say(:correct_tally)}</h2>
    <form
      edits={edit @draft}
      key={(@saved.lane_id, @saved.day)}
      on.submit={
        await Server.tallies.correct(@saved.lane_id, @saved.day, form)
        await on.close()
      }
    >
      <label>
        {say(:lane)}
        <select value={edit @draft.lane_id}>
          for lane in @choices { <option value={lane.id}>{full_name(lane)}</option> }
        </select>
      </label>
      <DayInput label={say(:day)} today={today} value={edit @draft.day} max={today}/>
      <div class="counts">
        <Count label={say(:homes_served)} value={edit @draft.served}/>
        <Count label={say(:homes_separating)} value={edit @draft.separated} autofocus/>
      </div>
      <footer>
        <button class="primary">{say(:save)}</button>
        <button type="button" on.click={on.close()}>{say(:cancel)}</button>
        <button type="button" class="ghost danger end" on.click={await delete()}>
          {say(:delete)}
        </button>
      </footer>
    </form>
  </dialog.Dialog>
}

view Count(label: Str, ...input) {
  <div><label>{label} <input inputmode="numeric" autocomplete="off" required .../></label></div>
}
