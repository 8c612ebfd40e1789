// The forms for a lane's own details.
import widgets/dialog
import ../../src/lanes
import ./layout { Field }

pub view NewLaneDialog(on.close) {
  <dialog.Dialog aria-label="New lane" on.close={on.close()}>
    <h2>"New lane"</h2>
    <form
      on.submit={
        _ = await Server.lanes.add(form)
        await on.close()
      }
    >
      <Field label="Lane name" name="name" required autocomplete="off"/>
      <Field label="Area or ward" name="area" required/>
      <p class="muted">"Name it after a street or a landmark, and never after a household."</p>
      <footer>
        <button class="primary">"Add lane"</button>
        <button type="button" on.click={on.close()}>"Cancel"</button>
      </footer>
    </form>
  </dialog.Dialog>
}
