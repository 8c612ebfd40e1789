// The forms for a lane's own details.
import calls
import editing { Draft }
import icons { Icon }
import text_search
import widgets/combobox { Combobox }
import widgets/dialog
import widgets/menus { MenuItem }
import ../../src/lanes { Lane, LaneDetails }
import ../../src/overview
import ./area_filter
import ./layout { Field }

pub view NewLaneDialog(on.close) {
  var draft = Draft<LaneDetails>.blank()

  <dialog.Dialog aria-label="New lane" on.close={on.close()}>
    <h2>"New lane"</h2>
    <form
      edits={edit @draft}
      key={1}
      on.submit={
        _ = await Server.lanes.add(form)
        await on.close()
      }
    >
      <LaneFields lane={edit @draft}/>
      <footer>
        <button class="primary">"Add lane"</button>
        <button type="button" on.click={on.close()}>"Cancel"</button>
      </footer>
    </form>
  </dialog.Dialog>
}

// What a coordinator can do to a lane.
pub view LaneMenu(lane: Lane) {
  live decision = calls.deciding_on(lane)
  var is_renaming = false

  fn close() {
    detail = "It won't take new tallies or visits, or be listed as slipped, and any plan for it ends. Its past stays in the curve."
    if await dialog.confirm("Close {lane.name}?", detail, accept: "Close it") {
      await Server.lanes.set_closed(@decision.seen, true)
    }
  }

  <menus.Menu class="icon" aria-label="Change this lane">
    view label() { <Icon name={icons.ellipsis}/> }
    <MenuItem on.click={@is_renaming = true}>"Rename"</MenuItem>
    if lane.is_closed {
      <MenuItem on.click={await Server.lanes.set_closed(@decision.seen, false)}>"Reopen"</MenuItem>
    } else {
      <MenuItem on.click={await close()}>"Close this lane"</MenuItem>
    }
  </menus.Menu>
  if @is_renaming {
    <RenameDialog lane={lane} on.close={@is_renaming = false}/>
  }
}

view RenameDialog(lane: Lane, on.close) {
  var draft = Draft.of(LaneDetails { name: lane.name, area: lane.area })

  <dialog.Dialog aria-label="Rename this lane" on.close={on.close()}>
    <h2>"Rename this lane"</h2>
    <form
      edits={edit @draft}
      key={lane.id}
      on.submit={
        await Server.lanes.rename(lane.id, form)
        await on.close()
      }
    >
      <LaneFields lane={edit @draft}/>
      <footer>
        <button class="primary">"Save"</button>
        <button type="button" on.click={on.close()}>"Cancel"</button>
      </footer>
    </form>
  </dialog.Dialog>
}

// The areas that are in use are suggested, so that each keeps one spelling.
view LaneFields(edit lane: Draft<LaneDetails>) {
  live areas = Server.overview.areas()
  live in_use = @areas.map(known => area_filter.names_in(known, :letter_by_letter)) else []
  live typed = @lane.area.text()

  <Field label="Lane name" value={edit @lane.name} required autocomplete="off"/>
  <div>
    <label>
      "Area or ward"
      <Combobox
        form-part={edit @lane.area}
        text={@typed}
        options={@in_use.filter(area => area != @typed and text_search.contains(area, @typed))}
        no_options=""
        required
        on.input={editing.enter(edit @lane.area, value)}
        on.pick={editing.enter(edit @lane.area, value)}
      >
        view row(area) { "{area}" }
      </Combobox>
    </label>
  </div>
  <p class="muted">"Name a lane after a street or a landmark, and never after a household."</p>
}
