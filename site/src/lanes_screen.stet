// Every lane, and a form to add one.
import ../../src/account
import ../../src/lanes
import ./layout { Field, Shell }

view LanesScreen() at "/" in Shell {
  live me = await Server.account.me()
  live all = await Server.lanes.list()

  <title>"Lanes"</title>
  <h1>"Lanes"</h1>
  <ul class="list">
    for lane in @all { <li>"{lane.name}, {lane.area}"</li> }
  </ul>
  if @me.allowed.has(:add_lane) { <LaneForm/> }
}

view LaneForm() {
  <form
    on.submit={
      _ = await Server.lanes.add(form)
      form.reset()
    }
  >
    <Field label="Name" name="name" required/>
    <Field label="Area" name="area" required/>
    <button class="primary">"Add lane"</button>
  </form>
}
