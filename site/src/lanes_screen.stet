// Every lane, and a form to add one.
import ../../src/lanes
import ./layout { Field, Layout }

view LanesScreen() at "/" in Layout {
  live all = await Server.lanes.list()

  <title>"Lanes"</title>
  <header>
    <h1>"Lanes"</h1>
    <button on.click={Server.sign_out("/")}>"Sign out"</button>
  </header>
  <ul class="list">
    for lane in @all { <li>"{lane.name}, {lane.area}"</li> }
  </ul>
  <form
    on.submit={
      _ = await Server.lanes.add(form)
      form.reset()
    }
  >
    <Field label="Name" name="name" required/>
    <Field label="Area" name="area" required/>
    <button class="primary">"Add lane"</button>
  </form>
}
