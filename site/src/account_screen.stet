// A user's own account. An admin also sets up the roadhouse here.
import editing { Draft }
import widgets/toasts
import ../../share/days { TimeZone }
import ../../src/account
import ../../src/roadhouse { Roadhouse }
import ./layout { Field, Shell }

view AccountScreen() at "/account" in Shell {
  live name = await Server.account.my_name()
  live is_admin = await Server.account.is_admin()

  <title>"Your account"</title>
  <header><hgroup><h1>"Your account"</h1><p>"You're on the board as {@name}."</p></hgroup></header>
  <div class="cards">
    <PasswordForm/>
    if @is_admin { <RoadhouseSettings/> }
  </div>
}

view PasswordForm() {
  var is_changed = false

  <form
    class="card"
    on.submit={
      @is_changed = false
      await Server.account.change_password(form)
      form.reset()
      @is_changed = true
    }
  >
    <h2>"Password"</h2>
    <Field
      label="Current password"
      name="old_password"
      type="password"
      required
      autocomplete="current-password"
    />
    <Field
      label="New password"
      name="new_password"
      type="password"
      required
      autocomplete="new-password"
    />
    <footer>
      <button>"Change password"</button>
      <p role="status">
        if @is_changed { "Your password has been changed." }
      </p>
    </footer>
  </form>
}

view RoadhouseSettings() {
  live saved = Server.roadhouse.settings()

  if @saved is some(saved) { <RoadhouseForm saved={saved}/> }
}

view RoadhouseForm(saved: Roadhouse) {
  var draft = Draft.of(saved)

  <form
    class="card"
    edits={edit @draft}
    key={1}
    on.submit={
      await Server.roadhouse.update(form)
      toasts.show("The roadhouse is saved.", kind: :success)
    }
  >
    <h2>"The roadhouse"</h2>
    <Field label="Roadhouse's name" value={edit @draft.name} required/>
    <label>
      "Time zone"
      <select value={edit @draft.time_zone}>
        for choice in TimeZone.all { <option value={choice.name}>{choice.label}</option> }
      </select>
    </label>
    <footer><button>"Save the roadhouse"</button></footer>
  </form>
}
