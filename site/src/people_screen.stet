// The list of accounts, for mechanics and admins. For anyone else the query is refused, and they
// get the error page.
import text_search
import widgets/dialog
import widgets/toasts
import ../../share/wording { hold_label }
import ../../src/account
import ../../src/people { Loss, Person }
import ../../src/roles { Role }
import ./layout { Field, Shell }

view PeopleScreen(edit search: Text = "") at "/people" in Shell {
  live everyone = await Server.people.list()
  live is_admin = await Server.account.is_admin()
  live found = @everyone.filter(it => text_search.contains("{it.name} {it.email}", @search))

  <title>"People"</title>
  <h1>"People"</h1>
  <div class="main-and-side">
    <div class="card stack">
      <input
        type="search"
        aria-label="Search"
        placeholder="Search by name or email"
        value={edit @search}
      />
      if @found.is_empty() { <p class="muted">"Nobody matches that."</p> }
      <ul class="list">
        for person in @found { <PersonRow person={person} is_admin={@is_admin}/> }
      </ul>
    </div>
    <InviteForm is_admin={@is_admin}/>
  </div>
}

view InviteForm(is_admin: Bool) {
  <form
    class="card"
    on.submit={
      await Server.people.invite(form)
      form.reset()
    }
  >
    <h2>"Invite someone"</h2>
    <Field label="Their name" name="name" required autocomplete="off"/>
    <Field label="Their email" name="email" type="email" required autocomplete="off"/>
    <label>
      "Their role"
      <select name="role">
        for role in Role.all.filter(it => is_admin or it is :driver) key role {
          <option value={role}>{role.name}</option>
        }
      </select>
    </label>
    if is_admin {
      <p class="muted">"An admin can demote or disable any other admin, including you."</p>
    }
    <button class="primary">"Invite"</button>
  </form>
}

view PersonRow(person: Person, is_admin: Bool) {
  fn disable() {
    if person.hold is some(hold) { return toasts.show(hold_label(hold), kind: :error) }

    // Their trip may change while the question is open, so the server is sent what it said.
    told = person.loss
    if await dialog.confirm(
      "Disable {person.name}?",
      detail: effect_of_disabling(told),
      accept: "Disable them",
      is_destructive: true,
    ) {
      await Server.people.set_disabled(person.id, true, told)
    }
  }

  <li tabindex="-1">
    <div>
      {person.name}
      <small>
        "{person.email}, {person.role.name}"
        if person.is_invited { ", invited" }
      </small>
    </div>
    if person.may_change {
      for role in Role.all.filter(it => is_admin and it != person.role) key role {
        <button
          class="small"
          aria-label="Make {person.email} {role.name}"
          on.click={await Server.people.set_role(person.id, role)}
        >
          "Make {role.name}"
        </button>
      }
      verb = if person.is_disabled { "Enable" } else { "Disable" }
      <button
        class="small"
        aria-label="{verb} {person.email}"
        on.click={
          if person.is_disabled {
            await Server.people.set_disabled(person.id, false)
          } else {
            await disable()
          }
        }
      >
        {verb}
      </button>
      if person.is_invited {
        <button
          class="small"
          aria-label="Delete {person.email}"
          on.click={await Server.people.withdraw(person.id)}
        >
          "Delete"
        </button>
      }
    }
  </li>
}

fn effect_of_disabling(loss: Loss) -> Text {
  on_trip = " Their trip will be deleted for good, and Enable won't bring it back."
  "They'll be signed out." + match loss {
    :no_trip => ""
    :trip => on_trip
    :trip_and_convoy => "{on_trip} Their convoy will end."
    :own_report =>
      " They're out on the track, and will stay on the watch until a mechanic reports them in."
  }
}
