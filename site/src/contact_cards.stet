// A driver's private details, as they edit them and as a mechanic reads them.
import editing { Draft }
import icons { Icon }
import widgets/toasts
import ../../src/contacts
import ../../src/state { Contact }
import ./layout { Field }

pub view ContactForm(saved: Contact) {
  var draft = Draft.of(saved)

  <form
    class="card details"
    edits={edit @draft}
    key={1}
    data-never-store=""
    on.submit={
      await Server.contacts.update(form)
      toasts.show("Your details are saved.", kind: :success)
    }
  >
    <hgroup>
      <h2 class="row"><Icon name={icons.lock}/>"For emergencies"</h2>
      <p>
        "Only the roadhouse's mechanics and admins can see these. The roadhouse hears of overdue drivers, but nobody calls for help automatically, so tell someone when to expect you."
      </p>
    </hgroup>
    <div class="pair">
      <Field label="Number plate" value={edit @draft.plate}/>
      <Field label="Mobile or sat phone" type="tel" value={edit @draft.phone}/>
    </div>
    <Field label="Emergency contact" value={edit @draft.next_of_kin} placeholder="Name and number"/>
    <footer>
      <p class="row" role="status">
        if @draft.value() != saved { <span class="badge warning">"Not saved yet."</span> }
      </p>
      <button>"Save my details"</button>
    </footer>
  </form>
}

pub view ContactFacts(driver_id: Str) {
  live contact = Server.contacts.of_driver(driver_id)

  if @contact is some(contact) {
    <Fact name="Number plate" given={contact.plate}/>
    <Fact name="Phone" given={contact.phone}/>
    <Fact name="Emergency contact" given={contact.next_of_kin}/>
  }
}

view Fact(name: Str, given: Str) {
  <div>
    <dt>{name}</dt>
    if given.is_blank() { <dd class="muted">"Not given"</dd> } else { <dd>{given}</dd> }
  </div>
}
