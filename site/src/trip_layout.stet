// Goes around My trip and the screen that changes a trip.
import ../../src/contacts
import ./contact_cards { ContactForm }
import ./layout { Shell }

// A form loses its typing when it stops being drawn, so this one is outside all that can change.
// A screen draws a `top` and one main part, and may add a `plan`.
pub view TripLayout(children: view()) in Shell {
  live contact = await Server.contacts.mine()

  <div class="trip">
    children()
    <ContactForm saved={@contact}/>
  </div>
}
