// One line at the top of the board, about the reader's own trip.
import time { Date }
import ../../share/parties { Party }
import ../../share/wording { near_day_label, wait_label }

pub view MyNews(party: Party, my_id: Str, today: Date) {
  live is_asked = party.is_waiting_on(my_id) and party.day >= today
  live day = near_day_label(party.day, today)

  <div class="my-news {party.standing.tone()}">
    <p>
      match party.standing {
        :alone(wait) => {
          <strong>"You're alone so far."</strong> " {wait_label(wait)}"
        }
        :suggested => {
          <strong>"You have company for {@day}."</strong> " The mechanic hasn't confirmed it yet."
        }
        :confirmed(_) => {
          <strong>"Your convoy is confirmed for {@day}."</strong>
          if @is_asked { " A place is being held for you." }
        }
      }
    </p>
    <a class="button" class.primary={@is_asked} href="/trip">
      if @is_asked { "Answer now" } else { "See my trip" }
    </a>
  </div>
}
