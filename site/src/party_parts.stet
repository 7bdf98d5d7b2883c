// Pieces that every screen uses to show a party.
import ../../share/parties { Party }

pub view StandingBadge(party: Party) {
  <span class="badge standing {party.standing.tone()}">
    match party.standing {
      :alone(_) => "Alone"
      :suggested => "Suggested"
    }
  </span>
}
