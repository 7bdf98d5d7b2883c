// Pieces that every screen uses to show a party.
import avatar { Avatar }
import ../../share/parties { Driver, Party }
import ../../share/wording { vehicle_label, window_label }

pub view StandingBadge(party: Party) {
  <span class="badge standing {party.standing.tone()}">
    match party.standing {
      :alone(_) => "Alone"
      :suggested => "Suggested"
      :confirmed(_) => "Confirmed"
    }
  </span>
}

pub view AcceptanceBadge(party: Party, driver: Driver) {
  if party.standing is :confirmed(_) {
    <span class="badge acceptance" class.success={driver.has_accepted}>
      if driver.has_accepted { "Accepted" } else { "Yet to accept" }
    </span>
  }
}

// `tag` is drawn beside each driver's name, and `controls` at the end of their row.
pub view DriverList(
  party: Party,
  my_id: Str = "",
  tag: view(Driver) = view(_) {},
  controls: view(Driver) = view(_) {},
) {
  <ul class="drivers">
    for driver in party.drivers {
      <DriverRow driver={driver} is_me={driver.id == my_id} tag={tag}>
        <AcceptanceBadge party={party} driver={driver}/>
        controls(driver)
      </DriverRow>
    }
  </ul>
}

// `route` is for a row that isn't in a card, which would give it.
pub view DriverRow(
  driver: Driver,
  route: Str = "",
  is_me: Bool = false,
  tag: view(Driver) = view(_) {},
  children: view(),
) {
  <li>
    <Avatar name={driver.name}/>
    <div class="about">
      if not route.is_empty() { <span class="eyebrow">{route}</span> }
      <strong>
        {driver.name} if is_me { " (you)" }
        tag(driver)
      </strong>
      <small class="muted">{vehicle_label(driver.plan.vehicle)}</small>
      <small class="muted">"Can leave {window_label(driver.plan.window)}"</small>
      if not driver.plan.note.is_blank() { <small>"“{driver.plan.note}”"</small> }
    </div>
    <div class="controls">children()</div>
  </li>
}
