// All that a mechanic can see of one driver.
import icons { Icon }
import widgets/dialog
import ../../share/parties { Driver }
import ../../share/wording { vehicle_label }
import ./contact_cards { ContactFacts }

pub view DriverFacts(driver: Driver) {
  <h2>{driver.name}</h2>
  <dl class="facts">
    <div><dt>"Vehicle"</dt><dd>{vehicle_label(driver.plan.vehicle)}</dd></div>
    <ContactFacts driver_id={driver.id}/>
  </dl>
}

pub view DetailsButton(driver: Driver) {
  var is_open = false

  <button
    class="ghost icon small"
    aria-label="About {driver.name}"
    title="Details"
    on.click={@is_open = true}
  >
    <Icon name={icons.id_card}/>
  </button>
  if @is_open {
    <dialog.Dialog aria-label={driver.name} on.close={@is_open = false}>
      <DriverFacts driver={driver}/>
      <footer><button on.click={@is_open = false}>"Close"</button></footer>
    </dialog.Dialog>
  }
}
