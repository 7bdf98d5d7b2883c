// The forms in which a driver enters a trip and changes it.
import editing { Draft }
import router
import time { Date }
import ../../share/geography { Direction, ListedTrack, Route }
import ../../share/plans { Plan, VehicleKind, Window }
import ../../src/account
import ../../src/outlook
import ../../src/tracks
import ../../src/trips
import ./layout { Field }
import ./outlook_card { Preview }
import ./trip_layout { TripLayout }

pub view NewTripForm(all_tracks: List<ListedTrack>, today: Date) {
  var draft = Draft<Plan>.blank().preset((edit new) => new.window.earliest.set(today))

  <form
    class="card trip-form"
    edits={edit @draft}
    key={1}
    on.submit={await Server.trips.enter(form)}
  >
    <PlanFields plan={edit @draft} all_tracks={all_tracks}/>
    <footer><button class="primary">"Put me on the board"</button></footer>
  </form>
}

view EditTripScreen() at "/trip/edit" in TripLayout {
  live plan = await Server.trips.my_plan()
  live all_tracks = await Server.tracks.list()

  <title>"Change my trip"</title>
  <h1 class="top">"Change my trip"</h1>
  if @plan is some(plan) {
    <EditTripForm saved={plan} all_tracks={@all_tracks}/>
  } else {
    <p class="empty">"You have no trip on the board. " <a href="/trip">"Enter one"</a></p>
  }
}

view EditTripForm(saved: Plan, all_tracks: List<ListedTrack>) {
  var draft = Draft.of(saved)

  <form
    class="card trip-form"
    edits={edit @draft}
    key={1}
    on.submit={
      await Server.trips.change(form)
      router.push("/trip")
    }
  >
    <PlanFields plan={edit @draft} all_tracks={all_tracks}/>
    <footer>
      <button type="button" on.click={router.push("/trip")}>"Cancel"</button>
      <button class="primary">"Save my trip"</button>
    </footer>
  </form>
}

view PlanFields(edit plan: Draft<Plan>, all_tracks: List<ListedTrack>) {
  live chosen = all_tracks.first_where(it => it.id == @plan.route.track_id.text())?.track

  // A direction that was chosen for one track means nothing on another. A blank one is left alone,
  // since a form whose handler has changed the draft isn't filled in again after a reload.
  fn forget_direction() {
    if @plan.route.direction.value() is not none {
      @plan.route.direction = Draft<Direction>.blank()
    }
  }

  <h2>"Where are you headed?"</h2>
  <div>
    <label>
      "Track"
      <select value={edit @plan.route.track_id} required on.change={forget_direction()}>
        <option value="">"Choose a track"</option>
        for it in all_tracks { <option value={it.id}>{it.track.name}</option> }
      </select>
    </label>
  </div>
  if @chosen is some(track) {
    <fieldset class="pair choices" aria-label="Direction">
      for direction in Direction.all {
        <label>
          <input type="radio" value={direction.name} checked={edit @plan.route.direction}/>
          "To {track.destination(direction)}"
        </label>
      }
    </fieldset>
    if track.is_closed {
      <p class="alert danger">"This track is closed for now. {track.conditions}"</p>
    }
  }

  <h2>"When could you leave?"</h2>
  <div class="pair">
    <Field label="Earliest day" type="date" value={edit @plan.window.earliest} required/>
    <Field label="Latest day" type="date" value={edit @plan.window.latest} required/>
  </div>
  <div role="status">
    if @plan.route.value() is some(route) and @plan.window.value() is some(window) {
      <LivePreview route={route} window={window}/>
    }
  </div>

  <h2>"What are you driving?"</h2>
  <Field label="Vehicle" value={edit @plan.vehicle.model} placeholder="White LandCruiser" required/>
  <div class="pair">
    <label>
      "Kind"
      <select value={edit @plan.vehicle.kind}>
        for kind in VehicleKind.all { <option value={kind.name}>{kind.label}</option> }
      </select>
    </label>
    <Field label="People aboard" type="number" min="1" value={edit @plan.vehicle.people} required/>
  </div>
  <Field
    label="Note for the other drivers"
    value={edit @plan.note}
    placeholder="Slow on sand. Carrying a winch."
  />
}

view LivePreview(route: Route, window: Window) {
  live ahead = Server.outlook.preview(route, window)
  live my_id = Server.account.my_id()

  if @ahead is some(some(ahead)) and @my_id is some(my_id) {
    <Preview outlook={ahead} my_id={my_id}/>
  }
}
