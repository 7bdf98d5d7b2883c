// A driver's own trip, or else the form for entering one.
import calls
import widgets/dialog
import ../../share/days { day_label }
import ../../share/geography { ListedTrack }
import ../../share/plans { Plan }
import ../../share/wording { hold_label, route_label, vehicle_label, window_label }
import ../../src/account
import ../../src/departures
import ../../src/going_alone
import ../../src/outlook
import ../../src/places
import ../../src/roadhouse
import ../../src/tracks
import ../../src/trips
import ./alone_card { AloneCard, GoAloneForm }
import ./out_card { OutCard }
import ./outlook_card { OutlookCard }
import ./place_card { SetbackNotice }
import ./trip_forms { NewTripForm }
import ./trip_layout { TripLayout }

view TripScreen() at "/trip" in TripLayout {
  live plan = await Server.trips.my_plan()
  live ahead = await Server.outlook.mine()
  live setback = await Server.places.my_setback()
  live hold = await Server.places.my_hold()
  live alone_on = await Server.going_alone.my_day()
  live last_trip = await Server.departures.my_last()
  live my_id = await Server.account.my_id()
  live my_name = await Server.account.my_name()
  live all_tracks = await Server.tracks.list()
  live today = await Server.roadhouse.today()

  <title>"My trip"</title>
  <div class="top stack">
    <h1>"My trip"</h1>
    if @setback is some(setback) { <SetbackNotice setback={setback}/> }
    for it in @all_tracks if it.id == @plan?.route.track_id and it.track.is_closed {
      <p class="alert danger">"{it.track.name} is closed for now. {it.track.conditions}"</p>
    }
    if @plan is none and @last_trip is some(last) and last.progress?.is_out() != true {
      <p class="muted last-trip">
        if last.went_alone { "You went alone towards" } else { "Your last convoy left for" }
        " {last.destination} on {day_label(last.day)}. "
        if last.progress?.ending is some(ending) {
          "The roadhouse has heard that you {ending.label}."
        } else {
          "Safe travels."
        }
      </p>
    }
  </div>
  if @plan is some(plan) {
    if @ahead is some(ahead) {
      <div class="stack">
        <OutlookCard
          outlook={ahead}
          plan={plan}
          my_id={@my_id}
          today={@today}
          is_held={@hold is not none}
        />
        if @alone_on is some(day) {
          <AloneCard day={day}/>
        } else if ahead.party.standing is not :confirmed(_) {
          <GoAloneForm plan={plan} today={@today}/>
        }
      </div>
    } else if @hold is some(hold) {
      <article class="card stack held">
        <h2>"You may be out on the track"</h2>
        <p class="muted">
          "{hold_label(hold)} Until then, you can't change your trip, withdraw it or take back going alone."
        </p>
      </article>
    } else {
      <article class="card stack">
        <h2>"Your last day has passed"</h2>
        <p class="muted">"Your trip is off the board. If you're still here, give it new days."</p>
      </article>
    }
    <PlanCard plan={plan} all_tracks={@all_tracks} is_held={@hold is not none}/>
  } else if @last_trip is some(last) and last.progress is some(progress) and progress.is_out() {
    <OutCard trip={last} progress={progress} my_id={@my_id} my_name={@my_name} today={@today}/>
  } else if @all_tracks.is_empty() {
    <p class="empty">"No tracks are listed yet. Ask the mechanic to add yours."</p>
  } else {
    <NewTripForm all_tracks={@all_tracks} today={@today}/>
  }
}

view PlanCard(plan: Plan, all_tracks: List<ListedTrack>, is_held: Bool) {
  live decision = calls.deciding_on(plan)

  <article class="card stack plan">
    <h2>"What you've put up"</h2>
    <dl class="facts">
      <div><dt>"Track"</dt><dd>{route_label(all_tracks, plan.route)}</dd></div>
      <div><dt>"Can leave"</dt><dd>{window_label(plan.window)}</dd></div>
      <div><dt>"Vehicle"</dt><dd>{vehicle_label(plan.vehicle)}</dd></div>
      if not plan.note.is_blank() { <div><dt>"Note"</dt><dd>{plan.note}</dd></div> }
    </dl>
    if not is_held {
      <footer class="row">
        <a class="button" href="/trip/edit">"Change my trip"</a>
        <button
          class="ghost"
          on.click={
            if await dialog.confirm(
              "Take your trip off the board?",
              accept: "Take me off",
              is_destructive: true,
            ) {
              await Server.trips.withdraw(@decision.seen)
            }
          }
        >
          "Take me off the board"
        </button>
      </footer>
    }
  </article>
}
