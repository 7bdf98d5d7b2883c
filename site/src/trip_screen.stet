// A driver's own trip, or else the form for entering one.
import calls
import widgets/dialog
import ../../share/days { day_label }
import ../../share/geography { ListedTrack }
import ../../share/parties { Hold }
import ../../share/plans { Plan }
import ../../share/progress { Progress }
import ../../share/wording { hold_label, route_label, vehicle_label, window_label }
import ../../src/departures { LastTrip }
import ../../src/my_trip { MyTrip }
import ../../src/outlook { Outlook }
import ../../src/tracks
import ../../src/trips
import ./alone_card { AloneCard, GoAloneForm }
import ./out_card { OutCard }
import ./outlook_card { OutlookCard }
import ./place_card { SetbackNotice }
import ./trip_forms { NewTripForm }
import ./trip_layout { TripLayout }

view TripScreen() at "/trip" in TripLayout {
  live trip = await Server.my_trip.show()
  live ahead = await Server.outlook.mine()
  live all_tracks = await Server.tracks.list()
  live stage = stage_of(@trip, @ahead, @all_tracks)

  <title>"My trip"</title>
  <div class="top stack">
    <h1>"My trip"</h1>
    if @trip.setback is some(setback) { <SetbackNotice setback={setback}/> }
    for it in @all_tracks if it.id == @trip.plan?.route.track_id and it.track.is_closed {
      <p class="alert danger">"{it.track.name} is closed for now. {it.track.conditions}"</p>
    }
    if @stage is :no_tracks | :no_trip and @trip.last is some(last) { <LastTripNote last={last}/> }
  </div>
  match @stage {
    :on_board(plan, outlook) => <OnBoardCards trip={@trip} plan={plan} outlook={outlook}/>
    :held_alone(hold) => <HeldAloneCard hold={hold}/>
    :lapsed => <LapsedCard/>
    :out(last, progress) => <OutCard
      trip={last}
      progress={progress}
      my_id={@trip.my_id}
      my_name={@trip.my_name}
      today={@trip.today}
    />
    :no_tracks => <p class="empty">"No tracks are listed yet. Ask the mechanic to add yours."</p>
    :no_trip => <NewTripForm all_tracks={@all_tracks} today={@trip.today}/>
  }
  if @trip.plan is some(plan) {
    <PlanCard plan={plan} all_tracks={@all_tracks} is_held={@trip.hold is not none}/>
  }
}

// Each has its own main card. A driver who is held in a convoy is still on the board.
type Stage =
  | on_board(Plan, Outlook)
  | held_alone(Hold)
  | lapsed
  | out(LastTrip, Progress)
  | no_tracks
  | no_trip

fn stage_of(trip: MyTrip, ahead: Outlook?, all_tracks: [ListedTrack]) -> Stage {
  match (trip.plan, ahead, trip.hold) {
    (some(plan), some(outlook), _) => :on_board(plan, outlook)
    (some(_), none, some(hold)) => :held_alone(hold)
    (some(_), none, none) => :lapsed
    _ if trip.last is some(last) and last.progress is some(it) and it.is_out() => :out(last, it)
    _ if all_tracks.is_empty() => :no_tracks
    else => :no_trip
  }
}

view LastTripNote(last: LastTrip) {
  <p class="muted last-trip">
    if last.went_alone { "You went alone towards" } else { "Your last convoy left for" }
    " {last.destination} on {day_label(last.day)}. "
    if last.progress?.ending is some(ending) {
      "The roadhouse has heard that you {ending.label}."
    } else {
      "Safe travels."
    }
  </p>
}

view OnBoardCards(trip: MyTrip, plan: Plan, outlook: Outlook) {
  <div class="stack">
    <OutlookCard
      outlook={outlook}
      plan={plan}
      my_id={trip.my_id}
      today={trip.today}
      is_held={trip.hold is not none}
    />
    if trip.alone_on is some(day) {
      <AloneCard day={day}/>
    } else if outlook.party.standing is not :confirmed(_) {
      <GoAloneForm plan={plan} today={trip.today}/>
    }
  </div>
}

view HeldAloneCard(hold: Hold) {
  <article class="card stack held">
    <h2>"You may be out on the track"</h2>
    <p class="muted">
      "{hold_label(hold)} Until then, you can't change your trip, withdraw it or take back going alone."
    </p>
  </article>
}

view LapsedCard() {
  <article class="card stack">
    <h2>"Your last day has passed"</h2>
    <p class="muted">"Your trip is off the board. If you're still here, give it new days."</p>
  </article>
}

view PlanCard(plan: Plan, all_tracks: List<ListedTrack>, is_held: Bool) {
  live decision = calls.deciding_on(plan)

  <article class="card stack plan">
    <h2>"What you've put up"</h2>
    <dl class="facts">
      <div><dt>"Track"</dt><dd>{route_label(all_tracks, plan.route)}</dd></div>
      <div><dt>"Can leave"</dt><dd>{window_label(plan.window)}</dd></div>
      <div><dt>"Vehicle"</dt><dd>{vehicle_label(plan.vehicle)}</dd></div>
      if not plan.note.is_blank() { <div><dt>"Note"</dt><dd>{plan.note}</dd></div> }
    </dl>
    if not is_held {
      <footer class="row">
        <a class="button" href="/trip/edit">"Change my trip"</a>
        <button
          class="ghost"
          on.click={
            if await dialog.confirm(
              "Take your trip off the board?",
              accept: "Take me off",
              is_destructive: true,
            ) {
              await Server.trips.withdraw(@decision.seen)
            }
          }
        >
          "Take me off the board"
        </button>
      </footer>
    }
  </article>
}
