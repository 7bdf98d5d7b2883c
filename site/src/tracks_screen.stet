// The tracks and their conditions. A mechanic can also add, edit and remove them, and put off their
// convoys.
import calls
import editing { Draft }
import icons { Icon }
import widgets/dialog
import widgets/relative_time { RelativeTime }
import ../../share/geography { ListedTrack, Track }
import ../../src/account
import ../../src/tracks
import ./layout { Field, Shell }
import ./put_off_dialog { PutOffDialog }

view TracksScreen() at "/tracks" in Shell {
  live listed = await Server.tracks.list()
  live is_mechanic = await Server.account.is_mechanic()
  var is_adding = false

  <title>"Tracks"</title>
  <header>
    <hgroup>
      <h1>"Tracks"</h1><p>"The latest that the workshop has heard about each one."</p>
    </hgroup>
    if @is_mechanic {
      <button class="primary" on.click={@is_adding = true}>
        <Icon name={icons.plus}/>"Add a track"
      </button>
    }
  </header>
  if @listed.is_empty() {
    <p class="empty">"No tracks are listed yet. The mechanic adds them."</p>
  }
  <div class="cards">
    for it in @listed { <TrackCard listed={it} may_edit={@is_mechanic}/> }
  </div>
  if @is_adding { <NewTrackDialog on.close={@is_adding = false}/> }
}

view TrackCard(listed: ListedTrack, may_edit: Bool) {
  live track = listed.track
  live decision = calls.deciding_on(listed)
  var is_editing = false
  var is_putting_off = false

  <article class="card stack track">
    <header class="row">
      <h2>{@track.name}</h2>
      if @track.is_closed {
        <span class="badge danger end">"Closed"</span>
      } else {
        <span class="badge success end">"Open"</span>
      }
    </header>
    <p class="muted">"{@track.first_end} ↔ {@track.second_end}"</p>
    if not @track.conditions.is_blank() { <p>{@track.conditions}</p> }
    <small class="muted">"Updated " <RelativeTime at={listed.updated_at} is_past={true}/></small>
    if may_edit {
      <footer class="row">
        <button class="small" aria-label="Edit {@track.name}" on.click={@is_editing = true}>
          "Edit"
        </button>
        <button
          class="small"
          aria-label="Put off its convoys: {@track.name}"
          on.click={@is_putting_off = true}
        >
          "Put off its convoys…"
        </button>
        <button
          class="small ghost"
          aria-label="Remove {@track.name}"
          on.click={
            if await dialog.confirm(
              "Remove {@track.name}?",
              accept: "Remove it",
              is_destructive: true,
            ) {
              await Server.tracks.remove(@decision.seen)
            }
          }
        >
          "Remove"
        </button>
      </footer>
    }
    if @is_editing {
      <EditTrackDialog listed={listed} on.close={@is_editing = false}/>
    }
    if @is_putting_off {
      <PutOffDialog listed={listed} on.close={@is_putting_off = false}/>
    }
  </article>
}

view NewTrackDialog(on.close) {
  var draft = Draft<Track>.blank()

  <dialog.Dialog aria-label="New track" on.close={on.close()}>
    <h2>"New track"</h2>
    <form
      edits={edit @draft}
      key={1}
      on.submit={
        _ = await Server.tracks.add(form)
        on.close()
      }
    >
      <TrackFields track={edit @draft} on.cancel={on.close()}/>
    </form>
  </dialog.Dialog>
}

view EditTrackDialog(listed: ListedTrack, on.close) {
  var draft = Draft.of(listed.track)

  <dialog.Dialog aria-label="Edit track" on.close={on.close()}>
    <h2>"Edit track"</h2>
    <form
      edits={edit @draft}
      key={listed.id}
      on.submit={
        await Server.tracks.update(listed.id, form)
        on.close()
      }
    >
      <TrackFields track={edit @draft} on.cancel={on.close()}/>
    </form>
  </dialog.Dialog>
}

view TrackFields(edit track: Draft<Track>, on.cancel) {
  <Field label="Name" value={edit @track.name} placeholder="Oodnadatta Track" required/>
  <div class="pair">
    <Field label="One end" value={edit @track.first_end} placeholder="Marree" required/>
    <Field label="The other end" value={edit @track.second_end} placeholder="Marla" required/>
  </div>
  <div><label>"Conditions" <textarea value={edit @track.conditions}></textarea></label></div>
  <label>
    <input type="checkbox" role="switch" checked={edit @track.is_closed}/> "Closed to traffic"
  </label>
  <footer>
    <button type="button" on.click={on.cancel()}>"Cancel"</button>
    <button class="primary">"Save"</button>
  </footer>
}
