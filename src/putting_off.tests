import calls { Edit, Seen }
import tasks
import time { TimeOfDay }
import server/scenarios { TestClient, wait }
import ../share/days { day_label, march, time_label }
import ../share/geography { Route }
import ../share/parties { Arrangements }
import ../share/plans { plan_for }
import ./account { signed_in }
import ./convoys
import ./departures { send_off }
import ./main { play }
import ./places { accept_place, place_of }
import ./trips { Scene, driver, plan_of, set_scene }
import ./workshop { party_of }
import ./board

with scenarios

fn leaving(day: Int, hour: Int, minute: Int = 0, note: Str = "") -> Arrangements {
  Arrangements { day: march(day), time: TimeOfDay.of(hour, minute, 0) else never, note }
}

// Confirms a convoy of new drivers, who can all leave from 1 March until `latest`.
fn confirm_new(
  mick: TestClient,
  names: [Str],
  route: Route,
  arrangements: Arrangements,
  latest: Int = 12,
) -> List<TestClient> {
  drivers = names.map(name => driver(name, route, 1, latest))
  party = party_of(mick, names[0])
  mick.send(Server.workshop.confirm(Seen.of(party), party.drivers.map(it => it.id), arrangements))
  drivers
}

// Confirms the four convoys that the ticket's cases start with, and gives Ann, Bo, Cy and Di. The
// later ones come first, so that the order of their ids isn't that of their days.
fn four_convoys(scene: Scene, latest: Int = 12) -> List<TestClient> {
  Scene { mick, north, south, west } = scene
  others = confirm_new(mick, ["Gus", "Hal"], west, leaving(2, 7), latest: latest)
    + confirm_new(mick, ["Eve", "Fay"], north, leaving(6, 7), latest: latest)
  second = confirm_new(mick, ["Cy", "Di"], south, leaving(4, 8), latest: latest)
  first = confirm_new(
    mick,
    ["Ann", "Bo"],
    north,
    leaving(2, 6, minute: 30, note: "UHF 18"),
    latest: latest,
  )
  for client in others + first + second[..1] { accept_place(client) }
  first + second
}

// Gives each confirmed convoy in order of name, with a tick for each driver who has accepted.
fn convoys_of(client: TestClient) -> List<Text> {
  client.send(Server.board.show()).parties
    .filter_map(party => {
      :confirmed(it) = party.standing else return none
      names = party.drivers.map(one => "{one.name}{if one.has_accepted { "✓" } else { "" }}")
      some(Text("{names.join(" ")}: {day_label(it.day)} {time_label(it.time)} {it.note}".trim()))
    })
    .sorted()
}

const ann_at_first = "Ann✓ Bo✓: Tue 2 Mar 6:30 am UHF 18"
const cy_at_first = "Cy✓ Di: Thu 4 Mar 8:00 am"
const eve_at_first = "Eve✓ Fay✓: Sat 6 Mar 7:00 am"
const gus_at_first = "Gus✓ Hal✓: Tue 2 Mar 7:00 am"
const ann_put_off = "Ann Bo: Sat 6 Mar 6:30 am UHF 18"
const cy_put_off = "Cy Di: Sat 6 Mar 8:00 am"
const at_first: List<Text> = [ann_at_first, cy_at_first, eve_at_first, gus_at_first]

// These drivers' convoys, as they are now.
pub fn as_listed(client: TestClient, names: [Str]) -> List<Listed> {
  names.map(name => party_of(client, name)).map(party => Listed { id: party.id, day: party.day })
}

fn save_list(scene: Scene, day: Int, listed: List<Listed>) -> List<Text> {
  scene.mick.send(Server.putting_off.save(scene.north.track_id, march(day), listed))
}

fn rearrange_for(staff: TestClient, member: TestClient, arrangements: Arrangements) {
  place = place_of(member).value
  _ = staff.send(
    Server.convoys.rearrange(place.convoy_id, Edit.of(place.arrangements, arrangements))
  )
}

test "whatever is sent, no convoy is brought forward, and none on another track is touched" {
  play(() => {
    scene = set_scene()
    _ = four_convoys(scene)
    listed = as_listed(scene.mick, ["Ann", "Cy", "Eve", "Gus", "Ann"])
    expect save_list(scene, 4, listed + [Listed { id: "made-up", day: march(2) }]) == [listed[0].id]
    expect convoys_of(scene.mick)
      == ["Ann Bo: Thu 4 Mar 6:30 am UHF 18", cy_at_first, eve_at_first, gus_at_first]
  })
}

test "only a mechanic or an admin saves, and only a day from tomorrow to 90 days ahead" {
  play(() => {
    scene = set_scene()
    ann = four_convoys(scene, latest: 91)[0]
    listed = as_listed(ann, ["Ann", "Cy", "Eve"])
    for day in [0, 1, 92] {
      expect save_list(scene, day, listed) fails e
        and e.message == "Choose a day from tomorrow to 90 days ahead."
    }

    expect ann.send(Server.putting_off.save(scene.north.track_id, march(6), listed)) fails e
      and e.kind is :forbidden
    expect save_list(scene, 2, listed) == [] and convoys_of(ann) == at_first
    expect save_list(scene, 91, listed).size == 3
  })
}

test "a convoy that has since been moved, logged, called off or tied to its days is left" {
  play(() => {
    scene = set_scene()
    [ann, bo, _, _] = four_convoys(scene) else never
    listed = as_listed(ann, ["Ann", "Cy"])
    wait(10h)
    match each(0..5) {
      0 => rearrange_for(scene.mick, ann, leaving(3, 7))
      1 => rearrange_for(scene.mick, ann, leaving(9, 7))
      2 => send_off(scene.mick, "Ann")
      3 => scene.mick.send(Server.convoys.call_off(Seen.of(party_of(ann, "Ann"))))
      else => _ = bo.send(Server.trips.change(Edit.of(plan_of(bo), plan_for(scene.north, 1, 5))))
    }

    expected = convoys_of(ann).map(it => it.replace(cy_at_first, cy_put_off))
    expect save_list(scene, 6, listed) == [listed[1].id] and convoys_of(ann) == expected
  })
}

test "a new time, note, acceptance or driver doesn't stop a move, and the rest is kept" {
  play(() => {
    scene = set_scene()
    [ann, _, _, di] = four_convoys(scene) else never
    listed = as_listed(ann, ["Ann", "Cy"])
    rearrange_for(scene.mick, ann, leaving(2, 9, note: "UHF 40"))
    accept_place(di)
    jos_id = driver("Jo", scene.south, 4, 6).send(Server.account.my_id())
    scene.mick.send(Server.convoys.add_driver(Seen.of(party_of(di, "Di")), jos_id))
    expect save_list(scene, 6, listed).size == 2
    expect convoys_of(ann)[..2]
      == ["Ann Bo: Sat 6 Mar 9:00 am UHF 40", "Cy Di Jo: Sat 6 Mar 8:00 am"]
  })
}

test "two people put off at once while a driver accepts, and just one of them moves the convoys" {
  play(() => {
    scene = set_scene()
    di = four_convoys(scene)[3]
    (track_id, listed) = (scene.north.track_id, as_listed(di, ["Ann", "Cy"]))
    (admin, accepting) = (signed_in("admin"), Server.places.accept(place_of(di)))
    simulate(only: [], () => {
      counts = tasks.map_index(3, i => match i {
        0 => save_list(scene, 6, listed).size
        1 => admin.send(Server.putting_off.save(track_id, march(5), listed)).size
        else => di.post_call(accepting).status()
      })

      expect counts[..2].sorted() == [0, 2]
      day = if counts[0] == 2 { "Sat 6 Mar" } else { "Fri 5 Mar" }
      expect convoys_of(di)[..2] == ["Ann Bo: {day} 6:30 am UHF 18", "Cy Di: {day} 8:00 am"]
    })
  })
}

test "a crash moves both convoys or neither" {
  play(() => {
    scene = set_scene()
    ann = four_convoys(scene)[0]
    saving = Server.putting_off.save(scene.north.track_id, march(6), as_listed(ann, ["Ann", "Cy"]))
    _ = simulate(() => scene.mick.post_call(saving))
    after = convoys_of(ann)
    expect after == at_first or after == [ann_put_off, cy_put_off, eve_at_first, gus_at_first]
  })
}
