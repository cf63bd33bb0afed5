// The district that most scenes are set in. A scene starts on Monday 2027-03-01, just after 09:00.
import calls { Edit }
import time
import server/scenarios { Reply, TestClient, move_clock }
import ../share/terms { Place, Reason }
import ./account { signed_in }
import ./call_offs
import ./entries { Entry }
import ./history
import ./opening { Unit }
import ./people { Profile, invited }
import ./places
import ./postings { Details }
import ./roster
import ./sites { site_details }
import ./state { UserName }
import ./unlocking

// `north` and `river` are the ids of its two sites.
pub data District { manager: TestClient, north: Text, river: Text }

pub fn District.new() -> District {
  manager = signed_in("manager")
  river = manager.send(Server.sites.add(site_details("Riverside")))
  north = manager.send(Server.sites.add(site_details("Northgate")))
  District { manager, north, river }
}

pub fn details(site_id: Str, unit: Unit, day: Str = "2027-03-02", at: Str = "10:00") -> Details {
  Details {
    site_id,
    unit,
    day: time.Date.parse(day) else panic("not a date"),
    time: time.TimeOfDay.parse(at) else panic("not a time"),
  }
}

// Posts an opening, and returns its id.
pub fn District.post(
  self,
  site_id: Str,
  unit: Unit,
  day: Str = "2027-03-02",
  at: Str = "10:00",
) -> Text {
  @manager.send(Server.postings.post(details(site_id, unit, day, at)))
}

pub fn District.call_off(self, id: Str, reason: Reason) {
  @manager.send(Server.call_offs.call_off(id, reason))
}

// Corrects a call-off's reason, as a manager who has just looked at it.
pub fn District.correct(self, id: Str, reason: Reason) {
  present =
    @manager.send(Server.history.of_opening(id)).entry.called_off else panic("not called off")
  saved = @manager.send(Server.call_offs.correct_reason(id, Edit.of(present, reason)))
  expect saved == reason
}

pub data Worker { client: TestClient, id: Text }

pub fn hired(name: Str, site_id: Str) -> Worker {
  (client, id) = invited(name, site_id: Text(site_id))
  Worker { client, id }
}

pub fn Worker.sign_up(self, id: Str, place: Place) {
  @client.send(Server.places.sign_up(id, place))
}

pub fn Worker.open(self, id: Str) { @client.send(Server.unlocking.open(id)) }

pub fn District.set_profile(self, worker: Worker, name: UserName, site_id: Text) {
  everyone = @manager.send(Server.people.list())
  person = everyone.first_where(it => it.id == worker.id) else panic("not listed")
  _ = @manager.send(Server.people.update(worker.id, Edit.of(person.profile, Profile {
    name,
    site_id,
  })))
}

// `id` is A1 at Northgate, today at 10:00. Ann cuts, Bo records, and Cy of Riverside witnesses.
pub data Morning { area: District, ann: Worker, bo: Worker, cy: Worker, id: Text }

pub fn Morning.new() -> Morning {
  area = District()
  (ann, bo, cy) = (hired("ann", area.north), hired("bo", area.north), hired("cy", area.river))
  var scene = Morning { area, ann, bo, cy, id: "" }
  scene.id = scene.crewed("A1", "2027-03-01", "10:00")
  scene
}

// It's 10:00, and Bo has just opened A1.
pub fn Morning.opened() -> Morning {
  scene = Morning()
  move_clock(1h)
  scene.bo.open(scene.id)
  scene
}

// Posts an opening at Northgate, puts the same three on it, and returns its id.
pub fn Morning.crewed(self, unit: Unit, day: Str, at: Str) -> Text {
  id = @area.post(@area.north, unit, day, at)
  @ann.sign_up(id, :cutter)
  @bo.sign_up(id, :recorder)
  @cy.sign_up(id, :witness)
  id
}

pub fn District.entry(self, id: Str) -> Entry {
  listed = @manager.send(Server.roster.upcoming()).flat_map(trip => trip.openings)
  copy (listed.first_where(entry => entry.id == id) else panic("it isn't on the roster"))
}

// The names of an opening's cutter, recorder and witness, with "" for an open place.
pub fn District.crew(self, id: Str) -> List<Text> {
  @entry(id).slots.map(slot => Text(slot.holder?.name else ""))
}

// Expects that just one of these calls was accepted, and returns which.
pub fn sole_winner(replies: [Reply]) -> Int {
  expect replies.count(reply => reply.status() == 400) == replies.size - 1
  replies.find_where(reply => reply.status() == 200) else panic("no call was accepted")
}
