// The district that most scenes are set in. A scene starts on Monday 2027-03-01, just after 09:00.
import time
import server/scenarios { Reply, TestClient }
import ../share/terms { Place }
import ./account { signed_in }
import ./entries { Entry }
import ./opening { Unit }
import ./people { invited }
import ./places
import ./postings { Details }
import ./roster
import ./sites { site_details }

// `north` and `river` are the ids of its two sites.
pub data District { manager: TestClient, north: Text, river: Text }

pub fn District.new() -> District {
  manager = signed_in("manager")
  river = manager.send(Server.sites.add(site_details("Riverside")))
  north = manager.send(Server.sites.add(site_details("Northgate")))
  District { manager, north, river }
}

pub fn details(site_id: Str, unit: Unit, day: Str = "2027-03-02", at: Str = "10:00") -> Details {
  Details {
    site_id,
    unit,
    day: time.Date.parse(day) else panic("not a date"),
    time: time.TimeOfDay.parse(at) else panic("not a time"),
  }
}

// Posts an opening, and returns its id.
pub fn District.post(
  self,
  site_id: Str,
  unit: Unit,
  day: Str = "2027-03-02",
  at: Str = "10:00",
) -> Text {
  @manager.send(Server.postings.post(details(site_id, unit, day, at)))
}

pub data Worker { client: TestClient, id: Text }

pub fn hired(name: Str, site_id: Str) -> Worker {
  (client, id) = invited(name, site_id: Text(site_id))
  Worker { client, id }
}

pub fn Worker.sign_up(self, id: Str, place: Place) {
  @client.send(Server.places.sign_up(id, place))
}

pub fn District.entry(self, id: Str) -> Entry {
  listed = @manager.send(Server.roster.upcoming()).flat_map(trip => trip.openings)
  copy (listed.first_where(entry => entry.id == id) else panic("it isn't on the roster"))
}

// The names of an opening's cutter, recorder and witness, with "" for an open place.
pub fn District.crew(self, id: Str) -> List<Text> {
  @entry(id).slots.map(slot => Text(slot.holder?.name else ""))
}

// Expects that just one of these calls was accepted, and returns which.
pub fn sole_winner(replies: [Reply]) -> Int {
  expect replies.count(reply => reply.status() == 400) == replies.size - 1
  replies.find_where(reply => reply.status() == 200) else panic("no call was accepted")
}
