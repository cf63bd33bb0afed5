// The helpers that scenes share, and the district that most are set in. A scene starts on Monday
// 2027-03-01, just after 09:00.
import calls { Edit, Seen }
import test_tabs { BrowserTab }
import time
import server/scenarios {
  Checkpoint, Reply, TestClient, anonymous, as_user, becomes_true, checkpoint, last_as_reply,
  move_clock,
}
import ../share/terms { Place, Reason }
import ./account
import ./call_offs
import ./entries { Entry }
import ./follow_ups
import ./history
import ./opening { Unit }
import ./people { Profile }
import ./places
import ./postings { Details }
import ./records { Paperwork }
import ./reset
import ./roles { Role }
import ./roster
import ./samples { twelve }
import ./sites
import ./state { SiteName, UserName }
import ./unit_record { Inventory }
import ./unlocking

// ## Accounts and mail

// The settings in `play` add a manager, who is `signed_in("manager")`.
pub fn signed_in(name: Str) -> TestClient {
  signing_in = Server.account.sign_in("{name}@example.com", "a-password")
  as_user(name).with_login(anonymous().post_call(signing_in))
}

pub fn sign_in_by_form(tab: BrowserTab, name: Str, password: Str) {
  tab.type("Email", "{name}@example.com")
  tab.type("Password", password)
  tab.click("Sign in")
}

// Returns someone whom the manager has invited, and their account's id.
pub fn invited(name: Str, role: Role = :employee, site_id: Text? = none) -> (TestClient, Text) {
  (manager, since) = (signed_in("manager"), checkpoint())
  manager.send(Server.people.invite(name, "{name}@example.com", role, site_id))
  anonymous().send(Server.reset.set_password(mailed_code(name, since), "a-password"))
  (signed_in(name), id_of(manager, name))
}

pub fn id_of(manager: TestClient, name: Str) -> Text {
  everyone = manager.send(Server.people.list())
  copy (everyone.first_where(it => it.email == "{name}@example.com") else panic("not listed")).id
}

// Returns the code in the newest mail to them, which starts with a link that ends in it.
pub fn mailed_code(name: Str, since: Checkpoint) -> Text {
  to_them: Text = "MAIL {name.lower_ascii()}@example.com"
  expect becomes_true(20s, () => not since.outgoing_calls(to_them).is_empty())
  line = copy last_as_reply(since.outgoing_calls(to_them)).body.lines()[0]
  Text(line.cut('#').1 else line)
}

// The lines of the newest mail to them, if there's been one.
pub fn mailed(name: Str, since: Checkpoint) -> List<Text> {
  sent = since.outgoing_calls("MAIL {name}@example.com")
  if sent.is_empty() { [] } else { last_as_reply(sent).body.lines().map(line => Text(line)) }
}

// ## What the manager does

// `north` and `river` are the ids of its two sites.
pub data District { manager: TestClient, north: Text, river: Text }

pub fn District.new() -> District {
  manager = signed_in("manager")
  river = manager.send(Server.sites.add(site_details("Riverside")))
  north = manager.send(Server.sites.add(site_details("Northgate")))
  District { manager, north, river }
}

pub fn site_details(name: SiteName, time_zone: Str = "UTC") -> sites.Details {
  sites.Details { name, address: "", time_zone: Text(time_zone) }
}

pub fn rezone_north(area: District, time_zone: Str) {
  change = Edit.of(site_details("Northgate"), site_details("Northgate", time_zone))
  _ = area.manager.send(Server.sites.update(area.north, change))
}

pub fn District.set_profile(self, worker: Worker, name: UserName, site_id: Text) {
  everyone = @manager.send(Server.people.list())
  person = everyone.first_where(it => it.id == worker.id) else panic("not listed")
  _ = @manager.send(Server.people.update(worker.id, Edit.of(person.profile, Profile {
    name,
    site_id,
  })))
}

pub fn details(site_id: Str, unit: Unit, day: Str = "2027-03-02", at: Str = "10:00") -> Details {
  Details {
    site_id,
    unit,
    day: time.Date.parse(day) else panic("not a date"),
    time: time.TimeOfDay.parse(at) else panic("not a time"),
  }
}

// Posts an opening, and returns its id.
pub fn District.post(
  self,
  site_id: Str,
  unit: Unit,
  day: Str = "2027-03-02",
  at: Str = "10:00",
) -> Text {
  @manager.send(Server.postings.post(details(site_id, unit, day, at)))
}

pub fn District.call_off(self, id: Str, reason: Reason) {
  @manager.send(Server.call_offs.call_off(id, reason))
}

// Corrects a call-off's reason, as a manager who has just looked at it.
pub fn District.correct(self, id: Str, reason: Reason) {
  present =
    @manager.send(Server.history.of_opening(id)).entry.called_off else panic("not called off")
  saved = @manager.send(Server.call_offs.correct_reason(id, Edit.of(present, reason)))
  expect saved == reason
}

// ## What the staff do

pub data Worker { client: TestClient, id: Text }

pub fn hired(name: Str, site_id: Str) -> Worker {
  (client, id) = invited(name, site_id: Text(site_id))
  Worker { client, id }
}

pub fn Worker.sign_up(self, id: Str, place: Place) {
  @client.send(Server.places.sign_up(id, place))
}

pub fn Worker.confirm(self, id: Str) { @client.send(Server.call_offs.confirm(id)) }

pub fn Worker.open(self, id: Str) { @client.send(Server.unlocking.open(id)) }

pub fn writes(worker: Worker, id: Str, inventory: Inventory = twelve) {
  change = Edit.of(read_by(worker.client, id).inventory, some(inventory))
  _ = worker.client.send(Server.records.save(id, change))
}

pub fn signs(worker: Worker, id: Str, inventory: Inventory = twelve) {
  worker.client.send(Server.records.sign(id, Seen.of(inventory)))
}

// ## What they see

pub fn District.entry(self, id: Str) -> Entry {
  upcoming = @manager.send(Server.roster.upcoming()).flat_map(trip => trip.openings)
  copy (upcoming.first_where(entry => entry.id == id) else panic("it isn't on the roster"))
}

// The names of an opening's cutter, recorder and witness, with "" for an empty place.
pub fn District.crew(self, id: Str) -> List<Text> {
  @entry(id).slots.map(slot => Text(slot.holder?.name else ""))
}

// Each "Follow up" line's unit, day of the month and cause, and whom it's waiting for.
pub fn listed(area: District) -> List<Text> {
  found = area.manager.send(Server.follow_ups.list())
  expect area.manager.send(Server.follow_ups.count()) == found.size
  found.map(it => Text("{it.unit} {it.day.day} {it.cause.name} {it.waiting_for else ""}".trim()))
}

// The units that they're told to leave alone, in the order of their warnings.
pub fn warned_of(worker: Worker) -> List<Text> {
  worker.client.send(Server.call_offs.my_warnings()).map(entry => copy entry.unit)
}

// The units whose records are waiting for them.
pub fn reminded_of(worker: Worker) -> Text {
  worker.client.send(Server.records.my_reminders()).map(entry => copy entry.unit).join(" ")
}

pub fn read_by(client: TestClient, id: Str) -> Paperwork {
  copy (client.send(Server.history.of_opening(id)).paperwork else panic("it isn't opened"))
}

// ## Scenes to start from

// Ann and Bo work at Northgate, and Cy at Riverside. Nothing is posted yet.
pub data Team { area: District, ann: Worker, bo: Worker, cy: Worker }

pub fn Team.new() -> Team {
  area = District()
  (ann, bo, cy) = (hired("ann", area.north), hired("bo", area.north), hired("cy", area.river))
  Team { area, ann, bo, cy }
}

// Posts an opening at Northgate, and returns its id. Ann cuts, Bo records, and Cy witnesses.
pub fn Team.crewed(self, unit: Unit, day: Str = "2027-03-02", at: Str = "10:00") -> Text {
  id = @area.post(@area.north, unit, day, at)
  @ann.sign_up(id, :cutter)
  @bo.sign_up(id, :recorder)
  @cy.sign_up(id, :witness)
  id
}

// That team is the crew of `id`, which is A1, today at 10:00.
pub data Morning { area: District, ann: Worker, bo: Worker, cy: Worker, id: Text }

pub fn Morning.new() -> Morning {
  team = Team()
  Team { area, ann, bo, cy } = team
  Morning { area, ann, bo, cy, id: team.crewed("A1", "2027-03-01") }
}

// It's 10:00, and Bo has just opened A1.
pub fn Morning.opened() -> Morning {
  scene = Morning()
  move_clock(1h)
  scene.bo.open(scene.id)
  scene
}

// Posts another opening with the same crew, and returns its id.
pub fn Morning.crewed(self, unit: Unit, day: Str, at: Str) -> Text {
  Team { area: @area, ann: @ann, bo: @bo, cy: @cy }.crewed(unit, day, at)
}

// ## Races

// Expects that just one of these calls was accepted, and returns which.
pub fn sole_winner(replies: [Reply]) -> Int {
  expect replies.count(reply => reply.status() == 400) == replies.size - 1
  replies.find_where(reply => reply.status() == 200) else panic("no call was accepted")
}
