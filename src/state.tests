// These tests break each rule in rules.stet on purpose. The mutations never do, so nothing else
// would notice if a rule were weakened or removed.
import time
import ./call_offs
import ./opening { Unit }
import ./places
import ./samples { fourteen, midnight, morning, sample_opening, twelve }

// Ann works at "north", where the openings are, and is cutting their locks. Bo works at "river".
// Mia is the manager, and has no site. She records "ready" and "opened", which Bo witnesses.
fn sample_state() -> State {
  var sample = State {}
  sample.sites.put("north", Site { name: "Northgate", address: "", time_zone: "UTC" })
  sample.sites.put("river", Site { name: "Riverside", address: "", time_zone: "UTC" })
  sample.people.put("ann", Person { name: "Ann", site_id: "north" })
  sample.people.put("bo", Person { name: "Bo", site_id: "river" })
  sample.people.put("mia", Person { name: "Mia", site_id: none })
  sample.openings.put("on", anns_opening())
  sample.openings.put("off", Opening { ..anns_opening(), called_off: :paid })
  sample.openings.put("ready", Opening { ..opening_for("C3"), crew: full_crew() })
  opened = sample.opened_by(full_crew(), ten)
  sample.openings.put("opened", Opening { ..opening_for("D4"), crew: full_crew(), opened })
  sample.events.put(("on", "1"), Event { at: morning, by_id: "mia", deed: :posted })
  sample
}

const ten = morning + 2h

fn full_crew() -> Crew { Crew { cutter: "ann", recorder: "mia", witness: "bo" } }

fn anns_opening() -> Opening { sample_opening(Crew { cutter: "ann" }) }

fn opening_for(unit: Unit, site_id: Str = "north") -> Opening {
  Opening { posting: Posting { ..anns_opening().posting, unit, site_id } }
}

fn is_allowed(user_id: Str, now: Moment = morning, make_edit: fn(edit State)) -> Bool {
  is_allowed_on(sample_state(), user_id, now, db => make_edit(edit db))
}

fn is_allowed_on(before: State, user_id: Str, now: Moment, make_edit: fn(edit State)) -> Bool {
  role = if user_id == "mia" { Role.manager } else { Role.employee }
  var after = copy before, tx = saved_state.fake_tx(user_id, now, role.rank())
  make_edit(edit after)
  saved_state.run_rules(before, after, edit tx)
  tx.broken_rule is none
}

fn may_set_crew(user_id: Str, new_crew: Crew, id: Str = "on", now: Moment = morning) -> Bool {
  is_allowed(user_id, now, db => _ = db.openings.update(id, it => { it.crew = new_crew }))
}

fn only_manager_may(make_edit: fn(edit State)) -> Bool {
  is_allowed("mia", db => make_edit(edit db)) and not is_allowed("ann", db => make_edit(edit db))
}

// Sets an opening's reason, and adds the line that its history then needs.
fn give_reason(edit db: State, id: Str, reason: Reason, by_id: Str = "mia", at: Moment = morning) {
  is_first = db.openings.get(id)?.called_off is none
  deed: Deed = if is_first { :called_off(reason) } else { :corrected_reason(reason) }
  _ = db.openings.update(id, it => { it.called_off = reason })
  db.events.put((id, "2"), Event { at, by_id, deed })
}

// ## Staff and sites

test "only a manager changes the staff list or the sites" {
  expect only_manager_may(db => db.people.put("ann", Person { name: "Ann", site_id: "river" }))
  expect only_manager_may(db => db.people.put("cy", Person { name: "Cy", site_id: "river" }))
  expect only_manager_may(db => db.people.remove("bo"))
  expect only_manager_may(db => db.sites.put("new", Site {
    name: "New",
    address: "",
    time_zone: "UTC",
  }))
}

test "an invitation is kept under the manager who sent it" {
  expect is_allowed("mia", db => db.inviters.put("bo", "mia"))
  expect not is_allowed(each("ann", "mia"), db => db.inviters.put("bo", "ann"))
  var sent = sample_state()
  sent.inviters.put("bo", "mia")
  expect is_allowed_on(sent, "mia", morning, db => db.inviters.remove("bo"))
  expect not is_allowed_on(sent, "bo", morning, db => db.inviters.remove("bo"))
}

test "a site is never deleted" { expect not is_allowed("mia", db => db.sites.remove("north")) }

// ## Postings

test "only a manager posts an opening, calls one off or corrects why" {
  expect only_manager_may(db => db.openings.put("new", opening_for("B2")))
  for id in ["on", "off"] {
    expect is_allowed("mia", db => give_reason(edit db, id, :mistake))
    expect not is_allowed("ann", db => give_reason(edit db, id, :mistake, by_id: "ann"))
  }
}

test "what was posted is never changed or deleted" {
  expect not is_allowed("mia", db => _ = db.openings.update("on", it => { it.posting.unit = "B2" }))
  expect not is_allowed("mia", db => db.openings.remove("on"))
}

test "a unit has only one opening that's still on" {
  expect not is_allowed("mia", db => db.openings.put("new", opening_for("#a-1")))
  expect not is_allowed("mia", db => {
    for id in ["new", "newer"] { db.openings.put(id, opening_for("B2")) }
  })
}

test "a unit can be posted once its opening is called off or past, or at another site" {
  expect is_allowed("mia", db => {
    give_reason(edit db, "on", :postponed)
    db.openings.put("new", opening_for("A1"))
  })

  var next_day = opening_for("A1")
  next_day.posting.day = time.date(midnight)
  next_day.posting.starts += 24h
  next_day.posting.closes += 24h
  expect not is_allowed("mia", midnight - 1ms, db => db.openings.put("new", next_day))
  expect is_allowed("mia", midnight, db => db.openings.put("new", next_day))
  expect is_allowed("mia", db => db.openings.put("new", opening_for("A1", "river")))
}

test "openings that were saved with no letter or digit, or as repeats, can still be worked" {
  var db = sample_state()
  saved_units: List<Unit> = ["#", "B-12", "B-012"]
  for unit in saved_units { db.openings.put(unit, opening_for(unit)) }
  for id in saved_units {
    expect db.upcoming(morning).has(id)
    before = copy db
    var tx = saved_state.fake_tx("mia", morning, Role.manager.rank())
    places.sign_up(edit db, edit tx, id, :cutter)
    call_offs.call_off(edit db, edit tx, id, :paid)
    saved_state.run_rules(before, db, edit tx)
    expect tx.broken_rule is none
    expect db.openings.get(id)
      == Opening { ..opening_for(id), crew: Crew { cutter: "mia" }, called_off: :paid }
  }
}

test "a unit's opening is found by every spelling of its building and door, and by no other's" {
  numbers = [1, 2, 11, 12, 21, 112]
  (building, door) = (numbers[each(0..numbers.size)], numbers[each(0..numbers.size)])
  var db = State {}
  db.openings.put("on", opening_for("{building}-{door}"))
  expect db.standing("north", "{building}{door}", morning) == ["on"]
  for other_building in numbers {
    for other_door in numbers {
      for gap in ["-", " ", " - ", " #", "\u{2013}", "\u{a0}\u{200b}"] {
        found = db.standing("north", "{other_building}{gap}{other_door}", morning)
        expect found.has("on") == (other_building == building and other_door == door)
      }
    }
  }
}

// ## Time

fn move_site(edit db: State, time_zone: Str) {
  _ = db.sites.update("north", it => { it.time_zone = Text(time_zone) })
}

fn move_site_and_openings(edit db: State, time_zone: Str) {
  move_site(edit db, time_zone)
  clock = tzdata.load(time_zone) else panic("not a zone")
  for id in db.openings.all().keys() {
    _ = db.openings.update(id, it => {
      it.posting = it.posting.on_clock(clock) else panic("no end")
    })
  }
}

test "a change of zone neither ends an opening nor brings one back" {
  expect only_manager_may(db => move_site_and_openings(edit db, "Asia/Tokyo"))
  expect not is_allowed("mia", midnight - 9h, db => move_site_and_openings(edit db, "Asia/Tokyo"))
  expect not is_allowed("mia", midnight, db => move_site_and_openings(edit db, "America/Chicago"))
}

test "an upcoming opening is timed by its site's clock" {
  expect not is_allowed("mia", db => move_site(edit db, "America/Chicago"))
  expect is_allowed("mia", midnight, db => move_site(edit db, "America/Chicago"))

  var early = opening_for("B2")
  if each(true, false) { early.posting.closes -= 1h } else { early.posting.starts -= 1h }
  expect not is_allowed("mia", db => db.openings.put("new", early))
}

// ## Crews

test "a place changes hands only fairly" {
  expect not may_set_crew(each("ann", "mia"), Crew { cutter: "ann", recorder: "bo" })
  expect not may_set_crew("mia", Crew { cutter: "ann", witness: "bo" })
  expect not may_set_crew("bo", Crew { cutter: "bo" })
  expect not may_set_crew("mia", Crew { cutter: "mia" })
  expect not may_set_crew("bo", Crew {})
  expect may_set_crew("ann", Crew {}) and may_set_crew("mia", Crew {})
}

test "a new witness works at another site" {
  expect may_set_crew("bo", Crew { cutter: "ann", witness: "bo" })
  expect not may_set_crew("ann", Crew { witness: "ann" })
  expect not may_set_crew("mia", Crew { cutter: "ann", witness: "mia" })
}

// ## Call-offs

test "a called-off or past opening never changes, but for its reason" {
  with_bo = Crew { cutter: "ann", recorder: "bo" }
  expect may_set_crew("bo", with_bo)
  expect not may_set_crew("bo", with_bo, id: "off")
  expect not may_set_crew("bo", with_bo, now: midnight)
  expect not is_allowed("mia", midnight, db => give_reason(edit db, "on", :paid, at: midnight))

  now = each(morning, midnight)
  expect not is_allowed("mia", now, db => db.openings.put("off", anns_opening()))
  expect is_allowed("mia", now, db => give_reason(edit db, "off", :postponed, at: now))
  expect not is_allowed("mia", now, db => {
    give_reason(edit db, "off", :postponed, at: now)
    _ = db.openings.update("off", it => { it.crew = Crew {} })
  })
}

// Whether a called-off opening of 1-02 may be given this reason, in a district that also has
// `other`.
fn may_correct(was: Reason, wanted: Reason, other: Opening, now: Moment = morning) -> Bool {
  var before = sample_state()
  before.openings.put("old", Opening { ..opening_for("1-02"), called_off: was })
  before.openings.put("other", other)
  before.kept_lines.put("old", morning)
  is_allowed_on(before, "mia", now, db => give_reason(edit db, "old", wanted, at: now))
}

test "no reason is corrected to paid while its unit is still on" {
  (was, again) = (each(Reason.postponed, Reason.mistake), opening_for("1-2"))
  expect not may_correct(was, :paid, again)
  expect may_correct(:paid, was, again)
  expect may_correct(was, :paid, again, midnight)
  for other in [
    opening_for("102"),
    opening_for("1-02", "river"),
    Opening { ..again, called_off: :paid },
  ] {
    expect may_correct(was, :paid, other)
  }
}

test "nobody confirms a call-off for someone else" {
  expect is_allowed("ann", db => db.confirmations.put(("off", "ann"), morning))
  expect not is_allowed("mia", db => db.confirmations.put(("off", "ann"), morning))
}

test "only the crew of a called-off opening confirm" {
  expect not is_allowed("ann", db => db.confirmations.put(("on", "ann"), morning))
  expect not is_allowed("bo", db => db.confirmations.put(("off", "bo"), morning))
}

// ## Opening a unit

fn open_unit(edit db: State, id: Str = "ready", at: Moment = ten) {
  opened = db.opened_by(full_crew(), at)
  _ = db.openings.update(id, it => { it.opened = opened })
}

test "only its recorder opens a unit, once it's ready and due" {
  expect is_allowed("mia", ten, db => open_unit(edit db))
  for other in ["ann", "bo"] { expect not is_allowed(other, ten, db => open_unit(edit db)) }
  for now in [ten - 1ms, midnight] {
    expect not is_allowed("mia", now, db => open_unit(edit db, at: now))
  }

  expect not is_allowed("mia", ten + 1m, db => open_unit(edit db))
  expect not is_allowed("mia", ten, db => {
    open_unit(edit db)
    give_reason(edit db, "ready", :paid, at: ten)
  })

  var unready = sample_state()
  match each(0..3) {
    0 => unready.people.put("bo", Person { name: "Bo", site_id: "north" })
    1 => _ = unready.openings.update("ready", it => { it.crew = it.crew.without("ann") })
    else => _ = unready.openings.update("ready", it => { it.called_off = :paid })
  }

  expect not is_allowed_on(unready, "mia", ten, db => open_unit(edit db))
}

fn may_edit_opened(make_edit: fn(edit Opening)) -> Bool {
  is_allowed("mia", ten, db => _ = db.openings.update("opened", it => make_edit(edit it)))
}

test "an opened unit stays so, keeps its crew and isn't called off, but can be posted again" {
  expect not may_edit_opened(it => { it.opened = none })
  expect not may_edit_opened(it => { it.crew = it.crew.without("ann") })
  expect not is_allowed("mia", ten, db => give_reason(edit db, "opened", :paid, at: ten))
  expect not is_allowed("mia", ten + 1m, db => open_unit(edit db, "opened", ten + 1m))
  expect is_allowed("mia", ten, db => db.openings.put("new", opening_for("D4")))
}

// ## Records

// Who may take the record of an opening with the full crew from `earlier` to `later`.
fn who_may_set_record(earlier: UnitRecord?, later: UnitRecord?, id: Str = "opened") -> List<Text> {
  var before = sample_state()
  if earlier is some(row) { before.unit_records.put(id, row) }
  everyone: List<Text> = ["ann", "bo", "mia"]
  everyone.filter(user_id => is_allowed_on(before, user_id, midnight, db => {
    if later is some(row) { db.unit_records.put(id, row) } else { db.unit_records.remove(id) }
  }))
}

const unsigned = UnitRecord { inventory: twelve }
const signed = UnitRecord { inventory: twelve, signed_at: midnight }

test "an opened unit's recorder writes its record, and its witness signs" {
  expect who_may_set_record(none, unsigned) == ["mia"]
  expect who_may_set_record(unsigned, UnitRecord { inventory: fourteen }) == ["mia"]
  expect who_may_set_record(unsigned, signed) == ["bo"]
  expect who_may_set_record(none, unsigned, id: "ready").is_empty()
  expect who_may_set_record(none, signed).is_empty()
  expect who_may_set_record(unsigned, UnitRecord { ..signed, inventory: fourteen }).is_empty()
  expect who_may_set_record(unsigned, none).is_empty()
}

test "a signed record never changes" {
  expect who_may_set_record(signed, none).is_empty()
  for later in [
    unsigned,
    UnitRecord { ..signed, inventory: fourteen },
    UnitRecord { ..signed, signed_at: ten },
  ] {
    expect who_may_set_record(signed, later).is_empty()
  }
}

// ## History

test "the history is never rewritten" {
  expect not is_allowed("mia", db => db.events.remove(("on", "1")))
}

test "the history has each reason, with who gave it and when" {
  id = each("on", "off")
  expect not is_allowed("mia", db => _ = db.openings.update(id, it => { it.called_off = :mistake }))
  expect not is_allowed("mia", db => give_reason(edit db, id, :mistake, by_id: "ann"))
  expect not is_allowed("mia", db => give_reason(edit db, id, :mistake, at: ten))
  expect not is_allowed("mia", db => {
    give_reason(edit db, id, :postponed)
    _ = db.openings.update(id, it => { it.called_off = :mistake })
  })

  // A line that was there already doesn't count.
  var told = sample_state()
  give_reason(edit told, id, :mistake)
  _ = told.openings.update(id, it => { it.called_off = :paid })
  expect not is_allowed_on(told, "mia", morning, db => give_reason(edit db, id, :mistake))
}

// ## Following up

test "only a manager dismisses a line, and for good" {
  expect only_manager_may(db => db.dismissals.put("off", morning))
  var dismissed = sample_state()
  dismissed.dismissals.put("off", morning)
  expect not is_allowed_on(dismissed, "mia", morning, db => db.dismissals.remove("off"))
}

test "only a manager keeps a line listed, and for good" {
  expect only_manager_may(db => db.kept_lines.put("off", morning))
  var kept = sample_state()
  kept.kept_lines.put("off", morning)
  expect not is_allowed_on(kept, "mia", morning, db => db.kept_lines.remove("off"))
}

test "a correction takes no line off the list" {
  var before = State {}
  before.openings.put("off", Opening { ..anns_opening(), called_off: :postponed })
  expect follow_ups.is_listed(before, "off", morning)
  reason = each(Reason.paid, Reason.mistake)
  expect not is_allowed_on(before, "mia", morning, db => give_reason(edit db, "off", reason))
  expect is_allowed_on(before, "mia", morning, db => {
    give_reason(edit db, "off", reason)
    db.kept_lines.put("off", morning)
  })
}
