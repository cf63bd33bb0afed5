// The manager's list of the openings that didn't happen, and of those whose records aren't signed.
import calls
import fields
import time
import server/backend { Now, Staff, Tx }
import ./access
import ./opening { Opening }
import ./records
import ./state { DismissalReason, State }
import ./units { Reading, unit_key }

// Why an opening is listed.
pub type Cause = missed | postponed | unwritten | unsigned

// `waiting_for` is the name of whoever has to write its record or sign it.
pub data Line {
  key id: Text,
  site_id: Text,
  site_name: Text,
  unit: Text,
  note: Text,
  day: time.Date,
  time: time.TimeOfDay,
  starts: Moment,
  cause: Cause,
  waiting_for: Text?,
}

pub Line is fields.Fields

export query list(_: Staff, db: State, now: Now) -> List<Line> {
  lines(db, now).sorted_by(line => line.starts)
}

export query count(_: Staff, db: State, now: Now) -> Int { lines(db, now).size }

export mutation dismiss(edit db: State, edit tx: Tx, id: Text, reason: DismissalReason) {
  access.check_manager(tx.role, "dismiss a line")
  saved = access.find_opening(db, id)
  if cause_of(db, latest_postings(db), id, saved, tx.now) is none {
    fail calls.invalid(
      "Unit {saved.posting.unit} isn't on the list now, so there's nothing to dismiss."
    )
  }

  db.dismissals.put(id, tx.now)
  db.record(edit tx, id, :dismissed(reason))
}

fn lines(db: State, now: Moment) -> List<Line> {
  latest = latest_postings(db)
  db.openings.all().keys().filter_map(id => {
    saved = try db.openings.get(id)
    Line(db, id, saved, try cause_of(db, latest, id, saved, now))
  })
}

fn cause_of(db: State, latest: LatestPostings, id: Str, saved: Opening, now: Moment) -> Cause? {
  if db.dismissals.has(id) { return none }
  if saved.opened is not none {
    if now < saved.posting.closes { return none }
    return if (try records.next_place(db, id)) is :recorder { :unwritten } else { :unsigned }
  }

  if not saved.posting.is_tracked { return none }
  cause: Cause = match saved.called_off {
    some(:postponed) => :postponed
    none if saved.posting.closes <= now => :missed
    else => return none
  }

  is_posted_again = latest.get(site_and_unit(saved)) is some(latest_id) and id < latest_id
  if is_posted_again { none } else { cause }
}

// The id of each unit's latest posting that wasn't a mistake. Ids sort in the order of posting,
// which isn't that of their days, since an opening can be brought forward.
type LatestPostings = Map<(Text, Reading), Text>

fn latest_postings(db: State) -> LatestPostings {
  var latest: LatestPostings = Map()
  for id in db.openings.all().keys() {
    saved = db.openings.get(id) else panic("that's one of the table's keys")
    if saved.called_off is not some(:mistake) { latest[site_and_unit(saved)] = id }
  }

  latest
}

fn site_and_unit(saved: Opening) -> (Text, Reading) {
  (saved.posting.site_id, unit_key(saved.posting.unit).sure_reading())
}

fn Line.new(db: State, id: Str, saved: Opening, cause: Cause) -> Line {
  Opening { posting, crew, .. } = saved
  next_id = match cause {
    :unwritten => crew.recorder
    :unsigned => crew.witness
    :missed | :postponed => none
  }

  Line {
    id,
    site_id: posting.site_id,
    site_name: db.site_name(posting.site_id),
    unit: posting.unit,
    note: posting.note,
    day: posting.day,
    time: posting.time,
    starts: posting.starts,
    cause,
    waiting_for: next_id.map(person_id => db.name_of(person_id)),
  }
}
