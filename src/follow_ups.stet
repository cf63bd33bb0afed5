// The manager's list of the openings that didn't happen, and of those whose records aren't signed.
import calls
import fields
import time
import server/backend { Now, Staff, Tx }
import ../share/labels { unit_title }
import ../share/terms { Reason }
import ./access
import ./opening { Opening }
import ./records
import ./roles
import ./state { DismissalReason, State }
import ./units { Reading, unit_key }

// Why an opening is listed. One that's `corrected` was listed as postponed, and now has another
// reason.
pub type Cause = missed | postponed | corrected | unwritten | unsigned

// `waiting_for` is the name of whoever has to write its record or sign it.
pub data Line {
  key id: Text,
  site_id: Text,
  site_name: Text,
  unit: Text,
  note: Text,
  day: time.Date,
  time: time.TimeOfDay,
  starts: Moment,
  cause: Cause,
  called_off: Reason?,
  waiting_for: Text?,
}

pub Line is fields.Fields

export query list(_: Staff, db: State, now: Now) -> List<Line> {
  claim succeeds
  claim if succeeds {
    every id: Text {
      result.any(line => line.id == id) == needs_following_up(db, id, now)
    }
  }

  claim if succeeds {
    every i in 1..result.size { result[i - 1].starts <= result[i].starts }
  }

  lines(db, now).sorted_by(line => line.starts)
}

export query count(_: Staff, db: State, now: Now) -> Int { lines(db, now).size }

export mutation dismiss(edit db: State, edit tx: Tx, id: Text, reason: DismissalReason) {
  claim succeeds == (roles.is_manager(old tx.role) and needs_following_up(old db, id, old tx.now))
  claim if succeeds { db.dismissals.row(id) is not none }
  claim every other_id: Text {
    if other_id != id {
      db.dismissals.row(other_id) == (old db).dismissals.row(other_id)
    }
  }

  access.check_manager(tx.role, "dismiss a line")
  saved = access.find_opening(db, id)
  if not is_listed(db, id, tx.now) {
    fail calls.invalid(
      "{unit_title(saved.posting.unit)} isn't on the list now, so there's nothing to dismiss."
    )
  }

  db.dismissals.put(id, tx.now)
  db.add_to_history(edit tx, id, :dismissed(reason))
}

pub fn is_listed(db: State, id: Text, now: Moment) -> Bool {
  claim result == needs_following_up(db, id, now)

  cause_of(db, latest_postings(db), id, now) is not none
}

// Giving a postponed opening another reason would take its line off the list. So if it was listed,
// that change has to put it in `kept_lines`. Returns whether the change did, or had no need to.
pub fn keeps_line(before: State, after: State, id: Text, now: Moment) -> Bool {
  // That's why `State.rules` only has to ask about the openings that changed.
  claim if before.openings.row(id) == after.openings.row(id) { result }

  before.openings.get(id)?.called_off is not some(:postponed)
    or after.openings.get(id)?.called_off is some(:postponed)
    or after.kept_lines.has(id)
    or not is_listed(before, id, now)
}

fn lines(db: State, now: Moment) -> List<Line> {
  claim every id: Text {
    result.any(line => line.id == id) == needs_following_up(db, id, now)
  }

  latest = latest_postings(db)
  db.openings.all().keys().filter_map(id => {
    cause = try cause_of(db, latest, id, now)
    Line(db, id, try db.openings.get(id), cause)
  })
}

fn cause_of(db: State, latest: LatestPostings, id: Text, now: Moment) -> Cause? {
  proved require every key, latest_id in latest { is_posting_of(db, latest_id, key) }
  proved require every other_id: Text { is_covered(db, latest, other_id) }
  claim (result is not none) == needs_following_up(db, id, now)

  saved = try db.openings.get(id)
  if db.dismissals.has(id) { return none }
  if saved.opened is not none {
    if now < saved.posting.closes { return none }
    return if (try records.next_place(db, id)) is :recorder { :unwritten } else { :unsigned }
  }

  if not saved.posting.is_tracked { return none }
  cause: Cause = match saved.called_off {
    some(:postponed) => :postponed
    some(_) if db.kept_lines.has(id) => :corrected
    none if saved.posting.closes <= now => :missed
    else => return none
  }

  if is_overtaken(latest, site_and_unit(saved), id) { none } else { cause }
}

// The id of each unit's latest posting that wasn't a mistake. Ids sort in the order of posting,
// which isn't that of their days, since an opening can be brought forward.
type LatestPostings = Map<(Text, Reading), Text>

fn latest_postings(db: State) -> LatestPostings {
  claim every key, id in result { is_posting_of(db, id, key) }
  claim every id: Text { is_covered(db, result, id) }

  var latest: LatestPostings = Map()
  ids = db.openings.all().keys()
  for done, id in ids {
    invariant every key, latest_id in latest { is_posting_of(db, latest_id, key) }
    invariant every other_id in ids[..done] { is_covered(db, latest, other_id) }

    saved = db.openings.get(id) else panic("that's one of the table's keys")
    if saved.called_off is some(:mistake) { continue }
    unit = site_and_unit(saved)
    if not is_overtaken(latest, unit, id) { latest[unit] = id }
  }

  latest
}

fn is_overtaken(latest: LatestPostings, unit: (Text, Reading), id: Str) -> Bool {
  latest.get(unit) is some(latest_id) and id < latest_id
}

fn site_and_unit(saved: Opening) -> (Text, Reading) {
  (saved.posting.site_id, unit_key(saved.posting.unit).sure_reading())
}

fn Line.new(db: State, id: Str, saved: Opening, cause: Cause) -> Line {
  Opening { posting, crew, .. } = saved
  next_id = match cause {
    :unwritten => crew.recorder
    :unsigned => crew.witness
    :missed | :postponed | :corrected => none
  }

  Line {
    id,
    site_id: posting.site_id,
    site_name: db.site_name(posting.site_id),
    unit: posting.unit,
    note: posting.note,
    day: posting.day,
    time: posting.time,
    starts: posting.starts,
    cause,
    called_off: saved.called_off,
    waiting_for: next_id.map(person_id => db.name_of(person_id)),
  }
}

// ## What the claims mean

spec fn needs_following_up(db: State, id: Text, now: Moment) -> Bool {
  saved = db.openings.row(id) else return false
  if db.dismissals.row(id) is not none { return false }
  is_over = saved.posting.closes <= now
  if saved.opened is not none { return is_over and not is_signed(db, id) }
  is_kept = saved.called_off is not none and db.kept_lines.row(id) is not none
  saved.posting.is_tracked
    and (saved.called_off is some(:postponed) or is_kept or (saved.called_off is none and is_over))
    and not has_later_posting(db, id, saved)
}

spec fn is_signed(db: State, id: Text) -> Bool { db.unit_records.row(id)?.signed_at is not none }

// Surely the same unit has been posted at that site since, and not by mistake.
spec fn has_later_posting(db: State, id: Text, saved: Opening) -> Bool {
  any later_id: Text {
    id < later_id
      and db.openings.row(later_id) is some(later)
      and later.called_off is not some(:mistake)
      and later.posting.site_id == saved.posting.site_id
      and unit_key(later.posting.unit).is_surely(unit_key(saved.posting.unit))
  }
}

spec fn is_posting_of(db: State, id: Text, key: (Text, Reading)) -> Bool {
  db.openings.row(id) is some(saved)
    and saved.called_off is not some(:mistake)
    and saved.posting.site_id == key.0
    and unit_key(saved.posting.unit).sure_reading() == key.1
}

// Unless it was a mistake, `latest` has this posting of its unit, or a later one.
spec fn is_covered(db: State, latest: LatestPostings, id: Text) -> Bool {
  saved = db.openings.row(id) else return true
  if saved.called_off is some(:mistake) { return true }
  unit = unit_key(saved.posting.unit).sure_reading()
  latest.get((saved.posting.site_id, unit)) is some(latest_id) and id <= latest_id
}

// An opening that has ended, by a call-off or at its midnight, stays ended in that way, though its
// reason may change. `State.rules` requires this of every change.
pub spec fn keeps_endings(before: State, after: State, now: Moment) -> Bool {
  every id: Text {
    if before.openings.row(id) is some(earlier)
        and (earlier.called_off is not none or earlier.posting.closes <= now) {
      after.openings.row(id) is some(later)
        and (later.called_off is none) == (earlier.called_off is none)
        and (before.kept_lines.row(id) is none or after.kept_lines.row(id) is not none)
        and (later.opened is none) == (earlier.opened is none)
        and (later.posting.closes <= now) == (earlier.posting.closes <= now)
        and later.posting.is_tracked == earlier.posting.is_tracked
    }
  }
}

// Time takes no line off the list, and nor does a change unless it's posted again, signed or
// dismissed.
pub proof fn no_line_is_lost(before: State, after: State, id: Text, now: Moment, later: Moment) {
  claim if needs_following_up(before, id, now) and now <= later {
    needs_following_up(before, id, later)
  }

  claim if needs_following_up(before, id, now)
      and keeps_endings(before, after, now)
      and keeps_line(before, after, id, now) {
    needs_following_up(after, id, now) or is_dealt_with(after, id)
  }
}

spec fn is_dealt_with(db: State, id: Text) -> Bool {
  saved = db.openings.row(id) else return false
  if db.dismissals.row(id) is not none { return true }
  if saved.opened is none { has_later_posting(db, id, saved) } else { is_signed(db, id) }
}
