// Finding a unit's newer opening. Some spellings only may be that unit, so each answer says whether
// it's sure.
import ./access
import ./opening { Opening, Posting }
import ./state { State }
import ./units { are_surely_one, unit_key, would_open }

// An opening that's surely for the unit that was asked about, or only may be.
pub type Found = surely(Opening) | maybe(Opening)

// Returns the opening that's still on for this posting's unit, or else the soonest that may be its.
pub fn still_on(db: State, posting: Posting, now: Moment) -> Found? {
  claim if result is some(:surely(found) | :maybe(found)) {
    any id: Text {
      db.openings.row(id) == some(found) and would_open(found, posting.site_id, posting.unit, now)
    }
  }

  claim if result is some(:surely(found) | :maybe(found)) {
    (result is some(:surely(_))) == unit_key(found.posting.unit).is_surely(unit_key(posting.unit))
  }

  // Nobody is pointed at what may be another unit's opening while this one has its own.
  claim every id: Text {
    if db.openings.row(id) is some(other)
        and would_open(other, posting.site_id, posting.unit, now) {
      result is some(:surely(found) | :maybe(found))
        and is_as_likely(found.posting, other.posting, posting.unit)
    }
  }

  standing = db.standing(posting.site_id, posting.unit, now).filter_map(id => db.openings.get(id))
  likeliest(standing, posting.unit)
}

// Returns what has taken the place of an opening that's no longer on. One that's surely the unit
// comes before one that only may be. Of two alike, one that's still on comes before one that's
// opened, since its lock can yet be saved.
pub fn still_on_or_opened(db: State, id: Str, ended: Opening, now: Moment) -> Found? {
  upcoming = still_on(db, ended.posting, now)
  if upcoming is some(:surely(_)) { return upcoming }
  opened = opened_since(db, id, ended, now)
  if opened is some(:surely(_)) or upcoming is none { opened } else { upcoming }
}

// Returns a later posting of an unopened unit that was opened today, or else the soonest that may
// be one.
fn opened_since(db: State, id: Str, ended: Opening, now: Moment) -> Found? {
  if ended.opened is not none { return none }
  Posting { site_id, unit, .. } = ended.posting
  later = db.upcoming(now).filter(other_id => other_id > id).map(it => access.find_opening(db, it))
  opened = later.filter(other => {
    other.opened is not none
      and other.posting.site_id == site_id
      and unit_key(other.posting.unit).may_be(unit_key(unit))
  })

  likeliest(opened, unit)
}

// Each of `candidates` may be that unit's. Returns the soonest that surely is, or else the soonest.
fn likeliest(candidates: [Opening], unit: Str) -> Found? {
  best = try candidates.min_by(it => (not are_surely_one(it.posting.unit, unit), it.posting.starts))
  if are_surely_one(best.posting.unit, unit) { :surely(best) } else { :maybe(best) }
}

// ## What the claims mean

// One that's surely the unit's comes before one that only may be. Of two alike, the sooner does.
spec fn is_as_likely(found: Posting, other: Posting, unit: Str) -> Bool {
  is_sure = unit_key(found.unit).is_surely(unit_key(unit))
  is_other_sure = unit_key(other.unit).is_surely(unit_key(unit))
  if is_sure == is_other_sure { found.starts <= other.starts } else { is_sure }
}
