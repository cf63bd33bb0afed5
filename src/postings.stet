// Posting an opening.
import calls
import time
import zone
import server/backend { Tx }
import ../share/labels { unit_title }
import ./access
import ./newer_openings
import ./opening { Note, Opening, Posting, Unit }
import ./sites
import ./state { State }
import ./units { unit_key, would_open }

// A later date is more likely to be a slip than a plan.
const max_days_ahead = 366

pub data Details {
  site_id: Text,
  unit: Unit,
  day: time.Date,
  time: time.TimeOfDay,
  note: Note = "",
}

export mutation post(edit db: State, edit tx: Tx, details: Details) -> Text {
  // The crew is sent to the unit that she asked for, on her day and at her time.
  claim if succeeds {
    db.openings.row(result) is some(saved)
      and saved.called_off is none
      and saved.opened is none
      and saved.posting.is_tracked
      and saved.posting.site_id == details.site_id
      and saved.posting.unit == details.unit
      and saved.posting.day == details.day
      and saved.posting.time == details.time
  }

  access.check_manager(tx.role, "post an opening")
  posting = scheduled(details, sites.find(db, details.site_id).clock(), tx.now)
  check_names_a_unit(posting.unit)
  check_not_posted(db, posting, tx.now)
  id = tx.new_id()
  db.openings.insert(id, Opening { posting })
  db.add_to_history(edit tx, id, :posted)
  id
}

fn scheduled(details: Details, clock: zone.Zone, now: Moment) -> Posting {
  Details { site_id, unit, day, note, .. } = details
  days_ahead = time.days_between(clock.to_local(now).date, day)
  if days_ahead < 0 {
    fail calls.invalid("That day has already passed.", field: "day")
  }

  if days_ahead > max_days_ahead {
    fail calls.invalid("Choose a day within the next year.", field: "day")
  }

  starts = match clock.to_moment(zone.LocalTime { date: day, time: details.time }) {
    :unique(moment) | :ambiguous(moment, _) => moment
    :skipped(_, _) => fail calls.invalid("The clocks skip that time on that day.", field: "time")
  }

  if starts < now {
    fail calls.invalid("That time has already passed at the site.", field: "time")
  }

  next_day = day.plus_days(1) else panic("the day is within a year of now")
  Posting {
    site_id,
    unit,
    note,
    day,
    time: details.time,
    starts,
    closes: clock.start_of_day(next_day),
    is_tracked: true,
  }
}

// This isn't in Unit's `where`, since an opening that's already saved may have a unit such as "#".
fn check_names_a_unit(unit: Unit) {
  if not unit_key(unit).has_letter_or_digit() {
    fail calls.invalid("Enter the unit's number or letter.", field: "unit")
  }
}

// If a unit were posted twice, calling off one would leave the other crew to cut its lock.
fn check_not_posted(db: State, posting: Posting, now: Moment) {
  // So an opening that's called off or past never stands in the way.
  claim fails == any id: Text {
    db.openings.row(id) is some(saved) and would_open(saved, posting.site_id, posting.unit, now)
  }

  if newer_openings.still_on(db, posting, now) is some(:surely(other) | :maybe(other)) {
    fail calls.invalid(
      "{unit_title(other.posting.unit)} is already on the roster. Call that opening off first.",
      field: "unit",
    )
  }
}
