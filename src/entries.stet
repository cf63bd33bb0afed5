// An opening as it's shown to one person.
import fields
import time
import server/backend { User }
import ../share/terms { Place, Reason }
import ./access
import ./newer_openings
import ./opening { Attendee, Opening, Refusal, Status }
import ./sites
import ./state { State }

// `has_confirmed` is whether they've said that they know that it's called off.
pub data Holder { id: Text, name: Text, workplace: Text, is_me: Bool, has_confirmed: Bool }
pub Holder is fields.Fields

// One of an opening's places. `refusal` is why this person can't take it, if they can't.
pub data Slot { key place: Place, holder: Holder?, refusal: Refusal? }
pub Slot is fields.Fields

// A new opening for a unit that was called off. `possible_unit` is its own spelling, if it only may
// be the same unit.
pub data Reposting { day: time.Date, time: time.TimeOfDay, possible_unit: Text? }
pub Reposting is fields.Fields

pub data Entry {
  key id: Text,
  site_id: Text,
  site_name: Text,
  unit: Text,
  note: Text,
  day: time.Date,
  time: time.TimeOfDay,
  starts: Moment,
  status: Status,
  is_on: Bool,
  called_off: Reason?,
  reposted: Reposting?,
  opened_at: time.TimeOfDay?,  // on the site's clock
  slots: List<Slot>,
  my_place: Place?,
  may_manage: Bool,
  is_mine_to_open: Bool,
}

pub Entry is fields.Fields

pub fn Entry.new(db: State, id: Str, viewer: User, now: Moment) -> Entry {
  // This goes by the saved rows, so it also covers looking up where the witness works.
  claim if succeeds {
    (result.status is :ready)
      == (db.openings.row(id) is some(stored)
        and stored.called_off is none
        and stored.opened is none
        and now < stored.posting.closes
        and stored.crew.cutter is some(cutter)
        and stored.crew.recorder is some(recorder)
        and stored.crew.witness is some(third)
        and cutter != recorder
        and cutter != third
        and recorder != third
        and db.people.row(third) is some(person)
        and person.site_id is some(site_id)
        and site_id != stored.posting.site_id)
  }

  claim if succeeds {
    result.id == id
      and (result.status is :called_off) == (db.openings.row(id)?.called_off is not none)
  }

  claim if succeeds {
    db.openings.row(id) is some(stored)
      and result.site_id == stored.posting.site_id
      and result.unit == stored.posting.unit
      and result.day == stored.posting.day
      and result.time == stored.posting.time
  }

  claim succeeds == (db.openings.row(id) is not none)

  saved = access.find_opening(db, id)
  Entry {
    id,
    site_id: saved.posting.site_id,
    site_name: db.site_name(saved.posting.site_id),
    unit: saved.posting.unit,
    note: saved.posting.note,
    day: saved.posting.day,
    time: saved.posting.time,
    starts: saved.posting.starts,
    status: db.status_of(saved, now),
    is_on: saved.is_on(now),
    called_off: saved.called_off,
    reposted: reposting(db, saved, now),
    opened_at: saved.opened.map(it => db.site_clock(saved.posting.site_id).to_local(it.at).time),
    slots: Place.all.map(place => Slot {
      place,
      holder: saved.crew.holder(place)
        .map(holder_id => Holder(db, id, saved, holder_id, viewer.id)),
      refusal: saved.refusal(place, db.workplace(viewer.id), now),
    }),
    my_place: saved.crew.place_of(viewer.id),
    may_manage: access.may_manage(viewer, saved, now),
    is_mine_to_open: access.is_about_to_open(db, viewer, saved, now),
  }
}

fn Holder.new(db: State, opening_id: Str, saved: Opening, id: Str, viewer_id: Str) -> Holder {
  Attendee { name, workplace } = db.as_seen_on(saved, id)
  Holder {
    id,
    name,
    workplace,
    is_me: id == viewer_id,
    has_confirmed: db.has_confirmed(opening_id, id),
  }
}

fn reposting(db: State, saved: Opening, now: Moment) -> Reposting? {
  if saved.called_off is none { return none }
  match try newer_openings.still_on(db, saved.posting, now) {
    :surely(own) => Reposting { day: own.posting.day, time: own.posting.time, possible_unit: none }
    :maybe(other) => Reposting {
      day: other.posting.day,
      time: other.posting.time,
      possible_unit: other.posting.unit,
    }
  }
}
