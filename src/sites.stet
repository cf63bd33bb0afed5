// The district's storage sites.
import calls { Edit }
import fields
import tzdata
import unicode
import zone
import server/backend { Tx, User }
import ../share/labels { unit_title }
import ./access
import ./opening { Opening }
import ./spelling { plain_spelling }
import ./state { Address, SiteName, State }

// The zone is optional only so that the form can be without one. Saving it that way is refused.
pub data Details { name: SiteName, address: Address, time_zone: Text? }
pub Details is fields.Fields

pub data Site { key id: Text, details: Details }
pub Site is fields.Fields

fn Details.new(saved: state.Site) -> Details {
  Details { name: saved.name, address: saved.address, time_zone: saved.time_zone }
}

export query list(_user: User, db: State) -> List<Site> {
  sites = db.sites.all().map(row => Site { id: row.key(), details: Details(row.value()) })
  sites.sorted_by(site => unicode.name_key(site.details.name))
}

export query time_zones(_user: User, _db: State) -> List<Text> { tzdata.names() }

export mutation add(edit db: State, edit tx: Tx, details: Details) -> Text {
  access.check_manager(tx.role, "add a site")
  id = tx.new_id()
  db.sites.insert(id, checked(db, id, details))
  id
}

export mutation update(edit db: State, edit tx: Tx, id: Text, change: Edit<Details>) -> Details {
  access.check_manager(tx.role, "change a site")
  earlier = find(db, id)
  site = checked(db, id, change.over(Details(earlier)))
  db.sites.put(id, site)
  if site.time_zone != earlier.time_zone { retime_openings(edit db, id, site.clock(), tx.now) }
  Details(site)
}

// Each of the site's upcoming openings keeps its day and time, on the new clock.
fn retime_openings(edit db: State, site_id: Str, clock: zone.Zone, now: Moment) {
  claim if succeeds {
    every id: Text {
      db.openings.row(id) == once_retimed(old db, id, site_id, clock, now)
    }
  }

  claim if succeeds {
    every id: Text {
      if (old db).openings.row(id) is some(earlier) and now < earlier.posting.closes {
        db.openings.row(id) is some(later) and now < later.posting.closes
      }
    }
  }

  ids = db.upcoming(now)
  for done, id in ids {
    invariant every other_id: Text {
      if ids[..done].has(other_id) {
        db.openings.row(other_id) == once_retimed(old db, other_id, site_id, clock, now)
          and db.openings.row(other_id) is some(other)
          and now < other.posting.closes
      } else {
        db.openings.row(other_id) == (old db).openings.row(other_id)
      }
    }

    var saved = access.find_opening(db, id)
    if saved.posting.site_id != site_id { continue }
    saved.posting = saved.posting.on_clock(clock) else panic("its day is within a year of now")

    // A past opening can't be brought back, so a slip in the zone mustn't end one.
    if saved.posting.closes <= now {
      fail calls.invalid(
        "{unit_title(saved.posting.unit)}'s day is already over in that zone. Wait until it has left the roster.",
        field: "time_zone",
      )
    }

    db.openings.put(id, saved)
  }
}

pub fn find(db: State, id: Str) -> state.Site {
  db.sites.get(id) else fail calls.not_found("There's no such site.")
}

// As in "10:00 AM", on the site's clock.
pub fn time_at(db: State, site_id: Str, moment: Moment) -> Text {
  db.site_clock(site_id).format("%-I:%M %p", moment)
}

// If one site were listed twice, its staff could witness their own site's openings.
fn checked(db: State, id: Str, details: Details) -> state.Site {
  for row in db.sites.all() {
    if row.key() != id and plain_spelling(row.value().name) == plain_spelling(details.name) {
      fail calls.invalid("There's already a site with that name.", field: "name")
    }
  }

  time_zone = details.time_zone else ""
  if tzdata.load(time_zone) is none {
    fail calls.invalid("Choose a time zone from the list.", field: "time_zone")
  }

  state.Site { name: details.name, address: details.address, time_zone }
}

// What an opening has to be after a site's zone has changed.
spec fn once_retimed(db: State, id: Text, site_id: Str, clock: zone.Zone, now: Moment) -> Opening? {
  saved = try db.openings.row(id)
  if saved.posting.site_id == site_id and now < saved.posting.closes {
    Opening { ..saved, posting: try saved.posting.on_clock(clock) }
  } else {
    saved
  }
}
