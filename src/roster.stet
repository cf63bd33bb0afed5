// The ledger of openings.
import time
import unicode
import server/backend { Now, User }
import ./entries { Entry }
import ./sites
import ./state { State }

// All of one site's openings on one day, which one drive would cover. `days_away` is 0 while it's
// that day at the site.
pub data Trip {
  site_id: Text,
  site_name: Text,
  address: Text,
  day: time.Date,
  days_away: Int,
  openings: List<Entry>,
}

export query upcoming(user: User, db: State, now: Now) -> List<Trip> {
  // No opening is left out before its day is over, even if it's called off.
  claim if succeeds {
    every id: Text {
      if db.openings.row(id) is some(saved) and now < saved.posting.closes {
        is_listed(result, id, saved.posting.site_id, saved.posting.day)
      }
    }
  }

  in_trips(db, db.upcoming(now).map(id => Entry(db, id, user, now)), now)
}

// `earlier` and `later` are the nearest other months that have past openings.
pub data PastMonth {
  month: time.YearMonth,
  trips: List<Trip>,
  earlier: time.YearMonth?,
  later: time.YearMonth?,
}

// Without a month, this gives the latest that has any.
export query past(user: User, db: State, now: Now, wanted: time.YearMonth?) -> PastMonth {
  closed = db.openings
    .all_by(it => it.closes)
    .through(now)
    .map(row => (row.key(), row.value().posting.day.year_month()))
  months = closed.map(((_, its_month)) => its_month)
  month = wanted else months.max() else time.date(now).year_month()
  listed =
    closed.filter(((_, its_month)) => its_month == month).map(((id, _)) => Entry(db, id, user, now))
  PastMonth {
    month,
    trips: in_trips(db, listed, now),
    earlier: months.filter(other => other < month).max(),
    later: months.filter(other => other > month).min(),
  }
}

// The trips are in order of day and then site, and each one's openings in order of time.
fn in_trips(db: State, listed: [Entry], now: Moment) -> List<Trip> {
  claim if succeeds {
    every entry in listed { is_listed(result, entry.id, entry.site_id, entry.day) }
  }

  in_order = listed.sorted_by(it => (it.day, unicode.name_key(it.site_name), it.time))
  by_site_and_day(in_order).map((key, openings) => {
    (site_id, day) = key
    site = sites.find(db, site_id)
    days_away = time.days_between(site.clock().to_local(now).date, day)
    Trip { site_id, site_name: site.name, address: site.address, day, days_away, openings }
  })
}

fn by_site_and_day(listed: [Entry]) -> Map<(Text, time.Date), List<Entry>> {
  claim every entry in listed { is_grouped(result, entry) }

  var groups = Map<(Text, time.Date), List<Entry>>()
  for done, entry in listed {
    invariant every earlier in listed[..done] { is_grouped(groups, earlier) }

    groups.get_or_insert((entry.site_id, entry.day), []).push(entry)
  }

  groups
}

spec fn is_grouped(groups: Map<(Text, time.Date), List<Entry>>, entry: Entry) -> Bool {
  groups.get((entry.site_id, entry.day)) is some(group) and group.any(it => it.id == entry.id)
}

spec fn is_listed(trips: [Trip], id: Str, site_id: Str, day: time.Date) -> Bool {
  any trip in trips {
    trip.site_id == site_id and trip.day == day and trip.openings.any(entry => entry.id == id)
  }
}
