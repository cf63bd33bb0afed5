// One opening, with its record, and who did what to it.
import time
import server/backend { Now, User }
import ./access
import ./entries { Entry }
import ./opening { Opening }
import ./records { Paperwork }
import ./sites
import ./state { Deed, State }

// `when` is on the site's clock, as the opening's own time is.
pub data Line { key id: Text, when: Text, text: Text }

// `today` is the site's, and `may_correct` is about the reason for a call-off.
pub data Sheet {
  entry: Entry,
  address: Text,
  today: time.Date,
  may_correct: Bool,
  paperwork: Paperwork?,
  lines: List<Line>,
}

export query of_opening(user: User, db: State, now: Now, id: Text) -> Sheet {
  saved = access.find_opening(db, id)
  entry = Entry(db, id, user, now)
  site = sites.find(db, entry.site_id)
  clock = site.clock()
  lines = db.events.all().under(id).reversed().map(row => {
    event = row.value()
    Line {
      id: row.key().1,
      when: clock.format("%b %-d, %-I:%M %p", event.at),
      text: "{db.as_seen_on(saved, event.by_id).name} {described(db, saved, event.deed)}",
    }
  })

  Sheet {
    entry,
    address: site.address,
    today: clock.to_local(now).date,
    may_correct: access.may_correct(user, saved),
    paperwork: records.paperwork(db, id, saved, user),
    lines,
  }
}

fn described(db: State, saved: Opening, deed: Deed) -> Text {
  match deed {
    :posted => "posted the opening."
    :signed_up(place) => "signed up as {place.noun}."
    :moved(left, taken) => "moved from {left.noun} to {taken.noun}."
    :gave_up(place) => "gave up being the {place.noun}."
    :took_off(place, person_id) =>
      "took {db.as_seen_on(saved, person_id).name} off as {place.noun}."
    :called_off(reason) => "called it off. {reason.sentence}"
    :corrected_reason(reason) => "corrected the reason. {reason.sentence}"
    :confirmed => "will leave the lock alone."
    :opened => "opened the unit."
    :saved_record => "saved the record."
    :signed_record => "signed the record."
    :dismissed(reason) => "dismissed it from Follow up: {reason}"
  }
}
