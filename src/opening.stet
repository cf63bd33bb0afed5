// One opening: when it's ready, and who may take a place on it. Nothing here reads the store.
import time
import zone
import ../share/labels { is_label }
import ../share/terms { Place, Reason }
import ./crew { Crew }

pub type Unit = Text where is_label(it, 12), "Enter a unit number of up to 12 characters."

pub type Note = Text where it.char_count() <= 140, "Keep the note to 140 characters."

// What the manager posted. `day` and `time` are on the site's clock, `starts` is that instant, and
// `closes` is the site's next midnight. Only those two ever change, and only with the site's zone.
pub data Posting {
  site_id: Text,
  unit: Unit,
  note: Note,
  day: time.Date,
  time: time.TimeOfDay,
  starts: Moment,
  closes: Moment,

  // This is false if it was posted before openings were recorded. Its lock may then have been cut
  // without a word, so it's never called missed.
  is_tracked: Bool = false,
}

// Returns this posting with the `starts` and `closes` that its day and time have on `clock`.
// That's none only for the calendar's last day, which has no end.
pub fn Posting.on_clock(self, clock: zone.Zone) -> Posting? {
  starts = match clock.to_moment(zone.LocalTime { date: @day, time: @time }) {
    :unique(moment) | :ambiguous(moment, _) | :skipped(_, moment) => moment
  }

  next_day = try @day.plus_days(1)
  Posting { ..self, starts, closes: clock.start_of_day(next_day) }
}

// As in "Tue, Mar 2 at 10:00 AM".
pub fn Posting.when(self) -> Text { zone.format("%a, %b %-d at %-I:%M %p", @day.at(@time)) }

// Someone's name, and their site's, as they were when a unit was opened.
pub data Attendee { name: Text, workplace: Text }

pub data Opened { at: Moment, cutter: Attendee, recorder: Attendee, witness: Attendee }

pub data Opening {
  posting: Posting,
  crew: Crew = Crew {},
  called_off: Reason? = none,
  opened: Opened? = none,
}

pub type Status = needs_crew | ready | called_off | opened | missed | past
pub type Refusal = called_off | opened | past | taken | works_here | has_no_site

// Whether it's still going ahead. That lasts all day, since a crew may be running late.
pub fn Opening.is_on(self, now: Moment) -> Bool {
  @called_off is none and @opened is none and now < @posting.closes
}

// `witness_site` is where its witness works, if it has one who has a site.
pub fn Opening.status(self, witness_site: Text?, now: Moment) -> Status {
  claim (result is :ready)
    == (@called_off is none
      and @opened is none
      and now < @posting.closes
      and @crew.cutter is some(cutter)
      and @crew.recorder is some(recorder)
      and @crew.witness is some(witness)
      and cutter != recorder
      and cutter != witness
      and recorder != witness
      and witness_site is some(site_id)
      and site_id != @posting.site_id)

  // Neither a full crew nor the date ever hides that the lock has to be left alone.
  claim (result is :called_off) == (@called_off is not none)

  claim (result is :opened) == (@called_off is none and @opened is not none)
  claim (result is :missed)
    == (@called_off is none and @opened is none and @posting.closes <= now and @posting.is_tracked)

  if @called_off is not none { return :called_off }
  if @opened is not none { return :opened }
  if now >= @posting.closes {
    return if @posting.is_tracked { :missed } else { :past }
  }

  if @crew.is_full() and @witness_refusal(witness_site) is none { :ready } else { :needs_crew }
}

pub fn Opening.witness_refusal(self, workplace: Text?) -> Refusal? {
  site_id = workplace else return :has_no_site
  if site_id == @posting.site_id { :works_here } else { none }
}

// Returns why someone who works at `workplace` can't take a place, or none if they can. The roster
// asks this too, so the page offers only what the server would allow.
pub fn Opening.refusal(self, place: Place, workplace: Text?, now: Moment) -> Refusal? {
  if @called_off is not none { return :called_off }
  if @opened is not none { return :opened }
  if now >= @posting.closes { return :past }
  if @crew.holder(place) is not none { return :taken }
  if place is :witness { @witness_refusal(workplace) } else { none }
}

// Gives someone a place, or returns why they can't have it.
pub fn Opening.sign_up(
  edit self,
  place: Place,
  person_id: Str,
  workplace: Text?,
  now: Moment,
) -> Refusal? {
  // An empty place goes to anyone who is fit for it, and to nobody else.
  claim (result is none)
    == (old @called_off is none
      and old @opened is none
      and now < old @posting.closes
      and (old @crew).holder(place) is none
      and (place is not :witness
        or (workplace is some(site_id) and site_id != old @posting.site_id)))
  claim if result is none { @crew.holder(place) == person_id }

  // Whoever is refused keeps what they held, and nobody else ever loses a place.
  claim if result is not none { identical(self, old self) }
  claim every other: Place {
    if (old @crew).holder(other) is some(holder) and holder != person_id {
      @crew.holder(other) == holder
    }
  }

  refusal = @refusal(place, workplace, now)
  if refusal is none { @crew = @crew.with_holder(place, person_id) }
  refusal
}
