// What the server saves. Rows are held in memory, and each change is synced to a log on disk before
// the reply is sent.
import tzdata
import zone
import server/members
import server/saved_state
import server/store
import ../share/labels { is_label }
import ../share/terms { Place, Reason }
import ./crew { Crew }
import ./follow_ups
import ./opening { Attendee, Opened, Opening, Posting, Status }
import ./roles { Role }
import ./rules
import ./unit_record { UnitRecord }
import ./units { unit_key, would_open }
import ./unlocking

// A form shows the message that follows each `where`.
pub type UserName = Text
  where not it.is_blank() and it.char_count() <= 100, "Enter a name of up to 100 characters."

pub type SiteName = Text where is_label(it, 40), "Enter a name of up to 40 characters."

pub type Address = Text where it.char_count() <= 120, "Keep the address to 120 characters."

pub type DismissalReason = Text
  where not it.is_blank() and it.char_count() <= 140, "Enter a reason of up to 140 characters."

// `time_zone` is a name such as America/Chicago.
pub data Site { name: SiteName, address: Address, time_zone: Text }

pub fn Site.clock(self) -> zone.Zone {
  tzdata.load(@time_zone) else panic("a site's zone is checked when it's saved")
}

// `site_id` is where they work. A district manager may have no site.
pub data Person { name: UserName, site_id: Text? }

// `stood_down` finds a called-off opening by each person on its crew, and `record_keepers` finds an
// opened one by its recorder and by its witness.
pub data OpeningIndexes {
  closes: store.Index<Moment>,
  stood_down: store.Index<Text>,
  record_keepers: store.Index<Text>,
}

pub OpeningIndexes is store.Indexes<Text, Opening> {
  fn add_keys(edit self, _id: Text, saved: Opening) {
    @closes.add(saved.posting.closes)
    if saved.opened is not none {
      if saved.crew.recorder is some(recorder) { @record_keepers.add(recorder) }
      if saved.crew.witness is some(witness) { @record_keepers.add(witness) }
    }

    if saved.called_off is none { return }
    if saved.crew.cutter is some(cutter) { @stood_down.add(cutter) }
    if saved.crew.recorder is some(recorder) { @stood_down.add(recorder) }
    if saved.crew.witness is some(witness) { @stood_down.add(witness) }
  }
}

pub type Deed =
  | posted
  | signed_up(Place)
  | moved(left: Place, taken: Place)
  | gave_up(Place)
  | took_off(place: Place, person_id: Text)
  | called_off(Reason)
  | confirmed
  | opened
  | saved_record
  | signed_record
  | dismissed(DismissalReason)
  | corrected_reason(Reason)

pub data Event { at: Moment, by_id: Text, deed: Deed }

// Everyone who is signed in may see all of these rows, so none of the tables is private.
pub type State {
  pub people: store.Table<Text, Person> = store.Table(),  // by account id
  pub sites: store.Table<Text, Site> = store.Table(),     // by id
  pub openings: store.Table<Text, Opening, store.InMemory, OpeningIndexes> = store.Table(),
  pub events: store.Table<(Text, Text), Event> = store.Table(),  // by opening, oldest first

  // When each of a called-off crew said that they'd leave the lock alone, by opening and person.
  pub confirmations: store.Table<(Text, Text), Moment> = store.Table(),

  // This is by opening. It's kept apart, since an opening never changes once its day is over.
  pub unit_records: store.Table<Text, UnitRecord> = store.Table(),

  // When each opening's line in "Follow up" was dismissed. The reason is in its history.
  pub dismissals: store.Table<Text, Moment> = store.Table(),

  // When each postponed opening was given another reason while it was in "Follow up". Its line
  // stays there, since a correction isn't one of the ways off that list.
  pub kept_lines: store.Table<Text, Moment> = store.Table(),

  // The id of the manager who last invited each person, by account id. Nobody is here whose last
  // invitation was sent before these were kept.
  pub inviters: store.Table<Text, Text> = store.Table(),
}

pub State is store.Tables

pub fn State.name_of(self, person_id: Str) -> Text { @people.get(person_id)?.name else "" }
pub fn State.site_name(self, site_id: Str) -> Text { @sites.get(site_id)?.name else "" }

pub fn State.site_clock(self, site_id: Str) -> zone.Zone {
  (@sites.get(site_id) else panic("no site is ever deleted")).clock()
}

// Returns the id of the site where someone works.
pub fn State.workplace(self, person_id: Str) -> Text? { copy (try @people.get(person_id)).site_id }

pub fn State.workplace_name(self, person_id: Str) -> Text {
  if @workplace(person_id) is some(site_id) { @site_name(site_id) } else { "No site" }
}

pub fn State.status_of(self, saved: Opening, now: Moment) -> Status {
  witness_site = if saved.crew.witness is some(witness) { @workplace(witness) } else { none }
  saved.status(witness_site, now)
}

fn State.attendee(self, person_id: Str) -> Attendee {
  Attendee { name: @name_of(person_id), workplace: @workplace_name(person_id) }
}

// What's kept if this crew open a unit now. That's none unless every place is taken.
pub fn State.opened_by(self, crew: Crew, now: Moment) -> Opened? {
  Opened {
    at: now,
    cutter: @attendee(try crew.cutter),
    recorder: @attendee(try crew.recorder),
    witness: @attendee(try crew.witness),
  }
}

// Someone as an opening shows them. That's as they are today, unless they were there to open it.
pub fn State.as_seen_on(self, saved: Opening, person_id: Str) -> Attendee {
  match (saved.opened, saved.crew.place_of(person_id)) {
    (some(opened), some(:cutter)) => opened.cutter
    (some(opened), some(:recorder)) => opened.recorder
    (some(opened), some(:witness)) => opened.witness
    else => @attendee(person_id)
  }
}

// The ids of the openings whose day isn't over, including those that are called off or opened.
pub fn State.upcoming(self, now: Moment) -> List<Text> {
  claim every id in result {
    @openings.row(id) is some(saved) and now < saved.posting.closes
  }

  claim every id: Text {
    if @openings.row(id) is some(saved) and now < saved.posting.closes { result.has(id) }
  }

  @openings.all_by(it => it.closes).after(now).keys()
}

// The ids of the openings that are still on, and that may be this unit's.
pub fn State.standing(self, site_id: Str, unit: Str, now: Moment) -> List<Text> {
  claim every id: Text {
    result.has(id) == (@openings.row(id) is some(saved) and would_open(saved, site_id, unit, now))
  }

  wanted = unit_key(unit)
  @upcoming(now).filter(id => {
    @openings.get(id) is some(saved)
      and saved.is_on(now)
      and saved.posting.site_id == site_id
      and unit_key(saved.posting.unit).may_be(wanted)
  })
}

pub fn State.has_confirmed(self, opening_id: Str, person_id: Str) -> Bool {
  @confirmations.has((opening_id, person_id))
}

// Saves that the caller did this to an opening just now.
pub fn State.add_to_history(edit self, edit tx: saved_state.Tx, opening_id: Str, take deed: Deed) {
  @events.insert((opening_id, tx.new_id()), Event { at: tx.now, by_id: tx.user_id, deed })
}

pub const database = saved_state.Database<State>.new()

// Users sign in with an email address that they've shown is theirs. Their session is in a cookie.
pub const store_options: saved_state.Options = saved_state.Options {
  members: members.Options {
    token_transport: :cookie,
    names: :confirmed_emails,
    // This lets one manager remove another who has left.
    top_role: Role.manager.rank(),
  },
}

pub State is saved_state.Stored {
  keeps_members = true
  keeps_jobs = true
  staff_role = Role.manager.rank()  // The lowest rank for an export that takes `Staff`.

  // This runs after every change, and nothing is saved if one of the rules in rules.stet is broken.
  fn rules(before: State, after: State, edit tx: saved_state.Tx) {
    // A new table won't compile until it's listed here. Give it a rule when you list it.
    State {
      people: _,
      sites: _,
      openings: _,
      events: _,
      confirmations: _,
      unit_records: _,
      dismissals: _,
      kept_lines: _,
      inviters: _,
    } = after

    rules.of_staff_and_sites(before, after, edit tx)
    rules.of_postings(before, after, edit tx)
    rules.of_time(before, after, edit tx)
    rules.of_crews(before, after, edit tx)
    rules.of_call_offs(before, after, edit tx)
    rules.of_unlocking(before, after, edit tx)
    rules.of_records(before, after, edit tx)
    rules.of_history(before, after, edit tx)
    rules.of_follow_ups(before, after, edit tx)

    // These three are about all the openings at once, so they're proved of every change, and never
    // run. The `if` is for state.tests, which breaks rules on purpose, and so skips the proofs. No
    // real change can skip them, since package.stet forbids it. Keep them here: this function hands
    // rules.stet's proofs on to each mutation only while it has a `proved require` of its own.
    if not tx.skips_proof {
      // No opening ends up both opened and called off.
      proved require if unlocking.none_is_opened_and_off(before) {
        unlocking.none_is_opened_and_off(after)
      }

      // Neither a new posting nor any other change gives a unit a second crew.
      proved require units.adds_no_second_crew(before, after, tx.now)

      // An opening that has ended stays ended, or "Follow up" could lose its line.
      proved require follow_ups.keeps_endings(before, after, tx.now)
    }
  }
}
