// What the server saves, and the rules that it follows. Rows are held in memory, and each change is
// synced to a log on disk before the reply is sent.
import tzdata
import zone
import server/members
import server/saved_state
import server/store
import ../share/labels { is_label }
import ../share/terms { Place, Reason }
import ./crew { Crew }
import ./follow_ups
import ./opening { Attendee, Opened, Opening, Posting, Status }
import ./roles { Role }
import ./unit_record { UnitRecord }
import ./units { are_surely_one, unit_key, would_open }
import ./unlocking

// A form shows the message that follows each `where`.
pub type UserName = Text
  where not it.is_blank() and it.char_count() <= 100, "Enter a name of up to 100 characters."

pub type SiteName = Text where is_label(it, 40), "Enter a name of up to 40 characters."

pub type Address = Text where it.char_count() <= 120, "Keep the address to 120 characters."

pub type DismissalReason = Text
  where not it.is_blank() and it.char_count() <= 140, "Enter a reason of up to 140 characters."

// `time_zone` is a name such as America/Chicago.
pub data Site { name: SiteName, address: Address, time_zone: Text }

pub fn Site.clock(self) -> zone.Zone {
  tzdata.load(@time_zone) else panic("a site's zone is checked when it's saved")
}

// `site_id` is where they work. A district manager may have no site.
pub data Person { name: UserName, site_id: Text? }

// `stood_down` finds a called-off opening by each person on its crew, and `record_keepers` finds an
// opened one by its recorder and by its witness.
pub data OpeningIndexes {
  closes: store.Index<Moment>,
  stood_down: store.Index<Text>,
  record_keepers: store.Index<Text>,
}

pub OpeningIndexes is store.Indexes<Text, Opening> {
  fn add_keys(edit self, _id: Text, saved: Opening) {
    @closes.add(saved.posting.closes)
    if saved.opened is not none {
      if saved.crew.recorder is some(recorder) { @record_keepers.add(recorder) }
      if saved.crew.witness is some(witness) { @record_keepers.add(witness) }
    }

    if saved.called_off is none { return }
    if saved.crew.cutter is some(cutter) { @stood_down.add(cutter) }
    if saved.crew.recorder is some(recorder) { @stood_down.add(recorder) }
    if saved.crew.witness is some(witness) { @stood_down.add(witness) }
  }
}

pub type Deed =
  | posted
  | signed_up(Place)
  | moved(left: Place, taken: Place)
  | gave_up(Place)
  | took_off(place: Place, person_id: Text)
  | called_off(Reason)
  | confirmed
  | opened
  | saved_record
  | signed_record
  | dismissed(DismissalReason)
  | corrected_reason(Reason)

pub data Event { at: Moment, by_id: Text, deed: Deed }

// Everyone who is signed in may see all of these rows, so none of the tables is private.
pub type State {
  pub people: store.Table<Text, Person> = store.Table(),  // by account id
  pub sites: store.Table<Text, Site> = store.Table(),     // by id
  pub openings: store.Table<Text, Opening, store.InMemory, OpeningIndexes> = store.Table(),
  pub events: store.Table<(Text, Text), Event> = store.Table(),  // by opening, oldest first

  // When each of a called-off crew said that they'd leave the lock alone, by opening and person.
  pub confirmations: store.Table<(Text, Text), Moment> = store.Table(),

  // This is by opening. It's kept apart, since an opening never changes once its day is over.
  pub unit_records: store.Table<Text, UnitRecord> = store.Table(),

  // When each opening's line in "Follow up" was dismissed. The reason is in its history.
  pub dismissals: store.Table<Text, Moment> = store.Table(),

  // When each postponed opening was given another reason while it was in "Follow up". Its line
  // stays there, since a correction isn't one of the ways off that list.
  pub kept_lines: store.Table<Text, Moment> = store.Table(),

  // The id of the manager who last invited each person, by account id. Nobody is here whose last
  // invitation was sent before these were kept.
  pub inviters: store.Table<Text, Text> = store.Table(),
}

pub State is store.Tables

pub fn State.name_of(self, person_id: Str) -> Text { @people.get(person_id)?.name else "" }
pub fn State.site_name(self, site_id: Str) -> Text { @sites.get(site_id)?.name else "" }

pub fn State.site_clock(self, site_id: Str) -> zone.Zone {
  (@sites.get(site_id) else panic("no site is ever deleted")).clock()
}

// Returns the id of the site where someone works.
pub fn State.workplace(self, person_id: Str) -> Text? { copy (try @people.get(person_id)).site_id }

pub fn State.workplace_name(self, person_id: Str) -> Text {
  if @workplace(person_id) is some(site_id) { @site_name(site_id) } else { "No site" }
}

pub fn State.status_of(self, saved: Opening, now: Moment) -> Status {
  witness_site = if saved.crew.witness is some(witness) { @workplace(witness) } else { none }
  saved.status(witness_site, now)
}

fn State.attendee(self, person_id: Str) -> Attendee {
  Attendee { name: @name_of(person_id), workplace: @workplace_name(person_id) }
}

// What's kept if this crew open a unit now. That's none unless every place is taken.
pub fn State.opened_by(self, crew: Crew, now: Moment) -> Opened? {
  Opened {
    at: now,
    cutter: @attendee(try crew.cutter),
    recorder: @attendee(try crew.recorder),
    witness: @attendee(try crew.witness),
  }
}

// Someone as an opening shows them. That's as they are today, unless they were there to open it.
pub fn State.as_seen_on(self, saved: Opening, person_id: Str) -> Attendee {
  match (saved.opened, saved.crew.place_of(person_id)) {
    (some(opened), some(:cutter)) => opened.cutter
    (some(opened), some(:recorder)) => opened.recorder
    (some(opened), some(:witness)) => opened.witness
    else => @attendee(person_id)
  }
}

// The ids of the openings whose day isn't over, including those that are called off or opened.
pub fn State.upcoming(self, now: Moment) -> List<Text> {
  claim every id in result {
    @openings.row(id) is some(saved) and now < saved.posting.closes
  }

  claim every id: Text {
    if @openings.row(id) is some(saved) and now < saved.posting.closes { result.has(id) }
  }

  @openings.all_by(it => it.closes).after(now).keys()
}

// The ids of the openings that are still on, and that may be this unit's.
pub fn State.standing(self, site_id: Str, unit: Str, now: Moment) -> List<Text> {
  claim every id: Text {
    result.has(id) == (@openings.row(id) is some(saved) and would_open(saved, site_id, unit, now))
  }

  wanted = unit_key(unit)
  @upcoming(now).filter(id => {
    @openings.get(id) is some(saved)
      and saved.is_on(now)
      and saved.posting.site_id == site_id
      and unit_key(saved.posting.unit).may_be(wanted)
  })
}

fn State.is_on_site_clock(self, posting: Posting) -> Bool {
  @sites.get(posting.site_id) is some(site)
    and tzdata.load(site.time_zone) is some(clock)
    and posting.on_clock(clock) == posting
}

pub fn State.has_confirmed(self, opening_id: Str, person_id: Str) -> Bool {
  @confirmations.has((opening_id, person_id))
}

// Saves that the caller did this to an opening just now.
pub fn State.add_to_history(edit self, edit tx: saved_state.Tx, opening_id: Str, take deed: Deed) {
  @events.insert((opening_id, tx.new_id()), Event { at: tx.now, by_id: tx.user_id, deed })
}

pub const database = saved_state.Database<State>.new()

// Users sign in with an email address that they've shown is theirs. Their session is in a cookie.
pub const store_options: saved_state.Options = saved_state.Options {
  members: members.Options {
    token_transport: :cookie,
    names: :confirmed_emails,
    // This lets one manager remove another who has left.
    top_role: Role.manager.rank(),
  },
}

pub State is saved_state.Stored {
  keeps_members = true
  keeps_jobs = true
  staff_role = Role.manager.rank()  // The lowest rank for an export that takes `Staff`.

  // These run after every change, and nothing is saved if one is broken. Each `proved require`
  // also has `stet prove` show that no mutation, even one that's added later, breaks its rule.
  fn rules(before: State, after: State, edit tx: saved_state.Tx) {
    // A new table won't compile until it's listed here.
    State {
      people,
      sites,
      openings,
      events,
      confirmations,
      unit_records,
      dismissals,
      kept_lines,
      inviters,
    } = after

    is_manager = roles.is_manager(tx.role)

    same_people = people.all_changes(before.people, (_, _, _) => false)
    kept_people = tx.keeps_rule("only a manager changes the staff list", same_people or is_manager)
    proved require kept_people

    are_by_sender = inviters.all_changes(before.inviters, (_, _, new_row) => {
      is_manager and (new_row is none or new_row == tx.user_id)
    })

    kept_inviters =
      tx.keeps_rule("an invitation is kept under the manager who sent it", are_by_sender)
    proved require kept_inviters

    same_sites = sites.all_changes(before.sites, (_, _, _) => false)
    kept_sites = tx.keeps_rule("only a manager changes the sites", same_sites or is_manager)
    proved require kept_sites

    sites_remain = sites.all_changes(before.sites, (_, _, new_row) => new_row is not none)
    kept_site_list = tx.keeps_rule("a site is never deleted", sites_remain)
    proved require kept_site_list

    only_crews_change = openings.all_changes(before.openings, (_, old_row, new_row) => {
      old_row is some(earlier)
        and new_row is some(later)
        and earlier.called_off == later.called_off
        and earlier.posting == later.posting
    })

    kept_authority = tx.keeps_rule(
      "only a manager posts an opening, calls one off or corrects why",
      only_crews_change or is_manager,
    )
    proved require kept_authority

    same_postings = openings.all_changes(before.openings, (_, old_row, new_row) => {
      earlier = old_row?.posting else return true
      later = new_row?.posting else return false
      later == Posting { ..earlier, starts: later.starts, closes: later.closes }
    })

    kept_postings = tx.keeps_rule("what was posted is never changed or deleted", same_postings)
    proved require kept_postings

    stay_off = openings.all_changes(before.openings, (_, old_row, new_row) => {
      old_row?.called_off is none
        or (new_row?.called_off is not none and old_row?.crew == new_row?.crew)
    })

    kept_call_offs = tx.keeps_rule("a called-off opening stays off, and keeps its crew", stay_off)
    proved require kept_call_offs

    are_explained = openings.all_changes(before.openings, (id, old_row, new_row) => {
      reason = new_row?.called_off else return true
      if old_row?.called_off == reason { return true }
      deed: Deed = if old_row?.called_off is none {
        :called_off(reason)
      } else {
        :corrected_reason(reason)
      }

      events.all().under(id).keys().any(key => {
        not before.events.has(key)
          and events.get(key) == Event { at: tx.now, by_id: tx.user_id, deed }
      })
    })

    kept_reasons =
      tx.keeps_rule("the history has each reason, with who gave it and when", are_explained)
    proved require kept_reasons

    // A correction tells no other crew, so they would cut the lock of a tenant who has paid.
    leave_no_crew = openings.all_changes(before.openings, (_, old_row, new_row) => {
      later = new_row else return true
      if later.called_off is not some(:paid) { return true }
      if old_row?.called_off is none | some(:paid) { return true }
      after.standing(later.posting.site_id, later.posting.unit, tx.now).all(id => {
        openings.get(id) is some(other)
          and not are_surely_one(other.posting.unit, later.posting.unit)
      })
    })

    kept_payments =
      tx.keeps_rule("no reason is corrected to paid while its unit is still on", leave_no_crew)
    proved require kept_payments

    are_in_order = openings.all_changes(before.openings, (_, old_row, new_row) => {
      later = new_row else return true
      if later.opened is none or old_row?.opened is not none { return true }
      old_row is some(earlier)
        and earlier.crew.recorder == tx.user_id
        and before.status_of(earlier, tx.now) is :ready
        and earlier.posting.starts <= tx.now
        and later == Opening { ..earlier, opened: before.opened_by(earlier.crew, tx.now) }
    })

    kept_locks =
      tx.keeps_rule("only its recorder opens a unit, once it's ready and due", are_in_order)
    proved require kept_locks

    stay_opened = openings.all_changes(before.openings, (_, old_row, new_row) => {
      old_row?.opened is none
        or (old_row?.opened == new_row?.opened
          and old_row?.crew == new_row?.crew
          and old_row?.called_off == new_row?.called_off)
    })

    kept_opened =
      tx.keeps_rule("an opened unit stays so, keeps its crew and isn't called off", stay_opened)
    proved require kept_opened

    if not tx.skips_proof {
      proved require if unlocking.none_is_opened_and_off(before) {
        unlocking.none_is_opened_and_off(after)
      }
    }

    stay_upcoming = openings.all_changes(before.openings, (_, old_row, new_row) => {
      earlier = old_row else return true
      later = new_row else return false
      if tx.now < earlier.posting.closes { return tx.now < later.posting.closes }
      earlier.called_off is not none
        and later == Opening { ..earlier, called_off: later.called_off }
    })

    kept_closed = tx.keeps_rule(
      "only time makes an opening past, and then only its reason changes",
      stay_upcoming,
    )
    proved require kept_closed

    // Otherwise an opening could close before it's due, and nobody could call it off.
    keep_time = sites.all_changes(before.sites, (site_id, old_row, new_row) => {
      old_row is none
        or old_row?.time_zone == new_row?.time_zone
        or after.upcoming(tx.now).all(id => {
          posting = (openings.get(id) else return false).posting
          posting.site_id != site_id or after.is_on_site_clock(posting)
        })
    })

    are_timed = openings.all_new_values(
      before.openings,
      it => it.posting,
      posting => after.is_on_site_clock(posting),
    )
    kept_clocks =
      tx.keeps_rule("an upcoming opening is timed by its site's clock", keep_time and are_timed)
    proved require kept_clocks

    are_alone = openings.all_changes(before.openings, (id, old_row, new_row) => {
      added = new_row else return true
      old_row is not none
        or after.standing(added.posting.site_id, added.posting.unit, tx.now)
          .all(other => other == id)
    })

    kept_units = tx.keeps_rule("a unit has only one opening that's still on", are_alone)
    proved require kept_units

    // That rule looks only at new openings. This shows that no other change can add a second crew.
    if not tx.skips_proof {
      proved require units.adds_no_second_crew(before, after, tx.now)
    }

    are_fair = openings.all_changes(before.openings, (_, old_row, new_row) => {
      (earlier, later) = (old_row?.crew else Crew {}, new_row?.crew else Crew {})
      is_fair(earlier.cutter, later.cutter, tx.user_id, is_manager)
        and is_fair(earlier.recorder, later.recorder, tx.user_id, is_manager)
        and is_fair(earlier.witness, later.witness, tx.user_id, is_manager)
    })

    kept_places = tx.keeps_rule("a place changes hands only fairly", are_fair)
    proved require kept_places

    are_outsiders = openings.all_changes(before.openings, (_, old_row, new_row) => {
      later = new_row else return true
      witness = later.crew.witness else return true
      old_row?.crew.witness == witness
        or (after.workplace(witness) is some(site_id) and site_id != later.posting.site_id)
    })

    kept_witnesses = tx.keeps_rule("a new witness works at another site", are_outsiders)
    proved require kept_witnesses

    same_history = events.all_old_rows(before.events, _ => false)
    kept_history = tx.keeps_rule("the history is never rewritten", same_history)
    proved require kept_history

    are_own = confirmations.all_changes(before.confirmations, (key, _, _) => key.1 == tx.user_id)
    kept_confirmations = tx.keeps_rule("nobody confirms a call-off for someone else", are_own)
    proved require kept_confirmations

    // A confirmation that was saved before the call-off would hide its warning.
    are_due = confirmations.all_changes(before.confirmations, (key, _, _) => {
      before.openings.get(key.0) is some(saved)
        and saved.called_off is not none
        and saved.crew.place_of(key.1) is not none
    })

    kept_warnings = tx.keeps_rule("only the crew of a called-off opening confirm", are_due)
    proved require kept_warnings

    stay_signed = unit_records.all_old_rows(before.unit_records, it => it.signed_at is none)
    kept_signatures = tx.keeps_rule("a signed record never changes", stay_signed)
    proved require kept_signatures

    are_by_crew = unit_records.all_changes(before.unit_records, (id, old_row, new_row) => {
      later = new_row else return false
      saved = before.openings.get(id) else return false
      if saved.opened is none { return false }
      if later.signed_at is none { return saved.crew.recorder == tx.user_id }
      saved.crew.witness == tx.user_id and old_row?.inventory == later.inventory
    })

    kept_records = tx.keeps_rule(
      "an opened unit's recorder writes its record, and its witness signs",
      are_by_crew,
    )
    proved require kept_records

    are_for_good =
      dismissals.all_changes(before.dismissals, (_, old_row, _) => is_manager and old_row is none)
    kept_dismissals = tx.keeps_rule("only a manager dismisses a line, and for good", are_for_good)
    proved require kept_dismissals

    stay_listed = kept_lines.all_changes(
      before.kept_lines,
      (_, _, new_row) => is_manager and new_row is not none,
    )
    kept_follow_ups = tx.keeps_rule("only a manager keeps a line listed, and for good", stay_listed)
    proved require kept_follow_ups

    // These two show that nothing leaves "Follow up" unless it's posted again, signed or dismissed.
    lose_no_line = openings.all_changes(
      before.openings,
      (id, _, _) => follow_ups.keeps_line(before, after, id, tx.now),
    )
    kept_postponements = tx.keeps_rule("a correction takes no line off the list", lose_no_line)
    proved require kept_postponements

    if not tx.skips_proof {
      proved require follow_ups.keeps_endings(before, after, tx.now)
    }
  }
}

// People take only empty places, and only for themselves. Only its holder or a manager empties one.
fn is_fair(old_holder: Text?, new_holder: Text?, user_id: Str, is_manager: Bool) -> Bool {
  if old_holder == new_holder { return true }
  if new_holder is none { return old_holder == user_id or is_manager }
  old_holder is none and new_holder == user_id
}
