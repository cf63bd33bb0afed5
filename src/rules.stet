// The rules that every change has to keep, by subject. `State.rules` calls each function here. A
// new rule goes in its subject's function, and its test under the same heading in state.tests.
//
// Each rule is checked twice. `keeps_rule` tests it as a change is saved, and saves nothing if it's
// broken. The `proved require` that follows has `stet prove` show that no mutation breaks it, even
// one that's added later.
import tzdata
import server/saved_state { Tx }
import ./crew { Crew }
import ./follow_ups
import ./opening { Opening, Posting }
import ./roles { is_manager }
import ./state { Deed, Event, State }
import ./units { are_surely_one }

// ## Staff and sites

pub fn of_staff_and_sites(before: State, after: State, edit tx: Tx) {
  manager_edits_staff = tx.keeps_rule(
    "only a manager changes the staff list",
    after.people.all_changes(before.people, (_, _, _) => is_manager(tx.role)),
  )
  proved require manager_edits_staff

  inviter_is_sender = tx.keeps_rule(
    "an invitation is kept under the manager who sent it",
    after.inviters.all_changes(before.inviters, (_, _, new_row) => {
      is_manager(tx.role) and (new_row is none or new_row == tx.user_id)
    }),
  )
  proved require inviter_is_sender

  manager_edits_sites = tx.keeps_rule(
    "only a manager changes the sites",
    after.sites.all_changes(before.sites, (_, _, _) => is_manager(tx.role)),
  )
  proved require manager_edits_sites

  sites_remain = tx.keeps_rule(
    "a site is never deleted",
    after.sites.all_changes(before.sites, (_, _, new_row) => new_row is not none),
  )
  proved require sites_remain
}

// ## Postings

pub fn of_postings(before: State, after: State, edit tx: Tx) {
  manager_posts_and_calls_off = tx.keeps_rule(
    "only a manager posts an opening, calls one off or corrects why",
    is_manager(tx.role) or after.openings.all_changes(before.openings, (_, old_row, new_row) => {
      old_row is some(earlier)
        and new_row is some(later)
        and earlier.called_off == later.called_off
        and earlier.posting == later.posting
    }),
  )
  proved require manager_posts_and_calls_off

  postings_stay = tx.keeps_rule(
    "what was posted is never changed or deleted",
    after.openings.all_changes(before.openings, (_, old_row, new_row) => {
      earlier = old_row?.posting else return true
      later = new_row?.posting else return false
      later == Posting { ..earlier, starts: later.starts, closes: later.closes }
    }),
  )
  proved require postings_stay

  one_opening_per_unit = tx.keeps_rule(
    "a unit has only one opening that's still on",
    after.openings.all_changes(before.openings, (id, old_row, new_row) => {
      added = new_row else return true
      old_row is not none
        or after.standing(added.posting.site_id, added.posting.unit, tx.now)
          .all(other => other == id)
    }),
  )
  proved require one_opening_per_unit
}

// ## Time

pub fn of_time(before: State, after: State, edit tx: Tx) {
  only_time_closes = tx.keeps_rule(
    "only time makes an opening past, and then only its reason changes",
    after.openings.all_changes(before.openings, (_, old_row, new_row) => {
      earlier = old_row else return true
      later = new_row else return false
      if tx.now < earlier.posting.closes { return tx.now < later.posting.closes }
      earlier.called_off is not none
        and later == Opening { ..earlier, called_off: later.called_off }
    }),
  )
  proved require only_time_closes

  // Otherwise an opening could close before it's due, and nobody could call it off.
  timed_by_site = tx.keeps_rule(
    "an upcoming opening is timed by its site's clock",
    follows_new_zones(before, after, tx.now)
      and after.openings.all_new_values(
        before.openings,
        it => it.posting,
        posting => is_on_site_clock(after, posting),
      ),
  )
  proved require timed_by_site
}

// If a site's zone has changed, each of its upcoming openings is on the new clock.
fn follows_new_zones(before: State, after: State, now: Moment) -> Bool {
  after.sites.all_changes(before.sites, (site_id, old_row, new_row) => {
    old_row is none or old_row?.time_zone == new_row?.time_zone or after.upcoming(now).all(id => {
      posting = (after.openings.get(id) else return false).posting
      posting.site_id != site_id or is_on_site_clock(after, posting)
    })
  })
}

fn is_on_site_clock(db: State, posting: Posting) -> Bool {
  db.sites.get(posting.site_id) is some(site)
    and tzdata.load(site.time_zone) is some(clock)
    and posting.on_clock(clock) == posting
}

// ## Crews

pub fn of_crews(before: State, after: State, edit tx: Tx) {
  places_change_fairly = tx.keeps_rule(
    "a place changes hands only fairly",
    after.openings.all_changes(before.openings, (_, old_row, new_row) => {
      (earlier, later) = (old_row?.crew else Crew {}, new_row?.crew else Crew {})
      is_fair(earlier.cutter, later.cutter, tx)
        and is_fair(earlier.recorder, later.recorder, tx)
        and is_fair(earlier.witness, later.witness, tx)
    }),
  )
  proved require places_change_fairly

  witness_works_elsewhere = tx.keeps_rule(
    "a new witness works at another site",
    after.openings.all_changes(before.openings, (_, old_row, new_row) => {
      later = new_row else return true
      witness = later.crew.witness else return true
      old_row?.crew.witness == witness
        or (after.workplace(witness) is some(site_id) and site_id != later.posting.site_id)
    }),
  )
  proved require witness_works_elsewhere
}

// People take only empty places, and only for themselves. Only its holder or a manager empties one.
fn is_fair(old_holder: Text?, new_holder: Text?, tx: Tx) -> Bool {
  if old_holder == new_holder { return true }
  if new_holder is none { return old_holder == tx.user_id or is_manager(tx.role) }
  old_holder is none and new_holder == tx.user_id
}

// ## Call-offs

// Who may call an opening off is under "Postings", and the keeping of its reasons under "History".
pub fn of_call_offs(before: State, after: State, edit tx: Tx) {
  call_offs_stay = tx.keeps_rule(
    "a called-off opening stays off, and keeps its crew",
    after.openings.all_changes(before.openings, (_, old_row, new_row) => {
      old_row?.called_off is none
        or (new_row?.called_off is not none and old_row?.crew == new_row?.crew)
    }),
  )
  proved require call_offs_stay

  // A correction tells no other crew, so they would cut the lock of a tenant who has paid.
  not_paid_while_on = tx.keeps_rule(
    "no reason is corrected to paid while its unit is still on",
    after.openings.all_changes(before.openings, (_, old_row, new_row) => {
      later = new_row else return true
      if later.called_off is not some(:paid) { return true }
      if old_row?.called_off is none | some(:paid) { return true }
      after.standing(later.posting.site_id, later.posting.unit, tx.now).all(id => {
        after.openings.get(id) is some(other)
          and not are_surely_one(other.posting.unit, later.posting.unit)
      })
    }),
  )
  proved require not_paid_while_on

  each_confirms_alone = tx.keeps_rule(
    "nobody confirms a call-off for someone else",
    after.confirmations.all_changes(before.confirmations, (key, _, _) => key.1 == tx.user_id),
  )
  proved require each_confirms_alone

  // A confirmation that was saved before the call-off would hide its warning.
  called_off_crew_confirm = tx.keeps_rule(
    "only the crew of a called-off opening confirm",
    after.confirmations.all_changes(before.confirmations, (key, _, _) => {
      before.openings.get(key.0) is some(saved)
        and saved.called_off is not none
        and saved.crew.place_of(key.1) is not none
    }),
  )
  proved require called_off_crew_confirm
}

// ## Opening a unit

pub fn of_unlocking(before: State, after: State, edit tx: Tx) {
  recorder_opens_when_ready = tx.keeps_rule(
    "only its recorder opens a unit, once it's ready and due",
    after.openings.all_changes(before.openings, (_, old_row, new_row) => {
      later = new_row else return true
      if later.opened is none or old_row?.opened is not none { return true }
      old_row is some(earlier)
        and earlier.crew.recorder == tx.user_id
        and before.status_of(earlier, tx.now) is :ready
        and earlier.posting.starts <= tx.now
        and later == Opening { ..earlier, opened: before.opened_by(earlier.crew, tx.now) }
    }),
  )
  proved require recorder_opens_when_ready

  units_stay_opened = tx.keeps_rule(
    "an opened unit stays so, keeps its crew and isn't called off",
    after.openings.all_changes(before.openings, (_, old_row, new_row) => {
      old_row?.opened is none
        or (old_row?.opened == new_row?.opened
          and old_row?.crew == new_row?.crew
          and old_row?.called_off == new_row?.called_off)
    }),
  )
  proved require units_stay_opened
}

// ## Records

pub fn of_records(before: State, after: State, edit tx: Tx) {
  crew_write_and_sign = tx.keeps_rule(
    "an opened unit's recorder writes its record, and its witness signs",
    after.unit_records.all_changes(before.unit_records, (id, old_row, new_row) => {
      later = new_row else return false
      saved = before.openings.get(id) else return false
      if saved.opened is none { return false }
      if later.signed_at is none { return saved.crew.recorder == tx.user_id }
      saved.crew.witness == tx.user_id and old_row?.inventory == later.inventory
    }),
  )
  proved require crew_write_and_sign

  signed_records_stay = tx.keeps_rule(
    "a signed record never changes",
    after.unit_records.all_old_rows(before.unit_records, it => it.signed_at is none),
  )
  proved require signed_records_stay
}

// ## History

pub fn of_history(before: State, after: State, edit tx: Tx) {
  history_stays = tx.keeps_rule(
    "the history is never rewritten",
    after.events.all_old_rows(before.events, _ => false),
  )
  proved require history_stays

  history_has_reasons = tx.keeps_rule(
    "the history has each reason, with who gave it and when",
    after.openings.all_changes(before.openings, (id, old_row, new_row) => {
      reason = new_row?.called_off else return true
      if old_row?.called_off == reason { return true }
      deed: Deed = if old_row?.called_off is none {
        :called_off(reason)
      } else {
        :corrected_reason(reason)
      }

      after.events.all().under(id).keys().any(key => {
        not before.events.has(key)
          and after.events.get(key) == Event { at: tx.now, by_id: tx.user_id, deed }
      })
    }),
  )
  proved require history_has_reasons
}

// ## Following up

pub fn of_follow_ups(before: State, after: State, edit tx: Tx) {
  dismissals_stay = tx.keeps_rule(
    "only a manager dismisses a line, and for good",
    after.dismissals.all_changes(before.dismissals, (_, old_row, _) => {
      is_manager(tx.role) and old_row is none
    }),
  )
  proved require dismissals_stay

  kept_lines_stay = tx.keeps_rule(
    "only a manager keeps a line listed, and for good",
    after.kept_lines.all_changes(before.kept_lines, (_, _, new_row) => {
      is_manager(tx.role) and new_row is not none
    }),
  )
  proved require kept_lines_stay

  corrections_lose_no_line = tx.keeps_rule(
    "a correction takes no line off the list",
    after.openings.all_changes(before.openings, (id, _, _) => {
      follow_ups.keeps_line(before, after, id, tx.now)
    }),
  )
  proved require corrections_lose_no_line
}
