# Notes

## Open questions

There are none.

## Rules that always hold

Who may see and do what:

- A visitor sees nothing but the sign-in form. Nobody joins unless a manager invites them.
- Staff see every site, opening and record, and who is on each crew. They claim and give up their own places.
- A manager can do that too. Only a manager posts an opening, calls one off, corrects the reason for that,
  takes someone else off a crew, changes the sites, says where someone works, sees anyone's email address, or
  sees "Follow up" and dismisses its lines.
- A manager may appoint another, and may demote or disable any other.
- An invitation lets someone in only while its last sender is a manager who isn't disabled. Disabling or
  demoting a manager withdraws each unaccepted one that they were the last to send, and undoing that brings
  none back. That leaves out invitations that were last sent before senders were kept.

Crews:

- An opening has one place each for a cutter, a recorder and a witness, and nobody holds two of them.
- An opening that's still on shows as ready exactly when three different people hold its places and the
  witness works at another site. A called-off, opened or past opening is neither on nor ready.
- Nobody becomes the witness unless they work at another site, so someone with no site can't witness.
- Nobody is put in a place by someone else, and nobody takes a place that someone holds.
- If two people reach for one place, one gets it, and the other keeps whatever they already held.
- Once someone is disabled, they hold no place on an opening that's still on, even if they were signing up
  at that moment.

Openings:

- No posting gives a unit a second opening that's still on, in any of the spellings below.
- A called-off opening accepts nobody, keeps its crew's names, and is never on again.
- The history keeps every reason that was given for a call-off, with who gave it and when.
- Correcting a reason never puts an opening back on, calls another off, or changes a crew.
- No reason becomes "paid" by a correction while that unit surely has an opening that's still on.
- The crew of a called-off opening are told to leave the lock alone, each until they confirm it themselves
  or are disabled.
- A page that's out of touch tells its reader to check with the manager before cutting a lock. That stays in
  view on every screen until the page has caught up, and can't be dismissed.
- Nobody is warned off an opening that's still on, and nobody confirms a call-off before it's made.
- An opening's site, unit and time never change, and neither it nor its history is ever deleted.
- An opening ends at its site's midnight. After that its crew can't change and it can't be opened or
  called off, so later work needs a new posting.
- Only its recorder opens an opening, and only while it's ready, from its time onward. That's never undone.
- No opening is both opened and called off, even if both are pressed at once.
- An opened opening's crew never changes. It keeps that moment, and each one's name and site as they were then.

Records and following up:

- Only the recorder of an opened opening writes or corrects its record, and only its witness signs it.
- Nobody finishes a record in place of its recorder or witness, even one who has left.
- A signed record is exactly what its witness read, and never changes.
- Nothing leaves "Follow up" unless it's posted again, signed or dismissed. A dismissal is never undone.

## Other rules

- An opening's day and time are on its site's clock. It has to be in the future, and within a year.
- Case, width, spaces, punctuation, characters that don't show, and the letters "Unit" at the start don't
  tell units apart. But 1-12 and 11-2 are two units, and 112 is refused while either is on. Symbols such as +
  and ~ do tell units apart.
- Two spellings are a repeat if they are so with each number's leading zeros kept, or with them dropped. So
  1-02 keeps out 1-2, 102 and 12. They're surely one unit if they differ only in the ways above and in those
  zeros, as 1-02 and 1-2 do. Any other repeat, such as 102, only may be that unit.
- A unit is shown as it was typed, and whole at every width from 320 up.
- No screen, refusal or mail puts the word "unit" before a unit that begins with those four letters, in any case.
- A new unit needs a letter or a digit, apart from that "Unit". Openings that are already saved stay as they
  are, even if they have none, or repeat each other.
- Two sites can't have one name, even in another case or with other spaces or dashes between its words. A
  site can't be deleted.
- When a site's time zone is changed, its upcoming openings keep their day and time, on the new clock. The
  change is refused while one of them is on a day that's already over in the new zone.
- Places can be taken and given up until midnight at the site, since a crew may be running late.
- The cutter and the recorder may work at any site. Taking a second place on an opening gives up the first.
- An opening can also be called off as postponed or as a mistake. To move one, call it off and post it again.
- Whatever speaks of a unit's newer opening gives the one that's surely that unit. If there's none, it gives the
  soonest that may be, in that opening's own spelling, and says only that it may be the same unit. A repeated
  posting's refusal picks its opening in the same way, and says only that that spelling is on the roster.
- A manager who calls off a unit's old opening is told the day and time of a newer one, which stays on, or else
  of one that was opened today. One that's surely the unit comes first even if it's opened.
- Calling off an opened unit is refused, with the time of opening on the site's clock.
- A called-off opening's row and screen read the same for everyone, even the unit's new crew, though only a
  manager has "Correct the reason".
- A call-off's reason can be corrected any number of times, on any later day. Choosing the present one changes
  nothing. The screens, the warnings and "Follow up" go by the latest reason.
- A correction to paid that's refused gives the day and time of the opening that's still on, and says to call it
  off first. It's accepted once that one is called off, opened or past. A spelling that only may be the unit
  causes no refusal.
- A correction mails nobody, and leaves the confirmations as they were. A call-off's mail that's still waiting
  to go gives the latest reason.
- If another manager has corrected the reason since the form was opened, the form shows that before it saves.
- The form says if the unit has an opening that's still on, or a spelling that may be that unit has, and that
  it won't be called off. "Today" there is the site's.
- A confirmed warning comes back from 24 hours before the opening's time until its day is over. It's left
  out while its holder has a place on an opening for the same unit at that site, which is still on, or is
  opened and hasn't reached its midnight. It's never left out if the tenant paid, or if the two spellings only
  may be one unit, as with 112 and 1-12.
- Unconfirmed warnings come first, then confirmed ones, and last those whose day is over, each soonest first.
- A call-off is mailed to its crew, and someone who is taken off a crew is mailed too. Each mail is tried
  until three days after the opening's day. Nobody who is disabled is mailed, and nobody who is back on a
  crew is mailed that they're off it.
- Disabling someone opens their places on every opening that's still on, begun or not, and its history says
  so. Enabling them doesn't give those back.
- The question before disabling a manager says that their invitations will be withdrawn. "Remove as manager"
  asks nothing.
- Moving someone opens the witness places that they're no longer fit for, on openings that haven't begun.
- Witnessing a whole trip takes every place that was offered, or none of them.
- A filter shows the whole of each trip that has a match. Counts leave out called-off openings, and the
  filters' counts leave out opened ones too. Both stay on the roster until their midnight.
- Places at two sites that are less than an hour apart get a warning, and aren't refused.
- "Open the unit" is offered to a ready opening's recorder from 15 minutes before its time, so that it's
  already on their screen by then. A press that's too early is refused, and says when to try.
- An opened opening shows its crew by the names and sites that they had then, to themselves too, and its
  history uses those names. Any other opening, and "Follow up", show people as they are today.
- A seal's number has 1 to 20 characters, the contents 1 to 2,000, and a dismissal's reason 1 to 140. Spaces
  alone are refused. Each is kept as it was typed, with its line breaks.
- A record can be written and signed on any later day. The roster reminds the recorder until there is one, and
  then the witness until it's signed, unless its line has been dismissed.
- Signing is refused if the record differs from what the witness read. Saving the same words again doesn't stop
  it, though the history shows every saving.
- An opening's screen prints without menus or buttons, and an opened one's without other units' warnings.
- An opening that ends neither opened nor called off is "Missed".
- "Follow up" lists each missed or postponed opening until its unit is posted again at that site, and each
  opened one whose day is over until it's signed. They're in the order of their openings' times. The menu shows
  their count unless it's 0.
- A postponed line whose reason is corrected stays until its unit is posted again or it's dismissed. It gives
  the new reason, and has no "Post again" unless it's postponed once more. No correction undoes a dismissal.
- A unit is posted again by any posting that's made later, even for an earlier day. One that's called off as a
  mistake doesn't count, nor does a spelling that only may be the same unit.
- Only a line that's in "Follow up" can be dismissed. All staff can read the reason in the history.
- An opening that was posted before units could be opened here can be opened too. If it isn't, it ends as
  "Past", and is never in "Follow up", even if it's postponed.
