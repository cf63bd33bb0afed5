# Notes

README.md explains *closes* and *still on*. A rule that it or SPEC.md gives is repeated here only if it must
always hold.

## Rules that always hold

Who may see and do what:

- A visitor sees nothing but the sign-in form. Nobody joins unless a manager invites them.
- Staff see every site, opening and record, and who is on each crew. They claim and give up their own places.
- A manager can do that too. Only a manager posts an opening, calls one off, corrects the reason for that,
  takes someone else off a crew, changes the sites, says where someone works, sees anyone's email address, or
  sees "Follow up" and dismisses its lines. A manager may appoint another, and may demote or disable any other.
- Disabling someone empties their places on every opening that's still on, begun or not, even one that they
  were taking at that moment, and each history says so. They get no more mail. Disabling or demoting a manager
  also withdraws each unaccepted invitation that they were the last to send, if its sender was saved. Undoing
  either brings back no place and no invitation.

Crews:

- An opening has one place each for a cutter, a recorder and a witness, and nobody holds two of them.
- An opening shows as ready exactly when it's still on, three different people hold its places and the witness
  works at another site.
- Nobody becomes the witness unless they work at another site, so someone with no site can't witness.
- Nobody is put in a place by someone else, and nobody takes a place that someone holds. If two people reach
  for one place, one gets it, and the other keeps whatever they already held.

Openings:

- No posting gives a unit a second opening that's still on, in any spelling that's a repeat.
- An opening's site, unit and time never change, and neither it nor its history is ever deleted.
- An opening closes at its site's midnight. After that its crew can't change and it can't be opened or called
  off, so later work needs a new posting.
- Only its recorder opens a unit, and only while it's ready, from its time onward. That's never undone, and its
  crew never changes. It keeps that moment, and each one's name and site as they were then.

Call-offs:

- A called-off opening accepts nobody, keeps its crew's names, and is never on again.
- No opening is both opened and called off, even if both are pressed at once.
- The crew of a called-off opening are told to leave the lock alone, each until they confirm it themselves or
  are disabled. Nobody is warned off an opening that's still on, or confirms a call-off before it's made.
- A page that's out of touch tells its reader to check with the manager before cutting a lock. That stays in
  view on every screen until the page has caught up, and can't be dismissed.
- The history keeps every reason that was given for a call-off, with who gave it and when.
- A correction changes only the reason. It puts no opening back on, calls no other off, mails nobody, and
  leaves every crew, confirmation and dismissal as it was.
- No reason is corrected to paid while that unit surely has an opening that's still on.

Records and following up:

- Only the recorder of an opened unit writes or corrects its record, and only its witness signs it. Nobody
  does either in their place, even if they've left.
- A signed record is exactly what its witness read, and never changes.
- Nothing leaves "Follow up" unless it's posted again, signed or dismissed. A dismissal is never undone.

## Other rules

Sites and people:

- Two sites can't have one name, even in another case or with other spaces or dashes between its words.
- When a site's time zone is changed, its upcoming openings keep their day and time, on the new clock. The
  change is refused while one of them is on a day that's already over in the new zone.
- The question before disabling a manager says that their invitations will be withdrawn.

Posting, and a unit's spellings:

- An opening has to be in the future, and within a year. A time that the clocks skip is refused, and one that
  comes twice means the first.
- A unit has up to 12 characters, and a note up to 140. A new unit needs a letter or a digit, apart from any
  "Unit" at its start.
- Two spellings are *surely* one unit if they differ only in case, width, spaces, punctuation, characters that
  don't show, the letters "Unit" at the start, and their numbers' leading zeros, as 1-02 and 1-2 do. One that
  runs the other's numbers together, with those zeros or without, only *may be* that unit, as 102 and 12 may
  be 1-02. Either kind is a repeat. But 1-12 and 11-2 are two units, and symbols such as + tell units apart.
- A unit is shown as it was typed, and whole at every width from 320 up. No screen, refusal or mail puts the
  word "unit" before one that begins with those four letters, in any case.

The roster:

- The cutter and the recorder may work at any site. Taking a second place on an opening gives up the first.
- Places at two sites that are less than an hour apart get a warning, and aren't refused.
- A filter shows the whole of each trip that has a match. Counts leave out called-off openings, and the
  filters' counts leave out opened ones too.

Call-offs:

- An opening is called off as paid, as postponed or as a mistake. To move one, call it off and post it again.
- Unconfirmed warnings come first, then confirmed ones, and last those whose day is over, each soonest first.
- Someone who is taken off a crew is mailed, unless they're back on it by then. That mail and a call-off's are
  tried until three days after the opening's day.
- Whatever speaks of a unit's newer opening gives the one that's surely that unit. If there's none, it gives the
  soonest that may be, in that opening's own spelling, and says only that it may be the same unit. A repeated
  posting's refusal picks its opening in the same way.
- A manager who calls off a unit's old opening is told the day and time of a newer one, which stays on, or else
  of one that was opened today. One that's surely the unit comes first even if it's opened.
- Calling off an opened unit is refused, with the time of opening on the site's clock.

Correcting a reason:

- The screens, the warnings, "Follow up" and any mail that's still waiting go by the latest reason.
- The form says if the unit, or a spelling that may be it, has an opening that's still on, and that it won't be
  called off. "Today" there is the site's.
- A refused correction to paid gives that opening's day and time, and says to call it off first.
- If another manager has corrected the reason since the form was opened, the form shows that before it saves.

Opening a unit, and its record:

- "Open the unit" is offered to a ready opening's recorder from 15 minutes before its time, so that it's
  already on their screen by then. A press that's too early is refused, and says when to try.
- An opened opening's screen and history show its crew as they were then, to themselves too. "Follow up" shows
  people as they are today.
- A seal's number has 1 to 20 characters, the contents 1 to 2,000, and a dismissal's reason 1 to 140. Spaces
  alone are refused. Each is kept as it was typed, with its line breaks.
- A record can be written and signed on any later day. Saving the same words again doesn't stop a signing,
  though the history shows every saving.
- An opening's screen prints without menus or buttons, and an opened one's without other units' warnings.

Following up:

- The lines are in the order of their openings' times. The menu shows their count unless it's 0.
- A unit is posted again by any posting at that site that's made later, even for an earlier day. A spelling
  that only may be the same unit doesn't count.
- A postponed line whose reason is corrected gives the new reason, and has no "Post again" unless it's
  postponed once more.
- All staff can read a dismissal's reason in the history.
- An opening that was posted before "Follow up" existed can be opened like any other. If it isn't, it ends as
  "Past", and not as "Missed".
