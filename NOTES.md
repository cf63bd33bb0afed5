# Notes

## Open questions

- **Are symbols such as + and ~ punctuation?** Unicode says not, and A+ could be another unit than A. So for
  now they tell units apart, and B+12 can be posted beside B-12. They could count as dashes too.
- **Should a postponed opening's own row still say "Leave the lock alone" to the unit's new crew?** Their
  warning at the top of the page is left out. For now that row's status, and the old opening's own screen, are
  the same for everyone. They could say "Called off" to those on the new crew.

## Rules that always hold

Who may see and do what:

- A visitor sees nothing but the sign-in form. Nobody joins unless a manager invites them.
- Staff see every site and opening, and who is on each crew. They claim and give up their own places.
- A manager can do that too. Only a manager posts an opening, calls one off, takes someone else off a
  crew, changes the sites, says where someone works, or sees anyone's email address.
- A manager may appoint another, and may demote or disable any other.

Crews:

- An opening has one place each for a cutter, a recorder and a witness, and nobody holds two of them.
- An opening that's still on shows as ready exactly when three different people hold its places and the
  witness works at another site. A called-off or past opening is never ready.
- Nobody becomes the witness unless they work at another site, so someone with no site can't witness.
- Nobody is put in a place by someone else, and nobody takes a place that someone holds.
- If two people reach for one place, one gets it, and the other keeps whatever they already held.
- Once someone is disabled, they hold no place on an opening that's still on, even if they were signing up
  at that moment.

Openings:

- No posting gives a unit a second opening that's still on, in any of the spellings below.
- A called-off opening accepts nobody, keeps its crew's names, and is never on again.
- The crew of a called-off opening are told to leave the lock alone, each until they confirm it themselves
  or are disabled.
- Nobody is warned off an opening that's still on, and nobody confirms a call-off before it's made.
- An opening's site, unit and time never change, and neither it nor its history is ever deleted.
- An opening ends at its site's midnight. After that its crew can't change and it can't be called off, so
  later work needs a new posting.

## Other rules

- An opening's day and time are on its site's clock. It has to be in the future, and within a year.
- Case, width, spaces, punctuation, characters that don't show, and the letters "Unit" at the start don't
  tell units apart. But 1-12 and 11-2 are two units, and 112 is refused while either is on.
- Two spellings are a repeat if they are so with each number's leading zeros kept, or with them dropped. So
  1-02 keeps out 1-2, 102 and 12. A unit is shown as it was typed.
- A new unit needs a letter or a digit, apart from that "Unit". Openings that are already saved stay as they
  are, even if they have none, or repeat each other.
- Two sites can't have one name, even in another case or with other spaces or dashes between its words. A
  site can't be deleted.
- When a site's time zone is changed, its upcoming openings keep their day and time, on the new clock. The
  change is refused while one of them is on a day that's already over in the new zone.
- Places can be taken and given up until midnight at the site, since a crew may be running late.
- The cutter and the recorder may work at any site. Taking a second place on an opening gives up the first.
- An opening can also be called off as postponed or as a mistake. To move one, call it off and post it again.
- A manager who calls off a unit's old opening is told if it has a newer one, which stays on.
- A confirmed warning comes back from 24 hours before the opening's time until its day is over. It's left
  out while its holder has a place on an opening that's still on, for the same unit at that site. It's never
  left out if the tenant paid, or if the two spellings only may be one unit, as with 112 and 1-12.
- Unconfirmed warnings come first, then confirmed ones, and last those whose day is over, each soonest first.
- A call-off is mailed to its crew, and someone who is taken off a crew is mailed too. Each mail is tried
  until three days after the opening's day. Nobody who is disabled is mailed, and nobody who is back on a
  crew is mailed that they're off it.
- Disabling someone opens their places on every opening that's still on, begun or not, and its history says
  so. Enabling them doesn't give those back.
- Moving someone opens the witness places that they're no longer fit for, on openings that haven't begun.
- Witnessing a whole trip takes every place that was offered, or none of them.
- A filter shows the whole of each trip that has a match. Counts leave out called-off openings.
- Places at two sites that are less than an hour apart get a warning, and aren't refused.
- The past ledger shows where people work today.
