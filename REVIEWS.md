# Reviews

## 2027-01-08, at 34d2302

One small bug was found, and no lost data, panic or way round a permission. In the cases below, it's 09:00 on
Monday, March 1, and all openings are at Northgate.

### What was tried

- The built server, over HTTP: a visitor and an employee calling a manager's requests, a repeated correction,
  two corrections at once, 40 races of six people for one place, and a kill and a restart. With 2,000 upcoming
  openings, half of them called off, the roster came in half a second.
- The page, in scenes: correcting a reason and opening a unit with a lost, late or repeated request, or
  offline. Correcting across a restart, from a stale form, and after being demoted. Signing against a change of
  the record. Cancel, Back and reload with typing in a form. Warnings at wrong and forbidden addresses.
- Chains of corrections against "Follow up", one a year late, and one after a change of zone. Days on which the
  clocks change. Odd characters in units, records and mail. Pictures of phone screens and the printed record.

### Bugs

**1. The correction form and the crew's warning can give another unit's day and time.** It takes two openings
that are on, where one is surely the called-off unit and an earlier one only may be.

- Input: post 1-02 for today at 10:00, with Ann as cutter, and call it off as postponed. Post it again as 1-2
  for Friday at 15:00. Post 102 for Tuesday at 11:00, which is accepted as another unit. Go to the 1-02 opening,
  and press "Correct the reason".
- Right answer: the form gives Friday at 3:00 PM, as it does until 102 is posted. The ticket says "If the unit
  has a newer opening that's still on, the form says so, with its day and time", and 1-2 is surely 1-02.
- What it did: the form said "Unit 1-02 has an opening on Tue, Mar 2 at 11:00 AM, which is still on." Ann's
  warning said "The unit has a new opening, with its own crew, on Tue, Mar 2 at 11:00 AM." Neither mentioned
  Friday. A manager who learns that the tenant has paid is pointed at 102's opening, and the unit's own stays on.

### For the owner to decide

Each of these follows the rules as they're written, but could hurt someone.

1. **A unit that's corrected to paid can still be cut, with no warning to its new crew.** A1 was postponed,
   posted again for 16:00 with three other people, and then corrected to paid. The form's notice is all that
   anyone gets. The new recorder had no warning, and opened it. Should that crew be told?
2. **If the unit's newer opening has already been opened, the form says nothing of it.** A1 was postponed,
   posted again and opened at 11:00. A manager who then goes to correct the first to paid isn't told that the
   lock has been cut, though a call-off of that same opening would tell her.
3. **A postponed unit can be left off "Follow up" for good.** Postponed, corrected to paid, dismissed, and then
   corrected back to postponed: the list was empty, and the form doesn't say that it will be. Dismissing is the
   only button on a "No longer postponed" line, so this bears on the open question in NOTES.md. A slip from paid
   to postponed and straight back leaves such a line too. An opening that was posted before "Follow up" existed
   is also never listed when it's corrected to postponed.
4. **A spelling that only may be the unit is stated as if it were.** With 1-12 postponed and 112 posted, the
   form says "Unit 1-12 has an opening on Tue, Mar 2", and the screen says "The unit has a new opening". Neither
   names 112. "Follow up" still lists 1-12, and a manager who believes the screen may dismiss it.
5. **A signed record's printout changes with its site.** A1 was opened and signed at 10:00. Two days later the
   site was renamed, and its zone changed from UTC to Honolulu. Its screen then had the new name, and said that
   the 10:00 AM opening was opened and signed at 12:00 AM. A reprint won't match the tenant's file.
6. **A second spelling still lets a paid unit be cut,** as README.md says. With B-12 called off as paid, B+12
   and "No. B-12" were each opened.
