# Reviews

## 2027-01-08, at 34d2302

One small bug was found, and no lost data, panic or way round a permission. In the cases below, it's 09:00 on
Monday, March 1, and all openings are at Northgate.

### What was tried

- The built server, over HTTP: a visitor and an employee calling a manager's requests, a repeated correction,
  two corrections at once, 40 races of six people for one place, and a kill and a restart. With 2,000 upcoming
  openings, half of them called off, the roster came in half a second.
- The page, in scenes: correcting a reason and opening a unit with a lost, late or repeated request, or
  offline. Correcting across a restart, from a stale form, and after being demoted. Signing against a change of
  the record. Cancel, Back and reload with typing in a form. Warnings at wrong and forbidden addresses.
- Chains of corrections against "Follow up", one a year late, and one after a change of zone. Days on which the
  clocks change. Odd characters in units, records and mail. Pictures of phone screens and the printed record.

### Bugs

**1. The correction form and the crew's warning can give another unit's day and time.** It takes two openings
that are on, where one is surely the called-off unit and an earlier one only may be.

- Input: post 1-02 for today at 10:00, with Ann as cutter, and call it off as postponed. Post it again as 1-2
  for Friday at 15:00. Post 102 for Tuesday at 11:00, which is accepted as another unit. Go to the 1-02 opening,
  and press "Correct the reason".
- Right answer: the form gives Friday at 3:00 PM, as it does until 102 is posted. The ticket says "If the unit
  has a newer opening that's still on, the form says so, with its day and time", and 1-2 is surely 1-02.
- What it did: the form said "Unit 1-02 has an opening on Tue, Mar 2 at 11:00 AM, which is still on." Ann's
  warning said "The unit has a new opening, with its own crew, on Tue, Mar 2 at 11:00 AM." Neither mentioned
  Friday. A manager who learns that the tenant has paid is pointed at 102's opening, and the unit's own stays on.

### For the owner to decide

Each of these follows the rules as they're written, but could hurt someone.

1. **A unit that's corrected to paid can still be cut, with no warning to its new crew.** A1 was postponed,
   posted again for 16:00 with three other people, and then corrected to paid. The form's notice is all that
   anyone gets. The new recorder had no warning, and opened it. Should that crew be told?
2. **If the unit's newer opening has already been opened, the form says nothing of it.** A1 was postponed,
   posted again and opened at 11:00. A manager who then goes to correct the first to paid isn't told that the
   lock has been cut, though a call-off of that same opening would tell her.
3. **A postponed unit can be left off "Follow up" for good.** Postponed, corrected to paid, dismissed, and then
   corrected back to postponed: the list was empty, and the form doesn't say that it will be. Dismissing is the
   only button on a "No longer postponed" line, so this bears on the open question in NOTES.md. A slip from paid
   to postponed and straight back leaves such a line too. An opening that was posted before "Follow up" existed
   is also never listed when it's corrected to postponed.
4. **A spelling that only may be the unit is stated as if it were.** With 1-12 postponed and 112 posted, the
   form says "Unit 1-12 has an opening on Tue, Mar 2", and the screen says "The unit has a new opening". Neither
   names 112. "Follow up" still lists 1-12, and a manager who believes the screen may dismiss it.
5. **A signed record's printout changes with its site.** A1 was opened and signed at 10:00. Two days later the
   site was renamed, and its zone changed from UTC to Honolulu. Its screen then had the new name, and said that
   the 10:00 AM opening was opened and signed at 12:00 AM. A reprint won't match the tenant's file.
6. **A second spelling still lets a paid unit be cut,** as README.md says. With B-12 called off as paid, B+12
   and "No. B-12" were each opened.

## 2027-01-08, a second review, at 8d91edd

This one looked where the first didn't. Two bugs were found, both in what the page shows, and no panic or way
round a permission. Their numbers go on from bug 1 above, which is still open.

### What was tried

- The built server with a mail relay that refuses or hangs for two people. Others' call-offs went out at once, and
  all 52 mails that were held up arrived after a kill and a restart. A call-off with no mail settings was mailed
  once they were given.
- Its data, through a link and under a second server, and with its log cut short, altered, emptied or removed. It
  won't start on those, except that a log that's cut short after a kill loads as far as it goes.
- Accounts: inviting a taken or odd address, a replaced or expired link, a reset link after a disabling, and an
  ADMIN_EMAIL that's only invited. A session that ends over a half-written record, and then a sign-in by the same
  person or by another. One record in two tabs.
- Posting, "Post again" and witnessing a trip with a slow, lost or repeated request. A call-off or an opening that's
  pressed with no signal. A double press on one of two warnings, a hidden tab, and odd months and filters in an address.
- Chromium on the built server: widths from 320 to 1,280, the longest names, a record that prints on four pages, and
  a server that goes silent, which the page warned of in 37 seconds. The roster drew 300 upcoming openings in under
  a second, 1,500 in 3 seconds and 5,000 in 11.

### Bugs

**2. A phone with no signal can show "Ready" for a paid unit, with no warning that it's out of touch.** It takes one
press of "Dismiss" on another notice, which lies over a phone's menu and so invites it.

- Input: A1 is ready, and Ann, its cutter, has the roster open on a screen 390 wide. She loses her signal. The page
  says "This page may have missed a call-off. Check with the manager before you cut a lock." Over the menu it also
  says "This page couldn't be brought up to date. It will keep trying." She dismisses that second one. The manager
  then calls A1 off as paid.
- Right answer: the instruction to check with the manager stays for as long as the page is out of touch. It has no
  button of its own, and it's all that stands in for SPEC.md's "prominent instruction to leave the lock alone" on
  such a phone.
- What it did: both went at once, and the roster looked up to date, with A1 "Ready". In a scene it was the same 65
  minutes later, and after the tab was hidden and shown again. In Chromium the warning came back only once the
  signal had returned and been lost again. "Open the unit" still needs the server, so the lock is at risk from a
  crew that goes by "Ready" because they can't get through.

**3. On a tablet, the ledger cuts off the end of a long unit, so two units read as one.**

- Input: post WAREHOUSE12 and WAREHOUSE13 at one site, and open the roster in Chromium at a width of 820.
- Right answer: each row shows its whole unit, as it does at 390 and at 1,280. A unit may have 12 characters, and
  NOTES.md says "A unit is shown as it was typed."
- What it did: both rows read "WAREHOUSE", with no sign that anything is missing. They're cut at 800 too, and by
  less at 1,024. PARKING1047 lost half of its 7, and units of ten characters that were tried just fitted.

### For the owner to decide

Each of these follows the rules as they're written, but could hurt someone.

7. **A disabled manager's invitations still work, so they can let themselves back in.** A deputy invited a second
   address as a manager, and was then disabled. Six days later that link set a password, and the new account
   disabled the District Manager. The invitation is listed in "People" and can be withdrawn, but the list doesn't
   say who sent it. Should disabling a manager end their invitations?
8. **A unit that has just been marked as paid can be posted again without a word.** A1 was postponed, and a manager
   had its "Post again" form open when its reason was corrected to paid. The form didn't change, and "Post" put A1
   on for Thursday. That also took the line that said it was paid off "Follow up".
9. **A cutter who is disabled is never told to stay away, and nobody is asked to phone them.** Ann was disabled at
   09:00, and her 10:00 opening was then called off as paid. She got no mail, and the manager's "no word yet" named
   only Bo and Cy. With those two steps in the other order, it named Ann too.
