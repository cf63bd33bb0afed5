# Unit Opening Roster

This is a sign-up sheet for opening abandoned storage units. Each opening needs three people: a lock cutter, a
recorder, and a witness from another site. The district manager posts the openings and staff take the places, so
she doesn't have to phone around. The roster groups openings by day and site, so that a witness can cover a
whole trip with one press. If the tenant pays, the manager calls the opening off, and its crew are told to leave
the lock alone, on every screen and by mail.

Otherwise the recorder presses "Open the unit" just before the lock is cut, and then writes down the new seal's
number and the contents. The witness signs that record, and it prints for the tenant's file. The manager's
"Follow up" lists the openings that were missed or postponed, and the records that are still unsigned.

An opening *closes* at its site's midnight. It's *still on* until it closes, is called off or is opened.

## Try it

You need Stet, and Node 22.15 or later. In this folder, start an empty server, which saves its data in data/.

    ADMIN_EMAIL=you@example.com ADMIN_PASSWORD=choose-a-long-one stet run

1. Open http://127.0.0.1:8080, and sign in with that address and password. You're the manager.
2. Under "Sites", press "Add a site", and save one named Northgate. Add Riverside in the same way.
3. Under "People", press "Invite someone", and invite Bo, bo@example.com, who works at Northgate. Then invite
   Cy, cy@example.com, who works at Riverside. This server prints its mail in place of sending it, so **each
   invitation's link appears in the terminal** where you started it, with a code of its own:

       mail: not sent, to "bo@example.com": "You're invited"
       mail:   "http://127.0.0.1:8080/reset#773e0842cc706b2f7474e876b089bd1n"

4. Under "Roster", press "Post an opening". Choose Northgate, tomorrow and 10:00, and type A1 as the unit. Press
   "Post" and then "Close". A1's row says "Needs 3 people". Press "Sign up" under "Lock cutter".
5. Open Bo's link in a private window, so that you stay signed in. Set a password, sign in with it as
   bo@example.com, and press "Sign up" under "Recorder".
6. Do the same there with Cy's link, and sign up under "Witness". A1 now says "Ready".
7. The tenant pays. In your own window, press "Call off", keep the reason "The tenant has paid.", and press
   "Call it off". Both windows now say "Leave the lock alone: unit A1 at Northgate", and the terminal shows a
   mail to each of the three.
8. As Cy, press "I won't open it". Your roster now says that there's no word yet from District Manager and Bo.

If you gave the wrong reason, press "A1" to go to that opening's screen, and then "Correct the reason".

## What a manager can rely on

Stet proves these of the server, for every input. What the screens and the mail make of its answers is only
tested. "All that's proved", below, has the rest, and says where the proofs stop.

- An opening that's still on is ready exactly when three different people hold its places and the witness
  works at another site. That's proved of the function that decides it. That requests call it as they should
  is only tested.
- Nobody takes a place that someone else holds, and whoever is refused keeps all that they held.
- Only a manager posts an opening or calls one off, and she can always call off one that's still on.
- A called-off opening accepts nobody, stays off and is never opened. Each of its crew is warned until they
  confirm.
- A unit never gets a second opening that's still on. Which spellings are one unit is only tested.
- A signed record never changes.

## What's only tested

- Signing in, invitations and roles are tested, and so is keeping visitors out. That includes withdrawing a
  disabled or demoted manager's unaccepted invitations, and no others.
- Tests check that only a manager can learn an email address, even from a refusal. The compiler also checks that
  only the modules that package.stet names look up an account.
- Tests run requests that really overlap: for the last place, for a trip, to post one unit, against a call-off or
  a disabling, between managers who remove each other, dismiss one line or correct one reason, an opening
  against a call-off, a signing against a correction, and an invitation or its acceptance against its sender's
  removal. Most races are run in only about a dozen orders. Lost replies, crashes and restarts are simulated too.
- Tests check that the recorder can save a record, that it's kept as typed and within its limits, and that only
  a manager sees "Follow up".
- Tests load the data of two older versions. src/old_data is from before units could be opened, and
  src/old_invitations is from before an invitation's sender was saved.
- Dates and time zones are tested, including that an opening closes at its site's midnight, and that a valid
  posting is accepted.
- Tests check which spellings are one unit and which only may be, that a new unit needs a letter or a digit, and
  that two sites can't have one name.
- The roster's order, past months, the mail, the history's words and all that the page shows or prints are
  tested. That includes the warning on a page that's out of touch, and that a unit shows whole.

## Limits

Posting:

- A repeated unit is caught whatever its case, spaces, punctuation and leading zeros, and with or without
  "Unit" at its start. Nothing else is guessed at: "No. 7" can be posted beside 7, and B+12 beside B-12, since
  `+ = < > ^ ~ | $` and the backtick are symbols. Calling off one then leaves the other crew to cut the lock.
- Posting doesn't check whether the unit was called off as paid.

Warnings:

- Someone who is disabled before a call-off isn't told of it.
- A page can take about 40 seconds to notice that it has lost its signal.
- A hidden tab's title can be five minutes late in showing a call-off.
- A warning that returns only because time has passed can take five minutes to reach a screen that's open.
  So can "Missed", and a line that joins "Follow up" at midnight.
- An address that can't be decoded, such as /%ff, shows no warning.

Correcting a reason:

- A correction isn't mailed, so a mail that has gone keeps the first reason.
- The form doesn't mention a newer opening that's already opened.
- Correcting a postponed opening to another reason leaves its line in "Follow up", for a manager to dismiss.
- A dismissed line doesn't return to "Follow up" when it's corrected to postponed.

Opening a unit:

- Opening a unit can't be undone, even by a manager, and nor can a signing or a dismissal. If "Open the unit"
  was pressed by mistake, say so in its record, and post the unit again.
- The time of opening is when the press reaches the server, so the recorder's phone needs a signal.
- Nobody can write or sign a record in place of someone who has left. A manager can dismiss its line.

People:

- An opening that wasn't opened shows where people work today, and not where they worked then. A witness who
  has since moved to its site looks like one of its own staff.
- A disabled or demoted manager's accepted invitations stay, and so do any from an older version that didn't
  save who sent them. Look through "People" for accounts and invitations that shouldn't be there.
- Such a version won't start on data in which an invitation's sender has been saved, so back up before you
  upgrade from one.

## Putting it online
Stet's pages are experimental.

For a hosting service, run `stet release --verify --target x86_64-linux-gnu` and then `stet deploy docker`, which adds a Dockerfile and out/backup. Ship everything in out/, and give it these settings. `stet doc DEPLOY BACKUPS` has the rest.
- HOST=0.0.0.0 serves other machines, and PORT is 8080 by default. HOSTS lists the names that people call it by, separated by commas, such as notes.example.com or a router's nas.lan or nas.fritz.box. The server refuses any other, apart from an address or a local name such as localhost.
- STET_BEHIND_PROXY=https says that a proxy in front of it handles TLS. With no proxy, as on a local network, set it to `none`. Passwords and cookies then travel unencrypted.
- DATA is the folder that it saves in, which has to be on a disk that lasts. After the first start, set DATA_THERE=1, so that it won't start empty if that disk is missing. Back it up with `out/backup --from FOLDER --to NEW_FOLDER`, and never with cp.
- ADMIN_EMAIL and ADMIN_PASSWORD add a manager. Use an address that's yours, since its mail can reset the password. If no manager can sign in, a new address adds another.
- SMTP is the mail relay's HOST:PORT, and SMTP_LOGIN is user:password@HOST if it needs a login. MAIL_FROM is the sender's address, and SITE_URL is where a mail's links lead. Without these, nobody can be invited, and call-offs aren't mailed.

## Changing it

AGENTS.md says where things are in the code, and NOTES.md has the rules. `stet run --watch` shows your edits as
you make them, at http://127.0.0.1:8081. A change has to pass both of these:

    stet prove --thorough
    stet test --thorough --scripts

### The page's parts

The tables are extra/data_table. The ledger draws its own trip headings in place of `GroupedTable`'s, which
fold, and have no room for an address and a button. The page also uses Stet's dialog, menus, tooltips,
combobox, avatar and icons. It leaves out tabs, since the filters narrow one table, and toasts, since each
change shows in its own row and a call-off mustn't fade. The record's form leaves out `drafts.Autosave`, which
would keep a tenant's inventory on a phone past a sign-out.

## All that's proved

These hold for every change that the server can make. Most are also checked each time one is saved.

- Only a manager posts an opening, calls one off, corrects the reason for that, changes the sites, says where
  someone works, or dismisses a line from "Follow up". A dismissal is never undone.
- A called-off opening accepts nobody, keeps its crew and stays off.
- Once an opening has closed, it never changes, apart from its record and the reason for its call-off.
- Each call-off and each change of its reason adds a line to the history, with that reason, who gave it and when.
- No reason is corrected to paid while that unit surely has an opening that's still on.
- Only its recorder opens a unit, and only while it's ready, from its time onward. No opening is both opened
  and called off.
- An opened opening stays opened. Its crew, the names and sites that they had then, and the moment of opening
  never change.
- Only an opened unit has a record. Only its recorder writes it, and only its witness signs, which leaves its
  words as they were. A signed record never changes.
- A line leaves "Follow up" only if its unit is posted again, its record is signed or it's dismissed. A new
  posting that's called off as a mistake doesn't count, unless that's corrected to another reason.
- An opening starts and closes by its site's time zone. If the zone is changed before it closes, it follows the
  new one, but that never closes it on the spot.
- A unit never gets a second opening that's still on.
- People take only empty places, and only for themselves. Only its holder or a manager empties a place.
- Whoever becomes a witness works at another site.
- An opening's site, unit and time never change. No opening, site or line of history is deleted, and no such
  line is changed.
- Only the crew of an opening that's already called off confirm it, and each only for themselves.

These are proved of what each of today's requests saves or answers.

- On an opening that's still on, an empty place goes to anyone who asks and is fit for it. That costs nobody
  else a place, and changes no other opening. Whoever is refused keeps all that they held, everywhere.
- Someone who asks to witness a trip gets all of its places, if they can take each without leaving another.
  Otherwise nothing changes. Either way, nobody loses a place.
- While an opening is on, a place's holder or a manager can always empty that place, and no other changes.
- A manager can always call off an opening that's still on. It keeps its crew, and no other opening changes.
- A manager who has seen a call-off's present reason can change it to any other, on any day, except to paid
  while that unit surely has an opening that's still on. The rest of that opening, all other openings and all
  confirmations stay as they were, and no mail is queued for its crew. Choosing the present reason changes
  nothing. That a form which is out of date is refused is only tested.
- Each of a called-off opening's crew is warned until they confirm, which they can always do. Nobody else is
  warned. Unconfirmed warnings for openings that haven't closed come first.
- A confirmed warning shows from 24 hours before the opening's time until it closes. The one exception is when
  the reason isn't a payment, and the person is on the crew of another opening of that unit, which hasn't closed
  or been called off.
- The recorder can always open a ready opening whose time has come. That saves the moment, and each of the
  crew's names and sites as they are then, and changes no other opening.
- A signing is accepted just if the witness sends back the very seal and contents that are saved, and they're
  not yet signed. That the page sends what the witness has read is only tested.
- Someone is reminded of exactly the records that are waiting for them to write or sign, unless dismissed.
- "Follow up" lists each missed or postponed opening whose unit hasn't been posted again, and each opened one
  that has closed unsigned. A line stays if it's corrected from postponed to another reason. Nothing else is
  listed, and nor is a dismissed line, or an unopened opening that was posted before "Follow up" existed.
- A manager can dismiss any line that's listed, and no other. What each line says, and the menu's count, are
  only tested.
- Disabling someone leaves them no place on any opening that's still on, begun or not. That they can't then
  take one, even by a request that's already under way, is only tested.
- A posting is saved with the site, unit, day and time that were asked for.
- The roster lists each opening under its own site and day, until it closes. That it loads at all is only tested.

These are proved of a function that requests call. That they call it as they should is only tested.

- An opening that's still on is ready exactly when three different people hold its places and the witness
  works at another site. A called-off or opened one is never ready.
- An opening is missed just if it closes neither opened nor called off, unless it was posted before "Follow up"
  existed.
- A unit is refused as a repeat just if an opening that's still on is for that unit, or for a spelling that may
  be it. So 112 is refused while 1-12 is on.
- Of the openings that are still on, the one that's found for a unit is surely that unit's, if any is. Otherwise
  it's the soonest that may be.
- Someone who leaves loses their places on the openings that are still on. Someone who moves to another site
  loses the witness places that they're now unfit for, on openings that haven't begun. No other place changes.

### Where the proofs stop

- They assume that Stet's libraries work as they say. The store has to make changes one at a time and save
  each whole, a later posting has to get a later id, and signing in has to give the caller's real id and role.
- They assume that the server's clock isn't set back. That could give a unit two openings that are on, or take a
  line off "Follow up".
- They say nothing of a request that panics, or that's turned away before it runs.
- They cover what's saved and answered, and not what a screen makes of it. A signed record's screen shows its
  site's present name, and its times on the site's present clock, so a reprint can differ.
- They cover which warnings someone gets, and not the reason that a warning gives, or how it words a newer
  opening.
- Warnings, reminders and "Follow up" go by the saved confirmations, dismissals and marks that keep a corrected
  line listed. It isn't proved that only confirming, dismissing and correcting save those.
- They cover changes, and not rows that an older version saved. If one let a unit be posted twice, in two
  spellings, both stay on until one is called off or past. If one changed a site's zone, the openings that
  were already posted keep the old zone's times. If one disabled someone after an opening's time, they keep
  that place unless a manager takes them off.
- They don't cover working out an opening's start and midnight from its site's zone, or which spellings are
  one unit, or may be. Those are only tested.
