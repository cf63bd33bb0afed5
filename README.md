# Unit Opening Roster

A sign-up sheet for opening abandoned storage units. The district manager posts each opening, and staff
take its three places: lock cutter, recorder, and a witness from another site. The ledger groups openings
by day and site, so a witness can cover a whole trip with one press. If the tenant pays, the manager calls
the opening off. Its crew are told to leave the lock alone, on every screen and by mail, and she sees who
hasn't yet confirmed.

## Starting it

    ADMIN_EMAIL=you@example.com ADMIN_PASSWORD=choose-a-long-one stet run --watch

Open http://127.0.0.1:8081 and sign in with those, as the manager. Add your sites, and then invite your
staff. `stet run` prints each mail in place of sending it. It needs Node 22.15 or later, as the tests do.

    stet prove --thorough
    stet test --thorough --scripts

NOTES.md has the rules and the open questions. In the code, start with src/opening.stet, and then
src/state.stet and src/access.stet. The page is in site/src.

## What's proved

These hold for every change that the server can make, assuming that Stet's store works as it says. They're
also checked each time one is saved.

- Only a manager posts an opening, calls one off, changes the sites, or says where someone works.
- A called-off opening accepts nobody and never changes again. Nor does one that's past its closing time.
  That this time is midnight at the site is only tested.
- A unit never has two openings that are still on, as long as the server's clock isn't set back. Which
  spellings count as one unit is only tested.
- People take only open places, and only for themselves. Only its holder or a manager opens a place.
- Whoever becomes a witness works at another site.
- An opening's site, unit and time never change, and neither it nor a line of its history is deleted.
- Nobody confirms a call-off for someone else.

These are proved of the functions that decide. Saving their answers and drawing them are only tested.

- An opening that's still on is ready exactly when three different people hold its places and the witness
  works at another site. A called-off one is never ready.
- An open place goes to anyone who is fit for it. Whoever is refused keeps what they held on that opening,
  and a sign-up never costs anyone else their place.
- A called-off opening is among the warnings for each of its crew until they confirm it.

## What's only tested

- Signing in, invitations and roles, that a visitor gets nothing, and that only a manager sees email
  addresses.
- Races, lost replies, crashes and restarts.
- Dates and time zones, and opening the places of someone who moves or leaves.
- The mail, what the history says, and all that the page shows.

## The page's parts

The tables are extra/data_table. The ledger draws its own trip headings in place of `GroupedTable`'s, which
fold, and have no room for an address and a button. The page also uses Stet's dialog, menus, tooltips,
combobox, avatar and icons. It leaves out tabs, since the filters narrow one table, and toasts, since each
change shows in its own row and a call-off mustn't fade.

## Putting it online
Stet's pages are experimental.

For a hosting service, run `stet release --verify --target x86_64-linux-gnu` and then `stet deploy docker`, which adds a Dockerfile and out/backup. Ship everything in out/, and give it these settings. `stet doc DEPLOY BACKUPS` has the rest.
- HOST=0.0.0.0 serves other machines, and PORT is 8080 by default. HOSTS lists the names that people call it by, separated by commas, such as notes.example.com or a router's nas.lan or nas.fritz.box. The server refuses any other, apart from an address or a local name such as localhost.
- STET_BEHIND_PROXY=https says that a proxy in front of it handles TLS. With no proxy, as on a local network, set it to `none`. Passwords and cookies then travel unencrypted.
- DATA is the folder that it saves in, which has to be on a disk that lasts. After the first start, set DATA_THERE=1, so that it won't start empty if that disk is missing. Back it up with `out/backup --from FOLDER --to NEW_FOLDER`, and never with cp.
- ADMIN_EMAIL and ADMIN_PASSWORD add a manager. Use an address that's yours, since its mail can reset the password. If no manager can sign in, a new address adds another.
- SMTP is the mail relay's HOST:PORT, and SMTP_LOGIN is user:password@HOST if it needs a login. MAIL_FROM is the sender's address, and SITE_URL is where a mail's links lead. Without these, nobody can be invited, and call-offs aren't mailed.
