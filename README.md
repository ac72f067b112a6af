# The Daily Walk

An outing log for a dog shelter. Volunteers log each dog out and back on their phones, and each is offered the longest-waiting dog that they're cleared for. The front page draws every dog's unbroken time in the kennel as a live newspaper graphic, and a report shows staff which shifts keep leaving difficult dogs without a qualified walker. NOTES.md says who may do what.

## Starting it

    ADMIN_EMAIL=you@example.com ADMIN_PASSWORD=a-long-password stet run --watch

Open http://127.0.0.1:8081 and sign in. The front page offers to load a sample shelter, with five weeks of walks. The log is never erased, so load that only on a trial copy.

For a real shelter, choose its time zone under Setup, and add its dogs under Dogs. Volunteers create their own accounts, with a code that's mailed to them, and wait for staff to clear them under Team. That's also where an admin invites the coordinator as staff. Admins can demote or disable each other. `stet run` prints the mail that it would send.

`stet test` runs the tests, and `stet prove` the proofs. The tests and `stet run --watch` need Node 22.15 or later.

## What's proved

These hold for every change that the server can make, and are also checked as each is saved (`State.rules` in src/state.stet):

- There's no moment at which a dog is out with two people, by the corrected times.
- An outing's walker was cleared for the dog when it went out, and the dog wasn't on kennel rest.
- An entry is never erased or rewritten. It can only be logged back, or given a correction in the name of whoever makes it.
- Only its walker or staff log or change an outing, and no outing is in the future.
- Only staff change a clearance, a dog or the time zone, or write or delete a note.

These are proved of the functions that work things out. Finding a dog's outings in the store, and putting the answers on a screen, are only tested.

- A refused attempt to take a dog out changes nothing (src/logbook.stet).
- A dog's clock starts at its latest corrected return, or else at its arrival (src/stay.stet).
- Someone is offered a dog whenever there's one that they may take, and it's the one that has waited longest (src/stay.stet).
- A dog's stretches cover just the time when it was in the shelter and not out, and each runs on until an outing, its leaving or the end of the time asked about (src/stretches.stet).

The compiler checks that only one function can look inside a saved note, and that function takes a member of staff.

## What's only tested

- That a proper request is accepted, and that each refusal explains itself.
- That newcomers see nothing, that only staff see other people's clearances, and that a volunteer can't tell whether there's a note about them.
- The report on shifts, time zones, and fitting stretches into a week.
- Everything on the page: the headlines, the figures, and where the bands are drawn.
- Races for one dog, screens that are out of date, lost replies, crashes and restarts.

## The code

src/ is the server. Start at state.stet, which has the data and its rules, and access.stet, which says who may see what. logbook.stet makes every change to the log, and stay.stet and stretches.stet turn it into clocks. site/ is the page, with a file for each screen, and share/ has the levels, moods and shifts. After changing a saved type, run `stet accept`.

The page uses Stet's look, data tables, dialogs, toasts, tooltips, combobox and icons. It leaves out these parts:

- extra/data_table, for the bands and the grid of shifts, which are drawings with a fixed order and nothing to sort.
- widgets/relative_time, since "3 days ago" is too rough for comparing waits, and goes by the device's clock.
- extra/zoomable, since the bands are laid out afresh to fit a phone.

## Putting it online
Stet's pages are experimental, and `stet doc KNOWN.pages` lists their known bugs.

For a hosting service, run `stet release --verify --target x86_64-linux-gnu` and then `stet deploy docker`, which adds a Dockerfile and out/backup. Ship everything in out/, and give it these settings. `stet doc DEPLOY BACKUPS` has the rest.
- HOST=0.0.0.0 serves other machines, and PORT is 8080 by default. HOSTS lists the names that people call it by, separated by commas, such as notes.example.com or a router's nas.lan or nas.fritz.box. The server refuses any other, apart from an address or a local name such as localhost.
- STET_BEHIND_PROXY=https says that a proxy in front of it handles TLS. With no proxy, as on a local network, set it to `none`. Passwords and cookies then travel unencrypted.
- DATA is the folder that it saves in, which has to be on a disk that lasts. After the first start, set DATA_THERE=1, so that it won't start empty if that disk is missing. Back it up with `out/backup --from FOLDER --to NEW_FOLDER`, and never with cp.
- ADMIN_EMAIL and ADMIN_PASSWORD add an admin. Use an address that's yours, since its mail can reset the password. If no admin can sign in, a new address adds another.
- SMTP is the mail relay's HOST:PORT, and SMTP_LOGIN is user:password@HOST if it needs a login. MAIL_FROM is the sender's address, and SITE_URL is where a mail's links lead.
