# The Daily Walk

An outing log for a dog shelter. Volunteers log each dog out and back on their phones, and each is offered the longest-waiting dog that they're cleared for. The front page draws every dog's unbroken time in the kennel as a live newspaper graphic, and a report shows staff which shifts keep leaving difficult dogs without a qualified walker. Staff set each weekday's shifts, people sign up for them on a two-week rota, and that shows the gaps before they happen. Staff can close a date to volunteers, for a holiday or snow. NOTES.md says who may do what.

Times are kept to the minute, which limits that report. If a walk began in the minute when its walker's clearance changed, it counts the higher of what they had just before that minute and at its end. So a shift can be credited with a clearance that was lost seconds before the walk, or given seconds after, and one that's both given and taken away within that minute isn't counted.

## Starting it

    ADMIN_EMAIL=you@example.com ADMIN_PASSWORD=a-long-password stet run --watch

Open http://127.0.0.1:8081 and sign in. The front page offers to load a sample shelter, with five weeks of walks and a rota. The log is never erased, so load that only on a trial copy.

For a real shelter, choose its time zone and then its shifts under Setup, and add its dogs under Dogs. Volunteers create their own accounts, with a code that's mailed to them, and wait for staff to clear them under Team. That's also where an admin invites the coordinator as staff. Admins can demote or disable each other. `stet run` prints the mail that it would send.

`stet test` runs the tests, and `stet prove` the proofs. The tests and `stet run --watch` need Node 22.15 or later, and the tests that measure the page need Chromium.

## What's proved

The proofs are about the server. They take the store's word for saving and finding rows, and say nothing about a call that panics.

### For every change

These hold for every change that this build can make, and are also checked as each is saved (`State.rules` in src/state.stet).

The log:

- A dog is never out with two people at once, by the corrected times.
- An outing only begins when its walker is cleared for the dog, and the dog isn't on kennel rest. The same goes for all of a walk that's added later, and for any time that a correction adds. The rota has no say in this.
- A volunteer never adds a walk of over four hours. Their correction only leaves a walk that long if it adds no time to it.
- No outing is in the future.
- A new outing says who really logged it and when, and has no corrections.
- An entry is never erased or rewritten. It can only be logged back, ended by finding its dog, corrected or struck out, and each says who really did that and when. A strike is final.
- An outing is corrected at most 20 times, and can then only be struck out.
- Only its walker or staff log or change an outing, except by finding its dog in the kennel.
- Only staff or someone with a clearance find a dog, and only once it has been logged as out for two hours. That ends the outing 30 minutes after it began, with no mood, and changes nothing else in it. Nothing else gives an outing an assumed end.

People and dogs:

- Only staff change a clearance, a dog, the timetable, the time zone or someone else's sign-ups. Only staff close or reopen a date, or write or delete a note.
- A change to a clearance, or to a dog's level or rest, names who made it and leaves every earlier minute as it was.
- A dog's arrival and leaving can't be backdated. It's never removed, and its arrival never moves. Staff can take back its leaving at any time, which does change its past.
- A person's name and past clearances are never deleted once they've walked a dog. Nor is their name while they have sign-ups.

The timetable and the rota:

- A change to the timetable names who made it, and leaves today and every earlier date as they were. If it comes with a new time zone, that's today in the new zone.
- Nobody is added to or taken off a shift that has begun.
- Only someone with a clearance is signed up, and losing all clearance takes them off every shift that hasn't begun.
- A change of time zone records how far the shelter's clock had got, so that a shift that has begun stays begun. The exception is the first zone of a shelter with no dogs and no sign-ups.
- Nobody is signed up for a closed shift, and no shift is closed with someone left on it.

Two more are proved of every change, a new time zone included, but aren't checked as it's saved. Each says that if it was true before the change, it's true after:

- From tomorrow, each date has just the shifts in the latest timetable.
- A shift that hasn't begun is closed just when its date is, and for the same reason.

These rules have three limits:

- **Working out the time is only tested.** That's the current minute, when today ends, and which shifts have begun. The rules and the code share those functions, so the proofs wouldn't notice a mistake in one. That the rota stays in step between changes, as time passes, is only tested too.
- **They trust the server's clock.** If it's set back, a change counts from the earlier time, a shift that had begun can take sign-ups again, and an outing that was already logged can seem to be in the future.
- **The sample has a made-up past.** In a shelter with no dogs, staff may add dogs and walkers whose ids begin with "sample-", with a past that names no real person.

### Of single functions

Each row is about one step of the server's work. Passing it the right data, and getting its answer to the screen, is only tested.

| What's proved | Only tested, beyond that |
|-|-|
| Taking a dog out, finding one, adding a walk and correcting one are accepted just when the rules allow, and a dog that's out can be logged back. Each saves the times, mood and note that it should, and a refusal changes nothing (src/logbook.stet). | Checking who is asking and whether their screen is behind, reading a typed time, and saving a correction's reason |
| The list that the clocks start from has every dog in the shelter, each with just its own outings, as last corrected (`stays` in src/access.stet). | That the graphic has a band for each of them, and which dogs who have left belong in an earlier week or shift |
| A dog's clock starts at its latest corrected return, or else at its arrival, and its card has that clock (src/stay.stet, src/cards.stet). | The rest of the card |
| Someone is offered a dog whenever there's one that they may take, and it's the one that has waited longest. A tie goes to the dog that was added first (src/stay.stet). The lists below the offer go by waiting time (src/walks.stet). | That the walking screen uses the caller's clearance, has every other dog in the right list, and shows ties in that order |
| A dog's stretches cover just the time when it was in the shelter and not out, in order and once each. Every outing cuts one, however short it is, and a long wait is never split in two. A waiting dog's last stretch matches its clock (src/stretches.stet). | Fitting them into a week, choosing the worst, and the order of the bands |
| An outing's history has its original entry and every correction, with who, when and why, as they were saved. It names anyone else who logged the dog back, says who found the dog and when, and marks an assumed end (src/log.stet). | The dog, walker and current times that the log lists for it, and which day or page lists it |
| The report blames an open shift for just the dogs that NOTES.md says it should, under "The report on shifts". It lists just those who signed up and didn't walk, and says whether one of them was cleared for such a dog. A closed shift has its reason, and no gap, person or dog (src/coverage.stet). | Each shift's dates and hours, finding who was on its rota, the list of walkers that's shown, ranking the shifts, and the totals |
| Adding dates to someone's list of places, or removing dates, changes no others. Cancelling keeps just the shifts that have begun (src/places.stet). | When signing up or dropping out is accepted, that it saves the right dates and keeps the person's other places, and that being disabled or a shift's removal cancels places |
| Closing a date closes each of its shifts that hasn't begun, for the reason given. The step that cancels their places leaves all others alone (src/closures.stet, src/sign_ups.stet). | When closing or reopening is accepted, that other dates stay as they were, whom staff are told about, what becomes of a shift that has begun, that reopening opens the rest, and that a new weekly place keeps its other weeks |
| Closing or reopening a date changes nothing but the closed dates and the sign-ups. Those make no difference to taking a dog out, or to what's sent for the walking screen, the graphic or a dog's page (src/closing_proofs.stet). | Logging a dog back, and the log, on a closed day |
| An open shift that hasn't begun lists as uncovered just the Amber and Red dogs, here and not resting, that nobody on it is cleared for now. It says "Needs you" just to those who are cleared for one of them. A closed shift does neither. Only staff are sent its lists of people and dogs (src/rota.stet). | That the rota has the right dates and shifts, the count of people, and a volunteer's own places |
| The staff's notes make no difference to what a volunteer is told about the shelter, even in a refusal. That covers all that they can read, log, correct or strike out, and signing up and dropping out (src/privacy.stet). | Signing in, a refusal by `State.rules`, and any new export that isn't added to that file. Nothing checks how long a reply takes |

The compiler checks that only one function can look inside a saved note, and that function takes a member of staff.

## What's only checked as it runs

- Only staff set someone else's name.
- A shift that's added to a closed date has nobody on it. A reason for closing has 1 to 60 characters, and isn't blank.
- A day has at most six shifts, which don't overlap, and each ends after it starts. The saved types refuse anything else.
- Rows that another build saved are checked at the start for a dog that's out twice. The other rules don't look at them.

## What's only tested

As well as the table's second column:

- That each refusal explains itself, and that requests don't panic.
- That newcomers see nothing, that someone who loses their clearance can only finish their outing, and that only staff are sent other people's clearances. A volunteer can still infer one from the dogs that the log shows that person walking.
- That a volunteer can't tell who else has signed up. From the count and "Needs you", they can still infer something about the clearance of whoever is coming.
- Signing up, dropping out, cancelling, closing and reopening, against a plain list of dates.
- Time zones, and the nights that the clocks change.
- That the rota and the timetable, as they're sent to the page, agree after a first time zone or any later one (src/first_zone.tests).
- Which dogs and walkers the form for a missed walk lists, and which day it starts on.
- The page: the headlines, the figures, where the bands are drawn, and that an assumed end says so wherever it's written.
- That the graphic's days fit the screen, with each walk and stretch under its own. That's measured in Chromium, from 320 to 1,920 pixels wide (src/bands.tests).
- That whoever has a dog out is shown its last outing, and that it's in sight on a phone of 390 by 660 pixels (src/cards.tests).
- That each table's search and filters go by the words that it shows (src/searching.tests).
- Races for one dog, one outing, one shift or one date, screens that are out of date, lost replies, crashes and restarts.

## The code

src/ is the server. Start at state.stet, which has the data and its rules, and access.stet, which says who may see what. logbook.stet makes every change to the log, and stay.stet and stretches.stet turn it into clocks. timetable.stet, closures.stet and sign_ups.stet change the shifts, which are closed and who's on them, and rota.stet and coverage.stet look ahead and back. site/ is the page, with a file for each screen, and share/ has the levels, the moods, what a shift may be, and when an outing is overdue. After changing a saved type, run `stet accept`.

The page uses Stet's look, data tables, dialogs, toasts, tooltips, menus, combobox and icons. It leaves out these parts:

- extra/data_table, for the bands and the grid of shifts, which are drawings, and for the rota and the timetable, which are short lists by day. All have a fixed order and nothing to sort.
- widgets/relative_time, since "3 days ago" is too rough for comparing waits, and goes by the device's clock.
- extra/zoomable, since the bands are laid out afresh to fit a phone.

## Putting it online
Stet's pages are experimental, and `stet doc KNOWN.pages` lists their known bugs.

For a hosting service, run `stet release --verify --target x86_64-linux-gnu` and then `stet deploy docker`, which adds a Dockerfile and out/backup. Ship everything in out/, and give it these settings. `stet doc DEPLOY BACKUPS` has the rest.
- HOST=0.0.0.0 serves other machines, and PORT is 8080 by default. HOSTS lists the names that people call it by, separated by commas, such as notes.example.com or a router's nas.lan or nas.fritz.box. The server refuses any other, apart from an address or a local name such as localhost.
- STET_BEHIND_PROXY=https says that a proxy in front of it handles TLS. With no proxy, as on a local network, set it to `none`. Passwords and cookies then travel unencrypted.
- DATA is the folder that it saves in, which has to be on a disk that lasts. After the first start, set DATA_THERE=1, so that it won't start empty if that disk is missing. Back it up with `out/backup --from FOLDER --to NEW_FOLDER`, and never with cp.
- Back up before a release that changes a saved type, since an earlier one may not read the data afterward. Its first start also compares each dog's outings with each other, which took a minute for 16 dogs with 2,700 each, and goes by the square of that number.
- ADMIN_EMAIL and ADMIN_PASSWORD add an admin. Use an address that's yours, since its mail can reset the password. If no admin can sign in, a new address adds another.
- SMTP is the mail relay's HOST:PORT, and SMTP_LOGIN is user:password@HOST if it needs a login. MAIL_FROM is the sender's address, and SITE_URL is where a mail's links lead.
