# Reviews

## 2027-01-09, at bb9f83b

I read the server and the page, and ran scenes against them. I also ran the built program in Chromium at three widths, and killed and restarted it. I tried:

- Closing and reopening a date: with weekly places, with shifts that were edited, removed or added, at midnight, on the day that the clocks go forward, with a double click and with a lost reply.
- Every time zone, dates from year 1 to 9999, the longest names and reasons, and HTML in a reason.
- A stranger, a newcomer, a volunteer calling the staff's routes, two people taking one dog, and whether an open page is sent anything when a note is written.
- The report with 42 shifts a week, 60 people on each for four weeks, and 100 dogs.

I didn't try real mail, backups, or the slow first start that README.md describes.

In the cases below, the dogs arrive on Monday, March 1 at 9:00 UTC. Rex is Red and Fern is Amber. Ann is cleared for Red, and Bo for Green.

### Bugs, worst first

**1. The graphic's days don't line up with its bands, so walks appear on the wrong day.** Every shelter has this, the sample too, on the front page and on each dog's page.

- *Input:* Ann walks Rex from 12:00 to 12:30 on Tuesday, Thursday and Saturday. At 3:00 on Sunday, March 7, open /week in a window 390 pixels wide, and in one 1280 wide.
- *Right:* Each walk is in the middle of its own day's column, and the bands end in Sunday's. SPEC.md asks for a band "across the week, cut by outings", and the columns are how a reader dates them.
- *Seen:* At 390, Thursday's walk is under "Wed 3", Saturday's is under "Thu 4", and the bands end there too. Saturday and Sunday are off the screen, and the page scrolls sideways. At 1280, the "Now" line is in Saturday's column, and Saturday's noon walk is about a quarter of the way across it. The written times and the clocks are right.
- *Measured* in the built program, with the sample: at 390, the bands run from x = 16 to 359, so the last day should begin at 310. It begins at 486. At 768, it should begin at 587, and begins at 638. At 1280, it should begin at 991, and begins at 1025.

**2. A change to the timetable can miss tomorrow, if it's made before the first time zone is chosen.** This affects one date, for a new shelter west of UTC that's set up in the evening, in the other order than README.md gives.

- *Input:* It's Monday, March 1 at 18:00 in Los Angeles, which is Tuesday at 2:00 UTC. The shelter has no zone, dogs or sign-ups. Staff remove Tuesday's Evening, add a Tuesday shift named Late, from 18:00 to 20:00, and then choose America/Los_Angeles.
- *Right:* The timetable and the rota agree about March 2. NOTES.md says that a change counts from tomorrow, and that a shelter's first zone doesn't put that off when it has no dogs or sign-ups.
- *Seen:* The timetable says "These are the shifts from Tue, Mar 2", and lists Morning, Afternoon and Late. The rota for March 2 has Morning, Afternoon and Evening. Ann can sign up for the Evening that was removed, and Late isn't there.

### For the owner to decide

I saw each of these. They look deliberate, or NOTES.md or README.md allows them, but each could hurt someone.

1. **Closing today erases its finished shifts from the report, for good.** Only Bo walks in Monday's Afternoon, so the report lists him, and says that Rex and Fern stayed in. At 16:30, staff close Monday and reopen it at once. That shift now says only "Closed". The dialog said "This cancels nobody's place" and "A shift that has begun can't be reopened", but not that a finished shift would close. Should finished shifts stay as they were?
2. **A snow day still blames the morning's regulars,** which is what the last ticket set out to stop. Ann is on Tuesday's Morning, and staff close Tuesday at 6:00. The report counts a gap, and lists her as signed up without walking, since the usual Morning begins at midnight. This and the one above are the open questions in NOTES.md.
3. **One stray click cancels all of a volunteer's places.** "None" on their clearance, and "Disable" on their account, don't ask first or mention the rota. Clicking "Red" or "Enable" a second later doesn't bring Ann's weekly place back. Closing a date and removing a shift both ask. Should these?
4. **A late return hides a long wait.** Ann takes Rex out on Monday at 10:00, and logs him back on Thursday at 10:00. He then has a 72-hour outing and a clock of zero, and Tuesday's Afternoon doesn't count him as stranded. The page warns about him while he's out, and leads Ann to the correction, but she can skip it. Should a very late return have to give its time?
5. **A wrong time zone locks shifts for hours, even if it's put right at once.** At 9:00 UTC, staff choose Pacific/Auckland and then UTC. Ann can't sign up for that day's 16:00 shift, which "has already begun". Likewise, if a Los Angeles shelter adds a dog on Monday evening and then chooses its zone, nobody can sign up for Tuesday's Morning. Should a change of zone warn about this?
6. **Staff can't end a weekly place from a closed shift,** even their own. A volunteer's closed shift has a "Change" button, and the staff's has none. With March 2 and 9 closed, the page gives staff no way to end a Tuesday place until March 16 is on the rota.

Two smaller gaps in README.md are as it says. A walker who is lowered from Red to Green 20 seconds before a walk still covers that shift. And setting the server's clock back lets someone drop a shift that had begun.

## 2027-01-09, a second review, at 09d8c95

I looked where the review above didn't: the walking screen, the log's tables, accounts, mail and upgrades. I read the server and the page, ran scenes, and drove the built program in Chromium. These all worked:

- Joining and being invited through an SMTP relay on the same machine, with refused and deferred addresses among good ones. Starting with no mail settings, and with ADMIN_EMAIL set to a new address or a member's.
- Opening data that was saved by 34e49b8 and by 3c5714f, with a dog still out.
- Two years of a 100-kennel shelter, with 1,929 dogs and 219,000 outings. The slow first start took 15 seconds, and later ones took 0.4, even after a change to the code. The walking screen's, graphic's, log's, rota's and report's queries each took 0.1 seconds or less.
- A half-written note through a reload, a strike, someone else's return, 40 seconds offline, and a session that ends during the walk.
- Back after signing out, being demoted or disabled with a staff note on the screen, and pages left open over midnight.
- Six browser languages, old names for time zones such as Asia/Calcutta, plain HTTP under a name such as nas.lan, and reasons that are only Unicode spaces.

I didn't try mail with TLS or a login. Nor did I try backups, since this machine's toolchain can't run `stet deploy docker`, which makes out/backup.

### Bugs, worst first

Both are small. The two in the review above are still open.

**1. Searching a table for words that it shows can give "No results".** Staff who search a dog's page for its difficult walks are told that there were none.

- *Input:* Someone logs Rex back as "Hard going". On /log, or on Rex's page, type "Hard going" in the search box. On /team, with a newcomer waiting, type "Not cleared".
- *Right:* The rows that show those words. Searching those columns for "Fine" or "Red" finds theirs.
- *Seen:* "No results", on all three pages. "Hard" alone finds the walk, and the log's filter calls that mood "Hard". The Team's filter offers Green, Amber and Red, and no way to choose those who aren't cleared.

**2. A reopened date can keep a shift closed that hasn't begun, in a new shelter west of UTC.** It starts from the same state as bug 2 above, so try both when that one is fixed.

- *Input:* It's Monday, March 1 at 18:00 in Los Angeles, which is Tuesday at 2:00 UTC. The shelter has no zone, dogs or sign-ups. Staff close March 2 for "Snow", reopen it, and then choose America/Los_Angeles.
- *Right:* All of March 2 is open. NOTES.md only keeps a shift closed if it has begun, and says that such a shelter's first zone doesn't leave shifts counted as begun. That Morning is six hours away.
- *Seen:* The date is open, but its Morning says "Closed: Snow", and Ann is refused with "That shift is closed." Closing and reopening the date again frees it.

### For the owner to decide

I saw each of these. No rule forbids them, but each could hurt someone.

1. **The "Note for the next walker" often doesn't reach them.** Sam logs Rex back as "Hard going", with "Bit me. Use the muzzle." Ann is offered Pip, but takes Rex from "Also waiting". Her screen shows neither the note nor the mood, before or during the walk. They're only on the card of the dog that's offered, and in the log and on the dog's page. Should "Out with you" show them?
2. **A walker isn't told when their dog is put on kennel rest.** Ann takes Rex out, and staff put him on rest. Her screen doesn't mention it. If she logged him out on her way to the kennel, she'll still walk him. Should it warn her?
3. **"Add a missed walk" starts on today, even from an earlier day's log.** On Thursday at 15:00, Ann opens Tuesday's log to add Rex's walk, and changes just the times, to 14:00 and 14:30. It's saved for Thursday, so his clock drops from 78 hours to 30 minutes. She's told "The walk has been added", and Tuesday's log stays empty. Should the form start on the day that's shown?
4. **People with the same name can't be told apart, and a member's name can't be changed.** "Sign someone up" lists two volunteers as "Sam (Red)" and "Sam (Red)", and the log only says "Sam". Every admin who is added by ADMIN_EMAIL is called "Admin" for good. Should staff be able to rename someone?
5. **The rota says "All the shifts ahead are covered" when nobody is coming at all,** if every dog is Green. That follows NOTES.md, which only counts Amber and Red dogs, and the line below it says so. Should an empty shift count?
6. **Staff aren't told when an invitation's mail is refused.** The list says "invited", as for any other, and only the server's log has the refusal. Also, inviting someone again gives them the form's role, which starts as "member", so a coordinator who is invited again can lose their staff role.

One gap in README.md is as it says. Bo is given Red, takes Rex out, and is put back to Green, all within one minute. The report lists him as Green, and blames that shift for Fern.
