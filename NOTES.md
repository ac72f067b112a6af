# Notes

## Open questions

None.

## Rules that always hold

Who may see and do what:

- A **visitor** can only sign in or create an account.
- A **newcomer** has an account but no clearance. They see nothing of the shelter until staff clear them.
- A **volunteer** is cleared up to Green, Amber or Red. They see the dogs, the graphic, the log and their own places on the rota. They log their own outings, and correct them, and sign up for shifts.
- **Staff**, such as the coordinator, also look after the list of dogs, change clearances, keep notes about volunteers, set the timetable, close and reopen dates, see the whole rota and the report on shifts, sign anyone up who has a clearance, and log or correct anyone's outing. To walk a dog or be on the rota, they need a clearance too.
- An **admin** is staff who can also give out roles.

The rules:

1. A dog is never out with two people at once, whether the times were logged live, added later or corrected.
2. Nobody takes out a dog that they aren't cleared for, or one that's on kennel rest. Nor can such time be typed into the log afterward.
3. A refused attempt changes nothing, so the dog's waiting clock keeps running.
4. A dog's clock runs from the end of its last outing, or from its arrival if it hasn't been out.
5. Each volunteer is offered the dog that has waited longest, of those that they may take.
6. An entry says who logged it and when, and who logged the dog back or found it. It's never erased or rewritten. A correction goes beside it, with who made it, when and why.
7. Every clock, chart and offer follows the corrected times.
8. Only an outing's walker, or staff, can log it, end it or correct it. The one exception is that once it has been open for two hours, staff or anyone with a clearance can say that they found the dog in its kennel. That gives them no other right.
9. No outing is logged in the future, or ends before it begins.
10. Only staff change a clearance, a dog's details or the shelter's time zone.
11. Only staff read or write notes about volunteers. Nobody else can tell that there are any.
12. Not even staff rewrite the past of a clearance, or of a dog's level, rest or arrival. A change counts from the start of the minute in which it's made.
13. A volunteer never makes a walk longer than four hours by typing times. If a correction of theirs leaves it longer, it covers no minute that the walk didn't. Staff can enter any length, and a dog can be logged back after any time.
14. Once a shift has begun, nobody can change its hours or who had signed up for it. Changing the time zone doesn't undo its beginning, unless it's the first zone of a shelter with no dogs and no sign-ups.
15. Only staff change the timetable, or see or change which shifts someone else has signed up for.
16. Signing up never lets anyone take a dog that they aren't cleared for, and nobody has to sign up to walk one.
17. Only someone with a clearance, who isn't disabled, has a place on a shift that hasn't begun. Losing all clearance, or being disabled, cancels those places for good.
18. Only staff close or reopen a date.
19. Nobody has a place on a closed shift.
20. Closing a date never changes how long a dog has waited, or who may take it out.
21. The graphic draws every moment under its own day, on a phone and on a desk, with all seven days on the screen.
22. Whoever has a dog out is shown what its last walker said.
23. From the date that the timetable names, the rota has just the shifts that it lists.

## Other rules that people will notice

- A clearance covers its own level and those below it. Amber and Red dogs are the difficult ones.
- A person takes out one dog at a time. Walks that are added or corrected later aren't held to that.
- Times are kept to the minute, and shown in the shelter's time zone, which is UTC until staff choose one. One outing may begin in the minute that another ends.
- From an earlier day's log, the form for a missed walk starts at 12:00 and 12:30 on that day. From today's, it starts with the last 30 minutes. Either date can be changed, and going Back to another day's log closes the form.
- The form for a missed walk lists a dog for four weeks after it has left. For staff, it lists everyone who has ever been cleared.
- On the night that the clocks go back, typed times are read as the shortest walk that they could mean, and a time that's left alone stays put. If that leaves two, it's the one nearer the outing's old start, or for a missed walk, the later one that's over.
- Any outing restarts the dog's clock, however short it is. One that never happened should be struck out.
- A walk that's added or corrected has to fall within the dog's stay. It's judged by the clearance, level and rest at the time that it began, and in every minute that's added to it. A walk that was under way when one of those changed can still be logged back, and made shorter.
- A correction needs a reason, and can change the times, how it went and the note. For the wrong dog or walker, strike the outing out and add the right one. A strike is final.
- An outing can be corrected 20 times. After that it can only be struck out, and added again.
- A dog has to be logged back or found before its outing can be corrected, or before it's marked as adopted or moved.
- An outing that's been open for two hours is flagged on the front page and the walking screen. The dog counts as out until someone logs it back or finds it.
- "Out with you" shows the dog's last finished outing, by the corrected times, as the offered dog's card does. To keep that in sight on a phone, the screen starts at its top, and the staff's advice and any warnings about other dogs come after it.
- A found dog's outing ends 30 minutes after it began, with no mood. A correction of it has to say how it went, and its end is then no longer assumed, even if the time stays the same.
- Wherever an assumed end is written, it says so. That includes the start of the next stretch in the graphic. Waiting clocks run from it, and aren't marked.
- Someone who loses their clearance can still log back or strike out the outing that they're on. Only staff can correct it afterward.
- A dog's first clock starts when staff add it.
- The graphic's week is the seven days that end today. Nights count. A stretch that began earlier keeps its whole length, and an earlier week is measured as it stood at its last midnight.
- The graphic's days are equally wide, even one on which the clocks change. A walk that's too short to see is drawn wider, but never into the next day.
- The three dogs with the longest stretches in the week each have their worst one annotated.
- With a keyboard, Tab stops at each band's latest stretch, and the left and right arrows go to the others.
- Of dogs who have waited equally long, the one that was added first is offered. The lists below the offer are in the same order, and end with the dogs who are out.
- A table's search finds a row by the words that it shows, or any part of them, but not by its times or lengths. So "Red" on Team also finds "Not cleared". Its filters use the same words, and match them exactly. Moods sort from Great to Hard going, and clearances from Green to Red and then Not cleared.
- An invitation can't be withdrawn once that person has outings in the log, or was on the rota of a shift that has begun. Withdrawing one deletes their clearance, their places and any notes about them.

The timetable:

- Each weekday has up to six shifts, or none. A shift has a name of up to 30 characters, which needn't be unique, and a start and a later end within that day, by the shelter's clock. Shifts can't overlap, but one may begin as another ends. An end that's typed as 0:00 is the midnight that ends the day.
- Every shelter starts with Morning (0:00 to 12:00), Afternoon (12:00 to 16:00) and Evening (16:00 to 24:00).
- A change counts from tomorrow. An edited shift keeps its history and its sign-ups. Removing one cancels its sign-ups from tomorrow for good, so staff are first told whose, and asked. One that's added again is a new shift.
- If a new time zone puts the clock back, the shifts that had begun still count as begun. If it goes back past midnight, a change to the timetable counts from the day after the one that had begun. Neither goes for the first zone of a shelter that has no dogs and no sign-ups. A sign-up that was dropped or cancelled altogether doesn't count as one.
- Once such a shelter has its first zone, even from the sample, every earlier change to the timetable counts from that zone's tomorrow at the latest. A shift that hasn't begun there is closed only if its date is.
- When the clocks go back, a shift begins or ends the first time that the clock shows that time. When they go forward, a time that's skipped is the moment of the jump, and a shift that's skipped altogether isn't in the report.

The rota:

- It has today and the next 13 days. Someone signs up for a shift in it once, or every week from that date on, which also restores any later date that they had dropped, unless it's closed. They drop one date in it, or that date and all later ones. Neither can be done once the shift begins.
- A shift's uncovered dogs are the Amber and Red dogs, in the shelter and not resting, that nobody on its rota is cleared for, as things stand now. A shift that has begun, or is closed, has none.
- Staff see who's coming, with the clearances that they have now, and the uncovered dogs. Their headline names the next shift that has one.
- A volunteer sees their own places and how many people are coming, themselves included. A shift says "Needs you" to anyone who is cleared for one of its uncovered dogs.
- The sample's volunteers are only signed up for shifts that haven't begun, and aren't closed, when it's loaded.

Closed dates:

- Staff close any date on the rota, even one with no shifts, with a reason of 1 to 60 characters that isn't blank. Everyone who sees the rota sees that it's closed, and why. To change the reason, they reopen it and close it again.
- That closes its shifts, and any that's added for it later. It cancels the places on them for good, so staff are first told whose, and asked. Weekly places carry on in other weeks.
- Nobody signs up for a closed shift, or is signed up for it, so a weekly place can't start on one. A weekly place that starts earlier skips it, and one can still be dropped from it on.
- A closed shift never says "Needs you", and is left out of the rota's headlines and totals.
- Staff can reopen a closed date while it's on the rota. The shifts that reopen have nobody on them, not even those who come weekly.

The report on shifts:

- It has the shifts in today's timetable, under today's names, and the last four of each that have finished. Each date is judged by the hours that it had then. Time outside a shift is never a gap.
- A closed shift keeps its place among the four, marked as closed, with the reason. It's never a gap, lists no person or dog, even if someone walked, and is left out of every total.
- A shift's walkers are those who took a dog out during it. Someone on its rota is one too if they took a dog out up to an hour before it began, and were still out after it began. Each counts with the highest clearance of those walks. Signing up alone never covers a shift.
- A shift leaves a dog without a qualified walker if the dog was difficult, was there throughout, wasn't resting at its start or end, and stayed in while none of the shift's walkers was cleared for it. A dog counts with its level at the shift's end.
- Each date lists anyone on its rota who isn't one of its walkers, with their clearance at its start, which includes a change made in its first minute. Each gap says whether one of them was cleared for a dog that it stranded.

The owner has decided these:

- Cleared volunteers see the graphic. The report on shifts is for staff, since it shows people's clearances.
- A resting dog is in the headline if it has waited longest, and the graphic says that it's resting.
- Time when a walker wasn't cleared can't be typed in, even by staff, and even if the walk really happened. If the clearance, level or rest changed partway through a walk, it can only be added or lengthened up to that change. That goes for moving an assumed end too.
- A dog who is adopted and then returned is added as a new dog. Taking back "adopted or moved" is for a mistake: after a warning, it counts all the time since as time in the kennel, and can't be undone.
- There's no limit on how many walks someone adds.
- Any member of staff can set their own clearance, and read or delete any note, including one about themselves.
- A correction of a found dog's outing has to say how it went, even if it's made by staff who only know when the dog came back.
- A finding can't be taken back. If the dog was really still out, it's offered to others until its walker or staff correct the outing, once it's over. If it lasted over four hours, only staff can.
- A new time zone changes the report on shifts that are over. Each date keeps its hours on the clock and its sign-ups, but the walks are read in the new zone, so they may fall in another shift.
- Volunteers get their own headline on the rota, which names the next shift that needs them.
- It's fine that a shift's count and "Needs you" hint at the clearance of whoever is coming.
- When staff close today, a shift that has begun with someone on it stays open, keeps its sign-ups and is reported as usual. The day's other shifts close, even those that are over, and staff are first told which stay open. The usual Morning begins at midnight, so its regulars are still listed as absent on a snow day unless it's closed the day before.
- When staff reopen today, a closed shift that has begun stays closed, with its reason, since it can't take sign-ups any more and would otherwise count as a gap.
