# Notes

## Open questions

None.

## Rules that always hold

Who may see and do what:

1. A **visitor** can only sign in or create an account. A **newcomer** has an account but no clearance, and sees nothing of the shelter.
2. A **volunteer** has a clearance. They see the dogs, the graphic, the log and their own places on the rota, and they sign themselves up for shifts.
3. Only **staff**, such as the coordinator, change a clearance, a dog's details, the time zone or the timetable, or close or reopen a date. Only they see the report on shifts, or see or change someone else's sign-ups. They need a clearance too, to walk a dog or be on the rota, and can set their own. An **admin** is staff who can also give out roles.
4. Only staff read, write or delete notes about volunteers, including any about themselves. Nobody else can tell that there are any.
5. Only an outing's walker, or staff, can log it, end it or correct it, except by finding its dog (see "A dog that wasn't logged back"). A walker who loses their clearance can still log back or strike out the outing that they're on, and then only staff can correct it.

The log:

6. A dog is never out with two people at once, whether the times were logged live, added later or corrected. One outing may begin in the minute that another ends.
7. Nobody takes out a dog that they aren't cleared for, or one that's on kennel rest. Nor can such time be typed in later, even by staff, and even if the walk really happened. A walk is judged by the clearance, level and rest when it began, and in every minute that's added to it, even by moving an assumed end. If one of those changed partway through, it can still be logged back or shortened, but only added or lengthened up to that change.
8. A refused attempt changes nothing, so the dog's waiting clock keeps running.
9. No outing is in the future, or ends before it begins. One that's added or corrected falls within the dog's stay.
10. A volunteer never makes a walk longer than four hours by typing times. If a correction of theirs leaves it longer, it covers no minute that the walk didn't. Staff can enter any length, and a dog can be logged back after any time.
11. An entry says who logged it and when, and who logged the dog back or found it. It's never erased or rewritten. A correction goes beside it, with who made it, when and why, and a strike is final.
12. Not even staff rewrite the past of a clearance, or of a dog's level, rest or arrival. A change counts from the start of the minute in which it's made.

Clocks and screens:

13. A dog's clock runs from the end of its last outing, however short that was, or else from when staff added the dog. Every clock, chart and offer follows the corrected times.
14. Each volunteer is offered the dog that has waited longest, of those that they may take. A tie goes to the dog that was added first.
15. Whoever is offered a dog, or has one out, is shown its last finished outing and what that walker said.
16. The graphic draws every moment under its own day, on a phone and on a desk, with all seven days on the screen.

Shifts:

17. Once a shift has begun, nobody can change its hours or who had signed up for it. Only a new shelter's first zone can undo its beginning (see "Time zones").
18. From the date that the timetable names, the rota has just the shifts that it lists.
19. Only someone with a clearance, who isn't disabled, has a place on a shift that hasn't begun. Losing all clearance, or being disabled, cancels those places for good.
20. Nobody has a place on a closed shift.
21. Neither signing up nor closing a date changes who may take a dog out, or how long it has waited. Nobody has to sign up to walk one.

## Other rules that people will notice

### Dogs and people

- A dog has to be logged back or found before it's marked as adopted or moved.
- A dog who is adopted and then returned is added as a new dog. Taking back "adopted or moved" is for a mistake: after a warning, it counts all the time since as time in the kennel, and can't be undone.
- An invitation can't be withdrawn once that person has outings in the log, or was on the rota of a shift that has begun. Withdrawing one deletes their clearance, their places and any notes about them.
- A table's search finds a row by the words that it shows, or any part of them, but not by its times or lengths. So "Red" on Team also finds "Not cleared". Its filters use the same words, and match them exactly. Moods sort from Great to Hard going, and clearances from Green to Red and then Not cleared.

### Walking, and putting the log right

- A person takes out one dog at a time. Walks that are added or corrected later aren't held to that, and there's no limit on how many someone adds.
- The lists below the offer are in the offer's order, and end with the dogs who are out.
- To keep the last outing in sight on a phone, "Out with you" starts at the top of the screen. The staff's advice, and any warnings about other dogs, come after it.
- Once an outing is over, a correction can change its times, how it went and its note. After 20 corrections it can only be struck out, and added again. That's also the way to put right a wrong dog or walker.
- The form for a missed walk starts at 12:00 and 12:30 on the day of an earlier log, and with the last 30 minutes on today's. Either date can be changed, and going Back to another day's log closes the form.
- That form lists a dog for four weeks after it has left. For staff, it lists everyone who has ever been cleared.

### A dog that wasn't logged back

- The dog counts as out until someone logs it back or finds it. After two hours, it's flagged on the front page and the walking screen, and staff or anyone with a clearance can say that they found it in its kennel. That gives them no other right.
- Finding it ends the outing 30 minutes after it began, with no mood. Wherever that end is written, it says that it's assumed, even as the start of the graphic's next stretch. Waiting clocks run from it, and aren't marked.
- A finding can't be taken back. If the dog was really still out, it's offered to others until the outing is over and has been corrected.
- That correction has to say how it went, even if staff make it who only know when the dog came back. The end is then no longer assumed, even if its time stays the same.

### The graphic

- Its week is the seven days that end today, and nights count. A stretch that began earlier keeps its whole length, and an earlier week is measured as it stood at its last midnight.
- Its days are equally wide, even one on which the clocks change. A walk that's too short to see is drawn wider, but never into the next day.
- The three dogs with the longest stretches in the week each have their worst one annotated.
- A resting dog is in the headline if it has waited longest, and the graphic says that it's resting.
- With a keyboard, Tab stops at each band's latest stretch, and the left and right arrows go to the others.

### The timetable

- Each weekday has up to six shifts, or none. A shift has a name of up to 30 characters, which needn't be unique, and a start and a later end within that day, where an end of 0:00 is the midnight that ends it. Shifts can't overlap, but one may begin as another ends.
- Every shelter starts with Morning (0:00 to 12:00), Afternoon (12:00 to 16:00) and Evening (16:00 to 24:00).
- A change counts from tomorrow. An edited shift keeps its history and its sign-ups. Removing one cancels its sign-ups from tomorrow for good, so staff are first told whose, and asked. One that's added again is a new shift.

### The rota

- It has today and the next 13 days. Someone signs up for a shift in it once, or every week from that date on, which also restores any later date that they had dropped. They drop one date in it, or that date and all later ones.
- A shift's uncovered dogs are the Amber and Red dogs, in the shelter and not resting, that nobody on its rota is cleared for, as things stand now. A shift that has begun, or is closed, has none.
- Staff see who's coming, with the clearances that they have now, and the uncovered dogs. Their headline names the next shift that has one.
- A volunteer sees how many people are coming, themselves included. A shift says "Needs you" to anyone who is cleared for one of its uncovered dogs, and a volunteer's headline names the next that does. It's fine that these hint at the clearance of whoever is coming.
- The sample's volunteers are only signed up for shifts that are open, and haven't begun, when it's loaded.

### Closed dates

- Staff close any date on the rota, even one with no shifts, with a reason of 1 to 60 characters that isn't blank. Everyone who sees the rota sees that it's closed, and why. To change the reason, they reopen it and close it again.
- That closes its shifts, even those that are over, and any that's added for it later. But a shift that has begun with someone on it stays open, and is reported as usual.
- Closing cancels the places on the closed shifts for good. Staff are first told whose, and which shifts stay open, and asked.
- A weekly place can't start on a closed shift, but can be dropped from it on. One that starts earlier, even a new one, skips it and carries on.
- A closed shift is left out of the rota's headlines and totals.
- Staff can reopen a date while it's on the rota. The shifts that reopen have nobody on them, not even those who come weekly. A closed shift that has begun stays closed, with its reason, since it can't take sign-ups and would count as a gap.

### The report on shifts

- It has the shifts in today's timetable, under today's names, and the last four of each that have finished. Each date is judged by the hours that it had then. Time outside a shift is never a gap.
- A closed shift keeps its place among the four, marked as closed, with the reason. It's never a gap, lists no person or dog, even if someone walked, and is left out of every total.
- A shift's walkers are those who took a dog out during it. Someone on its rota is one too if they took a dog out up to an hour before it began, and were still out after it began. Each counts with the highest clearance of those walks. Signing up alone never covers a shift.
- A shift leaves a dog without a qualified walker if the dog was difficult, was there throughout, wasn't resting at its start or end, and stayed in while none of the shift's walkers was cleared for it. A dog counts with its level at the shift's end.
- Each date lists anyone on its rota who isn't one of its walkers, with their clearance at its start, which includes a change made in its first minute. Each gap says whether one of them was cleared for a dog that it stranded.

### Time zones

- Times are shown, and shifts run, by the shelter's clock, which is on UTC until staff choose a zone.
- If a new zone puts the clock back, the shifts that had begun still count as begun. If it goes back past midnight, a change to the timetable counts from the day after the one that had begun.
- A new shelter's first zone, even one that the sample chooses, really does put the clock back. Every earlier change to the timetable then counts from that zone's tomorrow at the latest, and a shift that hasn't begun there is closed only if its date is. A shelter is new while it has no dogs, and no sign-ups but those that were dropped or cancelled altogether.
- A new zone changes the report on shifts that are over. Each date keeps its hours on the clock and its sign-ups, but the walks are read in the new zone, so they may fall in another shift.
- When the clocks go back, a shift begins or ends the first time that the clock shows that time. When they go forward, a time that's skipped is the moment of the jump, and a shift that's skipped altogether isn't in the report.
- On the night that the clocks go back, typed times are read as the shortest walk that they could mean, and a time that's left alone stays put. If that leaves two, it's the one nearer the outing's old start, or for a missed walk, the later one that's over.
