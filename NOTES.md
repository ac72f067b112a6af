# Notes

## Open questions

Each says what the app does until the owner decides otherwise.

- **Must a correction of a found dog's outing say how it went?** Yes, as any other does. So staff who only know when the dog came back have to choose a mood too.
- **What if a dog is "found" while it's really still out?** That can't be taken back. The dog is offered to others until its walker or staff correct the outing, once it's over. If it lasted over four hours, only staff can.

## Rules that always hold

Who may see and do what:

- A **visitor** can only sign in or create an account.
- A **newcomer** has an account but no clearance. They see nothing of the shelter until staff clear them.
- A **volunteer** is cleared up to Green, Amber or Red. They see the dogs, the graphic and the log. They log their own outings, and correct them.
- **Staff**, such as the coordinator, also look after the list of dogs, change clearances, keep notes about volunteers, see the report on shifts, and log or correct anyone's outing. To walk a dog they need a clearance too.
- An **admin** is staff who can also give out roles.

The rules:

1. A dog is never out with two people at once, whether the times were logged live, added later or corrected.
2. Nobody takes out a dog that they aren't cleared for, or one that's on kennel rest. Nor can such time be typed into the log afterward.
3. A refused attempt changes nothing, so the dog's waiting clock keeps running.
4. A dog's clock runs from the end of its last outing, or from its arrival if it hasn't been out.
5. Each volunteer is offered the dog that has waited longest, of those that they may take.
6. An entry says who logged it and when, and who logged the dog back or found it. It's never erased or rewritten. A correction goes beside it, with who made it, when and why.
7. Every clock, chart and offer follows the corrected times.
8. Only an outing's walker, or staff, can log it, end it or correct it. The one exception is that once it has been open for two hours, staff or anyone with a clearance can say that they found the dog in its kennel. That gives them no other right.
9. No outing is logged in the future, or ends before it begins.
10. Only staff change a clearance, a dog's details or the shelter's time zone.
11. Only staff read or write notes about volunteers. Nobody else can tell that there are any.
12. Not even staff rewrite the past of a clearance, or of a dog's level, rest or arrival. A change counts from the start of the minute in which it's made.
13. A volunteer never makes a walk longer than four hours by typing times. If a correction of theirs leaves it longer, it covers no minute that the walk didn't. Staff can enter any length, and a dog can be logged back after any time.

## Other rules that people will notice

- A clearance covers its own level and those below it. Amber and Red dogs are the difficult ones.
- A person takes out one dog at a time. Walks that are added or corrected later aren't held to that.
- Times are kept to the minute, and shown in the shelter's time zone, which is UTC until staff choose one. One outing may begin in the minute that another ends.
- The form for a missed walk lists a dog for four weeks after it has left. For staff, it lists everyone who has ever been cleared.
- On the night that the clocks go back, typed times are read as the shortest walk that they could mean, and a time that's left alone stays put. If that leaves two, it's the one nearer the outing's old start, or for a missed walk, the later one that's over.
- Any outing restarts the dog's clock, however short it is. One that never happened should be struck out.
- A walk that's added or corrected has to fall within the dog's stay. It's judged by the clearance, level and rest at the time that it began, and in every minute that's added to it. A walk that was under way when one of those changed can still be logged back, and made shorter.
- A correction needs a reason, and can change the times, how it went and the note. For the wrong dog or walker, strike the outing out and add the right one. A strike is final.
- An outing can be corrected 20 times. After that it can only be struck out, and added again.
- A dog has to be logged back or found before its outing can be corrected, or before it's marked as adopted or moved.
- An outing that's been open for two hours is flagged on the front page and the walking screen. The dog counts as out until someone logs it back or finds it.
- A found dog's outing ends 30 minutes after it began, with no mood. A correction of it has to say how it went, and its end is then no longer assumed, even if the time stays the same.
- Wherever an assumed end is written, it says so. That includes the start of the next stretch in the graphic. Waiting clocks run from it, and aren't marked.
- Someone who loses their clearance can still log back or strike out the outing that they're on. Only staff can correct it afterward.
- A dog's first clock starts when staff add it.
- The graphic's week is the seven days that end today. Nights count. A stretch that began earlier keeps its whole length, and an earlier week is measured as it stood at its last midnight.
- The three dogs with the longest stretches in the week each have their worst one annotated.
- With a keyboard, Tab stops at each band's latest stretch, and the left and right arrows go to the others.
- Of dogs who have waited equally long, the one that was added first is offered. The lists below the offer are in the same order, and end with the dogs who are out.
- The shifts are before noon, noon to 4, and after 4. The report has the last four of each that have finished.
- A shift leaves a dog without a qualified walker if the dog was difficult, was there throughout, wasn't resting at its start or end, and stayed in while none of the shift's walkers was cleared for it. A dog counts with its level at the shift's end, and a walker with the highest clearance that they took a dog out with.
- An invitation can't be withdrawn once that person has outings in the log. Withdrawing one deletes their clearance and any notes about them.

The owner has decided these:

- Cleared volunteers see the graphic. The report on shifts is for staff, since it shows people's clearances.
- A resting dog is in the headline if it has waited longest, and the graphic says that it's resting.
- Time when a walker wasn't cleared can't be typed in, even by staff, and even if the walk really happened. If the clearance, level or rest changed partway through a walk, it can only be added or lengthened up to that change. That goes for moving an assumed end too.
- A dog who is adopted and then returned is added as a new dog. Taking back "adopted or moved" is for a mistake: after a warning, it counts all the time since as time in the kennel, and can't be undone.
- There's no limit on how many walks someone adds.
- Any member of staff can set their own clearance, and read or delete any note, including one about themselves.
- For now, there are three shifts every day, and no rota. A shift's walkers are the people who took a dog out during it, so one when the shelter was shut shows as a shift when nobody walked.
