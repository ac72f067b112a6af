# Notes

## Open questions

The brief leaves these open. Each says what the app does until the owner decides otherwise.

- **Who was on a shift?** There's no rota. A shift's walkers are the people who took a dog out during it, so a qualified person who came and walked no dog isn't counted.
- **May volunteers see the graphic?** Yes, once they're cleared. The report on shifts is for staff, since it shows people's clearances.
- **Should a dog on kennel rest be in the headline?** It is, if it has waited longest, and the graphic says that it's resting.
- **Can a walk be logged if the walker wasn't cleared at the time?** No, even by staff and even if it really happened. The dog's clock keeps running.

## Rules that always hold

Who may see and do what:

- A **visitor** can only sign in or create an account.
- A **newcomer** has an account but no clearance. They see nothing of the shelter until staff clear them.
- A **volunteer** is cleared up to Green, Amber or Red. They see the dogs, the graphic and the log. They log their own outings, and correct them.
- **Staff**, such as the coordinator, also look after the list of dogs, change clearances, keep notes about volunteers, see the report on shifts, and log or correct anyone's outing. To walk a dog they need a clearance too.
- An **admin** is staff who can also give out roles.

The rules:

1. A dog is never out with two people at once, whether the times were logged live, added later or corrected.
2. Nobody takes out a dog that they aren't cleared for, or one that's on kennel rest.
3. A refused attempt changes nothing, so the dog's waiting clock keeps running.
4. A dog's clock runs from the end of its last outing, or from its arrival if it hasn't been out.
5. Each volunteer is offered the dog that has waited longest, of those that they may take.
6. An entry is never erased or rewritten. A correction goes beside it, with who made it, when and why.
7. Every clock, chart and offer follows the corrected times.
8. Only an outing's walker, or staff, can log it, end it or correct it.
9. No outing is logged in the future, or ends before it begins.
10. Only staff change a clearance, a dog's details or the shelter's time zone.
11. Only staff read or write notes about volunteers. Nobody else can tell that there are any.
