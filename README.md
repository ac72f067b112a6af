# The Daily Walk

At a busy dog shelter, the charming dogs get walked three times while the shy one at the end gets missed. This web app shows who is being missed. Volunteers log each dog out and back on their phones, and each is offered the longest-waiting dog that they're cleared for. The front page draws every dog's unbroken time in the kennel as a live newspaper graphic.

Each dog has a level of Green, Amber or Red, and the last two are the difficult ones. Staff give each walker a clearance, which covers that level and those below it. People sign up for shifts on a two-week rota, which warns when nobody coming could walk a difficult dog, and a report shows staff which shifts that keeps happening on. NOTES.md has the rules.

## Walk your first dog

Start the app from this folder. It saves everything in data/.

    ADMIN_EMAIL=you@example.com ADMIN_PASSWORD=a-long-password stet run

1. When it prints `ready 8080`, open http://127.0.0.1:8080, and sign in with that address and password.
2. Choose **Dogs**, and then **Add a dog**. Name him Rex, give him kennel A1, and choose **Add**. Add Pip in the same way, in A2. Their waiting clocks have now started.
3. Choose **Team**, then **Admin**, which is you, and then **Green**. You're now cleared to walk them.
4. Wait two minutes, and choose **Walk**. You're offered Rex, so choose **Take Rex out**.
5. Wait another two minutes. Choose **Great**, and then **Log Rex back**.
6. Choose **Week**. The headline begins "Pip has waited longest". Rex's clock has started again, and his outing is the blue dot by the "Now" line. The bands are only minutes long so far, and will grow across the week.

The outing is also under **Log**, where you can correct it, or strike it out if it never happened.

The log is never erased, so try things out on a copy that you can throw away. To start afresh, stop the app and delete data/. While there are no dogs, the front page offers to load a sample shelter, with five weeks of walks and a rota, which shows the graphic at its best.

For a real shelter, first choose its time zone and then its shifts under Setup, which is the cog at the top, and then add its dogs. Volunteers create their own accounts, with a code that's mailed to them, and wait for staff to clear them under Team. That's also where an admin invites the coordinator as staff. Admins can demote or disable each other. `stet run` prints the mail that it would send.

## Limits

- Times are kept to the minute. If a walker's clearance changes in the minute when their walk begins, the report counts the higher of what they had before that minute and at its end. It misses one that was both given and taken away within the minute.
- The app trusts the server's clock. If that's set back, a change counts from the earlier time, a shift that had begun can take sign-ups again, and an outing can seem to be in the future.
- A dog that's logged back days late seems to have been out all that time, which hides its wait. The walker is led to correct the time, but can skip that.
- A walker isn't told if their dog is put on kennel rest while it's logged out.
- "None" on someone's clearance, and "Disable" on their account, cancel their places on the rota without asking first.
- Closing today takes its finished shifts out of the report for good, unless someone had signed up for them. And the usual Morning begins at midnight, so its regulars are listed as absent on a snow day unless it's closed the day before.
- Staff can't end a weekly place from a closed shift, and have to use an open week's.
- A wrong time zone can stop sign-ups for the next shifts for hours, even if it's put right at once. So can choosing the first zone after adding a dog.
- If no dog is difficult, the rota says that all the shifts are covered, even with nobody coming.
- A member's name can't be changed, and the log and the rota can't tell apart two people who share one. Every admin that ADMIN_EMAIL adds is called "Admin".
- Staff aren't told if an invitation's mail is refused. Inviting someone again gives them the form's role, which starts as "member".

## What's proved

`stet prove` checks the proofs. They're about the server, take the store's word for saving and finding rows, and say nothing about a call that panics.

These hold for every change that the server can save. src/state.stet lists the rules behind them, which are also checked as each change is saved.

- A dog is never out with two people at once, by the corrected times.
- A dog only goes out with someone who is cleared for it, and never while it's on kennel rest. The same goes for any time that's added to the log later.
- No outing is in the future. A volunteer never adds a walk of over four hours, or adds time to one that they leave that long.
- An entry is never erased or rewritten. Logging it, ending it, correcting it and striking it out each record who really did that, and when. It's corrected at most 20 times, and a strike is final.
- Only its walker or staff log or change an outing. The exception is finding its dog in the kennel, which only staff or someone with a clearance do, and only after two hours. That just ends the outing, 30 minutes after it began.
- Only staff change a clearance, a dog, a note, the timetable, the time zone, a closed date or someone else's sign-ups.
- Nobody rewrites the past of a clearance, or of a dog's level, rest or arrival. A dog is never removed, and its leaving can be taken back but not backdated. Nobody's name is deleted while they have outings or sign-ups.
- The timetable only changes from tomorrow, and nobody is added to or taken off a shift that has begun. A new time zone doesn't undo a shift's beginning, unless it's a new shelter's first.
- Only someone with a clearance is signed up, and losing all clearance takes them off every shift that hasn't begun. No change leaves anyone on a closed shift.
- No change puts the rota at odds with the timetable or the closed dates. This one is proved, but isn't checked as changes are saved.

The sample is excused from some of these, since its dogs and walkers have a made-up past. That names no real person, and can only be loaded while there are no dogs.

Each of the next proofs is about one step of the server's work. Passing it the right data, and getting its answer to the screen, is only tested.

- Taking a dog out, finding it, adding a walk and correcting one are accepted just when the rules allow, and a dog that's out can be logged back. Each saves the right times, and a refusal changes nothing. Checking who is asking, and reading a typed time, are only tested.
- No dog in the shelter is overlooked. A waiting dog's clock starts at its latest corrected return, or else at its arrival. Its stretches cover just the time that it spent in the kennel. Fitting those into a week, and choosing the worst, are only tested.
- Someone is offered a dog whenever there's one that they may take, and it's the one that has waited longest. The lists below the offer go by waiting time. That they have the right dogs is only tested.
- An outing's history has its original entry and every correction, with who, when and why. Which day's log lists it is only tested.
- The report blames an open shift for just the dogs that NOTES.md says it should, and lists just those who signed up and didn't walk. It never blames a closed shift. Each shift's dates, hours and rota, the ranking and the totals are only tested.
- The rota lists just the difficult dogs that nobody coming is cleared for, and says "Needs you" just to those who are. Only staff are sent those lists. Its dates, shifts and counts are only tested.
- Adding or dropping dates in someone's list of places changes no others. Which dates a sign-up asks for, and when it's accepted, are only tested.
- Closing a date closes each of its shifts that hasn't begun, and cancels no other shift's places. Closing and reopening make no difference to taking a dog out, or to the clocks and offers that are sent. When they're accepted, and what becomes of the other shifts, are only tested.
- The staff's notes make no difference to what a volunteer is told about the shelter, even in a refusal. That leaves out signing in, a change that's refused for breaking a rule above, and how long a reply takes. The compiler also checks that only one function, which takes a member of staff, can look inside a note.

## What's only tested

`stet test` runs the tests, which need Node 22.15 or later, and Chromium. Besides the jobs that are named above, they cover these:

- Working out the time is only tested, including time zones, the nights that the clocks change, and which shifts have begun. The rules share that code, so their proofs wouldn't notice a mistake in it.
- So is everything on the page, such as the headlines, the searches, the example above, and where the graphic draws each walk on a phone and on a desk.
- Newcomers see nothing, and a volunteer isn't sent other people's clearances or sign-ups. They can still guess at a clearance from the dogs that someone walks.
- Disabling someone, or removing a shift, cancels the right places, and the rota stays in step with the timetable as time passes.
- The app copes with people who act at once, screens that are out of date, lost replies, crashes and restarts.

A few rules are only checked as the app runs: that only staff set someone else's name, that a shift which is added to a closed date has nobody on it, and the limits on shifts and texts. Data that another release saved is only checked for a dog that's out twice.

## Putting it online

Stet's web pages are still experimental. Backups, the Dockerfile and mail that needs TLS or a login haven't been tried with this app.

Run `stet release --target x86_64-linux-gnu`, ship everything in out/, and start out/main with the settings below. If you have Stet's extra tools, which are a separate download, add `--verify`, and then run `stet deploy docker`. That adds a Dockerfile for a hosting service, and out/backup.

- HOST=0.0.0.0 serves other machines, and PORT is 8080 by default. HOSTS lists the names that people call it by, separated by commas, such as walks.example.com or a router's nas.lan. The server refuses any other, apart from an address or a local name such as localhost.
- STET_BEHIND_PROXY=https says that a proxy in front of it handles TLS. With no proxy, as on a local network, set it to `none`. Passwords and cookies then travel unencrypted.
- DATA is the folder that it saves in, which has to be on a disk that lasts. After the first start, set DATA_THERE=1, so that it won't start empty if that disk is missing.
- ADMIN_EMAIL and ADMIN_PASSWORD add an admin. Use an address that's yours, since its mail can reset the password. If no admin can sign in, a new address adds another.
- SMTP is the mail relay's HOST:PORT, and SMTP_LOGIN is user:password@HOST if it needs a login. MAIL_FROM is the sender's address, and SITE_URL is where a mail's links lead.

Back up with `out/backup --from FOLDER --to NEW_FOLDER`. Without that tool, stop the server and copy the whole DATA folder, which is never safe while it runs. Back up before a release that changes a saved type, since an earlier one may not read the data afterward. Such a release's first start also compares each dog's outings with each other. That took a minute for 16 dogs with 2,700 each, and goes by the square of that number.

## The code

src/ is the server, site/ is the page, and share/ has what both use. AGENTS.md says where things are, and how to change them.

The page uses Stet's look, data tables, dialogs, toasts, tooltips, menus, combobox and icons. It leaves out these parts:

- It doesn't use extra/data_table for the bands and the grid of shifts, which are drawings, or for the rota and the timetable, which are short lists with nothing to sort.
- It doesn't use widgets/relative_time, since "3 days ago" is too rough for comparing waits, and goes by the device's clock.
- It doesn't use extra/zoomable, since the bands are laid out afresh to fit a phone.
