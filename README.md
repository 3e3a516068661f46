# Learning a New Model

A piecework sheet for a factory that builds laser engravers. It pays assemblers extra for their first units of an unfamiliar model, and gives some of that help back after a long break. It's written in Stet, and speaks English and Chinese.

- **Assemblers** hand in each day's counts, and see the day priced as they type. They also see where they stand on each model's ladder of rates, and their earnings by month. They can amend a day that was accepted wrongly, from its sheet.
- **Supervisors** accept or return sheets and amendments, accept the rest of a day in one go, amend a day from a worker's payslip, set the ladders, see who could build an order most cheaply, download the payroll and close each month. They disable assemblers who leave.
- **Admins** are supervisors who also invite people, change names and give out roles. They can demote or disable each other.

**Admins are trusted.** One can invite a made-up assembler and accept that account's sheets, or swap two people's names, and nothing checks or records it. So give the role to few people, and pay by the email addresses in the payroll's file, which nobody can change.

[NOTES.md](NOTES.md) has the rules, and the questions that the brief leaves open.

## Starting it
    ADMIN_EMAIL=you@example.com ADMIN_PASSWORD=… stet run --watch

Sign in at http://127.0.0.1:8081, add a model, and invite an assembler on the People screen. `stet run` prints their invitation in place of mailing it. It needs Node 22.15 or later.

    stet prove --thorough             # proves the claims
    stet test --thorough --scripts    # runs the tests, which need Chromium and Python 3
    stet accept                       # records the saved types, after they change

## What's proved
The proofs take Stet's store and sign-in on trust. They say nothing of a call that panics, and those about a reply don't say that a fair request succeeds, which is tested.

**No request can break these rules** (src/rules.stet and src/amendment_rules.stet):
- An accepted sheet, with its prices, is never changed or removed. Nor is an amendment that has been accepted or returned.
- Only an accepted day is amended, and only by its worker or a supervisor, in their own name. Only its author changes or withdraws a waiting amendment. Whoever accepts or returns it is a supervisor, is neither its author nor its worker, and leaves it as it was written.
- Only its own worker writes or withdraws a sheet. Only a supervisor accepts or returns one, never their own account's, and without changing its counts or its note.
- An acceptance or a return has the name of whoever made it, and its time. Nobody can make up a return, alter one or rub one out by withdrawing the sheet. Only a sheet's next return replaces its last.
- Only a worker's oldest waiting sheet or amendment is accepted. It gets one price for each line, in order and for that line's units. That's the price below, among the worker's accepted days, as amended, at the ladders that they were accepted at. A model that has ever been accepted on its day keeps that ladder. Any other has that of the next of those days, or the model's at that time if there's no later one.
- No sheet is added for a day that hasn't come. Working out today's date in Shenzhen, and that each screen goes by it, are only tested.
- Only an admin sets a name, and only a supervisor removes one. The one function that invites people succeeds only for an admin.
- Only a supervisor closes a month, and only one that has ended. The closing has their name and its time, and is never changed or undone.
- A sheet or an amendment is accepted into its own month if that's open, and otherwise into the first open one. So a closed month's accepted days, units and pay, and each worker's amounts brought forward and to pay, never change.
- Only a supervisor changes a model, and no model is deleted. Each change of a ladder adds one record, with that ladder, who set it and when. No record is added otherwise, edited or removed.

**A day's price** (share/ladder.stet and src/history.stet):
- A day's units go on from the days before it in work-date order. Each is counted once, on the step that it falls on and at its rate, which is between the standard rate and the top one.
- A break of at least the model's length moves a worker to the start of the step before, or of the first step if they're on it. That never lowers their rate. A shorter break doesn't move them.
- A late day has one correction for each later day whose pay it changes, with that day's date and just that amount. A day that's on time has none. Nothing keeps a late day's total above zero.
- An amendment pays what the new count earns, less what the old one now earns, with corrections in the same way. A count of 0 takes the day out of that model's history.
- In whatever order a worker's days on a model are priced and amended, the prices add up to what those days earn in work-date order. That's proved of adding or recounting each day. That it holds over a whole run of the server is tested.

**The figures that are reported** (src/ledger.stet says what's right):
- A waiting sheet or amendment is priced among all the accepted ones and the waiting ones before it. A returned one counts for nothing, and an accepted one shows the prices that were saved.
- Whatever the rates are changed to, the corrections on a waiting sheet or amendment stay the same. So does its pay for a model, if accepted work on that model stands on that day or a later one. The count of sheets that new rates will reach is only tested.
- A sheet or an amendment is accepted with the counts, note or reason, and prices that the supervisor's page sent as seen. It's returned with the counts and words that were seen.
- Accepting a day changes no sheets but those that the page sent for that date, and accepts them as they were sent. Each gets the price and the month that the rules above give it alone, from the data as it stood before the request. The counts and the total in the server's reply are exactly what the request added to the accepted work. That it leaves out nothing that it could have accepted is only tested.
- Each accepted sheet or amendment is paid in exactly one month. That month's earnings and that worker's payslip both count it once, in days, units and pay. A closed month has nothing waiting, and no returned sheet. Which open month shows those is only tested.
- Earnings and payslips both bring a negative sum forward, and never have less than zero to pay. Up to any month, a worker's amounts to pay, plus what's still brought forward, equal the pay of the sheets and amendments that those months pay.
- The payroll has one payslip for everyone who has a name and either an accepted sheet or amendment in that month or an amount brought forward. Its accepted pay and its total to pay are the sums of theirs. The extra for learning, what's waiting, the total brought forward, the email addresses and the payroll's choice of month are only tested.
- An order's quotes are cheapest first. Each is priced as a sheet is, among that worker's accepted and waiting days. So it's what a new sheet for the start date would be paid, if they have none for that day or later and nothing else changes. Choosing who is quoted, passing on the model, units and date that were asked for, and the days needed are only tested.

**Privacy** (src/privacy.stet and src/access.stet):
- Nothing in anyone else's sheets or amendments makes any difference to an assembler's day, estimate, ladders or earnings, or to the reply when they hand in or withdraw a sheet or an amendment. That includes refusals, apart from one by a check below. Which months are closed is no secret. It doesn't cover how long a reply takes, or the signal that refreshes a page after a save.
- Apart from the rules and the indexes, only one function can look inside a saved sheet, and it does so just for that sheet's worker or a supervisor. Any code can see whose sheets there are, for which days, and which are returned or have something waiting, so a new query needs its own proof.

## What's checked or tested
- These are checked at each save, and not proved: a sheet's or an amendment's models exist, an amendment's old counts are those that stand and its new ones differ, everyone who has a sheet has a name, months that pay anything are closed in order, and no person or model is given a name that another has. That doesn't catch letters of different scripts that look alike.
- The rules are about this release's changes. Of rows that were saved earlier, a new release checks just that each worker has a name and each accepted line a price.
- src/factory.tests takes the server and a plain count of each unit through drawn hand-ins, amendments, returns, withdrawals, acceptances of sheets and of whole days, changes of rates, orders, closings and crashes. After each round it compares the prices, earnings, payroll, queue, quotes, history of rates and places on the ladders.
- A place on a ladder, the supervisor's queue, and that what's typed is what's saved or estimated are only tested. So are an amendment's limit of 365 days and its refusal of a retired model. So is that the supervisors' screens refuse an assembler, that a month is closed only on the figures that were seen, and whose closing the payroll shows.
- Nothing about the page is proved. Tests read back its figures and measure its drawings, and cover stale screens, midnight, races, lost replies and crashes.
- test/year.py runs a year of work through the built server, half of it late, with returns, amendments, new rates and closed months. With 100 workers, a month's payroll took about 25 ms, and closing one about 60 ms. It ends by accepting a day of 200 sheets with 20 models each, which took about 0.2 s.
- The Chinese hasn't been read by a native speaker, or looked at on a screen that has its fonts.

## Finding your way
- share/ has the ladder and a day's price, which both sides use.
- src/ is the server. state.stet and sheet.stet say what's saved, and access.stet who may see it. history.stet prices one model's days, and book.stet a worker's sheets. amendments.stet writes an amendment, and review.stet decides on sheets, amendments and whole days. balance.stet brings a negative month forward, and payroll.stet closes a month. ledger.stet, saved_work.stet, privacy.stet and proofs/ are only for the proofs. routes.stet lists the files that the page calls.
- site/src/ is the page. Each file's words are in its `Say` table, and their Chinese is in site/catalogs/zh.json. `stet build` lists any that are missing in site/tmp/.

The page uses Stet's look, data tables, dialogs, menus, toasts, tooltips and icons. Stet has no chart here, so the bars are plain elements. A sheet's counts are ordinary fields and not the data table's grid, since they're mostly typed on phones. A ladder's steps can't be dragged, since their rates fix their order.

## Putting it online
For a hosting service, run `stet release --verify --target x86_64-linux-gnu` and then `stet deploy docker`, which adds a Dockerfile and out/backup. Ship everything in out/, and give it these settings. `stet doc DEPLOY BACKUPS` has the rest.
- HOST=0.0.0.0 serves other machines, and PORT is 8080 by default. HOSTS lists the names that people call it by, separated by commas, such as notes.example.com or a router's nas.lan or nas.fritz.box. The server refuses any other, apart from an address or a local name such as localhost.
- STET_BEHIND_PROXY=https says that a proxy in front of it handles TLS. With no proxy, as on a local network, set it to `none`. Passwords and cookies then travel unencrypted. Have a proxy allow requests of up to 32 MB to /_calls/review/, since accepting a day sends back all of its figures.
- DATA is the folder that it saves in, which has to be on a disk that lasts. After the first start, set DATA_THERE=1, so that it won't start empty if that disk is missing. Back it up with `out/backup --from FOLDER --to NEW_FOLDER`, and never with cp.
- ADMIN_EMAIL and ADMIN_PASSWORD add an admin. Use an address that's yours, since its mail can reset the password. If no admin can sign in, a new address adds another.
- SMTP is the mail relay's HOST:PORT, and SMTP_LOGIN is user:password@HOST if it needs a login. MAIL_FROM is the sender's address, and SITE_URL is where a mail's links lead.

Data from before months could be closed opens with every month open. Close those that have been paid, oldest first. Accounts and invitations that a supervisor made then still work, so have an admin look through the People screen. Data from before amendments opens with the same figures. An earlier release may not start on data that this one has written to, so back it up first.
