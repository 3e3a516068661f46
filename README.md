# Learning a New Model

A piecework sheet for a factory that builds laser engravers. It pays assemblers extra for their first units of an unfamiliar model, and gives some of that help back after a long break. It's written in Stet, and speaks English and Chinese.

- **Assemblers** hand in each day's counts, and see the day priced as they type. They also see where they stand on each model's ladder of rates, and their earnings by month. They can amend a day that was accepted wrongly, from its sheet.
- **Supervisors** accept or return sheets and amendments, accept the rest of a day in one go, amend a day from a worker's payslip, set the ladders, see who could build an order most cheaply, download the payroll and close each month. They disable assemblers who leave.
- **Admins** are supervisors who also invite people, change names and give out roles. They can demote or disable each other.

**Admins are trusted.** One can invite a made-up assembler and accept that account's sheets, or swap two people's names, and nothing checks or records it. So give the role to few people, and pay by the email addresses in the payroll's file, which nobody can change.

There are two more limits:
- **An invitation still works after the admin who sent it is disabled or demoted.** So when that happens, have someone look through the People screen.
- **A mistyped rate can't be put right on work that has been accepted,** even by amending the day. Check a ladder before you accept anything on it.

[NOTES.md](NOTES.md) has the rules that the brief leaves open.

## Starting it
    ADMIN_EMAIL=you@example.com ADMIN_PASSWORD=… stet run --watch

Sign in at http://127.0.0.1:8081, add a model, and invite an assembler on the People screen. `stet run` prints their invitation in place of mailing it. It needs Node 22.15 or later.

    stet prove --thorough             # proves the claims
    stet test --thorough --scripts    # runs the tests, which need Chromium and Python 3
    stet accept                       # records the saved types, after they change

## What's proved
The proofs are about the server, and take Stet's store and sign-in on trust. They say nothing of a call that panics. These are only tested, wherever a rule below depends on them:
- The page, including what its questions show and the payroll's file, which the page writes.
- That a fair request succeeds.
- Who holds each role, and that only an admin gives one out.
- Working out today's date in Shenzhen.

**No request can break these rules** (src/rules.stet and src/amendment_rules.stet):
- An accepted sheet, with its prices, is never changed or removed. Nor is an amendment that has been accepted or returned.
- Only its own worker writes or withdraws a sheet, and none is added for a day that hasn't come.
- Only a supervisor accepts or returns a sheet, and never their own. They can't change its counts or its note.
- Only an accepted day is amended, and only by its worker or a supervisor, in their own name. Only its author changes or withdraws a waiting amendment.
- Whoever accepts or returns an amendment is a supervisor, is neither its author nor its worker, and leaves it as it was written.
- Each acceptance, return, closing and change of rates is saved with its time and the account that made it. Showing the right name for it is only tested.
- Nobody can make up a return, alter one or rub one out by withdrawing the sheet. Only that day's next return replaces it.
- Only a worker's oldest waiting sheet or amendment is accepted. Each of its models is priced as below, among that worker's accepted days, as amended.
- A model that has ever been accepted on a day keeps that ladder for that day. Otherwise it takes the ladder of the worker's next accepted day on the model, or the current one if there's no such day.
- Only a supervisor closes a month, and only one that has ended. A closing is never changed or undone.
- A sheet or an amendment is accepted into its own month if that's open, and otherwise into the first open one. So a closed month's accepted days, units and pay, and each worker's amounts brought forward and to pay, never change.
- Only a supervisor changes a model, and no model is deleted. Its history of rates has one record for each change of its ladder, and none is edited or removed.
- Only an admin sets a name, and only a supervisor removes one. The one function that invites people succeeds only for an admin.

**A day's price** (share/ladder.stet and src/history.stet):
- A day's units go on from the days before it in work-date order. Each is paid once, at the rate of the step that it falls on.
- A break of at least the model's length moves a worker to the start of the step before, or of the first step if they're on it. That never lowers their rate. A shorter break doesn't move them.
- A day that comes before accepted work has one correction for each later day whose pay it changes, for just that amount. Those can take its total below zero. Any other day has none.
- An amendment pays what the new count earns, less what the old one now earns, with corrections in the same way. A count of 0 means that the model wasn't built that day.
- Each new day or amendment pays exactly what it adds to the worker's earnings in work-date order. That the totals still agree after a whole run of the server is only tested.

**The figures that are reported** (src/ledger.stet says what's right):
- A waiting sheet or amendment is priced among all the accepted ones and the waiting ones before it. A returned one counts for nothing, and an accepted one keeps the prices that were saved. Passing those estimates on to the queue and to earnings is only tested.
- New rates never change the corrections on a waiting sheet or amendment. Nor do they change its pay for a model, if the worker has accepted work on that model for that day or a later one.
- A sheet or an amendment is accepted only with the counts, words and prices that the supervisor's page sent back. It's returned only with those counts and words.
- Accepting a day changes only what the page sent for that date. Each sheet or amendment gets the price and the month that it would have had alone. The counts and the total in the reply are exactly what was accepted. That it leaves out nothing that it could have accepted is only tested.
- Each accepted sheet or amendment is paid in exactly one month. That month's earnings and payslip both count it once, in days, units and pay.
- A closed month has nothing waiting, and no returned sheet. Which open month shows those is only tested.
- Earnings and payslips bring a negative sum forward, and never have less than zero to pay. Up to any month, a worker's amounts to pay, plus what's still brought forward, equal their accepted pay.
- The payroll has one payslip for everyone with accepted work in that month or an amount brought forward. Its accepted pay and its total to pay are the sums of theirs. Its other totals, its email addresses and its choice of month are only tested.
- An order's quotes are cheapest first. Each is what a new sheet for the start date would pay, if that worker has none for that day or later, their waiting work is accepted, and nothing else changes. Choosing who is quoted, passing on the model, units and date that were asked for, and the days needed are only tested.

**Privacy** (src/privacy.stet and src/access.stet):
- Other people's sheets and amendments make no difference to an assembler's day, estimates, ladders or earnings. Nor do they affect the reply when the assembler hands in or withdraws anything. The proof leaves out how long a reply takes, the signal that refreshes a page after a save, and a refusal by one of the checks at each save (below).
- A saved sheet is opened only for its worker or a supervisor, apart from by the rules and the indexes. But the server's code can see who has a sheet for which day, and whether it's waiting or returned. So a new query needs its own proof.

## What's checked or tested
- These are checked at each save, and not proved:
  - Everyone who has a sheet has a name. The payroll relies on that to miss nobody.
  - An amendment's old counts are those that stand, and its new ones differ. A month's days and units rely on that.
  - The models on a sheet or an amendment exist.
  - Months that pay anything are closed in order.
  - No person or model is given a name that another has. That doesn't catch letters of different scripts that look alike.
- The rules are about this release's changes. Of rows that were saved earlier, a new release checks just that each worker has a name and each accepted line a price.
- These are only tested:
  - The extra for learning, a place on a ladder, the supervisor's queue, and every count or total of what's waiting.
  - That closing a month moves just the waiting work that its question counted.
  - That what's typed is what's saved or estimated. src/typing.tests draws numbers that can and can't be read, and work dates whose replies come late or out of order.
  - That a change of language keeps what's open.
  - The limit of 365 days and the refusal of a retired model, for both sheets and amendments.
  - That the supervisors' screens refuse an assembler, and who may disable whom.
  - That a month is closed only on the figures that were seen.
- The page's tests read back its figures and measure its drawings. They cover stale screens, midnight, races, lost replies and crashes.
- src/opening.tests has an assembler, a supervisor, an admin and a visitor open every screen over drawn work, and checks that the server draws it without a panic. A plain `stet test` leaves it out, so run it with `--browser`, as test/opening.sh does. Typing before the page's script has come was only tried by hand.
- src/widths.tests measures the amounts and reasons on each screen in Chromium, at 15 widths from 360 to 1,280 pixels, with sums of up to about ¥60 million.
- src/factory.tests takes the server and a plain count of each unit through drawn hand-ins, amendments, returns, withdrawals, acceptances of sheets and of whole days, changes of rates, orders, closings and crashes. After each round it compares the prices, earnings, payroll, queue, quotes, history of rates and places on the ladders.
- test/year.py runs a year of work through the built server, half of it late, with returns, amendments, new rates and closed months. With 100 workers, a month's payroll took about 25 ms, and closing one about 60 ms. It ends by accepting a day of 200 sheets with 20 models each, which took about 0.2 s.
- The Chinese hasn't been read by a native speaker, or looked at on a screen that has its fonts.

## Finding your way
- share/ has the ladder and a day's price, which both sides use.
- src/ is the server. state.stet and sheet.stet say what's saved, and access.stet who may see it. history.stet prices one model's days, and book.stet a worker's sheets. amendments.stet writes an amendment, and review.stet decides on sheets, amendments and whole days. balance.stet brings a negative month forward, and payroll.stet closes a month. ledger.stet, saved_work.stet, privacy.stet and proofs/ are only for the proofs. routes.stet lists the files that the page calls.
- site/src/ is the page. Each file's words are in its `Say` table, and their Chinese is in site/catalogs/zh.json. `stet build` lists any that are missing in site/tmp/.

The page uses Stet's look, data tables, dialogs, menus, toasts, tooltips and icons. Stet has no chart here, so the bars are plain elements. A sheet's counts are ordinary fields and not the data table's grid, since they're mostly typed on phones. A ladder's steps can't be dragged, since their rates fix their order.

## Putting it online
For a hosting service, run `stet release --verify --target x86_64-linux-gnu` and then `stet deploy docker`, which adds a Dockerfile and out/backup. Ship everything in out/, and give it these settings. `stet doc DEPLOY BACKUPS` has the rest.
- HOST=0.0.0.0 serves other machines, and PORT is 8080 by default. HOSTS lists the names that people call it by, separated by commas, such as notes.example.com or a router's nas.lan or nas.fritz.box. The server refuses any other, apart from an address or a local name such as localhost.
- STET_BEHIND_PROXY=https says that a proxy in front of it handles TLS. With no proxy, as on a local network, set it to `none`. Passwords and cookies then travel unencrypted. Have a proxy allow requests of up to 32 MB to /_calls/review/, since accepting a day sends back all of its figures.
- DATA is the folder that it saves in, which has to be on a disk that lasts. After the first start, set DATA_THERE=1, so that it won't start empty if that disk is missing. Back it up with `out/backup --from FOLDER --to NEW_FOLDER`, and never with cp.
- ADMIN_EMAIL and ADMIN_PASSWORD add an admin. Use an address that's yours, since its mail can reset the password. If no admin can sign in, a new address adds another.
- SMTP is the mail relay's HOST:PORT, and SMTP_LOGIN is user:password@HOST if it needs a login. MAIL_FROM is the sender's address, and SITE_URL is where a mail's links lead.

Data from before months could be closed opens with every month open. Close those that have been paid, oldest first. Accounts and invitations that a supervisor made then still work, so have an admin look through the People screen. Data from before amendments opens with the same figures. An earlier release may not start on data that this one has written to, so back it up first.
