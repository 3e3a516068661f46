# Learning a New Model

This web app works out piecework pay for a factory in Shenzhen that builds laser engravers. An unfamiliar model is slow to build, so the app pays assemblers extra for their first units of it, and gives some of that help back after a long time away. It's written in Stet, and speaks English and Chinese.

A few words have a meaning of their own here.
- A **sheet** is one assembler's count of each model that they built on one day. It waits until a supervisor accepts it, or returns it to be put right.
- A **ladder** is a model's list of rates, which starts high and goes down as a worker builds more of that model. Each worker climbs each ladder by themselves.
- A **step** is a run of units that pay the same rate, such as the first 10 at ¥30 each. Every unit after the last step pays the ladder's standard rate.
- A **break** is a long time without building a model, such as 30 days. It moves the worker back one step, so their next units pay more again.
- An **amendment** gives the right counts for a day that was accepted with wrong ones. The sheet stays as it was, and the amendment pays the difference once a supervisor accepts it.
- A **correction** is the difference that a late sheet or an amendment makes to later days that have already been accepted. It's paid along with whatever caused it.

There are three roles.
- **Assemblers** hand in their sheets, and see each day priced as they type. They can amend their own days, and see their places on the ladders and their earnings by month.
- **Supervisors** set the ladders, and accept or return sheets and amendments, singly or a day at a time. They can amend anyone's day, see who could build an order most cheaply, download the payroll and close each month. They also disable assemblers who leave.
- **Admins** are supervisors who also invite people, change names and give out roles. They can demote or disable each other.

[SPEC.md](SPEC.md) is the owner's brief, and [NOTES.md](NOTES.md) has the detailed rules.

## Paying a first day
You need Stet, and Node 22.15 or later. Start the server from this folder, and leave it running. It saves its data in data/.

    ADMIN_EMAIL=you@example.com ADMIN_PASSWORD=first-ladder-2027 stet run

1. Once it prints `ready 8080`, open http://127.0.0.1:8080 and sign in with that address and password.
2. Click **Models** and then **New model**, and name it K1. Give step 1 10 units at a rate of 30. Click **Add a step**, and give step 2 20 units at 25. Make the standard rate 20, leave the break at 30 days, and click **Add this model**.
3. Click **People** and then **Invite someone**. Enter Ann and ann@example.com, leave her role as Assembler, and click **Invite**. No mail is set up, so the server prints her invitation, whose link begins `http://127.0.0.1:8080/reset#`.
4. Open that link in a private window, so that you stay signed in as the admin. Set a password for Ann, and sign in with it.
5. On today's sheet, type 14 beside K1. The day crosses a step, so it shows 10 × ¥30.00 and 4 × ¥25.00, for an estimated **¥400.00**. Click **Hand in**.
6. In the admin's window, click **Review**. Click **Accept** on Ann's card, and again to confirm.
7. Click **Payroll**, which shows 1 day, 14 units and **¥400.00** to pay. Of that, ¥120.00 is extra for learning, since the standard rate would have paid ¥280.00. Ann sees the same pay under **Earnings**.

## What's proved
`stet prove` shows that the following are true for every input. The proofs are about the server, and take Stet's store and sign-in on trust. They say nothing of a call that panics, or of anything in the next section.

**No request can break these rules** (src/rules.stet and src/rules/).
- An accepted sheet, with its prices, is never changed or removed. Nor is an amendment that has been accepted or returned.
- Only its own worker writes or withdraws a sheet, and none is added for a day that hasn't come.
- Only a supervisor accepts or returns a sheet, and never their own. They can't change its counts or its note.
- Only an accepted day is amended, and only by its worker or a supervisor, in their own name. Only its author changes or withdraws a waiting amendment.
- Whoever accepts or returns an amendment is a supervisor, is neither its author nor its worker, and leaves it as it was written.
- Each acceptance, return, closing and change of rates is saved with its time and the account that made it.
- Nobody can make up a return, alter one or rub one out by withdrawing the sheet. Only that day's next return replaces it.
- Only a worker's oldest waiting sheet or amendment is accepted. Each of its models is priced as below, among that worker's accepted days, as amended.
- A model that has ever been accepted on a day keeps that ladder for that day. Otherwise it takes the ladder of the worker's next accepted day on the model, or the current one if there's no such day.
- Only a supervisor closes a month, and only one that has ended. A closing is never changed or undone.
- A sheet or an amendment is accepted into its own month if that's open, and otherwise into the first open one. So a closed month's accepted days, units and pay, and each worker's amounts brought forward and to pay, never change.
- Only a supervisor changes a model, and no model is deleted. Its history of rates has one record for each change of its ladder, and none is edited or removed.
- Only an admin sets a name, and only a supervisor removes one. The one function that invites people succeeds only for an admin.

**A day is priced in this way** (share/ladder.stet and src/history.stet).
- A day's units go on from the days before it in work-date order. Each is paid once, at the rate of the step that it falls on.
- A break of at least the model's length moves a worker to the start of the step before the one that their next unit is on, or of the first step if they're on it. That never lowers their rate. A shorter time away doesn't move them.
- A day that comes before accepted work has one correction for each later day whose pay it changes, for just that amount. Any other day has none.
- An amendment pays what the new count earns, less what the old one now earns, with corrections in the same way. A count of 0 means that the model wasn't built that day.
- Each new day or amendment pays exactly what it adds to the worker's earnings in work-date order.

**These figures are right,** by the definitions in src/ledger.stet.
- An estimate for a waiting sheet or amendment is worked out among all the accepted ones and the waiting ones before it. A returned one counts for nothing, and an accepted one keeps the prices that were saved.
- New rates never change the corrections on a waiting sheet or amendment. Nor do they change its pay for a model, if the worker has accepted work on that model for that day or a later one.
- A sheet or an amendment is accepted only with the counts, words and prices that the supervisor's page sent back. It's returned only with those counts and words.
- Accepting a day changes only what the page sent for that date. Each sheet or amendment gets the price and the month that it would have had alone. The counts and the total in the reply are exactly what was accepted.
- Each accepted sheet or amendment is paid in exactly one month. That month's earnings and payslip both count it once, in days, units and pay.
- A closed month has nothing waiting, and no returned sheet.
- Earnings and payslips bring a negative sum forward, and never have less than zero to pay. Up to any month, a worker's amounts to pay, plus what's still brought forward, equal their accepted pay.
- Each named person with accepted work in a month, or an amount brought forward, has one payslip in its payroll. The payroll's accepted pay and total to pay are the sums of its payslips'.
- An order's quotes are cheapest first. Each is what a new sheet with the same units and date would pay, if that worker has none for that day or later, their waiting work is accepted, and nothing else changes.

**Each assembler's work is private** (src/privacy.stet and src/access.stet).
- Other people's sheets and amendments make no difference to what the server works out for an assembler's day, estimates, ladders or earnings, or in reply when they hand in or withdraw anything.
- A saved sheet is opened only for its worker or a supervisor, apart from by the rules and the indexes.

## What's only checked or tested
**These are checked at each save,** and a change that breaks one saves nothing.
- Everyone who has a sheet has a name. The payroll relies on that to miss nobody.
- An amendment's old counts are those that stand, and its new ones differ. A month's days and units rely on that.
- The models on a sheet or an amendment exist.
- Months that pay anything are closed in order.
- No person or model is given a name that another has.

**These are only tested,** even where something that's proved depends on them.
- The whole page is only tested, including its questions and the payroll's file. So is the rule that what's typed is what's saved or estimated, and that a change of language keeps what's open.
- Only tests show that a fair request succeeds, and that accepting a day leaves out nothing that it could have accepted.
- They check who holds each role, that only an admin gives one out, who may disable whom, and that the supervisors' screens refuse an assembler.
- They check today's date in Shenzhen, the limit of 365 days and the refusal of a retired model.
- They check that the totals still agree with work-date order after a whole run of the server.
- They check that the estimates reach the queue and earnings, and which open month shows a waiting or returned sheet.
- They check the extra for learning, a place on a ladder, the supervisor's queue, every count or total of what's waiting, and the name that's shown beside a decision.
- They check the payroll's other totals, its email addresses and its choice of month.
- They check that a month is closed only on the figures that were seen, and that closing it moves just the waiting work that its question counted.
- They check who is quoted for an order, the days that each needs, and that the quote is for the model, units and date that were asked for.

**The tests work in these ways.**
- Scenes open the page for each person, read back its figures and measure its drawings. They cover stale screens, midnight, races, lost replies and crashes. src/main.tests follows the example above.
- src/factory.tests takes the server and a plain count of each unit through the same random hand-ins, amendments, decisions, changes of rates, orders, closings and crashes. After each round it compares the prices, earnings, payroll, queue, quotes, history of rates and places on the ladders.
- src/typing.tests types numbers that can and can't be read, and work dates whose replies come late or out of order.
- src/widths.tests measures the amounts and reasons on each screen in Chromium, at 15 widths from 360 to 1,280 pixels, with sums of up to about ¥60 million.
- src/opening.tests has each role and a visitor open every screen, and checks that the server draws it without a panic. A plain `stet test` leaves it out, so run test/opening.sh.
- test/year.py runs a year of work through the built server, half of it late, with returns, amendments, new rates and closed months. With 100 workers, a month's payroll took about 25 ms, and closing one about 60 ms. It ends by accepting a day of 200 sheets with 20 models each, which took about 0.2 s and sent about 4 MB.

## Limits
**People**
- Admins are trusted. One can invite a made-up assembler and accept that account's sheets, or swap two people's names, and nothing checks or records it. So give the role to few people, and pay by the email addresses in the payroll's file, which nobody can change.
- An invitation still works after the admin who sent it is disabled or demoted. When that happens, have someone look through the People screen.
- Inviting an address that's already invited replaces that invitation's name and role, without asking.
- Names that only look alike are allowed, such as Ann with a Cyrillic А, and so is a name that's just an invisible Hangul filler. The Review screen shows only names.

**Pay**
- A mistyped rate can't be put right on work that has been accepted, even by amending the day. Check a ladder before you accept anything on it.
- A late sheet's corrections can take its total below zero, as when it fills what had been a break. That worker would do better to keep quiet.
- Work that was accepted under the wrong date is moved by an amendment to 0, and then a sheet or an amendment for the right day. That's priced as a late sheet, so it can pay less if the rates have been cut since.
- The question for accepting a day doesn't mark a sheet that has a note or was returned before. Only the worker's card shows those.
- Withdrawing a sheet gives no warning that its model has been retired, although it then can't be handed in again until the model is brought back.

**Sizes**
- A ladder has one to six steps, with rates from ¥0.01 to ¥10,000, and a break of 2 to 730 days.
- A day can have up to 9,999 units of each model, and so can an order. A note or a reason can have up to 300 characters.
- A new sheet or amendment can be for a day up to 365 days ago.
- A request to accept a day can be up to 32 MB.

**The page**
- "That month's payslip" opens the work date's month, even if a later one pays the day.
- "You don't have permission to do that." stays in English on the Chinese page. So does "Ladder steps:", when two edits of a ladder clash.
- The Chinese hasn't been read by a native speaker, or looked at on a screen that has its fonts.
- Nobody has tried a real phone, a real mail relay or out/backup. Typing before the page's script has come was only tried by hand.

**The server**
- It starts on a journal that's been cut short, as by a copy that didn't finish, and only warns in its log that work is missing. That's how Stet's store recovers from a crash, so read the log after moving the data.
- The rules are about this release's changes. Of rows that were saved earlier, a new release checks just that each worker has a name and each accepted line a price.
- The proof of privacy leaves out how long a reply takes, the signal that refreshes a page after a save, and a refusal by one of the checks at each save. The server's code can also see who has a sheet for which day, and whether it's waiting or returned, so a new query needs its own proof.

## Working on it
    stet run --watch                  # serves the page at http://127.0.0.1:8081, and follows edits
    stet prove --thorough             # proves the claims
    stet test --thorough --scripts    # runs the tests, which need Chromium and Python 3
    stet accept                       # records the saved types, after they change

In the code, *work* means something that may be either a sheet or an amendment.
- share/ has what both the server and the page use: the ladder, a day's price, priced work, and the tally that counts sheets and amendments apart.
- src/ is the server, and routes.stet lists the files that the page calls.
  - state.stet and sheet.stet say what's saved, rules/ how it may change, and access.stet who may see it.
  - history.stet prices one model's days, and book.stet all of a worker's. present.stet sets those out for the page, months.stet divides them into months, and balance.stet brings a negative month forward.
  - sheets.stet and amendments.stet serve the two forms, and counts.stet has what they share. review.stet accepts and returns work, and payroll.stet closes a month.
  - ledger.stet, saved_work.stet, privacy.stet and proofs/ are only for the proofs.
  - helpers/ has the tests' dates, the small factory that most begin with, and what people do in them.
- site/src/ is the page, with a file for each screen or part. Each file's words are in its `Say` table, and their Chinese is in site/catalogs/zh.json. `stet build` lists any that are missing in site/tmp/.

The page uses Stet's look, data tables, dialogs, menus, toasts, tooltips and icons. Stet has no chart here, so the bars are plain elements. A sheet's counts are ordinary fields and not the data table's grid, since they're mostly typed on phones. A ladder's steps can't be dragged, since their rates fix their order.

## Putting it online
For a hosting service, run `stet release --verify --target x86_64-linux-gnu` and then `stet deploy docker`, which adds a Dockerfile and out/backup. Ship everything in out/, and give it these settings. `stet doc DEPLOY BACKUPS` has the rest.
- HOST=0.0.0.0 serves other machines, and PORT is 8080 by default. HOSTS lists the names that people call it by, separated by commas, such as notes.example.com or a router's nas.lan or nas.fritz.box. The server refuses any other, apart from an address or a local name such as localhost.
- STET_BEHIND_PROXY=https says that a proxy in front of it handles TLS. With no proxy, as on a local network, set it to `none`. Passwords and cookies then travel unencrypted. Have a proxy allow requests of up to 32 MB to /_calls/review/, since accepting a day sends back all of its figures.
- DATA is the folder that it saves in, which has to be on a disk that lasts. After the first start, set DATA_THERE=1, so that it won't start empty if that disk is missing. Back it up with `out/backup --from FOLDER --to NEW_FOLDER`, and never with cp.
- ADMIN_EMAIL and ADMIN_PASSWORD add an admin. Use an address that's yours, since its mail can reset the password. If no admin can sign in, a new address adds another.
- SMTP is the mail relay's HOST:PORT, and SMTP_LOGIN is user:password@HOST if it needs a login. MAIL_FROM is the sender's address, and SITE_URL is where a mail's links lead.

Data from before months could be closed opens with every month open. Close those that have been paid, oldest first. Accounts and invitations that a supervisor made then still work, so have an admin look through the People screen. Data from before amendments opens with the same figures. An earlier release may not start on data that this one has written to, so back it up first.
