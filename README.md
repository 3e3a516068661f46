# Learning a New Model

A piecework sheet for a factory that builds laser engravers. It pays assemblers extra for their first units of an unfamiliar model, and gives some of that help back after a long break. It's written in Stet, and speaks English and Chinese.

- **Assemblers** hand in each day's counts, and see the day priced as they type. They also see where they stand on each model's ladder of rates, and their earnings by month.
- **Supervisors** accept or return sheets, set the ladders, see who could build an order most cheaply, and download the payroll. They invite assemblers, and disable those who leave.
- **Admins** are supervisors who also give out roles. They can demote or disable each other.

[NOTES.md](NOTES.md) has the rules, and the questions that the brief leaves open.

## Starting it
    ADMIN_EMAIL=you@example.com ADMIN_PASSWORD=… stet run --watch

Sign in at http://127.0.0.1:8081, add a model, and invite an assembler on the People screen. `stet run` prints their invitation in place of mailing it. It needs Node 22.15 or later.

    stet prove --thorough             # proves the claims
    stet test --thorough --scripts    # runs the tests, which need Chromium and Python 3
    stet accept                       # records the saved types, after they change

## What's proved
No request can break these rules (src/rules.stet):
- An accepted sheet, with its prices, is never changed or removed.
- Only its own worker writes or withdraws a sheet. Only a supervisor accepts or returns one, never their own, and without changing its counts or its note.
- No sheet is added for a day that hasn't come. Working out today's date in Shenzhen is only tested.
- Only a supervisor changes a model, and no model is deleted. Each change of a ladder adds to a history that's never edited.

Of the pricing (share/ladder.stet and src/history.stet):
- A day's units are each counted once, on the step that they fall on and at its rate, which is between the standard rate and the top one.
- A break of at least the model's length moves a worker to the start of the step before, or of the first step if they're on it. That never lowers their rate. A shorter break doesn't move them.
- In whatever order a worker's days on a model are priced, the prices add up to what those days earn in work-date order. A day that's on time has no corrections.
- An order's quotes are put cheapest first, with none lost. Who is quoted, and from what history, is only tested.

These claims share three small sums with the code: where a step starts, carrying practice from one day to the next, and multiplying units by a rate. Those are tested against two plain counts of each unit. Gathering a worker's days from their sheets (src/book.stet) is only tested too.

Apart from the rules above, only one function can look inside a saved sheet, and it's proved to do so just for that sheet's worker or a supervisor (src/access.stet).

## What's checked or tested
- Every acceptance is checked as it's saved: it has to be the worker's oldest waiting sheet, at the price that src/book.stet gives.
- That no reply gives away another assembler's work is tested, by playing a scene with that work and without it.
- Nothing about the page is proved. Tests read back its figures and measure its drawings, and cover stale screens, races, lost replies and crashes.
- test/year.py runs a year of work through the built server, half of it late. With 100 workers, a month's payroll took about 30 ms.
- The Chinese hasn't been read by a native speaker, or looked at on a screen that has its fonts.

## Finding your way
- share/ has the ladder and a day's price, which both sides use.
- src/ is the server. state.stet and sheet.stet say what's saved, and access.stet who may see it. history.stet prices one model's days, and book.stet a worker's sheets. routes.stet lists the files that the page calls.
- site/src/ is the page. Each file's words are in its `Say` table, and their Chinese is in site/catalogs/zh.json. `stet build` lists any that are missing in site/tmp/.

The page uses Stet's look, data tables, dialogs, menus, toasts, tooltips and icons. Stet has no chart here, so the bars are plain elements. A sheet's counts are ordinary fields and not the data table's grid, since they're mostly typed on phones. A ladder's steps can't be dragged, since their rates fix their order.

## Putting it online
For a hosting service, run `stet release --verify --target x86_64-linux-gnu` and then `stet deploy docker`, which adds a Dockerfile and out/backup. Ship everything in out/, and give it these settings. `stet doc DEPLOY BACKUPS` has the rest.
- HOST=0.0.0.0 serves other machines, and PORT is 8080 by default. HOSTS lists the names that people call it by, separated by commas, such as notes.example.com or a router's nas.lan or nas.fritz.box. The server refuses any other, apart from an address or a local name such as localhost.
- STET_BEHIND_PROXY=https says that a proxy in front of it handles TLS. With no proxy, as on a local network, set it to `none`. Passwords and cookies then travel unencrypted.
- DATA is the folder that it saves in, which has to be on a disk that lasts. After the first start, set DATA_THERE=1, so that it won't start empty if that disk is missing. Back it up with `out/backup --from FOLDER --to NEW_FOLDER`, and never with cp.
- ADMIN_EMAIL and ADMIN_PASSWORD add an admin. Use an address that's yours, since its mail can reset the password. If no admin can sign in, a new address adds another.
- SMTP is the mail relay's HOST:PORT, and SMTP_LOGIN is user:password@HOST if it needs a login. MAIL_FROM is the sender's address, and SITE_URL is where a mail's links lead.
