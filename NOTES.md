# Notes

## Open questions
There are none. Questions 1 to 9 are settled, and so are those in REVIEWS.md.

## Rules that always hold
Who may do what:
- Nobody gets in without an invitation. Only an admin invites anyone, sends an invitation again or changes a name.
- An assembler hands in, changes and withdraws only their own sheets.
- An assembler sees every model's rates, but only their own sheets, places on the ladders and earnings. They see every amendment to their own days, and nobody else's.
- Only a supervisor sets rates, accepts or returns sheets, closes a month, compares assemblers for an order, or sees someone else's pay. An admin is a supervisor who can also give out roles.
- Nobody accepts or returns their own sheet.
- An accepted day is amended only by its worker or a supervisor. It has at most one waiting amendment, which only its author changes or withdraws.
- Every amendment takes two people: whoever accepts or returns it is a supervisor, and neither its author nor its worker.
- Every acceptance, return, closing and change of rates is recorded under whoever made it, with its time. A day's return stays on record until that day is returned again, even if its sheet is withdrawn.
- A supervisor never changes what an assembler wrote, and never decides on figures that they haven't seen.

Pay:
- Once a screen has loaded, any price on it is for the numbers and the date that were entered.
- Every ladder starts high, and each step pays less than the one before.
- Units climb the ladder in work-date order, whatever order the sheets arrive in.
- A day that crosses a step is split at the exact unit. Every unit is paid once.
- A long spell away from a model moves the worker back one step on that model, and only one, however long it was.
- An accepted sheet or amendment never changes. New rates never reach accepted work, even by way of an amendment or a late day's corrections.
- A worker's accepted sheets and amendments add up to exactly what their days, as amended, earn in work-date order at the ladders that they were accepted at.
- Whatever is accepted with its day pays exactly what it would have paid alone, in the same month. The count and the total that are reported afterwards are those of what was accepted.
- Nobody is paid twice for one day, or for a day that hasn't come yet.
- Every accepted sheet or amendment is paid in exactly one month, and the payroll agrees with that worker's own earnings.
- Closing a month moves exactly the waiting work that its question counted, if nothing has changed since.
- Once a month is closed, it stays closed, and nobody's days, units or amounts in it ever change.
- No amount to pay is below zero. Over all months, a worker's amounts to pay, plus whatever is still to be brought forward, equal the pay of their accepted sheets and amendments.

The server:
- Opening a screen never makes the server panic, whoever opens it.

## Other rules
- Money is in yuan, to the fen. A day is a calendar day in Shenzhen.
- A screen that's opened by its address arrives ready to read, with its prices, before the page's script has come. Review, Orders, the payroll, Models, a model's rates and People may wait for the script, and so may the password screen's language link. A screen also waits if drawing it would add over 512 KB to the page, or a query takes over 250 ms.
- From 360 to 1,280 pixels wide, each amount shows whole, on one line with its sign, and so does each reason, on as many lines as it needs. A table that's short of room becomes cards, so a row's pay shows without scrolling sideways.
- A ladder has one to six learning steps, and then a standard rate for every later unit. Everyone starts at its top, since practice from before the app doesn't count.
- Each model has its own length of break. With 30 days, someone who last built it on 1 March moves back if they next build it on 31 March or later.
- A step back lands on the first unit of the step before the one that the next unit would have been on. Someone who is still on the first step starts it again.
- A waiting sheet is priced at the rates in force when it's accepted, and a supervisor is told how many waiting sheets and amendments a change of rates will reach. But a day that comes before accepted work on the same model takes the ladder of the next accepted day, so neither a cut nor a raise reaches it.
- Such a day takes its place in date order, and the later sheets stay as they were accepted. The difference that it makes to them is a correction on its own sheet, at the rates that each was accepted at. Corrections stand even when they take the sheet's total below zero.
- When a ladder's steps change, each worker keeps their count of units, and stands wherever that falls on the new ladder. A break sets that count back to the start of a step, so it can be far less than they've built.
- Two people can't be given the same name, so an admin who's added by the settings is "Admin", or else "Admin 2" and so on. Supervisors and assemblers can't change even their own.
- Supervisors can disable an assembler, enable them again, and withdraw an assembler's invitation.
- "Forgot your password?" mails a fresh link to someone whose invitation is still good. It goes to the address that was invited, and expires when the invitation does.
- Changing the language keeps whatever is open: the screen, its month or date, and an invitation or a link for a forgotten password.
- Names count as the same if they differ only in case, width, spaces or invisible characters. So Li An and Lian need a staff number to tell them apart.
- Two models can't share a name. A model is never deleted, but it can be retired, and then it can't be added to a sheet, even for an earlier date.
- Work that can't be handed in isn't paid. If its model has been retired or its worker disabled, a supervisor has to bring the model or the account back for a while.
- There's one sheet for each assembler and day, with up to 9,999 units of each model. A new sheet can be up to 365 days late.
- While a count, an order's units or a date can't be read, the screen says so and shows no price. A blank count means none, but an order's units can't be blank.
- Today's sheet moves on to the new day at midnight, unless something has been typed in it and not handed in.
- Supervisors don't hand in sheets, but someone who has been promoted can still put right one from before.
- A sheet is returned with a reason. Its units count for nothing until it's handed in again, and the supervisor then sees that reason beside it. Only a day's latest return is kept.
- Each assembler's waiting sheets are accepted oldest first. A returned sheet doesn't hold up later ones.
- The price of a waiting sheet is an estimate, which assumes that the waiting sheets before it are accepted. Places on the ladders and the cost of an order assume the same.
- An order is priced as one unbroken run from its start date, for each assembler whose account isn't disabled. It has up to 9,999 units.

Accepting a day:
- The Review screen lists each work date that has anything waiting, oldest first, and counts sheets and amendments apart.
- Accepting a day takes just the sheets and amendments that its supervisor could have accepted one at a time. So it leaves a worker who has an earlier day waiting, the supervisor's own work, and any amendment that they wrote, and the question names each and says why. If it would take nothing, the question says so, and can't be confirmed.
- The question gives the date, the count and the total, and each worker's units and pay. For an amendment, those are the differences that it makes.
- The question stays as it was when it opened. Anything that's handed in, changed, repriced, withdrawn or decided after that is left as it is, and isn't counted in what's reported. The rest is still accepted, and the supervisor is told how many were left.
- A request to accept a day can be up to 32 MB. A day of 200 sheets, with 20 models on each, takes about 4 MB.

Amendments:
- An amendment gives an accepted day's right counts, from 0 to 9,999 of each model, and a reason of up to 300 characters. They must differ from the counts that now stand, and may all be 0. A retired model that's on the day can be recounted, but none can be added.
- Once a retired model has been amended to 0, it's no longer on the day. To put it back, a supervisor has to bring the model back for a while.
- Work that was accepted under the wrong date is moved by an amendment to 0, and then a sheet or an amendment for the right day. That's priced as a late sheet, so it gets today's rates if no accepted work on the model comes after it.
- The worker writes it from that day's sheet, and a supervisor from the worker's payslip, even if they've left. Both see it priced as they type.
- Its work date can be up to 365 days ago. As with a sheet, one that's waiting can still be changed and accepted after that, or after a model that it adds has been retired.
- Once it's accepted, returned or withdrawn, the day can be amended again. If its author has left, or can no longer see that worker's days, it waits until it's accepted or returned.
- It waits among that worker's sheets by work date. Estimates, ladders, quotes and counts of what's waiting treat it like a waiting sheet.
- It pays the difference that the new counts make in work-date order: the day's own, and a correction for each later day whose pay changes. The total may be negative. The old counts are taken off at what they now earn, which includes any corrections since the sheet was accepted.
- A model that has ever been accepted on that day keeps the ladder that it was accepted at. Any other takes the ladder that a late sheet would.
- A model that's amended to 0 wasn't built that day. That can uncover a break, and the day no longer gives its ladder to a late one before it. Later sheets, ladders and quotes go by the amended counts.
- It belongs to the month that a sheet for that date would, and there adds its difference in units, extra and pay. It takes away a day if it empties one, and adds one if it fills an emptied day, so a month's days and units can be negative.
- Earnings list it on a row of its own. The chart adds it to its day's column, unless it's late. The day shows the sheet as it was accepted, each amendment with its reason, names and times, and the counts that now stand.
- A returned amendment counts for nothing, and can't be handed in again. It stays on its day, and in the earnings of the month that it was waiting in. The worker's Sheet screen points to it for seven days, or until the day is amended again. A withdrawn one isn't kept.

Closing a month:
- A supervisor can close a month once it has ended in Shenzhen. They confirm first, and are told how many waiting sheets and how many waiting amendments will move, from that month and any earlier open one. A returned sheet isn't waiting, so it isn't counted. Waiting and returned sheets don't prevent closing.
- Closing is refused if anyone's accepted days, units, extra, pay or amount brought forward isn't what the supervisor saw. A change to a name, to a waiting sheet or to who works there doesn't matter.
- An earlier month that pays any accepted sheet or amendment has to be closed first, and the refusal names the earliest. Other earlier months close along with this one, under the same name and time.
- The payroll shows who closed a month and when, and earnings show that it's closed. Closing it again is refused.
- A closed month's sheets are still handed in, priced, returned and accepted. Any that wasn't accepted when it closed belongs to the first open month, and once accepted it stays in the month that pays it. Earnings list it there with its work date, marked as late, and leave it out of the chart of that month's days.

Payslips:
- "To pay" is the accepted pay plus what's "Brought forward", or zero if that sum is negative. A negative sum is brought forward to the worker's next month, open or closed, until pay covers it.
- The payroll and earnings lead with "To pay", and say how much of a negative sum will be taken from later pay.
- The payroll has every assembler, and anyone else who has a sheet or an amendment in that month, or an amount brought forward. Its total to pay is the sum of theirs, so one worker's negative sum takes nothing from another's pay.
- The payroll's file has each worker's email address beside their name.
