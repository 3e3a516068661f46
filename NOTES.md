# Notes

## Rules that always hold
Who may do what:
- Nobody gets in without an invitation. Only an admin invites anyone, sends an invitation again, changes a name or gives out a role.
- An assembler hands in, changes and withdraws only their own sheets. They see every model's rates, but only their own sheets, places on the ladders and earnings. They see every amendment to their own days, and nobody else's.
- Only a supervisor sets rates, accepts or returns work, closes a month, compares assemblers for an order, or sees someone else's pay.
- All work takes two people. The supervisor who accepts or returns it is neither its worker nor its author, never changes what was written, and never decides on figures that they haven't seen.
- An accepted day is amended only by its worker or a supervisor. It has at most one waiting amendment, which only its author changes or withdraws.
- Every acceptance, return, closing and change of rates is recorded under whoever made it, with its time. A sheet's return stays on record until that day is returned again, even if the sheet is withdrawn.

Pay:
- Every ladder starts high, and each step pays less than the one before.
- Units climb the ladder in work-date order, whatever order the sheets arrive in, and a day that crosses a step is split at the exact unit.
- A break moves the worker back one step on that model, and only one, however long it was.
- Every unit is paid once. A worker has one sheet for each day, and none for a day that hasn't come.
- An accepted sheet or amendment never changes. New rates never reach accepted work, even by way of an amendment or a late day's corrections.
- A worker's accepted sheets and amendments add up to exactly what their days, as amended, earn in work-date order at the ladders that they were accepted at.
- Whatever is accepted with its day pays exactly what it would have paid alone, in the same month. The count and the total that are reported afterwards are those of what was accepted.
- Every accepted sheet or amendment is paid in exactly one month, and the payroll agrees with that worker's own earnings.
- Closing a month moves exactly the waiting work that its question counted, if nothing has changed since. It then stays closed, and nobody's days, units or amounts in it ever change.
- No amount to pay is below zero. Over all months, a worker's amounts to pay, plus whatever is still to be brought forward, equal the pay of their accepted sheets and amendments.

Screens:
- Once a screen has loaded, any price on it is for the numbers and the date that were entered.
- Opening a screen never makes the server panic, whoever opens it.

## Other rules
People:
- No two people can be given the same name, and nor can two models. Names count as the same if they differ only in case, width, spaces or invisible characters, so Li An and Lian need a staff number to tell them apart. An admin who's added by the settings is "Admin", or else "Admin 2" and so on.
- Supervisors can enable an assembler again, and withdraw an assembler's invitation.
- "Forgot your password?" mails a fresh link to someone whose invitation is still good. It goes to the address that was invited, and expires when the invitation does.
- Supervisors don't hand in sheets, but someone who has been promoted can still put right one from before.

Models and ladders:
- Everyone starts at the top of a ladder, since practice from before the app doesn't count.
- Each model has its own length of break. With 30 days, someone who last built it on 1 March moves back if they next build it on 31 March or later.
- When a ladder's steps change, each worker keeps their count of units, and stands wherever that falls on the new ladder. A break sets that count back to the start of a step, so it can be far less than they've built.
- Waiting work is priced at the rates in force when it's accepted, unless its day keeps a ladder or takes a later day's. A supervisor is told how many waiting sheets and amendments a change of rates will reach.
- A retired model can't be added to a sheet or an amendment, even for an earlier date. One that's already on the day can be recounted, but once it has been amended to 0, it's no longer there.
- Work that can't be handed in isn't paid. If its model has been retired or its worker disabled, a supervisor has to bring the model or the account back for a while.
- An order is priced as one unbroken run from its start date, for each assembler whose account isn't disabled.

Sheets:
- Money is in yuan, to the fen. A day is a calendar day in Shenzhen.
- Today's sheet moves on to the new day at midnight, unless something has been typed in it and not handed in.
- A sheet is returned with a reason, which the supervisor sees beside it once it's handed in again. It doesn't hold up later sheets.
- A sheet or an amendment that's waiting can still be changed and accepted once its day is over 365 days ago, or a model that it adds has been retired.
- Like an estimate, a place on a ladder assumes that the worker's waiting sheets and amendments are accepted.

Accepting a day:
- The Review screen lists each work date that has anything waiting, oldest first, and counts sheets and amendments apart.
- Accepting a day takes just what its supervisor could have accepted one at a time. So it leaves a worker who has an earlier day waiting, the supervisor's own work, and any amendment that they wrote, and the question names each and says why. If it would take nothing, the question says so, and can't be confirmed.
- The question gives the date, the count and the total, and each worker's units and pay. For an amendment, those are the differences that it makes.
- The question stays as it was when it opened. Anything that's handed in, changed, repriced, withdrawn or decided after that is left as it is. The rest is still accepted, and the supervisor is told how many were left.

Amendments:
- An amendment needs a reason, and counts that differ from those that now stand. They may all be 0.
- The worker writes it from that day's sheet, and a supervisor from the worker's payslip, even if they've left. Both see it priced as they type.
- It waits among that worker's sheets by work date, and is included in every count of what's waiting.
- Once it's accepted, returned or withdrawn, the day can be amended again. If its author has left, or can no longer see that worker's days, it waits until it's accepted or returned.
- The old counts are taken off at what they now earn, which includes any corrections since the sheet was accepted. The total may be negative.
- Amending a model to 0 can uncover a break, and the day no longer gives its ladder to a late one before it.
- It adds its difference in units, extra and pay to its month. It takes away a day if it empties one, and adds one if it fills an emptied day, so a month's days and units can be negative.
- Earnings list it on a row of its own, and the chart adds it to its day's column. The day shows the sheet as it was accepted, each amendment with its reason, names and times, and the counts that now stand.
- A returned amendment can't be handed in again. It stays on its day, and in the earnings of the month that it was waiting in. The worker's Sheet screen points to it for seven days, or until the day is amended again. A withdrawn one isn't kept.

Closing a month:
- A supervisor confirms first, and is told how many waiting sheets and how many waiting amendments will move, from that month and any earlier open one. A returned sheet moves too, but isn't counted. None of those prevents closing.
- Closing is refused if anyone's accepted days, units, extra, pay or amount brought forward isn't what the supervisor saw. A change to a name, to a waiting sheet or to who works there doesn't matter.
- An earlier month that pays any accepted work has to be closed first, and the refusal names the earliest. Other earlier months close along with this one, under the same name and time.
- The payroll shows who closed a month and when, and earnings show that it's closed. Closing it again is refused.
- Work that wasn't accepted when its month closed, or is handed in later, belongs to the first open month. Earnings list it there with its work date, marked as late, and leave it out of the chart.

Payslips:
- "To pay" is the accepted pay plus what's "Brought forward", or zero if that sum is negative. A negative sum is brought forward to the worker's next month, open or closed, until pay covers it.
- The payroll and earnings lead with "To pay", and say how much of a negative sum will be taken from later pay. One worker's negative sum takes nothing from another's pay.
- The payroll has every assembler, and anyone else who has a sheet or an amendment in that month, or an amount brought forward.

Screens:
- While a count, an order's units or a date can't be read, the screen says so and shows no price. A blank count means none, but an order's units can't be blank.
- A screen that's opened by its address arrives ready to read, with its prices, before the page's script has come. Review, Orders, the payroll, Models, a model's rates and People may wait for the script, and so may the password screen's language link. A screen also waits if drawing it would add over 512 KB to the page, or a query takes over 250 ms.
- From 360 to 1,280 pixels wide, each amount shows whole, on one line with its sign, and so does each reason, on as many lines as it needs. A table that's short of room becomes cards, so a row's pay shows without scrolling sideways.
- Changing the language keeps whatever is open: the screen, its month or date, and an invitation or a link for a forgotten password.
