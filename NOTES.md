# Notes

## Open questions
The brief leaves these open. Each says what the app does today. Questions 1, 2, 6 and 7 can cost someone money, so settle them before the app is used to pay people.

1. **What if a day is handed in after later days were accepted?** The brief wants units in work-date order, and accepted work left alone. So the late day takes its place in date order, the later sheets stay as they were accepted, and the difference that it makes to them is a correction on the late sheet. The correction can be more than the day's pay, as when the late day shows that a break never happened. The sheet's total is then below zero, and so may that month's be, and the worker does better by never handing it in. Should the factory forgive that?
2. **Which rates price a sheet that's waiting when the rates change?** Those in force when it's accepted. A supervisor can therefore cut the rate for work that's done but not accepted, and is told how many waiting sheets a change will reach. The exception is a day that comes before accepted work on the same model. It takes the ladder of the next accepted day, since new rates would otherwise alter what that work pays. So a raise doesn't reach a late day either, and a ladder that was mistyped and accepted also prices a late day just before it. Should every day instead be paid the rates of its work date?
3. **Where does "back one step" land?** On the first unit of the step before the one that the next unit would have been on. Someone who is still on the first step starts it again.
4. **Can an acceptance be undone?** No. A sheet that was accepted by mistake has to be put right outside the app.
5. **Does practice from before the app count?** No. Everyone starts at the top of every ladder.
6. **How is a late sheet paid once its month's payroll has gone out?** It's added to the month of its work date, and nothing says that the month has changed. Unless someone downloads that month again and compares the two, it's never paid. Should a month be closed, with late sheets going on the next?
7. **Who checks a supervisor?** Nobody. One can invite an assembler at an address of their own, hand in sheets from that account and accept them. One can also swap two assemblers' names, which isn't recorded, and the payroll's file has only names. Should invitations and new names need an admin?
8. **What if work can no longer be handed in?** It isn't paid. A model can be retired before the last day's sheets are in, and a sheet can be returned to someone who has been disabled. A supervisor has to bring the model or the account back for a while. Should a retired model stay open for earlier dates?
9. **Should every return be kept?** Only a day's latest is.
10. **How large can an order be?** Up to 9,999 units, as for one day.

## Rules that always hold
Who may do what:
- Nobody gets in without an invitation.
- An assembler hands in, changes and withdraws only their own sheets.
- An assembler sees every model's rates, but only their own sheets, places on the ladders and earnings.
- Only a supervisor sets rates, accepts or returns sheets, compares assemblers for an order, or sees someone else's pay. An admin is a supervisor who can also give out roles.
- Nobody accepts or returns their own sheet.
- Every acceptance, return and change of rates is recorded under whoever made it, with its time. A day's return stays on record until that day is returned again, even if its sheet is withdrawn.
- A supervisor never changes what an assembler wrote, and never decides on figures that they haven't seen.

Pay:
- Every ladder starts high, and each step pays less than the one before.
- Units climb the ladder in work-date order, whatever order the sheets arrive in.
- A day that crosses a step is split at the exact unit. Every unit is paid once.
- A long spell away from a model moves the worker back one step on that model, and only one, however long it was.
- An accepted sheet never changes. A change of rates never alters what it pays, even by way of a late day's corrections.
- Nobody is paid twice for one day, or for a day that hasn't come yet.
- The payroll has each accepted sheet once, and agrees with that worker's own earnings.

## Other rules
- Money is in yuan, to the fen. A day is a calendar day in Shenzhen.
- A ladder has one to six learning steps, and then a standard rate for every later unit.
- Each model has its own length of break. With 30 days, someone who last built it on 1 March moves back if they next build it on 31 March or later.
- A late day's corrections use the rates that each later day was accepted at.
- When a ladder's steps change, each worker keeps their count of units, and stands wherever that falls on the new ladder. A break sets that count back to the start of a step, so it can be far less than they've built.
- Two people can't be given the same name, so an admin who's added by the settings is "Admin", or else "Admin 2" and so on. Supervisors put names right, and assemblers can't change their own.
- Names count as the same if they differ only in case, width, spaces or invisible characters. So Li An and Lian need a staff number to tell them apart.
- Two models can't share a name. A model is never deleted, but it can be retired, and then it can't be added to a sheet.
- There's one sheet for each assembler and day, with up to 9,999 units of each model. A new sheet can be up to 365 days late.
- Today's sheet moves on to the new day at midnight, unless something has been typed in it and not handed in.
- Supervisors don't hand in sheets, but someone who has been promoted can still put right one from before.
- A sheet is returned with a reason. Its units count for nothing until it's handed in again, and the supervisor then sees that reason beside it.
- Each assembler's waiting sheets are accepted oldest first. A returned sheet doesn't hold up later ones.
- The price of a waiting sheet is an estimate, which assumes that the waiting sheets before it are accepted. Places on the ladders and the cost of an order assume the same.
- An order is priced as one unbroken run from its start date, for each assembler whose account isn't disabled.
