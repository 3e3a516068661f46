# Reviews

## 9 January 2027, of 8e6e290
I found no wrong pay, no lost data and no way to see or change someone else's work. There are four small bugs, all in what the page says.

### What I tried
- **The built server.** A stranger and an assembler on the supervisors' routes, altered figures, odd names, and two admins demoting each other at once. Eight workers and three supervisors raced through 777 sheets and 3,954 amendments, with returns, new rates and two closings. After a `kill -9`, the reported totals, the payroll and my own count of each unit all came to ¥409,980.57, and the closed months hadn't moved.
- **Size.** 200 workers for 361 days, with 6,000 sheets waiting. The slowest step that I timed was fetching the queue and accepting 200 amendments to the first day, at 0.9 s. Through the page, at a phone's size, one confirmation accepted 200 sheets of 8 models each.
- **The page.** Accepting a day with a lost reply, a repeated request, a restart or no network. A sheet, a ladder or a role that changes while a question or a form is open. Odd numbers and addresses, a tab left overnight, the payroll's file and Chinese. "Amendment" and "Late" stayed inside their cell on earnings at every 20 pixels from 320 to 1,300.

### Bugs, worst first
K1 pays ¥30 for 10 units, ¥25 for the next 20, and then ¥20. Its break is 30 days, and today is 3 March 2027.

1. **Closing a month can say that nothing is waiting, and then move waiting pay.**
   - Input: Ann hands in 14 units for each of 20 and 21 January. Nothing in January is accepted. Sue goes to close February.
   - Right: she's told that two sheets are waiting and will move to March, since this closes January too, and can't be undone. NOTES.md only promises the count for the month itself, but the question doesn't say so.
   - Seen: "Close February 2027? No sheets are waiting. This month has ¥0.00 to pay. Earlier months close with it, and this can't be undone." She confirms, and Ann's ¥750 is then waiting in March.
2. **A sheet's estimate leaves out a count that it can't read, with no warning.**
   - Input: on today's sheet, Ann types 1 for K2, whose first unit pays ¥30, and `12台`, `12.0` or `10000` for K1. Then she leaves the field.
   - Right: no total, and a word about the count, as the amendment's form gives. With 12 units, the day pays ¥380.
   - Seen: "Pay for this day ¥30.00", and nothing marks K1. Handing it in is refused, so nothing wrong is saved.
3. **On a phone, Review cuts off a day's total, and a reason in its question.**
   - Input: case 4 of "Accept a day's sheets together", at 360 pixels wide. Or, at 390, Sue goes to accept a day that has an amendment which she wrote.
   - Right: both show whole, since the ticket says that it has to work on a phone.
   - Seen: the day's row reads "1 sheet and 1 amendment · −¥1,…", and the reason reads "You wrote this amendment, so it needs another su…". The summary above also ends a line with "−" and starts the next with "¥1,800.00". The question's own total is whole.
4. **A refusal is in English on the Chinese page.**
   - Input: an assembler opens `/payroll?lang=zh`.
   - Right: a refusal in Chinese, since README.md says that the app speaks it.
   - Seen: the heading is "You don't have permission to do that."

### For the owner to decide
None of these breaks a rule, but each could hurt someone.
- **Should the day's question mark a sheet that was returned, or has a note?** Sue returns Cy's 35 units with "I count 5". He hands in 35 again, with a note. The question lists "cy 35 ¥900.00" like any other row, and one click accepts it. Only his card shows the return and the note.
- **Should there be a way to put right a mistyped rate once it's accepted?** With ¥3,000 typed for ¥30, Bo's 10 units are accepted at ¥30,000. After the ladder is mended, amending the day to 0 and back to 10 pays ¥30,000 again.
- **Should disabling an admin end the invitations that they sent?** An admin invited a second address as an admin, and was then disabled. The link still worked, and gave a working admin. Until that's decided, look through the People screen after removing one.
- **Should names that only look alike be refused?** "Аnn", with a Cyrillic А, is allowed beside "ann", and so is a name that's just an invisible Hangul filler (U+3164). The queue and the day's question show only names. Only an admin can do this.
- **Two settled rules still cost a worker money.** Ann's 14 units (¥400) paid ¥198 once they were moved to the day before, since the rates had been cut to ¥15 and ¥12. And with 40 units accepted for 10 January and 20 for 20 February, one late unit for 1 February pays −¥80, so she does better to keep quiet.
- **From 780 to 900 pixels wide, the earnings table has to be scrolled sideways.** At 820, the last figure that shows on a payslip's row is the extra for learning, which could be taken for the pay.
