# Reviews

## 9 January 2027, of 8e6e290
I found no wrong pay, no lost data and no way to see or change someone else's work. There are four small bugs, all in what the page says.

### What I tried
- **The built server.** A stranger and an assembler on the supervisors' routes, altered figures, odd names, and two admins demoting each other at once. Eight workers and three supervisors raced through 777 sheets and 3,954 amendments, with returns, new rates and two closings. After a `kill -9`, the reported totals, the payroll and my own count of each unit all came to ¥409,980.57, and the closed months hadn't moved.
- **Size.** 200 workers for 361 days, with 6,000 sheets waiting. The slowest step that I timed was fetching the queue and accepting 200 amendments to the first day, at 0.9 s. Through the page, at a phone's size, one confirmation accepted 200 sheets of 8 models each.
- **The page.** Accepting a day with a lost reply, a repeated request, a restart or no network. A sheet, a ladder or a role that changes while a question or a form is open. Odd numbers and addresses, a tab left overnight, the payroll's file and Chinese. "Amendment" and "Late" stayed inside their cell on earnings at every 20 pixels from 320 to 1,300.

### Bugs, worst first
K1 pays ¥30 for 10 units, ¥25 for the next 20, and then ¥20. Its break is 30 days, and today is 3 March 2027.

1. **Closing a month can say that nothing is waiting, and then move waiting pay.**
   - Input: Ann hands in 14 units for each of 20 and 21 January. Nothing in January is accepted. Sue goes to close February.
   - Right: she's told that two sheets are waiting and will move to March, since this closes January too, and can't be undone. NOTES.md only promises the count for the month itself, but the question doesn't say so.
   - Seen: "Close February 2027? No sheets are waiting. This month has ¥0.00 to pay. Earlier months close with it, and this can't be undone." She confirms, and Ann's ¥750 is then waiting in March.
2. **A sheet's estimate leaves out a count that it can't read, with no warning.**
   - Input: on today's sheet, Ann types 1 for K2, whose first unit pays ¥30, and `12台`, `12.0` or `10000` for K1. Then she leaves the field.
   - Right: no total, and a word about the count, as the amendment's form gives. With 12 units, the day pays ¥380.
   - Seen: "Pay for this day ¥30.00", and nothing marks K1. Handing it in is refused, so nothing wrong is saved.
3. **On a phone, Review cuts off a day's total, and a reason in its question.**
   - Input: case 4 of "Accept a day's sheets together", at 360 pixels wide. Or, at 390, Sue goes to accept a day that has an amendment which she wrote.
   - Right: both show whole, since the ticket says that it has to work on a phone.
   - Seen: the day's row reads "1 sheet and 1 amendment · −¥1,…", and the reason reads "You wrote this amendment, so it needs another su…". The summary above also ends a line with "−" and starts the next with "¥1,800.00". The question's own total is whole.
4. **A refusal is in English on the Chinese page.**
   - Input: an assembler opens `/payroll?lang=zh`.
   - Right: a refusal in Chinese, since README.md says that the app speaks it.
   - Seen: the heading is "You don't have permission to do that."

### For the owner to decide
None of these breaks a rule, but each could hurt someone.
- **Should the day's question mark a sheet that was returned, or has a note?** Sue returns Cy's 35 units with "I count 5". He hands in 35 again, with a note. The question lists "cy 35 ¥900.00" like any other row, and one click accepts it. Only his card shows the return and the note.
- **Should there be a way to put right a mistyped rate once it's accepted?** With ¥3,000 typed for ¥30, Bo's 10 units are accepted at ¥30,000. After the ladder is mended, amending the day to 0 and back to 10 pays ¥30,000 again.
- **Should disabling an admin end the invitations that they sent?** An admin invited a second address as an admin, and was then disabled. The link still worked, and gave a working admin. Until that's decided, look through the People screen after removing one.
- **Should names that only look alike be refused?** "Аnn", with a Cyrillic А, is allowed beside "ann", and so is a name that's just an invisible Hangul filler (U+3164). The queue and the day's question show only names. Only an admin can do this.
- **Two settled rules still cost a worker money.** Ann's 14 units (¥400) paid ¥198 once they were moved to the day before, since the rates had been cut to ¥15 and ¥12. And with 40 units accepted for 10 January and 20 for 20 February, one late unit for 1 February pays −¥80, so she does better to keep quiet.
- **From 780 to 900 pixels wide, the earnings table has to be scrolled sideways.** At 820, the last figure that shows on a payslip's row is the extra for learning, which could be taken for the pay.

## 9 January 2027, a second review, of d5d8080
I looked where the review above didn't. I too found no wrong pay, no lost data and no leak. There are three new bugs, all on the page, and the first can hold up a new worker. No code has changed since that review, so its four still stand.

### What I tried
All of it was on the built server, and the page was in Chromium with real keys and clicks.
- **Accounts.** Invitations and resets in both languages, odd and repeated addresses, an invitation that's disabled or sent again, a supervisor demoted while their amendment waits, and restarts with ADMIN_EMAIL set to an assembler's address. On a shared computer, neither Back nor a second tab showed the last person's work.
- **The page.** Choosing a date on a slow network or none, orders, two supervisors editing one ladder, Back and reload with an amendment typed, nine tabs at once, odd names in the payroll's file, browsers in Los Angeles and Kiritimati, and six screens at 360 pixels.
- **Saved data.** Data from 9d68762, before closings and amendments, opened with the same pay and could be amended. A tab from that release was told to reload. A second server on the same folder didn't start, and nor did one whose journal was empty, missing or had a bit changed.
- **Size, on the page.** With 5,800 sheets waiting, Review opened in 3.7 s, and accepted a day of 200 in 1.5 s. The payroll's file had all 202 workers, whatever page or search was showing.

Not tried: a real phone, a real mail relay, out/backup, and the Chinese on a screen that has its fonts.

### Bugs, worst first
K1 is as above, and today is 9 January 2027.

1. **Changing the language on an invitation makes the page say that the link has expired.**
   - Input: an admin invites Cy. He opens the link, and the page is in English. He clicks "中文" below the form, types a password and saves it.
   - Right: his password is set, as it is if he stays in English. The link is new and unused, and this is the first screen that every worker sees.
   - Seen: "此链接已使用或已过期。" (this link has been used or has expired), and he can't sign in. "Get a new link" then said that one was on its way, at most every ten minutes, and mailed none. Opening the first link again works, but the page has just told him that it won't. A link for a forgotten password fails in the same way, from Chinese to English.
2. **On a slow network, typing a work date opens a different day.**
   - Input: replies take 300 ms. On her sheet for 31 December 2026, Ann clicks the month in "Work date" and types `1125`, a key every 200 ms.
   - Right: the sheet for 25 November 2026, which she gets when replies take 100 ms.
   - Seen: the sheet for 25 January 2026. The field and the heading both show that date, but nothing says that it isn't what she typed. From today's sheet, with replies of 400 ms, `12152026` left the field at 15 December 0026 and the heading at 15 December 2027.
3. **An order whose units can't be read is quoted for the number before.**
   - Input: Ann has built 14 of K1. Sue opens Orders, where "Units" is 100, and pastes `250台` over it, or types `1 000`. After the paste she also presses Enter.
   - Right: "Enter a whole number from 1 to 9,999", and no quote. For 250 units, Ann would cost ¥5,080.
   - Seen: "Cheapest: ann · ¥2,080.00", which is for 100 units, under a field that reads `250台`. There's no message. Leaving the field puts it back to 100.

### For the owner to decide
- **Should withdrawing a sheet warn when it can't be handed in again?** Ann's 14 units of K2 are waiting when K2 is retired. She withdraws the sheet, and is told "You won't be paid for this day unless you hand it in again". K2 is then gone from the form, until a supervisor brings it back.
- **Should inviting an address that's already invited ask first?** With Li Wei invited as an assembler, inviting Li Na as an admin at the same address replaced his name and role, and wasn't refused.
- **Should a late day link to the month that pays it?** Ann's ¥400 for 20 December is paid in January. On that day's screen, "That month's payslip" opens December, which says "There are no sheets for this month".
- **Should the server start on a journal that's been cut short?** Cut to 70%, as by a copy that didn't finish, it started with 160 of 600 accepted units, and warned in its log. That's how Stet's store recovers from a crash, so read the log after moving the data.
- **Three blemishes.** At 360 pixels, the rates of a six-step ladder run into each other once they're ¥100 or more, and Review's list of returned sheets cuts a reason off after one line. On the Chinese page, a clash between two edits of a ladder is headed "Ladder steps:" in English.
