# Reviews

Each review describes the page as it was then. Bugs 1 and 2 of each have since been mended, and so have the skipped transfer to a debit card and the refund that hid overdue money. For bug 3 of the second, the search is the same, but a schedule with too little behind it is called a guess. README.md's limits have the bugs that remain.

## January 9, 2027

I read all the code, and drove the page from page tests that aren't committed, some in Chromium. I tried about 90 pastes of notes, sheets and statements, the page's own download, corrections, two tabs, a full store, damaged saves, a phone's width, and made-up books of up to five years. Nothing panicked, in these or in reading 150,000 random pastes, and no group that was called exact failed to add up. Correcting a day or time did as the ticket says. With three rates, instant payouts and nothing confirmed, a change took up to about 4 s in a year's book, and about 7 s in one of five years.

Unless it says otherwise, each case has today as March 1, 2027, a fee of 2.6% + $0.15, a 5 PM cutoff and 1 business day. A slash with spaces around it separates lines. "The day" is `Feb 16` / `9:00 Ana 60` / `11:00 Bo 80` / `2:00 Cy 120`, and Card on file is 3.5% + $0.15. The quoted rules are README.md's. No line was pointed out in any of these cases.

### Bugs, worst first

1. **Her own card, cash and tip totals are added as clients.** "A total … is never taken for a payment", so these should be passed over or pointed out.
   - The day, then `3:00 Eve 40 cash` / `Card 260` / `Cash 40` / `Total 300`. Her income is $292.79. The page says $585.88, and has a client called Card who is $253.09 overdue. A sheet's unnamed Card and Cash rows do the same.
   - `Feb 16` / `9:00 Ana 60 + 10 tip` / `11:00 Bo 80 + 15 tip` / `Tips 25`. Her income is $160.41, and the page says $184.61.

2. **A fee for calling off is dropped from a sheet.** "A fee for calling off is a payment", and money that a line says was paid "is counted once, or the line is pointed out". In both cases the page drops Bo's $25, and says "Skipped 1 line with no payment".
   - `Date,Client,Service,Amount,Status` / `2027-02-16,Ana,Cut,60,Completed` / `2027-02-16,Bo,No-show fee,25,No-show`, with `Feb 17 Square 82.49`. That deposit should be exact. It has no match, Ana is overdue, and her income is $58.29.
   - `Date,Client,Price,Cancellation Fee,Status` / `2027-02-16,Ana,60,,Completed` / `2027-02-16,Bo,80,25,Cancelled`. She isn't asked about the column.

3. **A cash tip turns the whole card payment into cash.** `Feb 16` / `9:00 Ana 60` / `11:00 Bo 80 + 10 tip (cash)`, with `Feb 17 Square 136.06`. Bo should be pointed out, as `80 + 10 cash tip` is. The page saves $90 in cash with no fee, so the deposit has no match and Ana is overdue. `80, tip 10 cash` does the same.

4. **With weekly payouts, entering a second rate stops the page from finding her fee.** "If the fee is blank or wrong, the page looks for one that fits." Paste the tests' `processor.busy_weeks(seed, 10)`, with its `pay_on_time` deposits for 2.6% + $0.15, a 5 PM cutoff, a delay of 1 and Fridays. Choose no schedule. Nobody paid another rate and nothing was held back. At first the page finds 5 PM and offers the right fee, and it should go on doing so once she adds Card on file.
   - With seed 3 and a fee of 2.6% + $0.10, the offer goes. The page says "11 of 11 deposits add up to the cent" and "Confirm the 11 plain matches", every one with clients at a rate that they never paid. Seeds 1 and 2 lose the offer too.
   - With seed 1 and a blank fee, the offer goes, the cutoff becomes 1:30 PM, and $2,834.65 is shown as held back.

5. **A printed statement's checks and balances become deposits.** A balance, or what's shown as money going out, "is never" a deposit.
   - `Deposits` / `Feb 17 Square 252.79` / `Checks paid` / `Feb 19 Check #1041 300.00` / `Daily ending balance` / `Feb 17 1,252.79` / `Feb 19 952.79`. There's one deposit. The page adds four, of $2,758.37 in all. Rows under `Fees` or `Daily ledger balances` are added too.
   - `Date,Description,Type,Amount` / `2027-02-17,Square,C,252.79` / `2027-02-18,Rent,D,300.00` / `2027-02-19,Reversal,D,-5.00`. A type of D is money going out, but the rent is added.

6. **Payments are filed under the wrong day.** "A line is filed under the day that the paste gives it, or is pointed out", and a heading ends when a line "names another day or could be a heading that can't be read".
   - `Feb 16` / `9:00 Ana 60` / `Feb 17 total 80` / `9:00 Bo 80` puts Bo on Feb 16.
   - `Feb 26` / `9:00 Ana 60` / `Today` / `9:00 Bo 80` puts Bo on Feb 26. `Yesterday` is ignored too.
   - `16 Feb` / `9:00 Ana 60` / `17.02` / `9:00 Bo 80` puts Bo on Feb 16, and adds a payment of $17.02.
   - `Last Visit Date,Client,Appointment Date,Amount` / `2027-01-05,Ana,2027-02-16,60` puts Ana on Jan 5, and so in January's income. A Payout Date that comes before a Transaction Date wins in the same way.

7. **A price for each of several is counted once.** `Feb 16` / `9:00 Ana brows $20 x2` / `10:00 2 kids cuts $20 each` says that $80 was paid, so it should be counted or pointed out, as a sheet's quantity is. The page adds $40.

8. **A sheet's yes-or-no column is ignored.** `Date,Client,Amount,Cancelled` / `2027-02-16,Ana,60,No` / `2027-02-16,Bo,80,Yes`. "A sheet's canceled or unpaid row is skipped", but Bo adds $77.77 to her income and is overdue. With `Cash?` as that column's name, Bo is an overdue card payment too.

9. **A sale that mentions a refund becomes one.** `Feb 16` / `11:00 Cy 50 deposit, will refund if she cancels` is a sale of $50, and should be added or pointed out. The page saves a refund, and says that she earned −$50.00.

10. **Ditto marks lose a row.** `Date,Client,Service,Amount` / `2027-02-16,Ana,Cut,60` / `2027-02-16,Bo,",80` / `2027-02-16,Cy,",120`, or the same with tabs. That's three payments and $260. The page adds two and $180: Bo has Cy's $120, and Cy is gone.

11. **Pasting her own download doubles some clients.** Add `Feb 16` / `9:00 @bea 60` / `-Ana 50`, download it, and paste that under *Paste more*. "Lines that you already have aren't added twice", but both are added again, as `'@bea` and `'-Ana`, with no warning.

12. **A length or a rebooking replaces the appointment's time.** Under `Feb 16`, `6:00pm Ana balayage 1h30 180` is saved at 1:30 PM, and `6:30pm Bo 60 rebook 10am` at 10 AM. Both were after the cutoff, and now fall due a day early.

13. **A batch that's two weeks late is found only if a sale paid another rate.** Date the day Feb 1, and enter Card on file. `Feb 16 Square 252.07` is exact and 14 days late. `Feb 16 Square 252.79`, which is the same batch at the usual rate, should be too, since the limit is "over two weeks late". The page says "No run of appointments makes this sum."

### For the owner to decide

These follow the rules as they're written, or no rule covers them, but each can hurt her.

- **A moved payment can swallow a real one.** Cy comes every Tuesday at 2:00, and pays for Feb 16 at her next visit. Once that's moved to Feb 23, pasting `Feb 23` / `2:00 Cy 120` for the new visit adds nothing. The form says only that she has one of these already. This is the ticket's rule.
- **A shortfall can pass as a plain match.** The day and `3:00 Di 51`, with `Feb 17 Square 301.31`, is $1.00 short. Once Card on file is entered, it's exact and unflagged, with Ana and Di at that rate. Of 300 made-up deposits that were each $1 short, 43 were plain matches with one other rate, and 165 with two.
- **A sheet with an Appointment Date and then a Payment Date and Payment Time** gets the appointment's day and the payment's time.
- **A status of Rescheduled, Pending or Awaiting payment** counts as paid. So do `didn't show` and `IOU` in notes.
- **A payout report** with `Gross Amount,Fees,Net Amount` gives the gross as the deposit. In a paste with no signs, `Feb 17 Square instant transfer to debit card 116.73` is skipped as money going out.
- **Two tabs.** If one has a payment open while the other corrects its amount, saving only a new method in the first puts the old amount back.

The limits that README.md names did what it says. These hurt most:

- **Part of a payment that's kept back.** The day, with `Feb 17 Square 227.51` confirmed and the other $25.28 paid on Feb 26, leaves her income $25.28 too low, and "Nothing is outstanding".
- **A year that's chosen after adding** the day adds it again with no warning, and doubles her income.
- **A refund that the bank debits by itself** hides overdue money. With $116.73 overdue and a refund of $60, Overdue says $56.73.
- **Lines that are taken at their word.** `Rent 300`, and a bare sum that leaves out the tips, are income. A client's `Jan 25` under `Jan 20` is a heading, so her $25 is lost and the lines under it move. `gel 20` under Notes is lost, `7:00` as a day's first line is the morning, and unsigned rent is a deposit.
- **Things that aren't remembered.** A deleted line comes back with the next paste, a day that's missing from her statement makes its payments overdue with no warning, and a reload empties the boxes.
- **Fees that it can't place.** A monthly bill, or a fee column that's named afterward, leaves a difference. An instant payout with a minimum fee, or a batch with both a missing payment and another rate, has no match.

## January 9, 2027, a second review

The first review was mostly about reading pastes, so this one is about what comes after: changes to a book that has confirmed groups, the searches, and the order of dates. I drove the page from page tests that aren't committed, and ran the searches on about 1,500 made-up books with cash marked as card, no times, transfers from clients and blank or wrong fees. I also tried double clicks, other languages, odd text in the fee's fields, and the largest and smallest amounts, fees and days. Nothing panicked. The search for a blank fee did well with one rate. No code has changed, so the bugs above still stand.

The cases have the same today, fee, schedule and "the day" as above. In bugs 2, 3 and 5 she has chosen no schedule.

### Bugs, worst first

1. **Explaining a confirmed difference counts the money twice.** Each of these has `Feb 17 Square 301.34`, which is $48.55 over the day, and she chooses *Confirm anyway*. Once the page knows of Di's card payment, her income should be $301.34 with nothing outstanding, or it should tell her to reopen that deposit. It says $349.89, lists Di as $48.55 overdue, and says "It may have been cash, or it may be held back."
   - The takings are the day and `3:00 Di 50 cash`. The confirmed receipt says that Di "would make this exact", and she chooses its own button, *Di paid by card*. The deposit stays $48.55 over.
   - The takings are the day, and she later pastes the line that she forgot, `Feb 16` / `3:00 Di 50`.
   - The takings are the day and `Feb 23` / `3:00 Di 50`, and she corrects Di's day to Feb 16.

2. **A shade or a shop's name swaps days and months, and she can't swap them back.** "A line is filed under the day that the paste gives it, or is pointed out."
   - In a British browser, paste `Date,Client,Service,Amount` / `01/02/2027,Ana,Toner 9/16,£60` / `02/02/2027,Bo,Cut,£80`, with `2 Feb 2027 SumUp £58.29` / `3 Feb 2027 SumUp £77.77`. Ana came on February 1. The page asks nothing, saves her on January 2, and shows £58.29 as held back for 29 days. If the statement's dates are figures too, it does ask, but choosing *3 April* leaves Ana in January.
   - In an American one, the statement `Date,Description,Amount` / `02/01/2027,Square,252.79` / `02/01/2027,24/7 Fitness,-30.00` / `02/02/2027,Square,58.29` has its first deposit on January 2, with no question.

3. **A wrong schedule is shown as found, and not as a guess.** It decides what's pending, overdue and held back. The truth in each case is 5 PM and 1 day.
   - *With no times.* Paste `Feb 16` / `Ana 60` / `Bo 80` / `Cy 120` / `Feb 17` / `Di 50` / `Ed 65` / `Flo 95` / `Feb 18` / `Gus 70` / `Hal 110` / `Ivy 45` / `Feb 19` / `Jo 130` / `Kim 80` / `Feb 23` / `Lu 75`, with `Feb 17 Square 136.06` / `Feb 18 Square 228.44` / `Feb 19 Square 267.40` / `Feb 22 Square 247.92`. Cy, Flo and Ivy paid after the cutoff. The page says "Reaches your bank: 4 business days", though its own dialog says that this "explains 0 of 4", and its own groups came a day or two after their payments. Lu is overdue, and is called "too recent to worry about". The delay was wrong in 11 of 30 made-up months with no times.
   - *With cash marked as card,* which SPEC.md says that the search allows for. Paste the tests' `processor.busy_weeks(1, 4)`, with `pay_on_time` deposits that leave out every fifth payment. The page says "3:00 PM, or any from 2:45 PM to 3:00 PM". It has 55 overdue where 25 are missing, and $177.94 held back where nothing was. Choosing 5 PM makes 19 of 20 deposits exact, and not 12.
   - *With weekly payouts.* Do the same with `busy_weeks(4, 10)`, Fridays and every twentieth payment, and enter Card on file and 1.75% for instant payouts. The page says "12:00 PM" and "5 business days", and that $17,978.25 is overdue. Just $1,728.40 is missing. Of 30 seeds, 19 had a wrong schedule that wasn't called a guess.

4. **Held or missing payments aren't found within the stated limits.** It tries "up to two payments missing or released, from as much as 120 days before". Each last deposit here should be exact. The page says "No run of appointments makes this sum", suggests setting it aside, and lists money that has reached her bank as overdue.
   - *Two that are released together.* `Jan 19` / `9:00 Ana 60` / `11:00 Bo 300` / `2:00 Cy 120` / `Jan 20` / `9:00 Di 50` / `11:00 Ed 250` / `2:00 Flo 80`, with `Jan 20 Square 175.02` / `Jan 21 Square 126.32` / `Feb 19 Square 535.40`. The last is Bo and Ed.
   - *One that was cash, after a bank holiday.* Date the day Feb 12, and add `Feb 15` / `9:00 Di 50` / `11:00 Ed 65` / `2:00 Flo 95`, with `Feb 16 Square 393.72`. That's both days without Ed.
   - *Two that were cash, in a late batch.* Date the day Feb 12, and add `10:00 Di 50` / `1:00 Ed 65`, with `Feb 16 Square 252.79`.
   - *One with twenty unmatched payments after it,* as when a week of her statement is missing. Take Jan 19's lines above, and four payments of $50 on each day from Jan 25 to 29, with `Jan 20 Square 175.02` / `Feb 19 Square 292.05`. The last is Bo. It's found once one of the twenty is marked as cash.

5. **Moving from weekly to daily payouts turns her confirmed past into held-back money.** Paste `busy_weeks(1, 10)` up to Jan 6, paid on time on Fridays, and confirm the 4 plain matches. Nothing is held back. Then paste its days from Jan 11, paid on the next business day. Nothing was ever late, but the page says "Held back $4,988.03, 57 paid late". README.md doesn't give this as a limit.

6. **A refund that returns its fee isn't matched unless some refund came on time.** Date the day Feb 12, and add `3:00 Di refund 50`. `Feb 15 Square 204.24` is exact, with "Refunds return the fee". The same deposit on Feb 16, after the bank holiday, has no match, and all four payments are overdue.
   - A refund that's more than its day's sales does the same: `Feb 16` / `9:00 Ana 60` / `10:00 Di refund 100` / `Feb 17` / `11:00 Bo 80` / `2:00 Cy 120`, with `Feb 18 Square 155.54`. Picking all four by hand leaves it $2.75 over, and she has no way to say that the fee came back.

7. **A deposit that lacks a whole day is a plain match.** "Any that departs from the schedule is flagged." Paste `Feb 19` / `9:00 Ana 60` / `11:00 Bo 80` / `Feb 20` / `2:00 Cy 120` / `Feb 22` / `9:00 Di 50`, with `Feb 22 Square 136.06` / `Feb 23 Square 48.55`. Cy was due in the first deposit and isn't in it. Its receipt has no flag or note, and it's one of the plain matches that are confirmed together, though Cy is listed as overdue. A weekly payout that lacks Wednesday's only client does the same.

### For the owner to decide

- **The same visits from a second source** are added again with no warning. After the day, `Date,Time,Total Collected` / `2027-02-16,09:00,60` / `2027-02-16,11:00,80` / `2027-02-16,14:00,120` doubles her income, since a processor's export may have no names. Mending `Ana` to `Anna` in her notes and pasting them again adds her twice too.
- **Three missing payments can vanish.** `Feb 16` / `8:00 Ana 200` / `9:00 Bo 35` / `10:00 Cy 180` / `11:00 Di 42` / `12:00 Ed 210` / `1:00 Flo 51` / `2:00 Gus 190`, with `Feb 17 Square 759.12`, lacks Bo, Di and Flo. The deposit is flagged as $124.22 short, but before she has confirmed anything, Outstanding says "Nothing is outstanding".
- **A sheet with a row for each service** pays the fixed fee on each row. If Ana's cut and color were one card payment, its deposit is $0.15 over, with no hint why.
- **Undo has no Redo.** One press too many takes back her last paste, whose box has been emptied.
- **Refunds count as held money.** A $50 refund that's taken a week late shows as "Held back −$50.00". The note to her processor asks when an overdue refund will be paid.
- **Two tabs.** Saving *Card fee* in one removes a rate that the other added while it was open.
