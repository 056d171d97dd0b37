# Appointments Behind Each Deposit

A stylist sees dozens of clients a week, but her bank shows a few lump sums. This page finds the appointments behind each one, and with them her card processor's daily cutoff, its fees and the payments that it has held back. It then tells her what she has earned, and what has yet to reach her bank. It runs in the browser, and nothing that she pastes leaves it.

## Try it

The page is written in Stet, whose pages are experimental. It has only been tried in Chromium, and on made-up data. To start it, run `stet run --watch` in this folder, and open http://127.0.0.1:8080.

Paste these notes into *Your takings*. A CSV export or a spreadsheet's rows would work too.

```
Mon Dec 7, 2026
9:00 Ana 60
11:00 Bo 70 + 10 tip
1:00 Eve 40 cash
4:30 Cy 120
5:15 Di 50
Tue Dec 8, 2026
10:00 Flo 65
Wed Dec 9, 2026
12:00 Gus 90
Thu Dec 10, 2026
9:30 Hal 45
2:00 Ivy 100
```

Paste these lines into *Your bank deposits*.

```
Dec 8, 2026 Square 252.79
Dec 9, 2026 Square 111.71
Dec 10, 2026 Square 87.51
Dec 11, 2026 Square 43.68
```

Enter `2.6` under *Card fee in percent* and `0.15` under *Plus, on each payment*, and choose *Match them up*.

1. The page says "4 of 4 deposits add up to the cent". It has found a cutoff of "5:00 PM", and that money reaches the bank in "1 business day".
2. The first receipt has Ana, Bo and Cy, who paid $260.00 by card. After $7.21 of fees, that's the deposit of $252.79. Di paid after the cutoff, so she's in the next one.
3. Choose *Confirm the 3 plain matches*. The last deposit is flagged, and its receipt says "Ivy's $100.00 isn't in this or any other deposit." Hal's payment makes it exact, so choose *Confirm*.
4. *Outstanding* says "$97.25 is still to reach your bank". That's Ivy's payment less its fee, and it's overdue.
5. *Income* says "You earned $632.94 after fees". The takings were $610.00 by card and $40.00 in cash, and the fees were $17.06. Of that income, $495.69 is in the bank.

To clear these figures, choose *Erase everything* under *Payments*. On the empty page, *See an example* opens a whole made-up month.

With her own figures, the form points out any line that it can't read. It asks about dates that have no year, columns that it can't place, and any that may be the card fee. If the fee is blank or wrong, the page looks for one that fits. She adds any other rates, or a fee for instant payouts, afterward under *Card fee*.

On a flagged deposit, she can mark a payment as cash, correct its amount, day or time, set its rate, pick the payments by hand, or set aside a deposit that isn't card takings. *Payments* has a CSV file to download, and *Paste more* takes the next week's lines.

## What's proved, and what's only tested

*The book* is what's saved: her payments, her deposits and the groups that she has confirmed. A *group* is the payments behind one deposit, and the page only suggests it until she confirms it. A *batch* is the payments between one daily cutoff and the next.

### Proved

These hold for every book, apart from the parts that say they're only tested. The files are named from site/src/rules.

| Rule | Where |
|-|-|
| A payment belongs to at most one deposit, and never to one dated before it. Cash belongs to none. This holds for suggested groups as well as confirmed ones. | `Book`, in book.stet |
| Adding a payment or a deposit adds just that. Deleting one undoes its own group, and leaves the rest of the book alone. So does changing a payment's amount, method or rate, or reopening a deposit or setting it aside. | book.stet |
| While a group stays confirmed, nothing in it changes but its payments' days and times. | book.stet |
| Correcting only a day or time changes no amount, method, stated fee or rate that she set, and no confirmed group or its fees. | book.stet and correction.stet |
| Every payment remembers the day, time and amount that were first pasted. Using those to spot repeats is only tested. | book.stet |
| A correction is saved whole, unless it would leave the payment in a confirmed deposit that came before its new day. Then none of it is saved. The form's check accepts just the days from 2000 to 2099 that aren't after today. | correction.stet |
| A group is exact just when its payments, less refunds, their fees and any instant fee, equal the deposit to the cent. Otherwise it's short or over by just the difference. Its receipt adds up all that deposit's payments, and no others. | group.stet |
| Every payment is listed just once, and so is every group. A payment in a group has that group's rates and its deposit's day. Any other card payment has today's rates. | `lines`, in standing.stet, and `all_in`, in group.stet |
| A card payment is due on the first day that the schedule can pay its batch. One that's taken at the cutoff or after is in the next day's batch. | schedule.stet and records.stet |
| A card payment that's in no deposit is pending through the second business day after it was due, and overdue from then on. Business days are Monday to Friday, holidays included. Under any schedule, it isn't overdue until it's more than two days older than the payout delay, and isn't pending once it's more than eleven days older. | standing.stet |
| A sale's fee is the percentage and the fixed part, to the nearest cent. The fee's *small print* says whether half a cent goes up or to the even cent, and whether a refund returns none of the fee, its percentage or all of it. No fee is more than its sale, and a refund never earns money. | fee.stet |
| A card payment's fee is the one that her sheet stated, if there is one. Otherwise, in a group, it's at the rate that the group kept for it. Outside a group, it's at the rate that she set, if she still has that rate, or else at her usual one. All her rates share the same small print. | `on`, in rates.stet and terms.stet |
| An instant payout's fee is its percentage of what the group would otherwise bring, to the nearest cent, with half going up. No other group has one. | fee.stet and group.stet |
| A group that's suggested or picked by hand has only rates that she has entered. Saving new rates changes no confirmed group. | matcher.stet, and ../store.stet |
| The page never guesses a rate for a refund, or overrules a stated fee or a rate that she set. This is proved of the step that gives a group its rates. That the search and *Pick by hand* use that step rightly is only tested. | `Terms.of`, in terms.stet |
| Each fee counts once. Her fees in all are those of every group, with any instant fee, and those on what's outstanding. An instant fee is never part of a difference. | totals.stet |
| The search only suggests. It adds, alters and removes no payment or deposit, leaves confirmed groups alone, and confirms nothing. | matcher.stet |
| Her income is her takings, less refunds and fees, plus what confirmed deposits were over or short by. It equals what's in cash, in the bank, matched, pending and overdue, less the refunds that are still to be taken. No refund lowers what's pending or overdue. Each payment in the book counts once, and what's in the bank is the sum of the confirmed deposits. | totals.stet |
| A confirmed difference has a warning whenever one or two outstanding payments, taken by its deposit's day, would make it exact at the group's own usual fee, a stated fee or a rate that she set. A warning names only one or two such outstanding payments. That those do make it exact, the other fees that are tried, and that the page asks this of every group and shows the answer, are only tested. | double_counts.stet |
| A day is in a gap in her statement just when the nearest deposits on either side of it are more than seven days apart, and none came on that day. Warning of each gap that an overdue payment fell due in is only tested. | gaps.stet |
| A date that was read is accepted just when it isn't after today and fits any weekday that was found for it. Finding the date and its weekday, and passing each line through this check, are only tested. | `past_day`, in ../reading/filing.stet |
| A paste of her own never becomes part of the book that *See an example* opens, which is erased without asking. | ../store.stet |

The proofs stop short in four ways:
- They take the book as it is. A line that was misread, dropped or added twice passes them all, and "Limits" has some.
- They don't say that the page guesses right, whether about the schedule, the small print, a group, or which sales paid another rate. Prices repeat, so different payments or rates can make the same sum, and exact doesn't mean certain. That's why she confirms each group, and why any that departs from the schedule is flagged.
- The page guesses afresh after every change, so only confirmed groups are sure to stay as they are. Even correcting a day can change a suggested group, and the fees on payments that she hasn't confirmed.
- They end at the figures, and don't cover drawing them, or rule out a crash.

### Only tested

- **Reading a paste is only tested,** apart from the check of a date above. That includes the order of its dates, her choices of year and columns, stated fees, and leaving out repeats. The tests draw what was really paid, write it down in many ways, and expect the same money back. Some have columns with misleading or made-up names.
- **So are the searches** for the schedule, the fee, the groups, other rates and instant payouts, and offering those last two only if they're exact. They're compared with a pretend processor, and with two weeks that were worked out by hand. The choice of rates is compared with trying every choice.
- **Whether a schedule is called a guess** is read back from each place that shows it, with from none to four deposits that fit and that don't.
- **The page's use of the proved rules** is checked after each event in a page test, when four claims in analysis.stet compare its totals and lists with what's saved.
- **The monthly figures and the download,** fees included, are compared with plain sums on drawn books.
- **The controls are tested** to make the changes that they name. That covers Undo, keeping a box with lines left out, dropping a stated fee for a new amount or rate, and never giving a removed rate's place to a new one. It also covers reading the day and time that she types, refusing a bad one, and telling which parts of a payment she changed.
- **What the page draws is tested,** such as the notes on a group and a receipt's line for each fee. So is the order of its lists, though payments are proved to be in order of their days.

## The rules

Beside those that are proved, these must always hold:
- Money that a pasted line says a client paid is counted once, or the line is pointed out before she adds it.
- A line is filed under the day that the paste gives it, or is pointed out. It's never added under a date that its own weekday, or the year that she chose for it, contradicts.
- Words and figures in a service or a description never change the day under a sheet's Date.
- A figure in a doubtful column is counted just as she chose, once, or its row is pointed out.
- A total, a balance or a time of day is never taken for a payment or a deposit.
- What the statement shows as money going out is never a deposit.
- Adding a paste never discards a line that was pointed out.
- Pasting the same lines again never adds a corrected payment twice.
- Her receipts and outstanding payments, Income, its months and the download agree on her fees to the cent.
- Every fee comes from a rate or a stated figure, and is never invented to make a group exact.
- When an outstanding payment explains a confirmed difference, she's told, and no confirmed group changes unless she asks.

### Adding a paste

**Lines that are left out.** A line with no figures in it is passed over. If any lines were pointed out, the page says how many, and their box keeps its whole text and her choices, so that she can mend them under *Paste more*. Her choices for a box last until it's emptied or she opens a file in it. A reload empties the boxes, and so does *Erase everything*.

**Repeats.** A line that she already has isn't added again, and leaves the saved payment alone. A payment is known by its client, by its day and time as first pasted or as they now stand, and by its first amount or its present one. It accounts for just one line of a paste. If a paste has both versions, it's the line as first pasted, and the other is new. A line that's read with any other day is new too, since saved payments are never read again.

If a new line has a saved payment's client and either of its days, but another amount or another time, the page warns that she may have it already, unless the two have different times and different amounts. It's still added, and she can delete the saved one.

**Undo and saving.** *Undo* takes back any of the last 50 changes, until the page is reloaded or another tab saves. A saved book is checked against the first proved rule each time that it's loaded, and isn't shown if it breaks it.

### Reading days and times

**Days.** A line that begins with a date has that day. In notes, a line with only a date, and perhaps its weekday before or after it, is a heading for those under it, until a line names another day or could be a heading that can't be read. The lines after that are pointed out. So is one under a heading that has another date further along, as in `Ana color 7/1 85`, and `April 25` if that's over two weeks from the day before, since it may be a client. `1/2 head` isn't a date. A sheet's Date Booked or Created date is used only if it has no date for the visit or the payment. A line that's dated after today is refused.

**Days or months first.** Only the lines' own dates decide this. In a sheet, those are under its Date. With no column names, they're the dates that begin lines, or else any further along that aren't under a heading. One such as 12/14 settles it for its box. If they could all be read two ways, she's asked, and until she answers they go by the other box's dates, or else by her browser.

**Years.** If a box has dates with no year, she can choose one year for them all. Until she does, each is the latest that's no more than a month from now. Under a sheet's Date, `16 Feb 26` has its year.

**Weekdays.** A date whose weekday doesn't fit is pointed out, and so are the lines under it. Its weekday is one of three or more letters that comes before it on its line or just after it, or is under a column such as Day. `Feb 16 Sun Li 65` and `Feb 16 Sun 65` have a client called Sun.

**Morning or afternoon.** A time from 1:00 to 6:59 with no AM, PM or leading zero is in the afternoon, whether it's pasted or typed. In notes, one from 7:00 to 8:59 with none of those is in the evening if an earlier line of that day is at noon or later.

**A time or a price.** A figure such as `9.30`, at the start of a line or just after its date, is the time if the line has another amount. With no other, as in `9.30 Ana`, it's the price. A length such as `30 min` isn't an amount. Where that leaves a doubt, as in `Ana 9.30 65`, `12.50 + 2 tip` or `930 Ana 65`, the line is pointed out. On a statement, such a figure is the amount if the running balance bears that out, and the row is pointed out if its other figure may be a balance.

### Reading what was paid

**Card or cash.** Cash stands for anything that skips the processor, such as a transfer or a gift card. A payment with no method, or one that the page doesn't know, is taken to be by card. In notes, Cash, Venmo, Zelle and PayPal count before the amount as well as after it, though a capitalized Cash after a name is a surname. `Ana check 65` and `Ana gift card 65` are pointed out, as is a card beside any other way of paying. In a sheet, a method of Other is cash, and a cell that only names a way of paying counts under Paid, Notes and the like.

**Her own sums** are told from payments by their words, or else by their figures:
- In notes, a line with no time whose only words are ones such as total, day, week or month, perhaps with card or cash, is passed over. So is a sheet's Total row, with or without a date. `Ana 75 total` is a payment. A line that could be either, such as `Salon total 900`, `Takings 900`, `Tuesday 185` or `Balance from Ana 40`, is pointed out.
- In notes and sheets, a line with no client, service or time is pointed out if it's the sum of two or more named payments just above it, and has no heading just above it.
- Such a line, or one with no name but Card, Cash or Tips, is also pointed out if it's what that day's named clients above it paid in that way, with or without their refunds. A word such as Visa or Venmo stands for its way of paying, and a figure that doesn't say what it is may be any of the three.
- While a payment in one of those sums is itself pointed out, its amount isn't known. So a bare figure that's more than the rest of the payments just above is pointed out, and so is a Card, Cash or Tips line that's more than the rest of its day.

**Tips in notes.** `65 + 10 tip` is $75, and so is `75 incl 10 tip`, or the same with "including" or "includes". `65 (10 tip)` and `65 + 20% tip` are pointed out, with how to write them. So is `65 + 10 cash tip`, which needs a line for each way of paying.

**Other figures in notes.** A line with a figure that isn't added to its price, as in `$65 shampoo 20` or `930 Ana $65`, is pointed out. Written as `65 + 20`, it's added. A single digit is taken for a count, though, if it's 1, begins the line or comes before a plural, as in `2 foils`, and a figure that's joined to letters, such as `10N`, for a name. Nor is a percentage, an amount off, a list's numbering or a card's last four digits taken for money.

**Called off.** A sheet's row that's canceled, declined or unpaid is skipped, apart from any fee for calling off. It's pointed out instead if it also gives an amount as paid or is marked Paid. So is one with No under Paid, and any line of notes with an amount and such a word, or with "owes". A fee for calling off is a payment, unless it's waived, declined or unpaid. On a sheet's canceled or no-show row, that's the row's amount if its service is just such a fee, and it's the figure alone under a column such as Cancellation Fee, never the price. The row is pointed out if it only hints at a fee, or if such a column isn't one amount or stands beside a tip or a column for what was paid.

**Refunds.** A negative amount is a refund, and so is a row whose status or type is Refund. In notes, `(65)` and `65-` are pointed out unless the line says Refund. A positive amount that's marked Refunded or Partially refunded, in a sheet or in notes, doesn't say when the money went back. It's pointed out as needing a line for the sale and a line for the refund.

### Reading a sheet's columns

**Column names** may each have one digit, as in Card last 4. Several exports can be pasted together, and each is read by its own names. If anything above the first names reads as money, or has the wrong weekday or a date after today, the lines there are pointed out.

**A sheet's amount** is what was paid, as under Amount Paid, and is the price only if no column says that. A row that has a price and leaves that column blank is pointed out. So is one with a quantity over 1, if its amount would come from a Price or a Cost alone. An Amount, a Total Price, and a Price beside a Unit Price are for the whole row.

**A sheet's ways of paying.** Beside a Card column, one for any way of paying that skips the processor, such as Venmo, Check, Gift Card or Other Tender, is cash. A row is pointed out if these come to less than its total.

**A sheet's tips.** A tip is added to its row's payment, and to the card part if the row has both, unless the total or the price shows that it's already included. A Fee or a Subtotal stands for the price on a row that adds up with it, and so does what was bought, beside the ways of paying. A total is taken to include the tips, unless it's just the price with its tax and discount. A card tip goes on the card, and a cash tip beside a card payment is a cash payment of its own. A tip that's given only as a percentage is pointed out.

**A sheet's other columns.** A row with a figure in a column that isn't counted, such as Retail or Revolut, is pointed out with that column's name, unless something shows that the figure is in the payment already:
- A Total Paid, Total Collected or Total Charged does. So does any other total, or an Amount Paid, that's just the price, the tips and those figures together, and so does a total that stands beside the ways of paying, or beside no price other than a Subtotal or Gross.
- What was bought, as under Retail or Service, is taken to be in the columns for the ways of paying.
- Two or more columns that add up to the Amount on every row only itemize it, and a column such as a lone Card may repeat the payment.

A column is passed over if its name shows that it isn't a client's money, as Booking ID, Duration, Card Fee, Net Total and Commission do, though she may say that one is the card fee. A discount beside a bare price is pointed out. In a cell of text, a figure is noticed under Retail or Products as it would be in notes. Under other names it's noticed only if it has a currency's sign, and never in the service's name.

**Doubtful columns.** For each column that has rows pointed out in this way, a discount included, the form asks what to do, and those rows wait for her answer. Exports with different column names are asked about separately, and editing the names asks again.
- *Add it* adds the figure to the row's payment, or to its card part if it has two. A row whose total is shown to have the figure already stays as it is.
- *Take it off* makes that payment smaller, whatever the figure's sign, unless the price and the total show that it has come off already. A row is pointed out if that's more than was paid.
- *Ignore it* gives what deleting the column gives.

A column is also asked about if its figure may be a payment that's left blank, or the part that the ways of paying lack of their total, or if taking it off would show that the total has the tip. A cell that's to be added or taken off has to hold one amount, so `10%` and `2 gels at 20` are pointed out.

**Stated fees.** The form asks whether a sheet's column such as Fees or Processing Fee is the card fee, though not one such as Late Fee or Fee Rate. Until she says so, it's like any other column. Then its figure, whatever its sign, is the fee on that row's card payment, or on a refund the fee that came back. A blank means her rates, and a row that's all cash has no fee, whatever is in its cell. A row is pointed out if the cell isn't one amount, or is more than its card payment. If she says so of several columns, they're added up. If a row has two card payments, the larger has the whole fee. A stated fee stands until she corrects that payment's amount or sets its rate, so it comes back if she marks the payment as cash and then as card.

### Reading a statement

Money going out is skipped. A line that only states a balance or a total is passed over, and a dated one that merely begins like one is pointed out. So is money coming in whose status is Pending, Reverted, Failed or Declined. With no column for the status, that's a cell with just such a word, and with no column names, such a word anywhere on the row. The first of these that applies gives a row's direction:
1. A sign, a column for money in or out, or a type such as Deposit, Withdrawal, Debit or D.
2. The running balance, with or without column names. A row that lowers it by its own amount is money going out, whether the newest or the oldest comes first. Where a balance is given only now and then, it settles up to eight rows at a time, if they fit it in just one way.
3. A dash before the amount, if other rows have a plus.
4. If the paste has no signs, a heading such as Withdrawals above the row, or a word such as Purchase or Debit in it. A transfer to her debit card isn't spending.

**Where nothing shows the direction, a row stays a deposit,** and she has to set it aside. That's so for unsigned spending in a paste with no balances, just after rows that weren't copied, or on the oldest row, which has no balance before it.

### Finding the groups

**Schedules.** The page tries a cutoff every 15 minutes, delays of up to five days, four ways of treating weekends, and weekly payouts, on the latest 40 deposits. She can overrule it. It knows no bank holidays, and finds their batches as late ones. The schedule and the fee's small print are searched for with all her fees allowed for. An instant payout that she has confirmed is left out of the search for the schedule, along with its payments.

**Guesses.** A schedule is called a guess unless it explains at least three of the deposits that were tried, and more than half of them. The page says so at the delay, at any cutoff that's shown, in the list of schedules and on Outstanding. One that she chose is never a guess, and she can choose the guessed one as it is.

**Groups.** The page tries whole batches, runs of appointments, and up to two payments missing or released, from as much as 120 days before. Failing that, it offers the scheduled batch if that's within a fifth of the deposit. An outstanding payment of any age can be picked by hand. A *plain match* is a group that's exact and isn't flagged, and she can confirm those together.

**Sales at other rates.** If a deposit's scheduled batch isn't exact, the page tries up to three of its sales at other rates, leaving alone any with a stated fee or a rate that she set. It offers that only if it's exact, and then as a plain match. If several choices fit, it takes the one with the fewest such sales, and then the earliest, and the receipt says that another fits too. It tries the same on the payments that she picks by hand. Reopening a group forgets the page's choices, and keeps hers.

**Late batches.** For a deposit that isn't otherwise exact, whole batches that came up to two weeks late, or together, are tried in the same way, with up to three such sales among them all. They're offered only if they're exact, and flagged as they would be at the usual rate. They're passed over if one of the next twelve unmatched deposits would be exact with some of their payments, and has no others of the same amounts. So is a run that begins partway through one day's payout and ends partway through another's.

**Instant payouts.** She can enter a percentage for these. Their fee is nothing if the group would bring nothing. For a deposit that isn't otherwise exact, the page tries runs of unmatched payments, starting at the first that's due on its day, or the first due later. It offers that only if it's exact, and flags it. The rest of that batch is matched in its ordinary deposit, which isn't flagged for lacking them. Other rates are tried in both. Once she has entered the percentage, she can also mark a group as instant, or not, when she picks it by hand.

### Changing rates and payments

**Other rates.** Under *Card fee* she can enter, change and remove up to two rates beside her usual one, each with a name, a percentage and a fixed part. She can set or unset any card payment's rate. A confirmed group keeps each rate's name and figures, even if she removes the rate. Removing a rate unsets it outside confirmed groups, and in one as soon as it's reopened. A rate that she enters later never takes its place.

**Corrections.** Changing a payment's amount, method or rate undoes its group. She can also change its day, and change or clear its time, which is typed as in `5:30 PM` or `17:30`. That leaves it in its confirmed group, with the same verdict. The search, the picture, the due day, what's held back, Income's months and the download all go by the new day and time. If she changes only those two, she doesn't overwrite what another tab has meanwhile done to the other three, or the other way round. A correction takes one Undo.

**Refusals.** The page says why, and saves none of the correction, if the amount is blank or zero, the time isn't real, or the day is missing, isn't real, is before 2000 or is after today. It also refuses a day after that of a confirmed deposit that the payment would stay in, since no deposit holds a later payment. She can reopen that deposit first.

### Her figures

**Overdue payments.** These go by today's date. The page warns if the day that one was due is before the first deposit or after the last, or between two successive deposits that are more than seven days apart. A deposit that she has set aside counts for this, and the payment stays overdue.

**Outstanding refunds** are totaled apart from payments, on Outstanding and in Income's "Where it is", and the two are never netted there.

**Differences.** A group that's off can be confirmed, but is never called exact. Its difference counts in her income, on a line of its own.

**Money that may be counted twice.** If one or two outstanding payments or refunds, of any age up to a confirmed deposit's day, would make it exact, its receipt, Outstanding and Income name them and offer to reopen it. Each may have paid the group's fee, today's, or another of her rates. If just one or two were due on that day, the whole group is also tried afresh with them, as in *Pick by hand*. Those are named if they fit, or else the latest that do, along with any others of the same amount. Her income has both until she reopens the deposit, which is then searched for afresh. If that doesn't make it exact, she's told which payments to pick by hand. A receipt's own button, such as *Di paid by card*, also reopens its deposit, and one Undo takes back both.

**Fees.** A receipt names each fee that isn't the usual one, and gives an instant fee its own line. All these are fees, and never differences. Income shows instant fees apart, and counts each in its deposit's month, whether or not she has confirmed it yet. The download's last column names each card payment's rate, or says that its fee was stated, and each instant fee has a row.

## Limits

Each of these can still give her a wrong figure or lose some typing.

### In reading takings

- **Some lines are taken at their word.** Any line of notes with a name and one figure is a client, even `Rent 300`. `gel 20` under Notes is ignored. A method such as Revolut is a card, and PayPal is cash.
- **Some of her own sums are added as payments.** That happens to a bare sum, or a day's Card or Cash, if it leaves out the tips, has an unnamed payment in it, or comes above its clients.
- **Some unpaid visits count as paid.** That's so for a status of Rescheduled, Pending, Awaiting payment or just Cancellation, for Yes under a column such as Cancelled, and for `didn't show` or `IOU` in notes.
- **A fee for calling off is skipped with its row** unless the row or its column calls it a fee or a charge.
- **Some lines are misread, with no warning.** In notes, `80 + 10 tip (cash)` is all cash, `$20 x2` and `2 cuts $20 each` are $20, and a sale that mentions a refund is one. In a sheet, Yes under `Cash?` is ignored, and ditto marks can merge two rows.
- **A tip beside an Amount Paid is added to it** if no price shows that it's included. That's so once she ignores a price under a name such as Service Fee, or says that Fee is the card fee.
- **The form can describe a sum that it didn't make.** It says "Each amount is Amount Paid + Tip" even where the tip was already in the amount, and rightly wasn't added.
- **Some lines get the wrong day.** `Today`, `Yesterday`, `17.02` and `Feb 17 total 80` don't begin a new one, and `17.02` is also a payment. A client called Jan who paid $25 is a heading if `Jan 25` comes under `Jan 20`, so her money is lost and the lines under it move. A Last Visit Date or Payout Date wins if it's a sheet's first. With no column names, a shade or a shop such as `24/7` is taken for a line's date if it begins the line, comes before a statement's real date, or is on a line with no other date and no heading.
- **Some lines get the wrong time.** `1h30` or `rebook 10am` replaces a line's own time. An evening with nothing before it is the morning, as in a day whose first line is `7:00` or `5:30-7:00`, and so is `7:00` in a sheet. A sheet with an Appointment Date, and then a Payment Date and a Payment Time, gets the appointment's day and the payment's time.

### In reading deposits

- **Some rows become deposits though they aren't.** A printed statement's checks, fees and daily balances can, and so can a row of type D if another row has a sign.
- **A payout report gives its gross as the deposit,** if it has Gross Amount, Fees and Net Amount.
- **An instant transfer can be lost.** In a paste with no signs, `Square Instant Transfer debit card` is skipped as spending, since it doesn't say "to" the card.
- **A refund that the bank debits by itself** stays outstanding, as still to be taken, until she marks it as cash.

### In pasting again

- **The same visit can be added twice.** That happens if it comes from a source with other names or none, if she has mended its name in her notes, or if it's a client such as `@bea` or `-Ana` from her own download. It also happens if she adds a date with no year and then chooses another year for it. She has to delete one of the two.
- **A moved payment can swallow a real one.** Once she moves Cy's 2:00 payment of $120 to the next Tuesday, a new visit with that day, time and amount is taken for a repeat, and isn't added.
- **A sheet that was added before she named its fee column** keeps her rates, since pasting it again is a repeat.
- **Deleted lines aren't remembered,** so one comes back with an overlapping paste, or from a box that was kept.
- **The days that she pasted aren't remembered either.** If days are missing between two deposits that are at most seven days apart, their payments are overdue with no warning.

### In the search

- **A schedule that's called found can still be wrong,** as when takings have no times or some cash is marked as card. A guessed one still decides what's pending, overdue and held back. There's one schedule for the whole book, so after a change of schedule her earlier payments may show as held back.
- **Some exact groups aren't found.** The page misses two held payments that are released together, one with twenty unmatched payments after it, some late batches with payments missing, and a batch at the usual rate that's a full two weeks late. She can pick those by hand. It also misses a late or carried-over batch with the only refund that returned its fee, and she has no way to say that the fee came back.
- **Other rates are found only on up to three sales** of a deposit that's whole batches, or an instant payout. For a batch that came early by itself or over two weeks late, or one with a payment missing, she picks the payments by hand, and for a fourth sale she sets a rate. If she doesn't, three other sales may fit by luck. So may late batches, most of all while her usual fee is wrong, though those are flagged.
- **A shortfall can pass as other rates.** A deposit that's $1.00 short is a plain match if a few of its sales would cost just that much more at another rate. Of 300 made-up deposits that were each $1.00 short, 43 passed with one other rate, and 165 with two.
- **With weekly payouts, a second rate can hide a wrong or blank usual fee.** The page may then stop offering the right fee, put clients at a rate that they never paid, or find the wrong cutoff.
- **An instant payout is found only if it begins** with the first unmatched payment that's due on its day, or the first due later. Its fee has no minimum or fixed part.
- **A deposit that lacks a whole day's batch** is a plain match, though that day's payments are overdue.
- **Three missing payments can go unlisted.** Their deposit is offered the whole batch and flagged as short, but Outstanding doesn't have them, and may say that nothing is outstanding.
- **A large book is slow.** With three rates, instant payouts and nothing confirmed, a change took up to about 4 seconds in a made-up year, and about 7 in five years.

### In her figures

- **Money that's counted twice** has no warning if it takes three or more payments to explain a confirmed difference, or if the payment is still marked as cash, dated after the deposit, or suggested for another one. Nor has it if some of the group paid another rate and the payment wasn't due on that day. A warning may also fit by luck, since prices repeat.
- **Part of a payment that's kept back** is a confirmed difference, which lowers her income. It isn't outstanding, and the deposit that releases it matches nothing.
- **Some fees leave differences.** Monthly bills do, and so do fees that are rounded on a day's total. A sheet with a row for each service pays the fixed fee on every row, even if one card payment covered several.
- **Refunds can pass for money that she's owed.** Held back is net of any refund that was taken late, and the note to her processor asks when an overdue refund will be paid.

### In saving

- **Two tabs can overwrite each other.** If one has a payment open while the other corrects its amount, saving only a new method in the first puts the old amount back. Saving *Card fee* in one removes a rate that the other added while it was open.
- **Undo has no Redo.** One press too many can take back her last paste, whose box has been emptied.
- **What she hasn't added is lost at a reload.** A browser that's killed can also lose its last minute of saves.

## The code

    stet test       # runs the tests, some of them in Chromium
    stet prove      # proves the claims
    stet release    # writes the site to site/dist

The code is in site/src. store.stet holds what's saved, analysis.stet derives the rest from it, and views/ has the screens.

**reading/** turns pasted text into payments and deposits. Start at takings.stet or statement.stet.
- splitting.stet makes rows of the text, and sheet.stet finds any column names. diary.stet reads takings that have none.
- money_columns.stet says what a sheet's columns hold, and payments.stet adds up one row, with bills.stet and parts.stet. questions.stet has what she's asked about columns, and applies her answers.
- sums.stet knows her own sums by their words, and lines_above.stet by their figures. filing.stet checks each line's date.
- results.stet has what a reader returns, and troubles.stet has each reason to point out a line.

**rules/** has the book, the fees, the totals and the searches, with the longer proofs in rules/proofs/.
- discovery.stet searches for the schedule, with batches.stet and instant_payouts.stet. fee_search.stet searches for the fee, and rate_search.stet for sales at other rates.
- matcher.stet suggests the groups. tactics.stet has each way to find one, and turns.stet has the order in which they're tried.

**The tests** are in .tests files, named for a module or a subject. They share the helpers in reading/pastes.tests, rules/fixtures.tests and salon.tests. rules/processor.tests is the pretend processor, and readme.tests follows the example above.

The page uses Stet's look, data tables, dialogs, tabs, toasts, tooltips, uploads, icons and undo. *Pick by hand* is a list of checkboxes and not extra/data_table, since it's a short form that opens with some rows ticked and has nothing to sort. A receipt is a plain list for the same reason. The year, the columns and a payment's rate are chosen in plain selects and not widgets/combobox, since there's nothing to search. A payment's day is corrected in the browser's own date field. Its time is a text field, so that it's easy to clear on a phone and the page can say what's wrong with it. Dates and amounts are otherwise read by the page's own code, since extra/typed_date and extra/intl weren't in this copy of Stet.
