import ../rules/days
import ../rules/money
import ./pastes { calendar }

fn credits(text: Str) -> List<Text> {
  pasted = read(text, calendar)
  expect pasted.problems == []
  pasted.items.map(it => "{days.show_date(it.day)} {money.plain(it.amount)} {it.memo}".trim())
}

test "a bank's CSV gives its deposits, and not its spending or its balance" {
  text = """
    Account 1234
    Posting Date,Description,Amount,Balance
    12/16/2026,"SQ *CHAIR, INC","1,204.50",3000.00
    12/17/2026,RENT,-900.00,2100.00
    Total,,304.50,
    """
  expect credits(text) == ["Dec 16 1204.50 SQ *CHAIR, INC"]
  expect read(text, calendar).skipped == 1
}

test "money in and out may have a column each, or a word to tell them apart" {
  columns = "Date\tDetails\tPaid out\tPaid in\n16 Dec 26\tSUMUP\t\t£63.16\n17 Dec 26\tSHOP\t£9.00\t"
  expect credits(columns) == ["Dec 16 63.16 SUMUP"]
  amounts = "Date,Debit Amount,Credit Amount\n12/16,,63.16\n12/17,9.00,"
  expect credits(amounts) == ["Dec 16 63.16"]
  worded = "Date;Amount;Debit/Credit\r\n2026-12-16;63,16;Credit\r\n2026-12-17;9,00;Debit"
  expect credits(worded) == ["Dec 16 63.16"]
}

test "lines with no column names are read by what's in them" {
  text = "Dec 16, 2026 Payout 88213 $1,204.50 $3,000.00\n12/17 412\n12/18 Coffee 4.50 DR"
  expect credits(text) == ["Dec 16 1204.50 Payout 88213", "Dec 17 412.00"]
  expect credits(`"12/16/2026","63.16","*","","SQUARE"`) == ["Dec 16 63.16 SQUARE"]
}

test "a line that can't be read is reported, and never guessed at" {
  problems = read("12/16 SQUARE\n\nSQUARE 63.16\n2026-12-16,1,204.50", calendar).problems
  expect problems.map(it => "{it.line} {troubles.reason(it.trouble).first_bytes(13)}")
    == ["1 has no amount", "3 has no date t", "4 has several a"]
  expect read("Date,Amount\n12/16,1,204.50", calendar).problems[0].text == "12/16,1,204.50"
}

test "a deposit that's only scheduled hasn't arrived" {
  expect read("Jan 8 63.16\nJan 9 63.16", calendar).problems.map(it => it.line) == [2]
}

test "no text makes the reader panic" (text: Text) { _ = read(text, calendar) }

test "a withdrawal isn't a deposit" {
  text = """
    Date,Type,Description,Amount
    12/17/2026,Deposit,Square,72.90
    12/18/2026,Withdrawal,Rent,300.00
    """
  expect credits(text) == ["Dec 17 72.90 Square"] and read(text, calendar).skipped == 1
}

test "a balance isn't a deposit, and nor is a row that lowers it" {
  lines: List<Text> = [
    "12/14/2026 Beginning Balance 1,000.00",
    "12/17/2026 Square Inc 72.90 1,072.90",
    "12/18/2026 Rent 300.00 772.90",
    "12/21/2026 Square Inc 63.16 836.06",
    "12/31/2026 Ending Balance 836.06",
  ]
  text = each(lines, lines.reversed()).join("\n")
  expect credits(text).sorted() == ["Dec 17 72.90 Square Inc", "Dec 21 63.16 Square Inc"]
  expect read(text, calendar).skipped == 1
}

// With so few amounts and days, balances repeat and rows share a day.
type Few = Int where 1 <= it <= 3

data Movement { is_out: Bool, size: Few, is_next_day: Bool, wording: u8 }

// The ways in which a statement shows which way the money went.
table Style      | names: Str {
  signs          | "Date,Description,Amount"
  types          | "Date,Description,Transaction Type,Amount"
  unnamed_types  | ""
  two_amounts    | "Date,Description,Withdrawal Amount,Deposit Amount"
  out_and_in     | "Date,Description,Out,In"
  named_balances | "Date,Description,Amount,Balance"
  balances       | ""
}

const out_types: [Str] = ["Withdrawal", "ATM Withdrawal", "DEBIT", "ACH_DEBIT", "Purchase"]
const in_types: [Str] = ["Deposit", "ACH Credit", "Debit card refund", "Check deposit"]

const balance_labels: [Str] = [
  "Beginning Balance", "Balance", "Balance brought forward", "Balance B/F", "Previous balance",
  "Opening balance - Salon Checking", "Daily ledger bal", "Checking balance",
]

fn written(style: Style, movement: Movement, amount: Str, balance: Str) -> Text {
  kind = pastes.pick(movement.wording, if movement.is_out { out_types } else { in_types })
  match style {
    :signs => ",Acme,{if movement.is_out { "-" } else { "" }}{amount}"
    :types | :unnamed_types => ",Acme,{kind},{amount}"
    :two_amounts | :out_and_in => if movement.is_out {
      ",Acme,{amount},"
    } else {
      ",Acme,,{amount}"
    }
    :named_balances => ",Acme,{amount},{balance}"
    :balances => " Acme {amount} {balance}"
  }
}

test "the deposits are just the money that came in, however the statement shows that" (
  movements: List<Movement>,
  style: Style,
  label: u8,
  is_newest_first: Bool,
) {
  var day = 20_000, balance = 10_000, came_in = List<(Int, Int)>()
  opening = pastes.pick(label, balance_labels)
  gap = if style is :signs { "," } else { ",," }
  var lines: List<Text> = ["{days.date_of(day)},{opening}{gap}100.00"]
  day += 1
  for movement in movements {
    if movement.is_next_day { day += 1 }
    cents = movement.size * 3_090
    balance += if movement.is_out { -cents } else { cents }
    if not movement.is_out { came_in.push((day, cents)) }
    rest = written(style, movement, money.plain(cents), money.plain(balance))
    lines.push("{days.date_of(day)}{rest}")
  }

  lines.push("{days.date_of(day)},Total deposits{gap}555.00")
  if is_newest_first { lines.reverse() }
  pasted = read("{style.names}\n{lines.join("\n")}", calendar)
  expect pasted.items.map(it => (Int(it.day), Int(it.amount))).sorted() == came_in.sorted()
  expect pasted.problems == [] and pasted.skipped == movements.count(it => it.is_out)
}

test "a balance shows the direction within one day, and when it's undated or overdrawn" {
  text = each(
    "12/17 Rent 300.00 772.90\n12/17 Square 72.90 1,072.90",
    "Opening balance 1,000.00\n12/16 Rent 300.00 700.00\n12/17 Square 72.90 772.90",
    "12/17 Square 72.90 100.00\n12/18 Rent 300.00 200.00 DR\n2027-01-31 Ending balance 200.00 DR",
    "12/18 Rent 300.00 772.90\n12/18 Dye 40.00 732.90\n12/17 Square 72.90 1,072.90",
  )
  expect credits(text) == ["Dec 17 72.90 Square"]
}

test "the rows under a heading such as Withdrawals are money going out" {
  text = "Withdrawals and debits\n12/16 Rent 300.00\nDeposits\n12/17 Square 72.90"
  expect credits(text) == ["Dec 17 72.90 Square"]
}

test "so are those whose column names follow such a heading, or have only Withdrawals" {
  text = each(
    "Withdrawals\nDate,Amount\n12/16,300.00\nDeposits\nDate,Amount\n12/17,72.90",
    "Date,Deposits\n12/17,72.90\nDate,Withdrawals\n12/16,300.00",
  )
  expect credits(text) == ["Dec 17 72.90"]
}

test "beside Withdrawals, money under a name that isn't known is pointed out" {
  pasted = read("Date,Withdrawals,Lodgements\n12/16,300.00,\n12/17,,72.90", calendar)
  expect pasted.skipped == 1 and pasted.problems.map(it => it.line) == [3]
}

test "a row stays a deposit unless something shows that it isn't" {
  text = each(
    "12/17 Rent 300.00\n12/18 Square balance transfer 72.90",
    "12/17 Square 72.90 1,072.90\n12/21 Square 63.16 1,145.80",
    "12/17 Square 63.16 1,126.32\n12/17 Square 63.16 1,063.16",
    "12/17 Square 72.90 1,072.90\n12/18 PayPal withdrawal 50.00 1,122.90",
    "12/17 Square 72.90\n12/18 PayPal withdrawal 50.00\n12/19 Rent -300.00",
    "Date,Details,Debit,Credit\n12/17,Square,,72.90\n12/18,PayPal withdrawal,,50.00",
  )
  expect credits(text).size == 2
}

test "the date's column is never the amount's" {
  expect credits("Date received,{each("Sum", "Sum received")}\n12/17,72.90") == ["Dec 17 72.90"]
}

type Clock = Int where 60 <= it < 24 * 60

test "a time isn't a deposit, and a small deposit isn't a time" (minute: Clock) {
  figure = "{minute / 60}.{(minute % 60).zero_pad(2)}"
  rest = each("Square 72.90", "Square 72.90 1,072.90")
  expect credits("12/17 {figure} {rest}") == ["Dec 17 72.90 Square"]

  balance = money.plain(100_000 + minute / 60 * 100 + minute % 60)
  expect credits("12/16 Balance 1,000.00\n12/17 {figure} Square {balance}")
    == ["Dec 17 {figure} Square"]
}

test "a row is pointed out if nothing shows whether it has a time or a balance" {
  text = each("12/17 12.50 1,012.50", "12/17 9.30 Square 72")
  expect read(text, calendar).items == [] and read(text, calendar).problems.size == 1
  expect credits("12/17 12.50 1,012.50\n12/18 72.90 1,085.40") == ["Dec 17 12.50", "Dec 18 72.90"]
  expect credits("12/17 Square 9.30 am 72.90") == ["Dec 17 72.90 Square"]
}

test "a minus sign that stands apart from its amount, or a D, is money going out" {
  text = each(
    "Dec 16 Square + $72.90\nDec 17 Rent - $300.00",
    "Date,Description,Amount,Debit/Credit\n12/16,Square,72.90,C\n12/17,Rent,300.00,D",
  )
  expect credits(text) == ["Dec 16 72.90 Square"]
}

// What's written around the amount, for money in and for money out.
const markings: [(Str, Str, Str)] = [
  ("", " Acme + $#", " Acme - $#"),
  ("", " Acme +#", " Acme – #"),
  ("", " Acme $#", " Acme − $#"),
  ("", " Acme $ #", " Acme -$ #"),
  ("", " - Acme - $#", " - Acme - -$#"),
  ("Date,Amount,Debit/Credit", ",#,C", ",#,D"),
  ("Date,Amount,D/C", ",#,C", ",#,D"),
  ("Date,Dr/Cr,Amount", ",Cr,#", ",Dr,#"),
]

test "the deposits are just the money that came in, however each amount is marked" (
  movements: List<(Bool, pastes.Price)>,
) {
  all = [(false, 7_290)].list() + movements.map(it => (it.0, Int(it.1)))
  for (names, money_in, money_out) in markings {
    lines = all.map(((is_out, cents)) => {
      "12/16{(if is_out { money_out } else { money_in }).replace("#", money.plain(cents))}"
    })

    pasted = read("{names}\n{lines.join("\n")}", calendar)
    expect (money_out, pasted.items.map(it => Int(it.amount)), pasted.problems)
      == (money_out, all.filter(it => not it.0).map(it => it.1), [])
  }
}

test "a deposit beside a debit of nothing isn't skipped as money going out" {
  expect credits("12/16 Square 0.00 466.92 1,466.92\n12/17 Rent 300.00 0.00 1,166.92")
    == ["Dec 16 466.92 Square"]

  // This could as well be nothing and a balance.
  pasted = read("12/16 Square 0.00 466.92", calendar)
  expect pasted.skipped == 0 and pasted.problems.size == 1
}

test "a withdrawal needs no sign, even if other rows have one" {
  expect credits("Date,Type,Amount\n12/18,ATM Withdrawal,40\n12/19,Fee,-4") == []
}

test "a balance that's only given now and then shows the direction of the rows before it" {
  lines: List<Text> = [
    "12/14 Balance 1,000.00",
    "12/17 Dye 40.00",
    "12/17 Square 72.90",
    "12/17 Rent 300.00 732.90",
  ]
  expect credits(each(lines, lines.reversed()).join("\n")) == ["Dec 17 72.90 Square"]

  // Either of these could be the one that went out.
  expect credits("12/14 Balance 100.00\n12/17 Acme 40.00\n12/17 Zenith 40.00 100.00").size == 2
}

test "the balance isn't taken for an amount that's written without cents" {
  text = "12/14 Balance 1,000.00\n12/18 Rent 300 700.00\n12/19 Square 50 750.00\n12/20 Ref 77 63.16"
  expect credits(text) == ["Dec 19 50.00 Square", "Dec 20 63.16 Ref 77"]
}

test "no jumble of likely pieces makes the reader panic" (jumble: List<u8>) {
  pieces: List<Str> = [
    "\n12/15", "\n12/16", "9.30", "am", "65", "0.00", "-1,000,000.00", "DR", "Balance", "\t", "\n",
  ]
  _ = read(jumble.map(it => pastes.pick(it, pieces)).join(" "), calendar)
}

test "a row that's pending or reverted isn't a deposit" {
  text = """
    Date,Description,Amount,Status
    2026-02-17,Square,72.90,Posted
    2026-02-18,Square,50.00,Reverted
    2026-02-26,Square,40.00,Pending
    """
  pasted = read(text, calendar)
  expect pasted.items.map(it => Int(it.amount)) == [7_290]
  expect pasted.problems.map(it => it.line) == [3, 4]
}

const arrived: [Str] = ["Posted", "Completed", "Cleared", ""]
const not_arrived: [Str] = ["Pending", "PENDING", "Reverted", "failed", "Declined", "(Pending)"]

data Attempt { cents: pastes.Price, is_out: Bool, has_arrived: Bool, status: u8 }

test "only money that arrived is a deposit, and any that didn't is pointed out" (
  attempts: List<Attempt>,
) {
  for (names, layout) in [
    ("Date,Description,Amount,Status", "12/16,Acme,#,@"),
    ("State,Started Date,Amount", "@,12/16,#"),
    ("Date,Amount,Transaction status", "12/16,#,@ at the bank"),
    ("Date,Description,Type,Amount", "12/16,Acme,@,#"),
    ("My bank", "12/16,Acme,#,@"),
    ("My bank", "@ 12/16 Acme #"),
  ] {
    var lines: List<Text> = [names], deposits = List<Int>(), pointed_out = List<Int>()
    for Attempt { cents, is_out, has_arrived, status } in attempts {
      amount = money.plain(if is_out { -cents } else { cents })
      word = pastes.pick(status, if has_arrived { arrived } else { not_arrived })
      lines.push(layout.replace("#", amount).replace("@", word))
      if is_out { continue }
      if has_arrived { deposits.push(cents) } else { pointed_out.push(lines.size) }
    }

    pasted = read(lines.join("\n"), calendar)
    expect (layout, pasted.items.map(it => Int(it.amount)), pasted.problems.map(it => it.line))
      == (layout, deposits, pointed_out)
  }
}

test "a description isn't a status, and a pending row isn't a title" {
  names = "Date,Description,Amount{each("", ",Status")}"
  expect credits("{names}\n12/16,Pending Solutions,72.90") == ["Dec 16 72.90 Pending Solutions"]
  expect read("12/16 Square 40.00 Pending\n{names}", calendar).problems.map(it => it.line) == [1]
}

test "an instant transfer to her debit card is a deposit" {
  text = "Dec 17 Square Instant Transfer to debit card 105.29\nDec 18 Debit card purchase Sally Beauty 45.10"
  expect credits(text) == ["Dec 17 105.29 Square Instant Transfer to debit card"]
}

const senders: [Str] = ["Square Instant Transfer", "SUMUP XFER", "Stripe cash out", "Instant pay"]

const her_cards: [Str] = [
  "debit card",
  "Debit",
  "your debit card",
  "Visa Debit 4412",
  "linked business debit card",
]

// In these, # is her card.
const spending: [Str] = [
  "# purchase Sally Beauty", "Sally Beauty #", "Sally Beauty charged to #", "Transfer from #",
  "Transfer to Jo with #", "Transfer to Jo #", "Withdrawal, transfer to #",
]

test "with no signs, what's sent to her card comes in, and what's spent with it goes out" (
  rows: List<(Bool, u8, u8, pastes.Price)>,
) {
  for (names, layout) in [("My bank", "12/16 @ #"), ("Date\tDescription\tAmount", "12/16\t@\t#")] {
    lines = rows.map(((is_out, wording, card, cents)) => {
      memo = if is_out {
        pastes.pick(wording, spending)
      } else {
        "{pastes.pick(wording, senders)} to #"
      }

      layout
        .replace("#", money.plain(cents))
        .replace("@", memo.replace("#", pastes.pick(card, her_cards)))
    })

    pasted = read("{names}\n{lines.join("\n")}", calendar)
    expect (lines, pasted.items.map(it => Int(it.amount)), pasted.problems)
      == (lines, rows.filter(it => not it.0).map(it => Int(it.3)), [])
  }
}
