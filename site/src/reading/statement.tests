import ../rules/days
import ../rules/money

const calendar = Calendar { is_month_first: true, today: 20_826 }

fn credits(text: Str) -> List<Text> {
  pasted = read(text, calendar)
  expect pasted.problems == []
  pasted.items.map(it => "{days.show_date(it.day)} {money.plain(it.amount)} {it.memo}".trim())
}

test "a bank's CSV gives its deposits, and not its spending or its balance" {
  text = """
    Account 1234
    Posting Date,Description,Amount,Balance
    12/16/2026,"SQ *CHAIR, INC","1,204.50",3000.00
    12/17/2026,RENT,-900.00,2100.00
    Total,,304.50,
    """
  expect credits(text) == ["Dec 16 1204.50 SQ *CHAIR, INC"]
  expect read(text, calendar).skipped == 1
}

test "money in and out may have a column each, or a word to tell them apart" {
  columns = "Date\tDetails\tPaid out\tPaid in\n16 Dec 26\tSUMUP\t\t£63.16\n17 Dec 26\tSHOP\t£9.00\t"
  expect credits(columns) == ["Dec 16 63.16 SUMUP"]
  amounts = "Date,Debit Amount,Credit Amount\n12/16,,63.16\n12/17,9.00,"
  expect credits(amounts) == ["Dec 16 63.16"]
  worded = "Date;Amount;Debit/Credit\r\n2026-12-16;63,16;Credit\r\n2026-12-17;9,00;Debit"
  expect credits(worded) == ["Dec 16 63.16"]
}

test "lines with no column names are read by what's in them" {
  text = "Dec 16, 2026 Payout 88213 $1,204.50 $3,000.00\n12/17 412\n12/18 Coffee 4.50 DR"
  expect credits(text) == ["Dec 16 1204.50 Payout 88213", "Dec 17 412.00"]
  expect credits(`"12/16/2026","63.16","*","","SQUARE"`) == ["Dec 16 63.16 SQUARE"]
}

test "a line that can't be read is reported, and never guessed at" {
  problems = read("12/16 SQUARE\n\nSQUARE 63.16\n2026-12-16,1,204.50", calendar).problems
  expect problems.map(it => "{it.line} {it.reason.first_bytes(13)}")
    == ["1 has no amount", "3 has no date t", "4 has several a"]
  expect read("Date,Amount\n12/16,1,204.50", calendar).problems[0].text == "12/16,1,204.50"
}

test "a deposit that's only scheduled hasn't arrived" {
  expect read("Jan 8 63.16\nJan 9 63.16", calendar).problems.map(it => it.line) == [2]
}

test "no text makes the reader panic" (text: Text) { _ = read(text, calendar) }

test "a withdrawal isn't a deposit" {
  text = """
    Date,Type,Description,Amount
    12/17/2026,Deposit,Square,72.90
    12/18/2026,Withdrawal,Rent,300.00
    """
  expect credits(text) == ["Dec 17 72.90 Square"] and read(text, calendar).skipped == 1
}

test "a balance isn't a deposit, and nor is a row that lowers it" {
  lines: List<Text> = [
    "12/14/2026 Beginning Balance 1,000.00",
    "12/17/2026 Square Inc 72.90 1,072.90",
    "12/18/2026 Rent 300.00 772.90",
    "12/21/2026 Square Inc 63.16 836.06",
    "12/31/2026 Ending Balance 836.06",
  ]
  text = each(lines, lines.reversed()).join("\n")
  expect credits(text).sorted() == ["Dec 17 72.90 Square Inc", "Dec 21 63.16 Square Inc"]
  expect read(text, calendar).skipped == 1
}
