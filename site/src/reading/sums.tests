import ./pastes { Price, calendar, is_pointed_out, jotted, outcome, paid, pick, taken }
import ./takings

const labels: [Str] = [
  "Total", "Day total", "Week:", "MONTH", "Card total", "Total cash", "Cash for the day", "Weekly",
  "Today's total", "Grand total", "Sub-total", "Month to date", "This week so far", "Total for Dec",
  "Tuesday total", "December total", "Week of Dec 14 -", "Total tips", "End of day", "Balance",
]

// Some of these have a sum's word in them, and some have no ASCII letter.
const clients: [Str] = ["Ana", "Doris Day", "Weekes", "Зоя", "李", "Jo Totaly", "June Day"]

data Entry { is_sum: Bool, name: u8, cents: Price, says_total: Bool }

test "the sums in her notes add nothing, and hide no client" (entries: List<Entry>) {
  lines = entries.map(it => {
    name = pick(it.name, if it.is_sum { labels } else { clients })
    "{name} {jotted(it.cents)}{if it.says_total { " total" } else { "" }}"
  })

  expect paid("Dec 15 2026\n{lines.join("\n")}").map(it => it.0)
    == entries.filter(it => not it.is_sum).map(it => Int(it.cents))
}

test "the sums in a sheet add nothing, and hide no client" (entries: List<Entry>) {
  totals = labels.filter(it => it.lower_ascii().contains("total"))
  rows = entries.map(it => {
    "2026-12-15,{pick(it.name, if it.is_sum { totals[..] } else { clients })},{jotted(it.cents)}"
  })

  expect paid("Date,Client,Amount\n{rows.join("\n")}").map(it => it.0)
    == entries.filter(it => not it.is_sum).map(it => Int(it.cents))
}

test "a payment needs no name, and one with a time may be from someone called Day" {
  line =
    each("65", "Card 65", "65 cash", "9:00 Day 65", "9:00 65 total", "April 65 total", "Marc 65")
  expect paid("Dec 15 2026\n{line}").map(it => it.0) == [6_500]
}

test "a sheet's client or service may have a sum's word in it" {
  names = each("Ana,Total makeover", "Total Look Ltd,", "Day,Cut", "Ana,Day")
  expect paid("Date,Client,Service,Amount\n12/15,{names},65") == [(6_500, :card)]
}

test "a line that could be a sum or a client is pointed out" {
  line = each(
    "April total 900",
    "6:00 Day total 220",
    "Balance from Ana 40",
    "Tuesday: 185",
    "Day total before rent 185",
  )
  expect is_pointed_out("Dec 15 2026\n{line}")
  expect is_pointed_out("Client,Date,Amount\n{each("Week", "Total for Jo")},12/15,900")
}

type Letter = Int where 0 <= it < 26

test "whatever a total is called, it's never a payment" (letters: List<Letter>, cents: Price) {
  name = "Z{letters.map(it => "{Char(u8(97 + it))}").join("")}"
  for label in ["{name} total", "{name} subtotal:", "Takings", "Card sales", "Made", "Income"] {
    expect is_pointed_out("Dec 15 2026\n{label} {jotted(cents)}")
    expect is_pointed_out("Date,Client,Amount\n12/15,{label},{jotted(cents)}")
  }
}

test "her takings aren't a client, and nor is the salon's total" {
  expect is_pointed_out("Dec 15 2026\n{each("Salon total 900", "Takings 900")}")
}

test "a sum needs no date, and the dates in it don't end a heading" {
  expect paid("Month 900\nDec 15 2026\nWeek 12/7-12/12 900\nAna 65") == [(6_500, :card)]
  expect paid("Date,Client,Amount\nTotal,3 visits,900\n,Day total,900") == []
}

test "a heading that can't be read isn't passed over as a sum" {
  expect is_pointed_out("Dec 14 2026\nToday Dec 15")
}

test "a bare sum doesn't double her day" {
  text = each(
    "Feb 16 2026\n9:00 Ana 65\n10:00 Bo 80\n#",
    "Feb 16 2026\n9:00 Ana 65\n10:00 Bo 80\n= #",
    "Date,Client,Amount\n2026-02-16,Ana,65\n2026-02-16,Bo,80\n2026-02-16,,#",
  )
  expect outcome(text.replace("#", "145")) == ([6_500, 8_000], [4])
  expect outcome(text.replace("#", "40")) == ([6_500, 8_000, 4_000], [])
}

// With so few amounts, a line often equals a sum by chance.
type Few = Int where 1 <= it <= 6
type Jotting = named(Few) | bare(Few) | sum_of_last(Few)

// What's at the top, and how a named payment and a bare figure are written under it.
const layouts: [(Str, Str, Str)] = [
  ("Dec 15 2026", "9:00 Ana #", "#"),
  ("Dec 15 2026", "Зоя # cash", "= $#"),
  ("Dec 15 2026", "Ana #", "Card #"),
  ("My notes", "12/15 Ana #", "12/15 #"),
  ("Date,Client,Amount", "12/15,Ana,#", "12/15,,#"),
  ("Date,Time,Service,Amount", "12/15,9:00,Cut,#", "12/15,,-,#"),
  ("Date,Client,Card,Cash", "12/15,Ana,#,", "12/15,,,#"),
]

test "a bare figure is pointed out just if it adds up the named payments just above, or the day's" (
  jottings: List<Jotting>,
) {
  for (top, named, bare) in layouts {
    var lines: List<Text> = [top], above = List<Int>(), day_total = 0
    var counted = List<Int>(), pointed_out = List<Int>()
    for jotting in jottings {
      (wording, cents) = match jotting {
        :named(tens) => (named, tens * 1_000)
        :bare(tens) => (bare, tens * 1_000)
        :sum_of_last(count) => (bare, max(above.last_items(count).sum(), 500))
      }

      lines.push(wording.replace("#", jotted(cents)))
      sums = List.filled_by(max(above.size - 1, 0), start => above[start..].sum())

      // In the last layout, the clients pay by card and the bare figure is cash.
      is_day_total = cents == day_total and not top.ends_with("Cash")
      if wording == bare and (sums.has(cents) or is_day_total) {
        pointed_out.push(lines.size)
        continue
      }

      counted.push(cents)
      if wording == bare {
        above.clear()
      } else {
        above.push(cents)
        day_total += cents
      }
    }

    expect (bare, outcome(lines.join("\n"))) == (bare, (counted, pointed_out))
  }
}

test "her sum isn't added while a payment that's in it is left out" (prices: (Price, Price)) {
  (ana, bo, sum) = (jotted(prices.0), jotted(prices.1), jotted(prices.0 + prices.1))
  for text in [
    "Dec 15 2026\nAna {ana}\nBo {bo} (10 tip)\n{sum}",
    "Date,Client,Price,Auth\n12/15,Ana,{ana},\n12/15,Bo,{bo},88123\n12/15,,{sum},",
  ] {
    expect outcome(text) == ([Int(prices.0)], [3, 4])
  }
}

test "a figure with a name, a time or no named payments above it isn't their sum" {
  expect outcome("Date,Amount\n12/15,40\n12/15,40\n12/15,80") == ([4_000, 4_000, 8_000], [])
  last = each("Cy 145", "11:00 145", "Dec 16\n145")
  expect outcome("Dec 15\nAna 65\nBo 80\n{last}") == ([6_500, 8_000, 14_500], [])

  // This is less than Ana's alone, whatever Bo paid.
  expect outcome("Dec 15\nAna 65\nBo 80 (10 tip)\n40") == ([6_500, 4_000], [3])
}

test "a sum may have tips, refunds, both ways of paying and several days in it" {
  expect outcome("Dec 15\nAna 65 + 10 tip\nDec 16\nBo refund 20\nTotal 55\n55").1 == [6]
  expect outcome("Date,Client,Card,Cash\n12/15,Ana,65,10\n12/16,Bo,,20\n12/16,,65,30").1 == [4]
  expect outcome("Date,Client,Card,Cash\n12/15,Ana,65,10\n12/15,,75,").1 == []
}

test "a bare sum may have a Tips line in it, and may reach past a day's Card total" {
  expect outcome("Feb 16\n9:00 Ana 60\nTips 10\n70") == ([6_000, 1_000], [4])
  expect outcome("Feb 16\n9:00 Ana 60\n11:00 Bo 80\nFeb 17\n9:00 Cy 50\nCard 50\n190")
    == ([6_000, 8_000, 5_000], [6, 7])
}

test "her own sums aren't clients" {
  text = """
    Dec 15 2026
    9:00 Ana 65
    10:00 Bo 80 cash
    Cy 75 total
    Day total 220
    Card total 140
    Week: 900
    """
  expect taken(text) == [
    "Dec 15 9:00 AM Ana/ 65.00 card",
    "Dec 15 10:00 AM Bo/ 80.00 cash",
    "Dec 15 - Cy total/ 75.00 card",
  ]
  expect takings.read(text, calendar).skipped == 0
}
