import ../rules/fixtures { card_fee }
import ../rules/money
import ./pastes { calendar, jotted, outcome }
import ./takings

const the_day = "Dec 15\n9:00 Ana 60\n11:00 Bo 80\n2:00 Cy 120"

// Her income from a paste, and the numbers of the lines that are pointed out.
fn earned(text: Str) -> (Text, List<Int>) {
  pasted = takings.read(text, calendar)
  income =
    pasted.items.sum(it => if it.tender == :card { card_fee.net(it.amount) } else { it.amount })
  (money.plain(income), pasted.problems.map(it => it.line))
}

test "her card, cash and tip totals aren't clients" {
  expect earned("{the_day}\n3:00 Eve 40 cash\nCard 260\nCash 40\nTotal 300") == ("292.79", [6, 7])
  expect earned("Dec 15\n9:00 Ana 60 + 10 tip\n11:00 Bo 80 + 15 tip\nTips 25") == ("160.41", [4])
  sheet = """
    Date,Client,Amount,Method
    2026-12-15,Ana,60,Card
    2026-12-15,Eve,40,Cash
    2026-12-15,Bo,80,Card
    2026-12-15,,140,Card
    2026-12-15,,40,Cash
    """
  expect earned(sheet) == ("176.06", [5, 6])
}

test "such a line is still a payment if it isn't the total of named clients" {
  text =
    each("{the_day}\nCash 40", "{the_day}\nTips 25", "Dec 15\n65 card\n65 card\n40 cash\n40 cash")
  (counted, pointed_out) = outcome(text)
  expect counted.size == 4 and pointed_out == []
}

type Few = Int where 0 <= it <= 3
type Way = by_card | in_cash | in_tips

// A line of her own is the day's total so far, or misses it by a cent.
type Jotting = client(tens: Few, tip: Few, is_cash: Bool) | own(Way, is_total: Bool) | next_day

// What's at the top, a client by card and in cash, and her own line for each way. P is the price,
// T the tip and # the two together, or her figure.
const layouts: [(Str, List<Str>)] = [
  ("Notes", [" 9:00 Ana P + T tip", " Eve P + T tip venmo", " Card #", " Cash #", " Tips #"]),
  ("Notes", [" Ana # incl T tip", " Eve cash P tip T", " # card", " - # cash", " tip: #"]),
  (
    "Notes",
    [" Ana # (T tip included)", " Eve # incl T tip cash", " Cards: #", " CASH #", " # tips"],
  ),
  (
    "Date,Client,Amount,Tip,Method",
    [",Ana,P,T,Card", ",Eve,P,T,Cash", ",,#,,Card", ",,#,,Cash", ",,,#,"],
  ),
  (
    "Date,Client,Total,Tip,Method",
    [",Ana,#,T,Visa", ",Eve,#,T,Zelle", ",Card,#,,", ",Cash,#,,", ",Tips,#,,Card"],
  ),
  ("Date,Client,Card,Cash,Tips", [",Ana,P,,T", ",Eve,,P,T", ",,#,,", ",,,#,", ",,,,#"]),
]

test "a line of her own is pointed out just if it's what that day's clients paid in that way" (
  jottings: List<Jotting>,
) {
  for (top, wordings) in layouts {
    var lines: List<Text> = [top], day = 1, totals = [0, 0, 0]
    var counted = List<Int>(), pointed_out = List<Int>()
    for jotting in jottings.first_items(30) {
      match jotting {
        :next_day => (day, totals) = (day + 1, [0, 0, 0])
        :client(tens, dollars, is_cash) => {
          (price, tip, way) = (1_000 + tens * 1_000, dollars * 100, if is_cash { 1 } else { 0 })
          written = wordings[way].replace("P", jotted(price)).replace("T", jotted(tip))
          lines.push("12/{day}{written.replace("#", jotted(price + tip))}")
          counted.push(price + tip)
          totals[way] += price + tip
          totals[2] += tip
        }
        :own(way, is_total) => {
          if totals[Int(way)] == 0 { continue }
          cents = totals[Int(way)] + if is_total { 0 } else if way == :in_tips { 1 } else { -1 }
          lines.push("12/{day}{wordings[2 + Int(way)].replace("#", "${jotted(cents)}")}")
          if is_total { pointed_out.push(lines.size) } else { counted.push(cents) }
        }
      }
    }

    expect (lines, outcome(lines.join("\n"))) == (lines, (counted, pointed_out))
  }
}

test "a total is of its own way of paying, and a bare figure may be of any" {
  above = "Dec 15\nAna 60 + 10 tip\nEve 40 + 5 tip cash\nBo 80\nCy refund 20"
  for last in ["150", "130", "45", "15", "CC 130", "Card tips 10", "Cash tips 5", "Card tips 15"] {
    expect (last, outcome("{above}\n{last}").1) == (last, [6])
  }

  for last in ["Cash 150", "Card 45", "Tips 10", "Cash 15", "4:00 Cash 45", "Trim 45", "12/16 45"] {
    expect (last, outcome("{above}\n{last}").1) == (last, [])
  }
}

test "a payment called Cards is no more a client than one called Card" {
  expect outcome("Dec 15\nEve 10 cash\n{each("Card", "Cards")} 9\nCash 19").1 == []
}

test "her total isn't added while one of that day's clients is left out" {
  above = "Dec 15\nAna 60\nEve 40 cash\nBo 80 (10 tip)\nCard 20"
  expect outcome("{above}\nCard 150\nTips 10\nDec 16\nCard 150")
    == ([6_000, 4_000, 2_000, 15_000], [4, 6, 7])
}

test "a Gift card is in its day's total, though a Check may be the sum of the lines above it" {
  top = "Date,Client,Amount\n12/15,Ana,60\n12/15,Bo,80"
  expect outcome("{top}\n12/15,Gift card,40\n12/15,Card,180") == ([6_000, 8_000, 4_000], [5])
  expect outcome("{top}\n12/15,Check,140") == ([6_000, 8_000], [4])
}
