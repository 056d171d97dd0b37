import ../rules/days
import ../rules/money
import ./pastes {
  Price, Tip, calendar, describe, is_pointed_out, jotted, lines_refused, paid, pick, taken,
}
import ./takings
import ./troubles

type Opening = Int where 7 * 60 <= it < 19 * 60

test "a line's time and price are told apart, however they're written" (
  minute: Opening,
  cents: Price,
  is_twelve_hour: Bool,
  style: (u8, u8, u8),
) {
  hour = if is_twelve_hour and minute >= 13 * 60 { minute / 60 - 12 } else { minute / 60 }
  time = "{hour}{pick(style.0, [".", ":"])}{(minute % 60).zero_pad(2)}"
  price = pick(style.1, [jotted(cents), "${jotted(cents)}", money.plain(cents)])
  text = pick(style.2, [
    "Dec 15 2026\n{time} Ana {price}",
    "Dec 15 2026\n- {time} Ana {price} card",
    "Tue Dec 15 {time} Ana {price}",
    "Ana 12/15 {time} {price}",
    "{time} 12/15 Ana {price}",
    "2026-12-15,{time},Ana,{price}",
  ])

  expect takings.read(text, calendar).items.map(it => "{it.minute else 0} {it.client} {it.amount}")
    == ["{minute} Ana {cents}"]
}

test "a figure that could be a time is the price if there's no other" {
  line =
    each("12.50 Flo", "12.50 Flo 30 min", "12.50 Flo 3 pm", "9.30 Flo 12.50", "$12.50 Flo 2 foils")
  expect paid("Dec 15 2026\n{line}") == [(1_250, :card)]
}

test "elsewhere in a line, a figure that could be the time or the price is pointed out" {
  line = each("Ana 9.30 65", "9.30 - 10.30 Ana 65", "12.50 Flo + 2 tip")
  expect is_pointed_out("Dec 15 2026\n{line}")
}

// In these, P is the price, T is the tip and S is their sum.
const clear_tips: [Str] = [
  "P + T tip", "P +T", "$P + $T tip", "P plus T tip", "P, T tip", "P tip T", "$P tipped T",
  "P (plus T tip)", "P + T tip (15%)", "P not including T tip", "P incl wash + T tip",
  "90 min P + T tip", "S incl T tip", "S including T tip", "S includes a $T tip", "S (incl. T tip)",
  "S (incl tip T)", "S (T tip included)", "S of which T tip", "S incl tip", "S incl 20% tip",
  "S including tax and T gratuity", "$S 90 min no tip", "cut + color 90 min $S (10% off)",
]

const unclear_tips: [Str] = [
  "P (T tip)", "P (tip T)", "P ($T tip)", "P ( T tip )", "P (T) tip", "P [T tip]", "P (+T)",
  "P tip:T", "P Ttip", "P+ T tip", "$P + 20% tip", "P + 20 % tip", "P 20 percent tip", "P + 20%",
  "P including wash, T tip", "incl T tip S", "P + T tip included",
]

fn note(wording: Str, price: Price, tip: Tip) -> Text {
  filled =
    wording.replace("P", jotted(price)).replace("T", jotted(tip)).replace("S", jotted(price + tip))
  "Dec 15 2026\n9:00 Ana {filled}"
}

test "a tip that's clearly written is counted once" (price: Price, tip: Tip) {
  for wording in clear_tips {
    expect (wording, paid(note(wording, price, tip))) == (wording, [(price + tip, :card)])
  }
}

test "any other tip is pointed out, with how to write it" (price: Price, tip: Tip) {
  for wording in unclear_tips {
    text = note(wording, price, tip)
    expect (wording, is_pointed_out(text)) == (wording, true)
    expect troubles.reason(takings.read(text, calendar).problems[0].trouble).contains("65 + 10 tip")
  }
}

test "two figures are added only if the line says that they go together" {
  line = each(
    "2 cuts $130 + tip",
    "9 Ana cut + color 120",
    "Ana 2 French tips $45",
    "930 Ana 75 incl tip",
    "Ana 65 + 10 cash tip",
  )
  expect is_pointed_out("Dec 15 2026\n{line}")
  expect paid("Dec 15 2026\nAna cut 65 + color 80\nBo 65 cash + 10 cash tip")
    == [(14_500, :card), (7_500, :cash)]
}

// In these, P is the price and T is something else that was sold.
const second_sales: [Str] = [
  "P shampoo T", "cut P, shampoo T.", "P (shampoo T)", "P [T shampoo]", "P retail:T", "P gel=T",
  "P and T for shampoo", "P card, shampoo T", "P incl tip (shampoo T)", "P + 5 tip (shampoo T)",
  "shampoo T, cut P", "(shampoo T) cut P",
]

// A figure of 1 is taken for a count.
type Small = Int where 2 <= it <= 19

test "a second sum of money is pointed out, whichever of the two looks more like money" (
  prices: (Price, Price),
  small: Small?,
  styles: (u8, u8),
) {
  second = small.map(it => it * 100) else Int(prices.1)
  written = [(Int(prices.0), styles.0), (second, styles.1)].map(((cents, style)) => {
    pick(style, [jotted(cents), "${jotted(cents)}", money.plain(cents)])
  })

  for wording in second_sales {
    line = wording.replace("P", written[0]).replace("T", written[1])
    expect (line, is_pointed_out("Dec 15 2026\n9:00 Ana {line}")) == (line, true)
  }
}

test "a small second sum isn't taken for a count" {
  expect is_pointed_out("Dec 15 2026\nAna $65 gel 8")
}

test "a count, a length, a shade or a card's digits isn't a second sum" {
  line = each(
    "Ana 2 foils $65",
    "Ana $65 x2",
    "Ana $65 (90 min)",
    "Ana 90min $65",
    "Ana 18\" extensions $65",
    "Ana 10N $65",
    "Ana $65 10% off",
    "Ana $65 visa 4242",
    "Ana $65 #1042",
    "12. Ana $65",
  )
  expect paid("Dec 15 2026\n{line}") == [(6_500, :card)]
}

fn times_in(text: Str) -> List<Text> {
  takings.read(text, calendar).items.map(it => days.show_time(it.minute else 0))
}

test "an evening client isn't put in the morning" {
  expect times_in("Feb 16\n7:30 Al 30\n5:30 Cy 80\n7:00 Di 90\nFeb 17\n8:00 Ed 40")
    == ["7:30 AM", "5:30 PM", "7:00 PM", "8:00 AM"]
}

type Daytime = Int where 7 * 60 <= it < 21 * 60

test "in a day's notes, each visit has its true time on a twelve-hour clock" (
  workdays: List<(Daytime, List<Daytime>)>,
  style: u8,
) {
  var lines = List<Text>(), truth = List<Text>()
  for at, (afternoon, others) in workdays.first_items(28) {
    lines.push("Dec {at + 1}")
    for minute in ([12 * 60 + afternoon % (7 * 60)] + others.map(it => Int(it))).sorted() {
      truth.push(days.show_time(minute))
      clock = Text(days.show_time(minute).cut(' ').0)
      lines.push(pick(style, [
        "{clock} Ana 65",
        "{clock.replace(":", ".")} Ana 65",
        "12/{at + 1} {clock} Ana 65",
        "Ana 65 at {clock}",
      ]))
    }
  }

  expect times_in(lines.join("\n")) == truth
}

test "after noon, only a bare 7:00 to 8:59 in notes moves to the evening" {
  expect times_in(
    "Dec 15\n12:00 A 5\n8:59 B 5\n9:00 C 5\n07:00 D 5\n7:00 am E 5\n7am F 5\n6:00-7:00 G 5"
  )[1..] == ["8:59 PM", "9:00 AM", "7:00 AM", "7:00 AM", "7:00 AM", "7:00 PM"]
  expect times_in("Dec 15\n11:59 A 5\n7:00 B 5") == ["11:59 AM", "7:00 AM"]
  expect times_in("Date,Time,Amount\n12/15,5:30,5\n12/15,7:00,5") == ["5:30 PM", "7:00 AM"]
}

test "the afternoon's line counts even if it's left out, or another day comes between" {
  above = each("5:30 Cy 80 (10 tip)", "1:00 lunch", "5:30 Cy 80\nDec 16\n9:00 Bo 40\nDec 15")
  expect times_in("Dec 15\n{above}\n7:00 Di 90").last() == "7:00 PM"
}

test "a time written with a point isn't the price" {
  expect taken("Dec 15 2026\n9.30 Ana 65\n2.15 Bo 80 cash\nFlo 12.50") == [
    "Dec 15 9:30 AM Ana/ 65.00 card",
    "Dec 15 2:15 PM Bo/ 80.00 cash",
    "Dec 15 - Flo/ 12.50 card",
  ]
}

test "a tip that's included isn't added, and one that's unclear isn't guessed at" {
  text = """
    Dec 15 2026
    9.30 Ana 65
    2.15 Bo 80 cash
    3:00 Rae 75 incl 10 tip
    4:00 Quin 65 (10 tip)
    5:00 Oz $65 + 20% tip
    Flo 12.50
    """
  expect takings.read(text, calendar).items.map(describe) == [
    "Dec 15 9:30 AM Ana/ 65.00 card",
    "Dec 15 2:15 PM Bo/ 80.00 cash",
    "Dec 15 3:00 PM Rae/ 75.00 card",
    "Dec 15 - Flo/ 12.50 card",
  ]
  expect lines_refused(text) == [5, 6]
}
