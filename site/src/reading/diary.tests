import ../rules/money
import ./pastes { Price, calendar, is_pointed_out, jotted, paid, pick }
import ./takings

type Opening = Int where 7 * 60 <= it < 19 * 60

test "a line's time and price are told apart, however they're written" (
  minute: Opening,
  cents: Price,
  is_twelve_hour: Bool,
  style: (u8, u8, u8),
) {
  hour = if is_twelve_hour and minute >= 13 * 60 { minute / 60 - 12 } else { minute / 60 }
  time = "{hour}{pick(style.0, [".", ":"])}{(minute % 60).zero_pad(2)}"
  price = pick(style.1, [jotted(cents), "${jotted(cents)}", money.plain(cents)])
  text = pick(style.2, [
    "Dec 15 2026\n{time} Ana {price}",
    "Dec 15 2026\n- {time} Ana {price} card",
    "Tue Dec 15 {time} Ana {price}",
    "Ana 12/15 {time} {price}",
    "{time} 12/15 Ana {price}",
    "2026-12-15,{time},Ana,{price}",
  ])

  expect takings.read(text, calendar).items.map(it => "{it.minute else 0} {it.client} {it.amount}")
    == ["{minute} Ana {cents}"]
}

test "a figure that could be a time is the price if there's no other" {
  line = each("12.50 Flo", "12.50 Flo 30 min", "12.50 Flo 3 pm", "9.30 Flo 12.50", "$12.50 Flo 2")
  expect paid("Dec 15 2026\n{line}") == [(1_250, :card)]
}

test "elsewhere in a line, a figure that could be the time or the price is pointed out" {
  line = each("Ana 9.30 65", "9.30 - 10.30 Ana 65", "12.50 Flo + 2 tip")
  expect is_pointed_out("Dec 15 2026\n{line}")
}
