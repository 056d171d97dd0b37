import ../rules/fixtures { card_fee }
import ../rules/money
import ./pastes { calendar, outcome }
import ./takings

const the_day = "Dec 15\n9:00 Ana 60\n11:00 Bo 80\n2:00 Cy 120"

// Her income from a paste, and the numbers of the lines that are pointed out.
fn earned(text: Str) -> (Text, List<Int>) {
  pasted = takings.read(text, calendar)
  income =
    pasted.items.sum(it => if it.tender == :card { card_fee.net(it.amount) } else { it.amount })
  (money.plain(income), pasted.problems.map(it => it.line))
}

test "her card, cash and tip totals aren't clients" {
  expect earned("{the_day}\n3:00 Eve 40 cash\nCard 260\nCash 40\nTotal 300") == ("292.79", [6, 7])
  expect earned("Dec 15\n9:00 Ana 60 + 10 tip\n11:00 Bo 80 + 15 tip\nTips 25") == ("160.41", [4])
  sheet = """
    Date,Client,Amount,Method
    2026-12-15,Ana,60,Card
    2026-12-15,Eve,40,Cash
    2026-12-15,Bo,80,Card
    2026-12-15,,140,Card
    2026-12-15,,40,Cash
    """
  expect earned(sheet) == ("176.06", [5, 6])
}

test "such a line is still a payment if it isn't the total of named clients" {
  text =
    each("{the_day}\nCash 40", "{the_day}\nTips 25", "Dec 15\n65 card\n65 card\n40 cash\n40 cash")
  (counted, pointed_out) = outcome(text)
  expect counted.size == 4 and pointed_out == []
}
