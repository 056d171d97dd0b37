// Follows README.md's example, with the lines that it gives, and finds there each figure shown.
import test_tabs { css, wait }
import ./salon { open_with, read, show }

with test_tabs

const readme: Str = embed "../../README.md"

fn example() -> Str { readme.split_text("\n## ")[1] }

// Returns a text, once it's sure that the example has it.
fn told(text: Str) -> Text {
  expect (text, example().contains(text)) == (text, true)
  text
}

test "README.md's example runs as it's shown, on any later day" {
  set_time_limit(120s)
  wait(24h * each(0, 5, 282, 366, 3_653))
  blocks = example().split_text("```\n")
  expect example().contains("`2.6` under *Card fee in percent* and `0.15` under *Plus,")
  tab = open_with(blocks[1], blocks[3], percent: "2.6", fixed: "0.15")
  expect read(tab, "h1") == [told("4 of 4 deposits add up to the cent")]
  expect read(tab, ".finding strong")[..2] == [told("5:00 PM"), told("1 business day")]
  expect not tab.has_text(css(".findings"), "guess")

  expect read(tab, ".payments .client") == ["Ana", "Bo", "Cy"]
  expect read(tab, ".sum dd") == [told("$260.00"), "−{told("$7.21")}", told("$252.79")]
  tab.click("Dec 9, $111.71, Exact")
  expect read(tab, ".payments .client") == ["Di", "Flo"]

  tab.click(told("Confirm the 3 plain matches"))
  expect read(tab, ".payments .client") == ["Hal"]
  expect tab.has_text(css(".note"), told("Ivy's $100.00 isn't in this or any other deposit."))
  tab.click("Confirm")

  show(tab, "Outstanding")
  expect read(tab, "h1") == [told("$97.25 is still to reach your bank")]
  expect read(tab, ".overdue .who") == ["Ivy's $100.00"]

  show(tab, "Income")
  expect read(tab, "h1") == [told("You earned $632.94 after fees")]
  expect read(tab, ".statement dd")
    == [told("$610.00"), told("$40.00"), "$0.00", "−{told("$17.06")}", "$632.94"]
  expect read(tab, ".places dd")[0] == told("$495.69")
}
