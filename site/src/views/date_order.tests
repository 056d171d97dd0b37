import test_tabs { open_tab }
import ../salon { choose_next_day, read }

with test_tabs

test "a shop called 24/7 doesn't move a deposit to January" {
  tab = open_tab("/")
  tab.paste(
    "Your bank deposits",
    """
      Date,Description,Amount
      02/01/2027,Square,252.79
      02/01/2027,24/7 Fitness,-30.00
      02/02/2027,Square,58.29
      """,
  )
  expect read(tab, ".understood strong") == ["2 deposits, Feb 1 to Feb 2, 2027"]
  expect tab.is_visible("3 April")
}

test "a shade such as 9/16 doesn't overrule her answer" {
  tab = open_tab("/")
  tab.paste(
    "Your takings",
    """
      Date,Client,Service,Amount
      01/02/2027,Ana,Toner 9/16,£60
      02/02/2027,Bo,Cut,£80
      """,
  )
  tab.paste("Your bank deposits", "2 Feb 2027 SumUp £58.29\n3 Feb 2027 SumUp £77.77")
  tab.click("3 April")
  tab.type("Card fee in percent", "2.6")
  tab.type("Plus, on each payment", "0.15")
  tab.click("Match them up")
  choose_next_day(tab)
  expect read(tab, ".payments small") == ["Mon Feb 1"]
  expect tab.is_visible("Confirm the 2 plain matches")
  expect read(tab, ".finding:last-child strong") == ["None found"]
}
