import test_tabs { BrowserTab, css, open_tab }
import ../salon {
  add_rate, at_on_file, at_usual, download, open_fees, open_next_day, open_with_rates, read,
  receipt, set_rate, the_day,
}

with test_tabs

// No choice of rates makes this exact.
fn open_short() -> BrowserTab { open_with_rates(the_day, "Feb 17 Square 252.00") }

const all_usual: List<Text> = ["$0.79 short", "Fees at 2.6% + $0.15 −$7.21", "Unexplained −$0.79"]

fn remove_rate(tab: BrowserTab) {
  open_fees(tab)
  tab.click("Remove rate 1")
  tab.click("Save")
}

test "she can enter up to two other rates, each with a name, and change or remove them" {
  tab = open_short()
  open_fees(tab)
  tab.click("Add another rate")
  expect tab.is_disabled("Save") and not tab.is_visible("Add another rate")
  tab.type("Name of rate 2", "Amex")
  tab.type("Percent of rate 2", "5")
  tab.type("Percent of rate 1", "3.9")
  tab.click("Save")
  tab.reload()
  expect read(tab, ".finding small")[2]
    == "On each payment · Card on file, 3.9% + $0.15 · Amex, 5% · Instant, 1.75%"
  remove_rate(tab)
  expect read(tab, ".finding small")[2] == "On each payment · Amex, 5% · Instant, 1.75%"
  tab.click("Undo")
  expect tab.has_text(css(".finding:nth-child(3)"), "Card on file")
}

test "a rate that she sets is on the receipt and in the download, until she unsets it" {
  set_time_limit(120s)
  tab = open_short()
  expect receipt(tab) == all_usual
  set_rate(tab, "Bo's $80.00", at_on_file)
  expect receipt(tab) == [
    "$0.07 short",
    "Fees at 2.6% + $0.15 −$4.98",
    "Bo at Card on file −$2.95",
    "Unexplained −$0.07",
  ]
  expect download(tab)[..2] == [
    "2027-02-16,9:00 AM,Ana,,Card,60.00,1.71,58.29,To confirm,2027-02-17,Usual rate",
    "2027-02-16,11:00 AM,Bo,,Card,80.00,2.95,77.05,To confirm,2027-02-17,Card on file",
  ]
  tab.click("Deposits")
  set_rate(tab, "Bo's $80.00", "Not set")
  expect receipt(tab) == all_usual
}

test "setting a rate reopens a confirmed group, and one Undo takes back both" {
  tab = open_short()
  tab.click("Confirm anyway")
  set_rate(tab, "Bo's $80.00", at_usual)
  expect read(tab, ".verdict .badge") == ["$0.79 short"]
  tab.click("Undo")
  expect read(tab, ".verdict .badge") == ["$0.79 short", "Confirmed"]
}

test "a removed rate is unset outside confirmed groups, and no new one takes its place" {
  tab = open_short()
  set_rate(tab, "Bo's $80.00", at_on_file)
  is_confirmed = each(false, true)
  if is_confirmed { tab.click("Confirm anyway") }
  kept = receipt(tab)
  remove_rate(tab)
  add_rate(tab, "Keyed in", "9")
  if is_confirmed {
    tab.click("Correct Bo's $80.00")
    expect read(tab, "dialog option").last() == "Card on file, which you removed"
    tab.click("Save")
    expect receipt(tab) == kept
    tab.click("Reopen")
  }

  expect receipt(tab) == all_usual
}

test "reopening a group keeps the rate that she set, at today's figures" {
  tab = open_short()
  set_rate(tab, "Bo's $80.00", at_on_file)
  tab.click("Confirm anyway")
  open_fees(tab)
  tab.type("Percent of rate 1", "3.9")
  tab.click("Save")
  expect receipt(tab).has("Bo at Card on file −$2.95")
  tab.click("Reopen")
  expect receipt(tab).has("Bo at Card on file −$3.27")
}

test "a rate that another tab removes while she edits it comes back as a new one" {
  first = open_short()
  set_rate(first, "Bo's $80.00", at_on_file)
  open_fees(first)
  remove_rate(open_tab("/"))
  first.click("Save")
  expect first.has_text(css(".finding:nth-child(3)"), at_on_file) and receipt(first) == all_usual
}

const bo_on_file: List<Text> = ["Fees at 2.6% + $0.15 −$4.98", "Bo at Card on file −$2.95"]

test "a batch that's short is a plain match once she enters the rate that explains it" {
  set_time_limit(120s)
  tab = open_next_day(the_day, "Feb 17 Square 252.07")
  expect receipt(tab)[0] == "$0.72 short"
  add_rate(tab, "Card on file", "3.5")
  expect receipt(tab) == ["Exact"] + bo_on_file
  expect read(tab, ".progress p, .rival") == ["1 left to confirm."]
  tab.click("Income")
  expect read(tab, ".statement dd") == ["$260.00", "$0.00", "$0.00", "−$7.93", "$252.07"]
}

test "the page leaves alone a sale whose rate she set" {
  tab = open_with_rates(the_day, "Feb 17 Square 252.07")
  set_rate(tab, "Bo's $80.00", at_usual)
  expect receipt(tab)[0] == "$0.72 short"
  set_rate(tab, "Bo's $80.00", "Not set")
  expect receipt(tab) == ["Exact"] + bo_on_file
}

test "of several choices, the one with the fewest sales is taken, and then the earliest" {
  (banked, fees) = each(
    ("232.23", ["Fees at 2.6% + $0.15 −$3.42", "Cy at Card on file −$4.35"]),
    ("232.77", ["Fees at 2.6% + $0.15 −$4.98", "Ana at Card on file −$2.25"]),
  )

  tab = open_with_rates(the_day.replace("Bo 80", "Bo 60"), "Feb 17 Square {banked}")
  expect receipt(tab) == ["Exact", fees[0], fees[1]]
  expect tab.has_text(css(".rival"), "Another choice of sales and rates fits too.")
  expect read(tab, ".progress p") == ["1 left to confirm."]
}

test "a confirmed group keeps a rate that the page found, until she reopens it" {
  tab = open_with_rates(the_day, "Feb 17 Square 252.07")
  tab.click("Confirm")
  confirmed = receipt(tab)
  expect confirmed == ["Exact", "Confirmed"] + bo_on_file
  open_fees(tab)
  tab.type("Percent of rate 1", "3.9")
  tab.click("Save")
  expect receipt(tab) == confirmed
  remove_rate(tab)
  expect receipt(tab) == confirmed
  tab.reload()
  expect receipt(tab) == confirmed
  tab.click("Reopen")
  expect receipt(tab)[0] == "$0.72 short"
}

test "payments that she picks by hand are at other rates only if that makes them exact" {
  tab = open_with_rates(the_day.replace("Feb 16", "Feb 2"), "Feb 22 Square 252.07")
  tab.click("Pick by hand")
  for whose in ["Bo's $80.00", "Cy's $120.00"] { tab.click(whose) }
  expect read(tab, ".running > *, .unusual")
    == ["2 ticked, worth $194.50 after fees", "Deposit is $57.57 over"]
  tab.click("Ana's $60.00")
  expect read(tab, ".running > *, .unusual")
    == ["3 ticked, worth $252.07 after fees", "Exact", "With Bo at Card on file."]
  tab.click("Confirm these")
  expect receipt(tab) == ["Exact", "Confirmed"] + bo_on_file
}

test "a batch that came late is found at another rate, and flagged as late" {
  set_time_limit(120s)
  banked = each("252.07", "252.00")
  tab = open_next_day(the_day.replace("Feb 16", "Feb 12"), "Feb 16 Square {banked}")
  add_rate(tab, "Card on file", "3.5")
  if banked == "252.00" {
    expect read(tab, ".deposit small") == ["No match"]
  } else {
    expect receipt(tab) == ["Exact"] + bo_on_file
    expect read(tab, ".note p") == ["Payments that were due on Mon Feb 15 came 1 day late."]
  }
}
