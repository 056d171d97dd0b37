import test_tabs { BrowserTab, css }
import ../reading/dates { Calendar }
import ../reading/takings
import ../rules/days
import ../rules/fixtures { card_fee }
import ../rules/money
import ../rules/processor { pay_on_time }
import ../rules/schedule { Schedule }
import ../salon { choose_next_day, open_with, read, show }

with test_tabs

// Whether the delay and Outstanding each say that the schedule is a guess.
fn says_guess(tab: BrowserTab) -> [Bool; 2] {
  show(tab, "Deposits")
  at_delay = tab.has_text(css(".finding:nth-child(2)"), "guess")
  show(tab, "Outstanding")
  [at_delay, tab.has_text(css(".screen"), "guess")]
}

test "a delay that explains nothing is called a guess, until she chooses one" {
  tab = open_with(
    "Feb 16\nAna 60\nBo 80\nCy 120\nFeb 17\nDi 50\nEd 65\nFlo 95\nFeb 18\nGus 70\nHal 110\nIvy 45\nFeb 19\nJo 130\nKim 80\nFeb 23\nLu 75",
    "Feb 17 Square 136.06\nFeb 18 Square 228.44\nFeb 19 Square 267.40\nFeb 22 Square 247.92",
  )
  expect says_guess(tab) == [true, true]
  show(tab, "Deposits")
  choose_next_day(tab)
  expect says_guess(tab) == [false, false]
  expect read(tab, ".overdue .who") == ["Lu's $75.00"]
}

test "a schedule is found once it explains three deposits, and more than half" {
  (more, explained, is_guess) = each(
    ("", "3 of 3", false),
    ("Feb 23 Square 10.00\nFeb 24 Square 11.00\nFeb 25 Square 12.00", "3 of 6", true),
    ("Feb 23 Square 48.55\nFeb 24 Square 11.00\nFeb 25 Square 12.00", "4 of 6", false),
  )
  tab = open_with(
    "Feb 16\nAna 60\nFeb 17\nBo 80\nFeb 18\nCy 120\nFeb 22\nDi 50\nFeb 23\nEd 65\nFeb 24\nFlo 95",
    "Feb 17 Square 58.29\nFeb 18 Square 77.77\nFeb 19 Square 116.73\n{more}",
  )
  expect read(tab, ".finding strong")[1] == "1 business day"
  tab.click(css(".finding:first-child"))
  expect read(tab, ".fits strong") == ["This explains {explained}"]
  tab.click("Close")
  expect says_guess(tab) == [is_guess, is_guess]
}

// What's shown of the schedule: the delay, the dialog's count, any cutoff, and Outstanding.
fn mentions(tab: BrowserTab) -> List<Text> {
  show(tab, "Deposits")
  cards = read(tab, ".finding")
  var found = [cards[1]].list() + read(tab, ".axis strong")
  if not cards[0].contains("Not found") { found.push(cards[0]) }
  tab.click(css(".finding:first-child"))
  found.append(read(tab, ".fits"))
  tab.click("Close")
  show(tab, "Outstanding")
  found + read(tab, ".screen")
}

test "however many deposits fit, too few is a guess wherever it's shown, and her choice never is" {
  set_time_limit(120s)
  (fitting, stray) = (each(0..=4), each(0..=4))

  // She has a client on each side of a 5 PM cutoff, from Monday to Thursday.
  workdays = [1, 2, 3, 4, 8, 9, 10, 11]
  taken = workdays.map(day => "Feb {day}\n10:00 Ana {40 + 7 * day}\n6:00 Bo {day * day + 20}")
  payments = takings.read(taken.join("\n"), Calendar { is_month_first: true, today: 20_878 }).items
  truth =
    pay_on_time(payments, card_fee, Schedule { cutoff: 17 * 60, delay: 1, rhythm: :with_friday })
  banked = List.filled_by(fitting + stray, at => {
    "{days.date_of(truth[at].day)} {money.plain(if at < fitting { truth[at].amount } else { 99_900 })}"
  })

  tab = open_with(taken.join("\n"), banked.join("\n"))
  is_guess = fitting < 3 or fitting <= stray
  for shown in mentions(tab) { expect (shown, shown.contains("guess")) == (shown, is_guess) }
  if is_guess {
    show(tab, "Deposits")
    tab.click(css(".finding:first-child"))
    tab.click("Use this schedule")
    for shown in mentions(tab) { expect (shown, shown.contains("guess")) == (shown, false) }
  }
}
