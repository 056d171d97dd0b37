import test_tabs { BrowserTab, css }
import ../salon { open_next_day, open_salon, open_with, read, the_day }

with test_tabs

test "each deposit shows its amount and how well it was matched" {
  tab = open_salon()
  expect read(tab, ".deposit strong")
    == ["$189.48", "$194.35", "$67.51", "$165.28", "$160.41", "$500.00", "$248.07", "$194.65"]
  expect read(tab, ".deposit small")
    == ["Exact", "Exact", "Exact", "Exact", "Exact", "No match", "$9.74 over", "Exact"]
}

test "the chosen deposit's payments are lit, and the rest are told apart" {
  tab = open_salon()
  tab.click("Feb 26, $194.65, Exact")
  expect tab.attribute(css(".bundle.selected .dot"), "data-tip")
    == "Gus's $200.00 · Tue Feb 16, 12:00 PM · Matched to Feb 26"
  expect tab.attribute(css(".plot .overdue"), "data-tip")
    == "Jo's $60.00 · Wed Feb 17, 12:00 PM · Overdue, was due Feb 18"
  expect tab.attribute(css(".plot .pending"), "data-tip")
    == "Quin's $75.00 · Sat Feb 27, 10:00 AM · Pending, due Mar 1"
  expect tab.count(css(".plot .cash")) == 2 and tab.count(css(".plot .refund")) == 1
}

test "the cutoff is drawn between the payments on either side of it" {
  set_time_limit(120s)
  tab = open_salon()
  cutoff = tab.bounding_box(css(".cutoff")).x
  expect tab.bounding_box(css("[data-tip^=Hal]")).x < cutoff
  expect tab.bounding_box(css("[data-tip^=Kim]")).x > cutoff
}

// The least room between any two labels, in pixels.
fn least_gap(tab: BrowserTab, labels: Str = ".axis .plot > *, .axis .bank") -> F64 {
  boxes = tab.bounding_boxes(css(labels))
  var least = 1_000.0
  for at, a in boxes {
    for b in boxes[at + 1..] {
      least = min(least, max(a.x - b.x - b.width, b.x - a.x - a.width))
    }
  }

  least
}

test "the hours above a short day stand apart on a phone" {
  set_time_limit(120s)
  tab = open_next_day(the_day, "Feb 17 Square 252.79")
  tab.resize(390, 800)
  expect read(tab, ".axis .plot > *").size >= 3
  expect least_gap(tab) >= 8.0
}

test "the hours and the cutoff stand apart, whatever her day and however wide the window" {
  set_time_limit(120s)
  (first, last) = each(("9:00", "2:00"), ("7:00", "8:30 PM"), ("0:10", "11:30 PM"))
  tab = open_with("Feb 16\n{first} Ana 60\n{last} Bo 80", "Feb 17 Square 136.06")
  for cutoff in ["10:45 AM", "12:45 PM", "4:15 PM", "midnight"] {
    tab.click(css(".finding:first-child"))
    tab.type("Cutoff", cutoff)
    tab.click("Use this schedule")
    for width in [360, 390, 560, 660, 920, 1_000, 1_280] {
      tab.resize(width, 800)
      labels = read(tab, ".axis .plot > *")
      expect (cutoff, width, labels, labels.size > 1 and least_gap(tab) >= 6.0)
        == (cutoff, width, labels, true)
    }
  }
}

test "so do the hours under the map of schedules" {
  set_time_limit(120s)
  tab = open_with(the_day, "Feb 17 Square 252.79")
  tab.resize(360, 800)
  tab.click(css(".finding:first-child"))
  for cutoff in ["12:15 AM", "6:45 AM", "7:00 AM", "5:00 PM"] {
    tab.type("Cutoff", cutoff)
    expect least_gap(tab, labels: ".hours small") >= 6.0
  }
}
