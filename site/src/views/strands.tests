import test_tabs { css }
import ../salon { open_salon, read }

with test_tabs

test "each deposit shows its amount and how well it was matched" {
  tab = open_salon()
  expect read(tab, ".deposit strong")
    == ["$189.48", "$194.35", "$67.51", "$165.28", "$160.41", "$500.00", "$248.07", "$194.65"]
  expect read(tab, ".deposit small")
    == ["Exact", "Exact", "Exact", "Exact", "Exact", "No match", "$9.74 over", "Exact"]
}

test "the chosen deposit's payments are lit, and the rest are told apart" {
  tab = open_salon()
  tab.click("Feb 26, $194.65, Exact")
  expect tab.attribute(css(".bundle.selected .dot"), "data-tip")
    == "Gus's $200.00 · Tue Feb 16, 12:00 PM · Matched to Feb 26"
  expect tab.attribute(css(".plot .overdue"), "data-tip")
    == "Jo's $60.00 · Wed Feb 17, 12:00 PM · Overdue, was due Feb 18"
  expect tab.attribute(css(".plot .pending"), "data-tip")
    == "Quin's $75.00 · Sat Feb 27, 10:00 AM · Pending, due Mar 1"
  expect tab.count(css(".plot .cash")) == 2 and tab.count(css(".plot .refund")) == 1
}

test "the cutoff is drawn between the payments on either side of it" {
  set_time_limit(120s)
  tab = open_salon()
  cutoff = tab.bounding_box(css(".cutoff")).x
  expect tab.bounding_box(css("[data-tip^=Hal]")).x < cutoff
  expect tab.bounding_box(css("[data-tip^=Kim]")).x > cutoff
}
