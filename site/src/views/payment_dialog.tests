import test_tabs { css }
import ../salon { open_salon, read }

with test_tabs

test "adding the forgotten tip makes the group exact" {
  tab = open_salon()
  tab.click("Feb 25, $248.07, $9.74 over")
  tab.click("Correct Pam's $95.00")
  expect tab.value("Amount with tip") == "95.00"
  tab.type("Amount with tip", "")
  expect tab.is_disabled("Save")
  tab.type("Amount with tip", "105")
  tab.click("Save")
  expect read(tab, ".verdict .badge") == ["Exact"]
  expect read(tab, ".sum dd") == ["$255.00", "−$6.93", "$248.07"]
}

test "changing a confirmed payment reopens its group, and Cancel changes nothing" {
  tab = open_salon()
  tab.click("Confirm")
  tab.click("Correct Bo's $80.00")
  expect tab.has_text(css("dialog"), "Changing its amount, method or rate reopens that group.")
  tab.type("Amount with tip", "81")
  tab.click("Cancel")
  expect read(tab, ".verdict .badge") == ["Exact", "Confirmed"]
  tab.click("Correct Bo's $80.00")
  expect tab.value("Amount with tip") == "80.00"
  tab.type("Amount with tip", "81")
  tab.click("Save")
  expect read(tab, ".verdict .badge") == ["$0.97 short"]
}

test "a deleted payment is gone until Undo" {
  tab = open_salon()
  tab.click("Correct Bo's $80.00")
  tab.click("Delete payment")
  expect tab.count(css(".plot .dot")) == 18
  tab.click("Undo")
  expect tab.count(css(".plot .dot")) == 19 and tab.count(css("dialog")) == 0
}
