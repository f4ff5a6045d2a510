import test_tabs { BrowserTab, css, open_tab, role }
import ../rules/samples { awa, binta, pledge, recite, three_members }
import ./calendar { wait_until }
import ./steps {
  entries, fill_in, gaps, log_recitation, move_to_march, open_with, problem, progress, today,
}

with test_tabs

test "a recitation closes its gap, clears the form and is there after a reload" {
  tab = open_with(three_members())
  log_recitation(tab, "awa", "1-2, 5b")
  expect tab.is_visible("Awa recited Hizb 1–2, 5 (2nd half).")
  expect tab.value("Member") == "" and tab.value("Hizb numbers") == ""
  tab.reload()
  expect progress(tab) == "2½ of 60 hizb recited"
  expect gaps(tab) == ["Open: Hizb 3–4, 5 (1st half), 6–60"]
}

test "pledging all of a reading completes none of it" {
  tab = open_with(three_members())
  tab.click("Pledged")
  fill_in(tab, "Awa", "1-60")
  tab.click("Log the pledge")
  expect progress(tab) == "0 of 60 hizb recited"
  expect gaps(tab) == ["Pledged: Hizb 1–60"]
  expect tab.is_visible("0 readings complete")
}

test "the form says which part is a repeat, and the next reading then has it" {
  var record = three_members()
  recite(edit record, binta, "5a", today)
  tab = open_with(record)
  fill_in(tab, "Awa", "5-6")
  expect tab.texts(css(".placing li")) == [
    "Hizb 5 (2nd half), 6 counts toward reading 1.",
    "Hizb 5 (1st half) is carried into reading 2.",
  ]

  tab.click("Log the recitation")
  expect progress(tab) == "2 of 60 hizb recited"
  tab.click("Reading 2")
  expect progress(tab) == "½ of 60 hizb carried forward"
}

test "a member is offered the first gaps that nobody has pledged, at their pace" {
  var record = three_members()
  recite(edit record, awa, "1-2", today - 1)
  pledge(edit record, binta, "3", today + 2)
  tab = open_with(record)
  tab.click("Pledged")
  fill_in(tab, "Awa", "")
  tab.click("Hizb 4–5")
  expect tab.texts(css(".placing li")) == ["Hizb 4–5 will be awaited for reading 1."]
  tab.click("Log the pledge")
  expect gaps(tab) == ["Open: Hizb 6–60", "Pledged: Hizb 3–5"]

  fill_in(tab, "Binta", "")
  expect tab.is_visible("At their usual pace, there’s nothing more to propose by that day.")
}

test "a pledge that's due in a week is offered a week's worth" {
  var record = three_members()
  recite(edit record, awa, "1-7", today)
  tab = open_with(record)
  tab.click("Pledged")
  fill_in(tab, "Awa", "")
  expect tab.texts(css(".suggestions button")) == ["Hizb 8–14"]
  tab.type("Due by", "2027-03-09")
  expect tab.texts(css(".suggestions button")) == ["Hizb 8–16"]
}

test "a member's pledge is one click away, and reciting part of it leaves the rest" {
  var record = three_members()
  pledge(edit record, binta, "3-4", today)
  tab = open_with(record)
  fill_in(tab, "Binta", "")
  tab.click("Hizb 3–4")
  expect tab.value("Hizb numbers") == "3-4"
  log_recitation(tab, "Binta", "3")
  expect gaps(tab) == ["Open: Hizb 1–2, 5–60", "Pledged: Hizb 4"]
}

test "each mistake is explained, and nothing is logged" {
  tab = open_with(three_members())
  log_recitation(tab, "Nobody", "1")
  expect problem(tab) == "Choose a member from the list."
  log_recitation(tab, "Awa", "")
  expect problem(tab) == "Enter the numbers of the portions."
  log_recitation(tab, "Awa", "1, 61")
  expect problem(tab) == "There’s no hizb 61. They go from 1 to 60."
  tab.type("Recited on", "2027-03-02")
  expect problem(tab) == ""
  log_recitation(tab, "Awa", "1")
  expect problem(tab) == "That day hasn’t come yet. Log it as a pledge instead."
  tab.type("Recited on", "")
  tab.click("Log the recitation")
  expect problem(tab) == "Enter a date."
  expect gaps(tab) == ["Open: Hizb 1–60"] and tab.value("Hizb numbers") == "1"
}

test "the same report entered twice is only counted if the secretary says so" {
  tab = open_with(three_members())
  log_recitation(tab, "Awa", "1")
  log_recitation(tab, "Awa", "1")
  tab.click("Cancel")
  expect not tab.is_visible(role(:link, "Reading 2"))
  tab.click("Log the recitation")
  tab.click("Log it again")
  expect tab.is_visible(role(:link, "Reading 2"))
}

test "a name is completed from the list, or added to it" {
  tab = open_with(three_members())
  tab.type("Member", "bin")
  tab.press("enter")
  expect tab.value("Member") == "Binta"
  tab.type("Member", "A\u{200e}wa")
  expect tab.texts(role(:option)) == ["Awa"]
  tab.type("Member", "Daouda ")
  tab.click("Add “Daouda” as a new member")
  tab.type("Hizb numbers", "9")
  tab.click("Log the recitation")
  expect tab.is_visible("Daouda recited Hizb 9.")
}

test "changes are undone one at a time, from the toast or the top bar" {
  tab = open_with(three_members())
  log_recitation(tab, "Awa", "1")
  log_recitation(tab, "Binta", "2-3")
  tab.click("Undo")
  expect progress(tab) == "1 of 60 hizb recited"
  tab.click("Undo the last change")
  expect progress(tab) == "0 of 60 hizb recited"
  expect tab.is_disabled("Undo the last change")
}

test "two tabs keep each other's entries, and neither can undo the other's" {
  first = open_with(three_members())
  second = open_tab("/")
  fill_in(second, "Binta", "2")
  log_recitation(first, "Awa", "1")
  second.click("Log the recitation")
  expect gaps(first) == ["Open: Hizb 3–60"] and gaps(second) == gaps(first)
  expect first.is_disabled("Undo the last change") and not first.is_visible("Undo")
}

test "a tab that's left open overnight moves on to the new day" {
  wait_until("2027-03-01", at: "23:59:00")
  var record = three_members()
  pledge(edit record, awa, "1", today)
  tab = open_with(record)
  expect gaps(tab) == ["Open: Hizb 2–60", "Pledged: Hizb 1"]
  wait_until("2027-03-02", at: "00:01:00")
  expect gaps(tab) == ["Open: Hizb 2–60", "Late: Hizb 1"]
  expect tab.value("Recited on") == "2027-03-02"
}

test "a day that's been typed isn't replaced at midnight" {
  wait_until("2027-03-01", at: "23:59:00")
  tab = open_with(three_members())
  fill_in(tab, "Awa", "1")
  tab.type("Recited on", "2027-02-20")
  wait_until("2027-03-02", at: "00:01:00")
  tab.click("Log the recitation")
  expect entries(tab) == ["Feb 20, 2027 Awa Hizb 1 Reading 1"]
}

test "a day that was typed for yesterday's last entry isn't kept for today's first" {
  wait_until("2027-03-01", at: "23:59:00")
  tab = open_with(three_members())
  tab.type("Recited on", "2027-02-20")
  log_recitation(tab, "Awa", "1")
  wait_until("2027-03-02", at: "00:01:00")
  expect tab.value("Recited on") == "2027-03-02"
}

test "the same passage on another day is logged without a question" {
  var record = three_members()
  recite(edit record, awa, "1", today - 1)
  tab = open_with(record)
  log_recitation(tab, "Awa", "1")
  expect tab.is_visible(role(:link, "Reading 2"))
}

test "someone else's pledge holds back a second pledge, but not a recitation" {
  var record = three_members()
  pledge(edit record, binta, "3", today)
  tab = open_with(record)
  fill_in(tab, "Awa", "3")
  expect tab.texts(css(".placing li")) == ["Hizb 3 counts toward reading 1."]
  tab.click("Pledged")
  expect tab.texts(css(".placing li")) == ["Hizb 3 will be awaited for reading 2."]
}

test "the form names the reading that an earlier day puts an entry in" {
  var record = three_members()
  recite(edit record, binta, "5", today)
  pledge(edit record, binta, "6", today + 30)
  tab = open_with(record)
  fill_in(tab, "Awa", "5")
  tab.type("Recited on", "2027-02-20")
  expect tab.texts(css(".placing li")) == ["Hizb 5 counts toward reading 1."]
  tab.click("Pledged")
  fill_in(tab, "Awa", "6")
  expect tab.texts(css(".placing li")) == ["Hizb 6 will be awaited for reading 1."]
}

// What can happen while an entry is half made.
type Meanwhile = midnight | gathering_moves | other_entry | other_reading | other_kind | tile

fn Meanwhile.happen(self, tab: BrowserTab, kind: Str) {
  match self {
    :midnight => wait_until("2027-03-02", at: "00:01:00")
    :gathering_moves => move_to_march(open_tab("/gathering"), 15)
    :other_entry => log_recitation(open_tab("/"), "Binta", "30")
    :other_reading => tab.click("Reading 1")
    :other_kind => for label in ["Recited", "Pledged", kind] { tab.click(label) }
    :tile => tab.click("Hizb 40")
  }
}

test "whatever happens meanwhile, the form keeps all that's been typed" {
  set_time_limit(10m)
  (kind, field, day) =
    each(("Recited", "Recited on", "2027-02-20"), ("Pledged", "Due by", "2027-03-20"))
  (numbers, meanwhile) = (each("3, 7-9", "3, 7-", "3, 61", "9-7"), each(Meanwhile.all))
  wait_until("2027-03-01", at: "23:59:00")
  tab = open_with(three_members())
  tab.click(kind)
  tab.type(field, day)
  fill_in(tab, "Awa", numbers)
  meanwhile.happen(tab, kind)
  expect tab.value("Member") == "Awa" and tab.value(field) == day
  expect tab.value("Hizb numbers") == if meanwhile == :tile { "{numbers}, 40" } else { numbers }
}

test "a due day that hasn't been typed follows the gathering" {
  tab = open_with(three_members())
  tab.click("Pledged")
  fill_in(tab, "Awa", "1")
  for day in [15, 22] {
    move_to_march(open_tab("/gathering"), day)
    expect tab.value("Due by") == "2027-03-{day}"
  }
}
