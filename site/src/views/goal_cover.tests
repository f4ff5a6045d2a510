// How much of a goal is covered, and whether it was met.
import test_tabs { open_tab }
import ../rules/goal { Goal }
import ../rules/lodge { Lodge }
import ../rules/record { Member, Record }
import ../rules/samples { awa, binta, cheikh, january, pledge, recite, ten_four_and_one }
import ./steps {
  amounts, cover, open_lodge, open_with, open_with_goal, recite_on, set_goal, strike, today,
  verdict,
}

with test_tabs

test "a goal raises nobody's amount, and says how much the proposals leave" {
  tab = open_with(ten_four_and_one(), "/gathering")
  set_goal(tab, "1", "Gamou")
  expect amounts(tab) == [10, 4, 1] and cover(tab) == ["0 hizb", "0 hizb", "60 hizb"]
  expect verdict(tab) == "The proposals leave 45 hizb uncovered."
}

test "a late pledge covers, and one that's due later, handed on or for a further reading doesn't" {
  var record = ten_four_and_one()
  recite(edit record, binta, "1-30", today - 9)
  recite(edit record, binta, "1-5", today - 9)
  pledge(edit record, awa, "31", today - 2)
  pledge(edit record, awa, "32-33a", today + 7)
  pledge(edit record, awa, "40-43", today + 8)
  pledge(edit record, binta, "11-18", today + 7)
  _ = record.hand_on(pledge(edit record, awa, "50", today), cheikh, january(99), january(today))
  tab = open_with_goal(record, 1)
  expect cover(tab) == ["30 hizb", "2½ hizb", "27½ hizb"]

  // The cover follows a date as it's typed.
  tab.type("Next gathering", "2027-03-09")
  expect cover(tab) == ["30 hizb", "6½ hizb", "23½ hizb"]
}

test "the readings that were complete before a goal aren't counted in it" {
  tab = open_tab("/gathering")
  set_goal(tab, "2")
  expect cover(tab) == ["46¾ hizb", "6¼ hizb", "67 hizb"]
}

test "a gap that's opened in an earlier reading has to be covered too" {
  var record = ten_four_and_one()
  for typed in ["1-58", "59-60"] { recite(edit record, binta, typed, today - 9) }
  tab = open_with_goal(record, 1)
  strike(tab, "Binta, Hizb 59–60")
  tab.click("Gathering")
  expect cover(tab) == ["0 hizb", "0 hizb", "62 hizb"]
  expect tab.is_visible("That includes 2 hizb still needed before reading 2.")
}

test "a goal is covered by proposals and by pledges, but only met by reciting" {
  var record = Record(:juz)
  _ = record.add_member(Member { name: "Awa", pace: 120 })
  tab = open_with_goal(record, 1)
  expect verdict(tab) == "The proposals cover the goal."
  tab.click("Log 1 pledge")
  expect verdict(tab) == "The goal is covered, but it isn’t met until the pledges are recited."
  tab.click("Pledges")
  tab.click("Recited: Awa, Juz 1–30")
  tab.click("Continue")
  tab.click("Gathering")
  expect verdict(tab) == "The goal is met." and cover(tab) == ["30 juz", "0 juz", "0 juz"]
}

// The goal was for yesterday, February 28.
test "the outcome goes by the days that recitations are dated, and a new date doesn't reopen it" {
  var record = ten_four_and_one()
  recite(edit record, binta, "1-59", today - 1)
  pledge(edit record, awa, "60", today - 1)
  goal = Goal { first: 0, count: 1, day: january(today - 1) }
  tab = open_lodge(Lodge { name: "Test lodge", record, gathering: goal.day, goal }, "/gathering")
  not_met = "The goal wasn’t met, with 1 hizb missing."
  expect verdict(tab) == not_met and cover(tab).is_empty()

  tab.type("Next gathering", "2027-03-07")
  tab.click("Set the date")
  expect verdict(tab) == not_met and tab.is_visible("Reading 1, by February 28, 2027")

  expect recite_on(tab, "Awa", "60", "2027-03-01") == "Reading 1 is complete"
  tab.click("Gathering")
  expect verdict(tab) == not_met
  tab.click("Undo the last change")
  expect recite_on(tab, "Awa", "60", "2027-02-28") == "Reading 1 is complete"
  tab.click("Gathering")
  expect verdict(tab) == "The goal was met."

  strike(tab, "Awa, Hizb 60")
  tab.click("Gathering")
  expect verdict(tab) == not_met
  tab.click("Remove the goal")
  expect verdict(tab) == ""
}
