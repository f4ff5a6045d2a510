import test_tabs { css }
import time { Date }
import ../rules/goal { Goal }
import ../rules/lodge { Lodge }
import ../rules/record { Member, Record }
import ../rules/samples { awa, awa_at, binta, cheikh, january, pledge, recite, three_members }
import ./calendar { wait_until }
import ./deeds { ready_lodge }
import ./steps {
  amounts, forecast, gaps, message, move_to_march, offers, open_lodge, open_with, progress,
  saved_in, today,
}

with test_tabs

// Hizb 56 to 60 are missing. Awa takes half a hizb a week, Binta three, and Cheikh one. This week
// the turns begin with Binta.
fn nearly_complete() -> Record {
  var record = three_members()
  recite(edit record, cheikh, "1-55", today - 30)
  record.change_member(awa, Member { name: "Awa", pace: 2 })
  record.change_member(binta, Member { name: "Binta", pace: 12 })
  record.change_member(cheikh, Member { name: "Cheikh", pace: 4 })
  record
}

test "members are listed by name, each with a share of the gaps at their pace" {
  tab = open_with(nearly_complete(), "/gathering")
  expect tab.texts(css(".name")) == ["Awa", "Binta", "Cheikh"]
  expect offers(tab) == ["Hizb 60 (1st half)", "Hizb 56–58", "Hizb 59"]
  expect forecast(tab) == "Reading 1 will still have gaps."
}

test "the secretary adjusts a share, and logs them all as pledges and no more" {
  tab = open_with(nearly_complete(), "/gathering")
  tab.click("More for Awa")
  expect offers(tab) == ["Hizb 60", "Hizb 56–58", "Hizb 59"]
  expect forecast(tab) == "Reading 1 will be complete."

  tab.click("Less for Binta")
  tab.click("Log 3 pledges")
  expect offers(tab).all(offer => offer == "Has a pledge already")
  expect tab.is_disabled("Nothing to log")
  tab.click("Readings")
  expect progress(tab) == "55 of 60 hizb recited"
  expect gaps(tab) == ["Open: Hizb 60", "Pledged: Hizb 56–59"]
}

test "a later gathering makes the shares larger, and they run on into the next reading" {
  tab = open_with(nearly_complete(), "/gathering")
  tab.type("Next gathering", "2027-03-14")

  // The first press only reaches the field's own calendar button.
  for _ in 0..2 { tab.press("tab") }
  expect tab.is_focused("Set the date")
  tab.reload()
  expect tab.value("Next gathering") == "2027-03-14"

  // That's two weeks' worth for each, and it's Cheikh's turn to begin.
  expect offers(tab) == ["Hizb 58", "Hizb 1–4, 59–60", "Hizb 56–57"]
  expect tab.texts(css(".offer small")) == ["Reading 1", "Readings 1 and 2", "Reading 1"]
  tab.click("Log 3 pledges")
  tab.visit("/?reading=2")
  expect gaps(tab) == ["Open: Hizb 5–60", "Pledged: Hizb 1–4"]
}

test "each proposal names the reading that its pledge then stands in" {
  var record = awa_at(240)
  record.change_member(binta, Member { name: "Binta", pace: 240 })
  record.change_member(cheikh, Member { name: "Cheikh", is_resting: true })
  tab = open_with(record, "/gathering")
  expect tab.texts(css(".offer small")) == ["Reading 1", "Reading 2"]
  tab.click("Log 2 pledges")
  tab.click("Readings")
  expect tab.texts(css(".tile:first-child .who")) == ["Awa"]
}

test "a gathering can't be set in the past" {
  tab = open_with(nearly_complete(), "/gathering")
  tab.type("Next gathering", "2027-02-01")
  expect tab.is_visible("That day has gone by. Choose today or a later one.")
  tab.focus("More for Awa")
  expect tab.value("Next gathering") == "2027-03-08"
}

test "a date that's refused doesn't leave the gathering on one that it passed through" {
  tab = open_with(nearly_complete(), "/gathering")
  tab.type("Next gathering", "2026-04-05")
  tab.focus("More for Awa")
  expect tab.value("Next gathering") == "2027-03-08"
}

test "a date is set by Enter or its button, even if it's the one that the page had assumed" {
  (day, is_by_key) = (each(8, 15), each(true, false))
  tab = open_with(nearly_complete(), "/gathering")
  tab.type("Next gathering", "2027-03-{day.zero_pad(2)}")
  if is_by_key { tab.press("enter") } else { tab.click("Set the date") }
  expect saved_in(tab).gathering == january(today + day - 1)
  tab.click("Undo the last change")
  expect saved_in(tab).gathering is none
}

test "pledges that are logged straight after typing a date are for that date" {
  tab = open_with(nearly_complete(), "/gathering")
  tab.type("Next gathering", "2027-03-15")
  tab.click("Log 3 pledges")
  expect saved_in(tab).record.pledges.values().map(it => (it.due, it.passage.size))
    == [4, 24, 8].map(size => (january(today + 14), size))
}

// From early in 2026 to early in 2028, as `january` counts.
type Day = Int where -300 <= it <= 400

// The goal is for the gathering's day.
fn ready_on(day: Date) -> Lodge {
  lodge = ready_lodge()
  Lodge { ..lodge, gathering: day, goal: lodge.goal.map(it => Goal { ..it, day }) }
}

test "typing a date is one change, to just that date, or else none" (first: Day, typed: Day?) {
  set_time_limit(10m)
  before = ready_on(january(max(first, today)))
  day = january(typed else max(first, today))
  tab = open_lodge(before, "/gathering")
  tab.type("Next gathering", "{day}")
  tab.focus("Copy the message")
  if day >= january(today) and day != before.gathering {
    goal = if first <= today { before.goal } else { ready_on(day).goal }
    expect saved_in(tab) == Lodge { ..before, gathering: day, goal, lowered: Set() }
    tab.click("Undo the last change")
  }

  expect saved_in(tab) == before and tab.is_disabled("Undo the last change")
}

test "nothing is proposed to a member who's resting or busy, and a late pledge is pointed out" {
  var record = nearly_complete()
  record.change_member(awa, Member { name: "Awa", is_resting: true })
  pledge(edit record, cheikh, "56-57", today - 1)
  tab = open_with(record, "/gathering")
  expect offers(tab) == ["Resting", "Hizb 58–60", "Has a pledge already"]
  expect forecast(tab) == "Reading 1 will be complete." and tab.is_visible("1 late pledge")
}

test "a lodge with no members is told what's missing" {
  tab = open_with(Record(:juz), "/gathering")
  expect tab.is_visible("Once the lodge has members, each will be proposed a passage here.")
}

test "the message lists logged pledges by name, and calls nobody late" {
  var record = nearly_complete()
  pledge(edit record, cheikh, "56", today - 1)
  pledge(edit record, binta, "57a", today + 2)
  _ = record.hand_on(
    pledge(edit record, binta, "58", today),
    awa,
    january(today + 7),
    january(today),
  )
  tab = open_with(record, "/gathering")
  expect message(tab) == """
    Test lodge: for the gathering on Mar 8

    Awa: Hizb 58
    Binta: Hizb 57 (1st half), by Mar 3
    Cheikh: Hizb 56

    Still open in reading 1: Hizb 57 (2nd half), 59–60
    """
}

test "the forecast and the message go on from the readings that are complete" {
  var record = nearly_complete()
  recite(edit record, cheikh, "56-60", today - 20)
  pledge(edit record, awa, "1-60", today + 7)
  pledge(edit record, awa, "1-56", today + 7)
  tab = open_with(record, "/gathering")
  expect forecast(tab) == "Readings 2 and 3 will be complete."
  expect tab.has_text(css(".message"), "All of reading 2 is recited or pledged.")
}

test "logging the proposals fixes the gathering's date" {
  wait_until("2027-03-01", at: "23:59:00")
  tab = open_with(nearly_complete(), "/gathering")
  tab.click("Log 3 pledges")
  wait_until("2027-03-02", at: "00:01:00")
  expect tab.value("Next gathering") == "2027-03-08"
}

test "the message names the gaps of the reading that's under way" {
  var record = nearly_complete()
  recite(edit record, awa, "50-60", today)
  tab = open_with(record, "/gathering")
  expect tab.has_text(css(".message"), "Still open in reading 2: Hizb 1–49, 56–60")
}

test "a hizb a day is seven a week, just as seven in one entry are" {
  var record = three_members()
  for ago in 0..each(7, 10, 14, 28, 60) { recite(edit record, awa, "{ago + 1}", today - ago) }
  recite(edit record, binta, "1-7", today)
  tab = open_with(record, "/members")
  tab.click("Edit Awa")
  expect tab.has_text(css("select"), "about 7 hizb a week")
  tab.visit("/gathering")
  expect amounts(tab) == [7, 7, 1]
  move_to_march(tab, 7)
  expect amounts(tab) == [7, 7, 1]
}

test "a gathering that's whole weeks away gets just that many weeks' worth" {
  (day, expected) = each((1, 1), (7, 7), (8, 7), (9, 9), (14, 14), (15, 14))
  tab = open_with(awa_at(28), "/gathering")
  move_to_march(tab, day)
  expect amounts(tab)[0] == expected
}
