// "Share out the rest". The gathering is on March 8, when the turns go Binta, Cheikh, Awa.
import json
import test_tabs { BrowserTab, css }
import ../rules/lodge { Lodge }
import ../rules/record { Member, Record }
import ../rules/samples { awa, binta, cheikh, pledge, recite, ten_four_and_one }
import ./steps { amounts, cover, offers, open_with_goal, restore, saved_in, today, verdict }

with test_tabs

const share = "Share out the rest"

fn warning(tab: BrowserTab) -> Text {
  tab.texts(css("[data-kind=warning] > :first-child")).join("")
}

fn toggle_rest(tab: BrowserTab, name: Str) {
  tab.click("Members")
  tab.click("Edit {name}")
  tab.click("Resting: propose nothing for now")
  tab.click("Save")
  tab.click("Gathering")
}

test "the rest is shared out by pace, and nothing is pledged until it's logged" {
  tab = open_with_goal(ten_four_and_one(), 1)
  before = saved_in(tab)
  tab.click(share)
  expect amounts(tab) == [40, 16, 4] and saved_in(tab) == before and warning(tab) == ""
  expect verdict(tab) == "The proposals cover the goal." and not tab.is_visible(share)

  tab.click("Log 3 pledges")
  expect cover(tab) == ["0 hizb", "60 hizb", "0 hizb"] and amounts(tab) == [0, 0, 0]
  expect verdict(tab) == "The goal is covered, but it isn’t met until the pledges are recited."
  expect tab.texts(css(".message")) == [
    "Test lodge: for the gathering on Mar 8 Gamou: Reading 1 "
      + "Awa: Hizb 21–60 Binta: Hizb 1–16 Cheikh: Hizb 17–20 All of the goal is recited or pledged.",
  ]
}

test "what a member carries counts toward their load" {
  var record = ten_four_and_one()
  pledge(edit record, awa, "1-30", today + 7)
  tab = open_with_goal(record, 1)
  tab.click(share)
  expect amounts(tab) == [10, 16, 4]
}

test "an amount that's set by hand is left alone, and raised ones last until they're reset" {
  tab = open_with_goal(ten_four_and_one(), 1)
  tab.click(share)
  for _ in 0..5 { tab.click("Less for Awa") }
  expect verdict(tab) == "The proposals leave 5 hizb uncovered."
  tab.click(share)
  expect amounts(tab) == [35, 20, 5]
  tab.click("Pledges")
  tab.click("Gathering")
  expect amounts(tab) == [35, 20, 5]
  tab.click("Reset the amounts")
  expect amounts(tab) == [10, 4, 1]

  toggle_rest(tab, "Cheikh")
  tab.click(share)
  expect amounts(tab) == [43, 17, 0]
}

test "raised amounts end when the page is reloaded, or the record is replaced" {
  tab = open_with_goal(ten_four_and_one(), 1)
  tab.click(share)
  if each(true, false) {
    tab.reload()
  } else {
    restore(tab, json.encode(saved_in(tab)))
    tab.click("Replace it")
  }

  expect amounts(tab) == [10, 4, 1]
}

test "a member whose share was lowered is skipped" {
  tab = open_with_goal(ten_four_and_one(), 1)
  tab.click("Less for Binta")
  tab.click("Log 3 pledges")
  tab.click(share)
  expect amounts(tab) == [42, 0, 4]
}

test "only as much of the last portion is added as covers more" {
  var record = ten_four_and_one()
  recite(edit record, binta, "1-43a", today - 20)
  tab = open_with_goal(record, 1)
  expect verdict(tab) == "The proposals leave 2½ hizb uncovered."
  tab.click(share)
  tab.click("Log 3 pledges")
  expect saved_in(tab).record.pledges.values().map(it => it.passage.size) == [48, 18, 4]
}

test "nobody is raised if each has the passage that's left, and the page says so" {
  var record = ten_four_and_one()
  for _ in 0..3 { recite(edit record, binta, "1-59", 15) }
  record.change_member(cheikh, Member { name: "Cheikh", pace: 4, is_resting: true })
  tab = open_with_goal(record, 3)
  expect offers(tab) == ["Hizb 4–12, 60", "Hizb 1–3, 60", "Resting"]
  expect verdict(tab) == "The proposals leave 1 hizb uncovered."
  tab.click(share)
  expect amounts(tab) == [10, 4, 0] and not tab.is_visible("Reset the amounts")
  expect warning(tab) == "1 hizb stays uncovered. No amount that can be raised would cover it."

  toggle_rest(tab, "Cheikh")
  expect offers(tab)[2] == "Hizb 60" and verdict(tab) == "The proposals cover the goal."
}

test "nobody is raised past a whole reading" {
  tab = open_with_goal(ten_four_and_one(), 4)
  tab.click(share)
  expect amounts(tab) == [60, 60, 60] and warning(tab).starts_with("60 hizb stays uncovered.")
}

test "a lodge with no members is told that it all stays uncovered" {
  tab = open_with_goal(Record(:juz), 1)
  tab.click(share)
  expect warning(tab).starts_with("30 juz stays uncovered.")
}

test "sixty newcomers share twenty readings equally" {
  var record = Record(:hizb)
  for i in 0..60 { _ = record.add_member(Member { name: "Member {i}" }) }
  tab = open_with_goal(record, 20)
  tab.click(share)
  expect amounts(tab) == List.filled(60, 20) and verdict(tab) == "The proposals cover the goal."
}
