// A special effort for a goal isn't taken for a habit. All three members are newcomers.
import json
import test_tabs { BrowserTab, css, open_tab }
import ../rules/pace { usual_pace }
import ../rules/record { Ratio }
import ../rules/samples { awa, binta, three_members }
import ./calendar { wait_until }
import ./steps {
  amounts, gamou, move_to_march, offers, open_with, open_with_goal, recite_on, restore, saved_in,
  strike, take_to_phone, verdict,
}

with test_tabs

fn ratios(tab: BrowserTab) -> List<Ratio?> {
  saved_in(tab).record.pledges.values().map(it => it.ratio)
}

fn proposed_for_march_16(tab: BrowserTab) -> List<Int> {
  tab.click("Gathering")
  move_to_march(tab, 16)
  amounts(tab)
}

test "twenty hizb for a goal leave a newcomer's pace at one" {
  set_time_limit(3m)
  planning = open_with_goal(three_members(), 1)
  planning.click("Share out the rest")
  expect offers(planning) == ["Hizb 41–60", "Hizb 1–20", "Hizb 21–40"]
  planning.click("Log 3 pledges")
  expect saved_in(planning) == gamou()
  planning.close()

  wait_until("2027-03-08", at: "23:55:00")
  tab = open_tab("/")
  recite_on(tab, "Awa", "41-50", "2027-03-06")
  recite_on(tab, "Awa", "51-60", "2027-03-08")
  recite_on(tab, "Binta", "1-20", "2027-03-08")
  recite_on(tab, "Cheikh", "21-40, 1-2", "2027-03-08")
  tab.click("Gathering")
  expect verdict(tab) == "The goal is met."

  wait_until("2027-03-09", at: "00:05:00")
  expect proposed_for_march_16(tab) == [1, 1, 3] and verdict(tab) == "The goal was met."
  tab.reload()
  expect amounts(tab) == [1, 1, 3]

  phone = take_to_phone(tab)
  expect amounts(phone) == [1, 1, 3]

  // Her entry is struck out and logged again, and then corrected the other way round.
  strike(phone, "Binta, Hizb 1–20")
  recite_on(phone, "Binta", "1-20", "2027-03-08")
  expect proposed_for_march_16(phone) == [1, 1, 3]
  recite_on(phone, "Binta", "1-21", "2027-03-07")
  strike(phone, "Binta, Hizb 1–20")
  expect proposed_for_march_16(phone) == [1, 2, 3]
}

test "an amount that's raised by hand keeps a ratio just while a goal is open" {
  has_goal = each(true, false)
  tab = if has_goal {
    open_with_goal(three_members(), 1)
  } else {
    open_with(three_members(), "/gathering")
  }

  for _ in 0..3 { tab.click("More for Awa") }
  tab.click("Less for Binta")
  tab.click("Log 3 pledges")
  expect ratios(tab) == [if has_goal { Ratio { usual: 4, pledged: 12 } } else { none }, none, none]
  tab.click("Pledges")
  tab.click(css(`[aria-label^="Recited: Awa"]`))
  expect usual_pace(saved_in(tab).record, awa) == if has_goal { 4 } else { 12 }
}

test "what's shared out on top of a logged share counts for nothing in a pace" {
  tab = open_with_goal(three_members(), 1)
  tab.click("Log 3 pledges")
  tab.click("Share out the rest")
  expect offers(tab)[1] == "Hizb 4–22"
  tab.click("Log 3 pledges")
  recite_on(tab, "Binta", "4-22", "2027-03-01")
  tab.click("Members")
  tab.click("Edit Binta")
  expect tab.has_text(css("select"), "Follow the log, starting at 1 hizb a week")
}

test "the ratio stays with the member who pledged, and doesn't pass to one who takes over" {
  tab = open_with_goal(three_members(), 1)
  tab.click("Share out the rest")
  tab.click("Log 3 pledges")
  tab.click("Pledges")
  tab.click("Hand on: Binta, Hizb 1–20")
  tab.type("Member", "Awa")
  tab.press("enter")
  tab.click("Hand it on")
  for name in ["Awa", "Binta"] { tab.click("Recited: {name}, Hizb 1–20") }
  record = saved_in(tab).record
  expect usual_pace(record, awa) == 80 and usual_pace(record, binta) == 4
}

test "a backup with a ratio that the page couldn't have made is refused" {
  tab = open_with_goal(three_members(), 1)
  tab.click("Share out the rest")
  tab.click("Log 3 pledges")
  restore(tab, json.encode(saved_in(tab)).replace(`"pledged":80`, `"pledged":0`))
  expect tab.has_text(css("dialog"), "Nothing was changed.")
}
