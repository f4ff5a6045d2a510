// Shares in a lodge whose gatherings are several weeks apart. April 26 is eight weeks away.
import test_tabs { BrowserTab, open_tab }
import ../rules/pace { usual_pace }
import ../rules/record { Record }
import ../rules/samples { awa, binta, cheikh, january, recite, three_members }
import ./calendar { wait_until }
import ./steps { amounts, fill_in, open_with, recite_on, saved_in, set_goal, take_to_phone, today }

with test_tabs

fn eight_mondays() -> Record {
  var record = three_members()
  for weeks_ago in 0..8 { recite(edit record, awa, "1-2", today - 7 * weeks_ago) }
  record
}

fn gather_in(weeks: Int, tab: BrowserTab) {
  tab.click("Gathering")
  tab.type("Next gathering", "{january(today + 7 * weeks)}")
  tab.click("Set the date")
}

fn mark_all(tab: BrowserTab) {
  tab.click("Pledges")
  tab.click("Mark all as recited…")
  tab.click("Log 3 recitations")
  if tab.is_visible("Continue") { tab.click("Continue") }
}

test "eight weeks' shares leave each pace as it was, through a reload and a backup" {
  set_time_limit(2m)
  planning = open_with(eight_mondays())
  gather_in(8, planning)
  expect amounts(planning) == [16, 8, 8]
  planning.click("Log 3 pledges")
  planning.close()

  wait_until("2027-04-26")
  tab = open_tab("/")
  mark_all(tab)
  gather_in(9, tab)
  expect amounts(tab) == [2, 1, 1]
  tab.reload()
  expect amounts(tab) == [2, 1, 1]
  phone = take_to_phone(tab)
  expect amounts(phone) == [2, 1, 1]
}

test "so does a pledge in the form, whether it's logged at once or on each Monday" {
  set_time_limit(3m)
  is_weekly = each(false, true)
  planning = open_with(eight_mondays())
  planning.click("Pledged")
  fill_in(planning, "Awa", "11-26")
  planning.type("Due by", "2027-04-26")
  planning.click("Log the pledge")
  planning.close()

  wait_until("2027-04-26")
  tab = open_tab("/")
  first_week = if is_weekly { 1 } else { 8 }
  for week in first_week..=8 {
    portions = if is_weekly { "{9 + 2 * week}-{10 + 2 * week}" } else { "11-26" }
    recite_on(tab, "Awa", portions, "{january(today + 7 * week)}")
    expect usual_pace(saved_in(tab).record, awa) == 8
  }

  gather_in(9, tab)
  expect amounts(tab)[0] == 2
}

test "twice the share, with no goal, doubles the pace" {
  set_time_limit(2m)
  planning = open_with(eight_mondays())
  gather_in(8, planning)
  for _ in 0..16 { planning.click("More for Awa") }
  expect amounts(planning) == [32, 8, 8]
  planning.click("Log 3 pledges")
  planning.close()

  wait_until("2027-04-26")
  tab = open_tab("/")
  mark_all(tab)
  gather_in(9, tab)
  expect amounts(tab) == [4, 1, 1]
}

test "the shares are the same at each of six gatherings that are three or six weeks apart" {
  set_time_limit(3m)
  apart = each(3, 6)
  var tab = open_with(eight_mondays())
  for turn in 1..=6 {
    if turn > 1 {
      tab.close()
      wait_until("{january(today + 7 * apart * (turn - 1))}")
      tab = open_tab("/")
      mark_all(tab)
    }

    gather_in(turn * apart, tab)
    expect amounts(tab) == [2 * apart, apart, apart]
    tab.click("Log 3 pledges")
  }
}

test "a special effort over eight weeks leaves a newcomer's pace at one" {
  set_time_limit(2m)
  planning = open_with(three_members())
  gather_in(8, planning)
  set_goal(planning, "1")
  expect amounts(planning) == [8, 8, 8]
  planning.click("Share out the rest")
  expect amounts(planning) == [20, 20, 20]
  planning.click("Log 3 pledges")
  planning.close()

  wait_until("2027-04-26")
  tab = open_tab("/")
  mark_all(tab)
  expect [awa, binta, cheikh].map(it => usual_pace(saved_in(tab).record, it)) == [4, 4, 4]
}
