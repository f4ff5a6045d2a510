// "Mark all as recited…", after a gathering on March 8.
import json
import test_tabs { BrowserTab, css, in_row, open_tab, role, wait }
import ../rules/lodge { Lodge }
import ../rules/record { Member, Record }
import ../rules/samples { awa, binta, cheikh, january, pledge, recite, three_members }
import ./calendar { wait_until }
import ./steps {
  amounts, blank_touch_screen, entries, gamou, load, open_lodge, open_with, pledges, problem,
  progress, saved_in, strike, today, verdict,
}

with test_tabs

const mark_all = "Mark all as recited…"
const all_three: List<Text> = ["Awa, Hizb 41–60", "Binta, Hizb 1–20", "Cheikh, Hizb 21–40"]

fn listed(tab: BrowserTab) -> List<Text> { tab.texts(css("dialog .whose")) }

fn tick(whose: Str) -> Text { css("dialog .whose", text: whose) }

test "all that was due is logged for the gathering's day, and one Undo takes it back" {
  before = gamou()
  wait_until("2027-03-09")
  tab = open_lodge(before, "/pledges")
  tab.click(mark_all)
  expect tab.value("Recited on") == "2027-03-08" and listed(tab) == all_three
  tab.click("Log 3 recitations")
  tab.click("Continue")
  expect tab.is_visible("Nothing is pledged at the moment.") and not tab.is_visible(mark_all)
  expect entries(tab) == [
    "Mar 8, 2027 Cheikh Hizb 21–40 Reading 1",
    "Mar 8, 2027 Binta Hizb 1–20 Reading 1",
    "Mar 8, 2027 Awa Hizb 41–60 Reading 1",
  ]

  tab.click("Readings")
  tab.click("Reading 1, complete")
  expect progress(tab) == "Completed on March 8, 2027"
  tab.click("Gathering")
  expect verdict(tab) == "The goal was met." and amounts(tab) == [1, 1, 1]

  tab.click("Undo the last change")
  expect tab.is_visible("Undone: 3 pledges were marked as recited. That was for Mar 8, 2027.")
  expect saved_in(tab) == before and tab.texts(css(".late-count")) == ["3 late"]
}

test "one that's unticked stays pledged, and logging it after the day doesn't meet the goal" {
  not_met = "The goal wasn’t met, with 20 hizb missing."
  wait_until("2027-03-09")
  tab = open_lodge(gamou(), "/pledges")
  tab.click(mark_all)
  tab.click(tick("Cheikh, Hizb 21–40"))
  tab.click("Log 2 recitations")
  expect pledges(tab) == ["Cheikh Hizb 21–40 Mar 8, 2027 Late"]
  tab.click("Gathering")
  expect verdict(tab) == not_met

  tab.visit("/pledges")
  tab.click(mark_all)
  expect listed(tab) == ["Cheikh, Hizb 21–40"]
  tab.type("Recited on", "2027-03-09")
  tab.click("Log 1 recitation")
  expect tab.is_visible("Reading 1 is complete")
  tab.click("Continue")
  tab.click("Gathering")
  expect verdict(tab) == not_met
}

test "what's left of a pledge is logged, and each entry can be struck out alone" {
  var lodge = gamou()
  recite(edit lodge.record, awa, "41-50", today + 5)
  wait_until("2027-03-09")
  tab = open_lodge(lodge, "/pledges")
  tab.click(mark_all)
  expect listed(tab) == ["Awa, Hizb 51–60", "Binta, Hizb 1–20", "Cheikh, Hizb 21–40"]
  tab.click("Log 3 recitations")
  expect tab.is_visible("Reading 1 is complete")
  tab.click("Continue")
  expect entries(tab).size == 4

  strike(tab, "Binta, Hizb 1–20")
  expect entries(tab) == [
    "Mar 8, 2027 Cheikh Hizb 21–40 Reading 1",
    "Mar 8, 2027 Awa Hizb 51–60 Reading 1",
    "Mar 6, 2027 Awa Hizb 41–50 Reading 1",
  ]

  tab.visit("/pledges")
  expect pledges(tab) == ["Binta Hizb 1–20 Mar 8, 2027 Late"]
}

test "the list follows the day, and what's unticked stays so" {
  var lodge = gamou()
  pledge(edit lodge.record, cheikh, "1", today + 4)
  pledge(edit lodge.record, awa, "2", today + 40)
  wait_until("2027-03-09")
  tab = open_lodge(lodge, "/pledges")
  tab.click(mark_all)
  expect tab.value("Recited on") == "2027-03-08"
  expect tab.texts(css("dialog li")) == [
    "Awa, Hizb 41–60 Due Mar 8, 2027",
    "Binta, Hizb 1–20 Due Mar 8, 2027",
    "Cheikh, Hizb 1 Due Mar 5, 2027",
    "Cheikh, Hizb 21–40 Due Mar 8, 2027",
  ]

  tab.click(tick("Binta, Hizb 1–20"))
  tab.type("Recited on", "2027-03-05")
  expect listed(tab) == ["Cheikh, Hizb 1"] and tab.is_enabled("Log 1 recitation")
  tab.type("Recited on", "2027-03-04")
  expect listed(tab) == [] and tab.is_disabled("Nothing to log")
  expect tab.is_visible("Nothing was due by that day.")
  tab.type("Recited on", "2027-03-08")
  expect not tab.is_checked(in_row("Binta, Hizb 1–20", role(:checkbox)))
  tab.click("Log 3 recitations")
  expect pledges(tab) == ["Binta Hizb 1–20 Mar 8, 2027 Late", "Awa Hizb 2 Apr 10, 2027"]
}

test "a blank or future day is refused with a reason" {
  (typed, reason) = each(
    ("", "Enter a date."),
    ("2027-03-10", "That day hasn’t come yet. Choose today or an earlier one."),
  )

  before = gamou()
  wait_until("2027-03-09")
  tab = open_lodge(before, "/pledges")
  tab.click(mark_all)
  tab.type("Recited on", typed)
  tab.press("enter")
  expect problem(tab) == reason and tab.is_disabled("Nothing to log") and saved_in(tab) == before
  tab.type("Recited on", "2027-03-09")
  expect problem(tab) == "" and listed(tab) == all_three
}

test "so is one that's half typed, and nothing is listed until it's whole" {
  set_time_limit(2m)
  wait_until("2027-03-09")
  tab = open_lodge(gamou(), "/pledges")
  tab.click(mark_all)
  tab.press_in("Recited on", "backspace")
  expect problem(tab) == "Enter a date." and listed(tab) == []
  tab.press("3")
  expect problem(tab) == "" and listed(tab) == all_three
}

test "nothing is logged with none ticked, or after Cancel, and the search makes no difference" {
  before = gamou()
  wait_until("2027-03-09")
  tab = open_lodge(before, "/pledges")
  tab.type("Search the pledges", "Awa")
  wait(1s)
  expect pledges(tab).size == 1
  tab.click(mark_all)
  expect listed(tab) == all_three
  for whose in all_three { tab.click(tick(whose)) }
  tab.press_in("Recited on", "enter")
  expect tab.is_disabled("Nothing to log")
  tab.click(tick(all_three[0]))
  tab.click("Cancel")
  expect not tab.is_visible(role(:dialog)) and saved_in(tab) == before

  tab.click(mark_all)
  expect tab.is_enabled("Log 3 recitations")
}

test "it's offered from the day that something is due" {
  set_time_limit(2m)
  wait_until("2027-03-07", at: "23:59:00")
  tab = open_lodge(gamou(), "/pledges")
  expect pledges(tab).size == 3 and not tab.is_visible(mark_all)
  wait_until("2027-03-08", at: "00:01:00")
  tab.click(mark_all)
  expect tab.value("Recited on") == "2027-03-08"
}

test "a pledge's own button still logs it for today" {
  wait_until("2027-03-09")
  tab = open_lodge(gamou(), "/pledges")
  tab.click("Recited: Awa, Hizb 41–60")
  expect entries(tab) == ["Mar 9, 2027 Awa Hizb 41–60 Reading 1"]
}

test "a pledge that was handed on is only logged if it's ticked by hand" {
  var record = three_members()
  first = pledge(edit record, awa, "5", today - 3)
  _ = record.hand_on(first, binta, january(today), january(today - 2))
  tab = open_with(record, "/pledges")
  tab.click(mark_all)
  expect tab.texts(css("dialog li"))
    == ["Awa, Hizb 5 Due Feb 26, 2027 Handed on", "Binta, Hizb 5 Due Mar 1, 2027"]
  tab.click("Log 1 recitation")
  expect pledges(tab) == ["Awa Hizb 5 Feb 26, 2027 Handed on"] and not tab.is_visible(mark_all)

  tab.click("Undo the last change")
  tab.click(mark_all)
  tab.click(tick("Awa, Hizb 5"))
  tab.click("Log 2 recitations")
  expect entries(tab) == ["Mar 1, 2027 Binta Hizb 5 Reading 2", "Mar 1, 2027 Awa Hizb 5 Reading 1"]
}

test "the list follows another tab, so nothing is logged twice" {
  wait_until("2027-03-09")
  tab = open_lodge(gamou(), "/pledges")
  tab.click(mark_all)
  tab.click(tick("Cheikh, Hizb 21–40"))
  open_tab("/pledges").click("Recited: Awa, Hizb 41–60")
  expect listed(tab) == all_three[1..]
  tab.click("Log 1 recitation")
  expect entries(tab)
    == ["Mar 9, 2027 Awa Hizb 41–60 Reading 1", "Mar 8, 2027 Binta Hizb 1–20 Reading 1"]
}

// Awa has some of hers logged for today already, and Binta has pledged Hizb 7 twice.
fn two_repeats() -> Record {
  var record = three_members()
  recite(edit record, awa, "5a", today)
  recite(edit record, cheikh, "5", today - 1)
  for (member, typed) in [(awa, "5"), (binta, "6-7"), (binta, "7-8"), (cheikh, "5")] {
    pledge(edit record, member, typed, today)
  }

  record
}

test "one question names the repeats, and a no logs nothing and keeps the ticks" {
  tab = open_with(two_repeats(), "/pledges")
  tab.click(mark_all)
  tab.click(tick("Cheikh, Hizb 5"))
  tab.click("Log 3 recitations")
  expect tab.has_text(css("dialog.confirm"), "Mar 1, 2027: Awa, Hizb 5; Binta, Hizb 7–8. Logging")
  tab.press("escape")
  expect saved_in(tab).record == two_repeats()

  tab.click("Log 3 recitations")
  tab.click("Log it again")
  expect pledges(tab) == ["Cheikh Hizb 5 Mar 1, 2027"] and not tab.is_visible(role(:dialog))
  expect saved_in(tab).record.recitations.size == 5
}

test "nothing is asked once the repeats are unticked" {
  tab = open_with(two_repeats(), "/pledges")
  tab.click(mark_all)
  for whose in ["Awa, Hizb 5", "Binta, Hizb 6–7"] { tab.click(tick(whose)) }
  tab.click("Log 2 recitations")
  expect pledges(tab) == ["Awa Hizb 5 Mar 1, 2027", "Binta Hizb 6–7 Mar 1, 2027"]
}

test "none is logged if another tab finishes one of them while the question is open" {
  tab = open_with(two_repeats(), "/pledges")
  tab.click(mark_all)
  tab.click("Log 4 recitations")
  var newer = saved_in(tab)
  newer.record.finish(newer.record.pledges_by_due()[3], january(today))
  tab.store(:unsent, "lodge", json.encode(newer), is_heard: each(true, false))
  tab.click("Log it again")
  expect saved_in(tab) == newer and tab.has_text(css("body"), "The record has changed meanwhile")
  expect tab.is_enabled("Log 3 recitations")
}

fn sixty_pledges() -> Lodge {
  var record = Record(:hizb)
  for number in 1..=60 {
    name = if number == 60 {
      "Serigne Mouhamadoumoustaphaabdoulkhadrediakhate"
    } else {
      "Member {number.zero_pad(2)}"
    }

    pledge(edit record, record.add_member(Member { name }), "{number}", today + 7)
  }

  Lodge { name: "Test lodge", record }
}

fn is_on_screen(tab: BrowserTab, target: Str, width: Int, height: Int) -> Bool {
  box = tab.bounding_box(target)
  box.x >= 0.0
    and box.y >= 0.0
    and box.x + box.width <= F64(width)
    and box.y + box.height <= F64(height)
}

test "on a phone, each of sixty ticks and the button can be reached" {
  set_time_limit(3m)
  (width, height) = each((360, 640), (640, 360))
  wait_until("2027-03-09")
  tab = blank_touch_screen(width, height)
  load(tab, sixty_pledges(), "/")
  expect tab.value("Recited on") == "2027-03-09"
  tab.visit("/pledges")
  tab.tap(mark_all)
  wait(600ms)
  all = listed(tab)
  expect all.size == 60 and not tab.overflows_horizontally(css("dialog, dialog ul"))
  expect width > height or is_on_screen(tab, "Log 60 recitations", width, height)
  for whose in all {
    tab.tap(tick(whose))

    // The next one scrolls into the same place, where a tap at once would be a double tap.
    wait(600ms)
  }

  expect tab.is_disabled("Nothing to log")
  tab.tap("Cancel")
  wait(600ms)
  tab.tap(mark_all)
  wait(600ms)
  tab.tap("Log 60 recitations")
  expect tab.is_visible("Reading 1 is complete")
  wait(600ms)
  expect width > height or is_on_screen(tab, role(:heading, "Reading 1 is complete"), width, height)
  tab.tap("Continue")
  tab.tap("Undo the last change")
  expect saved_in(tab) == sixty_pledges()
  expect tab.is_visible("Undone: 60 pledges were marked as recited. That was for Mar 8, 2027.")
}

test "no run of clicks and typing in the dialog breaks the page" {
  set_time_limit(3m)
  tab = open_with(two_repeats(), "/pledges")
  tab.click(mark_all)
  tab.run_random_steps(60)
}
