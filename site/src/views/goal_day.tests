// Giving the gathering a later date on the goal's own day. The goal is Gamou, for March 8.
import test_tabs { BrowserTab, css }
import ./calendar { wait_until }
import ./steps { aim, amounts, gamou, move_to_march, open_lodge, saved_in, set_goal, verdict }

with test_tabs

fn marked_on_march_8(is_cheikh_ticked: Bool) -> BrowserTab {
  wait_until("2027-03-08")
  tab = open_lodge(gamou(), "/pledges")
  tab.click("Mark all as recited…")
  if not is_cheikh_ticked { tab.click(css("dialog .whose", text: "Cheikh, Hizb 21–40")) }
  tab.click(css("dialog .primary"))
  if is_cheikh_ticked { tab.click("Continue") }
  tab.click("Gathering")
  tab
}

test "a goal that's met stays behind, and the next gathering goes on from its reading" {
  tab = marked_on_march_8(true)
  tab.type("Next gathering", "2027-03-15")
  expect aim(tab) == "Gamou: Reading 1, by March 8, 2027" and verdict(tab) == "The goal was met."
  tab.click("Set a new goal")
  expect tab.is_visible("A goal for March 15, 2027") and tab.is_visible("It counts from reading 2.")
  tab.click("Cancel")

  expect amounts(tab) == [1, 1, 1]
  tab.click("Log 3 pledges")
  expect not tab.has_text(css(".message"), "Gamou")
  expect tab.has_text(css(".message"), "Still open in reading 2: Hizb 4–60")
}

test "so does one that isn't met, which can still be met that day" {
  tab = marked_on_march_8(false)
  move_to_march(tab, 15)
  expect aim(tab) == "Gamou: Reading 1, by March 8, 2027"
  expect verdict(tab) == "The goal wasn’t met, with 20 hizb missing."
  tab.click("Pledges")
  tab.click("Recited: Cheikh, Hizb 21–40")
  tab.click("Continue")
  tab.click("Gathering")
  expect verdict(tab) == "The goal was met."
}

test "Undo, or putting the gathering back, opens it again" {
  is_undone = each(true, false)
  tab = marked_on_march_8(false)
  before = saved_in(tab)
  move_to_march(tab, 15)
  expect tab.is_visible("Set a new goal")
  if is_undone { tab.click("Undo the last change") } else { move_to_march(tab, 8) }
  expect saved_in(tab) == before and tab.is_visible("Change the goal")
}

test "it's put off by setting it again" {
  tab = marked_on_march_8(false)
  move_to_march(tab, 15)
  set_goal(tab, "1", "Gamou")
  expect aim(tab) == "Gamou: Reading 1, by March 15, 2027"
}

test "on the day before, it moves and is still open" {
  wait_until("2027-03-07")
  tab = open_lodge(gamou(), "/gathering")
  move_to_march(tab, 15)
  expect aim(tab) == "Gamou: Reading 1, by March 15, 2027" and tab.is_visible("Change the goal")
}
