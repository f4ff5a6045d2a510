// What becomes of a share that the secretary has lowered. The gathering is on March 8.
import test_tabs { BrowserTab }
import ../rules/samples { awa_at }
import ./steps { amounts, move_to_march, offers, open_with }

with test_tabs

// Awa is lowered from 3 hizb to 2, and Binta from 1 to nothing. Cheikh takes his 1.
fn lower_and_log() -> BrowserTab {
  tab = open_with(awa_at(12), "/gathering")
  tab.click("Less for Awa")
  for _ in 0..3 { tab.click("Less for Binta") }
  tab.click("Log 2 pledges")
  tab
}

test "a lowered share doesn't come back, but can be raised by hand" {
  tab = lower_and_log()
  tab.click("Readings")
  tab.click("Gathering")
  expect offers(tab) == ["Has a pledge already", "Nothing this time", "Has a pledge already"]
  tab.reload()
  expect tab.is_disabled("Nothing to log")
  tab.click("More for Binta")
  expect offers(tab)[1] == "Hizb 4 (1st quarter)"
}

test "moving the gathering ends it, even if it's moved back" {
  tab = lower_and_log()
  move_to_march(tab, 15)
  expect amounts(tab) == [4, 2, 1]
  move_to_march(tab, 8)
  expect amounts(tab) == [1, 1, 0]
}

test "undoing the logging ends it" {
  tab = lower_and_log()
  tab.click("Undo")
  expect amounts(tab) == [3, 1, 1]
  tab.reload()
  expect amounts(tab) == [3, 1, 1]
  tab.click("Pledges")
  expect tab.is_visible("Nothing is pledged at the moment.")
}
