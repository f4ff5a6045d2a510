// Work that hasn't been logged, or has just been undone, isn't lost by one click.
import json
import test_tabs { BrowserTab, css, open_tab }
import ../rules/samples { awa_at, cheikh, pledge }
import ./steps { amounts, fill_in, log_recitation, open_with, restore, saved_in, today }

with test_tabs

// Awa's proposal is lowered from 7 hizb to 5. Cheikh has a late pledge.
fn lower_awa() -> BrowserTab {
  var record = awa_at(28)
  pledge(edit record, cheikh, "60", today - 1)
  tab = open_with(record, "/gathering")
  for _ in 0..2 { tab.click("Less for Awa") }
  tab
}

test "an adjusted amount outlasts other screens and Undo, until the record is replaced" {
  tab = lower_awa()
  tab.click("1 late pledge")
  tab.click("Gathering")
  expect amounts(tab)[0] == 5

  tab.click("Readings")
  log_recitation(tab, "Binta", "9")
  tab.click("Undo the last change")
  tab.click("Gathering")
  expect amounts(tab)[0] == 5

  restore(tab, json.encode(saved_in(tab)))
  tab.click("Replace it")
  expect amounts(tab)[0] == 7
}

test "Undo names each change that it takes back, with the day that was typed for it" {
  tab = open_with(awa_at(28))
  tab.click("Pledged")
  fill_in(tab, "Awa", "3-4")
  tab.click("Log the pledge")
  tab.click("Recited")
  tab.type("Recited on", "2027-02-27")
  log_recitation(tab, "Binta", "9")
  tab.click(each("Undo", "Undo the last change"))
  expect tab.is_visible("Undone: Binta recited Hizb 9. That was for Feb 27, 2027.")
  tab.click("Undo the last change")
  expect tab.is_visible("Undone: Awa pledged Hizb 3–4. That was for Mar 8, 2027.")
}
