// Work that hasn't been logged, or has just been undone, isn't lost by one click.
import json
import test_tabs { BrowserTab, css, open_tab }
import ../rules/lodge { Lodge }
import ../rules/samples { awa_at, cheikh, pledge }
import ./deeds { Deed, ready_lodge }
import ./steps {
  amounts, fill_in, go_to, log_recitation, open_lodge, open_with, restore, saved_in, today,
}

with test_tabs

// Awa's proposal is lowered from 7 hizb to 5. Cheikh has a late pledge.
fn lower_awa() -> BrowserTab {
  var record = awa_at(28)
  pledge(edit record, cheikh, "60", today - 1)
  tab = open_with(record, "/gathering")
  for _ in 0..2 { tab.click("Less for Awa") }
  tab
}

test "an adjusted amount outlasts other screens and Undo, until the record is replaced" {
  tab = lower_awa()
  tab.click("1 late pledge")
  tab.click("Gathering")
  expect amounts(tab)[0] == 5

  tab.click("Readings")
  log_recitation(tab, "Binta", "9")
  tab.click("Undo the last change")
  tab.click("Gathering")
  expect amounts(tab)[0] == 5

  restore(tab, json.encode(saved_in(tab)))
  tab.click("Replace it")
  expect amounts(tab)[0] == 7
}

test "Undo names each change that it takes back, with the day that was typed for it" {
  tab = open_with(awa_at(28))
  tab.click("Pledged")
  fill_in(tab, "Awa", "3-4")
  tab.click("Log the pledge")
  tab.click("Recited")
  tab.type("Recited on", "2027-02-27")
  log_recitation(tab, "Binta", "9")
  tab.click(each("Undo", "Undo the last change"))
  expect tab.is_visible("Undone: Binta recited Hizb 9. That was for Feb 27, 2027.")
  tab.click("Undo the last change")
  expect tab.is_visible("Undone: Awa pledged Hizb 3–4. That was for Mar 8, 2027.")
}

test "only logging, resetting or replacing the record ends an amount, whichever tab does what" {
  set_time_limit(5m)
  (deed, is_same_tab) = (each(Deed.all), each(true, false))
  tab = open_lodge(ready_lodge(), "/gathering")
  for _ in 0..2 { tab.click("More for Awa") }
  doer = if is_same_tab { tab } else { open_tab("/") }
  go_to(doer, deed.address)
  doer.click(deed.prepare(doer))

  // With the record as it was, her own share is 1 hizb again.
  doer.click("Undo the last change")
  go_to(tab, "/gathering")
  is_ended = deed is :start | :restore or (is_same_tab and deed is :log_proposals | :reset_amounts)
  expect amounts(tab)[0] == if is_ended { 1 } else { 2 }
}

test "an amount doesn't go back with Undo to a record that was replaced" {
  tab = open_with(awa_at(28), "/gathering")
  doer = if each(true, false) { tab } else { open_tab("/") }
  restore(doer, json.encode(Lodge { name: "Another", record: awa_at(12) }))
  doer.click("Replace it")
  tab.click("Less for Awa")
  expect amounts(tab)[0] == 2
  doer.click("Undo the last change")
  expect amounts(tab)[0] == 7
}

test "nor does it pass to a new member, who is given the number of one that was undone" {
  tab = open_with(awa_at(28), "/gathering")
  doer = if each(true, false) { tab } else { open_tab("/") }
  for name in ["Daouda", "Elimane"] {
    go_to(doer, "/members")
    doer.type("New member’s name", name)
    doer.click("Add")
    go_to(tab, "/gathering")
    expect amounts(tab) == [7, 1, 1, 1]
    for _ in 0..2 { tab.click("More for {name}") }
    doer.click("Undo the last change")
  }
}

test "whatever is undone is named in the words that it was announced in" {
  set_time_limit(5m)
  deed = each(Deed.all)
  tab = open_lodge(ready_lodge(), deed.address)
  tab.click(deed.prepare(tab))
  announced = tab.texts(css("[data-kind=success] > :first-child")).join("")
  tab.click("Undo the last change")
  expect announced != "" and tab.has_text(css("[data-kind=info]"), "Undone: {announced}")
}
