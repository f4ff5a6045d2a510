// Correcting an entry, by logging it again and striking out the first.
import json
import test_tabs { BrowserTab, css }
import ../rules/lodge { Lodge }
import ../rules/marking
import ../rules/pace { usual_pace }
import ../rules/record { Id, Record }
import ../rules/samples { awa, binta, hizb, january, pledge, recite, three_members }
import ./calendar { wait_until }
import ./steps {
  entries, gamou, open_lodge, open_with, pledges, recite_on, saved_in, strike, today, verdict,
}

with test_tabs

const mistake = "This is for an entry that was made by mistake."

// Awa pledged Hizb 5–6 for March 8, and it's logged for February 27. Then comes a second entry.
fn logged_again(member: Id, typed: Str) -> Record {
  var record = three_members()
  pledge(edit record, awa, "5-6", today + 7)
  recite(edit record, awa, "5-6", today - 2)
  recite(edit record, member, typed, today - 1)
  record
}

test "a pledge stays finished if its entry was logged again for the right day" {
  tab = open_with(logged_again(awa, "5-6"))
  expect strike(tab, "Awa, Hizb 5–6", dated: "Feb 27, 2027")
    == "{mistake} What it settled passes to a later entry, so no pledge will reopen."
  expect entries(tab) == ["Feb 28, 2027 Awa Hizb 5–6 Reading 1"]
  expect pledges(tab) == []
}

test "only what the later entry lacks is pledged again, until that's struck out too" {
  tab = open_with(logged_again(awa, "5"))
  expect strike(tab, "Awa, Hizb 5–6", dated: "Feb 27, 2027")
    == "{mistake} The pledge that it settled will be open again for Hizb 6. The rest passes to a later entry."
  expect pledges(tab) == ["Awa Hizb 6 Mar 8, 2027"]
  tab.reload()
  expect strike(tab, "Awa, Hizb 5") == "{mistake} The pledge that it settled will be open again."
  expect pledges(tab) == ["Awa Hizb 6 Mar 8, 2027", "Awa Hizb 5 Mar 8, 2027"]
}

test "another member's entry takes nothing over" {
  tab = open_with(logged_again(binta, "5"))
  expect strike(tab, "Awa, Hizb 5–6", dated: "Feb 27, 2027")
    == "{mistake} The pledge that it settled will be open again."
  expect pledges(tab) == ["Awa Hizb 5–6 Mar 8, 2027"]
}

// Awa pledges Hizb 5–6 for March 8 and Hizb 6–7 for March 15, and has two entries.
test "the question names the later pledge, if that's the one that will be open again" {
  (typed, first_words) = each(
    ("5-6", "What it settled passes to a later entry."),
    (
      "6",
      "The pledge that it settled will be open again for Hizb 5. The rest passes to a later entry.",
    ),
  )

  var record = three_members()
  pledge(edit record, awa, "5-6", today + 7)
  pledge(edit record, awa, "6-7", today + 14)
  recite(edit record, awa, "5-6", today - 2)
  recite(edit record, awa, typed, today - 1)
  tab = open_with(record)
  expect strike(tab, "Awa, Hizb 5–6", dated: "Feb 27, 2027")
    == "{mistake} {first_words} The pledge of Hizb 6 for Mar 15, 2027 will be open again instead."
  expect pledges(tab).filter(it => it != "Awa Hizb 5 Mar 8, 2027")
    == ["Awa Hizb 7 Mar 15, 2027", "Awa Hizb 6 Mar 15, 2027"]
  expect pledges(tab).has("Awa Hizb 5 Mar 8, 2027") == (typed == "6")
}

test "a pledge that's marked as recited is asked about if it's a repeat, as in the form" {
  var record = three_members()
  recite(edit record, awa, "5", today)
  pledge(edit record, awa, "5", today + 7)
  tab = open_with(record, "/pledges")
  tab.click("Recited: Awa, Hizb 5")
  expect tab.is_visible("Was this recited twice?")
  tab.click("Cancel")
  expect saved_in(tab).record == record

  tab.click("Recited: Awa, Hizb 5")
  tab.click("Log it again")
  expect pledges(tab) == []
  tab.click("Log")
  expect tab.texts(css("tbody td:nth-child(4)")) == ["Reading 2", "Reading 1"]

  // Her other entry was logged before this one, so it takes nothing over.
  tab.click(css(`tbody tr:first-child [aria-label^="Strike out"]`))
  expect tab.is_visible("{mistake} The pledge that it settled will be open again.")
  tab.click("Strike it out")
  expect pledges(tab) == ["Awa Hizb 5 Mar 8, 2027"]
}

test "a yes to that question doesn't count if the record has changed meanwhile" {
  var record = three_members()
  recite(edit record, awa, "5a", today)
  pledge(edit record, awa, "5-6", today + 7)
  tab = open_with(record, "/pledges")
  tab.click("Recited: Awa, Hizb 5–6")
  var newer = saved_in(tab)
  recite(edit newer.record, awa, "6", today)
  tab.store(:unsent, "lodge", json.encode(newer), is_heard: each(true, false))
  tab.click("Log it again")
  expect saved_in(tab) == newer and tab.has_text(css("body"), "The record has changed meanwhile")
}

// Moves Awa's entry from March 8 to March 7.
fn correct(tab: BrowserTab, typed: Str, is_struck_first: Bool) {
  if not is_struck_first { recite_on(tab, "Awa", typed, "2027-03-07") }
  strike(tab, "Awa, Hizb {typed.replace("-", "–")}", dated: "Mar 8, 2027")
  if is_struck_first { recite_on(tab, "Awa", typed, "2027-03-07") }
}

test "correcting an entry's day leaves the pledge that's still to come, in either order" {
  set_time_limit(3m)
  (had_both, is_struck_first) = (each(false, true), each(false, true))
  (first, second) = each(("5", "5"), ("5-6", "6-7"))
  var record = three_members()
  pledge(edit record, awa, first, today + 7)
  if had_both { pledge(edit record, awa, second, today + 14) }
  recite(edit record, awa, first, today + 7)
  if not had_both { pledge(edit record, awa, second, today + 14) }

  wait_until("2027-03-09")
  tab = open_lodge(Lodge { name: "Test lodge", record }, "/")
  correct(tab, first, is_struck_first)
  expect saved_in(tab).record.recitations.values().map(it => it.day) == [january(today + 6)]
  left = saved_in(tab).record.pledges.values()
  expect left.flat_map(it => it.passage).sorted() == hizb(second)
  expect pledges(tab).all(row => row.ends_with(" Mar 15, 2027"))
  expect not tab.is_visible("Mark all as recited…")
}

test "correcting a special effort's day leaves her pace, and the goal met" {
  var lodge = gamou()
  march_8 = january(today + 7)
  ids = lodge.record.pledges.keys().sorted().reversed()
  marking.finish_all(edit lodge.record, ids, march_8, march_8)
  pledge(edit lodge.record, awa, "41-60", today + 14)

  wait_until("2027-03-09")
  tab = open_lodge(lodge, "/")
  correct(tab, "41-60", each(false, true))
  expect pledges(tab) == ["Awa Hizb 41–60 Mar 15, 2027"]
  expect usual_pace(saved_in(tab).record, awa) == 4
  tab.click("Gathering")
  expect verdict(tab) == "The goal was met."
}
