// What the secretary decides goes by the record that they saw, which another tab may have changed.
import json
import test_tabs { css, open_tab }
import ../rules/lodge { Lodge }
import ../rules/proposals
import ../rules/readings { assemble }
import ../rules/samples { awa, january, recite, three_members }
import ./deeds { Deed, ready_lodge }
import ./steps { entries, log_recitation, open_lodge, open_with, save_unheard, saved_in, today }

with test_tabs

test "a yes to striking one entry doesn't strike another that has taken its number" {
  tab = open_with(three_members())
  log_recitation(tab, "Awa", "1")
  asking = open_tab("/log")
  asking.click("Strike out: Awa, Hizb 1")
  tab.click("Undo the last change")
  log_recitation(tab, "Binta", "2")
  asking.click("Strike it out")
  expect entries(asking) == ["Mar 1, 2027 Binta Hizb 2 Reading 1"]
}

test "a tab that still shows the example doesn't replace a real record unasked" {
  tab = open_tab("/")
  real = Lodge { name: "Dahira Thiès", record: three_members() }
  save_unheard(tab, real)
  tab.click("Start your own record")
  tab.type("Name of the lodge", "Another")
  tab.click("Start")
  expect saved_in(tab) == real
  tab.click("Start")
  expect tab.is_visible("Replace the record of Dahira Thiès?")
}

test "proposals that another tab has logged aren't pledged a second time" {
  tab = open_with(three_members(), "/gathering")
  var newer = saved_in(tab)
  plan = proposals.propose(newer, assemble(newer.record), Map(), january(today))
  proposals.accept(edit newer, plan, january(today))
  save_unheard(tab, newer)
  tab.click("Log 3 pledges")
  expect saved_in(tab) == newer and tab.is_disabled("Nothing to log")
}

test "a recitation that another tab has logged isn't counted twice unasked" {
  tab = open_with(three_members())
  var newer = saved_in(tab)
  recite(edit newer.record, awa, "1", today)
  save_unheard(tab, newer)
  log_recitation(tab, "Awa", "1")
  expect saved_in(tab) == newer and tab.is_visible("Was this recited twice?")
}

test "renaming a member doesn't end the rest that another tab has just given them" {
  tab = open_with(three_members(), "/members")
  tab.click("Edit Awa")
  other = open_tab("/members")
  other.click("Edit Awa")
  other.click("Resting: propose nothing for now")
  other.click("Save")
  tab.type("Name", "Awa Diop")
  tab.click("Save")
  member = saved_in(tab).record.members[awa]
  expect member.name == "Awa Diop" and member.is_resting
}

test "a change is saved just when the secretary has seen the record that it's made to" {
  set_time_limit(3m)
  (deed, is_heard) = (each(Deed.all), each(true, false))
  tab = open_lodge(ready_lodge(), deed.address)
  last_click = deed.prepare(tab)
  var newer = ready_lodge()
  recite(edit newer.record, awa, "9", today - 20)
  tab.store(:unsent, "lodge", json.encode(newer), is_heard: is_heard)
  tab.click(last_click)

  // A screen shows what it hears of, but a question was put before that. An entry that's typed in
  // full means the same in any record.
  goes_ahead = (is_heard and not deed.is_asked) or deed is :log_recitation | :log_pledge
  expect (saved_in(tab) != newer) == goes_ahead
  if not goes_ahead {
    expect tab.has_text(css("body"), "The record has changed meanwhile")
  }
}
