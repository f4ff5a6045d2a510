// Logging the proposals pledges only what the secretary was shown. The gathering is on March 8.
import json
import test_tabs { css }
import ../rules/lodge { Lodge }
import ../rules/notation { describe }
import ../rules/samples { awa, awa_at, binta, cheikh, january, recite }
import ./steps { amounts, offers, open_lodge, save_unheard, saved_in, today }

with test_tabs

fn awa_at_seven() -> Lodge {
  Lodge { name: "Test lodge", record: awa_at(28), gathering: january(today + 7) }
}

test "a typed date's proposals are shown before they're logged, though it isn't saved yet" {
  tab = open_lodge(awa_at_seven(), "/gathering")
  tab.type("Next gathering", "2027-04-05")
  expect amounts(tab) == [35, 5, 5] and saved_in(tab) == awa_at_seven()
  tab.click("Log 3 pledges")
  expect saved_in(tab).record.pledges.values().map(it => (it.due, it.passage.size / 4))
    == [35, 5, 5].map(hizb => (january(today + 35), hizb))
}

test "the forecast and the readings that are named follow a typed date too" {
  tab = open_lodge(awa_at_seven(), "/gathering")
  tab.type("Next gathering", "2027-04-19")
  while_typing = tab.texts(css(".offer, .forecast strong"))
  expect while_typing.last() == "Reading 1 will be complete."
  tab.press("enter")
  expect tab.texts(css(".offer, .forecast strong")) == while_typing
}

test "keeping the amounts doesn't pledge what a typed date would add" {
  var lodge = awa_at_seven()
  for member in lodge.record.members.keys() {
    if member != awa {
      _ = lodge.record.pledge(member, [0, 1, 2, 3], january(today), january(today))
    }
  }

  tab = open_lodge(lodge, "/gathering")
  for _ in 0..10 { tab.click("Less for Awa") }
  expect tab.is_visible("Keep the amounts")
  tab.type("Next gathering", "2027-04-05")
  expect amounts(tab) == [0, 4, 4] and not tab.is_visible("Keep the amounts")
  tab.type("Next gathering", "2027-03-09")
  tab.click("Keep the amounts")
  expect saved_in(tab) == Lodge { ..lodge, gathering: january(today + 8), lowered: Set.of([awa]) }
}

test "a click from the date's field doesn't log the proposals of a record that was never shown" {
  tab = open_lodge(awa_at_seven(), "/gathering")
  tab.type("Next gathering", "2027-04-05")
  var newer = awa_at_seven()
  recite(edit newer.record, awa, "1-20", today)
  save_unheard(tab, newer)
  tab.click("Log 3 pledges")
  expect saved_in(tab) == newer and tab.has_text(css("body"), "The record has changed meanwhile")
}

type DaysAway = Int where -3 <= it <= 40

// What may come between typing a date and the click.
type Meanwhile = nothing | leaving_the_field | other_tab | other_tab_unheard

// With `is_keeping`, every amount is lowered to nothing first, so the button is "Keep the amounts".
test "a click pledges just the passages that were shown, for the date that was, or is refused" (
  away: DaysAway,
  is_keeping: Bool,
  meanwhile: Meanwhile,
) {
  set_time_limit(10m)
  var lodge = Lodge { ..awa_at_seven(), record: awa_at(if is_keeping { 8 } else { 28 }) }
  if is_keeping {
    for other in [binta, cheikh] { lodge.record.remove_member(other) }
  }

  tab = open_lodge(lodge, "/gathering")
  while is_keeping and tab.is_enabled("Less for Awa") { tab.click("Less for Awa") }
  tab.type("Next gathering", "{january(today + away)}")
  match meanwhile {
    :nothing => {}
    :leaving_the_field => tab.focus("Copy the message")
    :other_tab | :other_tab_unheard => {
      recite(edit lodge.record, awa, "1-20", today - 9)
      tab.store(:unsent, "lodge", json.encode(lodge), is_heard: meanwhile == :other_tab)
    }
  }

  shown = offers(tab).filter(offer => offer.starts_with("Hizb"))
  tab.click(
    if is_keeping { "Keep the amounts" } else { "Log {shown.size.with_noun("pledge", "pledges")}" }
  )
  saved = saved_in(tab)
  if meanwhile == :other_tab_unheard {
    expect saved == lodge
  } else {
    due = january(today + if away < 0 { 7 } else { away })
    expect saved.gathering == due and saved.lowered.has(awa) == is_keeping
    expect saved.record.pledges.values().map(it => (describe(it.passage, :hizb), it.due))
      == shown.map(offer => (offer, due))
  }
}
