// Short stories that each cross several rules. Awa, Binta and Cheikh are newcomers whose paces
// follow the log, which is empty at first.
import test_tabs { BrowserTab, css, open_tab, role }
import ../rules/record { Member, Record }
import ../rules/samples { three_members }
import ./calendar { wait_until }
import ./steps {
  aim, entries, fill_in, forecast, gaps, go_to, offers, open_with, pledges, problem, recite_on,
  set_goal, strike,
}

with test_tabs

fn pledge_for(tab: BrowserTab, name: Str, portions: Str, due: Str) {
  tab.click("Pledged")
  fill_in(tab, name, portions)
  tab.type("Due by", due)
  tab.click("Log the pledge")
  tab.click("Recited")
}

// What a member's dialog says of their pace.
fn pace_of(tab: BrowserTab, name: Str) -> Text {
  go_to(tab, "/members")
  tab.click("Edit {name}")
  said = tab.texts(css("option[value='']")).join("")
  tab.click("Cancel")
  said
}

test "four weeks' shares by juz leave a newcomer at half a juz a week" {
  var record = Record(:juz)
  for name in ["Awa", "Binta", "Cheikh"] { _ = record.add_member(Member { name }) }
  planning = open_with(record, "/gathering")
  planning.type("Next gathering", "2027-03-29")
  planning.click("Set the date")
  expect offers(planning) == ["Juz 5–6", "Juz 1–2", "Juz 3–4"]
  planning.click("Log 3 pledges")
  planning.close()

  wait_until("2027-03-29")
  tab = open_tab("/pledges")
  tab.click("Mark all as recited…")
  tab.click("Log 3 recitations")
  go_to(tab, "/gathering")
  tab.type("Next gathering", "2027-04-05")
  expect offers(tab).sorted() == ["Juz 7 (1st half)", "Juz 7 (2nd half)", "Juz 8 (1st half)"]
  expect pace_of(tab, "Awa") == "Follow the log: about ½ juz a week"
}

test "a pledge is only spread over its days if it's made more than a week ahead" {
  planning = open_with(three_members())
  for (name, due) in [("Awa", "08"), ("Binta", "09"), ("Cheikh", "22")] {
    pledge_for(planning, name, "1-9", "2027-03-{due}")
  }

  planning.close()
  wait_until("2027-03-08")
  tab = open_tab("/pledges")
  for (name, hizb) in [("Awa", 9), ("Binta", 7), ("Cheikh", 3)] {
    go_to(tab, "/pledges")
    tab.click("Recited: {name}, Hizb 1–9")
    expect pace_of(tab, name) == "Follow the log: about {hizb} hizb a week"
  }
}

test "the question before striking names each later pledge that will be open again" {
  tab = open_with(three_members())
  for (portions, due) in [("5-6", "08"), ("5", "15"), ("6", "22")] {
    pledge_for(tab, "Awa", portions, "2027-03-{due}")
  }

  for day in ["2027-02-27", "2027-02-28"] { recite_on(tab, "Awa", "5-6", day) }
  expect strike(tab, "Awa, Hizb 5–6", dated: "Feb 27, 2027").ends_with(
    "What it settled passes to a later entry. "
      + "The pledge of Hizb 5 for Mar 15, 2027 will be open again instead. "
      + "The pledge of Hizb 6 for Mar 22, 2027 will be open again instead."
  )

  expect pledges(tab) == ["Awa Hizb 5 Mar 15, 2027", "Awa Hizb 6 Mar 22, 2027"]
}

test "a pledge that was handed on comes back as such, once its entry is struck out" {
  tab = open_with(three_members())
  pledge_for(tab, "Awa", "5", "2027-03-08")
  go_to(tab, "/pledges")
  tab.click("Hand on: Awa, Hizb 5")
  tab.click(role(:button, "Binta"))
  for (due, reason) in [
    ("", "Enter a date."),
    ("2027-02-28", "That day has gone by. Choose today or a later one."),
    ("2027-03-15", ""),
  ] {
    tab.type("Due by", due)
    tab.click("Hand it on")
    expect problem(tab) == reason
  }

  tab.click("Recited: Awa, Hizb 5")
  strike(tab, "Awa, Hizb 5")
  expect pledges(tab) == ["Binta Hizb 5 Mar 15, 2027", "Awa Hizb 5 Mar 8, 2027 Handed on"]
  go_to(tab, "/")
  expect gaps(tab) == ["Open: Hizb 1–4, 6–60", "Pledged: Hizb 5"]
}

test "marking all keeps its day past midnight, until another is typed" {
  wait_until("2027-03-01", at: "23:59:30")
  tab = open_with(three_members())
  pledge_for(tab, "Awa", "5", "2027-03-01")
  pledge_for(tab, "Binta", "6", "2027-03-02")
  go_to(tab, "/pledges")
  tab.click("Mark all as recited…")

  wait_until("2027-03-02", at: "00:00:15")
  expect tab.value("Recited on") == "2027-03-01"
  expect tab.texts(css("dialog .whose")) == ["Awa, Hizb 5"]
  tab.type("Recited on", "2027-03-02")
  expect tab.texts(css("dialog .whose")) == ["Awa, Hizb 5", "Binta, Hizb 6"]
  tab.click("Log 2 recitations")
  expect entries(tab) == ["Mar 2, 2027 Binta Hizb 6 Reading 1", "Mar 2, 2027 Awa Hizb 5 Reading 1"]
}

test "a yes to a repeat after midnight is for the day that the question named" {
  wait_until("2027-03-01", at: "23:59:30")
  tab = open_with(three_members())
  recite_on(tab, "Awa", "5", "2027-03-01")
  pledge_for(tab, "Awa", "5", "2027-03-08")
  go_to(tab, "/pledges")
  tab.click("Recited: Awa, Hizb 5")
  expect tab.texts(css("dialog p")) == [
    "Awa already has some of it logged for Mar 1, 2027. "
      + "Logging it again counts it toward another reading.",
  ]

  wait_until("2027-03-02", at: "00:00:15")
  tab.click("Log it again")
  expect entries(tab) == ["Mar 1, 2027 Awa Hizb 5 Reading 2", "Mar 1, 2027 Awa Hizb 5 Reading 1"]
}

test "the Log lists an entry's readings, and the goal and the forecast give theirs as a run" {
  tab = open_with(three_members())
  recite_on(tab, "Binta", "1-2", "2027-02-20")
  recite_on(tab, "Cheikh", "1", "2027-02-21")
  recite_on(tab, "Awa", "1-3", "2027-03-01")
  expect entries(tab)[0] == "Mar 1, 2027 Awa Hizb 1–3 Readings 1, 2 and 3"

  go_to(tab, "/gathering")
  set_goal(tab, "3")
  tab.click("Share out the rest")
  expect offers(tab) == ["Hizb 2–60", "Hizb 3–60", "Hizb 4–60"]
  expect aim(tab) == "Our goal: Readings 1 to 3, by March 8, 2027"
  expect forecast(tab) == "Readings 1 to 3 will be complete."
}
