import test_tabs { css, open_tab }
import ./rules/lodge { Lodge }
import ./rules/passage { portion }
import ./rules/record { Member }
import ./rules/samples { awa, january, pledge, recite, three_members }
import ./views/calendar { wait_until }
import ./views/steps {
  gaps, log_recitation, offers, open_lodge, open_with, open_with_goal, progress, today, verdict,
}

with test_tabs

test "a first visit shows an example, with its gaps" {
  tab = open_tab("/")
  expect tab.texts(css("h1")) == ["Reading 4"]
  expect tab.texts(css(".progress")) == ["43¾ of 60 hizb recited"]
  expect tab.texts(css(".gaps dd")) == [
    "Hizb 20 (2nd half), 36, 41 (2nd half), 42–43, 48–49, 52, 54–56",
    "Hizb 24–25",
    "Hizb 41 (2nd quarter), 47, 50–51, 53",
  ]
}

// Whose turn is first goes round in three weeks.
test "README.md's example runs as it's shown, in any week" {
  wait_until(each("2027-03-02", "2027-03-10", "2027-03-21"))
  tab = open_tab("/")
  tab.click("Start your own record")
  tab.type("Name of the lodge", "Dahira Thiès")
  tab.click("Start")
  for name in ["Awa", "Binta", "Cheikh"] {
    tab.type("New member’s name", name)
    tab.click("Add")
  }

  tab.click("Gathering")
  expect offers(tab).sorted() == ["Hizb 1", "Hizb 2", "Hizb 3"]
  tab.click("Log 3 pledges")
  tab.click("Pledges")
  for passage in ["Hizb 1", "Hizb 3"] {
    tab.click(css("[aria-label^='Recited'][aria-label$='{passage}']"))
  }

  tab.click("Readings")
  expect progress(tab) == "2 of 60 hizb recited"
  expect gaps(tab) == ["Open: Hizb 4–60", "Pledged: Hizb 2"]
}

test "every screen fits a phone, even with a long name" {
  var record = three_members()
  member = record.add_member(Member { name: "Serigne Mouhamadou Moustapha Abdoulkhadrediakhate" })
  recite(edit record, member, "1q1, 3q2, 5b, 7-9, 11a, 13, 15, 17", today)
  pledge(edit record, member, "2q1, 4q2, 6b, 10, 12a, 14, 16, 18", today - 1)
  var lodge = Lodge { name: "Test lodge", record }
  lodge.set_goal(99, "Mouhamadoumoustaphaabdoulkhadrediakhate’s funeral", january(today))
  tab = open_lodge(Lodge { ..lodge, goal: each(lodge.goal, none) }, "/")
  tab.resize(360, 740)
  for address in ["/", "/pledges", "/gathering", "/members", "/log"] {
    tab.visit(address)
    expect not tab.overflows_horizontally(css("html"))
  }
}

test "years of readings can be opened and added to" {
  set_time_limit(2m)
  var record = three_members()
  for index in 0..200 * 60 {
    day = january(index / 9 - 1400)
    _ = record.recite(awa + index % 3, portion(index % 60 + 1), day, day)
  }

  tab = open_with(record)
  log_recitation(tab, "Awa", "1-2")
  expect tab.is_visible("200 readings complete") and progress(tab) == "2 of 60 hizb recited"
  tab.click("Log")
  expect tab.count(css("tbody tr")) == 25
  tab.click("Gathering")
  tab.click("Less for Binta")
  tab.click("Log 3 pledges")
  tab.reload()
  expect tab.is_disabled("Nothing to log")
}

test "a large lodge can share out the largest goal" {
  set_time_limit(2m)
  var record = three_members()
  for i in 0..117 {
    _ = record.add_member(Member { name: "Member {i}", pace: i + 1 })
  }

  tab = open_with_goal(record, 99)
  tab.click("Share out the rest")
  expect verdict(tab) == "The proposals cover the goal."
  tab.click("Log 120 pledges")
  expect tab.texts(css(".cover dd")) == ["0 hizb", "5940 hizb", "0 hizb"]
}

test "no run of clicks and typing breaks the page" {
  set_time_limit(3m)
  tab = open_tab(each("/", "/pledges", "/gathering", "/members", "/log"))
  tab.run_random_steps(60)
}

test "nor does one with an open goal" {
  set_time_limit(3m)
  open_with_goal(three_members(), 2).run_random_steps(60)
}
