// Setting a goal, and what the screens say of it. The gathering is on March 8, unless it's moved.
import test_tabs { css, open_tab }
import ../rules/samples { awa, january, recite, ten_four_and_one }
import ./calendar { wait_until }
import ./steps {
  aim, log_recitation, open_lodge, open_with, problem, saved_in, set_goal, take_to_phone, today,
}

with test_tabs

test "a number that isn't from 1 to 99 is refused with a reason" {
  tab = open_tab("/gathering")
  set_goal(tab, each("0", "100", "1.5", "-1", "", "two"))
  expect problem(tab) == "Enter a whole number of readings, from 1 to 99."
  expect tab.stored(:unsent, "lodge") is none
  tab.type("Number of readings", " 99 ")
  tab.click("Save the goal")
  expect aim(tab) == "Our goal: Readings 4 to 102, by March 7, 2027"
}

test "a goal keeps its first reading, moves with the gathering, and comes back with Undo" {
  tab = open_tab("/gathering")
  set_goal(tab, "2", " Gamou ")
  expect aim(tab) == "Gamou: Readings 4 and 5, by March 7, 2027"

  tab.click("Readings")
  log_recitation(tab, "Khady Gueye", "20b, 24-25, 36, 41q2-43, 47-56")
  expect tab.is_visible("Reading 4 is complete")
  tab.click("Continue")
  tab.click("Gathering")
  expect aim(tab) == "Gamou: Readings 4 and 5, by March 7, 2027"

  tab.click("Change the goal")
  tab.type("Number of readings", "3")
  tab.click("Save the goal")
  expect aim(tab) == "Gamou: Readings 4 to 6, by March 7, 2027"

  tab.type("Next gathering", "2027-03-14")
  expect aim(tab) == "Gamou: Readings 4 to 6, by March 14, 2027"
  tab.click("Set the date")
  tab.click("Remove the goal")
  expect saved_in(tab).goal is none and tab.is_visible("Set a goal")
  tab.click("Undo the last change")
  tab.reload()
  expect aim(tab) == "Gamou: Readings 4 to 6, by March 14, 2027"
}

test "setting a goal fixes the gathering's date, and one Undo takes back both" {
  wait_until("2027-03-01", at: "23:59:00")
  tab = open_with(ten_four_and_one(), "/gathering")
  set_goal(tab, "1")
  wait_until("2027-03-02", at: "00:01:00")
  expect tab.value("Next gathering") == "2027-03-08"
  tab.click("Undo the last change")
  expect saved_in(tab).goal is none and saved_in(tab).gathering is none
}

test "a backup takes the goal to another device" {
  tab = open_with(ten_four_and_one(), "/gathering")
  set_goal(tab, "1", "Gamou")
  phone = take_to_phone(tab)
  expect aim(phone) == "Gamou: Reading 1, by March 8, 2027"
}

test "a goal is open through its day, and after that it's replaced and not changed" {
  wait_until("2027-03-01", at: "23:59:00")
  var lodge = Lodge { name: "Test lodge", record: ten_four_and_one(), gathering: january(today) }
  lodge.set_goal(2, "Gamou", january(today))
  recite(edit lodge.record, awa, "1-60", today)
  tab = open_lodge(lodge, "/gathering")
  expect tab.is_visible("Change the goal")
  wait_until("2027-03-02", at: "00:01:00")
  expect tab.is_visible("Set a new goal")
  set_goal(tab, "1", "Magal")
  expect aim(tab) == "Magal: Reading 2, by March 9, 2027"
}

test "the dialog doesn't put back an occasion that another tab has just changed" {
  tab = open_with(ten_four_and_one(), "/gathering")
  set_goal(tab, "1", "Gamou")
  tab.click("Change the goal")
  set_goal(open_tab("/gathering"), "1", "Magal")
  tab.type("Number of readings", "2")
  tab.click("Save the goal")
  expect aim(tab) == "Magal: Readings 1 and 2, by March 8, 2027"
}

test "the Readings screen has the occasion and the day on just the goal's readings" {
  var record = ten_four_and_one()
  for typed in ["1-60", "1", "1", "1", "1"] { recite(edit record, awa, typed, today - 9) }
  tab = open_with(record, "/gathering")
  set_goal(tab, "2", "Gamou")
  for reading in 1..=4 {
    tab.visit("/?reading={reading}")
    expect tab.texts(css(".occasion")).join("")
      == if reading is 2 | 3 { "Gamou · March 8, 2027" } else { "" }
  }
}

test "a goal's reading can be opened before it's begun" {
  tab = open_with(ten_four_and_one(), "/gathering")
  set_goal(tab, "2")
  tab.click("Readings")
  tab.click("Reading 2")
  expect tab.texts(css("h1, .occasion")) == ["Reading 2", "Our goal · March 8, 2027"]
}
