// What's proposed while a goal is open. The gathering is on March 8, and Binta has the first turn.
import test_tabs { BrowserTab, css }
import ../rules/goal { Goal }
import ../rules/lodge { Lodge }
import ../rules/record { Record }
import ../rules/samples { binta, cheikh, january, pledge, recite, ten_four_and_one }
import ./steps {
  cover, fill_in, gaps, message, offers, open_lodge, open_with, open_with_goal, saved_in, today,
  verdict,
}

with test_tabs

const april_10 = today + 40

// All that the first reading lacks is Cheikh's pledge of Hizb 59 and 60.
fn waiting_for_cheikh(due: Int) -> Record {
  var record = ten_four_and_one()
  recite(edit record, binta, "1-58", today - 20)
  pledge(edit record, cheikh, "59-60", due)
  record
}

const passed_over: List<Text> = ["Hizb 5–14", "Hizb 1–4", "Has a pledge already"]

test "with no goal, a pledge keeps its place however far off it's due" {
  expect offers(open_with(waiting_for_cheikh(april_10), "/gathering")) == passed_over
}

test "a goal's gaps are proposed though they're pledged for later, and that pledge moves on" {
  tab = open_with_goal(waiting_for_cheikh(april_10), 1)
  expect offers(tab) == ["Hizb 3–12", "Hizb 1–2, 59–60", "Has a pledge already"]
  expect tab.texts(css(".offer small")) == ["Reading 2", "Readings 1 and 2"]
  expect verdict(tab) == "The proposals cover the goal."

  tab.click("Log 2 pledges")
  expect cover(tab) == ["58 hizb", "2 hizb", "0 hizb"]
  expect saved_in(tab).record.pledges.values().filter(it => it.member == cheikh)
    == waiting_for_cheikh(april_10).pledges.values()
  tab.visit("/?reading=2")
  expect gaps(tab) == ["Open: Hizb 13–58", "Pledged: Hizb 1–12, 59–60"]
  expect tab.texts(css(".tile:last-child .who")) == ["Cheikh"]
}

test "a late pledge covers the goal, so its passage isn't proposed" {
  tab = open_with_goal(waiting_for_cheikh(today - 2), 1)
  expect offers(tab) == passed_over and cover(tab) == ["58 hizb", "2 hizb", "0 hizb"]
}

test "a goal that has gone by changes no proposal" {
  goal = Goal { first: 0, count: 1, day: january(today - 1) }
  record = waiting_for_cheikh(april_10)
  tab = open_lodge(Lodge { name: "Test lodge", record, gathering: goal.day, goal }, "/gathering")
  expect offers(tab) == passed_over
}

test "of a goal's readings, the earlier one's gaps come first" {
  var record = waiting_for_cheikh(april_10)
  pledge(edit record, cheikh, "1-2", april_10)
  expect offers(open_with_goal(record, 2))[..2] == ["Hizb 3–12", "Hizb 1–2, 59–60"]
}

fn offer_for(tab: BrowserTab, due: Str) -> Text {
  tab.type("Due by", due)
  tab.texts(css(".suggestions button")).join("")
}

test "the pledge form offers a goal's gaps for due days up to the goal's" {
  tab = open_with_goal(waiting_for_cheikh(april_10), 1, "/")
  tab.click("Pledged")
  fill_in(tab, "Awa", "")
  expect offer_for(tab, "2027-03-02") == "Hizb 59–60"
  expect offer_for(tab, "2027-03-08") == "Hizb 1–8, 59–60"
  expect offer_for(tab, "2027-03-09") == "Hizb 1–12"
}

test "the message names the goal, and gives as still open what's pledged for later" {
  tab = open_with_goal(waiting_for_cheikh(april_10), 1)
  expect message(tab) == """
    Test lodge: for the gathering on Mar 8
    Gamou: Reading 1

    Cheikh: Hizb 59–60, by Apr 10

    Still open in reading 1: Hizb 59–60
    """

  tab.click("Log 2 pledges")
  expect message(tab).ends_with("by Apr 10\n\nAll of the goal is recited or pledged.")
}

test "it goes on to the first of the goal's readings that has anything uncovered" {
  var record = waiting_for_cheikh(today)
  recite(edit record, binta, "1-9a", today)
  expect message(open_with_goal(record, 3)) == """
    Test lodge: for the gathering on Mar 8
    Gamou: Readings 1 to 3

    Cheikh: Hizb 59–60, by Mar 1

    Still open in reading 2: Hizb 9 (2nd half), 10–60
    """
}

test "it says nothing of a goal that has gone by" {
  goal = Goal { first: 0, count: 1, occasion: "Gamou", day: january(today - 1) }
  lodge = Lodge { name: "Test lodge", record: ten_four_and_one(), gathering: goal.day, goal }
  expect message(open_lodge(lodge, "/gathering"))
    == "Test lodge: for the gathering on Mar 8\n\nStill open in reading 1: Hizb 1–60"
}
