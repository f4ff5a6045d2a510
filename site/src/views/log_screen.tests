import test_tabs { BrowserTab, css }
import ../rules/samples { awa, binta, cheikh, pledge, recite, three_members }
import ./steps { gaps, open_with, today }

with test_tabs

fn column(tab: BrowserTab, number: Int) -> List<Text> {
  tab.texts(css("tbody td:nth-child({number})"))
}

test "the log runs from the latest day, and says where each entry counts" {
  var record = three_members()
  recite(edit record, cheikh, "5a", today)
  recite(edit record, awa, "5", today - 2)
  recite(edit record, binta, "5-6", today - 1)
  tab = open_with(record, "/log")
  expect column(tab, 1) == ["Mar 1, 2027", "Feb 28, 2027", "Feb 27, 2027"]
  expect column(tab, 2) == ["Cheikh", "Binta", "Awa"]
  expect column(tab, 3) == ["Hizb 5 (1st half)", "Hizb 5–6", "Hizb 5"]
  expect column(tab, 4) == ["Reading 3", "Readings 1 and 2", "Reading 1"]

  tab.type("Search the log", "bin")
  expect column(tab, 2) == ["Binta"]
}

test "striking out a mistake says what it will reopen, and then reopens it" {
  var record = three_members()
  recite(edit record, awa, "1-59", today)
  recite(edit record, cheikh, "1", today)
  pledge(edit record, binta, "60", today)
  recite(edit record, binta, "60", today)
  tab = open_with(record, "/log")

  tab.click("Strike out: Cheikh, Hizb 1")
  expect tab.is_visible("This is for an entry that was made by mistake.")
  tab.click("Cancel")
  expect column(tab, 2).size == 3

  tab.click("Strike out: Binta, Hizb 60")
  expect tab.has_text(
    css("dialog"),
    "The pledge that it settled will be open again. Reading 1 will no longer be complete.",
  )
  tab.click("Strike it out")
  tab.click("Readings")
  expect gaps(tab) == ["Pledged: Hizb 60"]
}

test "an empty log says so" {
  expect open_with(three_members(), "/log").is_visible("Nothing has been recited yet.")
}
