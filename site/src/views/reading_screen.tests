import test_tabs { BrowserTab, css, role }
import ../rules/samples { awa, binta, cheikh, pledge, recite, three_members }
import ./steps { gaps, log_recitation, open_with, progress, today }

with test_tabs

// How many of the elements that `selector` finds are in a state.
fn drawn_as(tab: BrowserTab, selector: Str, state: Str) -> Int {
  tab.count(css("{selector}[data-state={state}]"))
}

test "the tiles and the rosette show each quarter as it stands" {
  var record = three_members()
  recite(edit record, awa, "1, 2q1", today - 3)
  pledge(edit record, binta, "2q2", today - 1)
  pledge(edit record, cheikh, "2q3, 60a", today)
  tab = open_with(record)

  for drawing in [".bead", ".tile i"] {
    expect ["recited", "late", "pledged", "open"].map(it => drawn_as(tab, drawing, it))
      == [5, 1, 3, 231]
  }

  second = [1, 2, 3, 4].map(
    n => tab.attribute(css(".tile:nth-child(2) i:nth-child({n})"), "data-state") else ""
  )
  expect second == ["recited", "late", "pledged", "open"]
  expect tab.texts(css(".tile:nth-child(-n+2) .who")) == ["Awa", "Awa +2"]
  expect tab.texts(css(".tile.done .numeral")) == ["1"]

  tab.click("Hizb 2")
  expect tab.texts(css(".standing")) == [
    "Recited by Awa, Feb 26",
    "Late: Binta, was due Feb 28",
    "Pledged by Cheikh, for Mar 1",
    "Open",
  ]
}

test "tiles, quarters and typing all choose the same passage" {
  tab = open_with(three_members())
  for tile in ["Hizb 13", "Hizb 12", "Hizb 20"] { tab.click(tile) }
  tab.click("1st quarter")
  tab.click("2nd quarter")
  expect tab.value("Hizb numbers") == "12-13, 20b"
  tab.click("Hizb 12")
  expect tab.value("Hizb numbers") == "13, 20b"

  tab.type("Hizb numbers", "3, 4q1")
  expect tab.texts(css(".tile[aria-pressed=true] .numeral")) == ["3"]
  expect tab.texts(css(".tile[aria-pressed=mixed] .numeral")) == ["4"]
}

test "a tile doesn't wipe out a list that has a mistake in it" {
  tab = open_with(three_members())
  tab.type("Hizb numbers", "3, 7-9, 12-")
  tab.click("Hizb 14")
  expect tab.value("Hizb numbers") == "3, 7-9, 12-, 14"
}

test "the last quarter completes a reading, and the next begins with what was carried" {
  var record = three_members()
  recite(edit record, cheikh, "1-60q3", today - 5)
  recite(edit record, awa, "7", today - 2)
  tab = open_with(record)
  expect progress(tab) == "59¾ of 60 hizb recited"

  log_recitation(tab, "Binta", "60")
  expect tab.is_visible("Reading 1 is complete")
  expect tab.is_visible("Recited by Binta and Cheikh.")
  tab.click("Continue")
  expect tab.texts(css("h1")) == ["Reading 2"] and tab.is_visible("1 reading complete")
  expect gaps(tab) == ["Open: Hizb 1–6, 8–59, 60 (4th quarter)"]

  tab.click("Reading 1, complete")
  expect progress(tab) == "Completed on March 1, 2027"
}

test "undoing the last portion takes the completion back" {
  tab = open_with(three_members())
  log_recitation(tab, "Awa", "1-60")
  expect tab.is_visible(role(:dialog))
  tab.click("Undo")
  expect not tab.is_visible(role(:dialog)) and tab.is_visible("0 readings complete")
}

test "an address for a reading that doesn't exist shows the current one" {
  tab = open_with(three_members(), "/?reading=99")
  expect tab.texts(css("h1")) == ["Reading 1"]
}

test "a lodge with many readings can go back through them" {
  var record = three_members()
  for day in 1..=9 { recite(edit record, awa, "1-60", day) }
  tab = open_with(record)
  expect tab.texts(css("h1")) == ["Reading 10"]
  tab.click("Earlier readings")
  expect tab.texts(css("h1")) == ["Reading 5"] and progress(tab) == "Completed on January 5, 2027"
  tab.click("Current reading")
  expect tab.is_visible("9 readings complete")
}
