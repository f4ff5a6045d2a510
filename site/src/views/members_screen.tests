import test_tabs { BrowserTab, css }
import ../rules/samples { awa, binta, cheikh, january, pledge, recite, three_members }
import ./steps { open_with, problem, today }

with test_tabs

fn names(tab: BrowserTab) -> List<Text> { tab.texts(css(".about b")) }

fn add(tab: BrowserTab, name: Str) {
  tab.type("New member’s name", name)
  tab.press("enter")
}

test "members are listed by name, whoever has recited most" {
  var record = three_members()
  recite(edit record, cheikh, "1-40", today)
  _ = record.hand_on(pledge(edit record, awa, "41", today), binta, january(today), january(today))
  pledge(edit record, binta, "42a", today + 1)
  tab = open_with(record, "/members")
  add(tab, " aïda ")
  expect names(tab) == ["aïda", "Awa", "Binta", "Cheikh"]
  expect tab.texts(css(".about small")) == [
    "Free for a portion",
    "Free for a portion",
    "Has pledged Hizb 41, 42 (1st half)",
    "Free for a portion",
  ]
}

test "a blank or repeated name is refused" {
  tab = open_with(three_members(), "/members")
  add(tab, "  ")
  expect problem(tab) == "Enter a name."
  add(tab, "BINTA")
  expect problem(tab) == "Another member has that name. Add something to tell them apart."
  expect names(tab).size == 3
}

test "a pace that's set, and a rest, change what's proposed" {
  var record = three_members()
  recite(edit record, awa, "1-3", today)
  tab = open_with(record, "/members")
  tab.click("Edit Awa")
  expect tab.has_text(css("select"), "Follow the log: about 3 hizb a week")
  tab.type("Name", "Awa Diop")
  tab.type("Usual pace", "½ hizb a week")
  tab.click("Save")
  tab.click("Edit Binta")
  tab.click("Resting: propose nothing for now")
  tab.click("Save")

  tab.click("Gathering")
  expect tab.texts(css(".name")) == ["Awa Diop", "Binta", "Cheikh"]
  expect tab.texts(css(".offer > :first-child")) == ["Hizb 5 (1st half)", "Resting", "Hizb 4"]
}

test "an edit that's canceled is forgotten" {
  tab = open_with(three_members(), "/members")
  tab.click("Edit Awa")
  tab.type("Name", "Binta")
  tab.click("Save")
  expect problem(tab).starts_with("Another member has that name.")
  tab.press("escape")
  tab.click("Edit Awa")
  expect tab.value("Name") == "Awa" and problem(tab) == ""
}

test "only a member with no entries can be removed" {
  var record = three_members()
  pledge(edit record, awa, "1", today)
  tab = open_with(record, "/members")
  tab.click("Edit Awa")
  expect not tab.is_visible("Remove")
  tab.click("Cancel")
  tab.click("Edit Binta")
  tab.click("Remove")
  expect names(tab) == ["Awa", "Cheikh"]
}
