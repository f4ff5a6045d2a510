// What the screens offer when the gathering is less than a week away. It's on Thursday, March 4.
import test_tabs { BrowserTab, css }
import ../rules/lodge { Lodge }
import ../rules/record { Record }
import ../rules/samples { awa, cheikh, january, pledge, recite, three_members }
import ./steps { amounts, fill_in, open_lodge, today }

with test_tabs

const thursday = today + 3

// Awa recited 7 hizb on each of the last eight Thursdays.
fn seven_a_week() -> Record {
  var record = three_members()
  for weeks_ago in 1..=8 { recite(edit record, awa, "1-7", thursday - 7 * weeks_ago) }
  record
}

fn open_before_thursday(record: Record, address: Str) -> BrowserTab {
  open_lodge(Lodge { name: "Test lodge", record, gathering: january(thursday) }, address)
}

test "on a Monday, a member who recites weekly is proposed their week's worth" {
  expect amounts(open_before_thursday(seven_a_week(), "/gathering")) == [7, 1, 1]
}

test "the pledge form offers that for the gathering's day, and for no other" {
  tab = open_before_thursday(seven_a_week(), "/")
  tab.click("Pledged")
  fill_in(tab, "Awa", "")
  expect tab.texts(css(".suggestions button")) == ["Hizb 8–14"]
  tab.type("Due by", "2027-03-05")
  expect tab.texts(css(".suggestions button")) == ["Hizb 8–12"]
  tab.type("Due by", "2027-03-03")
  expect tab.texts(css(".suggestions button")) == ["Hizb 8–10"]
}

test "room for a pledge that's handed on still goes by the days that are left" {
  var record = seven_a_week()
  for typed in ["11-15", "21-24"] { pledge(edit record, cheikh, typed, today - 1) }
  tab = open_before_thursday(record, "/pledges")
  tab.click("Hand on: Cheikh, Hizb 11–15")
  expect tab.value("Due by") == "2027-03-04" and tab.texts(css(".with-room button")) == []
  tab.click("Cancel")
  tab.click("Hand on: Cheikh, Hizb 21–24")
  expect tab.texts(css(".with-room button")) == ["Awa"]
}
