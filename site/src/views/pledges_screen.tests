import test_tabs { css, open_tab, role }
import ../rules/record { Member, Record }
import ../rules/samples { awa, binta, cheikh, pledge, three_members }
import ./steps { entries, gaps, log_recitation, open_with, pledges, problem, progress, today }

with test_tabs

fn two_pledges() -> Record {
  var record = three_members()
  pledge(edit record, binta, "9a", today)
  pledge(edit record, awa, "5", today - 1)
  record
}

test "pledges are listed by when they're due, and a late one is marked" {
  tab = open_with(two_pledges(), "/pledges")
  expect pledges(tab) == ["Awa Hizb 5 Feb 28, 2027 Late", "Binta Hizb 9 (1st half) Mar 1, 2027"]
  expect tab.texts(css(".late-count")) == ["1 late"]
}

test "a pledge is finished or released with a click" {
  tab = open_with(two_pledges(), "/pledges")
  tab.click("Recited: Binta, Hizb 9 (1st half)")
  tab.click("Release: Awa, Hizb 5")
  expect tab.is_visible("Nothing is pledged at the moment.")
  tab.click("Readings")
  expect gaps(tab) == ["Open: Hizb 1–8, 9 (2nd half), 10–60"]
}

test "a double click finishes one pledge, and not the one below it" {
  tab = open_with(two_pledges(), "/pledges")
  clicked = tab.bounding_box("Recited: Awa, Hizb 5")
  tab.double_click("Recited: Awa, Hizb 5")
  expect pledges(tab) == ["Binta Hizb 9 (1st half) Mar 1, 2027"]
  expect tab.bounding_box("Recited: Binta, Hizb 9 (1st half)").overlaps(clicked)
}

test "if both members finish a portion that was handed on, both count" {
  order = each(["Awa", "Cheikh"], ["Cheikh", "Awa"])
  tab = open_with(two_pledges(), "/pledges")
  tab.click("Hand on: Awa, Hizb 5")
  tab.click(role(:button, "Cheikh"))
  tab.click("Hand it on")
  expect pledges(tab) == [
    "Binta Hizb 9 (1st half) Mar 1, 2027",
    "Cheikh Hizb 5 Mar 8, 2027",
    "Awa Hizb 5 Feb 28, 2027 Handed on",
  ]

  expect tab.count(css(".late-count")) == 0

  for name in order { tab.click("Recited: {name}, Hizb 5") }
  tab.click("Readings")
  expect progress(tab) == "1 of 60 hizb recited"
  tab.click("Reading 2")
  expect gaps(tab) == ["Open: Hizb 1–4, 6–60"]
}

test "a portion that's handed on twice counts for all three, typed in or in parts" {
  tab = open_with(two_pledges(), "/pledges")
  for (from, to) in [("Awa", "Cheikh"), ("Cheikh", "Binta")] {
    tab.click("Hand on: {from}, Hizb 5")
    tab.type("Member", to)
    tab.press("enter")
    tab.click("Hand it on")
  }

  tab.click("Readings")
  for (name, portions) in [("Awa", "5a"), ("Binta", "5b"), ("Cheikh", "5"), ("Binta", "5a")] {
    log_recitation(tab, name, portions)
  }

  tab.click("Pledges")
  tab.click("Recited: Awa, Hizb 5 (2nd half)")
  expect pledges(tab) == ["Binta Hizb 9 (1st half) Mar 1, 2027"]
  expect entries(tab) == [
    "Mar 1, 2027 Awa Hizb 5 (2nd half) Reading 3",
    "Mar 1, 2027 Binta Hizb 5 (1st half) Reading 3",
    "Mar 1, 2027 Cheikh Hizb 5 Reading 2",
    "Mar 1, 2027 Binta Hizb 5 (2nd half) Reading 1",
    "Mar 1, 2027 Awa Hizb 5 (1st half) Reading 1",
  ]
}

test "only members who have room are suggested, and it can't go back to the same one" {
  var record = two_pledges()
  _ = record.add_member(Member { name: "Bamba", pace: 40 })
  _ = record.add_member(Member { name: "Daouda", is_resting: true })
  tab = open_with(record, "/pledges")
  tab.click("Hand on: Awa, Hizb 5")
  expect tab.texts(css(".with-room button")) == ["Bamba", "Cheikh"]

  tab.type("Member", "Awa")
  tab.press("enter")
  tab.click("Hand it on")
  expect problem(tab) == "Choose someone other than the member who has it now."
  tab.click("Cancel")
  expect pledges(tab) == ["Awa Hizb 5 Feb 28, 2027 Late", "Binta Hizb 9 (1st half) Mar 1, 2027"]
}

test "a member who has a week's worth has no room for more in that week" {
  var record = two_pledges()
  record.change_member(cheikh, Member { name: "Cheikh", pace: 28 })
  pledge(edit record, cheikh, "11-17", today + 7)
  tab = open_with(record, "/pledges")
  tab.click("Hand on: Awa, Hizb 5")
  expect tab.texts(css(".with-room button")) == []
  tab.type("Due by", "2027-03-09")
  expect tab.texts(css(".with-room button")) == ["Cheikh"]
}

test "the question goes if another tab finishes the pledge meanwhile" {
  tab = open_with(two_pledges(), "/pledges")
  tab.click("Hand on: Awa, Hizb 5")
  expect tab.is_visible(role(:dialog))
  open_tab("/pledges").click("Recited: Awa, Hizb 5")
  expect not tab.is_visible(role(:dialog))
}
