// Nobody is ranked: it makes no difference to a list of members who has recited most.
import test_tabs { css, role }
import ../rules/record { Id, Member, Record }
import ../rules/samples { awa, binta, cheikh, pledge, recite, three_members }
import ./steps { message, open_with, today }

with test_tabs

const by_name: List<Text> = ["Awa", "Binta", "Cheikh"]

// Every order of the three, from whoever has recited most.
fn any_ranking() -> (Id, Id, Id) {
  each(
    (awa, binta, cheikh),
    (awa, cheikh, binta),
    (binta, awa, cheikh),
    (binta, cheikh, awa),
    (cheikh, awa, binta),
    (cheikh, binta, awa),
  )
}

// One complete reading, in which whoever recited most also came first.
fn reading_by(ranking: (Id, Id, Id)) -> Record {
  var record = three_members()
  recite(edit record, ranking.0, "1-40", today - 3)
  recite(edit record, ranking.1, "41-55", today - 2)
  recite(edit record, ranking.2, "56-60", today - 1)
  record
}

test "every list of members goes by name, whoever has recited most" {
  var record = reading_by(any_ranking())
  pledge(edit record, record.add_member(Member { name: "Daouda" }), "1", today)
  tab = open_with(record, "/?reading=1")
  expect tab.texts(css(".reciters")) == ["Recited by Awa, Binta, and Cheikh."]
  tab.type("Member", "a")
  expect tab.texts(role(:option))[..3] == ["Awa", "Binta", "Daouda"]

  tab.visit("/gathering")
  expect tab.texts(css(".name")) == by_name + ["Daouda"]
  tab.click("Pledges")
  tab.click("Hand on: Daouda, Hizb 1")
  expect tab.texts(css(".with-room button")) == by_name
}

test "the Members screen shows nothing of how much anyone has recited" {
  unread = open_with(three_members(), "/members").screen()
  tab = open_with(reading_by(any_ranking()), "/members")
  expect tab.screen() == unread and tab.texts(css(".about b")) == by_name
}

test "the group's message is the same whoever has recited most, and whoever is late" {
  ranking = any_ranking()
  var record = reading_by(ranking)
  for (member, typed) in [(cheikh, "1-3"), (awa, "4"), (binta, "5-6")] {
    pledge(edit record, member, typed, if member == ranking.2 { today - 1 } else { today + 7 })
  }

  expect message(open_with(record, "/gathering")) == """
    Test lodge: for the gathering on Mar 8

    Awa: Hizb 4
    Binta: Hizb 5–6
    Cheikh: Hizb 1–3

    Still open in reading 2: Hizb 7–60
    """
}
