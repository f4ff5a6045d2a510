import ./samples { awa, binta, cheikh, hizb, january, pledge, recite, three_members }

test "two members can't share a name, however it's typed" {
  var record = three_members()
  expect record.add_member(Member { name: " AWA " }) fails Refusal.name_taken
  expect record.add_member(Member { name: " " }) fails Refusal.no_name
  expect record.change_member(binta, Member { name: "awa" }) fails Refusal.name_taken
  record.change_member(awa, Member { name: " AWA " })
  expect record.name_of(awa) == "AWA"
}

test "nor can two names that only differ in what doesn't show" {
  var record = three_members()
  _ = record.add_member(Member { name: "Awa N’Diaye" })
  name = each("Awa  N’Diaye", "Awa N'Diaye", "\u{200e}Awa N’Diaye")
  expect record.add_member(Member { name }) fails Refusal.name_taken
  expect record.add_member(Member { name: "\u{200b}" }) fails Refusal.no_name
}

// A way to type a name differently without its looking so. `unseen` goes after each letter.
table Slip  | space: Str   | apostrophe: Str | unseen: Str {
  careful   | " "          | "’"             | ""
  doubled   | "  "         | "’"             | ""
  no_break  | "\u{a0}"     | "’"             | ""
  straight  | " "          | "'"             | ""
  modifier  | " "          | "ʼ"             | ""
  direction | " "          | "’"             | "\u{200e}"
  joiner    | " \u{200d} " | "'"             | "\u{200b}"
}

fn Slip.spell(self, name: Str) -> Text {
  var typed = ""
  for letter in name.chars {
    match letter {
      ' ' => typed.add(@space)
      '’' => typed.add(@apostrophe)
      else => typed.add("{letter}{@unseen}")
    }
  }

  typed
}

test "a name finds its member however either was typed, and finds nobody else" {
  names: List<Text> = ["Awa N’Diaye", "Awa Ndiaye", "Aïda Ba", "Aida Ba", "Aidaba"]
  (entered, typed) = (each(Slip.all), each(Slip.all))
  var record = Record(:hizb)
  ids = names.map(name => record.add_member(Member { name: entered.spell(name) }))
  for i, name in names {
    expect record.member_named(typed.spell(name)) == ids[i]
    expect record.add_member(Member { name: typed.spell(name) }) fails Refusal.name_taken
  }
}

test "two such members in an older record can each still be chosen and changed" {
  saved = json.encode(three_members()).replace("Awa", "Mor Ba").replace("Binta", "Mor  Ba")
  var record = json.try_decode<Record>(saved) else panic("it's still read")
  for id in [awa, binta] {
    name = record.name_of(id)
    expect record.member_named(name) == id
    record.change_member(id, Member { name, is_resting: true })
  }
}

test "a member can be removed only while the log doesn't name them" {
  var record = three_members()
  id = recite(edit record, awa, "1", 1)
  expect record.remove_member(awa) fails Refusal.member_has_entries
  record.strike(id)
  record.remove_member(awa)
  expect record.member_named("Awa") is none
}

test "a recitation can't be dated tomorrow, or lie outside the lodge's numbering" {
  var record = Record(:juz)
  member = record.add_member(Member { name: "Awa" })
  expect record.recite(member, hizb("1"), january(9), january(8)) fails Refusal.day_to_come
  expect record.recite(member, hizb("31"), january(8), january(8)) fails Refusal.no_passage
  expect record.recite(member, [], january(8), january(8)) fails Refusal.no_passage
}

test "a saved record reads back, unless it breaks a rule" {
  var record = three_members()
  recite(edit record, binta, "2a", 1)
  saved = json.encode(record)
  expect json.try_decode<Record>(saved) == record
  expect json.try_decode<Record>(saved.replace("[4,5]", "[4,4]")) is none
  expect json.try_decode<Record>(saved.replace("[4,5]", "[4,240]")) is none
  expect json.try_decode<Record>(saved.replace("[4,5]", "[4,120]").replace("hizb", "juz")) is none
  expect json.try_decode<Record>(saved.replace("[4,5]", "[4,119]").replace("hizb", "juz"))
    is not none
  expect json.try_decode<Record>(saved.replace(`"member":2`, `"member":9`)) is none
}

test "reciting part of a pledge leaves the rest, and nobody else's pledge changes" {
  var record = three_members()
  hers = pledge(edit record, awa, "5-6", 8)
  other = pledge(edit record, binta, "5", 8)
  recite(edit record, awa, "4-6a", 3)
  expect record.pledges[hers].passage == hizb("6b")
  expect record.pledges[other].passage == hizb("5")
}

test "a passage that's pledged twice has to be recited twice" {
  var record = three_members()
  later = pledge(edit record, awa, "5", 20)
  pledge(edit record, awa, "5", 8)
  recite(edit record, awa, "5", 3)
  expect record.pledges.keys() == [later]
  recite(edit record, awa, "5", 4)
  expect record.pledges.is_empty()
}

test "striking a recitation reopens what it had settled" {
  var record = three_members()
  pledge(edit record, awa, "5", 8)
  record.strike(recite(edit record, awa, "4-5", 3))
  origin = Origin { day: january(8), quarters: 4 }
  expect record.pledges.values()
    == [Pledge { member: awa, passage: hizb("5"), due: january(8), origin }]
}

test "a pledge is late from the day after it's due, until it's handed on" {
  var record = three_members()
  id = pledge(edit record, awa, "5", 8)
  expect not record.pledges[id].is_late(january(8))
  expect record.pledges[id].is_late(january(9))
  expect record.hand_on(id, awa, january(12), january(9)) fails Refusal.same_member
  expect record.hand_on(id, binta, january(8), january(9)) fails Refusal.day_gone_by
  _ = record.hand_on(id, binta, january(12), january(9))
  expect not record.pledges[id].is_late(january(9))
  expect record.hand_on(id, cheikh, january(12), january(9)) fails Refusal.already_handed_on
  expect record.remove_member(binta) fails Refusal.member_has_entries
}
