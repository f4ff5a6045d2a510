import ./samples { awa, binta, hizb, january, recite, three_members }

test "two members can't share a name, however it's typed" {
  var record = three_members()
  expect record.add_member(Member { name: " AWA " }) fails Refusal.name_taken
  expect record.add_member(Member { name: " " }) fails Refusal.no_name
  expect record.change_member(binta, Member { name: "awa" }) fails Refusal.name_taken
  record.change_member(awa, Member { name: " AWA " })
  expect record.name_of(awa) == "AWA"
}

test "a member can be removed only while the log doesn't name them" {
  var record = three_members()
  id = recite(edit record, awa, "1", 1)
  expect record.remove_member(awa) fails Refusal.member_has_entries
  record.strike(id)
  record.remove_member(awa)
  expect record.member_named("Awa") is none
}

test "a recitation can't be dated tomorrow, or lie outside the lodge's numbering" {
  var record = Record(:juz)
  member = record.add_member(Member { name: "Awa" })
  expect record.recite(member, hizb("1"), january(9), january(8)) fails Refusal.day_to_come
  expect record.recite(member, hizb("31"), january(8), january(8)) fails Refusal.no_passage
  expect record.recite(member, [], january(8), january(8)) fails Refusal.no_passage
}

test "a saved record reads back, unless it breaks a rule" {
  var record = three_members()
  recite(edit record, binta, "2a", 1)
  saved = json.encode(record)
  expect json.try_decode<Record>(saved) == record
  expect json.try_decode<Record>(saved.replace("[4,5]", "[4,4]")) is none
  expect json.try_decode<Record>(saved.replace(`"member":2`, `"member":9`)) is none
}
