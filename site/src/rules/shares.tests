import ./record { Member }
import ./samples { awa, binta, january, pledge, three_members }

test "room follows the days that are left, less what's already pledged" {
  var record = three_members()
  record.change_member(awa, Member { name: "Awa", pace: 8 })
  expect [1, 3, 7, 14].map(due => room(record, awa, january(1), january(due))) == [1, 2, 8, 16]
  expect room(record, awa, january(1), january(-5)) == 0
  expect room(record, awa, january(1), january(900_000)) == 240

  id = pledge(edit record, awa, "1-2a", 7)
  expect room(record, awa, january(1), january(7)) == 2
  _ = record.hand_on(id, binta, january(7), january(1))
  expect room(record, awa, january(1), january(7)) == 8
  expect room(record, binta, january(1), january(7)) == 0
}

test "a member who's resting has no room" {
  var record = three_members()
  record.change_member(awa, Member { name: "Awa", is_resting: true })
  expect room(record, awa, january(1), january(7)) == 0
}

test "a share is adjusted by quarters, then halves, then whole portions" {
  expect [0, 1, 2, 4, 6, 8, 12].map(it => more(it)) == [1, 2, 4, 6, 8, 12, 16]
  expect [0, 1, 2, 4, 6, 8, 12].map(it => less(it)) == [0, 0, 1, 2, 4, 6, 8]
}
