import ./record { Member }
import ./samples { awa, binta, cheikh, january, pledge, quarters, three_members }

test "the latest due day is of a pledge that's awaited, and isn't in the future" {
  var record = three_members()
  expect latest_due(record, january(9)) is none

  for due in [8, 30, 5] { pledge(edit record, awa, "1", due) }
  _ = record.hand_on(pledge(edit record, binta, "2", 9), cheikh, january(20), january(1))
  expect latest_due(record, january(4)) is none
  expect latest_due(record, january(7)) == january(5)
  expect latest_due(record, january(8)) == january(8)
  expect latest_due(record, january(9)) == january(8)
}

test "what's due goes by name and then by day, whatever the case or accents" {
  var record = three_members()
  (accented, small) =
    (record.add_member(Member { name: "Àwa" }), record.add_member(Member { name: "bamba" }))
  for (member, due) in [(cheikh, 1), (awa, 8), (accented, 5), (binta, 9), (small, 7), (awa, 2)] {
    pledge(edit record, member, "1", due)
  }

  listed = due_by(record, january(8)).map(id => record.pledges[id])
  expect listed.map(it => "{record.name_of(it.member)} {it.due.day}")
    == ["Awa 2", "Awa 8", "Àwa 5", "bamba 7", "Cheikh 1"]
  expect due_by(record, january(0)).is_empty()
}

test "none is logged if one has gone or is named twice, or if the day hasn't come" {
  var record = three_members()
  (first, second) = (pledge(edit record, awa, "1", 8), pledge(edit record, binta, "2", 8))
  before = copy record
  expect finish_all(edit record, [first, 99], january(8), january(9)) fails Refusal.no_such_entry
  expect finish_all(edit record, [first, first], january(8), january(9)) fails Refusal.no_such_entry
  expect finish_all(edit record, [first, second], january(10), january(9)) fails Refusal.day_to_come
  expect record == before
}

test "the pledge that's named is the one that's settled, though its member has an earlier one" {
  var record = three_members()
  (earlier, later) = (pledge(edit record, awa, "1", 5), pledge(edit record, awa, "1-2", 8))
  settled = copy record.pledges[later]
  finish_all(edit record, [later], january(8), january(9))
  expect record.pledges.keys() == [earlier]
  expect record.recitations.values()
    == [Recitation { member: awa, passage: settled.passage, day: january(8), kept: [settled] }]
}

// There are few of each, so that pledges and entries often meet.
type Who = Int where 1 <= it <= 3
type Day = Int where 1 <= it <= 3
type Bits = Int where 1 <= it <= 7
data Drawn { member: Who, bits: Bits, due: Day, is_ticked: Bool }

test "it logs and asks about just what pressing each one's Recited on that day would" (
  logged: List<(Who, Bits, Day)>,
  pledges: List<Drawn>,
  day: Day,
) {
  var record = three_members()
  for (member, bits, on) in logged {
    _ = record.recite(member, quarters(bits), january(on), january(on))
  }

  var ids = List<Id>()
  for it in pledges {
    ids.push(record.pledge(it.member, quarters(it.bits), january(it.due), january(1)))
  }

  // The members are numbered in order of name.
  var pressed = copy record, listed = List<Id>(), ticked = List<Id>(), asked = List<Id>()
  for member in 1..=3 {
    for due in 1..=day {
      for i, it in pledges {
        if it.member != member or it.due != due { continue }
        listed.push(ids[i])
        if not it.is_ticked { continue }
        ticked.push(ids[i])
        if pressed.has_logged(member, quarters(it.bits), january(day)) { asked.push(ids[i]) }
        pressed.finish(ids[i], january(day))
      }
    }
  }

  expect due_by(record, january(day)) == listed
  expect repeats(record, ticked, january(day)) == asked
  finish_all(edit record, ticked, january(day), january(3))
  expect record == pressed
}
