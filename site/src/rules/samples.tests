// Short ways to build records, which the tests share.
import time { Date }
import ./notation
import ./passage { Passage, passage_where }
import ./record { Id, Member, Pace, Record }

pub const awa = 1
pub const binta = 2
pub const cheikh = 3

// A day in January 2027. Larger and smaller numbers run on into the months around it.
pub fn january(day: Int) -> Date {
  (Date.of(2027, 1, 1) else panic("that's a date")).plus_days(day - 1) else panic("out of range")
}

pub fn hizb(typed: Str) -> Passage {
  notation.parse(typed, :hizb) catch _ { panic("a test has a mistake in a passage") }
}

// Some of the first twelve quarters, with one for each bit, so 5 gives the first and the third.
pub fn quarters(bits: Int) -> Passage { passage_where(it => it < 12 and (bits >> it) & 1 == 1) }

pub fn three_members() -> Record {
  var record = Record(:hizb)
  for name in ["Awa", "Binta", "Cheikh"] { _ = record.add_member(Member { name }) }
  record
}

pub fn awa_at(pace: Pace) -> Record {
  var record = three_members()
  record.change_member(awa, Member { name: "Awa", pace })
  record
}

// Awa takes 10 hizb a week, Binta 4 and Cheikh 1.
pub fn ten_four_and_one() -> Record {
  var record = awa_at(40)
  record.change_member(binta, Member { name: "Binta", pace: 16 })
  record.change_member(cheikh, Member { name: "Cheikh", pace: 4 })
  record
}

pub fn recite(edit record: Record, member: Id, typed: Str, day: Int) -> ignorable Id {
  record.recite(member, hizb(typed), january(day), january(day))
}

pub fn pledge(edit record: Record, member: Id, typed: Str, due: Int) -> ignorable Id {
  record.pledge(member, hizb(typed), january(due), january(due))
}
