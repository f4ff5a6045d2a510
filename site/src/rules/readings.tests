import ./passage { passage_where }
import ./samples { awa, binta, cheikh, hizb, january, pledge, recite, three_members }

// All that a reading still lacks, whether or not it's pledged.
fn Readings.gaps(self, reading: Size) -> Passage {
  passage_where(quarter => @standing(reading, quarter) is not :recited(_))
}

test "one missing quarter keeps a reading open, however often the rest is recited" {
  var record = three_members()
  recite(edit record, awa, "1-60q3", 1)
  recite(edit record, binta, "1-60q3", 2)
  expect assemble(record).completed() == 0
  expect assemble(record).gaps(0) == hizb("60q4")
  expect assemble(record).completed_on(0, record) is none

  recite(edit record, cheikh, "60q4", 5)
  expect assemble(record).completed() == 1
  expect assemble(record).completed_on(0, record) == january(5)
}

test "only the repeated part of a recitation is carried into the next reading" {
  var record = three_members()
  half = recite(edit record, awa, "5a", 1)
  whole = recite(edit record, binta, "5", 2)
  readings = assemble(record)
  expect readings.gaps(0) == hizb("1-4, 6-60")
  expect readings.gaps(1) == hizb("1-4, 5b-60")
  expect readings.counted_in(half, hizb("5a")) == [0]
  expect readings.counted_in(whole, hizb("5")) == [0, 1]
  expect readings.standing(1, 16) == :recited(whole)
  expect readings.begun() == 2
}

test "a recitation that's logged late takes its place by the day it was recited" {
  var record = three_members()
  later = recite(edit record, awa, "1-60", 9)
  earlier = recite(edit record, binta, "1-60", 3)
  readings = assemble(record)
  expect readings.standing(0, 17) == :recited(earlier)
  expect readings.standing(1, 17) == :recited(later)
  expect readings.completed_on(0, record) == january(3)
}

test "striking a recitation lets a carried one take its place" {
  var record = three_members()
  mistake = recite(edit record, awa, "1-60", 1)
  recite(edit record, binta, "7", 2)
  record.strike(mistake)
  expect assemble(record).completed() == 0
  expect assemble(record).gaps(0) == hizb("1-6, 8-60")
}

// The model keeps a sheet of paper for each reading, and writes each quarter on the first sheet
// that has room for it.
test "readings match sheets that are filled in by hand" (entries: List<(u8, u8)>) {
  var record = three_members(), sheets = List<Map<Int, Id>>()
  for day, (from, size) in entries {
    passage = passage_where(quarter => (quarter + Int(from)) % 240 <= size)
    id = record.recite(awa, passage, january(day), january(day))
    for quarter in passage {
      if sheets.all(sheet => sheet.has(quarter)) { sheets.push(Map()) }
      first = sheets.find_where(sheet => not sheet.has(quarter)) else panic("there's a new sheet")
      sheets[first][quarter] = id
    }
  }

  readings = assemble(record)
  expect readings.begun() == sheets.size
  expect readings.completed() == sheets.count(sheet => sheet.size == 240)
  for reading, sheet in sheets {
    for quarter in 0..240 {
      expected = if sheet.get(quarter) is some(id) { Standing.recited(id) } else { :open }
      expect readings.standing(reading, quarter) == expected
    }
  }
}

test "pledges stand in the first readings that lack them, in the order that they're due" {
  var record = three_members()
  later = pledge(edit record, awa, "1-60", 20)
  sooner = pledge(edit record, binta, "1", 8)
  readings = assemble(record)
  expect readings.completed() == 0 and readings.gaps(0).size == 240
  expect [0, 1, 2].map(it => readings.standing(it, 0)) == [:pledged(sooner), :pledged(later), :open]
}

test "when the late member finishes after all, the one who took over moves to the next reading" {
  var record = three_members()
  late = pledge(edit record, awa, "1", 2)
  taken_over = record.hand_on(late, binta, january(8), january(4))
  expect [0, 1].map(it => assemble(record).standing(it, 0)) == [:pledged(taken_over), :open]

  record.finish(late, january(5))
  expect assemble(record).standing(1, 0) == :pledged(taken_over)
  record.finish(taken_over, january(6))
  expect assemble(record).gaps(0) == hizb("2-60") and assemble(record).gaps(1) == hizb("2-60")
}
