import json
import ./record { Member, Ratio }
import ./samples { awa, awa_at, binta, hizb, january, recite, three_members }
import ./shares

test "a newcomer starts gently, and a pace that's asked for outweighs the log" {
  var record = three_members()
  expect usual_pace(record, awa) == 4
  recite(edit record, awa, "1-5", 1)
  expect usual_pace(record, awa) == 20
  record.change_member(awa, Member { name: "Awa", pace: 2 })
  expect usual_pace(record, awa) == 2
}

test "a weekly habit is learned though its weekday wanders" {
  var record = three_members()
  for day in [1, 9, 14, 21] { recite(edit record, awa, "1-2", day) }
  recite(edit record, binta, "1-60", 21)
  expect logged_pace(record, awa) == 8
}

test "a quiet week lowers the pace, and what's older than eight weeks is forgotten" {
  var record = three_members()
  recite(edit record, awa, "1-60", -100)
  for day in [1, 15, 29, 43] { recite(edit record, awa, "1-2", day) }
  expect logged_pace(record, awa) == 4
}

test "a hizb a day adds up through the first week, and then stays at seven" {
  var record = three_members(), paces = List<Int>()
  for day in 1..=10 {
    recite(edit record, awa, "1", day)
    paces.push(usual_pace(record, awa))
  }

  expect paces == [4, 8, 12, 16, 20, 24, 28, 28, 28, 28]
}

test "two hizb a fortnight are one a week" {
  var record = three_members()
  for day in [1, 15, 29, 43] { recite(edit record, binta, "1-2", day) }
  expect logged_pace(record, binta) == 4
}

fn pace_of_a_hizb_on(days: [Int]) -> Int {
  var record = three_members()
  for day in days { recite(edit record, awa, "1", day) }
  usual_pace(record, awa)
}

// Uneven logs, worked out by hand from README.md.
test pace_of_a_hizb_on {
  [1, 3]                                => 8
  [1, 3, 5, 7]                          => 14
  [1, 4, 8, 11]                         => 9
  [1, 11, 21]                           => 4
  [1, 2, 3, 4, 5, 6, 7, 9, 10]          => 25
  [1, 4, 8, 15, 18, 22, 29, 36, 43, 50] => 5
  [1, 50]                               => 1
  [1, 51]                               => 4
}

fn recite_at(edit record: Record, typed: Str, usual: Size, pledged: Size) {
  ratio = Ratio { usual, pledged }
  record.finish(record.pledge(awa, hizb(typed), january(1), january(1), ratio: ratio), january(1))
}

test "ratios add up exactly, however many there are, so that a tie still goes up" {
  var record = three_members()
  for pledged in 201..=240 {
    recite_at(edit record, "1q1", 1, pledged)
    recite_at(edit record, "1q1", pledged - 1, pledged)
  }

  recite_at(edit record, "1q1", 1, 3)
  expect logged_pace(record, awa) == 40
  recite_at(edit record, "1q1", 1, 6)
  expect logged_pace(record, awa) == 41
}

test "a special effort uses up the gathering's week in full" {
  var record = awa_at(56)
  recite_at(edit record, "1-5", 4, 20)
  expect shares.share(record, awa, january(5), january(6), january(6)) == 36
}

// Awa has recited 2 hizb a week up to day 0, when she makes a pledge. Then come her entries.
fn after_pledging(typed: Str, due: Int, entries: [(Str, Int)]) -> Record {
  var record = three_members()
  for weeks_ago in 0..8 { recite(edit record, awa, "1-2", -7 * weeks_ago) }
  _ = record.pledge(awa, hizb(typed), january(due), january(0))
  for (passage, day) in entries { recite(edit record, awa, passage, day) }
  record
}

fn pace_after(typed: Str, due: Int, entries: [(Str, Int)]) -> Int {
  usual_pace(after_pledging(typed, due, entries), awa)
}

test "more than a share that's weeks ahead raises a pace, whenever it's logged" {
  day = each(0, 1, 30, 56, 57, 200)
  expect pace_after("1-32", 56, [("1-32", day)]) == 16
  expect pace_after("1-16", 56, [("1-24", day)]) == 12
}

test "half of it halves the pace, but only once its weeks are over" {
  expect pace_after("1-16", 56, [("1-8", 28)]) == 8
  expect pace_after("1-16", 56, [("1-8", 56)]) == 4
}

test "three weeks at twice the pace are three of the eight" {
  expect pace_after("1-12", 21, [("1-12", 21)]) == 11
}

test "a small pledge for a far-off day, finished early, doesn't stand for all that she does" {
  due = each(180, 900_000)
  expect pace_after("9", due, [("9", 1)]) == 8
  expect pace_after("9", due, [("9", 1), ("1-2", 7), ("1-2", 14)]) == 8
}

test "a pledge that's taken over is the work of the weeks that were left" {
  var record = after_pledging("1-16", 56, [])
  id = record.hand_on(record.pledges.keys()[0], binta, january(56), january(28))
  record.finish(id, january(56))
  expect usual_pace(record, binta) == 16
}

test "a record that an older page saved has the pace that it had" {
  origin = `,"origin":{"day":"2026-12-31","quarters":64}`
  saved = json.encode(after_pledging("1-16", 56, [("1-16", 56)]))
  older = json.try_decode<Record>(saved.replace(origin, "")) else panic("it's still read")
  expect saved.contains(origin) and usual_pace(older, awa) == 64
}
