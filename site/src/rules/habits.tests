// Draws steady habits, and expects each to come out as the pace that it really is.
import ./pace { usual_pace }
import ./passage { passage_where }
import ./record { Pace, Record }
import ./samples { awa, january, three_members }
import ./shares { share }

type Days = Int where 1 <= it <= 70
type Weekday = Int where 0 <= it <= 6
type Drift = Int where -3 <= it <= 3

// Any log at all, as amounts and how many days before day 0 each was recited.
type Past = List<(Pace, Days)>

fn recite(edit record: Record, quarters: Pace, day: Int) {
  _ = record.recite(awa, passage_where(quarter => quarter < quarters), january(day), january(day))
}

fn after(past: Past) -> Record {
  var record = three_members()
  for (quarters, ago) in past { recite(edit record, quarters, -ago) }
  record
}

test "a week or more of the same amount each day is seven times that" (
  past: Past,
  quarters: Pace,
  days: Days,
) {
  var record = after(past)
  for day in reverse 1..=6 + days { recite(edit record, quarters, day) }
  expect usual_pace(record, awa) == 7 * quarters
}

test "another day of a daily habit never lowers the pace" (past: Past, quarters: Pace) {
  var record = after(each([], past))
  recite(edit record, quarters, 1)
  for day in 2..=7 {
    before = usual_pace(record, awa)
    recite(edit record, quarters, day)

    // A full week settles the pace, even for someone who used to recite more.
    expect usual_pace(record, awa) >= if day < 7 { before } else { min(before, 7 * quarters) }
  }
}

test "a newcomer's first week is what they've recited so far" (quarters: Pace) {
  var record = three_members()
  for day in 1..=7 {
    recite(edit record, quarters, day)
    expect usual_pace(record, awa) == day * quarters
  }
}

test "a weekly or fortnightly habit is right on any weekdays, from its third time" (
  quarters: Pace,
  first: (Weekday, Weekday, Weekday),
  later: List<Weekday>,
) {
  weeks = each(1, 2)
  var record = three_members()
  for turn, weekday in [first.0, first.1, first.2] + later {
    recite(edit record, quarters, turn * weeks * 7 + weekday)
    if turn >= 2 { expect usual_pace(record, awa) == quarters.ceil_div(weeks) }
  }
}

test "twice is enough, if the weekday moved by three days at most" (quarters: Pace, drift: Drift) {
  weeks = each(1, 2)
  var record = three_members()
  for day in [0, weeks * 7 + drift] { recite(edit record, quarters, day) }
  expect usual_pace(record, awa) == quarters.ceil_div(weeks)
}

type Portions = Int where 1 <= it <= 8

test "a daily or weekly habit is proposed a week's worth for a week away" (
  portions: Portions,
  days: Days,
) {
  (gap, times_a_week) = each((1, 7), (7, 1))
  var record = three_members()
  for ago in 0..6 + days {
    if ago % gap == 0 { recite(edit record, portions * 4, -ago) }
  }

  expect share(record, awa, january(0), january(7), january(7)) == portions * 4 * times_a_week
}

test "it makes no difference how many entries a day's reciting is logged in" (past: Past) {
  var in_pieces = three_members()
  for (quarters, ago) in past {
    recite(edit in_pieces, 1, -ago)
    if quarters > 1 { recite(edit in_pieces, quarters - 1, -ago) }
  }

  expect usual_pace(in_pieces, awa) == usual_pace(after(past), awa)
}

test "nothing counts from before the eight weeks that end with the latest recitation" (past: Past) {
  latest = past.map(((_, ago)) => ago).min() else return
  recent = past.filter(((_, ago)) => ago < latest + 56)
  expect usual_pace(after(past), awa) == usual_pace(after(recent), awa)
}
