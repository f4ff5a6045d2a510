// Follows README.md's steps for working out a pace, and compares the code with them on uneven logs.
// The steps use nothing from pace.stet, so that one slip can't change both.
import ./pace { logged_pace }
import ./passage { passage_where }
import ./record { Pace }
import ./samples { awa, binta, january, three_members }

// The quarters that were recited on each day that has any.
type Days = Map<Int, Int>

// The multiple of `unit` that's nearest to top ÷ bottom. A tie goes up.
fn nearest(top: Int, bottom: Int, unit: Int) -> Int {
  var best = 0
  while ((best + unit) * bottom - top).abs() <= (best * bottom - top).abs() { best += unit }
  best
}

fn average_by_hand(log: Days, day: Int) -> Int {
  days = log.keys().filter(it => day - 49 <= it <= day).sorted()
  first_to_last = days[days.size - 1] - days[0]
  gap = if days.size == 1 { 7 } else { first_to_last / (days.size - 1) }
  time = if gap >= 4 { nearest(gap, 1, 7) * days.size } else { first_to_last + gap }
  max(1, nearest(days.sum(it => log[it]) * 7, min(max(time, 7), 56), 1))
}

fn pace_by_hand(log: Days) -> Int? {
  latest = try log.keys().max()
  var run = List<Int>()
  while run.size < 7 and log.has(latest - run.size) { run.push(latest - run.size) }
  if run.size == 7 { return run.sum(day => log[day]) }
  run.map(day => average_by_hand(log, day)).max()
}

// README.md's own example.
expect pace_by_hand(Map.of([1, 9, 14, 21], day => (day, 8))) == 8

// Logs each of Awa's entries, as a day and an amount, and compares her pace after each.
fn agrees_throughout(entries: [(Int, Pace)]) {
  var record = three_members(), log = Map<Int, Int>()
  for (day, quarters) in entries {
    passage = passage_where(quarter => quarter < quarters)
    _ = record.recite(awa, passage, january(day), january(day))
    log.get_or_insert(day, 0) += quarters

    // Neither someone else's reciting nor her own pledge has a part in it.
    _ = record.recite(binta, passage, january(day + 1), january(day + 1))
    _ = record.pledge(awa, [239], january(day + 2), january(day))
    expect logged_pace(record, awa) == pace_by_hand(log)
  }
}

// The longest wait decides the kind of log: runs of days, about weekly, or long breaks.
test "an uneven log gives the pace that README.md's steps give" (waits: List<(u8, Pace)>) {
  longest = each(2, 5, 9, 23, 60)
  var day = 0, entries = List<(Int, Pace)>()
  for (wait, quarters) in waits {
    day += Int(wait) % (longest + 1)
    entries.push((day, quarters))
  }

  agrees_throughout(entries)
}

type Day = Int where 0 <= it <= 70

test "so does one that's entered out of order" (entries: List<(Day, Pace)>) {
  agrees_throughout(entries.map(((day, quarters)) => (Int(day), quarters)))
}

// Drawn logs seldom have a run that ends just as an old entry leaves the days that count.
test "so does a run of any length, at any distance from an earlier entry" {
  for distance in 1..=58 {
    var entries: List<(Int, Pace)> = [(-distance, 240)]
    for day in 0..8 { entries.push((day, 3 + day % 3)) }
    agrees_throughout(entries)
  }
}
