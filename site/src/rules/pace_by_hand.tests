// Follows README.md's steps for working out a pace, and compares the code with them on uneven logs.
// The steps use nothing from pace.stet, so that one slip can't change both.
import ./pace { logged_pace }
import ./passage { passage_where }
import ./record { Pace, Ratio }
import ./samples { awa, binta, january, three_members }

// The steps count in this many parts to a quarter, which makes each ratio that's drawn a whole
// number.
const parts = 60

// The parts that were recited on each day that has any.
type Days = Map<Int, Int>

// The multiple of `unit` that's nearest to top ÷ bottom. A tie goes up.
fn nearest(top: Int, bottom: Int, unit: Int) -> Int {
  var best = 0
  while ((best + unit) * bottom - top).abs() <= (best * bottom - top).abs() { best += unit }
  best
}

fn average_by_hand(log: Days, day: Int) -> Int {
  days = log.keys().filter(it => day - 49 <= it <= day).sorted()
  first_to_last = days[days.size - 1] - days[0]
  gap = if days.size == 1 { 7 } else { first_to_last / (days.size - 1) }
  time = if gap >= 4 { nearest(gap, 1, 7) * days.size } else { first_to_last + gap }
  max(1, nearest(days.sum(it => log[it]) * 7, min(max(time, 7), 56) * parts, 1))
}

fn pace_by_hand(log: Days) -> Int? {
  latest = try log.keys().max()
  var run = List<Int>()
  while run.size < 7 and log.has(latest - run.size) { run.push(latest - run.size) }
  if run.size == 7 { return max(1, nearest(run.sum(day => log[day]), parts, 1)) }
  run.map(day => average_by_hand(log, day)).max()
}

// README.md's own example.
expect pace_by_hand(Map.of([1, 9, 14, 21], day => (day, 8 * parts))) == 8

// Logs each of Awa's entries, as a day and an amount, and compares her pace after each.
fn agrees_throughout(entries: [(Int, Pace)]) {
  var record = three_members(), log = Map<Int, Int>()
  for (day, quarters) in entries {
    passage = passage_where(quarter => quarter < quarters)
    _ = record.recite(awa, passage, january(day), january(day))
    log.get_or_insert(day, 0) += quarters * parts

    // Neither someone else's reciting nor her own pledge has a part in it.
    _ = record.recite(binta, passage, january(day + 1), january(day + 1))
    _ = record.pledge(awa, [239], january(day + 2), january(day))
    expect logged_pace(record, awa) == pace_by_hand(log)
  }
}

// The longest wait decides the kind of log: runs of days, about weekly, or long breaks.
test "an uneven log gives the pace that README.md's steps give" (waits: List<(u8, Pace)>) {
  longest = each(2, 5, 9, 23, 60)
  var day = 0, entries = List<(Int, Pace)>()
  for (wait, quarters) in waits {
    day += Int(wait) % (longest + 1)
    entries.push((day, quarters))
  }

  agrees_throughout(entries)
}

type Day = Int where 0 <= it <= 70

test "so does one that's entered out of order" (entries: List<(Day, Pace)>) {
  agrees_throughout(entries.map(((day, quarters)) => (Int(day), quarters)))
}

// Drawn logs seldom have a run that ends just as an old entry leaves the days that count.
test "so does a run of any length, at any distance from an earlier entry" {
  for distance in 1..=58 {
    var entries: List<(Int, Pace)> = [(-distance, 240)]
    for day in 0..8 { entries.push((day, 3 + day % 3)) }
    agrees_throughout(entries)
  }
}

type Few = Int where 0 <= it <= 6

// An entry has some quarters that settle a pledge with a ratio, and some that weren't pledged.
test "so does a log with special efforts" (entries: List<(u8, Few, Few, Few, Bool)>) {
  longest = each(1, 5, 23)
  var record = three_members(), log = Map<Int, Int>(), day = 0
  for (wait, settled, top, bottom, has_more) in entries {
    day += Int(wait) % (longest + 1)
    ratio = Ratio { usual: top % max(bottom, 1), pledged: max(bottom, 1) }
    more = if has_more { 2 } else { 0 }
    (pledged, on) = (passage_where(quarter => quarter <= settled), january(day))
    _ = record.pledge(awa, pledged, on, on, ratio: ratio)
    _ = record.recite(awa, passage_where(quarter => quarter <= settled + more), on, on)
    counted = pledged.size * ratio.usual * parts / ratio.pledged + more * parts
    if counted > 0 { log.get_or_insert(day, 0) += counted }
    expect logged_pace(record, awa) == pace_by_hand(log)
  }
}
