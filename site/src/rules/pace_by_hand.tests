// Follows README.md's steps for working out a pace, and compares the code with them on uneven logs.
// The steps use nothing from pace.stet or pace/, so that one slip can't change both.
import time
import ./pace { logged_pace }
import ./passage { passage_where }
import ./record { Pace, Ratio }
import ./samples { awa, binta, january, three_members }

// The steps count in this many parts to a quarter, which makes each ratio that's drawn a whole
// number.
const parts = 60

// The parts that were recited on each day that has any.
type Days = Map<Int, Int>

// The multiple of `unit` that's nearest to top ÷ bottom. A tie goes up.
fn nearest(top: Int, bottom: Int, unit: Int) -> Int {
  var best = 0
  while ((best + unit) * bottom - top).abs() <= (best * bottom - top).abs() { best += unit }
  best
}

fn average_by_hand(log: Days, day: Int) -> Int {
  days = log.keys().filter(it => day - 49 <= it <= day).sorted()
  first_to_last = days[days.size - 1] - days[0]
  gap = if days.size == 1 { 7 } else { first_to_last / (days.size - 1) }
  time = if gap >= 4 { nearest(gap, 1, 7) * days.size } else { first_to_last + gap }
  max(1, nearest(days.sum(it => log[it]) * 7, min(max(time, 7), 56) * parts, 1))
}

fn pace_by_hand(log: Days) -> Int? {
  latest = try log.keys().max()
  var run = List<Int>()
  while run.size < 7 and log.has(latest - run.size) { run.push(latest - run.size) }
  if run.size == 7 { return max(1, nearest(run.sum(day => log[day]), parts, 1)) }
  run.map(day => average_by_hand(log, day)).max()
}

// README.md's own example.
expect pace_by_hand(Map.of([1, 9, 14, 21], day => (day, 8 * parts))) == 8

// Logs each of Awa's entries, as a day and an amount, and compares her pace after each.
fn agrees_throughout(entries: [(Int, Pace)]) {
  var record = three_members(), log = Map<Int, Int>()
  for (day, quarters) in entries {
    passage = passage_where(quarter => quarter < quarters)
    _ = record.recite(awa, passage, january(day), january(day))
    log.get_or_insert(day, 0) += quarters * parts

    // Neither someone else's reciting nor her own pledge has a part in it.
    _ = record.recite(binta, passage, january(day + 1), january(day + 1))
    _ = record.pledge(awa, [239], january(day + 2), january(day))
    expect logged_pace(record, awa) == pace_by_hand(log)
  }
}

// The longest wait decides the kind of log: runs of days, about weekly, or long breaks.
test "an uneven log gives the pace that README.md's steps give" (waits: List<(u8, Pace)>) {
  longest = each(2, 5, 9, 23, 60)
  var day = 0, entries = List<(Int, Pace)>()
  for (wait, quarters) in waits {
    day += Int(wait) % (longest + 1)
    entries.push((day, quarters))
  }

  agrees_throughout(entries)
}

type Day = Int where 0 <= it <= 70

test "so does one that's entered out of order" (entries: List<(Day, Pace)>) {
  agrees_throughout(entries.map(((day, quarters)) => (Int(day), quarters)))
}

// Drawn logs seldom have a run that ends just as an old entry leaves the days that count.
test "so does a run of any length, at any distance from an earlier entry" {
  for distance in 1..=58 {
    var entries: List<(Int, Pace)> = [(-distance, 240)]
    for day in 0..8 { entries.push((day, 3 + day % 3)) }
    agrees_throughout(entries)
  }
}

type Few = Int where 0 <= it <= 6

// An entry has some quarters that settle a pledge with a ratio, and some that weren't pledged.
test "so does a log with special efforts" (entries: List<(u8, Few, Few, Few, Bool)>) {
  longest = each(1, 5, 23)
  var record = three_members(), log = Map<Int, Int>(), day = 0
  for (wait, settled, top, bottom, has_more) in entries {
    day += Int(wait) % (longest + 1)
    ratio = Ratio { usual: top % max(bottom, 1), pledged: max(bottom, 1) }
    more = if has_more { 2 } else { 0 }
    (pledged, on) = (passage_where(quarter => quarter <= settled), january(day))
    _ = record.pledge(awa, pledged, on, on, ratio: ratio)
    _ = record.recite(awa, passage_where(quarter => quarter <= settled + more), on, on)
    counted = pledged.size * ratio.usual * parts / ratio.pledged + more * parts
    if counted > 0 { log.get_or_insert(day, 0) += counted }
    expect logged_pace(record, awa) == pace_by_hand(log)
  }
}

type Ahead = Int where 0 <= it <= 7

test "so does one whose pledges were made up to a week ahead" (
  entries: List<(u8, Pace, Ahead, Few)>,
) {
  longest = each(2, 9, 23)
  var record = three_members(), log = Map<Int, Int>(), day = 0
  for (wait, quarters, ahead, days_taken) in entries {
    day += Int(wait) % (longest + 1)
    (passage, made) = (passage_where(quarter => quarter < quarters), day - 2 * days_taken)
    record.finish(record.pledge(awa, passage, january(made + ahead), january(made)), january(day))
    log.get_or_insert(day, 0) += quarters * parts
    expect logged_pace(record, awa) == pace_by_hand(log)
  }
}

// A pledge of 1 to 8 weeks, of which some is recited in one entry, along with some that isn't
// pledged. Its day is counted from the day of the pledge.
data Work { made: Day, weeks: Int, pledged: Int, recited: Int, more: Int, after: Int }

fn Work.due(self) -> Int { @made + 7 * @weeks }

fn Work.day(self) -> Int { (@made + @after).clamp(@made + 1, @due()) }

// README.md's steps for pledges that are made weeks ahead, in floating point, since a day's part of
// a pledge can be any fraction. This is before rounding.
fn average_with(works: [Work], unpledged: [(Int, Int)], last: Int) -> F64 {
  var total = 0.0, days = 0, others = Map<Int, Int>(), closed_up = 0
  var latest_other: Int? = none, span = 0
  for day in reverse last - 120..=last {
    spread = works.filter(it => it.made < day <= it.due())
    own = unpledged.filter(it => it.0 == day).sum(it => it.1)
    if spread.is_empty() {
      if own > 0 and latest_other is none and day > last - 56 { latest_other = day }
      from = latest_other else continue
      if own > 0 and day > from - 56 { others[-closed_up] = own * parts }
      if own > 0 and day > last - 56 { span = closed_up }
      closed_up += 1
    } else if day > last - 56 {
      days += 1
      total += F64(own)
      for it in spread {
        so_far = F64(min(last, it.due()) - it.made)
        total += min(F64(it.recited) / so_far, F64(it.pledged) / F64(7 * it.weeks))
      }
    }
  }

  if pace_by_hand(others) is some(usual) {
    total += F64(usual * (span + 7)) / 7.0
    days += span + 7
  }

  total * 7.0 / F64(max(days, 7))
}

test "a log with pledges that were made weeks ahead gives the pace that README.md's steps give" (
  drawn: List<(Day, u8, u8, u8, Few, Day)>,
  entries: List<(Day, Pace)>,
) {
  var record = three_members(), works = List<Work>(), unpledged = List<(Int, Int)>()
  for (day, quarters) in entries {
    _ = record.recite(awa, passage_where(it => it < quarters), january(day - 30), january(day))
    unpledged.push((day - 30, quarters))
  }

  for (made, weeks, size, done, more, after) in drawn {
    if works.any(it => it.made == made) { continue }
    pledged = 1 + Int(size) % 200
    work = Work {
      made,
      weeks: 1 + Int(weeks) % 8,
      pledged,
      recited: 1 + Int(done) % pledged,
      more,
      after,
    }

    on = january(made + after)
    id = record.pledge(awa, passage_where(it => it < pledged), january(work.due()), january(made))
    _ = record.recite(awa, passage_where(it => it < work.recited or it >= 240 - more), on, on)
    if work.recited < pledged { record.release(id) }
    works.push(work)
    unpledged.push((work.day(), more))
  }

  newest = record.recitations.values().map(it => it.day).max() else return
  if not works.any(
    it => it.weeks > 1
      and time.days_between(january(max(it.made + it.after, it.due())), newest) < 56
  ) {
    return
  }

  latest = unpledged.map(it => it.0).max() else return
  ends = [latest] + works.flat_map(it => [it.made + 7, it.due()]).filter(it => it > latest)
  highest = ends.map(last => average_with(works, unpledged, last)).max() else return
  found = logged_pace(record, awa) else panic("she has entries")
  expect (F64(found) - max(highest, 1.0)).abs() <= 0.500001
}
