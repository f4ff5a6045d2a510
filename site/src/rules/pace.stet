// How much a member usually recites, and so how much more they have room for. It's all in quarters.
import big
import time { Date }
import ./passage { Numbering }
import ./record { Id, Pledge, Recitation, Record }

const days_remembered = 8 * 7

// Just enough for eight weekly recitations, and too few for a ninth however the weekday wanders.
const days_averaged = 7 * 7 + 1

// A newcomer starts with a hizb a week, which is half a juz.
pub table newcomer_pace(numbering: Numbering) -> Int {
  :hizb => 4
  :juz  => 2
}

// A member's quarters a week: what they've asked for, or else what the log shows.
pub fn usual_pace(record: Record, member: Id) -> Int {
  claim if record.members[member].pace is some(asked) { result == asked }

  if record.members[member].pace is some(asked) { return asked }
  logged_pace(record, member) else newcomer_pace(record.numbering)
}

// The pace as it stood at a member's latest recitation. Ending there, and not today, means that
// someone who's been away comes back to the pace that they left with.
pub fn logged_pace(record: Record, member: Id) -> Int? {
  amounts = try daily_amounts(entries_of(record, member))
  days_running = amounts.find_where(amount => amount.is_empty()) else amounts.size
  if days_running >= 7 { return per_week(amounts[..7], 7) }

  // Taking the best day of the run means that keeping it up never lowers the pace.
  List.filled_by(days_running, ago => weekly_average(amounts[ago..ago + days_averaged])).max()
}

data Fraction { top: Int, bottom: Int }

// A number of quarters, as fractions that are still to be added up. None of them is zero.
type Amount = List<Fraction>

// What a recitation counts for in a pace. A special effort isn't a habit, so a quarter that settled
// a pledge with a ratio counts at that ratio.
fn worth(recitation: Recitation) -> Amount {
  if recitation.kept.all(pledge => pledge.ratio is none) {
    return [Fraction { top: recitation.passage.size, bottom: 1 }]
  }

  recitation.passage
    .map(quarter => match recitation.kept.first_where(pledge => pledge.passage.has(quarter)) {
      some(Pledge { ratio: some(ratio), .. }) => Fraction {
        top: ratio.usual,
        bottom: ratio.pledged,
      }
      else => Fraction { top: 1, bottom: 1 }
    })
    .filter(it => it.top > 0)
}

// The day and the worth of each of a member's recitations, which is all that their pace goes by.
fn entries_of(record: Record, member: Id) -> List<(Int, Amount)> {
  claim identical(
    result[..],
    record.recited_by(member).map(it => (Int(it.day.day_number()), worth(it))),
  )

  var theirs = List<(Int, Amount)>()
  for _, recitation in record.recitations {
    if recitation.member == member {
      theirs.push((recitation.day.day_number(), worth(recitation)))
    }
  }

  theirs
}

// What a member recited on each day, going back from their latest recitation. An entry that comes
// to nothing is left out.
fn daily_amounts(theirs: [(Int, Amount)]) -> List<Amount>? {
  latest =
    try theirs.filter_map(((day, amount)) => if amount.is_empty() { none } else { some(day) }).max()
  var amounts = List.filled(days_remembered, Amount())
  for (day, amount) in theirs {
    if 0 <= latest - day < days_remembered { amounts[latest - day].extend(amount) }
  }

  amounts
}

// Each day of reciting stands for one usual gap, so the days that are covered run on for one gap
// past the latest. `amounts` goes back from that day.
fn weekly_average(amounts: [Amount]) -> Int {
  times = amounts.count(amount => not amount.is_empty())
  if times == 1 { return per_week(amounts, 7) }
  span =
    amounts.find_last_where(amount => not amount.is_empty()) else panic("it starts at a recitation")
  gap = span / (times - 1)
  covered = if nearest_week(gap) == 0 { span + gap } else { times * nearest_week(gap) * 7 }
  per_week(amounts, covered.clamp(7, days_remembered))
}

// The total × 7 ÷ `days`, to the nearest quarter, and at least one. A tie goes up, so the total has
// to be exact, and a few ratios together can have a denominator that no Int holds.
fn per_week(amounts: [Amount], days: Int) -> Int {
  var tops = Map<Int, Int>()
  for amount in amounts {
    for it in amount { tops.get_or_insert(it.bottom, 0) += it.top }
  }

  var top = big.Integer.from_int(0), bottom = big.Integer.from_int(1)
  for under, over in tops {
    top = top.mul_int(under).add(bottom.mul_int(over))
    bottom = bottom.mul_int(under)
  }

  doubled = top.mul_int(2 * 7).add(bottom.mul_int(days))
  nearest = doubled.div_rem_floor(bottom.mul_int(2 * days)) else panic("no denominator is zero")
  max(1, nearest.quotient.to_int() else panic("it's no more than was recited"))
}

// Someone who recites weekly is seldom on the same weekday, so a gap of six days is a week too.
fn nearest_week(days: Int) -> Int { (days + 3) / 7 }

// What the lodge is still waiting for from a member.
pub fn carried(record: Record, member: Id) -> Int {
  claim result == record.pledges.values()
    .sum(it => if it.member == member and not it.is_handed_on { it.passage.size } else { 0 })

  record.pledges.values()
    .filter(it => it.member == member and not it.is_handed_on)
    .sum(it => it.passage.size)
}

// The days that there are to recite in. Both today and `due` count, unless they're whole weeks
// apart, or else a weekly gathering's day would be counted in two weeks.
fn days_to_recite(today: Date, due: Date) -> Int {
  spec apart = time.days_between(today, due)
  claim result == apart + 1 - Int(apart >= 7 and apart / 7 * 7 == apart)

  away = time.days_between(today, due)
  if away > 0 and away % 7 == 0 { away } else { away + 1 }
}

// How much more a member could recite from today to `due`.
pub fn room(record: Record, member: Id, today: Date, due: Date) -> Size {
  spec spare = usual_pace(record, member) * days_to_recite(today, due) / 7 - carried(record, member)

  // Nobody is asked for more than their pace allows, and nobody who has room is passed over.
  claim result <= max(spare, 0)
  claim (result == 0) == (spare <= 0 or record.members[member].is_resting)

  // Rounding takes off less than a portion.
  claim result == 0 or result > min(spare, record.numbering.quarters()) - 4

  if record.members[member].is_resting { return 0 }
  left = usual_pace(record, member) * days_to_recite(today, due) / 7 - carried(record, member)
  tidy(left.clamp(0, record.numbering.quarters()))
}

// How much of a recitation uses up the gathering's week, which is the seven days that end with it.
// Catching up on a pledge that was due before that week doesn't.
pub fn used_of_week(recitation: Recitation, gathering: Date) -> Size {
  spec before = time.days_between(recitation.day, gathering)
  claim result <= recitation.passage.size
  claim if before < 0 or before > 6 { result == 0 }
  claim if 0 <= before <= 6 {
    result == recitation.passage.count(quarter => every pledge in recitation.kept {
      not pledge.passage.has(quarter) or time.days_between(pledge.due, gathering) <= 6
    })
  }

  if not (0 <= time.days_between(recitation.day, gathering) < 7) { return 0 }
  recitation.passage.count(
    quarter => not recitation.kept.any(
      pledge => pledge.passage.has(quarter) and time.days_between(pledge.due, gathering) >= 7
    )
  )
}

fn recited_in_week(record: Record, member: Id, gathering: Date) -> Int {
  claim result == record.recited_by(member).sum(it => used_of_week(it, gathering))

  var total = 0
  for _, recitation in record.recitations {
    if recitation.member == member { total += used_of_week(recitation, gathering) }
  }

  total
}

// The room that a share may take. Once the gathering's week has begun, someone who recites weekly
// may still have all of that week's worth to come, however few days are left.
pub fn room_for_share(record: Record, member: Id, today: Date, due: Date, gathering: Date) -> Size {
  by_days = room(record, member, today, due)
  is_by_week = due == gathering and 1 <= time.days_between(today, gathering) <= 6
  if not is_by_week or record.members[member].is_resting { return by_days }
  taken = carried(record, member) + recited_in_week(record, member, gathering)
  left = usual_pace(record, member) - taken
  max(by_days, tidy(left.clamp(0, record.numbering.quarters())))
}

// How much to propose to a member. Someone who already has a pledge isn't troubled with scraps, so
// once the proposals have been logged, there are no more.
pub fn share(record: Record, member: Id, today: Date, due: Date, gathering: Date) -> Size {
  spec whole = room_for_share(record, member, today, due, gathering)
  claim result <= whole

  // All of that room is used, if it's a portion or more or they have no pledge.
  claim result == if whole >= 4 or carried(record, member) == 0 { whole } else { 0 }

  free = room_for_share(record, member, today, due, gathering)
  if free < 4 and carried(record, member) > 0 { 0 } else { free }
}

// The next amount up or down, for a secretary who adjusts a share.
pub fn more(quarters: Size) -> Size {
  tidy(quarters + if quarters >= 8 { 4 } else if quarters >= 2 { 2 } else { 1 })
}

pub fn less(quarters: Size) -> Size { tidy(max(quarters, 1) - 1) }

// Rounds down to whole portions or halves, except for the smallest shares.
fn tidy(quarters: Size) -> Size {
  if quarters >= 8 { return quarters - quarters % 4 }
  if quarters >= 2 { return quarters - quarters % 2 }
  quarters
}
