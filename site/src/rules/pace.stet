// How much a member usually recites, in quarters a week.
import big
import time
import ./passage { Numbering }
import ./record { Id, Pledge, Recitation, Record }
import ./shares

const days_remembered = 8 * 7

// Just enough for eight weekly recitations, and too few for a ninth however the weekday wanders.
const days_averaged = 7 * 7 + 1

// A newcomer starts with a hizb a week, which is half a juz.
pub table newcomer_pace(numbering: Numbering) -> Int {
  :hizb => 4
  :juz  => 2
}

// A member's quarters a week: what they've asked for, or else what the log shows.
pub fn usual_pace(record: Record, member: Id) -> Int {
  claim if record.members[member].pace is some(asked) { result == asked }

  if record.members[member].pace is some(asked) { return asked }
  logged_pace(record, member) else newcomer_pace(record.numbering)
}

// The pace as it stood at a member's latest recitation. Ending there, and not today, means that
// someone who's been away comes back to the pace that they left with.
pub fn logged_pace(record: Record, member: Id) -> Int? {
  entries = entries_of(record, member).filter(entry => not entry.is_empty())
  latest = try entries.map(entry => entry.day).max()
  if entries.any(entry => entry.is_weeks_of_work(since: latest - days_remembered)) {
    return pace_over_terms(entries)
  }

  var amounts = List.filled(days_remembered, Amount())
  for entry in entries {
    if latest - entry.day < days_remembered { amounts[latest - entry.day].extend(entry.in_all()) }
  }

  pace_of_days(amounts)
}

data Fraction { top: Int, bottom: Int }

// A number of quarters, as fractions that are still to be added up. None of them is zero.
type Amount = List<Fraction>

// The days that a pledge is the work of, which come after `made` and end with `due`. Its `quarters`
// were meant for `days_allowed`, and each counts at `weight`.
data Term { made: Int, due: Int, quarters: Int, days_allowed: Int, weight: Fraction }

// What a recitation counts for in a pace: some quarters of pledges that have terms, and the `rest`.
data Entry { day: Int, in_terms: List<(Term, Int)>, rest: Amount }

fn Entry.is_empty(self) -> Bool { @in_terms.is_empty() and @rest.is_empty() }

fn Entry.in_all(self) -> Amount {
  @rest + @in_terms.map(((term, quarters)) => term.weight.times(quarters))
}

fn Fraction.times(self, top: Int, over: Int = 1) -> Fraction {
  Fraction { top: @top * top, bottom: @bottom * over }
}

// Whether it settled a pledge that was made more than a week ahead, and isn't yet forgotten.
fn Entry.is_weeks_of_work(self, since: Int) -> Bool {
  @in_terms.any(((term, _)) => term.due - term.made > 7 and max(@day, term.due) > since)
}

// A special effort isn't a habit, so a quarter that settled a pledge with a ratio counts at that
// ratio.
fn worth(recitation: Recitation) -> Entry {
  var entry = Entry { day: recitation.day.day_number(), in_terms: [], rest: [] }
  for pledge in recitation.kept {
    weight = Fraction { top: pledge.ratio?.usual else 1, bottom: pledge.ratio?.pledged else 1 }
    if weight.top == 0 { continue }
    match term_of(pledge, weight) {
      some(term) => entry.in_terms.push((term, pledge.passage.size))
      none => entry.rest.push(weight.times(pledge.passage.size))
    }
  }

  unpledged = recitation.passage.size - recitation.kept.sum(pledge => pledge.passage.size)
  if unpledged > 0 { entry.rest.push(Fraction { top: unpledged, bottom: 1 }) }
  entry
}

// A pledge that's made under a week ahead may be a whole week's share, so its days tell nothing.
fn term_of(pledge: Pledge, weight: Fraction) -> Term? {
  origin = try pledge.origin
  if time.days_between(origin.day, pledge.due) < 7 { return none }
  Term {
    made: origin.day.day_number(),
    due: pledge.due.day_number(),
    quarters: origin.quarters,
    days_allowed: shares.days_to_recite(origin.day, pledge.due),
    weight,
  }
}

// Each of a member's recitations, which are all that their pace goes by.
fn entries_of(record: Record, member: Id) -> List<Entry> {
  claim identical(result[..], record.recited_by(member).map(it => worth(it)))

  var theirs = List<Entry>()
  for _, recitation in record.recitations {
    if recitation.member == member { theirs.push(worth(recitation)) }
  }

  theirs
}

// The pace of a member who has pledged weeks ahead. What they've recited of each pledge is spread
// over its term, whichever days it was logged for.
fn pace_over_terms(entries: [Entry]) -> Int {
  var recited = Map<Term, Int>(), rest = List<(Int, Amount)>()
  for entry in entries {
    for (term, quarters) in entry.in_terms { recited.get_or_insert(term, 0) += quarters }
    day = match entry.in_terms.first() {
      some((term, _)) => entry.day.clamp(term.made + 1, term.due)
      none => entry.day
    }

    rest.push((day, entry.rest))
  }

  latest = rest.map(((day, _)) => day).max() else panic("there's an entry")
  recited.retain((term, _) => latest - term.due < 2 * days_remembered)
  rest.retain(((day, _)) => latest - day < 2 * days_remembered)

  // Work that's done early is for days that are still to come. They can only raise the pace, or
  // else one small pledge for a far-off day would stand for all that a member does.
  ahead = recited.keys().flat_map(term => [term.made + 7, term.due]).filter(day => day > latest)
  averages = Set.of([latest] + ahead).keys().map(last => average_up_to(last, recited, rest))
  averages.max() else panic("there's a day")
}

data Day { amount: Amount = [], is_in_a_term: Bool = false }

// The weekly average of the eight weeks that end with `last`.
fn average_up_to(last: Int, recited: Map<Term, Int>, rest: [(Int, Amount)]) -> Int {
  // It goes back from `last`, and for eight weeks more, since the other days' pace may need them.
  var days = List.filled(2 * days_remembered, Day {})
  for (day, amount) in rest {
    if last - day < days.size { days[last - day].amount.extend(amount) }
  }

  for term, quarters in recited {
    for ago in max(0, last - term.due)..min(last - term.made, days.size) {
      days[ago].is_in_a_term = true
      days[ago].amount.push(term.each_day(quarters, last))
    }
  }

  var amounts = days[..days_remembered].filter(it => it.is_in_a_term).map(it => it.amount)
  var covered = amounts.size
  if days[..days_remembered].find_where(it => not it.is_in_a_term and not it.amount.is_empty())
      is some(ago) {
    usual = pace_of_days(other_days(days[ago..ago + days_remembered]))
    stands_for = span(other_days(days[ago..days_remembered])) + 7
    amounts.push([Fraction { top: usual * stands_for, bottom: 7 }])
    covered += stands_for
  }

  per_week(amounts, max(covered, 7))
}

// What's been recited of a pledge is spread over its days so far, but no day gets more than its
// part of the whole. Two pledges that are just alike share a term, so more than that may be recited
// of it.
fn Term.each_day(self, recited: Int, last: Int) -> Fraction {
  (so_far, whole) = (min(last, @due) - @made, max(@quarters, recited))
  if recited * @days_allowed / so_far < whole { return @weight.times(recited, over: so_far) }
  @weight.times(whole, over: @days_allowed)
}

fn other_days(days: [Day]) -> List<Amount> {
  days.filter(it => not it.is_in_a_term).map(it => it.amount)
}

// `amounts` has what was recited on each day, going back from the latest recitation.
fn pace_of_days(amounts: [Amount]) -> Int {
  days_running = amounts.find_where(amount => amount.is_empty()) else amounts.size
  if days_running >= 7 { return per_week(amounts[..7], 7) }

  // Taking the best day of the run means that keeping it up never lowers the pace.
  averages = List.filled_by(
    days_running,
    ago => weekly_average(amounts[ago..min(ago + days_averaged, amounts.size)]),
  )

  averages.max() else panic("it starts at a recitation")
}

// The days from the first recitation to the last.
fn span(amounts: [Amount]) -> Int {
  amounts.find_last_where(amount => not amount.is_empty()) else panic("it starts at a recitation")
}

// Each day of reciting stands for one usual gap, so the days that are covered run on for one gap
// past the latest. `amounts` goes back from that day.
fn weekly_average(amounts: [Amount]) -> Int {
  times = amounts.count(amount => not amount.is_empty())
  if times == 1 { return per_week(amounts, 7) }
  gap = span(amounts) / (times - 1)
  covered = if nearest_week(gap) == 0 { span(amounts) + gap } else { times * nearest_week(gap) * 7 }
  per_week(amounts, covered.clamp(7, days_remembered))
}

// The total × 7 ÷ `days`, to the nearest quarter, and at least one. A tie goes up, so the total has
// to be exact, and a few ratios together can have a denominator that no Int holds.
fn per_week(amounts: [Amount], days: Int) -> Int {
  var tops = Map<Int, Int>()
  for amount in amounts {
    for it in amount { tops.get_or_insert(it.bottom, 0) += it.top }
  }

  var top = big.Integer.from_int(0), bottom = big.Integer.from_int(1)
  for under, over in tops {
    top = top.mul_int(under).add(bottom.mul_int(over))
    bottom = bottom.mul_int(under)
  }

  doubled = top.mul_int(2 * 7).add(bottom.mul_int(days))
  nearest = doubled.div_rem_floor(bottom.mul_int(2 * days)) else panic("no denominator is zero")
  max(1, nearest.quotient.to_int() else panic("it's no more than was recited"))
}

// Someone who recites weekly is seldom on the same weekday, so a gap of six days is a week too.
fn nearest_week(days: Int) -> Int { (days + 3) / 7 }
