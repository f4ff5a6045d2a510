// The pace of a member who has pledged weeks ahead. What they've recited of each pledge is spread
// over its term, whichever days it was logged for. The steps are those of README.md's "Going by
// terms".
import ./by_days { days_remembered, pace_of_days, span }
import ./fractions { Fraction, Fractions, per_week }
import ./work { Term, Work }

// The eight weeks that are averaged, and eight more, since the other days' pace may need them.
const days_laid_out = 2 * days_remembered

pub fn pace(log: [Work]) -> Int {
  totals = add_up(log)
  averages = totals.last_days().map(last => weekly_average(totals.lay_out(last)))
  averages.max() else panic("there's a last day")
}

// The quarters that were recited for each term, and the work that's in no term, with its day.
data Totals { in_terms: Map<Term, Int>, in_no_term: List<(Int, Fractions)>, latest: Int }

fn add_up(log: [Work]) -> Totals {
  var in_terms = Map<Term, Int>(), in_no_term = List<(Int, Fractions)>()
  for work in log {
    for (term, quarters) in work.in_terms { in_terms.get_or_insert(term, 0) += quarters }
    in_no_term.push((day_within_term(work), work.in_no_term))
  }

  latest = in_no_term.map(((day, _)) => day).max() else panic("there's some work")
  in_terms.retain((term, _) => latest - term.due < days_laid_out)
  in_no_term.retain(((day, _)) => latest - day < days_laid_out)
  Totals { in_terms, in_no_term, latest }
}

// Step 1. Work that's dated outside its pledge's term is taken to be on the term's nearest day.
fn day_within_term(work: Work) -> Int {
  (term, _) = work.in_terms.first() else return work.day
  work.day.clamp(term.made + 1, term.due)
}

data Day { recited: Fractions = [], is_in_a_term: Bool = false }

// Step 2. What counts for each day, going back from `last`.
fn Totals.lay_out(self, last: Int) -> List<Day> {
  var days = List.filled(days_laid_out, Day {})
  for (day, recited) in @in_no_term {
    if last - day < days.size { days[last - day].recited.extend(recited) }
  }

  for term, quarters in @in_terms {
    for ago in max(0, last - term.due)..min(last - term.made, days.size) {
      days[ago].is_in_a_term = true
      days[ago].recited.push(each_day_of(term, quarters, last))
    }
  }

  days
}

// What's been recited of a pledge is spread over its days so far, but no day gets more than its
// part of the whole. Two pledges that are just alike share a term, so more than that may be recited
// of it.
fn each_day_of(term: Term, recited: Int, last: Int) -> Fraction {
  (so_far, whole) = (min(last, term.due) - term.made, max(term.quarters, recited))
  if recited * term.days_allowed / so_far < whole {
    term.weight.times(recited, over: so_far)
  } else {
    term.weight.times(whole, over: term.days_allowed)
  }
}

// The pace of the days that are in no term, and the time that they stand for.
data OtherDays { pace: Int, time: Int }

// Step 3. It's none if nothing was recited on them in the eight weeks.
fn other_days(days: [Day]) -> OtherDays? {
  ago = try days[..days_remembered].find_where(it => not (it.is_in_a_term or it.recited.is_empty()))
  OtherDays {
    pace: pace_of_days(closed_up(days[ago..ago + days_remembered])),
    time: span(closed_up(days[ago..days_remembered])) + 7,
  }
}

fn closed_up(days: [Day]) -> List<Fractions> {
  days.filter(it => not it.is_in_a_term).map(it => it.recited)
}

// Step 4. The average of the first eight weeks that are laid out.
fn weekly_average(days: [Day]) -> Int {
  var recited = days[..days_remembered].filter(it => it.is_in_a_term).map(it => it.recited)
  var time = recited.size
  if other_days(days) is some(others) {
    recited.push([Fraction { top: others.pace * others.time, bottom: 7 }])
    time += others.time
  }

  per_week(recited, max(time, 7))
}

// Step 5. The days that an average ends on. Work that's done early is for days that are still to
// come. They can only raise the pace, or else one small pledge for a far-off day would stand for
// all that a member does.
fn Totals.last_days(self) -> List<Int> {
  ahead = @in_terms.keys().flat_map(term => [term.made + 7, term.due]).filter(day => day > @latest)
  Set.of([@latest] + ahead).keys()
}
