// What one recitation counts for in a pace. Days are day numbers here.
import time
import ../days { days_to_recite }
import ../record { Pledge, Recitation }
import ./fractions { Fraction, Fractions }

// A pledge's days, which come after `made` and end with `due`. Its `quarters` were meant for
// `days_allowed`, and each counts at `weight`, which is 1 unless it was a special effort.
pub data Term { made: Int, due: Int, quarters: Int, days_allowed: Int, weight: Fraction }

// A term of exactly a week is on the edge, so two lines are drawn, a day apart:
//
// - It is a term. Among longer ones it has to be spread like them, or a steady member's pace would
//   change with the weekday on which they recited. A pledge that's made later than that may still
//   be a whole week's share, so its days tell nothing.
// - It isn't a long one. It's what a weekly lodge pledges all the time, and going by days suits
//   that, so it's no reason to go by terms.
const shortest_term = 7
const shortest_long_term = 8

// `in_terms` has the quarters that settled each pledge that has a term. `in_no_term` has those of
// other pledges, and those that weren't pledged.
pub data Work { day: Int, in_terms: List<(Term, Int)>, in_no_term: Fractions }

// A special effort isn't a habit, so a quarter that settled a pledge with a ratio counts at that
// ratio.
pub fn work_in(recitation: Recitation) -> Work {
  var work = Work { day: recitation.day.day_number(), in_terms: [], in_no_term: [] }
  for pledge in recitation.kept {
    weight = Fraction { top: pledge.ratio?.usual else 1, bottom: pledge.ratio?.pledged else 1 }
    if weight.top == 0 { continue }
    match term_of(pledge, weight) {
      some(term) => work.in_terms.push((term, pledge.passage.size))
      none => work.in_no_term.push(weight.times(pledge.passage.size))
    }
  }

  unpledged = recitation.passage.size - recitation.kept.sum(pledge => pledge.passage.size)
  if unpledged > 0 { work.in_no_term.push(Fraction { top: unpledged, bottom: 1 }) }
  work
}

fn term_of(pledge: Pledge, weight: Fraction) -> Term? {
  origin = try pledge.origin
  if time.days_between(origin.day, pledge.due) < shortest_term { return none }
  Term {
    made: origin.day.day_number(),
    due: pledge.due.day_number(),
    quarters: origin.quarters,
    days_allowed: days_to_recite(origin.day, pledge.due),
    weight,
  }
}

pub fn Work.is_empty(self) -> Bool { @in_terms.is_empty() and @in_no_term.is_empty() }

pub fn Work.in_all(self) -> Fractions {
  @in_no_term + @in_terms.map(((term, quarters)) => term.weight.times(quarters))
}

// Whether it settled a pledge with a long term, and was either recited or due after `since`.
pub fn Work.has_long_term(self, since: Int) -> Bool {
  @in_terms.any(
    ((term, _)) => term.due - term.made >= shortest_long_term and max(@day, term.due) > since
  )
}
