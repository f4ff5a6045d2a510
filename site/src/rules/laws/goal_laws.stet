// When a goal is covered or met, and what it changes in the proposals.
// Nothing calls these laws: `stet prove` shows that each returns true for every record.
import time { Date }
import ../gap { gaps_for }
import ../goal { Count, Goal }
import ../lodge { Lodge }
import ../marking
import ../need
import ../passage { Quarter }
import ../proposals { Proposal }
import ../readings { assemble }
import ../record { Id, Record }

// A goal is met when every quarter has been recited by its day for each reading up to its last, and
// only then.
pub fn met_means_recited_in_time(goal: Goal, record: Record) -> ProofOnly<Bool> {
  claim result

  is_met = goal.cover(record).is_met()
  quarters = record.numbering.quarters()
  proof_only(
    is_met == every quarter in 0..quarters {
      goal.times_recited_in_time(record, quarter) >= goal.first + goal.count
    }
  )
}

// So no goal is called met while one of its readings has a gap.
pub fn met_means_complete(goal: Goal, record: Record) -> Bool {
  claim result

  not goal.cover(record).is_met() or assemble(record).completed() >= goal.end()
}

// Pledges alone never meet a goal: what's missing goes by the recitations and nothing else.
pub fn pledges_meet_no_goal(goal: Goal, one: Record, other: Record) -> Bool {
  proved require one.numbering == other.numbering and identical(one.recitations, other.recitations)
  claim result

  goal.cover(one).missing() == goal.cover(other).missing()
}

// Logging the proposals leaves just as much uncovered as the page said that they would.
pub fn logging_covers_as_was_said(lodge: Lodge, adjusted: Map<Id, Size>, today: Date) -> Bool {
  claim succeeds and result

  goal = lodge.open_goal(today) else return true
  plan = proposals.propose(lodge, assemble(lodge.record), adjusted, today)
  left = proposals.left_uncovered(goal, lodge.record, plan)

  var after = copy lodge
  proposals.accept(edit after, plan, today)
  (was, now) = (goal.uncovered(lodge.record), goal.uncovered(after.record))
  prove every quarter: Quarter {
    goal.times_awaited_in_time(after.record, quarter)
      == goal.times_awaited_in_time(lodge.record, quarter) + need.times_proposed(plan, quarter)
  } by {
    pledged_in_time(lodge, plan, today, goal.day, quarter)
  }

  prove every it in 0..was.size { now[it] == max(0, was[it] - need.times_proposed(plan, it)) }
  prove now.sum(it => Int(it)) == range_list(0, now.size).sum(it => Int(now[it]))
  prove range_list(0, now.size).sum(it => Int(now[it])) == left
  after.open_goal(today) == goal and goal.cover(after.record).uncovered == left
}

proof fn pledged_in_time(lodge: Lodge, plan: [Proposal], today: Date, day: Date, quarter: Quarter) {
  require day == lodge.next_gathering(today)
  claim proposals.as_pledges(lodge, plan, today)
      .count(it => not it.is_handed_on and it.due <= day and it.passage.has(quarter))
    == need.times_proposed(plan, quarter)

  if plan.size > 0 {
    pledged_in_time(lodge, plan[..plan.size - 1], today, day, quarter)
  }
}

// And a goal that's covered is met, once all that's awaited by its day has been recited on time.
// `finished` has those pledges in any order, with any others, and the day that each is recited on.
pub fn reciting_what_covers_meets_it(goal: Goal, record: Record, finished: [(Id, Date)]) -> Bool {
  require every (_, day) in finished { day <= goal.day }
  claim result

  if goal.cover(record).uncovered > 0 { return true }
  spec lacking = goal.uncovered(record)
  prove every quarter in 0..record.numbering.quarters() { lacking[quarter] == 0 }
  var after = copy record
  for (id, day) in finished {
    invariant after.numbering == record.numbering
    invariant every quarter: Quarter {
      goal.times_recited_in_time(after, quarter) + goal.times_awaited_in_time(after, quarter)
        >= goal.times_recited_in_time(record, quarter) + goal.times_awaited_in_time(record, quarter)
    }

    after.finish(id, day) catch _ { continue }
  }

  if after.pledges.any((_, it) => not it.is_handed_on and it.due <= goal.day) { return true }
  prove every quarter: Quarter { goal.times_awaited_in_time(after, quarter) == 0 }
  prove every quarter in 0..record.numbering.quarters() {
    goal.times_recited_in_time(after, quarter) >= goal.first + goal.count
  }

  goal.cover(after).is_met()
}

// Marking all as recited for a covered goal's day meets it, however much later that's done. Nothing
// is unticked, and no pledge that was handed on is ticked.
pub fn marking_all_meets_a_covered_goal(goal: Goal, record: Record, today: Date) -> Bool {
  require goal.day <= today
  claim succeeds and result

  if goal.cover(record).uncovered > 0 { return true }
  spec lacking = goal.uncovered(record)
  prove every quarter in 0..record.numbering.quarters() { lacking[quarter] == 0 }
  ticked = marking.due_by(record, goal.day).filter(id => not record.pledges[id].is_handed_on)
  var after = copy record
  marking.finish_all(edit after, ticked, goal.day, today)
  prove every _, it in after.pledges { it.is_handed_on or it.due > goal.day }
  prove every quarter: Quarter { goal.times_awaited_in_time(after, quarter) == 0 }
  prove every quarter: Quarter {
    goal.times_recited_in_time(after, quarter)
      >= goal.times_recited_in_time(record, quarter) + goal.times_awaited_in_time(record, quarter)
  }

  prove every quarter in 0..record.numbering.quarters() {
    goal.times_recited_in_time(after, quarter) >= goal.first + goal.count
  }

  goal.cover(after).is_met()
}

// Setting or changing a goal raises nobody's amount, and lowers nobody's.
pub fn a_goal_changes_no_amount(
  lodge: Lodge,
  adjusted: Map<Id, Size>,
  count: Count,
  occasion: Str,
  today: Date,
) -> ProofOnly<Bool> {
  claim result

  var after = copy lodge
  after.set_goal(count, occasion, today)
  was = proposals.propose(lodge, assemble(lodge.record), adjusted, today)
  now = proposals.propose(after, assemble(after.record), adjusted, today)
  proof_only(
    now.size == was.size and every i in 0..was.size {
      now[i].member == was[i].member and now[i].passage.size == was[i].passage.size
    }
  )
}

// Once a goal's day has come, no run of new dates for the gathering changes it, so nothing that's
// recited later can meet it. It's open just while the gathering is on that day, and that's today.
pub fn a_goal_is_never_put_off_on_its_day(lodge: Lodge, days: [Date], today: Date) -> Bool {
  require every day in days { day >= today }
  claim result

  goal = lodge.goal else return true
  if goal.day > today { return true }
  var after = copy lodge
  for day in days { after.set_gathering(day, today) }

  after.goal == goal
    and (after.open_goal(today) is not none) == (goal.day == today and after.gathering == today)
}

// With no open goal, a quarter's rank is just the first reading in which it would be open.
pub fn with_no_goal_need_goes_by_reading(
  lodge: Lodge,
  due: Date,
  today: Date,
  quarter: Quarter,
  taken: Size,
) -> ProofOnly<Bool> {
  require lodge.open_goal(today) is none and quarter < lodge.record.numbering.quarters()
  claim result

  readings = assemble(lodge.record)
  (gaps, first_open) = (gaps_for(lodge, readings, due, today), readings.first_open())
  proof_only(need.rank_after(gaps[quarter], taken) == first_open[quarter] + taken)
}

// No proposal is spent on what an open goal doesn't need, while it passes over a quarter that all
// the proposals leave uncovered.
pub fn nothing_uncovered_is_passed_over(
  lodge: Lodge,
  adjusted: Map<Id, Size>,
  today: Date,
  left: Quarter,
) -> ProofOnly<Bool> {
  require left < lodge.record.numbering.quarters()
  claim result

  goal = lodge.open_goal(today) else return proof_only(true)
  uncovered = goal.uncovered(lodge.record)
  plan = proposals.propose(lodge, assemble(lodge.record), adjusted, today)
  spec gaps = gaps_for(lodge, assemble(lodge.record), goal.day, today)
  prove gaps.size == uncovered.size
  prove every quarter in 0..gaps.size { gaps[quarter].uncovered == uncovered[quarter] }
  proof need.uncovered_comes_first(proposals.turns(lodge.record, goal.day), gaps, plan, left)
  proof_only(
    need.times_proposed(plan, left) >= uncovered[left] or every it in plan {
      it.passage.has(left) or every quarter in it.passage { uncovered[quarter] > 0 }
    }
  )
}
