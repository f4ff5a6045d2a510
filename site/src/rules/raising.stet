// "Share out the rest": raises the amounts until the proposals cover a goal, or can't cover more.
import time { Date }
import ./lodge { Lodge }
import ./pace
import ./proposals { Proposal, left_uncovered, propose, turns }
import ./readings { Readings }
import ./record { Id }
import ./shares

// Returns `adjusted`, with the amounts that are raised. `by_hand` has the members whose amounts the
// secretary has set.
pub fn share_the_rest(
  lodge: Lodge,
  readings: Readings,
  adjusted: Map<Id, Size>,
  by_hand: Set<Id>,
  today: Date,
) -> Map<Id, Size> {
  claim if lodge.open_goal(today) is none { result == adjusted }
  claim every id, member in lodge.record.members {
    if member.is_resting or lodge.is_lowered(id, today) or by_hand.has(id) {
      result.get(id) == adjusted.get(id)
    }
  }

  // No amount goes down.
  spec before = propose(lodge, readings, adjusted, today)
  claim every it in before {
    result.get(it.member) == adjusted.get(it.member)
      or (result.get(it.member) is some(amount) and amount > it.passage.size)
  }

  // It adds no more than it covers. The last lines check that, on every call.
  claim if lodge.open_goal(today) is some(goal) {
    spec after = propose(lodge, readings, result, today)
    after.sum(it => it.passage.size) - before.sum(it => it.passage.size)
      == left_uncovered(goal, lodge.record, before) - left_uncovered(goal, lodge.record, after)
  }

  goal = lodge.open_goal(today) else return copy adjusted
  record = lodge.record
  plan = propose(lodge, readings, adjusted, today)
  proposed = Map.of(plan, it => (it.member, it.passage.size))
  takers = turns(record, goal.day).filter(
    id => not (record.members[id].is_resting or lodge.is_lowered(id, today) or by_hand.has(id))
  )

  var loads = takers.map(id => Load {
    amount: proposed[id],
    carried: shares.carried(record, id),
    pace: pace.usual_pace(record, id),
  })

  deal(edit loads, Shortfall(goal.uncovered(record), proposed.values()))
  var raised = copy adjusted
  for turn, id in takers {
    if loads[turn].amount > proposed[id] { raised[id] = loads[turn].amount }
  }

  new_plan = propose(lodge, readings, raised, today)
  covered = left_uncovered(goal, record, plan) - left_uncovered(goal, record, new_plan)
  if total(new_plan) - total(plan) != covered { panic("each quarter that's added covers one") }
  raised
}

fn total(plan: [Proposal]) -> Int { plan.sum(it => it.passage.size) }

data Load { amount: Size, carried: Int, pace: Int }

// Whether this would be the smaller for its pace, if each had one more whole portion.
fn Load.is_lighter(self, other: Load) -> Bool {
  (@carried + @amount + 4) * other.pace < (other.carried + other.amount + 4) * @pace
}

// Adds a portion at a time, or as much of one as covers more. `loads` is in the order of turns.
fn deal(edit loads: List<Load>, take shortfall: Shortfall) {
  loop {
    turn = lightest(loads, below: shortfall.bottleneck()) else return
    for _ in 0..4 {
      if loads[turn].amount >= shortfall.bottleneck() { break }
      loads[turn].amount += 1
      shortfall.note_raise(to: loads[turn].amount)
    }
  }
}

// The first of the lightest loads, of those whose amounts are below a limit.
fn lightest(loads: [Load], below: Int) -> Size? {
  var best: Size? = none
  for turn, load in loads {
    if load.amount >= below { continue }
    if best is some(other) and not load.is_lighter(loads[other]) { continue }
    best = turn
  }

  best
}

// Tells whether a larger amount would cover more, without sharing everything out again.
//
// No proposal has a quarter twice, so one can give the n most uncovered quarters no more than n, or
// its amount if that's less. `by_width[n]` is what those quarters would still lack if all gave that
// much. Since each turn takes what's most needed, the proposals leave just the largest of these
// uncovered (the Gale–Ryser theorem).
type Shortfall { by_width: List<Int> }

fn Shortfall.new(uncovered: [Size], amounts: [Int]) -> Shortfall {
  var by_width: List<Int> = [0], needed = 0
  for index, times in uncovered.sorted().reversed() {
    needed += times
    by_width.push(needed - amounts.sum(amount => min(amount, index + 1)))
  }

  Shortfall { by_width }
}

// The least width that lacks most. One more quarter covers more just if an amount is below this,
// since only then does it reach every width that lacks most. It's 0 once nothing is uncovered.
fn Shortfall.bottleneck(self) -> Int {
  most = @by_width.max() else panic("it has the width 0")
  @by_width.find(most) else panic("that's one of them")
}

// Takes in that an amount has gone up by one quarter.
fn Shortfall.note_raise(edit self, to: Size) {
  for width in to..@by_width.size { @by_width[width] -= 1 }
}
