// Chooses the passages that are most needed, and shares them out before a gathering.
import time { Date }
import ./gap { Gap, gaps_for }
import ./goal { Goal }
import ./lodge { Lodge }
import ./need { goes_by_turns, is_most_needed, leaves_no_gap_behind, times_proposed }
import ./passage { Passage, Quarter, tally, times_in }
import ./readings { Readings, placing }
import ./record { Id, Origin, Pledge, Ratio, Record, are_distinct }
import ./shares

pub data Share { member: Id, quarters: Size }

pub data Proposal { key member: Id, passage: Passage }

// Chooses `amount` quarters, given the rank of each.
pub fn most_needed(ranks: [Int], amount: Size) -> Passage {
  require ranks.size <= 240
  claim result.size == min(amount, ranks.size)
  claim every chosen in result { chosen < ranks.size }

  // Nothing is offered while a quarter that's needed more is passed over.
  claim every chosen in result {
    every other in 0..ranks.size { result.has(other) or ranks[chosen] <= ranks[other] }
  }

  var quarters = List.filled_by(ranks.size, quarter => Quarter(quarter))
  quarters.sort_by(quarter => (ranks[quarter], misfit(ranks, quarter, amount)))
  quarters.truncate(amount)
  quarters.sort()
  quarters
}

// How badly the gap that a quarter is in suits a share. The largest gap that fits comes first, so
// that whole portions stay whole, and the halves and quarters go to those who take little.
fn misfit(ranks: [Int], quarter: Int, amount: Size) -> Int {
  start = quarter - quarter % 4
  gap = ranks[start..min(start + 4, ranks.size)].count(it => it == ranks[quarter])
  if gap <= amount { -gap } else { gap }
}

// Gives each share in turn the most needed passage that's left.
pub fn share_out(gaps: [Gap], wanted: [Share]) -> List<Proposal> {
  require gaps.size <= 240
  claim result.size == wanted.size
  claim every i, share in wanted {
    result[i].member == share.member and result[i].passage.size == min(share.quarters, gaps.size)
  }

  claim every i in 0..result.size { is_most_needed(result[i].passage, gaps, result[..i]) }
  claim leaves_no_gap_behind(gaps, result)

  var taken = List.filled(gaps.size, 0), proposals = List<Proposal>()
  for share in wanted {
    invariant every quarter in 0..gaps.size { taken[quarter] == times_proposed(proposals, quarter) }

    // Each turn so far took what was most needed when it came.
    invariant every i in 0..proposals.size {
      is_most_needed(proposals[i].passage, gaps, proposals[..i])
    }

    invariant leaves_no_gap_behind(gaps, proposals)

    ranks = List.filled_by(gaps.size, quarter => gaps[quarter].rank(taken[quarter]))
    passage = most_needed(ranks, share.quarters)
    tally(edit taken, passage)
    proposals.push(Proposal { member: share.member, passage })
  }

  proposals
}

// A proposal for every member, in order of name. It's empty for one who has no room. `adjusted` has
// the amounts that the secretary has set, by hand or by sharing out the rest, and hasn't logged
// yet.
pub fn propose(
  lodge: Lodge,
  readings: Readings,
  adjusted: Map<Id, Size>,
  today: Date,
) -> List<Proposal> {
  claim result.map(it => it.member) == lodge.record.members_by_name()
  claim every member, _ in lodge.record.members { result.any(it => it.member == member) }
  claim every proposal in result {
    lodge.record.members.has(proposal.member)
      and every quarter in proposal.passage { quarter < readings.numbering.quarters() }
  }

  // Each has just the amount that the secretary set, or else their share, which is nothing once
  // it's been lowered.
  spec due = lodge.next_gathering(today)
  claim every proposal in result {
    spec amount = match adjusted.get(proposal.member) {
      some(by_hand) => by_hand
      none if lodge.is_lowered(proposal.member, today) => 0
      none => shares.share(lodge.record, proposal.member, today, due, due)
    }

    proposal.passage.size == min(amount, readings.numbering.quarters())
  }

  // Each has the most needed passage that's left by those whose turn comes before theirs.
  spec order = turns(lodge.record, lodge.next_gathering(today))
  spec gaps = gaps_for(lodge, readings, due, today)
  claim goes_by_turns(order, gaps, result)
  claim leaves_no_gap_behind(gaps, result)

  record = lodge.record
  gathering = lodge.next_gathering(today)
  wanted = turns(record, gathering).map(member => Share {
    member,
    quarters: adjusted.get(member) else unadjusted_share(lodge, member, today),
  })

  names = record.members_by_name()
  var plan = share_out(gaps_for(lodge, readings, gathering, today), wanted)
  spec in_turn = plan
  plan.sort_by(proposal => names.find(proposal.member) else panic("it's a member's"))

  // They're now in the order of `names`.
  prove every it in plan { names.has(it.member) }
  prove every i in 1..plan.size {
    (names.find(plan[i - 1].member) else 0) <= (names.find(plan[i].member) else 0)
  }

  proof need.listing_changes_nothing(order, gaps, in_turn, plan)
  prove identical(in_turn.map(it => it.member), order)
  proof permutation_map(plan, in_turn, it => it.member)
  proof sorted_by_place(plan.map(it => it.member), names)

  // So every member has a proposal.
  prove every i in 0..names.size { plan[i].member == names[i] }
  prove every member, _ in record.members { names.has(member) }
  plan
}

// Sorting members by their places in a list of them gives that list.
proof fn sorted_by_place(sorted: [Id], names: [Id]) {
  require is_permutation(sorted, names)
  require are_distinct(names)
  require every i in 1..sorted.size {
    (names.find(sorted[i - 1]) else 0) <= (names.find(sorted[i]) else 0)
  }

  claim sorted == names

  permutation_sorted(sorted, names, (a, b) => (names.find(a) else 0) < (names.find(b) else 0))
}

fn unadjusted_share(lodge: Lodge, member: Id, today: Date) -> Size {
  if lodge.is_lowered(member, today) { return 0 }
  gathering = lodge.next_gathering(today)
  shares.share(lodge.record, member, today, gathering, gathering)
}

// Whether a proposal is for less than the page would have proposed by itself. Its member may have
// been removed in another tab.
pub fn lowers_share(lodge: Lodge, proposal: Proposal, today: Date) -> Bool {
  lodge.record.members.has(proposal.member)
    and proposal.passage.size < unadjusted_share(lodge, proposal.member, today)
}

// While a goal is open, a proposal for more than the page's own amount is a special effort.
pub fn ratio_for(lodge: Lodge, proposal: Proposal, today: Date) -> Ratio? {
  claim if lodge.open_goal(today) is none { result is none }
  claim if lodge.open_goal(today) is not none and lodge.record.members.has(proposal.member) {
    spec own = unadjusted_share(lodge, proposal.member, today)
    match result {
      some(ratio) => ratio.usual == own and ratio.pledged == proposal.passage.size
      none => proposal.passage.size <= own
    }
  }

  if lodge.open_goal(today) is none or not lodge.record.members.has(proposal.member) { return none }
  (usual, pledged) = (unadjusted_share(lodge, proposal.member, today), proposal.passage.size)
  if pledged > usual { Ratio { usual, pledged } } else { none }
}

pub spec fn as_pledges(lodge: Lodge, proposals: [Proposal], today: Date) -> [Pledge] {
  proposals.filter(it => not it.passage.is_empty()).map(it => Pledge {
    member: it.member,
    passage: it.passage,
    due: lodge.next_gathering(today),
    ratio: ratio_for(lodge, it, today),
    origin: Origin { day: today, quarters: it.passage.size },
  })
}

// Logs proposals as pledges, which fixes the gathering's date, and notes whose shares were lowered.
pub fn accept(edit lodge: Lodge, proposals: [Proposal], today: Date) {
  claim identical(lodge.record.recitations, old lodge.record.recitations)
  claim identical(lodge.record.members, old lodge.record.members)
  claim lodge.gathering == (old lodge).next_gathering(today) and lodge.goal == old lodge.goal
  claim every member: Id {
    lodge.is_lowered(member, today)
      == ((old lodge).is_lowered(member, today)
        or proposals.any(it => it.member == member and lowers_share(old lodge, it, today)))
  }

  // The pledges that were there stay, and the new ones are just those that were proposed.
  claim every id, pledge in old lodge.record.pledges { lodge.record.pledges.get(id) == pledge }
  claim if succeeds {
    lodge.record.pledges.values()
      == old lodge.record.pledges.values() + as_pledges(old lodge, proposals, today)
  }

  claim succeeds == proposals.all(
    it => it.passage.is_empty() or (old lodge).record.may_log(it.member, it.passage)
  )

  lowered = proposals.filter(it => lowers_share(lodge, it, today)).map(it => it.member)
  ratios = proposals.map(it => ratio_for(lodge, it, today))
  gathering = lodge.next_gathering(today)
  lodge.set_gathering(gathering, today)
  lodge.lowered.extend(lowered)
  for done, proposal in proposals {
    invariant lodge.record.pledges.values()
      == old lodge.record.pledges.values() + as_pledges(old lodge, proposals[..done], today)

    if proposal.passage.is_empty() { continue }
    _ = lodge.record.pledge(
      proposal.member,
      proposal.passage,
      gathering,
      today,
      ratio: ratios[done],
    )
  }
}

// The readings that each member's proposal would stand in, once they were all logged for `due`.
pub fn readings_for(
  record: Record,
  readings: Readings,
  proposals: [Proposal],
  due: Date,
) -> Map<Id, List<Int>> {
  var places = readings.places(record, due, true), found = Map<Id, List<Int>>()
  for proposal in proposals {
    found[proposal.member] = placing(places, proposal.passage).map(((reading, _)) => reading)
    tally(edit places, proposal.passage)
  }

  found
}

// The order in which members are given their portions. It goes by name, and starts one further on
// each week, so that the opening of the Quran doesn't always fall to the same person.
pub fn turns(record: Record, gathering: Date) -> List<Id> {
  claim is_permutation(result, record.members.keys())
  claim are_distinct(result)

  members = record.members_by_name()
  if members.is_empty() { return [] }
  first = Int(gathering.day_number()).floor_div(7).floor_mod(members.size)
  members[first..] + members[..first]
}

// How many readings would be complete at a gathering, if these proposals and every pledge that's
// due by then were recited.
pub fn forecast(record: Record, proposals: [Proposal], gathering: Date) -> Int {
  var counts = List.filled(record.numbering.quarters(), 0)
  for _, recitation in record.recitations { tally(edit counts, recitation.passage) }
  for proposal in proposals { tally(edit counts, proposal.passage) }
  for _, pledge in record.pledges {
    if not pledge.is_handed_on and pledge.due <= gathering { tally(edit counts, pledge.passage) }
  }

  counts.min() else panic("a reading has quarters")
}

// How many of a goal's quarters would still be uncovered, once these proposals were logged.
pub fn left_uncovered(goal: Goal, record: Record, proposals: [Proposal]) -> Int {
  spec needed = goal.uncovered(record)
  claim result
    == range_list(0, needed.size).sum(it => max(0, needed[it] - times_proposed(proposals, it)))

  uncovered = goal.uncovered(record)
  counts = times_in(proposals.map(it => it.passage), record.numbering)
  List.filled_by(counts.size, quarter => max(0, Int(uncovered[quarter]) - counts[quarter])).sum()
}
