// What it means for proposals to give the passages that are most needed. Only proofs use this.
// `gaps` has how much each quarter is needed before anything is proposed.
import ./gap { Gap }
import ./passage { Passage, Quarter }
import ./proposals { Proposal }
import ./record { Id, are_distinct }

pub spec fn times_proposed(proposals: [Proposal], quarter: Int) -> Int {
  proposals.count(it => it.passage.has(quarter))
}

// How long a quarter can wait once it's been proposed `taken` times. With no goal, that's the first
// reading in which it would be open. A goal's uncovered readings come before all of those.
pub spec fn rank_after(gap: Gap, taken: Int) -> Int {
  if gap.uncovered - taken > 0 { -(gap.uncovered - taken) } else { gap.first_open + taken }
}

// Whether a passage passes over no quarter that the `earlier` proposals leave more needed.
pub spec fn is_most_needed(passage: Passage, gaps: [Gap], earlier: [Proposal]) -> Bool {
  every chosen in passage {
    chosen < gaps.size and every other in 0..gaps.size {
      passage.has(other)
        or rank_after(gaps[chosen], times_proposed(earlier, chosen))
          <= rank_after(gaps[other], times_proposed(earlier, other))
    }
  }
}

// Whether every gap is proposed to someone before anything is proposed that's needed less. That
// rules out giving two members the same quarter, while one that's needed as much goes to nobody.
pub spec fn leaves_no_gap_behind(gaps: [Gap], proposals: [Proposal]) -> Bool {
  every given in 0..gaps.size {
    every left in 0..gaps.size {
      if proposals.any(it => it.passage.has(given))
          and not proposals.any(it => it.passage.has(left)) {
        rank_after(gaps[given], times_proposed(proposals, given) - 1) <= rank_after(gaps[left], 0)
      }
    }
  }
}

// Whether each member has the most needed passage that's left by those before them in `order`.
pub spec fn goes_by_turns(order: [Id], gaps: [Gap], proposals: [Proposal]) -> Bool {
  every proposal in proposals {
    is_most_needed(
      proposal.passage,
      gaps,
      proposals.filter(it => comes_before(order, it.member, proposal.member)),
    )
  }
}

spec fn comes_before(order: [Id], one: Id, other: Id) -> Bool {
  (order.find(one) else 0) < (order.find(other) else 0)
}

// A proposal that passes over a quarter that's left uncovered has only quarters that a goal lacked.
pub proof fn uncovered_comes_first(order: [Id], gaps: [Gap], proposals: [Proposal], left: Quarter) {
  require left < gaps.size <= 240, goes_by_turns(order, gaps, proposals)
  claim times_proposed(proposals, left) >= gaps[left].uncovered or every it in proposals {
    it.passage.has(left) or every quarter in it.passage { gaps[quarter].uncovered > 0 }
  }

  prove every proposal in proposals {
    times_proposed(proposals.filter(it => comes_before(order, it.member, proposal.member)), left)
      <= times_proposed(proposals, left)
  }
}

// Proposals that were made in turn keep these rules, in whatever order they're then listed.
pub proof fn listing_changes_nothing(
  order: [Id],
  gaps: [Gap],
  in_turn: [Proposal],
  listed: [Proposal],
) {
  require is_permutation(listed, in_turn), in_turn.size == order.size, gaps.size <= 240
  require every i in 0..order.size { in_turn[i].member == order[i] }
  require are_distinct(order)
  require every i in 0..order.size { is_most_needed(in_turn[i].passage, gaps, in_turn[..i]) }
  require leaves_no_gap_behind(gaps, in_turn)
  claim goes_by_turns(order, gaps, listed)
  claim leaves_no_gap_behind(gaps, listed)

  prove every turn in 0..order.size {
    is_most_needed(
      in_turn[turn].passage,
      gaps,
      listed.filter(it => comes_before(order, it.member, order[turn])),
    )
  } by {
    earlier_turns(order, in_turn, listed, turn)
    same_need(
      in_turn[turn].passage,
      gaps,
      in_turn[..turn],
      listed.filter(it => comes_before(order, it.member, order[turn])),
    )
  }
}

// What earlier proposals leave doesn't depend on their order.
proof fn same_need(passage: Passage, gaps: [Gap], earlier: [Proposal], reordered: [Proposal]) {
  require gaps.size <= 240
  require is_permutation(reordered, earlier), is_most_needed(passage, gaps, earlier)
  claim is_most_needed(passage, gaps, reordered)
}

// Picking out the proposals of those whose turn comes sooner finds the ones that were made sooner.
proof fn earlier_turns(order: [Id], in_turn: [Proposal], listed: [Proposal], turn: Int) {
  require is_permutation(listed, in_turn), 0 <= turn < in_turn.size == order.size
  require every i in 0..order.size { in_turn[i].member == order[i] }
  require are_distinct(order)
  claim is_permutation(
    listed.filter(it => comes_before(order, it.member, order[turn])),
    in_turn[..turn],
  )

  filter_none(in_turn[turn..], it => comes_before(order, it.member, order[turn]))
}
