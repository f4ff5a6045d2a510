// What it means for proposals to give the passages that are most needed. Only proofs use this.
// `first_open` has the first reading in which each quarter is neither recited nor pledged.
import ./passage { Passage }
import ./proposals { Proposal }
import ./record { Id }

// The first reading in which a quarter would be open, once these proposals were pledged.
pub spec fn open_after(first_open: [Int], proposals: [Proposal], quarter: Int) -> Int {
  first_open[quarter] + proposals.count(it => it.passage.has(quarter))
}

// Whether a passage passes over no quarter that the `earlier` proposals leave more needed.
pub spec fn is_most_needed(passage: Passage, first_open: [Int], earlier: [Proposal]) -> Bool {
  every chosen in passage {
    chosen < first_open.size and every other in 0..first_open.size {
      passage.has(other)
        or open_after(first_open, earlier, chosen) <= open_after(first_open, earlier, other)
    }
  }
}

// Whether every gap is proposed to someone before anything is proposed for a later reading. That
// rules out giving two members the same quarter, while one that's needed as much goes to nobody.
pub spec fn leaves_no_gap_behind(first_open: [Int], proposals: [Proposal]) -> Bool {
  every given in 0..first_open.size {
    every left in 0..first_open.size {
      if proposals.any(it => it.passage.has(given))
          and not proposals.any(it => it.passage.has(left)) {
        open_after(first_open, proposals, given) - 1 <= first_open[left]
      }
    }
  }
}

// Whether each member has the most needed passage that's left by those before them in `order`.
pub spec fn goes_by_turns(order: [Id], first_open: [Int], proposals: [Proposal]) -> Bool {
  every proposal in proposals {
    is_most_needed(
      proposal.passage,
      first_open,
      proposals.filter(it => comes_before(order, it.member, proposal.member)),
    )
  }
}

spec fn comes_before(order: [Id], one: Id, other: Id) -> Bool {
  (order.find(one) else 0) < (order.find(other) else 0)
}

// Proposals that were made in turn keep these rules, in whatever order they're then listed.
pub proof fn listing_changes_nothing(
  order: [Id],
  first_open: [Int],
  in_turn: [Proposal],
  listed: [Proposal],
) {
  require is_permutation(listed, in_turn), in_turn.size == order.size, first_open.size <= 240
  require every i in 0..order.size { in_turn[i].member == order[i] }
  require every i in 0..order.size {
    every j in 0..i { order[i] != order[j] }
  }

  require every i in 0..order.size { is_most_needed(in_turn[i].passage, first_open, in_turn[..i]) }
  require leaves_no_gap_behind(first_open, in_turn)
  claim goes_by_turns(order, first_open, listed)
  claim leaves_no_gap_behind(first_open, listed)

  prove every turn in 0..order.size {
    is_most_needed(
      in_turn[turn].passage,
      first_open,
      listed.filter(it => comes_before(order, it.member, order[turn])),
    )
  } by {
    earlier_turns(order, in_turn, listed, turn)
    same_need(
      in_turn[turn].passage,
      first_open,
      in_turn[..turn],
      listed.filter(it => comes_before(order, it.member, order[turn])),
    )
  }
}

// What earlier proposals leave doesn't depend on their order.
proof fn same_need(
  passage: Passage,
  first_open: [Int],
  earlier: [Proposal],
  reordered: [Proposal],
) {
  require first_open.size <= 240
  require is_permutation(reordered, earlier), is_most_needed(passage, first_open, earlier)
  claim is_most_needed(passage, first_open, reordered)
}

// Picking out the proposals of those whose turn comes sooner finds the ones that were made sooner.
proof fn earlier_turns(order: [Id], in_turn: [Proposal], listed: [Proposal], turn: Int) {
  require is_permutation(listed, in_turn), 0 <= turn < in_turn.size == order.size
  require every i in 0..order.size { in_turn[i].member == order[i] }
  require every i in 0..order.size {
    every j in 0..i { order[i] != order[j] }
  }

  claim is_permutation(
    listed.filter(it => comes_before(order, it.member, order[turn])),
    in_turn[..turn],
  )

  filter_none(in_turn[turn..], it => comes_before(order, it.member, order[turn]))
  filter_join(in_turn[..turn], in_turn[turn..], it => comes_before(order, it.member, order[turn]))
}
