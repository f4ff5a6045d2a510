// Which pledges a recitation settles, and the order of pledges that this goes by.
part of record

const more_days_than_any = 1 << 33

// The lower this is, the sooner it's due. One that was handed on counts as due after any day.
fn Pledge.due_rank(self) -> Int {
  Int(@due.day_number()) + if @is_handed_on { more_days_than_any } else { 0 }
}

pub proof fn rank_goes_by_due_day(one: Pledge, other: Pledge) {
  claim (one.due_rank() < other.due_rank())
    == if one.is_handed_on == other.is_handed_on { one.due < other.due } else { other.is_handed_on }
}

// The pledges' ids, from the one that's due first. Those that were handed on come last.
pub fn Record.pledges_by_due(self) -> List<Id> {
  claim is_permutation(result, @pledges.keys())
  claim are_distinct(result)

  @pledges.keys().sorted_by(id => (@pledges[id].due_rank(), id))
}

// Takes a passage off a member's pledges, and returns the parts that came off. A quarter that they
// pledged twice comes off just one, which is the one that's due first.
fn Record.settle(edit self, member: Id, passage: Passage) -> List<Pledge> {
  claim identical(self, Record { ..old self, pledges: @pledges })
  claim every id, pledge in old @pledges { pledge.member == member or @pledges.get(id) == pledge }
  claim every pledge in result { pledge.member == member and fits(pledge.passage, @numbering) }

  // What comes off the pledges is just what's returned.
  claim every promise: Promise {
    old @times_promised(promise)
      == @times_promised(promise) + result.count(pledge => pledge.makes(promise))
  }

  claim every who: Id {
    every quarter: Quarter {
      old @times_pledged(who, quarter)
        == @times_pledged(who, quarter)
          + if who == member { result.count(pledge => pledge.passage.has(quarter)) } else { 0 }
    }
  }

  // That's each quarter of the passage that they had pledged, once, and no other.
  claim every quarter: Quarter {
    result.count(pledge => pledge.passage.has(quarter))
      == Int(passage.has(quarter) and (old self).has_pledged(member, quarter))
  }

  var unmatched = copy passage, kept = List<Pledge>()
  order = @pledges_by_due()
  for turn, id in order {
    invariant every promise: Promise {
      old @times_promised(promise)
        == @times_promised(promise) + kept.count(pledge => pledge.makes(promise))
    }

    invariant every quarter: Quarter {
      kept.count(pledge => pledge.passage.has(quarter))
        == Int(passage.has(quarter) and not unmatched.has(quarter))
    }

    invariant every who: Id {
      every quarter: Quarter {
        old @times_pledged(who, quarter)
          == @times_pledged(who, quarter)
            + if who == member { kept.count(pledge => pledge.passage.has(quarter)) } else { 0 }
      }
    }

    invariant every quarter in unmatched { passage.has(quarter) }
    invariant every quarter in passage {
      unmatched.has(quarter) or (old self).has_pledged(member, quarter)
    }

    // The pledges to come are as they were, and those that are done with lack what's unmatched.
    invariant every later in order[turn..] { @pledges.get(later) == (old @pledges).get(later) }
    invariant every earlier in order[..turn] {
      if (old @pledges).get(earlier) is some(pledge) and pledge.member == member {
        every quarter in unmatched { not pledge.passage.has(quarter) }
      }
    }

    pledge = copy (@pledges.get(id) else continue)
    if pledge.member != member { continue }
    (done, rest) = (shared(pledge.passage, unmatched), without(pledge.passage, unmatched))
    if done.is_empty() { continue }
    unmatched = without(unmatched, done)
    kept.push(Pledge { ..pledge, passage: done })
    if rest.is_empty() { _ = @pledges.swap_remove(id) } else { @pledges[id].passage = rest }
  }

  kept
}
