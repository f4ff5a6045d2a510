// A pledge alone never counts as done, and handing one on loses nothing.
// Nothing calls these laws: `stet prove` shows that each returns true for every record.
import time { Date }
import ../passage { Passage, Quarter }
import ../readings { assemble }
import ../record { Id, Record, are_distinct }

// A pledge completes no reading, and closes no gap.
pub fn a_pledge_is_not_done(
  record: Record,
  member: Id,
  passage: Passage,
  day: Date,
  reading: Size,
  quarter: Quarter,
) -> Bool {
  require quarter < record.numbering.quarters()
  claim result

  var pledged = copy record
  _ = pledged.pledge(member, passage, day, day) catch _ { return true }
  (before, after) = (assemble(record), assemble(pledged))
  after.completed() == before.completed()
    and (after.standing(reading, quarter) is :recited(_))
      == (before.standing(reading, quarter) is :recited(_))
}

// If a pledge is handed on and both members finish it, in either order, it's recited twice.
pub fn handing_on_loses_nothing(
  record: Record,
  id: Id,
  to: Id,
  day: Date,
  is_late_one_first: Bool,
) -> ProofOnly<Bool> {
  require record.pledges.has(id) and not record.pledges[id].is_handed_on
  require record.members.has(to) and to != record.pledges[id].member
  claim succeeds and result

  var after = copy record
  new_id = after.hand_on(id, to, day, day)
  after.finish(if is_late_one_first { id } else { new_id }, day)
  after.finish(if is_late_one_first { new_id } else { id }, day)
  proof_only(
    every quarter in record.pledges[id].passage {
      after.times_recited(quarter) == record.times_recited(quarter) + 2
    }
  )
}

// However many times it's handed on, each member who has held it can finish it, and each counts.
pub fn everyone_who_held_it_can_finish(
  record: Record,
  id: Id,
  takers: [Id],
  day: Date,
  quarter: Quarter,
) -> ProofOnly<Bool> {
  require record.pledges.has(id) and not record.pledges[id].is_handed_on
  require every i, taker in takers {
    record.members.has(taker)
      and taker != if i == 0 { record.pledges[id].member } else { takers[i - 1] }
  }

  claim succeeds and result

  passage = record.pledges[id].passage
  var after = copy record, held: List<Id> = [id]
  for i, taker in takers {
    invariant held.size == i + 1
      and identical(after.recitations, record.recitations)
      and identical(after.members, record.members)
    invariant every j in 0..held.size {
      after.pledges.has(held[j]) and after.pledges[held[j]].passage == passage
    }

    invariant are_distinct(held)
    invariant not after.pledges[held[i]].is_handed_on
      and after.pledges[held[i]].member
        == if i == 0 { record.pledges[id].member } else { takers[i - 1] }

    held.push(after.hand_on(held[i], taker, day, day))
  }

  for i, pledge in held {
    invariant every j in i..held.size {
      after.pledges.has(held[j]) and after.pledges[held[j]].passage == passage
    }

    invariant after.times_recited(quarter)
      == record.times_recited(quarter) + if passage.has(quarter) { i } else { 0 }

    after.finish(pledge, day)
  }

  proof_only(
    after.times_recited(quarter)
      == record.times_recited(quarter) + if passage.has(quarter) { takers.size + 1 } else { 0 }
  )
}

// What may happen to a pledge, short of releasing it. A passage that's typed may be any part of it.
pub type Step = hand_on(id: Id, to: Id) | finish(id: Id) | recite(member: Id, passage: Passage)

// In any run of steps, a member is credited with just what's reported for them, and all that they
// held or were handed is in the end either recited or still pledged.
pub fn no_run_of_steps_loses_anything(
  record: Record,
  steps: [(Step, Date)],
  member: Id,
  quarter: Quarter,
) -> ProofOnly<Bool> {
  claim result

  var after = copy record, reported = 0, handed = 0
  for (step, day) in steps {
    // Both halves of the rule hold after each step.
    invariant after.times_recited_by(member, quarter)
      == record.times_recited_by(member, quarter) + reported
    invariant reported + after.times_pledged(member, quarter)
      >= record.times_pledged(member, quarter) + handed

    match step {
      :hand_on(id, to) => {
        pledge = copy (after.pledges.get(id) else continue)
        _ = after.hand_on(id, to, day, day) catch _ { continue }
        if to == member and pledge.passage.has(quarter) { handed += 1 }
      }
      :finish(id) => {
        pledge = copy (after.pledges.get(id) else continue)
        after.finish(id, day) catch _ { continue }
        if pledge.member == member and pledge.passage.has(quarter) { reported += 1 }
      }
      :recite(who, passage) => {
        _ = after.recite(who, passage, day, day) catch _ { continue }
        if who == member and passage.has(quarter) { reported += 1 }
      }
    }
  }

  proof_only(
    after.times_recited_by(member, quarter) == record.times_recited_by(member, quarter) + reported
      and reported + after.times_pledged(member, quarter)
        >= record.times_pledged(member, quarter) + handed
  )
}
