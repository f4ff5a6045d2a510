// Striking out an entry, or correcting one, loses no pledge and reopens the right one.
// Nothing calls these laws: `stet prove` shows that each returns true for every record.
import time { Date }
import ../passage { Passage, Quarter }
import ../record { Id, Promise, Record }

// Striking out a recitation puts the log and the pledges back as they were before it, whether it
// was typed in the form or finished from a pledge. A pledge may come back in several parts.
pub fn striking_puts_back(
  record: Record,
  member: Id,
  passage: Passage,
  pledge: Id?,
  day: Date,
  promise: Promise,
) -> ProofOnly<Bool> {
  claim succeeds and result

  var after = copy record
  match pledge {
    some(id) => after.finish(id, day) catch _ { return proof_only(true) }
    none => _ = after.recite(member, passage, day, day) catch _ { return proof_only(true) }
  }

  prove after.times_promised(promise) + after.recitations[record.next_id].times_settled(promise)
    == record.times_promised(promise)
  after.strike(record.next_id)
  proof_only(
    (every id: Id { after.recitations.get(id) == record.recitations.get(id) })
      and after.times_promised(promise) == record.times_promised(promise)
  )
}

// Striking out loses no pledge, and makes up none. Each quarter of one is still pledged or settled,
// on the same terms, and only passes to an entry of its member's which has it.
pub fn striking_loses_no_pledge(record: Record, id: Id, promise: Promise) -> ProofOnly<Bool> {
  require record.recitations.has(id)
  claim succeeds and result

  var after = copy record
  after.strike(id)
  proof_only(
    after.times_promised(promise) + after.times_settled(promise)
        == record.times_promised(promise) + record.times_settled(promise)
      and every other,
    entry in after.recitations {
      entry.times_settled(promise) == record.recitations[other].times_settled(promise)
        or (entry.member == promise.member and entry.passage.has(promise.quarter))
    },
  )
}

// Nor does it reopen the wrong one. No later entry of that member's that has a quarter is left with
// no pledge for it, or with one that's due later than the one that's open again.
pub fn striking_reopens_the_last_due(record: Record, id: Id, later: Id, quarter: Quarter) -> Bool {
  require record.recitations.has(id) and record.recitations.has(later) and later > id
  require record.recitations[later].member == record.recitations[id].member
  claim succeeds and result

  var after = copy record
  after.strike(id)
  not after.recitations[later].would_take(record.reopened_by(id), quarter)
}

// Logging an entry again, and striking out the first, leaves a member as many pledges of each
// quarter as if it had been right the first time. So nothing that they've recited is awaited again.
pub fn a_correction_is_as_if_right(
  record: Record,
  member: Id,
  wrong: (Passage, Date),
  right: (Passage, Date),
  today: Date,
  quarter: Quarter,
) -> ProofOnly<Bool> {
  claim succeeds and result

  var after = copy record
  mistake = after.recite(member, wrong.0, wrong.1, today) catch _ { return proof_only(true) }
  spec between = after
  correct = after.recite(member, right.0, right.1, today) catch _ { return proof_only(true) }
  spec logged = after
  prove logged.recitations.get(mistake) == between.recitations.get(mistake)
  prove every id, _ in logged.recitations { id <= mistake or id == correct }
  prove logged.settles_singly(mistake, quarter)
  prove logged.recitations[correct].has_spare(quarter)
    == (right.0.has(quarter) and between.times_pledged(member, quarter) == 0)
  prove logged.reopened_by(mistake).count(it => it.passage.has(quarter))
    == if logged.recitations[correct].has_spare(quarter) {
      0
    } else {
      logged.recitations[mistake].kept.count(it => it.passage.has(quarter))
    }

  after.strike(mistake)
  prove after.times_pledged(member, quarter)
    == logged.times_pledged(member, quarter)
      + logged.reopened_by(mistake).count(it => it.passage.has(quarter))
  proof_only(
    after.times_pledged(member, quarter)
      == max(0, record.times_pledged(member, quarter) - Int(right.0.has(quarter)))
  )
}
