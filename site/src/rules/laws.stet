// The brief's rules, each stated from end to end. Nothing calls these functions: `stet prove` shows
// that each returns true for every record.
import time { Date }
import ./lodge { Lodge }
import ./pace
import ./passage { Passage, Quarter }
import ./proposals { Proposal }
import ./readings { assemble }
import ./record { Id, Promise, Record }
import ./shares
import ./sheet { lay_out }

// A reading is complete when every quarter has been recited for it, and only then.
pub fn complete_means_all_recited(record: Record, reading: Size) -> ProofOnly<Bool> {
  claim result

  is_complete = reading < assemble(record).completed()
  quarters = record.numbering.quarters()
  proof_only(
    is_complete == every quarter in 0..quarters { record.times_recited(quarter) > reading }
  )
}

// The rosette is drawn as complete, and a day of completion is given, for just those readings.
pub fn shown_complete_means_complete(record: Record, reading: Size, today: Date) -> Bool {
  claim result

  readings = assemble(record)
  is_complete = reading < readings.completed()
  lay_out(record, readings, reading, today).is_complete() == is_complete
    and (readings.completed_on(reading, record) is not none) == is_complete
}

// The sheet that's drawn marks a quarter as recited when it has been, and never for a pledge.
pub fn marks_are_true(
  record: Record,
  reading: Size,
  quarter: Quarter,
  today: Date,
) -> ProofOnly<Bool> {
  require quarter < record.numbering.quarters()
  claim result

  mark = lay_out(record, assemble(record), reading, today).marks[quarter]
  proof_only((mark.state == :recited) == (record.times_recited(quarter) > reading))
}

// Proposals go by the first reading in which a quarter is open, and that is what the page shows.
pub fn first_open_is_first(record: Record, reading: Size, quarter: Quarter) -> Bool {
  require quarter < record.numbering.quarters()
  claim result

  readings = assemble(record)
  (readings.standing(reading, quarter) == :open) == (reading >= readings.first_open()[quarter])
}

// A gap is taken by each recitation and each pledge that's awaited, and by nothing else. So a late
// pledge keeps its place, and one that's been handed on doesn't hold a second.
pub fn gaps_follow_the_record(record: Record, quarter: Quarter) -> ProofOnly<Bool> {
  require quarter < record.numbering.quarters()
  claim result

  first_open = assemble(record).first_open()
  proof_only(first_open[quarter] == record.times_recited(quarter) + record.times_awaited(quarter))
}

// Each quarter of a recitation is in one reading, so it's neither lost nor counted twice.
pub fn counts_toward_one_reading(record: Record, id: Id, quarter: Quarter, reading: Size) -> Bool {
  require record.recitations.has(id) and record.recitations[id].passage.has(quarter)
  claim result

  readings = assemble(record)
  its_reading = readings.reading_of(id, quarter) else return false
  (readings.standing(reading, quarter) == :recited(id)) == (reading == its_reading)
}

// A quarter is shown as recited only for a logged recitation that has it.
pub fn recited_means_logged(record: Record, reading: Size, quarter: Quarter) -> Bool {
  require quarter < record.numbering.quarters()
  claim result

  :recited(id) = assemble(record).standing(reading, quarter) else return true
  record.recitations.get(id) is some(recitation) and recitation.passage.has(quarter)
}

// Nobody is credited with another's recitation. Its mark has its own member's name, and its day.
pub fn credit_goes_to_the_reciter(
  record: Record,
  reading: Size,
  quarter: Quarter,
  today: Date,
) -> Bool {
  require quarter < record.numbering.quarters()
  claim result

  readings = assemble(record)
  :recited(id) = readings.standing(reading, quarter) else return true
  recitation = record.recitations.get(id) else return false
  mark = lay_out(record, readings, reading, today).marks[quarter]
  mark.name == record.members[recitation.member].name and mark.day == recitation.day
}

// A repeat is carried forward: of two recitations of a quarter, the one that's dated earlier counts
// toward the earlier reading, whichever was logged first.
pub fn repeats_go_by_date(record: Record, first: Id, repeat: Id, quarter: Quarter) -> Bool {
  require record.recitations.has(first) and record.recitations[first].passage.has(quarter)
  require record.recitations.has(repeat) and record.recitations[repeat].passage.has(quarter)
  require record.recitations[first].day < record.recitations[repeat].day
  claim result

  readings = assemble(record)
  earlier = readings.reading_of(first, quarter) else return false
  later = readings.reading_of(repeat, quarter) else return false
  earlier < later
}

// The gaps that are listed as open are those that nobody has recited or is awaited for.
pub fn open_means_nobody_has_it(
  record: Record,
  reading: Size,
  quarter: Quarter,
  today: Date,
) -> ProofOnly<Bool> {
  require quarter < record.numbering.quarters()
  claim result

  open = lay_out(record, assemble(record), reading, today).passage(:open)
  proof_only(
    open.has(quarter) == (reading >= record.times_recited(quarter) + record.times_awaited(quarter))
  )
}

// A quarter is marked as pledged only for a pledge of it that's awaited, under that member's name.
// It's marked as late from the day after that's due.
pub fn pledged_means_awaited(record: Record, reading: Size, quarter: Quarter, today: Date) -> Bool {
  require quarter < record.numbering.quarters()
  claim result

  readings = assemble(record)
  mark = lay_out(record, readings, reading, today).marks[quarter]
  :pledged(id) = readings.standing(reading, quarter) else return mark.state is :recited | :open
  pledge = record.pledges.get(id) else return false
  not pledge.is_handed_on
    and pledge.passage.has(quarter)
    and mark.name == record.members[pledge.member].name
    and mark.state == if today > pledge.due { :late } else { :pledged }
}

// A pledge completes no reading, and closes no gap.
pub fn a_pledge_is_not_done(
  record: Record,
  member: Id,
  passage: Passage,
  day: Date,
  reading: Size,
  quarter: Quarter,
) -> Bool {
  require quarter < record.numbering.quarters()
  claim result

  var pledged = copy record
  _ = pledged.pledge(member, passage, day, day) catch _ { return true }
  (before, after) = (assemble(record), assemble(pledged))
  after.completed() == before.completed()
    and (after.standing(reading, quarter) is :recited(_))
      == (before.standing(reading, quarter) is :recited(_))
}

// If a pledge is handed on and both members finish it, in either order, it's recited twice.
pub fn handing_on_loses_nothing(
  record: Record,
  id: Id,
  to: Id,
  day: Date,
  is_late_one_first: Bool,
) -> ProofOnly<Bool> {
  require record.pledges.has(id) and not record.pledges[id].is_handed_on
  require record.members.has(to) and to != record.pledges[id].member
  claim succeeds and result

  var after = copy record
  new_id = after.hand_on(id, to, day, day)
  after.finish(if is_late_one_first { id } else { new_id }, day)
  after.finish(if is_late_one_first { new_id } else { id }, day)
  proof_only(
    every quarter in record.pledges[id].passage {
      after.times_recited(quarter) == record.times_recited(quarter) + 2
    }
  )
}

// However many times it's handed on, each member who has held it can finish it, and each counts.
pub fn everyone_who_held_it_can_finish(
  record: Record,
  id: Id,
  takers: [Id],
  day: Date,
  quarter: Quarter,
) -> ProofOnly<Bool> {
  require record.pledges.has(id) and not record.pledges[id].is_handed_on
  require every i, taker in takers {
    record.members.has(taker)
      and taker != if i == 0 { record.pledges[id].member } else { takers[i - 1] }
  }

  claim succeeds and result

  passage = record.pledges[id].passage
  var after = copy record, held: List<Id> = [id]
  for i, taker in takers {
    invariant held.size == i + 1
      and identical(after.recitations, record.recitations)
      and identical(after.members, record.members)
    invariant every j in 0..held.size {
      after.pledges.has(held[j]) and after.pledges[held[j]].passage == passage
    }

    invariant every j in 0..held.size {
      every k in 0..j { held[k] != held[j] }
    }

    invariant not after.pledges[held[i]].is_handed_on
      and after.pledges[held[i]].member
        == if i == 0 { record.pledges[id].member } else { takers[i - 1] }

    held.push(after.hand_on(held[i], taker, day, day))
  }

  for i, pledge in held {
    invariant every j in i..held.size {
      after.pledges.has(held[j]) and after.pledges[held[j]].passage == passage
    }

    invariant after.times_recited(quarter)
      == record.times_recited(quarter) + if passage.has(quarter) { i } else { 0 }

    after.finish(pledge, day)
  }

  proof_only(
    after.times_recited(quarter)
      == record.times_recited(quarter) + if passage.has(quarter) { takers.size + 1 } else { 0 }
  )
}

// What may happen to a pledge, short of releasing it. A passage that's typed may be any part of it.
pub type Step = hand_on(id: Id, to: Id) | finish(id: Id) | recite(member: Id, passage: Passage)

// In any run of steps, a member is credited with just what's reported for them, and all that they
// held or were handed is in the end either recited or still pledged.
pub fn no_run_of_steps_loses_anything(
  record: Record,
  steps: [(Step, Date)],
  member: Id,
  quarter: Quarter,
) -> ProofOnly<Bool> {
  claim result

  var after = copy record, reported = 0, handed = 0
  for (step, day) in steps {
    // Both halves of the rule hold after each step.
    invariant after.times_recited_by(member, quarter)
      == record.times_recited_by(member, quarter) + reported
    invariant reported + after.times_pledged(member, quarter)
      >= record.times_pledged(member, quarter) + handed

    match step {
      :hand_on(id, to) => {
        pledge = copy (after.pledges.get(id) else continue)
        _ = after.hand_on(id, to, day, day) catch _ { continue }
        if to == member and pledge.passage.has(quarter) { handed += 1 }
      }
      :finish(id) => {
        pledge = copy (after.pledges.get(id) else continue)
        after.finish(id, day) catch _ { continue }
        if pledge.member == member and pledge.passage.has(quarter) { reported += 1 }
      }
      :recite(who, passage) => {
        _ = after.recite(who, passage, day, day) catch _ { continue }
        if who == member and passage.has(quarter) { reported += 1 }
      }
    }
  }

  proof_only(
    after.times_recited_by(member, quarter) == record.times_recited_by(member, quarter) + reported
      and reported + after.times_pledged(member, quarter)
        >= record.times_pledged(member, quarter) + handed
  )
}

// Striking out a recitation puts the log and the pledges back as they were before it, whether it
// was typed in the form or finished from a pledge. A pledge may come back in several parts.
pub fn striking_puts_back(
  record: Record,
  member: Id,
  passage: Passage,
  pledge: Id?,
  day: Date,
  promise: Promise,
) -> ProofOnly<Bool> {
  claim succeeds and result

  var after = copy record
  match pledge {
    some(id) => after.finish(id, day) catch _ { return proof_only(true) }
    none => _ = after.recite(member, passage, day, day) catch _ { return proof_only(true) }
  }

  prove after.times_promised(promise) + after.recitations[record.next_id].times_settled(promise)
    == record.times_promised(promise)
  after.strike(record.next_id)
  proof_only(
    (every id: Id { after.recitations.get(id) == record.recitations.get(id) })
      and after.times_promised(promise) == record.times_promised(promise)
  )
}

// Striking out loses no pledge, and makes up none. Each quarter of one is still pledged or settled,
// on the same terms, and only passes to an entry of its member's which has it.
pub fn striking_loses_no_pledge(record: Record, id: Id, promise: Promise) -> ProofOnly<Bool> {
  require record.recitations.has(id)
  claim succeeds and result

  var after = copy record
  after.strike(id)
  proof_only(
    after.times_promised(promise) + after.times_settled(promise)
        == record.times_promised(promise) + record.times_settled(promise)
      and every other,
    entry in after.recitations {
      entry.times_settled(promise) == record.recitations[other].times_settled(promise)
        or (entry.member == promise.member and entry.passage.has(promise.quarter))
    },
  )
}

// Nor does it reopen the wrong one. No later entry of that member's that has a quarter is left with
// no pledge for it, or with one that's due later than the one that's open again.
pub fn striking_reopens_the_last_due(record: Record, id: Id, later: Id, quarter: Quarter) -> Bool {
  require record.recitations.has(id) and record.recitations.has(later) and later > id
  require record.recitations[later].member == record.recitations[id].member
  claim succeeds and result

  var after = copy record
  after.strike(id)
  not after.recitations[later].would_take(record.reopened_by(id), quarter)
}

// Logging an entry again, and striking out the first, leaves a member as many pledges of each
// quarter as if it had been right the first time. So nothing that they've recited is awaited again.
pub fn a_correction_is_as_if_right(
  record: Record,
  member: Id,
  wrong: (Passage, Date),
  right: (Passage, Date),
  today: Date,
  quarter: Quarter,
) -> ProofOnly<Bool> {
  claim succeeds and result

  var after = copy record
  mistake = after.recite(member, wrong.0, wrong.1, today) catch _ { return proof_only(true) }
  spec between = after
  correct = after.recite(member, right.0, right.1, today) catch _ { return proof_only(true) }
  spec logged = after
  prove logged.recitations.get(mistake) == between.recitations.get(mistake)
  prove every id, _ in logged.recitations { id <= mistake or id == correct }
  prove logged.settles_singly(mistake, quarter)
  prove logged.recitations[correct].has_spare(quarter)
    == (right.0.has(quarter) and between.times_pledged(member, quarter) == 0)
  prove logged.reopened_by(mistake).count(it => it.passage.has(quarter))
    == if logged.recitations[correct].has_spare(quarter) {
      0
    } else {
      logged.recitations[mistake].kept.count(it => it.passage.has(quarter))
    }

  after.strike(mistake)
  prove after.times_pledged(member, quarter)
    == logged.times_pledged(member, quarter)
      + logged.reopened_by(mistake).count(it => it.passage.has(quarter))
  proof_only(
    after.times_pledged(member, quarter)
      == max(0, record.times_pledged(member, quarter) - Int(right.0.has(quarter)))
  )
}

// For a day that's whole weeks away, a member has room for just that many weeks' worth, less what
// they've pledged.
pub fn whole_weeks_give_their_worth(
  record: Record,
  member: Id,
  today: Date,
  due: Date,
  weeks: Int,
) -> ProofOnly<Bool> {
  require record.members.has(member) and not record.members[member].is_resting
  require weeks >= 1 and time.days_between(today, due) == weeks * 7
  claim result

  (usual, carried) = (pace.usual_pace(record, member), shares.carried(record, member))
  room = shares.room(record, member, today, due)
  spec spare = usual * weeks - carried
  proof_only(room == rounded_down(min(max(spare, 0), record.numbering.quarters())))
}

// And that is what the Gathering screen proposes, unless it's a scrap on top of a pledge.
pub fn whole_weeks_are_proposed(
  lodge: Lodge,
  member: Id,
  today: Date,
  weeks: Int,
) -> ProofOnly<Bool> {
  require lodge.record.members.has(member) and not lodge.record.members[member].is_resting
  require not lodge.is_lowered(member, today)
  require weeks >= 1 and time.days_between(today, lodge.next_gathering(today)) == weeks * 7
  claim result

  record = lodge.record
  (usual, carried) = (pace.usual_pace(record, member), shares.carried(record, member))
  gathering = lodge.next_gathering(today)
  share = shares.share(record, member, today, gathering, gathering)
  plan = proposals.propose(lodge, assemble(record), Map(), today)
  spec spare = min(max(usual * weeks - carried, 0), record.numbering.quarters())
  spec amount = if carried > 0 and spare < 4 { 0 } else { rounded_down(spare) }
  prove share == amount
  proof_only(
    plan.any(it => it.member == member)
      and plan.all(it => it.member != member or it.passage.size == amount)
  )
}

// For a gathering that's 1 to 6 days away, a share has the larger of two rooms: the days that are
// left, and what's left of its week. Any other due day goes by the days alone.
pub fn a_near_gathering_goes_by_its_week(
  record: Record,
  member: Id,
  today: Date,
  due: Date,
  gathering: Date,
) -> ProofOnly<Bool> {
  require record.members.has(member)
  claim result

  (usual, carried) = (pace.usual_pace(record, member), shares.carried(record, member))
  away = time.days_between(today, gathering)
  room = shares.room_for_share(record, member, today, due, gathering)
  if due != gathering or away < 1 or away > 6 or record.members[member].is_resting {
    return proof_only(room == shares.room(record, member, today, due))
  }

  spec recited = record.recited_by(member).sum(it => shares.used_of_week(it, gathering))
  spec spare = max(usual * (away + 1) / 7 - carried, usual - carried - recited)
  proof_only(room == rounded_down(min(max(spare, 0), record.numbering.quarters())))
}

// Nobody is overloaded by that. Within a week, a share never takes what they carry past their pace.
pub fn a_week_is_never_overfilled(
  record: Record,
  member: Id,
  today: Date,
  due: Date,
  gathering: Date,
) -> ProofOnly<Bool> {
  require record.members.has(member) and 0 <= time.days_between(today, due) <= 7
  claim result

  (usual, carried) = (pace.usual_pace(record, member), shares.carried(record, member))
  share = shares.share(record, member, today, due, gathering)
  proof_only(share == 0 or share + carried <= usual)
}

// Sharing out late costs nobody their share. A member who has neither pledged nor recited in the
// gathering's week is proposed a week's worth, on any of the seven days before it.
pub fn a_free_week_is_proposed_whole(lodge: Lodge, member: Id, today: Date) -> ProofOnly<Bool> {
  require lodge.record.members.has(member) and not lodge.record.members[member].is_resting
  require not lodge.is_lowered(member, today) and shares.carried(lodge.record, member) == 0
  require 1 <= time.days_between(today, lodge.next_gathering(today)) <= 7
  require every _, it in lodge.record.recitations {
    it.member != member or time.days_between(it.day, lodge.next_gathering(today)) >= 7
  }

  claim result

  record = lodge.record
  (usual, gathering) = (pace.usual_pace(record, member), lodge.next_gathering(today))
  share = shares.share(record, member, today, gathering, gathering)
  plan = proposals.propose(lodge, assemble(record), Map(), today)
  spec amount = rounded_down(min(max(usual, 0), record.numbering.quarters()))
  prove record.recited_by(member).sum(it => shares.used_of_week(it, gathering)) == 0
  prove share == amount
  proof_only(
    plan.any(it => it.member == member)
      and plan.all(it => it.member != member or it.passage.size == amount)
  )
}

// Whole portions from two up, halves below that, and a lone quarter as it is.
spec fn rounded_down(quarters: Int) -> Int {
  unit = if quarters >= 8 { 4 } else if quarters >= 2 { 2 } else { 1 }
  quarters / unit * unit
}

// The proposals can always be logged, and then each quarter is awaited once more for each of them
// that has it, so nobody else is offered that gap.
pub fn logging_takes_up_the_gaps(
  lodge: Lodge,
  adjusted: Map<Id, Size>,
  today: Date,
  quarter: Quarter,
) -> ProofOnly<Bool> {
  require quarter < lodge.record.numbering.quarters()
  claim succeeds and result

  before = assemble(lodge.record)
  plan = proposals.propose(lodge, before, adjusted, today)
  prove every it in plan {
    it.passage.is_empty() or lodge.record.may_log(it.member, it.passage)
  }

  var after = copy lodge
  proposals.accept(edit after, plan, today)
  (was, now) = (before.first_open(), assemble(after.record).first_open())
  prove after.record.numbering == lodge.record.numbering
  prove after.record.times_awaited(quarter)
    == lodge.record.times_awaited(quarter) + plan.count(it => it.passage.has(quarter))
  prove was[quarter] == lodge.record.times_recited(quarter) + lodge.record.times_awaited(quarter)
  prove now[quarter] == after.record.times_recited(quarter) + after.record.times_awaited(quarter)
  proof_only(now[quarter] == was[quarter] + plan.count(it => it.passage.has(quarter)))
}

// A member who's logged for less than their share is proposed no more, up to the gathering's day.
pub fn a_lowered_share_stays_off(
  lodge: Lodge,
  plan: [Proposal],
  index: Size,
  today: Date,
  later: Date,
) -> Bool {
  require index < plan.size and lodge.record.members.has(plan[index].member)
  claim result

  (member, gathering) = (plan[index].member, lodge.next_gathering(today))
  if later > gathering { return true }
  share = shares.share(lodge.record, member, today, gathering, gathering)
  if plan[index].passage.size >= share { return true }
  var after = copy lodge
  proposals.accept(edit after, plan, today) catch _ { return true }
  proposals.propose(after, assemble(after.record), Map(), later)
    .all(proposal => proposal.member != member or proposal.passage.is_empty())
}

// Nobody is ranked. Whatever the members have recited or pledged, they're listed in the same order,
// and take their turns at the gaps in the same order.
pub fn no_order_depends_on_the_log(one: Record, other: Record, gathering: Date) -> Bool {
  proved require identical(one.members, other.members)
  claim result

  one.members_by_name() == other.members_by_name()
    and proposals.turns(one, gathering) == proposals.turns(other, gathering)
}

// The turns go round by name, and a week later, whoever was second is first.
pub fn the_first_turn_moves_on(record: Record, gathering: Date, next: Date) -> Bool {
  require record.members.size > 0 and time.days_between(gathering, next) == 7
  claim result

  order = proposals.turns(record, gathering)
  proposals.turns(record, next) == order[1..] + order[..1]
}

// Nobody is measured against anyone else. A member's share goes by their own entries alone.
pub fn a_share_ignores_the_others(
  one: Record,
  other: Record,
  member: Id,
  today: Date,
  due: Date,
  gathering: Date,
) -> Bool {
  proved require one.numbering == other.numbering and one.members.has(member)
  proved require one.members.get(member) == other.members.get(member)
  proved require identical(one.recited_by(member), other.recited_by(member))
  proved require shares.carried(one, member) == shares.carried(other, member)
  claim result

  shares.share(one, member, today, due, gathering)
    == shares.share(other, member, today, due, gathering)
}
