// How large each member's share is, and what logging the proposals does.
// Nothing calls these laws: `stet prove` shows that each returns true for every record.
import time { Date }
import ../lodge { Lodge }
import ../pace
import ../passage { Quarter }
import ../proposals { Proposal }
import ../readings { assemble }
import ../record { Id, Record }
import ../shares

// For a day that's whole weeks away, a member has room for just that many weeks' worth, less what
// they've pledged.
pub fn whole_weeks_give_their_worth(
  record: Record,
  member: Id,
  today: Date,
  due: Date,
  weeks: Int,
) -> ProofOnly<Bool> {
  require record.members.has(member) and not record.members[member].is_resting
  require weeks >= 1 and time.days_between(today, due) == weeks * 7
  claim result

  (usual, carried) = (pace.usual_pace(record, member), shares.carried(record, member))
  room = shares.room(record, member, today, due)
  spec spare = usual * weeks - carried
  proof_only(room == rounded_down(min(max(spare, 0), record.numbering.quarters())))
}

// And that is what the Gathering screen proposes, unless it's a scrap on top of a pledge.
pub fn whole_weeks_are_proposed(
  lodge: Lodge,
  member: Id,
  today: Date,
  weeks: Int,
) -> ProofOnly<Bool> {
  require lodge.record.members.has(member) and not lodge.record.members[member].is_resting
  require not lodge.is_lowered(member, today)
  require weeks >= 1 and time.days_between(today, lodge.next_gathering(today)) == weeks * 7
  claim result

  record = lodge.record
  (usual, carried) = (pace.usual_pace(record, member), shares.carried(record, member))
  gathering = lodge.next_gathering(today)
  share = shares.share(record, member, today, gathering, gathering)
  plan = proposals.propose(lodge, assemble(record), Map(), today)
  spec spare = min(max(usual * weeks - carried, 0), record.numbering.quarters())
  spec amount = if carried > 0 and spare < 4 { 0 } else { rounded_down(spare) }
  prove share == amount
  proof_only(
    plan.any(it => it.member == member)
      and plan.all(it => it.member != member or it.passage.size == amount)
  )
}

// For a gathering that's 1 to 6 days away, a share has the larger of two rooms: the days that are
// left, and what's left of its week. Any other due day goes by the days alone.
pub fn a_near_gathering_goes_by_its_week(
  record: Record,
  member: Id,
  today: Date,
  due: Date,
  gathering: Date,
) -> ProofOnly<Bool> {
  require record.members.has(member)
  claim result

  (usual, carried) = (pace.usual_pace(record, member), shares.carried(record, member))
  away = time.days_between(today, gathering)
  room = shares.room_for_share(record, member, today, due, gathering)
  if due != gathering or away < 1 or away > 6 or record.members[member].is_resting {
    return proof_only(room == shares.room(record, member, today, due))
  }

  spec recited = record.recited_by(member).sum(it => shares.used_of_week(it, gathering))
  spec spare = max(usual * (away + 1) / 7 - carried, usual - carried - recited)
  proof_only(room == rounded_down(min(max(spare, 0), record.numbering.quarters())))
}

// Nobody is overloaded by that. Within a week, a share never takes what they carry past their pace.
pub fn a_week_is_never_overfilled(
  record: Record,
  member: Id,
  today: Date,
  due: Date,
  gathering: Date,
) -> ProofOnly<Bool> {
  require record.members.has(member) and 0 <= time.days_between(today, due) <= 7
  claim result

  (usual, carried) = (pace.usual_pace(record, member), shares.carried(record, member))
  share = shares.share(record, member, today, due, gathering)
  proof_only(share == 0 or share + carried <= usual)
}

// Sharing out late costs nobody their share. A member who has neither pledged nor recited in the
// gathering's week is proposed a week's worth, on any of the seven days before it.
pub fn a_free_week_is_proposed_whole(lodge: Lodge, member: Id, today: Date) -> ProofOnly<Bool> {
  require lodge.record.members.has(member) and not lodge.record.members[member].is_resting
  require not lodge.is_lowered(member, today) and shares.carried(lodge.record, member) == 0
  require 1 <= time.days_between(today, lodge.next_gathering(today)) <= 7
  require every _, it in lodge.record.recitations {
    it.member != member or time.days_between(it.day, lodge.next_gathering(today)) >= 7
  }

  claim result

  record = lodge.record
  (usual, gathering) = (pace.usual_pace(record, member), lodge.next_gathering(today))
  share = shares.share(record, member, today, gathering, gathering)
  plan = proposals.propose(lodge, assemble(record), Map(), today)
  spec amount = rounded_down(min(max(usual, 0), record.numbering.quarters()))
  prove record.recited_by(member).sum(it => shares.used_of_week(it, gathering)) == 0
  prove shares.room_for_share(record, member, today, gathering, gathering) == amount
  prove share == amount
  proof_only(
    plan.any(it => it.member == member)
      and plan.all(it => it.member != member or it.passage.size == amount)
  )
}

// Whole portions from two up, halves below that, and a lone quarter as it is.
spec fn rounded_down(quarters: Int) -> Int {
  unit = if quarters >= 8 { 4 } else if quarters >= 2 { 2 } else { 1 }
  quarters / unit * unit
}

// The proposals can always be logged, and then each quarter is awaited once more for each of them
// that has it, so nobody else is offered that gap.
pub fn logging_takes_up_the_gaps(
  lodge: Lodge,
  adjusted: Map<Id, Size>,
  today: Date,
  quarter: Quarter,
) -> ProofOnly<Bool> {
  require quarter < lodge.record.numbering.quarters()
  claim succeeds and result

  before = assemble(lodge.record)
  plan = proposals.propose(lodge, before, adjusted, today)
  prove every it in plan {
    it.passage.is_empty() or lodge.record.may_log(it.member, it.passage)
  }

  var after = copy lodge
  proposals.accept(edit after, plan, today)
  (was, now) = (before.first_open(), assemble(after.record).first_open())
  prove after.record.numbering == lodge.record.numbering
  prove after.record.times_awaited(quarter)
    == lodge.record.times_awaited(quarter) + plan.count(it => it.passage.has(quarter))
  prove was[quarter] == lodge.record.times_recited(quarter) + lodge.record.times_awaited(quarter)
  prove now[quarter] == after.record.times_recited(quarter) + after.record.times_awaited(quarter)
  proof_only(now[quarter] == was[quarter] + plan.count(it => it.passage.has(quarter)))
}

// A member who's logged for less than their share is proposed no more, up to the gathering's day.
pub fn a_lowered_share_stays_off(
  lodge: Lodge,
  plan: [Proposal],
  index: Size,
  today: Date,
  later: Date,
) -> Bool {
  require index < plan.size and lodge.record.members.has(plan[index].member)
  claim result

  (member, gathering) = (plan[index].member, lodge.next_gathering(today))
  if later > gathering { return true }
  share = shares.share(lodge.record, member, today, gathering, gathering)
  if plan[index].passage.size >= share { return true }
  var after = copy lodge
  proposals.accept(edit after, plan, today) catch _ { return true }
  proposals.propose(after, assemble(after.record), Map(), later)
    .all(proposal => proposal.member != member or proposal.passage.is_empty())
}
