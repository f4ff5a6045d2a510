// How much more a member has room for at their pace, and so how large a share they're proposed.
// It's all in quarters.
import time { Date }
import ./days { days_to_recite }
import ./pace { usual_pace }
import ./record { Id, Recitation, Record }

// What the lodge is still waiting for from a member.
pub fn carried(record: Record, member: Id) -> Int {
  claim result == record.pledges.values()
    .sum(it => if it.member == member and not it.is_handed_on { it.passage.size } else { 0 })

  record.pledges.values()
    .filter(it => it.member == member and not it.is_handed_on)
    .sum(it => it.passage.size)
}

// How much more a member could recite from today to `due`.
pub fn room(record: Record, member: Id, today: Date, due: Date) -> Size {
  spec spare = usual_pace(record, member) * days_to_recite(today, due) / 7 - carried(record, member)

  // Nobody is asked for more than their pace allows, and nobody who has room is passed over.
  claim result <= max(spare, 0)
  claim (result == 0) == (spare <= 0 or record.members[member].is_resting)

  // Rounding takes off less than a portion.
  claim result == 0 or result > min(spare, record.numbering.quarters()) - 4

  if record.members[member].is_resting { return 0 }
  left = usual_pace(record, member) * days_to_recite(today, due) / 7 - carried(record, member)
  round_down(left.clamp(0, record.numbering.quarters()))
}

// How much of a recitation uses up the gathering's week, which is the seven days that end with it.
// Catching up on a pledge that was due before that week doesn't.
pub fn used_of_week(recitation: Recitation, gathering: Date) -> Size {
  spec before = time.days_between(recitation.day, gathering)
  claim result <= recitation.passage.size
  claim if before < 0 or before > 6 { result == 0 }
  claim if 0 <= before <= 6 {
    result == recitation.passage.count(quarter => every pledge in recitation.kept {
      not pledge.passage.has(quarter) or time.days_between(pledge.due, gathering) <= 6
    })
  }

  if not (0 <= time.days_between(recitation.day, gathering) < 7) { return 0 }
  recitation.passage.count(
    quarter => not recitation.kept.any(
      pledge => pledge.passage.has(quarter) and time.days_between(pledge.due, gathering) >= 7
    )
  )
}

fn recited_in_week(record: Record, member: Id, gathering: Date) -> Int {
  claim result == record.recited_by(member).sum(it => used_of_week(it, gathering))

  var total = 0
  for _, recitation in record.recitations {
    if recitation.member == member { total += used_of_week(recitation, gathering) }
  }

  total
}

// The room that a share may take. Once the gathering's week has begun, someone who recites weekly
// may still have all of that week's worth to come, however few days are left.
pub fn room_for_share(record: Record, member: Id, today: Date, due: Date, gathering: Date) -> Size {
  by_days = room(record, member, today, due)
  is_by_week = due == gathering and 1 <= time.days_between(today, gathering) <= 6
  if not is_by_week or record.members[member].is_resting { return by_days }
  taken = carried(record, member) + recited_in_week(record, member, gathering)
  left = usual_pace(record, member) - taken
  max(by_days, round_down(left.clamp(0, record.numbering.quarters())))
}

// How much to propose to a member. Someone who already has a pledge isn't troubled with scraps, so
// once the proposals have been logged, there are no more.
pub fn share(record: Record, member: Id, today: Date, due: Date, gathering: Date) -> Size {
  spec whole = room_for_share(record, member, today, due, gathering)
  claim result == if whole >= 4 or carried(record, member) == 0 { whole } else { 0 }

  free = room_for_share(record, member, today, due, gathering)
  if free < 4 and carried(record, member) > 0 { 0 } else { free }
}

// The next amount up or down, for a secretary who adjusts a share.
pub fn more(quarters: Size) -> Size {
  round_down(quarters + if quarters >= 8 { 4 } else if quarters >= 2 { 2 } else { 1 })
}

pub fn less(quarters: Size) -> Size { round_down(max(quarters, 1) - 1) }

// To whole portions from two up, and to halves below that. A lone quarter stays as it is.
fn round_down(quarters: Size) -> Size {
  if quarters >= 8 { return quarters - quarters % 4 }
  if quarters >= 2 { return quarters - quarters % 2 }
  quarters
}
