// Nobody is ranked, or measured against anyone else.
// Nothing calls these laws: `stet prove` shows that each returns true for every record.
import time { Date }
import ../proposals
import ../record { Id, Record }
import ../shares

// Nobody is ranked. Whatever the members have recited or pledged, they're listed in the same order,
// and take their turns at the gaps in the same order.
pub fn no_order_depends_on_the_log(one: Record, other: Record, gathering: Date) -> Bool {
  proved require identical(one.members, other.members)
  claim result

  one.members_by_name() == other.members_by_name()
    and proposals.turns(one, gathering) == proposals.turns(other, gathering)
}

// The turns go round by name, and a week later, whoever was second is first.
pub fn the_first_turn_moves_on(record: Record, gathering: Date, next: Date) -> Bool {
  require record.members.size > 0 and time.days_between(gathering, next) == 7
  claim result

  order = proposals.turns(record, gathering)
  proposals.turns(record, next) == order[1..] + order[..1]
}

// Nobody is measured against anyone else. A member's share goes by their own entries alone.
pub fn a_share_ignores_the_others(
  one: Record,
  other: Record,
  member: Id,
  today: Date,
  due: Date,
  gathering: Date,
) -> Bool {
  proved require one.numbering == other.numbering and one.members.has(member)
  proved require one.members.get(member) == other.members.get(member)
  proved require identical(one.recited_by(member), other.recited_by(member))
  proved require shares.carried(one, member) == shares.carried(other, member)
  claim result

  shares.share(one, member, today, due, gathering)
    == shares.share(other, member, today, due, gathering)
}
