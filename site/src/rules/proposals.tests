import ./notation { shorthand }
import ./readings { assemble }
import ./record { Member, Pace }
import ./samples { awa, binta, cheikh, hizb, january, pledge, recite, three_members }

fn with_no_goal(record: Record) -> List<Gap> {
  gaps_for(Lodge { name: "Test lodge", record }, assemble(record), january(8), january(1))
}

fn proposed(record: Record, amounts: [Size]) -> List<Text> {
  shares = amounts.map(quarters => Share { member: awa, quarters })
  share_out(with_no_goal(record), shares).map(proposal => shorthand(proposal.passage))
}

test "gaps that nobody has pledged come first, and then the next reading" {
  var record = three_members()
  recite(edit record, awa, "1-9, 13-59", 1)
  recite(edit record, awa, "1", 2)
  pledge(edit record, binta, "11", 8)
  expect proposed(record, [8, 0, 8, 4]) == ["10, 12", "", "2, 60", "3"]
}

test "whole portions stay whole, and the pieces go to those who take little" {
  var record = three_members()
  recite(edit record, awa, "1a, 2q1-2q3", 1)
  expect proposed(record, [4, 1, 2, 2, 4, 2]) == ["3", "2q4", "1b", "4a", "5", "4b"]
}

// If this failed, two people would be reciting the same passage while another went unread.
test "no quarter is proposed twice while another hasn't been proposed" (amounts: List<u8>) {
  shares = amounts.map(quarters => Share { member: awa, quarters })
  var counts = List.filled(240, 0)
  for proposal in share_out(with_no_goal(three_members()), shares) {
    tally(edit counts, proposal.passage)
  }

  expect counts.all(count => counts.all(other => count - other <= 1))
}

test "everyone has one turn, and the first turn goes round" {
  record = three_members()
  orders = [1, 8, 15].map(day => turns(record, january(day)))
  expect orders.all(order => order.sorted() == [awa, binta, cheikh])
  expect orders.map(order => order[0]).sorted() == [awa, binta, cheikh]
  expect turns(Record(:hizb), january(1)).is_empty()
}

test "the forecast leaves out pledges that are due later, or were handed on" {
  var record = three_members()
  recite(edit record, awa, "1-58", 1)
  first = pledge(edit record, binta, "59", 8)
  last = [Proposal { member: awa, passage: hizb("60") }]
  expect forecast(record, [], january(8)) == 0
  expect forecast(record, last, january(8)) == 1
  expect forecast(record, last, january(7)) == 0
  _ = record.hand_on(first, cheikh, january(9), january(8))
  expect forecast(record, last, january(8)) == 0
}

type Days = Int where 0 <= it <= 6

test "proposals stay within each pace, and logging them leaves no more" (
  paces: List<Pace>,
  days: Days,
) {
  var record = Record(:hizb)
  for i, pace in paces { _ = record.add_member(Member { name: "Member {i}", pace }) }
  var lodge = Lodge { name: "Test lodge", record, gathering: january(1 + days) }
  today = january(1)
  proposals = propose(lodge, assemble(record), Map(), today)
  expect proposals.map(it => it.member) == record.members_by_name()

  // With nothing recited, that's one day's worth for today, and otherwise the whole week's.
  days_worth = if days == 0 { 1 } else { 7 }
  expect proposals.all(it => it.passage.size * 7 <= paces[it.member - 1] * days_worth)

  accept(edit lodge, proposals, today)
  expect propose(lodge, assemble(lodge.record), Map(), today).all(it => it.passage.is_empty())
}
