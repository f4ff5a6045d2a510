// Follows README.md's steps for sharing out the rest, by proposing again after every quarter, and
// compares the code with them. The steps use nothing from raising.stet or Goal's own counts.
import ./goal { Count }
import ./lodge { Lodge }
import ./pace
import ./passage { passage_where }
import ./proposals { left_uncovered, propose, turns }
import ./raising { share_the_rest }
import ./readings { assemble }
import ./record { Id, Member, Pace, Record }
import ./samples { january, quarters, three_members }
import ./shares

type Small = Int where 0 <= it <= 14
type Readings = Int where 1 <= it <= 4

// There are few paces, so that ties are common.
type Weekly = Int where 1 <= it <= 6
type Status = free | free_too | raised(Small) | by_hand(Small) | resting | lowered
type Members = List<(Weekly, Status)> where it.size <= 5

// Some of the first twelve quarters, with one for each bit.
type Bits = Int where 1 <= it <= 4095
type Entry = recited(Bits) | late(u8, Bits) | in_time(u8, Bits) | later(u8, Bits)
type Entries = List<Entry> where it.size <= 5

data Table { lodge: Lodge, adjusted: Map<Id, Size> = Map(), by_hand: Set<Id> = Set() }

// Today is January 1, and the goal is for the 8th. All but twelve quarters are far ahead.
fn lay_table(members: Members, count: Readings, entries: Entries) -> Table {
  var it = Table { lodge: Lodge { name: "Test lodge", record: Record(:juz) } }
  it.lodge.set_goal(count, "", january(1))
  edit record = it.lodge.record
  elder = record.add_member(Member { name: "Elder", is_resting: true })
  for _ in 0..4 {
    _ = record.recite(elder, passage_where(q => 12 <= q < 120), january(0), january(1))
  }

  for i, (pace, status) in members {
    id = record.add_member(Member { name: "Member {i}", pace, is_resting: status == :resting })
    if status is :raised(amount) | :by_hand(amount) { it.adjusted[id] = amount }
    if status is :by_hand(_) { it.by_hand.add(id) }
    if status == :lowered { it.lodge.lowered.add(id) }
  }

  for entry in entries {
    (who, bits, due) = match entry {
      :recited(bits) => {
        _ = record.recite(elder, quarters(bits), january(0), january(1))
        continue
      }
      :late(who, bits) => (who, bits, january(0))
      :in_time(who, bits) => (who, bits, january(8))
      :later(who, bits) => (who, bits, january(9))
    }

    member = record.members.keys()[Int(who) % record.members.size]
    _ = record.pledge(member, quarters(bits), due, due)
  }

  it
}

fn amounts_with(lodge: Lodge, adjusted: Map<Id, Size>) -> Map<Id, Size> {
  plan = propose(lodge, assemble(lodge.record), adjusted, january(1))
  Map.of(plan, it => (it.member, it.passage.size))
}

fn left_with(lodge: Lodge, count: Int, amounts: Map<Id, Size>) -> Int {
  record = lodge.record
  passages = propose(lodge, assemble(record), amounts, january(1)).map(it => it.passage)
    + record.recitations.values().map(it => it.passage)
    + record.pledges.values().filter(it => it.due <= january(8)).map(it => it.passage)
  List.filled_by(12, quarter => max(0, count - passages.count(it => it.has(quarter)))).sum()
}

// The least that can be added to a member's amount, up to a portion, to cover as much as a whole
// one.
fn useful_part(lodge: Lodge, count: Int, amounts: Map<Id, Size>, member: Id) -> Int {
  lefts = List.filled_by(5, part => {
    var tried = copy amounts
    tried[member] += part
    left_with(lodge, count, tried)
  })

  lefts.find(lefts[4]) else panic("that's one of them")
}

fn share_by_hand(table: Table, count: Int) -> Map<Id, Size> {
  (lodge, record) = (table.lodge, table.lodge.record)
  var amounts = amounts_with(lodge, table.adjusted)
  loop {
    // Every pace divides 60, and the sort is stable, so a tie goes to the earlier turn.
    next = turns(record, january(8))
      .filter(id => not record.members[id].is_resting)
      .filter(id => not lodge.lowered.has(id) and not table.by_hand.has(id))
      .sorted_by(
        id => (shares.carried(record, id) + amounts[id] + 4) * 60 / pace.usual_pace(record, id)
      )
      .first_where(id => useful_part(lodge, count, amounts, id) > 0)
    member = next else return amounts
    part = useful_part(lodge, count, amounts, member)
    amounts[member] += part
  }
}

test "the rest is shared out as it would be by hand" (
  members: Members,
  count: Readings,
  entries: Entries,
) {
  set_time_limit(3m)
  table = lay_table(members, count, entries)
  (lodge, readings) = (table.lodge, assemble(table.lodge.record))
  raised = share_the_rest(lodge, readings, table.adjusted, table.by_hand, january(1))
  expect amounts_with(lodge, raised) == share_by_hand(table, count)

  // An amount that wasn't raised still follows its member's pace and rest.
  before = amounts_with(lodge, table.adjusted)
  expect raised.all((id, amount) => table.adjusted.get(id) == amount or amount > before[id])
  expect share_the_rest(lodge, readings, raised, table.by_hand, january(1)) == raised
}

type Span = (Pace, Pace, Bool)

// This is too large to do by hand, but `share_the_rest` panics if it adds more than it covers.
test "across whole readings, it stops only when no amount would cover more" (
  paces: List<Pace>,
  spans: List<Span>,
  count: Count,
) {
  set_time_limit(3m)
  var lodge = Lodge { name: "Test lodge", record: three_members() }
  lodge.set_goal(count, "", january(1))
  for i, pace in paces {
    _ = lodge.record.add_member(Member { name: "Member {i}", pace })
  }

  for (one, other, is_recited) in spans {
    passage = passage_where(it => min(one, other) <= it + 1 <= max(one, other))
    if is_recited {
      _ = lodge.record.recite(1, passage, january(0), january(1))
    } else {
      _ = lodge.record.pledge(2, passage, january(7 + one % 3), january(1))
    }
  }

  (goal, readings) = (lodge.goal else panic("it was set"), assemble(lodge.record))
  raised = share_the_rest(lodge, readings, Map(), Set(), january(1))
  utmost = Map.of(lodge.record.members.keys(), id => (id, Size(240)))
  expect left_uncovered(goal, lodge.record, propose(lodge, readings, raised, january(1)))
    == left_uncovered(goal, lodge.record, propose(lodge, readings, utmost, january(1)))
}
