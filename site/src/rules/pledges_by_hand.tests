// Draws what a secretary might do, and compares the record with slips of paper that are kept by
// hand. It's for what no claim says: which pledge is settled, where each stands, and the forecast.
import ./passage { passage_where }
import ./proposals { forecast }
import ./readings { Standing, assemble }
import ./record { Id, Record }
import ./samples { january, quarters, three_members }

// There are few of each, so that steps often meet.
type Who = Int where 1 <= it <= 3
type Day = Int where 1 <= it <= 3
type Bits = Int where 1 <= it <= 7

// A pledge is picked by its place among those that are left.
type Step =
  | pledge(Who, Bits, Day)
  | recite(Who, Bits)
  | hand_on(u8, Who, Day)
  | finish(u8)
  | release(u8)

// One pledged quarter. `id` is its pledge's.
data Slip { id: Id, member: Id, quarter: Int, due: Int, is_handed_on: Bool = false }

// `recited` has a quarter once for each time.
data Papers { slips: List<Slip> = [], recited: List<Int> = [] }

fn Papers.pick(self, place: u8) -> Id? {
  if @slips.is_empty() { none } else { @slips[Int(place) % @slips.size].id }
}

// The slips that the lodge is waiting for, from the one that's due first.
fn Papers.awaited(self, quarter: Int) -> List<Slip> {
  @slips.filter(it => it.quarter == quarter and not it.is_handed_on).sorted_by(it => it.due)
}

// A member's recitation settles the pledge that's due first, and one that was handed on last.
fn Papers.cross_off(edit self, member: Id, quarter: Int) {
  handed_on = @slips.filter(it => it.quarter == quarter and it.is_handed_on).sorted_by(it => it.due)
  first = (@awaited(quarter) + handed_on).first_where(it => it.member == member) else return
  @slips.retain(it => it != first)
}

fn Papers.follow(edit self, edit record: Record, step: Step) {
  today = january(1)
  match step {
    :pledge(member, bits, due) => {
      id = record.pledge(member, quarters(bits), january(due), today)
      for quarter in quarters(bits) { @slips.push(Slip { id, member, quarter, due }) }
    }
    :recite(member, bits) => {
      _ = record.recite(member, quarters(bits), today, today)
      for quarter in quarters(bits) {
        @recited.push(quarter)
        @cross_off(member, quarter)
      }
    }
    :hand_on(place, member, due) => {
      first = @pick(place) else return
      given = @slips.filter(it => it.id == first)
      if given[0].is_handed_on or given[0].member == member { return }
      id = record.hand_on(first, member, january(due), today)
      for edit slip in @slips {
        if slip.id == first { slip.is_handed_on = true }
      }

      for slip in given { @slips.push(Slip { id, member, quarter: slip.quarter, due }) }
    }
    :finish(place) => {
      id = @pick(place) else return
      record.finish(id, today)
      @recited.extend(@slips.filter(it => it.id == id).map(it => it.quarter))
      @slips.retain(it => it.id != id)
    }
    :release(place) => {
      id = @pick(place) else return
      record.release(id)
      @slips.retain(it => it.id != id)
    }
  }
}

test "pledges are settled and placed as they would be by hand" (
  pledges: List<(Who, Bits, Day)>,
  steps: List<Step>,
) {
  var record = three_members(), papers = Papers {}
  for (member, bits, due) in pledges { papers.follow(edit record, :pledge(member, bits, due)) }
  for step in steps {
    papers.follow(edit record, step)
    held = record.pledges.keys()
      .sorted()
      .flat_map(id => record.pledges[id].passage.map(it => (id, Int(it))))
    expect held == papers.slips.map(it => (it.id, it.quarter))
  }

  readings = assemble(record)
  for quarter in 0..3 {
    first = papers.recited.count(it => it == quarter)
    expected = papers.awaited(quarter).map(it => Standing.pledged(it.id)) + [Standing.open]
    expect List.filled_by(expected.size, i => readings.standing(first + i, quarter)) == expected
  }
}

test "the forecast comes true, if the proposals and what's due by then are recited" (
  steps: List<Step>,
  proposed: List<(Who, Bits)>,
  gathering: Day,
) {
  var record = three_members(), papers = Papers {}
  for step in steps { papers.follow(edit record, step) }

  // The rest of the reading is far ahead, so the first three quarters decide.
  today = january(1)
  for _ in 0..20 {
    _ = record.recite(1, passage_where(it => it >= 3), today, today)
  }

  plan = proposed.map(((member, bits)) => proposals.Proposal { member, passage: quarters(bits) })
  expected = forecast(record, plan, january(gathering))

  kept = papers.slips.filter(it => not it.is_handed_on and it.due <= gathering)
  for id in Set.of(kept.map(it => it.id)) { record.finish(id, today) }
  for it in plan { _ = record.recite(it.member, it.passage, today, today) }
  expect assemble(record).completed() == expected
}
