// Draws records, strikes out entries in any order, and moves slips of paper by hand to compare.
import ./pace { logged_pace }
import ./record { Id, Pledge, Promise, Ratio, Record }
import ./samples { january, quarters, three_members }

// There are few of each, so that steps often meet.
type Who = Int where 1 <= it <= 2
type Day = Int where 1 <= it <= 3
type Bits = Int where 1 <= it <= 7

// An entry or a pledge is picked by its place among those that are left.
type Step = pledge(Who, Bits, Day) | recite(Who, Bits, Day) | hand_on(u8) | finish(u8) | strike(u8)

// One pledged quarter, and the entry that has settled it, if any has.
type Slip = (Promise, Id?)

fn pick(ids: [Id], place: u8) -> Id? {
  if ids.is_empty() { none } else { ids[Int(place) % ids.size] }
}

fn slips_of(pledges: [Pledge], entry: Id?) -> List<Slip> {
  pledges.flat_map(
    it => it.passage.map(
      quarter => (
        Promise {
          member: it.member,
          quarter,
          due: it.due,
          is_handed_on: it.is_handed_on,
          ratio: it.ratio,
          origin: it.origin,
        },
        entry,
      )
    )
  )
}

fn slips_in(record: Record) -> List<Slip> {
  slips_of(record.pledges.values(), none)
    + record.recitations.keys().flat_map(id => slips_of(record.recitations[id].kept, id))
}

fn is_same(some_slips: [Slip], others: [Slip]) -> Bool {
  some_slips.size == others.size
    and some_slips.all(slip => some_slips.count(it => it == slip) == others.count(it => it == slip))
}

fn urgency(promise: Promise) -> (Bool, Int) { (promise.is_handed_on, promise.due.day_number()) }

fn strike_and_compare(edit record: Record, struck: Id) {
  before = copy record
  var expected = slips_in(record)
  for id in before.recitations.keys().sorted().filter(id => id > struck) {
    entry = before.recitations[id]
    for quarter in entry.passage {
      loose = expected.find_where(
        ((it, holder)) => holder == struck and it.member == entry.member and it.quarter == quarter
      ) else continue
      own = expected.find_where(((it, holder)) => holder == id and it.quarter == quarter)
      if own is some(at) {
        if urgency(expected[at].0) <= urgency(expected[loose].0) { continue }
        expected[at].1 = struck
      }

      expected[loose].1 = id
    }
  }

  for edit slip in expected {
    if slip.1 == struck { slip.1 = none }
  }

  record.strike(struck)
  expect is_same(slips_in(record), expected)
  expect record.recitations.size == before.recitations.size - 1
  for id, it in record.recitations {
    was = before.recitations[id]
    expect (it.member, it.passage, it.day) == (was.member, was.passage, was.day)
  }
}

// Makes the pledges and takes the steps, and checks each strike on the way.
fn drawn_record(pledges: [(Who, Bits, Day)], steps: [Step]) -> Record {
  var record = three_members()
  (first_day, last_day) = (january(1), january(3))
  for step in pledges.map(((member, bits, due)) => Step.pledge(member, bits, due)) + steps {
    match step {
      :pledge(member, bits, due) => {
        ratio: Ratio? = if bits % 2 == 0 { none } else { Ratio { usual: due, pledged: 8 } }
        _ = record.pledge(
          member,
          quarters(bits),
          january(due),
          january(1 - 7 * (bits % 3)),
          ratio: ratio,
        )
      }
      :recite(member, bits, day) =>
        _ = record.recite(member, quarters(bits), january(day), last_day)
      :hand_on(place) => {
        id = pick(record.pledges.keys(), place) else continue
        pledge = copy record.pledges[id]
        if not pledge.is_handed_on {
          _ = record.hand_on(id, 3 - pledge.member, last_day, first_day)
        }
      }
      :finish(place) => record.finish(pick(record.pledges.keys(), place) else continue, last_day)
      :strike(place) => {
        id = pick(record.recitations.keys(), place) else continue
        strike_and_compare(edit record, id)
      }
    }
  }

  record
}

test "each later entry keeps the slip that's due sooner, and the one that's left is pledged again" (
  pledges: List<(Who, Bits, Day)>,
  steps: List<Step>,
  last_strikes: List<u8>,
) {
  _ = drawn_record(pledges, steps + last_strikes.map(place => Step.strike(place)))
}

// The slips, with an entry's id taken out, since that depends on the order.
fn slips_apart_from(id: Id, record: Record) -> List<Slip> {
  slips_in(record).map(((promise, entry)) => (promise, if entry == id { some(0) } else { entry }))
}

test "correcting any entry leaves the same pledges, open or settled, and pace in either order" (
  pledges: List<(Who, Bits, Day)>,
  steps: List<Step>,
  day: Day,
  other_quarters: Bits?,
) {
  record = drawn_record(pledges, steps)
  for id, entry in record.recitations {
    passage = other_quarters.map(quarters) else entry.passage
    var struck_first = copy record, logged_first = copy record
    struck_first.strike(id)
    one = struck_first.recite(entry.member, passage, january(day), january(3))
    other = logged_first.recite(entry.member, passage, january(day), january(3))
    logged_first.strike(id)
    expect is_same(slips_apart_from(one, struck_first), slips_apart_from(other, logged_first))
    expect logged_pace(struck_first, entry.member) == logged_pace(logged_first, entry.member)
  }
}
