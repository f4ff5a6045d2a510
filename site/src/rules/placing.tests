// The reading that's named for an entry beforehand is the one that it's in once it's logged.
import ./lodge { Lodge }
import ./passage { Passage, passage_where }
import ./proposals
import ./readings { Standing, assemble, placing }
import ./record { Id, Record }
import ./samples { awa, binta, cheikh, january, three_members }

// There are few days, so that ties are common.
type Day = Int where 1 <= it <= 4

// A run of quarters, which may wrap round from the last to the first.
data Entry { from: u8, extra: u8, day: Day, is_pledge: Bool }

type Entries = List<Entry> where it.size <= 8

fn Entry.passage(self) -> Passage { passage_where(it => (it + Int(@from)) % 240 <= @extra) }

fn Entry.log(self, edit record: Record) -> ignorable Id {
  day = january(@day)
  if @is_pledge { return record.pledge(awa, @passage(), day, day) }
  record.recite(binta, @passage(), day, day)
}

fn record_of(entries: Entries) -> Record {
  var record = three_members()
  for entry in entries { entry.log(edit record) }
  record
}

// Each reading that has some of an entry, and the part that it has.
fn found_in(record: Record, id: Id) -> List<(Int, Passage)> {
  readings = assemble(record)
  var found = List<(Int, Passage)>()
  for reading in 0..readings.begun() {
    part =
      passage_where(it => [Standing.recited(id), :pledged(id)].has(readings.standing(reading, it)))
    if not part.is_empty() { found.push((reading, part)) }
  }

  found
}

test "an entry goes where the form said that it would" (earlier: Entries, entry: Entry) {
  var record = record_of(earlier)
  said =
    placing(assemble(record).places(record, january(entry.day), entry.is_pledge), entry.passage())
  id = entry.log(edit record)
  expect found_in(record, id) == said
}

test "a proposal's pledge stands in the readings that were named beside it" (
  earlier: Entries,
  amounts: (u8, u8, u8),
  gathering: Day,
) {
  var lodge = Lodge {
    name: "Test lodge",
    record: record_of(earlier),
    gathering: january(gathering),
  }

  adjusted = Map.of(
    [(awa, amounts.0), (binta, amounts.1), (cheikh, amounts.2)],
    ((id, size)) => (id, Size(size)),
  )
  plan = proposals.propose(lodge, assemble(lodge.record), adjusted, january(1))
  said = proposals.readings_for(lodge.record, assemble(lodge.record), plan, january(gathering))
  first_new = copy lodge.record.next_id
  proposals.accept(edit lodge, plan, january(1))
  for id, pledge in lodge.record.pledges {
    if id >= first_new {
      expect found_in(lodge.record, id).map(it => it.0) == said[pledge.member]
    }
  }
}
