// Assembles the record into readings. The first time that a quarter is recited, it counts toward
// the first reading, the second time toward the second, and so on. So a repeat is carried into the
// next reading that lacks it. Readings are counted from 0 here, and from 1 on the page.
import time { Date }
import ./passage { Numbering, Passage, Quarter, passage_where }
import ./record { Id, Record, are_distinct }

// What one reading has for one quarter. The id is that of the recitation or the pledge.
pub type Standing = recited(Id) | pledged(Id) | open

pub type Readings {
  pub readonly numbering: Numbering,
  // For each quarter, the recitations that have it, with one for each reading in turn.
  recited: List<List<Id>>,
  // For each quarter, the pledges that the lodge is waiting for. They stand in the readings that
  // come after those, in the order that they're due.
  pledged: List<List<Id>>,
}
  claim @recited.size == @pledged.size == @numbering.quarters()

pub fn assemble(record: Record) -> Readings {
  claim result.numbering == record.numbering
  claim every quarter in 0..record.numbering.quarters() {
    result.recited[quarter].size == record.times_recited(quarter)
  }

  claim every quarter in 0..record.numbering.quarters() {
    result.pledged[quarter].size == record.times_awaited(quarter)
  }

  count = record.numbering.quarters()
  by_due = record.pledges_by_due()
  awaited = by_due.filter(id => not record.pledges[id].is_handed_on)
  prove every quarter in 0..count {
    awaited.count(id => record.pledges[id].passage.has(quarter)) == record.times_awaited(quarter)
  } by {
    counts_every_pledge(record, by_due, quarter)
  }

  Readings {
    numbering: record.numbering,
    recited: List.filled_by(count, quarter => recitations_of(record, quarter)),
    pledged: List.filled_by(count, quarter => pledges_of(record, awaited, quarter)),
  }
}

// Those of the awaited pledges that have a quarter.
fn pledges_of(record: Record, awaited: [Id], quarter: Quarter) -> List<Id> {
  proved require every id in awaited { record.pledges.has(id) }
  claim result.size == awaited.count(id => record.pledges[id].passage.has(quarter))
  claim every id in result { awaited.has(id) and record.pledges[id].passage.has(quarter) }

  awaited.filter(id => record.pledges[id].passage.has(quarter))
}

// Going through the pledges by their ids, in any order, counts each of them once.
proof fn counts_every_pledge(record: Record, ids: [Id], quarter: Quarter) {
  require is_permutation(ids, record.pledges.keys())
  claim ids
      .filter(id => not record.pledges[id].is_handed_on)
      .count(id => record.pledges[id].passage.has(quarter))
    == record.times_awaited(quarter)

  counts_by_id(record, ids, quarter)
  prove identical(record.pledges.keys().map(id => record.pledges[id]), record.pledges.values())
}

proof fn counts_by_id(record: Record, ids: [Id], quarter: Quarter) {
  require every id in ids { record.pledges.has(id) }
  claim ids
      .filter(id => not record.pledges[id].is_handed_on)
      .count(id => record.pledges[id].passage.has(quarter))
    == ids
      .map(id => record.pledges[id])
      .count(it => not it.is_handed_on and it.passage.has(quarter))

  if ids.size > 0 { counts_by_id(record, ids[..ids.size - 1], quarter) }
}

// The recitations that have a quarter, in the order that they were recited.
fn recitations_of(record: Record, quarter: Quarter) -> List<Id> {
  claim result.size == record.times_recited(quarter)
  claim every id, recitation in record.recitations {
    result.has(id) == recitation.passage.has(quarter)
  }

  claim every id in result { record.recitations.has(id) }
  claim are_distinct(result)
  claim every i in 0..result.size {
    every j in 0..i {
      record.recitations[result[j]].day <= record.recitations[result[i]].day
    }
  }

  var ids = List<Id>()
  for id, recitation in record.recitations {
    if recitation.passage.has(quarter) { ids.push(id) }
  }

  ids.sort_by(id => (record.recitations[id].day.day_number(), id))
  ids
}

pub fn Readings.standing(self, reading: Size, quarter: Quarter) -> Standing {
  require quarter < @numbering.quarters()

  if @recited[quarter].get(reading) is some(id) { return :recited(id) }
  if @pledged[quarter].get(reading - @recited[quarter].size) is some(id) { return :pledged(id) }
  :open
}

// How many readings are complete, which is also the number of the first that isn't.
pub fn Readings.completed(self) -> Size {
  claim every ids in @recited { result <= ids.size }
  claim any ids in @recited { result == ids.size }

  @recited.map(ids => ids.size).min() else panic("a reading has quarters")
}

// For each quarter, the first reading in which it's neither recited nor pledged.
pub fn Readings.first_open(self) -> List<Int> {
  List.filled_by(@recited.size, quarter => Int(@recited[quarter].size) + @pledged[quarter].size)
}

// For each quarter, the reading that it would be in if it were recited on `day`, or pledged for it.
// A new entry goes ahead of those that are dated later.
pub fn Readings.places(self, record: Record, day: Date, is_pledge: Bool) -> List<Int> {
  List.filled_by(@recited.size, quarter => if is_pledge {
    Int(@recited[quarter].size) + @pledged[quarter].count(id => record.pledges[id].due <= day)
  } else {
    Int(@recited[quarter].count(id => record.recitations[id].day <= day))
  })
}

// Splits a passage by the reading that `places` has for each quarter.
pub fn placing(places: [Int], passage: Passage) -> List<(Int, Passage)> {
  readings = Set.of(passage.map(quarter => places[quarter])).keys().sorted()
  readings.map(reading => (reading, passage.filter(quarter => places[quarter] == reading)))
}

// How many readings have something recited or pledged.
pub fn Readings.begun(self) -> Int { @first_open().max() else panic("a reading has quarters") }

// The reading that one quarter of a recitation counts toward.
pub fn Readings.reading_of(self, id: Id, quarter: Quarter) -> Size? { @recited[quarter].find(id) }

// The readings that a recitation counts toward. There's more than one if only some of its quarters
// were repeats.
pub fn Readings.counted_in(self, id: Id, passage: Passage) -> List<Size> {
  claim every reading: Size {
    result.has(reading) == any quarter in passage { @reading_of(id, quarter) == reading }
  }

  var found = List<Size>()
  for quarter in passage {
    reading = @reading_of(id, quarter) else continue
    if not found.has(reading) { found.push(reading) }
  }

  found.sorted()
}

// Whether the last complete reading would have a gap, if a recitation of this passage were struck.
pub fn Readings.would_reopen(self, passage: Passage) -> Bool {
  completed = @completed()
  passage.any(quarter => @recited[quarter].size == completed)
}

// The day that a reading's last gap was recited, or none if it still has one.
pub fn Readings.completed_on(self, reading: Size, record: Record) -> Date? {
  if reading >= @completed() { return none }
  @recited.map(ids => record.recitations[ids[reading]].day).max()
}
