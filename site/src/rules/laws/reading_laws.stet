// When a reading is complete, where each recitation counts, and how each quarter is marked.
// Nothing calls these laws: `stet prove` shows that each returns true for every record.
import time { Date }
import ../passage { Quarter }
import ../readings { assemble }
import ../record { Id, Record }
import ../sheet { lay_out }

// A reading is complete when every quarter has been recited for it, and only then.
pub fn complete_means_all_recited(record: Record, reading: Size) -> ProofOnly<Bool> {
  claim result

  is_complete = reading < assemble(record).completed()
  quarters = record.numbering.quarters()
  proof_only(
    is_complete == every quarter in 0..quarters { record.times_recited(quarter) > reading }
  )
}

// The rosette is drawn as complete, and a day of completion is given, for just those readings.
pub fn shown_complete_means_complete(record: Record, reading: Size, today: Date) -> Bool {
  claim result

  readings = assemble(record)
  is_complete = reading < readings.completed()
  lay_out(record, readings, reading, today).is_complete() == is_complete
    and (readings.completed_on(reading, record) is not none) == is_complete
}

// The sheet that's drawn marks a quarter as recited when it has been, and never for a pledge.
pub fn marks_are_true(
  record: Record,
  reading: Size,
  quarter: Quarter,
  today: Date,
) -> ProofOnly<Bool> {
  require quarter < record.numbering.quarters()
  claim result

  mark = lay_out(record, assemble(record), reading, today).marks[quarter]
  proof_only((mark.state == :recited) == (record.times_recited(quarter) > reading))
}

// Proposals go by the first reading in which a quarter is open, and that is what the page shows.
pub fn first_open_is_first(record: Record, reading: Size, quarter: Quarter) -> Bool {
  require quarter < record.numbering.quarters()
  claim result

  readings = assemble(record)
  (readings.standing(reading, quarter) == :open) == (reading >= readings.first_open()[quarter])
}

// A gap is taken by each recitation and each pledge that's awaited, and by nothing else. So a late
// pledge keeps its place, and one that's been handed on doesn't hold a second.
pub fn gaps_follow_the_record(record: Record, quarter: Quarter) -> ProofOnly<Bool> {
  require quarter < record.numbering.quarters()
  claim result

  first_open = assemble(record).first_open()
  proof_only(first_open[quarter] == record.times_recited(quarter) + record.times_awaited(quarter))
}

// Each quarter of a recitation is in one reading, so it's neither lost nor counted twice.
pub fn counts_toward_one_reading(record: Record, id: Id, quarter: Quarter, reading: Size) -> Bool {
  require record.recitations.has(id) and record.recitations[id].passage.has(quarter)
  claim result

  readings = assemble(record)
  its_reading = readings.reading_of(id, quarter) else return false
  (readings.standing(reading, quarter) == :recited(id)) == (reading == its_reading)
}

// A quarter is shown as recited only for a logged recitation that has it.
pub fn recited_means_logged(record: Record, reading: Size, quarter: Quarter) -> Bool {
  require quarter < record.numbering.quarters()
  claim result

  :recited(id) = assemble(record).standing(reading, quarter) else return true
  record.recitations.get(id) is some(recitation) and recitation.passage.has(quarter)
}

// Nobody is credited with another's recitation. Its mark has its own member's name, and its day.
pub fn credit_goes_to_the_reciter(
  record: Record,
  reading: Size,
  quarter: Quarter,
  today: Date,
) -> Bool {
  require quarter < record.numbering.quarters()
  claim result

  readings = assemble(record)
  :recited(id) = readings.standing(reading, quarter) else return true
  recitation = record.recitations.get(id) else return false
  mark = lay_out(record, readings, reading, today).marks[quarter]
  mark.name == record.members[recitation.member].name and mark.day == recitation.day
}

// A repeat is carried forward: of two recitations of a quarter, the one that's dated earlier counts
// toward the earlier reading, whichever was logged first.
pub fn repeats_go_by_date(record: Record, first: Id, repeat: Id, quarter: Quarter) -> Bool {
  require record.recitations.has(first) and record.recitations[first].passage.has(quarter)
  require record.recitations.has(repeat) and record.recitations[repeat].passage.has(quarter)
  require record.recitations[first].day < record.recitations[repeat].day
  claim result

  readings = assemble(record)
  earlier = readings.reading_of(first, quarter) else return false
  later = readings.reading_of(repeat, quarter) else return false
  earlier < later
}

// The gaps that are listed as open are those that nobody has recited or is awaited for.
pub fn open_means_nobody_has_it(
  record: Record,
  reading: Size,
  quarter: Quarter,
  today: Date,
) -> ProofOnly<Bool> {
  require quarter < record.numbering.quarters()
  claim result

  open = lay_out(record, assemble(record), reading, today).passage(:open)
  proof_only(
    open.has(quarter) == (reading >= record.times_recited(quarter) + record.times_awaited(quarter))
  )
}

// A quarter is marked as pledged only for a pledge of it that's awaited, under that member's name.
// It's marked as late from the day after that's due.
pub fn pledged_means_awaited(record: Record, reading: Size, quarter: Quarter, today: Date) -> Bool {
  require quarter < record.numbering.quarters()
  claim result

  readings = assemble(record)
  mark = lay_out(record, readings, reading, today).marks[quarter]
  :pledged(id) = readings.standing(reading, quarter) else return mark.state is :recited | :open
  pledge = record.pledges.get(id) else return false
  not pledge.is_handed_on
    and pledge.passage.has(quarter)
    and mark.name == record.members[pledge.member].name
    and mark.state == if today > pledge.due { :late } else { :pledged }
}
