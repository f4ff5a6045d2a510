// The brief's rules, each stated from end to end. Nothing calls these functions: `stet prove` shows
// that each returns true for every record.
import ./passage { Quarter }
import ./readings { assemble }
import ./record { Id, Record }

// A reading is complete when every quarter has been recited for it, and only then.
pub fn complete_means_all_recited(record: Record, reading: Size) -> ProofOnly<Bool> {
  claim result

  is_complete = reading < assemble(record).completed()
  quarters = record.numbering.quarters()
  proof_only(
    is_complete == every quarter in 0..quarters { record.times_recited(quarter) > reading }
  )
}

// A reading's gaps are exactly the quarters that haven't been recited for it.
pub fn gaps_are_what_is_missing(
  record: Record,
  reading: Size,
  quarter: Quarter,
) -> ProofOnly<Bool> {
  require quarter < record.numbering.quarters()
  claim result

  is_gap = assemble(record).gaps(reading).has(quarter)
  proof_only(is_gap == (record.times_recited(quarter) <= reading))
}

// Each quarter of a recitation is in one reading, so it's neither lost nor counted twice.
pub fn counts_toward_one_reading(record: Record, id: Id, quarter: Quarter, reading: Size) -> Bool {
  require record.recitations.has(id) and record.recitations[id].passage.has(quarter)
  claim result

  readings = assemble(record)
  its_reading = readings.reading_of(id, quarter) else return false
  (readings.standing(reading, quarter) == :recited(id)) == (reading == its_reading)
}

// A quarter is shown as recited only for a logged recitation that has it.
pub fn recited_means_logged(record: Record, reading: Size, quarter: Quarter) -> Bool {
  require quarter < record.numbering.quarters()
  claim result

  :recited(id) = assemble(record).standing(reading, quarter) else return true
  record.recitations.get(id) is some(recitation) and recitation.passage.has(quarter)
}
