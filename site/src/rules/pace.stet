// How much a member usually recites, in quarters a week. It's learned from their log in one of two
// ways, which README.md gives under "How a pace is worked out":
//
//     pace/by_days.stet    goes by the days on which they recited. That's the usual way.
//     pace/by_terms.stet   spreads each pledge over its days, if one was made over a week ahead.
import ./pace/by_days { days_remembered }
import ./pace/by_terms
import ./pace/work { Work, work_in }
import ./passage { Numbering }
import ./record { Id, Record }

// A newcomer starts with a hizb a week, which is half a juz.
pub table newcomer_pace(numbering: Numbering) -> Int {
  :hizb => 4
  :juz  => 2
}

// A member's quarters a week: what they've asked for, or else what the log shows.
pub fn usual_pace(record: Record, member: Id) -> Int {
  claim if record.members[member].pace is some(asked) { result == asked }

  if record.members[member].pace is some(asked) { return asked }
  logged_pace(record, member) else newcomer_pace(record.numbering)
}

// The pace as it stood at a member's latest recitation. Ending there, and not today, means that
// someone who's been away comes back to the pace that they left with.
pub fn logged_pace(record: Record, member: Id) -> Int? {
  log = work_by(record, member).filter(work => not work.is_empty())
  latest = try log.map(work => work.day).max()
  if log.any(work => work.has_long_term(since: latest - days_remembered)) {
    by_terms.pace(log)
  } else {
    by_days.pace(log, latest)
  }
}

// The work in each of a member's recitations, which are all that their pace goes by.
fn work_by(record: Record, member: Id) -> List<Work> {
  claim identical(result[..], record.recited_by(member).map(it => work_in(it)))

  var theirs = List<Work>()
  for _, recitation in record.recitations {
    if recitation.member == member { theirs.push(work_in(recitation)) }
  }

  theirs
}
