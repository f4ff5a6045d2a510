// Marking a gathering's pledges as recited in one step.
import text_search
import time { Date }
import ./goal { Goal }
import ./passage { Quarter, shared }
import ./record { Id, Pledge, Recitation, Record, Refusal, are_distinct }

// The latest day, up to today, on which a pledge that's awaited was due.
pub fn latest_due(record: Record, today: Date) -> Date? {
  claim if result is some(day) {
    day <= today and any _, it in record.pledges { not it.is_handed_on and it.due == day }
  }

  claim every _, it in record.pledges {
    if not it.is_handed_on and it.due <= today { result is some(day) and it.due <= day }
  }

  record.pledges.values()
    .filter(it => not it.is_handed_on and it.due <= today)
    .map(it => it.due)
    .max()
}

// The pledges that are due on or before a day, by member's name and then by due day.
pub fn due_by(record: Record, day: Date) -> List<Id> {
  claim every id: Id {
    result.has(id) == (record.pledges.get(id) is some(it) and it.due <= day)
  }

  claim are_distinct(result)

  record.pledges.keys().filter(id => record.pledges[id].due <= day).sorted_by(id => {
    pledge = record.pledges[id]

    // Two names may differ only by an accent, and each member's pledges still stay together.
    (text_search.fold(record.name_of(pledge.member)), pledge.member, pledge.due.day_number(), id)
  })
}

// Those of some pledges that would have a quarter logged again, for the same member and day, if
// each were marked as recited in turn.
pub fn repeats(record: Record, ids: [Id], day: Date) -> List<Id> {
  require every id in ids { record.pledges.has(id) }

  var found = List<Id>()
  for turn, id in ids {
    pledge = record.pledges[id]
    if record.has_logged(pledge.member, pledge.passage, day)
        or ids[..turn].any(earlier => overlap(record.pledges[earlier], pledge)) {
      found.push(id)
    }
  }

  found
}

fn overlap(one: Pledge, other: Pledge) -> Bool {
  one.member == other.member and not shared(one.passage, other.passage).is_empty()
}

// A pledge's own entry in the log, which is for all of it and settles just that pledge.
spec fn entry_for(pledge: Pledge, day: Date) -> Recitation {
  Recitation { member: pledge.member, passage: pledge.passage, day, kept: [pledge] }
}

// Logs each of some pledges as recited on a day.
pub fn finish_all(edit record: Record, ids: [Id], day: Date, today: Date) {
  // They're all logged, or none is.
  claim succeeds
    == (day <= today and are_distinct(ids) and every id in ids { (old record).pledges.has(id) })
  claim if fails { identical(record, old record) }
  claim if succeeds {
    record.recitations.values()
      == old record.recitations.values() + ids.map(id => entry_for((old record).pledges[id], day))
  }

  // They're no longer pledged, and the others stay as they were.
  claim if succeeds {
    every id: Id {
      record.pledges.get(id) == if ids.has(id) { none } else { (old record).pledges.get(id) }
    }
  }

  // Nobody is credited with a quarter that they hadn't pledged, and nobody loses one that they had.
  claim every member: Id {
    every quarter: Quarter {
      record.times_recited_by(member, quarter) + record.times_pledged(member, quarter)
        == old (record.times_recited_by(member, quarter) + record.times_pledged(member, quarter))
    }
  }

  // What covered a goal still does, if it's logged for the goal's day or an earlier one.
  claim every goal: Goal {
    every quarter: Quarter {
      day > goal.day
        or goal.times_recited_in_time(record, quarter) + goal.times_awaited_in_time(record, quarter)
          >= goal.times_recited_in_time(old record, quarter)
            + goal.times_awaited_in_time(old record, quarter)
    }
  }

  claim identical(record.members, old record.members) and record.numbering == old record.numbering

  if day > today { fail Refusal.day_to_come }
  var after = copy record
  for id in ids { after.finish(id, day) }
  record = after
}
