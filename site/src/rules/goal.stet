// A number of readings that the lodge means to complete by a gathering.
import time { Date }
import ./notation { name_run }
import ./passage { Quarter, times_in }
import ./record { Record }

pub type Count = Int where 1 <= it <= 99

// Its readings are the `count` that begin with `first`. The occasion may be empty.
pub data Goal { first: Size, count: Count, occasion: Text = "", day: Date }

// How many readings have to be complete, counting from the lodge's very first.
pub fn Goal.end(self) -> Int { Int(@first) + @count }

// Such as "Reading 4", "Readings 4 and 5" or "Readings 4 to 6".
pub fn Goal.name_readings(self) -> Text { name_run(@first, @count) }

// What it's called on the screens and in the message.
pub fn Goal.title(self) -> Text {
  if @occasion.is_empty() { "Our goal" } else { @occasion }
}

pub spec fn Goal.times_recited_in_time(self, record: Record, quarter: Quarter) -> Int {
  record.recitations.values().count(it => it.day <= @day and it.passage.has(quarter))
}

// A late pledge is still awaited, and one that's been handed on isn't.
pub spec fn Goal.times_awaited_in_time(self, record: Record, quarter: Quarter) -> Int {
  record.pledges.values()
    .count(it => not it.is_handed_on and it.due <= @day and it.passage.has(quarter))
}

// For each quarter, how many of the readings up to the goal's last lack a recitation of it that's
// dated on or before the goal's day.
pub fn Goal.unrecited(self, record: Record) -> List<Size> {
  claim result.size == record.numbering.quarters()
  claim every quarter in 0..result.size {
    result[quarter] == max(0, @first + @count - @times_recited_in_time(record, quarter))
  }

  in_time = record.recitations.values().filter(it => it.day <= @day)
  counts = times_in(in_time.map(it => it.passage), record.numbering)
  counts.map(times => Size(max(0, @end() - times)))
}

// For each quarter, how many of those lack a pledge of it that's awaited by that day too.
pub fn Goal.uncovered(self, record: Record) -> List<Size> {
  claim result.size == record.numbering.quarters()
  claim every quarter in 0..result.size {
    spec times = @times_recited_in_time(record, quarter) + @times_awaited_in_time(record, quarter)
    result[quarter] == max(0, @first + @count - times)
  }

  in_time = record.pledges.values().filter(it => not it.is_handed_on and it.due <= @day)
  counts = times_in(in_time.map(it => it.passage), record.numbering)
  unrecited = @unrecited(record)
  List.filled_by(counts.size, quarter => Size(max(0, Int(unrecited[quarter]) - counts[quarter])))
}

// How far a goal has come, in quarters. `recited` is for its own readings. The others take in the
// `earlier` gaps too, which striking out has opened in readings before its first.
pub data Cover { recited: Int, pledged: Int, uncovered: Int, earlier: Int }

pub fn Goal.cover(self, record: Record) -> Cover {
  spec lacking = @uncovered(record)
  claim result.uncovered == lacking.sum(it => Int(it))
  claim (result.uncovered <= 0) == every it in lacking { it == 0 }
  claim result.pledged + result.uncovered == @unrecited(record).sum(it => Int(it))
  claim (result.pledged + result.uncovered == 0) == every it in @unrecited(record) { it == 0 }

  unrecited = @unrecited(record).map(it => Int(it))
  uncovered = @uncovered(record).sum(it => Int(it))
  Cover {
    recited: unrecited.sum(it => max(0, @count - it)),
    pledged: unrecited.sum() - uncovered,
    uncovered,
    earlier: unrecited.sum(it => max(0, it - @count)),
  }
}

pub fn Cover.missing(self) -> Int { @pledged + @uncovered }

pub fn Cover.is_met(self) -> Bool { @missing() == 0 }
