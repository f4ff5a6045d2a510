// All that's saved for a lodge, in the browser or in a backup.
import json { Json }
import time { Date }
import ./record { Id, Record }

// `lowered` has the members whose shares were lowered when proposals were logged for `gathering`.
pub data Lodge {
  name: Text,
  record: Record,
  gathering: Date? = none,
  lowered: Set<Id> = Set(),
  is_example: Bool = false,
}

pub Lodge is Json

// Until the next gathering has a date, it's taken to be a week away.
pub fn Lodge.next_gathering(self, today: Date) -> Date {
  claim result >= today
  claim if @gathering is some(chosen) and chosen >= today { result == chosen }

  if @gathering is some(day) and day >= today { return day }
  today.plus_days(7) else today
}

// A lowered share lasts until its gathering has gone by.
pub fn Lodge.is_lowered(self, member: Id, today: Date) -> Bool {
  claim result == (@lowered.has(member) and @gathering == @next_gathering(today))

  @lowered.has(member) and @gathering is some(day) and day >= today
}

// A gathering on another day starts with everyone's whole share.
pub fn Lodge.set_gathering(edit self, day: Date) {
  claim identical(self, Lodge { ..old self, gathering: day, lowered: @lowered })
  claim every member: Id {
    @lowered.has(member) == ((old @lowered).has(member) and old @gathering == day)
  }

  if @gathering != day { @lowered.clear() }
  @gathering = day
}
