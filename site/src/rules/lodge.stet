// All that's saved for a lodge, in the browser or in a backup.
import json { Json }
import time { Date }
import ./record { Record }

pub data Lodge { name: Text, record: Record, gathering: Date? = none, is_example: Bool = false }

pub Lodge is Json

// Until the next gathering has a date, it's taken to be a week away.
pub fn Lodge.next_gathering(self, today: Date) -> Date {
  claim result >= today

  if @gathering is some(day) and day >= today { return day }
  today.plus_days(7) else today
}
