// All that's saved for a lodge, in the browser or in a backup.
import json { Json }
import time { Date }
import ./goal { Count, Goal }
import ./readings { assemble }
import ./record { Id, Record }

// `lowered` has the members whose shares were lowered when proposals were logged for `gathering`.
pub data Lodge {
  name: Text,
  record: Record,
  gathering: Date? = none,
  lowered: Set<Id> = Set(),
  goal: Goal? = none,
  is_example: Bool = false,
}

pub Lodge is Json

// Until the next gathering has a date, it's taken to be a week away.
pub fn Lodge.next_gathering(self, today: Date) -> Date {
  claim result >= today
  claim if @gathering is some(chosen) and chosen >= today { result == chosen }

  if @gathering is some(day) and day >= today { return day }
  today.plus_days(7) else today
}

// A lowered share lasts until its gathering has gone by.
pub fn Lodge.is_lowered(self, member: Id, today: Date) -> Bool {
  claim result == (@lowered.has(member) and @gathering == @next_gathering(today))

  @lowered.has(member) and @gathering is some(day) and day >= today
}

// The goal, while it's the next gathering's. It stays saved once its day has gone by, or the
// gathering has left it behind, so that its outcome can be shown.
pub fn Lodge.open_goal(self, today: Date) -> Goal? {
  claim if result is some(goal) { @goal == goal and goal.day == @next_gathering(today) }
  claim if @goal is some(goal) and @gathering == goal.day { (result is none) == (today > goal.day) }

  goal = try @goal
  if goal.day >= today and @gathering == goal.day { goal } else { none }
}

// A gathering on another day starts with everyone's whole share, and takes an open goal with it.
// On its own day, a goal stays behind, since the lodge is then sharing out for the next gathering.
pub fn Lodge.set_gathering(edit self, day: Date, today: Date) {
  claim identical(self, Lodge { ..old self, gathering: day, lowered: @lowered, goal: @goal })
  claim every member: Id {
    @lowered.has(member) == ((old @lowered).has(member) and old @gathering == day)
  }

  claim match (old self).open_goal(today) {
    some(open) if today < open.day => @goal == Goal { ..open, day }
    else => @goal == old @goal
  }

  if @open_goal(today) is some(open) and today < open.day { @goal = Goal { ..open, day } }
  if @gathering != day { @lowered.clear() }
  @gathering = day
}

// Changes the open goal, which keeps its first reading, or else sets a new one.
pub fn Lodge.set_goal(edit self, count: Count, occasion: Str, today: Date) {
  claim identical(@record, old @record)
  claim @gathering == (old self).next_gathering(today)
  claim every member: Id {
    @is_lowered(member, today) == (old self).is_lowered(member, today)
  }

  claim @open_goal(today) is some(goal) and goal.count == count and goal.occasion == occasion
  claim @goal is some(goal) and match (old self).open_goal(today) {
    some(open) => goal.first == open.first
    none => goal.first == assemble(@record).completed()
  }

  first = @open_goal(today)?.first else assemble(@record).completed()
  day = @next_gathering(today)
  @set_gathering(day, today)
  @goal = Goal { first, count, occasion, day }
}
