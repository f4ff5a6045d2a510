// The question that's asked before a quarter is logged twice for the same member and day.
import locale
import time { Date }
import ../rules/record { Id }
import ../state

// What would be repeated: one entry of a member's, or the pledges that are named.
pub type Repeat = entry_by(member: Id) | pledges(named: Text)

pub fn confirm_repeat(repeat: Repeat, day: Date) -> Bool {
  found = match repeat {
    :entry_by(member) =>
      "{state.record.name_of(member)} already has some of it logged for {locale.date(day)}."
    :pledges(named) => "Some of this would be logged twice for {locale.date(day)}: {named}."
  }

  await state.confirm(
    "Was this recited twice?",
    "{found} Logging it again counts it toward another reading.",
    "Log it again",
  )
}
