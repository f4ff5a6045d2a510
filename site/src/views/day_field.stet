// A field for a date, which follows a usual day until the secretary types one.
import time { Date }

// A date that's blank or half typed is `typed(none)`.
pub type Typed = untouched | typed(Date?)

pub fn Typed.or_else(self, usual: Date) -> Date? {
  if self is :typed(day) { day } else { usual }
}

pub view DayField(label: Str, usual: Date, edit day: Typed, ...input) {
  <label>
    {label}
    <input type="date" value={@day.or_else(usual)} on.input={@day = :typed(value)} .../>
  </label>
}
