// The fields for a date. Every form keeps its day as a `TypedDay`.
import time { Date }

// A day is the form's usual one until the secretary types in its field. A blank is `typed(none)`.
pub type TypedDay = untouched | typed(Date?)

pub fn TypedDay.or_else(self, usual: Date) -> Date? {
  if self is :typed(day) { day } else { usual }
}

// Why a form whose day is blank can't be sent.
pub const no_day = "Enter a date."

// It follows `usual` until it's typed in. While a date is half typed, `day` stays as it was.
pub view DayField(label: Str, usual: Date, edit day: TypedDay, ...input) {
  <label>
    {label}
    <input type="date" value={@day.or_else(usual)} on.input={@day = :typed(value)} .../>
  </label>
}

// In this one, a date that's half typed counts as blank, so that nothing is listed for a day that
// the field no longer shows. It's for a usual day that doesn't change.
pub view StrictDayField(label: Str, usual: Date, edit day: TypedDay) {
  var shown: Date? = usual

  <label>{label} <input type="date" value={edit @shown} on.input={@day = :typed(@shown)}/></label>
}
