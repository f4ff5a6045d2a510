// The first screen, which shows one reading. That's the first unfinished one, unless the address
// names another.
import ../rules/sheet { lay_out }
import ../state
import ./entry_form { EntryForm }
import ./frame { Frame }
import ./summary { Summary }

view ReadingScreen(reading: Int? = none) at "/" in Frame {
  var typed = ""
  live shown = shown_reading(reading)
  live sheet = lay_out(state.record, state.readings, @shown, state.today)

  <title>"Reading {@shown + 1} · {state.lodge.name}"</title>
  <div class="desk">
    <Summary sheet={@sheet}/>
    <EntryForm typed={edit @typed}/>
  </div>
}

fn shown_reading(number: Int?) -> Size {
  if number is some(asked) and 1 <= asked <= state.readings.begun() { return asked - 1 }
  state.readings.completed()
}
