// The first screen, which shows one reading. That's the first unfinished one, unless the address
// names another.
import icons { Icon }
import ../rules/notation { describe, shorthand }
import ../rules/passage { Passage, portion, shared, toggled }
import ../rules/sheet { lay_out }
import ../state
import ./board { Board, QuarterPicker }
import ./entry_form { EntryForm }
import ./frame { Frame }
import ./summary { Summary }

view ReadingScreen(reading: Int? = none) at "/" in Frame {
  // The tiles and the form both work on this text, so they can't disagree.
  var typed = ""
  var last_tile: Int? = none
  live chosen = entry_form.chosen(@typed)
  live shown = shown_reading(reading)
  live sheet = lay_out(state.record, state.readings, @shown, state.today)

  // A list that has a mistake in it is added to, so that it can still be put right.
  fn toggle(part: Passage) {
    @typed = {
      shorthand(toggled(notation.parse(@typed, state.numbering), part))
    } catch _ {
      "{@typed}, {shorthand(part)}"
    }
  }

  fn pick_tile(number: Int) {
    toggle(portion(number))
    @last_tile = if shared(@chosen, portion(number)).is_empty() { none } else { number }
  }

  <title>"Reading {@shown + 1} · {state.lodge.name}"</title>
  <div class="desk">
    <div class="reading">
      <Summary sheet={@sheet}/>
      <Board sheet={@sheet} chosen={@chosen} on.pick={pick_tile(value)}/>
      <button class="to-form primary" on.click={Window.scroll_to("entry")}>
        if @chosen.is_empty() {
          "Log a portion"
        } else {
          "Continue with {describe(@chosen, state.numbering)}"
        }
        <Icon name={icons.arrow_down}/>
      </button>
    </div>
    <div class="side" id="entry">
      <EntryForm typed={edit @typed} on.logged={@last_tile = none}>
        if @last_tile is some(number) and number <= state.numbering.portions {
          <QuarterPicker sheet={@sheet} number={number} chosen={@chosen} on.pick={toggle(value)}/>
        }
      </EntryForm>
    </div>
  </div>
}

fn shown_reading(number: Int?) -> Size {
  if number is some(asked) and 1 <= asked <= state.last_reading { return asked - 1 }
  state.readings.completed()
}
