// Asks which of the pledges that were due have been recited, and on what day.
import locale
import time { Date }
import widgets/dialog
import ../rules/marking
import ../rules/notation { describe }
import ../rules/record { Id, Pledge }
import ../state
import ./day_field { StrictDayField, TypedDay, no_day }
import ./problem { Alert, Problem, ProblemAlert }
import ./repeat_question { confirm_repeat }

pub view MarkAllDialog(first_day: Date, on.close) {
  var typed_day = TypedDay.untouched

  // The ticks that the secretary has changed, including those of pledges that aren't listed now.
  var changed = Map<Id, Bool>()
  var problem = Problem()
  live chosen_day = @typed_day.or_else(first_day)
  live day = if @chosen_day is some(it) and it <= state.today { @chosen_day } else { none }
  live listed = @day.map(it => marking.due_by(state.record, it)) else []
  live ticked = @listed.filter(id => is_ticked(id, @changed))

  action submit() {
    skip if running

    (ids, when) = (copy @ticked, copy (@day else return))
    repeats = marking.repeats(state.record, ids, when)
    if not repeats.is_empty() {
      named = repeats.map(id => whose(state.record.pledges[id])).join("; ")
      if not await confirm_repeat(:pledges(named), when) { return }
    }

    save(ids, when) catch refusal { return @problem.show(refusal.message) }
    await on.close()
  }

  <dialog.Dialog class="mark-all" aria-labelledby="mark-all-title" on.close={on.close()}>
    <form on.submit={submit()} on.input={@problem.clear()}>
      <h2 id="mark-all-title">"Mark all as recited"</h2>
      <StrictDayField label="Recited on" usual={first_day} day={edit @typed_day}/>
      if @chosen_day is none {
        <Alert>{no_day}</Alert>
      } else if @day is none {
        <Alert>"That day hasn’t come yet. Choose today or an earlier one."</Alert>
      } else if @listed.is_empty() {
        <p class="muted">"Nothing was due by that day."</p>
      } else {
        <p id="due-title" class="muted">"These were due by then. Untick any that weren’t done."</p>
        <ul aria-labelledby="due-title">
          for id in @listed {
            <Tick id={id} is_ticked={is_ticked(id, @changed)} on.change={@changed[id] = value}/>
          }
        </ul>
      }
      <ProblemAlert problem={@problem}/>
      <footer>
        <button type="button" on.click={on.close()}>"Cancel"</button>
        <button class="primary" disabled={@ticked.is_empty()}>
          if @ticked.is_empty() {
            "Nothing to log"
          } else {
            "Log {@ticked.size.with_noun("recitation", "recitations")}"
          }
        </button>
      </footer>
    </form>
  </dialog.Dialog>
}

// The lodge no longer waits for a pledge that was handed on, so that isn't taken to be done.
fn is_ticked(id: Id, changed: Map<Id, Bool>) -> Bool {
  changed.get(id) else (state.record.pledges.get(id) is some(pledge) and not pledge.is_handed_on)
}

view Tick(id: Id, is_ticked: Bool, on.change: Bool) {
  pledge = state.record.pledges.get(id) else return

  <li>
    <label>
      <input type="checkbox" checked={is_ticked} on.change={on.change(checked)}/>
      <span class="words">
        <span class="whose">{whose(pledge)}</span>
        <small class="muted">
          "Due {locale.date(pledge.due)} "
          if pledge.is_handed_on { <span class="badge">"Handed on"</span> }
        </small>
      </span>
    </label>
  </li>
}

fn whose(pledge: Pledge) -> Text {
  "{state.record.name_of(pledge.member)}, {describe(pledge.passage, state.numbering)}"
}

fn save(ids: [Id], day: Date) {
  today = state.read_date()
  state.change(
    "{ids.size.with_noun("pledge was", "pledges were")} marked as recited.",
    it => marking.finish_all(edit it.record, ids, day, today),
    day: day,
  )
}
