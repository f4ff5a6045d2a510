// Asks who is to take over a pledge.
import time { Date }
import widgets/dialog
import ../rules/notation { describe }
import ../rules/record { Id, Pledge, Refusal }
import ../rules/shares
import ../state
import ./day_field { DayField, TypedDay, no_day }
import ./member_field { MemberField }
import ./problem { Problem, ProblemAlert }

pub view HandOnDialog(id: Id, pledge: Pledge, on.close) {
  var name = ""
  var typed_due = TypedDay.untouched
  var problem = Problem()
  live due = @typed_due.or_else(state.next_gathering)
  live passage = describe(pledge.passage, state.numbering)
  live with_room = members_with_room(pledge, @due else state.next_gathering)

  fn submit() {
    today = state.read_date()
    to = state.record.member_named(@name) else return @problem.show(Refusal.no_such_member.message)
    day = copy (@due else return @problem.show(no_day))
    hand_on(id, @passage, to, day, today) catch refusal { return @problem.show(refusal.message) }
    on.close()
  }

  <dialog.Dialog aria-labelledby="hand-on-title" on.close={on.close()}>
    <form on.submit={submit()}>
      <h2 id="hand-on-title">"Hand on {@passage}"</h2>
      <p class="muted">
        "{state.record.name_of(pledge.member)} may still finish it. If both do, the second recitation is carried into the next reading."
      </p>
      if not @with_room.is_empty() {
        <div class="with-room" role="group" aria-labelledby="with-room-title">
          <p id="with-room-title">"These members have room for it, at their usual pace:"</p>
          for other in @with_room {
            <button
              type="button"
              class="small"
              aria-pressed={@name == other}
              on.click={@name = other}
            >
              {other}
            </button>
          }
        </div>
      }
      <MemberField name={edit @name}/>
      <DayField label="Due by" usual={state.next_gathering} day={edit @typed_due}/>
      <ProblemAlert problem={@problem}/>
      <footer>
        <button type="button" on.click={on.close()}>"Cancel"</button>
        <button class="primary">"Hand it on"</button>
      </footer>
    </form>
  </dialog.Dialog>
}

fn hand_on(id: Id, passage: Str, to: Id, due: Date, today: Date) {
  done = "{passage} was handed on to {state.record.name_of(to)}."
  state.change(done, it => _ = it.record.hand_on(id, to, due, today), day: due)
}

fn members_with_room(pledge: Pledge, due: Date) -> List<Text> {
  record = state.record
  record.members_by_name()
    .filter(
      id => id != pledge.member and shares.room(record, id, state.today, due) >= pledge.passage.size
    )
    .map(id => record.name_of(id))
}
