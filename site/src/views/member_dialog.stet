// Changes one member's name and pace.
import widgets/dialog
import ../rules/notation { amount }
import ../rules/pace
import ../rules/record { Id, Member, Pace }
import ../state
import ./problem { Problem, ProblemAlert }

const paces: List<Pace> = [1, 2, 4, 6, 8, 12, 16, 20, 28, 40, 60, 120, 240]

pub view MemberDialog(id: Id, member: Member, on.close) {
  var name = member.name
  var asked: Pace? = member.pace
  var is_resting = member.is_resting
  var problem = Problem()

  fn save() {
    (who, changed) = (copy id, Member { name: @name, pace: @asked, is_resting: @is_resting })
    state.change(
      "{changed.name.trim()} was updated.",
      it => it.record.change_member(who, changed),
    ) catch refusal {
      return @problem.show(refusal.message)
    }

    on.close()
  }

  fn remove() {
    who = copy id
    state.change("{member.name} was removed.", it => it.record.remove_member(who)) catch refusal {
      return @problem.show(refusal.message)
    }

    on.close()
  }

  <dialog.Dialog aria-labelledby="member-title" on.close={on.close()}>
    <form on.submit={save()}>
      <h2 id="member-title">{member.name}</h2>
      <label>"Name" <input autocomplete="off" value={edit @name}/></label>
      <label>
        "Usual pace"
        <select value={edit @asked}>
          <option value="">{learned_pace(id)}</option>
          for quarters in paces if quarters <= state.numbering.quarters() {
            <option value="{quarters}">"{amount(quarters, state.numbering)} a week"</option>
          }
        </select>
      </label>
      <label>
        <input type="checkbox" checked={edit @is_resting}/>"Resting: propose nothing for now"
      </label>
      <ProblemAlert problem={@problem}/>
      <footer>
        if not state.record.has_entries(id) {
          <button
            type="button"
            class="ghost danger"
            style.margin-inline-end="auto"
            on.click={remove()}
          >
            "Remove"
          </button>
        }
        <button type="button" on.click={on.close()}>"Cancel"</button>
        <button class="primary">"Save"</button>
      </footer>
    </form>
  </dialog.Dialog>
}

fn learned_pace(id: Id) -> Text {
  match pace.logged_pace(state.record, id) {
    some(quarters) => "Follow the log: about {amount(quarters, state.numbering)} a week"
    none => "Follow the log, starting at {amount(pace.newcomer_pace(state.numbering), state.numbering)} a week"
  }
}
