// The lodge's members, by name. No amounts are shown side by side here, so nobody is compared.
import avatar
import icons { Icon }
import ../rules/notation { describe }
import ../rules/record { Id, Member }
import ../state
import ./frame { Frame }
import ./member_dialog { MemberDialog }
import ./problem { Problem, ProblemAlert }

view MembersScreen() at "/members" in Frame {
  var editing: Id? = none

  <title>"Members · {state.lodge.name}"</title>
  <header>
    <hgroup>
      <h1>"Members"</h1>
      <p>"Choose someone to change their name or their pace, or to let them rest."</p>
    </hgroup>
  </header>
  <NewMemberForm/>
  if state.record.members.is_empty() {
    <p class="empty">
      "Add each member who takes part. Then the Gathering screen will share out the first reading."
    </p>
  }
  <ul class="members">
    for id in state.record.members_by_name() {
      <li><MemberCard id={id} on.edit={@editing = id}/></li>
    }
  </ul>
  if @editing is some(id) and state.record.members.get(id) is some(member) {
    // It starts over if another tab changes them, or else Save would put the old details back.
    <MemberDialog key={(id, member)} id={id} member={member} on.close={@editing = none}/>
  }
}

view NewMemberForm() {
  var name = ""
  var problem = Problem()

  fn add() {
    member = Member { name: @name }
    state.change(
      "{member.name.trim()} was added.",
      it => _ = it.record.add_member(member),
    ) catch refusal {
      return @problem.show(refusal.message)
    }

    @name = ""
  }

  <form class="new-member" on.submit={add()}>
    <input
      aria-label="New member’s name"
      placeholder="New member’s name"
      autocomplete="off"
      value={edit @name}
      on.input={@problem.clear()}
    />
    <button class="primary"><Icon name={icons.plus}/>"Add"</button>
    <ProblemAlert problem={@problem}/>
  </form>
}

view MemberCard(id: Id, on.edit) {
  member = state.record.members.get(id) else return
  pledged = state.record.awaited_from(id)

  <button class="member plain card" aria-label="Edit {member.name}" on.click={on.edit()}>
    <avatar.Avatar name={member.name}/>
    <span class="about">
      <b>{member.name}</b>
      <small class="muted">
        if not pledged.is_empty() {
          "Has pledged {describe(pledged, state.numbering)}"
        } else if member.is_resting {
          "Resting"
        } else {
          "Free for a portion"
        }
      </small>
    </span>
  </button>
}
