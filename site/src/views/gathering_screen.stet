// Before a gathering, proposes a passage for each member, which the secretary can adjust and then
// log as pledges.
import avatar
import time { Date }
import widgets/toasts
import ../rules/lodge { Lodge }
import ../rules/notation { amount, describe, name_readings }
import ../rules/proposals { Proposal }
import ../rules/record { Member }
import ../rules/shares
import ../state
import ./day_field { TypedDay }
import ./forecast { Forecast }
import ./frame { Frame }
import ./gathering_date { GatheringDate, as_typed }
import ./goal_card { GoalCard }
import ./message_card { MessageCard }
import ./stepper { Stepper }

view GatheringScreen() at "/gathering" in Frame {
  var typed_day = TypedDay.untouched

  // The pixels of space at the top, which the steppers use to keep their place.
  var headroom = 0.0
  live lodge = as_typed(@typed_day)
  live gathering = @lodge.next_gathering(state.today)
  live plan = proposals.propose(@lodge, state.readings, state.adjusted, state.today)
  live readings = proposals.readings_for(state.record, state.readings, @plan, @gathering)
  live count = @plan.count(proposal => not proposal.passage.is_empty())
  live has_lowered = state.record.members.any((id, _) => @lodge.is_lowered(id, state.today))

  fn log_pledges() {
    (plan_shown, gathering_shown) = (copy @plan, copy @gathering)

    // If midnight has just passed, this works out both of those again, for the new date.
    today = state.read_date()
    if @plan != plan_shown or @gathering != gathering_shown { return state.report(:date_changed) }

    accept(@plan, @count, @gathering, today) catch refusal { return state.report(refusal) }
    state.forget_amounts()
    @typed_day = :untouched
  }

  fn share_the_rest() {
    today = state.read_date()
    goal = @lodge.open_goal(today) else return
    state.share_the_rest(@lodge)
    left = proposals.left_uncovered(goal, state.record, @plan)
    if left == 0 { return }
    toasts.show(
      "{amount(left, state.numbering)} stays uncovered. No amount that can be raised would cover it.",
      kind: :warning,
      duration: 15s,
    )
  }

  fn reset_amounts() {
    state.update_today()
    state.forget_amounts()
    if not @has_lowered { return }
    state.change("The amounts were reset.", it => it.lowered.clear()) catch refusal {
      state.report(refusal)
    }
  }

  <title>"Gathering · {state.lodge.name}"</title>
  <header>
    <hgroup>
      <h1>"Before the gathering"</h1>
      <p>
        "The gaps, shared out to suit each member’s usual pace. Nothing is pledged until you log it."
      </p>
    </hgroup>
  </header>
  <div class="gathering" style.padding-top="{@headroom}px">
    <div class="proposals card">
      if @plan.is_empty() {
        <p class="empty">"Once the lodge has members, each will be proposed a passage here."</p>
      } else {
        <div class="heading">
          <h2>"Proposals"</h2>
          if @has_lowered or not state.adjusted.is_empty() {
            <button class="ghost" on.click={reset_amounts()}>"Reset the amounts"</button>
          }
          if @count == 0 and @plan.any(it => proposals.lowers_share(@lodge, it, state.today)) {
            <LogButton on.click={log_pledges()}>"Keep the amounts"</LogButton>
          }
          <LogButton class="primary" disabled={@count == 0} on.click={log_pledges()}>
            if @count == 0 {
              "Nothing to log"
            } else {
              "Log {@count.with_noun("pledge", "pledges")}"
            }
          </LogButton>
        </div>
        <ul aria-label="Proposals">
          for proposal in @plan {
            member = state.record.members.get(proposal.member) else continue
            <ProposalRow member={member} proposal={proposal} readings={@readings[proposal.member]}>
              <Stepper
                name={member.name}
                size={proposal.passage.size}
                headroom={edit @headroom}
                on.adjust={state.adjust(proposal.member, value)}
              />
            </ProposalRow>
          }
        </ul>
      }
    </div>
    <div class="beside">
      <div class="outlook">
        <GatheringDate day={edit @typed_day}/>
        <Forecast plan={@plan} gathering={@gathering}/>
      </div>
      <GoalCard lodge={@lodge} plan={@plan} on.share_the_rest={share_the_rest()}/>
      <MessageCard/>
    </div>
  </div>
}

// Pressing it leaves the focus where it is. Leaving the date's field would save the date, and with
// that take in another tab's changes, so the proposals could change between the press and the
// click.
view LogButton(children: view(), ...button) {
  <button on.mousedown={event.prevent_default()} ...>children()</button>
}

fn accept(plan: [Proposal], count: Int, gathering: Date, today: Date) {
  done = match count {
    0 => "The amounts were kept."
    else => "Logged {count.with_noun("pledge", "pledges")}."
  }

  state.change(done, it => {
    it.set_gathering(gathering, today)
    proposals.accept(edit it, plan, today)
  }, day: gathering)
}

view ProposalRow(member: Member, proposal: Proposal, readings: List<Int>, children: view()) {
  <li>
    <avatar.Avatar name={member.name}/>
    <span class="name">{member.name}</span>
    <span class="offer">
      if not proposal.passage.is_empty() {
        <b>{describe(proposal.passage, state.numbering)}</b>
        <small class="muted">{name_readings(readings)}</small>
      } else if member.is_resting {
        <span class="muted">"Resting"</span>
      } else if shares.carried(state.record, proposal.member) > 0 {
        <span class="muted">"Has a pledge already"</span>
      } else {
        <span class="muted">"Nothing this time"</span>
      }
    </span>
    children()
  </li>
}
