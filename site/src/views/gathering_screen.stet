// Before a gathering, proposes a passage for each member, which the secretary can adjust and then
// log as pledges.
import avatar
import locale
import time { Date }
import widgets/toasts
import ../rules/lodge { Lodge }
import ../rules/notation { amount, describe, name_readings }
import ../rules/proposals { Proposal }
import ../rules/record { Refusal }
import ../rules/shares
import ../state
import ./day_field { DayField, TypedDay }
import ./frame { Frame }
import ./goal_card { GoalCard }
import ./message_card { MessageCard }
import ./stepper { Stepper }

view GatheringScreen() at "/gathering" in Frame {
  var typed_day = TypedDay.untouched
  var headroom = 0.0
  live lodge = as_typed(@typed_day)
  live gathering = @lodge.next_gathering(state.today)
  live plan = proposals.propose(@lodge, state.readings, state.adjusted, state.today)
  live readings = proposals.readings_for(state.record, state.readings, @plan, @gathering)
  live count = @plan.count(proposal => not proposal.passage.is_empty())
  live has_lowered = state.record.members.any((id, _) => @lodge.is_lowered(id, state.today))

  fn log_pledges() {
    (plan_shown, gathering_shown) = (copy @plan, copy @gathering)

    // If midnight has just passed, this works out both of those again, for the new date.
    today = state.read_date()
    if @plan != plan_shown or @gathering != gathering_shown { return state.report(:date_changed) }

    accept(@plan, @count, @gathering, today) catch refusal { return state.report(refusal) }
    state.forget_amounts()
    @typed_day = :untouched
  }

  fn share_the_rest() {
    today = state.read_date()
    goal = @lodge.open_goal(today) else return
    state.share_the_rest(@lodge)
    left = proposals.left_uncovered(goal, state.record, @plan)
    if left == 0 { return }
    toasts.show(
      "{amount(left, state.numbering)} stays uncovered. No amount that can be raised would cover it.",
      kind: :warning,
      duration: 15s,
    )
  }

  fn reset_amounts() {
    state.update_today()
    state.forget_amounts()
    if not @has_lowered { return }
    state.change("The amounts were reset.", it => it.lowered.clear()) catch refusal {
      state.report(refusal)
    }
  }

  <title>"Gathering · {state.lodge.name}"</title>
  <header>
    <hgroup>
      <h1>"Before the gathering"</h1>
      <p>
        "The gaps, shared out to suit each member’s usual pace. Nothing is pledged until you log it."
      </p>
    </hgroup>
  </header>
  <div class="gathering" style.padding-top="{@headroom}px">
    <div class="proposals card">
      if @plan.is_empty() {
        <p class="empty">"Once the lodge has members, each will be proposed a passage here."</p>
      } else {
        <div class="heading">
          <h2>"Proposals"</h2>
          if @has_lowered or not state.adjusted.is_empty() {
            <button class="ghost" on.click={reset_amounts()}>"Reset the amounts"</button>
          }
          if @count == 0 and @plan.any(it => proposals.lowers_share(@lodge, it, state.today)) {
            <LogButton on.click={log_pledges()}>"Keep the amounts"</LogButton>
          }
          <LogButton class="primary" disabled={@count == 0} on.click={log_pledges()}>
            if @count == 0 {
              "Nothing to log"
            } else {
              "Log {@count.with_noun("pledge", "pledges")}"
            }
          </LogButton>
        </div>
        <ul aria-label="Proposals">
          for proposal in @plan {
            <ProposalRow
              proposal={proposal}
              readings={@readings[proposal.member]}
              headroom={edit @headroom}
              on.adjust={state.adjust(proposal.member, value)}
            />
          }
        </ul>
      }
    </div>
    <div class="beside">
      <div class="outlook">
        <GatheringDate day={edit @typed_day}/>
        <Forecast plan={@plan} gathering={@gathering}/>
      </div>
      <GoalCard lodge={@lodge} plan={@plan} on.share_the_rest={share_the_rest()}/>
      <MessageCard/>
    </div>
  </div>
}

// The lodge as it will be once a date that's being typed is saved, which is what the proposals go
// by.
fn as_typed(typed: TypedDay) -> Lodge {
  var lodge = copy state.lodge
  if typed is :typed(some(day)) and day >= state.today { lodge.set_gathering(day, state.today) }
  lodge
}

// Pressing it leaves the focus where it is. Leaving the date's field would save the date, and with
// that take in another tab's changes, so the proposals could change between the press and the
// click.
view LogButton(children: view(), ...button) {
  <button on.mousedown={event.prevent_default()} ...>children()</button>
}

fn accept(plan: [Proposal], count: Int, gathering: Date, today: Date) {
  done = match count {
    0 => "The amounts were kept."
    else => "Logged {count.with_noun("pledge", "pledges")}."
  }

  state.change(done, it => {
    it.set_gathering(gathering, today)
    proposals.accept(edit it, plan, today)
  }, day: gathering)
}

view ProposalRow(proposal: Proposal, readings: List<Int>, edit headroom: F64, on.adjust: Size) {
  member = state.record.members.get(proposal.member) else return
  size = proposal.passage.size

  <li>
    <avatar.Avatar name={member.name}/>
    <span class="name">{member.name}</span>
    <span class="offer">
      if size > 0 {
        <b>{describe(proposal.passage, state.numbering)}</b>
        <small class="muted">{name_readings(readings)}</small>
      } else if member.is_resting {
        <span class="muted">"Resting"</span>
      } else if shares.carried(state.record, proposal.member) > 0 {
        <span class="muted">"Has a pledge already"</span>
      } else {
        <span class="muted">"Nothing this time"</span>
      }
    </span>
    <Stepper name={member.name} size={size} headroom={edit @headroom} on.adjust={on.adjust(value)}/>
  </li>
}

// A date passes through others as it's typed or picked, so it's only saved once it's finished.
view GatheringDate(edit day: TypedDay) {
  task follow_the_record {
    restart on state.lodge.gathering

    @day = :untouched
  }

  fn submit() {
    today = state.read_date()
    set_gathering(@day.or_else(state.next_gathering), today)
  }

  fn leave() {
    today = state.read_date()
    if @day is :typed(typed) and typed != state.next_gathering { set_gathering(typed, today) }
    @day = :untouched
  }

  <form class="date" on.submit={submit()}>
    <DayField
      label="Next gathering"
      usual={state.next_gathering}
      day={edit @day}
      on.blur={leave()}
    />
    <button>"Set the date"</button>
  </form>
  if @day is :typed(some(typed)) and typed < state.today {
    <p role="alert">{Refusal.day_gone_by.message}</p>
  }
}

fn set_gathering(typed: Date?, today: Date) {
  day = typed else return
  if day < today or day == state.lodge.gathering { return }
  state.change(
    "The gathering is on {locale.date(day, :long)}.",
    it => it.set_gathering(day, today),
  ) catch refusal {
    state.report(refusal)
  }
}

view Forecast(plan: List<Proposal>, gathering: Date) {
  now = state.readings.completed()
  then = proposals.forecast(state.record, plan, gathering)
  late = state.record.pledges.count((_, pledge) => pledge.is_late(state.today))

  <div class="forecast">
    <p>"If these passages, and the pledges due by then, are all recited:"</p>
    <strong>
      match then - now {
        0 => "Reading {now + 1} will still have gaps."
        1 => "Reading {then} will be complete."
        2 => "Readings {now + 1} and {then} will be complete."
        else => "Readings {now + 1} to {then} will be complete."
      }
    </strong>
    if late > 0 {
      <p>
        "That includes "
        <a href="/pledges">{late.with_noun("late pledge", "late pledges")}</a>
        ", which you can hand on."
      </p>
    }
  </div>
}
