// Which readings would be complete by the gathering, if the proposals were taken up.
import time { Date }
import ../rules/proposals { Proposal }
import ../state

pub view Forecast(plan: List<Proposal>, gathering: Date) {
  now = state.readings.completed()
  then = proposals.forecast(state.record, plan, gathering)
  late = state.record.pledges.count((_, pledge) => pledge.is_late(state.today))

  <div class="forecast">
    <p>"If these passages, and the pledges due by then, are all recited:"</p>
    <strong>
      match then - now {
        0 => "Reading {now + 1} will still have gaps."
        1 => "Reading {then} will be complete."
        2 => "Readings {now + 1} and {then} will be complete."
        else => "Readings {now + 1} to {then} will be complete."
      }
    </strong>
    if late > 0 {
      <p>
        "That includes "
        <a href="/pledges">{late.with_noun("late pledge", "late pledges")}</a>
        ", which you can hand on."
      </p>
    }
  </div>
}
