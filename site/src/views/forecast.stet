// Which readings would be complete by the gathering, if the proposals were taken up.
import time { Date }
import ../rules/notation { name_run }
import ../rules/proposals { Proposal }
import ../state

pub view Forecast(plan: List<Proposal>, gathering: Date) {
  now = state.readings.completed()
  then = proposals.forecast(state.record, plan, gathering)

  <div class="forecast">
    <p>"If these passages, and the pledges due by then, are all recited:"</p>
    <strong>
      if then == now {
        "Reading {now + 1} will still have gaps."
      } else {
        "{name_run(now, then - now)} will be complete."
      }
    </strong>
    if state.late_pledges > 0 {
      <p>
        "That includes "
        <a href="/pledges">{state.late_pledges.with_noun("late pledge", "late pledges")}</a>
        ", which you can hand on."
      </p>
    }
  </div>
}
