// The goal for the gathering, and the way to set one.
import locale
import unicode
import widgets/dialog
import ../rules/goal { Count, Goal }
import ../rules/lodge { Lodge }
import ../rules/notation { amount }
import ../rules/proposals { Proposal }
import ../state
import ./problem { Problem, ProblemAlert }

// `lodge` has the gathering's date as it's typed.
pub view GoalCard(lodge: Lodge, plan: List<Proposal>, on.share_the_rest) {
  var is_editing = false
  live open = lodge.open_goal(state.today)

  fn start_editing() {
    state.update_today()
    @is_editing = true
  }

  <div class="goal card stack">
    if lodge.goal is some(goal) {
      <h2>{goal.title()}</h2>
      <p class="aim">"{goal.name_readings()}, by {locale.date(goal.day, :long)}"</p>
      if @open is none {
        <Outcome goal={goal}/>
      } else {
        <Progress goal={goal} plan={plan} on.share_the_rest={on.share_the_rest()}/>
      }
    } else {
      <h2>"A goal"</h2>
      <p class="muted">
        "If the lodge has been asked for readings by this gathering, plan for them."
      </p>
    }
    <div class="row">
      <button class="edit small" on.click={start_editing()}>
        if @open is not none {
          "Change the goal"
        } else if lodge.goal is not none {
          "Set a new goal"
        } else {
          "Set a goal"
        }
      </button>
      if lodge.goal is not none {
        <button class="ghost small" on.click={remove()}>"Remove the goal"</button>
      }
    </div>
  </div>
  if @is_editing {
    // It starts over if another tab changes the goal, or else saving would put the old one back.
    <GoalDialog key={@open} open={@open} on.close={@is_editing = false}/>
  }
}

view Progress(goal: Goal, plan: List<Proposal>, on.share_the_rest) {
  live cover = goal.cover(state.record)
  live left = proposals.left_uncovered(goal, state.record, plan)

  <dl class="cover">
    <div><dt>"Recited"</dt><dd>{with_unit(@cover.recited)}</dd></div>
    <div><dt>"Pledged in time"</dt><dd>{with_unit(@cover.pledged)}</dd></div>
    <div><dt>"Uncovered"</dt><dd>{with_unit(@cover.uncovered)}</dd></div>
  </dl>
  <EarlierGaps goal={goal} quarters={@cover.earlier}/>
  <p class="verdict" role="status">
    if @cover.is_met() {
      "The goal is met."
    } else if @cover.uncovered == 0 {
      "The goal is covered, but it isn’t met until the pledges are recited."
    } else if @left == 0 {
      "The proposals cover the goal."
    } else {
      "The proposals leave {with_unit(@left)} uncovered."
    }
  </p>
  if @left > 0 {
    <button on.click={on.share_the_rest()}>"Share out the rest"</button>
  }
}

view Outcome(goal: Goal) {
  live cover = goal.cover(state.record)

  <p class="verdict">
    if @cover.is_met() {
      "The goal was met."
    } else {
      "The goal wasn’t met, with {with_unit(@cover.missing())} missing."
    }
  </p>
  <EarlierGaps goal={goal} quarters={@cover.earlier}/>
}

view EarlierGaps(goal: Goal, quarters: Int) {
  if quarters == 0 { return }
  <p class="earlier muted">
    "That includes {with_unit(quarters)} still needed before reading {goal.first + 1}."
  </p>
}

fn with_unit(quarters: Int) -> Text { amount(quarters, state.numbering) }

fn remove() {
  state.change("The goal was removed.", it => it.goal = none) catch refusal {
    state.report(refusal)
  }
}

view GoalDialog(open: Goal?, on.close) {
  var typed_count: Text = "{open?.count else 1}"
  var typed_occasion: Text = open?.occasion else ""
  var problem = Problem()

  fn save() {
    count = parse_count(@typed_count)
      else return @problem.show("Enter a whole number of readings, from 1 to 99.")

    occasion: Text = unicode.trim(@typed_occasion)
    today = state.read_date()
    state.change(
      "The goal is {count.with_noun("reading", "readings")}.",
      it => it.set_goal(count, occasion, today),
    ) catch refusal {
      return @problem.show(refusal.message)
    }

    on.close()
  }

  <dialog.Dialog aria-labelledby="goal-title" on.close={on.close()}>
    <form on.submit={save()}>
      <h2 id="goal-title">"A goal for {locale.date(state.next_gathering, :long)}"</h2>
      <p class="muted">
        "It counts from reading {(open?.first else state.readings.completed()) + 1}."
      </p>
      <label>
        "Number of readings"
        <input
          inputmode="numeric"
          autocomplete="off"
          value={edit @typed_count}
          on.input={@problem.clear()}
        />
      </label>
      <label>"Occasion (optional)" <input autocomplete="off" value={edit @typed_occasion}/></label>
      <ProblemAlert problem={@problem}/>
      <footer>
        <button type="button" on.click={on.close()}>"Cancel"</button>
        <button class="primary">"Save the goal"</button>
      </footer>
    </form>
  </dialog.Dialog>
}

fn parse_count(typed: Str) -> Count? { Count.of(try unicode.trim(typed).to_int()) }
