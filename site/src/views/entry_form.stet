// The form in which the secretary logs what a member has recited or pledged.
import time { Date }
import ../rules/gap { gaps_for }
import ../rules/notation { describe, shorthand }
import ../rules/passage { Passage }
import ../rules/proposals
import ../rules/readings { placing }
import ../rules/record { Id, Refusal }
import ../rules/shares
import ../state
import ./day_field { DayField, TypedDay, no_day }
import ./member_field { MemberField }
import ./problem { Problem, ProblemAlert }
import ./repeat_question { confirm_repeat }

// The form keeps a day for each kind of entry.
data Days { recited_on: TypedDay = :untouched, due: TypedDay = :untouched }

pub view EntryForm(edit typed: Text, children: view(), on.logged) {
  var is_pledge = false
  var name = ""
  var days = Days {}
  var days_of_last_entry = Days {}
  var problem = Problem()
  live member = state.record.member_named(@name)
  live passage = chosen(@typed)
  live day = if @is_pledge {
    @days.due.or_else(state.next_gathering)
  } else {
    @days.recited_on.or_else(state.today)
  }

  // A day that was typed for an earlier entry isn't kept for a new day's first.
  task follow_the_date {
    restart on state.today, state.next_gathering

    if not (@name.is_blank() and @typed.is_blank()) { return }
    if @days.recited_on == @days_of_last_entry.recited_on { @days.recited_on = :untouched }
    if @days.due == @days_of_last_entry.due { @days.due = :untouched }
    @days_of_last_entry = Days {}
  }

  task withdraw_the_problem {
    restart on @is_pledge, @name, @typed, @days

    @problem.clear()
  }

  action submit() {
    skip if running

    state.update_today()
    chosen_day = copy @day

    // What's typed means the same in a newer record, but there it may be a repeat.
    state.catch_up()
    who = copy (@member else return @problem.show(Refusal.no_such_member.message))
    what = notation.parse(@typed, state.numbering) catch mistake {
      return @problem.show(mistake.explain(state.numbering))
    }

    when = chosen_day else return @problem.show(no_day)
    if not @is_pledge and state.record.has_logged(who, what, when) {
      if not await confirm_repeat(:entry_by(who), when) { return }
    }

    save(who, what, when, @is_pledge) catch refusal { return @problem.show(refusal.message) }
    (@name, @typed) = ("", "")
    @days_of_last_entry = @days
    await on.logged()

    // This readies the next entry, but on a phone it would bring up the keyboard over the tiles.
    if Window.matches_media("(pointer: fine)") { Window.focus("member") }
  }

  <form class="entry card" aria-labelledby="entry-title" on.submit={submit()}>
    <h2 id="entry-title">"Log a portion"</h2>
    <div class="segmented" role="group" aria-label="Kind of entry">
      <button type="button" aria-pressed={not @is_pledge} on.click={@is_pledge = false}>
        "Recited"
      </button>
      <button type="button" aria-pressed={@is_pledge} on.click={@is_pledge = true}>
        "Pledged"
      </button>
    </div>
    <MemberField name={edit @name}/>
    if @member is some(id) {
      if @is_pledge {
        <Offer
          member={id}
          due={@day else state.next_gathering}
          on.take={@typed = shorthand(value)}
        />
      } else {
        <OwnPledges member={id} on.take={@typed = shorthand(value)}/>
      }
    }
    <div class="field">
      <label>
        "{state.numbering.title} numbers"
        <input
          id="portions"
          autocomplete="off"
          autocapitalize="off"
          spellcheck="false"
          aria-describedby="portions-hint"
          value={edit @typed}
        />
      </label>
      <small id="portions-hint" class="muted">
        "Such as "
        <b>"7, 12-14"</b>
        ". Halves are "
        <b>"12a"</b>
        " and "
        <b>"12b"</b>
        ", and quarters "
        <b>"12q1"</b>
        " to "
        <b>"12q4"</b> "."
      </small>
    </div>
    children()
    if @is_pledge {
      <DayField label="Due by" usual={state.next_gathering} day={edit @days.due}/>
    } else {
      <DayField label="Recited on" usual={state.today} day={edit @days.recited_on}/>
    }
    if @day is some(day) {
      <Placing passage={@passage} day={day} is_pledge={@is_pledge}/>
    }
    <ProblemAlert problem={@problem}/>
    <button class="primary">
      if @is_pledge { "Log the pledge" } else { "Log the recitation" }
    </button>
  </form>
}

// The passage that's been typed so far. A mistake is only pointed out when the form is sent.
pub fn chosen(typed: Str) -> Passage {
  notation.parse(typed, state.numbering) catch _ { return [] }
}

fn save(member: Id, passage: Passage, day: Date, is_pledge: Bool) {
  today = state.read_date()
  name = state.record.members.get(member)?.name else fail Refusal.no_such_member
  words = describe(passage, state.numbering)
  if is_pledge {
    state.change(
      "{name} pledged {words}.",
      it => _ = it.record.pledge(member, passage, day, today),
      day: day,
    )
  } else {
    state.change(
      "{name} recited {words}.",
      it => _ = it.record.recite(member, passage, day, today),
      day: day,
    )
  }
}

// The most needed passage that a member has room for.
view Offer(member: Id, due: Date, on.take: Passage) {
  share = shares.share(state.record, member, state.today, due, state.next_gathering)
  gaps = gaps_for(state.lodge, state.readings, due, state.today)
  offer = proposals.most_needed(gaps.map(gap => gap.rank(0)), share)

  if offer.is_empty() {
    <p class="suggestions muted">
      if state.record.members[member].is_resting {
        "They’re resting, so nothing is proposed."
      } else {
        "At their usual pace, there’s nothing more to propose by that day."
      }
    </p>
  } else {
    <p class="suggestions">
      "Most needed, at their pace:"
      <button type="button" class="small" on.click={on.take(offer)}>
        {describe(offer, state.numbering)}
      </button>
    </p>
  }
}

view OwnPledges(member: Id, on.take: Passage) {
  pledges = state.record.pledges
  theirs = state.record.pledges_by_due().filter(id => pledges[id].member == member)

  if theirs.is_empty() { return }
  <p class="suggestions">
    "They pledged:"
    for id in theirs {
      <button type="button" class="small" on.click={on.take(pledges[id].passage)}>
        {describe(pledges[id].passage, state.numbering)}
      </button>
    }
  </p>
}

// Says which reading each part of the passage would go to.
view Placing(passage: Passage, day: Date, is_pledge: Bool) {
  live places = state.readings.places(state.record, day, is_pledge)

  if passage.is_empty() { return }
  <ul class="placing" aria-label="Where it goes">
    for (reading, part) in placing(@places, passage) key reading {
      <li>
        <b>{describe(part, state.numbering)}</b>
        if is_pledge {
          " will be awaited for reading {reading + 1}."
        } else if reading <= state.readings.completed() {
          " counts toward reading {reading + 1}."
        } else {
          " is carried into reading {reading + 1}."
        }
      </li>
    }
  </ul>
}
