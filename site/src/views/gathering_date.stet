// The form that sets the next gathering's date.
import locale
import time { Date }
import ../rules/lodge { Lodge }
import ../rules/record { Refusal }
import ../state
import ./day_field { DayField, TypedDay }

// A date passes through others as it's typed or picked, so it's only saved once it's finished.
pub view GatheringDate(edit day: TypedDay) {
  task follow_the_record {
    restart on state.lodge.gathering

    @day = :untouched
  }

  fn submit() {
    today = state.read_date()
    set_gathering(@day.or_else(state.next_gathering), today)
  }

  fn leave() {
    today = state.read_date()
    if @day is :typed(typed) and typed != state.next_gathering { set_gathering(typed, today) }
    @day = :untouched
  }

  <form class="date" on.submit={submit()}>
    <DayField
      label="Next gathering"
      usual={state.next_gathering}
      day={edit @day}
      on.blur={leave()}
    />
    <button>"Set the date"</button>
  </form>
  if @day is :typed(some(typed)) and typed < state.today {
    <p role="alert">{Refusal.day_gone_by.message}</p>
  }
}

fn set_gathering(typed: Date?, today: Date) {
  day = typed else return
  if day < today or day == state.lodge.gathering { return }
  state.change(
    "The gathering is on {locale.date(day, :long)}.",
    it => it.set_gathering(day, today),
  ) catch refusal {
    state.report(refusal)
  }
}

// The lodge as it will be once a date that's being typed is saved, which is what the proposals go
// by.
pub fn as_typed(typed: TypedDay) -> Lodge {
  var lodge = copy state.lodge
  if typed is :typed(some(day)) and day >= state.today { lodge.set_gathering(day, state.today) }
  lodge
}
