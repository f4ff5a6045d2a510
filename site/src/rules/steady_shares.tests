// Draws lodges that share out at each gathering, one to eight weeks apart. Nothing here knows how a
// pace is worked out: a member who recites just their share has to keep the pace that they had.
import ./lodge { Lodge }
import ./pace { usual_pace }
import ./passage { passage_where }
import ./proposals { accept, propose }
import ./readings { assemble }
import ./record { Member, Record }
import ./samples { awa, january }

type Hizb = Int where 1 <= it <= 7
type Weeks = Int where 1 <= it <= 8
type Days = Int where 7 <= it <= 56

// The days from one entry to the next, before the first gathering.
table Habit    | every_days: Int {
  newcomer     | 0
  daily        | 1
  weekly       | 7
  fortnightly  | 14
  every_fourth | 28
}

// How a share is recited. `at_once` picks one of its days, from the day that it's pledged to a week
// after it's due. `weekly` picks a weekday.
type Way = on_the_day | at_once(u8) | weekly(u8)

fn with_habit(habit: Habit, hizb: Hizb) -> Record {
  var record = Record(:hizb)
  _ = record.add_member(Member { name: "Awa" })
  if habit == :newcomer { return record }
  passage = passage_where(quarter => quarter < 4 * hizb * habit.every_days / 7)
  for ago in 0..70 by habit.every_days {
    _ = record.recite(awa, passage, january(-ago), january(0))
  }

  record
}

// Shares out on day `from` for a gathering, and has Awa recite what's proposed. Her pace is `usual`
// after each entry.
fn gather(edit record: Record, from: Int, days: Int, way: Way, usual: Int) {
  var lodge = Lodge { name: "Test lodge", record, gathering: january(from + days) }
  plan = propose(lodge, assemble(record), Map(), january(from))
  accept(edit lodge, plan, january(from))
  record = lodge.record
  share = plan[0].passage
  expect share.size >= usual * days / 7

  weeks = if way is :weekly(_) and days % 7 == 0 { days / 7 } else { 1 }
  for week in 0..weeks {
    day = january(
      from + match way {
        :at_once(pick) => Int(pick) % (days + 8)
        :weekly(pick) if days % 7 == 0 => 7 * week + 1 + Int(pick) % 7
        else => days
      }
    )

    part = share[share.size * week / weeks..share.size * (week + 1) / weeks]
    _ = record.recite(awa, passage_where(quarter => part.any(it => it == quarter)), day, day)
    expect usual_pace(record, awa) == usual
  }
}

// A daily habit is a whole hizb, so that it has no fractions of a quarter.
fn pace_of(habit: Habit, drawn: Hizb) -> Hizb {
  match habit {
    :newcomer => 1
    :daily => 7
    else => drawn
  }
}

type Run = List<(Weeks, Way)> where it.size <= 7

test "a share that's weeks ahead keeps a pace, whatever came before and however it's recited" (
  habit: Habit,
  drawn: Hizb,
  first: (Weeks, Way),
  later: Run,
) {
  set_time_limit(2m)
  hizb = pace_of(habit, drawn)
  var record = with_habit(habit, hizb), day = 0
  for (weeks, way) in [(Weeks(max(first.0, 2)), first.1)] + later {
    gather(edit record, day, 7 * weeks, way, 4 * hizb)
    day += 7 * weeks
  }
}

type Gaps = List<Weeks> where it.size <= 16

test "so does any run of gatherings, weekly ones too, that are each marked on their day" (
  drawn: Hizb,
  gaps: Gaps,
) {
  set_time_limit(2m)
  habit = each(Habit.newcomer, :weekly)
  hizb = pace_of(habit, drawn)
  var record = with_habit(habit, hizb), day = 0
  for weeks in gaps {
    gather(edit record, day, 7 * weeks, :on_the_day, 4 * hizb)
    day += 7 * weeks
  }
}

type UnevenRun = List<(Days, Way)> where it.size <= 7

// At seven hizb a week, no share is rounded.
test "so do gatherings that aren't whole weeks apart" (later: UnevenRun) {
  set_time_limit(2m)
  var record = with_habit(each(Habit.daily, :weekly), 7), day = 0
  for (days, way) in [(Days(10), Way.on_the_day)] + later {
    gather(edit record, day, days, way, 28)
    day += days
  }
}
