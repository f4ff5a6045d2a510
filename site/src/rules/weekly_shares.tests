// The shares that are proposed when the gathering is less than a week away.
import ./lodge { Lodge }
import ./passage { passage_where }
import ./proposals { Proposal, accept, propose }
import ./readings { assemble }
import ./record { Id, Member, Pace, Record }
import ./samples { awa, awa_at, binta, cheikh, january, pledge, recite, three_members }

// March 1 and March 4, as `january` counts.
const monday = 60
const thursday = 63

fn lodge_of(record: Record, gathering: Int) -> Lodge {
  Lodge { name: "Test lodge", record, gathering: january(gathering) }
}

fn plan_on(day: Int, lodge: Lodge) -> List<Proposal> {
  propose(lodge, assemble(lodge.record), Map(), january(day))
}

fn quarters_for(member: Id, plan: [Proposal]) -> Int {
  plan.filter(it => it.member == member).sum(it => it.passage.size)
}

// Shares out ahead of a gathering, and has everyone recite their share on its day.
fn gather(edit record: Record, gathering: Int, days_ahead: Int) -> List<Proposal> {
  var lodge = lodge_of(record, gathering)
  plan = plan_on(gathering - days_ahead, lodge)
  accept(edit lodge, plan, january(gathering - days_ahead))
  for id in lodge.record.pledges.keys() { lodge.record.finish(id, january(gathering)) }
  record = lodge.record
  plan
}

test "shares that are proposed on Mondays for Thursdays are the same in the twelfth week" {
  var record = three_members()
  for weeks_ago in 1..=8 { recite(edit record, awa, "1-7", thursday - 7 * weeks_ago) }
  for week in 0..12 {
    plan = gather(edit record, thursday + 7 * week, 3)
    expect [awa, binta].map(member => quarters_for(member, plan)) == [28, 4]
  }
}

test "a member who recites daily is proposed the days that are left" {
  var record = three_members()
  for ago in 0..14 { recite(edit record, cheikh, "{ago + 1}", monday - ago) }
  expect quarters_for(cheikh, plan_on(monday, lodge_of(record, thursday))) == 16
}

// Awa takes 7 hizb a week, and recited 2 on February 27, for a pledge that was due on `due`.
fn hizb_after_two(due: Int?, is_carrying_one: Bool, gathering: Int) -> Int {
  var record = awa_at(28)
  if due is some(day) { pledge(edit record, awa, "1-2", day) }
  recite(edit record, awa, "1-2", monday - 2)
  if is_carrying_one { pledge(edit record, awa, "9", thursday) }
  quarters_for(awa, plan_on(monday, lodge_of(record, gathering))) / 4
}

test "what's been recited in the week comes off, unless it was due before then" {
  expect hizb_after_two(thursday - 7, false, thursday) == 7
  expect hizb_after_two(thursday - 6, false, thursday) == 5
  expect hizb_after_two(none, false, thursday) == 5
  expect hizb_after_two(none, true, thursday) == 4
  expect hizb_after_two(none, false, monday) == 1
}

test "only the quarters that were overdue are let off, and only that week's days count" {
  var record = awa_at(28)
  pledge(edit record, awa, "1", thursday - 7)
  pledge(edit record, awa, "2", thursday)
  recite(edit record, awa, "1-2", monday)
  recite(edit record, awa, "3", thursday - 6)
  recite(edit record, awa, "4-6", thursday - 7)
  recite(edit record, binta, "7-9", monday)
  expect quarters_for(awa, plan_on(monday, lodge_of(record, thursday))) == 20
}

test "a later gathering still goes by the days that are left, and resting still means nothing" {
  var record = awa_at(28)
  recite(edit record, awa, "1-2", monday)
  expect [6, 7, 8].map(away => quarters_for(awa, plan_on(monday, lodge_of(record, monday + away))))
    == [28, 28, 36]
  record.change_member(awa, Member { name: "Awa", pace: 28, is_resting: true })
  expect quarters_for(awa, plan_on(monday, lodge_of(record, thursday))) == 0
}

type DaysAhead = Int where 1 <= it <= 7
type Weeks = List<DaysAhead> where it.size <= 12
type WeeksOfHabit = Int where 1 <= it <= 9

test "a steady weekly habit keeps its share, however far ahead each week's is proposed" (
  quarters: Pace,
  habit: WeeksOfHabit,
  weeks: Weeks,
) {
  var record = three_members()
  for weeks_ago in 1..=habit {
    day = january(thursday - 7 * weeks_ago)
    _ = record.recite(awa, passage_where(quarter => quarter < quarters), day, day)
  }

  usual = quarters_for(awa, plan_on(thursday - 7, lodge_of(record, thursday)))
  expect quarters - 4 < usual <= quarters
  for week, days_ahead in weeks {
    expect quarters_for(awa, gather(edit record, thursday + 7 * week, days_ahead)) == usual
  }
}
