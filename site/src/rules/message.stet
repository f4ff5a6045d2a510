// A message for the lodge's group chat, which says who has what and what's still open.
import time { Date }
import ./goal { Goal }
import ./lodge { Lodge }
import ./notation { describe }
import ./passage { passage_where }
import ./readings { Readings }
import ./record { Record }

// It's sent to everyone, so it goes by name, and doesn't say who is late.
pub fn compose(
  lodge: Lodge,
  readings: Readings,
  write_date: fn(Date) -> Text,
  today: Date,
) -> Text {
  (record, gathering) = (lodge.record, lodge.next_gathering(today))
  open_goal = lodge.open_goal(today)
  var lines: List<Text> = ["{lodge.name}: for the gathering on {write_date(gathering)}"]
  if open_goal is some(goal) { lines.push("{goal.title()}: {goal.name_readings()}") }
  lines.push("")
  for member in record.members_by_name() {
    for id in record.pledges_by_due() {
      pledge = record.pledges[id]
      if pledge.member != member or pledge.is_handed_on { continue }
      is_due_another_day = pledge.due != gathering and not pledge.is_late(today)
      by_when = if is_due_another_day { ", by {write_date(pledge.due)}" } else { "" }
      lines.push("{record.name_of(member)}: {describe(pledge.passage, record.numbering)}{by_when}")
    }
  }

  if lines.last() != "" { lines.push("") }
  lines.push(
    if open_goal is some(goal) { still_uncovered(goal, record) } else { still_open(readings) }
  )
  lines.join("\n")
}

fn still_open(readings: Readings) -> Text {
  (current, first_open) = (readings.completed(), readings.first_open())
  open = passage_where(quarter => first_open.get(quarter) == current)
  if open.is_empty() { return "All of reading {current + 1} is recited or pledged." }
  "Still open in reading {current + 1}: {describe(open, readings.numbering)}"
}

// The quarters that the most readings lack are those that the first reading with any gap lacks.
fn still_uncovered(goal: Goal, record: Record) -> Text {
  uncovered = goal.uncovered(record)
  most = uncovered.max() else panic("a reading has quarters")
  if most == 0 { return "All of the goal is recited or pledged." }
  open = passage_where(quarter => uncovered.get(quarter) == most)
  "Still open in reading {goal.end() - most + 1}: {describe(open, record.numbering)}"
}
