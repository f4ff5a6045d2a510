// Every recitation, from the latest, with the reading that it counts toward.
import fields
import icons { Icon }
import locale
import time { Date }
import extra/data_table
import ../rules/notation { describe, name_readings }
import ../rules/passage { passage_where, shared }
import ../rules/record { Id, Pledge }
import ../state
import ./frame { Frame }

data Row { id: Id, day: Date, member: Text, passage: Text }

Row is fields.Fields

view LogScreen() at "/log" in Frame {
  live columns = [
    data_table.column("day", "Recited on"),
    data_table.column("member", "Member"),
    data_table.column("passage", "Passage", sortable: false),
    data_table.column("readings", "Counts toward", sortable: false, has_data: false),
    data_table.actions_column("Actions"),
  ]
  live table = data_table.table(rows(), row => "{row.id}", @columns)

  <title>"Log · {state.lodge.name}"</title>
  <header>
    <hgroup>
      <h1>"Log"</h1>
      <p>"Each quarter that’s recited counts toward one reading: the first that still lacks it."</p>
    </hgroup>
  </header>
  <div class="card ledger">
    <data_table.Search table={@table} label="Search the log"/>
    <data_table.Table table={@table} label="Recitations" empty="Nothing has been recited yet.">
      view cell(row, field) {
        match field {
          "day" => "{locale.date(row.day)}"
          "readings" => "{counted_in(row.id)}"
          "actions" => <button
            class="ghost icon small"
            aria-label="Strike out: {row.member}, {row.passage}"
            data-tip="Strike out"
            on.click={ask_to_strike(row)}
          >
            <Icon name={icons.trash}/>
          </button>
          else => "{@table.cell_text(row, field)}"
        }
      }
    </data_table.Table>
    <data_table.Footer table={@table}/>
  </div>
}

fn rows() -> List<Row> {
  record = state.record
  var found = record.recitations.map((id, it) => Row {
    id,
    day: it.day,
    member: record.name_of(it.member),
    passage: describe(it.passage, record.numbering),
  })

  found.sort_by(row => (-Int(row.day.day_number()), -row.id))
  found
}

fn counted_in(id: Id) -> Text {
  recitation = state.record.recitations.get(id) else return ""
  name_readings(state.readings.counted_in(id, recitation.passage))
}

action ask_to_strike(row: Row) {
  skip if running

  if not await state.confirm(
    "Strike out {row.member}’s {row.passage}?",
    consequence(row.id),
    "Strike it out",
    is_destructive: true,
  ) {
    return
  }

  state.change(
    "{row.member}’s {row.passage} was struck out.",
    it => it.record.strike(row.id),
  ) catch refusal {
    state.report(refusal)
  }
}

fn consequence(id: Id) -> Text {
  recitation = state.record.recitations.get(id) else return ""
  var sentences: List<Text> = ["This is for an entry that was made by mistake."]
  if not recitation.kept.is_empty() { sentences.push(what_reopens(id, recitation.kept)) }
  if state.readings.would_reopen(recitation.passage) {
    sentences.push("Reading {state.readings.completed()} will no longer be complete.")
  }

  sentences.join(" ")
}

fn what_reopens(id: Id, settled: [Pledge]) -> Text {
  reopened = state.record.reopened_by(id)
  if reopened == settled { return "The pledge that it settled will be open again." }
  if reopened.is_empty() {
    return "What it settled passes to a later entry, so no pledge will reopen."
  }

  own = reopened.filter(it => is_part_of(it, settled))
  var words: Text = if own.is_empty() {
    "What it settled passes to a later entry."
  } else {
    "The pledge that it settled will be open again for {describe_together(own)}. The rest passes to a later entry."
  }

  given_up = reopened.filter(it => not own.has(it))
  for due in Set.of(given_up.map(it => it.due)) {
    passage = describe_together(given_up.filter(it => it.due == due))
    words.add(" The pledge of {passage} for {locale.date(due)} will be open again instead.")
  }

  words
}

fn is_part_of(part: Pledge, pledges: [Pledge]) -> Bool {
  pledges.any(whole => part == Pledge { ..whole, passage: shared(whole.passage, part.passage) })
}

fn describe_together(pledges: [Pledge]) -> Text {
  describe(passage_where(quarter => pledges.any(it => it.passage.has(quarter))), state.numbering)
}
