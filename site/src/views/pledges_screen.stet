// The pledges that are still to be recited, from the one that's due first.
import fields
import icons { Icon }
import locale
import time { Date }
import extra/data_table
import ../rules/marking
import ../rules/notation { describe }
import ../rules/record { Id }
import ../state
import ./frame { Frame }
import ./hand_on { HandOnDialog }
import ./mark_all { MarkAllDialog }
import ./repeat_question { confirm_repeat }

data Row { id: Id, member: Text, passage: Text, due: Date, is_late: Bool, is_handed_on: Bool }

Row is fields.Fields

view PledgesScreen() at "/pledges" in Frame {
  var handing_on: Id? = none
  var marking_from: Date? = none
  live columns = [
    data_table.column("member", "Member"),
    data_table.column("passage", "Passage", sortable: false),
    data_table.column("due", "Due"),
    data_table.actions_column("Actions", width: 280),
  ]
  live table = data_table.table(rows(), row => "{row.id}", @columns)

  fn start_marking() {
    today = state.read_date()
    @marking_from = marking.latest_due(state.record, today)
  }

  fn start_handing_on(id: Id) {
    state.update_today()
    @handing_on = id
  }

  <title>"Pledges · {state.lodge.name}"</title>
  <header>
    <hgroup>
      <h1>"Pledges"</h1>
      <p>
        "A pledge counts once it’s recited. If one is handed on and both members finish it, both count."
      </p>
    </hgroup>
    if marking.latest_due(state.record, state.today) is not none {
      <button class="primary" on.click={start_marking()}>"Mark all as recited…"</button>
    }
  </header>
  <div class="card ledger">
    <data_table.Search table={@table} label="Search the pledges"/>
    <data_table.Table table={@table} label="Pledges" empty="Nothing is pledged at the moment.">
      view cell(row, field) {
        match field {
          "due" => <Due row={row}/>
          "actions" => <Actions row={row} on.hand_on={start_handing_on(row.id)}/>
          else => "{@table.cell_text(row, field)}"
        }
      }
    </data_table.Table>
    if state.record.pledges.size > 10 { <data_table.Footer table={@table}/> }
  </div>
  if @handing_on is some(id) and state.record.pledges.get(id) is some(pledge) {
    <HandOnDialog id={id} pledge={pledge} on.close={@handing_on = none}/>
  }
  if @marking_from is some(day) {
    <MarkAllDialog first_day={day} on.close={@marking_from = none}/>
  }
}

fn rows() -> List<Row> {
  record = state.record
  record.pledges_by_due().map(id => {
    pledge = record.pledges[id]
    Row {
      id,
      member: record.name_of(pledge.member),
      passage: describe(pledge.passage, record.numbering),
      due: pledge.due,
      is_late: pledge.is_late(state.today),
      is_handed_on: pledge.is_handed_on,
    }
  })
}

view Due(row: Row) {
  <span class="due">
    "{locale.date(row.due)} "
    if row.is_late { <span class="badge danger">"Late"</span> }
    if row.is_handed_on { <span class="badge">"Handed on"</span> }
  </span>
}

view Actions(row: Row, on.hand_on) {
  whose = "{row.member}, {row.passage}"

  <div class="actions">
    <button class="small" aria-label="Recited: {whose}" on.click={finish(row)}>
      <Icon name={icons.check}/>
      "Recited"
    </button>
    if not row.is_handed_on {
      <button class="small ghost" aria-label="Hand on: {whose}" on.click={on.hand_on()}>
        "Hand on"
      </button>
    }
    <button class="small ghost release" aria-label="Release: {whose}" on.click={release(row)}>
      "Release"
    </button>
  </div>
}

action finish(row: Row) {
  skip if running

  today = state.read_date()
  if state.record.pledges.get(row.id) is some(pledge)
      and state.record.has_logged(pledge.member, pledge.passage, today) {
    if not await confirm_repeat(:entry_by(pledge.member), today) { return }
  }

  state.change(
    "{row.member} recited {row.passage}.",
    it => it.record.finish(row.id, today),
  ) catch refusal {
    state.report(refusal)
  }
}

fn release(row: Row) {
  state.change(
    "{row.member} was released from {row.passage}.",
    it => it.record.release(row.id),
  ) catch refusal {
    state.report(refusal)
  }
}
