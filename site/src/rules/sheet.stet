// One reading laid out for the page, with a mark for each quarter.
import time { Date }
import ./passage { Passage, passage_where }
import ./readings { Readings, Standing }
import ./record { Record }

pub table State | title: Str {
  recited       | "Recited"
  pledged       | "Pledged"
  late          | "Late"
  open          | "Open"
}

// `name` is whoever recited or pledged the quarter, and `day` is when it was recited or is due.
pub data Mark { state: State, name: Text = "", day: Date? = none }

pub data Sheet { reading: Size, marks: List<Mark> }

pub fn lay_out(record: Record, readings: Readings, reading: Size, today: Date) -> Sheet {
  count = readings.numbering.quarters()
  marks =
    List.filled_by(count, quarter => mark_for(readings.standing(reading, quarter), record, today))
  Sheet { reading, marks }
}

fn mark_for(standing: Standing, record: Record, today: Date) -> Mark {
  match standing {
    :recited(id) => {
      recitation = record.recitations[id]
      Mark { state: :recited, name: record.name_of(recitation.member), day: recitation.day }
    }
    :pledged(id) => {
      pledge = record.pledges[id]
      state = if pledge.is_late(today) { State.late } else { :pledged }
      Mark { state, name: record.name_of(pledge.member), day: pledge.due }
    }
    :open => Mark { state: :open }
  }
}

pub fn Sheet.passage(self, state: State) -> Passage {
  passage_where(quarter => @marks.get(quarter)?.state == state)
}

pub fn Sheet.is_complete(self) -> Bool { @marks.all(mark => mark.state == :recited) }

pub fn Sheet.marks_of(self, portion: Int) -> List<Mark> { @marks[portion * 4 - 4..portion * 4] }

// Everyone who has recited for this reading, in no particular order.
pub fn Sheet.reciters(self) -> List<Text> {
  names_in(@marks.filter(mark => mark.state == :recited))
}

pub fn names_in(marks: [Mark]) -> List<Text> {
  var names = List<Text>()
  for mark in marks {
    if mark.state != :open and not names.has(mark.name) { names.push(mark.name) }
  }

  names
}
