// A made-up lodge, part of the way through its fourth reading, for a first visit to explore.
import time { Date }
import ./lodge { Lodge }
import ./notation
import ./passage { Passage, passage_where }
import ./record { Id, Member, Record }

// Each member's name, and the quarters that they recite in a week. They add up to half a reading.
const members: List<(Text, Int)> = [
  ("Abdoulaye Sarr", 16), ("Aïssatou Ba", 8), ("Awa Diop", 12), ("Cheikh Ndiaye", 20),
  ("Fatou Sow", 8), ("Ibrahima Fall", 12), ("Khady Gueye", 4), ("Mame Diarra Mbaye", 8),
  ("Modou Faye", 2), ("Moussa Cissé", 16), ("Ndèye Thiam", 2), ("Sokhna Niang", 12),
]

// The latest entries, as a member, a passage, and how many days from today it's dated or due.
const recited: List<(Id, Text, Int)> = [
  (4, "1-5", -8), (1, "6-9", -8), (3, "10-12", -7), (2, "13-14", -7), (10, "15-18", -7),
  (7, "19", -6), (9, "20a", -6), (12, "21-23", -6), (8, "26-27", -5), (6, "28-30", -5),
  (4, "31-35", -1), (1, "37-40", -1), (11, "41q1", -1), (12, "57-60", -1), (2, "1, 60", 0),
  (3, "44-45", 0), (10, "46, 59-60", 0),
]

const pledged: List<(Id, Text, Int)> = [
  (5, "24-25", -2), (11, "41q2", 6), (10, "47", 6), (8, "50-51", 6), (6, "53", 6),
]

pub fn example(today: Date) -> Lodge {
  record = example_record(today) catch _ { panic("the example keeps the record's rules") }
  Lodge { name: "Dahira Nourou", record, gathering: from(today, 6), is_example: true }
}

fn example_record(today: Date) -> Record {
  var record = Record(:hizb)
  for (name, _) in members { _ = record.add_member(Member { name }) }
  recite_three_readings(edit record, today)

  for (member, typed, days) in recited {
    _ = record.recite(member, notation.parse(typed, :hizb), from(today, days), today)
  }

  for (member, typed, days) in pledged {
    _ = record.pledge(
      member,
      notation.parse(typed, :hizb),
      from(today, days),
      from(today, days - 7),
    )
  }

  record
}

// For six weeks, each member takes up where the one before left off.
fn recite_three_readings(edit record: Record, today: Date) {
  var next = 0
  for week in 0..6 {
    for index, (_, pace) in members {
      passage = passage_where(quarter => (quarter - next).floor_mod(240) < pace)
      _ = record.recite(index + 1, passage, from(today, week * 7 + index / 4 - 50), today)
      next += pace
    }
  }
}

fn from(today: Date, days: Int) -> Date { today.plus_days(days) else today }
