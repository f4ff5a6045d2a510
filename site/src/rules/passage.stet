// How the Quran is divided for sharing out. A lodge numbers its portions by hizb or by juz, and the
// smallest part that anyone takes is a quarter of a portion.

pub table Numbering | title: Str | portions: Int {
  hizb              | "Hizb"     | 60
  juz               | "Juz"      | 30
}

// How many quarters make a complete reading.
pub fn Numbering.quarters(self) -> Int {
  claim result == if self == :hizb { 240 } else { 120 }

  @portions * 4
}

// A quarter's place in a reading, counted from 0. Portion 1 has quarters 0 to 3.
pub type Quarter = Int where 0 <= it < 240

// Any choice of quarters, in order and without repeats. They needn't be next to each other.
pub type Passage = List<Quarter> where every i in 1..it.size { it[i - 1] < it[i] }

// The passage that has each quarter that `is_in` picks.
pub fn passage_where(is_in: pure fn(Int) -> Bool) -> Passage {
  claim every quarter: Quarter { result.has(quarter) == is_in(quarter) }

  var quarters = List<Quarter>()
  for quarter in 0..240 {
    if is_in(quarter) { quarters.push(quarter) }
  }

  quarters
}

// The number of the portion that a quarter is in, as people count them.
pub fn portion_of(quarter: Int) -> Int { quarter / 4 + 1 }

pub fn portions(first: Int, last: Int) -> Passage {
  passage_where(quarter => first <= portion_of(quarter) <= last)
}

pub fn portion(number: Int) -> Passage { portions(number, number) }

pub fn shared(a: Passage, b: [Quarter]) -> Passage { a.filter(quarter => b.has(quarter)) }

pub fn without(a: Passage, b: [Quarter]) -> Passage { a.filter(quarter => not b.has(quarter)) }

pub fn joined(a: Passage, b: Passage) -> Passage {
  passage_where(quarter => a.has(quarter) or b.has(quarter))
}

// Takes `part` out if all of it is there, and otherwise puts all of it in.
pub fn toggled(passage: Passage, part: Passage) -> Passage {
  if without(part, passage).is_empty() { without(passage, part) } else { joined(passage, part) }
}

// Adds one to the count of each of a passage's quarters.
pub fn tally(edit counts: List<Int>, passage: Passage) {
  require counts.size <= 240
  claim counts.size == old counts.size
  claim every it in 0..counts.size { counts[it] == (old counts)[it] + Int(passage.has(it)) }

  for quarter in passage { counts[quarter] += 1 }
}

// For each quarter of a reading, how many of the passages have it.
pub fn times_in(passages: [Passage], numbering: Numbering) -> List<Int> {
  claim result.size == numbering.quarters()
  claim every quarter in 0..result.size { result[quarter] == passages.count(it => it.has(quarter)) }

  var counts = List.filled(numbering.quarters(), 0)
  for passage in passages { tally(edit counts, passage) }

  counts
}

expect portion(2) == [4, 5, 6, 7]
expect portions(1, 60).size == 240
expect toggled([0, 5], portion(2)) == [0, 4, 5, 6, 7]
expect toggled(portions(1, 2), portion(1)) == portion(2)
