import ./passage { Quarter, joined, portions }

test "whole portions, halves and quarters are read by their numbers" {
  expect parse("1", :hizb) == [0, 1, 2, 3]
  expect parse("2a", :hizb) == [4, 5]
  expect parse("2B", :hizb) == [6, 7]
  expect parse("60q4", :hizb) == [239]
  expect parse("1q4-2a", :hizb) == [3, 4, 5]
  expect parse("1-30", :juz).size == 120
  expect parse("  ", :hizb).is_empty()
}

test "spacing, order and repeats make no difference" {
  typed = each("3-5", "5,4,3", " 3 – 5 ", "3;4 5,", "3-4, 4-5, 4a")
  expect parse(typed, :hizb) == portions(3, 5)
}

test "a mistake anywhere refuses the whole list" {
  expect parse("3, 61", :hizb) fails Mistake.no_such_portion(61)
  expect parse("29-31", :juz) fails Mistake.no_such_portion(31)
  expect parse("0b", :hizb) fails Mistake.no_such_portion(0)
  expect parse("9-7", :hizb) fails Mistake.backwards("9-7")
  expect parse("9b-9a", :hizb) fails Mistake.backwards("9b-9a")
}

test "nothing is guessed" {
  typed = each("12.5", "12q5", "12c", "a", "-3", "3-", "1-2-3", "+4", "99999999999999999999")
  expect parse(typed, :hizb) fails Mistake.unreadable(typed)
}

test "a stray dash doesn't reach across a comma" {
  expect parse("3-, 15", :hizb) fails Mistake.unreadable("3-")
  expect parse("3; -15", :hizb) fails Mistake.unreadable("-15")
}

fn passage_or_none(typed: Str) -> Passage? {
  parse(typed, :hizb) catch _ { return none }
}

test "a list has just what its items have, and is refused if any of them is" {
  keys: List<Text> = ["", "3", "9", "a", "-", " "]
  items = keys.flat_map(a => keys.flat_map(b => keys.map(c => "{a}{b}{c}")))
  (first, comma) = (each(items), each(",", ";"))
  for second in items {
    whole = passage_or_none("{first}{comma}{second}")
    match (passage_or_none(first), passage_or_none(second)) {
      (some(one), some(other)) => expect whole == joined(one, other)
      else => expect whole is none
    }
  }
}

test "a passage is written in as few pieces as it can be" {
  passage = parse("3, 4, 5, 7q1, 7q2, 7q3, 8, 10q2, 10q3, 12b", :hizb)
  expect shorthand(passage) == "3-5, 7a, 7q3, 8, 10q2, 10q3, 12b"
  expect describe(parse("3-5, 7b, 9q1", :juz), :juz) == "Juz 3–5, 7 (2nd half), 9 (1st quarter)"
  expect describe(passage, :hizb)
    == "Hizb 3–5, 7 (quarters 1, 2, 3), 8, 10 (quarters 2, 3), 12 (2nd half)"
}

test "shorthand reads back as the same passage" (runs: List<(Quarter, u8)>) {
  passage = passage_where(it => runs.any(((from, size)) => from <= it <= from + size % 12))
  expect parse(shorthand(passage), :hizb) == passage
}

test "no typing makes the reader panic" (typed: Text) {
  _ = parse(typed, :juz) catch _ { return }
}

test "amounts are written with fractions" {
  expect [0, 1, 2, 4, 11].map(in_portions) == ["0", "¼", "½", "1", "2¾"]
}

test "a run of three or more readings is named by its ends" {
  expect [1, 2, 3].map(count => name_run(3, count))
    == ["Reading 4", "Readings 4 and 5", "Readings 4 to 6"]
}
