// Passages as a secretary types them, and as a member reads them.
//
//     12      the whole of portion 12       12a, 12b       its first or second half
//     12-14   portions 12, 13 and 14        12q1 to 12q4   one of its quarters
import ./passage { Numbering, Passage, passage_where, portion_of }

pub type Mistake = unreadable(word: Text) | no_such_portion(number: Int) | backwards(word: Text)

// The quarters from `first` to `last`, with both included.
data Span { first: Int, last: Int }

// Reads a list such as "3, 7-9, 12b". A quarter that's named twice is only taken once.
pub fn parse(typed: Str, numbering: Numbering) -> Passage {
  claim if succeeds {
    every quarter in result { quarter < numbering.quarters() }
  }

  var spans = List<Span>()
  for word in respelled(typed).words() { spans.push(parse_range(word, numbering)) }

  passage_where(quarter => {
    quarter < numbering.quarters() and spans.any(span => span.first <= quarter <= span.last)
  })
}

// Leaves one word for each range, however it was spaced or punctuated. The commas go last, so that
// a dash can't join what they keep apart.
fn respelled(typed: Str) -> Text {
  spaced = typed.lower_ascii().replace("–", "-").words().list().join(" ")
  spaced.replace(" -", "-").replace("- ", "-").replace(",", " ").replace(";", " ")
}

fn parse_range(word: Str, numbering: Numbering) -> Span {
  (from, to) = word.cut('-')
  start = parse_part(from) else fail Mistake.unreadable(word)
  end = parse_part(to else from) else fail Mistake.unreadable(word)
  for span in [start, end] {
    number = span.first.floor_div(4) + 1
    if not (1 <= number <= numbering.portions) { fail Mistake.no_such_portion(number) }
  }

  if end.first < start.first or end.last < start.last { fail Mistake.backwards(word) }
  Span { first: start.first, last: end.last }
}

// The ways to name a part of one portion. The larger parts come first, since `shorthand` uses the
// first that fits.
table Part       | suffix: Str | words: Str    | first: u8 | last: u8 {
  whole          | ""          | ""            | 0         | 3
  first_half     | "a"         | "1st half"    | 0         | 1
  second_half    | "b"         | "2nd half"    | 2         | 3
  first_quarter  | "q1"        | "1st quarter" | 0         | 0
  second_quarter | "q2"        | "2nd quarter" | 1         | 1
  third_quarter  | "q3"        | "3rd quarter" | 2         | 2
  fourth_quarter | "q4"        | "4th quarter" | 3         | 3
}

fn parse_part(word: Str) -> Span? {
  for part in Part.all {
    digits = word.strip_suffix(part.suffix) else continue
    number = u16.of(digits.parse_digits(10) else continue) else continue
    start = (Int(number) - 1) * 4
    return Span { first: start + part.first, last: start + part.last }
  }

  none
}

// A run of whole portions, or a part of just one.
data Piece { first: Int, last: Int, part: Part }

fn pieces(passage: Passage) -> List<Piece> {
  var found = List<Piece>(), next = 0
  for quarter in passage {
    if quarter < next { continue }
    (number, part) = (portion_of(quarter), largest_part_from(quarter, passage))
    next = quarter + 1 + Int(part.last) - Int(part.first)
    if part == :whole
        and found.last() is some(run)
        and run.part == :whole
        and run.last == number - 1 {
      found[found.size - 1].last = number
    } else {
      found.push(Piece { first: number, last: number, part })
    }
  }

  found
}

fn largest_part_from(quarter: Int, passage: Passage) -> Part {
  start = quarter - quarter % 4
  for part in Part.all {
    if start + part.first != quarter { continue }
    if passage.count(it => quarter <= it <= start + part.last) > part.last - part.first {
      return part
    }
  }

  panic("a quarter is a part by itself")
}

fn Piece.numbers(self, dash: Str) -> Text {
  if @first == @last { "{@first}" } else { "{@first}{dash}{@last}" }
}

// Writes a passage in the way that `parse` reads.
pub fn shorthand(passage: Passage) -> Text {
  pieces(passage).map(piece => "{piece.numbers("-")}{piece.part.suffix}").join(", ")
}

// Writes a passage in words, as in "Hizb 7–9, 12 (2nd half)".
pub fn describe(passage: Passage, numbering: Numbering) -> Text {
  var words = List<Text>()
  for _, parts in pieces(passage).group_by(piece => piece.first) {
    words.push(match parts {
      [piece] if piece.part == :whole => piece.numbers("–")
      [piece] => "{piece.first} ({piece.part.words})"
      else => list_quarters(parts[0].first, passage)
    })
  }

  "{numbering.title} {words.join(", ")}"
}

fn list_quarters(number: Int, passage: Passage) -> Text {
  places =
    passage.filter(quarter => portion_of(quarter) == number).map(quarter => "{quarter % 4 + 1}")
  "{number} (quarters {places.join(", ")})"
}

// Writes a count of quarters as a number of portions, as in "2¾".
pub fn in_portions(quarters: Int) -> Text {
  fraction = ["", "¼", "½", "¾"][quarters % 4]
  if 0 < quarters < 4 { "{fraction}" } else { "{quarters / 4}{fraction}" }
}

// The same with its unit, as in "2¾ hizb".
pub fn amount(quarters: Int, numbering: Numbering) -> Text {
  "{in_portions(quarters)} {numbering.name}"
}

// Names readings by their numbers on the page, as in "Readings 4 and 5".
pub fn name_readings(readings: [Int]) -> Text {
  numbers = readings.map(reading => "{reading + 1}")
  if numbers.size < 2 { return "Reading {numbers.join("")}" }
  "Readings {numbers[..numbers.size - 1].join(", ")} and {numbers[numbers.size - 1]}"
}

// Names the `count` readings that begin with `first`, as in "Reading 4" or "Readings 4 to 6".
pub fn name_run(first: Int, count: Int) -> Text {
  match count {
    1 => name_readings([first])
    2 => name_readings([first, first + 1])
    else => "Readings {first + 1} to {first + count}"
  }
}

pub fn Mistake.explain(self, numbering: Numbering) -> Text {
  match self {
    :unreadable(word) => "“{word}” isn’t a portion. Write 12, 12-14, 12a or 12q3."
    :no_such_portion(number) =>
      "There’s no {numbering.name} {number}. They go from 1 to {numbering.portions}."
    :backwards(word) => "“{word}” runs backwards. Put the earlier portion first."
  }
}
