// A reading's portions as numbered tiles, which are also a way to choose a passage.
import locale
import ../rules/passage { Passage, portion, shared }
import ../rules/sheet { Mark, Sheet, names_in }
import ../rules/suras { opening_sura }
import ../state

pub view Board(sheet: Sheet, chosen: Passage, on.pick: Int) {
  <section class="board" aria-label="Portions">
    for number in 1..=sheet.marks.size / 4 {
      <Tile
        number={number}
        marks={sheet.marks_of(number)}
        quarters_chosen={shared(portion(number), chosen).size}
        on.pick={on.pick(number)}
      />
    }
  </section>
}

view Tile(number: Int, marks: List<Mark>, quarters_chosen: Int, on.pick) {
  names = names_in(marks)
  title = "{state.numbering.title} {number}"

  <button
    class="tile plain"
    class.done={marks.all(mark => mark.state == :recited)}
    class.late={marks.any(mark => mark.state == :late)}
    class.untouched={names.is_empty()}
    aria-label={title}
    aria-pressed={
      if quarters_chosen == 4 { "true" } else if quarters_chosen > 0 { "mixed" } else { "false" }
    }
    data-tip={overview(marks)}
    on.click={on.pick()}
  >
    <span class="numeral">"{number}"</span>
    <span class="who">
      if names.first() is some(name) { "{name.cut(' ').0}" }
      if names.size > 1 { " +{names.size - 1}" }
    </span>
    <span class="quarters">
      for i, mark in marks key i { <i data-state={mark.state}></i> }
    </span>
  </button>
}

fn overview(marks: [Mark]) -> Text { Set.of(marks.map(describe_mark)).keys().join(". ") }

fn describe_mark(mark: Mark) -> Text {
  day = locale.date(mark.day else return "Open", :month_and_day)
  match mark.state {
    :recited => "Recited by {mark.name}, {day}"
    :pledged => "Pledged by {mark.name}, for {day}"
    :late => "Late: {mark.name}, was due {day}"
    :open => "Open"
  }
}

// The four quarters of one portion, to tick separately.
pub view QuarterPicker(sheet: Sheet, number: Int, chosen: Passage, on.pick: Passage) {
  <fieldset class="picker">
    <legend>
      "{state.numbering.title} {number} "
      <span class="muted">"opens in {opening_sura(number, state.numbering)}"</span>
    </legend>
    for i, quarter in portion(number) key quarter {
      name = ["1st", "2nd", "3rd", "4th"][i]
      <label>
        <input
          type="checkbox"
          aria-label="{name} quarter"
          checked={chosen.has(quarter)}
          on.change={on.pick([quarter])}
        />
        <span>"{name} ¼"</span>
        <span class="muted standing">{describe_mark(sheet.marks[quarter])}</span>
      </label>
    }
  </fieldset>
}
