// The panel at the top of a reading, which says how far it has come and what it lacks.
import icons { Icon }
import locale
import ../rules/notation { amount, describe, in_portions }
import ../rules/sheet { Sheet, State }
import ../state
import ./rosette { Rosette }

pub view Summary(sheet: Sheet) {
  <section class="summary" aria-label="Summary">
    <div class="picture"><Rosette sheet={sheet}/></div>
    <div class="words">
      <ReadingLinks shown={sheet.reading}/>
      <h1>"Reading {sheet.reading + 1}"</h1>
      if state.lodge.goal is some(goal) and goal.first <= sheet.reading < goal.end() {
        <p class="occasion">"{goal.title()} · {locale.date(goal.day, :long)}"</p>
      }
      if state.readings.completed_on(sheet.reading, state.record) is some(day) {
        <p class="progress">"Completed on {locale.date(day, :long)}"</p>
        <p class="reciters">"Recited by {reciters(sheet)}."</p>
      } else {
        <Progress sheet={sheet}/>
      }
    </div>
  </section>
}

pub fn reciters(sheet: Sheet) -> Text {
  var names = sheet.reciters()
  locale.sort_by(edit names, name => name)
  locale.list(names)
}

view Progress(sheet: Sheet) {
  recited = in_portions(sheet.passage(:recited).size)
  whole = amount(sheet.marks.size, state.numbering)
  how = if sheet.reading > state.readings.completed() { "carried forward" } else { "recited" }

  <p class="progress">"{recited} of {whole} {how}"</p>
  <dl class="gaps">
    for gap in [State.open, :late, :pledged] {
      passage = sheet.passage(gap)
      if passage.is_empty() { continue }
      <dt data-state={gap}>{gap.title}</dt>
      <dd>{describe(passage, state.numbering)}</dd>
    }
  </dl>
}

// Links to the readings around the one that's shown. A lodge may have hundreds.
view ReadingLinks(shown: Size) {
  completed = state.readings.completed()
  count = max(state.last_reading, completed + 1)
  first = max(0, min(shown - 2, count - 5))

  <nav aria-label="Readings">
    if first > 0 {
      <a class="back" href="/?reading={first}" aria-label="Earlier readings">
        <Icon name={icons.chevron_left}/>
      </a>
    }
    for reading in first..min(first + 5, count) {
      <a
        href="/?reading={reading + 1}"
        class.complete={reading < completed}
        aria-label="Reading {reading + 1}{if reading < completed { ", complete" } else { "" }}"
        aria-current={if reading == shown { "true" }}
      >
        "{reading + 1}"
      </a>
    }
    if shown == completed {
      <span class="tally">"{completed.with_noun("reading", "readings")} complete"</span>
    } else {
      <a class="back" href="/">"Current reading" <Icon name={icons.arrow_right}/></a>
    }
  </nav>
}
