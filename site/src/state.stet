// The lodge that's saved in this browser, and what follows from it.
import locale
import storage
import time { Date }
import ./rules/example { example }
import ./rules/readings { assemble }

pub var today = local_today()

// The `:unsent` area is the one that survives a browser's being killed.
live store = storage.slot("lodge", example(@today), area: :unsent)

pub live lodge = @store.value
pub live record = @lodge.record
pub live numbering = @record.numbering
pub live readings = assemble(@record)

fn local_today() -> Date { locale.local_date(Clock.now()) else time.date(Clock.now()) }

// A tab that's left open overnight has to notice which pledges have become late.
task follow_the_date {
  loop {
    await sleep(1m)
    @today = local_today()
  }
}
