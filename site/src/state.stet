// The lodge that's saved in this browser, and what follows from it.
import locale
import storage
import time { Date }
import extra/undo
import widgets/dialog
import widgets/toasts
import ./rules/example { example }
import ./rules/lodge { Lodge }
import ./rules/record { Refusal }
import ./rules/readings { assemble }

pub var today = local_today()

// The `:unsent` area is the one that survives a browser's being killed.
live store =
  storage.slot("lodge", example(@today), area: :unsent, on.outside_change: forget_history())

var history = undo.History<Lodge>.new(max_steps: 30)

// The reading that the latest change completed, until that's been seen.
pub var just_completed: Size? = none

pub live lodge = @store.value
pub live record = @lodge.record
pub live numbering = @record.numbering
pub live readings = assemble(@record)
pub live next_gathering = @lodge.next_gathering(@today)
pub live is_untouched = @store.found is none
pub live is_unreadable = @store.is_unreadable
pub live has_save_failed = @store.has_failed
pub live can_undo = @history.can_undo()

// Saves a change as one step, and says what was done. If it's refused, nothing changes. It was
// chosen from the record that's shown, so it's refused if another tab has saved a different one.
pub fn change(done: Str, make_change: pure fn(edit Lodge) fails Refusal) {
  (shown, completed) = (copy @lodge, @readings.completed())
  catch_up()
  @store.change(saved => {
    if saved != shown { fail Refusal.changed_meanwhile }
    make_change(edit saved)
  })

  @history.record(shown)
  @just_completed = if @readings.completed() > completed { @readings.completed() - 1 } else { none }
  offer_undo(done)
}

pub fn replace_lodge(done: Str, replacement: Lodge) {
  change(done, it => it = copy replacement)
  dismiss_completion()
}

// Takes in any save that this tab has missed, as one that the browser had frozen may. That clears
// the history.
pub fn catch_up() { @store.read_again() }

// Asks before a change. A yes is about the record as it was, so it doesn't count if that changes
// while the question is open. An entry's id may belong to another by then.
pub fn confirm(title: Str, detail: Str, accept: Str, is_destructive: Bool = false) -> Bool {
  asked_about = copy @lodge
  if not await dialog.confirm(
    title,
    detail: detail,
    accept: accept,
    is_destructive: is_destructive,
  ) {
    return false
  }

  if @lodge != asked_about { report(:changed_meanwhile) }
  @lodge == asked_about
}

// Tells of a refusal that has no form to be shown in.
pub fn report(refusal: Refusal) { toasts.show(refusal.message, kind: :error) }

// Only the latest change has a toast, so its button can't undo a different one.
action offer_undo(done: Text) {
  restart if running

  if await toasts.show_with_button(done, "Undo", kind: :success, duration: 6s) { step_back() }
}

pub fn undo_last_change() {
  offer_undo.stop()
  step_back()
}

fn step_back() {
  catch_up()
  var earlier = copy @lodge
  if not @history.undo(edit earlier) {
    return toasts.show("Another tab has changed the record, so nothing was undone.")
  }

  // `set` would write over another tab's work, if this one had stopped hearing of it after a failed
  // save. `change` never does.
  @store.change(it => it = copy earlier)
  toasts.show("The last change was undone.", duration: 3s)
}

// Undoing after another tab has saved would erase that tab's work.
fn forget_history() {
  offer_undo.stop()
  @history.clear()
}

// A saved record that couldn't be read. The slot sets it aside at the next save.
pub fn unreadable_text() -> Text? {
  Storage.get(:unsent, if @is_unreadable { "lodge" } else { "lodge.unread" })
}

pub fn dismiss_completion() { @just_completed = none }

fn local_today() -> Date { locale.local_date(Clock.now()) else time.date(Clock.now()) }

// A tab that's left open overnight has to notice which pledges have become late.
task follow_the_date {
  loop {
    await sleep(1m)
    @today = local_today()
  }
}
