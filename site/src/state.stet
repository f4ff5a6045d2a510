// The lodge that's saved in this browser, and what follows from it.
import locale
import storage
import time { Date }
import extra/undo
import widgets/dialog
import widgets/toasts
import ./rules/example { example }
import ./rules/lodge { Lodge }
import ./rules/raising
import ./rules/readings { assemble }
import ./rules/record { Id, Refusal }

// The date that the screens show, which may be a second behind. So each press that goes by the date
// begins with `update_today` or `read_date`.
pub var today = local_today()

// The `:unsent` area is the one that survives a browser's being killed.
live store =
  storage.slot("lodge", example(@today), area: :unsent, on.outside_change: follow_other_tab())

// Counts the times that the record was replaced, so that other tabs hear of it. The record itself
// can't tell them, since a backup may be just like it.
live replacements =
  storage.slot("replacements", 0, shows_notice: false, on.outside_change: forget_amounts())

// A change that Undo can take back, and the words that it would name it in.
data Undoable { before: Lodge, words: Text = "", is_replacement: Bool = false }

var history = undo.History<Undoable>.new(max_steps: 30)

// The amounts that the secretary has set in this tab, and hasn't logged yet.
pub var adjusted = Map<Id, Size>()

// The members whose amounts were set by hand, and not by sharing out the rest.
var by_hand = Set<Id>()

// The reading that the latest change completed, until that's been seen.
pub var just_completed: Size? = none

pub live lodge = @store.value
pub live record = @lodge.record
pub live numbering = @record.numbering
pub live readings = assemble(@record)
pub live next_gathering = @lodge.next_gathering(@today)
pub live late_pledges = @record.pledges.count((_, pledge) => pledge.is_late(@today))

// The last reading that has anything to show, by its number on the page.
pub live last_reading = max(@readings.begun(), @lodge.goal.map(goal => goal.end()) else 0)

pub live is_untouched = @store.found is none
pub live is_unreadable = @store.is_unreadable
pub live has_save_failed = @store.has_failed
pub live can_undo = @history.can_undo()

// Saves a change as one step, and says what was done. If it's refused, nothing changes. It was
// chosen from the record that's shown, so it's refused if another tab has saved a different one.
// Undo adds `day` to what was said, so that an entry can be made again.
pub fn change(
  done: Str,
  make_change: pure fn(edit Lodge) fails Refusal,
  day: Date? = none,
  is_replacement: Bool = false,
) {
  (shown, completed) = (copy @lodge, @readings.completed())
  catch_up()
  @store.change(saved => {
    if saved != shown { fail Refusal.changed_meanwhile }
    make_change(edit saved)
  })

  var words: Text = done
  if day is some(it) { words.add(" That was for {locale.date(it)}.") }
  @history.record(Undoable { before: shown, words, is_replacement })
  if is_replacement { count_replacement() }
  @just_completed = if @readings.completed() > completed { @readings.completed() - 1 } else { none }
  offer_undo(done)
}

pub fn replace_lodge(done: Str, replacement: Lodge) {
  change(done, it => it = copy replacement, is_replacement: true)
  dismiss_completion()
}

fn count_replacement() {
  forget_amounts()
  @replacements.change(it => it += 1)
}

pub fn adjust(member: Id, quarters: Size) {
  @adjusted[member] = quarters
  @by_hand.add(member)
}

// `shown` has the gathering's date as it's typed.
pub fn share_the_rest(shown: Lodge) {
  @adjusted = raising.share_the_rest(shown, @readings, @adjusted, @by_hand, @today)
}

pub fn forget_amounts() {
  @adjusted.clear()
  @by_hand.clear()
}

// Once adding a member is undone, the next one gets the same id, and mustn't get their amount too.
fn forget_former_members() {
  members = @record.members.keys()
  @adjusted.retain((member, _) => members.has(member))
  @by_hand.retain(member => members.has(member))
}

// Takes in any save that this tab has missed, as one that the browser had frozen may. That clears
// the history.
pub fn catch_up() {
  @store.read_again()
  @replacements.read_again()
}

// Asks before a change. A yes is about the record as it was, so it doesn't count if that changes
// while the question is open. An entry's id may belong to another by then.
pub fn confirm(title: Str, detail: Str, accept: Str, is_destructive: Bool = false) -> Bool {
  asked_about = copy @lodge
  if not await dialog.confirm(
    title,
    detail: detail,
    accept: accept,
    is_destructive: is_destructive,
  ) {
    return false
  }

  if @lodge != asked_about { report(:changed_meanwhile) }
  @lodge == asked_about
}

// Tells of a refusal that has no form to be shown in.
pub fn report(refusal: Refusal) { toasts.show(refusal.message, kind: :error) }

// Only the latest change has a toast, so its button can't undo a different one.
action offer_undo(done: Text) {
  restart if running

  if await toasts.show_with_button(done, "Undo", kind: :success, duration: 6s) { step_back() }
}

pub fn undo_last_change() {
  offer_undo.stop()
  step_back()
}

fn step_back() {
  catch_up()
  var step = Undoable { before: @lodge }
  if not @history.undo(edit step) {
    return toasts.show("Another tab has changed the record, so nothing was undone.")
  }

  // `set` would write over another tab's work, if this one had stopped hearing of it after a failed
  // save. `change` never does.
  @store.change(it => it = copy step.before)
  if step.is_replacement { count_replacement() }
  forget_former_members()
  toasts.show("Undone: {step.words}", duration: 15s)
}

// Undoing after another tab has saved would erase that tab's work.
fn follow_other_tab() {
  offer_undo.stop()
  @history.clear()
  forget_former_members()
}

// A saved record that couldn't be read. The slot sets it aside at the next save.
pub fn unreadable_text() -> Text? {
  Storage.get(:unsent, if @is_unreadable { "lodge" } else { "lodge.unread" })
}

pub fn dismiss_completion() { @just_completed = none }

fn local_today() -> Date { locale.local_date(Clock.now()) else time.date(Clock.now()) }

// Brings `today` up to the device's date, and with it the screens and every live value that goes by
// the date, such as the next gathering, the proposals and the message.
pub fn update_today() {
  now = local_today()
  if now != @today { @today = now }
}

// The same, for a press that needs the date itself too.
pub fn read_date() -> Date {
  update_today()
  @today
}

// A timer stands still while the device sleeps, so one that was set for midnight could be days
// late.
task follow_the_date {
  loop {
    await sleep(1s)
    update_today()
  }
}
