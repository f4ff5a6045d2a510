import test_tabs { BrowserTab, css, open_tab }
import ./rules/samples { binta, recite, three_members }
import ./views/steps { gaps, log_recitation, open_with, save_unheard, saved_in, today }

with test_tabs

fn binta_recites_unheard(tab: BrowserTab) {
  var newer = saved_in(tab)
  recite(edit newer.record, binta, "2", today)
  save_unheard(tab, newer)
}

test "Undo doesn't erase an entry that this tab hadn't heard of" {
  tab = open_with(three_members())
  log_recitation(tab, "Awa", "1")
  binta_recites_unheard(tab)
  tab.click(each("Undo", "Undo the last change"))
  expect saved_in(tab).record.recitations.size == 2 and gaps(tab) == ["Open: Hizb 3–60"]
  expect tab.is_visible("Another tab has changed the record, so nothing was undone.")
}

test "nor does a later change, or undoing that" {
  tab = open_with(three_members())
  log_recitation(tab, "Awa", "1")
  binta_recites_unheard(tab)
  log_recitation(tab, "Cheikh", "3")
  expect gaps(tab) == ["Open: Hizb 4–60"]
  tab.click("Undo the last change")
  expect gaps(tab) == ["Open: Hizb 3–60"] and tab.is_disabled("Undo the last change")
}

test "if the browser can't save, Undo still takes back just the last change" {
  tab = open_with(three_members())
  tab.set_storage_full(true)
  log_recitation(tab, "Awa", "1")
  log_recitation(tab, "Binta", "2")
  tab.click("Undo the last change")
  expect gaps(tab) == ["Open: Hizb 2–60"]
}

test "Undo in a tab that couldn't save doesn't erase what another tab has saved since" {
  tab = open_with(three_members())
  other = open_tab("/")
  tab.set_storage_full(true)
  log_recitation(tab, "Awa", "1")
  tab.set_storage_full(false)
  log_recitation(other, "Binta", "2")
  tab.click("Undo the last change")
  expect gaps(other) == ["Open: Hizb 1, 3–60"] and saved_in(tab).record.recitations.size == 1
}

test "if a member has gone meanwhile, none of the proposals is logged" {
  tab = open_with(three_members(), "/gathering")
  var newer = saved_in(tab)
  newer.record.remove_member(binta)
  save_unheard(tab, newer)
  tab.click("Log 3 pledges")
  expect tab.is_visible(Refusal.changed_meanwhile.message) and saved_in(tab) == newer
  expect tab.texts(css(".offer > :first-child")).all(offer => offer.starts_with("Hizb"))
}

// What happens in one of two tabs. `add_unsaved` is while the browser's storage is full.
type Step = add | add_unsaved | undo | reload
type Steps = List<(Bool, Step)> where it.size <= 8

fn names_saved(tab: BrowserTab, mark: Str) -> List<Text> {
  saved_in(tab).record.members.values().map(it => it.name).filter(it => it.ends_with(mark))
}

// Adding a member is the quickest change to make. Each tab puts its own mark on the names.
test "whatever is done in one tab, what the other has saved stays as it is" (steps: Steps) {
  set_time_limit(10m)
  tabs = [open_with(three_members(), "/members"), open_tab("/members")]
  for turn, (is_first, step) in steps {
    (tab, mark, other_mark) = if is_first { (tabs[0], "x", "y") } else { (tabs[1], "y", "x") }
    theirs = names_saved(tab, other_mark)
    tab.set_storage_full(step == :add_unsaved)
    match step {
      :add | :add_unsaved => {
        tab.type("New member’s name", "{turn}{mark}")
        tab.press("enter")
      }
      :undo => if tab.is_enabled("Undo the last change") { tab.click("Undo the last change") }
      :reload => tab.reload()
    }

    expect names_saved(tab, other_mark) == theirs
  }
}
