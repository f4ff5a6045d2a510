// The page is left open as March 1 ends.
import test_tabs { BrowserTab, css, wait }
import ../rules/lodge { Lodge }
import ../rules/samples { awa, awa_at, january, pledge, three_members }
import ./calendar { wait_until }
import ./deeds { Deed, ready_lodge }
import ./steps { amounts, choose, fill_in, open_lodge, pledges, saved_in, today }

with test_tabs

// The page is opened at an odd time, so that none of its timers is due in the first half second of
// March 2.
const before_midnight = "23:59:30.700"

// The date has changed, and the page has had no chance to notice.
const just_after = "00:00:00.050"

fn due_today() -> Lodge {
  var record = three_members()
  pledge(edit record, awa, "5", today)
  Lodge { name: "Test lodge", record }
}

fn days_logged(tab: BrowserTab) -> List<Text> {
  saved_in(tab).record.recitations.values().map(it => "{it.day}")
}

test "the screens catch up within two seconds of midnight" {
  wait_until("2027-03-01", at: before_midnight)
  tab = open_lodge(due_today(), "/pledges")
  expect pledges(tab) == ["Awa Hizb 5 Mar 1, 2027"]
  wait_until("2027-03-02", at: "00:00:02")
  expect pledges(tab) == ["Awa Hizb 5 Mar 1, 2027 Late"]
  tab.click("Readings")
  expect tab.value("Recited on") == "2027-03-02"
}

test "a pledge's own Recited logs it for the day on which it's pressed" {
  wait_until("2027-03-01", at: before_midnight)
  tab = open_lodge(due_today(), "/pledges")
  wait_until("2027-03-02", at: each(just_after, "00:00:15"))
  tab.click("Recited: Awa, Hizb 5")
  expect days_logged(tab) == ["2027-03-02"]
}

test "the form logs for the new day, unless another was typed" {
  typed = each("", "2027-03-02", "2027-02-20")
  wait_until("2027-03-01", at: before_midnight)
  tab = open_lodge(due_today(), "/")
  fill_in(tab, "Awa", "5")
  if typed != "" { tab.type("Recited on", typed) }
  wait_until("2027-03-02", at: just_after)
  tab.click("Log the recitation")
  expect days_logged(tab) == [if typed == "" { "2027-03-02" } else { typed }]
}

test "a day that's typed stays, though it's the old one or all that's in the form" {
  (kind, field, day) = each(
    ("Recited", "Recited on", "2027-02-20"),
    ("Recited", "Recited on", "2027-03-01"),
    ("Pledged", "Due by", "2027-03-08"),
  )

  wait_until("2027-03-01", at: before_midnight)
  tab = open_lodge(due_today(), "/")
  tab.click(kind)
  for typed in ["2027-02-10", day] { tab.type(field, typed) }
  tab.focus(css("#portions"))
  wait_until("2027-03-02", at: "00:02:00")
  expect tab.value(field) == day
}

test "so does a date for the gathering that isn't saved yet" {
  wait_until("2027-03-01", at: before_midnight)
  tab = open_lodge(due_today(), "/gathering")
  tab.type("Next gathering", "2027-03-20")
  wait_until("2027-03-02", at: "00:02:00")
  tab.press("enter")
  expect saved_in(tab).gathering == january(today + 19)
}

test "so does one that's half typed, key by key" {
  set_time_limit(2m)
  (address, field) = each(("/", "Recited on"), ("/gathering", "Next gathering"))
  wait_until("2027-03-01", at: before_midnight)
  tab = open_lodge(due_today(), address)
  tab.press_in(field, "backspace")
  expect tab.value(field) == ""
  for key in ["0", "4", "1", "5", "2", "0"] { tab.press(key) }
  wait_until("2027-03-02", at: "00:00:30")
  for key in ["2", "8"] { tab.press(key) }
  expect tab.value(field) == "2028-04-15"
}

test "proposals that the new day has changed are shown before they're logged" {
  lodge = Lodge { name: "Test lodge", record: awa_at(28), gathering: january(today + 9) }
  wait_until("2027-03-01", at: before_midnight)
  tab = open_lodge(lodge, "/gathering")
  expect amounts(tab)[0] == 10
  wait_until("2027-03-02", at: just_after)
  tab.click("Log 3 pledges")
  expect saved_in(tab) == lodge and tab.has_text(css(".toasts"), "The date has changed")
  expect amounts(tab)[0] == 9
  wait(1s)
  tab.click("Log 3 pledges")
  expect saved_in(tab).record.awaited_from(awa).size == 36
}

test "each change that's made just after midnight is what it would be once the page had caught up" {
  set_time_limit(5m)
  deed = each(Deed.all)
  wait_until("2027-03-01", at: before_midnight)
  prompt = open_lodge(ready_lodge(), deed.address)
  patient = open_lodge(ready_lodge(), deed.address, browser: "another")
  (last_step, _) = (deed.prepare(prompt), deed.prepare(patient))
  wait_until("2027-03-02", at: just_after)
  prompt.click(last_step)
  wait_until("2027-03-02", at: "00:02:00")
  patient.click(last_step)
  expect saved_in(prompt) == saved_in(patient) and saved_in(prompt) != ready_lodge()
}

// The other things that go by the date.
type Press =
  | set_goal
  | move_gathering
  | share_the_rest
  | mark_all
  | hand_on
  | copy_message
  | back_up

// Takes every step but the last, and returns the label that's left to click.
fn Press.prepare(self, tab: BrowserTab) -> Text {
  tab.click(if self is :mark_all | :hand_on { "Pledges" } else { "Gathering" })
  match self {
    :set_goal => {
      tab.click("Change the goal")
      "Save the goal"
    }
    :move_gathering => {
      tab.type("Next gathering", "2027-03-15")
      "Set the date"
    }
    :share_the_rest => "Share out the rest"
    :mark_all => "Mark all as recited…"
    :hand_on => "Hand on: Awa, Hizb 5"
    :copy_message => "Copy the message"
    :back_up => {
      choose(tab, "Back up or restore…")
      "Download a backup"
    }
  }
}

fn outcome(tab: BrowserTab) -> (Lodge, Text, Text?, List<Text>) {
  (saved_in(tab), tab.screen(), tab.copied(), tab.downloads().map(it => it.name))
}

// The goal is for March 2, and so is one of Awa's pledges.
test "so is what's shown, copied or downloaded" {
  set_time_limit(5m)
  press = each(Press.all)
  var lodge = Lodge { ..due_today(), gathering: january(today + 1) }
  lodge.set_goal(1, "Gamou", january(today))
  pledge(edit lodge.record, awa, "6", today + 1)
  pledge(edit lodge.record, awa, "7", today)
  wait_until("2027-03-01", at: before_midnight)
  prompt = open_lodge(lodge, "/")
  patient = open_lodge(lodge, "/", browser: "another")
  (last_step, _) = (press.prepare(prompt), press.prepare(patient))
  wait_until("2027-03-02", at: just_after)
  prompt.click(last_step)
  at_once = outcome(prompt)
  wait_until("2027-03-02", at: "00:02:00")
  patient.click(last_step)
  expect at_once == outcome(patient)
}
