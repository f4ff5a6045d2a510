// What becomes of a share that the secretary has lowered. The gathering is on March 8.
import json
import test_tabs { BrowserTab, css, open_tab }
import ../rules/lodge { Lodge }
import ../rules/samples { awa_at, binta, cheikh, january }
import ./calendar { wait_until }
import ./steps { amounts, fill_in, move_to_march, offers, open_with, take_to_phone, today }

with test_tabs

// Awa is lowered from 3 hizb to 2, and Binta from 1 to nothing. Cheikh takes his 1.
fn lower_and_log() -> BrowserTab {
  tab = open_with(awa_at(12), "/gathering")
  tab.click("Less for Awa")
  for _ in 0..3 { tab.click("Less for Binta") }
  tab.click("Log 2 pledges")
  tab
}

test "a lowered share doesn't come back, but can be raised by hand" {
  tab = lower_and_log()
  tab.click("Readings")
  tab.click("Gathering")
  expect offers(tab) == ["Has a pledge already", "Nothing this time", "Has a pledge already"]
  tab.reload()
  expect tab.is_disabled("Nothing to log")
  tab.click("More for Binta")
  expect offers(tab)[1] == "Hizb 4 (1st quarter)"
}

test "a lowered share can be kept though it leaves no pledge to log" {
  tab = open_with(awa_at(4), "/gathering")
  for name in ["Awa", "Binta", "Cheikh"] {
    expect not tab.is_visible("Keep the amounts")
    for _ in 0..3 { tab.click("Less for {name}") }
  }

  tab.click("Keep the amounts")
  tab.reload()
  expect tab.is_disabled("Nothing to log") and not tab.is_visible("Keep the amounts")
}

test "moving the gathering ends it, even if it's moved back" {
  tab = lower_and_log()
  move_to_march(tab, 15)
  expect amounts(tab) == [4, 2, 1]
  move_to_march(tab, 8)
  expect amounts(tab) == [1, 1, 0]
}

test "typing the same date again doesn't end it" {
  tab = open_with(awa_at(12), "/gathering")
  move_to_march(tab, 15)
  tab.click("Less for Awa")
  tab.click("Log 3 pledges")
  move_to_march(tab, 15)
  expect amounts(tab) == [0, 0, 0]
}

test "undoing the logging ends it" {
  tab = lower_and_log()
  tab.click("Undo")
  expect amounts(tab) == [3, 1, 1]
  tab.reload()
  expect amounts(tab) == [3, 1, 1]
  tab.click("Pledges")
  expect tab.is_visible("Nothing is pledged at the moment.")
}

test "it lasts through the gathering's day, and is gone for the next gathering" {
  wait_until("2027-03-01", at: "23:59:00")
  record = awa_at(12)
  lodge = Lodge { name: "Test lodge", record, gathering: january(today), lowered: Set.of([binta]) }
  tab = open_tab("/gathering")
  tab.store(:unsent, "lodge", json.encode(lodge))
  expect tab.is_visible("Reset the amounts")
  wait_until("2027-03-02", at: "00:01:00")
  expect amounts(tab) == [3, 1, 1] and not tab.is_visible("Reset the amounts")
  tab.click("Log 3 pledges")
  expect not tab.is_visible("Reset the amounts")
}

test "a backup takes it to another device" {
  tab = lower_and_log()
  phone = take_to_phone(tab)
  expect amounts(phone) == [0, 0, 0] and phone.is_disabled("Nothing to log")
}

test "another tab sees it, and can reset it" {
  tab = lower_and_log()
  other = open_tab("/gathering")
  expect other.is_disabled("Nothing to log")
  other.click("Reset the amounts")
  expect amounts(tab) == [1, 1, 0] and amounts(other) == [1, 1, 0]
}

test "the pledge form still goes by the member's usual pace" {
  tab = lower_and_log()
  tab.click("Readings")
  tab.click("Pledged")
  fill_in(tab, "Binta", "")
  expect tab.texts(css(".suggestions button")) == ["Hizb 4"]
}

type Hizb = Int where 0 <= it <= 5
type Step = set(Hizb) | log | set_and_log(Hizb) | reset | undo | move | finish | leave | reload
type Steps = List<Step> where it.size <= 12

// What the page should have saved of Awa, who takes 3 hizb a week.
data Saved { weeks_away: Int = 1, pledges: List<Int> = [], is_lowered: Bool = false }

// `earlier` has what Undo goes back to. `by_hand` isn't logged yet.
data Model { saved: Saved = Saved {}, earlier: List<Saved> = [], by_hand: Int? = none }

fn Model.remember(edit self) { @earlier.push(@saved) }

fn Model.unasked(self) -> Int {
  if @saved.is_lowered { 0 } else { max(0, 3 * @saved.weeks_away - @saved.pledges.sum()) }
}

fn Model.proposed(self) -> Int { @by_hand else @unasked() }

// The buttons go from nothing to ¼, ½, 1, 1½ and 2 hizb, and then by whole ones.
fn clicks_from_nothing(hizb: Int) -> Int {
  if hizb < 2 { hizb * 3 } else { hizb + 3 }
}

// Takes a step on the page and in the model, unless there's nothing for it to do.
fn Model.follow(edit self, tab: BrowserTab, step: Step) {
  match step {
    :set(hizb) => {
      clicks = clicks_from_nothing(hizb) - clicks_from_nothing(@proposed())
      for _ in 0..clicks.abs() {
        tab.click(if clicks > 0 { "More for Awa" } else { "Less for Awa" })
        @by_hand = hizb
      }
    }
    :log => if @proposed() > 0 or @unasked() > 0 {
      @remember()
      hizb = @proposed()
      tab.click(if hizb > 0 { "Log 1 pledge" } else { "Keep the amounts" })
      if hizb < @unasked() { @saved.is_lowered = true }
      if hizb > 0 { @saved.pledges.push(hizb) }
      @by_hand = none
    }
    :set_and_log(hizb) => {
      @follow(tab, :set(hizb))
      @follow(tab, :log)
    }
    :reset => if @saved.is_lowered or @by_hand is not none {
      tab.click("Reset the amounts")
      if @saved.is_lowered { @remember() }
      (@saved.is_lowered, @by_hand) = (false, none)
    }
    :undo => if @earlier.pop() is some(saved) {
      tab.click("Undo the last change")
      @saved = saved
    }
    :move => {
      @remember()
      (@saved.weeks_away, @saved.is_lowered) = (3 - @saved.weeks_away, false)
      move_to_march(tab, 1 + 7 * @saved.weeks_away)
    }
    :finish => if @saved.pledges.size == 1 {
      @remember()
      tab.click("Pledges")
      tab.click(css(`[aria-label^="Recited: Awa"]`))
      @saved.pledges.clear()
      @follow(tab, :leave)
    }
    :leave => {
      tab.click("Members")
      tab.click("Gathering")
    }
    :reload => {
      tab.reload()
      (@earlier, @by_hand) = ([], none)
    }
  }
}

test "whatever the secretary does, a share stays lowered for just as long as it should" (
  first: Hizb,
  steps: Steps,
) {
  set_time_limit(10m)
  var record = awa_at(12), model = Model {}
  for other in [binta, cheikh] { record.remove_member(other) }
  tab = open_with(record, "/gathering")
  for step in [Step.set_and_log(first)] + steps {
    model.follow(tab, step)
    expect amounts(tab) == [model.proposed()]
  }
}
