// What becomes of a share that the secretary has lowered. The gathering is on March 8.
import test_tabs { BrowserTab, css }
import ../rules/samples { awa_at, binta, cheikh }
import ./steps { amounts, move_to_march, offers, open_with }

with test_tabs

// Awa is lowered from 3 hizb to 2, and Binta from 1 to nothing. Cheikh takes his 1.
fn lower_and_log() -> BrowserTab {
  tab = open_with(awa_at(12), "/gathering")
  tab.click("Less for Awa")
  for _ in 0..3 { tab.click("Less for Binta") }
  tab.click("Log 2 pledges")
  tab
}

test "a lowered share doesn't come back, but can be raised by hand" {
  tab = lower_and_log()
  tab.click("Readings")
  tab.click("Gathering")
  expect offers(tab) == ["Has a pledge already", "Nothing this time", "Has a pledge already"]
  tab.reload()
  expect tab.is_disabled("Nothing to log")
  tab.click("More for Binta")
  expect offers(tab)[1] == "Hizb 4 (1st quarter)"
}

test "moving the gathering ends it, even if it's moved back" {
  tab = lower_and_log()
  move_to_march(tab, 15)
  expect amounts(tab) == [4, 2, 1]
  move_to_march(tab, 8)
  expect amounts(tab) == [1, 1, 0]
}

test "undoing the logging ends it" {
  tab = lower_and_log()
  tab.click("Undo")
  expect amounts(tab) == [3, 1, 1]
  tab.reload()
  expect amounts(tab) == [3, 1, 1]
  tab.click("Pledges")
  expect tab.is_visible("Nothing is pledged at the moment.")
}

type Hizb = Int where 0 <= it <= 5
type Step = set(Hizb) | log | set_and_log(Hizb) | reset | undo | move | finish | leave | reload
type Steps = List<Step> where it.size <= 12

// What the page should have saved of Awa, who takes 3 hizb a week.
data Saved { weeks_away: Int = 1, pledges: List<Int> = [], is_lowered: Bool = false }

// `by_hand` is an amount that hasn't been logged yet.
data Model { saved: Saved = Saved {}, earlier: List<Saved> = [], by_hand: Int? = none }

fn Model.unasked(self) -> Int {
  if @saved.is_lowered { 0 } else { max(0, 3 * @saved.weeks_away - @saved.pledges.sum()) }
}

fn Model.proposed(self) -> Int { @by_hand else @unasked() }

// The buttons go from nothing to ¼, ½, 1, 1½ and 2 hizb, and then by whole ones.
fn clicks_from_nothing(hizb: Int) -> Int {
  if hizb < 2 { hizb * 3 } else { hizb + 3 }
}

// Takes a step on the page and in the model, unless there's nothing for it to do.
fn Model.follow(edit self, tab: BrowserTab, step: Step) {
  match step {
    :set(hizb) => {
      clicks = clicks_from_nothing(hizb) - clicks_from_nothing(@proposed())
      for _ in 0..clicks.abs() {
        tab.click(if clicks > 0 { "More for Awa" } else { "Less for Awa" })
        @by_hand = hizb
      }
    }
    :log => if @proposed() > 0 {
      tab.click("Log 1 pledge")
      @earlier.push(@saved)
      hizb = @proposed()
      if hizb < @unasked() { @saved.is_lowered = true }
      @saved.pledges.push(hizb)
      @by_hand = none
    }
    :set_and_log(hizb) => {
      @follow(tab, :set(hizb))
      @follow(tab, :log)
    }
    :reset => if @saved.is_lowered or @by_hand is not none {
      tab.click("Reset the amounts")
      if @saved.is_lowered { @earlier.push(@saved) }
      (@saved.is_lowered, @by_hand) = (false, none)
    }
    :undo => if @earlier.pop() is some(saved) {
      tab.click("Undo the last change")
      @saved = saved
    }
    :move => {
      @earlier.push(@saved)
      (@saved.weeks_away, @saved.is_lowered) = (3 - @saved.weeks_away, false)
      move_to_march(tab, 1 + 7 * @saved.weeks_away)
    }
    :finish => if @saved.pledges.size == 1 {
      tab.click("Pledges")
      tab.click(css(`[aria-label^="Recited: Awa"]`))
      @earlier.push(@saved)
      @saved.pledges.clear()
      @follow(tab, :leave)
    }
    :leave => {
      tab.click("Members")
      tab.click("Gathering")
      @by_hand = none
    }
    :reload => {
      tab.reload()
      (@earlier, @by_hand) = ([], none)
    }
  }
}

test "whatever the secretary does, a share stays lowered for just as long as it should" (
  first: Hizb,
  steps: Steps,
) {
  set_time_limit(2m)
  var record = awa_at(12), model = Model {}
  for other in [binta, cheikh] { record.remove_member(other) }
  tab = open_with(record, "/gathering")
  for step in [Step.set_and_log(first)] + steps {
    model.follow(tab, step)
    expect amounts(tab) == [model.proposed()]
  }
}
