// On a phone, a proposal's + and − stay under the finger.
import test_tabs { BrowserTab, css, role, wait }
import ../rules/lodge { Lodge }
import ../rules/record { Member }
import ../rules/samples { awa_at, cheikh, january, recite }
import ./steps { blank_touch_screen, load, today }

with test_tabs

// A button shrinks a little as it's pressed, so this goes by its middle.
fn middle(tab: BrowserTab, button: Str) -> (F64, F64) {
  box = tab.bounding_box(button)
  (box.x + box.width / 2.0, box.y + box.height / 2.0)
}

// Taps the spot where a button is at first, whatever is there by then.
fn tap_in_one_place(tab: BrowserTab, button: Str, times: Int) {
  (x, y) = middle(tab, button)
  for _ in 0..times {
    page = tab.bounding_box(css("body"))
    tab.finger_down(css("body"), x - page.x, y - page.y)
    tab.finger_up()
    wait(200ms)
  }
}

fn hizb_for_awa(tab: BrowserTab) -> Text { tab.texts(css(".offer > :first-child"))[2] }

test "four taps in one place are four steps, up and then down" {
  set_time_limit(3m)
  tab = blank_touch_screen(each(320, 360, 390, 412), 800)
  tab.visit("/gathering")
  tab.scroll_by(css("h1"), 0.0, tab.bounding_box(role(:heading, "Proposals")).y - 150.0)
  wait(1s)
  before = hizb_for_awa(tab)
  tap_in_one_place(tab, "More for Awa Diop", 4)
  expect hizb_for_awa(tab) == "Hizb 5–10" and before == "Hizb 5–6"
  tap_in_one_place(tab, "Less for Awa Diop", 4)
  expect hizb_for_awa(tab) == before
}

// As Binta's amount goes from nothing to all that's open, each thing above her buttons changes: the
// forecast, the goal's verdict and its button, the heading's buttons, and her own and Awa's
// passages, which are scattered.
fn nearly_complete() -> Lodge {
  var record = awa_at(12)
  recite(edit record, cheikh, "2, 4, 6, 8, 10b, 11, 13, 15a, 16-17, 19, 21-60", today - 9)
  record.change_member(cheikh, Member { name: "Cheikh", is_resting: true })
  var lodge = Lodge { name: "Test lodge", record }
  lodge.set_goal(1, "Gamou", january(today))
  lodge
}

test "no tap on + or − moves it, whatever else it changes, at any width" {
  set_time_limit(5m)
  (width, height) = each((320, 900), (390, 1100), (412, 700), (560, 900), (940, 500), (1280, 500))
  tab = blank_touch_screen(width, height)
  load(tab, nearly_complete(), "/gathering")
  for (label, times) in [
    ("More for Binta", 10), ("Less for Binta", 13), ("Less for Awa", 6), ("More for Awa", 2),
  ] {
    tab.scroll_by(css(".shell"), 0.0, tab.bounding_box(label).y - F64(height - 160))
    wait(1s)
    spot = middle(tab, label)
    for _ in 0..times {
      tap_in_one_place(tab, label, 1)
      now = middle(tab, label)
      expect (now.0 - spot.0).abs() <= 2.0 and (now.1 - spot.1).abs() <= 2.0
    }
  }

  expect tab.texts(css(".offer > :first-child"))[1..] == ["Nothing this time", "Resting"]
}
