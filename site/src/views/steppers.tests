// On a phone, a proposal's + and − stay under the finger.
import test_tabs { BrowserTab, css, open_blank_tab, role, wait }

with test_tabs

fn phone(width: Int, height: Int) -> BrowserTab {
  tab = open_blank_tab()
  tab.add_touch_screen()
  tab.resize(width, height)
  tab
}

// Taps the spot where a button is at first, whatever is there by then.
fn tap_in_one_place(tab: BrowserTab, button: Str, times: Int) {
  spot = tab.bounding_box(button)
  for _ in 0..times {
    page = tab.bounding_box(css("body"))
    tab.finger_down(
      css("body"),
      spot.x + spot.width / 2.0 - page.x,
      spot.y + spot.height / 2.0 - page.y,
    )
    tab.finger_up()
    wait(200ms)
  }
}

fn hizb_for_awa(tab: BrowserTab) -> Text { tab.texts(css(".offer > :first-child"))[2] }

test "four taps in one place are four steps, up and then down" {
  set_time_limit(3m)
  tab = phone(each(320, 360, 390, 412), 800)
  tab.visit("/gathering")
  tab.scroll_by(css("h1"), 0.0, tab.bounding_box(role(:heading, "Proposals")).y - 150.0)
  wait(1s)
  before = hizb_for_awa(tab)
  tap_in_one_place(tab, "More for Awa Diop", 4)
  expect hizb_for_awa(tab) == "Hizb 5–10" and before == "Hizb 5–6"
  tap_in_one_place(tab, "Less for Awa Diop", 4)
  expect hizb_for_awa(tab) == before
}
