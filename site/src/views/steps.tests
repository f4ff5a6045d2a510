// Steps that the page tests share. In them, today is Monday, March 1, 2027.
import json
import test_tabs { BrowserTab, css, open_blank_tab }
import ../rules/lodge { Lodge }
import ../rules/record { Record }

// Days are counted as `samples.january` counts them.
pub const today = 60

pub fn open_with(record: Record, address: Str = "/") -> BrowserTab {
  tab = open_blank_tab()
  tab.visit("/")
  tab.store(:unsent, "lodge", json.encode(Lodge { name: "Test lodge", record }))
  tab.visit(address)
  tab
}

pub fn fill_in(tab: BrowserTab, name: Str, portions: Str) {
  tab.type("Member", name)
  tab.press("escape")
  tab.type(css("#portions"), portions)
}

pub fn log_recitation(tab: BrowserTab, name: Str, portions: Str) {
  tab.click("Recited")
  fill_in(tab, name, portions)
  tab.click("Log the recitation")
}

pub fn progress(tab: BrowserTab) -> Text { tab.texts(css(".progress")).join("") }

// The summary's lines, as in "Open: Hizb 3–60".
pub fn gaps(tab: BrowserTab) -> List<Text> {
  (states, passages) = (tab.texts(css(".gaps dt")), tab.texts(css(".gaps dd")))
  List.filled_by(states.size, i => "{states[i]}: {passages[i]}")
}

pub fn problem(tab: BrowserTab) -> Text { tab.texts(css("form [role=alert]")).join("") }
