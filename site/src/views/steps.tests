// Steps that the page tests share. Today is Monday, March 1, 2027, until a test moves on by
// calendar.tests.
import json
import test_tabs { BrowserTab, css, in_row, open_blank_tab, open_tab }
import ../rules/goal { Count }
import ../rules/lodge { Lodge }
import ../rules/proposals
import ../rules/readings { assemble }
import ../rules/record { Record }
import ../rules/samples { awa, binta, cheikh, hizb, january, three_members }

// Days are counted as `samples.january` counts them.
pub const today = 60

pub fn open_with(record: Record, address: Str = "/") -> BrowserTab {
  open_lodge(Lodge { name: "Test lodge", record }, address)
}

// With a goal that's set today, for the gathering on March 8.
pub fn open_with_goal(record: Record, count: Count, address: Str = "/gathering") -> BrowserTab {
  var lodge = Lodge { name: "Test lodge", record }
  lodge.set_goal(count, "Gamou", january(today))
  open_lodge(lodge, address)
}

// A goal of one reading for March 8, shared out and logged today. Binta has pledged Hizb 1–20,
// Cheikh 21–40 and Awa 41–60.
pub fn gamou() -> Lodge {
  var lodge = Lodge { name: "Test lodge", record: three_members() }
  lodge.set_goal(1, "Gamou", january(today))
  twenty_each = Map.of([awa, binta, cheikh], member => (member, Size(80)))
  plan = proposals.propose(lodge, assemble(lodge.record), twenty_each, january(today))
  proposals.accept(edit lodge, plan, january(today))
  lodge
}

pub fn open_lodge(saved: Lodge, address: Str, browser: Str = "tab") -> BrowserTab {
  tab = open_blank_tab(browser: browser)
  load(tab, saved, address)
  tab
}

// Saves a lodge in a tab's browser, and visits a screen.
pub fn load(tab: BrowserTab, saved: Lodge, address: Str) {
  tab.visit("/")
  tab.store(:unsent, "lodge", json.encode(saved))
  tab.visit(address)
}

pub fn blank_touch_screen(width: Int, height: Int) -> BrowserTab {
  tab = open_blank_tab()
  tab.add_touch_screen()
  tab.resize(width, height)
  tab
}

pub fn saved_in(tab: BrowserTab) -> Lodge {
  json.try_decode<Lodge>(tab.stored(:unsent, "lodge") else "") else panic("a lodge was saved")
}

// A tab that the browser has frozen doesn't hear of what another tab saves.
pub fn save_unheard(tab: BrowserTab, newer: Lodge) {
  tab.store(:unsent, "lodge", json.encode(newer), is_heard: false)
}

// Follows the top bar's link to a screen, unless it's the one that's shown.
pub fn go_to(tab: BrowserTab, address: Str) {
  if tab.address() != address {
    tab.click(css("nav[aria-label=Screens] a[href='{address}']"))
  }
}

pub fn fill_in(tab: BrowserTab, name: Str, portions: Str) {
  tab.type("Member", name)
  tab.press("escape")
  tab.type(css("#portions"), portions)
}

pub fn log_recitation(tab: BrowserTab, name: Str, portions: Str) {
  tab.click("Recited")
  fill_in(tab, name, portions)
  tab.click("Log the recitation")
}

// Logs a recitation for a day such as "2027-03-08". If that completes a reading, this closes the
// dialog that says so, and returns its heading.
pub fn recite_on(tab: BrowserTab, name: Str, portions: Str, day: Str) -> ignorable Text {
  go_to(tab, "/")
  tab.type("Recited on", day)
  log_recitation(tab, name, portions)
  heading = tab.texts(css("#completion-title")).join("")
  if heading != "" { tab.click("Continue") }
  heading
}

// Strikes out an entry such as "Awa, Hizb 5", and returns what the question said would follow.
// `dated` tells apart two that are alike, as in "Feb 27, 2027".
pub fn strike(tab: BrowserTab, entry: Str, dated: Str = "") -> ignorable Text {
  go_to(tab, "/log")
  button = "Strike out: {entry}"
  tab.click(if dated == "" { button } else { in_row(dated, button) })
  said = tab.texts(css("dialog p")).join("")
  tab.click("Strike it out")
  said
}

// The rows of the Log, as in "Mar 1, 2027 Awa Hizb 5 Reading 1".
pub fn entries(tab: BrowserTab) -> List<Text> {
  go_to(tab, "/log")
  tab.texts(css("tbody tr"))
}

// The rows of the Pledges table without their buttons, as in "Awa Hizb 5 Mar 1, 2027 Late".
pub fn pledges(tab: BrowserTab) -> List<Text> {
  go_to(tab, "/pledges")
  tab.texts(css("tbody tr:has(.due)")).map(row => row.cut_text(" Recited").0)
}

pub fn progress(tab: BrowserTab) -> Text { tab.texts(css(".progress")).join("") }

// The summary's lines, as in "Open: Hizb 3–60".
pub fn gaps(tab: BrowserTab) -> List<Text> {
  (states, passages) = (tab.texts(css(".gaps dt")), tab.texts(css(".gaps dd")))
  List.filled_by(states.size, i => "{states[i]}: {passages[i]}")
}

pub fn problem(tab: BrowserTab) -> Text { tab.texts(css("form [role=alert]")).join("") }

pub fn offers(tab: BrowserTab) -> List<Text> { tab.texts(css(".offer > :first-child")) }

// How many hizb each member is proposed, where they're all whole ones.
pub fn amounts(tab: BrowserTab) -> List<Int> {
  offers(tab).map(offer => match offer.strip_prefix("Hizb ") {
    some(numbers) => hizb(numbers.replace("–", "-")).size / 4
    none => 0
  })
}

pub fn forecast(tab: BrowserTab) -> Text { tab.texts(css(".forecast strong")).join("") }

// Copies the message for the lodge's chat, which has to be the one that the screen shows.
pub fn message(tab: BrowserTab) -> Text {
  tab.click("Copy the message")
  copied = tab.copied() else panic("it was copied")
  expect tab.texts(css(".message")) == [copied.words().list().join(" ")]
  copied
}

pub fn move_to_march(tab: BrowserTab, day: Int) {
  tab.type("Next gathering", "2027-03-{day.zero_pad(2)}")
  tab.focus("More for Awa")
}

pub fn set_goal(tab: BrowserTab, count: Str, occasion: Str = "") {
  tab.click(css(".goal .edit"))
  tab.type("Number of readings", count)
  tab.type("Occasion (optional)", occasion)
  tab.click("Save the goal")
}

// The goal's title, readings and day, as in "Gamou: Reading 1, by March 8, 2027".
pub fn aim(tab: BrowserTab) -> Text { tab.texts(css(".goal h2, .aim")).join(": ") }

// How much of the goal is recited, pledged in time and uncovered.
pub fn cover(tab: BrowserTab) -> List<Text> { tab.texts(css(".cover dd")) }

pub fn verdict(tab: BrowserTab) -> Text { tab.texts(css(".verdict")).join("") }

pub fn choose(tab: BrowserTab, item: Str) {
  tab.click("More")
  tab.click(item)
}

pub fn restore(tab: BrowserTab, contents: [u8]) {
  choose(tab, "Back up or restore…")
  tab.add_file("backup.json", "application/json", contents)
  tab.type(css("input[type=file]"), "backup.json")
}

// Downloads a backup, restores it on another device, and returns that device's Gathering screen.
pub fn take_to_phone(tab: BrowserTab) -> BrowserTab {
  choose(tab, "Back up or restore…")
  tab.click("Download a backup")
  phone = open_tab("/gathering", browser: "phone")
  restore(phone, tab.downloads()[0].body)
  phone
}
