// The one way in which a page test moves on to another day. Each test starts on Monday, March 1,
// 2027, just after 09:00 UTC. A bare `wait` is only for a pause, such as one between two taps.
import test_tabs { open_blank_tab, open_tab, wait }
import time

with test_tabs

// An open page looks at the date every second, so close it before waiting for hours.
pub fn wait_until(day: Str, at: Str = "09:00:00") {
  moment = time.parse("{day}T{at}Z") else panic("a test has a mistake in a time")
  if moment < Clock.now() { panic("that time has gone by") }

  // If no tab has been opened yet, `wait` moves the page's clock twice as far as the test's.
  open_blank_tab().close()
  wait(moment - Clock.now())
}

test "the page is on the day that was waited for, whether or not a tab came first" {
  (has_opened_one, at) = (each(false, true), each("00:00:00.050", "23:59:59"))
  if has_opened_one { open_tab("/").close() }
  wait_until("2027-03-09", at: at)
  expect open_tab("/").value("Recited on") == "2027-03-09"
}
