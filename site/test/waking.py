#!/usr/bin/env python3
"""After the device has slept for days, the built site goes by the new date at once.

In a page test, the clock can't move unless the timers do too. Here it's moved by itself.
"""
from driver import browser, new_profile, serving

# It's noon on March 1, until `slept` says how many days have gone by.
CLOCK = """{
    const Real = Date, shift = new Real(2027, 2, 1, 12) - Real.now();
    const now = () => Real.now() + shift + (window.slept ?? 0) * 86400000;
    window.Date = class extends Real {
        constructor(...given) { super(...(given.length ? given : [now()])); }
        static now() { return now(); }
    };
}"""

RECITED = """document.querySelector('[aria-label="Recited: Fatou Sow, Hizb 24–25"]').click()"""
FIRST_CELL = "document.querySelector('tbody td')?.textContent"
LATE = "document.querySelector('.late-count')?.textContent"

with new_profile() as folder, serving() as origin, browser(folder, origin) as tab:
    tab.call("Page.enable")
    tab.call("Page.addScriptToEvaluateOnNewDocument", source=CLOCK)
    tab.visit("/pledges", "Pledges")

    # The example follows the date until something is saved.
    tab.click("Release: Ibrahima Fall, Hizb 53")
    tab.expect(LATE, "1 late")

    tab.run(f"window.slept = 5; {RECITED}")
    tab.run("document.querySelector('nav [href=\"/log\"]').click()")
    tab.expect(FIRST_CELL, "Mar 6, 2027")

    # That's two seconds, and some for a busy machine. The other three were due on March 7.
    tab.run("window.slept = 7")
    tab.expect(LATE, "3 late", seconds=5)
