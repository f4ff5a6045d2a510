#!/usr/bin/env python3
"""After one visit, the built site opens and keeps its record without a connection.

A page test has no service worker, so it would pass whether or not this works. This script serves
the site to Chromium once, stops the server, and starts Chromium again.
"""
from driver import browser, new_profile, serving


def visit_once(profile):
    with serving() as origin, browser(profile, origin) as tab:
        tab.visit("/", "Reading 4")
        worker = "navigator.serviceWorker.getRegistration().then(it => it?.active?.state)"
        tab.expect(worker, "activated")
    return origin


def work_without_a_connection(profile, origin):
    with browser(profile, origin) as tab:
        tab.visit("/", "Reading 4")
        tab.expect_text(".progress", "43¾ of 60 hizb recited")
        tab.expect("document.querySelector('.brand img').naturalWidth > 0", True)
        tab.expect("getComputedStyle(document.querySelector('.board')).display", "grid")
        tab.visit("/?reading=2", "Reading 2")
        tab.visit("/gathering", "Before the gathering")
        tab.visit("/members", "Members")
        tab.visit("/log", "Log")
        tab.visit("/pledges", "Pledges")
        tab.click("Recited: Fatou Sow, Hizb 24–25")
        tab.expect("document.querySelector('.late-count') == null", True)

    with browser(profile, origin) as tab:
        tab.visit("/", "Reading 4")
        tab.expect_text(".progress", "45¾ of 60 hizb recited")


with new_profile() as folder:
    work_without_a_connection(folder, visit_once(folder))
