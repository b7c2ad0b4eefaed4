#!/usr/bin/env -S python3 -B
"""A solve outlasts a crash, though a blue giant's tab is slow to open beside its own."""
import time

from chromium import Chromium, serve_site

SOLVED = ["Shell 1 Solved with 29 hints"]
site = serve_site()
giant, dwarf = f"{site}/?star=giant&shell=5", f"{site}/?star=dwarf&shell=1"

with Chromium() as browser:
    browser.visit(giant)
    tab = browser.open_tab(dwarf)
    tab.wait_for_page()
    with browser.just_before_crash():
        tab.follow_hints(29)
        tab.expect_rows(SOLVED, "before the kill")

    tabs = [browser.open_tab(giant, background=True), browser.open_tab(dwarf)]
    for tab in tabs:
        tab.wait_for_page()
    time.sleep(3)
    tab.reload()
    tab.expect_rows(SOLVED, "after the kill and a reload")

    browser.restart()
    browser.visit(dwarf)
    browser.expect_rows(SOLVED, "after a restart")
