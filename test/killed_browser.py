#!/usr/bin/env -S python3 -B
"""Marks and the logbook outlast a browser that's killed a few seconds after they're made."""
from chromium import ADVICE, Chromium, serve_site

first_shell = f"{serve_site()}/?star=dwarf&shell=1"

with Chromium() as browser:
    browser.visit(first_shell)
    with browser.just_before_crash():
        browser.follow_hints(29)
        browser.click_button("Start over")
        browser.click("#clue-0")
        for panel in [0, 9, 33]:
            browser.click(f"#panel-{panel}")
        browser.expect_soon(ADVICE, "26 panels left to decide.", "before the kill")

    browser.visit(first_shell)
    browser.expect_soon(ADVICE, "26 panels left to decide.", "after the kill")
    browser.expect_rows(["Shell 1 Solved with 29 hints"], "the logbook after the kill")
