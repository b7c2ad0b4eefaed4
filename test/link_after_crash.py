#!/usr/bin/env -S python3 -B
"""A link that's the first thing opened after a crash keeps its marks, and costs no others."""
from chromium import ADVICE, Chromium, serve_site

first_shell = f"{serve_site()}/?star=dwarf&shell=1"

with Chromium() as browser:
    browser.visit(first_shell)
    with browser.just_before_crash():
        for panel in [0, 9, 33]:
            browser.click(f"#panel-{panel}")
        browser.click_button("Next shell")
        browser.expect_soon("location.search", "?star=dwarf&shell=2", "the next shell opens")
        browser.click(".wedge.mark-undecided")
        browser.expect_soon(ADVICE, "24 panels left to decide.", "before the kill")

    browser.visit(f"{first_shell}&marks=ouuuuuuuouuusuusuuuuossuuusuosusououuuousu")
    browser.expect_soon("!!document.querySelector('dialog')", True, "the link asks first")
    browser.click_button("Use the link's")
    rows = ["Shell 1 27 panels left", "Shell 2 24 panels left"]
    browser.expect_rows(rows, "the logbook after the kill")
    browser.click_button("Undo")
    browser.expect_soon(ADVICE, "26 panels left to decide.", "the marks from before the kill")
