#!/usr/bin/env -S python3 -B
"""Marks and the logbook outlast a browser that's killed a few seconds after they're made."""
import tempfile
import time

from chromium import ADVICE, Chromium, serve_site

first_shell = f"{serve_site()}/?star=dwarf&shell=1"

with tempfile.TemporaryDirectory(ignore_cleanup_errors=True) as profile:
    with Chromium(profile) as browser:
        browser.visit(first_shell)

        # Chromium puts a visit's first writes on disk in five seconds, and later ones in a minute.
        time.sleep(7)
        browser.follow_hints(29)
        browser.click(".buttons > :nth-child(3)")  # This is Start over.
        browser.click("#clue-0")
        for panel in [0, 9, 33]:
            browser.click(f"#panel-{panel}")
        browser.expect_soon(ADVICE, "26 panels left to decide.", "before the kill")
        time.sleep(4)

    with Chromium(profile) as browser:
        browser.visit(first_shell)
        browser.expect_soon(ADVICE, "26 panels left to decide.", "after the kill")
        browser.expect_rows(["Shell 1 Solved with 29 hints"], "the logbook after the kill")
