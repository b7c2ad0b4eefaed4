#!/usr/bin/env -S python3 -B
"""Marks outlast a browser that's killed a few seconds after they're made."""
import tempfile
import time

from chromium import Chromium, serve_site

ADVICE = "document.querySelector('.advice').innerText"
first_shell = f"{serve_site()}/?star=dwarf&shell=1"

with tempfile.TemporaryDirectory(ignore_cleanup_errors=True) as profile:
    with Chromium(profile) as browser:
        browser.visit(first_shell)

        # Chromium puts a visit's first writes on disk in five seconds, and later ones in a minute.
        time.sleep(7)
        for panel in [0, 9, 33]:
            browser.run(
                f"document.querySelector('#panel-{panel}')"
                ".dispatchEvent(new MouseEvent('click', { bubbles: true }))"
            )
        browser.expect_soon(ADVICE, "26 panels left to decide.", "before the kill")
        time.sleep(4)

    with Chromium(profile) as browser:
        browser.visit(first_shell)
        browser.expect_soon(ADVICE, "26 panels left to decide.", "after the kill")
