#!/usr/bin/env -S python3 -B
"""A solve outlasts a crash that fills storage again, so that there's no room to put it back."""
from chromium import Chromium, serve_site

FILL = """for (let filler = '', more = 1 << 23; more >= 1; more >>= 1) {
  try { localStorage.filler = filler + 'x'.repeat(more); filler = localStorage.filler } catch {}
}"""
FILLER_SIZE = "localStorage.filler?.length"
MAKE_ROOM = "localStorage.removeItem('filler')"
HAS_NOTICE = "document.body.innerText.includes(`Your changes couldn't be saved on this device.`)"
SOLVED = "Shell 1 Solved with 29 hints"
first_shell = f"{serve_site()}/?star=dwarf&shell=1"

with Chromium() as browser:
    browser.visit(first_shell)
    browser.run(FILL)
    whole_filler = browser.run(FILLER_SIZE)
    with browser.just_before_crash():
        browser.follow_hints(1)
        browser.expect_soon(HAS_NOTICE, True, "the notice of full storage")
        browser.run(MAKE_ROOM)
        browser.follow_hints(28)
        browser.expect_rows([SOLVED], "before the kill")

    browser.visit(first_shell)
    browser.expect_rows([SOLVED], "after the kill")

    # On a slow machine, the filler can reach the disk half made, and that leaves room.
    is_full = browser.run(FILLER_SIZE) == whole_filler
    browser.expect_soon(HAS_NOTICE, is_full, "the notice, if the kill brought the filler back")

    browser.run(MAKE_ROOM)
    browser.click_button("Next shell")
    browser.follow_hints(1)
    rows = ["Shell 2 24 panels left", SOLVED]
    browser.expect_rows(rows, "after a move with room")
    browser.expect_soon(HAS_NOTICE, False, "the notice after a move with room")
    browser.reload()
    browser.expect_rows(rows, "after a reload")
