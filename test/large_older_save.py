#!/usr/bin/env -S python3 -B
"""The page can be used while an older save's 200 giants are checked, with or without a worker."""
import json
import time

from chromium import ADVICE, Chromium, QuietHandler, serve_site

STANDINGS = "[...document.querySelectorAll('.standing')].map(it => it.textContent)"

# The giants' marks don't fit, but finding that out takes as long as for any that do.
shells = {"dwarf-2": "#o.o.oo.#.o..oo.o#....o.......oo.#..#...#o"}
shells.update({f"giant-{number}": "." * 162 for number in range(1, 201)})
older_save = json.dumps({"shells": shells})


class NoWorker(QuietHandler):
    def do_GET(self):
        self.send_error(404) if "worker" in self.path else super().do_GET()


for handler in [QuietHandler, NoWorker]:
    site = serve_site(handler)
    with Chromium() as browser:
        browser.visit(site)
        browser.click("#panel-9")
        key = "Object.keys(localStorage).find(key => key.endsWith('/sun-shell'))"
        browser.expect_soon(f"!!{key}", True, "there is a save to replace")
        browser.run(f"localStorage.setItem({key}, {json.dumps(older_save)})")
        browser.run("document.querySelector('.dial').remove()")

        # This takes about a second, and would take a minute if it waited for the giants.
        start = time.monotonic()
        browser.visit(site)
        browser.click_button("Logbook")
        browser.expect_soon(f"{STANDINGS}.at(-1)", "Checking…", "the logbook opens")
        assert time.monotonic() - start < 10, "the page and the logbook open without waiting"

        browser.expect_soon(f"{STANDINGS}[0]", "24 panels left", "the dwarf is checked")
        browser.expect_soon(f"{STANDINGS}.length < 199", True, "the giants are being checked")
        browser.click_button("Close")
        browser.click("#panel-9")
        browser.expect_soon(ADVICE, "28 panels left to decide.", "a move is made meanwhile")
        browser.click_button("Logbook")
        browser.expect_soon(f"{STANDINGS}.at(-1)", "Checking…", "there are giants left")
