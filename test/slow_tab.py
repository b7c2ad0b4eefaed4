#!/usr/bin/env -S python3 -B
"""A blue giant's tab, which is slow to open, erases nothing that another tab saves meanwhile."""
import time

from chromium import ADVICE, Chromium, button, serve_site

CAN_UNDO = f"!{button('Undo')}.disabled"
LEFT = "27 panels left to decide."
site = serve_site()
giant, dwarf = f"{site}/?star=giant&shell=5", f"{site}/?star=dwarf&shell=1"
link = f"{dwarf}&marks=ouuuuuuuouuusuusuuuuossuuusuosusououuuousu"


def mark_meanwhile(browser, delay):
    browser.visit(dwarf)
    for _ in range(2):
        browser.click("#panel-0")
    slow = browser.open_tab(giant, background=True)
    time.sleep(delay)
    browser.click(".wedge[aria-label^='Panel 3,']")
    slow.wait_for_page()
    time.sleep(1)
    browser.expect_soon(ADVICE, LEFT, f"a mark after {delay} s")
    browser.expect_soon(CAN_UNDO, True, f"Undo, for a mark after {delay} s")
    browser.reload()
    browser.expect_soon(ADVICE, LEFT, f"a mark after {delay} s, and a reload")


def open_link_meanwhile(browser, delay):
    slow = browser.open_tab(giant, background=True)
    time.sleep(delay)
    tab = browser.open_tab(link)
    tab.expect_soon(ADVICE, LEFT, f"a link after {delay} s")
    slow.wait_for_page()
    time.sleep(1)
    tab.reload()
    tab.expect_soon(ADVICE, LEFT, f"a link after {delay} s, and a reload")


for check, delays in [(mark_meanwhile, [0.1, 0.2, 0.3, 0.4]), (open_link_meanwhile, [0, 0.1, 0.2])]:
    for delay in delays:
        with Chromium() as browser:
            check(browser, delay)
