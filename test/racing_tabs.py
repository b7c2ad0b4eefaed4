#!/usr/bin/env -S python3 -B
"""Tabs that save different shells at the same moment put back what each erases of the others'."""
import time

from chromium import Chromium, button, serve_site

# It starts at an agreed time. Timers are slowed in a hidden tab, so a message gives each rest.
SOLVE = """(hint, start) => {
  const { port1, port2 } = new MessageChannel()
  port1.onmessage = () => {
    if (Date.now() >= start) hint.click()
    if (!hint.disabled) port2.postMessage(0)
  }
  port2.postMessage(0)
  window.keptAlive = port1
}"""
HINTS = {1: 29, 2: 25, 3: 26}
site = serve_site()

with Chromium() as browser:
    tabs = [browser.open_tab(f"{site}/?star=dwarf&shell={number}") for number in HINTS]
    for tab in tabs:
        tab.wait_for_page()
    start = time.time() * 1000 + 500
    for tab in tabs:
        tab.run(f"({SOLVE})({button('Hint')}, {start})")

    rows = [f"Shell {number} Solved with {count} hints" for number, count in HINTS.items()]
    for tab in tabs:
        tab.expect_soon("!!document.querySelector('.triumph')", True, "each shell is finished")
    for tab in tabs:
        tab.expect_rows(rows, "each tab's logbook")
    for tab in tabs:
        tab.reload()
        tab.expect_soon("!!document.querySelector('.triumph')", True, "the marks, reloaded")
        tab.expect_rows(rows, "each tab's logbook, reloaded")
