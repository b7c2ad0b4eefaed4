#!/usr/bin/env -S python3 -B
"""Each canvas comes back after the browser has wiped it, as it does if the GPU is reset."""
from chromium import Chromium, serve_site

IS_PAINTED = """(canvas => canvas
  .getContext('2d')
  .getImageData(0, 0, canvas.width, canvas.height)
  .data.some(byte => byte > 0))"""

WIPE = """(canvas => {
  canvas.dispatchEvent(new Event('contextlost'))
  canvas.getContext('2d').reset()
  canvas.dispatchEvent(new Event('contextrestored'))
})"""

with Chromium() as browser:
    browser.visit(serve_site())
    classes = browser.run("[...document.querySelectorAll('canvas')].map(it => it.className)")
    assert classes, "the page has canvases"
    for at, name in enumerate(classes):
        canvas = f"document.querySelectorAll('canvas')[{at}]"
        browser.expect_soon(f"{IS_PAINTED}({canvas})", True, f"{name} is painted")
        browser.run(f"{WIPE}({canvas})")
        browser.expect_soon(f"{IS_PAINTED}({canvas})", True, f"{name} is painted again")
