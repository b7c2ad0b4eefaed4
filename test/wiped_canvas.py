#!/usr/bin/env -S python3 -B
"""The shell comes back after the browser has wiped its canvas, as it does if the GPU is reset."""
import tempfile

from chromium import Chromium, serve_site

IS_PAINTED = """(canvas => canvas
  .getContext('2d')
  .getImageData(0, 0, canvas.width, canvas.height)
  .data.some(byte => byte > 0))"""

WIPE = """(canvas => {
  canvas.dispatchEvent(new Event('contextlost'))
  canvas.getContext('2d').reset()
  canvas.dispatchEvent(new Event('contextrestored'))
})"""

with tempfile.TemporaryDirectory(ignore_cleanup_errors=True) as profile:
    with Chromium(profile) as browser:
        browser.visit(serve_site())
        canvas = "document.querySelector('.globe')"
        browser.expect_soon(f"{IS_PAINTED}({canvas})", True, "the globe is painted")
        browser.run(f"{WIPE}({canvas})")
        browser.expect_soon(f"{IS_PAINTED}({canvas})", True, "the globe is painted again")
