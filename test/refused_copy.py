#!/usr/bin/env -S python3 -B
"""If the browser won't copy a link, it's shown in full and selected, in whatever folder it's in."""
from chromium import Chromium, QuietHandler, button, serve_site

FIELD = "document.querySelector('dialog textarea')"
FOCUS = "document.activeElement"
MARKS = "ouuuuuuuouuusuusuuuuousuuusuosusououuuousu"


class NoClipboard(QuietHandler):
    def translate_path(self, path):
        return super().translate_path(path.removeprefix("/games/shell"))

    def end_headers(self):
        self.send_header("Permissions-Policy", "clipboard-write=()")
        super().end_headers()


def press(browser, key, code):
    for kind in ["keyDown", "keyUp"]:
        browser.call("Input.dispatchKeyEvent", type=kind, key=key, windowsVirtualKeyCode=code)


plain = f"{serve_site(NoClipboard)}/games/shell/?star=dwarf&shell=1"
link = f"{plain}&marks={MARKS}"

with Chromium() as browser:
    browser.visit(f"{plain}&from=mail#top")
    for _ in range(2):
        browser.click("#panel-0")

    for close in [lambda: press(browser, "Escape", 27), lambda: browser.click_button("Done")]:
        browser.run(f"{button('Copy link')}.focus()")
        press(browser, "c", 67)
        browser.expect_soon(f"{FIELD}?.value", link, "the link is shown")
        selected = f"{FOCUS}.value?.slice({FOCUS}.selectionStart, {FOCUS}.selectionEnd)"
        browser.expect_soon(selected, link, "the link is selected")
        browser.expect_soon("document.querySelectorAll('.toast').length", 0, "no notice shows")

        press(browser, "h", 72)
        close()
        browser.expect_soon(f"!!{FIELD}", False, "the dialog closes")
        browser.expect_soon(f"{FOCUS}.innerText", "Copy link", "the focus goes back")
        browser.expect_soon("!!document.querySelector('p.hint')", False, "H showed no hint")
