"""Opens the built site in a real Chromium, for the mishaps that a page test can't cause."""
import copy
import functools
import http.server
import json
import os
import shutil
import signal
import threading
import time

ADVICE = "document.querySelector('.advice')?.innerText"
ROWS = "[...document.querySelectorAll('.shell-row')].map(row => row.textContent)"


class QuietHandler(http.server.SimpleHTTPRequestHandler):
    def log_message(self, *_):
        pass


def serve_site(handler_type=QuietHandler):
    """Serves the site until the script ends, and returns its address."""
    handler = functools.partial(handler_type, directory=os.environ["SITE"])
    server = http.server.ThreadingHTTPServer(("127.0.0.1", 0), handler)
    threading.Thread(target=server.serve_forever, daemon=True).start()
    return f"http://127.0.0.1:{server.server_port}"


class Chromium:
    """A browser, and its first tab. It's killed, as by a crash, at the end of its `with`."""

    def __init__(self, profile):
        program = os.getenv("CHROME") or os.getenv("CHROME_PATH") or shutil.which("chromium")
        flags = ["--headless", "--remote-debugging-pipe", "--window-size=1280,800"]
        if os.geteuid() == 0:
            flags.append("--no-sandbox")  # Chromium won't start as root without it.

        # It reads commands from file 3, and answers on file 4.
        (its_input, self.commands), (self.answers, its_output) = os.pipe(), os.pipe()
        self.process = os.posix_spawn(
            program,
            [program, *flags, f"--user-data-dir={profile}"],
            os.environ,
            file_actions=[
                (os.POSIX_SPAWN_DUP2, its_input, 3),
                (os.POSIX_SPAWN_DUP2, its_output, 4),
                (os.POSIX_SPAWN_OPEN, 2, os.devnull, os.O_WRONLY, 0),
            ],
            setpgroup=0,
        )
        os.close(its_input)
        os.close(its_output)
        self.unread, self.session = bytearray(), {}

    def __enter__(self):
        self.session = self.open_tab("about:blank").session
        return self

    def __exit__(self, *_):
        os.killpg(self.process, signal.SIGKILL)
        os.waitpid(self.process, 0)

    def open_tab(self, address, background=False):
        """Returns another tab, without waiting for its page."""
        tab = copy.copy(self)
        tab.session = {}
        target = tab.call("Target.createTarget", url=address, background=background)
        tab.session = tab.call("Target.attachToTarget", flatten=True, **target)
        return tab

    def quit(self):
        """Closes the browser properly."""
        self.call("Browser.close")
        os.waitid(os.P_PID, self.process, os.WEXITED | os.WNOWAIT)

    def call(self, method, **params):
        command = {"id": 1, "method": method, "params": params, **self.session}
        os.write(self.commands, json.dumps(command).encode() + b"\0")
        while True:
            while b"\0" not in self.unread:
                more = os.read(self.answers, 1 << 16)
                assert more, "Chromium has gone"
                self.unread += more
            text, self.unread[:] = self.unread.split(b"\0", 1)
            message = json.loads(text)
            if "id" in message:
                assert "result" in message, message
                return message["result"]

    def run(self, script):
        answer = self.call("Runtime.evaluate", expression=script, returnByValue=True)
        assert "exceptionDetails" not in answer, answer
        return answer["result"].get("value")

    def click(self, selector):
        self.run(
            f"document.querySelector({json.dumps(selector)})"
            ".dispatchEvent(new MouseEvent('click', { bubbles: true }))"
        )

    def expect_soon(self, script, expected, what):
        deadline = time.monotonic() + 20
        while (found := self.run(script)) != expected:
            assert time.monotonic() < deadline, f"{what}: {found!r}, and not {expected!r}"
            time.sleep(0.1)

    def visit(self, address):
        self.call("Page.navigate", url=address)
        self.wait_for_page()

    def wait_for_page(self):
        self.expect_soon("!!document.querySelector('.dial')", True, "the page is drawn")

    def reload(self):
        self.visit(self.run("location.href"))

    def follow_hints(self, count):
        for _ in range(2 * count):
            self.click(".buttons > :last-child")  # This shows a hint, and then follows it.

    def expect_rows(self, rows, what):
        self.click(".logbook-button")
        self.expect_soon(ROWS, rows, what)
        self.click("[aria-label=Close]")
