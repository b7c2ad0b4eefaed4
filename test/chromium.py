"""Opens the built site in a real Chromium, for the mishaps that a page test can't cause."""
import contextlib
import copy
import functools
import http.server
import json
import os
import shutil
import signal
import tempfile
import threading
import time

ADVICE = "document.querySelector('.advice')?.innerText"
CLICK = "dispatchEvent(new MouseEvent('click', { bubbles: true }))"
ROWS = "[...document.querySelectorAll('.shell-row')].map(row => row.textContent)"


def button(name):
    """A script that finds a button by its label, or else by its words."""
    return (
        "[...document.querySelectorAll('button')]"
        f".find(it => (it.ariaLabel ?? it.textContent.trim()) == {json.dumps(name)})"
    )


class QuietHandler(http.server.SimpleHTTPRequestHandler):
    def log_message(self, *_):
        pass


def serve_site(handler_type=QuietHandler):
    """Serves the site until the script ends, and returns its address."""
    handler = functools.partial(handler_type, directory=os.environ["SITE"])
    server = http.server.ThreadingHTTPServer(("127.0.0.1", 0), handler)
    threading.Thread(target=server.serve_forever, daemon=True).start()
    return f"http://127.0.0.1:{server.server_port}"


class Chromium:
    """A browser with nothing saved, and its first tab. Both last until the end of the `with`."""

    def __enter__(self):
        self.profile = tempfile.TemporaryDirectory(ignore_cleanup_errors=True)
        self.start()
        return self

    def __exit__(self, *_):
        self.kill()
        self.profile.cleanup()

    def start(self):
        program = os.getenv("CHROME") or os.getenv("CHROME_PATH") or shutil.which("chromium")
        flags = ["--headless", "--remote-debugging-pipe", "--window-size=1280,800"]
        if os.geteuid() == 0:
            flags.append("--no-sandbox")  # Chromium won't start as root without it.

        # It reads commands from file 3, and answers on file 4.
        (its_input, self.commands), (self.answers, its_output) = os.pipe(), os.pipe()
        self.process = os.posix_spawn(
            program,
            [program, *flags, f"--user-data-dir={self.profile.name}"],
            os.environ,
            file_actions=[
                (os.POSIX_SPAWN_DUP2, its_input, 3),
                (os.POSIX_SPAWN_DUP2, its_output, 4),
                (os.POSIX_SPAWN_OPEN, 2, os.devnull, os.O_WRONLY, 0),
            ],
            setpgroup=0,
        )
        os.close(its_input)
        os.close(its_output)
        self.unread, self.session = bytearray(), {}
        self.session = self.open_tab("about:blank").session

    def kill(self):
        os.killpg(self.process, signal.SIGKILL)
        os.waitpid(self.process, 0)

    def restart(self):
        """Closes the browser properly, and starts it again with one blank tab."""
        self.call("Browser.close")
        os.waitid(os.P_PID, self.process, os.WEXITED | os.WNOWAIT)
        self.kill()
        self.start()

    @contextlib.contextmanager
    def just_before_crash(self):
        """Crashes before localStorage has the `with`'s writes on disk, and starts again."""
        # Chromium puts a visit's first writes on disk in five seconds, and later ones in a minute.
        time.sleep(7)
        yield
        time.sleep(4)
        self.kill()
        self.start()

    def open_tab(self, address, background=False):
        """Returns another tab, without waiting for its page."""
        tab = copy.copy(self)
        tab.session = {}
        target = tab.call("Target.createTarget", url=address, background=background)
        tab.session = tab.call("Target.attachToTarget", flatten=True, **target)
        return tab

    def call(self, method, **params):
        command = {"id": 1, "method": method, "params": params, **self.session}
        os.write(self.commands, json.dumps(command).encode() + b"\0")
        while True:
            while b"\0" not in self.unread:
                more = os.read(self.answers, 1 << 16)
                assert more, "Chromium has gone"
                self.unread += more
            text, self.unread[:] = self.unread.split(b"\0", 1)
            message = json.loads(text)
            if "id" in message:
                assert "result" in message, message
                return message["result"]

    def run(self, script):
        answer = self.call("Runtime.evaluate", expression=script, returnByValue=True)
        assert "exceptionDetails" not in answer, answer
        return answer["result"].get("value")

    def click(self, selector):
        self.run(f"document.querySelector({json.dumps(selector)}).{CLICK}")

    def click_button(self, name):
        self.run(f"{button(name)}.{CLICK}")

    def expect_soon(self, script, expected, what):
        deadline = time.monotonic() + 20
        while (found := self.run(script)) != expected:
            assert time.monotonic() < deadline, f"{what}: {found!r}, and not {expected!r}"
            time.sleep(0.1)

    def visit(self, address):
        self.call("Page.navigate", url=address)
        self.wait_for_page()

    def wait_for_page(self):
        self.expect_soon("!!document.querySelector('.dial')", True, "the page is drawn")

    def reload(self):
        self.visit(self.run("location.href"))

    def follow_hints(self, count):
        for _ in range(count):
            self.click_button("Hint")
            self.click_button("Mark it")

    def expect_rows(self, rows, what):
        self.click_button("Logbook")
        self.expect_soon(ROWS, rows, what)
        self.click_button("Close")
