#!/usr/bin/env python3
"""Opens the built site in Chromium, makes its server hang and then takes it away, and works a trip.

A page test can't do this, since it has no service worker. The browser's own cache is no help here,
as the server marks everything no-store.
"""
import http.server
import json
import os
import shutil
import signal
import subprocess
import sys
import tempfile
import threading
import time

SITE = os.environ["SITE"]
PATIENCE = 30  # seconds


class Host(http.server.SimpleHTTPRequestHandler):
    """A static host that answers unknown addresses with index.html, as README.md asks."""

    # While this is clear, a request is taken but never answered, as on a weak signal.
    has_signal = threading.Event()

    def __init__(self, *args):
        super().__init__(*args, directory=SITE)

    def send_head(self):
        if not self.has_signal.is_set():
            self.has_signal.wait()
            return None
        if not os.path.isfile(self.translate_path(self.path)):
            self.path = "/index.html"
        return super().send_head()

    def end_headers(self):
        self.send_header("Cache-Control", "no-store")
        super().end_headers()

    def log_message(self, *_):
        pass


class Browser:
    """One tab of a Chromium, which is driven over the DevTools pipe."""

    def __init__(self, profile, origin):
        # Chromium reads commands from descriptor 3, and answers on 4.
        self.process = subprocess.Popen(
            ["sh", "-c", 'exec "$@" 3<&0 4>&1 </dev/null >/dev/null', "sh", find_chromium(),
             "--headless", "--no-sandbox", "--disable-background-networking", "--lang=en-US",
             "--remote-debugging-pipe", f"--user-data-dir={profile}"],
            stdin=subprocess.PIPE, stdout=subprocess.PIPE, stderr=subprocess.DEVNULL)
        self.origin = origin
        self.unread = b""
        self.last_id = 0

    def __enter__(self):
        target = self.call("Target.createTarget", url="about:blank")["targetId"]
        self.tab = self.call("Target.attachToTarget", targetId=target, flatten=True)["sessionId"]
        return self

    def __exit__(self, *_):
        try:
            self.send("Browser.close")
            self.process.wait(PATIENCE)
        finally:
            self.process.kill()

    def send(self, method, tab=None, **params):
        self.last_id += 1
        message = {"id": self.last_id, "method": method, "params": params}
        if tab:
            message["sessionId"] = tab
        self.process.stdin.write(json.dumps(message).encode() + b"\0")
        self.process.stdin.flush()

    def call(self, method, tab=None, **params):
        self.send(method, tab, **params)
        while True:
            while b"\0" not in self.unread:
                self.unread += self.process.stdout.read1() or sys.exit("Chromium has stopped.")
            text, self.unread = self.unread.split(b"\0", 1)
            reply = json.loads(text)
            if reply.get("id") == self.last_id:
                return reply.get("result", {})

    def value(self, script):
        """Returns what the script gives, or None if it throws or the page is being replaced."""
        reply = self.call("Runtime.evaluate", self.tab,
                          expression=script, awaitPromise=True, returnByValue=True)
        return reply.get("result", {}).get("value")

    def wait_for(self, script):
        deadline = time.monotonic() + PATIENCE
        while not (found := self.value(script)):
            if time.monotonic() > deadline:
                shown = self.value("location.href + ' shows: ' + document.body.innerText")
                sys.exit(f"This never came true: {script}\n{shown}")
            time.sleep(0.1)
        return found

    def open(self, address, *texts):
        """Loads the address afresh, and waits until the page's main part shows each text."""
        self.value("window.isOldPage = true")
        self.call("Page.navigate", self.tab, url=self.origin + address)
        self.wait_for("!window.isOldPage")
        for text in texts:
            self.see(text)

    def see(self, text):
        self.wait_for(f"document.querySelector('main').innerText.includes({json.dumps(text)})")


def find_chromium():
    names = ["chromium", "chromium-browser", "google-chrome"]
    paths = [os.environ.get("CHROME"), os.environ.get("CHROME_PATH"), *map(shutil.which, names)]
    return next(filter(None, paths), None) or sys.exit("Chromium wasn't found.")


def open_once_at_the_depot(browser):
    browser.open("/", "Morottaja")
    browser.wait_for(
        "navigator.serviceWorker.getRegistration().then(it => it.active.state == 'activated')")


def work_at_the_roadside(browser):
    browser.open("/", "Morottaja")
    assert browser.value("fetch('/not-saved.txt').then(_ => 'up', _ => 'down')") == "down"
    assert browser.value("fetch('/icon.svg').then(reply => reply.ok)")
    assert browser.value("getComputedStyle(document.querySelector('.trip')).display") == "grid"

    # None of these was opened while there was a network.
    trip = browser.wait_for("document.querySelector('.trip-links [aria-current]').pathname")
    book = browser.wait_for("document.querySelector('.portion a.title').pathname")
    for address, text in [
        ("/households", "10 readers in 6 households"),
        ("/households/6", "Máárjá"),
        ("/books", "Add a book"),
        (book, "Who has had it"),
        ("/stops", "Muotkeduottar"),
        ("/outlook", "Still to read"),
        (trip, "Morottaja"),
    ]:
        browser.open(address, text)

    assert browser.value("document.body.innerText.includes('Handed over')") is False
    browser.value("document.querySelector('[aria-label=\"Hand over to Morottaja\"]').click()")
    browser.see("Handed over")
    return trip


def main():
    signal.signal(signal.SIGALRM, lambda *_: sys.exit("This took too long."))
    signal.alarm(240)
    server = http.server.ThreadingHTTPServer(("127.0.0.1", 0), Host)
    Host.has_signal.set()
    threading.Thread(target=server.serve_forever, daemon=True).start()
    origin = f"http://127.0.0.1:{server.server_port}"

    # The browser is closed between the parts, as a tablet is switched off.
    with tempfile.TemporaryDirectory(ignore_cleanup_errors=True) as profile:
        with Browser(profile, origin) as browser:
            open_once_at_the_depot(browser)
        Host.has_signal.clear()
        with Browser(profile, origin) as browser:
            browser.open("/", "Morottaja")
            browser.open("/stops", "Muotkeduottar")
        Host.has_signal.set()
        server.shutdown()
        server.server_close()
        with Browser(profile, origin) as browser:
            trip = work_at_the_roadside(browser)
        with Browser(profile, origin) as browser:
            browser.open(trip, "Handed over")


main()
