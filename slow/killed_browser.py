#!/usr/bin/env python3
"""Wins the first Monday in a real Chromium, kills it ten seconds later, and looks for the win.

A page test can't kill its browser. This takes a minute and a half, since it plays in real time:

    stet build && slow/killed_browser.py site/tmp/site
"""
import contextlib, functools, http.server, json, os, signal, socket, subprocess, sys, tempfile
import threading, time


class QuietFiles(http.server.SimpleHTTPRequestHandler):
    def log_message(self, *_):
        pass


def serve(site):
    files = functools.partial(QuietFiles, directory=site)
    server = http.server.ThreadingHTTPServer(("127.0.0.1", 0), files)
    threading.Thread(target=server.serve_forever, daemon=True).start()
    return f"http://127.0.0.1:{server.server_port}/"


class Tab:
    """A new tab, which is driven by Chromium's DevTools protocol."""

    def __init__(self, pipe, address):
        self.pipe, self.unread, self.calls, self.session = pipe, b"", 0, {}
        target = self.call("Target.createTarget", url=address)
        self.session = self.call("Target.attachToTarget", flatten=True, **target)
        self.call("Emulation.setFocusEmulationEnabled", enabled=True)

    def call(self, method, **params):
        self.calls += 1
        request = {"id": self.calls, "method": method, "params": params, **self.session}
        self.pipe.sendall(json.dumps(request).encode() + b"\0")
        while True:
            while b"\0" not in self.unread:
                self.unread += self.pipe.recv(65536) or sys.exit("Chromium has gone")
            message, self.unread = self.unread.split(b"\0", 1)
            reply = json.loads(message)
            if reply.get("id") == self.calls:
                return reply.get("result", {})

    def text(self, selector):
        code = f"document.querySelector({selector!r})?.textContent"
        return self.call("Runtime.evaluate", expression=code).get("result", {}).get("value")

    def wait_for(self, selector, wanted, seconds=60):
        deadline = time.monotonic() + seconds
        while (shown := self.text(selector)) != wanted:
            if time.monotonic() > deadline:
                sys.exit(f"failed: {selector} shows {shown!r}, and not {wanted!r}")
            time.sleep(0.02)

    def press(self, key):
        for kind in ["keyDown", "keyUp"]:
            self.call("Input.dispatchKeyEvent", type=kind, key=key)


@contextlib.contextmanager
def browser_until_killed(profile, address):
    ours, theirs = socket.socketpair()
    ours.settimeout(60)

    # Chromium reads its commands from descriptor 3, and answers on 4.
    browser = subprocess.Popen(
        ["sh", "-c", 'exec "$@" 3<&0 4>&0', "sh", os.environ.get("CHROME_PATH", "chromium"),
         "--headless", "--no-sandbox", "--disable-background-networking",
         "--remote-debugging-pipe", f"--user-data-dir={profile}"],
        stdin=theirs, stdout=subprocess.DEVNULL, stderr=subprocess.DEVNULL, start_new_session=True,
    )
    theirs.close()
    try:
        tab = Tab(ours, address)
        tab.wait_for("h1", "Two Shoes, Five Lines")
        yield tab
    finally:
        os.killpg(browser.pid, signal.SIGKILL)
        browser.wait()


def main(site):
    address = serve(site)
    with tempfile.TemporaryDirectory(ignore_cleanup_errors=True) as profile:
        with browser_until_killed(profile, address) as tab:
            tab.press(" ")
            for minute in ["9:05", "9:41", "10:17", "10:53", "11:29"]:
                tab.wait_for("[role=timer]", minute)
                tab.press(" ")
            tab.wait_for(".big", "See how it went")
            time.sleep(10)

        with browser_until_killed(profile, address) as tab:
            tab.press("d")
            tab.wait_for(".tally", "You have 1 of 15 permits, and 3 of 45 stars.", seconds=5)
            tab.wait_for(".day-0 .result small", "12:32", seconds=0)

    print("passed: the win survived the kill")


if __name__ == "__main__":
    main(sys.argv[1])
