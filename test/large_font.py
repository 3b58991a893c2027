#!/usr/bin/env python3
"""Plays the built site on a 390 x 664 phone whose browser has a 24 px font.

A page test can't set the browser's font, so this drives Chromium itself, over its debugging pipe.
"""
import functools
import http.server
import json
import os
import shutil
import signal
import subprocess
import sys
import tempfile
import threading
import time

# Lists whatever is off the screen, over something else, or not under its own span.
CROWDED = """(() => {
  const all = (selector, within = document) => [...within.querySelectorAll(selector)];
  const box = element => element.getBoundingClientRect();
  const isBetween = (it, left, right) => box(it).left > left - 0.5 && box(it).right < right + 0.5;
  const overlap = (a, b) => Math.min(a.right, b.right) - Math.max(a.left, b.left) > 0.5
    && Math.min(a.bottom, b.bottom) - Math.max(a.top, b.top) > 0.5;
  const parts = all('dt, dd, button, .outlook, .hint, .caption, .strain, .in-gust');
  const span = box(all('canvas')[0]).width * 0.96 / 5, margin = span * 5 / 48;
  return [
    ...parts.filter(it => !isBetween(it, 0, 390) || box(it).bottom > 664),
    ...parts.filter(it => parts.some(other => other != it && overlap(box(it), box(other)))),
    ...all('.gauge').flatMap((gauge, at) => all('.strain, .in-gust, button, button > *', gauge)
      .filter(it => it.checkVisibility())
      .filter(it => !isBetween(it, margin + span * at, margin + span * (at + 1)))),
  ].map(it => it.ariaLabel || it.textContent);
})()"""


class Tab:
    def __init__(self, chromium):
        self.chromium, self.session, self.unread = chromium, {}, b""
        target = self.call("Target.createTarget", url="about:blank")
        self.session = self.call("Target.attachToTarget", flatten=True, **target)

    def call(self, method, **params):
        request = {"id": 1, "method": method, "params": params, **self.session}
        self.chromium.stdin.write(json.dumps(request).encode() + b"\0")
        self.chromium.stdin.flush()
        while True:
            while b"\0" not in self.unread:
                self.unread += self.chromium.stdout.read1() or sys.exit("Chromium has stopped")
            message, self.unread = self.unread.split(b"\0", 1)
            reply = json.loads(message)
            if "id" in reply:
                return reply["result"]

    def read(self, expression):
        return self.call("Runtime.evaluate", expression=expression, returnByValue=True)["result"]["value"]

    def texts(self, selector):
        return self.read(f"[...document.querySelectorAll('{selector}')].map(it => it.textContent)")

    def figure(self, selector):
        return int(self.texts(selector)[0].replace(",", ""))

    def press(self, key):
        for kind in ["keyDown", "keyUp"]:
            self.call("Input.dispatchKeyEvent", type=kind, key=key, code=key)
        self.call("Runtime.evaluate", expression="new Promise(requestAnimationFrame)", awaitPromise=True)

    def tap(self, selector, along):
        box = self.read(f"document.querySelector('{selector}').getBoundingClientRect().toJSON()")
        point = {"x": box["x"] + 1 + (box["width"] - 2) * along, "y": box["y"] + box["height"] / 2}
        self.call("Input.dispatchTouchEvent", type="touchStart", touchPoints=[point])
        self.call("Input.dispatchTouchEvent", type="touchEnd", touchPoints=[])


def wait_for(condition):
    while not condition():
        time.sleep(0.1)


# Each piece goes to a word that it helps. Whatever the roots, one is full within eleven pieces, and
# the wire can't have snapped.
def play_until_a_word_is_full_and_a_gust_is_forecast(tab):
    tab.tap(".weather-choice .primary", 0.5)
    wait_for(lambda: tab.texts(".clock"))
    while not (tab.texts(".gauge .primary") and tab.texts(".outlook")):
        clock = tab.texts(".clock")
        for key in ["ArrowLeft"] * 4:
            tab.press(key)
        while not tab.texts(".hint.good"):
            tab.press("ArrowRight")
        while tab.texts(".clock") == clock:
            tab.press("ArrowDown")


def check(tab, address):
    tab.call("Emulation.setDeviceMetricsOverride", width=390, height=664, deviceScaleFactor=1, mobile=True)
    tab.call("Emulation.setTouchEmulationEnabled", enabled=True)
    for end in [0, 1]:
        tab.call("Page.navigate", url=address)
        wait_for(lambda: tab.texts(".weather-choice"))
        assert tab.read("getComputedStyle(document.documentElement).fontSize") == "24px"
        play_until_a_word_is_full_and_a_gust_is_forecast(tab)
        assert not tab.read(CROWDED), f"these are crowded: {tab.read(CROWDED)}"

        words = tab.texts(".gauge .word")
        score = tab.figure(".score") + tab.figure(".gauge .primary small")
        tab.tap(".gauge .primary", end)
        wait_for(lambda: tab.texts(".gauge .word") != words)
        assert tab.figure(".score") == score and tab.figure(".visits") >= 3, tab.texts(".caption")


def main():
    signal.signal(signal.SIGALRM, lambda *_: sys.exit("the game didn't get there in time"))
    signal.alarm(240)
    files = functools.partial(http.server.SimpleHTTPRequestHandler, directory=os.environ["SITE"])
    server = http.server.ThreadingHTTPServer(("127.0.0.1", 0), files)
    threading.Thread(target=server.serve_forever, daemon=True).start()
    with tempfile.TemporaryDirectory(ignore_cleanup_errors=True) as profile:
        command = [
            shutil.which("chromium") or sys.exit("this needs chromium on the PATH"),
            "--headless", "--mute-audio", "--remote-debugging-pipe", f"--user-data-dir={profile}",
            "--blink-settings=defaultFontSize=24",
            *(["--no-sandbox"] if os.environ.get("STET_NO_BROWSER_SANDBOX") == "1" else []),
        ]
        # Chromium reads its pipe from descriptor 3, and answers on 4.
        piped = ["sh", "-c", 'exec "$@" 3<&0 4>&1 >/dev/null 2>&1', "sh", *command]
        with subprocess.Popen(piped, stdin=subprocess.PIPE, stdout=subprocess.PIPE) as chromium:
            try:
                check(Tab(chromium), f"http://127.0.0.1:{server.server_port}/")
            finally:
                chromium.terminate()


main()
