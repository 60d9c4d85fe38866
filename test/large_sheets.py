#!/usr/bin/env python3
"""Opens the built page's sheet in Chromium, with 1,000 timbers that are missing for each kind of
reason. It has to open, and change to sun, in five seconds. A page test's clock isn't the real one.
"""
import functools
import http.server
import json
import math
import os
import select
import subprocess
import sys
import tempfile
import threading

LIMIT_SECONDS = 5
PATIENCE_SECONDS = 60
COUNT = 1000


def point(x, y):
    return {"x": x, "y": y}


def round_end(across, sapwood=40, center=point(0, 0)):
    bark, sap_line = ({"radii": [radius] * 48} for radius in (across // 2, across // 2 - sapwood))
    return {"bark": bark, "sap_line": sap_line, "center": center}


def slats(per_blank, log={}, settings={}, design={}, cross=False, placed=True):
    """The blanks are in a grid, 4 mm apart. With `cross`, each trades columns with a neighbor."""
    columns = math.isqrt(COUNT // per_blank // 2) // 2 * 2
    rows = COUNT // per_blank // columns
    timbers = []
    for index in range(COUNT):
        blank, position = divmod(index, per_blank)
        row, column = divmod(blank, columns)
        y = 30 * (row - rows // 2)
        butt, top = (point(50 * (at - columns // 2), y) for at in (column, column ^ cross))
        timbers.append({
            "number": index + 1,
            "design": {"name": "Slat", "width": 40, "thickness": 20, "length": 770, **design},
            "place": {"butt": butt, "top": top} if placed else None,
            "seat": {"blank": blank, "position": position} if per_blank > 1 else None,
        })

    log = {"length": 4000, "butt": round_end(2000), "top": round_end(2000), **log}
    return {"log": log, "order": {"timbers": timbers}, **settings}


def cases():
    """Each has a title, a plan, and words that are among every timber's reasons."""
    sapwood = {"log": {"top": round_end(2000, sapwood=980)}, "design": {"avoids_sapwood": True}}
    for title, changes, words in [
        ("a wider saw", {"settings": {"kerf": 5}}, "No room for the saw"),
        ("larger timbers", {"design": {"width": 150, "thickness": 80}}, "No room for the saw"),
        ("blanks that cross", {"cross": True}, "inside the log"),
        ("a small top", {"log": {"top": round_end(50, sapwood=0)}}, "Runs out of the log"),
        ("deep sapwood", sapwood, "Runs into sapwood"),
    ]:
        for per_blank in [5, 1]:
            yield f"{title}, {per_blank} to a blank", slats(per_blank, **changes), words

    butt, top = (round_end(2800, center=point(x, 0)) for x in (-1300, 1300))
    wandering = slats(5, {"butt": butt, "top": top}, {"center_margin": 300}, {"avoids_center": True})
    yield "a center that passes them all", wandering, "of the center inside the log"
    yield "too long", slats(5, design={"length": 4001}), "Lacks 1 mm"
    yield "none placed", slats(1, placed=False), "Not placed."


class Browser:
    """One tab of Chromium, which takes DevTools commands on descriptor 3 and answers on 4."""

    def __init__(self, profile):
        program = os.environ.get("CHROME_PATH") or os.environ.get("CHROME") or "chromium"
        flags = ["--headless", "--no-sandbox", "--remote-debugging-pipe", f"--user-data-dir={profile}"]
        self.process = subprocess.Popen(
            ["sh", "-c", 'exec "$@" 3<&0 4>&1 </dev/null >/dev/null 2>&1', "sh", program, *flags],
            stdin=subprocess.PIPE,
            stdout=subprocess.PIPE,
        )
        self.unread, self.last_id, self.tab = b"", 0, {}
        target = self.call("Target.createTarget", url="about:blank")
        self.tab = self.call("Target.attachToTarget", **target, flatten=True)
        self.call("Page.enable")

    def send(self, method, **params):
        self.last_id += 1
        message = {"id": self.last_id, "method": method, "params": params, **self.tab}
        self.process.stdin.write(json.dumps(message).encode() + b"\0")
        self.process.stdin.flush()

    def wait_for(self, key, value):
        while True:
            while b"\0" not in self.unread:
                if not select.select([self.process.stdout], [], [], PATIENCE_SECONDS)[0]:
                    sys.exit(f"The page stood still for {PATIENCE_SECONDS} s.")
                self.unread += self.process.stdout.read1() or sys.exit("Chromium has gone.")
            text, self.unread = self.unread.split(b"\0", 1)
            if (message := json.loads(text)).get(key) == value:
                return message

    def call(self, method, **params):
        self.send(method, **params)
        return self.wait_for("id", self.last_id)["result"]

    def visit(self, address):
        self.send("Page.navigate", url=address)
        self.wait_for("method", "Page.loadEventFired")

    def run(self, code):
        reply = self.call("Runtime.evaluate", expression=code, awaitPromise=True, returnByValue=True)
        assert "exceptionDetails" not in reply, reply
        return reply["result"].get("value")

    def seconds_to_press(self, label):
        """Until the next frame has been drawn."""
        return self.run("""(async () => {
          const frame = () => new Promise(done => requestAnimationFrame(() => setTimeout(done)))
          const find = () => [...document.querySelectorAll("button")].find(it => it.textContent.endsWith(%s))
          do await frame(); while (!find())
          const start = performance.now()
          find().click()
          await frame()
          return (performance.now() - start) / 1000
        })()""" % json.dumps(label))


class QuietFiles(http.server.SimpleHTTPRequestHandler):
    def log_message(self, *_):
        pass


def check(browser, address):
    for title, plan, words in cases():
        browser.visit(f"{address}/icon.svg")
        browser.run(f"localStorage.setItem('plan', {json.dumps(json.dumps(plan))})")
        browser.visit(address)
        for button, unit in [("Ink", "mm"), ("sun", "sun")]:
            seconds = browser.seconds_to_press(button)
            print(f"{title}: {button} took {seconds:.1f} s", flush=True)
            facts, *lines = browser.run(
                "[...document.querySelectorAll('#log-facts, .missing li')].map(it => it.textContent)"
            )
            assert facts.startswith(f"In {unit}."), facts
            assert [int(line.split()[0]) for line in lines] == list(range(1, COUNT + 1)), len(lines)
            assert all(words in line.split(" mm. ", 1)[1] for line in lines), lines[0]
            assert seconds <= LIMIT_SECONDS, "That's too slow."


def main():
    files = functools.partial(QuietFiles, directory=os.environ["SITE"])
    server = http.server.ThreadingHTTPServer(("127.0.0.1", 0), files)
    threading.Thread(target=server.serve_forever, daemon=True).start()
    with tempfile.TemporaryDirectory(ignore_cleanup_errors=True) as profile:
        browser = Browser(profile)
        try:
            check(browser, f"http://127.0.0.1:{server.server_port}")
        finally:
            browser.process.terminate()
            browser.process.wait()


if __name__ == "__main__":
    main()
