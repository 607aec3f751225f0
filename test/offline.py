#!/usr/bin/env python3
"""Once the page has loaded, every button and choice on it works without its server.

A page test can't show this, since its worker is simulated and is never fetched. So this serves the
built site to a real Chromium, which it drives by the DevTools protocol.
"""
import http.server
import json
import os
import shutil
import subprocess
import tempfile
import threading
import time


class Site(http.server.SimpleHTTPRequestHandler):
    is_reachable = True
    missed = []

    def __init__(self, *args):
        super().__init__(*args, directory=os.environ["SITE"])

    def do_GET(self):
        if Site.is_reachable:
            super().do_GET()
        elif self.path != "/favicon.ico":
            Site.missed.append(self.path)

    def end_headers(self):
        self.send_header("Cache-Control", "no-store")
        super().end_headers()

    def log_message(self, *_):
        pass


class Tab:
    def __init__(self, address, profile):
        program = os.environ.get("CHROME_PATH") or os.environ.get("CHROME") or "chromium"
        flags = ["--headless", "--remote-debugging-pipe", f"--user-data-dir={profile}"]
        if os.environ.get("STET_NO_BROWSER_SANDBOX") == "1":
            flags.append("--no-sandbox")

        # Chromium reads commands from descriptor 3, and answers on 4.
        self.chromium = subprocess.Popen(
            ["sh", "-c", 'exec "$@" 3<&0 4>&1 </dev/null >/dev/null 2>&1', "sh", program, *flags],
            stdin=subprocess.PIPE,
            stdout=subprocess.PIPE,
        )
        self.session = {}
        target = self.call("Target.createTarget", url=address)
        self.session = self.call("Target.attachToTarget", flatten=True, **target)

    def call(self, method, **params):
        command = {"id": 1, "method": method, "params": params, **self.session}
        self.chromium.stdin.write(json.dumps(command).encode() + b"\0")
        self.chromium.stdin.flush()
        while True:
            message = json.loads(b"".join(iter(self.read_byte, b"\0")))
            if "id" in message:
                return message["result"]

    def read_byte(self):
        byte = self.chromium.stdout.read(1)
        assert byte, "Chromium has gone"
        return byte

    def evaluate(self, expression):
        answer = self.call("Runtime.evaluate", expression=expression, returnByValue=True)
        assert "exceptionDetails" not in answer, answer
        return answer["result"].get("value")

    def close(self):
        self.chromium.terminate()
        self.chromium.wait()


def use_control(tab, number):
    """Presses a button, or chooses an option. Returns its name, or None if there are no more."""
    return tab.evaluate(f"""{{
        const control = document.querySelectorAll("button, option")[{number}]
        if (control?.matches("option")) {{
            control.selected = true
            for (const kind of ["input", "change"]) control.dispatchEvent(new Event(kind, {{ bubbles: true }}))
        }} else control?.click()
        control?.ariaLabel ?? control?.textContent
    }}""")


def resume(tab, side):
    tab.evaluate(f"""document.querySelector("dialog .primary, dialog .danger")?.click()
        document.querySelector("[aria-label=Play]")?.click()
        document.querySelectorAll("aside > header [role=tab]")[{side}].click()""")


def round_shown(tab):
    return tab.evaluate("""+(document.querySelector(".tally strong")?.textContent ?? "0").replaceAll(",", "")""")


def expect_play(tab, when):
    """Waits for the count of rounds to rise."""
    before, deadline = round_shown(tab), time.monotonic() + 30
    while (latest := round_shown(tab)) <= before:
        assert time.monotonic() < deadline, f"the game stands still {when}"
        before = latest
        time.sleep(0.05)


def wait_for_card(tab, words):
    deadline = time.monotonic() + 30
    while words not in (card := tab.evaluate("""document.querySelector(".cards")?.textContent ?? "" """)):
        assert time.monotonic() < deadline, f"the card never says {words}: {card}"
        time.sleep(0.05)


def check_gifts(tab):
    """Gives the largest gift twenty times at once, in the largest district that there can be."""
    tab.evaluate("""{
        const lesson = document.querySelector("[aria-label=Lesson]")
        lesson.value = "open_field"
        for (const kind of ["input", "change"]) lesson.dispatchEvent(new Event(kind, { bubbles: true }))
        document.querySelector("aside > header > button").click()
    }""")
    wait_for_card(tab, "Received 0 in gifts")
    tab.evaluate("""for (let k = 0; k < 20; k++) document.querySelector("[aria-label='Give A 10,000 shells']").click()""")
    wait_for_card(tab, "Received 200,000 in gifts and gave 0.")
    expect_play(tab, "after the gifts")


def check(tab):
    expect_play(tab, "as the page opens")
    Site.is_reachable = False
    check_gifts(tab)

    # Each of the report's two sides has controls of its own.
    for side, own in enumerate(["Recent", "A"]):
        used = []
        while (name := use_control(tab, len(used))) is not None:
            used.append(name)
            resume(tab, side)
            expect_play(tab, f"after {name}")
            assert not Site.missed, f"{name} asked the server for {Site.missed}"

        assert {"Start equal", "An open field", "Jubilee", "Follow anyone", own} <= set(used), used


server = http.server.ThreadingHTTPServer(("127.0.0.1", 0), Site)
threading.Thread(target=server.serve_forever, daemon=True).start()
profile = tempfile.mkdtemp()
tab = Tab(f"http://127.0.0.1:{server.server_port}", profile)
try:
    check(tab)
finally:
    tab.close()
    shutil.rmtree(profile, ignore_errors=True)
