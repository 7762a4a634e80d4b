#!/usr/bin/env python3
"""Presses the start list's Print button in Chromium, and reads the sheets that its preview saves.

A scene's `set_printing` and DevTools' printToPDF both prepare the page in another way, so they can
have rows that this doesn't.
"""
import contextlib
import json
import os
import pathlib
import re
import shutil
import subprocess
import zlib

from built_server import (
    ADMIN, MAIL, ORGANIZER, URL, call, cookies, enter, invite, running, server, stand_by, wait_for,
)

BOATS, COVER, ENTRIES, STANDBYS = 8, 12, 190, 100


# The roster


def fill_roster():
    call("account/sign_in", **ORGANIZER)
    call("regatta/set_cover", change={"was": 6, "now": COVER})
    for number in range(BOATS):
        call("boats/add", name=f"Boat{number}")
    for number, boat in enumerate(call("regatta/setup")["boats"]):
        driver, helper = invite([f"Driver{number}", f"Helper{number}"])
        call("drivers/approve", seen={"id": driver, "name": f"Driver{number}"})
        call("seats/assign", boat_id=boat["id"], post="driver", member_id=driver)
        call("seats/assign", boat_id=boat["id"], post="helper", member_id=helper)
    for number in range(ENTRIES):
        enter(f"Child{number:03}")
    for member_id in invite([f"Standby{number:03}" for number in range(STANDBYS)]):
        stand_by(member_id)


# Chromium


class Tab:
    """Chromium's first tab, by the DevTools protocol."""

    def __init__(self, chromium):
        self.chromium, self.unread, self.last_id, self.session = chromium, b"", 0, {}
        [page, *_] = wait_for("a tab", lambda: self.targets("about:blank"))
        attached = self.send("Target.attachToTarget", targetId=page["targetId"], flatten=True)
        self.session = {"sessionId": attached["sessionId"]}

    def send(self, method, **params):
        self.last_id += 1
        request = {"id": self.last_id, "method": method, "params": params, **self.session}
        self.chromium.stdin.write(json.dumps(request).encode() + b"\0")
        while True:
            while b"\0" not in self.unread:
                self.unread += self.chromium.stdout.read(65536) or exit("Chromium has ended")
            message, self.unread = self.unread.split(b"\0", 1)
            if (reply := json.loads(message)).get("id") == self.last_id:
                assert "error" not in reply, reply
                return reply["result"]

    def targets(self, url):
        return [it for it in self.send("Target.getTargets")["targetInfos"] if it["url"] == url]

    def run(self, script):
        reply = self.send("Runtime.evaluate", expression=script, awaitPromise=True, userGesture=True)
        return reply["result"].get("value")


@contextlib.contextmanager
def open_tab(paper):
    """The preview is accepted by itself, and saves a PDF in the folder `paper`."""
    as_pdf = {
        "version": 2,
        "recentDestinations": [{"id": "Save as PDF", "origin": "local", "account": ""}],
    }
    preferences = {
        "printing": {"print_preview_sticky_settings": {"appState": json.dumps(as_pdf)}},
        "savefile": {"default_directory": str(paper)},
    }
    profile = paper / "profile"
    (profile / "Default").mkdir(parents=True)
    (profile / "Default" / "Preferences").write_text(json.dumps(preferences))

    # --headless has no print preview. DevTools reads descriptor 3, and writes to 4.
    command = ["sh", "-c", 'exec chromium "$@" 3<&0 4>&1 >/dev/null 2>&1', "sh"]
    command += ["--ozone-platform=headless", "--kiosk-printing", "--remote-debugging-pipe"]
    command += ["--no-sandbox", "--no-first-run", "--disable-background-networking"]
    command += ["--window-size=1280,800", f"--user-data-dir={profile}", "about:blank"]
    with running(command, stdin=subprocess.PIPE, stdout=subprocess.PIPE, bufsize=0) as chromium:
        yield Tab(chromium)


def print_start_list(scrolled):
    paper = pathlib.Path(f"paper-{scrolled}").resolve()
    with open_tab(paper) as tab:
        for cookie in cookies:
            tab.send("Network.setCookie", name=cookie.name, value=cookie.value, url=URL)
        tab.send("Page.navigate", url=f"{URL}/start-list")
        wait_for("the start list", lambda: tab.run("!!document.querySelector('.racing td')"))
        tab.run(f"scrollTo(0, {scrolled} * document.documentElement.scrollHeight)")
        tab.run("new Promise(done => setTimeout(done, 500))")
        tab.run("document.querySelector('button.print').click()")
        saved = lambda: b"".join(file.read_bytes() for file in paper.glob("*.pdf"))
        wait_for("the printout", lambda: b"%%EOF" in saved())
        return sheets_of(saved())


def sheets_of(pdf):
    """Returns the text of each page of a PDF that Chromium wrote, without its spaces."""
    objects = dict(re.findall(rb"(?ms)^(\d+) 0 obj\n(.*?)\nendobj$", pdf))

    def stream(holder, key):
        number = re.search(key + rb" (\d+) 0 R", holder)[1]
        return zlib.decompress(objects[number].split(b"stream\n", 1)[1]).decode("latin-1")

    def letters(font):
        chars, _, ranges = stream(font, b"/ToUnicode").partition("beginbfrange")
        table = {
            int(glyph, 16): bytes.fromhex(text).decode("utf-16-be")
            for glyph, text in re.findall(r"<(\w+)> <(\w+)>", chars.partition("beginbfchar")[2])
        }
        for row in re.findall(r"<(\w+)> <(\w+)> <(\w+)>", ranges):
            first, last, code = (int(it, 16) for it in row)
            table |= {glyph: chr(code + glyph - first) for glyph in range(first, last + 1)}
        return table

    def text_of(page):
        text = ""
        for font, glyphs in re.findall(r"/F(\d+) \S+ Tf|<(\w+)> Tj", stream(page, b"/Contents")):
            if font:
                table = letters(objects[font.encode()])
            text += "".join(table[int(glyph, 16)] for glyph in re.findall("....", glyphs))
        return "".join(text.split())

    return [text_of(it) for it in objects.values() if re.match(rb"<</Type /Page\b", it)]


if not shutil.which("chromium"):
    pathlib.Path(os.environ["SKIP_FILE"]).write_text("it needs Chromium")
    raise SystemExit

racing = BOATS * COVER
headings = [f"Racing({racing})", f"Waitingonthebeach({ENTRIES - racing})", f"Standingby({STANDBYS})"]
rows = [it for n in range(racing) for it in [f"Child{n:03}", f"Boat{n // COVER}"]]
rows += [f"Child{n:03}" for n in range(racing, ENTRIES)]
rows += [f"Standby{n:03}" for n in range(STANDBYS)]
name = r"Child\d{3}|Standby\d{3}"

with server(**ADMIN, **MAIL):
    fill_roster()
    for scrolled in [0, 0.5, 1]:
        sheets = print_start_list(scrolled)
        text = "".join(sheets)
        assert "[…" not in text, re.findall(r"\[….*?\]", text)
        assert all(re.search(name, sheet) for sheet in sheets), sheets

        # A sheet's headings are saved before its rows, wherever they are on it.
        assert re.findall("|".join(map(re.escape, headings)), text) == headings, text
        assert re.findall(rf"{name}|Boat\d", text[text.index("Child"):]) == rows, text
