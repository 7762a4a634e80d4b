"""Starts the built server and calls it, for the scripts beside this file."""
import contextlib
import http.cookiejar
import json
import os
import subprocess
import time
import urllib.request
import uuid

URL = os.environ["URL"]
ORGANIZER = {"email": "organizer@example.com", "password": "a-long-password"}
ADMIN = {"ADMIN_EMAIL": ORGANIZER["email"], "ADMIN_PASSWORD": ORGANIZER["password"]}

# Inviting needs the mail settings, though nothing listens at that port.
MAIL = {"SMTP": "127.0.0.1:9", "MAIL_FROM": "app@example.com", "SITE_URL": "https://app.example"}

cookies = http.cookiejar.CookieJar()
client = urllib.request.build_opener(urllib.request.HTTPCookieProcessor(cookies))


def wait_for(what, attempt):
    deadline = time.monotonic() + 120
    while time.monotonic() < deadline:
        with contextlib.suppress(OSError):
            if result := attempt():
                return result
        time.sleep(0.1)
    raise SystemExit(f"timed out waiting for {what}")


@contextlib.contextmanager
def running(command, **options):
    process = subprocess.Popen(command, **options)
    try:
        yield process
    finally:
        process.kill()
        process.wait()


@contextlib.contextmanager
def server(**settings):
    """It's killed at the end of the block, and the next one starts on what it saved."""
    with running([os.environ["PROGRAM"]], env={**os.environ, **settings}):
        wait_for("the server", lambda: client.open(f"{URL}/healthz", timeout=5).status)
        yield


def call(name, /, **arguments):
    headers = {"Content-Type": "application/json", "Idempotency-Key": str(uuid.uuid4())}
    request = urllib.request.Request(f"{URL}/_calls/{name}", json.dumps(arguments).encode(), headers)
    with client.open(request, timeout=30) as reply:
        return json.loads(reply.read() or "null")


def invite(names):
    """Returns their ids."""
    for name in names:
        call("people/invite", name=name, email=f"{name.lower()}@example.com")
    ids = {person["name"]: person["id"] for person in call("people/list")}
    return [ids[name] for name in names]


def enter(sailor):
    """Returns the dinghy's place."""
    dinghy = {"sailor": sailor, "class": "topper", "sail_number": "", "color": "red"}
    return call("entries/enter", dinghy=dinghy)


def stand_by(member_id):
    """Returns their seat, if they step in at once."""
    return call("standbys/join_for", member_id=member_id, offer="help")
