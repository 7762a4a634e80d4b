#!/usr/bin/env python3
"""Runs the built server with far more entries and standbys than a club has, and restarts it."""
import contextlib
import http.cookiejar
import json
import os
import socketserver
import subprocess
import threading
import time
import urllib.error
import urllib.request
import uuid
from concurrent.futures import ThreadPoolExecutor

ENTRIES = 500
STANDBYS = 200
MAIL = {"SMTP": "127.0.0.1:9", "MAIL_FROM": "app@example.com", "SITE_URL": "https://app.example"}
ORGANIZER = {"email": "organizer@example.com", "password": "a-long-password"}
browser = urllib.request.build_opener(urllib.request.HTTPCookieProcessor(http.cookiejar.CookieJar()))


def call(name, /, **arguments):
    headers = {"Content-Type": "application/json", "Idempotency-Key": str(uuid.uuid4())}
    request = urllib.request.Request(
        f"{os.environ['URL']}/_calls/{name}", json.dumps(arguments).encode(), headers
    )
    with browser.open(request, timeout=30) as reply:
        return json.loads(reply.read() or "null")


class Relay(socketserver.StreamRequestHandler):
    """Keeps each mail in `accepted`, unless its address is in `full`."""

    accepted, full, refused = [], set(), set()

    def handle(self):
        self.wfile.write(b"220 relay\r\n")
        for line in self.rfile:
            reply = b"250 OK"
            if line.startswith(b"RCPT"):
                address = line.decode().split("<")[1].split(">")[0]
                if address in self.full:
                    self.refused.add(address)
                    reply = b"552 5.2.2 Mailbox full"
            elif line.startswith(b"DATA"):
                self.wfile.write(b"354 Go on\r\n")
                self.accepted.append((address, b"".join(iter(self.read_line, b".\r\n"))))
            self.wfile.write(reply + b"\r\n")

    def read_line(self):
        return self.rfile.readline() or exit()


def wait_until(is_done):
    deadline = time.monotonic() + 120
    while not is_done():
        assert time.monotonic() < deadline
        time.sleep(0.1)


def wait_until_serving():
    for _ in range(300):
        with contextlib.suppress(OSError):
            return browser.open(f"{os.environ['URL']}/healthz", timeout=5).close()
        time.sleep(0.1)
    raise SystemExit("the server didn't start")


@contextlib.contextmanager
def server(**settings):
    process = subprocess.Popen([os.environ["PROGRAM"]], env={**os.environ, **settings})
    try:
        wait_until_serving()
        yield
    finally:
        process.kill()
        process.wait()


def enter(number):
    dinghy = {"sailor": f"Sailor {number}", "class": "topper", "sail_number": "", "color": "red"}
    return call("entries/enter", dinghy=dinghy)["beach"]


def stand_by(member_id):
    return call("standbys/join_for", member_id=member_id, offer="help")


def helper_of(boat):
    return boat["berths"][1]["occupant"]["crew"]["holding"]


def flocks(harbor):
    return [(boat["id"], boat["flock"]) for boat in harbor["crewed"]]


def agrees(swap):
    try:
        call("swaps/agree", seen=swap)
    except urllib.error.HTTPError as refusal:
        assert b"seat has changed" in refusal.read()
        return False
    return True


with server():
    pass  # It starts with no settings and no data.

with server(ADMIN_EMAIL=ORGANIZER["email"], ADMIN_PASSWORD=ORGANIZER["password"]):
    call("account/sign_in", **ORGANIZER)
    call("sample/load")
    with ThreadPoolExecutor(8) as pool:
        positions = list(pool.map(enter, range(ENTRIES)))

with server():
    harbor = call("harbor/get")

# The sample has eight on the beach. Each sailor is still where their reply said.
beach = [sailor["entry"]["dinghy"]["sailor"] for sailor in harbor["beach"]]
assert [len(boat["flock"]) for boat in harbor["crewed"]] == [6, 6]
assert len(beach) == 8 + ENTRIES
assert all(beach[position - 1] == f"Sailor {n}" for n, position in enumerate(positions))

# Inviting needs the mail settings, though nothing listens at that port.
with server(**MAIL):
    for number in range(STANDBYS):
        call("people/invite", name=f"Member {number}", email=f"member{number}@example.com")
    invited = [person["id"] for person in call("people/list") if person["standing"] == "invited"]
    with ThreadPoolExecutor(8) as pool:
        seats = [seat for seat in pool.map(stand_by, invited) if seat]
    before = call("harbor/get")

with server():
    call("seats/give_up", seen=helper_of(before["crewed"][0]))
    after = call("harbor/get")

# Just one stepped into the sample's half-crewed boat. The next replaced a helper, and no child moved.
assert seats == ["Clementine's helper"] and len(before["standbys"]) == STANDBYS - 1
assert helper_of(after["crewed"][0])["holder_id"] == before["standbys"][0]["id"]
assert after["standbys"] == before["standbys"][1:]
assert flocks(after) == flocks(before)

with server():
    holder_id = helper_of(after["crewed"][0])["holder_id"]
    swaps = [
        call("swaps/preview", holder_id=holder_id, member_id=standby["id"])["swap"]
        for standby in after["standbys"]
    ]
    with ThreadPoolExecutor(8) as pool:
        made = [swap for swap, is_made in zip(swaps, pool.map(agrees, swaps)) if is_made]

with server():
    swapped = call("harbor/get")

# Every standby was to be swapped into one seat. Just one was, and nobody else moved.
[chosen_id] = [swap["chosen"]["id"] for swap in made]
assert helper_of(swapped["crewed"][0])["holder_id"] == chosen_id
assert swapped["standbys"] == [it for it in after["standbys"] if it["id"] != chosen_id]
assert flocks(swapped) == flocks(after)


def told_of_the_day():
    return sorted(to for to, mail in Relay.accepted if b"is on Saturday, May 2, 2099." in mail)


# Everyone is told of a new day, though half of their mailboxes are full at first.
with server():
    names = [person["name"] for person in call("people/list") if person["standing"] == "invited"]
    was = call("regatta/setup")["details"]
    call("regatta/postpone", change={"was": was, "now": {**was, "day": "2099-05-02"}})

# The standby who stepped in and was swapped out has no sign-up. The organizer has the entries.
names.remove(before["standbys"][0]["name"])
signed_up = sorted([ORGANIZER["email"]] + [f"member{name.split()[1]}@example.com" for name in names])
Relay.full = set(signed_up[::2])
socketserver.TCPServer.request_queue_size = 64
relay = socketserver.ThreadingTCPServer(("127.0.0.1", 0), Relay)
threading.Thread(target=relay.serve_forever, daemon=True).start()
with server(**{**MAIL, "SMTP": f"127.0.0.1:{relay.server_address[1]}"}):
    wait_until(lambda: Relay.refused == Relay.full and told_of_the_day() == signed_up[1::2])
    Relay.full = set()
    wait_until(lambda: told_of_the_day() == signed_up)
