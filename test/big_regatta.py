#!/usr/bin/env python3
"""Gives the built server far more entries, standbys, swaps and mail than a club has.

Each of the four checks restarts it, and goes on from the roster that the last one left.
"""
import socketserver
import threading
import urllib.error
from concurrent.futures import ThreadPoolExecutor

from built_server import ADMIN, MAIL, ORGANIZER, call, enter, invite, server, stand_by, wait_for

SAILORS = [f"Sailor {number}" for number in range(500)]
MEMBERS = [f"Member{number}" for number in range(200)]


def eight_at_a_time(work, items):
    with ThreadPoolExecutor(8) as pool:
        return list(pool.map(work, items))


def first_helper(harbor):
    return harbor["crewed"][0]["berths"][1]["occupant"]["crew"]["holding"]


def flocks(harbor):
    return [(boat["id"], boat["flock"]) for boat in harbor["crewed"]]


def load_the_sample():
    with server():
        pass  # It starts with no settings and no data.

    with server(**ADMIN):
        call("account/sign_in", **ORGANIZER)
        call("sample/load")


def check_each_sailor_stays_where_their_reply_said():
    with server():
        places = eight_at_a_time(enter, SAILORS)

    with server():
        harbor = call("harbor/get")

    # The sample has eight on the beach.
    beach = [sailor["entry"]["dinghy"]["sailor"] for sailor in harbor["beach"]]
    assert [len(boat["flock"]) for boat in harbor["crewed"]] == [6, 6]
    assert len(beach) == 8 + len(SAILORS)
    assert [beach[place["beach"] - 1] for place in places] == SAILORS


def check_standbys_step_in_one_at_a_time():
    """Returns the name of the standby who replaced the first boat's helper, and the harbor then."""
    with server(**MAIL):
        seats = [seat for seat in eight_at_a_time(stand_by, invite(MEMBERS)) if seat]
        before = call("harbor/get")

    with server():
        call("seats/give_up", seen=first_helper(before))
        after = call("harbor/get")

    # Just one stepped into the sample's half-crewed boat. The next replaced a helper, and no child
    # moved.
    assert seats == ["Clementine's helper"] and len(before["standbys"]) == len(MEMBERS) - 1
    assert first_helper(after)["holder_id"] == before["standbys"][0]["id"]
    assert after["standbys"] == before["standbys"][1:]
    assert flocks(after) == flocks(before)
    return before["standbys"][0]["name"], after


def agrees(swap):
    try:
        call("swaps/agree", seen=swap)
    except urllib.error.HTTPError as refusal:
        assert b"seat has changed" in refusal.read()
        return False
    return True


def check_just_one_of_many_swaps_into_a_seat_is_made(before):
    with server():
        holder_id = first_helper(before)["holder_id"]
        swaps = [
            call("swaps/preview", holder_id=holder_id, member_id=standby["id"])["swap"]
            for standby in before["standbys"]
        ]
        made = [swap for swap, is_made in zip(swaps, eight_at_a_time(agrees, swaps)) if is_made]

    with server():
        after = call("harbor/get")

    [chosen_id] = [swap["chosen"]["id"] for swap in made]
    assert first_helper(after)["holder_id"] == chosen_id
    assert after["standbys"] == [it for it in before["standbys"] if it["id"] != chosen_id]
    assert flocks(after) == flocks(before)


class Relay(socketserver.StreamRequestHandler):
    """Keeps each mail in `accepted`, unless its address is in `full`."""

    accepted, full, refused = [], set(), set()

    def handle(self):
        self.wfile.write(b"220 relay\r\n")
        for line in self.rfile:
            reply = b"250 OK"
            if line.startswith(b"RCPT"):
                address = line.decode().split("<")[1].split(">")[0]
                if address in self.full:
                    self.refused.add(address)
                    reply = b"552 5.2.2 Mailbox full"
            elif line.startswith(b"DATA"):
                self.wfile.write(b"354 Go on\r\n")
                self.accepted.append((address, b"".join(iter(self.read_line, b".\r\n"))))
            self.wfile.write(reply + b"\r\n")

    def read_line(self):
        return self.rfile.readline() or exit()


def start_relay():
    """Returns its HOST:PORT."""
    socketserver.TCPServer.request_queue_size = 64
    relay = socketserver.ThreadingTCPServer(("127.0.0.1", 0), Relay)
    threading.Thread(target=relay.serve_forever, daemon=True).start()
    return f"127.0.0.1:{relay.server_address[1]}"


def told_of_the_day():
    return sorted(to for to, mail in Relay.accepted if b"is on Saturday, May 2, 2099." in mail)


def check_everyone_hears_of_a_new_day_though_half_are_refused(swapped_out):
    with server():
        was = call("regatta/setup")["details"]
        call("regatta/postpone", change={"was": was, "now": {**was, "day": "2099-05-02"}})

    # The organizer has the entries, and whoever was swapped out has no sign-up.
    members = [f"{name.lower()}@example.com" for name in MEMBERS if name != swapped_out]
    signed_up = sorted([ORGANIZER["email"]] + members)
    Relay.full = set(signed_up[::2])
    with server(**{**MAIL, "SMTP": start_relay()}):
        wait_for(
            "the mail that isn't refused",
            lambda: Relay.refused == Relay.full and told_of_the_day() == signed_up[1::2],
        )
        Relay.full = set()
        wait_for("the rest of the mail", lambda: told_of_the_day() == signed_up)


load_the_sample()
check_each_sailor_stays_where_their_reply_said()
stepped_in, harbor = check_standbys_step_in_one_at_a_time()
check_just_one_of_many_swaps_into_a_seat_is_made(before=harbor)
check_everyone_hears_of_a_new_day_though_half_are_refused(swapped_out=stepped_in)
