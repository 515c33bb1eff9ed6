#!/usr/bin/env python3
"""Sends a cancel along with removals from the same booking, and times that against sending them in turn."""
import concurrent.futures
import os
import sys
import threading
import time

sys.dont_write_bytecode = True
sys.path.insert(0, os.path.join(os.path.dirname(os.path.abspath(__file__)), "support"))
from service import Client, day, server

PORT = int(os.environ["PORT"])
NAMES = [f"Guest {n}" for n in range(12)]
BOOKING = {
    "hotel_id": 1,
    "check_in": day(30),
    "check_out": day(32),
    "party": {"guests": [{"name": name, "age": 40} for name in NAMES]},
    "places": [{"guest": name, "room": str(n), "bed": "single", "bed_number": 1} for n, name in enumerate(NAMES)],
    "total": 24_000,
}


def in_turn(requests):
    return [Client(PORT).call("POST", *request) for request in requests]


def together(requests):
    start = threading.Barrier(len(requests))

    def send(request):
        client = Client(PORT)
        client.connection.connect()
        start.wait(timeout=60)
        return client.call("POST", *request)

    with concurrent.futures.ThreadPoolExecutor(len(requests)) as pool:
        return list(pool.map(send, requests))


def seconds_for(send, removals):
    """Makes a fresh booking, and has `send` remove some of its guests and cancel it."""
    admin = Client(PORT)
    path = f"/bookings/{admin.must('POST', '/bookings', BOOKING)['id']}"
    requests = [(f"{path}/remove-guest", {"guest": name}) for name in NAMES[:removals]] + [(f"{path}/cancel",)]
    started = time.monotonic()
    *replies, canceled = send(requests)
    seconds = time.monotonic() - started

    for status, reply in replies:
        assert status == 200 or (status, reply.get("code")) == (409, "booking_canceled"), reply
    booking = admin.must("GET", path)
    assert canceled == (200, booking) and booking["status"] == "canceled", canceled
    assert admin.must("GET", "/hotels/1/holds")["items"] == []

    # Each removal saw all of those before it, and so did the cancel.
    sizes = [len(reply["party"]["guests"]) for status, reply in replies if status == 200]
    assert sorted(sizes) == list(range(len(booking["party"]["guests"]), 12)), sizes
    return seconds


with server(PORT):
    Client(PORT).must("POST", "/hotels", {"name": "Playa", "city": "Cancún", "step_free_floors": [0]})
    for number in range(12):
        room = {"floor": 0, "max_guests": 1, "beds": ["single"], "nightly_rate": 1000}
        Client(PORT).must("PUT", f"/hotels/1/rooms/{number}", room)

    for removals, rounds in [(1, 40), (10, 8)]:
        raced, queued = zip(*[(seconds_for(together, removals), seconds_for(in_turn, removals)) for _ in range(rounds)])
        print(f"With {removals} to remove, {sum(raced):.2f} s together and {sum(queued):.2f} s in turn.")

        # A deadlock adds a whole second to its round. The margin is for a machine that's busy with other tests.
        assert sum(raced) < 2 * sum(queued) + 0.15 * rounds
