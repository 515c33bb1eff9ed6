#!/usr/bin/env python3
"""Eight agents search and book at once, through two copies of the server, until a hotel is full."""
import concurrent.futures
import os
import sys

sys.dont_write_bytecode = True
sys.path.insert(0, os.path.join(os.path.dirname(os.path.abspath(__file__)), "support"))
from service import Client, day, server

PORT = int(os.environ["PORT"])
ROOMS = 24
PARTY = {"guests": [{"name": f"Guest {n}", "age": age} for n, age in enumerate([40, 70, 9, 12])]}


def book_until_full(agent):
    client, booked = Client(PORT + agent % 2), []
    # The stays differ, but all include one night.
    wanted = {"hotel_id": 1, "check_in": day(30 - agent), "check_out": day(31 + agent), "party": PARTY}
    for _ in range(200):
        answer = client.must("POST", "/searches", wanted)["items"][0]
        if answer["outcome"] == "no_fit":
            return booked

        offer = answer["arrangements"][0]
        status, reply = client.call("POST", "/bookings", dict(wanted, places=offer["places"], total=offer["total"]))
        if status == 201:
            booked.append(reply)
        else:
            assert status == 409 and reply["code"] == "room_taken", (status, reply)

    raise AssertionError("the hotel never filled up")


with server(PORT), server(PORT + 1):
    admin = Client(PORT)
    admin.must("POST", "/hotels", {"name": "Playa", "city": "Cancún", "step_free_floors": [0]})
    for number in range(ROOMS):
        room = {"floor": 0, "max_guests": 2, "beds": ["queen"], "nightly_rate": 1000 + number}
        admin.must("PUT", f"/hotels/1/rooms/{number}", room)

    with concurrent.futures.ThreadPoolExecutor(8) as pool:
        bookings = [booking for booked in pool.map(book_until_full, range(8)) for booking in booked]

    sold = [room["number"] for booking in bookings for room in booking["arrangement"]["rooms"]]
    assert sorted(sold, key=int) == [str(number) for number in range(ROOMS)], sold
    assert len(admin.must("GET", "/bookings")["items"]) == ROOMS // 2
    assert len(admin.must("GET", "/hotels/1/holds")["items"]) == ROOMS
