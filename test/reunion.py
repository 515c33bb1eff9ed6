#!/usr/bin/env python3
"""Searches for reunions of 30 guests in eight households, at a resort of 300 rooms, and times each."""
import os
import random
import sys
import time

sys.dont_write_bytecode = True
sys.path.insert(0, os.path.join(os.path.dirname(os.path.abspath(__file__)), "support"))
from service import Client, day, server

PORT = int(os.environ["PORT"])
STAY = {"hotel_id": 1, "check_in": day(10), "check_out": day(17)}
DESIGNS = [
    (["king"], 2, 1500),
    (["king", "crib"], 3, 1600),
    (["queen", "queen"], 4, 2100),
    (["double", "double", "crib"], 4, 2000),
    (["queen", "lower_bunk", "upper_bunk"], 4, 2200),
    (["single", "single"], 2, 1300),
    (["king", "queen", "sofa_bed", "crib"], 6, 4200),
]
rng = random.Random(1)


def add_resort(client):
    client.must("POST", "/hotels", {"name": "Resort", "city": "Cancún", "step_free_floors": [0]})
    for number in range(300):
        beds, limit, rate = rng.choice(DESIGNS)
        room = {"floor": number // 50, "max_guests": limit, "beds": beds, "nightly_rate": rate + rng.randrange(500)}
        client.must("PUT", f"/hotels/1/rooms/{number}", room)
        if number % 50 > 0 and rng.random() < 0.5:
            client.must("PUT", f"/hotels/1/rooms/{number}/doors/{number - 1}")


def reunion():
    guests, households = [], []
    for size in [2, 2, 3, 4, 4, 4, 5, 6]:
        adults = rng.choice([1, 2, 2])
        for at in range(size):
            age = rng.choice([40, 40, 75]) if at < adults else rng.randrange(18)
            guests.append({
                "name": f"Guest {len(guests)}",
                "age": age,
                "cannot_use_stairs": age == 75 and rng.random() < 0.5,
                "own_bed": age > 11 and rng.random() < 0.2,
                "needs_crib": age < 2,
            })
        households.append([guest["name"] for guest in guests[-size:]])
    return {"guests": guests, "households": households}


with server(PORT):
    client, seconds = Client(PORT), []
    add_resort(client)
    for _ in range(20):
        wanted, started = dict(STAY, party=reunion()), time.monotonic()
        [answer] = client.must("POST", "/searches", wanted)["items"]
        seconds.append(time.monotonic() - started)
        assert any("households_apart" in offer["best_for"] for offer in answer["arrangements"]), answer

        for offer in answer["arrangements"]:
            booked = client.must("POST", "/bookings", dict(wanted, places=offer["places"], total=offer["total"]))
            client.must("POST", f"/bookings/{booked['id']}/cancel")

    typical = sorted(seconds)[len(seconds) // 2]
    print(f"A search took {typical:.2f} s, and at most {max(seconds):.2f} s.")
    assert typical < 4  # The aim is a second, on a machine that isn't also running the other tests.
