#!/usr/bin/env python3
"""Changes a room that has many of the largest bookings, each of which has to be checked again."""
import os
import sys

sys.dont_write_bytecode = True
sys.path.insert(0, os.path.join(os.path.dirname(os.path.abspath(__file__)), "support"))
from service import Client, day, server

PORT = int(os.environ["PORT"])
NAMES = ["🌴" * 98 + f"{n:02}" for n in range(60)]
DORMITORY = {"floor": 0, "max_guests": 30, "beds": ["king"] * 15, "nightly_rate": 100}

with server(PORT):
    client = Client(PORT)
    client.must("POST", "/hotels", {"name": "Hostel", "city": "Cancún", "step_free_floors": [0]})
    for number in range(2):
        client.must("PUT", f"/hotels/1/rooms/{number}", DORMITORY)

    party = {"guests": [{"name": name, "age": 40} for name in NAMES], "must_share": [NAMES[:30] * 2] * 60}
    places = [
        {"guest": name, "room": str(n // 30), "bed": "king", "bed_number": 1 + n % 15} for n, name in enumerate(NAMES)
    ]
    for night in range(1, 31):
        stay = {"check_in": day(night), "check_out": day(night + 1)}
        client.must("POST", "/bookings", dict(stay, hotel_id=1, party=party, places=places, total=200))

    client.must("PUT", "/hotels/1/rooms/0", dict(DORMITORY, nightly_rate=120))
