#!/usr/bin/env python3
"""Agents race to remove all sixty guests of the largest bookings, through two copies of the server."""
import concurrent.futures
import os
import sys
import time

sys.dont_write_bytecode = True
sys.path.insert(0, os.path.join(os.path.dirname(os.path.abspath(__file__)), "support"))
from largest_booking import ADULTS, DORMITORY, NAMES, in_two_dormitories, places_in
from service import Client, day, server

PORT = int(os.environ["PORT"])
NIGHTS = 366
A_ROOM_EACH = {"guests": ADULTS, "households": [[name] for name in NAMES]}, list(range(60))


def book(client, party, rooms):
    """Returns the booking's path. Room n costs n + 1 pesos a night."""
    places = places_in(rooms)
    stay = {"hotel_id": 1, "check_in": day(10), "check_out": day(10 + NIGHTS)}
    total = NIGHTS * sum(room + 1 for room in set(rooms))
    return f"/bookings/{client.must('POST', '/bookings', dict(stay, party=party, places=places, total=total))['id']}"


def remove(path, n):
    return Client(PORT + n % 2).call("POST", f"{path}/remove-guest", {"guest": NAMES[n]})


with server(PORT), server(PORT + 1):
    admin = Client(PORT)
    admin.must("POST", "/hotels", {"name": "Playa", "city": "Cancún", "step_free_floors": [0]})
    for number in range(60):
        admin.must("PUT", f"/hotels/1/rooms/{number}", dict(DORMITORY, nightly_rate=number + 1))

    # The second party takes 1.5 MB, so on a slow machine the last of sixty could wait out its time limit.
    for (party, rooms), agents in [(A_ROOM_EACH, 60), (in_two_dormitories(), 4)]:
        path, started = book(admin, party, rooms), time.monotonic()
        with concurrent.futures.ThreadPoolExecutor(agents) as pool:
            replies = list(pool.map(remove, [path] * 60, range(60)))
        print(f"{time.monotonic() - started:.2f} s")

        refusals = [(status, reply.get("code")) for status, reply in replies if status != 200]
        assert refusals == [(409, "last_guest")], refusals

        # Each removal saw all of those before it.
        sizes = [len(reply["party"]["guests"]) for status, reply in replies if status == 200]
        assert sorted(sizes) == list(range(1, 60)), sizes

        last = [status for status, _ in replies].index(409)
        arrangement = admin.must("GET", path)["arrangement"]
        assert [place["guest"] for place in arrangement["places"]] == [NAMES[last]]
        assert arrangement["total"] == NIGHTS * (rooms[last] + 1)
        assert [hold["room"] for hold in admin.must("GET", "/hotels/1/holds")["items"]] == [str(rooms[last])]
        admin.must("POST", f"{path}/cancel")
