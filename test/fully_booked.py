#!/usr/bin/env python3
"""Fills a hotel with the bookings that cost the most to check, and then uses each route that reads them."""
import os
import sys

sys.dont_write_bytecode = True
sys.path.insert(0, os.path.join(os.path.dirname(os.path.abspath(__file__)), "support"))
from largest_booking import DORMITORY, NAMES, in_two_dormitories, places_in
from service import Client, day, server

PORT = int(os.environ["PORT"])
NIGHTS = 55


def a_room_each():
    """Most of the guests are children, with several doors to try before one has an adult."""
    guests = [{"name": name, "age": 40 if n % 5 == 4 else 9} for n, name in enumerate(NAMES)]
    return {"guests": guests}, list(range(60))


def a_room_each_in_one_household():
    """The children's doors are tried again for the household, and every bed has to be checked."""
    party, rooms = a_room_each()
    guests = [dict(guest, own_bed=True) for guest in party["guests"]]
    return {"guests": guests, "households": [NAMES[::-1]]}, rooms


def add_hotel(client, details):
    hotel_id = client.must("POST", "/hotels", details)["id"]
    for number in range(60):
        client.must("PUT", f"/hotels/{hotel_id}/rooms/{number}", DORMITORY)
        for other in range(max(0, number - 4), number):
            client.must("PUT", f"/hotels/{hotel_id}/rooms/{number}/doors/{other}")
    return hotel_id


def book_every_night(client, hotel_id, party, rooms):
    booking = {"hotel_id": hotel_id, "party": party, "places": places_in(rooms), "total": 100 * len(set(rooms))}
    for night in range(1, NIGHTS + 1):
        client.must("POST", "/bookings", dict(booking, check_in=day(night), check_out=day(night + 1)))


with server(PORT):
    client, wrong = Client(PORT), []
    for costly in [in_two_dormitories, a_room_each, a_room_each_in_one_household]:
        details = {"name": costly.__name__, "city": "Cancún", "step_free_floors": [0]}
        hotel_id = add_hotel(client, details)
        book_every_night(client, hotel_id, *costly())

        path = f"/hotels/{hotel_id}"
        for method, target, body, expected in [
            ("PUT", f"{path}/rooms/0", dict(DORMITORY, nightly_rate=120), 200),
            ("DELETE", f"{path}/rooms/0/doors/1", None, 204),
            ("PUT", path, dict(details, step_free_floors=[]), 200),
            ("DELETE", f"{path}/rooms/0", None, 409),
            ("GET", f"/bookings?hotel_id={hotel_id}&limit=20", None, 200),
            ("GET", f"{path}/holds?limit=500", None, 200),
            ("POST", f"/bookings/{hotel_id * NIGHTS}/cancel", None, 200),
        ]:
            status, _ = client.call(method, target, body)
            if status != expected:
                wrong.append(f"{method} {target}: {status}")

    assert not wrong, wrong
