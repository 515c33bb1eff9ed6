#!/usr/bin/env python3
"""Searches and books with the largest party, in the largest and most awkward hotels."""
import os
import random
import sys
import time

sys.dont_write_bytecode = True
sys.path.insert(0, os.path.join(os.path.dirname(os.path.abspath(__file__)), "support"))
from largest_booking import NAMES
from service import Client, day, server

PORT = int(os.environ["PORT"])
BEDS = ["king", "queen", "double", "sofa_bed", "single", "lower_bunk", "upper_bunk", "crib"]
STAY = {"check_in": day(10), "check_out": day(376)}
rng = random.Random(1)


def add_hotel(client, name, room_count, most_beds, doors_to):
    """Hardly any two of its rooms are alike. `doors_to` are distances along a floor."""
    hotel = client.must("POST", "/hotels", {"name": name, "city": "Cancún", "step_free_floors": [0]})
    rooms = f"/hotels/{hotel['id']}/rooms"
    for number in range(room_count):
        beds = ["queen"] + rng.choices(BEDS, k=rng.randrange(most_beds))
        rate = 10_000_000 - rng.randrange(5_000_000)
        room = {"floor": number // 100, "max_guests": min(30, len(beds) + 2), "beds": beds, "nightly_rate": rate}
        client.must("PUT", f"{rooms}/{number}", room)
        for distance in doors_to(number):
            if number % 100 >= distance:
                client.must("PUT", f"{rooms}/{number}/doors/{number - distance}")
    return hotel["id"]


def large_party(groups):
    ages = [75, 40, 0, 38, 4, 9, 45, 15, 1, 12]
    guests = [{"name": NAMES[n], "age": ages[n % 10], "cannot_use_stairs": n % 20 == 0} for n in range(60)]
    return {"guests": guests, "must_share": [[NAMES[n] for n in group] for group in groups]}


def in_households(party, size):
    """Every fourth guest wants their own bed, and every other baby a crib."""
    guests = [
        dict(guest, own_bed=n % 4 == 3, needs_crib=n % 20 == 2) for n, guest in enumerate(party["guests"])
    ]
    names = [guest["name"] for guest in guests]
    return dict(party, guests=guests, households=[names[n : n + size] for n in range(0, len(names), size)])


def search(client, party, **narrowed):
    started = time.monotonic()
    answers = client.must("POST", "/searches", dict(STAY, party=party, **narrowed))["items"]
    print(f"{time.monotonic() - started:.2f} s:", [answer["outcome"] for answer in answers])
    return answers


def book(client, hotel_id, party, offer):
    wanted = dict(STAY, hotel_id=hotel_id, party=party, places=offer["places"], total=offer["total"])
    assert len(client.must("POST", "/bookings", wanted)["arrangement"]["places"]) == 60


with server(PORT):
    client = Client(PORT)
    resort = add_hotel(client, "Resort", 3_000, 4, lambda number: [1] if number % 4 == 1 else [])
    maze = add_hotel(client, "Maze", 200, 3, lambda number: [1, 2, 3, 10])
    hostel = add_hotel(client, "Hostel", 100, 30, lambda number: [1])
    one_more = {"floor": 0, "max_guests": 1, "beds": ["single"], "nightly_rate": 1}
    status, refusal = client.call("PUT", f"/hotels/{resort}/rooms/extra", one_more)
    assert status == 409 and refusal["code"] == "too_many_rooms"

    families = large_party([range(n, n + 2 + n % 2) for n in range(0, 58, 5)])
    for answer in search(client, families):
        assert answer["outcome"] == "fits"
        book(client, answer["hotel"]["id"], families, answer["arrangements"][0])

    # No room takes more than 30 guests, so each of these requests is in the way.
    inseparable = large_party([rng.sample(range(60), 60) for _ in range(60)])
    for answer in search(client, inseparable):
        assert answer["is_certain"]
        assert answer["obstacle"]["requests"] == [{"must_share": group} for group in inseparable["must_share"]]

    dormitories = large_party([rng.sample(range(n % 3 * 20, n % 3 * 20 + 20), 19) for n in range(60)])
    [answer] = search(client, dormitories, hotel_id=hostel)
    book(client, hostel, dormitories, answer["arrangements"][0])

    reunion = in_households(large_party([range(n, n + 2) for n in range(0, 60, 10)]), 5)
    for answer in search(client, reunion):
        assert answer["outcome"] == "fits"
        book(client, answer["hotel"]["id"], reunion, answer["arrangements"][0])

    adults = [dict(guest, age=40) for guest in large_party([])["guests"]]
    strangers = {"guests": adults, "households": [[guest["name"]] for guest in adults]}
    assert search(client, strangers, hotel_id=resort)[0]["outcome"] == "fits"

    for answer in search(client, in_households(inseparable, 5)):
        assert answer["outcome"] == "no_fit"
        blamed = answer["obstacle"]["requests"]
        assert all({"must_share": group} in blamed for group in inseparable["must_share"])

    assert len(client.must("GET", "/bookings")["items"]) == 7
    status, refusal = client.call("PUT", f"/hotels/{maze}", {"name": "Maze", "city": "Cancún", "step_free_floors": []})
    assert status == 409 and refusal["code"] == "breaks_booking"

    # Two of the fullest rooms have the most children to trade, and the most beds to rearrange.
    camp = client.must("POST", "/hotels", {"name": "Camp", "city": "Cancún", "step_free_floors": [0]})["id"]
    dormitory = {"floor": 0, "max_guests": 30, "beds": ["king", "upper_bunk"] * 15, "nightly_rate": 1}
    for number in [1, 2]:
        client.must("PUT", f"/hotels/{camp}/rooms/{number}", dormitory)
    client.must("PUT", f"/hotels/{camp}/rooms/1/doors/2")
    campers = adults[:1] + [dict(guest, age=17 - n % 18) for n, guest in enumerate(adults[1:])]
    [offer] = search(client, {"guests": campers}, hotel_id=camp)[0]["arrangements"]
    room_of = {place["guest"]: place["room"] for place in offer["places"]}
    close = [child["age"] for child in campers[1:] if room_of[child["name"]] == room_of[campers[0]["name"]]]
    assert sorted(close) == sorted(child["age"] for child in campers[1:])[:29]
    book(client, camp, {"guests": campers}, offer)
