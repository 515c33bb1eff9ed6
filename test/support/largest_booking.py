"""The parts of the largest booking that the limits allow: sixty guests, who all have the longest names."""

# Each has 100 characters and nearly 400 bytes, and they take the longest to tell apart.
NAMES = ["🌴" * 98 + f"{n:02}" for n in range(60)]
ADULTS = [{"name": name, "age": 40} for name in NAMES]
DORMITORY = {"floor": 0, "max_guests": 30, "beds": ["king"] * 15, "nightly_rate": 100}


def in_two_dormitories():
    """Returns the party and each guest's room. It has the most requests to share, each as long as it can be."""
    return {"guests": ADULTS, "must_share": [NAMES[:30] * 2] * 60}, [n // 30 for n in range(60)]


def places_in(rooms):
    """Gives each guest a bed in their room, which has to be a DORMITORY."""
    return [
        {"guest": name, "room": str(rooms[n]), "bed": "king", "bed_number": 1 + n % 15} for n, name in enumerate(NAMES)
    ]
