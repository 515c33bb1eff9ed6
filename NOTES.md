# Notes

## Open questions about the spec

- **Who is a child?** Here it's anyone under 18 on the day of check-in.
- **May a small child sleep in a connected room with no adult in it?** The spec allows that at any
  age, so the service does too. An agent can rule it out with a request to share.
- **Does "must share" mean a room or a bed?** Here it means a room. Any two guests may be put in a
  bed for two, and nobody can ask for a bed of their own.
- **How is a stay priced?** Here each room has one nightly rate in pesos, taxes included. There are
  no seasons, and no charges for each guest.
- **Does the service book, or only quote?** It books, since that's what makes a room unavailable.
  It takes no payment.

## Rules that must always hold

1. Each of us has exactly one sleeping place, in a bed that exists, suits us and isn't overfull.
2. No room holds more guests than its limit.
3. Each child is in a room with one of our adults, or in one with a door straight into such a room.
4. Those who must share are in one room, and whoever can't use stairs doesn't have to.
5. We keep the same rooms for every night, and nobody else is given them.
6. We pay the price that we were quoted: each room's rate, once, for each night.
7. We're never told that we don't fit when we do.
