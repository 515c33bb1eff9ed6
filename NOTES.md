# Notes

## Open questions about the spec

- **Who is a child?** Here it's anyone under 18 on the day of check-in.
- **May a small child sleep in a connected room with no adult in it?** The spec allows that at any
  age, so the service does too. An agent can rule it out with a request to share.
- **Does "must share" mean a room or a bed?** Here it means a room. Any two guests may be put in a
  bed for two, and nobody can ask for a bed of their own.
- **How is a stay priced?** Here each room has one nightly rate in pesos, taxes included. There are
  no seasons, and no charges for each guest.
- **Does the service book, or only quote?** It books, since that's what makes a room unavailable.
  It takes no payment.
- **May a search give up?** Here it stops after a fixed amount of work, and says so. The offer may then
  not be the cheapest, and a hotel may be `undecided` (README.md). More work would make that rarer,
  and those searches slower.
- **May a manager know how many bookings the chain has?** Here the ids count up, and so show it.
  Random ids would hide it, and be harder to read over the phone.
- **Will anything but this service change rooms?** Here it's assumed not. SQL that's written by hand
  can take away a bed or a door that a booking relies on.

## Rules that must always hold

1. Each of us has exactly one sleeping place, in a bed that exists, suits us and isn't overfull.
2. No room holds more guests than its limit.
3. Each child is in a room with one of our adults, or in one with a door straight into such a room.
4. Those who must share are in one room, and whoever can't use stairs doesn't have to.
5. We keep the same rooms for every night, and nobody else is given them. So a confirmed booking has a
   hold on each of its rooms for its whole stay, whatever happens to other bookings.
6. We pay the price that we were quoted: each room's rate, once, for each night.
7. We're never told that we don't fit when we do.
8. A token that has been revoked or replaced lets no request in, even one that was still arriving.

Rules 1 to 6 hold until we check out, whatever the hotel changes after we've booked.

## Other rules

- A crib is for a child under 2, who may also be put in a bed. An upper bunk is for a guest of 6 or
  more who can use stairs.
- A baby counts toward a room's limit.
- Others may be put in the room of a group that must share. Groups with a guest in common all share.
- The service doesn't know whose child is whose, so any adult of the party will do.
- Among the rooms that are chosen, the youngest children are kept with an adult where a simple trade
  allows it. An offer has nobody share a bed while an ordinary one in their room is empty. Adults who
  asked to share a room are the first to share a bed, and then children.
- Where a request to share clashes with a need to avoid stairs, the sharing is blamed. Of two
  requests of one kind, it's the later.
- If no fit is possible even without the requests, only that is reported.
- A search holds nothing. A booking keeps its price when rates change.
- A room is free again on the day of check-out. A night has passed once it's midnight at UTC-8.
- A booking can be canceled, as a whole, until its last night has passed. To change one, cancel it and
  book again.
- A door works both ways, and joins two rooms on one floor. A room's doors and holds go when it's
  removed.
- For a day, a booking that's sent again with its `idempotency-key` gets the first reply, even if it has
  since been canceled. If that reply was over 1 MiB, it gets 409 `already_done`.
- A guest's name is unique in the party, has no NUL, and is matched exactly.
- A city is matched with its accents, however they were typed, ignoring case and spaces at its ends.
- A room's number has up to 20 ASCII letters, digits and hyphens, and any other gets 404.
- A party has at most 60 guests and 60 requests to share, and a stay or a hold at most 366 nights. A
  hotel has at most 3,000 rooms, and a room at most 30 guests, 30 beds and 8 doors.
