# Reviews

Since these reviews, bugs 1 and 3 have been fixed, as have the newborn's bed, the empty searches and the
deadlock. The owner settled bug 2 by changing the notes, and left the other points as they are.

## 2027-01-07, at 6f42aff

Two bugs, both in who sleeps where in an offer. Each goes against "Other rules" in NOTES.md. None of
rules 1 to 14 was seen to break, and the prices and holds were always right.

### Bugs

**1. In two family suites, the toddlers are put next door and the teenagers with the adults.**

- Input: rooms 1 and 2 have a door between them, and each is
  `{"floor": 0, "max_guests": 6, "beds": ["king", "queen", "sofa_bed"], "nightly_rate": 4000}`. Search for
  Abuela (68) and Abuelo (70), who must share, and children of 17, 16, 15, 14, 13, 12, 4, 3, 2 and 1, in
  that order.
- Right: those of 1, 2, 3 and 4 are with the grandparents. NOTES.md says that "the youngest children are
  kept with an adult of their own where a simple trade allows it". Any teenager can trade with any of
  them, and booking it that way gets 201 at the same total.
- Seen: the only offer, with `is_certain: true`, gives the grandparents those of 14 to 17. Those of 1, 2,
  3, 4, 12 and 13 are in the other room, with no adult. The answer is right if the children are listed
  youngest first, or if the one of 17 is left out. It's also wrong with just Abuela and the ten children.

**2. In a room with bunks, two adults who didn't ask to share get one bed, and the children a bed each.**

- Input: one room, `{"floor": 0, "max_guests": 4, "beds": ["queen", "lower_bunk", "upper_bunk"],
  "nightly_rate": 2200}`. Search for Ana (40), Memo (45), Cris (8) and Dani (10), with no requests.
- Right: Cris and Dani share the queen. NOTES.md says that "adults who asked to share a room are the first
  to" share a bed, "and then children", and it lets an adult have an upper bunk. Booking it that way gets
  201. If the owner would rather keep adults off upper bunks, it's NOTES.md that's wrong.
- Seen: Ana and Memo share the queen, and the children have the bunks. With two singles in place of the
  bunks, the children do share.

### For the owner to decide

Each was tried. README.md or NOTES.md allows all but the last two.

- **A baby can be alone in a room.** A couple who must share are offered a king, with their newborn alone
  next door. A removal can do it too, with no warning: Ana must share with Luz (0), Beto is next door, and
  removing Ana gets 200.
- **An adult can be refused a removal, which the ticket doesn't list.** Ana and Cris (9) are a household,
  and Abuela, of another, is in their room. Removing Ana gets 409 `breaks_booking`. If Cris still comes,
  the family has to cancel and loses its price. This is the open question in NOTES.md.
- **Beds go by the rules alone, unless the agent asks.** With no households, the only offer for guests of
  45 and 15 was one king, though a second room was free. A guest of 85 with a child of 4 got an upper bunk.
- **A retried booking gets 201 and `confirmed` after it was canceled,** when its rooms are no longer held.
- **Removing a room silently drops a manager's holds on it,** even one for nights that were sold elsewhere.
  If the room is added again, those nights are on sale.
- **A search can give up.** `undecided` came for 104 of 3,544 parties of 12 to 60 in deliberately odd
  hotels, and for 8 of 7,660 families in hotels that were left short of rooms. It names no request.
- **An old copy of the service, or SQL written by hand, can break a booking.** A copy from before
  households removed the door between a child and her mother. After a bed was taken away by SQL, the booking
  still said `confirmed`, and removing a guest from another of its rooms got 409 `breaks_booking`.
- **A cancel and a removal that reach one booking together usually deadlock in Postgres.** The retry gives
  the right answers, but 92 of 100 such pairs took a second. With ten removals it took up to 4 s.
- **A booking keeps showing a room's old floor** after a manager corrects it.

### What was tried

All of it went over HTTP, to real servers on Postgres.

- 4,380 parties of up to 8, against a brute-force solver written for this review. Every merit's price,
  every reason and every list of requests agreed.
- 12,060 families of up to 30 that were made from a known fit, in 300-room resorts or with few rooms to
  spare. All got an offer. In the resorts, one uncertain offer was above the known fit, by 6%. With rooms
  then held, dropping the listed requests gave a fit in all 2,067 cases. The odd hotels, of up to 1,000
  rooms, gave no panic and no search over 2.5 s.
- Removals with odd names, centavos, 366 nights and the 1.5 MB party, and on each side of the first night.
  Malformed input, leap days, the year 9999, and paging through rooms, holds and searches.
- Strangers, another hotel's manager, reused idempotency keys, and a token revoked in mid-request.
- Removals racing each other, cancels, bookings and a room's removal, through two servers.
- An upgrade from before households, then 372 removals on the old bookings while the server was killed five
  times. Each took effect once.

## 2027-01-07, a second review, at 693d45b

One more bug, in who shares a bed in an offer. The code hasn't changed, so the two above still stand.
None of rules 1 to 14 was seen to break, and no data was lost.

### Bugs

**3. In a room with bunks, a couple is split up, and one of them shares the queen with someone else.**

- Input: one room, `{"floor": 0, "max_guests": 4, "beds": ["queen", "lower_bunk", "upper_bunk"],
  "nightly_rate": 2200}`. Search for Ana (30), Beto (32), Lupe (35) and Cris (3), with
  `"must_share": [["Ana", "Beto"]]`.
- Right: Ana and Beto have the queen, Lupe the upper bunk and Cris the lower. NOTES.md says that "adults
  who asked to share a room are the first to" share a bed. Booking it that way gets 201 at the same total.
- Seen: the only offer, with `is_certain: true`, has Beto and Lupe in the queen, and Ana in the upper bunk.
  With the households `[["Ana", "Beto", "Cris"], ["Lupe"]]`, Ana is still up there, and Beto shares with
  Cris. The answer is right if Lupe is 29, or with two singles in place of the bunks.
- It's the same room as in bug 2. But here an adult has the upper bunk either way, so a wish to keep adults
  off those wouldn't excuse it.

### For the owner to decide

Each was tried, and an owner could fairly want it as it is.

- **A broken elevator can't be recorded while one booking relies on it.** With a guest who can't use stairs
  booked on floor 2 in 200 days, taking that floor out of `step_free_floors` gets 409 `breaks_booking`. A
  search for tomorrow then still offers floor 2 to such a guest. The manager can't cancel or move the
  booking, and a hold takes a room off sale for everyone.
- **"Children first" includes a newborn.** In a room with a king and a single, Ana (30) gets the single,
  and Luz (0) shares the king with Cris (3). In another offer a newborn shared with a child of 16.
- **A child can be put alone with an adult of another household.** Ana and Beto, who must share, get a
  room for two. Their Cris (9) is next door with Memo (45), a household of his own. Only the lack of the
  merits `adult_in_every_room` and `households_apart` hints at it.
- **An uncertain `no_fit` can blame requests that aren't in the way.** That happened for 5 of 8,000
  families. One of 24 guests, in a hotel of six rooms, was told to drop 11 requests, and could keep 6 of
  them. `is_certain` was false, but the `message` gives no hint of that.
- **The order of the guests can change an uncertain price.** Of 1,417 families, two of 14 guests in hotels
  of 3,000 rooms got a cheapest offer that differed by 9% and 11% once they were listed in another order.
- **A booking checks only the quoted total.** Rooms quoted at 1000 and 2000 were booked after their rates
  had been swapped, and the booking has the new prices. Those are what a removal would take off.
- **A search for a `hotel_id` that doesn't exist gets 200 with no items,** as if there were nothing to
  offer. So does one for "Cancun", without its accent.

### What was tried

All of it went over HTTP, to real servers on Postgres, and was chosen to be what the first review left out.

- 13,394 parties of 9 to 13, in up to eight rooms with many doors and many ties, against an exact solver
  written for this review. Every merit's price and `fits_if_every_room_were_free` agreed, as did 3,104 lists
  of requests.
- 8,000 families of 8 to 24 in hotels that were short of step-free rooms, cribs, doors or rooms. None was
  `undecided`, and dropping the listed requests always gave a fit. 1,417 families at resorts were each given
  one impossible request, and just one was blamed.
- 4,227 offers of one room, against NOTES.md's order for sharing a bed. It only went wrong with bunks.
- Pages of ten hotels of 3,000 rooms, which took 8 s at most for 60 guests. With 16 or more large searches
  at once some got 429, and other requests were still answered at once.
- A hotel of 1,000 rooms with 52,000 bookings, where a search, a list or a change took 2.4 s at most. Up
  to 50 callers adding rooms, doors, bookings and holds together, who all succeeded.
- 600 bookings, 600 removals and 300 cancels, retried while the database's connections were cut 20 times.
  Each took effect once. A database with another date style and time zone.
- A retry whose token was revoked while it arrived, stays that end yesterday, today and tomorrow (put in by
  SQL), misspelled fields, odd rates and cursors, and README.md's example.
