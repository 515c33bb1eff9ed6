# Notes

## Rules that must always hold

1. Each of us has exactly one sleeping place, in a bed that exists, suits us and isn't overfull.
2. No room holds more guests than its limit.
3. Each child is in a room with one of our adults, or in one with a door straight into such a room. If the
   child is in a household, that adult is in the same one.
4. Those who must share are in one room, and whoever can't use stairs doesn't have to.
5. We keep each room that one of us sleeps in for every night, and nobody else is given it. So a confirmed
   booking has a hold on each of its rooms for its whole stay. When one of us drops out, nobody else's
   booking is touched.
6. We pay the total that we were quoted: each room's rate when we booked, once, for each night. If one of us
   drops out, we pay that agreed price for each room that we keep, and nothing for one that we gave up.
7. We're never told that we don't fit when we do, and dropping the requests that are listed makes us fit.
8. A token that has been revoked or replaced lets no request in, even one that was still arriving.
9. Nobody shares a bed outside their household, and those in none share only with each other.
10. Whoever asked for their own bed has a bed alone, and whoever needs a crib is in one.
11. A booking's hotel and dates never change, and a canceled one stays canceled.
12. No offer leaves a child without an adult of their own in the room, if trading rooms with an older child
    would give them one, and keep every rule and the offer's merits.
13. In an offer, as few beds as possible hold a baby with another child, for up to ten in a room. That's
    line 2 of the order of beds, below. It counts beds and not babies, so two babies in one bed count once.

Rules 1 to 6, 9 and 10 hold until we check out, whatever the hotel changes after we've booked, whatever
happens to other bookings, and whoever drops out.

## Other rules

### Guests

- A child is anyone under 18 on the day of check-in, and may sleep next door at any age. An agent can
  rule that out with a request to share.
- A baby is a child under 2, and counts toward a room's limit. Only a baby can have or need a crib, and
  one who doesn't need it may be put in a bed.
- An upper bunk is for a guest of 6 or more who can use stairs.
- "Must share" means a room, and not a bed. Others may be put in that room too, and groups with a guest in
  common all share.
- A household has at least one adult, and a guest is in at most one. Households may share a room, and one
  may take several.
- A guest's name is unique in the party, has no NUL, and is matched exactly.

### Searches

- A city is matched ignoring spaces at its ends, with ñ as n and ü as u. A hotel shows its city as it was
  recorded.
- The 404 for an unknown `hotel_id` comes after any other refusal. If the hotel is only in another city than
  the one that's asked for, the search gets 200 with no items.
- For `households_apart`, guests in no household count as one more, though a child among them may still
  rely on any adult next door.
- Beyond rule 12, an offer may move anyone between two small rooms, to keep the youngest children with an
  adult of their own.
- Once an offer has settled who is in a room, its beds follow this order, for up to ten guests. Each line
  gives way only to the rules and to the lines above it.
  1. As many babies as possible have cribs.
  2. As few beds as possible hold a baby with another child.
  3. As few adults as possible have upper bunks.
  4. As few beds as possible are shared.
  5. As many beds as possible hold two adults who asked to share a room, which means that one request
     names them both.
  6. As many beds as possible hold two children.
- Ties in that order are broken bed by bed. The cribs and then the upper bunks go to the youngest, and a
  child climbs even if another bed is free. After couples and then two children, a shared bed goes to an
  adult and a child who asked to share a room, then to two adults, and then to any adult and child, with
  the closest in age first. Those who share get the widest beds, and then the eldest do.
- To find what prevents a fit, requests of one kind are tried as they were sent. One is listed if it doesn't
  fit along with those that were kept before it. Dropping a household leaves its guests in none. If no fit
  is possible even without the requests, only that is reported.
- Up to 30 guests in up to eight households, at a resort of 300 rooms with plenty that suit them, get an
  offer within about a second for each hotel. "Plenty that suit them" includes the doors that they need.

### Bookings

- Each room has one nightly rate in pesos, taxes included. There are no seasons, and no charges for each
  guest. The service books, and takes no payment.
- A search holds no rooms. An agent may book any places that keep the rules, and rules 12 and 13 and the
  order of beds only bind offers.
- A booking that breaks several rules is told of the first. Rules 1 to 4 come first, apart from what rule 3
  says of households. Then come `child_near_own_adult`, `bed_in_household`, `own_bed` and `needs_crib`.
- A booking checks only the quoted total, and not each room's price. If rates have changed but add up to
  the same, it's made at the new prices, and those are what a removal takes off.
- A booking shows each room's floor as it was booked, even if a manager later corrects it.
- A room is free again on the day of check-out. A night has passed once it's midnight at UTC-8.
- A booking can be canceled, as a whole, until its last night has passed, and a guest can drop out until
  its first night has. For any other change, cancel and book again.
- The name of a guest who drops out leaves the households and the requests to share, and all lists keep
  their order. An empty household goes, and so does any group without two different guests, even one that
  never had two. A room that they leave empty is free at once, for the whole stay.
- A removal is refused for the first of these: an unknown booking, `booking_canceled`, `stay_has_begun`,
  `unknown_guest`, `last_guest` and `breaks_booking`.
- Removals and cancels that reach a booking together take effect one after another, with no pause.
- For a day, a booking or a removal that's sent again with its `idempotency-key` gets the first reply, even
  if the booking has since changed. If that reply was over 1 MiB, it gets 409 `already_done`.

### Hotels

- A door works both ways, and joins two rooms on one floor. A room's doors and holds go when it's
  removed.
- A broken elevator can't be recorded while a booking relies on it. Taking that floor out of
  `step_free_floors` gets 409 `breaks_booking`, so searches still offer it to guests who can't use stairs.
  A manager can't cancel or move the booking, but can hold the floor's free rooms, which stops any sale.
- A room's number has up to 20 ASCII letters, digits and hyphens, and any other gets 404.
