# Rooms for the Whole Family

An HTTP service for a hotel chain's booking office, with its data in Postgres. Managers record rooms,
beds and connecting doors. An agent enters a family, and each hotel answers with priced arrangements
that show who sleeps where, or with the request that prevents a fit. The agent can then book one.
NOTES.md has the decisions that SPEC.md left open.

## Running it

It needs Postgres 14 or later, and creates its own tables. `HOST` and `PORT` default to
127.0.0.1:8080, and any number of copies may share a database.

    stet build
    export ADMIN_TOKEN=$(openssl rand -hex 16)
    DATABASE_URL=postgres://user:password@localhost/rooms tmp/main

For a trial, `kit/bin/with-database tmp/main` runs it on a database of its own. Then, in a shell that
has the same `ADMIN_TOKEN`:

    api() { curl -s -X "$1" "127.0.0.1:8080$2" -H "Authorization: Bearer $ADMIN_TOKEN" ${3:+--json "$3"}; echo; }

    api POST /hotels '{"name": "Playa Azul", "city": "Cancún", "step_free_floors": [0]}'
    api PUT /hotels/1/rooms/1 '{"floor": 0, "max_guests": 1, "beds": ["single"], "nightly_rate": 1200}'
    api PUT /hotels/1/rooms/11 '{"floor": 1, "max_guests": 2, "beds": ["king", "crib"], "nightly_rate": 1700}'
    api PUT /hotels/1/rooms/12 '{"floor": 1, "max_guests": 2, "beds": ["lower_bunk", "upper_bunk"], "nightly_rate": 1100}'
    api PUT /hotels/1/rooms/11/doors/12

    trip='"check_in": "2030-07-06", "check_out": "2030-07-13", "party": {
      "guests": [{"name": "Abuela", "age": 81, "cannot_use_stairs": true}, {"name": "Ana", "age": 40},
                 {"name": "Cris", "age": 12}, {"name": "Luz", "age": 1}],
      "must_share": [["Ana", "Luz"]]}'
    api POST /searches "{$trip}"

    places='[{"guest": "Abuela", "room": "1", "bed": "single", "bed_number": 1},
             {"guest": "Luz", "room": "11", "bed": "crib", "bed_number": 1},
             {"guest": "Ana", "room": "11", "bed": "king", "bed_number": 1},
             {"guest": "Cris", "room": "12", "bed": "upper_bunk", "bed_number": 1}]'
    api POST /bookings "{\"hotel_id\": 1, $trip, \"places\": $places, \"total\": 28000}"

The search returns those `places` and that `total`. Cris is alone in room 12, which connects to Ana's.

A party may also have `households`, as in `[["Ana", "Cris", "Luz"], ["Abuela"]]`, and a guest may have
`own_bed` or `needs_crib`. A child in a household is then with one of its adults or one door away, and
nobody shares a bed outside their household. Upgrade every copy of the service before agents use these,
since an older one wouldn't protect them from a manager's change.

## Routes

Each takes a bearer token, and an admin may call them all. A list comes as `items`, with a `next` to
pass as `?after=` if there are more. A refusal is `{"error": "…"}`, often with a `code` and a `field`.

| Route | Who | What |
|-|-|-|
| `POST /accounts`, `GET /accounts` | admin | `name`, `role` (`agent`, `manager` or `admin`), and a manager's `hotel_id` |
| `POST`, `DELETE /accounts/:id/token` | admin | Replaces or revokes the account's token. Account 1 gets 409, since its token is `ADMIN_TOKEN` |
| `POST /hotels` | admin | `name`, `city`, and the `step_free_floors` that need no stairs |
| `GET /hotels`, `GET /hotels/:id/rooms` | any role | |
| `PUT /hotels/:id` | its manager | The same fields as to add one |
| `PUT`, `DELETE /hotels/:id/rooms/:number` | its manager | `floor`, `max_guests`, `beds`, `nightly_rate` |
| `PUT`, `DELETE /hotels/:id/rooms/:number/doors/:other` | its manager | A connecting door |
| `POST`, `GET /hotels/:id/holds`, `DELETE /hotels/:id/holds/:hold` | its manager | Takes a `room` off sale from `check_in` to `check_out` |
| `POST /searches` | agent | `check_in`, `check_out`, `party`, and optionally `city` or `hotel_id` |
| `POST /bookings` | agent | `hotel_id`, the dates, `party`, `places`, `total`. It's safe to retry with an `idempotency-key` header |
| `GET /bookings`, `GET /bookings/:id` | agent, or the hotel's manager | The list takes `?hotel_id=` |
| `POST /bookings/:id/cancel` | agent | Frees the rooms |
| `POST /bookings/:id/remove-guest` | agent | One `guest` drops out. A room that's left empty is freed, and its agreed price comes off the total |

A `king`, `queen`, `double` or `sofa_bed` sleeps two. A `single`, `lower_bunk`, `upper_bunk` or `crib`
sleeps one. `bed_number` tells apart a room's beds of one kind.

A search's `city` matches whatever its case and accents, and a `hotel_id` that doesn't exist gets 404.
It answers for ten hotels at a time, each with an `outcome`:

- **`fits`** has up to four `arrangements`. Each is `best_for` some of `cheapest`, `fewest_rooms`,
  `adult_in_every_room` (the cheapest where no child relies on a door) and, for a party with households,
  `households_apart` (the cheapest where no room mixes them). The last two are left out if impossible.
- **`no_fit`** has an `obstacle`, with a `message` and a `reason`: `no_free_rooms`, `too_few_places`,
  `too_few_adults`, `requests` or `unknown`. Dropping the `requests` that it lists makes the party fit.
  They come in the order `{"cannot_use_stairs": "Abuela"}`, `{"needs_crib": "Luz"}`,
  `{"household": ["Ana", "Cris"]}`, `{"must_share": ["Ana", "Luz"]}` and `{"own_bed": "Beto"}`.
  `fits_if_every_room_were_free` says whether other dates could help, unless that couldn't be told.
- **`undecided`** means that the search reached its limit on work before it could tell.

In an offer, no child is left without an adult of their own in the room if trading with an older child would
give them one, and keep the rules and the offer's merits. Each room's beds follow the order in NOTES.md, which
first gives babies cribs, and then keeps them out of beds with other children. **That order is exact for up to
ten guests in a room.** For more it's a good try: no three of the beds could be used better. Of 800 generated
rooms of 11 to 16 guests, 777 got the best layout.

If the limit on work cut short the search for offers or for the obstacle, `is_certain` is false. There may
then be a better arrangement, one for a merit that was left out, or a shorter list of requests.

Without households, that's common from about 30 guests, in a hotel with hundreds of free rooms. If few
of them are adults, an offer can be 10% or more above the cheapest, and from about 40 such guests a
hotel can be `undecided`. With 10 to 20 guests and up to 60 rooms, 22 of 10,000 generated families got
an uncertain answer. All who could fit got an offer, and 8 got one that was up to 6% above the cheapest.

With households it's common much sooner, since guests of different ones can't trade places. These are
generated families of up to eight households, with some own beds and cribs, at resorts of 300 free rooms
where half have a door into the one before (slow/reunions.py):

| Guests | Families | Got an offer | Uncertain | Above the cheapest |
|-|-|-|-|-|
| 10 to 20 | 300 | 300 | 203 (68%) | 26 families, by at most 5.5%. The average of all 300 is 0.2% |
| 21 to 30 | 300 | 300 | 300 (100%) | Not measured |

"The cheapest" is from a search with 100 times the effort, which was itself uncertain for 5 of them.
For 30 guests in eight households, a hotel took about 0.4 s, and 0.6 s at most (test/reunion.py). A family
that needs rare rooms, such as several sets of three with doors between them, can still be `undecided`.

A booking gets 422 with the rule's name if it breaks one, and 409 for `room_taken` or `price_changed`.
A manager's change gets 409 `breaks_booking` if it would break a rule for a family that's booked.

Removing a guest answers with the booking as it now stands. It gets 409 for `booking_canceled` or
`stay_has_begun`, 400 for `unknown_guest`, and 409 for `last_guest`. It also gets 409 `breaks_booking` if
a child would be left without an adult, or without one of their household's, in their room or next door.

## What's proved, checked and tested

The rules are numbered as in NOTES.md.

The **sleeping rules** are rules 1 to 4, 9 and 10. Each guest has one suitable sleeping place, and no
room is over its limit. Each child is with an adult or one door from one, and if the child is in a
household, so is that adult. No bed is shared outside a household, and every request is met.

**Proved.** A proof can't see what a SQL statement does. So each of these trusts the rooms, holds and
bookings that were read, and stops at what's handed over to be saved. Nor is it proved that a route
accepts a valid request, or which refusal it gives. Those are tested.

- The check in src/rules.stet accepts an arrangement if and only if it keeps the sleeping rules. It
  refuses two guests with one name, and a request to share that names someone who isn't there. Refusing a
  household that makes no sense is only tested.
- Each occupied room is priced at its rate for each night, and the total is the sum of those prices.
- A new booking has the hotel, party, dates, places and total that the agent sent. It keeps the sleeping
  rules in that hotel's rooms, and is priced at their rates. No other route can reach the code that
  saves one. That its rooms are free is left to the database, below.
- A guest can only drop out of a confirmed booking, and no later than the day of check-in. When that day
  ends is only tested.
- After a guest drops out, the booking has the same id, hotel and dates, and everyone else has the same
  bed. It lists just the rooms that someone still sleeps in, and the total is the sum of their agreed
  prices. The agent is sent that same booking. Freeing an empty room is left to the database.
- Those who stay keep the sleeping rules, for the households and requests to share that the booking then
  lists. That it still lists the right ones is left to the database.
- A manager's change to an existing hotel, room or door is refused unless each booking that was found for
  those rooms still keeps the sleeping rules. Finding the rooms and bookings that a change affects, and
  undoing a change that's refused, are only tested.
- Each hotel's offers are sought for the agent's party and dates, among all of its free rooms and no
  others. That the reason for `no_fit` is worked out from those same rooms is only tested. So is that the
  reply has the right hotels, each with its own answer.
- If a search for offers reports that it gave up, the hotel's answer is neither `no_fit` nor certain. That
  it always reports this is only tested, as is the rest of rule 7: that a family that fits is never told
  that it doesn't.
- A search for a `hotel_id` only comes back empty after that hotel was looked up and found.
- A cancel or a removal locks a booking before it touches any hold. That it's the holds' own booking, and
  that the two then never stall each other, is only tested.

**Checked by the compiler.** Only src/promises.stet can hand out a hotel, a room or a door to be changed
or removed, so a new route can't forget to check the bookings. A route can't take the library's
`SignedIn` or `Staff` in place of src/access.stet's callers, which look at the token again.

**Checked on every call.** The search in src/planner isn't proved. Each arrangement that it offers goes
through the proved check, and the request fails if one breaks a rule. It's proved that no offer skips
that check, so each keeps the sleeping rules in the free rooms, and is priced at their rates. The check
doesn't cover rules 12 and 13 or the order of beds, which are only tested.

**Checked by the database, on every write,** whichever route or program makes it (src/database.stet).

- No room has two holds for one night.
- A confirmed booking has a hold on each of its rooms for its whole stay, until its last night has
  passed. A canceled one has none. Bookings that were saved before these checks were added weren't
  looked at again, but they can't lose a hold now.
- A booking's hotel and dates never change, and a canceled one stays canceled.
- Its party, places and price change only as one guest drops out of a confirmed booking. The others keep
  their places, households and requests to share. A room goes, with its hold and its price, just if it's
  left empty.

The database doesn't check the sleeping rules, so someone who edits a room or removes a guest with their
own SQL can break them.

**Only tested.**

- That an offer is the best, and has the merits that it lists, that `no_fit` and `is_certain` are true,
  and that the right reason and requests are given. For up to six guests, these are compared with a
  model that tries every room for every guest. For 10 to 20 guests in up to 60 rooms, with up to four
  joined by doors, they're compared with a second model (src/large_model.tests), as are searches that
  were cut short. With households, own beds and cribs, that model goes up to 14 guests in 24 rooms.
  Larger parties only get hotels whose best price or fit is known in advance, and resorts of up to 600
  rooms (src/resorts.tests), where the search has to reach an answer.
- Rule 12, by trying every trade in offers to parties of up to 60 (src/planner/childcare.tests). Rule 13
  and the order of beds, against a model that tries every bed for every guest (src/planner/beds.tests).
  How ties are broken only has examples.
- The queries: that the right rooms are read, that only free ones are offered, that a booking is stored
  as it was passed on, and that a change finds every booking that it could harm. Random days of
  searches, bookings, removals, cancels and changes are compared with plain lists (src/history.tests),
  which also shows that valid requests are accepted.
- That removals take effect one after another, also when they race a cancel or a manager's change, and
  that they work on bookings from before the upgrade (src/removals.tests).
- Who may see and change what, and that a manager learns nothing of another hotel's guests or dates.
  The ids do show how many bookings the chain has.
- Rule 8, on each route that there is today.
- Agents who race through two real servers (test/race.py), 60 guests in a hotel of 3,000 rooms
  (test/largest.py), reunions at a resort (test/reunion.py), changes to a hotel that's full of the
  largest bookings (test/fully_booked.py), 60 guests who all drop out at once (test/dropouts.py), and the
  time that a cancel takes when it meets removals (test/cancels.py).
