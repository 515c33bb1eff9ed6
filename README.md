# Rooms for the Whole Family

This is an HTTP service for a hotel chain's booking office, which has to find rooms for large families.
Managers record their hotels' rooms, beds and connecting doors. An agent enters a family's ages and
requests, and each hotel answers with priced arrangements that show who sleeps where, or says which
request prevents a fit. The agent can then book an arrangement, cancel it, or let a guest drop out.

The service is written in Stet, and keeps its data in Postgres. SPEC.md is the owner's brief, and NOTES.md
has the rules that must always hold and the finer points.

## Try it

From the project's top, build the service and start it on a trial database of its own:

```sh
stet build
export ADMIN_TOKEN=$(openssl rand -hex 16)
kit/bin/with-database tmp/main &
curl -s --retry 30 --retry-connrefused --retry-delay 1 127.0.0.1:8080/healthz
```

In the same shell, record a hotel with three rooms, two of which have a door between them. The example
expects a new database, where this hotel gets the id 1.

```sh
api() { curl -s -X "$1" "127.0.0.1:8080$2" -H "Authorization: Bearer $ADMIN_TOKEN" ${3:+--json "$3"}; echo; }

api POST /hotels '{"name": "Playa Azul", "city": "Cancún", "step_free_floors": [0]}'
api PUT /hotels/1/rooms/1 '{"floor": 0, "max_guests": 1, "beds": ["single"], "nightly_rate": 1200}'
api PUT /hotels/1/rooms/11 '{"floor": 1, "max_guests": 2, "beds": ["king", "crib"], "nightly_rate": 1700}'
api PUT /hotels/1/rooms/12 '{"floor": 1, "max_guests": 2, "beds": ["lower_bunk", "upper_bunk"], "nightly_rate": 1100}'
api PUT /hotels/1/rooms/11/doors/12
```

Now search for a week's rooms for four. Abuela can't use stairs, and Ana must share a room with her baby.

```sh
trip='"check_in": "2030-07-06", "check_out": "2030-07-13", "party": {
  "guests": [{"name": "Abuela", "age": 81, "cannot_use_stairs": true}, {"name": "Ana", "age": 40},
             {"name": "Cris", "age": 12}, {"name": "Luz", "age": 1}],
  "must_share": [["Ana", "Luz"]]}'
api POST /searches "{$trip}"
```

This comes back, on one line:

```json
{"items": [{
  "hotel": {"id": 1, "name": "Playa Azul", "city": "Cancún", "step_free_floors": [0]},
  "outcome": "fits",
  "is_certain": true,
  "arrangements": [{
    "best_for": ["cheapest", "fewest_rooms"],
    "total": 28000.00,
    "rooms": [{"number": "1", "floor": 0, "price": 8400.00},
              {"number": "11", "floor": 1, "price": 11900.00},
              {"number": "12", "floor": 1, "price": 7700.00}],
    "places": [{"guest": "Abuela", "room": "1", "bed": "single", "bed_number": 1},
               {"guest": "Luz", "room": "11", "bed": "crib", "bed_number": 1},
               {"guest": "Ana", "room": "11", "bed": "king", "bed_number": 1},
               {"guest": "Cris", "room": "12", "bed": "upper_bunk", "bed_number": 1}]}]}]}
```

Abuela is on the ground floor, and Cris is alone in room 12, which connects to Ana's. To book that, send
back the `places` and the `total`:

```sh
places='[{"guest": "Abuela", "room": "1", "bed": "single", "bed_number": 1},
         {"guest": "Luz", "room": "11", "bed": "crib", "bed_number": 1},
         {"guest": "Ana", "room": "11", "bed": "king", "bed_number": 1},
         {"guest": "Cris", "room": "12", "bed": "upper_bunk", "bed_number": 1}]'
api POST /bookings "{\"hotel_id\": 1, $trip, \"places\": $places, \"total\": 28000}"
```

The reply is the booking. It begins `{"id":1,"status":"confirmed","hotel_id":1`, and goes on to the dates,
the party and the arrangement. When you've finished, stop the service and its database with `kill $!`.

## Running it for real

The service needs Postgres 14 or later, and creates its own tables. Any number of copies may share a
database. It listens on 127.0.0.1:8080, unless you set `HOST` or `PORT`. With `ADMIN_TOKEN` set as above, run:

    DATABASE_URL=postgres://user:password@localhost/rooms tmp/main

If any copy dates from before households, own beds and cribs, upgrade it before agents use those. An older
copy wouldn't protect them from a manager's change.

## Routes

Each route takes a bearer token, and an admin may call them all. A list comes as `items`, with a `next` to
pass as `?after=` if there are more. A refusal is `{"error": "…"}`, often with a `code` and a `field`.

| Route | Who | What |
|-|-|-|
| `POST /accounts`, `GET /accounts` | admin | `name`, `role` (`agent`, `manager` or `admin`), and a manager's `hotel_id` |
| `POST`, `DELETE /accounts/:id/token` | admin | Replaces or revokes the account's token. Account 1 gets 409, since its token is `ADMIN_TOKEN` |
| `POST /hotels` | admin | `name`, `city`, and the `step_free_floors` that need no stairs |
| `GET /hotels`, `GET /hotels/:id/rooms` | any role | Lists the hotels, or one hotel's rooms |
| `PUT /hotels/:id` | its manager | The same fields as to add one |
| `PUT`, `DELETE /hotels/:id/rooms/:number` | its manager | `floor`, `max_guests`, `beds`, `nightly_rate` |
| `PUT`, `DELETE /hotels/:id/rooms/:number/doors/:other` | its manager | A connecting door |
| `POST`, `GET /hotels/:id/holds`, `DELETE /hotels/:id/holds/:hold` | its manager | Takes a `room` off sale from `check_in` to `check_out` |
| `POST /searches` | agent | `check_in`, `check_out`, `party`, and optionally `city` or `hotel_id` |
| `POST /bookings` | agent | `hotel_id`, the dates, `party`, `places`, `total`. It's safe to retry with an `idempotency-key` header |
| `GET /bookings`, `GET /bookings/:id` | agent, or the hotel's manager | The list takes `?hotel_id=`, and is empty for a hotel that doesn't exist |
| `POST /bookings/:id/cancel` | agent | Frees the rooms |
| `POST /bookings/:id/remove-guest` | agent | One `guest` drops out. A room that's left empty is freed, and its agreed price comes off the total |

## Beds and families

A `king`, `queen`, `double` or `sofa_bed` sleeps two. A `single`, `lower_bunk`, `upper_bunk` or `crib`
sleeps one. A place's `bed_number` tells apart a room's beds of one kind.

Each of a party's `guests` has a `name` and an `age`, and may have the requests `cannot_use_stairs`,
`own_bed` and `needs_crib`. The party's `must_share` lists groups who have to be in one room, and its
`households` lists those who live together, as in `[["Ana", "Cris", "Luz"], ["Abuela"]]`.

Every offer and every booking keeps these **sleeping rules**:

- Each guest has exactly one sleeping place, in a bed that suits them and isn't overfull.
- No room is over its limit.
- Each child is in a room with an adult, or one door from one. If the child is in a household, so is that
  adult.
- Nobody shares a bed outside their household.
- Every request is met.

## What a search's answer means

A search answers for ten hotels at a time. Its `city` matches whatever the case and accents, and a
`hotel_id` that doesn't exist gets 404. Each hotel's `outcome` is `fits`, `no_fit` or `undecided`.

**If it's `fits`,** there are up to four `arrangements`, which are the offers. Each says which of these
merits it's `best_for`. The last two are left out if they're impossible.

- `cheapest` has the lowest total.
- `fewest_rooms` is the cheapest of those with the fewest rooms.
- `adult_in_every_room` is the cheapest where no child relies on a door.
- `households_apart` is the cheapest where no room mixes households, if the party lists any.

An offer keeps younger children with their adults. No child is left without an adult of their own in the
room, if trading with an older child would give them one and keep the rules and the offer's merits. A
room's beds follow an order of preference, which first gives babies cribs, and then keeps them out of beds
with other children. NOTES.md has the whole order.

**If it's `no_fit`,** there's an `obstacle`, with a `message` that an agent can pass on. Its `reason` is
`no_free_rooms`, `too_few_places`, `too_few_adults`, `requests` or `unknown`. Dropping the `requests` that
it lists makes the party fit. They come in the order `{"cannot_use_stairs": "Abuela"}`,
`{"needs_crib": "Luz"}`, `{"household": ["Ana", "Cris"]}`, `{"must_share": ["Ana", "Luz"]}` and
`{"own_bed": "Beto"}`. The obstacle's `fits_if_every_room_were_free` says whether other dates could help,
unless that couldn't be told.

**If it's `undecided`,** the search reached its fixed limit on work before it could tell.

Whenever that limit cut short the search for offers or for the obstacle, `is_certain` is false. There may
then be a better arrangement, one for a merit that was left out, or a shorter list of requests.

## When a change is refused

A booking gets 422 with the rule's name if it breaks a sleeping rule. It gets 409 `room_taken` if a room
isn't free, and 409 `price_changed` if the total is no longer right.

A manager's change gets 409 `breaks_booking` if it would break a sleeping rule for a family that's booked.

Removing a guest answers with the booking as it now stands. It gets 409 for `booking_canceled` or
`stay_has_begun`, 400 for `unknown_guest`, and 409 for `last_guest`. It also gets 409 `breaks_booking` if
a child would be left without an adult, or without one of their household's, in their room or next door.

## Limits

A party has at most 60 guests, 60 households and 60 requests to share. A stay or a hold has at most 366
nights. A hotel has at most 3,000 rooms, and a room at most 30 guests, 30 beds and 8 doors.

**The order of beds is exact for up to ten guests in a room.** For more it's a good try, in which no three
of the beds could be used better. Of 800 generated rooms of 11 to 16 guests, 777 got the best layout.

**Without households, answers are often uncertain from about 30 guests,** in a hotel with hundreds of free
rooms. If few of the guests are adults, an offer can be 10% or more above the cheapest, and from about 40
such guests a hotel can be `undecided`. With 10 to 20 guests and up to 60 rooms, 22 of 10,000 generated
families got an uncertain answer. All who could fit got an offer, and 8 got one that was up to 6% above the
cheapest.

**With households, they're uncertain much sooner,** since guests of different households can't trade
places. The table is for generated families of up to eight households, with some own beds and cribs. Each
searched a resort of 300 free rooms, half of which have a door into the one before (slow/reunions.py).

| Guests | Families | Got an offer | Uncertain | Above the cheapest |
|-|-|-|-|-|
| 10 to 20 | 300 | 300 | 203 (68%) | 26 families, by at most 5.5%. The average of all 300 is 0.2% |
| 21 to 30 | 300 | 300 | 300 (100%) | Not measured |

"The cheapest" is from a search with 100 times the effort, which was itself uncertain for 5 of them.
For 30 guests in eight households, a hotel took about 0.4 s, and 0.6 s at most (test/reunion.py). A family
that needs rare rooms, such as several sets of three with doors between them, can still be `undecided`.

## What's proved, and what's only tested

It's proved that a booking keeps the sleeping rules, and has the right price. Each offer goes through that
same check on every call, and the database makes sure that no room is sold twice. It's only tested that an
offer is the best one, and that a family that fits is never told that it doesn't.

`stet prove --thorough` checks the proofs, and `stet test --thorough --scripts` runs the tests.

### Proved

A proof can't see what a SQL statement does. So each of these trusts the rooms, holds and bookings that
were read, and stops at what's handed over to be saved. Nor is it proved that a route accepts a valid
request, or which refusal it gives. Those things are tested.

**The rules and the price.**

- The check in src/rules.stet accepts an arrangement if and only if it keeps the sleeping rules. It
  refuses two guests with one name, and a request to share that names someone who isn't there. Refusing a
  household that makes no sense is only tested.
- Each occupied room is priced at its rate for each night, and the total is the sum of those prices.

**Searching.**

- Each hotel's offers are sought for the agent's party and dates, among all of its free rooms and no
  others. It's only tested that the reason for `no_fit` comes from those same rooms, and that the reply has
  the right hotels, each with its own answer.
- If the search for offers reports that it gave up, the hotel's answer is neither `no_fit` nor certain.
  That it always does report this is only tested.
- A search for a `hotel_id` only comes back empty after that hotel was looked up and found.

**Booking.**

- A new booking has the hotel, party, dates, places and total that the agent sent. It keeps the sleeping
  rules in that hotel's rooms, and is priced at their rates. No other route can reach the code that
  saves one. The database checks that its rooms are free.

**Changing a booking or a hotel.**

- A guest can only drop out of a confirmed booking, and no later than the day of check-in. When that day
  ends is only tested.
- After a guest drops out, the booking has the same id, hotel and dates, and everyone else has the same
  bed. It lists just the rooms that someone still sleeps in, and the total is the sum of their agreed
  prices. The agent is sent that same booking. The database checks that an empty room is freed.
- Those who stay keep the sleeping rules, for the households and requests to share that the booking then
  lists. The database checks that it still lists the right ones.
- A cancel or a removal locks a booking before it touches any hold. It's only tested that this is the
  holds' own booking, and that the two then never stall each other.
- A manager's change to an existing hotel, room or door is refused unless each booking that was found for
  those rooms still keeps the sleeping rules. Finding the rooms and bookings that a change affects, and
  undoing a change that's refused, are only tested.

### Checked on every call

The search itself, in src/planner, isn't proved. Instead, each arrangement that it offers goes through the
proved check, and the request fails if one breaks a rule. It's proved that no offer skips that check, so
each keeps the sleeping rules in the free rooms, and is priced at their rates. The check doesn't cover
which children sleep next door, or the order of beds.

### Checked by the compiler

Only src/promises.stet can hand out a hotel, a room or a door to be changed or removed, so a new route
can't forget to check the bookings. Nor can a route take the library's `SignedIn` or `Staff` in place of the
callers in src/access.stet, which look again at whether the token is still good.

### Checked by the database

These hold on every write, whichever route or program makes it. src/database.stet lists the rules.

- No room has two holds for one night.
- A confirmed booking has a hold on each of its rooms for its whole stay, until its last night has
  passed. A canceled one has none. Bookings that were saved before these checks were added weren't
  looked at again, but they can't lose a hold now.
- A booking's hotel and dates never change, and a canceled one stays canceled.
- Its party, places and price change only as one guest drops out of a confirmed booking. The others keep
  their places, households and requests to share. A room goes, with its hold and its price, just if it's
  left empty.

The database doesn't check the sleeping rules, so someone who edits a room or removes a guest with their
own SQL can break them.

### Only tested

- **An answer is true.** An offer is the best and has the merits that it lists, `no_fit` and `is_certain`
  are right, and so are the reason and the requests. For up to six guests, answers are compared with a
  model that tries every room for every guest. For 10 to 20 guests in up to 60 rooms, with up to four
  joined by doors, they're compared with a second model (src/large_model.tests), as are searches that
  were cut short. With households, own beds and cribs, that model goes up to 14 guests in 24 rooms.
  Larger parties only get hotels whose best price or fit is known in advance, and resorts of up to 600
  rooms (src/resorts.tests), where the search has to reach an answer.
- **Younger children stay with their adults.** Every trade of two children is tried, in offers to parties
  of up to 60 (src/planner/childcare.tests).
- **Beds follow the order of preference,** which keeps babies out of beds with other children. They're
  compared with a model that tries every bed for every guest (src/planner/beds.tests). How ties are broken
  only has examples.
- **The queries are right.** The right rooms are read, only free ones are offered, a booking is stored as
  it was passed on, and a change finds every booking that it could harm. Random days of searches, bookings,
  removals, cancels and changes are compared with plain lists (src/history.tests), which also shows that
  valid requests are accepted.
- **Removals take effect one after another,** even when they race a cancel or a manager's change. They also
  work on bookings that were saved before guests could drop out (src/removals.tests).
- **Each role sees and changes only what it may,** and a manager learns nothing of another hotel's guests
  or dates. Ids count up, so they do show how many bookings the chain has.
- **A revoked or replaced token lets no request in,** even one that was still arriving. That's tried on each
  route that there is today.
- **The built program copes with races and the largest inputs.** Scripts try agents who race through two
  servers (test/race.py), 60 guests in a hotel of 3,000 rooms (test/largest.py) and reunions at a resort
  (test/reunion.py). Others try changes to a hotel that's full of the largest bookings
  (test/fully_booked.py), 60 guests who all drop out at once (test/dropouts.py), and the time that a cancel
  takes when it meets removals (test/cancels.py).
