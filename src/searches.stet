// An agent enters a party and its dates, and gets each hotel's answer. A search saves nothing, and
// holds no rooms.
import json { Json }
import time { Date }
import server/db { Page }
import server/http
import server/owned
import server/verbs { Verbs }
import ./access { Agent, Login }
import ./floor_plan { Room }
import ./holds
import ./hotels { Hotel }
import ./party { Party }
import ./planner/obstacles { Reason, Request }
import ./planner/offers { Offer }
import ./rooms
import ./stay { Stay }

pub fn add_routes(edit router: http.Router<Login>) {
  // A hard search runs past the usual CPU limit, behind other work.
  router.with(http.Options { slow: :finish }, group => group.read("POST /searches", search))
}

// The work for one of the planner's searches, which is about a tenth of a second. For a party with
// households, own beds or cribs, one may use nearly twice that (`piecemeal.run`). A hotel takes at
// most five searches' worth, and a page has at most ten hotels.
const effort = 1_000_000
type Paging = owned.Wanted<10>

data Query is Json {
  check_in: Date,
  check_out: Date,
  party: Party,
  city: Text? = none,
  hotel_id: Int? = none,
}

// `undecided` means that the search was cut short before it found a fit or ruled one out.
type Outcome = fits | no_fit | undecided

// If it isn't certain, there may be a better arrangement, or a shorter list of requests to drop.
data Answer is Json {
  hotel: Hotel,
  outcome: Outcome,
  is_certain: Bool,
  arrangements: List<Offer> = [],
  obstacle: Explanation? = none,
}

// `fits_if_every_room_were_free` says whether other dates could help, if that could be decided.
data Explanation {
  reason: Reason,
  message: Text,
  requests: List<Request>,
  fits_if_every_room_were_free: Bool?,
}

fn search(_: Agent, request: http.Request, paging: Paging, query: Query) -> Page<Answer> {
  // Each hotel answers for the party and the dates that were sent, from its own rooms and holds.
  claim before answer(hotel, all_rooms, taken, party, dates) {
    party == query.party
      and dates.check_in == query.check_in
      and dates.check_out == query.check_out
      and (any rooms.all(_, read_at) returned found {
        read_at == hotel.id.value and found == all_rooms
      })
      and (any holds.taken_rooms(_, read_at, during) returned found {
        read_at == hotel.id.value and during == dates and found == taken
      })
  }

  // A reply with nothing in it never stands for a hotel that isn't there.
  claim if succeeds and result.items.is_empty() and query.hotel_id is some(id) {
    any hotels.find(_, found) returned _ { found == id }
  }

  query.party.validate()
  dates = Stay(query.check_in, query.check_out, stay.today())
  page = hotels_to_ask(query, paging)

  // The database's connection is given back before each hotel's long computation.
  answers = page.items.map(hotel => {
    (all_rooms, taken) = db.snapshot(tx => {
      (rooms.all(edit tx, hotel.id.value), holds.taken_rooms(edit tx, hotel.id.value, dates))
    })

    request.compute(() => answer(hotel, all_rooms, taken, query.party, dates))
  })

  Page { items: answers, next: page.next }
}

// Fails with 404 if the query names a hotel that doesn't exist.
fn hotels_to_ask(query: Query, paging: Paging) -> Page<Hotel> {
  in_area = if query.city is some(city) { hotels.in_city(city) } else { access.hotels() }
  id = query.hotel_id else return db.page<Hotel>(in_area, "id", paging.page())

  // The page comes first, so that a bad cursor gets its 400 and the usual search needs one query.
  // If it's empty, the hotel may only be in another city, or on an earlier page.
  page = db.page<Hotel>(in_area.where("id = {id}"), "id", paging.page())
  if page.items.is_empty() { db.snapshot(tx => hotels.check_exists(edit tx, id)) }
  page
}

fn answer(hotel: Hotel, all_rooms: [Room], taken: Set<Text>, party: Party, dates: Stay) -> Answer {
  // The planner is given this party and these nights, and all of the free rooms but no others.
  claim before offers.find(asked, offered, nights, _) {
    asked == party
      and nights == dates.nights
      and (every room in offered { all_rooms.has(room) and not taken.has(room.number) })
      and (every room in all_rooms { offered.has(room) or taken.has(room.number) })
  }

  // A search that gave up is never passed off as a refusal, or as certain.
  claim any offers.find(_, _, _, _) returned found {
    result.arrangements == found.all
      and (result.outcome == :fits) == (not found.all.is_empty())
      and (result.outcome == :no_fit) == (found.all.is_empty() and found.is_certain)
      and (found.is_certain or not result.is_certain)
  }

  claim every obstacles.explain(_, _, _) returned explained {
    result.is_certain == explained.is_certain
  }

  free = all_rooms.filter(room => not taken.has(room.number))
  found = offers.find(party, free, dates.nights, effort)
  if not found.all.is_empty() {
    return Answer { hotel, outcome: :fits, is_certain: found.is_certain, arrangements: found.all }
  }

  if not found.is_certain {
    return Answer { hotel, outcome: :undecided, is_certain: false }
  }

  obstacle = obstacles.explain(party, free, 2 * effort)
  explanation = Explanation {
    reason: obstacle.reason,
    message: obstacle.message(),
    requests: obstacle.requests,
    fits_if_every_room_were_free: obstacles.would_fit(party, all_rooms, effort),
  }

  Answer { hotel, outcome: :no_fit, is_certain: obstacle.is_certain, obstacle: explanation }
}
