// Random days at the booking office, played on the server and on plain lists at once. The lists say
// which requests have to be accepted, and what has to be stored after each.
import format
import json { Json }
import keys { KeyChecks }
import random { Rng }
import time { Date }
import server/scenarios { Reply, day, kill, start, wait }
import server/test_db
import ./floor_plan { Bed, Pesos, Room, RoomNumber }
import ./model { World }
import ./party { Party }
import ./rules { Place }
import ./samples
import ./scenes { admin, new_hotel, room_json, test_keys, with_server }

with scenarios
with Keys, KeyChecks = test_keys()

// Both hotels have the same few numbers, so that most steps touch what an earlier one did.
const numbers: List<Text> = ["1", "2", "3", "4"]

const bed_sets: List<List<Bed>> = [
  [:king],
  [:king, :crib],
  [:king, :single],
  [:single, :upper_bunk],
]

data Hotel { rooms: List<Room> = [], step_free_floors: List<Int> = [0] }
data Hold { hotel_id: Int, room: Text, check_in: Date, check_out: Date, booking_id: Int? }

data Wanted is Json { hotel_id: Int, check_in: Date, check_out: Date, party: Party }
data Order is Json { wanted: format.Flat<Wanted>, places: List<Place>, total: Pesos }

// `prices` has what was agreed for each room, in centavos.
data Booking { id: Int, order: Order, prices: Map<RoomNumber, Int>, is_canceled: Bool = false }

type Office {
  rng: Rng,
  hotels: Map<Int, Hotel> = Map(),
  bookings: List<Booking> = [],
  repairs: List<Hold> = [],
  offers: List<Order> = [],  // These may have gone stale.
}

fn days_from_now(days: Int) -> Date { time.date(Clock.now() + day * days) }

fn Wanted.nights(self) -> Int { @check_out.day_number() - @check_in.day_number() }

fn Office.holds(self) -> List<Hold> {
  var holds = copy @repairs
  for booking in @bookings.filter(booking => not booking.is_canceled) {
    Wanted { hotel_id, check_in, check_out, .. } = booking.order.wanted.value
    for place in booking.order.places {
      holds.push_unique(Hold {
        hotel_id,
        room: place.room,
        check_in,
        check_out,
        booking_id: booking.id,
      })
    }
  }

  holds
}

fn Office.free_rooms(self, hotel_id: Int, check_in: Date, check_out: Date) -> List<Room> {
  taken = @holds().filter(hold => {
    hold.hotel_id == hotel_id and max(hold.check_in, check_in) < min(hold.check_out, check_out)
  })

  @hotels[hotel_id].rooms.filter(room => taken.all(hold => hold.room != room.number))
}

// ## What agents do

fn Office.search(edit self, hotel_id: Int) {
  ages = [40] + List.filled_by(@rng.below(4), _ => [1, 4, 9, 70][@rng.below(4)])
  guests = List.filled_by(ages.size, at => samples.guest("G{at}", ages[at], @rng.below(5) == 0))
  pair = List.filled_by(2, _ => copy guests[@rng.below(guests.size)].name)
  plain = Party { guests, must_share: if @rng.below(3) == 0 { [pair] } else { [] } }
  party = if @rng.below(2) == 0 { plain } else { model.made_particular(plain, edit @rng) }
  first = @rng.below(6)
  wanted = Wanted {
    hotel_id,
    check_in: days_from_now(first),
    check_out: days_from_now(first + 1 + @rng.below(2)),
    party,
  }

  reply = admin().post("/searches", json.encode(wanted))
  free = @free_rooms(hotel_id, wanted.check_in, wanted.check_out)
  fits = model.all_fits(World { party: wanted.party, rooms: free })
  expect reply.text_at("items.0.outcome") == if fits.is_empty() { "no_fit" } else { "fits" }

  cheapest = fits.map(fit => fit.centavos_a_night).min() else return
  total = json.decode<Pesos>(reply.json_at("items.0.arrangements.0.total"))
  expect total.units == cheapest * wanted.nights()
  places = json.decode<List<Place>>(reply.json_at("items.0.arrangements.0.places"))
  @offers.push(Order { wanted: format.Flat(wanted), places, total })
}

fn Office.book(edit self, order: Order) {
  wanted = order.wanted.value
  used = @free_rooms(wanted.hotel_id, wanted.check_in, wanted.check_out)
    .filter(room => order.places.any(place => place.room == room.number))
  is_valid = wanted.check_in >= days_from_now(0)
    and rules.broken_rule(wanted.party, used, order.places) is none
    and order.total.units == used.sum(room => room.nightly_rate.units) * wanted.nights()

  reply = admin().post("/bookings", json.encode(order))
  expect_accepted_if(is_valid, reply)
  prices = Map.of(used, room => (room.number, room.nightly_rate.units * wanted.nights()))
  if is_valid {
    @bookings.push(Booking { id: reply.int_at("id"), order, prices })
  }
}

fn Office.cancel(edit self) {
  if @bookings.is_empty() { return }
  edit booking = @bookings[@rng.below(@bookings.size)]
  is_valid = booking.is_canceled or booking.order.wanted.value.check_out > days_from_now(0)
  expect_accepted_if(is_valid, admin().post("/bookings/{booking.id}/cancel", ""))
  if is_valid { booking.is_canceled = true }
}

// This follows NOTES.md's words, and is kept apart from `Party.without`, which it checks.
fn Booking.drop(edit self, name: Str) {
  var guests = copy @order.wanted.value.party.guests[..]
  guests.retain(guest => guest.name != name)
  var rest = Party { guests }
  for household in @order.wanted.value.party.households {
    if household != [name] {
      rest.households.push(household.filter(other => other != name))
    }
  }

  for group in @order.wanted.value.party.must_share {
    others = group.filter(other => other != name)
    if Set.of(others).size >= 2 { rest.must_share.push(others) }
  }

  @order.wanted.value.party = rest
  place = @order.places.remove(@order.places.find_where(place => place.guest == name) else return)
  if @order.places.all(other => other.room != place.room) {
    @order.total -= Pesos.units(@prices[place.room])
  }
}

// Mostly picks a recent booking, since the older ones have begun.
fn Office.remove_guest(edit self) {
  if @bookings.is_empty() { return }
  edit booking = @bookings[@bookings.size - 1 - @rng.below(min(@bookings.size, 3))]
  wanted = copy booking.order.wanted.value
  name = "G{@rng.below(wanted.party.guests.size + 1)}"
  var smaller = copy booking
  refusal = if booking.is_canceled {
    "booking_canceled"
  } else if wanted.check_in < days_from_now(0) {
    "stay_has_begun"
  } else if wanted.party.guests.all(guest => guest.name != name) {
    "unknown_guest"
  } else if wanted.party.guests.size == 1 {
    "last_guest"
  } else {
    smaller.drop(name)
    (rest, places) = (smaller.order.wanted.value.party, smaller.order.places)
    broken = rules.broken_rule(rest, @hotels[wanted.hotel_id].rooms, places)
    if broken is none { "" } else { "breaks_booking" }
  }

  body = json.object().put("guest", name).finish()
  reply = admin().post("/bookings/{booking.id}/remove-guest", body)
  expect_accepted_if(refusal == "", reply)
  if refusal == "" { booking = smaller } else { expect reply.text_at("code") == refusal }

  stored = admin().get("/bookings/{booking.id}")
  expect stored.json_at("party") == json.encode(booking.order.wanted.value.party)
  expect stored.json_at("arrangement.places") == json.encode(booking.order.places)
  expect stored.json_at("arrangement.total") == json.encode(booking.order.total)
}

fn expect_accepted_if(is_valid: Bool, reply: Reply) {
  expect reply.status() / 100 == if is_valid { 2 } else { 4 }
}

// ## What managers do

// The server has to make the change unless it breaks a rule for a family that's still to check out.
fn Office.change(edit self, hotel_id: Int, take changed: Hotel, reply: Reply) {
  for edit room in changed.rooms { room.is_step_free = changed.step_free_floors.has(room.floor) }
  changed.rooms.sort_by(room => room.number[..])

  is_harmless = @bookings.all(booking => {
    wanted = booking.order.wanted.value
    booking.is_canceled
      or wanted.hotel_id != hotel_id
      or wanted.check_out < days_from_now(0)
      or rules.broken_rule(wanted.party, changed.rooms, booking.order.places) is none
  })

  expect_accepted_if(is_harmless, reply)
  if is_harmless { @hotels[hotel_id] = changed }
}

fn Office.put_room(edit self, hotel_id: Int, number: Text) {
  (beds, limit) = (bed_sets[@rng.below(bed_sets.size)], 1 + @rng.below(3))
  (pesos, floor) = (100 + 10 * @rng.below(3), Int(number > "2"))
  var changed = copy @hotels[hotel_id]
  doors = changed.rooms.filter(room => room.connects_to.has(number)).map(room => room.number[..])
  room = samples.room(number, beds, limit, pesos, floor, doors)
  changed.rooms = changed.rooms.filter(other => other.number != number) + [room]

  body = room_json(beds.map(bed => bed.name), limit, pesos, floor)
  @change(hotel_id, changed, admin().put("/hotels/{hotel_id}/rooms/{number}", body))
}

fn Office.remove_room(edit self, hotel_id: Int, number: Text) {
  var changed = copy @hotels[hotel_id]
  if changed.rooms.all(room => room.number != number) { return }
  changed.rooms.retain(room => room.number != number)
  for edit room in changed.rooms { room.connects_to.retain(other => other != number) }

  reply = admin().delete("/hotels/{hotel_id}/rooms/{number}")
  @change(hotel_id, changed, reply)
  if reply.status() == 204 {
    @repairs.retain(hold => (hold.hotel_id, hold.room) != (hotel_id, number))
  }
}

// Adds the door between a floor's two rooms, or removes it if it's there.
fn Office.toggle_door(edit self, hotel_id: Int, floor: Int) {
  var changed = copy @hotels[hotel_id]
  [a, b] = changed.rooms.filter(room => room.floor == floor) else return
  is_new = a.connects_to.is_empty()
  for edit room in changed.rooms {
    if room.floor != floor { continue }
    room.connects_to = [a.number, b.number].filter(other => is_new and other != room.number)
  }

  path = "/hotels/{hotel_id}/rooms/{b.number}/doors/{a.number}"
  @change(hotel_id, changed, if is_new { admin().put(path, "") } else { admin().delete(path) })
}

fn Office.change_lifts(edit self, hotel_id: Int) {
  floors = [0, 1].filter(_ => @rng.below(3) > 0)
  body =
    json.object().put("name", "{hotel_id}").put("city", "Cancún").put("step_free_floors", floors)
  changed = Hotel { ..copy @hotels[hotel_id], step_free_floors: floors }
  @change(hotel_id, changed, admin().put("/hotels/{hotel_id}", body.finish()))
}

fn Office.repair(edit self, hotel_id: Int, room: Text) {
  first = @rng.below(6)
  (check_in, check_out) = (days_from_now(first), days_from_now(first + 1))
  is_free = @free_rooms(hotel_id, check_in, check_out).any(free => free.number == room)
  body = json.object().put("room", room).put("check_in", check_in).put("check_out", check_out)
  expect_accepted_if(is_free, admin().post("/hotels/{hotel_id}/holds", body.finish()))
  if is_free {
    @repairs.push(Hold { hotel_id, room, check_in, check_out, booking_id: none })
  }
}

// ## The test

fn Office.take_a_step(edit self) {
  (hotel_id, number) = (1 + @rng.below(2), numbers[@rng.below(numbers.size)])
  match @rng.below(25) {
    0..=5 => {
      @search(hotel_id)
      if @offers.last() is some(order) { @book(order) }
    }
    6..=7 => if @rng.choice(@offers) is some(order) { @book(order) }
    8..=9 => @cancel()
    10..=12 => @put_room(hotel_id, number)
    13 => @remove_room(hotel_id, number)
    14..=15 => @toggle_door(hotel_id, @rng.below(2))
    16..=17 => @change_lifts(hotel_id)
    18 => @repair(hotel_id, number)
    19..=23 => @remove_guest()
    else => {
      kill()
      wait(day)
      start([])
    }
  }
}

fn Office.expect_same_as_server(self) {
  for hotel_id, hotel in @hotels {
    expect admin().get("/hotels/{hotel_id}/rooms").json_at("items") == json.encode(hotel.rooms)
  }

  stored = test_db.rows("""
    select concat_ws(' ', hotel_id, number, check_in, check_out, coalesce(booking_id, 0))
    from hold join room on room.id = hold.room_id where check_out >= current_date
    """)
  current = @holds().filter(hold => hold.check_out >= days_from_now(0))
  expect stored.filter_map(row => row[0]).sorted()
    == current
      .map(hold => {
        "{hold.hotel_id} {hold.room} {hold.check_in} {hold.check_out} {hold.booking_id else 0}"
      })
      .sorted()
}

// A run takes about three seconds.
type Seed = u8 where it < 32

test "whatever is asked, each family keeps its rooms and its rules, and the rest is allowed" (
  seed: Seed,
) {
  set_time_limit(120s)
  with_server(() => {
    var office = Office { rng: random.new(seed) }
    for name in ["1", "2"] {
      id = new_hotel(name).id
      office.hotels[id] = Hotel {}
      for number in numbers { office.put_room(id, number) }
      for floor in 0..2 { office.toggle_door(id, floor) }
    }

    for _ in 0..150 {
      office.take_a_step()
      office.expect_same_as_server()
    }
  })
}
