// An agent books an arrangement, either as a search offered it or as the family has changed it.
// It's checked and priced again, against the rooms as they are now. Afterward it can only be
// canceled, or lose one guest at a time.
import error
import json { AsText, Json }
import sql { Row }
import time { Date }
import server/db { Page, Tx }
import server/http { Created }
import server/owned
import server/row
import server/row_ids { Id }
import server/verbs { Verbs }
import ./access { Agent, Bookings, Employee, Login }
import ./arrangement { Arrangement }
import ./floor_plan { Pesos, RoomNumber }
import ./holds
import ./hotels
import ./party { Party }
import ./promises
import ./rooms
import ./rules { Place }
import ./stay { Stay }

pub fn add_routes(edit router: http.Router<Login>) {
  router.change("POST /bookings", book)
  router.query("GET /bookings", list_bookings)
  router.query("GET /bookings/:id", show_booking)
  router.change("POST /bookings/:id/cancel", cancel)
  router.change("POST /bookings/:id/remove-guest", remove_guest)
}

type Status = confirmed | canceled
Status is Json
Status is Row

// The arrangement has the prices that were agreed, whatever the rates are now.
data Booking is Json, Row {
  id: Id<Bookings>,
  status: Status,
  hotel_id: Int,
  agent_id: Int,
  check_in: Date,
  check_out: Date,
  party: AsText<Party>,
  arrangement: AsText<Arrangement>,
}

Booking is row_ids.Searchable {
  skip party
  skip arrangement
}

fn Booking.room_numbers(self) -> List<RoomNumber> {
  @arrangement.value.rooms.map(room => room.number)
}

type Places = List<Place> where it.size <= party.max_party_size

// `total` is the price that the family agreed to.
data NewBooking is Json {
  hotel_id: Int,
  check_in: Date,
  check_out: Date,
  party: Party,
  places: Places,
  total: Pesos,
}

fn book(agent: Agent, edit tx: Tx, new: NewBooking) -> Created<Booking> {
  // What's saved is what the agent sent, for the hotel and at the price that they sent.
  claim before save(_, by, hotel_id, dates, party, arranged) {
    by.id == agent.id
      and hotel_id == new.hotel_id
      and party == new.party
      and arranged.places == new.places
      and arranged.total == new.total
      and dates.check_in == new.check_in
      and dates.check_out == new.check_out
  }

  // It keeps the rules in that hotel's rooms, as they were just read, and is priced at their rates.
  claim before save(_, _, hotel_id, dates, party, arranged) {
    any rooms.numbered(_, read_at, _) returned found {
      read_at == hotel_id
        and rules.keeps_every_rule(party, found, arranged.places)
        and arranged.is_priced_for(found, dates.nights)
    }
  }

  // The agent is only told of a booking that was saved and given its holds, and it's saved once.
  claim save.calls.size <= 1
  claim if succeeds {
    any save(_, _, _, _, _, _) returned saved {
      any hold_rooms(_, _, held) returned _ { held == saved }
    }
  }

  new.party.validate()
  dates = Stay(new.check_in, new.check_out, stay.today())
  hotels.check_exists(edit tx, new.hotel_id)

  numbers = new.places.map(place => place.room)
  chosen = rooms.numbered(edit tx, new.hotel_id, numbers)
  arranged = arrangement.arrange(new.party, chosen, new.places, dates.nights) catch broken {
    fail error.new(422, "That breaks a rule. {broken.rule.sentence}", code: "{broken.rule}")
  }

  taken = holds.taken_among(edit tx, new.hotel_id, numbers, dates)
  if numbers.find_where(number => taken.has(number)) is some(at) {
    fail error.with_field(holds.room_taken(), "places[{at}].room")
  }

  if arranged.total != new.total {
    fail error.conflict("The total is now {arranged.total}.", code: "price_changed")
  }

  booking = save(edit tx, agent, new.hotel_id, dates, new.party, arranged)
  hold_rooms(edit tx, agent, booking)
  Created(booking)
}

// Adds the booking's own row, which the database only keeps if `hold_rooms` follows. They're two
// functions so that main.stet can claim that the row is there before any hold is touched.
fn save(
  edit tx: Tx,
  agent: Agent,
  hotel_id: Int,
  dates: Stay,
  party: Party,
  arranged: Arrangement,
) -> Booking {
  row.required(tx.execute_one<Booking>("""
    insert into {agent.bookings()} (hotel_id, agent_id, check_in, check_out, party, arrangement)
    values ({hotel_id}, {agent.id}, {dates.check_in}, {dates.check_out}, {AsText(party)},
      {AsText(arranged)})
    returning *
    """))
}

fn hold_rooms(edit tx: Tx, agent: Agent, booking: Booking) {
  numbers = booking.room_numbers()
  held = tx.execute_all<Int>("""
    insert into {agent.holds()} (room_id, booking_id, check_in, check_out)
    select room.id, {booking.id}, {booking.check_in}::date, {booking.check_out}::date
    from {access.rooms()}
    where room.hotel_id = {booking.hotel_id} and room.number = any({numbers}) order by room.id
    on conflict do nothing returning room_id
    """)

  // Another booking may have taken a room since this one looked.
  if held.size < numbers.size { fail holds.room_taken() }
}

data Filter is http.Query { hotel_id: Int? = none }

fn list_bookings(
  employee: Employee,
  edit tx: Tx,
  filter: Filter,
  paging: owned.Wanted<20>,
) -> Page<Booking> {
  var rows = employee.bookings()
  if filter.hotel_id is some(hotel_id) { rows = rows.where("hotel_id = {hotel_id}") }
  tx.page<Booking>(rows, "id", paging.page())
}

fn show_booking(employee: Employee, edit tx: Tx, id: Int) -> Booking {
  error.found(tx.find<Booking>(employee.bookings(), id))
}

// Frees the rooms, and keeps the record. Canceling twice does no harm.
fn cancel(agent: Agent, edit tx: Tx, id: Int) -> Booking {
  booking = find_and_lock(edit tx, agent, id)
  if booking.status == :canceled { return booking }
  if booking.check_out <= stay.today() {
    fail error.conflict("The stay's last night has passed.", code: "stay_is_over")
  }

  tx.execute("delete from {agent.holds()} where booking_id = {id}")
  tx.must_change("update {agent.bookings()} set status = {Status.canceled} where id = {id}")
  Booking { ..booking, status: :canceled }
}

// This is any text, so that a name that no guest could have is just one that isn't in the party.
data Leaving is Json { guest: Text }

fn remove_guest(agent: Agent, edit tx: Tx, id: Int, leaving: Leaving) -> Booking {
  // What's saved is the booking that was read, less the guest whom the agent named.
  claim before save_smaller(_, _, saved) {
    any find_and_lock(_, _, asked) returned found {
      asked == id and saved.is_what_remains(found, leaving.guest)
    }
  }

  // A booking that's canceled, or whose first night has passed, is never changed.
  claim before save_smaller(_, _, saved) {
    saved.status == :confirmed and any stay.today() returned today { today <= saved.check_in }
  }

  // Those who stay keep the rules in the hotel's rooms, as they were just read.
  claim before save_smaller(_, _, saved) {
    any rooms.numbered(_, read_at, _) returned found {
      read_at == saved.hotel_id
        and rules.keeps_every_rule(saved.party.value, found, saved.arrangement.value.places)
    }
  }

  // The agent is told of just what was saved, and it's saved once.
  claim save_smaller.calls.size <= 1
  claim if succeeds {
    any save_smaller(_, _, saved) returned _ { saved == result }
  }

  booking = find_and_lock(edit tx, agent, id)
  smaller = booking.without(leaving.guest, stay.today())

  // A child may have relied on that guest, as the adult in their room or next door.
  occupied = rooms.numbered(edit tx, booking.hotel_id, smaller.room_numbers())
  places = smaller.arrangement.value.places
  if rules.broken_rule(smaller.party.value, occupied, places) is some(rule) {
    fail promises.breaks_booking("The booking", rule)
  }

  save_smaller(edit tx, agent, smaller)
  smaller
}

// The lock has changes that arrive together wait here, before they can deadlock over the holds or
// do work that's then thrown away.
fn find_and_lock(edit tx: Tx, agent: Agent, id: Int) -> Booking {
  error.found(tx.find_for_update<Booking>(agent.bookings(), id))
}

spec fn Booking.is_what_remains(self, of: Booking, name: Str) -> Bool {
  self == Booking { ..of, party: @party, arrangement: @arrangement }
    and @party.value.guests == of.party.value.guests.filter(guest => guest.name != name)
    and @arrangement.value.is_what_remains(of.arrangement.value, name)
}

// Returns the booking once the named guest has dropped out, or fails with the first refusal.
fn Booking.without(self, name: Str, today: Date) -> Booking {
  claim succeeds
    == (@status == :confirmed
      and today <= @check_in
      and (any guest in @party.value.guests { guest.name == name })
      and (any guest in @party.value.guests { guest.name != name }))
  claim if succeeds { result.is_what_remains(self, name) }

  if @status == :canceled {
    fail error.conflict("The booking is canceled.", code: "booking_canceled")
  }

  if @check_in < today {
    fail error.conflict("The stay's first night has passed.", code: "stay_has_begun")
  }

  if not @party.value.guests.any(guest => guest.name == name) {
    fail error.bad_request("Nobody in the party has that name.", code: "unknown_guest")
  }

  rest = @party.value.without(name) else fail error.conflict(
    "That's the last guest, so cancel the booking instead.",
    code: "last_guest",
  )
  Booking { ..self, party: AsText(rest), arrangement: AsText(@arrangement.value.without(name)) }
}

// Frees any room that the booking no longer lists.
fn save_smaller(edit tx: Tx, agent: Agent, booking: Booking) {
  tx.must_change("""
    update {agent.bookings()} set party = {booking.party}, arrangement = {booking.arrangement}
    where id = {booking.id}
    """)

  numbers = booking.room_numbers()
  tx.execute("""
    delete from {agent.holds()} where booking_id = {booking.id} and exists (
      select 1 from {access.rooms()} where room.id = hold.room_id and room.number <> all({numbers}))
    """)
}
