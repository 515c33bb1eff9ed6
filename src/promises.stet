// A booking keeps the rules when it's made, and a manager could break them afterward by taking away
// a bed, a door or a lift. So this is the only module that can hand out those rows to be changed.
// It hands out just the ones whose bookings it then checks.
import error
import json { AsText }
import sql { Row }
import server/db { Tx }
import ./access { Doors, Hotels, Manager, Rooms }
import ./arrangement { Arrangement }
import ./floor_plan { Floor }
import ./party { Party }
import ./rooms
import ./rules
import ./stay

// Each of these three fails with 409, which undoes the change, if it would leave a family that
// hasn't yet checked out with a broken rule.

// `change` is given the numbered rooms.
pub fn change_rooms(
  edit tx: Tx,
  manager: Manager,
  numbers: [Text],
  change: fn(edit Tx, sql.Writable<Rooms, sql.Everyone>) fails error.Error,
) {
  keep(edit tx, manager, numbers, same => change(edit same, manager.rooms_to_change(numbers)))
}

// `change` is given the doors between the numbered rooms.
pub fn change_doors(
  edit tx: Tx,
  manager: Manager,
  numbers: [Text],
  change: fn(edit Tx, sql.Writable<Doors, sql.Everyone>) fails error.Error,
) {
  keep(edit tx, manager, numbers, same => change(edit same, manager.doors_to_change(numbers)))
}

// `change` is given the hotel, and has to leave `step_free_floors` free of steps.
pub fn change_hotel(
  edit tx: Tx,
  manager: Manager,
  step_free_floors: [Floor],
  change: fn(edit Tx, sql.Writable<Hotels, sql.Everyone>) fails error.Error,
) {
  cut_off = tx.all<Text>("""
    select room.number from {manager.rooms()} join {access.hotels()} on hotel.id = room.hotel_id
    where room.floor = any(hotel.step_free_floors) and room.floor <> all({step_free_floors})
    """)

  keep(
    edit tx,
    manager,
    cut_off,
    same => change(edit same, manager.hotel_to_change(step_free_floors)),
  )
}

data Promise is Row { id: Int, party: AsText<Party>, arrangement: AsText<Arrangement> }

// A floor may have thousands of bookings, so only this many are in memory at once.
const batch_size = 50

// Makes a change that affects the numbered rooms, and then checks the bookings that hold them.
fn keep(edit tx: Tx, manager: Manager, numbers: [Text], change: fn(edit Tx) fails error.Error) {
  // These are found first, since a room's holds are deleted along with it.
  ids = tx.all<Int>("""
    select distinct hold.booking_id
    from {access.holds()} join {manager.rooms()} on room.id = hold.room_id
    where room.number = any({numbers}) and hold.booking_id is not null
      and hold.check_out >= {stay.today()}
    order by 1
    """)

  change(edit tx)

  for batch in ids.chunks(batch_size) {
    promises =
      tx.all<Promise>("select * from {manager.bookings()} where id = any({batch}) order by id")
    booked = promises.flat_map(promise => promise.arrangement.value.rooms.map(room => room.number))
    changed = rooms.numbered(edit tx, manager.hotel_id, booked)
    for promise in promises {
      places = promise.arrangement.value.places
      used = changed.filter(room => places.any(place => place.room == room.number))
      if rules.broken_rule(promise.party.value, used, places) is some(rule) {
        fail error.conflict(
          "Booking {promise.id} would then break a rule. {rule.sentence}",
          code: "breaks_booking",
        )
      }
    }
  }
}
