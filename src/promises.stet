// A booking keeps the rules when it's made, and a manager could break them afterward by taking away
// a bed, a door or a lift. So this is the only module that can hand out those rows to be changed.
// It hands out just the ones whose bookings it then checks.
import error
import json { AsText }
import sql { Row }
import server/db { Tx }
import ./access { Doors, Hotels, Manager, Rooms }
import ./arrangement { Arrangement }
import ./floor_plan { Floor, Room }
import ./party { Party }
import ./rooms
import ./rules { Rule }
import ./stay

// Each of these three fails with 409, which undoes the change, if it would leave a family that
// hasn't yet checked out with a broken rule.

// `change` is given the numbered rooms.
pub fn change_rooms(
  edit tx: Tx,
  manager: Manager,
  numbers: [Text],
  change: fn(edit Tx, sql.Writable<Rooms, sql.Everyone>) fails error.Error,
) {
  claim if succeeds { were_kept(manager, numbers) }
  claim before Manager.rooms_to_change(by, handed_out) { by == manager and handed_out == numbers }

  keep(edit tx, manager, numbers, same => change(edit same, manager.rooms_to_change(numbers)))
}

// `change` is given the doors between the numbered rooms.
pub fn change_doors(
  edit tx: Tx,
  manager: Manager,
  numbers: [Text],
  change: fn(edit Tx, sql.Writable<Doors, sql.Everyone>) fails error.Error,
) {
  claim if succeeds { were_kept(manager, numbers) }
  claim before Manager.doors_to_change(by, handed_out) { by == manager and handed_out == numbers }

  keep(edit tx, manager, numbers, same => change(edit same, manager.doors_to_change(numbers)))
}

// `change` is given the hotel, and has to leave `step_free_floors` free of steps.
pub fn change_hotel(
  edit tx: Tx,
  manager: Manager,
  step_free_floors: [Floor],
  change: fn(edit Tx, sql.Writable<Hotels, sql.Everyone>) fails error.Error,
) {
  claim if succeeds {
    any rooms_cut_off(_, by, floors) returned numbers {
      by == manager and floors == step_free_floors and were_kept(manager, numbers)
    }
  }

  claim before Manager.hotel_to_change(by, floors) { by == manager and floors == step_free_floors }

  cut_off = rooms_cut_off(edit tx, manager, step_free_floors)
  keep(
    edit tx,
    manager,
    cut_off,
    same => change(edit same, manager.hotel_to_change(step_free_floors)),
  )
}

// Returns the rooms that need no stairs now, but would if only these floors were free of steps.
fn rooms_cut_off(edit tx: Tx, manager: Manager, step_free_floors: [Floor]) -> List<Text> {
  tx.all<Text>("""
    select room.number from {manager.rooms()} join {access.hotels()} on hotel.id = room.hotel_id
    where room.floor = any(hotel.step_free_floors) and room.floor <> all({step_free_floors})
    """)
}

spec fn were_kept(manager: Manager, numbers: [Text]) -> Bool {
  any keep(_, by, checked, _) returned _ { by.hotel_id == manager.hotel_id and checked == numbers }
}

data Promise is Row { id: Int, party: AsText<Party>, arrangement: AsText<Arrangement> }

// A floor may have thousands of bookings, and the largest take about 5 ms each to read and check.
// A request is stopped if it computes for 250 ms without waiting, as it does for each batch's rows.
const batch_size = 10

// Makes a change that affects the numbered rooms, and then checks the bookings that hold them.
fn keep(edit tx: Tx, manager: Manager, numbers: [Text], change: fn(edit Tx) fails error.Error) {
  // No booking that was found is skipped.
  claim if succeeds {
    any bookings_in(_, owner, asked) returned found {
      owner.hotel_id == manager.hotel_id
        and asked == numbers
        and every id in found { was_checked(manager, id) }
    }
  }

  // They're found before the change, since a room's holds go with it, and checked after it.
  claim before make(_, _) { bookings_in returned _ }
  claim before check_batch(_, _, _) { make returned _ }
  claim make.calls.size <= 1

  ids = bookings_in(edit tx, manager, numbers)
  make(edit tx, change)
  for batch in ids.chunks(batch_size) {
    invariant every id in ids {
      was_checked(manager, id) or any later in _rest.remaining() { later.has(id) }
    }

    check_batch(edit tx, manager, batch)
  }
}

spec fn was_checked(manager: Manager, id: Int) -> Bool {
  any check_batch(_, by, ids) returned _ { by.hotel_id == manager.hotel_id and ids.has(id) }
}

// A claim can name this call, but not the closure's.
fn make(edit tx: Tx, change: fn(edit Tx) fails error.Error) { change(edit tx) }

// Returns the bookings that hold any of the numbered rooms, and haven't checked out before today.
fn bookings_in(edit tx: Tx, manager: Manager, numbers: [Text]) -> List<Int> {
  tx.all<Int>("""
    select distinct hold.booking_id
    from {access.holds()} join {manager.rooms()} on room.id = hold.room_id
    where room.number = any({numbers}) and hold.booking_id is not null
      and hold.check_out >= {stay.today()}
    order by 1
    """)
}

fn check_batch(edit tx: Tx, manager: Manager, ids: [Int]) {
  // Each of the bookings keeps the rules in the hotel's rooms, as they are now.
  claim if succeeds {
    any load(_, _, _) returned promises {
      promises.map(promise => promise.id) == ids
        and any rooms.numbered(_, read_at, _) returned changed {
          read_at == manager.hotel_id and all_are_kept(promises, changed)
        }
    }
  }

  promises = load(edit tx, manager, ids)
  booked = promises.flat_map(promise => promise.arrangement.value.rooms.map(room => room.number))
  refuse_if_broken(promises, rooms.numbered(edit tx, manager.hotel_id, booked))
}

// The ids have to be in order.
fn load(edit tx: Tx, manager: Manager, ids: [Int]) -> List<Promise> {
  claim if succeeds { result.map(promise => promise.id) == ids }

  promises = tx.all<Promise>("select * from {manager.bookings()} where id = any({ids}) order by id")
  if promises.map(promise => promise.id) != ids { panic("a hold's booking is at its room's hotel") }
  promises
}

spec fn all_are_kept(promises: [Promise], changed: [Room]) -> Bool {
  every promise in promises {
    rules.keeps_every_rule(promise.party.value, changed, promise.arrangement.value.places)
  }
}

fn refuse_if_broken(promises: [Promise], changed: [Room]) {
  claim succeeds == all_are_kept(promises, changed)

  for promise in promises {
    places = promise.arrangement.value.places
    if rules.broken_rule(promise.party.value, rules.occupied(changed, places), places)
        is some(rule) {
      fail breaks_booking("Booking {promise.id}", rule)
    }
  }
}

// The refusal of a manager's change, or of a guest's dropping out. `which` names the booking.
pub fn breaks_booking(which: error.Sentence, rule: Rule) -> error.Error {
  error.conflict("{which} would then break a rule. {rule.sentence}", code: "breaks_booking")
}
