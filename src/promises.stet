// A booking keeps the rules when it's made, and a manager could break them afterward by taking away
// a bed, a door or a lift. So each such change goes through `keep`.
import error
import json { AsText }
import sql { Row }
import server/db { Tx }
import ./access { Manager }
import ./arrangement { Arrangement }
import ./party { Party }
import ./rooms
import ./rules
import ./stay

data Promise is Row { id: Int, party: AsText<Party>, arrangement: AsText<Arrangement> }

// A floor may have thousands of bookings, so only this many are in memory at once.
const batch_size = 50

// Makes a change to the numbered rooms. Fails with 409, which undoes it, if it would leave a family
// that hasn't yet checked out with a broken rule.
pub fn keep(edit tx: Tx, manager: Manager, numbers: [Text], change: fn(edit Tx) fails error.Error) {
  // These are found first, since a room's holds are deleted along with it.
  ids = tx.all<Int>("""
    select distinct hold.booking_id
    from {access.holds()} join {manager.rooms()} on room.id = hold.room_id
    where room.number = any({numbers}) and hold.booking_id is not null
      and hold.check_out >= {stay.today()}
    order by 1
    """)

  change(edit tx)

  for batch in ids.chunks(batch_size) {
    promises =
      tx.all<Promise>("select * from {manager.bookings()} where id = any({batch}) order by id")
    booked = promises.flat_map(promise => promise.arrangement.value.rooms.map(room => room.number))
    changed = rooms.numbered(edit tx, manager.hotel_id, booked)
    for promise in promises {
      places = promise.arrangement.value.places
      used = changed.filter(room => places.any(place => place.room == room.number))
      if rules.broken_rule(promise.party.value, used, places) is some(rule) {
        fail error.conflict(
          "Booking {promise.id} would then break a rule. {rule.sentence}",
          code: "breaks_booking",
        )
      }
    }
  }
}
