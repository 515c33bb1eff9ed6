// A hold takes a room for some nights, and no two holds share a room and a night. A booking has one
// for each of its rooms. A manager adds one for a room that's under repair, or was sold elsewhere.
import error
import json { Json }
import sql { Row }
import time { Date }
import server/db { Page, Tx }
import server/http { Created }
import server/owned
import server/verbs { Verbs }
import ./access { Login, Manager }
import ./floor_plan { RoomNumber }
import ./stay { Stay }

pub fn add_routes(edit router: http.Router<Login>) {
  router.query("GET /hotels/:hotel_id/holds", list_holds)
  router.change("POST /hotels/:hotel_id/holds", add_hold)
  router.change("DELETE /hotels/:hotel_id/holds/:id", remove_hold)
}

fn taken(hotel_id: Int, during: Stay) -> sql.Rows<Taken> {
  """
    select room.number from {access.rooms()}
    where room.hotel_id = {hotel_id} and exists (
      select 1 from {access.holds()}
      where hold.room_id = room.id
        and hold.check_out > {during.check_in} and hold.check_in < {during.check_out})
    """
}

data Taken is Row { number: Text }

// Returns the numbers of the rooms that are held on any night of the stay.
pub fn taken_rooms(edit tx: Tx, hotel_id: Int, during: Stay) -> Set<Text> {
  Set.of(tx.all<Text>("select number from {taken(hotel_id, during)}"))
}

// Returns those of the numbered rooms that are held on any night of the stay.
pub fn taken_among(edit tx: Tx, hotel_id: Int, numbers: [Text], during: Stay) -> List<Text> {
  tx.all<Text>("select number from {taken(hotel_id, during)} where number = any({numbers})")
}

pub fn room_taken() -> error.Error {
  error.conflict("That room isn't free for every night.", code: "room_taken")
}

data Hold is Json, Row { id: Int, room: Text, check_in: Date, check_out: Date, booking_id: Int? }

// Leaves out the holds that are over.
fn list_holds(manager: Manager, edit tx: Tx, paging: owned.Wanted<500>) -> Page<Hold> {
  holds: sql.Rows<Hold> = """
    select hold.id, room.number as room, hold.check_in, hold.check_out, hold.booking_id
    from {manager.holds()} join {access.rooms()} on room.id = hold.room_id
    where hold.check_out >= {stay.today()}
    """
  tx.page<Hold>(holds, "check_in, id", paging.page())
}

data NewHold is Json { room: RoomNumber, check_in: Date, check_out: Date }
data Added is Json, Row { id: Int }

fn add_hold(manager: Manager, edit tx: Tx, new: NewHold) -> Created<Added> {
  dates = Stay(new.check_in, new.check_out, stay.today())
  room_id = error.found(tx.one<Int>("select id from {manager.rooms()} where number = {new.room}"))
  added = tx.execute_one<Added>("""
    insert into {manager.holds()} (room_id, check_in, check_out)
    values ({room_id}, {dates.check_in}, {dates.check_out})
    on conflict do nothing returning id
    """)
  Created(added else fail room_taken())
}

fn remove_hold(manager: Manager, edit tx: Tx, id: Int) {
  booking_id = error.found(tx.one<Int?>("select booking_id from {manager.holds()} where id = {id}"))
  if booking_id is not none {
    fail error.conflict("That hold is part of a booking.", code: "booked")
  }

  tx.must_change("delete from {manager.holds()} where id = {id}")
}
