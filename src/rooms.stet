// Managers record their hotels' rooms.
import error
import json { Json }
import sql
import server/db { Page, Tx }
import server/http
import server/owned
import server/row
import server/verbs { Verbs }
import ./access { Employee, Login, Manager }
import ./floor_plan { Beds, Floor, GuestLimit, NightlyRate, Room, RoomNumber }
import ./hotels
import ./promises

pub fn add_routes(edit router: http.Router<Login>) {
  router.query("GET /hotels/:hotel_id/rooms", list_rooms)
  router.change("PUT /hotels/:hotel_id/rooms/:number", put_room, key: :ignored)
  router.change("DELETE /hotels/:hotel_id/rooms/:number", remove_room)
}

const max_rooms_in_hotel = 3_000

fn of_hotel(hotel_id: Int) -> sql.Rows<Room> {
  """
    select room.number, room.floor, room.max_guests, room.beds, room.nightly_rate,
      room.floor = any(hotel.step_free_floors) as is_step_free,
      array(
        select door.low from {access.doors()}
        where door.hotel_id = room.hotel_id and door.high = room.number
        union all
        select door.high from {access.doors()}
        where door.hotel_id = room.hotel_id and door.low = room.number
        order by 1
      ) as connects_to
    from {access.rooms()} join {access.hotels()} on hotel.id = room.hotel_id
    where room.hotel_id = {hotel_id}
    """
}

pub fn all(edit tx: Tx, hotel_id: Int) -> List<Room> {
  tx.all<Room>("select * from {of_hotel(hotel_id)} order by number")
}

// Returns those of the numbered rooms that exist.
pub fn numbered(edit tx: Tx, hotel_id: Int, numbers: [Text]) -> List<Room> {
  tx.all<Room>("select * from {of_hotel(hotel_id)} where number = any({numbers}) order by number")
}

// Fails with 404 if there's no such room.
pub fn find(edit tx: Tx, hotel_id: Int, number: Text) -> Room {
  error.found(numbered(edit tx, hotel_id, [number]).first())
}

fn list_rooms(_: Employee, edit tx: Tx, hotel_id: Int, paging: owned.Wanted<500>) -> Page<Room> {
  hotels.check_exists(edit tx, hotel_id)
  tx.page<Room>(of_hotel(hotel_id), "number", paging.page())
}

data Details is Json { floor: Floor, max_guests: GuestLimit, beds: Beds, nightly_rate: NightlyRate }

// Adds the room, or replaces its details.
fn put_room(manager: Manager, edit tx: Tx, number: RoomNumber, new: Details) -> http.Response {
  before = numbered(edit tx, manager.hotel_id, [number])
  if before.any(room => room.floor != new.floor and not room.connects_to.is_empty()) {
    fail error.conflict("Remove the room's doors to change its floor.", code: "different_floors")
  }

  is_new = before.is_empty()
  bed_names = new.beds.map(bed => bed.name)
  if is_new {
    room_count = row.required(tx.one<Int>("select count(*) from {manager.rooms()}"))
    if room_count >= max_rooms_in_hotel {
      fail error.conflict("A hotel has at most {max_rooms_in_hotel} rooms.", code: "too_many_rooms")
    }

    tx.execute("""
      insert into {manager.new_rooms()} (hotel_id, number, floor, max_guests, beds, nightly_rate)
      values ({manager.hotel_id}, {number}, {new.floor}, {new.max_guests}, {bed_names}::text[],
        {new.nightly_rate})
      """)
  } else {
    promises.change_rooms(edit tx, manager, [number], (same, rows) => same.must_change("""
      update {rows}
      set floor = {new.floor}, max_guests = {new.max_guests}, beds = {bed_names}::text[],
        nightly_rate = {new.nightly_rate}
      where number = {number}
      """))
  }

  http.json(if is_new { 201 } else { 200 }, json.encode(find(edit tx, manager.hotel_id, number)))
}

fn remove_room(manager: Manager, edit tx: Tx, number: RoomNumber) {
  promises.change_rooms(edit tx, manager, [number], (same, rows) => {
    same.must_change("delete from {rows} where number = {number}")
  })
}
