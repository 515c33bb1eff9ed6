// Managers record the doors that lead straight from one room into another. A door works both ways,
// so its rooms may be named in either order.
import error
import server/db { Tx }
import server/http
import server/verbs { Verbs }
import ./access { Login, Manager }
import ./floor_plan { RoomNumber }
import ./promises
import ./rooms

pub fn add_routes(edit router: http.Router<Login>) {
  router.change("PUT /hotels/:hotel_id/rooms/:number/doors/:other", add_door)
  router.change("DELETE /hotels/:hotel_id/rooms/:number/doors/:other", remove_door)
}

const max_doors_in_room = 8

// A door is stored once, with the lower number first.
fn in_order(number: Text, other: Text) -> (Text, Text) {
  if number < other { (number, other) } else { (other, number) }
}

fn add_door(manager: Manager, edit tx: Tx, number: RoomNumber, other: RoomNumber) {
  if number == other { fail error.bad_request("A door joins two different rooms.") }
  (low, high) = in_order(number, other)
  first = rooms.find(edit tx, manager.hotel_id, low)
  second = rooms.find(edit tx, manager.hotel_id, high)
  if first.connects_to.has(second.number) { return }

  if first.floor != second.floor {
    fail error.conflict("A door joins two rooms on the same floor.", code: "different_floors")
  }

  if max(first.connects_to.size, second.connects_to.size) >= max_doors_in_room {
    fail error.conflict("A room has at most {max_doors_in_room} doors.", code: "too_many_doors")
  }

  tx.execute("""
    insert into {manager.new_doors()} (hotel_id, floor, low, high)
    values ({manager.hotel_id}, {first.floor}, {low}, {high})
    """)
}

fn remove_door(manager: Manager, edit tx: Tx, number: RoomNumber, other: RoomNumber) {
  (low, high) = in_order(number, other)
  promises.change_doors(edit tx, manager, [low, high], (same, rows) => {
    same.must_change("delete from {rows} where low = {low} and high = {high}")
  })
}
