import keys { KeyChecks }
import server/db
import server/scenarios
import server/test_db
import ./scenes { beach_hotel, test_keys, with_server }

with scenarios
with Keys, KeyChecks = test_keys()

fn rows_reached(statement: sql.Statement<sql.Returning<Int>>) -> Int {
  with db.Pool = db.new_pool(), db.Db = test_db.of_scene() {
    db.transaction(tx => tx.execute_all<Int>(statement).size)
  }
}

test "a careless statement reaches no row whose bookings wouldn't be checked" {
  with_server(() => {
    _ = (beach_hotel(), beach_hotel("Sierra"))
    manager = Manager { hotel_id: 1 }
    expect rows_reached("delete from {manager.new_rooms()} where true returning floor") == 0
    expect rows_reached("delete from {manager.new_doors()} where true returning floor") == 0

    (far, near) = (manager.doors_to_change(["101"]), manager.doors_to_change(["201", "202"]))
    expect rows_reached("delete from {far} where true returning floor") == 0
    expect rows_reached("delete from {near} where true returning floor") == 1
    expect rows_reached("delete from {manager.rooms_to_change(["101"])} where true returning floor")
      == 1

    hotel = manager.hotel_to_change([0])
    expect rows_reached(
      "update {hotel} set step_free_floors = array[1] where true returning id"
    ) fails error.Error { status: 403, .. }
    expect rows_reached("update {hotel} set step_free_floors = array[0, 1] where true returning id")
      == 1
  })
}
