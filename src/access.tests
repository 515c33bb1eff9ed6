import keys { KeyChecks }
import server/scenarios
import ./scenes { beach_hotel, run_sql, test_keys, with_server }

with scenarios
with Keys, KeyChecks = test_keys()

test "a careless statement reaches no row whose bookings wouldn't be checked" {
  with_server(() => {
    _ = (beach_hotel(), beach_hotel("Sierra"))
    manager = Manager { hotel_id: 1 }
    expect run_sql(["delete from {manager.new_rooms()} where true"]) == 0
    expect run_sql(["delete from {manager.new_doors()} where true"]) == 0

    (far, near) = (manager.doors_to_change(["101"]), manager.doors_to_change(["201", "202"]))
    expect run_sql(["delete from {far} where true"]) == 0
    expect run_sql(["delete from {near} where true"]) == 1
    expect run_sql(["delete from {manager.rooms_to_change(["101"])} where true"]) == 1

    hotel = manager.hotel_to_change([0])
    expect run_sql([
      "update {hotel} set step_free_floors = array[1] where true",
    ]) fails error.Error { status: 403, .. }
    expect run_sql(["update {hotel} set step_free_floors = array[0, 1] where true"]) == 1
  })
}
