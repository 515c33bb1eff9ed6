import keys { KeyChecks }
import server/scenarios
import ./scenes { admin, new_agent, new_hotel, room_json, test_keys, with_server }

with scenarios
with Keys, KeyChecks = test_keys()

test "a manager adds, changes and removes a room" {
  with_server(() => {
    hotel = new_hotel("Playa")
    path = "{hotel.path}/rooms/A-1"
    expect hotel.manager.put(path, room_json(["king"], 2, 1_500)).status() == 201

    changed = hotel.manager.put(
      path,
      `{"floor":2,"max_guests":3,"beds":["king","crib"],"nightly_rate":1750.5}`,
    )
    expect changed.status() == 200 and changed.json_at("beds") == `["king","crib"]`
    expect changed.json_at("nightly_rate") == "1750.50" and changed.int_at("max_guests") == 3
    expect new_agent("ana").get("{hotel.path}/rooms").json_at("items.0") == changed.body

    expect hotel.manager.delete(path).status() == 204
    expect hotel.manager.delete(path).status() == 404
    expect hotel.manager.get("{hotel.path}/rooms").int_at("items.size") == 0
  })
}

test "a room is free of steps if its floor is" {
  with_server(() => {
    hotel = new_hotel("Playa")
    hotel.add_room("1", ["king"], 2, 1_000, floor: 0)
    hotel.add_room("2", ["king"], 2, 1_000, floor: 1)
    rooms = hotel.manager.get("{hotel.path}/rooms")
    expect rooms.json_at("items.0.is_step_free") == "true"
    expect rooms.json_at("items.1.is_step_free") == "false"
  })
}

test "a room that makes no sense is refused" {
  with_server(() => {
    hotel = new_hotel("Playa")
    for body in [
      room_json([], 2, 1_000),
      room_json(["hammock"], 2, 1_000),
      room_json(["king"], 0, 1_000),
      room_json(["king"], 2, -1),
    ] {
      expect hotel.manager.put("{hotel.path}/rooms/1", body).status() == 400
    }

    expect admin().get("/hotels/9/rooms").status() == 404
  })
}

test "hotels keep their rooms apart, even those with the same number" {
  with_server(() => {
    (own, other) = (new_hotel("Playa"), new_hotel("Sierra"))
    own.add_room("1", ["king"], 2, 1_000)
    for stranger in [other.manager, new_agent("ana")] {
      expect stranger.put("{own.path}/rooms/1", room_json(["single"], 1, 5)).status() == 403
      expect stranger.delete("{own.path}/rooms/1").status() == 403
    }

    other.add_room("1", ["single"], 1, 5)
    expect other.manager.put("{other.path}/rooms/1", room_json(["single"], 1, 6)).status() == 200
    expect other.manager.delete("{other.path}/rooms/1").status() == 204
    expect own.manager.get("{own.path}/rooms").json_at("items.0.nightly_rate") == "1000.00"
  })
}
