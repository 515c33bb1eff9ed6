import keys { KeyChecks }
import server/scenarios
import ./scenes { TestHotel, new_hotel, room_json, test_keys, with_server }

with scenarios
with Keys, KeyChecks = test_keys()

fn hotel_with_rooms(name: Str, count: Int) -> TestHotel {
  hotel = new_hotel(name)
  for number in 0..count { hotel.add_room("{number}", ["king"], 2, 1_000) }
  hotel
}

fn neighbors(hotel: TestHotel, at: Int) -> Text {
  hotel.manager.get("{hotel.path}/rooms").json_at("items.{at}.connects_to")
}

test "a door is seen from both of its rooms, and only in its own hotel" {
  with_server(() => {
    (hotel, other) = (hotel_with_rooms("Playa", 3), hotel_with_rooms("Sierra", 3))
    for (number, next) in [("1", "0"), ("1", "2"), ("0", "1")] { hotel.add_door(number, next) }
    expect neighbors(hotel, 0) == `["1"]` and neighbors(hotel, 1) == `["0","2"]`
    expect neighbors(other, 1) == "[]"

    expect other.manager.delete("{hotel.path}/rooms/2/doors/1").status() == 403
    expect other.manager.delete("{other.path}/rooms/2/doors/1").status() == 404
    expect hotel.manager.delete("{hotel.path}/rooms/2/doors/1").status() == 204
    expect neighbors(hotel, 1) == `["0"]` and neighbors(hotel, 2) == "[]"
  })
}

test "a door joins two rooms that exist, on one floor" {
  with_server(() => {
    hotel = hotel_with_rooms("Playa", 2)
    hotel.add_room("up", ["king"], 2, 1_000, floor: 1)
    doors = "{hotel.path}/rooms/0/doors"
    expect hotel.manager.put("{doors}/0", "").status() == 400
    expect hotel.manager.put("{doors}/9", "").status() == 404
    expect hotel.manager.put("{doors}/up", "").text_at("code") == "different_floors"

    hotel.add_door("0", "1")
    moved = hotel.manager.put("{hotel.path}/rooms/1", room_json(["king"], 2, 1_000, floor: 1))
    expect moved.text_at("code") == "different_floors"
  })
}

test "a room's doors go with it" {
  with_server(() => {
    hotel = hotel_with_rooms("Playa", 2)
    hotel.add_door("0", "1")
    expect hotel.manager.delete("{hotel.path}/rooms/1").status() == 204
    expect neighbors(hotel, 0) == "[]"
  })
}

test "a room has at most eight doors" {
  with_server(() => {
    hotel = hotel_with_rooms("Playa", 10)
    for other in 1..=8 { hotel.add_door("0", "{other}") }
    expect hotel.manager.put("{hotel.path}/rooms/9/doors/0", "").text_at("code") == "too_many_doors"
  })
}
