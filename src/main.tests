import json
import keys { KeyChecks }
import server/access_test { Customer }
import server/scenarios
import ./scenes { admin, beach_hotel, new_agent, room_json, test_keys, with_server }

with scenarios
with Keys, KeyChecks = test_keys()

// A hotel, with a booking whose guest has its name.
fn set_up_hotel(name: Str) -> Customer {
  (hotel, agent) = (beach_hotel(name), new_agent("agent"))
  _ = hotel.manager.put("{hotel.path}/rooms/302", room_json(["king"], 2, 1_000, floor: 2))
  hotel.add_door("301", "302")
  _ = hotel.hold("301", "2027-08-01", "2027-08-02")

  guest = json.quote("Señora {name}")
  booked = agent.post(
    "/bookings",
    """
      \{"hotel_id": {hotel.id}, "check_in": "2027-07-10", "check_out": "2027-07-11", "total": 1500,
       "party": \{"guests": [\{"name": {guest}, "age": 70}]},
       "places": [\{"guest": {guest}, "room": "101", "bed": "king", "bed_number": 1}]}
      """,
  )
  expect booked.status() == 201

  Customer {
    people: [hotel.manager],
    staff: [admin(), agent],
    staff_only: ["/accounts/*", "POST /hotels", "/searches", "POST /bookings/*"],
  }
}

// This finds each route by itself, including any that's added later.
test "no route lets a manager change another hotel, or see its guests" {
  set_time_limit(5m)
  access_test.run(with_server, set_up_hotel, [
    :shared("GET /hotels"),
    :shared("GET /hotels/:hotel_id/rooms"),
  ])
}
