import keys { KeyChecks }
import server/access_test { Customer }
import server/scenarios
import server/two_worlds
import ./samples { guest }
import ./scenes { admin, new_agent, new_hotel, test_keys, with_server }
import ./trips { Trip, grandmother, one_night }

with scenarios
with Keys, KeyChecks = test_keys()

// A hotel, with a booking whose guests have its name.
fn set_up_hotel(name: Str) -> Customer {
  (hotel, agent) = (new_hotel(name), new_agent("agent"))

  // No floor or limit is a number that could be taken for another customer's id.
  for number in ["101", "301", "302"] { hotel.add_room(number, ["king"], 29, 1_500, floor: 77) }
  hotel.add_door("301", "302")
  _ = hotel.hold("301", "2027-08-01", "2027-08-02")

  couple = [guest("Señora {name}", 70), guest("Señor {name}", 70)]
  booked = agent.post("/bookings", one_night.at(hotel).king_booking("101", couple, 1_500))
  expect booked.status() == 201

  Customer {
    people: [hotel.manager],
    staff: [admin(), agent],
    staff_only: ["/accounts/*", "POST /hotels", "/searches", "POST /bookings/*"],
  }
}

// This finds each route by itself, including any that's added later.
test "no route lets a manager change another hotel, or see its guests" {
  set_time_limit(5m)
  access_test.run(with_server, set_up_hotel, [
    :shared("GET /hotels"),
    :shared("GET /hotels/:hotel_id/rooms"),
  ])
}

// Ids come from counters, so the manager can tell that some booking was made.
test "nothing that a manager is sent depends on who stays at another hotel, or when" {
  set_time_limit(5m)
  two_worlds.run(with_server, worlds => {
    (own, other, ana) = (new_hotel("Playa"), new_hotel("Sierra"), new_agent("ana"))
    for hotel in [own, other] { hotel.add_room("101", ["king"], 2, 1_500) }
    _ = ana.post("/bookings", one_night.at(other).king_booking("101", [grandmother()], 1_500))
    (july, august) =
      (one_night.at(own), Trip { check_in: "2027-08-01", check_out: "2027-08-03" }.at(own))
    _ = worlds.secretly_either(
      owner: own.manager,
      outsiders: [other.manager],
      () => ana.post("/bookings", july.king_booking("101", [grandmother("Frida")], 1_500)),
      () => ana.post("/bookings", august.king_booking("101", [grandmother("Diego")], 3_000)),
    )

    worlds.also_get(["/bookings?hotel_id={own.id}", "/bookings?limit=1"])
    for hotel in [own, other] {
      _ = other.manager.delete("{hotel.path}/rooms/101")
      _ = other.manager.put("{hotel.path}/rooms/101/doors/102", "")
    }
  })
}
