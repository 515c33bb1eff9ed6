import keys { KeyChecks }
import tasks
import time
import server/scenarios { Reply, day, kill, start, wait }
import ./samples { guest, place }
import ./scenes { TestHotel, beach_hotel, new_agent, room_json, test_keys, with_server }
import ./trips { Trip, offered_booking }

with scenarios
with Keys, KeyChecks = test_keys()

const harmful_changes = 6
const removes_a_room = 4

// Each takes away something that the family's booking relies on.
fn harm(hotel: TestHotel, which: Int) -> Reply {
  (manager, path) = (hotel.manager, hotel.path)
  match which {
    0 => manager.put("{path}/rooms/201", room_json(["king", "crib"], 2, 1_700, floor: 1))
    1 => manager.put("{path}/rooms/201", room_json(["king", "single"], 3, 1_700, floor: 1))
    2 => manager.put("{path}/rooms/101", room_json(["king"], 2, 1_500, floor: 1))
    3 => manager.delete("{path}/rooms/202/doors/201")
    4 => manager.delete("{path}/rooms/202")
    else => manager.put(path, `{"name":"Playa","city":"Cancún","step_free_floors":[1]}`)
  }
}

test "a manager can't take away what a booking relies on, until it's canceled" {
  with_server(() => {
    (hotel, ana) = (beach_hotel(), new_agent("ana"))
    _ = ana.post("/bookings", offered_booking(ana))
    before = ana.get("{hotel.path}/rooms").body
    for which in 0..harmful_changes {
      expect harm(hotel, which).text_at("code") == "breaks_booking"
    }

    expect ana.get("{hotel.path}/rooms").body == before

    _ = ana.post("/bookings/1/cancel", "")
    for which in 0..harmful_changes { expect harm(hotel, which).status() < 300 }
  })
}

// Three adults in the family's rooms, for one night. Only the loss of a room would harm them.
fn easy_booking(days_ahead: Int) -> Text {
  night = Clock.now() + day * (200 + days_ahead)
  trip = Trip { check_in: "{time.date(night)}", check_out: "{time.date(night + day)}" }
  adults = Party { guests: ["A", "B", "C"].map(name => guest(name, 30)) }
  places = [place("A", "101", :king), place("B", "201", :king), place("C", "202", :lower_bunk)]
  trip.booking_body(adults, places, 4_300)
}

test "the one booking that a change would harm is found among many, wherever it comes" {
  set_time_limit(120s)
  last = 10 * batch_size + 1
  familys_id = each(1, batch_size, batch_size + 1, last)
  with_server(() => {
    (hotel, ana) = (beach_hotel(), new_agent("ana"))
    for id in 1..=last {
      body = if id == familys_id { offered_booking(ana) } else { easy_booking(id) }
      expect ana.post("/bookings", body).int_at("id") == id
    }

    changes =
      List.filled_by(harmful_changes, which => which).filter(which => which != removes_a_room)
    for which in changes {
      expect harm(hotel, which).text_at("error").starts_with("Booking {familys_id} would")
    }

    _ = ana.post("/bookings/{familys_id}/cancel", "")
    for which in changes { expect harm(hotel, which).status() < 300 }
    expect harm(hotel, removes_a_room).text_at("code") == "breaks_booking"
  })
}

test "a change that does the family no harm is allowed" {
  with_server(() => {
    (hotel, ana) = (beach_hotel(), new_agent("ana"))
    _ = ana.post("/bookings", offered_booking(ana))
    roomier = room_json(["single", "crib", "king"], 4, 2_000, floor: 1)
    expect hotel.manager.put("{hotel.path}/rooms/201", roomier).status() == 200
    expect hotel.manager.delete("{hotel.path}/rooms/301").status() == 204
    for floors in ["[0,1]", "[0]"] {
      details = `{"name":"Playa","city":"Cancún","step_free_floors":` + floors + "}"
      expect hotel.manager.put(hotel.path, details).status() == 200
    }
  })
}

test "a booking is protected through the day of check-out" {
  with_server(() => {
    (hotel, ana) = (beach_hotel(), new_agent("ana"))
    booked = ana.post("/bookings", offered_booking(ana))
    for (days, status) in [(138, 409), (1, 204)] {
      kill()
      wait(day * days)
      start([])
      expect hotel.manager.delete("{hotel.path}/rooms/202").status() == status
    }

    expect ana.get("/bookings/1").body == booked.body
  })
}

test "when a booking races a change that would break it, exactly one wins" {
  which = each(0..harmful_changes)
  with_server(() => {
    (hotel, ana) = (beach_hotel(), new_agent("ana"))
    body = offered_booking(ana)
    statuses = tasks.map_index(2, at => if at == 0 {
      ana.post("/bookings", body).status()
    } else {
      harm(hotel, which).status()
    })

    expect statuses.count(status => status < 300) == 1 and statuses.all(status => status < 500)
  })
}
