import error
import keys { KeyChecks }
import server/scenarios { day, kill, start, wait }
import ./scenes { TestHotel, new_agent, new_hotel, run_sql, test_keys, with_server }

with scenarios
with Keys, KeyChecks = test_keys()

fn hotel_with_a_room(name: Str = "Playa") -> TestHotel {
  hotel = new_hotel(name)
  hotel.add_room("1", ["king"], 2, 1_000)
  hotel
}

test "holds may meet end to end, but can't share a night" {
  with_server(() => {
    hotel = hotel_with_a_room()
    expect hotel.hold("1", "2027-07-10", "2027-07-17").status() == 201
    for (from, to) in [("09", "11"), ("16", "18"), ("12", "13"), ("01", "30")] {
      expect hotel.hold("1", "2027-07-{from}", "2027-07-{to}").text_at("code") == "room_taken"
    }

    expect hotel.hold("1", "2027-07-17", "2027-07-18").status() == 201
    id = hotel.hold("1", "2027-07-09", "2027-07-10").int_at("id")
    expect hotel.manager.get("{hotel.path}/holds").json_at("items.0")
      == "\{\"id\":{id}," + `"room":"1","check_in":"2027-07-09","check_out":"2027-07-10"}`

    expect hotel.manager.delete("{hotel.path}/holds/1").status() == 204
    expect hotel.hold("1", "2027-07-12", "2027-07-13").status() == 201
  })
}

test "the database itself refuses holds that share a night" {
  with_server(() => {
    _ = hotel_with_a_room().hold("1", "2027-07-10", "2027-07-17")
    expect run_sql([
      "insert into hold (room_id, check_in, check_out) values (1, '2027-07-16', '2027-07-18')",
    ]) fails error.Error { status: 409, .. }
  })
}

test "a hold is its own hotel's business" {
  with_server(() => {
    (own, other) = (hotel_with_a_room(), hotel_with_a_room("Sierra"))
    id = own.hold("1", "2027-07-10", "2027-07-17").int_at("id")
    expect other.manager.get("{other.path}/holds").int_at("items.size") == 0
    expect other.manager.delete("{other.path}/holds/{id}").status() == 404
    expect new_agent("ana").delete("{own.path}/holds/{id}").status() == 403
    expect other.hold("1", "2027-07-10", "2027-07-17").status() == 201
    expect other.hold("2", "2027-07-10", "2027-07-17").status() == 404
  })
}

// The clock starts just after 09:00 UTC, which is 01:00 in Tijuana.
test "tonight can be taken until it's midnight everywhere in Mexico" {
  with_server(() => {
    hotel = hotel_with_a_room()
    kill()
    wait(day - 2h)
    start([])
    expect hotel.hold("1", "2027-03-01", "2027-03-02").status() == 201
    wait(1h)
    expect hotel.hold("1", "2027-03-01", "2027-03-02").text_at("code") == "in_the_past"
  })
}
