import keys { KeyChecks }
import tasks
import server/scenarios { Reply, day, kill, start, wait }
import server/test_db
import ./samples { guest, place }
import ./scenes {
  TestHotel, admin, beach_hotel, new_agent, new_hotel, room_json, test_keys, with_server,
}
import ./trips { Trip, family, grandmother, offered_booking, one_night, two_nights, week_anywhere }

with scenarios
with Keys, KeyChecks = test_keys()

test "an offer is booked as it stands, and its rooms are then taken" {
  with_server(() => {
    (hotel, ana) = (beach_hotel(), new_agent("ana"))
    offer = week_anywhere.search(family, ana)
    booked = ana.post("/bookings", offered_booking(ana))
    expect booked.status() == 201
    for field in ["total", "rooms", "places"] {
      expect booked.json_at("arrangement.{field}")
        == offer.json_at("items.0.arrangements.0.{field}")
    }

    expect week_anywhere.search(family, ana).text_at("items.0.outcome") == "no_fit"
    expect test_db.rows(
      "select 1 from hold where booking_id = 1 and check_in = '2027-07-10' and check_out = '2027-07-17'"
    ).size == 3
    expect hotel.manager.get("{hotel.path}/holds").int_at("items.0.booking_id") == 1
    expect hotel.manager.delete("{hotel.path}/holds/1").text_at("code") == "booked"

    // The family keeps its price.
    _ = hotel.manager.put("{hotel.path}/rooms/101", room_json(["king"], 2, 9_000))
    expect ana.get("/bookings/1").body == booked.body
  })
}

// Every byte of ASCII, and the characters that Unicode or JSON treats specially.
fn awkward_characters() -> List<Char> {
  codes = List.filled_by(0xA1, code => code) + [0x301, 0x2028, 0xFEFF, 0xFFFF, 0x1F334, 0x10FFFF]
  codes.filter_map(code => Char.of(u32(code)))
}

test "whatever name a search takes can be booked, and comes back as it was sent" {
  with_server(() => {
    (hotel, ana) = (beach_hotel(), new_agent("ana"))
    var refused = List<Int>()
    for character in awkward_characters() {
      name = "A{character}na"
      if week_anywhere.search(Party { guests: [grandmother(name)] }, ana).status() == 400 {
        refused.push(Int(character))
        continue
      }

      body = week_anywhere.at(hotel).king_booking("101", [grandmother(name)], 10_500)
      booked = ana.post("/bookings", body)
      expect booked.status() == 201 and booked.text_at("party.guests.0.name") == name
      expect ana.post("/bookings/{booked.int_at("id")}/cancel", "").status() == 200
    }

    expect refused == [0]
  })
}

test "an offer that has gone stale is refused, and holds nothing" {
  with_server(() => {
    (hotel, ana) = (beach_hotel(), new_agent("ana"))
    body = offered_booking(ana)
    _ = hotel.manager.put("{hotel.path}/rooms/101", room_json(["king"], 2, 1_501))
    expect ana.post("/bookings", body).body
      == `{"error":"The total is now 30107.00.","code":"price_changed"}`

    _ = hotel.hold("202", "2027-07-16", "2027-07-17")
    refused = ana.post("/bookings", body)
    expect refused.text_at("code") == "room_taken" and refused.text_at("field") == "places[5].room"

    _ = hotel.manager.delete("{hotel.path}/rooms/201/doors/202")
    expect ana.post("/bookings", body).text_at("code") == "child_near_adult"
    expect test_db.rows("select 1 from hold").size == 1
      and ana.get("/bookings").int_at("items.size") == 0
  })
}

test "an agent may move guests about, within the rules" {
  with_server(() => {
    (_, ana) = (beach_hotel(), new_agent("ana"))
    body = offered_booking(ana)
    dani = `"guest":"Dani","room":"101","bed":"king"`
    for (room, bed, code) in [("201", "king", "bed_has_space"), ("999", "king", "bed_exists")] {
      refused = ana.post(
        "/bookings",
        body.replace(dani, "\"guest\":\"Dani\",\"room\":\"{room}\",\"bed\":\"{bed}\""),
      )
      expect refused.status() == 422 and refused.text_at("code") == code
    }

    expect ana.post(
      "/bookings",
      body.replace(dani, `"guest":"Dani","room":"202","bed":"lower_bunk"`),
    ).status() == 201
  })
}

test "a booking is refused unless each name stands for exactly one guest" {
  with_server(() => {
    (_, ana) = (beach_hotel(), new_agent("ana"))
    body = offered_booking(ana)
    namesake = body.replace(`"guests":[`, `"guests":[{"name":"Ana","age":70},`)
    expect ana.post("/bookings", namesake).text_at("code") == "duplicate_guest"
    misspelled = body.replace(`["Ana","Beto","Bebé"]`, `["Ana","Beto","Bebe"]`)
    expect ana.post("/bookings", misspelled).text_at("code") == "unknown_guest"
  })
}

test "a booking is checked, priced and held in the hotel that it names" {
  with_server(() => {
    (first, second, ana) = (new_hotel("Playa"), new_hotel("Sierra"), new_agent("ana"))
    for number in ["1", "2"] { first.add_room(number, ["king"], 2, 1_000) }
    second.add_room("1", ["king"], 2, 700)
    second.add_room("2", ["queen"], 2, 1_000)
    for (room, code) in [("2", "bed_exists"), ("1", "price_changed")] {
      body = one_night.at(second).king_booking(room, [grandmother()], 1_000)
      expect ana.post("/bookings", body).text_at("code") == code
    }

    booked = ana.post("/bookings", one_night.at(second).king_booking("1", [grandmother()], 700))
    expect booked.int_at("hotel_id") == second.id
    expect second.hold("1", "2027-07-10", "2027-07-11").text_at("code") == "room_taken"
    expect first.hold("1", "2027-07-10", "2027-07-11").status() == 201
  })
}

test "every agent sees a booking, and of the managers only its hotel's" {
  with_server(() => {
    (own, other, ana) = (beach_hotel(), beach_hotel("Sierra"), new_agent("ana"))
    expect own.manager.post("/bookings", offered_booking(ana)).status() == 403
    _ = ana.post("/bookings", offered_booking(ana))
    for viewer in [new_agent("bo"), own.manager] {
      expect viewer.get("/bookings/1").status() == 200
      expect viewer.get("/bookings?hotel_id=1").int_at("items.size") == 1
      expect viewer.get("/bookings?hotel_id=2").int_at("items.size") == 0
    }

    expect other.manager.get("/bookings/1").status() == 404
    expect other.manager.get("/bookings?hotel_id=1").int_at("items.size") == 0
    expect week_anywhere.search(family, ana).text_at("items.1.outcome") == "fits"
  })
}

test "when agents book the same rooms at once, only one gets them" {
  with_server(() => {
    _ = beach_hotel()
    agents = ["ana", "bo", "cy"].map(name => new_agent(name))
    body = offered_booking(agents[0])
    statuses = tasks.map_index(3, at => agents[at].post("/bookings", body).status())
    expect statuses.sorted() == [201, 409, 409]
    expect test_db.rows("select 1 from hold").size == 3
  })
}

test "a retry gets the first booking, even if its reply was lost" {
  with_server(() => {
    (_, ana) = (beach_hotel(), new_agent("ana"))
    (body, retrying) = (offered_booking(ana), ana.with_header("idempotency-key", "k"))
    _ = simulate(only: [:lost_reply], () => retrying.post("/bookings", body))
    expect retrying.post("/bookings", body).status() == 201
    expect ana.get("/bookings").int_at("items.size") == 1
  })
}

fn hotel_with_a_king() -> TestHotel {
  hotel = new_hotel("Playa")
  hotel.add_room("1", ["king"], 2, 1_000)
  hotel
}

test "a retry after a cancel gets the first reply, and doesn't bring the booking back" {
  with_server(() => {
    (hotel, retrying) = (hotel_with_a_king(), admin().with_header("idempotency-key", "k"))
    body = two_nights.king_booking("1", [guest("Ana", 40)], 2_000)
    first = retrying.post("/bookings", body)
    expect admin().post("/bookings/1/cancel", "").status() == 200

    again = retrying.post("/bookings", body)
    expect again.status() == 201 and again.body == first.body
    expect again.text_at("status") == "confirmed"
    expect admin().get("/bookings/1").text_at("status") == "canceled"
    expect hotel.manager.get("{hotel.path}/holds").json_at("items") == "[]"

    older = retrying.post("/bookings", two_nights.king_booking("1", [guest("Ana", 41)], 2_000))
    expect older.status() == 409 and older.text_at("code") == "key_reused"
  })
}

test "only the quoted total is checked, so rooms whose rates were swapped have their new prices" {
  with_server(() => {
    hotel = hotel_with_a_king()
    hotel.add_room("2", ["king"], 2, 2_000)
    for (number, rate) in [("1", 2_000), ("2", 1_000)] {
      swapped = hotel.manager.put("{hotel.path}/rooms/{number}", room_json(["king"], 2, rate))
      expect swapped.status() == 200
    }

    party = Party { guests: [guest("Ana", 40), guest("Memo", 45)] }
    booked = two_nights.book(party, [place("Ana", "1", :king), place("Memo", "2", :king)], 6_000)
    expect booked.status() == 201
    expect booked.json_at("arrangement.rooms.0.price") == "4000.00"
    expect booked.json_at("arrangement.rooms.1.price") == "2000.00"

    smaller = admin().post("/bookings/1/remove-guest", `{"guest":"Memo"}`)
    expect smaller.json_at("arrangement.total") == "4000.00"
  })
}

test "a booking shows the floor as it was booked" {
  with_server(() => {
    hotel = hotel_with_a_king()
    body = two_nights.king_booking("1", [guest("Ana", 40)], 2_000)
    expect admin().post("/bookings", body).status() == 201
    upstairs = room_json(["king"], 2, 1_000, floor: 1)
    expect hotel.manager.put("{hotel.path}/rooms/1", upstairs).status() == 200
    expect admin().get("/bookings/1").int_at("arrangement.rooms.0.floor") == 0
  })
}

fn expect_refusal(reply: Reply, status: Int, code: Str) {
  expect reply.status() == status and reply.text_at("code") == code
}

test "a booking with many faults is told of them one at a time, in a fixed order" {
  with_server(() => {
    hotel = hotel_with_a_king()
    hold = hotel.hold("1", two_nights.check_in, two_nights.check_out).int_at("id")
    ana = Party { guests: [guest("Ana", 40)] }
    twice = Party { guests: [guest("Ana", 40), guest("Ana", 40)] }
    (in_queen, in_king) = ([place("Ana", "1", :queen)], [place("Ana", "1", :king)])
    nowhere = Trip { ..two_nights, hotel_id: 9_999 }
    backward = Trip { ..copy nowhere, check_out: "2027-04-08" }

    expect_refusal(backward.book(twice, in_queen, 1), 400, "duplicate_guest")
    expect_refusal(backward.book(ana, in_queen, 1), 400, "bad_dates")
    expect nowhere.book(ana, in_queen, 1).status() == 404
    expect_refusal(two_nights.book(ana, in_queen, 1), 422, "bed_exists")
    expect_refusal(two_nights.book(ana, in_king, 1), 409, "room_taken")
    expect hotel.manager.delete("{hotel.path}/holds/{hold}").status() == 204
    expect_refusal(two_nights.book(ana, in_king, 1), 409, "price_changed")
    expect two_nights.book(ana, in_king, 2_000).status() == 201

    listed = admin().get("/bookings?hotel_id=9999")
    expect listed.status() == 200 and listed.json_at("items") == "[]"
  })
}

test "canceling frees that booking's rooms, and no others" {
  with_server(() => {
    (hotel, ana) = (beach_hotel(), new_agent("ana"))
    body = offered_booking(ana)
    _ = ana.post("/bookings", body)
    expect hotel.manager.post("/bookings/1/cancel", "").status() == 403
    expect new_agent("bo").post("/bookings/1/cancel", "").text_at("status") == "canceled"
    expect ana.get("/bookings/1").text_at("status") == "canceled"

    expect ana.post("/bookings", body).text_at("status") == "confirmed"
    expect ana.post("/bookings/1/cancel", "").status() == 200
    expect ana.post("/bookings", body).text_at("code") == "room_taken"
  })
}

test "other families keep their rooms when one cancels" {
  with_server(() => {
    (own, other, ana) = (beach_hotel(), beach_hotel("Sierra"), new_agent("ana"))
    next_night = Trip { check_in: "2027-07-17", check_out: "2027-07-18" }
    neighbors = [next_night.at(own), one_night.at(other)].map(
      trip => trip.king_booking("101", [grandmother()], 1_500)
    )

    id = ana.post("/bookings", offered_booking(ana)).int_at("id")
    for body in neighbors { expect ana.post("/bookings", body).status() == 201 }
    repair = own.hold("201", "2027-07-09", "2027-07-10").int_at("id")

    expect ana.post("/bookings/{id}/cancel", "").status() == 200
    for body in neighbors {
      expect ana.post("/bookings", body).text_at("code") == "room_taken"
    }

    expect own.manager.delete("{own.path}/holds/{repair}").status() == 204
  })
}

test "when two agents cancel while a third books the same rooms, the holds follow the bookings" {
  with_server(() => {
    (_, ana) = (beach_hotel(), new_agent("ana"))
    body = offered_booking(ana)
    _ = ana.post("/bookings", body)
    statuses = simulate(only: [], () => tasks.map_index(3, at => {
      reply = if at == 1 { ana.post("/bookings", body) } else { ana.post("/bookings/1/cancel", "") }
      reply.status()
    }))

    expect statuses == [200, 201, 200] or statuses == [200, 409, 200]
    expect test_db.rows("select 1 from hold where booking_id = 1").is_empty()
    expect test_db.rows("select 1 from hold").size == if statuses[1] == 201 { 3 } else { 0 }
  })
}

test "a booking outlasts a restart, and can't be canceled once it's over" {
  with_server(() => {
    (_, ana) = (beach_hotel(), new_agent("ana"))
    booked = ana.post("/bookings", offered_booking(ana))
    kill()
    wait(day * 138)  // until the day of check-out
    start([])
    expect ana.post("/bookings/1/cancel", "").text_at("code") == "stay_is_over"
    expect ana.get("/bookings/1").body == booked.body
  })
}
