// A guest drops out of a booking, as an agent and a manager meet it.
import json
import keys { KeyChecks }
import sql
import tasks
import server/scenarios { Reply, TestClient, day, kill, start, wait }
import server/test_db
import ./arrangement { Arrangement }
import ./database
import ./main
import ./party { Guest, Households, Party }
import ./rules { Place }
import ./samples { guest, place }
import ./scenes { TestHotel, admin, new_agent, new_hotel, room_json, test_keys, with_server }
import ./trips { Trip, two_nights }

with scenarios
with Keys, KeyChecks = test_keys()

fn family() -> Party {
  Party {
    guests: [
      guest("Ana", 40),
      guest("Beto", 38),
      guest("Cris", 9),
      guest("Abuela", 78),
      guest("Abuelo", 80),
      guest("Memo", 45),
    ],
    households: [["Ana", "Beto", "Cris"], ["Abuela", "Abuelo"], ["Memo"]],
    must_share: [["Ana", "Beto", "Cris"], ["Abuela", "Abuelo"]],
  }
}

fn familys_places() -> List<Place> {
  [
    place("Ana", "1", :king),
    place("Beto", "1", :king),
    place("Cris", "1", :single),
    place("Abuela", "2", :single),
    place("Abuelo", "2", :single, 2),
    place("Memo", "3", :single),
  ]
}

fn three_rooms(name: Str = "Playa") -> TestHotel {
  hotel = new_hotel(name)
  hotel.add_room("1", ["king", "single"], 3, 1_500)
  hotel.add_room("2", ["single", "single"], 2, 1_000)
  hotel.add_room("3", ["single"], 1, 700)
  hotel
}

// The family's booking has the id 1.
fn with_family(scene: fn(TestHotel)) {
  with_server(() => {
    hotel = three_rooms()
    expect two_nights.book(family(), familys_places(), 6_400).status() == 201
    scene(hotel)
  })
}

fn remove(name: Str, client: TestClient = admin(), id: Int = 1) -> Reply {
  client.post("/bookings/{id}/remove-guest", json.object().put("guest", name).finish())
}

fn shown() -> Reply { admin().get("/bookings/1") }

// The guest has to be removed, and the reply has to be what was stored.
fn removed(name: Str) -> Reply {
  reply = remove(name)
  expect reply.status() == 200 and reply.body == shown().body
  reply
}

fn expect_refused(name: Str, status: Int, code: Str) {
  before = (shown().body, held_rooms())
  reply = remove(name)
  expect reply.status() == status and reply.text_at("code") == code
  expect (shown().body, held_rooms()) == before
}

// Each room's price and the total, as in "1=3000.00 total=3000.00".
fn bill(reply: Reply) -> Text {
  arranged = json.decode<Arrangement>(reply.json_at("arrangement"))
  "{arranged.rooms.map(room => "{room.number}={room.price}").join(" ")} total={arranged.total}"
}

fn held_rooms() -> List<Text> {
  test_db.rows(
    "select number from hold join room on room.id = room_id where booking_id = 1 order by 1"
  ).filter_map(row => row[0])
}

test "a guest drops out, and everyone else stays in the same bed" {
  with_family(_ => {
    reply = removed("Cris")
    expect reply.int_at("id") == 1 and reply.text_at("status") == "confirmed"
    expect reply.json_at("party") == json.encode(Party {
      guests: family().guests.filter(guest => guest.name != "Cris"),
      households: [["Ana", "Beto"], ["Abuela", "Abuelo"], ["Memo"]],
      must_share: [["Ana", "Beto"], ["Abuela", "Abuelo"]],
    })

    expect reply.json_at("arrangement.places")
      == json.encode(familys_places().filter(place => place.guest != "Cris"))
    expect bill(reply) == "1=3000.00 2=2000.00 3=1400.00 total=6400.00"
    expect held_rooms() == ["1", "2", "3"]
    expect_refused("Cris", 400, "unknown_guest")
  })
}

test "a room that's left empty can be booked at once, and then isn't the family's to cancel" {
  with_family(hotel => {
    zoe = Party { guests: [guest("Zoe", 30)] }
    expect two_nights.search(zoe).text_at("items.0.outcome") == "no_fit"

    reply = removed("Memo")
    expect bill(reply) == "1=3000.00 2=2000.00 total=5000.00"
    expect reply.int_at("party.households.size") == 2

    offer = two_nights.search(zoe)
    expect offer.json_at("items.0.arrangements.0.rooms")
      == `[{"number":"3","floor":0,"price":1400.00}]`
    expect two_nights.book(zoe, [place("Zoe", "3", :single)], 1_400).status() == 201
    expect admin().post("/bookings/1/cancel", "").status() == 200
    expect hotel.hold("3", "2027-04-10", "2027-04-12").status() == 409
  })
}

test "other families keep that room on other nights, and its namesake at another hotel" {
  with_family(hotel => {
    _ = three_rooms("Sierra")
    memo = Party { guests: [guest("Memo", 45)] }
    neighbors = [
      Trip { check_in: "2027-05-10", check_out: "2027-05-12" },
      Trip { ..two_nights, hotel_id: 2 },
    ].map(trip => trip.booking_body(memo, [place("Memo", "3", :single)], 1_400))
    booked = neighbors.map(neighbor => admin().post("/bookings", neighbor))
    repair = hotel.hold("3", "2027-04-12", "2027-04-13").int_at("id")

    _ = removed("Memo")
    for at, neighbor in neighbors {
      expect admin().get("/bookings/{booked[at].int_at("id")}").body == booked[at].body
      expect admin().post("/bookings", neighbor).text_at("code") == "room_taken"
    }

    expect hotel.manager.delete("{hotel.path}/holds/{repair}").status() == 204
  })
}

test "the rooms that are kept have their agreed prices, whatever the rates are now" {
  with_family(hotel => {
    for (number, room) in [
      ("1", room_json(["king", "single"], 3, 2_000)),
      ("3", room_json(["single"], 1, 900)),
    ] {
      expect hotel.manager.put("{hotel.path}/rooms/{number}", room).status() == 200
    }

    expect bill(removed("Memo")) == "1=3000.00 2=2000.00 total=5000.00"
  })
}

test "a room goes with its last guest, for good, and the others are still protected" {
  with_family(hotel => {
    first = removed("Abuela")
    expect first.json_at("arrangement.places.3") == json.encode(place("Abuelo", "2", :single, 2))
    expect bill(first) == "1=3000.00 2=2000.00 3=1400.00 total=6400.00"
    expect first.json_at("party.households.1") == `["Abuelo"]`
    expect first.json_at("party.must_share") == `[["Ana","Beto","Cris"]]`

    second = removed("Abuelo")
    expect bill(second) == "1=3000.00 3=1400.00 total=4400.00"

    kill()
    start([])
    expect shown().body == second.body
    expect admin().get("/bookings").json_at("items") == "[{second.body}]"
    expect hotel.manager.delete("{hotel.path}/rooms/2").status() == 204
    refused = hotel.manager.delete("{hotel.path}/rooms/1")
    expect refused.status() == 409 and refused.text_at("code") == "breaks_booking"
  })
}

test "when two agents remove a room's two guests at once, the room is freed" {
  with_family(hotel => {
    (agents, names) = ([new_agent("ana"), new_agent("bo")], ["Abuela", "Abuelo"])
    replies = simulate(only: [], () => tasks.map_index(2, at => remove(names[at], agents[at])))
    expect replies.map(reply => reply.status()) == [200, 200]
    expect replies.map(reply => reply.int_at("party.guests.size")).sorted() == [4, 5]
    expect shown().int_at("party.guests.size") == 4
    expect bill(shown()) == "1=3000.00 3=1400.00 total=4400.00"
    expect hotel.hold("2", "2027-04-10", "2027-04-12").status() == 201
  })
}

test "everyone but the last guest can drop out" {
  with_family(hotel => {
    for name in ["Cris", "Ana", "Beto", "Abuela", "Abuelo"] { _ = removed(name) }
    expect shown().json_at("party")
      == json.encode(Party { guests: [guest("Memo", 45)], households: [["Memo"]] })
    expect bill(shown()) == "3=1400.00 total=1400.00"
    expect_refused("Zoe", 400, "unknown_guest")
    expect_refused("Memo", 409, "last_guest")
    expect hotel.hold("3", "2027-04-10", "2027-04-12").status() == 409
  })
}

test "only an agent removes a guest, by their exact name, from a booking that's confirmed" {
  with_family(hotel => {
    before = shown().body
    for name in ["Zoe", "memo", "Memo ", "", "Memo\0", "M".repeat(101)] {
      expect_refused(name, 400, "unknown_guest")
    }

    expect remove("Memo", hotel.manager).status() == 403
    expect remove("Memo", scenarios.anonymous()).status() == 401
    expect remove("Memo", id: 2).status() == 404
    expect shown().body == before

    expect admin().post("/bookings/1/cancel", "").status() == 200
    for name in ["Memo", "Zoe"] { expect_refused(name, 409, "booking_canceled") }
  })
}

// The clock starts at 01:00 at UTC-8.
test "a guest can drop out until the first night has passed" {
  with_family(_ => {
    kill()
    wait(day * 41 - 61m)  // until the last minute of the day of check-in
    start([])
    _ = removed("Memo")

    wait(1m)
    for name in ["Abuelo", "Zoe"] { expect_refused(name, 409, "stay_has_begun") }
    expect admin().post("/bookings/1/cancel", "").status() == 200
    expect_refused("Abuelo", 409, "booking_canceled")
  })
}

test "a child's last adult can't drop out before the child does" {
  with_family(_ => {
    _ = removed("Ana")
    expect_refused("Beto", 409, "breaks_booking")
    _ = removed("Cris")
    _ = removed("Beto")
  })
}

// Cris sleeps in room 3, which has a door into Ana's room 1 and into Memo's room 2.
fn with_child_next_door(households: Households, scene: fn(TestHotel)) {
  with_server(() => {
    hotel = three_rooms()
    for other in ["1", "2"] { hotel.add_door("3", other) }
    guests: List<Guest> = [guest("Ana", 40), guest("Memo", 45), guest("Cris", 9)]
    places = [place("Ana", "1", :king), place("Memo", "2", :single), place("Cris", "3", :single)]
    expect two_nights.book(Party { guests, households }, places, 6_400).status() == 201
    scene(hotel)
  })
}

test "a child next door keeps an adult, through the doors as they are now" {
  with_child_next_door([], hotel => {
    expect hotel.manager.delete("{hotel.path}/rooms/3/doors/2").status() == 204
    expect_refused("Ana", 409, "breaks_booking")
    hotel.add_door("3", "2")
    expect bill(removed("Ana")) == "2=2000.00 3=1400.00 total=3400.00"
    expect_refused("Memo", 409, "breaks_booking")
    expect hotel.manager.delete("{hotel.path}/rooms/3/doors/2").text_at("code") == "breaks_booking"
  })
}

test "a child in a household isn't left with only another household's adult" {
  with_child_next_door([["Ana", "Cris"]], _ => {
    expect_refused("Ana", 409, "breaks_booking")
    expect remove("Ana").text_at("error")
      == "The booking would then break a rule. {rules.Rule.child_near_own_adult.sentence}"
    _ = removed("Memo")
  })
}

test "when a child's two ways to an adult are taken at once, exactly one stays" {
  takes_the_door = each(false, true)
  with_child_next_door([], hotel => {
    replies = simulate(only: [], () => tasks.map_index(2, at => if at == 0 {
      remove("Ana")
    } else if takes_the_door {
      hotel.manager.delete("{hotel.path}/rooms/3/doors/2")
    } else {
      remove("Memo")
    }))

    refused = replies.filter(reply => reply.status() >= 300)
    expect refused.map(reply => reply.text_at("code")) == ["breaks_booking"]
  })
}

test "when the last two guests are removed at once, one of them stays" {
  with_family(_ => {
    for name in ["Cris", "Ana", "Beto", "Abuela"] { _ = removed(name) }
    names = ["Abuelo", "Memo"]
    replies = simulate(only: [], () => tasks.map_index(2, at => remove(names[at])))
    refused = replies.filter(reply => reply.status() != 200)
    expect refused.map(reply => reply.text_at("code")) == ["last_guest"]
    expect held_rooms() == if replies[0].status() == 200 { ["3"] } else { ["2"] }
  })
}

test "a removal that races a cancel doesn't bring the booking back" {
  with_family(_ => {
    replies = simulate(only: [], () => tasks.map_index(2, at => {
      if at == 0 { remove("Memo") } else { admin().post("/bookings/1/cancel", "") }
    }))

    was_first = replies[0].status() == 200
    expect was_first or replies[0].text_at("code") == "booking_canceled"
    expect replies[1].body == shown().body and shown().text_at("status") == "canceled"
    expect shown().int_at("party.guests.size") == if was_first { 5 } else { 6 }
    expect held_rooms().is_empty()
  })
}

test "a retry gets the first reply, even if that was lost" {
  with_family(_ => {
    retrying = admin().with_header("idempotency-key", "k")
    _ = simulate(only: [:lost_reply], () => remove("Memo", retrying))
    expect remove("Memo", retrying).body == shown().body
    expect held_rooms() == ["1", "2"]
  })
}

// This was saved before there were households, and before a guest could drop out.
const old_booking: Sql = """
  insert into hotel (name, city, step_free_floors) values ('Playa', 'Cancún', array[0]);
  insert into room (hotel_id, number, floor, max_guests, beds, nightly_rate)
    values (1, '1', 0, 2, array['king'], 1500), (1, '2', 0, 1, array['single'], 900);
  with saved as (
    insert into booking (hotel_id, agent_id, check_in, check_out, party, arrangement)
    values (1, 1, '2027-04-10', '2027-04-11',
      '\{"guests": [\{"name": "Ana", "age": 40, "cannot_use_stairs": true},
         \{"name": "Cris", "age": 9, "cannot_use_stairs": false},
         \{"name": "Memo", "age": 45, "cannot_use_stairs": false}],
        "must_share": [["Ana", "Cris"]]}',
      '\{"total": 1700.50,
        "rooms": [\{"number": "1", "floor": 0, "price": 1000.50},
          \{"number": "2", "floor": 0, "price": 700.00}],
        "places": [\{"guest": "Ana", "room": "1", "bed": "king", "bed_number": 1},
          \{"guest": "Cris", "room": "1", "bed": "king", "bed_number": 1},
          \{"guest": "Memo", "room": "2", "bed": "single", "bed_number": 1}]}')
    returning id, check_in, check_out)
  insert into hold (room_id, booking_id, check_in, check_out)
  select room.id, saved.id, check_in, check_out from saved, room
  """

test "a guest can drop out of a booking from before the upgrade" {
  old_steps = database.Migrations.steps[..16]
  test_db.run(main.main, old_steps, inserts: [old_booking], () => {
    reply = removed("Memo")
    expect reply.json_at("party") == json.encode(Party {
      guests: [guest("Ana", 40, cannot_use_stairs: true), guest("Cris", 9)],
      must_share: [["Ana", "Cris"]],
    })

    expect bill(reply) == "1=1000.50 total=1000.50" and held_rooms() == ["1"]
  })
}
