// A guest drops out of a booking, as an agent and a manager meet it.
import json
import keys { KeyChecks }
import tasks
import server/scenarios { Reply, TestClient, day, kill, start, wait }
import server/test_db
import ./arrangement { Arrangement }
import ./floor_plan { Bed }
import ./party { Party }
import ./rules { Place }
import ./samples { guest }
import ./scenes { TestHotel, admin, new_agent, new_hotel, room_json, test_keys, with_server }

with scenarios
with Keys, KeyChecks = test_keys()

fn place(name: Str, room: Str, bed: Bed, bed_number: Int = 1) -> Place {
  Place { guest: name, room, bed, bed_number }
}

fn family() -> Party {
  Party {
    guests: [
      guest("Ana", 40),
      guest("Beto", 38),
      guest("Cris", 9),
      guest("Abuela", 78),
      guest("Abuelo", 80),
      guest("Memo", 45),
    ],
    households: [["Ana", "Beto", "Cris"], ["Abuela", "Abuelo"], ["Memo"]],
    must_share: [["Ana", "Beto", "Cris"], ["Abuela", "Abuelo"]],
  }
}

fn familys_places() -> List<Place> {
  [
    place("Ana", "1", :king),
    place("Beto", "1", :king),
    place("Cris", "1", :single),
    place("Abuela", "2", :single),
    place("Abuelo", "2", :single, 2),
    place("Memo", "3", :single),
  ]
}

fn trip(party: Party) -> json.Writer {
  json.object()
    .put("hotel_id", 1)
    .put("check_in", "2027-04-10")
    .put("check_out", "2027-04-12")
    .put("party", party)
}

fn book(party: Party, places: [Place], total: Int) -> Reply {
  admin().post("/bookings", trip(party).put("places", places).put("total", total).finish())
}

fn three_rooms(name: Str = "Playa") -> TestHotel {
  hotel = new_hotel(name)
  hotel.add_room("1", ["king", "single"], 3, 1_500)
  hotel.add_room("2", ["single", "single"], 2, 1_000)
  hotel.add_room("3", ["single"], 1, 700)
  hotel
}

// The family's booking has the id 1.
fn with_family(scene: fn(TestHotel)) {
  with_server(() => {
    hotel = three_rooms()
    expect book(family(), familys_places(), 6_400).status() == 201
    scene(hotel)
  })
}

fn remove(name: Str, client: TestClient = admin(), id: Int = 1) -> Reply {
  client.post("/bookings/{id}/remove-guest", json.object().put("guest", name).finish())
}

fn shown() -> Reply { admin().get("/bookings/1") }

// The guest has to be removed, and the reply has to be what was stored.
fn removed(name: Str) -> Reply {
  reply = remove(name)
  expect reply.status() == 200 and reply.body == shown().body
  reply
}

fn expect_refused(name: Str, status: Int, code: Str) {
  before = (shown().body, held_rooms())
  reply = remove(name)
  expect reply.status() == status and reply.text_at("code") == code
  expect (shown().body, held_rooms()) == before
}

// Each room's price and the total, as in "1=3000.00 total=3000.00".
fn bill(reply: Reply) -> Text {
  arranged = json.decode<Arrangement>(reply.json_at("arrangement"))
  "{arranged.rooms.map(room => "{room.number}={room.price}").join(" ")} total={arranged.total}"
}

fn held_rooms() -> List<Text> {
  test_db.rows(
    "select number from hold join room on room.id = room_id where booking_id = 1 order by 1"
  ).filter_map(row => row[0])
}

test "a guest drops out, and everyone else stays in the same bed" {
  with_family(_ => {
    reply = removed("Cris")
    expect reply.int_at("id") == 1 and reply.text_at("status") == "confirmed"
    expect reply.json_at("party") == json.encode(Party {
      guests: family().guests.filter(guest => guest.name != "Cris"),
      households: [["Ana", "Beto"], ["Abuela", "Abuelo"], ["Memo"]],
      must_share: [["Ana", "Beto"], ["Abuela", "Abuelo"]],
    })

    expect reply.json_at("arrangement.places")
      == json.encode(familys_places().filter(place => place.guest != "Cris"))
    expect bill(reply) == "1=3000.00 2=2000.00 3=1400.00 total=6400.00"
    expect held_rooms() == ["1", "2", "3"]
    expect_refused("Cris", 400, "unknown_guest")
  })
}

test "a room that's left empty can be booked at once, and then isn't the family's to cancel" {
  with_family(hotel => {
    zoe = Party { guests: [guest("Zoe", 30)] }
    expect admin().post("/searches", trip(zoe).finish()).text_at("items.0.outcome") == "no_fit"

    reply = removed("Memo")
    expect bill(reply) == "1=3000.00 2=2000.00 total=5000.00"
    expect reply.int_at("party.households.size") == 2

    offer = admin().post("/searches", trip(zoe).finish())
    expect offer.json_at("items.0.arrangements.0.rooms")
      == `[{"number":"3","floor":0,"price":1400.00}]`
    expect book(zoe, [place("Zoe", "3", :single)], 1_400).status() == 201
    expect admin().post("/bookings/1/cancel", "").status() == 200
    expect hotel.hold("3", "2027-04-10", "2027-04-12").status() == 409
  })
}

test "the rooms that are kept have their agreed prices, whatever the rates are now" {
  with_family(hotel => {
    for (number, room) in [
      ("1", room_json(["king", "single"], 3, 2_000)),
      ("3", room_json(["single"], 1, 900)),
    ] {
      expect hotel.manager.put("{hotel.path}/rooms/{number}", room).status() == 200
    }

    expect bill(removed("Memo")) == "1=3000.00 2=2000.00 total=5000.00"
  })
}

test "a room goes with its last guest, for good, and the others are still protected" {
  with_family(hotel => {
    first = removed("Abuela")
    expect first.json_at("arrangement.places.3") == json.encode(place("Abuelo", "2", :single, 2))
    expect bill(first) == "1=3000.00 2=2000.00 3=1400.00 total=6400.00"
    expect first.json_at("party.households.1") == `["Abuelo"]`
    expect first.json_at("party.must_share") == `[["Ana","Beto","Cris"]]`

    second = removed("Abuelo")
    expect bill(second) == "1=3000.00 3=1400.00 total=4400.00"

    kill()
    start([])
    expect shown().body == second.body
    expect admin().get("/bookings").json_at("items") == "[{second.body}]"
    expect hotel.manager.delete("{hotel.path}/rooms/2").status() == 204
    refused = hotel.manager.delete("{hotel.path}/rooms/1")
    expect refused.status() == 409 and refused.text_at("code") == "breaks_booking"
  })
}

test "when two agents remove a room's two guests at once, the room is freed" {
  with_family(hotel => {
    (agents, names) = ([new_agent("ana"), new_agent("bo")], ["Abuela", "Abuelo"])
    replies = simulate(only: [], () => tasks.map_index(2, at => remove(names[at], agents[at])))
    expect replies.map(reply => reply.status()) == [200, 200]
    expect replies.map(reply => reply.int_at("party.guests.size")).sorted() == [4, 5]
    expect shown().int_at("party.guests.size") == 4
    expect bill(shown()) == "1=3000.00 3=1400.00 total=4400.00"
    expect hotel.hold("2", "2027-04-10", "2027-04-12").status() == 201
  })
}

test "everyone but the last guest can drop out" {
  with_family(hotel => {
    for name in ["Cris", "Ana", "Beto", "Abuela", "Abuelo"] { _ = removed(name) }
    expect shown().json_at("party")
      == json.encode(Party { guests: [guest("Memo", 45)], households: [["Memo"]] })
    expect bill(shown()) == "3=1400.00 total=1400.00"
    expect_refused("Zoe", 400, "unknown_guest")
    expect_refused("Memo", 409, "last_guest")
    expect hotel.hold("3", "2027-04-10", "2027-04-12").status() == 409
  })
}

test "only an agent removes a guest, by their exact name, from a booking that's confirmed" {
  with_family(hotel => {
    before = shown().body
    for name in ["Zoe", "memo", "Memo ", "", "Memo\0", "M".repeat(101)] {
      expect_refused(name, 400, "unknown_guest")
    }

    expect remove("Memo", hotel.manager).status() == 403
    expect remove("Memo", scenarios.anonymous()).status() == 401
    expect remove("Memo", id: 2).status() == 404
    expect shown().body == before

    expect admin().post("/bookings/1/cancel", "").status() == 200
    for name in ["Memo", "Zoe"] { expect_refused(name, 409, "booking_canceled") }
  })
}

// The clock starts at 01:00 at UTC-8.
test "a guest can drop out until the first night has passed" {
  with_family(_ => {
    kill()
    wait(day * 41 - 61m)  // until the last minute of the day of check-in
    start([])
    _ = removed("Memo")

    wait(1m)
    for name in ["Abuelo", "Zoe"] { expect_refused(name, 409, "stay_has_begun") }
    expect admin().post("/bookings/1/cancel", "").status() == 200
    expect_refused("Abuelo", 409, "booking_canceled")
  })
}

test "a child's last adult can't drop out before the child does" {
  with_family(_ => {
    _ = removed("Ana")
    expect_refused("Beto", 409, "breaks_booking")
    _ = removed("Cris")
    _ = removed("Beto")
  })
}
