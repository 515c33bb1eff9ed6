// Households, own beds and cribs, as an agent and a manager meet them. Each stay is one night.
import json
import keys { KeyChecks }
import server/scenarios { Reply, kill, start }
import ./party { Guest, Households, Party }
import ./rules { Place }
import ./samples { place }
import ./scenes { TestHotel, admin, new_hotel, room_json, run_sql, test_keys, with_server }
import ./trips { one_night }

with scenarios
with Keys, KeyChecks = test_keys()

const ana = Guest { name: "Ana", age: 40 }
const beto = Guest { name: "Beto", age: 38 }
const cris = Guest { name: "Cris", age: 9 }
const dani = Guest { name: "Dani", age: 7 }
const luz = Guest { name: "Luz", age: 0 }

// Each offer's merits and total.
fn offers_for(party: Party) -> List<Text> {
  reply = one_night.search(party)
  expect reply.json_at("items.0.is_certain") == "true"
  List.filled_by(reply.int_at("items.0.arrangements.size"), at => {
    merits = json.decode<List<Text>>(reply.json_at("items.0.arrangements.{at}.best_for"))
    "{merits.join("+")} {reply.json_at("items.0.arrangements.{at}.total")}"
  })
}

fn expect_broken(rule: Str, reply: Reply) {
  expect reply.status() == 422 and reply.text_at("code") == rule
}

// Returns the obstacle's message.
fn expect_blamed(requests: Str, party: Party) -> Text {
  reply = one_night.search(party)
  expect reply.text_at("items.0.outcome") == "no_fit"
  expect reply.json_at("items.0.obstacle.requests") == requests
  reply.text_at("items.0.obstacle.message")
}

const all_three: Str = "cheapest+fewest_rooms+adult_in_every_room"
const all_four: Str = "cheapest+fewest_rooms+adult_in_every_room+households_apart"

fn hotel_b() {
  hotel = new_hotel("B")
  hotel.add_room("1", ["king"], 2, 900)
  hotel.add_room("2", ["single", "single"], 2, 1_200)
}

fn both_in_the_king() -> List<Place> { [place("Ana", "1", :king), place("Beto", "1", :king)] }

test "a guest who asks for their own bed has one" {
  with_server(() => {
    hotel_b()
    party = Party { guests: [ana, Guest { ..beto, own_bed: true }], households: [["Ana", "Beto"]] }
    expect offers_for(party) == ["{all_four} 1200.00"]
    expect_broken("own_bed", one_night.book(party, both_in_the_king(), 900))

    booked =
      one_night.book(party, [place("Ana", "2", :single), place("Beto", "2", :single, 2)], 1_200)
    expect booked.json_at("party.guests.1.own_bed") == "true"
    expect expect_blamed(`[{"own_bed":"Beto"}]`, party)
      == "The party would fit if not for this: Beto must have a bed alone."
  })
}

test "a bed is only shared within a household" {
  with_server(() => {
    hotel_b()
    expect offers_for(Party { guests: [ana, beto], households: [["Ana", "Beto"]] })
      == ["{all_four} 900.00"]

    party = Party { guests: [ana, beto], households: each([["Ana"], ["Beto"]], [["Beto"]]) }
    expect offers_for(party) == ["{all_three} 1200.00", "households_apart 2100.00"]
    expect_broken("bed_in_household", one_night.book(party, both_in_the_king(), 900))
  })
}

fn four_in(households: Households) -> Party {
  Party { guests: [ana, beto, cris, dani], households }
}

// Who's in each place of an offer, as in "1 king1 Ana".
fn places_for(party: Party, offer: Int = 0) -> List<Text> {
  places =
    json.decode<List<Place>>(one_night.search(party).json_at("items.0.arrangements.{offer}.places"))
  places.map(place => "{place.room} {place.bed}{place.bed_number} {place.guest}").sorted()
}

fn hotel_a() -> TestHotel {
  hotel = new_hotel("A")
  for number in ["1", "2"] { hotel.add_room(number, ["single", "single"], 2, 1_000) }
  hotel.add_room("3", ["single", "single", "single"], 3, 1_800)
  hotel.add_room("4", ["single"], 1, 700)
  hotel
}

fn ana_with_both() -> Party { four_in([["Ana", "Cris", "Dani"], ["Beto"]]) }

// Who's in each room of an offer, as in "Ana+Cris".
fn roommates(party: Party, offer: Int = 0) -> List<Text> {
  places =
    json.decode<List<Place>>(one_night.search(party).json_at("items.0.arrangements.{offer}.places"))
  rooms = places.group_by(place => place.room)
  rooms.map((_, inside) => inside.map(place => place.guest).sorted().join("+")).sorted()
}

test "with no doors, each child is in a room with an adult of their household" {
  with_server(() => {
    _ = hotel_a()
    expect offers_for(four_in([])) == ["{all_three} 2000.00"]
    expect offers_for(ana_with_both()) == ["{all_four} 2500.00"]
    expect roommates(ana_with_both()) == ["Ana+Cris+Dani", "Beto"]
    expect places_for(ana_with_both()).has("4 single1 Beto")
    expect offers_for(four_in([["Ana", "Cris"]])) == ["{all_four} 2000.00"]
    expect roommates(four_in([["Ana", "Cris"]])) == ["Ana+Cris", "Beto+Dani"]
  })
}

test "with a door, it's the elder child who sleeps next door to their own adult" {
  with_server(() => {
    hotel_a().add_door("1", "2")
    expect offers_for(ana_with_both())
      == ["cheapest+fewest_rooms 2000.00", "adult_in_every_room+households_apart 2500.00"]
    expect roommates(ana_with_both()) == ["Ana+Dani", "Beto+Cris"]
  })
}

test "a booking needs the door between a child and their own adult, until it's canceled" {
  with_server(() => {
    hotel = hotel_a()
    places = [
      place("Ana", "1", :single),
      place("Dani", "1", :single, 2),
      place("Beto", "2", :single),
      place("Cris", "2", :single, 2),
    ]

    expect_broken("child_near_own_adult", one_night.book(ana_with_both(), places, 2_000))
    hotel.add_door("1", "2")
    booked = one_night.book(ana_with_both(), places, 2_000)
    expect booked.status() == 201
    expect booked.json_at("party.households") == `[["Ana","Cris","Dani"],["Beto"]]`

    door = "{hotel.path}/rooms/1/doors/2"
    for _ in 0..2 {
      refused = hotel.manager.delete(door)
      expect refused.status() == 409 and refused.text_at("code") == "breaks_booking"
      expect admin().get("/bookings/1").body == booked.body
      kill()
      start([])
    }

    expect admin().post("/bookings/1/cancel", "").status() == 200
    expect hotel.manager.delete(door).status() == 204
  })
}

test "households share a room if each can have its own beds, and are blamed if not" {
  with_server(() => {
    new_hotel("D").add_room("1", ["double", "double"], 4, 1_500)
    party = four_in([["Ana", "Cris"], ["Beto", "Dani"]])
    expect offers_for(party) == ["{all_three} 1500.00"]
    expect places_for(party)
        == ["1 double1 Ana", "1 double1 Cris", "1 double2 Beto", "1 double2 Dani"]
      or places_for(party)
        == ["1 double1 Beto", "1 double1 Dani", "1 double2 Ana", "1 double2 Cris"]

    expect expect_blamed(`[{"household":["Ana","Cris","Dani"]},{"household":["Beto"]}]`, four_in([
      ["Ana", "Cris", "Dani"],
      ["Beto"],
    ]))
      == "The party would fit if not for this: Ana, Cris and Dani are a household; Beto is a household of one."
  })
}

test "an own bed is blamed before a household is" {
  with_server(() => {
    new_hotel("E").add_room("1", ["king", "single"], 3, 1_500)
    guests: List<Guest> = [ana, beto, Guest { ..cris, own_bed: true }]
    households: Households = [["Ana", "Cris"], ["Beto"]]
    expect places_for(Party { guests }).has("1 single1 Cris")
    _ = expect_blamed(`[{"own_bed":"Cris"}]`, Party { guests, households })
    expect places_for(Party { guests: [ana, beto, cris], households }).has("1 single1 Beto")
  })
}

test "a baby who needs a crib has one, or the crib is blamed" {
  with_server(() => {
    hotel = new_hotel("C")
    hotel.add_room("1", ["king"], 2, 900)
    hotel.add_room("2", ["king", "crib"], 3, 1_400)
    expect offers_for(Party { guests: [ana, luz] }) == ["{all_three} 900.00"]

    party = Party { guests: [ana, Guest { ..luz, needs_crib: true }] }
    expect offers_for(party) == ["{all_three} 1400.00"]
    expect_broken(
      "needs_crib",
      one_night.book(party, [place("Ana", "1", :king), place("Luz", "1", :king)], 900),
    )

    _ = hotel.hold("2", "2027-07-10", "2027-07-11")
    expect expect_blamed(`[{"needs_crib":"Luz"}]`, party)
      == "The party would fit if not for this: Luz needs a crib."
    expect one_night.search(party).json_at("items.0.obstacle.fits_if_every_room_were_free")
      == "true"
  })
}

test "a manager can't take away a booked crib, or a bed that someone has to themselves" {
  with_server(() => {
    hotel = new_hotel("C")
    hotel.add_room("1", ["king", "single", "crib"], 3, 1_400)
    party = Party {
      guests: [ana, Guest { ..beto, own_bed: true }, Guest { ..luz, needs_crib: true }],
    }

    places = [place("Ana", "1", :king), place("Beto", "1", :single), place("Luz", "1", :crib)]
    expect one_night.book(party, places, 1_400).json_at("party.guests.2.needs_crib") == "true"
    for beds in [["king", "single", "single"], ["king", "king", "crib"]] {
      refused = hotel.manager.put("{hotel.path}/rooms/1", room_json(beds, 3, 1_400))
      expect refused.status() == 409 and refused.text_at("code") == "breaks_booking"
    }
  })
}

test "a booking from before there were households still opens, is protected and cancels" {
  with_server(() => {
    hotel = hotel_a()
    hotel.add_door("1", "2")
    _ = run_sql([
      """
        with saved as (
          insert into booking (hotel_id, agent_id, check_in, check_out, party, arrangement)
          values (1, 1, '2027-07-10', '2027-07-11',
            '\{"guests": [\{"name": "Ana", "age": 40, "cannot_use_stairs": false},
               \{"name": "Cris", "age": 9, "cannot_use_stairs": false}], "must_share": []}',
            '\{"total": 2000.00,
              "rooms": [\{"number": "1", "floor": 0, "price": 1000.00},
                \{"number": "2", "floor": 0, "price": 1000.00}],
              "places": [\{"guest": "Ana", "room": "1", "bed": "single", "bed_number": 1},
                \{"guest": "Cris", "room": "2", "bed": "single", "bed_number": 1}]}')
          returning id, check_in, check_out)
        insert into hold (room_id, booking_id, check_in, check_out)
        select room.id, saved.id, check_in, check_out from saved, room where room.number in ('1', '2')
        """,
    ])

    expect admin().get("/bookings/1").json_at("party") == json.encode(Party { guests: [ana, cris] })
    door = "{hotel.path}/rooms/1/doors/2"
    expect hotel.manager.delete(door).text_at("code") == "breaks_booking"
    expect admin().post("/bookings/1/cancel", "").text_at("status") == "canceled"
    expect hotel.manager.delete(door).status() == 204
  })
}

test "a search and a booking both refuse a party that makes no sense" {
  with_server(() => {
    new_hotel("A").add_room("1", ["king", "single"], 3, 900)
    places = [place("Ana", "1", :king), place("Beto", "1", :king), place("Cris", "1", :single)]
    for age in [2, 9] {
      party = Party { guests: [ana, beto, Guest { ..cris, age, needs_crib: true }] }
      for reply in [one_night.search(party), one_night.book(party, places, 900)] {
        expect reply.status() == 400 and reply.text_at("field") == "party.guests[2].needs_crib"
      }
    }

    sensible = Party { guests: [ana, beto, cris] }
    (body, booking) =
      (one_night.search_body(sensible), one_night.booking_body(sensible, places, 900))
    for households in [
      `[["Ana","Zoe"]]`,
      `[["Cris"],["Zoe"]]`,
      `[[]]`,
      `[["Ana","Ana"]]`,
      `[["Ana","Cris"],["Beto","Cris"]]`,
      `[["Cris"]]`,
    ] {
      for (path, valid) in [("/searches", body), ("/bookings", booking)] {
        reply = admin().post(path, valid.replace(`"households":[]`, `"households":` + households))
        expect reply.status() == 400
        expect reply.contains("unknown_guest") == households.contains("Zoe")
      }
    }

    expect admin().post("/bookings", booking).status() == 201
  })
}
