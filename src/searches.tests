import keys { KeyChecks }
import server/scenarios { Reply, anonymous }
import ./party { Guest }
import ./rules
import ./samples { guest }
import ./scenes { beach_hotel, new_agent, new_hotel, test_keys, with_server }
import ./trips { Trip, family, two_nights, week_anywhere }

with scenarios
with Keys, KeyChecks = test_keys()

fn week_in(city: Str) -> Trip { Trip { ..week_anywhere, city } }
fn week_at(hotel_id: Int) -> Trip { Trip { ..week_anywhere, hotel_id } }
fn as_written(party: Str) -> json.RawJson { json.decode<json.RawJson>(party) }

test "each hotel shows who sleeps where and the price, or says what's in the way" {
  with_server(() => {
    _ = beach_hotel()
    tower = new_hotel("Torre", "Acapulco")
    for number in ["1", "2", "3"] { tower.add_room(number, ["queen", "queen"], 4, 900, floor: 3) }

    reply = week_anywhere.search(family, new_agent("ana"))
    expect reply.text_at("items.0.outcome") == "fits"
      and reply.json_at("items.0.is_certain") == "true"
    best = "items.0.arrangements.0"
    expect reply.json_at("{best}.best_for") == `["cheapest"]`
    expect reply.json_at("{best}.total") == "30100.00"
    expect reply.json_at("{best}.rooms.0") == `{"number":"101","floor":0,"price":10500.00}`
    places = json.decode<List<rules.Place>>(reply.json_at("{best}.places"))
    expect places.map(place => "{place.room} {place.bed} {place.guest}") == [
      "101 king Abuela",
      "101 king Dani",
      "201 crib Bebé",
      "201 king Beto",
      "201 king Ana",
      "202 upper_bunk Cris",
    ]

    expect reply.text_at("items.1.outcome") == "no_fit"
      and reply.int_at("items.1.arrangements.size") == 0
    expect reply.json_at("items.1.obstacle.requests") == `[{"cannot_use_stairs":"Abuela"}]`
    expect reply.json_at("items.1.obstacle.fits_if_every_room_were_free") == "false"
  })
}

test "a room that's taken on one night isn't offered, and the dates are blamed" {
  with_server(() => {
    (hotel, ana) = (beach_hotel(), new_agent("ana"))
    _ = hotel.hold("101", "2027-07-03", "2027-07-10")
    _ = hotel.hold("101", "2027-07-17", "2027-07-20")
    expect week_anywhere.search(family, ana).text_at("items.0.outcome") == "fits"

    _ = hotel.hold("101", "2027-07-16", "2027-07-17")
    reply = week_anywhere.search(family, ana)
    expect reply.json_at("items.0.obstacle.requests") == `[{"cannot_use_stairs":"Abuela"}]`
    expect reply.json_at("items.0.obstacle.fits_if_every_room_were_free") == "true"
  })
}

test "the party doesn't change rooms partway through" {
  with_server(() => {
    hotel = new_hotel("Playa")
    for number in ["1", "2"] { hotel.add_room(number, ["king"], 2, 900) }
    _ = hotel.hold("1", "2027-07-10", "2027-07-13")
    _ = hotel.hold("2", "2027-07-13", "2027-07-17")
    reply = week_anywhere.search(Party { guests: [guest("Ana", 40)] }, new_agent("ana"))
    expect reply.text_at("items.0.obstacle.reason") == "no_free_rooms"
  })
}

// The party has to get `no_fit`, with no request to blame.
fn expect_obstacle(guests: [Guest], reason: Str, message: Str, other_dates_help: Bool) {
  reply = two_nights.search(Party { guests })
  expect reply.text_at("items.0.outcome") == "no_fit"
  expect reply.text_at("items.0.obstacle.reason") == reason
  expect reply.text_at("items.0.obstacle.message") == message
  expect reply.json_at("items.0.obstacle.requests") == "[]"
  expect reply.json_at("items.0.obstacle.fits_if_every_room_were_free") == "{other_dates_help}"
}

test "where no request is in the way, the reason is given in words" {
  with_server(() => {
    hotel = new_hotel("Playa")
    for number in ["1", "2"] { hotel.add_room(number, ["single"], 1, 1_000) }
    expect_obstacle(
      [guest("Ana", 40), guest("Cris", 9)],
      "too_few_adults",
      "There are enough beds, but not every child can be with an adult or one door from one.",
      other_dates_help: false,
    )
    expect_obstacle(
      [guest("Ana", 40), guest("Beto", 42), guest("Memo", 45)],
      "too_few_places",
      "The free rooms can't sleep everyone within their limits, in beds that suit their ages.",
      other_dates_help: false,
    )

    for number in ["1", "2"] {
      _ = hotel.hold(number, two_nights.check_in, two_nights.check_out)
    }

    expect_obstacle(
      [guest("Ana", 40)],
      "no_free_rooms",
      "No room is free for every night of the stay.",
      other_dates_help: true,
    )
  })
}

fn ids_in(reply: Reply) -> List<Int> {
  List.filled_by(reply.int_at("items.size"), at => reply.int_at("items.{at}.hotel.id"))
}

test "a page has ten hotels, in the order of their ids" {
  with_server(() => {
    for at in 0..11 { _ = new_hotel("{11 - at}", "Tulum") }
    in_tulum = Trip { ..two_nights, hotel_id: none, city: "Tulum" }
    first = in_tulum.search(family)
    expect ids_in(first) == [1, 2, 3, 4, 5, 6, 7, 8, 9, 10]

    last = in_tulum.search(family, paging: "?after={first.text_at("next")}")
    expect ids_in(last) == [11]
    expect json.parse(last.body).at("next").opt_text() is none
  })
}

test "a search can be narrowed, and comes in pages" {
  with_server(() => {
    for (name, city) in [("A", "Cancún"), ("B", "Acapulco"), ("C", "Cancún")] {
      _ = new_hotel(name, city)
    }

    ana = new_agent("ana")
    first = week_in("cancún").search(family, ana, "?limit=1")
    second = week_in("cancún").search(family, ana, "?limit=1&after={first.text_at("next")}")
    expect first.text_at("items.0.hotel.name") == "A"
      and second.text_at("items.0.hotel.name") == "C"

    one = week_at(2).search(family, ana)
    expect one.int_at("items.size") == 1 and one.text_at("items.0.hotel.name") == "B"
  })
}

test "a city is found however its accents, case and outer spaces were typed" {
  with_server(() => {
    spellings = each(
      ["Cancún", "Cancu\u{301}n", "CANCÚN", " Cancún ", "Cancun"],
      ["Güeñes", "Gu\u{308}en\u{303}es", "GÜEÑES", " Gueñes ", "Guenes"],
    )
    for at, city in spellings[..] + ["Cancún Sur", "Tulum"] { _ = new_hotel("{at}", city) }
    ana = new_agent("ana")
    for city in spellings {
      reply = week_in(city).search(family, ana)
      expect reply.int_at("items.size") == spellings.size
    }
  })
}

fn cities_found(trip: Trip) -> List<Text> {
  reply = trip.search(family)
  List.filled_by(reply.int_at("items.size"), at => reply.text_at("items.{at}.hotel.city"))
}

test "a city is found with or without its accents, and is shown as it was recorded" {
  with_server(() => {
    for at, city in ["Cancún", "Cancun", "Merida", "Puerto Peñasco"] { _ = new_hotel("{at}", city) }
    expect cities_found(week_in("Cancun")) == ["Cancún", "Cancun"]
    expect cities_found(week_in(" CANCÚN ")) == ["Cancún", "Cancun"]
    expect cities_found(week_in("Mérida")) == ["Merida"]
    expect cities_found(week_in("puerto penasco")) == ["Puerto Peñasco"]
    expect cities_found(week_in("Tulum")).is_empty()
    expect cities_found(Trip { ..week_in("Merida"), hotel_id: 1 }).is_empty()
  })
}

test "a hotel that doesn't exist gets 404, after any other refusal" {
  with_server(() => {
    (hotel, _) = (new_hotel("Playa"), new_hotel("Sierra"))
    expect week_at(9_999).search(family).status() == 404
    expect Trip { ..week_in("Cancún"), hotel_id: 0 }.search(family).status() == 404
    expect week_at(9_999).search(family, paging: "?after=nonsense").status() == 400

    backward = Trip { ..week_at(9_999), check_out: "2027-07-09" }
    refused = backward.search(family)
    expect refused.status() == 400 and refused.text_at("code") == "bad_dates"
    expect backward.search(family, hotel.manager).status() == 403

    // A hotel that's on an earlier page does exist.
    next = week_in("Cancún").search(family, paging: "?limit=1").text_at("next")
    expect week_at(1).search(family, paging: "?after={next}").int_at("items.size") == 0
  })
}

test "a name that can't be stored is refused by the search, which says whose it is" {
  with_server(() => {
    _ = beach_hotel()
    reply = week_anywhere.search(Party { guests: [guest("A\0na", 40)] }, new_agent("ana"))
    expect reply.status() == 400 and reply.text_at("field") == "party.guests[0].name"
  })
}

test "only an agent searches, and for a party that makes sense" {
  with_server(() => {
    (hotel, ana) = (beach_hotel(), new_agent("ana"))
    expect week_anywhere.search(family, anonymous()).status() == 401
    expect week_anywhere.search(family, hotel.manager).status() == 403
    for party in [
      `{"guests":[]}`,
      `{"guests":[{"name":"Ana"}]}`,
      `{"guests":[{"name":"Ana","age":-1}]}`,
      `{"guests":[{"name":"Ana","age":40,"no_stairs":true}]}`,
      `{"guests":[{"name":"Ana","age":40},{"name":"Ana","age":4}]}`,
      `{"guests":[{"name":"Ana","age":40}],"must_share":[["Ana","Eva"]]}`,
    ] {
      expect week_anywhere.search(as_written(party), ana).status() == 400
    }

    children = week_anywhere.search(as_written(`{"guests":[{"name":"Cris","age":17}]}`), ana)
    expect children.text_at("items.0.obstacle.reason") == "too_few_adults"
  })
}
