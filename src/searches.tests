import keys { KeyChecks }
import server/scenarios { Reply, anonymous }
import ./rules
import ./scenes {
  admin, beach_hotel, family, new_agent, new_hotel, search_for, test_keys, with_server,
}

with scenarios
with Keys, KeyChecks = test_keys()

test "each hotel shows who sleeps where and the price, or says what's in the way" {
  with_server(() => {
    _ = beach_hotel()
    tower = new_hotel("Torre", "Acapulco")
    for number in ["1", "2", "3"] { tower.add_room(number, ["queen", "queen"], 4, 900, floor: 3) }

    reply = search_for(new_agent("ana"), family)
    expect reply.text_at("items.0.outcome") == "fits"
      and reply.json_at("items.0.is_certain") == "true"
    best = "items.0.arrangements.0"
    expect reply.json_at("{best}.best_for") == `["cheapest"]`
    expect reply.json_at("{best}.total") == "30100.00"
    expect reply.json_at("{best}.rooms.0") == `{"number":"101","floor":0,"price":10500.00}`
    places = json.decode<List<rules.Place>>(reply.json_at("{best}.places"))
    expect places.map(place => "{place.room} {place.bed} {place.guest}") == [
      "101 king Abuela",
      "101 king Dani",
      "201 crib Bebé",
      "201 king Beto",
      "201 king Ana",
      "202 upper_bunk Cris",
    ]

    expect reply.text_at("items.1.outcome") == "no_fit"
      and reply.int_at("items.1.arrangements.size") == 0
    expect reply.json_at("items.1.obstacle.requests") == `[{"cannot_use_stairs":"Abuela"}]`
    expect reply.json_at("items.1.obstacle.fits_if_every_room_were_free") == "false"
  })
}

test "a room that's taken on one night isn't offered, and the dates are blamed" {
  with_server(() => {
    (hotel, ana) = (beach_hotel(), new_agent("ana"))
    _ = hotel.hold("101", "2027-07-03", "2027-07-10")
    _ = hotel.hold("101", "2027-07-17", "2027-07-20")
    expect search_for(ana, family).text_at("items.0.outcome") == "fits"

    _ = hotel.hold("101", "2027-07-16", "2027-07-17")
    reply = search_for(ana, family)
    expect reply.json_at("items.0.obstacle.requests") == `[{"cannot_use_stairs":"Abuela"}]`
    expect reply.json_at("items.0.obstacle.fits_if_every_room_were_free") == "true"
  })
}

test "the party doesn't change rooms partway through" {
  with_server(() => {
    hotel = new_hotel("Playa")
    for number in ["1", "2"] { hotel.add_room(number, ["king"], 2, 900) }
    _ = hotel.hold("1", "2027-07-10", "2027-07-13")
    _ = hotel.hold("2", "2027-07-13", "2027-07-17")
    reply = search_for(new_agent("ana"), `{"guests":[{"name":"Ana","age":40}]}`)
    expect reply.text_at("items.0.obstacle.reason") == "no_free_rooms"
  })
}

test "a search can be narrowed, and comes in pages" {
  with_server(() => {
    for (name, city) in [("A", "Cancún"), ("B", "Acapulco"), ("C", "Cancún")] {
      _ = new_hotel(name, city)
    }

    ana = new_agent("ana")
    body = `{"check_in":"2027-07-10","check_out":"2027-07-17","party":` + family
    first = ana.post("/searches?limit=1", body + `,"city":"cancún"}`)
    second = ana.post("/searches?limit=1&after={first.text_at("next")}", body + `,"city":"cancún"}`)
    expect first.text_at("items.0.hotel.name") == "A"
      and second.text_at("items.0.hotel.name") == "C"

    one = ana.post("/searches", body + `,"hotel_id":2}`)
    expect one.int_at("items.size") == 1 and one.text_at("items.0.hotel.name") == "B"
  })
}

test "a city is found however its accents, case and outer spaces were typed" {
  with_server(() => {
    spellings = each(
      ["Cancún", "Cancu\u{301}n", "CANCÚN", " Cancún ", "Cancun"],
      ["Güeñes", "Gu\u{308}en\u{303}es", "GÜEÑES", " Gueñes ", "Guenes"],
    )
    for at, city in spellings[..] + ["Cancún Sur", "Tulum"] { _ = new_hotel("{at}", city) }
    ana = new_agent("ana")
    body = `{"check_in":"2027-07-10","check_out":"2027-07-17","party":` + family
    for city in spellings {
      reply = ana.post("/searches", body + ",\"city\":{json.quote(city)}}")
      expect reply.int_at("items.size") == spellings.size
    }
  })
}

// `narrowing` has the body's other fields.
fn search_where(narrowing: Str, path: Str = "/searches") -> Reply {
  dates = `"check_in":"2027-07-10","check_out":"2027-07-17"`
  admin().post(path, "\{{dates},\"party\":{family},{narrowing}}")
}

fn cities_found(narrowing: Str) -> List<Text> {
  reply = search_where(narrowing)
  List.filled_by(reply.int_at("items.size"), at => reply.text_at("items.{at}.hotel.city"))
}

test "a city is found with or without its accents, and is shown as it was recorded" {
  with_server(() => {
    for at, city in ["Cancún", "Cancun", "Merida", "Puerto Peñasco"] { _ = new_hotel("{at}", city) }
    expect cities_found(`"city":"Cancun"`) == ["Cancún", "Cancun"]
    expect cities_found(`"city":" CANCÚN "`) == ["Cancún", "Cancun"]
    expect cities_found(`"city":"Mérida"`) == ["Merida"]
    expect cities_found(`"city":"puerto penasco"`) == ["Puerto Peñasco"]
    expect cities_found(`"city":"Tulum"`).is_empty()
    expect cities_found(`"city":"Merida","hotel_id":1`).is_empty()
  })
}

test "a hotel that doesn't exist gets 404, after any other refusal" {
  with_server(() => {
    (hotel, _) = (new_hotel("Playa"), new_hotel("Sierra"))
    expect search_where(`"hotel_id":9999`).status() == 404
    expect search_where(`"hotel_id":0,"city":"Cancún"`).status() == 404
    expect search_where(`"hotel_id":9999`, "/searches?after=nonsense").status() == 400

    backward =
      `{"hotel_id":9999,"check_in":"2027-07-10","check_out":"2027-07-09","party":` + family + "}"
    refused = admin().post("/searches", backward)
    expect refused.status() == 400 and refused.text_at("code") == "bad_dates"
    expect hotel.manager.post("/searches", backward).status() == 403

    // A hotel that's on an earlier page does exist.
    next = search_where(`"city":"Cancún"`, "/searches?limit=1").text_at("next")
    expect search_where(`"hotel_id":1`, "/searches?after={next}").int_at("items.size") == 0
  })
}

test "a name that can't be stored is refused by the search, which says whose it is" {
  with_server(() => {
    _ = beach_hotel()
    reply = search_for(new_agent("ana"), `{"guests":[{"name":"A\u0000na","age":40}]}`)
    expect reply.status() == 400 and reply.text_at("field") == "party.guests[0].name"
  })
}

test "only an agent searches, and for a party that makes sense" {
  with_server(() => {
    (hotel, ana) = (beach_hotel(), new_agent("ana"))
    expect search_for(anonymous(), family).status() == 401
    expect search_for(hotel.manager, family).status() == 403
    for party in [
      `{"guests":[]}`,
      `{"guests":[{"name":"Ana"}]}`,
      `{"guests":[{"name":"Ana","age":-1}]}`,
      `{"guests":[{"name":"Ana","age":40,"no_stairs":true}]}`,
      `{"guests":[{"name":"Ana","age":40},{"name":"Ana","age":4}]}`,
      `{"guests":[{"name":"Ana","age":40}],"must_share":[["Ana","Eva"]]}`,
    ] {
      expect search_for(ana, party).status() == 400
    }

    children = search_for(ana, `{"guests":[{"name":"Cris","age":17}]}`)
    expect children.text_at("items.0.obstacle.reason") == "too_few_adults"
  })
}
