// Households, own beds and cribs, as an agent and a manager meet them. Each stay is one night.
import json
import keys { KeyChecks }
import server/scenarios { Reply }
import ./floor_plan { Bed }
import ./party { Guest, Party }
import ./rules { Place }
import ./scenes { TestHotel, admin, new_hotel, test_keys, with_server }

with scenarios
with Keys, KeyChecks = test_keys()

const ana = Guest { name: "Ana", age: 40 }
const beto = Guest { name: "Beto", age: 38 }
const cris = Guest { name: "Cris", age: 9 }
const luz = Guest { name: "Luz", age: 0 }

fn trip(party: Party) -> json.Writer {
  json.object()
    .put("hotel_id", 1)
    .put("check_in", "2027-07-10")
    .put("check_out", "2027-07-11")
    .put("party", party)
}

fn search(party: Party) -> Reply { admin().post("/searches", trip(party).finish()) }

fn book(party: Party, places: [Place], total: Int) -> Reply {
  admin().post("/bookings", trip(party).put("places", places).put("total", total).finish())
}

fn place(guest: Guest, room: Str, bed: Bed, bed_number: Int = 1) -> Place {
  Place { guest: guest.name, room, bed, bed_number }
}

// Each offer's merits and total.
fn offers_for(party: Party) -> List<Text> {
  reply = search(party)
  expect reply.json_at("items.0.is_certain") == "true"
  List.filled_by(reply.int_at("items.0.arrangements.size"), at => {
    merits = json.decode<List<Text>>(reply.json_at("items.0.arrangements.{at}.best_for"))
    "{merits.join("+")} {reply.json_at("items.0.arrangements.{at}.total")}"
  })
}

fn expect_broken(rule: Str, reply: Reply) {
  expect reply.status() == 422 and reply.text_at("code") == rule
}

// Returns the obstacle's message.
fn expect_blamed(requests: Str, party: Party) -> Text {
  reply = search(party)
  expect reply.text_at("items.0.outcome") == "no_fit"
  expect reply.json_at("items.0.obstacle.requests") == requests
  reply.text_at("items.0.obstacle.message")
}

const all_three: Str = "cheapest+fewest_rooms+adult_in_every_room"

fn hotel_b() {
  hotel = new_hotel("B")
  hotel.add_room("1", ["king"], 2, 900)
  hotel.add_room("2", ["single", "single"], 2, 1_200)
}

fn both_in_the_king() -> List<Place> { [place(ana, "1", :king), place(beto, "1", :king)] }

test "a guest who asks for their own bed has one" {
  with_server(() => {
    hotel_b()
    party = Party { guests: [ana, Guest { ..beto, own_bed: true }] }
    expect offers_for(party) == ["{all_three} 1200.00"]
    expect_broken("own_bed", book(party, both_in_the_king(), 900))

    booked = book(party, [place(ana, "2", :single), place(beto, "2", :single, 2)], 1_200)
    expect booked.json_at("party.guests.1.own_bed") == "true"
    expect expect_blamed(`[{"own_bed":"Beto"}]`, party)
      == "The party would fit if not for this: Beto must have a bed alone."
  })
}

test "a baby who needs a crib has one, or the crib is blamed" {
  with_server(() => {
    hotel = new_hotel("C")
    hotel.add_room("1", ["king"], 2, 900)
    hotel.add_room("2", ["king", "crib"], 3, 1_400)
    expect offers_for(Party { guests: [ana, luz] }) == ["{all_three} 900.00"]

    party = Party { guests: [ana, Guest { ..luz, needs_crib: true }] }
    expect offers_for(party) == ["{all_three} 1400.00"]
    expect_broken("needs_crib", book(party, [place(ana, "1", :king), place(luz, "1", :king)], 900))

    _ = hotel.hold("2", "2027-07-10", "2027-07-11")
    expect expect_blamed(`[{"needs_crib":"Luz"}]`, party)
      == "The party would fit if not for this: Luz needs a crib."
    expect search(party).json_at("items.0.obstacle.fits_if_every_room_were_free") == "true"
  })
}

test "a search and a booking both refuse a party that makes no sense" {
  with_server(() => {
    new_hotel("A").add_room("1", ["king", "single"], 3, 900)
    places = [place(ana, "1", :king), place(beto, "1", :king), place(cris, "1", :single)]
    for age in [2, 9] {
      party = Party { guests: [ana, beto, Guest { ..cris, age, needs_crib: true }] }
      for reply in [search(party), book(party, places, 900)] {
        expect reply.status() == 400 and reply.text_at("field") == "party.guests[2].needs_crib"
      }
    }
  })
}
