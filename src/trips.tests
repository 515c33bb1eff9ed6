// Searches and bookings, as the tests that run the server send them.
import json { Json }
import server/scenarios { Reply, TestClient }
import ./arrangement { Arrangement }
import ./floor_plan { Pesos }
import ./party { Guest, Party }
import ./rules { Place }
import ./samples { guest, place }
import ./scenes { TestHotel, admin }

// Where and when a party would stay. A scene's first hotel has the id 1.
pub data Trip { check_in: Text, check_out: Text, hotel_id: Int? = 1, city: Text? = none }

pub const one_night = Trip { check_in: "2027-07-10", check_out: "2027-07-11" }
pub const two_nights = Trip { check_in: "2027-04-10", check_out: "2027-04-12" }
pub const week_anywhere = Trip { check_in: "2027-07-10", check_out: "2027-07-17", hotel_id: none }

pub fn Trip.at(self, hotel: TestHotel) -> Trip { Trip { ..copy self, hotel_id: hotel.id } }

// To send a party that makes no sense, pass it as a `json.RawJson`.
fn Trip.fields<P: Json>(self, party: P) -> json.Writer {
  var fields =
    json.object().put("check_in", @check_in).put("check_out", @check_out).put("party", party)
  if @hotel_id is some(id) { fields = fields.put("hotel_id", id) }
  if @city is some(city) { fields = fields.put("city", city) }
  fields
}

pub fn Trip.search_body<P: Json>(self, party: P) -> Text { @fields(party).finish() }

pub fn Trip.booking_body(self, party: Party, places: [Place], total: Pesos) -> Text {
  @fields(party).put("places", places).put("total", total).finish()
}

// `paging` is the query string, as in "?limit=1".
pub fn Trip.search<P: Json>(self, party: P, by: TestClient = admin(), paging: Str = "") -> Reply {
  by.post("/searches{paging}", @search_body(party))
}

pub fn Trip.book(self, party: Party, places: [Place], total: Pesos) -> Reply {
  admin().post("/bookings", @booking_body(party, places, total))
}

pub fn grandmother(name: Str = "Abuela") -> Guest { guest(name, 81, cannot_use_stairs: true) }

// The body that books a room's king bed for one or two guests.
pub fn Trip.king_booking(self, room: Str, guests: [Guest], total: Pesos) -> Text {
  @booking_body(Party { guests }, guests.map(sleeper => place(sleeper.name, room, :king)), total)
}

// At `scenes.beach_hotel`, their cheapest is rooms 101, 201 and 202, at 4,300 pesos a night.
pub const family = Party {
  guests: [
    grandmother(),
    guest("Ana", 40),
    guest("Beto", 42),
    guest("Cris", 12),
    guest("Dani", 9),
    guest("Bebé", 1),
  ],
  must_share: [["Ana", "Beto", "Bebé"]],
}

// The body that books the first hotel's cheapest offer for `family`, for the week.
pub fn offered_booking(agent: TestClient) -> Text {
  reply = week_anywhere.search(family, agent)
  offer = json.decode<Arrangement>(reply.json_at("items.0.arrangements.0"))
  Trip { ..week_anywhere, hotel_id: 1 }.booking_body(family, offer.places, offer.total)
}
