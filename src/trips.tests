// Searches and bookings, as the tests that run the server send them.
import json { Json }
import server/scenarios { Reply, TestClient }
import ./floor_plan { Pesos }
import ./party { Party }
import ./rules { Place }
import ./scenes { admin }

// Where and when a party would stay. A scene's first hotel has the id 1.
pub data Trip { check_in: Text, check_out: Text, hotel_id: Int? = 1 }

pub const one_night = Trip { check_in: "2027-07-10", check_out: "2027-07-11" }
pub const two_nights = Trip { check_in: "2027-04-10", check_out: "2027-04-12" }

fn Trip.fields(self, party: Party) -> json.Writer {
  var fields =
    json.object().put("check_in", @check_in).put("check_out", @check_out).put("party", party)
  if @hotel_id is some(id) { fields = fields.put("hotel_id", id) }
  fields
}

pub fn Trip.search_body(self, party: Party) -> Text { @fields(party).finish() }

pub fn Trip.booking_body(self, party: Party, places: [Place], total: Pesos) -> Text {
  @fields(party).put("places", places).put("total", total).finish()
}

pub fn Trip.search(self, party: Party) -> Reply { admin().post("/searches", @search_body(party)) }

pub fn Trip.book(self, party: Party, places: [Place], total: Pesos) -> Reply {
  admin().post("/bookings", @booking_body(party, places, total))
}
