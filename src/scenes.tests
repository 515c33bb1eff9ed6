// Helpers for the tests that run the real server beside an empty database, on a simulated network
// and clock. That clock starts on 2027-03-01.
import json
import keys { FakeKeys }
import sql
import server/db { Schema }
import server/scenarios { Reply, TestClient, as_user }
import server/test_db
import ./database
import ./main

const admin_token: Str = "the admin's token for tests"

// The test database accepts any client, so its password is empty.
pub fn test_keys() -> FakeKeys {
  FakeKeys.with_keys([("DATABASE_URL", "".bytes), ("ADMIN_TOKEN", admin_token.bytes)])
}

pub fn with_server(scene: fn()) { test_db.run(main.main, database.Migrations.steps, scene) }

// Runs a test's own statements in one transaction on the scene's database, and returns how many
// rows they changed.
pub fn run_sql(statements: [sql.Statement]) -> Int {
  with db.Pool = db.new_pool(), db.Db = test_db.of_scene() {
    db.transaction(tx => statements.map(statement => tx.execute_and_count(statement)).sum())
  }
}

pub fn with_token(name: Str, token: Str) -> TestClient {
  as_user(name).with_header("authorization", "Bearer {token}")
}

pub fn admin() -> TestClient { with_token("admin", admin_token) }

fn new_account(name: Str, body: Str) -> TestClient {
  id = admin().post("/accounts", body).int_at("id")
  with_token(name, admin().post("/accounts/{id}/token", "").text_at("token"))
}

pub fn new_agent(name: Str) -> TestClient {
  new_account(name, json.object().put("name", name).put("role", "agent").finish())
}

pub fn new_admin(name: Str) -> TestClient {
  new_account(name, json.object().put("name", name).put("role", "admin").finish())
}

pub data TestHotel { id: Int, path: Text, manager: TestClient }

// Only its floor 0 is free of steps.
pub fn new_hotel(name: Str, city: Str = "Cancún") -> TestHotel {
  details = json.object().put("name", name).put("city", city).put("step_free_floors", [0])
  id = admin().post("/hotels", details.finish()).int_at("id")
  account = json.object().put("name", name).put("role", "manager").put("hotel_id", id)
  TestHotel { id, path: "/hotels/{id}", manager: new_account(name, account.finish()) }
}

pub fn room_json(beds: [Str], max_guests: Int, nightly_rate: Int, floor: Int = 0) -> Text {
  json.object()
    .put("floor", floor)
    .put("max_guests", max_guests)
    .put("beds", beds)
    .put("nightly_rate", nightly_rate)
    .finish()
}

pub fn TestHotel.add_room(
  self,
  number: Str,
  beds: [Str],
  max_guests: Int,
  nightly_rate: Int,
  floor: Int = 0,
) {
  body = room_json(beds, max_guests, nightly_rate, floor)
  expect @manager.put("{@path}/rooms/{number}", body).status() == 201
}

pub fn TestHotel.add_door(self, number: Str, other: Str) {
  expect @manager.put("{@path}/rooms/{number}/doors/{other}", "").status() == 204
}

pub fn TestHotel.hold(self, room: Str, check_in: Str, check_out: Str) -> Reply {
  body = json.object().put("room", room).put("check_in", check_in).put("check_out", check_out)
  @manager.post("{@path}/holds", body.finish())
}

pub fn beach_hotel(name: Str = "Playa") -> TestHotel {
  hotel = new_hotel(name)
  hotel.add_room("101", ["king"], 2, 1_500)
  hotel.add_room("201", ["king", "crib"], 3, 1_700, floor: 1)
  hotel.add_room("202", ["lower_bunk", "upper_bunk"], 2, 1_100, floor: 1)
  hotel.add_room("301", ["king", "queen", "crib"], 5, 3_900, floor: 2)
  hotel.add_door("201", "202")
  hotel
}
