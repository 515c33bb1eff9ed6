import keys { KeyChecks }
import tasks
import server/scenarios { anonymous, wait }
import ./samples { guest }
import ./scenes {
  TestHotel, admin, beach_hotel, new_admin, new_agent, new_hotel, room_json, test_keys, with_server,
  with_token,
}
import ./trips { one_night }

with scenarios
with Keys, KeyChecks = test_keys()

test "only an admin hands out tokens, and a new token ends the last one" {
  with_server(() => {
    ana = new_agent("ana")
    expect ana.get("/hotels").status() == 200 and anonymous().get("/hotels").status() == 401
    expect ana.post("/accounts/2/token", "").status() == 403
    expect ana.post("/accounts", `{"name":"eve","role":"admin"}`).status() == 403
    expect ana.get("/accounts").status() == 403

    renewed = with_token("ana", admin().post("/accounts/2/token", "").text_at("token"))
    expect ana.get("/hotels").status() == 401 and renewed.get("/hotels").status() == 200
  })
}

test "a revoked token stops working" {
  with_server(() => {
    ana = new_agent("ana")
    expect ana.delete("/accounts/2/token").status() == 403
    expect admin().delete("/accounts/2/token").status() == 204
    expect ana.get("/hotels").status() == 401
  })
}

test "the first admin's token is a setting, so the routes refuse to revoke or replace it" {
  with_server(() => {
    for method in ["DELETE", "POST"] {
      refused = admin().call(method, "/accounts/1/token", "")
      expect refused.status() == 409 and refused.text_at("code") == "token_is_a_setting"
    }
  })
}

test "whoever's token it is, the reply says truly whether it has ended" {
  (ending, id) = (each("DELETE", "POST"), each(1..=4))
  with_server(() => {
    holders = [admin(), new_agent("ana"), new_hotel("Playa").manager, new_admin("eve")]
    has_ended = admin().call(ending, "/accounts/{id}/token", "").status() < 300
    for at, holder in holders {
      expect holder.get("/hotels").status() == if has_ended and at + 1 == id { 401 } else { 200 }
    }
  })
}

test "an admin who loses their token can't get another by a request that they had begun" {
  with_server(() => {
    id = admin().post("/accounts", `{"name":"eve","role":"admin"}`).int_at("id")
    path = "/accounts/{id}/token"
    eve = with_token("eve", admin().post(path, "").text_at("token"))
    statuses = tasks.map_index(2, at => if at == 0 {
      eve.with_slow_body(800ms).post(path, `{"padding":true}`).status()
    } else {
      wait(200ms)
      admin().delete(path).status()
    })

    expect statuses == [401, 204]
  })
}

// Each of these works for an admin, in this order. One that needs no body has one to be slow with.
fn a_request_to_each_route(hotel: TestHotel) -> List<(Text, Text, Text)> {
  (path, padding) = (hotel.path, `{"padding":true}`)
  stay = `"check_in":"2027-07-10","check_out":"2027-07-11"`
  couple = [guest("Abuela", 70), guest("Abuelo", 70)]
  [
    ("GET", "/accounts", padding),
    ("POST", "/accounts", `{"name":"Mo","role":"admin"}`),
    ("POST", "/accounts/2/token", padding),
    ("DELETE", "/accounts/2/token", padding),
    ("GET", "/hotels", padding),
    ("POST", "/hotels", `{"name":"Sierra","city":"Taxco","step_free_floors":[]}`),
    ("PUT", path, `{"name":"Playa","city":"Tulum","step_free_floors":[0]}`),
    ("GET", "{path}/rooms", padding),
    ("PUT", "{path}/rooms/102", room_json(["king"], 2, 1_000)),
    ("PUT", "{path}/rooms/102/doors/101", padding),
    ("DELETE", "{path}/rooms/102/doors/101", padding),
    ("DELETE", "{path}/rooms/102", padding),
    ("POST", "{path}/holds", `{"room":"301",` + stay + "}"),
    ("GET", "{path}/holds", padding),
    ("DELETE", "{path}/holds/1", padding),
    ("POST", "/searches", `{"party":{"guests":[{"name":"Ana","age":40}]},` + stay + "}"),
    ("POST", "/bookings", one_night.at(hotel).king_booking("101", couple, 1_500)),
    ("GET", "/bookings", padding),
    ("GET", "/bookings/1", padding),
    ("POST", "/bookings/1/remove-guest", `{"guest":"Abuelo"}`),
    ("POST", "/bookings/1/cancel", padding),
  ]
}

test "no route serves a token that was revoked or replaced while the request was on its way" {
  ending = each("DELETE", "POST")
  with_server(() => {
    hotel = beach_hotel()
    id = admin().post("/accounts", `{"name":"eve","role":"admin"}`).int_at("id")
    var served = List<Text>()
    for (method, path, body) in a_request_to_each_route(hotel) {
      eve = with_token("eve", admin().post("/accounts/{id}/token", "").text_at("token"))
      statuses = tasks.map_index(2, at => if at == 0 {
        eve.with_slow_body(800ms).call(method, path, body).status()
      } else {
        wait(200ms)
        admin().call(ending, "/accounts/{id}/token", "").status()
      })

      if statuses[0] == 401 {
        expect admin().call(method, path, body).status() < 300
      } else {
        served.push("{method} {path}")
      }
    }

    expect served.is_empty()
  })
}

test "a manager has a hotel that exists, and an agent has none" {
  with_server(() => {
    _ = new_hotel("Playa")
    expect admin().post("/accounts", `{"name":"Mo","role":"manager"}`).status() == 400
    expect admin().post("/accounts", `{"name":"Mo","role":"agent","hotel_id":1}`).status() == 400
    expect admin().post("/accounts", `{"name":"Mo","role":"manager","hotel_id":9}`).status() == 404
    expect admin().post("/accounts", `{"name":"Mo","role":"manager","hotel_id":1}`).status() == 201
    expect admin().get("/accounts").json_at("items.2")
      == `{"id":3,"name":"Mo","role":"manager","hotel_id":1}`
  })
}
