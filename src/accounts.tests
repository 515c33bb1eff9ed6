import keys { KeyChecks }
import server/scenarios { anonymous }
import ./scenes { new_agent, new_hotel, admin, test_keys, with_server, with_token }

with scenarios
with Keys, KeyChecks = test_keys()

test "only an admin hands out tokens, and a new token ends the last one" {
  with_server(() => {
    ana = new_agent("ana")
    expect ana.get("/hotels").status() == 200 and anonymous().get("/hotels").status() == 401
    expect ana.post("/accounts/2/token", "").status() == 403
    expect ana.post("/accounts", `{"name":"eve","role":"admin"}`).status() == 403
    expect ana.get("/accounts").status() == 403

    renewed = with_token("ana", admin().post("/accounts/2/token", "").text_at("token"))
    expect ana.get("/hotels").status() == 401 and renewed.get("/hotels").status() == 200
  })
}

test "a revoked token stops working" {
  with_server(() => {
    ana = new_agent("ana")
    expect ana.delete("/accounts/2/token").status() == 403
    expect admin().delete("/accounts/2/token").status() == 204
    expect ana.get("/hotels").status() == 401
  })
}

test "a manager has a hotel that exists, and an agent has none" {
  with_server(() => {
    _ = new_hotel("Playa")
    expect admin().post("/accounts", `{"name":"Mo","role":"manager"}`).status() == 400
    expect admin().post("/accounts", `{"name":"Mo","role":"agent","hotel_id":1}`).status() == 400
    expect admin().post("/accounts", `{"name":"Mo","role":"manager","hotel_id":9}`).status() == 404
    expect admin().post("/accounts", `{"name":"Mo","role":"manager","hotel_id":1}`).status() == 201
    expect admin().get("/accounts").json_at("items.2")
      == `{"id":3,"name":"Mo","role":"manager","hotel_id":1}`
  })
}
