import keys { KeyChecks }
import tasks
import server/scenarios { anonymous, wait }
import ./scenes { new_agent, new_hotel, admin, test_keys, with_server, with_token }

with scenarios
with Keys, KeyChecks = test_keys()

test "only an admin hands out tokens, and a new token ends the last one" {
  with_server(() => {
    ana = new_agent("ana")
    expect ana.get("/hotels").status() == 200 and anonymous().get("/hotels").status() == 401
    expect ana.post("/accounts/2/token", "").status() == 403
    expect ana.post("/accounts", `{"name":"eve","role":"admin"}`).status() == 403
    expect ana.get("/accounts").status() == 403

    renewed = with_token("ana", admin().post("/accounts/2/token", "").text_at("token"))
    expect ana.get("/hotels").status() == 401 and renewed.get("/hotels").status() == 200
  })
}

test "a revoked token stops working" {
  with_server(() => {
    ana = new_agent("ana")
    expect ana.delete("/accounts/2/token").status() == 403
    expect admin().delete("/accounts/2/token").status() == 204
    expect ana.get("/hotels").status() == 401
  })
}

test "an admin who loses their token can't get another by a request that they had begun" {
  with_server(() => {
    id = admin().post("/accounts", `{"name":"eve","role":"admin"}`).int_at("id")
    path = "/accounts/{id}/token"
    eve = with_token("eve", admin().post(path, "").text_at("token"))
    statuses = tasks.map_index(2, at => if at == 0 {
      eve.with_slow_body(800ms).post(path, `{"padding":true}`).status()
    } else {
      wait(200ms)
      admin().delete(path).status()
    })

    expect statuses == [401, 204]
  })
}

test "a manager has a hotel that exists, and an agent has none" {
  with_server(() => {
    _ = new_hotel("Playa")
    expect admin().post("/accounts", `{"name":"Mo","role":"manager"}`).status() == 400
    expect admin().post("/accounts", `{"name":"Mo","role":"agent","hotel_id":1}`).status() == 400
    expect admin().post("/accounts", `{"name":"Mo","role":"manager","hotel_id":9}`).status() == 404
    expect admin().post("/accounts", `{"name":"Mo","role":"manager","hotel_id":1}`).status() == 201
    expect admin().get("/accounts").json_at("items.2")
      == `{"id":3,"name":"Mo","role":"manager","hotel_id":1}`
  })
}
