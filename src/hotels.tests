import keys { KeyChecks }
import server/scenarios { anonymous }
import ./scenes { new_agent, new_hotel, admin, test_keys, with_server }

with scenarios
with Keys, KeyChecks = test_keys()

const playa: Str = `{"name":"Playa Azul","city":"Cancún","step_free_floors":[1,0]}`

test "the admin adds a hotel, whose name is its own" {
  with_server(() => {
    expect anonymous().post("/hotels", playa).status() == 401
    expect admin().post("/hotels", playa).body
      == `{"id":1,"name":"Playa Azul","city":"Cancún","step_free_floors":[0,1]}`
    expect admin().post("/hotels", playa).text_at("code") == "name_taken"
  })
}

test "a hotel has to say which floors need no stairs" {
  with_server(() => {
    reply = admin().post("/hotels", `{"name":"Playa Azul","city":"Cancún"}`)
    expect reply.status() == 400 and reply.text_at("field") == "step_free_floors"
  })
}

test "only its own manager or an admin changes a hotel" {
  with_server(() => {
    (own, other, ana) = (new_hotel("Playa"), new_hotel("Sierra"), new_agent("ana"))
    expect ana.put(own.path, playa).status() == 403
    expect other.manager.put(own.path, playa).status() == 403
    expect own.manager.post("/hotels", playa).status() == 403
    expect admin().put("/hotels/9", playa).status() == 404

    expect own.manager.put(own.path, playa).status() == 200
    expect admin().put(own.path, playa).status() == 200
    expect other.manager.put(other.path, playa).text_at("code") == "name_taken"

    listed = ana.get("/hotels")
    expect listed.text_at("items.0.name") == "Playa Azul"
    expect listed.text_at("items.1.name") == "Sierra"
  })
}
