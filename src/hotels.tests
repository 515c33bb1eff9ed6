import keys { KeyChecks }
import server/scenarios { anonymous }
import ./scenes { admin, test_keys, with_server }

with scenarios
with Keys, KeyChecks = test_keys()

const playa: Str = `{"name":"Playa Azul","city":"Cancún","step_free_floors":[1,0]}`

test "the admin adds a hotel, whose name is its own" {
  with_server(() => {
    expect anonymous().post("/hotels", playa).status() == 401
    expect admin().post("/hotels", playa).body
      == `{"id":1,"name":"Playa Azul","city":"Cancún","step_free_floors":[0,1]}`
    expect admin().post("/hotels", playa).text_at("code") == "name_taken"
  })
}

test "a hotel has to say which floors need no stairs" {
  with_server(() => {
    reply = admin().post("/hotels", `{"name":"Playa Azul","city":"Cancún"}`)
    expect reply.status() == 400 and reply.text_at("field") == "step_free_floors"
  })
}
