// The chain's hotels. An admin adds one, and its managers keep its details.
import error
import json { Json }
import sql { Row }
import text_search
import unicode
import server/db { Page, Tx }
import server/http { Created }
import server/owned
import server/row_ids { Id }
import server/verbs { Verbs }
import ./access { Admin, Employee, Hotels, Login, Manager }
import ./floor_plan { Floor }
import ./promises

pub fn add_routes(edit router: http.Router<Login>) {
  router.read("GET /hotels", list_hotels)
  router.change("POST /hotels", add_hotel)
  router.change("PUT /hotels/:hotel_id", change_hotel)
}

type Name = Text where not it.is_blank() and it.char_count() <= 100

// `step_free_floors` are those that a guest can reach from the street without stairs.
pub data Hotel { id: Id<Hotels>, name: Text, city: Text, step_free_floors: List<Floor> }
pub Hotel is Json
pub Hotel is Row

// Fails with 404 if there's no such hotel.
pub fn find(edit tx: Tx, id: Int) -> Hotel { error.found(tx.find<Hotel>(access.hotels(), id)) }

// The same, for a caller that has no use for the hotel itself.
pub fn check_exists(edit tx: Tx, id: Int) { _ = find(edit tx, id) }

// Cities are compared here, since what the database's `lower` does depends on its locale.
pub fn in_city(city: Str) -> sql.Rows<Hotels> {
  key = city_key(city)
  spellings = db.all<Text>("select distinct city from {access.hotels()}")
    .filter(known => city_key(known) == key)
  access.hotels().where("city = any({spellings})")
}

fn city_key(city: Str) -> Text { text_search.fold(unicode.name_key(city)) }

fn list_hotels(_: Employee, paging: owned.Wanted<100>) -> Page<Hotel> {
  db.page<Hotel>(access.hotels(), "id", paging.page())
}

data Details is Json { name: Name, city: Name, step_free_floors: Set<Floor> }

fn name_taken() -> error.Error {
  error.conflict("Another hotel has that name.", code: "name_taken")
}

fn add_hotel(admin: Admin, edit tx: Tx, new: Details) -> Created<Hotel> {
  Created(
    tx.execute_one<Hotel>("""
      insert into {admin.new_hotels()} (name, city, step_free_floors)
      values ({new.name}, {new.city}, {new.step_free_floors.keys().sorted()}::int8[])
      on conflict (name) do nothing returning *
      """)
      else fail name_taken()
  )
}

fn change_hotel(manager: Manager, edit tx: Tx, new: Details) -> Hotel {
  namesake = tx.one<Int>("select id from {access.hotels()} where name = {new.name}")
  if namesake is some(id) and id != manager.hotel_id { fail name_taken() }

  floors = new.step_free_floors.keys().sorted()
  promises.change_hotel(edit tx, manager, floors, (same, rows) => same.must_change("""
    update {rows} set name = {new.name}, city = {new.city}, step_free_floors = {floors}::int8[]
    where id = {manager.hotel_id}
    """))
  find(edit tx, manager.hotel_id)
}
