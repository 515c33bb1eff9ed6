// The chain's hotels.
import error
import json { Json }
import sql { Row }
import server/db { Tx }
import server/http { Created, Staff }
import server/row_ids { Id }
import server/verbs { Verbs }
import ./access { Hotels }

pub fn add_routes(edit router: http.Router<Text>) { router.change("POST /hotels", add_hotel) }

type Name = Text where not it.is_blank() and it.char_count() <= 100
type Floor = Int where -20 <= it <= 200

// `step_free_floors` are those that a guest can reach from the street without stairs.
data Hotel is Json, Row { id: Id<Hotels>, name: Text, city: Text, step_free_floors: List<Floor> }
data NewHotel is Json { name: Name, city: Name, step_free_floors: Set<Floor> }

fn add_hotel(admin: Staff<Text>, edit tx: Tx, new: NewHotel) -> Created<Hotel> {
  Created(
    tx.execute_one<Hotel>("""
      insert into {access.hotels_for_admin(admin)} (name, city, step_free_floors)
      values ({new.name}, {new.city}, {new.step_free_floors.keys().sorted()}::int8[])
      on conflict (name) do nothing returning *
      """)
      else fail error.conflict("Another hotel has that name.", code: "name_taken")
  )
}
