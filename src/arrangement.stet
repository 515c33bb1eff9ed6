// Who sleeps where, and what that costs. A search and a booking both get theirs from `arrange`, so
// they follow the same rules and agree on the price.
import json { Json }
import ./floor_plan { Floor, Pesos, Room, RoomNumber }
import ./party { Party }
import ./rules { Place, Rule }
import ./stay { Nights }

// `price` is for the whole stay.
pub data PricedRoom is Json { number: RoomNumber, floor: Floor, price: Pesos }

pub data Arrangement is Json { total: Pesos, rooms: List<PricedRoom>, places: List<Place> }

pub data Broken { rule: Rule }

pub spec fn Arrangement.is_priced_for(self, rooms: [Room], nights: Int) -> Bool {
  @charges_each_room_once(rooms, nights) and @is_itemized(rooms, nights) and @lists_its_rooms()
}

// The total is each occupied room's rate for each night.
spec fn Arrangement.charges_each_room_once(self, rooms: [Room], nights: Int) -> Bool {
  @total.units == rooms.sum(room => {
    if @places.any(place => place.room == room.number) {
      room.nightly_rate.units * nights
    } else {
      0
    }
  })
}

// Each room is listed at its own price, and those add up to the total.
spec fn Arrangement.is_itemized(self, rooms: [Room], nights: Int) -> Bool {
  @total.units == @rooms.sum(room => room.price.units) and every priced in @rooms {
    any room in rooms {
      room.number == priced.number and priced.price.units == room.nightly_rate.units * nights
    }
  }
}

// The family doesn't pay for an empty room, or sleep in one that isn't listed and so isn't held.
spec fn Arrangement.lists_its_rooms(self) -> Bool {
  (every room in @rooms {
    any place in @places { place.room == room.number }
  })
    and (every place in @places {
      any room in @rooms { room.number == place.room }
    })
}

// Everyone else has the same place, and their rooms are listed as before and make up the total.
pub spec fn Arrangement.is_what_remains(self, of: Arrangement, name: Str) -> Bool {
  @places == of.places.filter(place => place.guest != name)
    and @rooms == of.rooms.filter(room => {
      any place in of.places { place.guest != name and place.room == room.number }
    })
    and @total.units == @rooms.sum(room => room.price.units)
}

// Prices the places, or fails with the first rule that they break.
pub fn arrange(party: Party, rooms: [Room], places: [Place], nights: Nights) -> Arrangement {
  claim succeeds == rules.keeps_every_rule(party, rooms, places)
  claim if succeeds { result.places == places }
  claim if succeeds { result.is_priced_for(rooms, nights) }

  occupied = rules.occupied(rooms, places)
  if rules.broken_rule(party, occupied, places) is some(rule) { fail Broken { rule } }

  priced = occupied.map(room => PricedRoom {
    number: room.number,
    floor: room.floor,
    price: room.nightly_rate * nights,
  })

  Arrangement { total: priced.sum(room => room.price), rooms: priced, places }
}

// Returns the arrangement once the named guest has dropped out. A room that's left empty goes, and
// the others keep the prices that were agreed.
pub fn Arrangement.without(self, name: Str) -> Arrangement {
  claim result.is_what_remains(self, name)

  // The family never pays for a room that it didn't have or has left, or loses one that it needs.
  claim every room in result.rooms { @rooms.has(room) }
  claim if @lists_its_rooms() { result.lists_its_rooms() }

  // What it saves is exactly what it had agreed to pay for the room that it gave up.
  claim if @total.units == @rooms.sum(room => room.price.units) {
    @total.units - result.total.units
      == @rooms.sum(room => if result.rooms.has(room) { 0 } else { room.price.units })
  }

  places = @places.filter(place => place.guest != name)
  rooms = @rooms.filter(room => places.any(place => place.room == room.number))
  Arrangement { total: rooms.sum(room => room.price), rooms, places }
}
