// Who sleeps where, and what that costs. A search and a booking both get theirs from `arrange`, so
// they follow the same rules and agree on the price.
import json { Json }
import ./floor_plan { Floor, Pesos, Room, RoomNumber }
import ./party { Party }
import ./rules { Place, Rule }
import ./stay { Nights }

// `price` is for the whole stay.
pub data PricedRoom is Json { number: RoomNumber, floor: Floor, price: Pesos }

pub data Arrangement is Json { total: Pesos, rooms: List<PricedRoom>, places: List<Place> }

pub data Broken { rule: Rule }

// Prices the places, or fails with the first rule that they break.
pub fn arrange(party: Party, rooms: [Room], places: [Place], nights: Nights) -> Arrangement {
  claim succeeds == rules.keeps_every_rule(party, rooms, places)
  claim if succeeds { result.places == places }

  // The total is each occupied room's rate for each night, and the rooms' prices add up to it.
  claim if succeeds {
    result.total.units == rooms.sum(room => {
      if places.any(place => place.room == room.number) {
        room.nightly_rate.units * nights
      } else {
        0
      }
    })
  }

  claim if succeeds {
    result.total.units == result.rooms.sum(room => room.price.units)
  }

  // The family doesn't pay for an empty room, or sleep in one that isn't listed and so isn't held.
  claim if succeeds {
    every room in result.rooms {
      any place in places { place.room == room.number }
    }
  }

  claim if succeeds {
    every place in places {
      any room in result.rooms { room.number == place.room }
    }
  }

  if rules.broken_rule(party, rooms, places) is some(rule) { fail Broken { rule } }

  priced = rooms
    .filter(room => places.any(place => place.room == room.number))
    .map(room => PricedRoom {
      number: room.number,
      floor: room.floor,
      price: room.nightly_rate * nights,
    })

  Arrangement { total: priced.sum(room => room.price), rooms: priced, places }
}
