// The rules for who may sleep where. Whatever is offered or booked goes through `broken_rule`, so
// the search needs no proof of its own.
//
// Each rule is written twice: as a spec function in the words of the requirements, with its own
// ages and sizes, and as the code that runs. They're proved to agree, so don't merge them.
import json { Json }
import ./floor_plan { Bed, Room, RoomNumber }
import ./party { Guest, GuestName, Household, Party }

// Where one guest sleeps. `bed_number` counts from 1 among the room's beds of that kind.
pub data Place is Json { guest: GuestName, room: RoomNumber, bed: Bed, bed_number: Int }

pub table Rule         | sentence: Literal {
  one_place_each       | "Every guest has exactly one sleeping place, and nobody else has any."
  bed_exists           | "Each place is in a bed that its room has."
  bed_has_space        | "No bed holds more guests than it sleeps."
  bed_suits_guest      | "A crib is for under 2s, and an upper bunk for those over 5 who can use stairs."
  room_limit           | "No room exceeds its limit."
  child_near_adult     | "Each child is in a room with an adult, or in one directly connected to it."
  no_stairs            | "A guest who cannot use stairs is on a floor that needs none."
  must_share           | "Guests who must share are in one room."
  child_near_own_adult | "A child in a household is with one of its adults, or one door from one."
  bed_in_household     | "Two guests share a bed only if they're in one household, or both in none."
  own_bed              | "A guest who asked for their own bed has a bed alone."
  needs_crib           | "A guest who needs a crib is in one."
}

// ## What the rules say

pub spec fn keeps_every_rule(party: Party, rooms: [Room], places: [Place]) -> Bool {
  one_place_each(party, places)
    and beds_exist(rooms, places)
    and no_bed_is_overfull(places)
    and beds_suit_guests(party, places)
    and no_room_is_overfull(rooms, places)
    and children_are_near_adults(party, rooms, places)
    and nobody_faces_stairs(party, rooms, places)
    and groups_are_together(party, places)
    and children_are_near_their_own(party, rooms, places)
    and beds_stay_in_households(party, places)
    and own_beds_are_unshared(party, places)
    and cribs_are_given(party, places)
}

// A place names its guest, so without the count, two guests with one name could have one place.
spec fn one_place_each(party: Party, places: [Place]) -> Bool {
  places.size == party.guests.size
    and (every guest in party.guests { places.count(place => place.guest == guest.name) == 1 })
    and (every place in places {
      any guest in party.guests { guest.name == place.guest }
    })
}

spec fn beds_exist(rooms: [Room], places: [Place]) -> Bool {
  every place in places {
    any room in rooms {
      room.number == place.room
        and 1 <= place.bed_number <= room.beds.count(bed => bed == place.bed)
    }
  }
}

spec fn no_bed_is_overfull(places: [Place]) -> Bool {
  every place in places {
    places.count(other => {
      other.room == place.room and other.bed == place.bed and other.bed_number == place.bed_number
    }) <= if place.bed is :king | :queen | :double | :sofa_bed { 2 } else { 1 }
  }
}

spec fn beds_suit_guests(party: Party, places: [Place]) -> Bool {
  every guest in party.guests {
    every place in places {
      if place.guest == guest.name {
        (if place.bed is :crib { guest.age <= 1 })
          and (if place.bed is :upper_bunk { guest.age > 5 and not guest.cannot_use_stairs })
      }
    }
  }
}

spec fn no_room_is_overfull(rooms: [Room], places: [Place]) -> Bool {
  every room in rooms {
    places.count(place => place.room == room.number) <= room.max_guests
  }
}

spec fn sleeps_in(guest: Guest, number: Str, places: [Place]) -> Bool {
  any place in places { place.guest == guest.name and place.room == number }
}

spec fn holds_adult(number: Str, party: Party, places: [Place]) -> Bool {
  any guest in party.guests { guest.age > 17 and sleeps_in(guest, number, places) }
}

spec fn children_are_near_adults(party: Party, rooms: [Room], places: [Place]) -> Bool {
  every room in rooms {
    if any guest in party.guests { guest.age <= 17 and sleeps_in(guest, room.number, places) } {
      holds_adult(room.number, party, places)
        or any next_door in room.connects_to { holds_adult(next_door, party, places) }
    }
  }
}

spec fn nobody_faces_stairs(party: Party, rooms: [Room], places: [Place]) -> Bool {
  every guest in party.guests {
    every room in rooms {
      if guest.cannot_use_stairs and sleeps_in(guest, room.number, places) { room.is_step_free }
    }
  }
}

// A request that names someone who has no place isn't met.
spec fn groups_are_together(party: Party, places: [Place]) -> Bool {
  every group in party.must_share {
    (every name in group {
      any place in places { place.guest == name }
    })
      and (every place in places {
        every other in places {
          if group.has(place.guest) and group.has(other.guest) { place.room == other.room }
        }
      })
  }
}

spec fn holds_adult_of(household: [Text], number: Str, party: Party, places: [Place]) -> Bool {
  any guest in party.guests {
    household.has(guest.name) and guest.age > 17 and sleeps_in(guest, number, places)
  }
}

spec fn is_near_adult_of(household: [Text], room: Room, party: Party, places: [Place]) -> Bool {
  holds_adult_of(household, room.number, party, places)
    or any next_door in room.connects_to { holds_adult_of(household, next_door, party, places) }
}

spec fn children_are_near_their_own(party: Party, rooms: [Room], places: [Place]) -> Bool {
  every household in party.households {
    every guest in party.guests {
      every room in rooms {
        if household.has(guest.name) and guest.age <= 17 and sleeps_in(guest, room.number, places) {
          is_near_adult_of(household, room, party, places)
        }
      }
    }
  }
}

spec fn share_a_bed(place: Place, other: Place) -> Bool {
  other.room == place.room and other.bed == place.bed and other.bed_number == place.bed_number
}

spec fn beds_stay_in_households(party: Party, places: [Place]) -> Bool {
  every place in places {
    every other in places {
      every household in party.households {
        if share_a_bed(place, other) and household.has(place.guest) { household.has(other.guest) }
      }
    }
  }
}

spec fn own_beds_are_unshared(party: Party, places: [Place]) -> Bool {
  every guest in party.guests {
    every place in places {
      every other in places {
        if guest.own_bed and place.guest == guest.name and share_a_bed(place, other) {
          other.guest == guest.name
        }
      }
    }
  }
}

spec fn cribs_are_given(party: Party, places: [Place]) -> Bool {
  every guest in party.guests {
    every place in places {
      if guest.needs_crib and place.guest == guest.name { place.bed is :crib }
    }
  }
}

// ## The check

// Returns the first rule that the places break. `rooms` has to include those that they're in.
pub fn broken_rule(party: Party, rooms: [Room], places: [Place]) -> Rule? {
  claim (result is none) == keeps_every_rule(party, rooms, places)

  if not has_one_place_each(party, places) { return :one_place_each }
  if not has_real_beds(rooms, places) { return :bed_exists }
  if not has_space_in_beds(places) { return :bed_has_space }
  if not has_suitable_beds(party, places) { return :bed_suits_guest }
  if not is_within_limits(rooms, places) { return :room_limit }
  if not has_adults_near_children(party, rooms, places) { return :child_near_adult }
  if not avoids_stairs(party, rooms, places) { return :no_stairs }
  if not has_groups_together(party, places) { return :must_share }
  if not has_own_adults_near(party, rooms, places) { return :child_near_own_adult }
  if not has_beds_in_households(party, places) { return :bed_in_household }
  if not has_own_beds(party, places) { return :own_bed }
  if not has_cribs(party, places) { return :needs_crib }
  none
}

// Leaving out the empty rooms makes the check quicker, and doesn't change its verdict.
pub fn occupied(rooms: [Room], places: [Place]) -> List<Room> {
  claim every party: Party {
    keeps_every_rule(party, result, places) == keeps_every_rule(party, rooms, places)
  }

  rooms.filter(room => places.any(place => place.room == room.number))
}

fn has_one_place_each(party: Party, places: [Place]) -> Bool {
  claim result == one_place_each(party, places)

  places.size == party.guests.size
    and party.guests.all(guest => places.count(place => place.guest == guest.name) == 1)
    and places.all(place => party.guests.any(guest => guest.name == place.guest))
}

fn has_real_beds(rooms: [Room], places: [Place]) -> Bool {
  claim result == beds_exist(rooms, places)

  places.all(place => rooms.any(room => {
    room.number == place.room and 1 <= place.bed_number <= room.beds.count(bed => bed == place.bed)
  }))
}

fn Place.is_in_same_bed(self, other: Place) -> Bool {
  @room == other.room and @bed == other.bed and @bed_number == other.bed_number
}

fn has_space_in_beds(places: [Place]) -> Bool {
  claim result == no_bed_is_overfull(places)

  places.all(place => places.count(other => other.is_in_same_bed(place)) <= place.bed.sleeps)
}

fn suits(bed: Bed, guest: Guest) -> Bool {
  match bed {
    :crib => guest.fits_crib()
    :upper_bunk => guest.may_climb_to_bunk()
    :king | :queen | :double | :sofa_bed | :single | :lower_bunk => true
  }
}

fn has_suitable_beds(party: Party, places: [Place]) -> Bool {
  claim result == beds_suit_guests(party, places)

  party.guests.all(
    guest => places.all(place => place.guest != guest.name or suits(place.bed, guest))
  )
}

fn is_within_limits(rooms: [Room], places: [Place]) -> Bool {
  claim result == no_room_is_overfull(rooms, places)

  rooms.all(room => places.count(place => place.room == room.number) <= room.max_guests)
}

fn is_in_room(guest: Guest, number: Str, places: [Place]) -> Bool {
  claim result == sleeps_in(guest, number, places)

  places.any(place => place.guest == guest.name and place.room == number)
}

fn has_adult(number: Str, party: Party, places: [Place]) -> Bool {
  claim result == holds_adult(number, party, places)

  party.guests.any(guest => guest.is_adult() and is_in_room(guest, number, places))
}

fn has_adults_near_children(party: Party, rooms: [Room], places: [Place]) -> Bool {
  claim result == children_are_near_adults(party, rooms, places)

  rooms.all(room => {
    has_adult(room.number, party, places)
      or room.connects_to.any(next_door => has_adult(next_door, party, places))
      or not party.guests.any(
        guest => not guest.is_adult() and is_in_room(guest, room.number, places)
      )
  })
}

fn avoids_stairs(party: Party, rooms: [Room], places: [Place]) -> Bool {
  claim result == nobody_faces_stairs(party, rooms, places)

  party.guests.all(guest => {
    not guest.cannot_use_stairs
      or rooms.all(room => room.is_step_free or not is_in_room(guest, room.number, places))
  })
}

fn has_groups_together(party: Party, places: [Place]) -> Bool {
  claim result == groups_are_together(party, places)

  party.must_share.all(group => {
    if not group.all(name => places.any(place => place.guest == name)) { return false }
    first = places.first_where(place => group.has(place.guest)) else return true
    places.all(place => place.room == first.room or not group.has(place.guest))
  })
}

fn has_adult_of(household: [Text], number: Str, party: Party, places: [Place]) -> Bool {
  claim result == holds_adult_of(household, number, party, places)

  places.any(place => {
    place.room == number
      and household.has(place.guest)
      and party.guests.any(guest => guest.is_adult() and guest.name == place.guest)
  })
}

fn has_adult_near(household: [Text], room: Room, party: Party, places: [Place]) -> Bool {
  claim result == is_near_adult_of(household, room, party, places)

  has_adult_of(household, room.number, party, places)
    or room.connects_to.any(next_door => has_adult_of(household, next_door, party, places))
}

fn has_own_adults_near(party: Party, rooms: [Room], places: [Place]) -> Bool {
  claim result == children_are_near_their_own(party, rooms, places)

  party.households.all(household => party.guests.all(guest => {
    guest.is_adult() or not household.has(guest.name) or rooms.all(room => {
      not is_in_room(guest, room.number, places) or has_adult_near(household, room, party, places)
    })
  }))
}

fn has_beds_in_households(party: Party, places: [Place]) -> Bool {
  claim result == beds_stay_in_households(party, places)

  party.households.all(household => places.all(place => {
    not household.has(place.guest)
      or places.all(other => not other.is_in_same_bed(place) or household.has(other.guest))
  }))
}

fn has_own_beds(party: Party, places: [Place]) -> Bool {
  claim result == own_beds_are_unshared(party, places)

  party.guests.all(guest => {
    not guest.own_bed or places.all(place => {
      place.guest != guest.name
        or places.all(other => not other.is_in_same_bed(place) or other.guest == guest.name)
    })
  })
}

fn has_cribs(party: Party, places: [Place]) -> Bool {
  claim result == cribs_are_given(party, places)

  party.guests.all(guest => {
    not guest.needs_crib or places.all(place => place.guest != guest.name or place.bed == :crib)
  })
}

// ## The harm that the rules are there to prevent

pub proof fn children_never_stay_alone(party: Party, rooms: [Room], places: [Place]) {
  require keeps_every_rule(party, rooms, places)
  claim any guest in party.guests { guest.age >= 18 }
}

pub proof fn nobody_is_left_without_a_room(party: Party, rooms: [Room], places: [Place]) {
  require keeps_every_rule(party, rooms, places)
  claim every guest in party.guests {
    any room in rooms {
      sleeps_in(guest, room.number, places) and (room.is_step_free or not guest.cannot_use_stairs)
    }
  }
}

pub proof fn no_child_is_far_from_their_family(
  party: Party,
  rooms: [Room],
  places: [Place],
  household: Household,
  child: Guest,
) {
  require keeps_every_rule(party, rooms, places)
  require party.households.has(household) and party.guests.has(child)
  require household.has(child.name) and child.age < 18
  claim any room in rooms {
    sleeps_in(child, room.number, places) and any adult in party.guests {
      household.has(adult.name) and adult.age >= 18 and any place in places {
        place.guest == adult.name
          and (place.room == room.number or room.connects_to.has(place.room))
      }
    }
  }

  nobody_is_left_without_a_room(party, rooms, places)
  prove any room in rooms {
    sleeps_in(child, room.number, places) and is_near_adult_of(household, room, party, places)
  }
}

pub proof fn nobody_has_an_unwanted_bedfellow(party: Party, rooms: [Room], places: [Place]) {
  require keeps_every_rule(party, rooms, places)
  claim every place in places {
    every other in places {
      if place.guest != other.guest and share_a_bed(place, other) {
        (every household in party.households {
          household.has(place.guest) == household.has(other.guest)
        })
          and every guest in party.guests {
            if guest.name == place.guest { not guest.own_bed and not guest.needs_crib }
          }
      }
    }
  }
}
