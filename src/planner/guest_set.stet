// Some of a list of guests, as a bit for each position. The list is the whole party, except in
// beds.stet, where it's those in one room.
import /src/party { Guest }

pub type GuestSet = u64

pub fn only(position: Int) -> GuestSet { u64(1) << position }

// The guests that pass the test.
pub fn matching(guests: [Guest], is_wanted: fn(Guest) -> Bool) -> GuestSet {
  var set: GuestSet = 0
  for position, guest in guests {
    if is_wanted(guest) { set |= only(position) }
  }

  set
}

// Returns the guests who are in the set, in the list's order.
pub fn members(set: GuestSet, guests: [Guest]) -> List<Guest> {
  var members = List<Guest>()
  for position, guest in guests {
    if (set & only(position)) != 0 { members.push(guest) }
  }

  members
}
