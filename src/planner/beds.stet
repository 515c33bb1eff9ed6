// Inside one room: whether its beds can take some guests, and who gets which.
import /src/floor_plan { Bed, Room }
import /src/party { Group, Guest }
import /src/rules { Place }

// All that matters about some guests' need for beds. Babies fit a crib and climbers may have an
// upper bunk, and nobody is both. `cribs` counts the babies who have to have one.
pub data Load { guests: Int = 0, babies: Int = 0, climbers: Int = 0, cribs: Int = 0 }

pub fn Load.of(guests: [Guest]) -> Load {
  Load {
    guests: guests.size,
    babies: guests.count(guest => guest.fits_crib()),
    climbers: guests.count(guest => guest.may_climb_to_bunk()),
    cribs: guests.count(guest => guest.needs_crib),
  }
}

pub fn Load.plus(self, other: Load) -> Load {
  Load {
    guests: @guests + other.guests,
    babies: @babies + other.babies,
    climbers: @climbers + other.climbers,
    cribs: @cribs + other.cribs,
  }
}

// A room's limit, and how many sleeping places it has of each sort.
pub data Space { limit: Int, cribs: Int, upper_bunks: Int, for_anyone: Int }

pub fn Space.of(room: Room) -> Space {
  Space {
    limit: room.max_guests,
    cribs: room.beds.count(bed => bed == :crib),
    upper_bunks: room.beds.count(bed => bed == :upper_bunk),
    for_anyone: room.beds.filter(suits_anyone).sum(bed => bed.sleeps),
  }
}

fn suits_anyone(bed: Bed) -> Bool { bed is not :crib | :upper_bunk }

// The most guests that the room could take from among `load`.
pub fn Space.most_of(self, load: Load) -> Int {
  min(@limit, @for_anyone + min(@cribs, load.babies) + min(@upper_bunks, load.climbers))
}

pub fn Space.holds(self, load: Load) -> Bool {
  load.guests <= @most_of(load) and load.cribs <= @cribs
}

// Gives each guest a bed. Babies get the cribs and children the upper bunks, and a bed is only
// shared if there aren't enough for one each.
pub fn assign(room: Room, guests: [Guest], must_share: [Group]) -> List<Place> {
  require Space.of(room).holds(Load.of(guests))

  space = Space.of(room)
  var standing = guests.sorted_by(guest => guest.age), places = List<Place>()
  for bed_number in 1..=space.cribs {
    in_need = standing.find_where(guest => guest.needs_crib)
    baby = standing.remove(in_need else standing.find_where(guest => guest.fits_crib()) else break)
    places.push(Place { guest: baby.name, room: room.number, bed: :crib, bed_number })
  }

  for bed_number in 1..=space.upper_bunks {
    at = standing.find_where(guest => guest.may_climb_to_bunk()) else break
    if standing[at].is_adult() and standing.size <= space.for_anyone { break }
    climber = standing.remove(at)
    places.push(Place { guest: climber.name, room: room.number, bed: :upper_bunk, bed_number })
  }

  // The widest come first.
  beds = room.beds.filter(suits_anyone).sorted_by(bed => (-bed.sleeps, Int(bed)))
  for at, bed in beds {
    var sleepers = List<Guest>()
    if standing.size > beds.size - at {
      (first, second) = best_bedfellows(standing, must_share)
      sleepers = [standing.remove(second), standing.remove(first)]
    } else {
      sleepers = [standing.pop() else break]
    }

    bed_number = 1 + beds[..at].count(earlier => earlier == bed)
    for sleeper in sleepers {
      places.push(Place { guest: sleeper.name, room: room.number, bed, bed_number })
    }
  }

  places
}

// Returns the positions, in order, of the two guests who'd least mind sharing a bed.
fn best_bedfellows(guests: [Guest], must_share: [Group]) -> (Int, Int) {
  var pairs = List<(Int, Int)>()
  for second in 0..guests.size {
    for first in 0..second { pairs.push((first, second)) }
  }

  pairs.min_by(((first, second)) => {
    (a, b) = (guests[first], guests[second])
    asked_to_share = must_share.any(group => group.has(a.name) and group.has(b.name))
    adults = Int(a.is_adult()) + Int(b.is_adult())
    (awkwardness(asked_to_share, adults), (a.age - b.age).abs())
  }) else panic("a bed is only shared when two guests are left")
}

table awkwardness(asked_to_share: Bool, adults: Int) -> Int {
  true  | 2 => 0
  _     | 0 => 1
  true  | _ => 2
  false | 2 => 3
  false | _ => 4
}
