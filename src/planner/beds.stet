// Inside one room: whether its beds can take some guests, and who gets which.
import /src/floor_plan { Bed, Room }
import /src/party { Guest, Party }
import /src/rules { Place }

// All that matters about some guests' need for beds. Babies fit a crib and climbers may have an
// upper bunk, and nobody is both. `cribs` counts the babies who have to have one.
pub data Load { guests: Int = 0, babies: Int = 0, climbers: Int = 0, cribs: Int = 0 }

pub fn Load.of(guests: [Guest]) -> Load {
  Load {
    guests: guests.size,
    babies: guests.count(guest => guest.fits_crib()),
    climbers: guests.count(guest => guest.may_climb_to_bunk()),
    cribs: guests.count(guest => guest.needs_crib),
  }
}

pub fn Load.plus(self, other: Load) -> Load {
  Load {
    guests: @guests + other.guests,
    babies: @babies + other.babies,
    climbers: @climbers + other.climbers,
    cribs: @cribs + other.cribs,
  }
}

// A room's limit, and how many sleeping places it has of each sort. Those for anyone are in its
// `ordinary_beds`.
pub data Space { limit: Int, cribs: Int, upper_bunks: Int, for_anyone: Int, ordinary_beds: Int }

pub fn Space.of(room: Room) -> Space {
  Space {
    limit: room.max_guests,
    cribs: room.beds.count(bed => bed == :crib),
    upper_bunks: room.beds.count(bed => bed == :upper_bunk),
    for_anyone: room.beds.filter(suits_anyone).sum(bed => bed.sleeps),
    ordinary_beds: room.beds.count(suits_anyone),
  }
}

fn suits_anyone(bed: Bed) -> Bool { bed is not :crib | :upper_bunk }

// The most guests that the room could take from among `load`.
pub fn Space.most_of(self, load: Load) -> Int {
  min(@limit, @for_anyone + min(@cribs, load.babies) + min(@upper_bunks, load.climbers))
}

// This supposes that any two guests may share a bed.
pub fn Space.holds(self, load: Load) -> Bool {
  load.guests <= @most_of(load) and load.cribs <= @cribs
}

// Two guests may share a bed if they're in the same circle.
pub type Circle = alone(Text) | household(Int)

pub fn Circle.of(guest: Guest, party: Party) -> Circle {
  if guest.own_bed { :alone(guest.name) } else { :household(party.household_of(guest)) }
}

// For guests that the room `holds`, says whether it still does if each circle keeps to its own
// beds.
//
// What matters is who gets the cribs and the upper bunks. One of them saves a whole bed if it goes
// to the odd one out of a circle, and otherwise only half.
pub fn Space.has_beds_for(self, circles: [Load]) -> Bool {
  cribs = min(@cribs, circles.sum(circle => circle.babies))
  bunks = min(@upper_bunks, circles.sum(circle => circle.climbers))

  // The fewest ordinary beds for the circles so far, with each number of cribs and of upper bunks.
  row_size = bunks + 1
  var fewest = List.filled((cribs + 1) * row_size, 0)
  for circle in circles {
    for at in reverse 0..fewest.size {
      var least = @ordinary_beds + 1
      for in_cribs in circle.cribs..=min(circle.babies, at / row_size) {
        for in_bunks in 0..=min(circle.climbers, at % row_size) {
          beds = (circle.guests - in_cribs - in_bunks + 1) / 2
          least = min(least, beds + fewest[at - in_cribs * row_size - in_bunks])
        }
      }

      fewest[at] = least
    }
  }

  fewest[fewest.size - 1] <= @ordinary_beds
}

fn Space.sleeps(self, guests: [Guest], party: Party) -> Bool {
  circles = guests.group_by(guest => Circle.of(guest, party)).map((_, circle) => Load.of(circle))
  @holds(Load.of(guests)) and @has_beds_for(circles)
}

// Finds the first guest who suits a bed, and leaves the others able to sleep in this space.
fn Space.find_sleeper(self, guests: [Guest], party: Party, suits: fn(Guest) -> Bool) -> Int? {
  for at, guest in guests {
    if suits(guest) and @sleeps(guests[..at] + guests[at + 1..], party) { return at }
  }

  none
}

// Gives each guest a bed. Babies get the cribs and children the upper bunks, and a bed is only
// shared if there aren't enough for one each.
pub fn assign(room: Room, guests: [Guest], party: Party) -> List<Place> {
  require Space.of(room).sleeps(guests, party)

  space = Space.of(room)
  var spare = copy space, standing = guests.sorted_by(guest => guest.age), places = List<Place>()
  for bed_number in 1..=space.cribs {
    spare.cribs -= 1
    baby =
      standing.remove(spare.find_sleeper(standing, party, guest => guest.fits_crib()) else break)
    places.push(Place { guest: baby.name, room: room.number, bed: :crib, bed_number })
  }

  for bed_number in 1..=space.upper_bunks {
    spare.upper_bunks -= 1
    at = spare.find_sleeper(standing, party, guest => guest.may_climb_to_bunk()) else break
    if standing[at].is_adult() and Space { ..spare, upper_bunks: 0 }.sleeps(standing, party) {
      break
    }

    climber = standing.remove(at)
    places.push(Place { guest: climber.name, room: room.number, bed: :upper_bunk, bed_number })
  }

  // The widest come first.
  beds = room.beds.filter(suits_anyone).sorted_by(bed => (-bed.sleeps, Int(bed)))
  for at, bed in beds {
    var sleepers = List<Guest>()
    if standing.size > beds.size - at {
      (first, second) = best_bedfellows(standing, party)
      sleepers = [standing.remove(second), standing.remove(first)]
    } else {
      sleepers = [standing.pop() else break]
    }

    bed_number = 1 + beds[..at].count(earlier => earlier == bed)
    for sleeper in sleepers {
      places.push(Place { guest: sleeper.name, room: room.number, bed, bed_number })
    }
  }

  places
}

// Returns the positions, in order, of the two guests who'd least mind sharing a bed.
fn best_bedfellows(guests: [Guest], party: Party) -> (Int, Int) {
  circles = guests.map(guest => Circle.of(guest, party))
  var pairs = List<(Int, Int)>()
  for second in 0..guests.size {
    for first in 0..second {
      if circles[first] == circles[second] { pairs.push((first, second)) }
    }
  }

  pairs.min_by(((first, second)) => {
    (a, b) = (guests[first], guests[second])
    asked_to_share = party.must_share.any(group => group.has(a.name) and group.has(b.name))
    adults = Int(a.is_adult()) + Int(b.is_adult())
    (awkwardness(asked_to_share, adults), (a.age - b.age).abs())
  }) else panic("a bed is only shared when two who may share are left")
}

table awkwardness(asked_to_share: Bool, adults: Int) -> Int {
  true  | 2 => 0
  _     | 0 => 1
  true  | _ => 2
  false | 2 => 3
  false | _ => 4
}
