// Inside one room: whether its beds can take some guests, and who gets which.
import /src/floor_plan { Bed, Room }
import /src/party { Guest, Party }
import /src/rules { Place }

// All that matters about some guests' need for beds. Babies fit a crib and climbers may have an
// upper bunk, and nobody is both. `cribs` counts the babies who have to have one.
pub data Load { guests: Int = 0, babies: Int = 0, climbers: Int = 0, cribs: Int = 0 }

pub fn Load.of(guests: [Guest]) -> Load {
  Load {
    guests: guests.size,
    babies: guests.count(guest => guest.fits_crib()),
    climbers: guests.count(guest => guest.may_climb_to_bunk()),
    cribs: guests.count(guest => guest.needs_crib),
  }
}

pub fn Load.plus(self, other: Load) -> Load {
  Load {
    guests: @guests + other.guests,
    babies: @babies + other.babies,
    climbers: @climbers + other.climbers,
    cribs: @cribs + other.cribs,
  }
}

// A room's limit, and how many sleeping places it has of each sort. Those for anyone are in its
// `ordinary_beds`.
pub data Space { limit: Int, cribs: Int, upper_bunks: Int, for_anyone: Int, ordinary_beds: Int }

pub fn Space.of(room: Room) -> Space {
  Space {
    limit: room.max_guests,
    cribs: room.beds.count(bed => bed == :crib),
    upper_bunks: room.beds.count(bed => bed == :upper_bunk),
    for_anyone: room.beds.filter(suits_anyone).sum(bed => bed.sleeps),
    ordinary_beds: room.beds.count(suits_anyone),
  }
}

fn suits_anyone(bed: Bed) -> Bool { bed is not :crib | :upper_bunk }

// The most guests that the room could take from among `load`.
pub fn Space.most_of(self, load: Load) -> Int {
  min(@limit, @for_anyone + min(@cribs, load.babies) + min(@upper_bunks, load.climbers))
}

// This supposes that any two guests may share a bed.
pub fn Space.holds(self, load: Load) -> Bool {
  load.guests <= @most_of(load) and load.cribs <= @cribs
}

// Two guests may share a bed if they're in the same circle.
pub type Circle = alone(Text) | household(Int)

pub fn Circle.of(guest: Guest, party: Party) -> Circle {
  if guest.own_bed { :alone(guest.name) } else { :household(party.household_of(guest)) }
}

// All that matters about some circles' need for ordinary beds, with a bit for each circle. Babies
// who need a crib are left out, since they'll have one.
pub type Circles {
  count: Int = 0,
  odd: u64 = 0,  // It has an odd number of guests.
  babies: Spread = Spread {},
  climbers: Spread = Spread {},
}

// The circles that have some of a sort of guest, and those that have an odd number.
data Spread { present: u64 = 0, odd: u64 = 0 }

fn Spread.add(edit self, bit: u64, guests: Int) {
  if guests > 0 { @present |= bit }
  if guests % 2 == 1 { @odd |= bit }
}

pub fn Circles.new() -> Circles { Circles {} }

pub fn Circles.add(edit self, circle: Load) {
  bit = u64(1) << @count
  @count += 1
  if (circle.guests - circle.cribs) % 2 == 1 { @odd |= bit }
  @babies.add(bit, circle.babies - circle.cribs)
  @climbers.add(bit, circle.climbers)
}

// A limit on the odd circles that some special beds can make even. Once those in `flipped` have
// changed between odd and even, the beds can at best see to those in `free`, and `others` more.
data Limit { flipped: u64 = 0, free: u64 = 0, others: Int = 0 }

// Each bed sees to one circle at most, and only to a circle with a guest who suits it. And if all
// of those guests were taken out, each who is then put back sees to one at most.
fn Spread.limits(self, guests: Int, beds: Int) -> [Limit; 3] {
  [Limit { others: beds }, Limit { free: @present }, Limit { flipped: @odd, others: guests - beds }]
}

// For a load that the room `holds`, says whether it still does if each circle keeps to its own
// beds.
//
// The cribs and upper bunks are filled, and each circle that's then odd has a guest who sleeps
// alone. Leaving the fewest is a maximum matching, and by the Tutte-Berge formula the strictest of
// these limits can be met. The search asks this far too often to try the ways themselves.
pub fn Space.has_beds_for(self, load: Load, circles: Circles) -> Bool {
  babies = load.babies - load.cribs
  (cribs, bunks) = (min(@cribs - load.cribs, babies), min(@upper_bunks, load.climbers))
  var alone = 0
  for by_cribs in circles.babies.limits(babies, cribs) {
    for by_bunks in circles.climbers.limits(load.climbers, bunks) {
      odd = (circles.odd ^ by_cribs.flipped ^ by_bunks.flipped) & ~by_cribs.free & ~by_bunks.free
      alone = max(alone, odd.count_ones() - by_cribs.others - by_bunks.others)
    }
  }

  // If no circle has both sorts, either lot of circles may be left with an odd number in all.
  (with_babies, with_climbers) = (circles.babies.present, circles.climbers.present)
  if (with_babies & with_climbers) == 0 {
    alone = max(
      alone,
      (circles.odd & ~with_babies & ~with_climbers).count_ones()
        + ((circles.odd & with_babies).count_ones() + cribs) % 2
        + ((circles.odd & with_climbers).count_ones() + bunks) % 2,
    )
  }

  load.guests - load.cribs - cribs - bunks + alone <= 2 * @ordinary_beds
}

fn Space.sleeps(self, guests: [Guest], party: Party) -> Bool {
  var circles = Circles {}
  for _, circle in guests.group_by(guest => Circle.of(guest, party)) {
    circles.add(Load.of(circle))
  }

  load = Load.of(guests)
  @holds(load) and @has_beds_for(load, circles)
}

// Finds the first guest who suits a bed, and leaves the others able to sleep in this space.
fn Space.find_sleeper(self, guests: [Guest], party: Party, suits: fn(Guest) -> Bool) -> Int? {
  for at, guest in guests {
    if suits(guest) and @sleeps(guests[..at] + guests[at + 1..], party) { return at }
  }

  none
}

// Gives each guest a bed. Babies get the cribs and children the upper bunks, and a bed is only
// shared if there aren't enough for one each.
pub fn assign(room: Room, guests: [Guest], party: Party) -> List<Place> {
  require Space.of(room).sleeps(guests, party)

  space = Space.of(room)
  var spare = copy space, standing = guests.sorted_by(guest => guest.age), places = List<Place>()
  for bed_number in 1..=space.cribs {
    spare.cribs -= 1
    baby =
      standing.remove(spare.find_sleeper(standing, party, guest => guest.fits_crib()) else break)
    places.push(Place { guest: baby.name, room: room.number, bed: :crib, bed_number })
  }

  for bed_number in 1..=space.upper_bunks {
    spare.upper_bunks -= 1
    at = spare.find_sleeper(standing, party, guest => guest.may_climb_to_bunk()) else break
    if standing[at].is_adult() and Space { ..spare, upper_bunks: 0 }.sleeps(standing, party) {
      break
    }

    climber = standing.remove(at)
    places.push(Place { guest: climber.name, room: room.number, bed: :upper_bunk, bed_number })
  }

  // The widest come first.
  beds = room.beds.filter(suits_anyone).sorted_by(bed => (-bed.sleeps, Int(bed)))
  for at, bed in beds {
    var sleepers = List<Guest>()
    if standing.size > beds.size - at {
      (first, second) = best_bedfellows(standing, party)
      sleepers = [standing.remove(second), standing.remove(first)]
    } else {
      sleepers = [standing.pop() else break]
    }

    bed_number = 1 + beds[..at].count(earlier => earlier == bed)
    for sleeper in sleepers {
      places.push(Place { guest: sleeper.name, room: room.number, bed, bed_number })
    }
  }

  places
}

// Returns the positions, in order, of the two guests who'd least mind sharing a bed.
fn best_bedfellows(guests: [Guest], party: Party) -> (Int, Int) {
  circles = guests.map(guest => Circle.of(guest, party))
  var pairs = List<(Int, Int)>()
  for second in 0..guests.size {
    for first in 0..second {
      if circles[first] == circles[second] { pairs.push((first, second)) }
    }
  }

  pairs.min_by(((first, second)) => {
    (a, b) = (guests[first], guests[second])
    asked_to_share = party.must_share.any(group => group.has(a.name) and group.has(b.name))
    adults = Int(a.is_adult()) + Int(b.is_adult())
    (awkwardness(asked_to_share, adults), (a.age - b.age).abs())
  }) else panic("a bed is only shared when two who may share are left")
}

table awkwardness(asked_to_share: Bool, adults: Int) -> Int {
  true  | 2 => 0
  _     | 0 => 1
  true  | _ => 2
  false | 2 => 3
  false | _ => 4
}
