// Whether a room can take some guests, worked out from counts alone, without choosing their beds.
// There are two questions, and `Units.may_occupy` asks both:
//
// - `has_places_for`: is there a place that suits each guest, if any two could share a bed?
// - `has_beds_by_circle`: is that still so, when guests only share a bed with those they may?
import /src/floor_plan { Bed, Room }
import /src/party { Guest, Party }

// All that matters about some guests' need for beds. Babies fit a crib and climbers may have an
// upper bunk, and nobody is both. Only babies can be `needing_cribs`.
pub data Load { guests: Int = 0, babies: Int = 0, climbers: Int = 0, needing_cribs: Int = 0 }

pub fn Load.of(guests: [Guest]) -> Load {
  Load {
    guests: guests.size,
    babies: guests.count(guest => guest.fits_crib()),
    climbers: guests.count(guest => guest.may_climb_to_bunk()),
    needing_cribs: guests.count(guest => guest.needs_crib),
  }
}

pub fn Load.plus(self, other: Load) -> Load {
  Load {
    guests: @guests + other.guests,
    babies: @babies + other.babies,
    climbers: @climbers + other.climbers,
    needing_cribs: @needing_cribs + other.needing_cribs,
  }
}

// A room's limit, how many sleeping places it has of each sort, and whether it needs no stairs. The
// places for anyone are in its `ordinary_beds`.
pub data Space {
  limit: Int,
  cribs: Int,
  upper_bunks: Int,
  for_anyone: Int,
  ordinary_beds: Int,
  is_step_free: Bool = false,
}

pub fn Space.of(room: Room) -> Space {
  Space { ..Space.of_beds(room.beds, room.max_guests), is_step_free: room.is_step_free }
}

pub fn Space.of_beds(beds: [Bed], limit: Int) -> Space {
  Space {
    limit,
    cribs: beds.count(bed => bed == :crib),
    upper_bunks: beds.count(bed => bed == :upper_bunk),
    for_anyone: beds.filter(suits_anyone).sum(bed => bed.sleeps),
    ordinary_beds: beds.count(suits_anyone),
  }
}

fn suits_anyone(bed: Bed) -> Bool { bed is not :crib | :upper_bunk }

// The most guests that the room could take from among `load`.
pub fn Space.most_of(self, load: Load) -> Int {
  min(@limit, @for_anyone + min(@cribs, load.babies) + min(@upper_bunks, load.climbers))
}

// This supposes that any two guests may share a bed.
pub fn Space.has_places_for(self, load: Load) -> Bool {
  load.guests <= @most_of(load) and load.needing_cribs <= @cribs
}

// Two guests may share a bed if they're in the same circle.
pub type Circle = alone(Text) | household(Int)

pub fn Circle.of(guest: Guest, party: Party) -> Circle {
  if guest.own_bed { :alone(guest.name) } else { :household(party.household_of(guest)) }
}

// All that matters about some circles' need for ordinary beds, with a bit for each circle. Babies
// who need a crib are left out, since they'll have one.
pub type Circles {
  count: Int = 0,
  odd: u64 = 0,  // It has an odd number of guests.
  babies: Spread = Spread {},
  climbers: Spread = Spread {},
}

// The circles that have some of a sort of guest, and those that have an odd number.
data Spread { present: u64 = 0, odd: u64 = 0 }

fn Spread.add(edit self, bit: u64, guests: Int) {
  if guests > 0 { @present |= bit }
  if guests % 2 == 1 { @odd |= bit }
}

pub fn Circles.new() -> Circles { Circles {} }

pub fn Circles.add(edit self, circle: Load) {
  bit = u64(1) << @count
  @count += 1
  if (circle.guests - circle.needing_cribs) % 2 == 1 { @odd |= bit }
  @babies.add(bit, circle.babies - circle.needing_cribs)
  @climbers.add(bit, circle.climbers)
}

// A limit on the odd circles that some special beds can make even. Once those in `flipped` have
// changed between odd and even, the beds can at best see to those in `free`, and `others` more.
data Limit { flipped: u64 = 0, free: u64 = 0, others: Int = 0 }

// Each bed sees to one circle at most, and only to a circle with a guest who suits it. And if all
// of those guests were taken out, each who is then put back sees to one at most.
fn Spread.limits(self, guests: Int, beds: Int) -> [Limit; 3] {
  [Limit { others: beds }, Limit { free: @present }, Limit { flipped: @odd, others: guests - beds }]
}

// For a load that the room has places for, says whether they're still enough if each circle keeps
// to its own beds.
//
// The cribs and upper bunks are filled, and each circle that's then odd has a guest who sleeps
// alone. Leaving the fewest is a maximum matching, and by the Tutte-Berge formula the strictest of
// these limits can be met. The search asks this far too often to try the ways themselves.
pub fn Space.has_beds_by_circle(self, load: Load, circles: Circles) -> Bool {
  babies = load.babies - load.needing_cribs
  (cribs, bunks) = (min(@cribs - load.needing_cribs, babies), min(@upper_bunks, load.climbers))
  var alone = 0
  for by_cribs in circles.babies.limits(babies, cribs) {
    for by_bunks in circles.climbers.limits(load.climbers, bunks) {
      odd = (circles.odd ^ by_cribs.flipped ^ by_bunks.flipped) & ~by_cribs.free & ~by_bunks.free
      alone = max(alone, odd.count_ones() - by_cribs.others - by_bunks.others)
    }
  }

  // If no circle has both sorts, either lot of circles may be left with an odd number in all.
  (with_babies, with_climbers) = (circles.babies.present, circles.climbers.present)
  if (with_babies & with_climbers) == 0 {
    alone = max(
      alone,
      (circles.odd & ~with_babies & ~with_climbers).count_ones()
        + ((circles.odd & with_babies).count_ones() + cribs) % 2
        + ((circles.odd & with_climbers).count_ones() + bunks) % 2,
    )
  }

  load.guests - load.needing_cribs - cribs - bunks + alone <= 2 * @ordinary_beds
}

// Asks both questions, of guests who haven't been counted yet.
pub fn Space.has_places_and_beds_for(self, guests: [Guest], party: Party) -> Bool {
  var circles = Circles {}
  for _, circle in guests.group_by(guest => Circle.of(guest, party)) {
    circles.add(Load.of(circle))
  }

  load = Load.of(guests)
  @has_places_for(load) and @has_beds_by_circle(load, circles)
}
