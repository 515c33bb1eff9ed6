// A second model, for parties of up to 20, where trying every room for every guest would never end.
// Guests who are alike can trade places, so it only counts how many of each kind have been housed.
// Room by room, it works out the least cost of every such tally. It has no bounds or shortcuts, and
// calls nothing of the planner's or of the rules'.
import random { Rng }
import ./floor_plan { Bed, Pesos, Room }
import ./model { World }
import ./party { Group, Guest, Party }
import ./resorts
import ./samples

// Each is none if there's no such fit. The prices are centavos a night.
pub data Best {
  cheapest: Int? = none,
  fewest_rooms: (Int, Int)? = none,
  adult_in_every_room: Int? = none,
  households_apart: Int? = none,
}

pub fn best(world: World) -> Best {
  var family = Family.of(world.party)
  cheapest = family.least_cost(world.rooms, room => room.nightly_rate.units) else return Best {}

  per_room = 1 + world.rooms.sum(room => room.nightly_rate.units)
  fewest = family.least_cost(world.rooms, room => per_room + room.nightly_rate.units)
  without_doors = world.rooms.map(room => Room { ..copy room, connects_to: [] })
  var apart = Family { ..Family.of(world.party), may_mix: false }
  Best {
    cheapest,
    fewest_rooms: fewest.map(cost => (cost / per_room, cost % per_room)),
    adult_in_every_room: family.least_cost(without_doors, room => room.nightly_rate.units),
    households_apart: if world.party.households.is_empty() {
      none
    } else {
      apart.least_cost(world.rooms, room => room.nightly_rate.units)
    },
  }
}

pub fn fits(world: World) -> Bool {
  var family = Family.of(world.party)
  family.least_cost(world.rooms, _ => 0) is not none
}

// Says whether the party would fit if children needed no adult near them.
pub fn has_enough_places(world: World) -> Bool {
  var family = Family.of(world.party)
  var costs = family.nobody_housed()
  for room in world.rooms {
    fillings =
      family.fillings(room).map(filling => Filling { ..copy filling, adults: 0, children: 0 })
    costs = fill(costs, fillings, 0, 0, 0)
  }

  costs.last() != impossible
}

// ## Tallies

// `guests` is one guest, or some who must share, and the party has `count` lots just like it. A
// tally is a number with a digit for each kind, and `worth` is that digit's place value.
data Kind { guests: List<Guest>, count: Int, worth: Int }

// One way to fill a room. `after` has the tallies that leave enough guests to do that. `adults` and
// `children` have a bit for each household with children, and bit 0 is for children who are in
// none.
data Filling { tally: Int, adults: Int, children: Int, after: Frozen<List<Int>> }

// `known` saves working out the fillings again for each room of the same design.
type Family {
  party: Party,
  kinds: List<Kind>,
  tally_count: Int,
  may_mix: Bool = true,
  known: Map<Text, List<Filling>> = Map(),
}

fn Family.of(party: Party) -> Family {
  var lots = party.guests.map(guest => List.filled(1, copy guest))
  for group in party.must_share {
    joined = lots.filter(lot => is_named(lot, group)).flat_map(lot => lot)
    lots = lots.filter(lot => not is_named(lot, group)) + [joined]
  }

  var family = Family { party, kinds: [], tally_count: 1 }
  for _, alike in lots.group_by(lot => lot.map(guest => sort_of(guest, party)).sorted()) {
    family.kinds.push(Kind { guests: alike[0], count: alike.size, worth: family.tally_count })
    family.tally_count *= alike.size + 1
  }

  family
}

fn is_named(lot: [Guest], names: [Text]) -> Bool { lot.any(guest => names.has(guest.name)) }

// All that the rules ask about a guest.
fn sort_of(guest: Guest, party: Party) -> Text {
  ages = [2, 6, 18].count(age => guest.age >= age)
  "{ages} {guest.cannot_use_stairs} {guest.own_bed} {guest.needs_crib} {model.home_of(guest, party)}"
}

fn Family.households_among(self, guests: [Guest]) -> Int {
  var bits = 0
  for at, household in @party.households {
    has_children = @party.guests.any(guest => guest.age < 18 and household.has(guest.name))
    if has_children and guests.any(guest => household.has(guest.name)) { bits |= 2 << at }
  }

  bits
}

fn Family.fillings(edit self, room: Room) -> List<Filling> {
  design = "{room.beds} {room.max_guests} {room.is_step_free}"
  if not @known.has(design) { @known[design] = @find_fillings(room) }
  @known[design]
}

fn Family.find_fillings(self, room: Room) -> List<Filling> {
  var ways: List<(Int, List<Guest>)> = [(0, [])]
  for kind in @kinds {
    for (tally, guests) in copy ways {
      var inside = copy guests
      for count in 1..=kind.count {
        inside.extend(kind.guests)
        if not model.can_take(room, inside, @party) { break }
        if not @may_mix and model.mixes_households(inside, @party) { break }
        ways.push((tally + count * kind.worth, inside))
      }
    }
  }

  ways.map(((tally, guests)) => {
    (adults, children) =
      (guests.filter(guest => guest.age >= 18), guests.filter(guest => guest.age < 18))
    Filling {
      tally,
      adults: @households_among(adults) | Int(not adults.is_empty()),
      children: @households_among(children) | Int(not children.is_empty()),
      after: Frozen.of(@tallies_without(tally)),
    }
  })
}

fn Family.tallies_without(self, taken: Int) -> List<Int> {
  var tallies: List<Int> = [0]
  for kind in @kinds {
    left = kind.count - taken / kind.worth % (kind.count + 1)
    for at in 0..tallies.size * left { tallies.push(tallies[at] + kind.worth) }
  }

  tallies
}

// ## Costs

const impossible = Int.max_value()

fn Family.nobody_housed(self) -> List<Int> {
  List.filled_by(@tally_count, tally => if tally == 0 { 0 } else { impossible })
}

fn Family.least_cost(edit self, rooms: [Room], cost_of: fn(Room) -> Int) -> Int? {
  var costs = @nobody_housed()
  for suite in suites(rooms) {
    before = copy costs

    // Each choice of whose adults are in each room. That decides whose children may be in it.
    fillings = suite.map(room => @fillings(room))
    for choice in choices_among(fillings) {
      var after = copy before
      for at, room in suite {
        var near = choice[at]
        for other_at, other in suite {
          if room.connects_to.has(other.number) { near |= choice[other_at] }
        }

        if near != 0 {
          after = fill(after, fillings[at], choice[at], near, cost_of(room))
        }
      }

      for tally, cost in after { costs[tally] = min(costs[tally], cost) }
    }
  }

  everyone = costs[@tally_count - 1]
  if everyone == impossible { none } else { everyone }
}

fn choices_among(rooms: [List<Filling>]) -> List<List<Int>> {
  var choices: List<List<Int>> = [[]]
  for fillings in rooms {
    adults = Set.of(fillings.map(filling => filling.adults)).keys()
    choices = choices.flat_map(choice => adults.map(bits => choice + [bits]))
  }

  choices
}

// The room has exactly these `adults`, and is in reach of those who are `near`. With none, it may
// also be empty.
fn fill(before: [Int], fillings: [Filling], adults: Int, near: Int, cost: Int) -> List<Int> {
  var after = if adults != 0 { List.filled(before.size, impossible) } else { copy before }
  for filling in fillings {
    if filling.adults != adults or (filling.children & ~near) != 0 { continue }
    for tally in filling.after {
      if before[tally] < after[tally + filling.tally] - cost and before[tally] != impossible {
        after[tally + filling.tally] = before[tally] + cost
      }
    }
  }

  after
}

// Divides the rooms so that no door leads from one part into another.
fn suites(rooms: [Room]) -> List<List<Room>> {
  var parts = List<List<Room>>()
  for room in rooms {
    joined = parts.filter(part => leads_into(room, part)).flat_map(part => part) + [copy room]
    parts = parts.filter(part => not leads_into(room, part)) + [joined]
  }

  parts
}

fn leads_into(room: Room, part: [Room]) -> Bool {
  part.any(other => room.connects_to.has(other.number))
}

// ## Ordinary families

// Three generations, 10 to 20 guests in all, and a hotel with 6 to 60 free rooms.
pub fn family_world(seed: Int) -> World {
  var rng = random.new(seed)
  party = random_family(edit rng)
  room_count = if rng.below(3) == 0 { 6 + rng.below(8) } else { 14 + rng.below(47) }
  World { party, rooms: random_hotel(edit rng, room_count) }
}

// Households of 8 to 14 guests in all, and a hotel with 5 to 24 free rooms. Few of its guests are
// alike, so a larger party would take this model too long.
pub fn households_world(seed: Int) -> World {
  var rng = random.new(seed)
  party = resorts.reunion(edit rng, 8 + rng.below(7))
  World { party, rooms: random_hotel(edit rng, 5 + rng.below(20)) }
}

fn random_family(edit rng: Rng) -> Party {
  (size, child_ages) = (10 + rng.below(11), [0, 1, 2, 5, 6, 9, 12, 17])
  adults = 2 + rng.below(size * 2 / 3)
  var guests = List.filled_by(size, at => if at < adults {
    samples.guest("G{at}", [18, 40, 75][rng.below(3)], rng.below(6) == 0)
  } else {
    samples.guest("G{at}", child_ages[rng.below(child_ages.size)], rng.below(25) == 0)
  })

  // Couples, and then any two or three, who may overlap with others.
  var must_share = List<Group>()
  for at in 0..rng.below(adults / 2 + 1) { must_share.push(["G{2 * at}", "G{2 * at + 1}"]) }
  for _ in 0..rng.below(3) {
    must_share.push(List.filled_by(2 + rng.below(2), _ => "G{rng.below(size)}"))
  }

  rng.shuffle(edit guests)
  Party { guests, must_share }
}

const bed_sets: List<List<Bed>> = [
  [:single],
  [:king],
  [:king, :crib],
  [:double, :single],
  [:lower_bunk, :upper_bunk],
  [:queen, :upper_bunk, :crib],
  [:queen, :queen],
  [:king, :lower_bunk, :upper_bunk],
  [:king, :sofa_bed, :single, :crib],
]

// A hotel repeats a few designs of suite. In some, the copies cost the same, so that ties abound.
fn random_hotel(edit rng: Rng, room_count: Int) -> List<Room> {
  designs = List.filled_by(2 + rng.below(5), _ => random_suite(edit rng))
  surcharges = [1, 3, 40][rng.below(3)]
  var rooms = List<Room>()
  while rooms.size < room_count {
    (suite, floor) = (rooms.size, rng.below(3))
    for room in designs[rng.below(designs.size)] {
      rooms.push(Room {
        ..copy room,
        number: "{suite}-{room.number}",
        floor,
        is_step_free: floor == 0,
        nightly_rate: room.nightly_rate + Pesos.units(1_025 * rng.below(surcharges)),
        connects_to: room.connects_to.map(other => "{suite}-{other}"),
      })
    }
  }

  // Someone else has booked the rest, so a door may lead to a room that isn't free.
  rng.shuffle(edit rooms)
  rooms.first_items(room_count)
}

// Up to four rooms, in a row, a star or a ring. A larger room costs more, but not in proportion.
fn random_suite(edit rng: Rng) -> List<Room> {
  var rooms = List<Room>()
  for at in 0..[1, 1, 1, 2, 2, 2, 3, 4][rng.below(8)] {
    beds = bed_sets[rng.below(bed_sets.size)]
    limit = max(1, beds.sum(bed => bed.sleeps) - Int(rng.below(4) == 0))
    rooms.push(samples.room("{at}", beds, limit, 300 * limit + 100 * rng.below(8)))
    if at == 0 { continue }
    for other in Set.of([rng.below(at), rng.below(at)]) {
      rooms[at].connects_to.push("{other}")
      rooms[other].connects_to.push("{at}")
    }
  }

  rooms
}

test "it agrees with the model that tries every room for every guest" {
  set_time_limit(120s)
  which = each(0, 1)
  for seed in 0..1_000 {
    world = model.small_worlds(seed)[which]
    all = model.all_fits(world)
    expect fits(world) == not all.is_empty()
    expect best(world) == Best {
      cheapest: all.map(fit => fit.centavos_a_night).min(),
      fewest_rooms: all.map(fit => (fit.room_count, fit.centavos_a_night)).min(),
      adult_in_every_room: all
        .filter(fit => fit.has_adult_in_every_room)
        .map(fit => fit.centavos_a_night)
        .min(),
      households_apart: all
        .filter(fit => fit.is_apart and not world.party.households.is_empty())
        .map(fit => fit.centavos_a_night)
        .min(),
    }
  }
}
