// A slow, plain model of the spec, which tries every room for every guest. It calls nothing of the
// planner's or of the rules'.
import random
import /src/floor_plan { Bed, Room }
import /src/party { Group, Guest, Household, Party }
import /src/samples

pub data World { party: Party, rooms: List<Room> }

const bed_sets: List<List<Bed>> = [
  [:single],
  [:king],
  [:king, :crib],
  [:double, :single],
  [:lower_bunk, :upper_bunk],
  [:queen, :upper_bunk, :crib],
  [:queen, :queen],
]

// Few prices and shapes, so that ties and twins are common.
pub fn small_world(seed: Int) -> World {
  var rng = random.new(seed), rooms = List<Room>()
  for at in 0..rng.below(7) {
    beds = bed_sets[rng.below(bed_sets.size)]
    fresh = samples.room("{at}", beds, 2 + rng.below(3), 100 * rng.below(5), Int(rng.below(3) == 0))
    is_copy = at > 1 and rng.below(2) == 0
    rooms.push(if is_copy { Room { ..copy rooms[at - 2], number: "{at}" } } else { fresh })
  }

  is_in_pairs = rng.below(3) == 0
  for a in 0..rooms.size {
    for b in 0..a {
      if if is_in_pairs { a / 2 == b / 2 } else { rng.below(4) == 0 } {
        rooms[a].connects_to.push("{b}")
        rooms[b].connects_to.push("{a}")
      }
    }
  }

  ages = [0, 1, 2, 5, 6, 17, 18, 40, 80]
  guests = List.filled_by(1 + rng.below(6), at => {
    samples.guest("G{at}", ages[rng.below(ages.size)], rng.below(6) == 0)
  })

  must_share = List.filled_by(rng.below(3), _ => {
    group: Group = ["G{rng.below(guests.size)}", "G{rng.below(guests.size)}"]
    group
  })

  World { party: Party { guests, must_share }, rooms }
}

// The same, with a party that's particular about its beds and its households.
pub fn particular_world(seed: Int) -> World {
  var rng = random.new(seed + 1)
  world = small_world(seed)
  World { party: made_particular(world.party, edit rng), rooms: world.rooms }
}

pub fn made_particular(party: Party, edit rng: random.Rng) -> Party {
  guests = party.guests.map(guest => Guest {
    ..copy guest,
    own_bed: rng.below(5) == 0,
    needs_crib: guest.age < 2 and rng.below(3) == 0,
  })

  // Each of the first few adults heads a household, which others may join.
  heads = guests.filter(guest => guest.age >= 18).first_items(rng.below(4)).map(guest => guest.name)
  var households = heads.map(name => List.filled(1, copy name))
  for guest in guests {
    at = rng.below(households.size + 1)
    if at < households.size and not heads.has(guest.name) { households[at].push(guest.name) }
  }

  Party {
    guests,
    must_share: party.must_share,
    households: households.map(names => Household(names)),
  }
}

pub fn small_worlds(seed: Int) -> List<World> { [small_world(seed), particular_world(seed)] }

pub data Fit {
  room_count: Int,
  centavos_a_night: Int,
  has_adult_in_every_room: Bool,
  is_apart: Bool,
}

// Returns an entry for each way to give every guest a room.
pub fn all_fits(world: World) -> List<Fit> {
  var fits = List<Fit>(), inside = List.filled(world.rooms.size, List<Guest>())
  place_from(world, 0, edit inside, edit fits)
  fits
}

fn place_from(world: World, next: Int, edit inside: List<List<Guest>>, edit fits: List<Fit>) {
  guest = world.party.guests.get(next) else {
    if judge(world, inside) is some(fit) { fits.push(fit) }
    return
  }

  for at, room in world.rooms {
    inside[at].push(guest)
    if can_take(room, inside[at], world.party) {
      place_from(world, next + 1, edit inside, edit fits)
    }

    _ = inside[at].pop()
  }
}

pub fn can_take(room: Room, guests: [Guest], party: Party) -> Bool {
  if guests.size > room.max_guests { return false }
  if not room.is_step_free and guests.any(guest => guest.cannot_use_stairs) { return false }
  guests.size <= room.beds.sum(sleeps)
    and can_seat(guests, party, room.beds, List.filled(room.beds.size, none))
}

pub fn sleeps(bed: Bed) -> Int {
  if bed is :king | :queen | :double | :sofa_bed { 2 } else { 1 }
}

pub fn suits(bed: Bed, guest: Guest) -> Bool {
  if bed == :crib { return guest.age < 2 }
  not guest.needs_crib and (bed != :upper_bunk or (guest.age >= 6 and not guest.cannot_use_stairs))
}

pub fn may_share(guest: Guest, other: Guest, party: Party) -> Bool {
  not guest.own_bed and not other.own_bed and home_of(guest, party) == home_of(other, party)
}

// It's empty for a guest who's in no household.
pub fn home_of(guest: Guest, party: Party) -> [Text] {
  for household in party.households {
    if household.has(guest.name) { return household }
  }

  []
}

// Tries every bed for the first guest. `sleepers` has whoever is alone in each bed so far.
fn can_seat(guests: [Guest], party: Party, beds: [Bed], sleepers: [Guest?]) -> Bool {
  guest = guests.first() else return true
  for at, bed in beds {
    if not suits(bed, guest) { continue }
    if sleepers[at] is some(other) and not may_share(guest, other, party) { continue }

    var open_beds = copy beds, alone = copy sleepers
    if sleeps(bed) == 2 and sleepers[at] is none {
      alone[at] = guest
    } else {
      _ = (open_beds.remove(at), alone.remove(at))
    }

    if can_seat(guests[1..], party, open_beds, alone) { return true }
  }

  false
}

// `inside` has each room's guests, whom it can take. Returns none if they break some other rule.
pub fn judge(world: World, inside: [List<Guest>]) -> Fit? {
  for group in world.party.must_share {
    if inside.count(guests => guests.any(guest => group.has(guest.name))) > 1 { return none }
  }

  var fit = Fit {
    room_count: 0,
    centavos_a_night: 0,
    has_adult_in_every_room: true,
    is_apart: true,
  }

  for at, room in world.rooms {
    if inside[at].is_empty() { continue }
    fit.room_count += 1
    fit.centavos_a_night += room.nightly_rate.units
    if mixes_households(inside[at], world.party) { fit.is_apart = false }
    for guest in inside[at] {
      if guest.age >= 18 or has_adult_for(guest, inside[at], world.party) { continue }

      fit.has_adult_in_every_room = false
      var next_door = List<Guest>()
      for other_at, other in world.rooms {
        if room.connects_to.has(other.number) { next_door.extend(inside[other_at]) }
      }

      if not has_adult_for(guest, next_door, world.party) { return none }
    }
  }

  fit
}

pub fn mixes_households(guests: [Guest], party: Party) -> Bool {
  guests.any(guest => home_of(guest, party) != home_of(guests[0], party))
}

pub fn has_adult_for(child: Guest, guests: [Guest], party: Party) -> Bool {
  home = home_of(child, party)
  guests.any(guest => guest.age >= 18 and (home.is_empty() or home.has(guest.name)))
}
