import random
import /src/floor_plan { Bed }
import /src/large_model
import /src/model { World }
import /src/resorts
import /src/samples
import ./trials { ample }

fn family(must_share: [Group] = []) -> Party {
  Party {
    guests: [
      samples.guest("Abuela", 80, cannot_use_stairs: true),
      samples.guest("Ana", 40),
      samples.guest("Cris", 9),
      samples.guest("Dani", 4),
    ],
    must_share,
  }
}

fn doubles_on(floors: [Int]) -> List<Room> {
  List.filled_by(floors.size, at => samples.room("{at}", [:queen], 2, floor: floors[at]))
}

test "only the requests that are in the way are named" {
  party = family([["Ana", "Dani"]])
  expect explain(party, doubles_on([1, 1]), ample).message()
    == "The party would fit if not for this: Abuela cannot use stairs."
  expect explain(family([["Ana", "Cris", "Dani"]]), doubles_on([1, 1]), ample).message()
    == "The party would fit if not for this: Abuela cannot use stairs; Ana, Cris and Dani must share a room."
}

test "when sharing clashes with an access need, the sharing is blamed" {
  rooms = doubles_on([0]) + [samples.room("up", [:queen, :queen], 4, floor: 1)]
  expect explain(family([["Abuela", "Cris", "Dani"]]), rooms, ample).requests
    == [:must_share(["Abuela", "Cris", "Dani"])]
}

test "a hotel may be too small whatever is asked" {
  expect explain(family(), [], ample).reason == :no_free_rooms
  expect explain(family(), doubles_on([0]), ample).reason == :too_few_places
  singles = List.filled_by(4, at => samples.room("{at}", [:single], 1))
  expect explain(family(), singles, ample).reason == :too_few_adults
}

test "with no effort, no reason is made up" {
  expect explain(family(), doubles_on([1, 1]), 0)
    == Obstacle { reason: :unknown, is_certain: false }
}

fn without(world: World, dropped: [Request]) -> World {
  var eased = copy world
  for request in dropped {
    match request {
      :household(names) =>
        eased.party.households = eased.party.households.filter(household => household != names)
      :must_share(names) =>
        eased.party.must_share = eased.party.must_share.filter(group => group != names)
      :cannot_use_stairs(name) => for at in 0..eased.party.guests.size {
        if eased.party.guests[at].name == name { eased.party.guests[at].cannot_use_stairs = false }
      }
      :needs_crib(name) => for at in 0..eased.party.guests.size {
        if eased.party.guests[at].name == name { eased.party.guests[at].needs_crib = false }
      }
      :own_bed(name) => for at in 0..eased.party.guests.size {
        if eased.party.guests[at].name == name { eased.party.guests[at].own_bed = false }
      }
    }
  }

  eased
}

fn fits_without(world: World, dropped: [Request]) -> Bool {
  not model.all_fits(without(world, dropped)).is_empty()
}

// Goes through the requests one at a time, and lists each that doesn't fit with those kept so far.
fn blamed_in_turn(world: World) -> List<Request> {
  guests = world.party.guests
  requests = guests
      .filter(guest => guest.cannot_use_stairs)
      .map(guest => Request.cannot_use_stairs(guest.name))
    + guests.filter(guest => guest.needs_crib).map(guest => Request.needs_crib(guest.name))
    + world.party.households.map(household => Request.household(household))
    + world.party.must_share.map(group => Request.must_share(group))
    + guests.filter(guest => guest.own_bed).map(guest => Request.own_bed(guest.name))

  var blamed = List<Request>()
  for at, request in requests {
    later = requests[at + 1..].filter(other => not requests[..at + 1].has(other))
    if blamed.has(request) or not fits_without(world, blamed + later) { blamed.push(request) }
  }

  blamed
}

test "the model agrees that the named requests are enough to drop, and that each has to go" {
  set_time_limit(120s)
  which = each(0, 1)
  var reasons = Set<Reason>()
  for seed in 0..1_500 {
    world = model.small_worlds(seed)[which]
    if fits_without(world, []) { continue }
    obstacle = explain(world.party, world.rooms, ample)
    reasons.add(obstacle.reason)
    expect obstacle.is_certain
    expect (obstacle.reason == :requests) == fits_without(world, requests_of(world.party))
    if obstacle.reason != :requests { continue }

    expect obstacle.requests == blamed_in_turn(world)
    expect fits_without(world, obstacle.requests)
    for request in obstacle.requests {
      expect not fits_without(world, obstacle.requests.filter(other => other != request))
    }
  }

  expect reasons.size == 4
}

// It lists the requests by itself, so that it would notice one that the planner forgot.
fn true_reason(world: World) -> Reason {
  guests = world.party.guests.map(guest => Guest { name: guest.name, age: guest.age })
  eased = World { party: Party { guests }, rooms: world.rooms }
  if large_model.fits(eased) { return :requests }
  if large_model.has_enough_places(eased) { :too_few_adults } else { :too_few_places }
}

// Whatever is said has to be true, even by a search that was cut short.
fn expect_true(world: World, reason: Reason, obstacle: Obstacle) {
  if obstacle.reason == :unknown and not obstacle.is_certain { return }
  expect obstacle.reason == reason
  if reason != :requests { return }

  expect large_model.fits(without(world, obstacle.requests))
  if not obstacle.is_certain { return }
  for request in obstacle.requests {
    expect not large_model.fits(without(world, obstacle.requests.filter(other => other != request)))
  }
}

test "for 10 to 20 guests, the model agrees with the reason and with the requests that are named" {
  set_time_limit(120s)
  var reasons = Set<Reason>()
  for seed in 0..500 {
    world = large_model.family_world(seed)
    fits = large_model.fits(world)
    expect would_fit(world.party, world.rooms, ample) == fits
    for effort in [100, 1_000] {
      expect would_fit(world.party, world.rooms, effort) != not fits
    }

    if fits { continue }

    (reason, obstacle) = (true_reason(world), explain(world.party, world.rooms, ample))
    reasons.add(reason)
    expect obstacle.is_certain
    expect_true(world, reason, obstacle)
    for effort in [300, 3_000, 30_000] {
      expect_true(world, reason, explain(world.party, world.rooms, effort))
    }
  }

  expect reasons.size == 3
}

test "for households of up to 14 guests in all, it agrees with those too" {
  set_time_limit(120s)
  var kinds = Set<Text>()
  for seed in 0..150 {
    world = large_model.households_world(seed)
    fits = large_model.fits(world)
    expect would_fit(world.party, world.rooms, ample) == fits
    if fits { continue }

    (reason, obstacle) = (true_reason(world), explain(world.party, world.rooms, ample))
    expect obstacle.is_certain
    expect_true(world, reason, obstacle)
    expect_true(world, reason, explain(world.party, world.rooms, 10_000))
    for request in obstacle.requests { kinds.add("{request}".cut('(').0) }
  }

  expect kinds.size == 5
}

test "in a reunion of 30 at a resort with no cribs, just the cribs are blamed" {
  set_time_limit(120s)
  for seed in 0..30 {
    var rng = random.new(seed)
    rooms = resorts.roomy_hotel(edit rng).map(room => Room {
      ..copy room,
      beds: room.beds.map(bed => if bed == :crib { Bed.single } else { bed }),
    })

    party = resorts.reunion(edit rng, 30)
    babies = party.guests.filter(guest => guest.needs_crib)
    if babies.is_empty() { continue }
    expect explain(party, rooms, 2 * ample)
      == Obstacle { reason: :requests, requests: babies.map(baby => Request.needs_crib(baby.name)) }
  }
}
