import /src/model { World }
import /src/samples

const ample = 1_000_000

fn family(must_share: [Group] = []) -> Party {
  Party {
    guests: [
      samples.guest("Abuela", 80, cannot_use_stairs: true),
      samples.guest("Ana", 40),
      samples.guest("Cris", 9),
      samples.guest("Dani", 4),
    ],
    must_share,
  }
}

fn doubles_on(floors: [Int]) -> List<Room> {
  List.filled_by(floors.size, at => samples.room("{at}", [:queen], 2, floor: floors[at]))
}

test "only the requests that are in the way are named" {
  party = family([["Ana", "Dani"]])
  expect explain(party, doubles_on([1, 1]), ample).message()
    == "The party would fit if not for this: Abuela cannot use stairs."
  expect explain(family([["Ana", "Cris", "Dani"]]), doubles_on([1, 1]), ample).message()
    == "The party would fit if not for this: Abuela cannot use stairs; Ana, Cris and Dani must share a room."
}

test "when sharing clashes with an access need, the sharing is blamed" {
  rooms = doubles_on([0]) + [samples.room("up", [:queen, :queen], 4, floor: 1)]
  expect explain(family([["Abuela", "Cris", "Dani"]]), rooms, ample).requests
    == [:must_share(["Abuela", "Cris", "Dani"])]
}

test "a hotel may be too small whatever is asked" {
  expect explain(family(), [], ample).reason == :no_free_rooms
  expect explain(family(), doubles_on([0]), ample).reason == :too_few_places
  singles = List.filled_by(4, at => samples.room("{at}", [:single], 1))
  expect explain(family(), singles, ample).reason == :too_few_adults
}

test "with no effort, no reason is made up" {
  expect explain(family(), doubles_on([1, 1]), 0)
    == Obstacle { reason: :unknown, is_certain: false }
}

fn fits_without(world: World, dropped: [Request]) -> Bool {
  var eased = copy world
  for request in dropped {
    match request {
      :must_share(names) =>
        eased.party.must_share = eased.party.must_share.filter(group => group != names)
      :cannot_use_stairs(name) => for at in 0..eased.party.guests.size {
        if eased.party.guests[at].name == name { eased.party.guests[at].cannot_use_stairs = false }
      }
    }
  }

  not model.all_fits(eased).is_empty()
}

test "the model agrees that the named requests are enough to drop, and that each has to go" {
  set_time_limit(120s)
  var reasons = Set<Reason>()
  for seed in 0..1_500 {
    world = model.small_world(seed)
    if fits_without(world, []) { continue }
    obstacle = explain(world.party, world.rooms, ample)
    reasons.add(obstacle.reason)
    expect obstacle.is_certain
    expect (obstacle.reason == :requests) == fits_without(world, requests_of(world.party))
    if obstacle.reason != :requests { continue }

    expect fits_without(world, obstacle.requests)
    for request in obstacle.requests {
      expect not fits_without(world, obstacle.requests.filter(other => other != request))
    }
  }

  expect reasons.size == 4
}
