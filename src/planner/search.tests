import random
import /src/floor_plan { Bed }
import /src/model { World }
import /src/party { Group, Guest, Party }
import /src/resorts
import /src/samples
import ./trials { centavos, find }

fn expect_same_as_model(world: World) {
  fits = model.all_fits(world)
  (cheapest, fewest, first) =
    (find(run, world, :cheapest), find(run, world, :fewest_rooms), find(run, world, :any_fit))
  expect cheapest.is_certain and fewest.is_certain and first.is_certain
  expect (first.best is none) == fits.is_empty()
  expect cheapest.best.map(best => centavos(world, best))
    == fits.map(fit => fit.centavos_a_night).min()
  expect fewest.best.map(best => (Int(best.size), centavos(world, best)))
    == fits.map(fit => (fit.room_count, fit.centavos_a_night)).min()
}

test "it finds what trying every room for every guest finds" {
  set_time_limit(120s)
  for seed in 0..1_500 {
    for world in model.small_worlds(seed) { expect_same_as_model(world) }
  }
}

test "so it does in worlds that it hasn't met" (seed: u32) {
  for world in model.small_worlds(seed) { expect_same_as_model(world) }
}

// It's given a tenth of a request's effort, so that a search that only just got there fails too.
test "in a resort, it can tell whether an extended family fits, whatever its size" {
  set_time_limit(120s)
  var undecided = List<(Int, Int)>()
  for size in [20, 30, 45, 55] {
    for seed in 0..1_000 {
      var rng = random.new(seed)
      rooms = resorts.hotel(edit rng)
      world = World { party: resorts.extended_family(edit rng, size), rooms }
      if not find(run, world, :any_fit, 100_000).is_certain { undecided.push((size, seed)) }
    }
  }

  expect undecided.is_empty()
}

test "in a resort, it finds the fit that a party of few adults was made from" {
  set_time_limit(120s)
  var missed = List<(Int, Int)>()
  for size in [20, 30, 40] {
    for seed in 0..200 {
      var rng = random.new(seed)
      rooms = resorts.hotel(edit rng)
      world = World { party: resorts.cousins_who_fit(edit rng, rooms, size), rooms }
      if find(run, world, :any_fit).best is none { missed.push((size, seed)) }
    }
  }

  expect missed.is_empty()
}

// Plans that used up the adults first once crowded out all the others here.
test "it finds a fit for many children among rooms that are full of doors" {
  var rng = random.new(1), rooms = List<Room>()
  for at in 0..200 {
    beds = [Bed.queen] + List.filled_by(rng.below(3), _ => Bed.all[rng.below(Bed.all.size)])
    rooms.push(samples.room("{at}", beds, beds.size + 2))
    for other in [at - 1, at - 2, at - 3, at - 10].filter(other => other >= 0) {
      rooms[at].connects_to.push("{other}")
      rooms[other].connects_to.push("{at}")
    }
  }

  ages = [75, 40, 0, 38, 4, 9, 45, 15, 1, 12]
  guests = List.filled_by(60, at => samples.guest("G{at}", ages[at % 10]))
  expect find(run, World { party: Party { guests }, rooms }, :any_fit, 100_000).best is not none
}

// The first pass runs out of tries while it has the group of 11 in the room for 30. That leaves a
// place empty, since the other groups' sizes are even, and there's none to spare.
test "having too many ways to fill a dormitory isn't taken for a refusal" {
  var guests = List<Guest>(), must_share = List<Group>()
  for at, size in [11, 6, 6, 6, 6, 4, 4, 4, 4, 2, 2, 2, 2] {
    toddlers = at % min(size, 4)
    group = List.filled_by(size, n => samples.guest("{at}-{n}", if n < toddlers { 3 } else { 40 }))
    must_share.push(group.map(guest => guest.name))
    guests.append(group)
  }

  rooms: List<Room> = [
    samples.room("30", List.filled(15, Bed.queen), 30, pesos: 1),
    samples.room("29", List.filled(14, Bed.queen) + [:upper_bunk], 29),
  ]
  expect find(run, World { party: Party { guests, must_share }, rooms }, :any_fit).best is not none
}

type LittleEffort = Int where 0 <= it <= 200

test "a search that's cut short never claims to be certain of a wrong answer" (
  seed: u32,
  effort: LittleEffort,
) {
  world = model.small_worlds(seed)[each(0, 1)]
  hurried = find(run, world, :cheapest, effort)
  if hurried.is_certain {
    expect hurried.best.map(best => centavos(world, best))
      == model.all_fits(world).map(fit => fit.centavos_a_night).min()
  }
}
