import random
import /src/floor_plan { Bed, Pesos }
import /src/large_model { Best }
import /src/model
import /src/party { Group, Guest }
import /src/resorts
import /src/samples
import ./trials { ample }

fn summary(offer: Offer) -> Text {
  chosen = offer.arrangement.value
  "{offer.best_for.map(merit => merit.name).join("+")} {chosen.rooms.map(room => room.number).join(",")} {chosen.total}"
}

fn two_and_two() -> Party {
  ages = [("Ana", 40), ("Beto", 42), ("Cris", 12), ("Dani", 9)]
  Party {
    guests: ages.map(((name, age)) => samples.guest(name, age)),
    must_share: [["Ana", "Beto"]],
  }
}

fn connected_pair() -> List<Room> {
  [
    samples.room("1", [:king], 2, connects_to: ["2"]),
    samples.room("2", [:single, :single], 2, connects_to: ["1"]),
  ]
}

test "an arrangement is offered once, with all that it's best for" {
  rooms = connected_pair() + [samples.room("suite", [:king, :sofa_bed], 4, pesos: 2_500)]
  expect find(two_and_two(), rooms, 7, ample).all.map(summary)
    == ["cheapest 1,2 14000.00", "fewest_rooms+adult_in_every_room suite 17500.00"]
  expect find(two_and_two(), connected_pair(), 1, ample).all.map(summary)
    == ["cheapest+fewest_rooms 1,2 2000.00"]
}

test "at the same price, children stay with an adult" {
  party = Party { ..two_and_two(), must_share: [] }
  expect find(party, connected_pair(), 1, ample).all.map(summary)
    == ["cheapest+fewest_rooms+adult_in_every_room 1,2 2000.00"]
}

test "it's the eldest children who sleep next door" {
  rooms: List<Room> = [
    samples.room("1", [:king, :single], 3, connects_to: ["2"]),
    samples.room("2", [:single, :single], 2, connects_to: ["1"]),
  ]

  for ages in [[3, 16, 12], [16, 3, 12], [16, 12, 3]] {
    guests = [samples.guest("Ana", 40), samples.guest("Beto", 42)]
      + ages.map(age => samples.guest("{age}", age))
    offers = find(Party { guests, must_share: [["Ana", "Beto"]] }, rooms, 1, ample)
    next_door = offers.all[0].arrangement.value.places.filter(place => place.room == "2")
    expect next_door.map(place => place.guest).join(" ") == "16 12"
  }
}

test "running out of effort isn't taken for a refusal" {
  offers = find(two_and_two(), connected_pair(), 1, effort: 0)
  expect offers.all.is_empty() and not offers.is_certain
}

fn Offers.total_for(self, merit: Merit) -> Int? {
  offer = try @all.first_where(offer => offer.best_for.has(merit))
  offer.arrangement.value.total.units
}

test "the offers are the model's best, and keep every rule" {
  set_time_limit(120s)
  which = each(0, 1)
  var fitted = 0
  for seed in 0..1_000 {
    world = model.small_worlds(seed)[which]
    (offers, fits) = (find(world.party, world.rooms, 1, ample), model.all_fits(world))
    fitted += Int(not fits.is_empty())
    expect offers.is_certain
    expect offers.total_for(:cheapest) == fits.map(fit => fit.centavos_a_night).min()
    expect offers.total_for(:fewest_rooms)
      == fits.min_by(fit => (fit.room_count, fit.centavos_a_night))?.centavos_a_night
    expect offers.total_for(:adult_in_every_room)
      == fits.filter(fit => fit.has_adult_in_every_room).map(fit => fit.centavos_a_night).min()

    apart = fits.filter(fit => fit.is_apart and not world.party.households.is_empty())
    expect offers.total_for(:households_apart) == apart.map(fit => fit.centavos_a_night).min()
    expect_as_described(world, offers)
  }

  expect 300 < fitted < 700
}

// Offers that say they're certain have to be the best. With less effort, fewer say so.
fn expect_best_if_certain(world: model.World, best: Best, effort: Int) -> Offers {
  offers = find(world.party, world.rooms, 1, effort)
  if offers.is_certain {
    fewest = offers.all.first_where(offer => offer.best_for.has(:fewest_rooms))?.arrangement
    expect best == Best {
      cheapest: offers.total_for(:cheapest),
      fewest_rooms: fewest.map(it => (Int(it.value.rooms.size), it.value.total.units)),
      adult_in_every_room: offers.total_for(:adult_in_every_room),
      households_apart: offers.total_for(:households_apart),
    }
  }

  expect_as_described(world, offers)
  offers
}

fn expect_as_described(world: model.World, offers: Offers) {
  for offer in offers.all {
    places = offer.arrangement.value.places
    expect rules.broken_rule(world.party, world.rooms, places) is none
    if offer.best_for.has(:adult_in_every_room) {
      expect rules.broken_rule(world.party, without_doors(world.rooms), places) is none
    }

    if not offer.best_for.has(:households_apart) { continue }
    for _, inside in places.group_by(place => place.room) {
      guests = world.party.guests.filter(guest => inside.any(place => place.guest == guest.name))
      expect not model.mixes_households(guests, world.party)
    }
  }
}

fn without_doors(rooms: [Room]) -> List<Room> {
  rooms.map(room => Room { ..copy room, connects_to: [] })
}

const hurried: List<Int> = [100, 1_000, 10_000]

test "for 10 to 20 guests and many rooms, the offers are the model's best" {
  set_time_limit(120s)
  first_seed = 150 * each(0..4)
  var fitted = 0, saved_by_doors = 0, uncertain = 0
  for seed in first_seed..first_seed + 150 {
    world = large_model.family_world(seed)
    best = large_model.best(world)
    for effort in hurried { _ = expect_best_if_certain(world, best, effort) }

    // Where it can't be sure, it still finds a fit if there is one, and effort is all that it
    // lacks.
    offers = expect_best_if_certain(world, best, ample)
    expect offers.all.is_empty() == (best.cheapest is none)
    if not offers.is_certain {
      expect find(world.party, world.rooms, 1, 10 * ample).total_for(:cheapest) == best.cheapest
    }

    fitted += Int(best.cheapest is not none)
    saved_by_doors += Int(best.cheapest != best.adult_in_every_room)
    uncertain += Int(not offers.is_certain)
  }

  expect 75 < fitted < 130 and saved_by_doors > 25 and uncertain <= 4
}

test "so they are for families that it hasn't met" (seed: u32) {
  world = large_model.family_world(seed)
  best = large_model.best(world)
  for effort in hurried + [ample] { _ = expect_best_if_certain(world, best, effort) }
}

test "so they are for households of up to 14 guests in all, even when they come from a draft" {
  set_time_limit(120s)
  first_seed = 50 * each(0..4)
  var fitted = 0, dearer_apart = 0
  for seed in first_seed..first_seed + 50 {
    world = large_model.households_world(seed)
    best = large_model.best(world)
    for effort in hurried + [50_000] { _ = expect_best_if_certain(world, best, effort) }
    expect expect_best_if_certain(world, best, ample).is_certain
    fitted += Int(best.cheapest is not none)
    dearer_apart += Int(best.cheapest != best.households_apart)
  }

  expect fitted > 25 and dearer_apart > 10
}

// The models are too slow for a larger party, so this fills some rooms to the brim, and then hides
// who was where. Every second room has a door to the one before, and may hold only children.
fn full_hotel(seed: Int, room_count: Int) -> model.World {
  var rng = random.new(seed), rooms = List<Room>(), guests = List<Guest>(), groups = List<Group>()
  for at in 0..room_count {
    floor = at / 2 % 3
    beds = [Bed.queen]
      + List.filled_by(rng.below(3), _ => [Bed.single, :crib, :upper_bunk][rng.below(3)])
    next_door = "{if at % 2 == 0 { at + 1 } else { at - 1 }}"
    rooms.push(samples.room("{at}", beds, beds.size + 1, 1_000 + 100 * rng.below(4), floor, [
      next_door,
    ]))

    first = guests.size
    age = if at % 2 == 1 and rng.below(2) == 0 { 10 } else { 40 }
    guests.push(samples.guest("G{first}", age, floor == 0 and rng.below(3) == 0))
    for bed in beds {
      oldest = if age == 10 { 17 } else { 30 }
      guests.push(
        samples.guest("G{guests.size}", if bed == :crib { 1 } else { 6 + rng.below(oldest - 5) })
      )
    }

    if rng.below(2) == 0 {
      groups.push(guests[first..first + 2].map(guest => guest.name))
    }
  }

  rng.shuffle(edit guests)
  rng.shuffle(edit rooms)
  model.World { party: Party { guests, must_share: groups }, rooms }
}

test "a large party is fitted into a hotel that has not one place to spare" {
  set_time_limit(120s)
  for seed in 0..40 {
    world = full_hotel(seed, 6 + seed % 4 * 2)
    offers = find(world.party, world.rooms, 1, ample)
    expect offers.total_for(:cheapest) == world.rooms.sum(room => room.nightly_rate.units)
  }
}

// Every place in the full hotel costs 300 pesos, and every other room's places cost more. So
// nothing beats the full hotel, though many of the other rooms are cheaper than its own.
test "a party of about 20 to 40 gets the best value among five times the rooms that it needs" {
  set_time_limit(120s)
  for seed in 0..20 {
    var rng = random.new(seed), world = full_hotel(seed, 6 + seed % 5 * 2)
    for edit room in world.rooms { room.nightly_rate = Pesos.units(30_000 * room.max_guests) }
    for at in 0..4 * world.rooms.size {
      beds = List.filled_by(1 + rng.below(3), _ => Bed.all[rng.below(Bed.all.size)])
      places = beds.sum(bed => bed.sleeps)
      world.rooms.push(samples.room("x{at}", beds, places, 300 * places + 1 + rng.below(100)))
    }

    rng.shuffle(edit world.rooms)
    offers = find(world.party, world.rooms, 1, ample)
    expect offers.total_for(:cheapest) == 30_000 * world.party.guests.size
  }
}

test "a party that needs a room for each guest gets the cheapest of many that are alike" {
  count = each(1, 7, 20, 60)
  guests = List.filled_by(count, at => samples.guest("G{at}", 40))
  rooms = List.filled_by(100, at => samples.room("{at}", [:single], 1, pesos: 1 + at * 37 % 100))
  offers = find(Party { guests }, rooms, 1, ample)
  expect offers.is_certain and offers.total_for(:cheapest) == 100 * count * (count + 1) / 2
}

test "a family of 47 with five couples who can't use stairs is found a place in a resort" {
  var rng = random.new(90)
  rooms = resorts.hotel(edit rng)
  party = resorts.extended_family(edit rng, 45)
  expect party.guests.size == 47 and rooms.size == 300
  expect not find(party, rooms, 1, ample).all.is_empty()
}

test "a few adults with many children are found a place, though one child can't use stairs" {
  var rng = random.new(7)
  rooms = resorts.hotel(edit rng)
  expect not find(resorts.cousins_who_fit(edit rng, rooms, 30), rooms, 1, ample).all.is_empty()
}
