import random
import /src/floor_plan { Bed }
import /src/model { World }
import /src/party { Group, Guest }
import /src/samples
import ./offers { Offer }

// A few adults with up to 55 children, in rooms of any size that have few places to spare.
fn crowded_world(seed: Int) -> World {
  var rng = random.new(seed), rooms = List<Room>()
  most_beds = [2, 4, 8, 20][rng.below(4)]
  for at in 0..2 + rng.below(5) {
    beds = [Bed.queen] + List.filled_by(rng.below(most_beds), _ => Bed.all[rng.below(Bed.all.size)])
    limit = min(30, beds.sum(bed => bed.sleeps))
    rooms.push(samples.room("{at}", beds, limit, 100 * rng.below(20), Int(rng.below(5) == 0)))
    for other in 0..at {
      if rng.below(4) == 0 { continue }
      rooms[at].connects_to.push("{other}")
      rooms[other].connects_to.push("{at}")
    }
  }

  adults = 1 + rng.below(5)
  children = min(55, rooms.sum(room => room.max_guests) * (3 + rng.below(5)) / 10)
  var guests = List.filled_by(adults + children, at => {
    samples.guest("G{at}", if at < adults { 40 } else { rng.below(18) }, rng.below(20) == 0)
  })

  rng.shuffle(edit guests)
  must_share = List.filled_by(rng.below(4), _ => {
    among = if rng.below(2) == 0 { adults } else { guests.size }
    group: Group = ["G{rng.below(among)}", "G{rng.below(among)}"]
    group
  })

  party = Party { guests, must_share }
  World { party: if seed % 2 == 0 { party } else { model.made_particular(party, edit rng) }, rooms }
}

// Trying every bed would never end in a dormitory, so this counts them as the search does, which
// beds.tests compares with the model.
fn can_take(room: Room, guests: [Guest], party: Party) -> Bool {
  units = Units.of(Party { guests, households: party.households }, [room])
  units.may_occupy(units.everyone(), units.load_of(units.everyone()), Space.of(room))
    and (room.is_step_free or not guests.any(guest => guest.cannot_use_stairs))
}

// Tries each trade with an older child that would give a child an adult of their own, and returns
// how many there were. Each has to break a rule, or lose one of the offer's merits.
fn expect_no_trade_helps(world: World, offer: Offer) -> Int {
  (party, places) = (world.party, offer.arrangement.value.places)
  inside = world.rooms.map(room => party.guests.filter(guest => {
    places.any(place => place.guest == guest.name and place.room == room.number)
  }))

  var tried = 0
  for child in party.guests {
    here = inside.find_where(guests => guests.has(child)) else panic("everyone has a room")
    if child.age >= 18 or model.has_adult_for(child, inside[here], party) { continue }

    for there, others in inside {
      if not model.has_adult_for(child, others, party) { continue }
      for older in others.filter(other => child.age < other.age < 18) {
        tried += 1
        var traded = copy inside
        traded[here] = inside[here].filter(guest => guest != child) + [copy older]
        traded[there] = others.filter(guest => guest != older) + [copy child]
        if [here, there].all(at => can_take(world.rooms[at], traded[at], party))
            and model.judge(world, traded) is some(fit) {
          expect offer.best_for.has(:households_apart) and not fit.is_apart
        }
      }
    }
  }

  tried
}

test "no offer leaves a child without their own adult if a trade with an older one would do" {
  set_time_limit(120s)
  first_seed = 250 * each(0..4)
  var tried = 0
  for seed in first_seed..first_seed + 250 {
    world = crowded_world(seed)
    for offer in offers.find(world.party, world.rooms, 1, 20_000).all {
      tried += expect_no_trade_helps(world, offer)
    }
  }

  expect tried > 500
}
