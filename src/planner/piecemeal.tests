import random
import /src/model { World }
import /src/party { Guest, Household, Party }
import /src/resorts
import /src/rules
import ./beds
import ./trials { ample, centavos, find }

fn Draft.expect_to_keep_the_rules(self, party: Party) {
  expect @is_whole()
  places = @fillings.flat_map(filling => {
    beds.assign(@rooms[filling.room], guest_set.members(filling.guests, party.guests), party)
  })

  expect rules.broken_rule(party, @rooms, places) is none
}

// A small party never needs a draft, so this makes one regardless.
test "a draft keeps the rules, only gets cheaper, and rules out no party that fits" {
  set_time_limit(120s)
  var fitted = 0, drafted = 0, ruled_out = 0
  for seed in 0..2_000 {
    world = model.particular_world(seed)
    all = Units.of(world.party, world.rooms)
    fits = not model.all_fits(world).is_empty()
    fitted += Int(fits)

    var draft = Draft {
      units: all,
      rooms: world.rooms,
      goal: :cheapest,
      effort: ample,
      effort_for_each: ample,
    }

    if draft.has_hopeless_home() {
      expect not fits
      ruled_out += 1
    }

    draft.place_everyone()
    if not draft.is_whole() { continue }
    drafted += 1
    draft.expect_to_keep_the_rules(world.party)

    before = draft.cost_of(draft.fillings)
    draft.improve()
    draft.expect_to_keep_the_rules(world.party)
    expect draft.cost_of(draft.fillings) <= before
  }

  expect drafted > fitted * 95 / 100 and ruled_out > 500
}

test "however little effort it has, it's never certain of a wrong answer" {
  set_time_limit(120s)
  for seed in 0..1_000 {
    world = model.particular_world(seed)
    cheapest = model.all_fits(world).map(fit => fit.centavos_a_night).min()
    for effort in [0, 30, 300, 1_000, 3_000] {
      hurried = find(run, world, :cheapest, effort)
      if not hurried.is_certain { continue }
      expect cheapest == hurried.best.map(best => centavos(world, best))
    }
  }
}

test "a reunion of up to 30 is always found rooms in a resort that has plenty" {
  set_time_limit(120s)
  size = each(15, 24, 30)
  var missed = List<Int>()
  for seed in 0..300 {
    var rng = random.new(seed)
    rooms = resorts.roomy_hotel(edit rng)
    world = World { party: resorts.reunion(edit rng, size), rooms }
    if find(run, world, :any_fit).best is none { missed.push(seed) }
  }

  expect missed.is_empty()
}

test "so are households that were made by filling its rooms, even where doors are rare" {
  set_time_limit(120s)
  rooms_per_door = each(2, 8)
  var missed = List<Int>()
  for seed in 0..300 {
    var rng = random.new(seed)
    rooms = resorts.roomy_hotel(edit rng, rooms_per_door)
    world = World { party: resorts.households_who_fit(edit rng, rooms), rooms }
    if find(run, world, :any_fit).best is none { missed.push(seed) }
  }

  expect missed.is_empty()
}

test "one household that can't fit is enough to be certain that a reunion doesn't" {
  var rng = random.new(1)
  rooms = resorts.roomy_hotel(edit rng).map(room => Room { ..copy room, connects_to: [] })
  var party = resorts.reunion(edit rng, 25)

  // The largest room is for six, but it has only three ordinary beds.
  particular = List.filled_by(4, at => Guest {
    name: "X{at}",
    age: if at == 0 { 40 } else { 9 },
    own_bed: true,
  })

  party.guests = party.guests + particular
  party.households = party.households + [Household(particular.map(guest => guest.name))]
  expect find(run, World { party, rooms }, :any_fit) == Finding { best: none, is_certain: true }
}
