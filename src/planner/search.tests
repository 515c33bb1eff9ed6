import /src/model { World }

fn find(world: World, goal: Goal, effort: Int = 1_000_000) -> Finding {
  var left = effort
  run(Units.of(world.party, world.rooms), world.rooms, goal, edit left)
}

fn centavos(world: World, fillings: [Filling]) -> Int {
  fillings.sum(filling => world.rooms[filling.room].nightly_rate.units)
}

fn expect_same_as_model(world: World) {
  fits = model.all_fits(world)
  (cheapest, fewest, first) =
    (find(world, :cheapest), find(world, :fewest_rooms), find(world, :any_fit))
  expect cheapest.is_certain and fewest.is_certain and first.is_certain
  expect (first.best is none) == fits.is_empty()
  expect cheapest.best.map(best => centavos(world, best))
    == fits.map(fit => fit.centavos_a_night).min()
  expect fewest.best.map(best => (Int(best.size), centavos(world, best)))
    == fits.map(fit => (fit.room_count, fit.centavos_a_night)).min()
}

test "it finds what trying every room for every guest finds" {
  set_time_limit(120s)
  for seed in 0..1_500 { expect_same_as_model(model.small_world(seed)) }
}

test "so it does in worlds that it hasn't met" (seed: u32) {
  expect_same_as_model(model.small_world(seed))
}

type LittleEffort = Int where 0 <= it <= 200

test "a search that's cut short never claims to be certain of a wrong answer" (
  seed: u32,
  effort: LittleEffort,
) {
  world = model.small_world(seed)
  hurried = find(world, :cheapest, effort)
  if hurried.is_certain {
    expect hurried.best.map(best => centavos(world, best))
      == model.all_fits(world).map(fit => fit.centavos_a_night).min()
  }
}
