// Helpers that the planner's tests share.
import /src/floor_plan { Room }
import /src/model { World }
import ./search { Filling, Finding, Goal }
import ./units { Units }

// It's the effort that a request gives each search.
pub const ample = 1_000_000

// `run` is search.stet's or piecemeal.stet's.
pub fn find(
  run: fn(Units, [Room], Goal, edit Int) -> Finding,
  world: World,
  goal: Goal,
  effort: Int = ample,
) -> Finding {
  var left = effort
  run(Units.of(world.party, world.rooms), world.rooms, goal, edit left)
}

// What the rooms cost for a night.
pub fn centavos(world: World, fillings: [Filling]) -> Int {
  fillings.sum(filling => world.rooms[filling.room].nightly_rate.units)
}
