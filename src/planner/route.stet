// The order in which the search visits a hotel's free rooms. A suite is a room along with all that
// can be reached from it through doors. Its rooms are visited together, and the suites that are the
// best value come first. But if some guests can't use stairs, and the rooms that they can reach are
// too few for the whole party, those come before the rest. The guests are then placed while there
// are still adults to put with them.
import /src/floor_plan { Room }
import ./capacity { Space }
import ./units { Units }

// A room on the route. `room` is its position in the caller's list, and all the other positions are
// on the route.
pub data Stop {
  room: Int,
  space: Space,
  cost: Int,
  doors: List<Int>,
  suite_start: Int,
  suite_end: Int,
  twin_start: Int?,  // Where the suite before this one starts, if the two are exactly alike.
  twins_end: Int,  // Where the last of the twins that follow this suite ends, or else its own end.
}

// `doors` are positions in the room's suite.
data Shape { space: Space, doors: List<Int> }

data Suite { rooms: List<Int>, shapes: List<Shape>, costs: List<Int> }

// Leaves out the rooms that the best arrangement has no need of.
pub fn through(rooms: [Room], units: Units, cost_of: fn(Room) -> Int) -> List<Stop> {
  party_load = units.load_of(units.everyone())
  var suites = without_spares(find_suites(rooms, units, cost_of), units.all.size)
  step_free_places =
    rooms.sum(room => if room.is_step_free { Space.of(room).most_of(party_load) } else { 0 })
  are_scarce =
    step_free_places < party_load.guests and units.all.any(unit => unit.needs.avoids_stairs)
  suites.sort_by(suite => {
    is_needed = are_scarce and suite.shapes.any(shape => shape.space.is_step_free)
    places = suite.shapes.sum(shape => shape.space.most_of(party_load))
    (not is_needed, suite.costs.sum() / places, -places)
  })

  var stops = List<Stop>()
  for at, suite in suites {
    (suite_start, suite_end) = (stops.size, stops.size + suite.rooms.size)
    is_twin =
      at > 0 and suites[at - 1].shapes == suite.shapes and suites[at - 1].costs == suite.costs
    for member, shape in suite.shapes {
      stops.push(Stop {
        room: suite.rooms[member],
        space: shape.space,
        cost: suite.costs[member],
        doors: shape.doors.map(door => suite_start + door),
        suite_start,
        suite_end,
        twin_start: if is_twin { suite_start - suite.rooms.size } else { none },
        twins_end: suite_end,
      })
    }
  }

  for at in reverse 0..stops.size {
    if stops.get(stops[at].suite_end) is some(next) and next.twin_start is not none {
      stops[at].twins_end = next.twins_end
    }
  }

  stops
}

// A room that none of the units may occupy is in no suite, and a door into it doesn't count.
fn find_suites(rooms: [Room], units: Units, cost_of: fn(Room) -> Int) -> List<Suite> {
  spaces = rooms.map(room => units.space_in(room))
  var usable = Map<Text, Int>()
  for at, room in rooms {
    if units.all.any(unit => units.may_occupy(unit.guests, unit.needs.load, spaces[at])) {
      usable[room.number] = at
    }
  }

  doors = rooms.map(room => room.connects_to.filter_map(number => usable.get(number)))

  // A row of rooms is walked from one end, so that few doors are open at any point.
  starts = usable.values().sorted_by(at => (doors[at].size, cost_of(rooms[at]), spaces[at].limit))
  var position_in_suite = Map<Int, Int>(), suites = List<Suite>()
  for start in starts {
    if position_in_suite.has(start) { continue }
    position_in_suite[start] = 0
    var members: List<Int> = [start], visited = 0
    while visited < members.size {
      for next in doors[members[visited]] {
        if position_in_suite.has(next) { continue }
        position_in_suite[next] = members.size
        members.push(next)
      }

      visited += 1
    }

    shapes = members.map(at => Shape {
      space: spaces[at],
      doors: doors[at].map(next => position_in_suite[next]).sorted(),
    })

    costs = members.map(at => cost_of(rooms[at]))
    suites.push(Suite { rooms: members, shapes, costs })
  }

  suites
}

// A party uses no more suites than it has units. So a suite is spare if that many others have the
// same shape, and no dearer room. Twins come out side by side.
fn without_spares(suites: [Suite], unit_count: Int) -> List<Suite> {
  var by_shape = Map<List<Shape>, List<Suite>>()
  for suite in suites.sorted_by(suite => suite.costs) {
    edit kept = by_shape.get_or_insert(suite.shapes, [])
    if kept.count(other => other.is_no_dearer_than(suite)) < unit_count { kept.push(suite) }
  }

  by_shape.values().flat_map(kept => kept)
}

fn Suite.is_no_dearer_than(self, other: Suite) -> Bool {
  for at, cost in @costs {
    if cost > other.costs[at] { return false }
  }

  true
}
