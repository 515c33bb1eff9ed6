// Lower bounds on what it costs to house the guests who are left, in the rooms from some stop on.
// Each comes from an easier problem that forgets most of the rules, so it's never too high.
import ./guest_set { GuestSet, only }
import ./route { Stop }
import ./units { Unit, Units }

pub type Bounds { demands: List<Demand>, supervision: Supervision, pub readonly work: Int }

pub fn Bounds.of(units: Units, stops: [Stop]) -> Bounds {
  everyone = units.everyone()
  places = stops.map(stop => most_taken(stop, units, everyone))
  place_cost = last_place_cost(stops, places, everyone.count_ones())

  var demands = List<Demand>()
  for guests in scarce_sets(units) {
    taken = stops.map(stop => most_taken(stop, units, guests))
    for credit in [0, place_cost] {
      demands.push(Demand.of(guests, stops, taken, places, credit))
    }
  }

  Bounds {
    demands,
    supervision: Supervision.of(units, stops, places),
    work: (demands.size + units.all.size) * stops.size * everyone.count_ones() / 64,
  }
}

pub data Watch { stop: Int, children: GuestSet }

// Returns none if the guests can't be housed at all. `watched` are the stops where some children
// have an adult next door already.
pub fn Bounds.least_cost(self, at: Int, left: GuestSet, watched: [Watch]) -> Int? {
  if not @supervision.allows(at, left, watched) { return none }
  var least = 0
  for demand in @demands { least = max(least, try demand.least_cost(at, left)) }
  least
}

// ## Enough places

// The sets of guests that may run short of places: everyone, those in large units and those who
// avoid stairs, each with and without the guests who could use a crib or an upper bunk. And
// then there are those who need a crib.
fn scarce_sets(units: Units) -> List<GuestSet> {
  var sets = Set<GuestSet>()
  for ignored in [0, units.babies, units.babies | units.climbers] {
    for sample in units.all {
      for needs_stair_free in [false, sample.needs.avoids_stairs] {
        size = (sample.guests & ~ignored).count_ones()
        guests = units.guests_where(unit => {
          (unit.guests & ~ignored).count_ones() >= size
            and (unit.needs.avoids_stairs or not needs_stair_free)
        })

        if (guests & ~ignored) != 0 { sets.add(guests & ~ignored) }
      }
    }
  }

  if units.needing_cribs != 0 { sets.add(units.needing_cribs) }
  sets.keys()
}

// The most of these guests that the room could take, given that a unit can't be split.
fn most_taken(stop: Stop, units: Units, guests: GuestSet) -> Int {
  var totals: u64 = 1  // Bit n is set if some units have n of the guests between them.
  for unit in units.all {
    if units.may_occupy(unit.guests, unit.needs.load, stop.space) {
      totals |= totals << (unit.guests & guests).count_ones()
    }
  }

  load = units.load_of(guests)
  most = min(stop.space.most_of(load), load.guests - load.needing_cribs + stop.space.cribs)
  (totals & ((u64(2) << most) - 1)).bit_width() - 1
}

// What a place costs in the last room that the party would need, if it could fill each in turn.
fn last_place_cost(stops: [Stop], places: [Int], party_size: Int) -> Int {
  var housed = 0
  for at, stop in stops {
    housed += places[at]
    if housed >= party_size { return stop.cost / places[at] }
  }

  0
}

// The cheapest way to find places for some of `guests`, for each stop and each number of them.
//
// With a credit, the bound also allows for the rest of the party. Every guest who's left is charged
// that much, and each room is cheaper by as much for each of its places. There are at least as many
// places as guests, so that never adds to the true cost.
type Demand { guests: GuestSet, credit: Int, row_size: Int, costs: List<Int> }

const impossible = Int.max_value()

fn Demand.of(guests: GuestSet, stops: [Stop], taken: [Int], places: [Int], credit: Int) -> Demand {
  row_size = guests.count_ones() + 1
  var costs = List.filled((stops.size + 1) * row_size, impossible)
  costs[stops.size * row_size] = 0
  for at, stop in reverse stops {
    (row, next_row) = (at * row_size, (at + 1) * row_size)
    for count in 0..row_size {
      rest = costs[next_row + max(count - taken[at], 0)]
      if rest == impossible { break }
      costs[row + count] = min(costs[next_row + count], rest + stop.cost - credit * places[at])
    }
  }

  Demand { guests, credit, row_size, costs }
}

fn Demand.least_cost(self, at: Int, left: GuestSet) -> Int? {
  cost = @costs[at * @row_size + (left & @guests).count_ones()]
  if cost == impossible { none } else { cost + @credit * left.count_ones() }
}

// ## Enough adults

// Each of `guests` has to be in the room of one of the `leaders`, or next door to it. A unit has at
// most one leader.
data Flock { guests: GuestSet, leaders: GuestSet }

fn Flock.of(units: Units, guests: GuestSet, leads: fn(Unit) -> Bool) -> Flock {
  var flock = Flock { guests, leaders: 0 }
  for unit in units.all {
    if not leads(unit) { continue }
    flock.guests |= unit.guests
    flock.leaders |= only(unit.guests.trailing_zeros())
  }

  flock
}

// `most_housed` is for each stop and each number of leaders.
type Supervision { flocks: List<Flock>, places: List<Int>, most_housed: List<List<Int>> }

// An adult makes their own room usable, and those next door to it.
fn Supervision.of(units: Units, stops: [Stop], places: [Int]) -> Supervision {
  var flocks: List<Flock> = [Flock.of(units, units.everyone(), unit => unit.needs.has_adult)]
  for home in units.homes {
    if home.separable_children == 0 { continue }
    flocks.push_unique(
      Flock.of(units, home.separable_children, unit => (unit.guests & home.adults) != 0)
    )
  }

  leaders = flocks[0].leaders
  var most_housed = List.filled(stops.size + 1, List.filled(leaders.count_ones() + 1, 0))
  var suite_places = 0, widest_reach = 0
  for at, stop in reverse stops {
    if at + 1 == stop.suite_end { (suite_places, widest_reach) = (0, 0) }
    suite_places += places[at]
    widest_reach = max(widest_reach, places[at] + stop.doors.sum(door => places[door]))
    for adults in 0..=leaders.count_ones() {
      for here in 0..=adults {
        housed_here = min(suite_places, here * widest_reach)
        housed = housed_here + most_housed[stop.suite_end][adults - here]
        most_housed[at][adults] = max(most_housed[at][adults], housed)
        if housed_here == suite_places { break }
      }
    }
  }

  Supervision { flocks, places, most_housed }
}

fn Supervision.allows(self, at: Int, left: GuestSet, watched: [Watch]) -> Bool {
  @flocks.all(flock => {
    next_door = watched.sum(watch => {
      if (watch.children & flock.guests) == 0 { 0 } else { @places[watch.stop] }
    })

    leaders = (left & flock.leaders).count_ones()
    (left & flock.guests).count_ones() <= @most_housed[at][leaders] + next_door
  })
}
