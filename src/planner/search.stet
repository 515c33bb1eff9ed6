// Finds the best way to divide units among rooms.
//
// A pass walks the route once. At each stop it extends each partial plan with each way to fill the
// room, and with leaving it empty. Plans that leave the same task ahead are merged, and a plan is
// dropped if its bound says that it can't beat the best that's known.
//
// That's bin packing, so the plans can be too many to keep. A pass therefore keeps only the most
// promising, and each is wider than the last. If one cuts nothing, its answer is certain. If the
// effort runs out first, the answer is the best so far, and says that it isn't certain.
import /src/floor_plan { Room }
import ./capacity { Load }
import ./bounds { Bounds, Watch }
import ./guest_set { GuestSet }
import ./route { Stop }
import ./units { Home, Unit, Units }

// Among arrangements with the fewest rooms, the cheapest is the best.
pub type Goal = cheapest | fewest_rooms | any_fit

// `room` is a position in the caller's list.
pub data Filling { room: Int, guests: GuestSet }

// If it's certain, then nothing is better than `best`, and if that's none then nothing fits.
pub data Finding { best: List<Filling>?, is_certain: Bool }

// `effort` is reduced by about one for each filling that's tried. It stands in for a time limit, so
// that the same question always gets the same answer. Only a fit that costs less than `to_beat`
// counts.
pub fn run(
  units: Units,
  rooms: [Room],
  goal: Goal,
  edit effort: Int,
  to_beat: Int = Int.max_value(),
) -> Finding {
  stops = route.through(rooms, units, room => cost_of(room, goal))
  bounds = Bounds.of(units, stops)
  problem = Problem { units, stops, bounds, goal, separable_children: units.separable_children() }

  var search = Search { effort: effort - bounds.work - rooms.size, best_cost: to_beat }
  var width = 2, is_certain = false
  while not is_certain and not search.should_stop(problem) {
    is_certain = search.make_pass(problem, width)
    width *= 4
  }

  effort = search.effort
  Finding { best: search.best, is_certain: is_certain or search.has_enough(problem) }
}

// It's more centavos than the nightly rates of any party's rooms can add up to.
const cost_of_a_room = 1_000_000_000_000

pub fn cost_of(room: Room, goal: Goal) -> Int {
  match goal {
    :cheapest => room.nightly_rate.units
    :fewest_rooms => cost_of_a_room + room.nightly_rate.units
    :any_fit => cost_of_a_room
  }
}

type Problem {
  units: read Units,
  stops: [Stop],
  bounds: read Bounds,
  goal: Goal,
  separable_children: GuestSet,
}

// Each try goes through the circles, which takes longer than the rest of it if there are dozens.
fn Problem.effort_for_a_try(self) -> Int { 1 + @units.circles.size / 16 }

fn Problem.has_door_beyond(self, stop: Int, at: Int) -> Bool {
  @stops[stop].doors.any(door => door > at)
}

// ## What a partial plan leaves to be done

data Task {
  left: GuestSet,
  watched: List<Watch> = [],  // Stops ahead, and the children left who have an adult next door.
  waiting: List<Watch> = [],  // Stops behind, and the kin of those there who still need an adult.
}

fn Task.watched_at(self, at: Int) -> GuestSet {
  @watched.first_where(watch => watch.stop == at)?.children else 0
}

// Returns what's left after `guests` take the room at `at`, or none if that strands a child.
fn Task.after(self, problem: Problem, at: Int, guests: GuestSet) -> Task? {
  doors = problem.stops[at].doors
  minded = problem.units.minded_by(guests)
  var next = Task { left: @left & ~guests }

  for wait in @waiting {
    children = if doors.has(wait.stop) { wait.children & ~minded } else { wait.children }
    if children != 0 { next.waiting.push(Watch { stop: wait.stop, children }) }
  }

  alone = guests & problem.separable_children & ~minded & ~@watched_at(at)
  if alone != 0 {
    next.waiting.push(Watch { stop: at, children: problem.units.kin_of(alone) })
  }

  if next.waiting.any(wait => not problem.has_door_beyond(wait.stop, at)) { return none }

  for watch in @watched {
    if watch.stop > at { next.watch(watch.stop, watch.children) }
  }

  for door in doors {
    if door > at { next.watch(door, minded) }
  }

  next
}

// The stops are kept in order, so that the same task is always written the same way.
fn Task.watch(edit self, stop: Int, minded: GuestSet) {
  children = minded & @left
  if children == 0 { return }
  at = @watched.count(watch => watch.stop < stop)
  if at < @watched.size and @watched[at].stop == stop {
    @watched[at].children |= children
  } else {
    @watched.insert(at, Watch { stop, children })
  }
}

// Decides between plans with the same estimate. It's children who make for dead ends, when the
// adults have all been placed.
fn Task.difficulty(self, problem: Problem) -> (Int, Int, Int) {
  (@waiting.size, (@left & problem.separable_children).count_ones(), @left.count_ones())
}

// ## Ways to fill a room

// What a plan's task means for the room that's being visited.
data Doorway {
  left: GuestSet,
  has_door_ahead: Bool,
  watched_here: GuestSet,
  watched_later: GuestSet = 0,
  last_chance: GuestSet = 0,  // They're waiting behind, in a room with no door beyond this one.
}

fn Doorway.of(problem: Problem, at: Int, task: Task) -> Doorway {
  var doorway = Doorway {
    left: task.left,
    has_door_ahead: problem.has_door_beyond(at, at),
    watched_here: task.watched_at(at),
  }

  for watch in task.watched {
    if watch.stop > at { doorway.watched_later |= watch.children }
  }

  for wait in task.waiting {
    if not problem.has_door_beyond(wait.stop, at) { doorway.last_chance |= wait.children }
  }

  doorway
}

// Says whether a child of this home can't be looked after, if no more of it join those `inside`.
fn Doorway.strands(self, home: Home, inside: GuestSet) -> Bool {
  outside = @left & ~inside
  (has_adult_here, has_adult_left) = ((inside & home.adults) != 0, (outside & home.adults) != 0)
  var stranded: GuestSet = 0
  if not has_adult_here {
    stranded |= @last_chance
    if not (has_adult_left and @has_door_ahead) { stranded |= inside & ~@watched_here }
  }

  if not has_adult_left and not (has_adult_here and @has_door_ahead) {
    stranded |= outside & ~@watched_later
  }

  (stranded & home.separable_children) != 0
}

// Of units that are alike, only the first that are left get tried. And children are never left
// behind if they'd fit too and be looked after, since moving them here from a later room could do
// no harm.
type Fillings { doorway: Doorway, found: List<GuestSet> = [], tried: Int = 0, most_tries: Int }

fn Fillings.is_cut_short(self) -> Bool { @tried > @most_tries }

// Adds the ways to join `inside` with units from `first` on. `candidates` are the units that are
// left and may occupy the room on their own.
fn Fillings.extend(
  edit self,
  units: Units,
  stop: Stop,
  candidates: [Unit],
  first: Int,
  inside: GuestSet,
  load: Load,
) {
  @tried += 1

  // Most tries fill the room, and then there's no need to go through the candidates. The last home
  // is left to `Task.after`, as it is in the loop.
  if load.guests == stop.space.limit {
    earlier = units.homes[..units.homes.size - 1]
    if not earlier.any(home => @doorway.strands(home, inside)) { @found.push(inside) }
    return
  }

  for at in first..candidates.size {
    if @is_cut_short() { break }
    unit = candidates[at]

    // Most ways to mix households strand a child, so each is checked before the next is begun.
    if at > 0 and candidates[at - 1].home is some(done) and unit.home != done {
      if @doorway.strands(units.homes[done], inside) { return }
    }

    if at > first and unit.needs == candidates[at - 1].needs { continue }
    joined = load.plus(unit.needs.load)
    if units.may_occupy(inside | unit.guests, joined, stop.space) {
      // allow(may-not-terminate): each call adds a later unit, and a party has at most 60.
      @extend(units, stop, candidates, at + 1, inside | unit.guests, joined)
    }
  }

  welcome = (units.kin_of(inside) | @doorway.watched_here) & ~inside
  leaves_children_behind = candidates.any(unit => {
    not unit.needs.has_adult
      and (unit.guests & ~welcome) == 0
      and units.may_occupy(inside | unit.guests, load.plus(unit.needs.load), stop.space)
  })

  if inside != 0 and not leaves_children_behind { @found.push(inside) }
}

// ## Passes

// `estimate` is the cost so far plus the bound on the rest. `trail` leads back through the rooms
// that were filled, apart from `guests`, who are in the room that's being visited.
data Plan { cost: Int, estimate: Int, trail: Int?, guests: GuestSet }

data Step { stop: Int, guests: GuestSet, before: Int? }

type Search { effort: Int, best: List<Filling>? = none, best_cost: Int, steps: List<Step> = [] }

fn Search.has_enough(self, problem: Problem) -> Bool {
  problem.goal == :any_fit and @best is not none
}

fn Search.should_stop(self, problem: Problem) -> Bool { @effort <= 0 or @has_enough(problem) }

// Keeps at most `width` plans at each stop, and returns whether it got by without cutting any.
fn Search.make_pass(edit self, problem: Problem, width: Int) -> Bool {
  @steps.clear()
  start = Task { left: problem.units.everyone() }
  var plans: List<(Task, Plan)> = [(start, Plan { cost: 0, estimate: 0, trail: none, guests: 0 })]
  var is_complete = true
  for at, stop in problem.stops {
    if plans.is_empty() { break }
    var next = Map<Task, Plan>()
    allowed_in = problem.units.guests_where(unit => {
      problem.units.may_occupy(unit.guests, unit.needs.load, stop.space)
    })

    for (task, plan) in plans {
      if @should_stop(problem) { return false }
      @extend(problem, at, task, plan, 0, edit next)
      if @skipped_twin(stop, plan) { continue }

      var fillings = Fillings { doorway: Doorway.of(problem, at, task), most_tries: 128 * width }
      candidates = problem.units.all.filter(unit => (unit.guests & task.left & allowed_in) != 0)
      fillings.extend(problem.units, stop, candidates, 0, 0, Load {})
      @effort -= fillings.tried * problem.effort_for_a_try()
      if fillings.is_cut_short() { is_complete = false }
      for guests in fillings.found { @extend(problem, at, task, plan, guests, edit next) }
    }

    plans = next.into_list()
    plans.retain(((_, plan)) => plan.estimate < @best_cost)
    if plans.size > width {
      plans.sort_by(((task, plan)) => (plan.estimate, task.difficulty(problem)))
      plans.truncate(width)
      is_complete = false
    }

    for edit entry in plans { entry.1.trail = @record(at, entry.1) }
  }

  is_complete
}

// A plan that passed over a suite has no use for its twin.
fn Search.skipped_twin(self, stop: Stop, plan: Plan) -> Bool {
  stop.twin_start is some(start) and @has_filled_none_since(start, plan)
}

// The first stop that a plan could still fill, if it leaves the room at `at` empty. A bound that
// counted on twins that the plan has given up would let dead ends crowd out the plans that work.
fn Search.next_usable(self, stop: Stop, at: Int, plan: Plan) -> Int {
  skips_suite = at + 1 == stop.suite_end and @has_filled_none_since(stop.suite_start, plan)
  if skips_suite or @skipped_twin(stop, plan) { stop.twins_end } else { at + 1 }
}

fn Search.has_filled_none_since(self, start: Int, plan: Plan) -> Bool {
  plan.trail is not some(step) or @steps[step].stop < start
}

// Puts `guests` in the room at `at`, and adds the plan to `next` if it could still be the best.
fn Search.extend(
  edit self,
  problem: Problem,
  at: Int,
  task: Task,
  plan: Plan,
  guests: GuestSet,
  edit next: Map<Task, Plan>,
) {
  @effort -= 1
  rest = task.after(problem, at, guests) else return
  cost = if guests == 0 { plan.cost } else { plan.cost + problem.stops[at].cost }
  ahead = if guests == 0 { @next_usable(problem.stops[at], at, plan) } else { at + 1 }
  estimate = cost + (problem.bounds.least_cost(ahead, rest.left, rest.watched) else return)
  if estimate >= @best_cost { return }

  extended = Plan { cost, estimate, trail: plan.trail, guests }
  if rest.left != 0 {
    edit kept = next.get_or_insert(rest, extended)
    if cost < kept.cost { kept = extended }
  } else if rest.waiting.is_empty() {
    trail = @record(at, extended)
    @best = @fillings_on(problem, trail)
    @best_cost = cost
  }
}

// Returns the plan's trail, with the room at `at` on it if that was filled.
fn Search.record(edit self, at: Int, plan: Plan) -> Int? {
  if plan.guests == 0 { return plan.trail }
  @steps.push(Step { stop: at, guests: plan.guests, before: plan.trail })
  @steps.size - 1
}

fn Search.fillings_on(self, problem: Problem, trail: Int?) -> List<Filling> {
  var fillings = List<Filling>(), rest = trail
  while rest is some(at) {
    step = @steps[at]
    fillings.push(Filling { room: problem.stops[step.stop].room, guests: step.guests })
    rest = step.before
  }

  fillings
}
