// The search, for a party with households, own beds or cribs. Few of its guests can trade places,
// so there are far more plans than the search can keep, and those that it keeps may all be dead
// ends.
//
// But it does well with a few guests at a time. So if the whole party is too much for a short
// search, this drafts an arrangement bit by bit, and then searches again for each two or three
// households in the rooms that the others leave. What effort remains goes into beating that draft
// with the whole party, which is the only way to be certain.
import /src/floor_plan { Room }
import ./guest_set { GuestSet }
import ./search { Filling, Finding, Goal }
import ./units { Unit, Units }

// The effort stands in for a time limit, so a change to any of these shares changes which offers
// are found, and the figures in README.md.
//
// The draft gets most of the effort, since a large party's offers come from it. The rest is kept
// for the last search, of the whole party.
const percent_for_the_draft = 80

// A draft is made of many short searches, so one that gets stuck mustn't use much. Each may have
// one of this many shares of the effort.
const shares_of_effort = 40

// It matters more to find a place for a guest who has none than to find a better one.
const shares_to_place_a_guest = 5

// Any other party goes straight to the search. If no draft can be made, this may use nearly twice
// its `effort`: the draft's part of it, and then all of it again.
pub fn run(units: Units, rooms: [Room], goal: Goal, edit effort: Int) -> Finding {
  claim if not units.is_particular {
    every search.run(_, _, _, _, _) returned finding { finding == result }
  }

  if not units.is_particular { return search.run(units, rooms, goal, edit effort) }
  if units.has_misfit(rooms) { return Finding { best: none, is_certain: true } }

  var draft = Draft {
    units,
    rooms,
    goal,
    effort: effort * percent_for_the_draft / 100,
    effort_for_each: effort / shares_of_effort,
  }

  finding = draft.work_out() else draft.search_last(effort)
  effort -= draft.spent
  finding
}

// The `fillings` keep every rule for the guests who are in them. Drafting stops once it has `spent`
// its `effort`.
type Draft {
  units: read Units,
  rooms: [Room],
  goal: Goal,
  effort: Int,
  effort_for_each: Int,
  spent: Int = 0,
  fillings: List<Filling> = [],
}

fn Draft.is_out_of_effort(self) -> Bool { @spent >= @effort }

fn Draft.placed(self) -> GuestSet {
  var guests: GuestSet = 0
  for filling in @fillings { guests |= filling.guests }
  guests
}

fn Draft.is_whole(self) -> Bool { @placed() == @units.everyone() }

fn Draft.cost_of(self, fillings: [Filling]) -> Int {
  fillings.sum(filling => search.cost_of(@rooms[filling.room], @goal))
}

// Returns the answer, if it comes upon one that's certain.
fn Draft.work_out(edit self) -> Finding? {
  first = @search_for(@units.everyone(), @rooms, @goal, @effort_for_each)
  if first.is_certain { return first }

  if first.best is some(fillings) {
    @fillings = fillings
  } else if @has_hopeless_home() {
    return Finding { best: none, is_certain: true }
  } else {
    @place_everyone()
  }

  if not @is_whole() { return none }
  if @goal == :any_fit { return Finding { best: @fillings, is_certain: true } }
  @improve()
  none
}

// Searches for the whole party, to beat the draft or to do without one.
fn Draft.search_last(edit self, whole_effort: Int) -> Finding {
  // A draft that came to nothing mustn't cost the party a fit that the search alone would find.
  if not @is_whole() {
    return @spend(whole_effort, @units, @rooms, @goal, Int.max_value())
  }

  last = @spend(whole_effort - @spent, @units, @rooms, @goal, @cost_of(@fillings))
  Finding { best: last.best else @fillings, is_certain: last.is_certain }
}

// One of the short searches that a draft is made from.
fn Draft.search_for(
  edit self,
  guests: GuestSet,
  rooms: [Room],
  goal: Goal,
  limit: Int,
  to_beat: Int = Int.max_value(),
) -> Finding {
  if @is_out_of_effort() { return Finding { best: none, is_certain: false } }
  @spend(min(@effort - @spent, limit), @units.among(guests), rooms, goal, to_beat)
}

// Runs the search with the effort that it's `allowed`, and counts what it used.
fn Draft.spend(
  edit self,
  allowed: Int,
  units: Units,
  rooms: [Room],
  goal: Goal,
  to_beat: Int,
) -> Finding {
  var left = allowed
  finding = search.run(units, rooms, goal, edit left, to_beat)
  @spent += allowed - left
  finding
}

// ## Ruling the party out

// Adds the adults of each child's own household, and whoever must share with them, and so on.
fn Draft.with_their_adults(self, guests: GuestSet) -> GuestSet {
  var all = guests
  loop {
    var wanted = all
    for home in @units.homes {
      if (home.separable_children & all) != 0 { wanted |= home.own_adults() }
    }

    wanted = @units.guests_where(unit => (unit.guests & wanted) != 0)
    if wanted == all { return all }
    all = wanted
  }
}

// Says whether some household with children wouldn't fit even with the hotel to itself.
fn Draft.has_hopeless_home(edit self) -> Bool {
  for home in @units.homes {
    if home.separable_children == 0 { continue }

    // That shows nothing if an adult who's left out could have looked after one of the children.
    guests = @with_their_adults(home.members)
    if (guests & @units.minded_by(~guests)) != 0 { continue }

    finding = @search_for(guests, @rooms, :any_fit, @effort_for_each)
    if finding.is_certain and finding.best is none { return true }
  }

  false
}

// ## A first draft

// Places a unit at a time, so that each search is a small one. If a unit doesn't fit in the rooms
// that are left, it's tried along with each household in turn. This stops at one that still
// doesn't.
fn Draft.place_everyone(edit self) {
  for unit in @units.all.sorted_by(unit => @turn_of(unit)) {
    if (unit.guests & @placed()) != 0 { continue }
    escorted = @ways_to_escort(unit)
    smallest = escorted.first() else return
    in_company = @units.homes.map(home => smallest | (home.members & @placed()))
    if not (escorted + in_company).any(guests => @place_again(guests)) { return }
  }
}

// Scarce rooms and adults go to those who are placed first.
fn Draft.turn_of(self, unit: Unit) -> (Bool, Bool, Bool, Bool, Int) {
  any_adult_will_do =
    unit.home is some(at) and @units.homes[at].adults != @units.homes[at].own_adults()
  needs = unit.needs
  (
    unit.home is not none,
    not needs.avoids_stairs,
    needs.load.needing_cribs == 0,
    any_adult_will_do,
    -needs.load.guests,
  )
}

// Each has the unit, and an adult for each of its children. Adults who have few others tied to them
// are tried first.
fn Draft.ways_to_escort(self, unit: Unit) -> List<GuestSet> {
  var escorts = @units.all
    .filter(other => other.needs.has_adult)
    .map(other => @with_those_tied_to(other.guests))
  escorts.sort_by(guests => guests.count_ones())

  var ways = List<GuestSet>()
  for first in 0..escorts.size {
    in_turn = escorts[first..] + escorts[..first]
    var guests = unit.guests
    while in_turn.first_where(
      escort => (@units.minded_by(escort) & @units.unminded_among(guests)) != 0
    ) is some(escort) {
      guests |= escort
    }

    ways.push_unique(guests)
  }

  ways
}

// ## A better one

// Setting up a search takes about as long for each room as trying this many fillings. That's only
// counted here, where there may be thousands, so that a large hotel doesn't cut the first draft
// short.
const effort_for_a_room = 5

fn Draft.improve(edit self) {
  var tried = Set.of([@units.everyone()]), has_improved = true
  while has_improved {
    has_improved = false
    for guests in @choices() {
      if @is_out_of_effort() { return }
      moved = @with_those_tied_to(guests)
      if tried.has(moved) { continue }
      tried.add(moved)
      @spent += effort_for_a_room * @rooms.size
      if @place_again(moved) { has_improved = true }
    }
  }
}

// A household with more guests than this is taken a room at a time.
const most_in_a_part = 8

// Returns each one, two or three parts of the party, with the fewest guests first.
fn Draft.choices(self) -> List<GuestSet> {
  var parts = List<GuestSet>()
  for home in @units.homes {
    if home.members.count_ones() <= most_in_a_part {
      parts.push(home.members)
      continue
    }

    for filling in @fillings {
      if (filling.guests & home.members) != 0 { parts.push(filling.guests & home.members) }
    }
  }

  var choices = Set<GuestSet>()
  for at, first in parts {
    for second in parts[at..] {
      for third in parts[at..] { choices.add(first | second | third) }
    }
  }

  choices.keys().sorted_by(guests => guests.count_ones())
}

// Looks for rooms for the guests, and those tied to them, while all the others stay where they are.
// Returns whether that placed more guests, or the same for less.
fn Draft.place_again(edit self, guests: GuestSet) -> Bool {
  if @is_out_of_effort() { return false }
  moved = @with_those_tied_to(guests)
  kept = @fillings.filter(filling => (filling.guests & moved) == 0)
  were_placed = (moved & ~@placed()) == 0
  to_beat = if were_placed { @cost_of(@fillings) - @cost_of(kept) } else { Int.max_value() }
  limit = if were_placed { @effort_for_each } else { shares_to_place_a_guest * @effort_for_each }

  free = List.filled_by(@rooms.size, at => at).filter(at => kept.all(filling => filling.room != at))
  found =
    @search_for(moved, free.map(at => @rooms[at]), @goal, limit, to_beat).best else return false
  @fillings = kept + found.map(filling => Filling { ..filling, room: free[filling.room] })
  true
}

// Adds their roommates, and those in a room next door where a child relies on the door, and so on.
fn Draft.with_those_tied_to(self, guests: GuestSet) -> GuestSet {
  var all = guests
  loop {
    before = all
    for filling in @fillings {
      if (filling.guests & all) == 0 { continue }
      all |= filling.guests
      for other in @fillings {
        if @relies_on(filling, other) or @relies_on(other, filling) { all |= other.guests }
      }
    }

    if all == before { return all }
  }
}

fn Draft.relies_on(self, filling: Filling, other: Filling) -> Bool {
  @rooms[filling.room].connects_to.has(@rooms[other.room].number)
    and (@units.unminded_among(filling.guests) & @units.minded_by(other.guests)) != 0
}
