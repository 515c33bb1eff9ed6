// Inside one room: whether its beds can take some guests, and who gets which.
import /src/floor_plan { Bed, Room }
import /src/party { Guest, Party }
import /src/rules { Place }
import ./guest_set { GuestSet, only }

// All that matters about some guests' need for beds. Babies fit a crib and climbers may have an
// upper bunk, and nobody is both. Only babies can be `needing_cribs`.
pub data Load { guests: Int = 0, babies: Int = 0, climbers: Int = 0, needing_cribs: Int = 0 }

pub fn Load.of(guests: [Guest]) -> Load {
  Load {
    guests: guests.size,
    babies: guests.count(guest => guest.fits_crib()),
    climbers: guests.count(guest => guest.may_climb_to_bunk()),
    needing_cribs: guests.count(guest => guest.needs_crib),
  }
}

pub fn Load.plus(self, other: Load) -> Load {
  Load {
    guests: @guests + other.guests,
    babies: @babies + other.babies,
    climbers: @climbers + other.climbers,
    needing_cribs: @needing_cribs + other.needing_cribs,
  }
}

// A room's limit, how many sleeping places it has of each sort, and whether it needs no stairs. The
// places for anyone are in its `ordinary_beds`.
pub data Space {
  limit: Int,
  cribs: Int,
  upper_bunks: Int,
  for_anyone: Int,
  ordinary_beds: Int,
  is_step_free: Bool = false,
}

pub fn Space.of(room: Room) -> Space {
  Space { ..Space.of_beds(room.beds, room.max_guests), is_step_free: room.is_step_free }
}

fn Space.of_beds(beds: [Bed], limit: Int) -> Space {
  Space {
    limit,
    cribs: beds.count(bed => bed == :crib),
    upper_bunks: beds.count(bed => bed == :upper_bunk),
    for_anyone: beds.filter(suits_anyone).sum(bed => bed.sleeps),
    ordinary_beds: beds.count(suits_anyone),
  }
}

fn suits_anyone(bed: Bed) -> Bool { bed is not :crib | :upper_bunk }

// The most guests that the room could take from among `load`.
pub fn Space.most_of(self, load: Load) -> Int {
  min(@limit, @for_anyone + min(@cribs, load.babies) + min(@upper_bunks, load.climbers))
}

// This supposes that any two guests may share a bed.
pub fn Space.has_places_for(self, load: Load) -> Bool {
  load.guests <= @most_of(load) and load.needing_cribs <= @cribs
}

// Two guests may share a bed if they're in the same circle.
pub type Circle = alone(Text) | household(Int)

pub fn Circle.of(guest: Guest, party: Party) -> Circle {
  if guest.own_bed { :alone(guest.name) } else { :household(party.household_of(guest)) }
}

// All that matters about some circles' need for ordinary beds, with a bit for each circle. Babies
// who need a crib are left out, since they'll have one.
pub type Circles {
  count: Int = 0,
  odd: u64 = 0,  // It has an odd number of guests.
  babies: Spread = Spread {},
  climbers: Spread = Spread {},
}

// The circles that have some of a sort of guest, and those that have an odd number.
data Spread { present: u64 = 0, odd: u64 = 0 }

fn Spread.add(edit self, bit: u64, guests: Int) {
  if guests > 0 { @present |= bit }
  if guests % 2 == 1 { @odd |= bit }
}

pub fn Circles.new() -> Circles { Circles {} }

pub fn Circles.add(edit self, circle: Load) {
  bit = u64(1) << @count
  @count += 1
  if (circle.guests - circle.needing_cribs) % 2 == 1 { @odd |= bit }
  @babies.add(bit, circle.babies - circle.needing_cribs)
  @climbers.add(bit, circle.climbers)
}

// A limit on the odd circles that some special beds can make even. Once those in `flipped` have
// changed between odd and even, the beds can at best see to those in `free`, and `others` more.
data Limit { flipped: u64 = 0, free: u64 = 0, others: Int = 0 }

// Each bed sees to one circle at most, and only to a circle with a guest who suits it. And if all
// of those guests were taken out, each who is then put back sees to one at most.
fn Spread.limits(self, guests: Int, beds: Int) -> [Limit; 3] {
  [Limit { others: beds }, Limit { free: @present }, Limit { flipped: @odd, others: guests - beds }]
}

// For a load that the room has places for, says whether they're still enough if each circle keeps
// to its own beds.
//
// The cribs and upper bunks are filled, and each circle that's then odd has a guest who sleeps
// alone. Leaving the fewest is a maximum matching, and by the Tutte-Berge formula the strictest of
// these limits can be met. The search asks this far too often to try the ways themselves.
pub fn Space.has_beds_by_circle(self, load: Load, circles: Circles) -> Bool {
  babies = load.babies - load.needing_cribs
  (cribs, bunks) = (min(@cribs - load.needing_cribs, babies), min(@upper_bunks, load.climbers))
  var alone = 0
  for by_cribs in circles.babies.limits(babies, cribs) {
    for by_bunks in circles.climbers.limits(load.climbers, bunks) {
      odd = (circles.odd ^ by_cribs.flipped ^ by_bunks.flipped) & ~by_cribs.free & ~by_bunks.free
      alone = max(alone, odd.count_ones() - by_cribs.others - by_bunks.others)
    }
  }

  // If no circle has both sorts, either lot of circles may be left with an odd number in all.
  (with_babies, with_climbers) = (circles.babies.present, circles.climbers.present)
  if (with_babies & with_climbers) == 0 {
    alone = max(
      alone,
      (circles.odd & ~with_babies & ~with_climbers).count_ones()
        + ((circles.odd & with_babies).count_ones() + cribs) % 2
        + ((circles.odd & with_climbers).count_ones() + bunks) % 2,
    )
  }

  load.guests - load.needing_cribs - cribs - bunks + alone <= 2 * @ordinary_beds
}

fn Space.has_places_and_beds_for(self, guests: [Guest], party: Party) -> Bool {
  var circles = Circles {}
  for _, circle in guests.group_by(guest => Circle.of(guest, party)) {
    circles.add(Load.of(circle))
  }

  load = Load.of(guests)
  @has_places_for(load) and @has_beds_by_circle(load, circles)
}

// ## Who gets which bed

// The work of finding the best way doubles with each guest.
const most_guests_to_solve = 10

// Gives each guest a bed, with the least of the `Drawback`s.
pub fn assign(room: Room, guests: [Guest], party: Party) -> List<Place> {
  require Space.of(room).has_places_and_beds_for(guests, party)

  // Cribs are filled first, then upper bunks, and then the widest of the rest.
  beds = room.beds.sorted_by(bed => (bed != :crib, bed != :upper_bunk, -bed.sleeps, Int(bed)))
  roommates = Roommates.of(guests, party)
  layout = if guests.size <= most_guests_to_solve {
    roommates.best_layout(beds, roommates.everyone())
  } else {
    roommates.good_layout(beds, party)
  }

  var places = List<Place>()
  for at, bed in beds {
    bed_number = 1 + beds[..at].count(earlier => earlier == bed)
    for sleeper in reverse guest_set.members(layout[at], roommates.guests) {
      places.push(Place { guest: sleeper.name, room: room.number, bed, bed_number })
    }
  }

  places
}

// Who might have one bed.
data Choice { sleepers: GuestSet = 0, cost: Int = 0 }

// What a family would rather avoid, from the worst, with one for each line of the order in
// NOTES.md. The last two are about shared beds, whose number the fourth has settled.
// A room has at most 30 beds, so each outweighs any number of those below it.
table Drawback     | cost: Int {
  empty_crib       | 1 << 25
  baby_with_child  | 1 << 20
  adult_climbs     | 1 << 15
  shared_bed       | 1 << 10
  not_a_couple     | 1 << 5
  not_two_children | 1
}

// Each list of choices is in the order that breaks ties. The youngest get the cribs and the upper
// bunks, and the eldest the widest of the beds that aren't shared.
type Roommates {
  guests: List<Guest>,  // From the youngest. A GuestSet here has positions in this list.
  in_crib: List<Choice>,
  in_upper_bunk: List<Choice>,
  alone: List<Choice>,
  pairs: List<Choice>,
}

fn Roommates.of(unsorted: [Guest], party: Party) -> Roommates {
  guests = unsorted.sorted_by(guest => guest.age)
  var in_crib = List<Choice>(), in_upper_bunk = List<Choice>(), alone = List<Choice>()
  for at, guest in guests {
    sleepers = only(at)
    if guest.fits_crib() { in_crib.push(Choice { sleepers }) }
    if not guest.needs_crib { alone.insert(0, Choice { sleepers }) }
    if guest.may_climb_to_bunk() {
      cost = if guest.is_adult() { Drawback.adult_climbs.cost } else { 0 }
      in_upper_bunk.push(Choice { sleepers, cost })
    }
  }

  // A bed may also be left empty.
  in_crib.push(Choice { cost: Drawback.empty_crib.cost })
  in_upper_bunk.push(Choice {})
  alone.push(Choice {})
  Roommates { pairs: pairs_among(guests, party), guests, in_crib, in_upper_bunk, alone }
}

// Each two guests who may share a bed, beginning with those who'd least mind.
fn pairs_among(guests: [Guest], party: Party) -> List<Choice> {
  circles = guests.map(guest => Circle.of(guest, party))
  requests = guests.map(guest => requests_naming(guest, party))
  var pairs = List<((Int, Int), Choice)>()
  for second, elder in guests {
    for first, younger in guests[..second] {
      if circles[first] != circles[second] or younger.needs_crib or elder.needs_crib { continue }

      asked_to_share = (requests[first] & requests[second]) != 0
      adults = Int(younger.is_adult()) + Int(elder.is_adult())
      var cost = Drawback.shared_bed.cost
      if adults == 0 and younger.fits_crib() { cost += Drawback.baby_with_child.cost }
      if adults < 2 or not asked_to_share { cost += Drawback.not_a_couple.cost }
      if adults > 0 { cost += Drawback.not_two_children.cost }

      reluctance = (awkwardness(asked_to_share, adults), elder.age - younger.age)
      pairs.push((reluctance, Choice { sleepers: only(first) | only(second), cost }))
    }
  }

  pairs.sorted_by(((reluctance, _)) => reluctance).map(((_, pair)) => pair)
}

// A bit for each of the party's requests to share.
fn requests_naming(guest: Guest, party: Party) -> u64 {
  var requests: u64 = 0
  for at, group in party.must_share {
    if group.has(guest.name) { requests |= u64(1) << at }
  }

  requests
}

table awkwardness(asked_to_share: Bool, adults: Int) -> Int {
  true  | 2 => 0
  _     | 0 => 1
  true  | _ => 2
  false | 2 => 3
  false | _ => 4
}

fn Roommates.everyone(self) -> GuestSet { guest_set.matching(@guests, _ => true) }

// Who of those `standing` might have the first of `beds`, which are in `assign`'s order. It's only
// shared if there aren't enough for one each.
fn Roommates.choices(self, beds: [Bed], standing: GuestSet) -> List<Choice> {
  match beds[0] {
    :crib => open_to(@in_crib, standing)
    :upper_bunk => open_to(@in_upper_bunk, standing)
    _ if standing.count_ones() <= beds.size => open_to(@alone, standing).first_items(1)
    _ if standing.count_ones() <= beds.sum(bed => bed.sleeps) => open_to(@pairs, standing)
    else => []
  }
}

fn open_to(choices: [Choice], standing: GuestSet) -> List<Choice> {
  choices.filter(choice => (choice.sleepers & ~standing) == 0)
}

// Returns who's in each bed, in the way that costs least. The beds have to sleep those guests.
fn Roommates.best_layout(self, beds: [Bed], guests: GuestSet) -> List<GuestSet> {
  var known = Map<(Int, GuestSet), Choice?>(), layout = List<GuestSet>(), standing = guests
  for at in 0..beds.size {
    best = @best_choice(beds[at..], standing, edit known) else panic("the beds sleep these guests")
    layout.push(best.sleepers)
    standing ^= best.sleepers
  }

  layout
}

// Returns who should have the first of `beds`, with the cost of them all, or none if they can't
// sleep those `standing`. `known` has the answers so far, by how many beds were left.
fn Roommates.best_choice(
  self,
  beds: [Bed],
  standing: GuestSet,
  edit known: Map<(Int, GuestSet), Choice?>,
) -> Choice? {
  if beds.is_empty() {
    return if standing == 0 { Choice {} } else { none }
  }

  if known.get((beds.size, standing)) is some(answer) { return answer }

  var best: Choice? = none
  for choice in @choices(beds, standing) {
    // allow(may-not-terminate): each call has one bed fewer, and a room has at most 30.
    rest = @best_choice(beds[1..], standing ^ choice.sleepers, edit known) else continue
    cost = choice.cost + rest.cost
    if best is not some(earlier) or cost < earlier.cost { best = Choice { ..choice, cost } }
  }

  known[(beds.size, standing)] = best
  best
}

// Begins with a layout that fits, and goes on until each three beds are at their best. A change
// lowers the cost, or else wins a tie, so this ends.
fn Roommates.good_layout(self, beds: [Bed], party: Party) -> List<GuestSet> {
  var layout = @first_layout(beds, party)
  loop {
    before = copy layout
    for first in 0..beds.size {
      for second in first + 1..beds.size {
        for third in second + 1..beds.size {
          three = [first, second, third]
          guests = layout[first] | layout[second] | layout[third]
          for at, sleepers in @best_layout(three.map(bed => beds[bed]), guests) {
            layout[three[at]] = sleepers
          }
        }
      }
    }

    if layout == before { return layout }
  }
}

// Fills each bed in turn, at the least cost that leaves the other guests able to sleep in the rest.
fn Roommates.first_layout(self, beds: [Bed], party: Party) -> List<GuestSet> {
  var layout = List<GuestSet>(), standing = @everyone()
  for at in 0..beds.size {
    spare = Space.of_beds(beds[at + 1..], @guests.size)
    choices = @choices(beds[at..], standing).sorted_by(choice => choice.cost)
    chosen = choices.first_where(choice => {
      spare.has_places_and_beds_for(guest_set.members(standing ^ choice.sleepers, @guests), party)
    }) else panic("the beds sleep these guests")

    layout.push(chosen.sleepers)
    standing ^= chosen.sleepers
  }

  layout
}
