// Who gets which bed, once it's settled who is in a room. NOTES.md has the order of preference.
import /src/floor_plan { Bed, Room }
import /src/party { Guest, Party }
import /src/rules { Place }
import ./capacity { Circle, Space }
import ./guest_set { GuestSet, only }

// The work of finding the best way doubles with each guest.
const most_guests_to_solve = 10

// Gives each guest a bed, with the least of the `Drawback`s.
pub fn assign(room: Room, guests: [Guest], party: Party) -> List<Place> {
  require Space.of(room).has_places_and_beds_for(guests, party)

  // Cribs are filled first, then upper bunks, and then the widest of the rest.
  beds = room.beds.sorted_by(bed => (bed != :crib, bed != :upper_bunk, -bed.sleeps, Int(bed)))
  roommates = Roommates.of(guests, party)
  layout = if guests.size <= most_guests_to_solve {
    roommates.best_layout(beds, roommates.everyone())
  } else {
    roommates.good_layout(beds, party)
  }

  var places = List<Place>()
  for at, bed in beds {
    bed_number = 1 + beds[..at].count(earlier => earlier == bed)
    for sleeper in reverse guest_set.members(layout[at], roommates.guests) {
      places.push(Place { guest: sleeper.name, room: room.number, bed, bed_number })
    }
  }

  places
}

// Who might have one bed, and the cost of that bed's `Drawback`s.
data Choice { sleepers: GuestSet = 0, cost: Int = 0 }

// What a family would rather avoid, from the worst, with one for each line of the order in
// NOTES.md. The last two are about shared beds, whose number the fourth has settled.
// A room has at most 30 beds, so each outweighs any number of those below it.
table Drawback     | cost: Int {
  empty_crib       | 1 << 25
  baby_with_child  | 1 << 20
  adult_climbs     | 1 << 15
  shared_bed       | 1 << 10
  not_a_couple     | 1 << 5
  not_two_children | 1
}

// Each list of choices is in the order that breaks ties. The youngest get the cribs and the upper
// bunks, and the eldest the widest of the beds that aren't shared.
type Roommates {
  guests: List<Guest>,  // From the youngest. A GuestSet here has positions in this list.
  in_crib: List<Choice>,
  in_upper_bunk: List<Choice>,
  alone: List<Choice>,
  pairs: List<Choice>,
}

fn Roommates.of(unsorted: [Guest], party: Party) -> Roommates {
  guests = unsorted.sorted_by(guest => guest.age)
  var in_crib = List<Choice>(), in_upper_bunk = List<Choice>(), alone = List<Choice>()
  for at, guest in guests {
    sleepers = only(at)
    if guest.fits_crib() { in_crib.push(Choice { sleepers }) }
    if not guest.needs_crib { alone.insert(0, Choice { sleepers }) }
    if guest.may_climb_to_bunk() {
      cost = if guest.is_adult() { Drawback.adult_climbs.cost } else { 0 }
      in_upper_bunk.push(Choice { sleepers, cost })
    }
  }

  // A bed may also be left empty.
  in_crib.push(Choice { cost: Drawback.empty_crib.cost })
  in_upper_bunk.push(Choice {})
  alone.push(Choice {})
  Roommates { pairs: pairs_among(guests, party), guests, in_crib, in_upper_bunk, alone }
}

// Who might share a bed, from those who'd least mind. This order breaks ties.
type Pairing = couple | two_children | adult_and_child_who_asked | two_adults | adult_and_child

table pairing_of(adults: Int, asked_to_share: Bool) -> Pairing {
  0 | _     => :two_children
  2 | true  => :couple
  2 | false => :two_adults
  _ | true  => :adult_and_child_who_asked
  _ | false => :adult_and_child
}

// Each two guests who may share a bed, beginning with those who'd least mind.
fn pairs_among(guests: [Guest], party: Party) -> List<Choice> {
  circles = guests.map(guest => Circle.of(guest, party))
  requests = guests.map(guest => requests_naming(guest, party))
  var pairs = List<((Int, Int), Choice)>()
  for second, elder in guests {
    for first, younger in guests[..second] {
      if circles[first] != circles[second] or younger.needs_crib or elder.needs_crib { continue }

      adults = Int(younger.is_adult()) + Int(elder.is_adult())
      pairing = pairing_of(adults, asked_to_share: (requests[first] & requests[second]) != 0)
      var cost = Drawback.shared_bed.cost
      if pairing == :two_children and younger.fits_crib() { cost += Drawback.baby_with_child.cost }
      if pairing != :couple { cost += Drawback.not_a_couple.cost }
      if pairing != :two_children { cost += Drawback.not_two_children.cost }

      reluctance = (Int(pairing), elder.age - younger.age)
      pairs.push((reluctance, Choice { sleepers: only(first) | only(second), cost }))
    }
  }

  pairs.sorted_by(((reluctance, _)) => reluctance).map(((_, pair)) => pair)
}

// A bit for each of the party's requests to share.
fn requests_naming(guest: Guest, party: Party) -> u64 {
  var requests: u64 = 0
  for at, group in party.must_share {
    if group.has(guest.name) { requests |= u64(1) << at }
  }

  requests
}

fn Roommates.everyone(self) -> GuestSet { guest_set.matching(@guests, _ => true) }

// Who of those `standing` might have the first of `beds`, which are in `assign`'s order. It's only
// shared if there aren't enough for one each.
fn Roommates.choices(self, beds: [Bed], standing: GuestSet) -> List<Choice> {
  match beds[0] {
    :crib => open_to(@in_crib, standing)
    :upper_bunk => open_to(@in_upper_bunk, standing)

    // Only ordinary beds are left, and nobody has to share, so every choice would cost nothing. The
    // first is the one that wins the tie: the eldest, or an empty bed if nobody is left.
    _ if standing.count_ones() <= beds.size => open_to(@alone, standing).first_items(1)
    _ if standing.count_ones() <= beds.sum(bed => bed.sleeps) => open_to(@pairs, standing)
    else => []
  }
}

fn open_to(choices: [Choice], standing: GuestSet) -> List<Choice> {
  choices.filter(choice => (choice.sleepers & ~standing) == 0)
}

// The best way to use some beds: who has the first, and what all of those beds then cost together.
data Solution { in_first_bed: GuestSet, total_cost: Int }

// Returns who's in each bed, in the way that costs least. The beds have to sleep those guests.
fn Roommates.best_layout(self, beds: [Bed], guests: GuestSet) -> List<GuestSet> {
  var known = Map<(Int, GuestSet), Solution?>(), layout = List<GuestSet>(), standing = guests
  for at in 0..beds.size {
    best = @solve(beds[at..], standing, edit known) else panic("the beds sleep these guests")
    layout.push(best.in_first_bed)
    standing ^= best.in_first_bed
  }

  layout
}

// Returns none if the beds can't sleep those `standing`. `known` has the answers so far, by how
// many beds were left.
fn Roommates.solve(
  self,
  beds: [Bed],
  standing: GuestSet,
  edit known: Map<(Int, GuestSet), Solution?>,
) -> Solution? {
  if beds.is_empty() {
    return if standing == 0 { Solution { in_first_bed: 0, total_cost: 0 } } else { none }
  }

  if known.get((beds.size, standing)) is some(answer) { return answer }

  var best: Solution? = none
  for choice in @choices(beds, standing) {
    // allow(may-not-terminate): each call has one bed fewer, and a room has at most 30.
    rest = @solve(beds[1..], standing ^ choice.sleepers, edit known) else continue
    total_cost = choice.cost + rest.total_cost
    if best is not some(earlier) or total_cost < earlier.total_cost {
      best = Solution { in_first_bed: choice.sleepers, total_cost }
    }
  }

  known[(beds.size, standing)] = best
  best
}

// Begins with a layout that fits, and goes on until each three beds are at their best. A change
// lowers the cost, or else wins a tie, so this ends.
fn Roommates.good_layout(self, beds: [Bed], party: Party) -> List<GuestSet> {
  var layout = @first_layout(beds, party)
  loop {
    before = copy layout
    for first in 0..beds.size {
      for second in first + 1..beds.size {
        for third in second + 1..beds.size {
          three = [first, second, third]
          guests = layout[first] | layout[second] | layout[third]
          for at, sleepers in @best_layout(three.map(bed => beds[bed]), guests) {
            layout[three[at]] = sleepers
          }
        }
      }
    }

    if layout == before { return layout }
  }
}

// Fills each bed in turn, at the least cost that leaves the other guests able to sleep in the rest.
fn Roommates.first_layout(self, beds: [Bed], party: Party) -> List<GuestSet> {
  var layout = List<GuestSet>(), standing = @everyone()
  for at in 0..beds.size {
    spare = Space.of_beds(beds[at + 1..], @guests.size)
    choices = @choices(beds[at..], standing).sorted_by(choice => choice.cost)
    chosen = choices.first_where(choice => {
      spare.has_places_and_beds_for(guest_set.members(standing ^ choice.sleepers, @guests), party)
    }) else panic("the beds sleep these guests")

    layout.push(chosen.sleepers)
    standing ^= chosen.sleepers
  }

  layout
}
