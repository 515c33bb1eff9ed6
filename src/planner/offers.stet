// The arrangements that a hotel offers a party: the best for each of a few things that a family may
// care about.
import format
import json { Json }
import /src/arrangement { Arrangement }
import /src/floor_plan { Pesos, Room }
import /src/party { Party }
import /src/rules { Place }
import /src/stay { Nights }
import ./beds
import ./childcare
import ./guest_set
import ./piecemeal
import ./search { Filling, Goal }
import ./units { Units }

// `adult_in_every_room` is the cheapest where no child relies on a connecting door, and
// `households_apart` the cheapest where no room mixes households.
pub type Merit = cheapest | fewest_rooms | adult_in_every_room | households_apart

pub data Offer is Json { best_for: List<Merit>, arrangement: format.Flat<Arrangement> }

// If it isn't certain, a search was cut short, and there may be better offers than these.
pub data Offers { all: List<Offer>, is_certain: Bool }

// `effort` is what `piecemeal.run` is given for each search, of which there are at most five.
pub fn find(party: Party, rooms: [Room], nights: Nights, effort: Int) -> Offers {
  // Each offer keeps the rules in these rooms, and is priced at their rates.
  claim every offer in result.all {
    rules.keeps_every_rule(party, rooms, offer.arrangement.value.places)
      and offer.arrangement.value.is_priced_for(rooms, nights)
  }

  // The offers are only certain if every search was.
  claim if result.is_certain {
    every piecemeal.run(_, _, _, _) returned finding { finding.is_certain }
  }

  units = Units.of(party, rooms)
  var finder = Finder { party, effort }
  finder.look(units, rooms, :any_fit)
  if finder.found.is_empty() { return Offers { all: [], is_certain: finder.is_certain } }

  finder.look(units, rooms, :cheapest)
  finder.look(units, rooms, :fewest_rooms)
  if units.separable_children() != 0 {
    finder.look(units, rooms.map(room => Room { ..copy room, connects_to: [] }), :cheapest)
  }

  apart = units.with_homes_apart()
  if units.homes.size > 1 { finder.look(apart, rooms, :cheapest) }

  merits = award_merits(finder.found, has_households: not party.households.is_empty())
  all = merits.map((at, best_for) => {
    bound_by = if best_for.has(:households_apart) { apart } else { units }
    places = places_for(finder.found[at], party, bound_by, rooms)
    arranged = arrangement.arrange(party, rooms, places, nights) catch broken {
      panic("the search broke the rule {broken.rule}")
    }

    Offer { best_for, arrangement: format.Flat(arranged) }
  })

  Offers { all, is_certain: finder.is_certain }
}

data Candidate {
  fillings: List<Filling>,
  nightly_rate: Pesos,
  relies_on_doors: Bool,
  mixes_homes: Bool,
}

// Returns the winners' merits, by their positions. A search that was cut short may lose to another,
// so each merit goes to the best of them all.
fn award_merits(candidates: [Candidate], has_households: Bool) -> Map<Int, List<Merit>> {
  var merits = Map<Int, List<Merit>>()
  for merit in Merit.all {
    at = candidates.find_min_by(candidate => rank(candidate, merit)) else break
    if merit == :adult_in_every_room and candidates[at].relies_on_doors { continue }
    if merit == :households_apart and (candidates[at].mixes_homes or not has_households) {
      continue
    }

    merits.get_or_insert(at, []).push(merit)
  }

  merits
}

// Lower is better.
fn rank(candidate: Candidate, merit: Merit) -> (Int, Int, Int, Int) {
  total = candidate.nightly_rate.units
  room_count = candidate.fillings.size
  doors = Int(candidate.relies_on_doors)
  mixing = Int(candidate.mixes_homes)
  match merit {
    :cheapest => (total, doors, room_count, mixing)
    :fewest_rooms => (room_count, total, doors, mixing)
    :adult_in_every_room => (doors, total, room_count, mixing)
    :households_apart => (mixing, total, doors, room_count)
  }
}

type Finder { party: read Party, effort: Int, found: List<Candidate> = [], is_certain: Bool = true }

// `rooms` are the free rooms, perhaps without their doors.
fn Finder.look(edit self, units: Units, rooms: [Room], goal: Goal) {
  var effort = @effort
  finding = piecemeal.run(units, rooms, goal, edit effort)
  if not finding.is_certain { @is_certain = false }
  var fillings = copy (finding.best else return)
  fillings.sort_by(filling => filling.room)

  // This comes before the candidate is judged, since it may end a child's reliance on a door.
  childcare.try_redividing_small_rooms(@party, units, rooms, edit fillings)

  nightly_rate = fillings.sum(filling => rooms[filling.room].nightly_rate)
  relies_on_doors = fillings.any(filling => units.unminded_among(filling.guests) != 0)
  mixes_homes = fillings.any(filling => units.mixes_homes(filling.guests))
  @found.push(Candidate { fillings, nightly_rate, relies_on_doors, mixes_homes })
}

// Settles who sleeps where in a winner. If it won for keeping households apart, so must `units`.
fn places_for(candidate: Candidate, party: Party, units: Units, rooms: [Room]) -> List<Place> {
  var fillings = copy candidate.fillings
  childcare.make_every_helpful_trade(party, units, rooms, edit fillings)
  fillings.flat_map(filling => {
    beds.assign(rooms[filling.room], guest_set.members(filling.guests, party.guests), party)
  })
}
