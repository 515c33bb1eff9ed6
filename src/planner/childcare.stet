// The rules let a child of any age sleep next door to their adults, but a family would rather that
// were the eldest. So once the rooms are chosen, guests are moved among them. The price is the
// same, and every rule still holds. There are two passes:
//
// - `try_redividing_small_rooms` may move anyone, but promises nothing. It can bring a child to an
//   adult without sending another away, and so earn a merit. So it runs before those are awarded.
// - `make_every_helpful_trade` only swaps two children, in rooms of any size. It's what keeps rule
//   12 in NOTES.md. It runs last, since the merits say whether a trade may mix households.
import /src/floor_plan { Room }
import /src/party { Party }
import ./capacity { Space }
import ./guest_set { GuestSet, only }
import ./search { Filling }
import ./units { Units }

type Family { party: read Party, units: read Units, rooms: [Room] }

// ## Dividing two small rooms again

// Every way to divide two rooms' units is tried, so the work doubles with each.
const most_units_to_divide = 10

pub fn try_redividing_small_rooms(
  party: Party,
  units: Units,
  rooms: [Room],
  edit fillings: List<Filling>,
) {
  family = Family { party, units, rooms }
  var has_improved = true
  while has_improved {
    has_improved = false
    for first in 0..fillings.size {
      for second in 0..first {
        if family.redivide(first, second, edit fillings) { has_improved = true }
      }
    }
  }
}

// Returns whether it found a less worrying way to divide two rooms' guests between them.
fn Family.redivide(self, first: Int, second: Int, edit fillings: List<Filling>) -> Bool {
  both = fillings[first].guests | fillings[second].guests
  worry_before = @worry(fillings[first].guests) + @worry(fillings[second].guests)
  movers = @units.all.filter(unit => (unit.guests & both) != 0)
  if worry_before == 0 or movers.size > most_units_to_divide { return false }

  var least_worry = worry_before
  for choice in 1..(1 << movers.size) - 1 {
    var chosen: GuestSet = 0
    for at, unit in movers {
      if ((choice >> at) & 1) == 1 { chosen |= unit.guests }
    }

    worry = @worry(chosen) + @worry(both ^ chosen)
    if worry >= least_worry { continue }

    moving = chosen ^ fillings[first].guests
    if @move_if_allowed(moving, first, second, edit fillings) { least_worry = worry }
  }

  least_worry < worry_before
}

// Each child in the room who has no adult of their own in it adds to this, twice as much for each
// year that they're younger.
fn Family.worry(self, guests: GuestSet) -> Int {
  unminded = @units.unminded_among(guests)
  if unminded == 0 { return 0 }
  var worry = 0
  for position, guest in @party.guests {
    if (unminded & only(position)) != 0 { worry += 1 << (17 - guest.age) }
  }

  worry
}

// ## Trading two children

// Has a child with no adult of their own trade rooms with an older child to get one, until no such
// trade keeps the rules. Each trade lowers the `worry`, so this ends.
pub fn make_every_helpful_trade(
  party: Party,
  units: Units,
  rooms: [Room],
  edit fillings: List<Filling>,
) {
  family = Family { party, units, rooms }

  // A child who must share with someone can't move alone.
  children = List
    .filled_by(party.guests.size, at => (party.guests[at].age, only(at)))
    .filter(
      ((_, child)) => (child & units.separable_children()) != 0
        and units.all.any(unit => unit.guests == child)
    )
    .sorted()

  var has_traded = true
  while has_traded {
    has_traded = false
    for (age, child) in children {
      for (other_age, other) in reverse children {
        if age < other_age and family.trade(child, other, edit fillings) { has_traded = true }
      }
    }
  }
}

// Makes the trade if it gives `child` the adult that they lack, and keeps the rules.
fn Family.trade(self, child: GuestSet, older: GuestSet, edit fillings: List<Filling>) -> Bool {
  (here, there) = (room_of(child, fillings), room_of(older, fillings))
  gaining = @units.minded_by(fillings[there].guests) & ~@units.minded_by(fillings[here].guests)
  (gaining & child) != 0 and @move_if_allowed(child | older, here, there, edit fillings)
}

fn room_of(guest: GuestSet, fillings: [Filling]) -> Int {
  fillings.find_where(filling => (filling.guests & guest) != 0) else panic("everyone has a room")
}

// ## Keeping the rules

// Each of those `moving` is in one of two rooms, and goes to the other. Returns false, and moves
// nobody, if that would break a rule.
fn Family.move_if_allowed(
  self,
  moving: GuestSet,
  first: Int,
  second: Int,
  edit fillings: List<Filling>,
) -> Bool {
  var moved = copy fillings
  for at in [first, second] {
    moved[at].guests ^= moving
    Filling { room, guests } = moved[at]
    if not @units.may_occupy(guests, @units.load_of(guests), Space.of(@rooms[room])) {
      return false
    }
  }

  if not @is_supervised(moved) { return false }
  fillings = moved
  true
}

fn Family.is_supervised(self, fillings: [Filling]) -> Bool {
  fillings.all(filling => {
    var unminded = @units.unminded_among(filling.guests)
    for other in fillings {
      if unminded != 0 and @rooms[filling.room].connects_to.has(@rooms[other.room].number) {
        unminded &= ~@units.minded_by(other.guests)
      }
    }

    unminded == 0
  })
}
