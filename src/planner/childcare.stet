// The rules let a child of any age sleep next door to their adults, but a family would rather that
// were the eldest. So once the rooms are chosen, this moves guests among them. The price is the
// same, and every rule still holds.
import /src/floor_plan { Room }
import /src/party { Party }
import ./capacity { Space }
import ./guest_set { GuestSet, only }
import ./search { Filling }
import ./units { Units }

// Every way to divide two rooms' units is tried, so two large rooms are left to `trade_children`.
const most_units_to_divide = 10

pub fn keep_youngest_close(
  party: Party,
  units: Units,
  rooms: [Room],
  edit fillings: List<Filling>,
) {
  family = Family { party, units, rooms }
  var has_improved = true
  while has_improved {
    has_improved = false
    for first in 0..fillings.size {
      for second in 0..first {
        if family.divide_again(first, second, edit fillings) { has_improved = true }
      }
    }
  }
}

// Has a child with no adult of their own trade rooms with an older child to get one, until no such
// trade keeps the rules. Each trade lowers the `worry`, so this ends.
pub fn trade_children(party: Party, units: Units, rooms: [Room], edit fillings: List<Filling>) {
  family = Family { party, units, rooms }

  // A child who must share with someone can't move alone.
  children = List
    .filled_by(party.guests.size, at => (party.guests[at].age, only(at)))
    .filter(
      ((_, child)) => (child & units.separable_children()) != 0
        and units.all.any(unit => unit.guests == child)
    )
    .sorted()

  var has_traded = true
  while has_traded {
    has_traded = false
    for (age, child) in children {
      for (other_age, other) in reverse children {
        if age < other_age and family.trade(child, other, edit fillings) { has_traded = true }
      }
    }
  }
}

type Family { party: read Party, units: read Units, rooms: [Room] }

// Returns whether it found a less worrying way to divide two rooms' guests between them.
fn Family.divide_again(self, first: Int, second: Int, edit fillings: List<Filling>) -> Bool {
  both = fillings[first].guests | fillings[second].guests
  worry_before = @worry(fillings[first].guests) + @worry(fillings[second].guests)
  movers = @units.all.filter(unit => (unit.guests & both) != 0)
  if worry_before == 0 or movers.size > most_units_to_divide { return false }

  var least_worry = worry_before
  for choice in 1..(1 << movers.size) - 1 {
    var chosen: GuestSet = 0
    for at, unit in movers {
      if ((choice >> at) & 1) == 1 { chosen |= unit.guests }
    }

    worry = @worry(chosen) + @worry(both ^ chosen)
    if worry >= least_worry { continue }

    var divided = copy fillings
    divided[first].guests = chosen
    divided[second].guests = both ^ chosen
    if @may_occupy(divided[first]) and @may_occupy(divided[second]) and @is_supervised(divided) {
      fillings = divided
      least_worry = worry
    }
  }

  least_worry < worry_before
}

// Makes the trade if it gives `child` the adult that they lack, and keeps the rules.
fn Family.trade(self, child: GuestSet, older: GuestSet, edit fillings: List<Filling>) -> Bool {
  (here, there) = (room_of(child, fillings), room_of(older, fillings))
  gaining = @units.minded_by(fillings[there].guests) & ~@units.minded_by(fillings[here].guests)
  if (gaining & child) == 0 { return false }

  var traded = copy fillings
  for at in [here, there] { traded[at].guests ^= child | older }
  if not (@may_occupy(traded[here]) and @may_occupy(traded[there]) and @is_supervised(traded)) {
    return false
  }

  fillings = traded
  true
}

fn room_of(guest: GuestSet, fillings: [Filling]) -> Int {
  fillings.find_where(filling => (filling.guests & guest) != 0) else panic("everyone has a room")
}

// Each child in the room who has no adult of their own in it adds to this, twice as much for each
// year that they're younger.
fn Family.worry(self, guests: GuestSet) -> Int {
  unminded = @units.unminded_among(guests)
  if unminded == 0 { return 0 }
  var worry = 0
  for position, guest in @party.guests {
    if (unminded & only(position)) != 0 { worry += 1 << (17 - guest.age) }
  }

  worry
}

fn Family.may_occupy(self, filling: Filling) -> Bool {
  @units.may_occupy(filling.guests, @units.load_of(filling.guests), Space.of(@rooms[filling.room]))
}

fn Family.is_supervised(self, fillings: [Filling]) -> Bool {
  fillings.all(filling => {
    var unminded = @units.unminded_among(filling.guests)
    for other in fillings {
      if unminded != 0 and @rooms[filling.room].connects_to.has(@rooms[other.room].number) {
        unminded &= ~@units.minded_by(other.guests)
      }
    }

    unminded == 0
  })
}
