// The party as the search sees it. A unit is placed whole: it's one guest, or all those who are
// tied together by requests to share.
import /src/floor_plan { Room }
import /src/party { Guest, Party }
import ./capacity { Circle, Circles, Load, Space }
import ./guest_set { GuestSet, only }

// Two units with the same needs can trade places. They have the same `makeup` if their guests are
// in the same households and ask the same of a bed, one for one.
pub data Needs { load: Load, has_adult: Bool, avoids_stairs: Bool, makeup: Int }

// `home` is a position among the homes, or none if the unit's guests are of several.
pub data Unit { guests: GuestSet, needs: Needs, home: Int? }

// A household, or the guests who are in none. Any of `adults` will do for its children, so for
// those in none that's every adult. A child is separable if they could be put in a room without one
// of those adults, because they needn't share with any of them.
pub data Home { members: GuestSet, adults: GuestSet, separable_children: GuestSet }

pub fn Home.own_adults(self) -> GuestSet { @adults & @members }

// `all` has each home's units together, with the hardest to place first, and those with the same
// needs side by side. Two guests may share a bed if they're in one of the `circles`.
pub data Units {
  all: List<Unit>,
  babies: GuestSet,
  climbers: GuestSet,
  needing_cribs: GuestSet,
  avoiding_stairs: GuestSet,
  circles: List<GuestSet>,
  homes: List<Home>,
  is_particular: Bool,              // The party has households, or asks for own beds or cribs.
  keeps_homes_apart: Bool = false,  // No room may have guests of two homes.
}

// A need that makes no difference among `rooms` is left out, so that more units are alike.
pub fn Units.of(party: Party, rooms: [Room]) -> Units {
  has_cribs = rooms.any(room => room.beds.has(:crib))
  has_bunks = rooms.any(room => room.beds.has(:upper_bunk))
  has_stairs = rooms.any(room => not room.is_step_free)
  adults = guest_set.matching(party.guests, guest => guest.is_adult())

  sets = tied_together(party)
  var units = Units {
    all: [],
    babies: guest_set.matching(party.guests, guest => has_cribs and guest.fits_crib()),
    climbers: guest_set.matching(party.guests, guest => has_bunks and guest.may_climb_to_bunk()),
    needing_cribs: guest_set.matching(party.guests, guest => guest.needs_crib),
    avoiding_stairs: guest_set.matching(
      party.guests,
      guest => has_stairs and guest.cannot_use_stairs,
    ),
    circles: circles_in(party),
    homes: homes_in(party, sets),
    is_particular: not party.households.is_empty()
      or party.guests.any(guest => guest.own_bed or guest.needs_crib),
  }

  var makeups = Map<List<Traits>, Int>()
  for guests in sets {
    needs = Needs {
      load: units.load_of(guests),
      has_adult: (guests & adults) != 0,
      avoids_stairs: (guests & units.avoiding_stairs) != 0,
      makeup: makeups.get_or_insert(units.traits_of(guests, party), makeups.size),
    }

    home = units.homes.find_where(home => (guests & ~home.members) == 0)
    units.all.push(Unit { guests, needs, home })
  }

  // A unit of several homes comes before them all.
  units.all.sort_by(unit => {
    Needs { load, has_adult, avoids_stairs, makeup } = unit.needs
    (
      unit.home else -1,
      not avoids_stairs,
      -load.guests,
      not has_adult,
      load.babies,
      load.climbers,
      makeup,
    )
  })

  units
}

data Traits {
  household: Int,
  heads_household: Bool,
  is_baby: Bool,
  may_climb: Bool,
  needs_crib: Bool,
  own_bed: Bool,
}

Traits is Ordered

fn Units.traits_of(self, guests: GuestSet, party: Party) -> List<Traits> {
  var traits = List<Traits>()
  for position, guest in party.guests {
    if (guests & only(position)) == 0 { continue }
    household = party.household_of(guest)
    traits.push(Traits {
      household,
      heads_household: guest.is_adult() and household < party.households.size,
      is_baby: (@babies & only(position)) != 0,
      may_climb: (@climbers & only(position)) != 0,
      needs_crib: guest.needs_crib,
      own_bed: guest.own_bed,
    })
  }

  traits.sorted()
}

// If anyone may share, a bed for two is as good as two for one, so that more rooms are alike.
pub fn Units.space_in(self, room: Room) -> Space {
  space = Space.of(room)
  if @circles.size > 1 { space } else { Space { ..space, ordinary_beds: space.for_anyone } }
}

// The same party, for an offer in which no room mixes households.
pub fn Units.with_homes_apart(self) -> Units { Units { ..copy self, keeps_homes_apart: true } }

// Says whether these guests may have the room to themselves. That covers all that one room can
// decide, and leaves out just whether their children are near an adult. `load` is that of `guests`.
pub inline fn Units.may_occupy(self, guests: GuestSet, load: Load, space: Space) -> Bool {
  (space.is_step_free or (guests & @avoiding_stairs) == 0)
    and space.has_places_for(load)
    and not (@keeps_homes_apart and @mixes_homes(guests))
    and (@circles.size == 1 or @has_beds_by_circle(guests, load, space))
}

// Says whether some unit may occupy none of the rooms.
pub fn Units.has_misfit(self, rooms: [Room]) -> Bool {
  @all.any(unit => not rooms.any(room => @may_occupy(unit.guests, unit.needs.load, Space.of(room))))
}

pub fn Units.mixes_homes(self, guests: GuestSet) -> Bool {
  @homes.count(home => (home.members & guests) != 0) > 1
}

// Gives the same answer as `Space.has_beds_by_circle`. Counting is usually enough to tell, and is
// far quicker than asking that.
fn Units.has_beds_by_circle(self, guests: GuestSet, load: Load, space: Space) -> Bool {
  if load.guests <= space.ordinary_beds { return true }
  beds = load.guests - @circles.sum(circle => (circle & guests).count_ones() >> 1)
  if beds <= space.ordinary_beds { return true }
  most_saved = min(space.cribs, load.babies) + min(space.upper_bunks, load.climbers)
  if beds - most_saved > space.ordinary_beds { return false }

  var circles = Circles()
  for circle in @circles {
    if (circle & guests) != 0 { circles.add(@load_of(circle & guests)) }
  }

  space.has_beds_by_circle(load, circles)
}

pub fn Units.load_of(self, guests: GuestSet) -> Load {
  Load {
    guests: guests.count_ones(),
    babies: (guests & @babies).count_ones(),
    climbers: (guests & @climbers).count_ones(),
    needing_cribs: (guests & @needing_cribs).count_ones(),
  }
}

// The guests of the units that pass the test.
pub fn Units.guests_where(self, is_wanted: fn(Unit) -> Bool) -> GuestSet {
  var guests: GuestSet = 0
  for unit in @all {
    if is_wanted(unit) { guests |= unit.guests }
  }

  guests
}

pub fn Units.everyone(self) -> GuestSet { @guests_where(_ => true) }

pub fn Units.separable_children(self) -> GuestSet { @separable_where(_ => true) }

// The separable children whom an adult among `guests` can look after.
pub fn Units.minded_by(self, guests: GuestSet) -> GuestSet {
  @separable_where(home => (home.adults & guests) != 0)
}

// The separable children who are looked after wherever all of `guests` are.
pub fn Units.kin_of(self, guests: GuestSet) -> GuestSet {
  @separable_where(home => ((home.adults | home.separable_children) & guests) != 0)
}

// The children who'd rely on a door, if `guests` had a room to themselves.
pub fn Units.unminded_among(self, guests: GuestSet) -> GuestSet {
  guests & @separable_where(home => (home.adults & guests) == 0)
}

fn Units.separable_where(self, is_wanted: fn(Home) -> Bool) -> GuestSet {
  var children: GuestSet = 0
  for home in @homes {
    if is_wanted(home) { children |= home.separable_children }
  }

  children
}

// Some whole units, as a party of their own.
pub fn Units.among(self, guests: GuestSet) -> Units {
  Units {
    all: @all.filter(unit => (unit.guests & guests) != 0),
    babies: @babies & guests,
    climbers: @climbers & guests,
    needing_cribs: @needing_cribs & guests,
    avoiding_stairs: @avoiding_stairs & guests,
    circles: @circles.map(circle => circle & guests).filter(circle => circle != 0),
    homes: @homes.map(home => Home {
      members: home.members & guests,
      adults: home.adults & guests,
      separable_children: home.separable_children & guests,
    }),
    is_particular: @is_particular,
    keeps_homes_apart: @keeps_homes_apart,
  }
}

pub fn Units.let_children_stay_alone(edit self) {
  for edit unit in @all { unit.needs.has_adult = true }
  for edit home in @homes { home.separable_children = 0 }
}

fn circles_in(party: Party) -> List<GuestSet> {
  var circles = Map<Circle, GuestSet>()
  for position, guest in party.guests {
    circles.get_or_insert(Circle.of(guest, party), 0) |= only(position)
  }

  circles.values()
}

fn homes_in(party: Party, sets: [GuestSet]) -> List<Home> {
  all_adults = guest_set.matching(party.guests, guest => guest.is_adult())
  var members = List.filled(party.households.size + 1, u64(0))
  for position, guest in party.guests { members[party.household_of(guest)] |= only(position) }

  var homes = List<Home>()
  for at, guests in members {
    if guests == 0 { continue }
    adults = if at < party.households.size { guests & all_adults } else { all_adults }
    var children = guests
    for set in sets {
      if (set & adults) != 0 { children &= ~set }
    }

    homes.push(Home { members: guests, adults, separable_children: children })
  }

  homes
}

// If Ana must share with Beto, and Beto with Cris, all three are in one set.
fn tied_together(party: Party) -> List<GuestSet> {
  var sets = List.filled_by(party.guests.size, position => only(position))
  for group in party.must_share {
    named = guest_set.matching(party.guests, guest => group.has(guest.name))
    var merged: GuestSet = 0
    for set in sets {
      if (set & named) != 0 { merged |= set }
    }

    sets.retain(set => (set & named) == 0)
    sets.push(merged)
  }

  sets
}
