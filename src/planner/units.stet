// The party as the search sees it. A unit is placed whole: it's one guest, or all those who are
// tied together by requests to share.
import /src/floor_plan { Room }
import /src/party { Guest, Party }
import ./beds { Load, Space }

// A bit for each guest, by their position in the party.
pub type GuestSet = u64

pub fn only(position: Int) -> GuestSet { u64(1) << position }

// Two units with the same needs can trade places.
pub data Needs { load: Load, has_adult: Bool, avoids_stairs: Bool }

pub data Unit { guests: GuestSet, needs: Needs }

pub fn Unit.fits(self, space: Space, is_step_free: Bool) -> Bool {
  space.holds(@needs.load) and (is_step_free or not @needs.avoids_stairs)
}

// `all` has the hardest to place first, and those with the same needs side by side.
pub data Units { all: List<Unit>, babies: GuestSet, climbers: GuestSet, in_cribs: GuestSet }

// A need that makes no difference among `rooms` is left out, so that more units are alike.
pub fn Units.of(party: Party, rooms: [Room]) -> Units {
  has_cribs = rooms.any(room => room.beds.has(:crib))
  has_bunks = rooms.any(room => room.beds.has(:upper_bunk))
  has_stairs = rooms.any(room => not room.is_step_free)
  adults = guests_where(party, guest => guest.is_adult())
  stair_avoiders = guests_where(party, guest => has_stairs and guest.cannot_use_stairs)

  var units = Units {
    all: [],
    babies: guests_where(party, guest => has_cribs and guest.fits_crib()),
    climbers: guests_where(party, guest => has_bunks and guest.may_climb_to_bunk()),
    in_cribs: guests_where(party, guest => guest.needs_crib),
  }

  for guests in tied_together(party) {
    needs = Needs {
      load: units.load_of(guests),
      has_adult: (guests & adults) != 0,
      avoids_stairs: (guests & stair_avoiders) != 0,
    }

    units.all.push(Unit { guests, needs })
  }

  units.all.sort_by(unit => {
    Needs { load, has_adult, avoids_stairs } = unit.needs
    (not avoids_stairs, -load.guests, not has_adult, load.babies, load.climbers, load.cribs)
  })

  units
}

pub fn Units.load_of(self, guests: GuestSet) -> Load {
  Load {
    guests: guests.count_ones(),
    babies: (guests & @babies).count_ones(),
    climbers: (guests & @climbers).count_ones(),
    cribs: (guests & @in_cribs).count_ones(),
  }
}

// The guests of the units that pass the test.
pub fn Units.guests_where(self, is_wanted: fn(Unit) -> Bool) -> GuestSet {
  var guests: GuestSet = 0
  for unit in @all {
    if is_wanted(unit) { guests |= unit.guests }
  }

  guests
}

pub fn Units.everyone(self) -> GuestSet { @guests_where(_ => true) }

fn guests_where(party: Party, is_wanted: fn(Guest) -> Bool) -> GuestSet {
  var guests: GuestSet = 0
  for position, guest in party.guests {
    if is_wanted(guest) { guests |= only(position) }
  }

  guests
}

// If Ana must share with Beto, and Beto with Cris, all three are in one set.
fn tied_together(party: Party) -> List<GuestSet> {
  var sets = List.filled_by(party.guests.size, position => only(position))
  for group in party.must_share {
    named = guests_where(party, guest => group.has(guest.name))
    var merged: GuestSet = 0
    for set in sets {
      if (set & named) != 0 { merged |= set }
    }

    sets.retain(set => (set & named) == 0)
    sets.push(merged)
  }

  sets
}
