// The family, as an agent enters it.
import error
import json { Json }

pub const max_party_size = 60

pub type GuestName = Text where not it.is_blank() and it.char_count() <= 100
pub type Age = Int where 0 <= it <= 130

// A guest goes by a name that's unique in the party. The age is in years, on the day of check-in.
pub data Guest is Json {
  name: GuestName,
  age: Age,
  cannot_use_stairs: Bool = false,
  own_bed: Bool = false,
  needs_crib: Bool = false,
}

pub fn Guest.is_adult(self) -> Bool { @age >= 18 }
pub fn Guest.fits_crib(self) -> Bool { @age < 2 }
pub fn Guest.may_climb_to_bunk(self) -> Bool { @age >= 6 and not @cannot_use_stairs }

pub type Guests = List<Guest> where 1 <= it.size <= max_party_size

// Guests who have to be in one room. Others may be in it too.
pub type Group = List<GuestName> where 2 <= it.size <= max_party_size
pub type Groups = List<Group> where it.size <= max_party_size

// Guests who live together. A guest is in at most one household.
pub type Household = List<GuestName> where 1 <= it.size <= max_party_size
pub type Households = List<Household> where it.size <= max_party_size

pub data Party is Json { guests: Guests, must_share: Groups = [], households: Households = [] }

// Returns the household's position, where guests in none count as one more, at the end.
pub fn Party.household_of(self, guest: Guest) -> Int {
  @households.find_where(household => household.has(guest.name)) else @households.size
}

// Returns the party once the named guest has dropped out, or none if nobody would be left.
pub fn Party.without(self, name: Str) -> Party? {
  claim (result is none) == every guest in @guests { guest.name == name }
  claim if result is some(rest) { rest.guests == @guests.filter(guest => guest.name != name) }

  guests = try Guests.of(@guests.filter(guest => guest.name != name))
  groups = @must_share.map(group => group.filter(other => other != name))
  households = @households.map(household => household.filter(other => other != name))
  Party {
    guests,
    must_share: groups.filter(group => has_two_guests(group)).map(group => Group(group)),
    households: households.filter_map(household => Household.of(household)),
  }
}

// A group may name a guest more than once.
fn has_two_guests(names: [GuestName]) -> Bool { names.any(name => name != names[0]) }

// Fails with 400 unless the party makes sense.
pub fn Party.validate(self) {
  @check_names()
  @check_households()
  if @guests.find_where(guest => guest.needs_crib and not guest.fits_crib()) is some(at) {
    refuse("A crib is for a child under 2.", "party.guests[{at}].needs_crib")
  }
}

fn refuse(why: error.Sentence, field: Str) { fail error.with_field(error.bad_request(why), field) }

// Each name has to stand for exactly one guest, and be one that can be stored.
fn Party.check_names(self) {
  if @guests.find_where(guest => guest.name.has('\0')) is some(at) {
    refuse("A name can't have a NUL.", "party.guests[{at}].name")
  }

  names = Set.of(@guests.map(guest => guest.name))
  if names.size < @guests.size {
    fail error.bad_request("Two guests have the same name.", code: "duplicate_guest")
  }

  check_known(@must_share, names, "must_share")
  check_known(@households, names, "households")
}

fn check_known(lists: [List<GuestName>], names: Set<GuestName>, field: Literal) {
  if lists.find_where(list => not list.all(name => names.has(name))) is some(at) {
    fail error.bad_request("{field}[{at}] names someone who isn't a guest.", code: "unknown_guest")
  }
}

fn Party.check_households(self) {
  var listed = Set<GuestName>()
  for at, household in @households {
    for name in household {
      if listed.has(name) { refuse("A guest is listed twice.", "party.households[{at}]") }
      listed.add(name)
    }

    if not @guests.any(guest => guest.is_adult() and household.has(guest.name)) {
      refuse("A household needs an adult.", "party.households[{at}]")
    }
  }
}
