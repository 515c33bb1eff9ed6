import ./samples { place }

// Rooms 1, 2 and 3 are in a row, with a door between each and the next.
fn rooms_in_a_row() -> List<Room> {
  [
    samples.room("1", [:king, :single, :crib], 3, connects_to: ["2"]),
    samples.room("2", [:lower_bunk, :upper_bunk], 2, connects_to: ["1", "3"]),
    samples.room("3", [:queen, :queen], 4, connects_to: ["2"]),
    samples.room("up", [:king], 2, floor: 1),
  ]
}

// Ana is in room 1's king bed, and Leo is at `leos_place`.
fn with_leo(age: Int, leos_place: Place, cannot_use_stairs: Bool = false) -> Rule? {
  guests: List<Guest> = [samples.guest("Ana", 40), samples.guest("Leo", age, cannot_use_stairs)]
  broken_rule(Party { guests }, rooms_in_a_row(), [place("Ana", "1", :king), leos_place])
}

test "a child may be one door from an adult, but not two" {
  expect with_leo(17, place("Leo", "2", :lower_bunk)) is none
  expect with_leo(17, place("Leo", "3", :queen)) == :child_near_adult
  expect with_leo(18, place("Leo", "3", :queen)) is none
}

test "cribs and upper bunks go by age" {
  expect with_leo(1, place("Leo", "1", :crib)) is none
  expect with_leo(2, place("Leo", "1", :crib)) == :bed_suits_guest
  expect with_leo(6, place("Leo", "2", :upper_bunk)) is none
  expect with_leo(5, place("Leo", "2", :upper_bunk)) == :bed_suits_guest
}

test "a guest who can't use stairs gets no upper floor and no upper bunk" {
  expect with_leo(70, place("Leo", "up", :king)) is none
  expect with_leo(70, place("Leo", "up", :king), cannot_use_stairs: true) == :no_stairs
  expect with_leo(70, place("Leo", "2", :upper_bunk), cannot_use_stairs: true) == :bed_suits_guest
}

test "a place is in a bed that's there" {
  expect with_leo(30, place("Leo", "3", :queen, 2)) is none
  for nowhere in [
    place("Leo", "3", :queen, 3),
    place("Leo", "3", :queen, 0),
    place("Leo", "3", :king),
    place("Leo", "4", :queen),
  ] {
    expect with_leo(30, nowhere) == :bed_exists
  }
}

test "nobody is left out, placed twice or slipped in" {
  party = Party { guests: [samples.guest("Ana", 40)] }
  ana = place("Ana", "1", :king)
  expect broken_rule(party, rooms_in_a_row(), []) == :one_place_each
  expect broken_rule(party, rooms_in_a_row(), [ana, place("Ana", "up", :king)]) == :one_place_each
  expect broken_rule(party, rooms_in_a_row(), [ana, place("Eve", "1", :king)]) == :one_place_each
}

test "a name that stands for two guests, or for none, doesn't get past the check" {
  ana = place("Ana", "1", :king)
  namesakes = Party { guests: [samples.guest("Ana", 40), samples.guest("Ana", 70)] }
  expect broken_rule(namesakes, rooms_in_a_row(), [ana]) == :one_place_each
  expect broken_rule(namesakes, rooms_in_a_row(), [ana, ana]) == :one_place_each

  misspelled = Party { guests: [samples.guest("Ana", 40)], must_share: [["Ana", "Lus"]] }
  expect broken_rule(misspelled, rooms_in_a_row(), [ana]) == :must_share
}

test "neither a bed nor a room is overfilled, and a baby counts" {
  adults = ["A", "B", "C"].map(name => samples.guest(name, 30))
  couple: List<Place> = [place("A", "1", :king), place("B", "1", :king)]
  expect broken_rule(Party { guests: adults }, rooms_in_a_row(), couple + [place("C", "1", :king)])
    == :bed_has_space

  party = Party { guests: adults + [samples.guest("Baby", 0)] }
  places = couple + [place("C", "1", :single), place("Baby", "1", :crib)]
  expect broken_rule(party, rooms_in_a_row(), places) == :room_limit
}

test "a connecting door isn't sharing" {
  guests: List<Guest> = [samples.guest("Ana", 40), samples.guest("Leo", 4)]
  party = Party { guests, must_share: [["Ana", "Leo"]] }
  ana = place("Ana", "1", :king)
  expect broken_rule(party, rooms_in_a_row(), [ana, place("Leo", "1", :single)]) is none
  expect broken_rule(party, rooms_in_a_row(), [ana, place("Leo", "2", :lower_bunk)]) == :must_share
}

test "a child may be one door from an adult of their household, and another's won't do" {
  guests: List<Guest> = [
    samples.guest("Ana", 18),
    samples.guest("Tío", 50),
    samples.guest("Leo", 17),
  ]
  adults: List<Place> = [place("Ana", "1", :king), place("Tío", "3", :queen)]
  (next_door, with_tio) =
    (adults + [place("Leo", "2", :lower_bunk)], adults + [place("Leo", "3", :queen, 2)])
  party = Party { guests, households: [["Ana", "Leo"]] }
  expect broken_rule(party, rooms_in_a_row(), next_door) is none
  expect broken_rule(party, rooms_in_a_row(), with_tio) == :child_near_own_adult

  // Leo is in no household here.
  expect broken_rule(Party { guests, households: [["Ana"], ["Tío"]] }, rooms_in_a_row(), with_tio)
    is none
}

test "of the rules that are broken, the first is named" {
  leo = Guest { ..samples.guest("Leo", 1), own_bed: true, needs_crib: true }
  var party = Party {
    guests: [samples.guest("Ana", 40), samples.guest("Tío", 50), leo],
    must_share: [["Ana", "Tío"]],
    households: [["Ana", "Leo"]],
  }

  places = [place("Ana", "up", :king), place("Tío", "1", :king), place("Leo", "1", :king)]
  expect broken_rule(party, rooms_in_a_row(), places) == :must_share
  party.must_share = []
  expect broken_rule(party, rooms_in_a_row(), places) == :child_near_own_adult
  party.households = [["Tío"]]
  expect broken_rule(party, rooms_in_a_row(), places) == :bed_in_household
  party.households = []
  expect broken_rule(party, rooms_in_a_row(), places) == :own_bed
  party.guests[2].own_bed = false
  expect broken_rule(party, rooms_in_a_row(), places) == :needs_crib
}
