import random
import /src/model
import /src/party { Group }
import /src/samples
import ./capacity { Load }

fn who_sleeps_where(beds: [Bed], guests: [Guest], must_share: [Group] = []) -> Text {
  assign(samples.room("1", beds, 30), guests, Party { guests, must_share })
    .map(place => "{place.guest}:{place.bed}{place.bed_number}")
    .join(" ")
}

test "parents share, the baby has the crib and the older child climbs" {
  family = [("Ana", 35), ("Beto", 38), ("Cris", 9), ("Dani", 4), ("Eva", 0)]
  expect who_sleeps_where(
    [:crib, :lower_bunk, :upper_bunk, :king],
    family.map(((name, age)) => samples.guest(name, age)),
    [["Ana", "Beto"]],
  ) == "Eva:crib1 Cris:upper_bunk1 Beto:king1 Ana:king1 Dani:lower_bunk1"
}

test "two children share a bed before two adults who didn't ask to" {
  guests = [("Ana", 35), ("Tío", 50), ("Cris", 9), ("Dani", 7)]
  expect who_sleeps_where(
    [:single, :double, :single],
    guests.map(((name, age)) => samples.guest(name, age)),
  ) == "Cris:double1 Dani:double1 Tío:single1 Ana:single2"
}

test "nobody shares a bed while another is empty" {
  expect who_sleeps_where([:queen, :queen], [samples.guest("Ana", 35), samples.guest("Leo", 9)])
    == "Ana:queen1 Leo:queen2"
}

test "a baby who needs the crib has it before a younger one" {
  in_need = Guest { ..samples.guest("Leo", 1), needs_crib: true }
  expect who_sleeps_where([:single, :crib], [samples.guest("Eva", 0), in_need])
    == "Leo:crib1 Eva:single1"
}

test "in a tie, the youngest have the crib and the bunk, and a child shares with whoever asked" {
  family = [("Ana", 35), ("Tío", 30), ("Cris", 9), ("Dani", 7), ("Leo", 1), ("Eva", 0)]
  expect who_sleeps_where(
    [:single, :upper_bunk, :single, :crib, :king],
    family.map(((name, age)) => samples.guest(name, age)),
    [["Ana", "Leo"]],
  ) == "Eva:crib1 Dani:upper_bunk1 Ana:king1 Leo:king1 Tío:single1 Cris:single2"
}

// Tries every sleeping place for every guest.
fn can_seat(ages: [Int], spots: [Bed]) -> Bool {
  age = ages.first() else return true
  for at, spot in spots {
    if (spot == :crib and age >= 2) or (spot == :upper_bunk and age < 6) { continue }
    if can_seat(ages[1..], spots[..at] + spots[at + 1..]) { return true }
  }

  false
}

type FewBeds = List<Bed> where 1 <= it.size <= 5
type ChildAge = Int where 0 <= it <= 7
type FewChildren = List<ChildAge> where it.size <= 5

test "a room holds whoever can be given a bed, and each then gets one" (
  beds: FewBeds,
  children: FewChildren,
) {
  ages = children.map(age => Int(age)) + [40]
  guests = List.filled_by(ages.size, at => samples.guest("{at}", ages[at]))
  room = samples.room("1", beds, 5)
  spots = beds.flat_map(bed => List.filled(bed.sleeps, bed))
  fits = Space.of(room).has_places_for(Load.of(guests))
  expect fits == (guests.size <= 5 and can_seat(ages, spots))
  if fits {
    expect rules.broken_rule(Party { guests }, [room], assign(room, guests, Party { guests }))
      is none
  }
}

test "an adult climbs, if that's what it takes to have a bed alone" {
  guests = [
    samples.guest("Ana", 35),
    samples.guest("Cris", 9),
    Guest { ..samples.guest("Tío", 50), own_bed: true },
  ]
  expect who_sleeps_where([:king, :upper_bunk], guests) == "Tío:upper_bunk1 Ana:king1 Cris:king1"
}

test "the crib goes to the baby who would otherwise take up a bed for two" {
  ages = [("Ana", 35), ("Eva", 0), ("Tío", 50), ("Tía", 48), ("Leo", 1)]
  guests = ages.map(((name, age)) => samples.guest(name, age))
  party = Party { guests, households: [["Ana", "Eva"], ["Tío", "Tía", "Leo"]] }
  places = assign(samples.room("1", [:queen, :queen, :crib], 5), guests, party)
  expect places.filter(place => place.bed == :crib).map(place => place.guest) == ["Leo"]
}

test "a room sleeps a particular party just if some choice of beds does, and each then gets one" {
  set_time_limit(120s)
  var slept = 0
  for seed in 0..5_000 {
    var rng = random.new(seed)
    kinds = [Bed.king, :king, :single, :crib, :upper_bunk]
    room = samples.room("1", List.filled_by(1 + rng.below(5), _ => kinds[rng.below(5)]), 7)
    guests = [samples.guest("Ana", 40)]
      + List.filled_by(rng.below(7), at => samples.guest("{at}", [0, 1, 4, 9, 40][rng.below(5)]))
    party = model.made_particular(Party { guests }, edit rng)
    fits = model.can_take(room, party.guests, party)
    expect Space.of(room).has_places_and_beds_for(party.guests, party) == fits
    if not fits { continue }

    slept += 1
    expect rules.broken_rule(party, [room], assign(room, party.guests, party)) is none
  }

  expect 1_500 < slept < 3_500
}

// ## The order of a room's beds

data Slept { bed: Bed, guests: List<Guest> = [] }

// A count for each line of the order in NOTES.md. Lower is better.
type Score = (Int, Int, Int, Int, Int, Int)

fn score(beds: [Slept], party: Party) -> Score {
  shared = beds.filter(slept => slept.guests.size == 2).map(slept => slept.guests)
  of_children = shared.filter(pair => pair.all(guest => guest.age < 18))
  (
    -beds.count(slept => slept.bed == :crib and not slept.guests.is_empty()),
    of_children.count(pair => pair.any(guest => guest.age < 2)),
    beds.count(slept => slept.bed == :upper_bunk and slept.guests.any(guest => guest.age >= 18)),
    shared.size,
    -shared.count(pair => party.must_share.any(group => {
      pair.all(guest => guest.age >= 18 and group.has(guest.name))
    })),
    -of_children.size,
  )
}

// Tries every bed for every guest, but only the first of the empty beds of one kind.
fn best_score(guests: [Guest], party: Party, edit beds: List<Slept>) -> Score? {
  guest = guests.first() else return score(beds, party)
  var scores = List<Score>()
  for at in 0..beds.size {
    if beds[at].guests.size < model.sleeps(beds[at].bed)
        and model.suits(beds[at].bed, guest)
        and beds[at].guests.all(other => model.may_share(guest, other, party))
        and not beds[..at].has(beds[at]) {
      beds[at].guests.push(guest)
      if best_score(guests[1..], party, edit beds) is some(best) { scores.push(best) }
      _ = beds[at].guests.pop()
    }
  }

  scores.min()
}

fn expect_best(beds: [Slept], party: Party) {
  var empty = beds.map(slept => Slept { bed: slept.bed })
  expect score(beds, party) == best_score(beds.flat_map(slept => slept.guests), party, edit empty)
}

// Who `assign` puts in each of the room's beds.
fn assigned(room: Room, party: Party) -> List<Slept> {
  places = assign(room, party.guests, party)
  expect rules.broken_rule(party, [room], places) is none
  List.filled_by(room.beds.size, at => {
    bed = room.beds[at]
    bed_number = 1 + room.beds[..at].count(earlier => earlier == bed)
    guests = party.guests.filter(guest => {
      places.has(Place { guest: guest.name, room: room.number, bed, bed_number })
    })

    Slept { bed, guests }
  })
}

// Draws a party, and a room that has few beds to spare for it.
fn roomful(size: Int, edit rng: random.Rng) -> (Room, Party) {
  ages = [0, 1, 2, 5, 6, 9, 17, 18, 30, 45, 70]
  guests = List.filled_by(size, at => {
    samples.guest("{at}", if at == 0 { 40 } else { ages[rng.below(ages.size)] }, rng.below(8) == 0)
  })

  must_share = List.filled_by(rng.below(size), _ => {
    Group(List.filled_by(2 + rng.below(2), _ => guests[rng.below(size)].name))
  })

  plain = Party { guests, must_share }
  party = if rng.below(2) == 0 { plain } else { model.made_particular(plain, edit rng) }
  kinds = [Bed.king, :king, :king, :single, :crib, :upper_bunk, :upper_bunk]
  var room = samples.room("1", [:queen], 30)
  while not Space.of(room).has_places_and_beds_for(party.guests, party) or rng.below(4) == 0 {
    room.beds = room.beds.last_items(29) + [kinds[rng.below(kinds.size)]]
  }

  (room, party)
}

test "for up to ten guests, no other way to use a room's beds comes earlier in the order" {
  set_time_limit(120s)
  (size, count) = each((3, 500), (4, 500), (5, 500), (6, 500), (7, 200), (8, 60), (9, 20), (10, 10))
  var rng = random.new(size)
  for _ in 0..count {
    (room, party) = roomful(size, edit rng)
    expect_best(assigned(room, party), party)
  }
}

test "for more guests, that's so of any three of the beds" {
  set_time_limit(120s)
  size = each(11, 12, 14, 20, 30)
  var rng = random.new(size)
  for _ in 0..300 / size {
    (room, party) = roomful(size, edit rng)
    beds = assigned(room, party)
    for third in 0..beds.size {
      for second in 0..third {
        for first in 0..second {
          expect_best([first, second, third].map(at => beds[at]), party)
        }
      }
    }
  }
}
