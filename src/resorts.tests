// Hotels of 30 to 600 rooms, which repeat a few designs and have only a few on the ground floor,
// and the large families who might ask for them.
import random { Rng }
import ./floor_plan { Bed, Room }
import ./party { Group, Guest, GuestName, Household, Party }
import ./samples

// Each has its beds, its limit and its rate.
const designs: List<(List<Bed>, Int, Int)> = [
  ([:king], 2, 1_500),
  ([:king, :crib], 3, 1_600),
  ([:queen, :queen], 4, 2_100),
  ([:double, :double, :crib], 4, 2_000),
  ([:king, :sofa_bed], 4, 2_600),
  ([:queen, :lower_bunk, :upper_bunk], 4, 2_200),
  ([:single, :single], 2, 1_300),
  ([:king, :queen, :sofa_bed, :crib], 6, 4_200),
]

// About half of its rooms have a door into the one before.
pub fn hotel(edit rng: Rng) -> List<Room> {
  room_count = [30, 45, 60, 150, 300, 600][rng.below(6)]
  on_ground_floor = 2 + rng.below(7)
  build(edit rng, room_count, on_ground_floor, rooms_per_door: 2)
}

// It has 300 rooms, and 50 of them need no stairs.
pub fn roomy_hotel(edit rng: Rng, rooms_per_door: Int = 2) -> List<Room> {
  build(edit rng, 300, 50, rooms_per_door)
}

fn build(edit rng: Rng, room_count: Int, on_ground_floor: Int, rooms_per_door: Int) -> List<Room> {
  var rooms = List<Room>()
  for at in 0..room_count {
    (beds, limit, pesos) = designs[rng.below(designs.size)]
    floor = if at < on_ground_floor { 0 } else { 1 + at / 50 }
    rooms.push(samples.room("{at}", beds, limit, pesos + 50 * rng.below(10), floor))
    if at > 0 and rooms[at - 1].floor == floor and rng.below(rooms_per_door) == 0 {
      rooms[at].connects_to.push("{at - 1}")
      rooms[at - 1].connects_to.push("{at}")
    }
  }

  rooms
}

// Couples share, along with their children under 5. Half of the grandparents can't use stairs. The
// party lists no households.
pub fn extended_family(edit rng: Rng, least_size: Int) -> Party {
  var guests = List<Guest>(), must_share = List<Group>()
  while guests.size < least_size {
    (first, is_old) = (guests.size, rng.below(4) == 0)
    for _ in 0..if is_old or rng.below(5) > 0 { 2 } else { 1 } {
      age = if is_old { 75 } else { 40 }
      guests.push(samples.guest("G{guests.size}", age, is_old and rng.below(2) == 0))
    }

    for _ in 0..if is_old { 0 } else { rng.below(4) } {
      guests.push(samples.guest("G{guests.size}", rng.below(18)))
    }

    sharing = guests[first..].filter(guest => guest.age is not 5..=17).first_items(4)
    if sharing.size > 1 { must_share.push(sharing.map(guest => guest.name)) }
  }

  Party { guests, must_share }
}

// A few adults with many children, who are known to fit. The party is made by filling rows of
// connected rooms, with one adult in the middle of each. One row is on the ground floor, and each
// of its rooms has a child who can't use stairs. The others are the longest that there are.
pub fn cousins_who_fit(edit rng: Rng, rooms: [Room], least_size: Int) -> Party {
  var rows = rooms.map(middle => {
    [copy middle] + rooms.filter(room => middle.connects_to.has(room.number))
  })

  rng.shuffle(edit rows)
  rows.sort_by(row => (row[0].number == "0", row.size))
  var guests = List<Guest>(), must_share = List<Group>()
  while guests.size < least_size and rows.pop() is some(row) {
    rows.retain(other => not other.any(room => row.has(room)))
    for position, room in row {
      first = guests.size
      for at in 0..places_for_children(room) {
        age = if position == 0 and at == 0 { 40 } else { 6 + rng.below(12) }
        guests.push(samples.guest("G{guests.size}", age, room.is_step_free and at == 1))
      }

      sharing = guests[first..].last_items(rng.below(5))
      if sharing.size > 1 { must_share.push(sharing.map(guest => guest.name)) }
    }
  }

  rng.shuffle(edit guests)
  Party { guests, must_share }
}

fn places_for_children(room: Room) -> Int {
  min(room.max_guests, room.beds.filter(bed => bed != :crib).sum(bed => bed.sleeps))
}

// Exactly `size` guests, in two to eight households of uneven sizes, and perhaps a few in none.
// Some households have one adult for several children, and some cousins want to share a room.
pub fn reunion(edit rng: Rng, size: Int) -> Party {
  least = max(2, size.ceil_div(6))
  var sizes = List.filled(least + rng.below(min(8, size / 2) - least + 1), 1)
  in_none = if rng.below(3) == 0 { 1 + rng.below(3) } else { 0 }
  while sizes.sum() < size - in_none {
    at = rng.below(sizes.size)
    if sizes[at] < 7 { sizes[at] += 1 }
  }

  var guests = List<Guest>(), must_share = List<Group>(), households = List<Household>()
  for members in sizes {
    (first, is_old) = (guests.size, members <= 2 and rng.below(2) == 0)
    adults = if is_old { members } else { min(members, [1, 2, 2, 2, 3][rng.below(5)]) }
    for at in 0..members {
      age = if is_old { 75 } else if at < adults { 40 } else { rng.below(18) }
      guests.push(relative(edit rng, "G{guests.size}", age))
    }

    households.push(guests[first..].map(guest => guest.name))
    if adults > 1 and rng.below(2) == 0 { must_share.push(["G{first}", "G{first + 1}"]) }
  }

  for _ in 0..in_none {
    guests.push(relative(edit rng, "G{guests.size}", 2 + rng.below(30)))
  }

  cousins = guests.filter(guest => guest.age is 6..=17).map(guest => guest.name)
  if cousins.size > 1 and rng.below(3) == 0 {
    must_share.push([cousins[rng.below(cousins.size)], cousins[rng.below(cousins.size)]])
  }

  rng.shuffle(edit guests)
  Party { guests, must_share, households }
}

fn relative(edit rng: Rng, name: Str, age: Int) -> Guest {
  Guest {
    ..samples.guest(name, age, rng.below(if age > 70 { 2 } else { 40 }) == 0),
    own_bed: age > 11 and rng.below(8) == 0,
    needs_crib: age < 2 and rng.below(2) == 0,
  }
}

// Up to 30 guests in up to eight households, who are known to fit, but only just. Each household is
// made by filling a row of connected rooms, with its one adult in the middle. Or two are, by taking
// turns at the beds. Those in a bed for one may insist on it, and roommates may insist on sharing.
pub fn households_who_fit(edit rng: Rng, rooms: [Room]) -> Party {
  var rows =
    rooms.map(middle => [copy middle] + rooms.filter(room => middle.connects_to.has(room.number)))
  rng.shuffle(edit rows)
  if rng.below(2) == 0 { rows.sort_by(row => min(row.size, 2)) }
  var guests = List<Guest>(), must_share = List<Group>(), households = List<Household>()
  while households.size < 8 and rows.pop() is some(row) {
    if guests.size + row.sum(room => room.max_guests) > 30 { continue }
    rows.retain(other => not other.any(room => row.has(room)))
    count = if households.size < 7 and row[0].beds.count(bed => bed != :crib) > 1 {
      1 + rng.below(2)
    } else {
      1
    }

    var members = List.filled(count, List<GuestName>())
    for room in row {
      first = guests.size
      for at, bed in room.beds {
        for _ in 0..min(bed.sleeps, first + room.max_guests - guests.size) {
          age = if members[at % count].is_empty() {
            40
          } else if bed == :crib {
            1
          } else if bed == :upper_bunk {
            9
          } else {
            2 + rng.below(16)
          }

          members[at % count].push("G{guests.size}")
          guests.push(Guest {
            ..samples.guest(
              "G{guests.size}",
              age,
              room.is_step_free and bed != :upper_bunk and rng.below(4) == 0,
            ),
            own_bed: bed.sleeps == 1 and rng.below(2) == 0,
            needs_crib: bed == :crib and rng.below(2) == 0,
          })
        }
      }

      sharing = guests[first..].last_items(rng.below(4))
      if sharing.size > 1 { must_share.push(sharing.map(guest => guest.name)) }
    }

    for names in members { households.push(names) }
  }

  rng.shuffle(edit guests)
  Party { guests, must_share, households }
}
