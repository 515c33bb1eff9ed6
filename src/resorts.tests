// Hotels of 30 to 600 rooms, which repeat a few designs and have only a few on the ground floor,
// and the large families who might ask for them.
import random { Rng }
import ./floor_plan { Bed, Room }
import ./party { Group, Guest, Party }
import ./samples

// Each has its beds, its limit and its rate.
const designs: List<(List<Bed>, Int, Int)> = [
  ([:king], 2, 1_500),
  ([:king, :crib], 3, 1_600),
  ([:queen, :queen], 4, 2_100),
  ([:double, :double, :crib], 4, 2_000),
  ([:king, :sofa_bed], 4, 2_600),
  ([:queen, :lower_bunk, :upper_bunk], 4, 2_200),
  ([:single, :single], 2, 1_300),
  ([:king, :queen, :sofa_bed, :crib], 6, 4_200),
]

// About half of the rooms have a door into the one before.
pub fn hotel(edit rng: Rng) -> List<Room> {
  var rooms = List<Room>()
  room_count = [30, 45, 60, 150, 300, 600][rng.below(6)]
  on_ground_floor = 2 + rng.below(7)
  for at in 0..room_count {
    (beds, limit, pesos) = designs[rng.below(designs.size)]
    floor = if at < on_ground_floor { 0 } else { 1 + at / 50 }
    rooms.push(samples.room("{at}", beds, limit, pesos + 50 * rng.below(10), floor))
    if at > 0 and rooms[at - 1].floor == floor and rng.below(2) == 0 {
      rooms[at].connects_to.push("{at - 1}")
      rooms[at - 1].connects_to.push("{at}")
    }
  }

  rooms
}

// Couples share, along with their children under 5. Half of the grandparents can't use stairs.
pub fn households(edit rng: Rng, least_size: Int) -> Party {
  var guests = List<Guest>(), must_share = List<Group>()
  while guests.size < least_size {
    (first, is_old) = (guests.size, rng.below(4) == 0)
    for _ in 0..if is_old or rng.below(5) > 0 { 2 } else { 1 } {
      age = if is_old { 75 } else { 40 }
      guests.push(samples.guest("G{guests.size}", age, is_old and rng.below(2) == 0))
    }

    for _ in 0..if is_old { 0 } else { rng.below(4) } {
      guests.push(samples.guest("G{guests.size}", rng.below(18)))
    }

    sharing = guests[first..].filter(guest => guest.age is not 5..=17).first_items(4)
    if sharing.size > 1 { must_share.push(sharing.map(guest => guest.name)) }
  }

  Party { guests, must_share }
}

// A few adults with many children, who are known to fit. The party is made by filling rows of
// connected rooms, with one adult in the middle of each. One row is on the ground floor, and each
// of its rooms has a child who can't use stairs. The others are the longest that there are.
pub fn cousins_who_fit(edit rng: Rng, rooms: [Room], least_size: Int) -> Party {
  var rows = rooms.map(middle => {
    [copy middle] + rooms.filter(room => middle.connects_to.has(room.number))
  })

  rng.shuffle(edit rows)
  rows.sort_by(row => (row[0].number == "0", row.size))
  var guests = List<Guest>(), must_share = List<Group>()
  while guests.size < least_size and rows.pop() is some(row) {
    rows.retain(other => not other.any(room => row.has(room)))
    for position, room in row {
      first = guests.size
      for at in 0..places_for_children(room) {
        age = if position == 0 and at == 0 { 40 } else { 6 + rng.below(12) }
        guests.push(samples.guest("G{guests.size}", age, room.is_step_free and at == 1))
      }

      sharing = guests[first..].last_items(rng.below(5))
      if sharing.size > 1 { must_share.push(sharing.map(guest => guest.name)) }
    }
  }

  rng.shuffle(edit guests)
  Party { guests, must_share }
}

fn places_for_children(room: Room) -> Int {
  min(room.max_guests, room.beds.filter(bed => bed != :crib).sum(bed => bed.sleeps))
}
