import /src/party { Party }
import /src/samples

fn for_two_adults(rooms: [Room]) -> List<Stop> {
  party = Party { guests: [samples.guest("Ana", 40), samples.guest("Beto", 40)] }
  through(rooms, Units.of(party, rooms), room => room.nightly_rate.units)
}

test "a row of rooms is visited from one end, after a room that's better value" {
  rooms: List<Room> = [
    samples.room("b", [:king], 2, connects_to: ["a", "c"]),
    samples.room("a", [:king], 2, connects_to: ["b"]),
    samples.room("alone", [:king], 2, pesos: 999),
    samples.room("c", [:king], 2, connects_to: ["b", "taken"]),
  ]

  stops = for_two_adults(rooms)
  expect stops.map(stop => rooms[stop.room].number).join(" ") == "alone a b c"
  expect stops.map(stop => stop.doors) == [[], [2], [1, 3], [2]]
  expect stops[2].suite_start == 1 and stops[2].suite_end == 4
}

test "spare and useless rooms are left out, and twins are marked" {
  stops = for_two_adults([
    samples.room("spare", [:king], 2, pesos: 1_001),
    samples.room("first", [:king], 2),
    samples.room("nursery", [:crib], 1, pesos: 1),
    samples.room("twin", [:queen], 2),
  ])
  expect stops.map(stop => stop.room) == [1, 3]
  expect stops[0].twin_start is none and stops[1].twin_start == 0
}
