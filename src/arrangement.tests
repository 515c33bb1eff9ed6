import ./samples { place }

fn three_rooms() -> List<Room> {
  [
    Room { ..samples.room("1", [:king], 2), nightly_rate: 1_250.50 },
    samples.room("2", [:king], 2, pesos: 9_000),
    samples.room("3", [:single], 1, pesos: 800, floor: 2),
  ]
}

fn three_adults() -> Party {
  Party { guests: ["A", "B", "C"].map(name => samples.guest(name, 30)) }
}

const couple: List<Place> = [place("A", "1", :king), place("B", "1", :king)]

test "each occupied room is paid for once for each night" {
  places = couple + [place("C", "3", :single)]
  week = arrange(three_adults(), three_rooms(), places, 7)
  expect week.total == 14_353.50
  expect json.encode(week.rooms)
    == `[{"number":"1","floor":0,"price":8753.50},{"number":"3","floor":2,"price":5600.00}]`
}

expect arrange(three_adults(), three_rooms(), couple, 7) fails Broken { rule: :one_place_each }

test "a room goes with the last guest to leave it, and so does its price" {
  places = couple + [place("C", "3", :single)]
  week = arrange(three_adults(), three_rooms(), places, 7)
  expect week.without("A") == Arrangement { ..copy week, places: places[1..] }
  expect week.without("C")
    == Arrangement { total: 8_753.50, rooms: week.rooms[..1], places: couple }
  expect week.without("B").without("A")
    == Arrangement { total: 5_600.00, rooms: week.rooms[1..], places: places[2..] }
}
