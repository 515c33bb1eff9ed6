import /src/floor_plan { Room }
import /src/party { Group, Guest, Party }
import /src/samples

fn adults(count: Int) -> List<Guest> { List.filled_by(count, at => samples.guest("A{at}", 40)) }

fn least_pesos(guests: [Guest], rooms: [Room], must_share: [Group] = []) -> Int? {
  all = Units.of(Party { guests, must_share }, rooms)
  stops = route.through(rooms, all, room => room.nightly_rate.units / 100)
  Bounds.of(all, stops).least_cost(0, all.everyone(), [])
}

fn triples(count: Int) -> List<Room> {
  List.filled_by(count, at => samples.room("{at}", [:king, :single, :crib], 4, floor: 1))
}

test "rooms are paid for whole, and adults can't use the cribs" {
  expect least_pesos(adults(7), triples(3)) == 3_000
  expect least_pesos(adults(7) + [samples.guest("Baby", 0)], triples(3)) == 3_000
  expect least_pesos(adults(7), triples(2)) is none
}

test "couples can't be split to fill rooms for three" {
  couples: List<Group> = [["A0", "A1"], ["A2", "A3"], ["A4", "A5"]]
  expect least_pesos(adults(6), triples(3), couples) == 3_000
}

test "a dear room on the ground floor adds to what the others cost" {
  guests = adults(6) + [samples.guest("Abuela", 80, cannot_use_stairs: true)]
  rooms = triples(3) + [samples.room("ground", [:single], 1, pesos: 5_000)]
  expect least_pesos(guests, rooms) is some(pesos) and 6_990 <= pesos <= 7_000
}

test "one adult can't look after two rooms that have no door" {
  children = List.filled_by(3, at => samples.guest("C{at}", 9))
  expect least_pesos(adults(1) + children, triples(9)) is none
}
