import /src/samples

test "requests that overlap make one unit, which has all of its guests' needs" {
  party = Party {
    guests: [
      samples.guest("Teen", 15),
      samples.guest("Baby", 0),
      samples.guest("Abuela", 80, cannot_use_stairs: true),
      samples.guest("Niña", 8),
    ],
    must_share: [["Baby", "Niña"], ["Niña", "Abuela"]],
  }

  units = Units.of(party, [samples.room("1", [:crib, :upper_bunk], 2, floor: 1)])
  expect units.all.map(unit => unit.guests) == [0b1110, 0b0001]
  expect units.all[0].needs == Needs {
    load: Load { guests: 3, babies: 1, climbers: 1 },
    has_adult: true,
    avoids_stairs: true,
    makeup: 1,
  }

  expect not units.all[1].needs.has_adult
}

test "all children are alike where there are no cribs, bunks or stairs" {
  guests: List<Guest> = [
    samples.guest("Baby", 0),
    samples.guest("Teen", 15, cannot_use_stairs: true),
  ]
  units = Units.of(Party { guests }, [samples.room("1", [:king], 2)])
  expect units.all[0].needs == units.all[1].needs
}
