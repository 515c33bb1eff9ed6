import error
import ./samples { guest }

test "each name stands for exactly one guest" {
  guests: List<Guest> = [guest("Ana", 40), guest("Luz", 3)]
  Party { guests, must_share: [["Ana", "Luz"]] }.validate()
  expect Party { guests, must_share: [["Ana", "Lus"]] }.validate() fails error.Error {
    status: 400,
    ..,
  }

  expect Party { guests: guests + [guest("Ana", 70)] }.validate() fails error.Error {
    status: 400,
    ..,
  }
}

fn four_adults() -> Party {
  Party { guests: ["D", "A", "C", "B"].map(name => guest(name, 40)) }
}

test "a guest who drops out leaves each list, and the rest keep their order" {
  party = Party {
    ..four_adults(),
    must_share: [["D", "A", "B", "A"], ["C", "B"], ["D", "D", "C", "A"]],
    households: [["D"], ["C", "A", "B"]],
  }

  expect party.without("A") == Party {
    guests: ["D", "C", "B"].map(name => guest(name, 40)),
    must_share: [["D", "B"], ["C", "B"], ["D", "D", "C"]],
    households: [["D"], ["C", "B"]],
  }
}

test "an empty household goes, and so does a group without two different guests" {
  party = Party {
    ..four_adults(),
    must_share: [["A", "B"], ["B", "A", "B"], ["A", "A"], ["C", "C"], ["C", "D"]],
    households: [["B"], ["A"], ["C"]],
  }

  expect party.without("A")?.must_share == [["C", "D"]]
  expect party.without("A")?.households == [["B"], ["C"]]
}

expect Party { guests: [guest("Ana", 40)] }.without("Ana") is none
