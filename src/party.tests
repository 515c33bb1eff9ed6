import error
import ./samples { guest }

test "each name stands for exactly one guest" {
  guests: List<Guest> = [guest("Ana", 40), guest("Luz", 3)]
  Party { guests, must_share: [["Ana", "Luz"]] }.validate()
  expect Party { guests, must_share: [["Ana", "Lus"]] }.validate() fails error.Error {
    status: 400,
    ..,
  }

  expect Party { guests: guests + [guest("Ana", 70)] }.validate() fails error.Error {
    status: 400,
    ..,
  }
}
