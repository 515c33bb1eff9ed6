import error
import ./samples { guest }

test "each name stands for exactly one guest" {
  guests: List<Guest> = [guest("Ana", 40), guest("Luz", 3)]
  Party { guests, must_share: [["Ana", "Luz"]] }.check_names()
  expect Party { guests, must_share: [["Ana", "Lus"]] }.check_names() fails error.Error {
    status: 400,
    ..,
  }

  expect Party { guests: guests + [guest("Ana", 70)] }.check_names() fails error.Error {
    status: 400,
    ..,
  }
}
