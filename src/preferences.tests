// Who sleeps where in an offer, where the rules allow several ways. Each stay is two nights.
import json
import keys { KeyChecks }
import server/scenarios
import ./arrangement { Arrangement }
import ./party { Guest, Household, Party }
import ./samples { guest, place }
import ./scenes { new_hotel, test_keys, with_server }
import ./trips { two_nights }

with scenarios
with Keys, KeyChecks = test_keys()

fn only_offer(party: Party) -> Arrangement {
  reply = two_nights.search(party)
  expect reply.text_at("items.0.outcome") == "fits"
  expect reply.int_at("items.0.arrangements.size") == 1
  json.decode<Arrangement>(reply.json_at("items.0.arrangements.0"))
}

fn add_connecting_rooms(beds: [Str], max_guests: Int) {
  hotel = new_hotel("Playa")
  for number in ["1", "2"] { hotel.add_room(number, beds, max_guests, 4_000) }
  hotel.add_door("1", "2")
}

fn are_roommates(offer: Arrangement, name: Str, other: Str) -> Bool {
  places = offer.places.filter(place => place.guest == name or place.guest == other)
  places[0].room == places[1].room
}

test "in two suites, the toddlers are with their grandparents, however the party is listed" {
  with_server(() => {
    add_connecting_rooms(["king", "queen", "sofa_bed"], 6)
    children = [17, 16, 15, 14, 13, 12, 4, 3, 2, 1].map(age => guest("{age}", age))
    guests = [guest("Abuela", 68), guest("Abuelo", 70)] + children
    family = Party { guests, must_share: [["Abuela", "Abuelo"]] }
    for party in [
      copy family,
      Party { ..copy family, guests: guests.reversed() },
      Party { ..copy family, households: [Household(guests.map(member => member.name))] },
      Party { guests: [guest("Abuela", 68)] + children },
    ] {
      offer = only_offer(party)
      expect offer.total == 16_000
      expect ["1", "2", "3", "4"].all(toddler => are_roommates(offer, toddler, "Abuela"))
    }
  })
}

test "in two dormitories, no child next door is younger than one who's with the adults" {
  with_server(() => {
    add_connecting_rooms(List.filled(10, "double"), 20)
    children = List.filled_by(36, at => guest("Child {at}", 17 - at / 2))
    offer = only_offer(Party {
      guests: [guest("Ana", 40), guest("Beto", 42)] + children,
      must_share: [["Ana", "Beto"]],
    })

    close = children.filter(child => are_roommates(offer, child.name, "Ana"))
    next_door = children.filter(child => not close.has(child))
    expect next_door.all(child => close.all(other => other.age <= child.age))
  })
}

// Who's in each bed, as in "king Ana+Cris".
fn beds_for(party: Party) -> List<Text> {
  only_offer(party).places
    .group_by(place => (place.bed, place.bed_number))
    .map(((bed, _), places) => "{bed} {places.map(place => place.guest).sorted().join("+")}")
    .sorted()
}

test "a newborn shares a bed with another child only if there's no other way, or the agent says so" {
  with_server(() => {
    new_hotel("Playa").add_room("1", ["king", "single"], 3, 1_000)
    (ana, cris, luz) = (guest("Ana", 30), guest("Cris", 3), guest("Luz", 0))
    party = Party { guests: [ana, cris, luz] }
    expect beds_for(party) == ["king Ana+Cris", "single Luz"]
    expect beds_for(Party { guests: [Guest { ..ana, own_bed: true }, cris, luz] })
      == ["king Cris+Luz", "single Ana"]

    places = [place("Ana", "1", :single), place("Cris", "1", :king), place("Luz", "1", :king)]
    expect two_nights.book(party, places, 2_000).status() == 201
  })
}

test "a couple sleeps apart to keep a child under 2 out of a bed with another" {
  with_server(() => {
    new_hotel("Playa").add_room("1", ["queen", "queen"], 4, 1_000)
    others: List<Guest> = [guest("Ana", 30), guest("Beto", 32), guest("Cris", 3)]
    expect beds_for(Party { guests: others + [guest("Luz", 1)], must_share: [["Ana", "Beto"]] })
      == ["queen Ana+Cris", "queen Beto+Luz"]
    expect beds_for(Party { guests: others + [guest("Luz", 2)], must_share: [["Ana", "Beto"]] })
      == ["queen Ana+Beto", "queen Cris+Luz"]
  })
}

test "it's beds that are counted, so two babies may share one while their adult has a child" {
  with_server(() => {
    new_hotel("Playa").add_room("1", ["queen", "queen"], 4, 1_000)
    guests = [guest("Ana", 30), guest("Cris", 5), guest("Luz", 0), guest("Sol", 0)]
    expect beds_for(Party { guests }) == ["queen Ana+Cris", "queen Luz+Sol"]
  })
}

fn add_room_with_bunks() {
  new_hotel("Playa").add_room("1", ["queen", "lower_bunk", "upper_bunk"], 4, 2_200)
}

test "in a room with bunks, the couple has the queen" {
  with_server(() => {
    add_room_with_bunks()
    party = Party {
      guests: [guest("Ana", 30), guest("Beto", 32), guest("Lupe", 35), guest("Cris", 3)],
      must_share: [["Ana", "Beto"]],
      households: each([], [["Ana", "Beto", "Cris"], ["Lupe"]]),
    }

    expect beds_for(party) == ["lower_bunk Cris", "queen Ana+Beto", "upper_bunk Lupe"]
  })
}

test "two adults share the queen before one climbs, and otherwise two children do" {
  with_server(() => {
    add_room_with_bunks()
    friends = Party {
      guests: [guest("Ana", 40), guest("Memo", 45), guest("Cris", 8), guest("Dani", 10)],
    }

    expect beds_for(friends) == ["lower_bunk Dani", "queen Ana+Memo", "upper_bunk Cris"]

    eva = Guest { ..guest("Eva", 15), own_bed: true }
    expect beds_for(Party { guests: [guest("Ana", 39), eva, guest("Cris", 8), guest("Dani", 6)] })
      == ["lower_bunk Ana", "queen Cris+Dani", "upper_bunk Eva"]
  })
}
