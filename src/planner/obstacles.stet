// Why a party doesn't fit. The same search is asked easier questions, until one has an answer.
import json { Json }
import /src/floor_plan { Room }
import /src/party { Group, Guest, GuestName, Household, Party }
import ./piecemeal
import ./units { Units }

pub type Request =
  | cannot_use_stairs(GuestName)
  | needs_crib(GuestName)
  | household(Household)
  | must_share(Group)
  | own_bed(GuestName)

pub Request is Json

// `unknown` means that the effort ran out before a reason was found.
pub type Reason = no_free_rooms | too_few_places | too_few_adults | requests | unknown
pub Reason is Json

// If the reason is `requests`, the party fits once all of those listed are dropped. If it's
// certain, none of them could be kept as well as the others.
pub data Obstacle { reason: Reason, requests: List<Request> = [], is_certain: Bool = true }

// The party must be known not to fit. `effort` is the limit for all the searches together.
pub fn explain(party: Party, rooms: [Room], effort: Int) -> Obstacle {
  if rooms.is_empty() { return Obstacle { reason: :no_free_rooms } }

  var inquiry = Inquiry { party, rooms, effort, effort_for_each: effort / 4 }
  var without_requests = inquiry.units_with([])
  match inquiry.fits(without_requests) {
    some(true) => {
      inquiry.keep_what_fits(requests_of(party))
      Obstacle { reason: :requests, requests: inquiry.dropped, is_certain: inquiry.is_certain }
    }
    some(false) => {
      without_requests.let_children_stay_alone()
      match inquiry.fits(without_requests) {
        some(true) => Obstacle { reason: :too_few_adults }
        some(false) => Obstacle { reason: :too_few_places }
        none => Obstacle { reason: :unknown, is_certain: false }
      }
    }
    none => Obstacle { reason: :unknown, is_certain: false }
  }
}

// Returns none if the effort ran out.
pub fn would_fit(party: Party, rooms: [Room], effort: Int) -> Bool? {
  var inquiry = Inquiry { party, rooms, effort, effort_for_each: effort }
  inquiry.fits(Units.of(party, rooms))
}

// Where two requests clash, the later is blamed. Access needs come first, as a family can't waive
// those.
fn requests_of(party: Party) -> List<Request> {
  var requests = List<Request>()
  for guest in party.guests {
    if guest.cannot_use_stairs { requests.push(:cannot_use_stairs(guest.name)) }
  }

  for guest in party.guests {
    if guest.needs_crib { requests.push(:needs_crib(guest.name)) }
  }

  for household in party.households { requests.push(:household(household)) }
  for group in party.must_share { requests.push(:must_share(group)) }
  for guest in party.guests {
    if guest.own_bed { requests.push(:own_bed(guest.name)) }
  }

  requests
}

// The party is known to fit with the requests in `kept`.
type Inquiry {
  party: read Party,
  rooms: [Room],
  effort: Int,
  effort_for_each: Int,
  kept: List<Request> = [],
  dropped: List<Request> = [],
  is_certain: Bool = true,
}

// Keeps each request that fits along with those before it. Halving finds a few among many quickly.
fn Inquiry.keep_what_fits(edit self, requests: [Request]) {
  fits = @fits(@units_with(@kept + requests))
  if fits == some(true) {
    @kept.extend(requests)
  } else if requests.size > 1 {
    // allow(may-not-terminate): each call has half as many requests, and a party has a few hundred at most.
    @keep_what_fits(requests[..requests.size / 2])
    @keep_what_fits(requests[requests.size / 2..])
  } else {
    @dropped.extend(requests)
    if fits is none { @is_certain = false }
  }
}

fn Inquiry.units_with(self, requests: [Request]) -> Units {
  guests = @party.guests.map(guest => Guest {
    ..copy guest,
    cannot_use_stairs: requests.has(:cannot_use_stairs(guest.name)),
    own_bed: requests.has(:own_bed(guest.name)),
    needs_crib: requests.has(:needs_crib(guest.name)),
  })

  must_share = @party.must_share.filter(group => requests.has(:must_share(group)))
  households = @party.households.filter(household => requests.has(:household(household)))
  Units.of(Party { guests, must_share, households }, @rooms)
}

// Returns none if the effort ran out.
fn Inquiry.fits(edit self, units: Units) -> Bool? {
  if @effort <= 0 { return none }

  // This is the usual obstacle, and in a large hotel it's far cheaper to see than to search for.
  if units.has_misfit(@rooms) { return false }

  allowed = min(@effort, @effort_for_each)
  var left = allowed
  finding = piecemeal.run(units, @rooms, :any_fit, edit left)
  @effort -= allowed - left
  if finding.is_certain { finding.best is not none } else { none }
}

// Says it in words that an agent can pass on.
pub fn Obstacle.message(self) -> Text {
  match @reason {
    :no_free_rooms => "No room is free for every night of the stay."
    :too_few_places =>
      "The free rooms can't sleep everyone within their limits, in beds that suit their ages."
    :too_few_adults =>
      "There are enough beds, but not every child can be with an adult or one door from one."
    :requests => "The party would fit if not for this: {@requests.map(in_words).join("; ")}."
    :unknown => "The party doesn't fit, but the search ended before it found out why."
  }
}

fn in_words(request: Request) -> Text {
  match request {
    :cannot_use_stairs(name) => "{name} cannot use stairs"
    :needs_crib(name) => "{name} needs a crib"
    :household(names) if names.size == 1 => "{names[0]} is a household of one"
    :household(names) => "{listed(names)} are a household"
    :must_share(names) => "{listed(names)} must share a room"
    :own_bed(name) => "{name} must have a bed alone"
  }
}

fn listed(names: [GuestName]) -> Text {
  "{names[..names.size - 1].join(", ")} and {names[names.size - 1]}"
}
