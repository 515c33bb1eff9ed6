// Short ways to write guests and rooms in the tests that need no server.
import ./floor_plan { Bed, NightlyRate, Pesos, Room }
import ./party { Age, Guest }

pub fn guest(name: Str, age: Age, cannot_use_stairs: Bool = false) -> Guest {
  Guest { name, age, cannot_use_stairs }
}

// Only floor 0 is free of steps.
pub fn room(
  number: Str,
  beds: [Bed],
  max_guests: Int,
  pesos: Int = 1_000,
  floor: Int = 0,
  connects_to: [Str] = [],
) -> Room {
  Room {
    number,
    floor,
    is_step_free: floor == 0,
    max_guests,
    beds,
    nightly_rate: Pesos.units(pesos * 100),
    connects_to: connects_to.map(other => "{other}"),
  }
}
