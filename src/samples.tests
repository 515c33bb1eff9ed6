// Short ways to write guests, rooms and places in the tests.
import ./floor_plan { Bed, NightlyRate, Pesos, Room }
import ./party { Age, Guest }
import ./rules { Place }

pub fn guest(name: Str, age: Age, cannot_use_stairs: Bool = false) -> Guest {
  Guest { name, age, cannot_use_stairs }
}

// Only floor 0 is free of steps.
pub fn room(
  number: Str,
  beds: [Bed],
  max_guests: Int,
  pesos: Int = 1_000,
  floor: Int = 0,
  connects_to: [Str] = [],
) -> Room {
  Room {
    number,
    floor,
    is_step_free: floor == 0,
    max_guests,
    beds,
    nightly_rate: Pesos.units(pesos * 100),
    connects_to: connects_to.map(other => "{other}"),
  }
}

pub fn place(name: Str, room_number: Str, bed: Bed, bed_number: Int = 1) -> Place {
  Place { guest: name, room: room_number, bed, bed_number }
}
