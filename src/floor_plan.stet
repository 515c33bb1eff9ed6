// What a hotel has to offer: its rooms, their beds and the doors between them.
import json { Json }
import sql { Row }

// `sleeps` is how many guests fit. A set of bunks is recorded as its two beds.
pub table Bed | sleeps: Int {
  king        | 2
  queen       | 2
  double      | 2
  sofa_bed    | 2
  single      | 1
  lower_bunk  | 1
  upper_bunk  | 1
  crib        | 1
}

pub Bed is Json
pub Bed is Row

pub type Pesos = Decimal(2)
pub type NightlyRate = Pesos where 0 <= it <= 10_000_000
pub type Floor = Int where -20 <= it <= 200
pub type GuestLimit = Int where 1 <= it <= 30
pub type Beds = List<Bed> where 1 <= it.size <= 30

pub type RoomNumber = Text
  where 1 <= it.size <= 20 and it.bytes.all(c => c.is_letter() or c.is_digit() or c == '-')

pub data Room {
  number: RoomNumber,
  floor: Floor,
  is_step_free: Bool,      // A guest can reach it from the street without stairs.
  max_guests: GuestLimit,  // Every guest counts, even a baby in a crib.
  beds: Beds,
  nightly_rate: NightlyRate,
  connects_to: List<RoomNumber>,  // The rooms that it has a door into.
}

pub Room is Json
pub Room is Row
