// Where each field is in a code, counting from 0 and without the hyphens.
//
//   short  DDD-P-WWW-CC
//   long   DDD-P-WWW-SSSS-CC
//
// The spec functions and the tests' models have their own numbers, so that a slip here shows.

pub const day_start = 0
pub const plastic_start = 3
pub const weight_start = 4

// Both kinds of code are the same up to here.
pub const weight_end = 7

pub const short_check_start = weight_end
pub const short_size = 9

pub const serial_start = weight_end
pub const long_check_start = 11
pub const long_size = 13

pub type Place = Int where 0 <= it < long_size

pub const places: [Place; long_size] = [0, 1, 2, 3, 4, 5, 6, 7, 8, 9, 10, 11, 12]

pub table Field | title: Str {
  day           | "day"
  plastic       | "plastic"
  weight        | "weight"
  serial        | "serial"
  check         | "check digits"
}

pub fn field_at(place: Place, is_long: Bool) -> Field {
  if place < plastic_start { return :day }
  if place < weight_start { return :plastic }
  if place < weight_end { return :weight }
  if is_long and place < long_check_start { :serial } else { :check }
}
