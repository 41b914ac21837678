// The shuttle and its candidate paths.

import ./geometry { Vector, is_amount, is_number, is_vector }

// The shuttle as it stands now. Every path starts here.
pub data Shuttle { center: Vector, heading: F64, length: F64, width: F64 }

// The shuttle faces `heading`, and drives straight. A speed of zero waits, and a negative one
// reverses.
pub data Move { heading: F64, speed: F64, duration: Duration }

pub data Path { moves: List<Move> }

pub fn Shuttle.is_valid(self) -> Bool {
  is_vector(@center) and is_number(@heading) and is_amount(@length) and is_amount(@width)
}

pub fn Move.is_valid(self) -> Bool {
  is_number(@heading) and is_number(@speed) and @duration >= 0s
}

pub fn Path.duration(self) -> Duration {
  var total = 0s
  for move in @moves { total += move.duration }
  total
}
