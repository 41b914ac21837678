// The shuttle and its candidate paths.

import ./geometry { Vector, is_amount, is_number, is_vector }

// The shuttle as it stands now. Every path starts here.
pub data Shuttle { center: Vector, heading: F64, length: F64, width: F64 }

// The shuttle faces `heading`, and drives straight. A speed of zero waits, and a negative one
// reverses.
pub data Move { heading: F64, speed: F64, duration: Duration }

pub data Path { moves: List<Move> }

pub fn Shuttle.is_valid(self) -> Bool {
  claim result == is_valid_shuttle(self)

  is_vector(@center) and is_number(@heading) and is_amount(@length) and is_amount(@width)
}

pub fn Move.is_valid(self) -> Bool {
  claim result == is_valid_move(self)

  is_number(@heading) and is_number(@speed) and @duration >= 0s
}

pub fn Path.duration(self) -> Duration {
  claim if every move in @moves { is_valid_move(move) } {
    result.micros() == min(time_of(@moves, @moves.size), 1 << 60)
  }

  var total = 0s
  for move in @moves { total += move.duration }

  total
}

// README.md's rules for the caller's own input, which share no helper or limit with the code.
pub spec fn is_valid_shuttle(shuttle: Shuttle) -> Bool {
  -1e9 <= shuttle.center.x <= 1e9
    and -1e9 <= shuttle.center.y <= 1e9
    and -1e9 <= shuttle.heading <= 1e9
    and 0.0 <= shuttle.length <= 1e9
    and 0.0 <= shuttle.width <= 1e9
}

pub spec fn is_valid_move(move: Move) -> Bool {
  -1e9 <= move.heading <= 1e9 and -1e9 <= move.speed <= 1e9 and move.duration >= 0s
}

// How long the first few moves take, in microseconds.
pub spec fn time_of(moves: [Move], count: Int) -> Int {
  require 0 <= count <= moves.size

  moves[..count].sum(move => move.duration.micros())
}

pub spec fn is_usable(path: Path, horizon: Int) -> Bool {
  (every move in path.moves { is_valid_move(move) })
    and time_of(path.moves, path.moves.size) >= horizon
}

pub proof fn time_only_passes(moves: [Move], count: Int) {
  require 0 <= count <= moves.size, every move in moves { is_valid_move(move) }
  claim time_of(moves, count) <= time_of(moves, moves.size)
}
