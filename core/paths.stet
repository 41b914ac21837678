// The shuttle, its candidate paths, and where each path puts it at each time.

import ./geometry { Vector, facing, is_amount, is_number, is_vector }

// The shuttle as it stands now. Every path starts here.
pub data Shuttle { center: Vector, heading: F64, length: F64, width: F64 }

// The shuttle faces `heading`, and drives straight. A speed of zero waits, and a negative one
// reverses.
pub data Move { heading: F64, speed: F64, duration: Duration }

pub data Path { moves: List<Move> }

// A piece of a path that has been placed in space and time. Places are measured from where the
// shuttle stands now, so that map coordinates cost no precision, and times are in seconds.
pub data Leg {
  from: Vector,
  facing: Vector,
  speed: F64,
  starts: F64,
  ends: F64,
  slack: F64 = 0.0,  // How far ahead or behind the shuttle may really be, when it's braking.
}

pub fn Shuttle.is_valid(self) -> Bool {
  is_vector(@center) and is_number(@heading) and is_amount(@length) and is_amount(@width)
}

pub fn Move.is_valid(self) -> Bool {
  is_number(@heading) and is_number(@speed) and @duration >= 0s
}

pub fn Path.duration(self) -> Duration {
  var total = 0s
  for move in @moves { total += move.duration }
  total
}

pub fn Leg.place_at(self, time: F64) -> Vector { @from + @facing.scale(@speed * (time - @starts)) }

pub fn Leg.to(self) -> Vector { @place_at(@ends) }

// Lays a path out as far as the horizon. The first leg takes no time, and has the shuttle's own
// heading, so that an overlap now is found even if the first move turns away from it.
pub fn lay_out(path: Path, heading: F64, horizon: Duration) -> List<Leg> {
  var leg = Leg { from: Vector.zero(), facing: facing(heading), speed: 0.0, starts: 0.0, ends: 0.0 }
  var legs: List<Leg> = [leg], elapsed = 0s
  for move in path.moves {
    if elapsed >= horizon { break }
    elapsed = min(elapsed + move.duration, horizon)
    leg = Leg {
      from: leg.to(),
      facing: facing(move.heading),
      speed: move.speed,
      starts: leg.ends,
      ends: elapsed.float_seconds(),
    }

    legs.push(leg)
  }

  legs
}
