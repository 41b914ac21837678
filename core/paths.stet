// The shuttle, its candidate paths, and where each path puts it at each time.

import ./geometry { Vector, facing, is_amount, is_number, is_vector }

// The shuttle as it stands now. Every path starts here.
pub data Shuttle { center: Vector, heading: F64, length: F64, width: F64 }

// The shuttle faces `heading`, and drives straight. A speed of zero waits, and a negative one
// reverses.
pub data Move { heading: F64, speed: F64, duration: Duration }

pub data Path { moves: List<Move> }

// A piece of a path that has been placed in space and time. Places are measured from where the
// shuttle stands now, so that map coordinates cost no precision, and times are in seconds.
pub data Leg {
  from: Vector,
  facing: Vector,
  speed: F64,
  starts: F64,
  ends: F64,
  slack: F64 = 0.0,  // How far ahead or behind the shuttle may really be, when it's braking.
}

pub fn Shuttle.is_valid(self) -> Bool {
  is_vector(@center) and is_number(@heading) and is_amount(@length) and is_amount(@width)
}

pub fn Move.is_valid(self) -> Bool {
  is_number(@heading) and is_number(@speed) and @duration >= 0s
}

pub fn Path.duration(self) -> Duration {
  var total = 0s
  for move in @moves { total += move.duration }
  total
}

pub fn Leg.place_at(self, time: F64) -> Vector { @from + @facing.scale(@speed * (time - @starts)) }

pub fn Leg.to(self) -> Vector { @place_at(@ends) }

// Lays a path out as far as the horizon. The first leg takes no time, and has the shuttle's own
// heading, so that an overlap now is found even if the first move turns away from it.
pub fn lay_out(path: Path, heading: F64, horizon: Duration) -> List<Leg> {
  var leg = Leg { from: Vector.zero(), facing: facing(heading), speed: 0.0, starts: 0.0, ends: 0.0 }
  var legs: List<Leg> = [leg], elapsed = 0s
  for move in path.moves {
    if elapsed >= horizon { break }
    elapsed = min(elapsed + move.duration, horizon)
    leg = Leg {
      from: leg.to(),
      facing: facing(move.heading),
      speed: move.speed,
      starts: leg.ends,
      ends: elapsed.float_seconds(),
    }

    legs.push(leg)
  }

  legs
}

// How far the shuttle may be from where its legs put it, however it brakes. A leg's length comes
// from two rounded times, and the errors add up. On a street, this is far below a nanometer.
pub fn drift(legs: [Leg]) -> F64 {
  require legs.size > 0

  var speeds = 0.0
  for leg in legs { speeds += leg.speed.abs() }
  speeds * legs[legs.size - 1].ends * 4.0 * F64.epsilon()
}

// A box that stands still, and the leg that it stands on for as long as the path lasts.
pub data Envelope { leg: Leg, half_size: Vector }

// Returns a box that holds the shuttle at every point of a path, and so also however it brakes.
pub fn envelope(legs: [Leg], half_size: Vector) -> Envelope {
  require legs.size > 0

  // Any direction would do, but most paths fit tightly in a box that points from start to end.
  // A tiny vector can't be normalized accurately.
  last = legs[legs.size - 1]
  distance = last.to().length()
  along = if distance > 0.001 { last.to().scale(1.0 / distance) } else { last.facing }
  back = Vector { x: along.x, y: -along.y }

  var low = Vector.zero(), high = Vector.zero()
  for leg in legs {
    (from, to, turn) = (leg.from.rotate(back), leg.to().rotate(back), leg.facing.rotate(back).abs())
    reach = Vector { x: half_size.dot(turn), y: half_size.x * turn.y + half_size.y * turn.x }
    low = low.min(from.min(to) - reach)
    high = high.max(from.max(to) + reach)
  }

  center = low.mix(high, 0.5).rotate(along)
  Envelope {
    leg: Leg { from: center, facing: along, speed: 0.0, starts: 0.0, ends: last.ends },
    half_size: (high - low).scale(0.5),
  }
}
