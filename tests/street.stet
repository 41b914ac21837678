// Makes a realistic load: a street with traffic, parked cars and people, and a fan of paths.

import contact { BrakingPlan, Move, Path, Settings, Shuttle, Track, Vector }
import math { pi }
import random { Rng }
import ./plain { direction }
import ./scenarios { between }

pub const shuttle = Shuttle {
  center: Vector { x: 0.0, y: 0.0 },
  heading: 0.0,
  length: 4.8,
  width: 2.1,
}

pub const settings = Settings { horizon: 5s, margin: 0.2, margin_growth: 0.5 }

pub const plans: List<BrakingPlan> =
  [0.5, 1.0, 1.5, 2.5, 4.0, 6.0].map(deceleration => { BrakingPlan { deceleration, delay: 200ms } })

// The objects are spread over 160 m of street, however many there are.
pub fn tracks(edit rng: Rng, count: Size) -> List<Track> {
  List.filled_by(count, id => {
    side = if rng.chance(0.5) { 1.0 } else { -1.0 }
    (y, heading, speed) = match id % 8 {
      0 => (between(edit rng, 3.5, 7.0), pi, between(edit rng, 5.0, 13.0))
      1 | 2 => (side * between(edit rng, 8.0, 9.0), 0.0, 0.0)
      else => (side * between(edit rng, 9.0, 30.0), between(edit rng, -pi, pi), 1.4 * rng.float())
    }

    is_car = id % 8 < 3
    Track {
      id: u64(id),
      center: Vector { x: between(edit rng, -60.0, 100.0), y },
      heading,
      length: if is_car { 4.5 } else { 0.6 },
      width: if is_car { 1.8 } else { 0.6 },
      velocity: direction(heading).scale(speed),
      speed_error: 0.3,
      age: rng.below(300) * 1ms,
      sideways_error: if is_car { 0.05 } else { none },
    }
  })
}

// Each path is 50 moves, at its own speed and along its own curve.
pub fn paths(edit rng: Rng, count: Size) -> List<Path> {
  List.filled_by(count, _ => {
    (speed, turn) = (between(edit rng, 4.0, 10.0), between(edit rng, -0.012, 0.012))
    Path { moves: List.filled_by(50, n => Move { heading: turn * F64(n), speed, duration: 100ms }) }
  })
}
