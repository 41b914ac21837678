// The simple shuttle, settings, moves, plans and tracks that the tests' cases are made of.

import contact { BrakingPlan, Move, Path, Settings, Shuttle, Track, Vector }

// Its front is at x = 2, and its sides are at y = 1 and y = -1.
pub const shuttle = Shuttle { center: Vector.zero(), heading: 0.0, length: 4.0, width: 2.0 }

pub const bare = Settings { horizon: 5s, margin: 0.0, margin_growth: 0.0 }
pub const lenient = Settings { ..bare, clock_allowance: 50ms }

pub fn ahead(speed: F64, duration: Duration = 5s) -> Move { Move { heading: 0.0, speed, duration } }

pub fn straight(speed: F64, heading: F64 = 0.0) -> Path {
  Path { moves: List.filled(10, Move { heading, speed, duration: 500ms }) }
}

pub fn brake(deceleration: F64, delay: Duration = 0s) -> BrakingPlan {
  BrakingPlan { deceleration, delay }
}

pub const usual_plans: [BrakingPlan] = [brake(1.0), brake(2.0), brake(4.0)]

// A track with heading 0 and no speed error. It moves at `speed` along x, and at `drift` along y.
pub fn square(
  x: F64,
  y: F64 = 0.0,
  side: F64 = 1.0,
  speed: F64 = 0.0,
  drift: F64 = 0.0,
  age: Duration = 0s,
  id: u64 = 1,
) -> Track {
  Track {
    id,
    center: Vector { x, y },
    heading: 0.0,
    length: side,
    width: side,
    velocity: Vector { x: speed, y: drift },
    speed_error: 0.0,
    age,
  }
}

// A square that's 2 m on each side, and stands still.
pub fn crate(x: F64, y: F64, id: u64 = 1) -> Track { square(x, y, side: 2.0, id: id) }

// A square with no size, which is at `place` at some time.
pub fn point(place: Vector, velocity: Vector = Vector.zero(), time: F64 = 0.0) -> Track {
  now = place - velocity.scale(time)
  square(now.x, now.y, side: 0.0, speed: velocity.x, drift: velocity.y)
}

// At 8 m/s, only the gentlest of the usual plans gets to the walker. The follower runs into the
// others.
pub const walker = square(24.5)
pub const follower = square(-20.5, speed: 8.0, id: 2)
