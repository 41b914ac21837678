// The plain version of the braking simulation, which goes one leg at a time, in F64.

import contact { BrakingPlan, Path, Vector }
import ./plain { direction }

// A piece of a path that has been placed in space and time. Places are measured from where the
// shuttle stands now, so that map coordinates cost no precision, and times are in seconds.
pub data Leg {
  from: Vector,
  facing: Vector,
  speed: F64,
  starts: F64,
  ends: F64,
  slack: F64 = 0.0,         // How far ahead or behind the shuttle may really be, when it's braking.
  acceleration: F64 = 0.0,  // Its real speed then changes at this rate, and `speed` is the mean.
}

pub fn Leg.place_at(self, time: F64) -> Vector { @from + @facing.scale(@speed * (time - @starts)) }

pub fn Leg.speed_at(self, time: F64) -> F64 {
  @speed + @acceleration * (time - (@starts + @ends) / 2.0)
}

pub fn Leg.true_place_at(self, time: F64) -> Vector {
  @place_at(time) + @facing.scale(@acceleration * (time - @starts) * (time - @ends) / 2.0)
}

pub fn Leg.to(self) -> Vector { @place_at(@ends) }

// Lays a path out as far as the horizon. The first leg takes no time, and has the shuttle's own
// heading, so that an overlap now is found even if the first move turns away from it.
pub fn lay_out(path: Path, heading: F64, horizon: Duration) -> List<Leg> {
  var leg = Leg {
    from: Vector.zero(),
    facing: direction(heading),
    speed: 0.0,
    starts: 0.0,
    ends: 0.0,
  }

  var legs: List<Leg> = [leg], elapsed = 0s
  for move in path.moves {
    if elapsed >= horizon { break }
    elapsed = min(elapsed + move.duration, horizon)
    leg = Leg {
      from: leg.to(),
      facing: direction(move.heading),
      speed: move.speed,
      starts: leg.ends,
      ends: elapsed.float_seconds(),
    }

    legs.push(leg)
  }

  legs
}

// Each step of the simulation has a steady speed, so the real shuttle gets a little ahead of it
// midway. Steps are short enough to keep that under this many meters.
const wanted_slack = 0.005

// Only a move that brakes for kilometers needs this many. It then gets more slack, and stays safe.
const most_steps = 1000

// Rounding mustn't decide an exact tie, so numbers that differ by just this share count as equal.
const tie = 1e-13

// README.md's limit for a stop at the very end of a leg, as a share of the stopping distance.
const least_overshoot = 1e-12

fn is_by(time: F64, limit: F64) -> Bool { time <= limit * (1.0 + tie) }

// Returns where the shuttle is at each time up to the horizon, if it follows `planned` and brakes.
pub fn simulate_braking(planned: [Leg], plan: BrakingPlan, horizon: Duration) -> List<Leg> {
  (onset, until) = (plan.delay.float_seconds(), horizon.float_seconds())
  current = planned.find_where(leg => leg.ends > onset) else return copy planned
  deceleration = plan.deceleration.abs()  // It may be -0, and is divided by.
  cap = Cap { onset, speed: planned[current].speed.abs(), deceleration }

  var legs = copy planned[..current], now = planned[current].starts
  for leg in planned[current..] {
    // The shuttle may be late by now, and drives the leg as planned until the cap holds it back.
    due = now + (leg.ends - leg.starts)
    capped_at = max(now, cap.falls_to(leg.speed.abs()))

    // A wait runs to its end even if the cap gets to zero just then.
    is_free = if leg.speed == 0.0 { is_by(due, capped_at) } else { due <= capped_at }
    free_until = if is_free { due } else { capped_at }

    // This may take no time, since a move counts even if it's only reached at the horizon.
    free = Leg { ..leg, starts: min(now, until), ends: min(free_until, until) }
    legs.push(free)
    if not is_by(free_until, until) { break }
    if is_free {
      now = due
      continue
    }

    speed = min(leg.speed.abs(), cap.at(capped_at))
    slowing = Leg { ..leg, from: free.to(), speed: speed.copysign(leg.speed), starts: free.ends }

    // These are ratios of speeds, since the square of a tiny one would underflow.
    at_steady_speed = leg.speed.abs() / speed * (due - capped_at)
    exit_share_squared = 1.0 - 2.0 * (deceleration / speed) * at_steady_speed

    // A stop at the very end of a leg is on that leg.
    if exit_share_squared * (speed / cap.speed).powi(2) > least_overshoot {
      now = capped_at + 2.0 * at_steady_speed / (1.0 + exit_share_squared.sqrt())
      add_steps(edit legs, Leg { ..slowing, ends: min(now, until) }, deceleration)
      if not is_by(now, until) { break }
    } else {
      stops = if speed == 0.0 { free.ends } else { capped_at + speed / deceleration }
      add_steps(edit legs, Leg { ..slowing, ends: min(stops, until) }, deceleration)
      if stops > until { break }

      // Something can still run into a shuttle that has stopped.
      legs.push(Leg {
        ..leg,
        from: legs[legs.size - 1].to(),
        speed: 0.0,
        starts: stops,
        ends: until,
      })

      break
    }
  }

  legs
}

// The limit on the shuttle's speed, which is `speed` at `onset`.
data Cap { onset: F64, speed: F64, deceleration: F64 }

fn Cap.at(self, time: F64) -> F64 { max(0.0, @speed - @deceleration * (time - @onset)) }

// This is infinite if the cap never gets that low.
fn Cap.falls_to(self, speed: F64) -> F64 {
  if speed >= @speed { @onset } else { @onset + (@speed - speed) / @deceleration }
}

// Adds at least one step, for a leg that starts at its `speed` and slows down all the way.
fn add_steps(edit legs: List<Leg>, leg: Leg, deceleration: F64) {
  duration = leg.ends - leg.starts
  needed = duration * (deceleration / (8.0 * wanted_slack)).sqrt()
  count = needed.ceil().to_int_clamped(1, most_steps)
  step = duration / F64(count)
  slack = deceleration * step * step / 8.0
  change = -deceleration.copysign(leg.speed)

  var starts = leg.starts
  for n in 0..count {
    elapsed = F64(n) * step
    ends = if n + 1 == count { leg.ends } else { leg.starts + elapsed + step }
    legs.push(Leg {
      from: leg.from + leg.facing.scale((leg.speed + change * elapsed / 2.0) * elapsed),
      facing: leg.facing,
      speed: leg.speed + change * (elapsed + step / 2.0),
      starts,
      ends,
      slack,
      acceleration: change,
    })

    starts = ends
  }
}
