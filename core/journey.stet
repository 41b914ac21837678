// Says where the shuttle is at any moment under one plan, and how fast it goes from then on.
//
// The vector loops' F32 times can be microseconds late, and can't tell a crawl from a stop. So this
// is in F64, with no padding. Places are measured from where the shuttle stands now.

import ./cap { Cap }
import ./course { Micros, Stretch, seconds }
import ./geometry { Vector, unit_vector }
import ./motion { Motion }
import ./padding { time_rounding }
import ./rows { greater, lesser }
import ./sightings { RoughTime }
import ./ties { time_nudge }

// Its times are the planned ones. `turned` adds up how far the facing has moved since the first
// leg.
data Leg { from: Vector, facing: Vector, turned: F64, speed: F64, starts: Micros, ends: Micros }

// The greatest speed in each direction. Neither is negative.
pub data TopSpeeds { forward: F64 = 0.0, reverse: F64 = 0.0 }

fn TopSpeeds.including(self, speed: F64) -> TopSpeeds {
  TopSpeeds { forward: greater(speed, @forward), reverse: greater(-speed, @reverse) }
}

// An exact time, which is some seconds after a whole microsecond. The two parts are only added once
// the other time has been taken off, so that a distant one costs no precision.
data Instant { base: Micros, extra: F64 = 0.0 }

// These two are in seconds.
inline fn Instant.since(self, time: Micros) -> F64 { seconds(@base - time) + @extra }

inline fn Instant.until(self, time: Micros) -> F64 { seconds(time - @base) - @extra }

// A leg, and when the shuttle gets to it under the latest plan.
data Visit {
  leg: Leg,
  arrives: Instant = Instant { base: 0 },
  enters: Micros = 0,               // The first whole microsecond that it's there.
  later: TopSpeeds = TopSpeeds {},  // Those of the legs after this one.
}

// When the shuttle gets to the leg, in seconds from now.
inline fn Visit.starts(self) -> F64 { @arrives.since(0) }

// The same, in seconds after the onset. It's negative before that.
inline fn Visit.braked_for(self, cap: Cap) -> F64 { @arrives.since(cap.onset) }

// A path is laid out once, and each plan then only writes its own times.
pub type Journey {
  own_facing: Vector,
  horizon: Micros,
  pub readonly cap: Cap = Cap { onset: 0, speed: 0.0, deceleration: 0.0 },
  // Just for the legs that take some time, since the others own no moment.
  visits: List<Visit> = [],
  pub readonly leg_count: Size = 0,  // How many of those the shuttle gets to by the horizon.
}
  claim @leg_count <= @visits.size

inline fn Journey.reached(self) -> [Visit] { @visits[..@leg_count] }

pub fn Journey.new(heading: F64, horizon: Micros) -> Journey {
  Journey { own_facing: unit_vector(heading), horizon }
}

// Takes a new path, which `brake` then follows.
pub fn Journey.lay_out(edit self, course: [Stretch]) {
  @visits.clear()
  @leg_count = 0
  var from = Vector.zero()
  for stretch in course {
    for k in 0..stretch.count {
      (starts, ends) = (stretch.starts(k), stretch.ends[k])
      if starts == ends { continue }

      (facing, speed) = (unit_vector(stretch.heading[k]), stretch.speed[k])
      turned = if @visits.last() is some(last) {
        last.leg.turned + (facing - last.leg.facing).length()
      } else {
        0.0
      }

      @visits.push(Visit { leg: Leg { from, facing, turned, speed, starts, ends } })
      from = from + facing.scale(speed * seconds(ends - starts))
    }
  }
}

// Follows the path under a cap, until the shuttle stops or the horizon comes.
pub fn Journey.brake(edit self, cap: Cap) {
  @cap = cap

  // As in the simulation, a leg counts if it's reached only just after the horizon.
  time_left = F64(@horizon - cap.onset) + F64(@horizon) * F64(time_rounding)
  var motion = Motion(cap), count: Size = 0
  for edit visit in @visits {
    leg = visit.leg
    if leg.starts <= cap.onset {
      // It isn't timed from the onset, since later brakes mustn't have a say, even in the rounding.
      (visit.arrives, visit.enters) = (Instant { base: leg.starts }, leg.starts)
    } else {
      braked_for = motion.braked_for() else break
      if braked_for > time_left { break }

      due = cap.onset + (braked_for * (1.0 - time_nudge)).ceil().to_int_clamped(0, @horizon)
      visit.arrives = Instant { base: cap.onset, extra: braked_for * 1e-6 }
      visit.enters = min(max(due, leg.starts), @horizon)
    }

    motion = motion.through(leg.speed, leg.ends)
    count += 1
  }

  @leg_count = count

  // The shuttle never speeds up within a leg.
  var top = TopSpeeds {}
  for n in reverse 0..count {
    edit visit = @visits[n]
    visit.later = top
    top = top.including(speed_on(visit.leg, cap, visit.braked_for(cap)))
  }
}

// This is negative in reverse.
inline fn speed_on(leg: Leg, cap: Cap, braked_for: F64) -> F64 {
  if braked_for <= 0.0 { return leg.speed }

  limit = cap.after(braked_for) else return 0.0
  lesser(leg.speed.abs(), limit).copysign(leg.speed)
}

// The shuttle at one moment, in seconds from now. Its top speeds are from then until the horizon.
pub data Pose { time: F64, center: Vector, facing: Vector, speed: F64, top: TopSpeeds }

// How many legs the shuttle gets to by some time. A moment between two belongs to the later one.
pub inline fn Journey.reached_by(self, time: Micros) -> Size {
  claim result <= @leg_count

  @reached().partition_point(visit => visit.enters <= time)
}

pub fn Journey.at(self, time: Micros) -> Pose {
  count = @reached_by(time)

  // There are no legs if the horizon is zero.
  if count == 0 {
    return Pose {
      time: 0.0,
      center: Vector.zero(),
      facing: @own_facing,
      speed: 0.0,
      top: TopSpeeds {},
    }
  }

  visit = @reached()[count - 1]
  distance = visit.distance_in(visit.arrives.until(time), @cap)
  visit.pose(seconds(time), distance, speed_on(visit.leg, @cap, seconds(time - @cap.onset)))
}

// The shuttle as it gets to its nth leg.
pub inline fn Journey.entering(self, n: Size) -> Pose {
  visit = @reached()[n]
  visit.pose(visit.starts(), 0.0, speed_on(visit.leg, @cap, visit.braked_for(@cap)))
}

// The shuttle as it leaves its nth leg, unless it stops or the horizon comes first.
pub fn Journey.finishing(self, n: Size) -> Pose {
  visit = @reached()[n]
  (starts, braked_for) = (visit.starts(), visit.braked_for(@cap))
  elapsed = if @reached().get(n + 1) is some(next) {
    next.starts() - starts
  } else {
    // The last leg may only be reached just after the horizon.
    time_left = greater(visit.arrives.until(@horizon), 0.0)
    lesser(@cap.time_to(0.0) - braked_for, time_left)
  }

  speed = speed_on(visit.leg, @cap, braked_for + elapsed)
  visit.pose(starts + elapsed, visit.distance_in(elapsed, @cap), speed)
}

// The last leg whose start is near enough to the nth's. `is_near` gets the seconds between them,
// and how far the facing has moved.
pub inline fn Journey.last_near(self, n: Size, is_near: pure fn(F64, F64) -> Bool) -> Size {
  (starts, turned) = (@reached()[n].starts(), @reached()[n].leg.turned)
  n + @reached()[n + 1..]
    .partition_point(visit => is_near(visit.starts() - starts, visit.leg.turned - turned))
}

inline fn Visit.pose(self, time: F64, distance: F64, speed: F64) -> Pose {
  center = @leg.from + @leg.facing.scale(distance)
  Pose { time, center, facing: @leg.facing, speed, top: @later.including(speed) }
}

// The shuttle drives as planned until the cap holds it back, and then slows until it stands still.
fn Visit.distance_in(self, elapsed: F64, cap: Cap) -> F64 {
  braked_for = @braked_for(cap)
  held_at = max(cap.time_to(@leg.speed.abs()), braked_for)
  free_for = held_at - braked_for
  if elapsed <= free_for { return @leg.speed * elapsed }

  (first, last) = (speed_on(@leg, cap, held_at), speed_on(@leg, cap, braked_for + elapsed))
  slowing = lesser(first.abs() / cap.deceleration, elapsed - free_for)
  @leg.speed * free_for + (first + last) / 2.0 * slowing
}

// The loops' padding keeps a touch within a leg from being late, but not the leg's own times.
pub fn Journey.time_of(self, when: RoughTime) -> Micros {
  claim if when is :as_planned(time) { result == time }

  match when {
    :as_planned(time) => time
    :on_entering(leg) => @enters(@position_of(leg))
    :on_leg(leg, time) => {
      n = @position_of(leg)
      min(max((time * 1e6).round().to_int_clamped(0, @horizon), @enters(n)), @enters(n + 1))
    }
  }
}

// A leg that takes no time is reached with the one after it.
fn Journey.position_of(self, starts: Micros) -> Size {
  @reached().partition_point(visit => visit.leg.starts < starts)
}

// A leg that isn't reached gets the horizon.
fn Journey.enters(self, n: Int) -> Micros { @reached().get(n)?.enters else @horizon }
