// One plan's arithmetic: when a braking shuttle gets to the end of each leg, and where it stops.
//
// It's in F64, since where the shuttle stops decides the way that it faces.
//
// A shuttle that has stopped has a NaN for its cap, which carries through the later legs at no cost
// to the vector loop. That stays in this module: `braked_for` gives none, and `time_at` the
// horizon.

import ./cap { Cap }
import ./course { Micros }
import ./plans { PlanLane, plan_lanes }
import ./rows { greater, lesser }
import ./ties { cap_nudge, least_overshoot }

// Unlike infinity, this gives zero when it's multiplied by zero. A leg with such a pace never ends,
// and a cap with such a loss is gone at once.
const all_but_infinite = 1e280

// A cap with such a loss never gets lower, but the time can still be worked out from its fall.
const all_but_zero = 1e-280

// One plan's simulation. A pace is a speed as a share of `first_speed`, and times are in
// microseconds.
pub type Motion {
  pub readonly first_speed: F64,  // The speed when the brakes come on.
  // The square root of 2 / first_speed, which would itself overflow for the smallest speeds.
  per_root: F64,
  loss: F64,  // How much of its pace the cap loses in a microsecond.
  per_loss: F64,
  // The cap's pace as the shuttle leaves the latest leg, or a NaN if it has stopped on the way.
  cap: F64,
  owed: F64,  // What rounding has left out of the cap's fall. The next leg makes that up.
  // The area under the cap so far. The cap falls steadily, so this gives the time.
  twice_area: F64,
  planned: Micros,  // The later of the onset and the latest leg's planned end.
}

pub inline fn Motion.new(cap: Cap) -> Motion {
  per_root = 2.0.sqrt() / cap.speed.sqrt()

  // A cap that starts at zero gives an infinity or a NaN, both here and for each pace.
  true_loss = cap.deceleration * per_root * per_root * 0.5e-6
  loss = greater(lesser(true_loss, all_but_infinite), all_but_zero)
  Motion {
    first_speed: cap.speed,
    per_root,
    loss,
    per_loss: 1.0 / loss,
    cap: 1.0,
    owed: 0.0,
    twice_area: 0.0,
    planned: cap.onset,
  }
}

// Drives a leg, which is planned to end at `ends`.
pub inline fn Motion.through(self, speed: F64, ends: Micros) -> Motion {
  planned = max(ends, @planned)
  twice_pace = lesser(speed.abs() * @per_root * @per_root, all_but_infinite)

  // It drives as planned until the cap has fallen to the leg's pace.
  room = greater(@cap - twice_pace.mul_add(0.5, -cap_nudge), 0.0)
  full_fall = @loss * F64(planned - @planned)
  (is_held, free_fall) = (room < full_fall, lesser(room, full_fall))

  // Equal legs would each round the cap in the same direction, so that mustn't be left to add up.
  held_at = @cap - (free_fall + @owed)
  owed = if is_held { 0.0 } else { free_fall + @owed - (@cap - held_at) }

  // From then on, the square of the cap falls in step with the distance.
  square_fall = (full_fall - free_fall) * twice_pace
  square = held_at.mul_add(held_at, -square_fall)
  cap = if is_held & (square <= least_overshoot) { F64.nan() } else { square.sqrt() }
  twice_area = free_fall.mul_add(@cap + held_at, square_fall).mul_add(@per_loss, @twice_area)
  Motion { ..self, cap, owed, twice_area, planned }
}

// When it leaves the latest leg, in microseconds after the onset, or none if it has stopped.
pub inline fn Motion.braked_for(self) -> F64? {
  if @cap.is_nan() { none } else { @twice_area / (1.0 + @cap) }
}

// The two numbers that give that time. They're in F32, so that sixteen can be divided at once.
pub data Mark { cap: F32, twice_area: F32 }

pub inline fn Motion.mark(self) -> Mark { Mark { cap: F32(@cap), twice_area: F32(@twice_area) } }

// When it leaves the leg, in seconds from now. That's the horizon if it hasn't left by then.
pub inline fn time_at(mark: Mark, onset: F32, horizon: F32) -> F32 {
  lesser((mark.twice_area / (1.0 + mark.cap)).mul_add(1e-6, onset), horizon)
}

// The motions of a group's plans, side by side.
pub type Motions {
  pub readonly first_speed: [F64; plan_lanes] = [0.0; plan_lanes],
  per_root: [F64; plan_lanes] = [0.0; plan_lanes],
  loss: [F64; plan_lanes] = [0.0; plan_lanes],
  per_loss: [F64; plan_lanes] = [0.0; plan_lanes],
  cap: [F64; plan_lanes] = [0.0; plan_lanes],
  owed: [F64; plan_lanes] = [0.0; plan_lanes],
  twice_area: [F64; plan_lanes] = [0.0; plan_lanes],
  planned: [Micros; plan_lanes] = [0; plan_lanes],
}

pub inline fn Motions.new() -> Motions { Motions {} }

pub inline fn Motions.at(self, p: PlanLane) -> Motion {
  Motion {
    first_speed: @first_speed[p],
    per_root: @per_root[p],
    loss: @loss[p],
    per_loss: @per_loss[p],
    cap: @cap[p],
    owed: @owed[p],
    twice_area: @twice_area[p],
    planned: @planned[p],
  }
}

pub inline fn Motions.start(edit self, p: PlanLane, cap: Cap) {
  motion = Motion(cap)
  (@first_speed[p], @per_root[p]) = (motion.first_speed, motion.per_root)
  (@loss[p], @per_loss[p]) = (motion.loss, motion.per_loss)
  @put_progress(p, motion)
}

// Drives one lane through a leg.
pub inline fn Motions.drive(edit self, p: PlanLane, speed: F64, ends: Micros) {
  @put_progress(p, @at(p).through(speed, ends))
}

// These are the fields that a leg changes.
inline fn Motions.put_progress(edit self, p: PlanLane, motion: Motion) {
  (@cap[p], @owed[p]) = (motion.cap, motion.owed)
  (@twice_area[p], @planned[p]) = (motion.twice_area, motion.planned)
}
