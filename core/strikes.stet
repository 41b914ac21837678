// Says whether a box hits the shuttle from behind, and how fast the shuttle may then run into it.
//
// Every place and speed here is taken along the shuttle's heading.

import ./course { Micros }
import ./geometry { Vector, unit_vector }
import ./journey { Journey, Pose }
import ./margins { Hazard }
import ./rows { greater, lesser }
import ./ties { tie }

fn is_faster(shuttle: Pose, hazard: Hazard) -> Bool {
  speed = hazard.velocity.dot(shuttle.facing)
  shuttle.speed - speed > tie * speed.abs()
}

// How far a box with some half size reaches from its center. `facing` is the box's own.
fn reach(half_size: Vector, facing: Vector, shuttle: Pose) -> F64 {
  half_size.x * facing.dot(shuttle.facing).abs() + half_size.y * facing.cross(shuttle.facing).abs()
}

// How far a box's front is ahead of the shuttle's center. It's exactly zero if they're level.
fn lead_of(hazard: Hazard, facing: Vector, shuttle: Pose) -> F64 {
  offset = hazard.center + hazard.velocity.scale(shuttle.time) - shuttle.center
  front = reach(hazard.half_size + hazard.growth.scale(shuttle.time), facing, shuttle)
  lead = offset.dot(shuttle.facing) + front
  distances = hazard.center.length() + shuttle.center.length() + front
  if lead.abs() <= tie * distances { 0.0 } else { lead }
}

pub fn comes_from_behind(hazard: Hazard, shuttle: Pose) -> Bool {
  not is_faster(shuttle, hazard) and lead_of(hazard, unit_vector(hazard.heading), shuttle) < 0.0
}

// The shuttle's greatest forward speed after a hit from behind, at the moments when it's faster
// than the box, and the box isn't wholly behind its center.
pub fn speed_toward(hazard: Hazard, journey: Journey, time: Micros) -> F64 {
  // The shuttle never speeds up within a leg, so the rest of the hit's own leg can't count.
  var top = 0.0, n = journey.reached_by(time)
  facing = unit_vector(hazard.heading)
  while n < journey.leg_count {
    decreases journey.leg_count - n

    shuttle = journey.entering(n)
    if shuttle.top.forward <= top { break }
    if shuttle.speed > top
        and is_faster(shuttle, hazard)
        and speed_once_level(hazard, facing, journey, n) is some(speed)
        and is_faster(Pose { ..shuttle, speed }, hazard) {
      top = greater(speed, top)
    }

    n = max(n + 1, first_in_doubt(hazard, facing, journey, n))
  }

  top
}

// Passes over the legs, from the nth on, where the box surely stays behind or keeps up. Otherwise
// each hit would cost the whole of a long path.
fn first_in_doubt(hazard: Hazard, facing: Vector, journey: Journey, n: Size) -> Size {
  shuttle = journey.entering(n)
  speed = hazard.velocity.length()
  spare_speed = hazard.velocity.dot(shuttle.facing) - shuttle.top.forward

  // The lead can't rise by more than these for each second and each radian. Half of it is kept for
  // rounding. That allows under half a radian, so driving forward can only leave the box behind.
  spare_room = -lead_of(hazard, facing, shuttle) / 2.0
  per_second = speed + hazard.growth.length() + shuttle.top.reverse
  per_turn = (hazard.center + hazard.velocity.scale(shuttle.time) - shuttle.center).length()
    + (hazard.half_size + hazard.growth.scale(shuttle.time)).length()
  journey.last_near(n, (elapsed, turn) => {
    per_second * elapsed + per_turn * turn < spare_room or speed * turn <= spare_speed
  })
}

// The shuttle's speed at the first moment on its nth leg when the box isn't wholly behind its
// center. A box that grows can draw level partway along, even though the shuttle is faster.
fn speed_once_level(hazard: Hazard, facing: Vector, journey: Journey, n: Size) -> F64? {
  first = journey.entering(n)
  if lead_of(hazard, facing, first) >= 0.0 { return first.speed }

  // The leg's last moment belongs to the next leg, if there is one.
  last = journey.finishing(n)
  lead = lead_of(hazard, facing, last)
  if lead < 0.0 or (lead == 0.0 and n + 1 < journey.leg_count) { return none }

  // While the shuttle slows, the square of the rate at which the front gains on it rises in step
  // with the lead. If that gives more than the first speed, they were level before it slowed.
  front_speed = hazard.velocity.dot(last.facing) + reach(hazard.growth, facing, last)
  last_gain = front_speed - last.speed
  gain = greater(last_gain * last_gain - 2.0 * journey.cap.deceleration * lead, 0.0).sqrt()
  lesser(last.speed + (last_gain - gain), first.speed)
}
