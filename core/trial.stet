// Tries the plans in a group on a path, to see which of them touch something.

import masks
import ./braking { PlanLane, Simulation, Timetable, plan_lanes }
import ./course { Area, Batch, HalfSize, Stretch }
import ./nearby { Nearby, Pair, Pairs }
import ./padding { shuttle_padding }
import ./rows { Lane, Row, lanes, row }
import ./scene { Scene }
import ./steps { Cap, Steps }
import ./sweep { MovingBox, Slides, may_touch, overlaps }

// Returns a bit for each plan that's sure to touch the box on a stretch. It misses a shallow touch.
//
// Wherever the shuttle is on a leg, it covers a core that's shorter than itself by the leg's
// length. The times at which the box touches that core are the same for every plan.
pub inline fn surely_blocked(
  box: MovingBox,
  stretch: Stretch,
  timetable: Timetable,
  size: HalfSize,
  horizon: F32,
) -> u8 {
  half = row(k => stretch.length[k] * 0.5)
  cores = Slides {
    x: row(k => half[k].mul_add(stretch.facing_x[k], stretch.x[k])),
    y: row(k => half[k].mul_add(stretch.facing_y[k], stretch.y[k])),
    facing_x: stretch.facing_x,
    facing_y: stretch.facing_y,
    length: [0.0; lanes],
    starts: [0.0; lanes],
    duration: [horizon; lanes],
    half_length: row(k => size.length - half[k].abs()),
    half_width: [size.width; lanes],
  }

  found = overlaps(box, cores)
  count = u32(stretch.count)
  begins = row(k => {
    exists = (found.begins[k] <= found.ends[k]) & (cores.half_length[k] >= 0.0) & (u32(k) < count)
    if exists { found.begins[k] * horizon } else { F32.infinity() }
  })

  ends = row(k => found.ends[k] * horizon)

  // Each row here has every plan on two legs. A leg that's over by the onset, or isn't reached by
  // the horizon, takes no time in a timetable, and doesn't count.
  var blocked: u16 = 0
  for pair in 0..lanes / 2 {
    (from, until) =
      (row(k => begins[2 * pair + k / plan_lanes]), row(k => ends[2 * pair + k / plan_lanes]))
    blocked |= masks.bitmask_x16(k => {
      (enters, leaves) =
        (timetable.times[pair * lanes + k], timetable.times[pair * lanes + plan_lanes + k])
      (enters < leaves) & (enters < until[k]) & (from[k] <= leaves)
    })
  }

  u8.wrap(blocked | (blocked >> 8))
}

// When one plan is on each leg of a stretch.
data Timing { enters: Row = [0.0; lanes], leaves: Row = [0.0; lanes] }

// This keeps its lists from one trial to the next.
pub type Trial { pairs: Pairs = Pairs(), timings: List<Timing> = [] }

pub fn Trial.new() -> Trial { Trial {} }

// Returns a bit for this plan if it touches anything, and with it those of any others that are sure
// to touch the same thing. The path has to be clear until the plan's onset.
pub simd fn Trial.blocked(
  edit self,
  scene: Scene,
  nearby: Nearby,
  batch: Batch,
  simulation: Simulation,
  path: Size,
  plan: PlanLane,
) -> u8 {
  proved require nearby.is_ready(scene, batch.all())

  (course, first, size, horizon) =
    (batch.course(path), batch.first_of(path), batch.size, simulation.horizon)
  @timings.grow_to(course.size, Timing {})
  @pairs.clear()

  // The later stretches go first, since that's where a plan is usually blocked.
  for n, stretch in reverse course {
    invariant @pairs.is_from(nearby)

    times = simulation.timetable(first + n)
    starts = times.at(0, plan)
    if starts >= horizon { continue }

    @timings[n] = Timing {
      enters: row(k => times.at(k, plan)),
      leaves: row(k => times.at(k + 1, plan)),
    }

    ends = times.at(stretch.count, plan)
    @pairs.add(scene, nearby, stretch, first + n, starts, ends)
  }

  timings = @timings[..]
  while @pairs.size > 0 {
    decreases @pairs.size
    invariant @pairs.is_from(nearby)

    pair = @pairs.next(scene, nearby)
    (stretch, timing) = (course[pair.stretch - first], timings[pair.stretch - first])
    close = stretch.used() & masks.bitmask_x16(k => {
      (timing.enters[k] < horizon)
        & may_touch(pair.box, swept_area(stretch, k, size), timing.enters[k], timing.leaves[k])
    })

    if close == 0 { continue }

    blocked = look_closer(scene, batch, simulation, path, plan, pair, close)
    if blocked != 0 { return blocked }
  }

  0
}

// All that the shuttle covers on one leg.
inline fn swept_area(stretch: Stretch, k: Lane, size: HalfSize) -> Area {
  half = stretch.length[k] * 0.5
  padding = shuttle_padding(size, stretch.travel[k] + stretch.length[k].abs())
  Area {
    x: half.mul_add(stretch.facing_x[k], stretch.x[k]),
    y: half.mul_add(stretch.facing_y[k], stretch.y[k]),
    facing_x: stretch.facing_x[k],
    facing_y: stretch.facing_y[k],
    half_length: size.length + half.abs() + padding,
    half_width: size.width + padding,
  }
}

// Does the same as `Trial.blocked`, for one box that comes close on some legs of one stretch.
simd fn look_closer(
  scene: Scene,
  batch: Batch,
  simulation: Simulation,
  path: Size,
  plan: PlanLane,
  pair: Pair,
  close: u16,
) -> u8 {
  (box, stretch) = (scene.box(pair.track), batch.all()[pair.stretch])
  if not scene.is_near(pair.track, stretch) { return 0 }

  (timetable, cap) = (simulation.timetable(pair.stretch), simulation.cap(path, plan))
  sure = surely_blocked(box, stretch, timetable, scene.size, simulation.horizon)
  if sure & (1 << plan) != 0 { return sure }

  // Until the brakes come on, the shuttle drives as planned, and that's known to be clear.
  var legs = close & masks.bitmask_x16(k => stretch.ends[k] > cap.onset)
  for _ in 0..legs.count_ones() {
    leg = legs.bit_width() - 1
    legs ^= 1 << leg
    steps = Steps(stretch, leg, timetable.at(leg, plan), timetable.at(leg + 1, plan), cap)
    for first in 0..steps.count() by lanes {
      if overlaps(box, steps.slides(stretch, first, scene.size)).touching != 0 {
        return sure | (1 << plan)
      }
    }
  }

  0
}
