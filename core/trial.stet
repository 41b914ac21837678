// Tries one plan on one path, to see whether it touches anything, or what it touches.

part proofs/trial

import masks
import ./cap { Cap }
import ./course { Area, Batch, HalfSize, Stretch }
import ./nearby { Nearby, Pair, Pairs }
import ./padding { shuttle_padding }
import ./plans { PlanLane }
import ./rows {
  Lane, Row, both, first_lane, has_lane, lanes, last_lane, row, without_first_lane,
  without_last_lane,
}
import ./scene { Scene }
import ./sightings { RoughTime, Sightings }
import ./simulation { Simulation, Timetable, arrival, lane_cap }
import ./steps { Steps }
import ./sweep { MovingBox, may_enter, may_touch, overlaps }

// Whether the simulation finds that a box touches the shuttle on a leg of the nth stretch, as it
// brakes under a cap. Each of these tests is a finer one than the last.
pub spec fn is_touched(
  scene: Scene,
  track: Size,
  course: [Stretch],
  cap: Cap,
  horizon: F32,
  n: Int,
  leg: Lane,
) -> Bool {
  opaque
  if not (track < scene.ids.size and 0 <= n < course.size and leg < course[n].count) {
    return false
  }

  (box, stretch) = (scene.box(track), course[n])
  (enters, leaves) =
    (arrival(course, cap, horizon, n, leg), arrival(course, cap, horizon, n, leg + 1))
  scene.is_near(track, stretch)
    and may_be_touched(scene, track, course, cap, horizon, n)
    and comes_close(box, stretch, leg, enters, leaves, scene.size, horizon)
    and stretch.ends[leg] > cap.onset
    and touch_on_leg(box, stretch, leg, enters, leaves, cap, scene.size) is not none
}

pub spec fn touches_nothing(scene: Scene, course: [Stretch], cap: Cap, horizon: F32) -> Bool {
  opaque
  every n in 0..course.size {
    every track in 0..scene.ids.size {
      every leg in 0..lanes { not is_touched(scene, track, course, cap, horizon, n, leg) }
    }
  }
}

// Whether it finds that a box touches the shuttle on any of the first few stretches.
pub spec fn is_touched_within(
  scene: Scene,
  track: Size,
  course: [Stretch],
  cap: Cap,
  horizon: F32,
  count: Int,
) -> Bool {
  any n in 0..count {
    any leg in 0..lanes { is_touched(scene, track, course, cap, horizon, n, leg) }
  }
}

// One plan on one path. A stretch is known here by its position in that path.
pub data Attempt {
  course: [Stretch],
  timetables: [Timetable],
  plan: PlanLane,
  cap: Cap,
  horizon: F32,
}

pub inline fn Attempt.new(
  batch: Batch,
  simulation: Simulation,
  path: Size,
  plan: PlanLane,
) -> Attempt {
  proved require simulation.has_timed(batch, path)
  claim result.is_timed() and result.plan == plan
  claim identical(result.course, batch.course(path))
    and identical(result.horizon, simulation.horizon)
  claim result.cap.onset == simulation.group.onset[plan]
  claim result.course.size == 0
    or identical(result.cap, lane_cap(result.course, simulation.group, plan))

  Attempt {
    course: batch.course(path),
    timetables: simulation.timetables_of(batch, path),
    plan,
    cap: simulation.cap(path, plan),
    horizon: simulation.horizon,
  }
}

pub spec fn Attempt.is_ready(self, scene: Scene, nearby: Nearby) -> Bool {
  @is_timed() and nearby.is_ready(scene, @course)
}

// When one plan is on each leg of a stretch.
data Timing { enters: Row = [0.0; lanes], leaves: Row = [0.0; lanes] }

inline fn Timing.new(times: Timetable, plan: PlanLane) -> Timing {
  Timing { enters: row(k => times.at(k, plan)), leaves: row(k => times.at(k + 1, plan)) }
}

// This keeps its lists from one trial to the next.
pub type Trial { pairs: Pairs = Pairs(), timings: List<Timing> = [] }

pub fn Trial.new() -> Trial { Trial {} }

// The two loops below make the same tests, by `queue_stretch` and `find_touch`, but in opposite
// orders. `is_clear` stops at any touch, and a plan is usually blocked late in its path, so that
// starts from the end. `sight_touches` needs each box's first touch, so it starts from now.
type Order = latest_first | earliest_first

// Whether a plan touches nothing. The path has to be clear until the plan's onset. Call it from a
// `simd fn`.
pub inline fn Trial.is_clear(edit self, scene: Scene, nearby: Nearby, attempt: Attempt) -> Bool {
  proved require attempt.is_ready(scene, nearby)
  claim result == touches_nothing(scene, attempt.course, attempt.cap, attempt.horizon)

  @queue_all(scene, nearby, attempt)
  timings = @timings[..]
  while @pairs.size > 0 {
    decreases @pairs.size
    invariant are_waiting(@pairs, timings, scene, nearby, attempt)

    pair = @pairs.next(scene, nearby)
    if find_touch(scene, attempt, pair, timings[pair.stretch], :latest_first) is not none {
      return false
    }
  }

  proof @pairs.has_none(nearby)
  true
}

inline fn Trial.queue_all(edit self, scene: Scene, nearby: Nearby, attempt: Attempt) {
  proved require attempt.is_ready(scene, nearby)
  claim are_waiting(@pairs, @timings, scene, nearby, attempt)

  course = attempt.course
  @timings.grow_to(course.size, Timing {})
  @pairs.clear()
  for n in reverse 0..course.size {
    invariant every m: Size {
      every track in 0..scene.ids.size {
        if @pairs.has(nearby, m, track) {
          n <= m and attempt.may_be_touched(scene, track, m) and @timings[m].is_for(attempt, m)
        } else {
          m < n or not attempt.touches(scene, track, m)
        }
      }
    }

    queue_stretch(edit @pairs, edit @timings[n], scene, nearby, attempt, n)
  }
}

// Adds the first touch of each box that a plan touches, and that hasn't been sighted yet.
pub simd fn Trial.sight_touches(
  edit self,
  scene: Scene,
  nearby: Nearby,
  attempt: Attempt,
  edit sightings: Sightings,
) {
  proved require attempt.is_ready(scene, nearby), sightings.track_count() == scene.ids.size
  claim has_added(sightings, old sightings, scene, attempt, attempt.course.size)

  var timing = Timing {}
  for n in 0..attempt.course.size {
    invariant has_added(sightings, old sightings, scene, attempt, n)

    @pairs.clear()
    queue_stretch(edit @pairs, edit timing, scene, nearby, attempt, n)
    while @pairs.size > 0 {
      decreases @pairs.size
      invariant every m: Size {
        every other in 0..scene.ids.size {
          if @pairs.has(nearby, m, other) {
            m == n and attempt.may_be_touched(scene, other, n) and timing.is_for(attempt, n)
          }
        }
      }

      invariant every other in 0..scene.ids.size {
        if sightings.has(other) {
          (old sightings).has(other) or attempt.touches_within(scene, other, n + 1)
        } else {
          not (old sightings).has(other)
            and not attempt.touches_within(scene, other, n)
            and (@pairs.has(nearby, n, other) or not attempt.touches(scene, other, n))
        }
      }

      track = @pairs.next(scene, nearby).track
      if sightings.has(track) { continue }

      // The compiler can only reuse its work on the stretch if it sees that that's always the nth.
      pair = Pair { stretch: n, track, box: scene.box(track) }
      if find_touch(scene, attempt, pair, timing, :earliest_first) is some(when) {
        sightings.add(track, when)
      }
    }

    proof @pairs.has_none(nearby)
  }
}

// Queues each box that may touch the shuttle on the nth stretch, and notes the plan's times there.
inline fn queue_stretch(
  edit pairs: Pairs,
  edit timing: Timing,
  scene: Scene,
  nearby: Nearby,
  attempt: Attempt,
  n: Size,
) {
  proved require attempt.is_ready(scene, nearby), n < attempt.course.size, pairs.is_from(nearby)
  claim pairs.is_from(nearby)
  claim every m: Size {
    every track in 0..scene.ids.size {
      if pairs.has(nearby, m, track) {
        (old pairs).has(nearby, m, track)
          or (m == n and attempt.may_be_touched(scene, track, n) and timing.is_for(attempt, n))
      } else {
        not (old pairs).has(nearby, m, track) and (m != n or not attempt.touches(scene, track, n))
      }
    }
  }

  (stretch, plan, horizon) = (attempt.course[n], attempt.plan, attempt.horizon)
  times = attempt.timetables[n]
  prove every leg in 0..stretch.count + 1 {
    identical(times.at(leg, plan), attempt.arrival(n, leg))
  }

  starts = times.at(0, plan)
  if starts >= horizon { return }

  timing = Timing(times, plan)
  pairs.add(scene, nearby, stretch, n, starts, times.at(stretch.count, plan))
}

// When a queued box touches the shuttle on its stretch, on the first leg that's found in some
// order.
inline fn find_touch(
  scene: Scene,
  attempt: Attempt,
  pair: Pair,
  timing: Timing,
  order: Order,
) -> RoughTime? {
  proved require attempt.may_be_touched(scene, pair.track, pair.stretch)
  proved require timing.is_for(attempt, pair.stretch), identical(pair.box, scene.box(pair.track))
  claim (result is not none) == attempt.touches(scene, pair.track, pair.stretch)

  stretch = attempt.course[pair.stretch]
  close = close_legs(pair.box, stretch, timing, scene.size, attempt.horizon)
  if close == 0 { return none }
  look_closer(scene, attempt, pair.track, pair.stretch, timing, close, order)
}

// The finer tests, for a box that comes close on some legs. Few do, and this slows the loops over
// all of them if it's inline.
simd fn look_closer(
  scene: Scene,
  attempt: Attempt,
  track: Size,
  n: Size,
  timing: Timing,
  close: u16,
  order: Order,
) -> RoughTime? {
  proved require attempt.may_be_touched(scene, track, n), timing.is_for(attempt, n)
  proved require are_close(close, scene, attempt, track, n)
  claim (result is not none) == attempt.touches(scene, track, n)

  spec course = attempt.course
  spec horizon = attempt.horizon
  stretch = attempt.course[n]
  if not scene.is_near(track, stretch) { return none }

  (box, cap) = (scene.box(track), attempt.cap)
  prove every k in 0..stretch.count {
    identical(timing.enters[k], arrival(course, cap, horizon, n, k))
      and identical(timing.leaves[k], arrival(course, cap, horizon, n, k + 1))
  }

  // Until the brakes come on, the shuttle drives as planned, and the contacts cover that.
  var legs = both(close, masks.bitmask_x16(k => stretch.ends[k] > cap.onset))
  while legs != 0 {
    decreases legs.count_ones()
    invariant every k in 0..lanes {
      if has_lane(legs, k) {
        has_lane(close, k) and stretch.ends[k] > cap.onset
      } else {
        not is_touched(scene, track, course, cap, horizon, n, k)
      }
    }

    leg = take_leg(edit legs, order)
    found = touch_on_leg(box, stretch, leg, timing.enters[leg], timing.leaves[leg], cap, scene.size)
    prove (found is not none) == is_touched(scene, track, course, cap, horizon, n, leg)
    if found is not none { return found }
  }

  none
}

inline fn take_leg(edit legs: u16, order: Order) -> Lane {
  require legs != 0
  claim has_lane(old legs, result) and legs.count_ones() == (old legs).count_ones() - 1
  claim every k in 0..lanes { has_lane(legs, k) == (has_lane(old legs, k) and k != result) }

  (leg, rest) = match order {
    :earliest_first => (first_lane(legs), without_first_lane(legs))
    :latest_first => (last_lane(legs), without_last_lane(legs))
  }

  legs = rest
  leg
}

inline fn close_legs(
  box: MovingBox,
  stretch: Stretch,
  timing: Timing,
  size: HalfSize,
  horizon: F32,
) -> u16 {
  claim every k in 0..lanes {
    has_lane(result, k)
      == (k < stretch.count
        and comes_close(box, stretch, k, timing.enters[k], timing.leaves[k], size, horizon))
  }

  stretch.used() & masks.bitmask_x16(
    k => comes_close(box, stretch, k, timing.enters[k], timing.leaves[k], size, horizon)
  )
}

inline fn comes_close(
  box: MovingBox,
  stretch: Stretch,
  leg: Lane,
  enters: F32,
  leaves: F32,
  size: HalfSize,
  horizon: F32,
) -> Bool {
  (enters < horizon) & may_touch(box, swept_area(stretch, leg, size), enters, leaves)
}

// All that the shuttle covers on one leg.
inline fn swept_area(stretch: Stretch, k: Lane, size: HalfSize) -> Area {
  half = stretch.length[k] * 0.5
  padding = shuttle_padding(size, stretch.travel[k] + stretch.length[k].abs())
  Area {
    x: half.mul_add(stretch.facing_x[k], stretch.x[k]),
    y: half.mul_add(stretch.facing_y[k], stretch.y[k]),
    facing_x: stretch.facing_x[k],
    facing_y: stretch.facing_y[k],
    half_length: size.length + half.abs() + padding,
    half_width: size.width + padding,
  }
}

inline fn touch_on_leg(
  box: MovingBox,
  stretch: Stretch,
  leg: Lane,
  enters: F32,
  leaves: F32,
  cap: Cap,
  size: HalfSize,
) -> RoughTime? {
  steps = Steps(stretch, leg, enters, leaves, cap)
  for first in 0..steps.count() by lanes {
    slides = steps.slides(stretch, first, size)
    found = overlaps(box, slides)
    if found.touching == 0 { continue }

    k = first_lane(found.touching)
    time = F64(found.begins[k]).mul_add(F64(slides.duration[k]), F64(slides.starts[k]))
    if time <= F64(steps.starts) { return :on_entering(stretch.starts(leg)) }
    return :on_leg(stretch.starts(leg), time)
  }

  none
}
