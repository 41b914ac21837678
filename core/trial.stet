// Tries one plan on one path, to see whether it touches anything, or what it touches.

part proofs/trial

import masks
import ./cap { Cap }
import ./course { Area, Batch, HalfSize, Stretch }
import ./nearby { Nearby, Pair, Pairs }
import ./padding { shuttle_padding }
import ./plans { PlanLane }
import ./rows {
  Lane, Row, both, first_lane, has_lane, lanes, last_lane, row, without_first_lane,
  without_last_lane,
}
import ./scene { Scene }
import ./sightings { RoughTime, Sightings }
import ./simulation { Simulation, Timetable, arrival, lane_cap }
import ./steps { Steps }
import ./sweep { MovingBox, may_enter, may_touch, overlaps }

// Whether the simulation finds that a box touches the shuttle on a leg of the nth stretch, as it
// brakes under a cap. Each of these tests is a finer one than the last.
pub spec fn is_touched(
  scene: Scene,
  track: Size,
  course: [Stretch],
  cap: Cap,
  horizon: F32,
  n: Int,
  leg: Lane,
) -> Bool {
  opaque
  if not (track < scene.ids.size and 0 <= n < course.size and leg < course[n].count) {
    return false
  }

  (box, stretch) = (scene.box(track), course[n])
  (enters, leaves) =
    (arrival(course, cap, horizon, n, leg), arrival(course, cap, horizon, n, leg + 1))
  scene.is_near(track, stretch)
    and may_be_touched(scene, track, course, cap, horizon, n)
    and comes_close(box, stretch, leg, enters, leaves, scene.size, horizon)
    and stretch.ends[leg] > cap.onset
    and touch_on_leg(box, stretch, leg, enters, leaves, cap, scene.size) is not none
}

pub spec fn touches_nothing(scene: Scene, course: [Stretch], cap: Cap, horizon: F32) -> Bool {
  opaque
  every n in 0..course.size {
    every track in 0..scene.ids.size {
      every leg in 0..lanes { not is_touched(scene, track, course, cap, horizon, n, leg) }
    }
  }
}

// Whether it finds that a box touches the shuttle on any of the first few stretches.
pub spec fn is_touched_within(
  scene: Scene,
  track: Size,
  course: [Stretch],
  cap: Cap,
  horizon: F32,
  count: Int,
) -> Bool {
  any n in 0..count {
    any leg in 0..lanes { is_touched(scene, track, course, cap, horizon, n, leg) }
  }
}

// One of a group's plans on one of a batch's paths.
pub data Attempt {
  scene: read Scene,
  nearby: read Nearby,
  batch: read Batch,
  simulation: read Simulation,
  path: Size,
  plan: PlanLane,
}

pub spec fn Attempt.is_ready(self) -> Bool {
  @nearby.is_ready(@scene, @batch.all()) and @simulation.has_timed(@batch, @path)
}

pub spec fn Attempt.cap(self) -> Cap {
  require @path < @batch.path_count()

  lane_cap(@course(), @simulation.group, @plan)
}

// A stretch is known here by its position in this.
pub inline fn Attempt.course(self) -> [Stretch] { @batch.course(@path) }

// When one plan is on each leg of a stretch.
data Timing { enters: Row = [0.0; lanes], leaves: Row = [0.0; lanes] }

inline fn Timing.new(times: Timetable, plan: PlanLane) -> Timing {
  Timing { enters: row(k => times.at(k, plan)), leaves: row(k => times.at(k + 1, plan)) }
}

// This keeps its lists from one trial to the next.
pub type Trial { pairs: Pairs = Pairs(), timings: List<Timing> = [] }

pub fn Trial.new() -> Trial { Trial {} }

// The two loops below make the same tests, by `queue_stretch` and `find_touch`, but in opposite
// orders. `is_clear` stops at any touch, and a plan is usually blocked late in its path, so that
// starts from the end. `sight_touches` needs each box's first touch, so it starts from now.
type Order = latest_first | earliest_first

// Whether a plan touches nothing. The path has to be clear until the plan's onset.
pub simd fn Trial.is_clear(edit self, attempt: Attempt) -> Bool {
  proved require attempt.is_ready()

  spec horizon = attempt.simulation.horizon
  claim result == touches_nothing(attempt.scene, attempt.course(), attempt.cap(), horizon)

  @queue_all(attempt)
  timings = @timings[..]
  while @pairs.size > 0 {
    decreases @pairs.size
    invariant are_waiting(@pairs, timings, attempt)

    pair = @pairs.next(attempt.scene, attempt.nearby)
    if find_touch(attempt, pair, timings[pair.stretch], :latest_first) is not none { return false }
  }

  proof @pairs.has_none(attempt.nearby)
  true
}

inline fn Trial.queue_all(edit self, attempt: Attempt) {
  proved require attempt.is_ready()
  claim are_waiting(@pairs, @timings, attempt)

  course = attempt.course()
  @timings.grow_to(course.size, Timing {})
  @pairs.clear()
  for n in reverse 0..course.size {
    invariant @pairs.is_from(attempt.nearby) and @timings.size >= course.size
    invariant every m: Size {
      every track in 0..attempt.scene.ids.size {
        if @pairs.has(attempt.nearby, m, track) {
          n <= m and attempt.may_be_touched(track, m) and @timings[m].is_for(attempt, m)
        } else {
          m < n or not attempt.touches(track, m)
        }
      }
    }

    queue_stretch(edit @pairs, edit @timings[n], attempt, n)
  }
}

// Adds the first touch of each box that a plan touches, and that hasn't been sighted yet.
pub simd fn Trial.sight_touches(edit self, attempt: Attempt, edit sightings: Sightings) {
  proved require attempt.is_ready(), sightings.track_count() == attempt.scene.ids.size
  claim has_added(sightings, old sightings, attempt, attempt.course().size)

  var timing = Timing {}
  for n in 0..attempt.course().size {
    invariant has_added(sightings, old sightings, attempt, n)

    @pairs.clear()
    proof @pairs.has_none(attempt.nearby)
    queue_stretch(edit @pairs, edit timing, attempt, n)
    while @pairs.size > 0 {
      decreases @pairs.size
      invariant every m: Size {
        every other in 0..attempt.scene.ids.size {
          if @pairs.has(attempt.nearby, m, other) {
            m == n and attempt.may_be_touched(other, n) and timing.is_for(attempt, n)
          }
        }
      }

      invariant every other in 0..attempt.scene.ids.size {
        if sightings.has(other) {
          (old sightings).has(other) or attempt.touches_within(other, n + 1)
        } else {
          not (old sightings).has(other)
            and not attempt.touches_within(other, n)
            and (@pairs.has(attempt.nearby, n, other) or not attempt.touches(other, n))
        }
      }

      pair = @pairs.next(attempt.scene, attempt.nearby)
      if sightings.has(pair.track) { continue }
      if find_touch(attempt, pair, timing, :earliest_first) is some(when) {
        sightings.add(pair.track, when)
      }
    }

    proof @pairs.has_none(attempt.nearby)
  }
}

// Queues each box that may touch the shuttle on the nth stretch, and notes the plan's times there.
inline fn queue_stretch(edit pairs: Pairs, edit timing: Timing, attempt: Attempt, n: Size) {
  proved require attempt.is_ready(), n < attempt.course().size, pairs.is_from(attempt.nearby)
  claim pairs.is_from(attempt.nearby)
  claim every m: Size {
    every track in 0..attempt.scene.ids.size {
      if pairs.has(attempt.nearby, m, track) {
        (old pairs).has(attempt.nearby, m, track)
          or (m == n and attempt.may_be_touched(track, n) and timing.is_for(attempt, n))
      } else {
        not (old pairs).has(attempt.nearby, m, track) and (m != n or not attempt.touches(track, n))
      }
    }
  }

  (stretch, plan, horizon) = (attempt.course()[n], attempt.plan, attempt.simulation.horizon)
  times = attempt.simulation.timetable(attempt.batch.first_of(attempt.path) + n)
  prove every leg in 0..stretch.count + 1 {
    identical(times.at(leg, plan), attempt.arrival(n, leg))
  }

  starts = times.at(0, plan)
  if starts >= horizon { return }

  timing = Timing(times, plan)
  pairs.add(attempt.scene, attempt.nearby, stretch, n, starts, times.at(stretch.count, plan))
}

// When a queued box touches the shuttle on its stretch, on the first leg that's found in some
// order.
inline fn find_touch(attempt: Attempt, pair: Pair, timing: Timing, order: Order) -> RoughTime? {
  proved require attempt.is_ready(), attempt.may_be_touched(pair.track, pair.stretch)
  proved require timing.is_for(attempt, pair.stretch),
    identical(pair.box, attempt.scene.box(pair.track))
  claim (result is not none) == attempt.touches(pair.track, pair.stretch)

  stretch = attempt.course()[pair.stretch]
  close = close_legs(pair.box, stretch, timing, attempt.scene.size, attempt.simulation.horizon)
  if close == 0 { return none }
  look_closer(attempt, pair.track, pair.stretch, timing, close, order)
}

// The finer tests, for a box that comes close on some legs.
inline fn look_closer(
  attempt: Attempt,
  track: Size,
  n: Size,
  timing: Timing,
  close: u16,
  order: Order,
) -> RoughTime? {
  proved require attempt.is_ready(), attempt.may_be_touched(track, n), timing.is_for(attempt, n)
  proved require are_close(close, attempt, track, n)
  claim (result is not none) == attempt.touches(track, n)

  spec course = attempt.course()
  spec horizon = attempt.simulation.horizon
  scene = attempt.scene
  stretch = attempt.course()[n]
  if not scene.is_near(track, stretch) { return none }

  (box, cap) = (scene.box(track), attempt.simulation.cap(attempt.path, attempt.plan))
  prove identical(cap, attempt.cap())
  prove every k in 0..stretch.count {
    identical(timing.enters[k], arrival(course, cap, horizon, n, k))
      and identical(timing.leaves[k], arrival(course, cap, horizon, n, k + 1))
  }

  // Until the brakes come on, the shuttle drives as planned, and the contacts cover that.
  var legs = both(close, masks.bitmask_x16(k => stretch.ends[k] > cap.onset))
  while legs != 0 {
    decreases legs.count_ones()
    invariant every k in 0..lanes {
      if has_lane(legs, k) {
        has_lane(close, k) and stretch.ends[k] > cap.onset
      } else {
        not is_touched(scene, track, course, cap, horizon, n, k)
      }
    }

    leg = take_leg(edit legs, order)
    found = touch_on_leg(box, stretch, leg, timing.enters[leg], timing.leaves[leg], cap, scene.size)
    prove (found is not none) == is_touched(scene, track, course, cap, horizon, n, leg)
    if found is not none { return found }
  }

  none
}

inline fn take_leg(edit legs: u16, order: Order) -> Lane {
  require legs != 0
  claim has_lane(old legs, result) and legs.count_ones() == (old legs).count_ones() - 1
  claim every k in 0..lanes { has_lane(legs, k) == (has_lane(old legs, k) and k != result) }

  (leg, rest) = match order {
    :earliest_first => (first_lane(legs), without_first_lane(legs))
    :latest_first => (last_lane(legs), without_last_lane(legs))
  }

  legs = rest
  leg
}

inline fn close_legs(
  box: MovingBox,
  stretch: Stretch,
  timing: Timing,
  size: HalfSize,
  horizon: F32,
) -> u16 {
  claim every k in 0..lanes {
    has_lane(result, k)
      == (k < stretch.count
        and comes_close(box, stretch, k, timing.enters[k], timing.leaves[k], size, horizon))
  }

  stretch.used() & masks.bitmask_x16(
    k => comes_close(box, stretch, k, timing.enters[k], timing.leaves[k], size, horizon)
  )
}

inline fn comes_close(
  box: MovingBox,
  stretch: Stretch,
  leg: Lane,
  enters: F32,
  leaves: F32,
  size: HalfSize,
  horizon: F32,
) -> Bool {
  (enters < horizon) & may_touch(box, swept_area(stretch, leg, size), enters, leaves)
}

// All that the shuttle covers on one leg.
inline fn swept_area(stretch: Stretch, k: Lane, size: HalfSize) -> Area {
  half = stretch.length[k] * 0.5
  padding = shuttle_padding(size, stretch.travel[k] + stretch.length[k].abs())
  Area {
    x: half.mul_add(stretch.facing_x[k], stretch.x[k]),
    y: half.mul_add(stretch.facing_y[k], stretch.y[k]),
    facing_x: stretch.facing_x[k],
    facing_y: stretch.facing_y[k],
    half_length: size.length + half.abs() + padding,
    half_width: size.width + padding,
  }
}

inline fn touch_on_leg(
  box: MovingBox,
  stretch: Stretch,
  leg: Lane,
  enters: F32,
  leaves: F32,
  cap: Cap,
  size: HalfSize,
) -> RoughTime? {
  steps = Steps(stretch, leg, enters, leaves, cap)
  for first in 0..steps.count() by lanes {
    slides = steps.slides(stretch, first, size)
    found = overlaps(box, slides)
    if found.touching == 0 { continue }

    k = first_lane(found.touching)
    time = F64(found.begins[k]).mul_add(F64(slides.duration[k]), F64(slides.starts[k]))
    if time <= F64(steps.starts) { return :on_entering(stretch.starts(leg)) }
    return :on_leg(stretch.starts(leg), time)
  }

  none
}
