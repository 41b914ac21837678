// Tries one plan on one path, to see whether it touches anything, or what it touches.

part proofs/trial

import masks
import ./cap { Cap }
import ./course { Area, Batch, HalfSize, Stretch }
import ./nearby { Nearby, Pairs }
import ./padding { shuttle_padding }
import ./plans { PlanLane }
import ./rows {
  Lane, Row, both, first_lane, has_lane, lanes, last_lane, row, without_first_lane,
  without_last_lane,
}
import ./scene { Scene }
import ./sightings { RoughTime, Sightings }
import ./simulation { Simulation, Timetable, arrival, lane_cap }
import ./steps { Steps }
import ./sweep { MovingBox, may_enter, may_touch, overlaps }

// Whether the simulation finds that a box touches the shuttle on a leg of the nth stretch, as it
// brakes under a cap. Each of these tests is a finer one than the last.
pub spec fn is_touched(
  scene: Scene,
  track: Size,
  course: [Stretch],
  cap: Cap,
  horizon: F32,
  n: Int,
  leg: Lane,
) -> Bool {
  opaque
  if not (track < scene.ids.size and 0 <= n < course.size and leg < course[n].count) {
    return false
  }

  (box, stretch) = (scene.box(track), course[n])
  (enters, leaves) =
    (arrival(course, cap, horizon, n, leg), arrival(course, cap, horizon, n, leg + 1))
  scene.is_near(track, stretch)
    and may_be_touched(scene, track, course, cap, horizon, n)
    and comes_close(box, stretch, leg, enters, leaves, scene.size, horizon)
    and stretch.ends[leg] > cap.onset
    and touch_on_leg(box, stretch, leg, enters, leaves, cap, scene.size) is not none
}

pub spec fn touches_nothing(scene: Scene, course: [Stretch], cap: Cap, horizon: F32) -> Bool {
  opaque
  every n in 0..course.size {
    every track in 0..scene.ids.size {
      every leg in 0..lanes { not is_touched(scene, track, course, cap, horizon, n, leg) }
    }
  }
}

// Whether it finds that a box touches the shuttle on any of the first few stretches.
pub spec fn is_touched_within(
  scene: Scene,
  track: Size,
  course: [Stretch],
  cap: Cap,
  horizon: F32,
  count: Int,
) -> Bool {
  any n in 0..count {
    any leg in 0..lanes { is_touched(scene, track, course, cap, horizon, n, leg) }
  }
}

// When one plan is on each leg of a stretch.
data Timing { enters: Row = [0.0; lanes], leaves: Row = [0.0; lanes] }

inline fn Timing.new(times: Timetable, plan: PlanLane) -> Timing {
  Timing { enters: row(k => times.at(k, plan)), leaves: row(k => times.at(k + 1, plan)) }
}

// This keeps its lists from one trial to the next.
pub type Trial { pairs: Pairs = Pairs(), timings: List<Timing> = [] }

pub fn Trial.new() -> Trial { Trial {} }

// Whether a plan touches nothing. The path has to be clear until the plan's onset.
pub simd fn Trial.is_clear(
  edit self,
  scene: Scene,
  nearby: Nearby,
  batch: Batch,
  simulation: Simulation,
  path: Size,
  plan: PlanLane,
) -> Bool {
  proved require nearby.is_ready(scene, batch.all()), simulation.has_timed(batch, path)

  spec cap = lane_cap(batch.course(path), simulation.group, plan)
  claim result == touches_nothing(scene, batch.course(path), cap, simulation.horizon)

  @queue_pairs(scene, nearby, batch, simulation, path, plan)
  (course, size, horizon) = (batch.course(path), scene.size, simulation.horizon)
  timings = @timings[..]
  while @pairs.size > 0 {
    decreases @pairs.size
    invariant are_waiting(@pairs, timings, scene, nearby, course, cap, horizon)

    pair = @pairs.next(scene, nearby)
    close = close_legs(pair.box, course[pair.stretch], timings[pair.stretch], size, horizon)
    if close != 0
        and look_closer(scene, batch, simulation, path, plan, pair.track, pair.stretch, close) {
      return false
    }

    prove every leg in 0..lanes {
      not is_touched(scene, pair.track, course, cap, horizon, pair.stretch, leg)
    }
  }

  proof @pairs.has_none(nearby)
  true
}

// A stretch is known here by its position in the path.
inline fn Trial.queue_pairs(
  edit self,
  scene: Scene,
  nearby: Nearby,
  batch: Batch,
  simulation: Simulation,
  path: Size,
  plan: PlanLane,
) {
  proved require nearby.is_ready(scene, batch.all()), simulation.has_timed(batch, path)

  spec cap = lane_cap(batch.course(path), simulation.group, plan)
  claim are_waiting(@pairs, @timings, scene, nearby, batch.course(path), cap, simulation.horizon)

  (course, first, horizon) = (batch.course(path), batch.first_of(path), simulation.horizon)
  @timings.grow_to(course.size, Timing {})
  @pairs.clear()

  // The later stretches go first, since that's where a plan is usually blocked.
  for n, stretch in reverse course {
    invariant @pairs.is_from(nearby) and @timings.size >= course.size
    invariant every m: Size {
      every track in 0..scene.ids.size {
        if @pairs.has(nearby, m, track) {
          n <= m < course.size
            and may_be_touched(scene, track, course, cap, horizon, m)
            and @timings[m].is_for(course, cap, horizon, m)
        }
      }
    }

    invariant every m in n..course.size {
      every track in 0..scene.ids.size {
        if scene.is_near(track, course[m])
            and may_be_touched(scene, track, course, cap, horizon, m) {
          @pairs.has(nearby, m, track)
        }
      }
    }

    times = simulation.timetable(first + n)
    prove every leg in 0..stretch.count + 1 {
      identical(times.at(leg, plan), arrival(course, cap, horizon, n, leg))
    }

    starts = times.at(0, plan)
    if starts >= horizon { continue }

    @timings[n] = Timing(times, plan)
    @pairs.add(scene, nearby, stretch, n, starts, times.at(stretch.count, plan))
  }
}

inline fn close_legs(
  box: MovingBox,
  stretch: Stretch,
  timing: Timing,
  size: HalfSize,
  horizon: F32,
) -> u16 {
  claim every k in 0..lanes {
    has_lane(result, k)
      == (k < stretch.count
        and comes_close(box, stretch, k, timing.enters[k], timing.leaves[k], size, horizon))
  }

  stretch.used() & masks.bitmask_x16(
    k => comes_close(box, stretch, k, timing.enters[k], timing.leaves[k], size, horizon)
  )
}

inline fn comes_close(
  box: MovingBox,
  stretch: Stretch,
  leg: Lane,
  enters: F32,
  leaves: F32,
  size: HalfSize,
  horizon: F32,
) -> Bool {
  (enters < horizon) & may_touch(box, swept_area(stretch, leg, size), enters, leaves)
}

// All that the shuttle covers on one leg.
inline fn swept_area(stretch: Stretch, k: Lane, size: HalfSize) -> Area {
  half = stretch.length[k] * 0.5
  padding = shuttle_padding(size, stretch.travel[k] + stretch.length[k].abs())
  Area {
    x: half.mul_add(stretch.facing_x[k], stretch.x[k]),
    y: half.mul_add(stretch.facing_y[k], stretch.y[k]),
    facing_x: stretch.facing_x[k],
    facing_y: stretch.facing_y[k],
    half_length: size.length + half.abs() + padding,
    half_width: size.width + padding,
  }
}

// Whether a plan touches one box, which comes close on some legs of the nth stretch.
simd fn look_closer(
  scene: Scene,
  batch: Batch,
  simulation: Simulation,
  path: Size,
  plan: PlanLane,
  track: Size,
  n: Size,
  close: u16,
) -> Bool {
  proved require simulation.has_timed(batch, path)

  spec course = batch.course(path)
  spec horizon = simulation.horizon
  spec own_cap = lane_cap(course, simulation.group, plan)
  proved require may_be_touched(scene, track, course, own_cap, horizon, n)
  proved require are_close(close, scene, track, course, own_cap, horizon, n)
  claim result == any leg in 0..lanes { is_touched(scene, track, course, own_cap, horizon, n, leg) }

  position = batch.first_of(path) + n
  stretch = batch.all()[position]
  prove identical(stretch, course[n])
  if not scene.is_near(track, stretch) { return false }

  (box, timetable, cap) =
    (scene.box(track), simulation.timetable(position), simulation.cap(path, plan))
  prove identical(cap, own_cap) and timetable.is_for(course, simulation.group, horizon, n)
  prove every leg in 0..stretch.count + 1 {
    identical(timetable.at(leg, plan), arrival(course, cap, horizon, n, leg))
  }

  // Until the brakes come on, the shuttle drives as planned, and that's known to be clear.
  var legs = both(close, masks.bitmask_x16(k => stretch.ends[k] > cap.onset))
  for left in reverse 0..legs.count_ones() {
    invariant legs.count_ones() == left
    invariant every k in 0..lanes {
      if has_lane(legs, k) {
        has_lane(close, k) and stretch.ends[k] > cap.onset
      } else {
        not is_touched(scene, track, course, cap, horizon, n, k)
      }
    }

    leg = last_lane(legs)
    legs = without_last_lane(legs)
    (enters, leaves) = (timetable.at(leg, plan), timetable.at(leg + 1, plan))
    if touch_on_leg(box, stretch, leg, enters, leaves, cap, scene.size) is not none {
      prove is_touched(scene, track, course, cap, horizon, n, leg)
      return true
    }
  }

  false
}

inline fn touch_on_leg(
  box: MovingBox,
  stretch: Stretch,
  leg: Lane,
  enters: F32,
  leaves: F32,
  cap: Cap,
  size: HalfSize,
) -> RoughTime? {
  steps = Steps(stretch, leg, enters, leaves, cap)
  for first in 0..steps.count() by lanes {
    slides = steps.slides(stretch, first, size)
    found = overlaps(box, slides)
    if found.touching == 0 { continue }

    k = first_lane(found.touching)
    time = F64(found.begins[k]).mul_add(F64(slides.duration[k]), F64(slides.starts[k]))
    if time <= F64(steps.starts) { return :on_entering(stretch.starts(leg)) }
    return :on_leg(stretch.starts(leg), time)
  }

  none
}

// Adds the first touch of each box that a plan touches, and that hasn't been sighted yet.
pub simd fn Trial.sight_touches(
  edit self,
  scene: Scene,
  nearby: Nearby,
  batch: Batch,
  simulation: Simulation,
  path: Size,
  plan: PlanLane,
  edit sightings: Sightings,
) {
  proved require nearby.is_ready(scene, batch.all()), simulation.has_timed(batch, path)
  proved require sightings.track_count() == scene.ids.size

  spec course = batch.course(path)
  spec own_cap = lane_cap(course, simulation.group, plan)
  claim has_added(sightings, old sightings, scene, course, own_cap, simulation.horizon, course.size)

  if batch.course(path).is_empty() { return }
  (first, cap, horizon) = (batch.first_of(path), simulation.cap(path, plan), simulation.horizon)
  prove identical(cap, own_cap)
  for n, stretch in batch.course(path) {
    invariant has_added(sightings, old sightings, scene, course, cap, horizon, n)

    times = simulation.timetable(first + n)
    prove every leg in 0..stretch.count + 1 {
      identical(times.at(leg, plan), arrival(course, cap, horizon, n, leg))
    }

    starts = times.at(0, plan)
    if starts >= horizon { continue }

    timing = Timing(times, plan)
    @pairs.clear()
    @pairs.add(scene, nearby, stretch, n, starts, times.at(stretch.count, plan))
    while @pairs.size > 0 {
      decreases @pairs.size
      invariant every m: Size {
        every other in 0..scene.ids.size {
          if @pairs.has(nearby, m, other) {
            m == n and may_be_touched(scene, other, course, cap, horizon, n)
          }
        }
      }

      invariant every other in 0..scene.ids.size {
        if sightings.has(other) {
          (old sightings).has(other) or is_touched_within(scene, other, course, cap, horizon, n + 1)
        } else {
          not (old sightings).has(other)
            and not is_touched_within(scene, other, course, cap, horizon, n)
            and (@pairs.has(nearby, n, other) or every leg in 0..lanes {
              not is_touched(scene, other, course, cap, horizon, n, leg)
            })
        }
      }

      track = @pairs.next(scene, nearby).track
      if sightings.has(track) { continue }
      if first_touch(scene, track, batch.course(path), n, timing, cap, horizon) is some(when) {
        sightings.add(track, when)
      }
    }

    proof @pairs.has_none(nearby)
  }
}

// This makes the same tests as `look_closer`, but from the first leg on.
inline fn first_touch(
  scene: Scene,
  track: Size,
  course: [Stretch],
  n: Size,
  timing: Timing,
  cap: Cap,
  horizon: F32,
) -> RoughTime? {
  proved require may_be_touched(scene, track, course, cap, horizon, n)
  proved require timing.is_for(course, cap, horizon, n)
  claim (result is not none)
    == any leg in 0..lanes { is_touched(scene, track, course, cap, horizon, n, leg) }

  (box, stretch) = (scene.box(track), course[n])
  close = close_legs(box, stretch, timing, scene.size, horizon)
  if close == 0 or not scene.is_near(track, stretch) { return none }

  var legs = both(close, masks.bitmask_x16(k => stretch.ends[k] > cap.onset))
  while legs != 0 {
    decreases legs.count_ones()
    invariant every k in 0..lanes {
      if has_lane(legs, k) {
        has_lane(close, k) and stretch.ends[k] > cap.onset
      } else {
        not is_touched(scene, track, course, cap, horizon, n, k)
      }
    }

    leg = first_lane(legs)
    legs = without_first_lane(legs)
    found = touch_on_leg(box, stretch, leg, timing.enters[leg], timing.leaves[leg], cap, scene.size)
    prove (found is not none) == is_touched(scene, track, course, cap, horizon, n, leg)
    if found is not none { return found }
  }

  none
}
