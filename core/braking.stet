// Simulates the shuttle as it brakes along a path, with a plan in each of eight lanes.
//
// Braking doesn't change the legs, but only when the shuttle gets to each, so the result is a
// timetable. It's worked out in F64, since where the shuttle stops decides the way that it faces.

import masks
import ./course { Batch, LegCount, Micros, Stretch, seconds }
import ./geometry { is_amount }
import ./padding { time_rounding }
import ./rows { Lane, Row, greater, lanes, lesser, row }
import ./steps { Cap }

// After `delay`, the shuttle's speed is capped at what it was then, and the cap falls by
// `deceleration` each second until the shuttle stands still. It keeps to its path, and goes slower
// than the cap wherever the path does.
pub data BrakingPlan { deceleration: F64, delay: Duration }

pub fn BrakingPlan.is_valid(self) -> Bool { is_amount(@deceleration) and @delay >= 0s }

pub spec fn is_valid_plan(plan: BrakingPlan) -> Bool {
  0.0 <= plan.deceleration <= 1e9 and plan.delay >= 0s
}

pub const plan_lanes = 8

pub type PlanLane = Int where 0 <= it < plan_lanes

// Up to eight plans, side by side. The lanes after the last plan repeat it.
pub data Group {
  onset: [Micros; plan_lanes] = [0; plan_lanes],
  deceleration: [F64; plan_lanes] = [0.0; plan_lanes],
  spare: u8 = 0,  // A bit for each of those lanes.
}

pub fn Group.new(plans: [BrakingPlan], positions: [Int]) -> Group {
  require 1 <= positions.size <= plan_lanes

  var group = Group { spare: u8.wrap(0xff << positions.size) }
  for p in 0..plan_lanes {
    plan = plans[positions[min(p, positions.size - 1)]]

    // A deceleration of -0 is valid, but dividing by it would put the stop in the endless past.
    (group.onset[p], group.deceleration[p]) = (plan.delay.micros(), plan.deceleration.abs())
  }

  group
}

// Returns a bit for each lane that's spare, or whose plan doesn't brake before a touch begins.
pub inline fn Group.hopeless(self, touch_begins: Int) -> u8 {
  @spare | u8.wrap(masks.bitmask_x16(p => touch_begins <= @onset[p % plan_lanes]))
}

const entries = (lanes + 1) * plan_lanes

// When each plan gets to each leg of a stretch, and then leaves the last. A time is in seconds, and
// is kept between the plan's onset and the simulation's horizon.
pub data Timetable { times: [F32; entries] = [0.0; entries] }

pub inline fn Timetable.at(self, leg: Int, plan: PlanLane) -> F32 {
  require 0 <= leg <= lanes

  @times[leg * plan_lanes + plan]
}

// A shuttle that's slower than this is standing, and dividing by its speed could overflow.
const standing_speed = 1e-150

// Unlike infinity, this gives zero when it's multiplied by zero.
const all_but_infinite = 1e280

// One path's simulation. A pace is a speed as a share of `first_speed`, and times are in
// microseconds.
data Drive {
  first_speed: [F64; plan_lanes] = [0.0; plan_lanes],  // The speed when the brakes come on.
  twice_per_speed: [F64; plan_lanes] = [0.0; plan_lanes],
  // How much of its pace the cap loses in a microsecond.
  loss: [F64; plan_lanes] = [0.0; plan_lanes],
  per_loss: [F64; plan_lanes] = [0.0; plan_lanes],
  // The cap's pace as the shuttle leaves the latest leg, or a NaN if it has stopped on the way.
  cap: [F64; plan_lanes] = [0.0; plan_lanes],
  // The area under the cap so far. The cap falls steadily, so this gives the time.
  twice_area: [F64; plan_lanes] = [0.0; plan_lanes],
  // The same two after each leg of the latest stretch.
  caps: [F32; lanes * plan_lanes] = [0.0; lanes * plan_lanes],
  twice_areas: [F32; lanes * plan_lanes] = [0.0; lanes * plan_lanes],
  // The later of the onset and the latest leg's planned end.
  planned: [Micros; plan_lanes] = [0; plan_lanes],
}

// Each plan's speed is that of the last leg that starts by its onset.
inline fn speeds_at_onset(
  course: [Stretch],
  group: Group,
  last_onset: Micros,
) -> [F64; plan_lanes] {
  var speed = [0.0; plan_lanes]
  for stretch in course {
    var starts = stretch.begins
    for k in 0..lanes {
      if starts > last_onset { break }
      for p in 0..plan_lanes {
        speed[p] = if starts <= group.onset[p] { stretch.speed[k].abs() } else { speed[p] }
      }

      starts = stretch.ends[k]
    }

    if starts > last_onset { break }
  }

  speed
}

inline fn Drive.start(edit self, speed: [F64; plan_lanes], group: Group) {
  for p in 0..plan_lanes {
    first_speed = speed[p]
    per_speed = 1.0 / greater(first_speed, standing_speed)
    braking = group.deceleration[p] * 1e-6 * per_speed
    loss = if first_speed > standing_speed { braking } else { all_but_infinite }
    (@first_speed[p], @twice_per_speed[p], @loss[p]) = (first_speed, 2.0 * per_speed, loss)
    @per_loss[p] = lesser(1.0 / loss, all_but_infinite)
  }

  (@cap, @twice_area, @planned) = ([1.0; plan_lanes], [0.0; plan_lanes], group.onset)
}

// Round numbers often stop the shuttle at the very end of a leg, and rounding mustn't decide the
// way that it then faces. So each leg is taken to be a hair faster, which keeps the stop on that
// leg, and the cap a hair higher, which lets a wait run to its end.
const pace_nudge = 1e-13
const cap_nudge = 1e-11

// Drives one leg, and writes down the cap and the area after it.
inline fn Drive.through(edit self, stretch: Stretch, k: Lane) {
  (speed, ends) = (stretch.speed[k].abs(), stretch.ends[k])
  for p in 0..plan_lanes {
    planned = max(ends, @planned[p])
    duration = F64(planned - @planned[p])
    twice_pace = speed.mul_add(@twice_per_speed[p], pace_nudge)

    // It drives as planned until the cap has fallen to the leg's pace.
    room = greater(@cap[p] - twice_pace.mul_add(0.5, -cap_nudge), 0.0)
    full_fall = @loss[p] * duration
    (free_fall, free_time) = (lesser(room, full_fall), lesser(room * @per_loss[p], duration))

    // From then on, the square of the cap falls in step with the distance.
    held_at = @cap[p] - free_fall
    cap = held_at.mul_add(held_at, (free_fall - full_fall) * twice_pace).sqrt()
    area =
      free_time.mul_add(room.mul_add(2.0, -free_fall), twice_pace.mul_add(duration, @twice_area[p]))
    (@cap[p], @twice_area[p], @planned[p]) = (cap, area, planned)
    (@caps[k * plan_lanes + p], @twice_areas[k * plan_lanes + p]) = (F32(cap), F32(area))
  }
}

// Fills in when each plan leaves each leg of the latest stretch. A NaN becomes the horizon.
inline fn Drive.write_times(self, onsets: Row, horizon: F32, edit timetable: Timetable) {
  for first in 0..lanes * plan_lanes by lanes {
    for k in 0..lanes {
      braked_for = @twice_areas[first + k] / (1.0 + @caps[first + k])
      timetable.times[plan_lanes + first + k] = lesser(braked_for.mul_add(1e-6, onsets[k]), horizon)
    }
  }
}

// This keeps its lists from one batch to the next.
pub type Simulation {
  // This is a little after the real one, to allow for the rounding of the timetables.
  pub readonly horizon: F32,
  group: Group = Group {},
  drives: List<Drive> = [],          // One for each path in the batch.
  timetables: List<Timetable> = [],  // One for each stretch in the batch.
  moving: List<Moving> = [],
}

// A path that has stretches left, and the one that it's on.
data Moving { path: Size, stretch: Size }

pub fn Simulation.new(horizon: Duration) -> Simulation {
  Simulation { horizon: F32(horizon.float_seconds() * (1.0 + F64(time_rounding))) }
}

// Works out the timetables of some of a batch's paths.
//
// Each leg has to wait for the square root from the one before, so the paths take turns.
pub simd fn Simulation.run(edit self, batch: Batch, paths: [Size], group: Group) {
  stretches = batch.all()
  @group = group
  @drives.reserve_exact(max(batch.path_count() - @drives.size, 0))
  @timetables.reserve_exact(max(stretches.size - @timetables.size, 0))
  @drives.grow_to(batch.path_count(), Drive {})
  @timetables.grow_to(stretches.size, Timetable {})
  edit drives = @drives[..]
  edit timetables = @timetables[..stretches.size]
  horizon = @horizon
  onsets = row(k => lesser(F32(seconds(group.onset[k % plan_lanes])), horizon))
  last_onset = group.onset.max() else 0

  var longest = 0
  @moving.clear()
  for path in paths {
    if batch.course(path).is_empty() { continue }

    drives[path].start(speeds_at_onset(batch.course(path), group, last_onset), group)
    for p in 0..plan_lanes { timetables[batch.first_of(path)].times[p] = onsets[p] }
    @moving.push(Moving { path, stretch: batch.first_of(path) })
    longest = max(longest, batch.course(path).size)
  }

  for _ in 0..longest {
    var legs: LegCount = 1
    for turn in @moving { legs = max(legs, stretches[turn.stretch].count) }
    for k in 0..legs {
      for turn in @moving { drives[turn.path].through(stretches[turn.stretch], k) }
    }

    for turn in @moving {
      drives[turn.path].write_times(onsets, horizon, edit timetables[turn.stretch])
    }

    var kept = 0
    for at in 0..@moving.size {
      turn = @moving[at]
      if turn.stretch + 1 == batch.first_of(turn.path + 1) { continue }

      var leaves = [F32(0); plan_lanes]
      for p in 0..plan_lanes { leaves[p] = timetables[turn.stretch].at(legs, p) }
      for p in 0..plan_lanes { timetables[turn.stretch + 1].times[p] = leaves[p] }
      @moving[kept] = Moving { path: turn.path, stretch: turn.stretch + 1 }
      kept += 1
    }

    @moving.truncate(kept)
  }
}

pub inline fn Simulation.timetable(self, stretch: Size) -> read Timetable { @timetables[stretch] }

pub inline fn Simulation.cap(self, path: Size, plan: PlanLane) -> Cap {
  Cap {
    onset: @group.onset[plan],
    speed: @drives[path].first_speed[plan],
    deceleration: @group.deceleration[plan],
  }
}
