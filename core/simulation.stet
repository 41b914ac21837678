// Simulates the shuttle as it brakes along a path, with a plan in each of eight lanes.
//
// Braking doesn't change the legs, but only when the shuttle gets to each, so the result is a
// timetable.

part proofs/simulation

import ./cap { Cap }
import ./course { Batch, LegCount, Micros, Stretch, runs_forward, seconds }
import ./motion { Mark, Motion, Motions, time_at }
import ./padding { time_rounding }
import ./plans { Group, PlanLane, plan_lanes }
import ./rows { Lane, Row, lanes, lesser, row }

const entries = (lanes + 1) * plan_lanes

// When each plan gets to each leg of a stretch, and then leaves the last. A time is in seconds, and
// is kept between the plan's onset and the simulation's horizon.
pub data Timetable { times: [F32; entries] = [0.0; entries] }

pub inline fn Timetable.at(self, leg: Int, plan: PlanLane) -> F32 {
  require 0 <= leg <= lanes

  @times[leg * plan_lanes + plan]
}

inline fn onset_time(onset: Micros, horizon: F32) -> F32 { lesser(F32(seconds(onset)), horizon) }

// A plan's cap starts at the speed of the last leg that starts by its onset.
pub spec fn cap_on(course: [Stretch], onset: Micros, deceleration: F64) -> Cap {
  Cap { onset, speed: speed_by(course, onset, course.size, 0), deceleration }
}

// When the shuttle gets to a leg of a course's nth stretch, if it's held under a cap. This takes
// motion.stet's arithmetic as it is, and that's only tested.
pub spec fn arrival(course: [Stretch], cap: Cap, horizon: F32, n: Int, leg: Int) -> F32 {
  opaque

  require 0 <= n < course.size, 0 <= leg <= course[n].count

  (onset, motion) = (onset_time(cap.onset, horizon), motion_before(course, cap, n, leg))
  if n == 0 and leg == 0 { onset } else { time_at(motion.mark(), onset, horizon) }
}

// How far each plan has got on one path.
data Drive {
  motions: Motions = Motions(),
  // Each plan's mark after each leg of the latest stretch.
  caps: [F32; lanes * plan_lanes] = [0.0; lanes * plan_lanes],
  twice_areas: [F32; lanes * plan_lanes] = [0.0; lanes * plan_lanes],
  entered: [F32; plan_lanes] = [0.0; plan_lanes],  // When each plan got to that stretch.
}

inline fn Drive.mark(self, at: Int) -> Mark {
  require 0 <= at < lanes * plan_lanes

  Mark { cap: @caps[at], twice_area: @twice_areas[at] }
}

inline fn speeds_at_onset(
  course: [Stretch],
  group: Group,
  last_onset: Micros,
) -> [F64; plan_lanes] {
  proved require runs_forward(course), every onset in group.onset { onset <= last_onset }
  claim every p in 0..plan_lanes {
    identical(result[p], speed_by(course, group.onset[p], course.size, 0))
  }

  var speed = [0.0; plan_lanes]
  for n, stretch in course {
    var starts = stretch.begins
    for k in 0..lanes {
      invariant starts == if k == 0 { stretch.begins } else { stretch.ends[k - 1] }
      invariant every p in 0..plan_lanes {
        identical(speed[p], speed_by(course, group.onset[p], n, k))
      }

      if starts > last_onset {
        prove every p in 0..plan_lanes {
          identical(speed[p], speed_by(course, group.onset[p], course.size, 0))
        } by {
          later_legs_dont_count(course, group.onset[p], n, k, course.size, 0)
        }

        return speed
      }

      for p in 0..plan_lanes {
        speed[p] = if starts <= group.onset[p] { stretch.speed[k].abs() } else { speed[p] }
      }

      starts = stretch.ends[k]
    }
  }

  speed
}

inline fn Drive.start(
  edit self,
  course: [Stretch],
  group: Group,
  last_onset: Micros,
  onsets: Row,
  _horizon: F32,
) {
  proved require course.size > 0,
    runs_forward(course),
    every onset in group.onset { onset <= last_onset }
  proved require are_onsets(onsets, group, _horizon)
  claim @is_at(course, group, _horizon, 0, 0)

  speed = speeds_at_onset(course, group, last_onset)
  for p in 0..plan_lanes {
    @motions.start(p, Cap {
      onset: group.onset[p],
      speed: speed[p],
      deceleration: group.deceleration[p],
    })

    @entered[p] = onsets[p]
  }
}

// Drives one leg, and writes down the marks after it.
inline fn Drive.through(edit self, stretch: Stretch, k: Lane) {
  claim @is_after(old self, stretch, k, plan_lanes)

  (speed, ends) = (stretch.speed[k], stretch.ends[k])
  for p in 0..plan_lanes {
    invariant @is_after(old self, stretch, k, p)

    @motions.drive(p, speed, ends)
    (at, mark) = (k * plan_lanes + p, @motions.at(p).mark())
    (@caps[at], @twice_areas[at]) = (mark.cap, mark.twice_area)
  }
}

// Fills in the latest stretch's timetable, and moves on to the next.
inline fn Drive.write_times(
  edit self,
  count: LegCount,
  onsets: Row,
  horizon: F32,
  edit timetable: Timetable,
) {
  claim @has_written(old self, count, onsets, horizon, timetable)

  for p in 0..plan_lanes { timetable.times[p] = @entered[p] }
  for pair in 0..lanes / 2 {
    for k in 0..lanes {
      at = pair * lanes + k
      timetable.times[plan_lanes + at] = time_at(@mark(at), onsets[k], horizon)
    }
  }

  for p in 0..plan_lanes { @entered[p] = timetable.at(count, p) }
}

// This keeps its lists from one batch to the next.
pub type Simulation {
  pub readonly horizon: F32,
  pub readonly group: Group = Group {},
  drives: List<Drive> = [],          // One for each path in the batch.
  timetables: List<Timetable> = [],  // One for each stretch in the batch.
  moving: List<Moving> = [],
}

// A path that has stretches left, and where its first one is.
data Moving { path: Size, first: Size }

// This is a little after the real one, to allow for the rounding of the timetables.
pub fn simulated_horizon(horizon: Duration) -> F32 {
  F32(horizon.float_seconds() * (1.0 + F64(time_rounding)))
}

pub fn Simulation.new(horizon: Duration) -> Simulation {
  claim identical(result.horizon, simulated_horizon(horizon))

  Simulation { horizon: simulated_horizon(horizon) }
}

// Whether it has its group's caps and timetables for one of a batch's paths.
pub spec fn Simulation.has_timed(self, batch: Batch, path: Size) -> Bool {
  group = @group
  path < batch.path_count()
    and path < @drives.size
    and batch.all().size <= @timetables.size
    and every n in 0..batch.course(path).size {
      @timetable(batch.first_of(path) + n).is_for(batch.course(path), group, @horizon, n)
        and every p in 0..plan_lanes {
          identical(@cap(path, p), lane_cap(batch.course(path), group, p))
        }
    }
}

pub spec fn lane_cap(course: [Stretch], group: Group, p: PlanLane) -> Cap {
  cap_on(course, group.onset[p], group.deceleration[p])
}

pub spec fn Timetable.is_for(self, course: [Stretch], group: Group, horizon: F32, n: Int) -> Bool {
  opaque
  0 <= n < course.size and every leg in 0..course[n].count + 1 {
    every p in 0..plan_lanes {
      identical(@at(leg, p), arrival(course, lane_cap(course, group, p), horizon, n, leg))
    }
  }
}

// Works out the timetables of some of a batch's paths.
//
// Each leg has to wait for the square root from the one before, so the paths are interleaved.
pub simd fn Simulation.run(edit self, batch: Batch, paths: [Size], group: Group) {
  proved require every at, path in paths {
    path < batch.path_count()
      and runs_forward(batch.course(path))
      and every before in 0..at { paths[before] < path }
  }

  claim identical(@group, group) and every path in paths { @has_timed(batch, path) }

  stretches = batch.all()
  @group = group
  @drives.reserve_exact(max(batch.path_count() - @drives.size, 0))
  @timetables.reserve_exact(max(stretches.size - @timetables.size, 0))
  @drives.grow_to(batch.path_count(), Drive {})
  @timetables.grow_to(stretches.size, Timetable {})
  edit drives = @drives[..]
  edit timetables = @timetables[..]
  horizon = @horizon
  onsets = row(k => onset_time(group.onset[k % plan_lanes], horizon))
  last_onset = group.onset.max() else 0

  var longest = 0
  @moving.clear()
  for done, path in paths {
    invariant are_moving(@moving, batch, 0)
      and every candidate in @moving { done > 0 and candidate.path <= paths[done - 1] }
    invariant every candidate in @moving {
      drives[candidate.path].is_at(batch.course(candidate.path), group, horizon, 0, 0)
    }

    invariant every at in 0..done {
      batch.course(paths[at]).size <= longest
        and (batch.course(paths[at]).size == 0
          or any candidate in @moving { candidate.path == paths[at] })
    }

    if batch.course(path).is_empty() { continue }

    drives[path].start(batch.course(path), group, last_onset, onsets, horizon)
    @moving.push(Moving { path, first: batch.first_of(path) })
    longest = max(longest, batch.course(path).size)
  }

  for n in 0..longest {
    invariant are_moving(@moving, batch, n)
    invariant every candidate in @moving {
      drives[candidate.path].is_at(batch.course(candidate.path), group, horizon, n, 0)
    }

    invariant every path in paths {
      batch.course(path).size <= n or any candidate in @moving { candidate.path == path }
    }

    invariant every path in paths {
      has_times(drives, timetables, batch, path, group, horizon, n)
    }

    drive_stretch(edit drives, batch, @moving, n, group, horizon)
    write_stretch(edit drives, edit timetables, batch, @moving, n, onsets, group, horizon)
    @moving.retain(candidate => candidate.first + n + 1 < batch.first_of(candidate.path + 1))
  }
}

// Drives each path through its nth stretch.
inline fn drive_stretch(
  edit drives: [Drive],
  batch: Batch,
  moving: [Moving],
  n: Size,
  _group: Group,
  _horizon: F32,
) {
  proved require are_moving(moving, batch, n), batch.path_count() <= drives.size
  proved require every candidate in moving {
    drives[candidate.path].is_at(batch.course(candidate.path), _group, _horizon, n, 0)
  }

  claim every path, drive in drives {
    identical(drive.motions.first_speed, (old drives)[path].motions.first_speed)
  }

  claim every candidate in moving {
    drives[candidate.path].is_at(
      batch.course(candidate.path),
      _group,
      _horizon,
      n,
      batch.course(candidate.path)[n].count,
    )
  }

  stretches = batch.all()
  var legs: LegCount = 1
  for candidate in moving { legs = max(legs, stretches[candidate.first + n].count) }
  prove every candidate in moving {
    identical(stretches[candidate.first + n], batch.course(candidate.path)[n])
      and stretches[candidate.first + n].count <= legs
  }

  for k in 0..legs {
    for done, candidate in moving {
      invariant every at, other in moving {
        drives[other.path].is_at(
          batch.course(other.path),
          _group,
          _horizon,
          n,
          min(if at < done { k + 1 } else { k }, stretches[other.first + n].count),
        )
      }

      stretch = stretches[candidate.first + n]
      if k >= stretch.count { continue }

      spec before = drives[candidate.path]
      drives[candidate.path].through(stretch, k)
      proof one_leg_on(
        before,
        drives[candidate.path],
        batch.course(candidate.path),
        _group,
        _horizon,
        n,
        k,
      )
    }
  }
}

// Fills in the timetable of each path's nth stretch.
inline fn write_stretch(
  edit drives: [Drive],
  edit timetables: [Timetable],
  batch: Batch,
  moving: [Moving],
  n: Size,
  onsets: Row,
  _group: Group,
  horizon: F32,
) {
  proved require are_moving(moving, batch, n),
    batch.path_count() <= drives.size,
    batch.all().size <= timetables.size,
    are_onsets(onsets, _group, horizon)
  proved require every candidate in moving {
    drives[candidate.path].is_at(
      batch.course(candidate.path),
      _group,
      horizon,
      n,
      batch.course(candidate.path)[n].count,
    )
  }

  claim every path, drive in drives {
    identical(drive.motions.first_speed, (old drives)[path].motions.first_speed)
  }

  claim every at, timetable in timetables {
    identical(timetable, (old timetables)[at])
      or any candidate in moving { at == candidate.first + n }
  }

  claim every candidate in moving {
    drives[candidate.path].has_finished(
      timetables[candidate.first + n],
      batch.course(candidate.path),
      _group,
      horizon,
      n,
    )
  }

  stretches = batch.all()
  for done, candidate in moving {
    invariant every at, other in moving {
      if at < done {
        drives[other.path].has_finished(
          timetables[other.first + n],
          batch.course(other.path),
          _group,
          horizon,
          n,
        )
      } else {
        identical(drives[other.path], (old drives)[other.path])
      }
    }

    spec before = drives[candidate.path]
    drives[candidate.path].write_times(
      stretches[candidate.first + n].count,
      onsets,
      horizon,
      edit timetables[candidate.first + n],
    )
    proof one_stretch_on(
      before,
      drives[candidate.path],
      timetables[candidate.first + n],
      batch.course(candidate.path),
      _group,
      onsets,
      horizon,
      n,
    )
  }
}

pub inline fn Simulation.timetable(self, stretch: Size) -> read Timetable { @timetables[stretch] }

pub inline fn Simulation.timetables_of(self, batch: Batch, path: Size) -> [Timetable] {
  @timetables[batch.first_of(path)..batch.first_of(path + 1)]
}

pub inline fn Simulation.cap(self, path: Size, plan: PlanLane) -> Cap {
  Cap {
    onset: @group.onset[plan],
    speed: @drives[path].motions.first_speed[plan],
    deceleration: @group.deceleration[plan],
  }
}
