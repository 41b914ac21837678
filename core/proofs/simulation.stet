// One plan's simulation, a leg at a time, and the lemmas that show that each lane follows it.

part of simulation

// The speed of the last lane that starts by the onset, of those before a lane of the nth stretch.
spec fn speed_by(course: [Stretch], onset: Int, n: Int, lane: Int) -> F64 {
  require 0 <= n <= course.size, 0 <= lane <= lanes, n < course.size or lane == 0
  decreases (n, lane)

  if lane == 0 {
    return if n == 0 { 0.0 } else { speed_by(course, onset, n - 1, lanes) }
  }

  if course[n].starts(lane - 1) <= onset {
    course[n].speed[lane - 1].abs()
  } else {
    speed_by(course, onset, n, lane - 1)
  }
}

proof fn later_legs_dont_count(
  course: [Stretch],
  onset: Int,
  n: Int,
  lane: Lane,
  m: Int,
  later: Int,
) {
  require runs_forward(course), 0 <= n < course.size, course[n].starts(lane) > onset
  require n <= m <= course.size,
    0 <= later <= lanes,
    m < course.size or later == 0,
    n < m or lane <= later
  decreases (m, later)
  claim identical(speed_by(course, onset, m, later), speed_by(course, onset, n, lane))

  if m > n or later > lane {
    if later == 0 {
      later_legs_dont_count(course, onset, n, lane, m - 1, lanes)
    } else {
      later_legs_dont_count(course, onset, n, lane, m, later - 1)
    }
  }
}

spec fn motion_before(course: [Stretch], cap: Cap, n: Int, leg: Int) -> Motion {
  opaque

  require 0 <= n < course.size, 0 <= leg <= course[n].count
  decreases (n, leg)
  claim identical(result.first_speed, cap.speed)

  if leg > 0 {
    motion_before(course, cap, n, leg - 1)
      .through(course[n].speed[leg - 1], course[n].ends[leg - 1])
  } else if n > 0 {
    motion_before(course, cap, n - 1, course[n - 1].count)
  } else {
    Motion(cap)
  }
}

spec fn are_onsets(onsets: Row, group: Group, horizon: F32) -> Bool {
  every k in 0..lanes {
    identical(onsets[k], onset_time(group.onset[k % plan_lanes], horizon))
  }
}

// Whether each plan has got to a leg of the nth stretch.
spec fn Drive.is_at(self, course: [Stretch], group: Group, horizon: F32, n: Int, leg: Int) -> Bool {
  opaque
  0 <= n < course.size and 0 <= leg <= course[n].count and every p in 0..plan_lanes {
    identical(@motions.at(p), motion_before(course, lane_cap(course, group, p), n, leg))
      and identical(@entered[p], arrival(course, lane_cap(course, group, p), horizon, n, 0))
      and every k in 0..leg {
        @has_noted(k, p, motion_before(course, lane_cap(course, group, p), n, k + 1))
      }
  }
}

spec fn Drive.has_noted(self, k: Lane, p: PlanLane, motion: Motion) -> Bool {
  identical(@mark(k * plan_lanes + p), motion.mark())
}

// Whether the first few plans have driven one more leg than they had before.
spec fn Drive.is_after(self, before: Drive, stretch: Stretch, k: Lane, plans: Int) -> Bool {
  identical(@entered, before.entered)
    and identical(@motions.first_speed, before.motions.first_speed)
    and (every at in 0..k * plan_lanes {
      identical(@caps[at], before.caps[at]) and identical(@twice_areas[at], before.twice_areas[at])
    })
    and every p in 0..plan_lanes {
      if p < plans {
        identical(@motions.at(p), before.motions.at(p).through(stretch.speed[k], stretch.ends[k]))
          and @has_noted(k, p, @motions.at(p))
      } else {
        identical(@motions.at(p), before.motions.at(p))
      }
    }
}

proof fn one_leg_on(
  before: Drive,
  after: Drive,
  course: [Stretch],
  group: Group,
  horizon: F32,
  n: Int,
  k: Lane,
) {
  require before.is_at(course, group, horizon, n, k), 0 <= n < course.size, k < course[n].count
  require after.is_after(before, course[n], k, plan_lanes)
  claim after.is_at(course, group, horizon, n, k + 1)
}

spec fn Drive.has_written(
  self,
  before: Drive,
  count: LegCount,
  onsets: Row,
  horizon: F32,
  timetable: Timetable,
) -> Bool {
  identical(self, Drive { ..before, entered: @entered })
    and (every p in 0..plan_lanes {
      identical(timetable.at(0, p), before.entered[p])
        and identical(@entered[p], timetable.at(count, p))
    })
    and every at in 0..lanes * plan_lanes {
      identical(timetable.times[plan_lanes + at], time_at(@mark(at), onsets[at % lanes], horizon))
    }
}

spec fn Drive.has_speeds(self, course: [Stretch], group: Group) -> Bool {
  every p in 0..plan_lanes {
    identical(@motions.first_speed[p], lane_cap(course, group, p).speed)
  }
}

spec fn Drive.has_finished(
  self,
  timetable: Timetable,
  course: [Stretch],
  group: Group,
  horizon: F32,
  n: Int,
) -> Bool {
  timetable.is_for(course, group, horizon, n)
    and @has_speeds(course, group)
    and (n + 1 >= course.size or @is_at(course, group, horizon, n + 1, 0))
}

proof fn one_stretch_on(
  before: Drive,
  after: Drive,
  timetable: Timetable,
  course: [Stretch],
  group: Group,
  onsets: Row,
  horizon: F32,
  n: Int,
) {
  require 0 <= n < course.size,
    before.is_at(course, group, horizon, n, course[n].count),
    are_onsets(onsets, group, horizon)
  require after.has_written(before, course[n].count, onsets, horizon, timetable)
  claim after.has_finished(timetable, course, group, horizon, n)

  prove every k in 0..course[n].count {
    every p in 0..plan_lanes {
      identical(
        timetable.at(k + 1, p),
        arrival(course, lane_cap(course, group, p), horizon, n, k + 1),
      )
    }
  }

  if n + 1 < course.size {
    prove every p in 0..plan_lanes {
      identical(after.motions.at(p), motion_before(course, lane_cap(course, group, p), n + 1, 0))
        and identical(
          after.entered[p],
          arrival(course, lane_cap(course, group, p), horizon, n + 1, 0),
        )
    }
  }
}

// Whether they're different paths, which each have an nth stretch.
spec fn are_moving(moving: [Moving], batch: Batch, n: Int) -> Bool {
  every at, candidate in moving {
    candidate.path < batch.path_count()
      and candidate.first == batch.first_of(candidate.path)
      and n < batch.course(candidate.path).size
      and every before in 0..at { moving[before].path < candidate.path }
  }
}

// Whether a path has timetables for its first n stretches.
spec fn has_times(
  drives: [Drive],
  timetables: [Timetable],
  batch: Batch,
  path: Size,
  group: Group,
  horizon: F32,
  n: Int,
) -> Bool {
  path < batch.path_count() <= drives.size
    and batch.all().size <= timetables.size
    and every m in 0..min(n, batch.course(path).size) {
      timetables[batch.first_of(path) + m].is_for(batch.course(path), group, horizon, m)
        and drives[path].has_speeds(batch.course(path), group)
    }
}
