// What a trial knows as it goes.

part of trial

spec fn may_be_touched(
  scene: Scene,
  track: Size,
  course: [Stretch],
  cap: Cap,
  horizon: F32,
  n: Int,
) -> Bool {
  track < scene.ids.size
    and 0 <= n < course.size
    and not arrival(course, cap, horizon, n, 0) >= horizon
    and may_enter(
      scene.box(track),
      course[n].area,
      arrival(course, cap, horizon, n, 0),
      arrival(course, cap, horizon, n, course[n].count),
    )
}

// These four say the same of one attempt as the functions that they call.
spec fn Attempt.may_be_touched(self, scene: Scene, track: Size, n: Int) -> Bool {
  may_be_touched(scene, track, @course, @cap, @horizon, n)
}

spec fn Attempt.touches(self, scene: Scene, track: Size, n: Int) -> Bool {
  any leg in 0..lanes { is_touched(scene, track, @course, @cap, @horizon, n, leg) }
}

spec fn Attempt.touches_within(self, scene: Scene, track: Size, count: Int) -> Bool {
  is_touched_within(scene, track, @course, @cap, @horizon, count)
}

spec fn Attempt.arrival(self, n: Int, leg: Int) -> F32 {
  require 0 <= n < @course.size, 0 <= leg <= @course[n].count

  arrival(@course, @cap, @horizon, n, leg)
}

// Whether its timetables have the plan's arrival at each leg.
pub spec fn Attempt.is_timed(self) -> Bool {
  @timetables.size == @course.size and every n, stretch in @course {
    every leg in 0..stretch.count + 1 { identical(@timetables[n].at(leg, @plan), @arrival(n, leg)) }
  }
}

spec fn Timing.is_for(self, attempt: Attempt, n: Int) -> Bool {
  0 <= n < attempt.course.size and every k in 0..attempt.course[n].count {
    identical(@enters[k], attempt.arrival(n, k))
      and identical(@leaves[k], attempt.arrival(n, k + 1))
  }
}

spec fn are_close(legs: u16, scene: Scene, attempt: Attempt, track: Size, n: Int) -> Bool {
  attempt.may_be_touched(scene, track, n) and every k in 0..lanes {
    has_lane(legs, k)
      == (k < attempt.course[n].count
        and comes_close(
          scene.box(track),
          attempt.course[n],
          k,
          attempt.arrival(n, k),
          attempt.arrival(n, k + 1),
          scene.size,
          attempt.horizon,
        ))
  }
}

// Whether every touch is still in the queue, and each pair there has its stretch's timing.
spec fn are_waiting(
  pairs: Pairs,
  timings: [Timing],
  scene: Scene,
  nearby: Nearby,
  attempt: Attempt,
) -> Bool {
  pairs.is_from(nearby) and every n: Size {
    every track in 0..scene.ids.size {
      if pairs.has(nearby, n, track) {
        attempt.may_be_touched(scene, track, n)
          and n < timings.size
          and timings[n].is_for(attempt, n)
      } else {
        not attempt.touches(scene, track, n)
      }
    }
  }
}

// Whether the tracks that touch within the first few stretches have been added, and no others.
pub spec fn has_added(
  sightings: Sightings,
  before: Sightings,
  scene: Scene,
  attempt: Attempt,
  count: Int,
) -> Bool {
  sightings.track_count() == before.track_count() == scene.ids.size
    and before.list.is_prefix_of(sightings.list)
    and every track in 0..scene.ids.size {
      sightings.has(track) == (before.has(track) or attempt.touches_within(scene, track, count))
    }
}
