// What a trial knows as it goes.

part of trial

spec fn may_be_touched(
  scene: Scene,
  track: Size,
  course: [Stretch],
  cap: Cap,
  horizon: F32,
  n: Int,
) -> Bool {
  track < scene.ids.size
    and 0 <= n < course.size
    and not arrival(course, cap, horizon, n, 0) >= horizon
    and may_enter(
      scene.box(track),
      course[n].area,
      arrival(course, cap, horizon, n, 0),
      arrival(course, cap, horizon, n, course[n].count),
    )
}

// These four say the same of one attempt as the functions that they call.
spec fn Attempt.may_be_touched(self, track: Size, n: Int) -> Bool {
  @path < @batch.path_count()
    and may_be_touched(@scene, track, @course(), @cap(), @simulation.horizon, n)
}

spec fn Attempt.touches(self, track: Size, n: Int) -> Bool {
  @path < @batch.path_count() and any leg in 0..lanes {
    is_touched(@scene, track, @course(), @cap(), @simulation.horizon, n, leg)
  }
}

spec fn Attempt.touches_within(self, track: Size, count: Int) -> Bool {
  @path < @batch.path_count()
    and is_touched_within(@scene, track, @course(), @cap(), @simulation.horizon, count)
}

spec fn Attempt.arrival(self, n: Int, leg: Int) -> F32 {
  require @path < @batch.path_count(), 0 <= n < @course().size, 0 <= leg <= @course()[n].count

  arrival(@course(), @cap(), @simulation.horizon, n, leg)
}

spec fn Timing.is_for(self, attempt: Attempt, n: Int) -> Bool {
  attempt.path < attempt.batch.path_count()
    and 0 <= n < attempt.course().size
    and every k in 0..attempt.course()[n].count {
      identical(@enters[k], attempt.arrival(n, k))
        and identical(@leaves[k], attempt.arrival(n, k + 1))
    }
}

spec fn are_close(legs: u16, attempt: Attempt, track: Size, n: Int) -> Bool {
  attempt.may_be_touched(track, n) and every k in 0..lanes {
    has_lane(legs, k)
      == (k < attempt.course()[n].count
        and comes_close(
          attempt.scene.box(track),
          attempt.course()[n],
          k,
          attempt.arrival(n, k),
          attempt.arrival(n, k + 1),
          attempt.scene.size,
          attempt.simulation.horizon,
        ))
  }
}

// Whether every touch is still in the queue, and each pair there has its stretch's timing.
spec fn are_waiting(pairs: Pairs, timings: [Timing], attempt: Attempt) -> Bool {
  pairs.is_from(attempt.nearby) and every n: Size {
    every track in 0..attempt.scene.ids.size {
      if pairs.has(attempt.nearby, n, track) {
        attempt.may_be_touched(track, n) and n < timings.size and timings[n].is_for(attempt, n)
      } else {
        not attempt.touches(track, n)
      }
    }
  }
}

// Whether the tracks that touch within the first few stretches have been added, and no others.
pub spec fn has_added(
  sightings: Sightings,
  before: Sightings,
  attempt: Attempt,
  count: Int,
) -> Bool {
  sightings.track_count() == before.track_count() == attempt.scene.ids.size
    and before.list.is_prefix_of(sightings.list)
    and every track in 0..attempt.scene.ids.size {
      sightings.has(track) == (before.has(track) or attempt.touches_within(track, count))
    }
}
