// What a trial knows as it goes.

part of trial

spec fn may_be_touched(
  scene: Scene,
  track: Size,
  course: [Stretch],
  cap: Cap,
  horizon: F32,
  n: Int,
) -> Bool {
  track < scene.ids.size
    and 0 <= n < course.size
    and not arrival(course, cap, horizon, n, 0) >= horizon
    and may_enter(
      scene.box(track),
      course[n].area,
      arrival(course, cap, horizon, n, 0),
      arrival(course, cap, horizon, n, course[n].count),
    )
}

spec fn Timing.is_for(self, course: [Stretch], cap: Cap, horizon: F32, n: Int) -> Bool {
  0 <= n < course.size and every k in 0..course[n].count {
    identical(@enters[k], arrival(course, cap, horizon, n, k))
      and identical(@leaves[k], arrival(course, cap, horizon, n, k + 1))
  }
}

spec fn are_close(
  legs: u16,
  scene: Scene,
  track: Size,
  course: [Stretch],
  cap: Cap,
  horizon: F32,
  n: Int,
) -> Bool {
  track < scene.ids.size and 0 <= n < course.size and every k in 0..lanes {
    has_lane(legs, k)
      == (k < course[n].count
        and comes_close(
          scene.box(track),
          course[n],
          k,
          arrival(course, cap, horizon, n, k),
          arrival(course, cap, horizon, n, k + 1),
          scene.size,
          horizon,
        ))
  }
}

// Whether every touch is still in the queue, and each pair there has its stretch's timing.
spec fn are_waiting(
  pairs: Pairs,
  timings: [Timing],
  scene: Scene,
  nearby: Nearby,
  course: [Stretch],
  cap: Cap,
  horizon: F32,
) -> Bool {
  pairs.is_from(nearby) and course.size <= timings.size and every n: Size {
    every track in 0..scene.ids.size {
      if pairs.has(nearby, n, track) {
        may_be_touched(scene, track, course, cap, horizon, n)
          and timings[n].is_for(course, cap, horizon, n)
      } else {
        every leg in 0..lanes { not is_touched(scene, track, course, cap, horizon, n, leg) }
      }
    }
  }
}

// Whether the tracks that touch within the first few stretches have been added, and no others.
pub spec fn has_added(
  sightings: Sightings,
  before: Sightings,
  scene: Scene,
  course: [Stretch],
  cap: Cap,
  horizon: F32,
  count: Int,
) -> Bool {
  sightings.track_count() == before.track_count() == scene.ids.size
    and before.list.is_prefix_of(sightings.list)
    and every track in 0..scene.ids.size {
      sightings.has(track)
        == (before.has(track) or is_touched_within(scene, track, course, cap, horizon, count))
    }
}
