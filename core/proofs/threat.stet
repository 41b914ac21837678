// The lemma that ties the quick test's timetable to each plan's own times.

part of threat

spec fn CoreTimes.is_touched(self, leg: Lane, enters: F32, leaves: F32) -> Bool {
  share_time(@begins[leg], @ends[leg], enters, leaves)
}

proof fn touching_a_core_is_running_into(
  plans: u8,
  scene: Scene,
  track: Size,
  course: [Stretch],
  n: Int,
  timetable: Timetable,
  group: Group,
  horizon: F32,
) {
  require track < scene.ids.size, 0 <= n < course.size, timetable.is_for(course, group, horizon, n)

  spec cores = core_times(scene.box(track), course[n], scene.size, horizon)

  require every p in 0..plan_lanes {
    has_plan(plans, p) == any leg in 0..lanes {
      cores.is_touched(leg, timetable.at(leg, p), timetable.at(leg + 1, p))
    }
  }

  claim every p in 0..plan_lanes {
    has_plan(plans, p) == is_run_into(scene, track, course, lane_cap(course, group, p), horizon, n)
  }
}
