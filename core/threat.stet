// A quick test of which plans in a group still run into a path's threat. Most that fail do.
//
// It tries all eight at once, on just the stretch where the threat begins, and it misses a touch
// that's shallow. The trial finds those.

part proofs/threat

import masks
import ./cap { Cap }
import ./contacts { FoundContact, is_threat_on }
import ./course { Batch, HalfSize, Micros, Stretch }
import ./plans { Group, PlanLane, has_plan, plan_lanes }
import ./rows { Lane, Row, first_lane, has_lane, lanes, row, shifted }
import ./scene { Scene }
import ./sightings { RoughTime }
import ./simulation { Simulation, Timetable, arrival, lane_cap }
import ./sweep { MovingBox, Slides, overlaps }

// Whether a box touches the core of some leg of the nth stretch while the shuttle is on it.
pub spec fn is_run_into(
  scene: Scene,
  track: Size,
  course: [Stretch],
  cap: Cap,
  horizon: F32,
  n: Int,
) -> Bool {
  opaque
  track < scene.ids.size and 0 <= n < course.size and any leg in 0..course[n].count {
    core_times(scene.box(track), course[n], scene.size, horizon).is_touched(
      leg,
      arrival(course, cap, horizon, n, leg),
      arrival(course, cap, horizon, n, leg + 1),
    )
  }
}

// When a box touches each leg's core. Wherever the shuttle is on a leg, it covers that core, which
// is shorter than itself by the leg's length.
data CoreTimes { begins: Row, ends: Row }

inline fn core_times(box: MovingBox, stretch: Stretch, size: HalfSize, horizon: F32) -> CoreTimes {
  claim every k in stretch.count..lanes { result.ends[k] == -F32.infinity() }

  half = row(k => stretch.length[k] * 0.5)
  cores = Slides {
    x: row(k => half[k].mul_add(stretch.facing_x[k], stretch.x[k])),
    y: row(k => half[k].mul_add(stretch.facing_y[k], stretch.y[k])),
    facing_x: stretch.facing_x,
    facing_y: stretch.facing_y,
    length: [0.0; lanes],
    starts: [0.0; lanes],
    duration: [horizon; lanes],
    half_length: row(k => size.length - half[k].abs()),
    half_width: [size.width; lanes],
  }

  found = overlaps(box, cores)
  count = u32(stretch.count)
  ends = row(k => {
    exists = (found.begins[k] <= found.ends[k]) & (cores.half_length[k] >= 0.0) & (u32(k) < count)
    if exists { found.ends[k] * horizon } else { -F32.infinity() }
  })

  CoreTimes { begins: row(k => found.begins[k] * horizon), ends }
}

// A leg that's over by the onset, or isn't reached by the horizon, takes no time in a timetable,
// and doesn't count.
inline fn share_time(begins: F32, ends: F32, enters: F32, leaves: F32) -> Bool {
  (enters < leaves) & (enters < ends) & (begins <= leaves)
}

// Where each plan runs into the threat.
pub type RunIns {
  pub readonly plans: u8 = 0,  // A bit for each plan that does so anywhere.
  // The cores' times are the same for every plan, so each of these has every plan on two legs.
  pairs: [u16; lanes / 2] = [0; lanes / 2],
  begins: Row = [0.0; lanes],            // When the threat first touches each leg's core.
  starts: [Micros; lanes] = [0; lanes],  // When each leg is planned to start.
}

// Whether a plan has a bit just if it runs into the threat, on a course whose position in its batch
// is `first`. An overlap now isn't on any stretch.
pub spec fn RunIns.are_of(
  self,
  threat: FoundContact?,
  scene: Scene,
  course: [Stretch],
  first: Int,
  plan: PlanLane,
  cap: Cap,
  horizon: F32,
) -> Bool {
  has_plan(@plans, plan)
    == (threat is some(found)
      and found.begins > 0
      and is_run_into(scene, found.track, course, cap, horizon, found.stretch - first))
}

pub inline fn RunIns.new(
  threat: FoundContact?,
  scene: Scene,
  batch: Batch,
  simulation: Simulation,
  path: Size,
) -> RunIns {
  proved require simulation.has_timed(batch, path),
    is_threat_on(threat, scene, batch.course(path), batch.first_of(path))

  spec course = batch.course(path)
  claim every p in 0..plan_lanes {
    result.are_of(
      threat,
      scene,
      course,
      batch.first_of(path),
      p,
      lane_cap(course, simulation.group, p),
      simulation.horizon,
    )
  }

  found = threat else return RunIns {}
  if found.begins == 0 { return RunIns {} }

  (stretch, timetable) = (batch.all()[found.stretch], simulation.timetable(found.stretch))
  cores = core_times(scene.box(found.track), stretch, scene.size, simulation.horizon)
  run_ins = cores.run_ins(timetable, stretch)
  proof touching_a_core_is_running_into(
    run_ins.plans,
    scene,
    found.track,
    course,
    found.stretch - batch.first_of(path),
    timetable,
    simulation.group,
    simulation.horizon,
  )
  run_ins
}

// When one of those plans first does so.
pub fn RunIns.time_under(self, plan: PlanLane) -> RoughTime {
  proved require has_plan(@plans, plan)

  leg = first_lane(masks.bitmask_x16(k => has_lane(@pairs[k / 2], k % 2 * plan_lanes + plan)))
  :on_leg(@starts[leg], F64(@begins[leg]))
}

inline fn CoreTimes.run_ins(self, timetable: Timetable, stretch: Stretch) -> RunIns {
  claim every p in 0..plan_lanes {
    has_plan(result.plans, p) == any leg in 0..lanes {
      @is_touched(leg, timetable.at(leg, p), timetable.at(leg + 1, p))
    }
  }

  var pairs = [u16(0); lanes / 2], anywhere: u16 = 0
  for pair in 0..lanes / 2 {
    invariant every p in 0..plan_lanes {
      (has_lane(anywhere, p) or has_lane(anywhere, p + plan_lanes)) == any leg in 0..2 * pair {
        @is_touched(leg, timetable.at(leg, p), timetable.at(leg + 1, p))
      }
    }

    (from, until) =
      (row(k => @begins[2 * pair + k / plan_lanes]), row(k => @ends[2 * pair + k / plan_lanes]))
    touching = masks.bitmask_x16(k => {
      at = pair * lanes + k
      share_time(from[k], until[k], timetable.times[at], timetable.times[at + plan_lanes])
    })

    pairs[pair] = touching
    anywhere |= touching
  }

  RunIns {
    plans: either_half(anywhere),
    pairs,
    begins: @begins,
    starts: shifted(stretch.ends, stretch.begins),
  }
}

inline fn either_half(mask: u16) -> u8 {
  claim every p in 0..plan_lanes {
    has_plan(result, p) == (has_lane(mask, p) or has_lane(mask, p + plan_lanes))
  }

  u8.wrap(mask | (mask >> 8))
}
