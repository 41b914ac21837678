// Finds what each braking plan would hit on a path.

import ./braking { BrakingPlan, Group, PlanLane, Simulation, plan_lanes }
import ./contacts { Touch }
import ./course { Batch, Micros, seconds }
import ./geometry { unit_vector }
import ./journey { Journey, Pose }
import ./margins { Hazard }
import ./nearby { Nearby }
import ./rows { greater }
import ./scene { Scene }
import ./sightings { Sightings }
import ./trial { Trial, core_touch }

// An object whose enlarged box touches the shuttle as it follows a plan.
pub data Hit {
  id: u64,
  time: Duration,  // When it first touches, counted from now.
  // Whether the box is then wholly behind the shuttle's center, and at least as fast as the
  // shuttle.
  is_from_behind: Bool,
  // The shuttle's greatest speed from then to the horizon. From behind, only reversing counts.
  strike_speed: F64,
}

// A plan's hits. The earliest is first, and those that tie are in the order of their tracks.
pub data Outcome { hits: List<Hit> }

// The greatest among its hits, or zero.
pub fn Outcome.strike_speed(self) -> F64 {
  var speed = 0.0
  for hit in @hits { speed = greater(hit.strike_speed, speed) }
  speed
}

// A hit's time, with its track's number in the scene.
data Timed { time: Micros, track: Size }

// This keeps its lists from one path to the next.
pub type Forecaster {
  groups: List<Group>,  // The plans as they're listed, eight at a time.
  plan_count: Size,
  simulation: Simulation,
  journey: Journey,
  trial: Trial = Trial(),
  sightings: Sightings = Sightings(),
  timed: List<Timed> = [],
}

pub fn Forecaster.new(plans: [BrakingPlan], heading: F64, horizon: Duration) -> Forecaster {
  positions = List.filled_by(plans.size, at => at)
  Forecaster {
    groups: List.filled_by(plans.size.ceil_div(plan_lanes), g => {
      Group(plans, positions[g * plan_lanes..].first_items(plan_lanes))
    }),
    plan_count: plans.size,
    simulation: Simulation(horizon),
    journey: Journey(heading, horizon.micros()),
  }
}

// Returns each plan's outcome on one of a batch's paths. `touches` are those of the path as it's
// planned, earliest first, and `hazards` are the scene's boxes before they were rounded and padded.
pub fn Forecaster.outcomes(
  edit self,
  scene: Scene,
  hazards: [Hazard],
  nearby: Nearby,
  batch: Batch,
  path: Size,
  touches: [Touch],
) -> List<Outcome> {
  var outcomes = List<Outcome>()
  outcomes.reserve_exact(@plan_count)
  @journey.lay_out(batch.course(path))
  for at in 0..@plan_count {
    plan = at % plan_lanes
    if plan == 0 { @simulation.run(batch, [path], @groups[at / plan_lanes]) }

    sight(edit @sightings, edit @trial, scene, nearby, batch, @simulation, path, plan, touches)
    if not @sightings.list.is_empty() { @journey.brake(@simulation.cap(path, plan)) }
    outcomes.push(Outcome { hits: hits_of(@sightings, edit @timed, @journey, scene, hazards) })
  }

  outcomes
}

// There's a step here for each of the three ways in which a plan can be blocked.
inline fn sight(
  edit sightings: Sightings,
  edit trial: Trial,
  scene: Scene,
  nearby: Nearby,
  batch: Batch,
  simulation: Simulation,
  path: Size,
  plan: PlanLane,
  touches: [Touch],
) {
  sightings.reset(scene.ids.size)
  for touch in touches {
    if touch.begins <= simulation.group.onset[plan] {
      sightings.add(touch.track, :as_planned(touch.begins))
    }
  }

  trial.sight_touches(scene, nearby, batch, simulation, path, plan, edit sightings)

  // At a graze, rounding can let the quick test of the threat find a touch that the trial doesn't.
  threat = touches.first() else return
  if sightings.has(threat.track) { return }
  sighting = core_touch(scene, batch, simulation, plan, threat.track, threat.stretch) else return
  sightings.add(threat.track, sighting)
}

inline fn hits_of(
  sightings: Sightings,
  edit timed: List<Timed>,
  journey: Journey,
  scene: Scene,
  hazards: [Hazard],
) -> List<Hit> {
  timed.clear()
  for found in sightings.list {
    timed.push(Timed { time: journey.time_of(found.sighting), track: found.track })
  }

  timed.sort_by(hit => (hit.time, hit.track))
  timed.map(hit => Hit(scene.ids[hit.track], hit.time, hazards[hit.track], journey.at(hit.time)))
}

fn Hit.new(id: u64, time: Micros, hazard: Hazard, shuttle: Pose) -> Hit {
  is_from_behind = hazard.velocity.dot(shuttle.facing) >= shuttle.speed
    and front_of(hazard, shuttle, seconds(time)) < 0.0
  forward = if is_from_behind { 0.0 } else { shuttle.top.forward }
  Hit { id, time: time * 1us, is_from_behind, strike_speed: max(forward, shuttle.top.reverse) }
}

// How far a box reaches ahead of the shuttle's center, along the shuttle's heading.
fn front_of(hazard: Hazard, shuttle: Pose, time: F64) -> F64 {
  offset = hazard.center + hazard.velocity.scale(time) - shuttle.center
  (facing, half_size) = (unit_vector(hazard.heading), hazard.half_size + hazard.growth.scale(time))
  offset.dot(shuttle.facing)
    + half_size.x * facing.dot(shuttle.facing).abs()
    + half_size.y * facing.cross(shuttle.facing).abs()
}
