// Chooses the gentlest braking plan that stays clear.

import ./braking { BrakingPlan, Group, PlanLane, Simulation, plan_lanes }
import ./contacts { Touch }
import ./course { Batch, runs_forward }
import ./nearby { Nearby }
import ./scene { Scene }
import ./trial { Trial, surely_blocked }

// The number is a position in the caller's list of plans.
pub type Braking =
  | clear(Int)                  // This is the gentlest plan that touches nothing.
  | clear_of_valid_tracks(Int)  // The same, but there are invalid tracks, which may be anywhere.
  | none_clear                  // Every listed plan touches something, or none was listed.

spec fn is_gentler(a: BrakingPlan, b: BrakingPlan) -> Bool {
  a.deceleration < b.deceleration or (a.deceleration == b.deceleration and a.delay > b.delay)
}

// Returns the plans' positions, gentlest first: by the least deceleration, then by the longest
// delay, and then as they were listed.
fn gentlest_first(plans: [BrakingPlan]) -> List<Int> {
  claim result.size == plans.size
  claim every at in result { 0 <= at < plans.size }
  claim every at in 0..plans.size { result.has(at) }
  claim every later in 0..result.size {
    every earlier in 0..later { not is_gentler(plans[result[later]], plans[result[earlier]]) }
  }

  var order = List.filled_by(plans.size, at => at)
  order.sort_by(at => (plans[at].deceleration, -plans[at].delay))
  order
}

// This keeps its lists from one batch to the next.
pub type Chooser {
  order: List<Int>,
  groups: List<Group>,  // The plans in that order, eight at a time.
  simulation: Simulation,
  trial: Trial = Trial(),
  undecided: List<Size> = [],  // The paths on which a plan in the current group may be chosen.
  ruled_out: List<u8> = [],    // For each path, a bit for each of those plans that can't be.
  // For each path in the latest batch, the position of the gentlest plan that stays clear.
  pub readonly chosen: List<Int?> = [],
}

pub fn Chooser.new(plans: [BrakingPlan], horizon: Duration) -> Chooser {
  order = gentlest_first(plans)
  groups = order.chunks(plan_lanes).map(positions => Group(plans, positions))
  Chooser { order, groups, simulation: Simulation(horizon) }
}

const all_plans: u8 = 0xff

// `threats` has the earliest touch on each of the batch's paths, as they're planned.
pub simd fn Chooser.choose(
  edit self,
  scene: Scene,
  nearby: Nearby,
  batch: Batch,
  threats: [Touch?],
) {
  proved require nearby.is_ready(scene, batch.all())
  proved require threats.size == batch.path_count()
  proved require every path in 0..batch.path_count() { runs_forward(batch.course(path)) }

  @chosen.clear()
  @chosen.grow_to(batch.path_count(), none)
  @ruled_out.grow_to(batch.path_count(), 0)
  for g, group in @groups {
    @undecided.clear()
    for path, threat in threats {
      @ruled_out[path] = group.hopeless(threat?.begins else Int.max_value())
      if @chosen[path] is none and @ruled_out[path] != all_plans { @undecided.push(path) }
    }

    @simulation.run(batch, @undecided, group)

    // Most plans that fail run into the threat, and that's found for all of them at once.
    for path in @undecided {
      threat = threats[path] else continue
      (stretch, timetable) = (batch.all()[threat.stretch], @simulation.timetable(threat.stretch))
      @ruled_out[path] |= surely_blocked(
        scene.box(threat.track),
        stretch,
        timetable,
        scene.size,
        @simulation.horizon,
      )
    }

    for path in @undecided {
      plan = first_clear(
        @ruled_out[path],
        plan => @trial.blocked(scene, nearby, batch, @simulation, path, plan),
      )
      @chosen[path] = plan.map(lane => @order[g * plan_lanes + lane])
    }
  }
}

// `blocked` tries a plan. It returns 0 if that's clear, and otherwise a bit for it and for any
// others that it has found aren't.
inline fn first_clear(already_ruled_out: u8, blocked: fn(PlanLane) -> u8) -> PlanLane? {
  var ruled_out = already_ruled_out
  for _ in 0..plan_lanes {
    if ruled_out == all_plans { break }

    plan = (~ruled_out).trailing_zeros()
    more = blocked(plan)
    if more == 0 { return plan }
    ruled_out |= more
  }

  none
}

pub fn verdict(plan: Int?, has_invalid_tracks: Bool) -> Braking {
  claim match result {
    :clear(at) => plan == at and not has_invalid_tracks
    :clear_of_valid_tracks(at) => plan == at and has_invalid_tracks
    :none_clear => plan is none
  }

  at = plan else return :none_clear
  if has_invalid_tracks { :clear_of_valid_tracks(at) } else { :clear(at) }
}
