// Chooses the gentlest braking plan that stays clear.

part proofs/choice

import ./cap { Cap }
import ./contacts {
  FoundContact, contact_begins, first_meets_on, has_contact, is_earliest, is_threat_on,
}
import ./course { Batch, Stretch }
import ./nearby { Nearby }
import ./plans { BrakingPlan, Group, PlanLane, has_plan, is_preferred, plan_lanes, with_plans }
import ./scene { Scene }
import ./search { Search }
import ./setup { Setup }
import ./simulation { Simulation, cap_on, lane_cap, simulated_horizon }
import ./threat { RunIns, is_run_into }
import ./trial { Attempt, Trial, touches_nothing }

// The number is a position in the caller's list of plans.
pub type Braking =
  | clear(Int)                  // This is the gentlest plan that touches nothing.
  | clear_of_valid_tracks(Int)  // The same, but there are invalid tracks, which may be anywhere.
  | none_clear                  // Every listed plan touches something, or none was listed.

// Whether the path, as it's planned, has a contact by the time that the brakes come on.
pub spec fn is_too_late(plan: BrakingPlan, scene: Scene, course: [Stretch]) -> Bool {
  opaque
  any track in 0..scene.ids.size {
    has_contact(scene, track, course)
      and contact_begins(scene, track, course) <= plan.delay.micros()
  }
}

pub spec fn cap_of(plan: BrakingPlan, course: [Stretch]) -> Cap {
  cap_on(course, max(plan.delay.micros(), 0), plan.deceleration.abs())
}

// Whether the shuttle still runs into the threat, on the stretch where the planned path first does.
spec fn runs_into_threat(scene: Scene, course: [Stretch], cap: Cap, horizon: F32) -> Bool {
  opaque
  any track in 0..scene.ids.size {
    any n in 0..course.size {
      is_earliest(scene, track, course)
        and first_meets_on(scene, track, course, n)
        and is_run_into(scene, track, course, cap, horizon, n)
    }
  }
}

// A plan is either blocked or clear, and neither the other plans nor the other paths have a say.
pub spec fn is_blocked(plan: BrakingPlan, setup: Setup, course: [Stretch]) -> Bool {
  (cap, horizon) = (cap_of(plan, course), simulated_horizon(setup.horizon))
  is_too_late(plan, setup.scene, course)
    or runs_into_threat(setup.scene, course, cap, horizon)
    or not touches_nothing(setup.scene, course, cap, horizon)
}

// Whether the chosen plan is clear, and each that would be preferred to it is blocked.
pub spec fn is_choice(chosen: Int?, setup: Setup, course: [Stretch]) -> Bool {
  opaque
  plans = setup.plans
  best = chosen else return every plan in plans { is_blocked(plan, setup, course) }
  0 <= best < plans.size
    and not is_blocked(plans[best], setup, course)
    and every at, plan in plans {
      if is_preferred(plans, at, best) { is_blocked(plan, setup, course) }
    }
}

// This keeps its lists from one batch to the next.
pub type Chooser {
  simulation: Simulation,
  trial: Trial = Trial(),
  undecided: List<Size> = [],  // The paths on which a plan in the current group may be chosen.
  ruled_out: List<u8> = [],    // For each path, a bit for each of those plans that can't be.
  // For each path in the latest batch, the position of the gentlest plan that stays clear.
  pub readonly chosen: List<Int?> = [],
}

pub spec fn Chooser.is_for(self, setup: Setup) -> Bool {
  identical(@simulation.horizon, simulated_horizon(setup.horizon))
}

pub fn Chooser.new(setup: Setup) -> Chooser {
  claim result.is_for(setup)

  Chooser { simulation: Simulation(setup.horizon) }
}

const all_plans: u8 = 0xff

// `threats` has the earliest contact on each of the batch's paths, as they're planned.
pub simd fn Chooser.choose(edit self, setup: Setup, search: Search, threats: [FoundContact?]) {
  proved require @is_for(setup),
    search.is_ready(setup),
    are_threats(threats, setup.scene, search.batch)
  claim @is_for(setup) and @chosen.size == search.batch.path_count()
  claim every path, plan in @chosen { is_choice(plan, setup, search.batch.course(path)) }

  scene = setup.scene
  nearby = search.nearby
  batch = search.batch
  @chosen.clear()
  @chosen.grow_to(batch.path_count(), none)
  @ruled_out.grow_to(batch.path_count(), 0)
  for g, group in setup.groups {
    invariant @is_for(setup)
    invariant every path, plan in @chosen { is_choice_so_far(plan, g, setup, batch.course(path)) }

    @undecided.clear()
    for path, threat in threats {
      invariant every at, open in @undecided {
        open < path
          and @chosen[open] is none
          and every before in 0..at { @undecided[before] < open }
      }

      invariant every done in 0..path {
        are_ruled_out(@ruled_out[done], group, scene, batch.course(done), @simulation.horizon)
          and (@chosen[done] is not none or @ruled_out[done] == all_plans or @undecided.has(done))
      }

      @ruled_out[path] = hopeless_on(group, threat, scene, batch, path, @simulation.horizon)
      if @chosen[path] is none and @ruled_out[path] != all_plans { @undecided.push(path) }
    }

    @simulation.run(batch, @undecided, group)

    // Most plans that fail run into the threat, and that's found for all of them at once.
    for done, path in @undecided {
      invariant every at in 0..done {
        rules_out_threat(
          @ruled_out[@undecided[at]],
          group,
          scene,
          batch.course(@undecided[at]),
          @simulation.horizon,
        )
      }

      invariant every other in 0..batch.path_count() {
        are_ruled_out(@ruled_out[other], group, scene, batch.course(other), @simulation.horizon)
          and (@chosen[other] is not none
            or @ruled_out[other] == all_plans
            or @undecided.has(other))
      }

      sure = blocked_by(threats[path], scene, batch, @simulation, path)
      @ruled_out[path] = with_plans(@ruled_out[path], sure)
    }

    spec before = @chosen
    for done, path in @undecided {
      invariant every other, plan in @chosen {
        if any at in 0..done { @undecided[at] == other } {
          is_choice_so_far(plan, g + 1, setup, batch.course(other))
        } else {
          plan == before[other]
        }
      }

      lane = first_clear(edit @trial, @ruled_out[path], scene, nearby, batch, @simulation, path)
      proof one_group_on(lane, g, setup, batch.course(path))
      @chosen[path] = if lane is some(p) { setup.order[g * plan_lanes + p] } else { none }
    }

    prove every path, plan in @chosen {
      is_choice_so_far(plan, g + 1, setup, batch.course(path))
    } by {
      if before[path] is none and not @undecided.has(path) {
        one_group_on(none, g, setup, batch.course(path))
      }
    }
  }
}

pub spec fn are_threats(threats: [FoundContact?], scene: Scene, batch: Batch) -> Bool {
  threats.size == batch.path_count() and every path, threat in threats {
    is_threat_on(threat, scene, batch.course(path), batch.first_of(path))
  }
}

inline fn hopeless_on(
  group: Group,
  threat: FoundContact?,
  _scene: Scene,
  _batch: Batch,
  _path: Size,
  _horizon: F32,
) -> u8 {
  proved require _path < _batch.path_count(),
    is_threat_on(threat, _scene, _batch.course(_path), _batch.first_of(_path))
  claim are_ruled_out(result, group, _scene, _batch.course(_path), _horizon)

  group.hopeless(threat?.begins else Int.max_value())
}

// Returns a bit for each plan that runs into a path's threat.
inline fn blocked_by(
  threat: FoundContact?,
  scene: Scene,
  batch: Batch,
  simulation: Simulation,
  path: Size,
) -> u8 {
  proved require simulation.has_timed(batch, path),
    is_threat_on(threat, scene, batch.course(path), batch.first_of(path))

  spec course = batch.course(path)
  spec group = simulation.group
  claim every p in 0..plan_lanes {
    is_hopeless(group, p, scene, course)
      or has_plan(result, p)
        == runs_into_threat(scene, course, lane_cap(course, group, p), simulation.horizon)
  }

  RunIns(threat, scene, batch, simulation, path).plans
}

// Tries the plans that aren't ruled out, in order.
inline fn first_clear(
  edit trial: Trial,
  ruled_out: u8,
  scene: Scene,
  nearby: Nearby,
  batch: Batch,
  simulation: Simulation,
  path: Size,
) -> PlanLane? {
  proved require nearby.is_ready(scene, batch.all()), simulation.has_timed(batch, path)
  proved require are_ruled_out(
    ruled_out,
    simulation.group,
    scene,
    batch.course(path),
    simulation.horizon,
  )
  proved require rules_out_threat(
    ruled_out,
    simulation.group,
    scene,
    batch.course(path),
    simulation.horizon,
  )
  claim is_first_clear(result, simulation.group, scene, batch.course(path), simulation.horizon)

  for plan in 0..plan_lanes {
    if has_plan(ruled_out, plan) { continue }
    if trial.is_clear(scene, nearby, Attempt(batch, simulation, path, plan)) { return plan }
  }

  none
}

pub fn verdict(plan: Int?, has_invalid_tracks: Bool) -> Braking {
  claim match result {
    :clear(at) => plan == at and not has_invalid_tracks
    :clear_of_valid_tracks(at) => plan == at and has_invalid_tracks
    :none_clear => plan is none
  }

  at = plan else return :none_clear
  if has_invalid_tracks { :clear_of_valid_tracks(at) } else { :clear(at) }
}
