// Chooses the gentlest braking plan that stays clear.

import masks
import ./braking { BrakingPlan, Group, Simulation, plan_lanes }
import ./contacts { Touch }
import ./course { Batch }
import ./nearby { Nearby }
import ./scene { Scene }
import ./trial { Trial, surely_blocked }

// The number is a position in the caller's list of plans.
pub type Braking =
  | clear(Int)                  // This is the gentlest plan that touches nothing.
  | clear_of_valid_tracks(Int)  // The same, but there are invalid tracks, which may be anywhere.
  | none_clear                  // Every listed plan touches something, or none was listed.

// Returns the plans' positions, gentlest first: by the least deceleration, then by the longest
// delay, and then as they were listed.
pub fn gentlest_first(plans: [BrakingPlan]) -> List<Int> {
  var order = List.filled_by(plans.size, at => at)
  order.sort_by(at => (plans[at].deceleration, -plans[at].delay))
  order
}

spec fn is_gentler(a: BrakingPlan, b: BrakingPlan) -> Bool {
  a.deceleration < b.deceleration or (a.deceleration == b.deceleration and a.delay > b.delay)
}

// This keeps its lists from one batch to the next.
pub type Chooser {
  order: List<Int>,
  groups: List<Group>,
  simulation: Simulation,
  trial: Trial = Trial {},
  undecided: List<Size> = [],
  ruled_out: List<u8> = [],
  pub readonly chosen: List<Int?> = [],
}

pub fn Chooser.new(plans: [BrakingPlan], horizon: Duration) -> Chooser {
  order = gentlest_first(plans)
  groups = order.chunks(plan_lanes).map(positions => Group(plans, positions))
  Chooser { order, groups, simulation: Simulation(horizon) }
}

// Finds the position of the gentlest plan that stays clear along each path in a batch.
pub simd fn Chooser.choose(
  edit self,
  scene: Scene,
  nearby: Nearby,
  batch: Batch,
  threats: [Touch?],
) {
  @chosen.clear()
  @chosen.grow_to(batch.path_count(), none)
  @ruled_out.grow_to(batch.path_count(), 0)
  for g, group in @groups {
    count = min(plan_lanes, @order.size - g * plan_lanes)
    @undecided.clear()
    for path, threat in threats {
      begins = threat?.begins else Int.max_value()
      too_late = masks.bitmask_x16(p => begins <= group.onset[p % plan_lanes])
      @ruled_out[path] = u8.wrap(too_late | (0xff << count))
      if @chosen[path] is none and @ruled_out[path] != 0xff { @undecided.push(path) }
    }

    @simulation.run(batch, @undecided, group)
    for path in @undecided {
      threat = threats[path] else continue
      @ruled_out[path] |= surely_blocked(
        scene.box(threat.track),
        batch.all()[threat.stretch],
        @simulation.timetable(threat.stretch),
        batch.size,
        @simulation.horizon,
      )
    }

    for path in @undecided {
      var ruled_out = @ruled_out[path]
      while ruled_out != 0xff {
        plan = (~ruled_out).trailing_zeros()
        blocked = @trial.blocked(scene, nearby, batch, @simulation, path, group, plan)
        if blocked == 0 {
          @chosen[path] = @order[g * plan_lanes + plan]
          break
        }

        ruled_out |= blocked
      }
    }
  }
}

pub fn verdict(plan: Int?, has_invalid_tracks: Bool) -> Braking {
  claim match result {
    :clear(at) => plan == at and not has_invalid_tracks
    :clear_of_valid_tracks(at) => plan == at and has_invalid_tracks
    :none_clear => plan is none
  }

  at = plan else return :none_clear
  if has_invalid_tracks { :clear_of_valid_tracks(at) } else { :clear(at) }
}
