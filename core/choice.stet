// Chooses the gentlest braking plan that stays clear.

import ./braking { BrakingPlan, simulate_braking }
import ./paths { Leg }
import ./scene { Scene }

// The number is a position in the caller's list of plans.
pub type Braking =
  | clear(Int)                  // This is the gentlest plan that touches nothing.
  | clear_of_valid_tracks(Int)  // The same, but there are invalid tracks, which may be anywhere.
  | none_clear                  // Every listed plan touches something, or none was listed.

// Returns the plans' positions, gentlest first: by the least deceleration, then by the longest
// delay, and then as they were listed.
fn gentlest_first(plans: [BrakingPlan]) -> List<Int> {
  var order = List.filled_by(plans.size, at => at)
  order.sort_by(at => (plans[at].deceleration, -plans[at].delay))
  order
}

spec fn is_gentler(a: BrakingPlan, b: BrakingPlan) -> Bool {
  a.deceleration < b.deceleration or (a.deceleration == b.deceleration and a.delay > b.delay)
}

fn stays_clear(scene: Scene, path: [Leg], plan: BrakingPlan, horizon: Duration) -> Bool {
  scene.is_clear(simulate_braking(path, plan, horizon))
}

// Returns the position of the gentlest plan that stays clear along a path.
pub fn gentlest_clear(scene: Scene, path: [Leg], plans: [BrakingPlan], horizon: Duration) -> Int? {
  claim if result is some(at) {
    0 <= at < plans.size and stays_clear(scene, path, plans[at], horizon)
  }

  claim every plan in plans {
    if stays_clear(scene, path, plan, horizon) {
      result is some(at) and not is_gentler(plan, plans[at])
    }
  }

  for at in gentlest_first(plans) {
    if stays_clear(scene, path, plans[at], horizon) { return at }
  }

  none
}

pub fn verdict(plan: Int?, has_invalid_tracks: Bool) -> Braking {
  claim match result {
    :clear(at) => plan == at and not has_invalid_tracks
    :clear_of_valid_tracks(at) => plan == at and has_invalid_tracks
    :none_clear => plan is none
  }

  at = plan else return :none_clear
  if has_invalid_tracks { :clear_of_valid_tracks(at) } else { :clear(at) }
}
