// Chooses the gentlest braking plan that stays clear.

import ./braking { BrakingPlan, Timing }
import ./contacts { Touch }
import ./course { HalfSize, Stretch }
import ./nearby { Surroundings }
import ./trial { find_blocker }

// The number is a position in the caller's list of plans.
pub type Braking =
  | clear(Int)                  // This is the gentlest plan that touches nothing.
  | clear_of_valid_tracks(Int)  // The same, but there are invalid tracks, which may be anywhere.
  | none_clear                  // Every listed plan touches something, or none was listed.

// Returns the plans' positions, gentlest first: by the least deceleration, then by the longest
// delay, and then as they were listed.
pub fn gentlest_first(plans: [BrakingPlan]) -> List<Int> {
  var order = List.filled_by(plans.size, at => at)
  order.sort_by(at => (plans[at].deceleration, -plans[at].delay))
  order
}

spec fn is_gentler(a: BrakingPlan, b: BrakingPlan) -> Bool {
  a.deceleration < b.deceleration or (a.deceleration == b.deceleration and a.delay > b.delay)
}

// Returns the position of the gentlest plan that stays clear along a path.
pub fn gentlest_clear(
  around: Surroundings,
  course: [Stretch],
  size: HalfSize,
  threat: Touch?,
  plans: [BrakingPlan],
  order: [Int],
  horizon: Duration,
  edit timings: List<Timing>,
) -> Int? {
  var suspect = threat?.track
  for at in order {
    delay = plans[at].delay
    if threat is some(first) and first.begins < delay.micros() { continue }
    if delay >= horizon {
      if threat is none { return at }
      continue
    }

    suspect = find_blocker(around, course, size, plans[at], horizon, suspect, edit timings)
    if suspect is none { return at }
  }

  none
}

pub fn verdict(plan: Int?, has_invalid_tracks: Bool) -> Braking {
  claim match result {
    :clear(at) => plan == at and not has_invalid_tracks
    :clear_of_valid_tracks(at) => plan == at and has_invalid_tracks
    :none_clear => plan is none
  }

  at = plan else return :none_clear
  if has_invalid_tracks { :clear_of_valid_tracks(at) } else { :clear(at) }
}
