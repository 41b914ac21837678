// Advises one of the plans, from what each would hit.

import ./braking { BrakingPlan }
import ./hits { Outcome }

// It's the first of these that applies. The number is a position in the caller's list of plans.
pub type Advice =
  | clear(Int)    // This is the gentlest plan that touches nothing.
  | struck(Int)   // This is the gentlest plan whose strike speed is zero.
  | strikes(Int)  // This plan has the lowest strike speed. A tie goes to the hardest braking.
  // The same three, but there are invalid tracks, which may be anywhere.
  | clear_of_valid_tracks(Int)
  | struck_among_valid_tracks(Int)
  | strikes_among_valid_tracks(Int)
  | no_plans

// The position of the plan that's advised, whatever the kind of advice.
pub fn Advice.plan(self) -> Int? {
  match self {
    :clear(at) | :struck(at) | :strikes(at) => at
    :clear_of_valid_tracks(at) | :struck_among_valid_tracks(at) | :strikes_among_valid_tracks(at) =>
      at
    :no_plans => none
  }
}

// `order` has the plans' positions, gentlest first.
pub fn gentlest_clear(outcomes: [Outcome], order: [Int]) -> Int? {
  order.first_where(at => outcomes[at].hits.is_empty())
}

pub fn advice_on(
  plans: [BrakingPlan],
  outcomes: [Outcome],
  order: [Int],
  has_invalid_tracks: Bool,
) -> Advice {
  if gentlest_clear(outcomes, order) is some(at) {
    return if has_invalid_tracks { :clear_of_valid_tracks(at) } else { :clear(at) }
  }

  if order.first_where(at => outcomes[at].strike_speed() == 0.0) is some(at) {
    return if has_invalid_tracks { :struck_among_valid_tracks(at) } else { :struck(at) }
  }

  at = slowest_strike(plans, outcomes) else return :no_plans
  if has_invalid_tracks { :strikes_among_valid_tracks(at) } else { :strikes(at) }
}

// A tie goes to the greatest deceleration, then the shortest delay, and then the first listed.
fn slowest_strike(plans: [BrakingPlan], outcomes: [Outcome]) -> Int? {
  List
    .filled_by(
      plans.size,
      at => (outcomes[at].strike_speed(), -plans[at].deceleration, plans[at].delay),
    )
    .find_min_by(key => key)
}
