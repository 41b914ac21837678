// Advises one of the plans, from what each would hit.

part proofs/advice

import ./choice { Braking }
import ./hits { Outcome }
import ./plans { BrakingPlan, is_preferred, is_valid_plan }
import ./setup { Setup }

// It's the first of these that applies. The number is a position in the caller's list of plans.
pub type Advice =
  | clear(Int)    // This is the gentlest plan that touches nothing.
  | struck(Int)   // This is the gentlest plan whose strike speed is zero.
  | strikes(Int)  // This plan has the lowest strike speeds, compared from the greatest down.
  // The same three, but there are invalid tracks, which may be anywhere.
  | clear_of_valid_tracks(Int)
  | struck_among_valid_tracks(Int)
  | strikes_among_valid_tracks(Int)
  | no_plans

// The position of the plan that's advised, whatever the kind of advice.
pub fn Advice.plan(self) -> Int? {
  match self {
    :clear(at) | :struck(at) | :strikes(at) => at
    :clear_of_valid_tracks(at) | :struck_among_valid_tracks(at) | :strikes_among_valid_tracks(at) =>
      at
    :no_plans => none
  }
}

// What `assess` says, where this is the advice.
pub fn braking_under(advice: Advice) -> Braking {
  match advice {
    :clear(at) => :clear(at)
    :clear_of_valid_tracks(at) => :clear_of_valid_tracks(at)
    :struck(_) | :struck_among_valid_tracks(_) => :none_clear
    :strikes(_) | :strikes_among_valid_tracks(_) | :no_plans => :none_clear
  }
}

// Whether it's the first kind of advice that applies, and names the right plan.
pub spec fn is_advice_on(
  advice: Advice,
  plans: [BrakingPlan],
  outcomes: [Outcome],
  has_invalid_tracks: Bool,
) -> Bool {
  outcomes.size == plans.size and match advice {
    :clear(at) => not has_invalid_tracks and is_gentlest_clear(at, plans, outcomes)
    :struck(at) => not has_invalid_tracks and is_gentlest_struck(at, plans, outcomes)
    :strikes(at) => not has_invalid_tracks and is_slowest_strike(at, plans, outcomes)
    :clear_of_valid_tracks(at) => has_invalid_tracks and is_gentlest_clear(at, plans, outcomes)
    :struck_among_valid_tracks(at) => has_invalid_tracks and is_gentlest_struck(at, plans, outcomes)
    :strikes_among_valid_tracks(at) => has_invalid_tracks and is_slowest_strike(at, plans, outcomes)
    :no_plans => plans.size == 0
  }
}

spec fn is_gentlest_clear(best: Int, plans: [BrakingPlan], outcomes: [Outcome]) -> Bool {
  0 <= best < plans.size == outcomes.size
    and outcomes[best].hits.size == 0
    and every at, outcome in outcomes { outcome.hits.size > 0 or not is_preferred(plans, at, best) }
}

spec fn is_gentlest_struck(best: Int, plans: [BrakingPlan], outcomes: [Outcome]) -> Bool {
  0 <= best < plans.size == outcomes.size
    and outcomes[best].strike_speed() == 0.0
    and every at, outcome in outcomes {
      outcome.hits.size > 0 and (outcome.strike_speed() > 0.0 or not is_preferred(plans, at, best))
    }
}

spec fn is_slowest_strike(best: Int, plans: [BrakingPlan], outcomes: [Outcome]) -> Bool {
  0 <= best < plans.size == outcomes.size
    and outcomes[best].strike_speed() > 0.0
    and every at, outcome in outcomes {
      outcomes[best].strike_speed() <= outcome.strike_speed()
        and not strikes_slower(outcome, outcomes[best])
        and (strikes_slower(outcomes[best], outcome) or wins_tie(plans, best, at))
    }
}

// Whether `a` has the lower strike speed where two plans' first differ, from the greatest down. A
// plan that has run out of hits counts zero.
pub spec fn strikes_slower(a: Outcome, b: Outcome) -> Bool {
  (ours, theirs) = (ranked_speeds(a), ranked_speeds(b))
  any n in 0..theirs.size {
    (ours.get(n) else 0.0) < theirs[n] and every m in 0..n { (ours.get(m) else 0.0) == theirs[m] }
  }
}

spec fn ranked_speeds(outcome: Outcome) -> [F64] {
  outcome.hits.map(hit => hit.strike_speed).filter(speed => speed > 0.0).sorted_by(speed => -speed)
}

spec fn wins_tie(plans: [BrakingPlan], a: Int, b: Int) -> Bool {
  require 0 <= a < plans.size, 0 <= b < plans.size

  if plans[a].deceleration != plans[b].deceleration {
    return plans[a].deceleration > plans[b].deceleration
  }

  if plans[a].delay != plans[b].delay { plans[a].delay < plans[b].delay } else { a <= b }
}

pub fn advice_on(outcomes: [Outcome], setup: Setup) -> Advice {
  proved require outcomes.size == setup.plans.size
  claim is_advice_on(result, setup.plans, outcomes, setup.has_invalid_tracks)

  has_invalid_tracks = setup.has_invalid_tracks
  if setup.order.first_where(at => outcomes[at].hits.is_empty()) is some(at) {
    return if has_invalid_tracks { :clear_of_valid_tracks(at) } else { :clear(at) }
  }

  if setup.order.first_where(at => outcomes[at].strike_speed() == 0.0) is some(at) {
    return if has_invalid_tracks { :struck_among_valid_tracks(at) } else { :struck(at) }
  }

  at = slowest_strike(setup.plans, outcomes) else return :no_plans
  if has_invalid_tracks { :strikes_among_valid_tracks(at) } else { :strikes(at) }
}

// Every hit counts, so that one which no plan can avoid doesn't hide the others. A tie goes to the
// greatest deceleration, then the shortest delay, and then the first listed.
fn slowest_strike(plans: [BrakingPlan], outcomes: [Outcome]) -> Int? {
  proved require outcomes.size == plans.size, every plan in plans { is_valid_plan(plan) }
  proved require every outcome in outcomes { outcome.strike_speed() > 0.0 }
  claim if result is some(best) {
    is_slowest_strike(best, plans, outcomes)
  } else {
    plans.size == 0
  }

  keys = List.filled_by(
    plans.size,
    at => (strike_speeds(outcomes[at]), -plans[at].deceleration, plans[at].delay),
  )
  prove every key in keys {
    every speed in key.0 { speed > 0.0 }
  }

  best = try keys.find_min_by(key => key)
  prove every at in 0..plans.size { not keys[at].0 < keys[best].0 }
  prove every at in 0..plans.size { keys[best].0 < keys[at].0 or wins_tie(plans, best, at) }
  prove every at, outcome in outcomes {
    outcomes[best].strike_speed() <= outcome.strike_speed()
      and not strikes_slower(outcome, outcomes[best])
      and (strikes_slower(outcomes[best], outcome) or wins_tie(plans, best, at))
  } by {
    lists_compare_as_speeds(outcome, outcomes[best], keys[at].0, keys[best].0)
    lists_compare_as_speeds(outcomes[best], outcome, keys[best].0, keys[at].0)
  }

  best
}

// The greatest is first. Zeros are left out, so that they count as hits that a plan doesn't have.
fn strike_speeds(outcome: Outcome) -> List<F64> {
  claim identical(result, ranked_speeds(outcome))
  claim every speed in result { speed > 0.0 }

  var speeds = outcome.hits.map(hit => hit.strike_speed)
  speeds.retain(speed => speed > 0.0)
  speeds.sort_by(speed => -speed)
  speeds
}
