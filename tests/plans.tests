import contact { BrakingPlan, Braking, assess }
import random
import ./compare { plan_matches }
import ./plain { clearance, drive }
import ./scenarios { Scenario, any_plan, any_scenario, round_plan, round_scenario }

fn braking_in(scenario: Scenario, plans: [BrakingPlan]) -> Braking {
  assess(
    scenario.shuttle,
    scenario.tracks,
    [scenario.path],
    plans,
    scenario.settings,
  ).paths[0].braking
}

// The nearest that any enlarged box gets to the shuttle, at the plain simulation's ticks.
fn least_clearance(scenario: Scenario, plan: BrakingPlan) -> F64 {
  var least = F64.infinity()
  for snapshot in drive(scenario.shuttle, scenario.path, plan, scenario.settings.horizon) {
    for track in scenario.tracks {
      least = min(least, clearance(snapshot.shuttle, track, scenario.settings, snapshot.time))
    }
  }

  least
}

test "a clear plan touches nothing in the plain simulation" (seed: u64) {
  var rng = random.new(seed)
  var scenario = any_scenario(edit rng, 2)
  plan = any_plan(edit rng)

  // The margin is made as wide as it can be with the plan still clear, so nothing is left to spare.
  var clear = 0.0, blocked = 200.0
  for _ in 0..30 {
    scenario.settings.margin = (clear + blocked) / 2.0
    if braking_in(scenario, [plan]) == :clear(0) {
      clear = scenario.settings.margin
    } else {
      blocked = scenario.settings.margin
    }
  }

  scenario.settings.margin = clear
  if braking_in(scenario, [plan]) == :clear(0) { expect least_clearance(scenario, plan) > 0.0 }
}

test "a plan is refused only if something comes close" (seed: u64) {
  var rng = random.new(seed)
  var scenario = any_scenario(edit rng, 2)
  plan = any_plan(edit rng)

  // The ticks would miss a heading that's held for no time, and the package rightly doesn't.
  scenario.path.moves.retain(move => move.duration > 0s)
  for edit move in scenario.path.moves { move.duration = move.duration.round_up(2ms) }

  // Boxes here close at under 40 m/s, so 4 cm allows for a tick, and 1 cm is the package's own.
  while least_clearance(scenario, plan) > 0.05 and scenario.settings.margin < 30.0 {
    expect braking_in(scenario, [plan]) == :clear(0)
    scenario.settings.margin += least_clearance(scenario, plan) * 0.7
  }
}

test "the chosen plan is the gentlest of those that are clear on their own" (seed: u64) {
  var rng = random.new(seed)
  scenario = any_scenario(edit rng, rng.below(40))
  plans = List.filled_by(rng.below(20), _ => any_plan(edit rng))

  var best: Int? = none
  for at, plan in plans {
    if braking_in(scenario, [plan]) != :clear(0) { continue }

    rival = plans[best else at]
    is_later = plan.deceleration == rival.deceleration and plan.delay > rival.delay
    if best is none or plan.deceleration < rival.deceleration or is_later { best = at }
  }

  expect braking_in(scenario, plans) == if best is some(at) { :clear(at) } else { :none_clear }
}

// The least margin that blocks a plan is where the two versions would disagree first.
fn turns_where_the_plain_version_does(take scenario: Scenario, plan: BrakingPlan) -> Bool {
  var clear = 0.0, blocked = 200.0
  for _ in 0..24 {
    scenario.settings.margin = (clear + blocked) / 2.0
    if braking_in(scenario, [plan]) == :clear(0) {
      clear = scenario.settings.margin
    } else {
      blocked = scenario.settings.margin
    }
  }

  [clear, blocked].all(margin => {
    edge = Scenario { ..scenario, settings: contact.Settings { ..scenario.settings, margin } }
    plan_matches(edge, plan, braking_in(edge, [plan]) == :clear(0))
  })
}

test "a plan stops being clear where the plain version says so" (seed: u64) {
  var rng = random.new(seed)
  expect turns_where_the_plain_version_does(any_scenario(edit rng, 2), any_plan(edit rng))
}

test "it does so too on a path that keeps crossing the cap" (seed: u64) {
  var rng = random.new(seed)
  var scenario = any_scenario(edit rng, 2)
  plan = any_plan(edit rng)
  scenario.path.moves = List.filled_by(100, n => {
    speed =
      max(0.0, 9.0 - plan.deceleration * F64(n) / 20.0 + scenarios.between(edit rng, -1.0, 1.0))
    contact.Move { heading: scenarios.between(edit rng, -0.5, 0.5), speed, duration: 50ms }
  })

  expect turns_where_the_plain_version_does(scenario, plan)
}

test "the two versions agree on round numbers, where exact ties are common" (seed: u64) {
  var rng = random.new(seed)
  for _ in 0..20 {
    (scenario, plan) = (round_scenario(edit rng, 1), round_plan(edit rng))
    expect plan_matches(scenario, plan, braking_in(scenario, [plan]) == :clear(0))
  }
}
