import contact { BrakingPlan }
import random
import ./compare { plan_matches }
import ./halving { Graze }
import ./plain { clearance, drive }
import ./scenarios { Scenario, any_plan, any_plans, any_scenario, round_plan, round_scenario }

// The nearest that any enlarged box gets to the shuttle, at the plain simulation's ticks.
fn least_clearance(scenario: Scenario, plan: BrakingPlan) -> F64 {
  var least = F64.infinity()
  for snapshot in drive(scenario.shuttle, scenario.path, plan, scenario.settings.horizon) {
    for track in scenario.tracks {
      least = min(least, clearance(snapshot.shuttle, track, scenario.settings, snapshot.time))
    }
  }

  least
}

// The margins on either side of the least one that blocks a plan.
fn margins_at_graze(scenario: Scenario, plan: BrakingPlan, halvings: Size) -> Graze {
  Graze { clear: 0.0, touching: 200.0 }.narrowed(
    halvings,
    margin => scenario.with_margin(margin).braking([plan]) == :clear(0),
  )
}

test "a clear plan touches nothing in the plain simulation" (seed: u64) {
  var rng = random.new(seed)
  (scenario, plan) = (any_scenario(edit rng, 2), any_plan(edit rng))

  // The margin is made as wide as it can be with the plan still clear, so nothing is left to spare.
  widest = scenario.with_margin(margins_at_graze(scenario, plan, 30).clear)
  if widest.braking([plan]) == :clear(0) { expect least_clearance(widest, plan) > 0.0 }
}

test "a plan is refused only if something comes close" (seed: u64) {
  var rng = random.new(seed)
  var scenario = any_scenario(edit rng, 2)
  plan = any_plan(edit rng)

  // The ticks would miss a heading that's held for no time, and the package rightly doesn't.
  scenario.path.moves.retain(move => move.duration > 0s)
  for edit move in scenario.path.moves { move.duration = move.duration.round_up(2ms) }

  // Boxes here close at under 40 m/s, so 4 cm allows for a tick, and 1 cm is the package's own.
  while least_clearance(scenario, plan) > 0.05 and scenario.settings.margin < 30.0 {
    expect scenario.braking([plan]) == :clear(0)
    scenario.settings.margin += least_clearance(scenario, plan) * 0.7
  }
}

test "the chosen plan is the gentlest of those that are clear on their own" (seed: u64) {
  var rng = random.new(seed)
  scenario = any_scenario(edit rng, rng.below(40))
  plans = any_plans(edit rng, rng.below(20))

  var best: Int? = none
  for at, plan in plans {
    if scenario.braking([plan]) != :clear(0) { continue }

    rival = plans[best else at]
    is_later = plan.deceleration == rival.deceleration and plan.delay > rival.delay
    if best is none or plan.deceleration < rival.deceleration or is_later { best = at }
  }

  expect scenario.braking(plans) == if best is some(at) { :clear(at) } else { :none_clear }
}

// The least margin that blocks a plan is where the two versions would disagree first.
fn turns_where_the_plain_version_does(scenario: Scenario, plan: BrakingPlan) -> Bool {
  margins = margins_at_graze(scenario, plan, 24)
  [margins.clear, margins.touching].all(margin => {
    edge = scenario.with_margin(margin)
    plan_matches(edge, plan, edge.braking([plan]) == :clear(0))
  })
}

test "a plan stops being clear where the plain version says so" (seed: u64) {
  var rng = random.new(seed)
  expect turns_where_the_plain_version_does(any_scenario(edit rng, 2), any_plan(edit rng))
}

test "on a path that keeps crossing the cap, a plan stops being clear as in the plain version" (
  seed: u64,
) {
  var rng = random.new(seed)
  var scenario = any_scenario(edit rng, 2)
  plan = any_plan(edit rng)
  scenario.path.moves = List.filled_by(100, n => {
    speed =
      max(0.0, 9.0 - plan.deceleration * F64(n) / 20.0 + scenarios.between(edit rng, -1.0, 1.0))
    contact.Move { heading: scenarios.between(edit rng, -0.5, 0.5), speed, duration: 50ms }
  })

  expect turns_where_the_plain_version_does(scenario, plan)
}

test "a plan is clear as in the plain version on round numbers, where ties are common" (seed: u64) {
  var rng = random.new(seed)
  for _ in 0..20 {
    (scenario, plan) = (round_scenario(edit rng, 1), round_plan(edit rng))
    expect plan_matches(scenario, plan, scenario.braking([plan]) == :clear(0))
  }
}
