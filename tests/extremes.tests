// Scenarios whose numbers are at the edges of what's valid, where an overflow could hide a contact.

import contact { BrakingPlan, Braking, Move, Path, Settings, Shuttle, Track, Vector, assess }
import random { Rng }
import ./compare { first_touch, legs_under, plain_touches }
import ./plain { contact_times, direction }
import ./scenarios { Scenario, any_plan, any_plans, any_scenario, between, stamp_ahead }

const amounts: [F64] = [0.0, -0.0, 5e-324, 1e-40, 1e-9, 1.0, 7.0, 1e9]
const longest = (1 << 60) * 1us
const times: [Duration] = [0s, 1us, 3s, 1000h, longest]

fn amount(edit rng: Rng) -> F64 { amounts[rng.below(amounts.size)] }

fn number(edit rng: Rng) -> F64 {
  if rng.chance(0.5) { amount(edit rng) } else { -amount(edit rng) }
}

fn vector(edit rng: Rng) -> Vector { Vector { x: number(edit rng), y: number(edit rng) } }

fn time(edit rng: Rng) -> Duration { times[rng.below(times.size)] }

fn extreme_scenario(edit rng: Rng) -> Scenario {
  tracks = List.filled_by(5, id => Track {
    id: u64(id),
    center: vector(edit rng),
    heading: number(edit rng),
    length: amount(edit rng),
    width: amount(edit rng),
    velocity: vector(edit rng),
    speed_error: amount(edit rng),
    age: time(edit rng),
    sideways_error: amount(edit rng),
  })

  moves = List.filled_by(4, n => Move {
    heading: number(edit rng),
    speed: number(edit rng),
    duration: if n == 3 { longest } else { time(edit rng) },
  })

  Scenario {
    shuttle: Shuttle {
      center: vector(edit rng),
      heading: number(edit rng),
      length: amount(edit rng),
      width: amount(edit rng),
    },
    tracks,
    path: Path { moves },
    settings: Settings {
      horizon: time(edit rng),
      margin: amount(edit rng),
      margin_growth: amount(edit rng),
    },
  }
}

fn finds_every_contact(seed: u64, is_ahead: Bool = false) -> Bool {
  var rng = random.new(seed)
  var scenario = extreme_scenario(edit rng)
  if is_ahead { stamp_ahead(edit rng, edit scenario) }
  report = scenario.assessed([])
  report.invalid.is_empty() and scenario.tracks.all(track => {
    exact =
      contact_times(scenario.shuttle, scenario.path, track, scenario.settings) else return true
    report.paths[0].contacts.any(found => {
      found.id == track.id
        and found.begins.float_seconds() <= exact.begins * (1.0 + 1e-6) + 1e-6
        and found.ends.float_seconds() >= exact.ends * (1.0 - 1e-6) - 1e-6
        and found.begins <= found.ends <= scenario.settings.horizon
    })
  })
}

test "no contact is lost at the edges of the valid range" (seed: u64) {
  expect finds_every_contact(seed)
}

test "no contact is lost at the edges of the valid range if its track is stamped ahead" (
  seed: u64,
) {
  expect finds_every_contact(seed, is_ahead: true)
}

test "a touch of 3 microseconds is found in a move of 1000 hours" {
  expect finds_every_contact(6094847782088498661)
}

test "a fast move of a microsecond, 1000 hours from now, doesn't shorten a contact" {
  expect finds_every_contact(342806891344167884)
}

test "no plan is clear of a box that keeps the shuttle inside it" (seed: u64) {
  var rng = random.new(seed)
  var scenario = extreme_scenario(edit rng)
  plan = BrakingPlan { deceleration: amount(edit rng), delay: time(edit rng) }

  // It starts a kilometer away, and then grows faster than the shuttle can flee.
  scenario.shuttle.center = Vector.zero()
  scenario.settings.horizon = max(scenario.settings.horizon, 3s)
  for edit move in scenario.path.moves { move.speed /= 2.0 }
  track = Track {
    ..scenario.tracks[0],
    center: Vector { x: 1000.0, y: 0.0 },
    velocity: Vector.zero(),
    speed_error: 1e9,
    sideways_error: none,
  }

  report = assess(scenario.shuttle, [track], [scenario.path], [plan], scenario.settings)
  expect report.paths[0].braking == :none_clear
}

test "no plan is clear of what the plain simulation touches, at the edges of the valid range" (
  seed: u64,
) {
  var rng = random.new(seed)
  var scenario = extreme_scenario(edit rng)
  plan = BrakingPlan { deceleration: amount(edit rng), delay: time(edit rng) }
  for track in scenario.tracks.take() {
    scenario.tracks = [track]
    report = scenario.assessed([plan])
    expect report.paths[0].braking == :none_clear or not plain_touches(scenario, plan, -1.0)
  }
}

test "no hit is lost or out of range, at the edges of the valid range" (seed: u64) {
  var rng = random.new(seed)
  scenario = extreme_scenario(edit rng)
  plan = BrakingPlan { deceleration: amount(edit rng), delay: time(edit rng) }
  path = scenario.path_advice([plan])
  expect [path.report] == scenario.assessed([plan]).paths

  (hits, legs) = (path.outcomes[0].hits, legs_under(scenario, plan))
  fastest = scenario.path.moves.map(move => move.speed.abs()).max() else 0.0
  expect hits.all(
    hit => hit.time <= scenario.settings.horizon and 0.0 <= hit.strike_speed <= fastest
  )
  for track in scenario.tracks {
    latest = first_touch(scenario, legs, track, -1.0) else continue
    expect hits.any(
      hit => hit.id == track.id and hit.time.float_seconds() <= latest * (1.0 + 1e-15) + 1e-6
    )
  }
}

// Rounds each speed and the deceleration to a whole number of some unit, which is then exact.
fn braking_in_units(scenario: Scenario, plan: BrakingPlan, unit: F64) -> Braking {
  moves = scenario.path.moves.map(move => Move { ..move, speed: move.speed.round() * unit })
  scaled = BrakingPlan { ..plan, deceleration: plan.deceleration.round() * unit }
  Scenario { ..scenario, path: Path { moves } }.braking([scaled])
}

// At these speeds it gets nowhere, but their ratios still say when it turns.
test "a braking shuttle turns at the same times however small its speeds are" (seed: u64) {
  var rng = random.new(seed)
  var scenario = any_scenario(edit rng, 8)
  plan = any_plan(edit rng)
  for track in scenario.tracks.take() {
    // It passes close by at some time, so that the shuttle's heading then decides the answer.
    place = direction(between(edit rng, 0.0, 7.0)).scale(scenario.shuttle.length / 2.0)
    center = scenario.shuttle.center + place - track.velocity.scale(between(edit rng, 0.0, 3.0))
    scenario.tracks = [
      Track { ..track, center, length: 0.0, width: 0.0, speed_error: 0.0, age: 0s },
    ]
    unit = 5e-324 * 2.0.powi(if rng.chance(0.2) { 0 } else { rng.below(1024) })
    expect braking_in_units(scenario, plan, unit) == braking_in_units(scenario, plan, 2.0.powi(-40))
  }
}

fn flip_zero(edit x: F64) {
  if x == 0.0 { x = -x }
}

fn flip_zeros(edit scenario: Scenario) {
  flip_zero(edit scenario.shuttle.heading)
  flip_zero(edit scenario.shuttle.length)
  flip_zero(edit scenario.shuttle.width)
  flip_zero(edit scenario.settings.margin)
  flip_zero(edit scenario.settings.margin_growth)
  for edit move in scenario.path.moves {
    flip_zero(edit move.heading)
    flip_zero(edit move.speed)
  }

  for edit track in scenario.tracks {
    flip_zero(edit track.heading)
    flip_zero(edit track.length)
    flip_zero(edit track.width)
    flip_zero(edit track.velocity.x)
    flip_zero(edit track.velocity.y)
    flip_zero(edit track.speed_error)
    if edit track.sideways_error is some(error) { flip_zero(edit error) }
  }
}

test "the sign of a zero never changes an answer" (seed: u64, is_extreme: Bool) {
  var rng = random.new(seed)
  var scenario = if is_extreme { extreme_scenario(edit rng) } else { any_scenario(edit rng, 8) }
  var plans = any_plans(edit rng, 4)
  before = scenario.assessed(plans)
  advised = scenario.advised(plans)

  flip_zeros(edit scenario)
  for edit plan in plans { flip_zero(edit plan.deceleration) }
  expect scenario.assessed(plans) == before
  expect scenario.advised(plans) == advised
}
