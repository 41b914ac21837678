import contact { BrakingPlan, Hit, Move, Track, assess }
import math { pi }
import random { Rng }
import vectors { vec2 }
import ./compare { hits_match }
import ./plain { clearance, direction, drive }
import ./plain_hits { plain_advice }
import ./scenarios {
  Scenario, any_plan, any_plans, any_scenario, overtaking_scenario, round_plan, round_scenario,
}

// Its tracks start three times as close, so that more of them are hits.
fn tight_scenario(edit rng: Rng, track_count: Size) -> Scenario {
  var scenario = any_scenario(edit rng, track_count)
  for edit track in scenario.tracks {
    track.center = scenario.shuttle.center.mix(track.center, 1.0 / 3.0)
  }

  scenario
}

fn expect_plain_hits(scenario: Scenario, plans: [BrakingPlan]) {
  for at, outcome in scenario.path_advice(plans).outcomes {
    expect hits_match(scenario, plans[at], outcome.hits)
  }
}

test "each plan's hits match the plain version" (seed: u64) {
  var rng = random.new(seed)
  expect_plain_hits(tight_scenario(edit rng, rng.below(20)), any_plans(edit rng, 3))
}

test "hits match the plain version on round numbers, where many are at a turn" (seed: u64) {
  var rng = random.new(seed)
  expect_plain_hits(round_scenario(edit rng, 10), List.filled_by(6, _ => round_plan(edit rng)))
}

test "hits match the plain version when tracks overtake and are then caught up" (seed: u64) {
  var rng = random.new(seed)
  expect_plain_hits(overtaking_scenario(edit rng, 8), any_plans(edit rng, 3))
}

// This only watches the shuttle move, and knows nothing of which speeds count toward a strike.
test "a plan that drives into a slower track ahead strikes it at that speed or more" (seed: u64) {
  var rng = random.new(seed)
  (scenario, plan) = (overtaking_scenario(edit rng, 3), any_plan(edit rng))
  hits = scenario.path_advice([plan]).outcomes[0].hits
  ticks = drive(scenario.shuttle, scenario.path, plan, scenario.settings.horizon)
  for n in 1..ticks.size by 20 {
    (before, after) = (ticks[n - 1], ticks[n])
    if before.shuttle.heading != after.shuttle.heading { continue }

    // The ticks are good to 0.5 mm, and to 0.01 m/s.
    ahead = direction(before.shuttle.heading)
    speed = (after.shuttle.center - before.shuttle.center).dot(ahead) / 0.001 - 0.01
    for track in scenario.tracks.filter(track => 0.0 < track.velocity.dot(ahead) < speed) {
      place = track.center + track.velocity.scale(before.time) - before.shuttle.center
      depth = -clearance(before.shuttle, track, scenario.settings, before.time)
      if place.dot(ahead) > 0.02 and depth > 0.001 {
        expect hits.any(hit => hit.id == track.id and hit.strike_speed >= speed)
      }
    }
  }
}

test "the comparison with the plain version notices a hit that's lost, late, early or wrongly described" {
  var rng = random.new(1)
  (scenario, plan) = (tight_scenario(edit rng, 40), BrakingPlan { deceleration: 1.0, delay: 0s })
  var hits = copy scenario.path_advice([plan]).outcomes[0].hits
  expect hits_match(scenario, plan, hits)
  expect not hits_match(scenario, plan, hits[1..])

  last = hits[hits.size - 1]
  hits[hits.size - 1] = each(
    Hit { ..last, time: last.time + 10ms },
    Hit { ..last, time: last.time - 20ms },
    Hit { ..last, is_from_behind: not last.is_from_behind },
    Hit { ..last, strike_speed: last.strike_speed + 0.001 },
  )
  expect not hits_match(scenario, plan, hits)
}

test "a plan has no hits just when assess finds it clear, and the reports are equal" (seed: u64) {
  var rng = random.new(seed)
  scenario = any_scenario(edit rng, rng.below(30))
  plans = any_plans(edit rng, rng.below(20))
  path = scenario.path_advice(plans)
  expect [path.report] == scenario.assessed(plans).paths
  for at, plan in plans {
    alone = scenario.assessed([plan]).paths[0]
    expect path.outcomes[at].hits.is_empty() == (alone.braking == :clear(0))
    for contact in alone.contacts.filter(contact => contact.begins <= plan.delay) {
      expect path.outcomes[at].hits.any(hit => (hit.id, hit.time) == (contact.id, contact.begins))
    }
  }
}

test "the advice is the plain version's, and an invalid track doesn't change the plan" (
  seed: u64,
  is_round: Bool,
) {
  var rng = random.new(seed)
  count = rng.between(1, 6)
  var scenario = if is_round {
    round_scenario(edit rng, count)
  } else {
    tight_scenario(edit rng, count)
  }

  plans = List.filled_by(rng.below(12), _ => round_plan(edit rng))
  path = scenario.path_advice(plans)
  expect path.advice == plain_advice(plans, path.outcomes)

  scenario.tracks.insert(rng.below(count), Track { ..scenario.tracks[0], width: -1.0 })
  unsure = scenario.path_advice(plans)
  expect unsure.outcomes == path.outcomes and unsure.advice.plan() == path.advice.plan()
  expect unsure.advice is not (:clear(_) | :struck(_) | :strikes(_))
}

test "a post that every plan strikes at full speed doesn't change which strikes slowest" (
  seed: u64,
) {
  var rng = random.new(seed)
  var scenario = tight_scenario(edit rng, rng.between(1, 12))
  scenario.path.moves.insert(0, Move {
    heading: scenario.shuttle.heading,
    speed: 14.0,
    duration: 1ms,
  })

  plans = any_plans(edit rng, 6)
  before = scenario.path_advice(plans).advice

  post = Track { ..scenario.tracks[0], center: scenario.shuttle.center, velocity: vec2(0.0, 0.0) }
  scenario.tracks.push(post)
  if before is :strikes(_) { expect scenario.path_advice(plans).advice == before }
}

test "a move that's reached right at the horizon has its speed then, in both versions" {
  var rng = random.new(1)
  var scenario = round_scenario(edit rng, 1)
  (scenario.settings.horizon, scenario.tracks[0].center) = (1s, vec2(1.5, 1.5))
  scenario.path.moves = [
    Move { heading: 0.0, speed: 2.0, duration: 750ms },
    Move { heading: pi / 2.0, speed: 4.0, duration: 1s },
  ]

  plan = BrakingPlan { deceleration: 1.0, delay: 0s }
  hits = scenario.path_advice([plan]).outcomes[0].hits
  expect hits == [Hit { id: 0, time: 1s, is_from_behind: false, strike_speed: 1.0 }]
  expect hits_match(scenario, plan, hits)
}
