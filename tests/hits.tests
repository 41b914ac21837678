import contact { BrakingPlan, Hit, Move, PathAdvice, Track, advise, assess }
import math { pi }
import random { Rng }
import vectors { vec2 }
import ./compare { hits_match }
import ./plain { clearance, direction, drive }
import ./plain_hits { advice_for }
import ./scenes { Scene, any_plan, any_scene, overtaking_scene, round_plan, round_scene }

fn advice_in(scene: Scene, plans: [BrakingPlan]) -> PathAdvice {
  advise(scene.shuttle, scene.tracks, [scene.path], plans, scene.settings).paths[0]
}

// Its tracks start three times as close, so that more of them are hits.
fn tight_scene(edit rng: Rng, track_count: Size) -> Scene {
  var scene = any_scene(edit rng, track_count)
  for edit track in scene.tracks {
    track.center = scene.shuttle.center.mix(track.center, 1.0 / 3.0)
  }

  scene
}

test "each plan's hits match the plain version" (seed: u64) {
  var rng = random.new(seed)
  scene = tight_scene(edit rng, rng.below(20))
  plans = List.filled_by(3, _ => any_plan(edit rng))
  for at, outcome in advice_in(scene, plans).outcomes {
    expect hits_match(scene, plans[at], outcome.hits)
  }
}

test "they match it on round numbers too, where many are at the moment of a turn" (seed: u64) {
  var rng = random.new(seed)
  scene = round_scene(edit rng, 10)
  plans = List.filled_by(6, _ => round_plan(edit rng))
  for at, outcome in advice_in(scene, plans).outcomes {
    expect hits_match(scene, plans[at], outcome.hits)
  }
}

test "they match it when tracks come up from behind, and the shuttle then catches them up" (
  seed: u64,
) {
  var rng = random.new(seed)
  scene = overtaking_scene(edit rng, 8)
  plans = List.filled_by(3, _ => any_plan(edit rng))
  for at, outcome in advice_in(scene, plans).outcomes {
    expect hits_match(scene, plans[at], outcome.hits)
  }
}

// This only watches the shuttle move, and knows nothing of which speeds count toward a strike.
test "a plan that drives into a slower track ahead strikes it at that speed or more" (seed: u64) {
  var rng = random.new(seed)
  (scene, plan) = (overtaking_scene(edit rng, 3), any_plan(edit rng))
  hits = advice_in(scene, [plan]).outcomes[0].hits
  ticks = drive(scene.shuttle, scene.path, plan, scene.settings.horizon)
  for n in 1..ticks.size by 20 {
    (before, after) = (ticks[n - 1], ticks[n])
    if before.shuttle.heading != after.shuttle.heading { continue }

    // The ticks are good to 0.5 mm, and to 0.01 m/s.
    ahead = direction(before.shuttle.heading)
    speed = (after.shuttle.center - before.shuttle.center).dot(ahead) / 0.001 - 0.01
    for track in scene.tracks.filter(track => 0.0 < track.velocity.dot(ahead) < speed) {
      place = track.center + track.velocity.scale(before.time) - before.shuttle.center
      depth = -clearance(before.shuttle, track, scene.settings, before.time)
      if place.dot(ahead) > 0.02 and depth > 0.001 {
        expect hits.any(hit => hit.id == track.id and hit.strike_speed >= speed)
      }
    }
  }
}

test "the comparison notices a hit that's lost, late, early or wrongly described" {
  var rng = random.new(1)
  (scene, plan) = (tight_scene(edit rng, 40), BrakingPlan { deceleration: 1.0, delay: 0s })
  var hits = copy advice_in(scene, [plan]).outcomes[0].hits
  expect hits_match(scene, plan, hits)
  expect not hits_match(scene, plan, hits[1..])

  last = hits[hits.size - 1]
  hits[hits.size - 1] = each(
    Hit { ..last, time: last.time + 10ms },
    Hit { ..last, time: last.time - 20ms },
    Hit { ..last, is_from_behind: not last.is_from_behind },
    Hit { ..last, strike_speed: last.strike_speed + 0.001 },
  )
  expect not hits_match(scene, plan, hits)
}

test "a plan has no hits just when assess finds it clear, and the reports are equal" (seed: u64) {
  var rng = random.new(seed)
  scene = any_scene(edit rng, rng.below(30))
  plans = List.filled_by(rng.below(20), _ => any_plan(edit rng))
  path = advice_in(scene, plans)
  expect [path.report]
    == assess(scene.shuttle, scene.tracks, [scene.path], plans, scene.settings).paths
  for at, plan in plans {
    alone = assess(scene.shuttle, scene.tracks, [scene.path], [plan], scene.settings).paths[0]
    expect path.outcomes[at].hits.is_empty() == (alone.braking == :clear(0))
    for contact in alone.contacts.filter(contact => contact.begins <= plan.delay) {
      expect path.outcomes[at].hits.any(hit => (hit.id, hit.time) == (contact.id, contact.begins))
    }
  }
}

test "the advice is the plain version's, and an invalid track doesn't change the plan" (
  seed: u64,
  is_round: Bool,
) {
  var rng = random.new(seed)
  count = rng.between(1, 6)
  var scene = if is_round { round_scene(edit rng, count) } else { tight_scene(edit rng, count) }
  plans = List.filled_by(rng.below(12), _ => round_plan(edit rng))
  path = advice_in(scene, plans)
  expect path.advice == advice_for(plans, path.outcomes)

  scene.tracks.insert(rng.below(count), Track { ..scene.tracks[0], width: -1.0 })
  unsure = advice_in(scene, plans)
  expect unsure.outcomes == path.outcomes and unsure.advice.plan() == path.advice.plan()
  expect unsure.advice is not (:clear(_) | :struck(_) | :strikes(_))
}

test "a post that every plan strikes at full speed doesn't change which strikes slowest" (
  seed: u64,
) {
  var rng = random.new(seed)
  var scene = tight_scene(edit rng, rng.between(1, 12))
  scene.path.moves.insert(0, Move { heading: scene.shuttle.heading, speed: 14.0, duration: 1ms })
  plans = List.filled_by(6, _ => any_plan(edit rng))
  before = advice_in(scene, plans).advice

  post = Track { ..scene.tracks[0], center: scene.shuttle.center, velocity: vec2(0.0, 0.0) }
  scene.tracks.push(post)
  if before is :strikes(_) { expect advice_in(scene, plans).advice == before }
}

test "a move that's reached right at the horizon has its speed then, in both versions" {
  var rng = random.new(1)
  var scene = round_scene(edit rng, 1)
  (scene.settings.horizon, scene.tracks[0].center) = (1s, vec2(1.5, 1.5))
  scene.path.moves = [
    Move { heading: 0.0, speed: 2.0, duration: 750ms },
    Move { heading: pi / 2.0, speed: 4.0, duration: 1s },
  ]

  plan = BrakingPlan { deceleration: 1.0, delay: 0s }
  hits = advice_in(scene, [plan]).outcomes[0].hits
  expect hits == [Hit { id: 0, time: 1s, is_from_behind: false, strike_speed: 1.0 }]
  expect hits_match(scene, plan, hits)
}
