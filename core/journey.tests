import contact { BrakingPlan, Move, Path }
import math { pi }
import random
import ./course { Batch, HalfSize }
import ../tests/fixtures { ahead, brake }
import ../tests/plain_braking
import ../tests/scenarios { any_plan, any_scenario }

fn journey_along(moves: [Move], plan: BrakingPlan, horizon: Duration = 5s) -> Journey {
  var batch = Batch(HalfSize { length: 2.0, width: 1.0 }, horizon)
  batch.lay_out([Path { moves }])

  var ends = 0s, speed = 0.0
  for move in moves {
    if ends <= plan.delay { speed = move.speed.abs() }
    ends += move.duration
  }

  var journey = Journey(pi, horizon.micros())
  journey.lay_out(batch.course(0))
  journey.brake(Cap { onset: plan.delay.micros(), speed, deceleration: plan.deceleration })
  journey
}

test "the shuttle slows down, and then stands at exactly zero, however the path is cut up" {
  count = each(1, 4, 50)
  journey = journey_along(List.filled(count, ahead(10.0, 5s / count)), brake(4.0, 500ms))
  expect journey.at(500_000).top == TopSpeeds { forward: 10.0 }
  expect journey.at(1_500_000).speed.is_near(6.0, 1e-9)
  expect journey.at(1_500_000).center.x.is_near(13.0, 1e-8)
  expect journey.at(2_999_999).top.forward > 0.0

  stopped = journey.at(each(3_000_000, 5_000_000))
  expect stopped.top == TopSpeeds {} and stopped.center.x.is_near(17.5, 1e-8)
}

test "the top speeds look past a wait, and leave out a move that takes no time" {
  moves = [ahead(4.0, 1s), ahead(0.0, 1s), ahead(-99.0, 0s), ahead(-1.0, 1s), ahead(9.0, 9s)]
  expect journey_along(moves, brake(1.0, 9s)).at(1_500_000).top
    == TopSpeeds { forward: 9.0, reverse: 1.0 }

  // The cap starts as the wait does, at 4 m/s, and has fallen for 2 s by the last move.
  top = journey_along(moves, brake(1.0, 999_999us)).at(1_500_000).top
  expect top.forward.is_near(2.0, 1e-5) and top.reverse == 1.0
}

test "a cap that gets to zero just as a wait ends leaves no speed for the next move" {
  speed = each(0.3, 0.7, 4.0, 7.0)
  turn = Move { heading: 1.0, speed, duration: 5s }
  journey = journey_along([ahead(speed, 437_500us), ahead(0.0, 1500ms), turn], brake(speed / 2.0))
  expect journey.at(600_000).top == TopSpeeds {}
  expect journey.at(1_999_999).facing == unit_vector(0.0)
  expect journey.at(2_000_000).facing == unit_vector(1.0)
}

test "a touch is kept within its leg's own times" {
  // The second leg is reached at 2 - √2 s, which is 585,786.4 µs, and the third at 1 s.
  journey = journey_along([ahead(4.0, 500ms), ahead(4.0, 250ms), ahead(4.0, 5s)], brake(2.0))
  expect journey.time_of(:on_entering(500_000)) == 585_787
  expect journey.time_of(:on_leg(500_000, 0.585785)) == 585_787
  expect journey.time_of(:on_leg(500_000, 0.7)) == 700_000
  expect journey.time_of(:on_leg(500_000, 1.000002)) == 1_000_000
  expect journey.time_of(:on_leg(750_000, 5.000004)) == 5_000_000
}

test "with no time to move, the shuttle stands as it is" {
  pose = journey_along([ahead(8.0, 1s)], brake(1.0), 0s).at(0)
  expect pose.facing == unit_vector(pi) and pose.top == TopSpeeds {}
}

test "midway through each of the plain simulation's steps, the shuttle is where that has it" (
  seed: u64,
) {
  var rng = random.new(seed)
  scenario = any_scenario(edit rng, 0)
  (plan, horizon) = (any_plan(edit rng), scenario.settings.horizon)
  journey = journey_along(scenario.path.moves, plan, horizon)
  planned = plain_braking.lay_out(scenario.path, 0.0, horizon)
  for leg in plain_braking.simulate_braking(planned, plan, horizon) {
    if leg.ends - leg.starts < 2e-6 { continue }

    // It then has the step's speed, and is ahead by its slack.
    time = (leg.starts + leg.ends) / 2.0
    pose = journey.at((time * 1e6).round().to_int_clamped(0, 5_000_000))
    place = leg.place_at(time) + leg.facing.scale(leg.slack.copysign(leg.speed))
    expect pose.facing == leg.facing and pose.speed.is_near(leg.speed, 1e-5)
    expect (pose.center - place).length() < 1e-5
  }
}
