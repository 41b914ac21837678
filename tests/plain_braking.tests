import contact { Move }
import random
import ./plain
import ./scenarios { any_plan, any_scenario }

// Brakes along moves that are each a speed and a duration, and returns how far the shuttle gets in
// five seconds, to the nearest millimeter.
fn distance(moves: [(F64, Duration)], deceleration: F64, delay: Duration = 0s) -> F64 {
  path = Path { moves: moves.map(((speed, duration)) => Move { heading: 0.0, speed, duration }) }
  legs = simulate_braking(lay_out(path, 0.0, 5s), BrakingPlan { deceleration, delay }, 5s)
  legs[legs.size - 1].to().x.round_to(3)
}

test "the stopping distance is the textbook one, however the path is cut up" {
  expect distance([(10.0, 5s)], 4.0) == 12.5
  expect distance(List.filled(50, (10.0, 100ms)), 4.0) == 12.5
  expect distance([(10.0, 5s)], 4.0, 500ms) == 17.5
  expect distance([(-10.0, 5s)], 4.0) == -12.5
}

test "the horizon can come before the stop, or before the brakes" {
  expect distance([(10.0, 5s)], 1.0) == 37.5
  expect distance([(10.0, 5s)], 4.0, each(5s, 9s)) == 50.0
}

test "the shuttle goes at the lower of its planned speed and the cap" {
  expect distance([(4.0, 1s), (9.0, 4s)], 0.0) == 20.0
  expect distance([(0.0, 1s), (9.0, 4s)], 2.0) == 0.0
  expect distance([(4.0, 500ms), (0.0, 3s), (9.0, 2s)], 2.0) == 2.0

  // The first 8 m take 1.036 s. Then it goes at 2 m/s until 3.5 s, and stops in 1 m more.
  expect distance([(8.0, 1s), (2.0, 4s)], 2.0, 500ms) == 13.928
}

test "extreme plans end in a limited number of steps" {
  expect distance([(10.0, 5s)], 1e9) == 0.0
  expect distance([(10.0, 5s)], 5e-324) == 50.0
  expect distance([(10.0, 1s), (4.0, 1s), (20.0, 3s)], each(0.0, -0.0)) == 44.0
  expect distance([(1e9, 5s)], 1e9) == 5e8
}

test "the simulation has no gaps, and follows a plain one that ticks each millisecond" (seed: u64) {
  var rng = random.new(seed)
  scenario = any_scenario(edit rng, 0)
  (plan, horizon) = (any_plan(edit rng), scenario.settings.horizon)
  legs = simulate_braking(lay_out(scenario.path, scenario.shuttle.heading, horizon), plan, horizon)

  expect legs[0].starts == 0.0 and legs[legs.size - 1].ends.is_near(horizon.float_seconds(), 1e-12)
  for n in 1..legs.size {
    expect legs[n].starts == legs[n - 1].ends and legs[n].ends >= legs[n].starts
    expect (legs[n].from - legs[n - 1].to()).length() < 1e-9
    expect legs[n].slack <= 0.005001
  }

  var n = 0
  for snapshot in plain.drive(scenario.shuttle, scenario.path, plan, horizon) {
    while legs[n].ends < snapshot.time - 1e-12 { n += 1 }
    place = snapshot.shuttle.center - scenario.shuttle.center
    expect (legs[n].place_at(snapshot.time) - place).length() <= legs[n].slack + 0.0005
  }
}

// The heading that the shuttle ends up with, if some moves are followed by a turn to a heading
// of 1.
fn last_heading(moves: [Move], deceleration: F64, horizon: Duration = 5s) -> F64 {
  path = Path { moves: moves + [Move { heading: 1.0, speed: 10.0, duration: 5s }] }
  plan = BrakingPlan { deceleration, delay: 0s }
  legs = simulate_braking(lay_out(path, 0.0, horizon), plan, horizon)
  facing = legs[legs.size - 1].facing
  facing.y.atan2(facing.x).round_to(3)
}

fn cut_up(speed: F64, duration: Duration, count: Size) -> List<Move> {
  List.filled(count, Move { heading: 0.0, speed, duration: duration / count })
}

test "a stop at the very end of a move keeps its heading, and doesn't pivot afterward" {
  pivot = Move { heading: 2.0, speed: 0.0, duration: each(0s, 1s) }
  (speed, count) = (each(3.0, 7.0, 10.0), each(1, 2, 5, 25, 125))
  moves = cut_up(speed, 1250ms, count)
  expect last_heading(moves + [pivot], speed * 0.4) == 0.0
  expect last_heading(moves, speed * 0.399999) == 1.0
}

test "if the cap gets to zero just as a wait ends, the shuttle takes the next move's heading" {
  // The shuttle is held back until 500 ms, and the cap gets to zero at 2 s.
  speed = each(0.6, 4.0, 7.0)
  moves = cut_up(speed, 437_500us, each(1, 7)) + cut_up(0.0, 1500ms, each(1, 3, 15))
  expect last_heading(moves, speed / 2.0) == 1.0
  expect last_heading(moves, speed / 1.99999) == 0.0
}

test "a move that's reached right at the horizon counts, unless it's planned to start there" {
  // From 10 m/s, brakes of 1 m/s² take it as far by the horizon as it's planned to get by
  // `planned`.
  tenths = each(1..=30)
  (horizon, planned) = (tenths * 100ms, tenths * 100ms - tenths * tenths * 500us)
  moves = cut_up(10.0, planned, each(1, 5))
  expect last_heading(moves, 1.0, horizon) == 1.0
  expect last_heading(moves, 1.0, horizon - 10us) == 0.0
  expect last_heading(moves, 0.0, planned) == 0.0
}
