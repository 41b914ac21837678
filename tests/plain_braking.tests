import contact { Move }
import random
import ./plain
import ./scenes { any_plan, any_scene }

// Brakes along moves that are each a speed and a duration, and returns how far the shuttle gets in
// five seconds, to the nearest millimeter.
fn distance(moves: [(F64, Duration)], deceleration: F64, delay: Duration = 0s) -> F64 {
  path = Path { moves: moves.map(((speed, duration)) => Move { heading: 0.0, speed, duration }) }
  legs = simulate_braking(lay_out(path, 0.0, 5s), BrakingPlan { deceleration, delay }, 5s)
  legs[legs.size - 1].to().x.round_to(3)
}

test "the stopping distance is the textbook one, however the path is cut up" {
  expect distance([(10.0, 5s)], 4.0) == 12.5
  expect distance(List.filled(50, (10.0, 100ms)), 4.0) == 12.5
  expect distance([(10.0, 5s)], 4.0, 500ms) == 17.5
  expect distance([(-10.0, 5s)], 4.0) == -12.5
}

test "the horizon can come before the stop, or before the brakes" {
  expect distance([(10.0, 5s)], 1.0) == 37.5
  expect distance([(10.0, 5s)], 4.0, each(5s, 9s)) == 50.0
}

test "the shuttle goes at the lower of its planned speed and the cap" {
  expect distance([(4.0, 1s), (9.0, 4s)], 0.0) == 20.0
  expect distance([(0.0, 1s), (9.0, 4s)], 2.0) == 0.0
  expect distance([(4.0, 500ms), (0.0, 3s), (9.0, 2s)], 2.0) == 2.0

  // The first 8 m take 1.036 s. Then it goes at 2 m/s until 3.5 s, and stops in 1 m more.
  expect distance([(8.0, 1s), (2.0, 4s)], 2.0, 500ms) == 13.928
}

test "extreme plans end in a limited number of steps" {
  expect distance([(10.0, 5s)], 1e9) == 0.0
  expect distance([(10.0, 5s)], 5e-324) == 50.0
  expect distance([(10.0, 1s), (4.0, 1s), (20.0, 3s)], each(0.0, -0.0)) == 44.0
  expect distance([(1e9, 5s)], 1e9) == 5e8
}

test "the simulation has no gaps, and follows a plain one that ticks each millisecond" (seed: u64) {
  var rng = random.new(seed)
  scene = any_scene(edit rng, 0)
  (plan, horizon) = (any_plan(edit rng), scene.settings.horizon)
  legs = simulate_braking(lay_out(scene.path, scene.shuttle.heading, horizon), plan, horizon)

  expect legs[0].starts == 0.0 and legs[legs.size - 1].ends.is_near(horizon.float_seconds(), 1e-12)
  for n in 1..legs.size {
    expect legs[n].starts == legs[n - 1].ends and legs[n].ends >= legs[n].starts
    expect (legs[n].from - legs[n - 1].to()).length() < 1e-9
    expect legs[n].slack <= 0.005001
  }

  var n = 0
  for snapshot in plain.drive(scene.shuttle, scene.path, plan, horizon) {
    while legs[n].ends < snapshot.time - 1e-12 { n += 1 }
    place = snapshot.shuttle.center - scene.shuttle.center
    expect (legs[n].place_at(snapshot.time) - place).length() <= legs[n].slack + 0.0005
  }
}
