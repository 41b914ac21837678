// Plans that only just touch something, where the allowances for steps and rounding decide the
// answer. Random boxes seldom get that close, so each of these is placed by a formula.

import contact { BrakingPlan, Braking, Hit, Move, Path, Settings, Track, Vector, advise, assess }
import math { pi }
import random
import ./fixtures { ahead, bare, brake, point, shuttle }
import ./halving { Graze }
import ./plain { corners, direction }
import ./plain_braking { lay_out, simulate_braking }
import ./scenarios { any_plan, any_scenario, between, up_to }

fn on_x(x: F64) -> Vector { Vector { x, y: 0.0 } }

fn on_y(y: F64) -> Vector { Vector { x: 0.0, y } }

fn up_until(horizon: Duration) -> Settings { Settings { ..bare, horizon } }

fn verdict_on(track: Track, moves: [Move], plan: BrakingPlan, horizon: Duration) -> Braking {
  assess(shuttle, [track], [Path { moves }], [plan], up_until(horizon)).paths[0].braking
}

test "a slower car that the shuttle just catches up with blocks it, and 1 cm more is clear" (
  seed: u64,
) {
  var rng = random.new(seed)
  (speed, deceleration) = (between(edit rng, 5.0, 14.0), between(edit rng, 3.0, 8.0))
  (slower, way) = (between(edit rng, 0.0, speed), each(1.0, -1.0))
  count = each(1, 50)
  moves = List.filled(count, ahead(way * speed, 5s / count))
  plan = brake(deceleration, rng.below(300) * 1ms)

  // The gap closes until their speeds are equal, which is usually in the middle of a step.
  closing = speed - slower
  gap = closing * plan.delay.float_seconds() + closing * closing / (2.0 * deceleration)
  (touched, missed) = (on_x(way * (2.0 + gap)), on_x(way * (2.01 + gap)))
  expect verdict_on(point(touched, on_x(way * slower)), moves, plan, 5s) == :none_clear
  expect verdict_on(point(missed, on_x(way * slower)), moves, plan, 5s) == :clear(0)
}

test "on any path, an object that keeps pace with a corner for an instant blocks it" (seed: u64) {
  var rng = random.new(seed)
  scenario = any_scenario(edit rng, 0)
  (plan, horizon) = (any_plan(edit rng), scenario.settings.horizon)
  for leg in simulate_braking(lay_out(scenario.path, 0.0, horizon), plan, horizon) {
    // Midway through a step, the real shuttle has the step's speed, and is ahead by its slack.
    time = (leg.starts + leg.ends) / 2.0
    front = leg.facing.scale((2.0 + leg.slack).copysign(leg.speed))
    corner = leg.place_at(time) + front + leg.facing.perpendicular()
    track = point(corner, leg.facing.scale(leg.speed), time)
    expect verdict_on(track, scenario.path.moves, plan, horizon) == :none_clear
  }
}

// A move can be so long that its own rounding is far more than the padding of a box near its start.
test "early in a move of any length, an object that touches a corner blocks the plan" (seed: u64) {
  var rng = random.new(seed)
  (heading, speed) = (between(edit rng, -7.0, 7.0), 10.0.pow(between(edit rng, 0.0, 4.0)))
  horizon = 1s * 10.pow(rng.below(5))
  moves = [Move { heading, speed, duration: horizon }]
  stop_time = horizon.float_seconds() * 10.0.pow(between(edit rng, -6.0, 0.0))
  plan = brake(min(speed / stop_time, 1e9))
  legs = simulate_braking(lay_out(Path { moves }, 0.0, horizon), plan, horizon)
  for leg in legs.filter(leg => leg.ends > leg.starts).first_items(4) {
    time = (leg.starts + leg.ends) / 2.0
    side = leg.facing.perpendicular().scale(if rng.chance(0.5) { 1.0 } else { -1.0 })
    corner = leg.place_at(time) + leg.facing.scale(2.0 + leg.slack) + side
    for velocity in [leg.facing.scale(leg.speed), Vector.zero()] {
      expect verdict_on(point(corner, velocity, time), moves, plan, horizon) == :none_clear
    }
  }
}

// A box near the start gets almost no padding of its own, so this is up to the shuttle's.
test "a post that a corner just reaches after a long way round blocks the plan" (seed: u64) {
  var rng = random.new(seed)
  (out, back) = (between(edit rng, -7.0, 7.0), between(edit rng, -7.0, 7.0))
  there = Move { heading: out, speed: 50.0, duration: 20s }
  moves = [
    there,
    Move { heading: out + pi / 2.0, speed: 10.0, duration: 1s },
    Move { ..there, speed: -49.0 },
    Move { heading: back, speed: 0.01, duration: 1s },
    Move { heading: back + pi / 2.0, speed: 0.0, duration: 9s },
  ]

  last = lay_out(Path { moves }, 0.0, 45s)[4]
  post = point(corners(last.to(), back, shuttle.length, shuttle.width)[each(0..4)])
  expect verdict_on(post, moves, brake(0.0), 45s) == :none_clear
}

test "a shuttle that only creeps still gets there" {
  (speed, plan) = (each(1e-2, 1e-4, 1e-6), brake(0.0))
  time = Duration.from_float_seconds(1.0 / speed) else panic("it's under 12 days")
  moves = List.filled(2, ahead(speed, time))
  expect verdict_on(point(on_x(4.0)), moves, plan, time * 2) == :none_clear
  expect verdict_on(point(on_x(4.01)), moves, plan, time * 2) == :clear(0)
}

// After an hour, an F32 time is only good to a quarter of a millisecond, which is millimeters.
test "a post that's just reached after a long wait blocks the plan" (seed: u64) {
  var rng = random.new(seed)
  wait = ahead(0.0, 1h + rng.below(1_000_000) * 1us)
  out = ahead(10.0, 100ms + rng.below(900_000) * 1us)
  turn = Move { heading: pi / 2.0, speed: 1.0, duration: 9s }
  moves = [Move { ..out, duration: 100ms }, wait, out, turn]
  (coast, horizon) = (brake(0.0), 1h + 5s)
  reach = 3.0 + 10.0 * out.duration.float_seconds()
  expect verdict_on(point(on_x(reach)), moves, coast, horizon) == :none_clear
  expect verdict_on(point(on_x(reach + 0.05)), moves, coast, horizon) == :clear(0)
}

test "a move that a braking shuttle gets to at the horizon counts, and a later one doesn't" {
  // From 10 m/s, the brakes take it `distance` by the horizon. There it turns to face a post.
  (horizon, deceleration) = (each(1..=16) * 200ms, each(0.5, 1.0, 2.5))
  time = horizon.float_seconds()
  distance = 10.0 * time - deceleration * time * time / 2.0
  first = Move {
    heading: 0.0,
    speed: 10.0,
    duration: 1us * (distance * 1e5).round().to_int_clamped(0, 1 << 30),
  }

  turn = Move { heading: pi / 2.0, speed: 10.0, duration: 5s }
  (post, plan) = (point(Vector { x: distance, y: 1.5 }), brake(deceleration))
  expect verdict_on(post, [first, turn], plan, horizon) == :none_clear
  expect verdict_on(post, [first, turn], plan, horizon - 10us) == :clear(0)
}

// The plan for a path on its own, and then beside one that makes every box a neighbor.
fn alone_and_in_company(
  track: Track,
  path: Path,
  plan: BrakingPlan,
  horizon: Duration,
) -> List<Braking> {
  far = Path { moves: [ahead(1000.0, horizon)] }
  calls: [[Path]] = [[path], [path, far], [far, path]]
  calls.map(paths => {
    report = assess(shuttle, [track], paths, [plan], up_until(horizon))
    report.paths[paths.find(path) else 0].braking
  })
}

test "a near miss gets the same answer whatever other paths there are" {
  // The shuttle turns half left, and its front right corner gets to `corner` at `time`. Something
  // crosses just beyond that, where only the simulation's slack can reach it.
  (wait, deceleration) = each((0s, 4.0), (1h, 0.0), (10h, 0.0))
  facing = direction(pi / 4.0)
  moves = [
    Move { heading: pi / 4.0, speed: 10.0, duration: 100ms },
    Move { heading: pi / 4.0, speed: 0.0, duration: wait },
    Move { heading: pi / 4.0, speed: 10.0, duration: 700ms },
    Move { heading: pi / 4.0, speed: -1.0, duration: 9s },
  ]

  corner = facing.scale(10.0) - facing.perpendicular()
  time = wait.float_seconds() + if deceleration == 0.0 { 0.8 } else { 1.0 }
  beyond = corner + facing.scale(0.0005 * 1.5.powi(each(0..18)))
  velocity = Vector { x: 0.0, y: each(-0.5, 0.5, 5.0) }
  track = Track { ..point(beyond, velocity, time), heading: pi / 4.0 }
  plan = brake(deceleration)
  answers = alone_and_in_company(track, Path { moves }, plan, wait + 3s)
  expect answers.all(answer => answer == answers[0])
}

// The shuttle edges forward, turns left for a moment, and drives at a post. The gentle plan stops
// in the turn, where a car and a walker each run into it. The firm one stops before the turn, and
// the car is `gap` from its center line at the horizon.
data Turn { path: Path, post: Track, car: Track, walker: Track }

const gentle = brake(4.0)
const firm = brake(8.0)

fn turn_before(car_speed: F64, gap: F64) -> Turn {
  edge = ahead(1.0, 100ms)
  moves: List<Move> = [edge, Move { ..edge, heading: pi / 2.0 }, ahead(10.0)]
  Turn {
    path: Path { moves },
    post: point(on_x(20.0)),
    car: point(on_y(gap), on_y(-car_speed), 5.0),
    walker: point(on_y(-1.8), on_y(1.0), 5.0),
  }
}

fn last_braking(tracks: [Track], paths: [Path], plans: [BrakingPlan]) -> Braking {
  assess(shuttle, tracks, paths, plans, bare).paths[paths.size - 1].braking
}

test "a plan that's only just clear is chosen, whatever else is in the call" {
  Turn { path, post, car, walker } = turn_before(25.21, 1.000603)
  expect last_braking([post, walker, car], [path], [firm]) == :clear(0)
  expect last_braking([post, walker, car], [path], [gentle, firm]) == :clear(1)

  // These paths fill a batch, and only the car comes near them, so it's the first to be tried.
  waits = List.filled(32, Path { moves: [Move { heading: 0.1, speed: 0.0, duration: 5s }] })
  expect last_braking([post, walker, car], waits + [path], [gentle, firm]) == :clear(1)
  expect last_braking([post, car, walker], [path], [gentle, firm]) == :clear(1)
}

test "a plan turns from clear to blocked at the same place among others as alone" (seed: u64) {
  var rng = random.new(seed)
  speed = between(edit rng, 5.0, 60.0)
  _ = Graze { clear: 1.5, touching: 0.5 }.narrowed(30, gap => {
    Turn { path, post, car, walker } = turn_before(speed, gap)
    is_clear = last_braking([post, walker, car], [path], [firm]) == :clear(0)
    expected: Braking = if is_clear { :clear(1) } else { :none_clear }
    expect last_braking([post, walker, car], [path], [gentle, firm]) == expected
    expect last_braking([car, walker, post], [path], [gentle, firm]) == expected
    is_clear
  })
}

fn hit_by(track: Track, moves: [Move], plan: BrakingPlan, horizon: Duration) -> Hit? {
  advise(shuttle, [track], [Path { moves }], [plan], up_until(horizon)).paths[0].outcomes[0].hits
    .first()
}

fn is_by(hit: Hit?, time: F64) -> Bool {
  hit is some(found) and found.time.float_seconds() <= time + 1e-6
}

test "a hit is at most a microsecond late, wherever in a step it is" (seed: u64) {
  var rng = random.new(seed)
  scenario = any_scenario(edit rng, 0)
  (plan, horizon) = (any_plan(edit rng), scenario.settings.horizon)
  for leg in simulate_braking(lay_out(scenario.path, 0.0, horizon), plan, horizon) {
    time = if rng.chance(0.3) { leg.starts } else { between(edit rng, leg.starts, leg.ends) }
    outline = corners(leg.true_place_at(time), leg.facing.y.atan2(leg.facing.x), 4.0, 2.0)
    velocity = direction(between(edit rng, 0.0, 7.0)).scale(up_to(edit rng, 30.0))
    track = point(outline[rng.below(4)], velocity, time)
    expect is_by(hit_by(track, scenario.path.moves, plan, horizon), time)
  }
}

// No padding makes a turn come sooner, and after a minute an F32 time is only good to 4 µs.
test "a hit that a turn causes is within a microsecond after the turn, however late" (seed: u64) {
  var rng = random.new(seed)
  duration = 1us * rng.between(1_000_000, 2_000_000) * 10.pow(rng.below(4))
  (speed, planned) = (0.001, duration.float_seconds())
  lost = up_to(edit rng, 0.9)  // The share of its speed squared that the first move costs.
  plan = brake(lost * speed / (2.0 * planned))
  turns_at = 2.0 * planned / (1.0 + (1.0 - lost).sqrt())

  moves = [ahead(speed, duration), Move { heading: pi / 2.0, speed, duration: 9h }]
  post = point(Vector { x: speed * planned, y: 1.5 })
  hit = hit_by(post, moves, plan, duration * 3) else panic("the turn swings it into the post")
  expect turns_at - 1e-10 * planned <= hit.time.float_seconds() <= turns_at + 1e-6
  expect not hit.is_from_behind and hit.strike_speed.is_near(speed * (1.0 - lost).sqrt(), 1e-9)
}

// A fast car's own rounding is more than the shuttle's padding, so at the edge the quick test of
// the threat sometimes blocks a plan that the trial wouldn't.
test "a plan gets its first hit just where it stops being clear" (seed: u64) {
  var rng = random.new(seed)
  (heading, speed) = (between(edit rng, -7.0, 7.0), between(edit rng, 20.0, 500.0))

  // The car passes along the shuttle's side, and the brakes keep that from turning into its way.
  wait = Move { heading, speed: 0.0, duration: 400ms }
  moves = [wait, wait, Move { ..wait, heading: heading + pi / 2.0, duration: 5s }]
  plan = brake(1.0, 500ms)
  (passing, time) = (direction(heading), between(edit rng, 1.0, 4.0))
  _ = Graze { clear: 1.5, touching: 0.5 }.narrowed(30, gap => {
    car = point(passing.perpendicular().scale(gap), passing.scale(speed), time)
    is_clear = verdict_on(car, moves, plan, 5s) == :clear(0)
    hit = hit_by(car, moves, plan, 5s)
    expect is_clear == (hit is none)
    if hit is some(found) {
      expect (found.time.float_seconds() - time).abs() < 2.3 / speed
    }

    is_clear
  })
}
