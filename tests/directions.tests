// Whether a hit is from behind, when its box is level with the shuttle's center, or all but level.

import contact { BrakingPlan, Hit, Move, Path, Shuttle, Track, Vector, advise }
import math { pi }
import random { Rng }
import vectors { vec2 }
import ./answers { advice_for, expect_hits, from_behind, hit }
import ./fixtures { ahead, bare, brake, shuttle, square }
import ./plain { direction }
import ./scenarios { between, time_up_to, up_to }

test "a box is from behind only if all of it is, once it's enlarged and turned" {
  car = square(-0.6, speed: 9.0)
  expect advice_for([car]).advice == :struck(0)

  reaching = each(
    square(-0.5, speed: 9.0),
    Track { ..car, heading: pi / 4.0 },
    Track { ..car, width: 1.3, heading: pi / 2.0 },
    Track { ..car, center: vec2(-1.5, 0.0), speed_error: 2.0, age: 100ms },
  )
  expect advice_for([reaching]).advice == :strikes(2)
}

// A box that drifts in toward the shuttle's center line at 1 m/s.
fn drifting_in(x: F64, y: F64, speed: F64) -> Track {
  square(x, y, speed: speed, drift: 1.0.copysign(-y))
}

test "a box that's exactly level with the shuttle's center isn't behind it, whatever the delay" {
  delay = each(1s, 2s)
  path = advice_for([drifting_in(-0.5, 2.0, 8.0)], [brake(1.0, delay), brake(4.0, delay)])
  expect_hits(path, [[hit(1, 0.5s, 8.0)], [hit(1, 0.5s, 8.0)]])
  expect path.advice == :strikes(1)

  slow = advice_for([drifting_in(-0.5, -2.0, 1.0)], [brake(1.0, 5s)], [ahead(1.0)])
  expect_hits(slow, [[hit(1, 0.5s, 1.0)]])
  expect slow.advice == :strikes(0)
}

test "half a millimeter decides a hit's direction, even with the longest delay" {
  plans = [brake(1.0, each(5s, Duration.from_seconds(Int.max_value())))]
  reaching = advice_for([drifting_in(-0.4995, 1.65, 8.0)], plans)
  expect_hits(reaching, [[hit(1, 0.15s, 8.0)]])
  expect reaching.advice == :strikes(0)

  short = advice_for([drifting_in(-0.5005, 2.0, 8.0)], plans)
  expect_hits(short, [[from_behind(1, 0.5s)]])
  expect short.advice == :struck(0)
}

// The rest of these boxes are random, and are placed where rounding could decide their direction.

// A box whose front is `front` along a heading now. It moves that way at `speed`, and drifts in to
// touch the shuttle's side at `time`.
fn merging(edit rng: Rng, heading: F64, front: F64, speed: F64, time: Duration) -> Track {
  (facing, length) = (direction(heading), up_to(edit rng, 5.0))
  left = facing.perpendicular()
  Track {
    id: 1,
    center: facing.scale(front - length / 2.0) + left.scale(1.5 + time.float_seconds()),
    heading,
    length,
    width: 1.0,
    velocity: facing.scale(speed) - left,
    speed_error: 0.0,
    age: 0s,
  }
}

fn any_heading(edit rng: Rng) -> F64 {
  if rng.chance(0.7) { 0.0 } else { between(edit rng, -7.0, 7.0) }
}

fn any_straight_run(edit rng: Rng, heading: F64, speed: F64) -> List<Move> {
  count = [1, 2, 50, 1000][rng.below(4)]
  List.filled(count, Move { heading, speed, duration: 5s / count })
}

fn hits_on(track: Track, moves: [Move], plans: [BrakingPlan]) -> List<Hit> {
  facing = Shuttle { ..shuttle, heading: moves[0].heading }
  path = advise(facing, [track], [Path { moves }], plans, bare).paths[0]
  path.outcomes.map(outcome => outcome.hits[0])
}

// How far the box reaches ahead of the shuttle's center.
fn each_lead() -> F64 { each(0.0, 1e-7, -1e-7) }

test "a box that keeps pace is from behind only if it's short of level, whatever brakes come later" (
  seed: u64,
) {
  var rng = random.new(seed)
  (heading, speed, lead) = (any_heading(edit rng), between(edit rng, 0.1, 14.0), each_lead())
  time = 1ms + time_up_to(edit rng, 4s)
  plans = List.filled_by(8, _ => BrakingPlan {
    deceleration: up_to(edit rng, 8.0),
    delay: time + (1 << rng.between(0, 60)) * 1us,
  })

  track = merging(edit rng, heading, lead, speed, time)
  for hit in hits_on(track, any_straight_run(edit rng, heading, speed), plans) {
    expect hit.is_from_behind == (lead < 0.0)
  }
}

test "a box beside a shuttle that has stopped is from behind only if it's short of level" (
  seed: u64,
) {
  var rng = random.new(seed)
  (heading, speed, lead) = (any_heading(edit rng), between(edit rng, 0.1, 8.0), each_lead())
  plan = brake(between(edit rng, 3.0, 8.0), time_up_to(edit rng, 1s))
  stops_at = speed * plan.delay.float_seconds() + speed * speed / (2.0 * plan.deceleration)

  track = merging(edit rng, heading, stops_at + lead, 0.0, 4s)
  hit = hits_on(track, any_straight_run(edit rng, heading, speed), [plan])[0]
  expect hit.is_from_behind == (lead < 0.0)
}

test "a box that's just as fast as a braking shuttle keeps up with it, and a slower one doesn't" (
  seed: u64,
) {
  var rng = random.new(seed)
  (heading, extra) = (any_heading(edit rng), each(0.0, -1e-7))
  (first, deceleration) = (between(edit rng, 5.0, 14.0), between(edit rng, 0.1, 2.0))
  plans = [brake(deceleration)]

  // The shuttle waits sideways on, and then swings its tail into the box as it sets off at the cap.
  moves = [
    Move { heading: heading + pi / 2.0, speed: first, duration: 1ms },
    Move { heading: heading + pi / 2.0, speed: 0.0, duration: time_up_to(edit rng, 2s) },
    Move { heading, speed: 14.0, duration: 5s },
  ]

  place = direction(heading).scale(-1.5)
  post = Track { ..merging(edit rng, heading, 0.0, 0.0, 0s), length: 0.0, velocity: Vector.zero() }
  time = hits_on(Track { ..post, center: place }, moves, plans)[0].time.float_seconds()
  velocity = direction(heading).scale(first - deceleration * time + extra)
  track = Track { ..post, center: place - velocity.scale(time), velocity }
  expect hits_on(track, moves, plans)[0].is_from_behind == (extra == 0.0)
}
