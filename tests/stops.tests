// The way that the shuttle faces when its brakes run out just as a move ends, or only just later.

import contact { Braking, BrakingPlan, Hit, Move, Path, Settings, Vector, assess }
import math { pi }
import random { Rng }
import ./answers { advice_for, expect_hits, hit }
import ./fixtures { ahead, bare, brake, crate, point, shuttle, square }
import ./scenarios { between, time_up_to, up_to }

// The plan for some moves, which are followed by a turn to face a crate that's beside (x, 0).
fn braking_before_turn(moves: [Move], x: F64, plan: BrakingPlan) -> Braking {
  path = Path { moves: moves + [Move { heading: pi / 2.0, speed: 10.0, duration: 5s }] }
  assess(shuttle, [crate(x, 2.5)], [path], [plan], bare).paths[0].braking
}

test "a shuttle that stops at the very end of a move doesn't turn for the next" {
  count = each(1, 2, 5, 25, 125)
  moves = List.filled(count, ahead(10.0, 1250ms / count))
  expect braking_before_turn(moves, 12.5, brake(4.0)) == :clear(0)
  expect braking_before_turn(moves, 12.5, brake(3.999999)) == :none_clear
}

test "a wait runs to its end unless the cap gets to zero before then" {
  // The shuttle is held back until 500 ms, and the cap gets to zero at 2 s.
  drive = ahead(4.0, 437_500us)
  count = each(1, 3, 15)
  waits = List.filled(count, ahead(0.0, 1500ms / count))
  expect braking_before_turn([drive] + waits, 1.75, brake(2.0)) == :none_clear
  expect braking_before_turn([drive] + waits, 1.75, brake(2.00001)) == :clear(0)
}

test "a shuttle that barely moves, and doesn't brake, still turns for the next move" {
  speed = each(1e-7, 1e-149, 1e-151, 5e-324)
  creep = ahead(speed, 1s)
  expect braking_before_turn([creep], 0.0, brake(0.0)) == :none_clear
}

test "a shuttle that has braked to a stop doesn't pivot" {
  post = square(8.0, 2.0)
  moves = [ahead(8.0, 1s), Move { heading: pi / 2.0, speed: 0.0, duration: 4s }]
  expect_hits(advice_for([post], [brake(4.0), brake(3.0)], moves), [[], [hit(1, 1.33s, 0.0)]])
}

const turn_left = Move { heading: pi / 2.0, speed: 8.0, duration: 2s }

test "a walker walks into a shuttle that stops at a move's very end, however a wait is cut up" {
  count = each(1, 28, 140, 280)
  wait = List.filled(count, ahead(0.0, 2800ms / count))
  moves = [ahead(8.0, 195ms)] + wait + [ahead(8.0, 125ms), turn_left]
  crossing = square(4.7, -6.0, drift: 1.0)
  path = advice_for([crossing], [brake(2.0)], moves)
  expect_hits(path, [[hit(1, 4.5s, 0.0)]])
  expect path.report.braking == :none_clear and path.advice == :struck(0)
}

test "a shuttle that stops at the very end of a tiny move doesn't swing into a post" {
  moves = [
    ahead(10.0, 9990us),
    ahead(0.0, 4.98s),
    ahead(10.0, 10us),
    Move { ..turn_left, speed: 10.0 },
  ]
  path = advice_for([square(0.1, 2.2)], [brake(2.0)], moves, Settings { ..bare, horizon: 6s })
  expect path.report.braking == :clear(0) and path.advice == :clear(0)
}

// The rest of these paths are random. They're built so that the way that the shuttle ends up facing
// is known with no simulation.

// A path along the x axis. The cap takes `whole` microseconds to get to zero, and has `left` to go.
data Approach { plan: BrakingPlan, whole: Int, left: Int, moves: List<Move> = [], x: F64 = 0.0 }

fn Approach.cap(self, left: Int) -> F64 { @plan.deceleration * F64(left) / 1e6 }

// Adds one move, cut into some equal ones and what's left over.
fn Approach.add(edit self, speed: F64, micros: Int, cuts: Size) {
  count = min(cuts, micros)
  @moves.grow_by(count, ahead(speed, micros / count * 1us))
  @moves.push(ahead(speed, micros % count * 1us))
  @x += speed * F64(micros) / 1e6
}

// Drives faster than the cap allows, as far as takes `squared` off the square of the time left.
fn Approach.drive(edit self, edit rng: Rng, squared: F64, cuts: Size) {
  longest = (squared / F64(2 * @left)).to_int_clamped(1, @left)
  micros = rng.between(1, longest)
  way = if rng.chance(0.2) { -1.0 } else { 1.0 }
  @add(way * @plan.deceleration * squared / F64(2 * micros) / 1e6, micros, cuts)
}

// It drives, waits and creeps in turn, and leaves the cap at least a thousandth of its first speed.
fn any_approach(edit rng: Rng, most_cuts: Size) -> Approach {
  plan = brake(between(edit rng, 0.5, 8.0), time_up_to(edit rng, 1s))
  whole = rng.between(1_000_000, 5_000_000)
  var approach = Approach { plan, whole, left: whole }
  approach.add(approach.cap(whole), plan.delay.micros() + 1, 1)

  var left_squared = whole * (whole - 2)
  for _ in 0..rng.between(1, 3) {
    left = approach.left - rng.between(10, approach.left / 2)
    approach.drive(edit rng, F64(left_squared - left * left), rng.between(1, most_cuts))

    approach.left = (F64(left) * 0.002.pow(rng.float())).to_int_clamped(whole / 1000, whole)
    creep = if rng.chance(0.7) { 0.0 } else { up_to(edit rng, approach.cap(approach.left)) }
    approach.add(creep, left - approach.left, rng.between(1, most_cuts))
    left_squared = approach.left * approach.left
    if approach.left < whole / 100 { break }
  }

  approach
}

// The hit on a post that the shuttle only touches if it takes the turn that comes next.
fn Approach.hit_on_turning(self) -> Hit? {
  horizon = @plan.delay + @whole * 1us + 1s
  moves = @moves + [Move { heading: pi / 2.0, speed: 9.0, duration: horizon }]
  post = point(Vector { x: @x, y: 1.5 })
  advice_for([post], [@plan], moves, Settings { ..bare, horizon }).outcomes[0].hits.first()
}

// README.md's limit, as a share of the stopping distance.
const limit = 1e-12

fn expect_turn_only_beyond_limit(seed: u64, most_cuts: Size) {
  var rng = random.new(seed)
  approach = any_approach(edit rng, most_cuts)
  for overshoot in [0.0, 0.5 * limit, 1.5 * limit] {
    var whole_way = copy approach
    squared = F64(approach.left).powi(2) - overshoot * F64(approach.whole).powi(2)
    whole_way.drive(edit rng, squared, rng.between(1, most_cuts))
    expect (whole_way.hit_on_turning() is not none) == (overshoot > limit)
  }
}

test "a shuttle turns only if it gets past the end of a move, however the path is cut up" (
  seed: u64,
) {
  expect_turn_only_beyond_limit(seed, each(1, 500))
}

test "a shuttle turns only if it gets past the end of a move, after tens of thousands of them" {
  expect_turn_only_beyond_limit(each(1, 2), 50_000)
}

test "a shuttle turns, with no speed, if the cap lasts just to the end of a cut-up wait" (
  seed: u64,
) {
  var rng = random.new(seed)
  approach = any_approach(edit rng, each(1, 500))
  for extra in [0, 1] {
    var waited = copy approach
    waited.add(0.0, approach.left + extra, rng.between(1, 500))
    expect waited.hit_on_turning()?.strike_speed == if extra == 0 { 0.0 } else { none }
  }
}
