// Paths that are built so that the brakes run out just as a move ends, or only just later. The way
// that the shuttle then faces is known from how they're built, with no simulation.

import contact { BrakingPlan, Hit, Move, Path, Settings, Vector, advise, assess }
import math { pi }
import random { Rng }
import ./fixtures { ahead, bare, brake, point, shuttle }
import ./scenarios { between, time_up_to, up_to }

// A path along the x axis. The cap takes `whole` microseconds to get to zero, and has `left` to go.
data Approach { plan: BrakingPlan, whole: Int, left: Int, moves: List<Move> = [], x: F64 = 0.0 }

fn Approach.cap(self, left: Int) -> F64 { @plan.deceleration * F64(left) / 1e6 }

// Adds one move, cut into some equal ones and what's left over.
fn Approach.add(edit self, speed: F64, micros: Int, cuts: Size) {
  count = min(cuts, micros)
  @moves.grow_by(count, ahead(speed, micros / count * 1us))
  @moves.push(ahead(speed, micros % count * 1us))
  @x += speed * F64(micros) / 1e6
}

// Drives faster than the cap allows, as far as takes `squared` off the square of the time left.
fn Approach.drive(edit self, edit rng: Rng, squared: F64, cuts: Size) {
  longest = (squared / F64(2 * @left)).to_int_clamped(1, @left)
  micros = rng.between(1, longest)
  way = if rng.chance(0.2) { -1.0 } else { 1.0 }
  @add(way * @plan.deceleration * squared / F64(2 * micros) / 1e6, micros, cuts)
}

// It drives, waits and creeps in turn, and leaves the cap at least a thousandth of its first speed.
fn any_approach(edit rng: Rng, most_cuts: Size) -> Approach {
  plan = brake(between(edit rng, 0.5, 8.0), time_up_to(edit rng, 1s))
  whole = rng.between(1_000_000, 5_000_000)
  var approach = Approach { plan, whole, left: whole }
  approach.add(approach.cap(whole), plan.delay.micros() + 1, 1)

  var square = whole * (whole - 2)
  for _ in 0..rng.between(1, 3) {
    left = approach.left - rng.between(10, approach.left / 2)
    approach.drive(edit rng, F64(square - left * left), rng.between(1, most_cuts))

    approach.left = (F64(left) * 0.002.pow(rng.float())).to_int_clamped(whole / 1000, whole)
    creep = if rng.chance(0.7) { 0.0 } else { up_to(edit rng, approach.cap(approach.left)) }
    approach.add(creep, left - approach.left, rng.between(1, most_cuts))
    square = approach.left * approach.left
    if approach.left < whole / 100 { break }
  }

  approach
}

// The hit on a post that the shuttle only touches if it takes the turn that comes next.
fn Approach.hit_on_turning(self) -> Hit? {
  horizon = @plan.delay + @whole * 1us + 1s
  path = Path { moves: @moves + [Move { heading: pi / 2.0, speed: 9.0, duration: horizon }] }
  post = point(Vector { x: @x, y: 1.5 })
  settings = Settings { ..bare, horizon }
  advised = advise(shuttle, [post], [path], [@plan], settings).paths[0]
  expect assess(shuttle, [post], [path], [@plan], settings).paths == [advised.report]
  advised.outcomes[0].hits.first()
}

// README.md's limit, as a share of the stopping distance.
const limit = 1e-12

fn expect_turn_only_beyond_limit(seed: u64, most_cuts: Size) {
  var rng = random.new(seed)
  approach = any_approach(edit rng, most_cuts)
  for overshoot in [0.0, 0.5 * limit, 1.5 * limit] {
    var whole_way = copy approach
    squared = F64(approach.left).powi(2) - overshoot * F64(approach.whole).powi(2)
    whole_way.drive(edit rng, squared, rng.between(1, most_cuts))
    expect (whole_way.hit_on_turning() is not none) == (overshoot > limit)
  }
}

test "a shuttle turns only if it gets past the end of a move, however the path is cut up" (
  seed: u64,
) {
  expect_turn_only_beyond_limit(seed, each(1, 500))
}

test "that holds with tens of thousands of moves too" {
  expect_turn_only_beyond_limit(each(1, 2), 50_000)
}

test "it turns, with no speed, if the cap lasts just to the end of a wait, however that's cut up" (
  seed: u64,
) {
  var rng = random.new(seed)
  approach = any_approach(edit rng, each(1, 500))
  for extra in [0, 1] {
    var waited = copy approach
    waited.add(0.0, approach.left + extra, rng.between(1, 500))
    expect waited.hit_on_turning()?.strike_speed == if extra == 0 { 0.0 } else { none }
  }
}
