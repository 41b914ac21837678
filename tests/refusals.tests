// Mistakes in the caller's own input, which make a call fail.

import contact { BrakingPlan, Move, Path, Problem, Settings, Shuttle, advise, assess }
import ./answers { advice_for }
import ./fixtures { ahead, bare, brake, shuttle, straight, usual_plans }

test "the caller's own mistakes are refused" {
  expect assess(Shuttle { ..shuttle, width: -1.0 }, [], [], [], bare) fails :bad_shuttle
  expect assess(Shuttle { ..shuttle, heading: F64.nan() }, [], [], [], bare) fails :bad_shuttle
  expect assess(shuttle, [], [], [], Settings { ..bare, horizon: -1s }) fails :bad_settings
  expect assess(shuttle, [], [], [], Settings { ..bare, margin: F64.nan() }) fails :bad_settings
  expect assess(shuttle, [], [], [], Settings { ..bare, margin_growth: -0.1 }) fails :bad_settings
  expect assess(shuttle, [], [straight(1.0), straight(F64.nan())], [], bare) fails :bad_move(1, 0)
  expect assess(shuttle, [], [straight(1.0, F64.infinity())], [], bare) fails :bad_move(0, 0)
  expect assess(shuttle, [], [straight(1.0)], [], Settings {
    ..bare,
    horizon: 6s,
  }) fails :short_path(0)

  expect assess(shuttle, [], [Path { moves: [] }], [], bare) fails :short_path(0)
}

fn problem_with(candidates: [Path]) -> Problem? {
  _ = assess(shuttle, [], candidates, [], bare) catch problem { return problem }
  none
}

test "the first bad move is the one that's refused, wherever it is, even after the horizon" {
  good = ahead(1.0, 125ms)
  var fan = List.filled(70, Path { moves: List.filled(45, good) })
  (p, m) = (each(0, 11, 68), each(0, 14, 15, 39, 40, 44))
  fan[p].moves[m] = each(
    Move { ..good, heading: F64.nan() },
    Move { ..good, speed: -2e9 },
    Move { ..good, duration: -1us },
  )
  expect problem_with(fan) == :bad_move(p, m)

  fan[69].moves.clear()
  expect problem_with(fan) == :bad_move(p, m)
  fan[p].moves[m] = good
  expect problem_with(fan) == :short_path(69)
}

test "a plan that makes no sense is refused" {
  bad = each(brake(-1.0), brake(F64.nan()), brake(F64.infinity()), brake(1.0, -1us))
  expect assess(shuttle, [], [straight(10.0)], [brake(1.0), bad], bare) fails :bad_plan(1)
}

test "an allowance below zero or above a second is refused" {
  bad = Settings { ..bare, clock_allowance: each(-1us, 1s + 1us) }
  straight_on = [Path { moves: [ahead(8.0)] }]
  expect assess(shuttle, [], straight_on, usual_plans, bad) fails :bad_settings
  expect advise(shuttle, [], straight_on, usual_plans, bad) fails :bad_settings
  expect advice_for([], settings: Settings { ..bare, clock_allowance: 1s }).advice == :clear(0)
}

test "advise refuses the same mistakes as assess" {
  good = Path { moves: [ahead(8.0)] }
  expect advise(Shuttle { ..shuttle, width: -1.0 }, [], [], [], bare) fails :bad_shuttle
  expect advise(shuttle, [], [], [], Settings { ..bare, horizon: -1s }) fails :bad_settings
  expect advise(shuttle, [], [], [brake(1.0), brake(-1.0)], bare) fails :bad_plan(1)

  var paths = List.filled(70, good)
  paths[69].moves[0].duration = 4s
  expect advise(shuttle, [], paths, [], bare) fails :short_path(69)
  paths[3].moves.push(ahead(F64.nan()))
  expect advise(shuttle, [], paths, [], bare) fails :bad_move(3, 1)
}

// What the two calls each say as they fail.
fn messages(vehicle: Shuttle, path: Path, plans: [BrakingPlan], settings: Settings) -> List<Text> {
  var said = List<Text>()
  _ = assess(vehicle, [], [path], plans, settings) catch problem { said.push("{problem}") }
  _ = advise(vehicle, [], [path], plans, settings) catch problem { said.push("{problem}") }
  said
}

fn twice(message: Str) -> List<Text> { [message, message] }

test "both calls name the shuttle, the settings, a plan, a move and a short path, in that order" {
  (narrow, negative) = (Shuttle { ..shuttle, width: -1.0 }, Settings { ..bare, margin: -1.0 })
  plans = [brake(1.0), brake(-1.0)]
  broken = Path { moves: [ahead(8.0, 1s), ahead(F64.nan(), 1s)] }
  short = Path { moves: [ahead(8.0, 1s), ahead(8.0, 1s)] }
  expect messages(narrow, broken, plans, negative)
    == twice("the shuttle has a negative size, or a number that's out of range")
  expect messages(shuttle, broken, plans, negative)
    == twice("the horizon, a margin or the clock allowance is negative or out of range")
  expect messages(shuttle, broken, plans, bare)
    == twice("braking plan 1 has a number that's negative or out of range")
  expect messages(shuttle, broken, usual_plans, bare)
    == twice("move 1 of path 0 has a number that's out of range")
  expect messages(shuttle, short, usual_plans, bare)
    == twice("path 0 ends before the horizon: add a move that drives on or waits")
}
