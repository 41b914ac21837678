// Cases of the limits that README.md lists. They follow the rules, but could surprise a user.

import contact { Move, Settings, Track }
import math { pi }
import ./answers { advice_for, expect_contact, expect_hits, from_behind, hit }
import ./fixtures { ahead, bare, brake, square }

test "a clear plan can leave no room to stop after the horizon" {
  (post, plans) = (square(36.35), [brake(0.5), brake(4.0)])
  near = advice_for([post], plans)
  expect_contact(near, 1, 4.231s, 4.856s)
  expect near.report.braking == :clear(0) and near.advice == :clear(0)

  far = advice_for([post], plans, [ahead(8.0, 6s)], Settings { ..bare, horizon: 6s })
  expect_hits(far, [[hit(1, 5.02s, 5.49)], []])
  expect far.report.braking == :clear(1) and far.advice == :clear(1)
}

const pivot: [Move] = [ahead(0.0, 1s), Move { heading: pi / 2.0, speed: 0.0, duration: 4s }]

test "a shuttle that pivots into a walker is struck" {
  path = advice_for([square(0.0, 2.2)], [brake(1.0, 2s)], pivot)
  expect_hits(path, [[hit(1, 1s, 0.0)]])
  expect path.advice == :struck(0)
}

test "a turn sweeps no area, so it misses a post that a corner would cross" {
  path = advice_for([square(1.5, 1.5, side: 0.0)], [brake(1.0, 2s)], pivot)
  expect path.report.contacts.is_empty() and path.outcomes[0].hits.is_empty()
  expect path.report.braking == :clear(0) and path.advice == :clear(0)
}

test "a car that catches up with a reversing shuttle isn't from behind" {
  path = advice_for([square(6.5, speed: -10.0)], moves: [ahead(-8.0)])
  expect_hits(path, [[hit(1, 1.46s, 6.54)], [hit(1, 1.24s, 5.53)], [hit(1, 1s, 4.0)]])
  expect path.advice == :strikes(2)
}

test "a track's speed error doesn't count toward keeping up with the shuttle" {
  keeps_up = advice_for([Track { ..square(-2.4, speed: 8.0), speed_error: 0.5 }])
  expect_hits(keeps_up, [[from_behind(1, 0s)], [from_behind(1, 0s)], [from_behind(1, 0s)]])
  expect keeps_up.advice == :struck(0)

  slower = advice_for([Track { ..square(-2.4, speed: 7.9), speed_error: 0.5 }])
  expect_hits(slower, [[hit(1, 0s, 8.0)], [hit(1, 0s, 8.0)], [hit(1, 0s, 8.0)]])
  expect slower.advice == :strikes(2)
}

test "after a turn, a track that hit from behind gives a strike speed though it's never met again" {
  (track, late) = (square(-3.0, speed: 2.0), [brake(1.0, 5s)])
  turn = Move { heading: pi / 2.0, speed: 4.0, duration: 4s }
  turned = advice_for([track], late, [ahead(0.0, 1s), turn])
  expect_hits(turned, [[from_behind(1, 0.25s, 4.0)]])
  expect turned.advice == :strikes(0)

  straight_on = advice_for([track], late, [ahead(0.0, 1s), ahead(4.0, 4s)])
  expect_hits(straight_on, [[from_behind(1, 0.25s)]])
  expect straight_on.advice == :struck(0)
}

test "a gentler plan can be advised within a millimeter of where the brakes come on" {
  plans = [0.5, 2.0, 4.0].map(deceleration => brake(deceleration, 200ms))
  moves = List.filled(50, ahead(8.0, 100ms))
  expect [4.1, 4.101, 4.102].map(x => advice_for([square(x)], plans, moves).advice)
    == [:strikes(2), :strikes(0), :strikes(2)]
}

test "a move of an hour has a false contact at 10 cm, unless the horizon is short or it's cut up" {
  (post, hour) = (square(20.0, 1.6), Settings { ..bare, horizon: 1h })
  expect advice_for([post], [], [ahead(8.0, 1h)], hour).report.contacts.size == 1
  expect advice_for([post], [], [ahead(8.0, 1h)]).report.contacts.is_empty()
  expect advice_for([post], [], [ahead(8.0), ahead(8.0, 1h)], hour).report.contacts.is_empty()
}
