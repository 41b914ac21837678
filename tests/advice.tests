// Cases of hits and advice that were worked out by hand.

import contact {
  BrakingPlan, Hit, InvalidTrack, Move, Path, PathAdvice, Settings, Shuttle, Track, advise,
}
import math { pi }
import vectors { vec2 }

// Its front is at x = 2, and its sides are at y = 1 and y = -1.
const shuttle = Shuttle { center: vec2(0.0, 0.0), heading: 0.0, length: 4.0, width: 2.0 }
const bare = Settings { horizon: 5s, margin: 0.0, margin_growth: 0.0 }

fn brake(deceleration: F64, delay: Duration = 0s) -> BrakingPlan {
  BrakingPlan { deceleration, delay }
}

const usual_plans: [BrakingPlan] = [brake(1.0), brake(2.0), brake(4.0)]

fn ahead(speed: F64, duration: Duration = 5s) -> Move { Move { heading: 0.0, speed, duration } }

// A box that's 1 m on each side, and goes along the x axis.
fn square(id: u64, x: F64, speed: F64 = 0.0) -> Track {
  Track {
    id,
    center: vec2(x, 0.0),
    heading: 0.0,
    length: 1.0,
    width: 1.0,
    velocity: vec2(speed, 0.0),
    speed_error: 0.0,
    age: 0s,
  }
}

fn advice_for(
  tracks: [Track],
  plans: [BrakingPlan] = usual_plans,
  moves: [Move] = [ahead(8.0)],
) -> PathAdvice {
  advise(shuttle, tracks, [Path { moves }], plans, bare).paths[0]
}

fn hit(id: u64, time: Duration, strike_speed: F64) -> Hit {
  Hit { id, time, is_from_behind: false, strike_speed }
}

fn from_behind(id: u64, time: Duration, strike_speed: F64 = 0.0) -> Hit {
  Hit { id, time, is_from_behind: true, strike_speed }
}

// Times are good to 0.01 s, and speeds to 0.05 m/s, but a zero is exact.
fn is_close(found: Hit, wanted: Hit) -> Bool {
  time_error = if wanted.time == 0s { 0s } else { 10ms }
  speed_error = if wanted.strike_speed == 0.0 { 0.0 } else { 0.05 }
  (found.id, found.is_from_behind) == (wanted.id, wanted.is_from_behind)
    and (found.time - wanted.time).abs() <= time_error
    and (found.strike_speed - wanted.strike_speed).abs() <= speed_error
}

fn expect_hits(path: PathAdvice, wanted: [[Hit]]) {
  expect path.outcomes.map(outcome => outcome.hits.size) == wanted.map(hits => hits.size)
  for at, hits in wanted {
    for n, one in hits { expect is_close(path.outcomes[at].hits[n], one) }
  }
}

const walker = square(1, 24.5)
const follower = square(2, -20.5, 8.0)

test "only the gentlest plan hits a walker far ahead" {
  path = advice_for([walker])
  expect_hits(path, [[hit(1, 3.53s, 4.47)], [], []])
  expect path.report.braking == :clear(1)
}

test "a car that follows runs into each plan that stops for the walker" {
  path = advice_for([walker, follower])
  expect_hits(path, [[hit(1, 3.53s, 4.47)], [from_behind(2, 4.25s)], [from_behind(2, 3.25s)]])
  expect path.report.braking == :none_clear
}

test "an invalid track comes back, and has no hits" {
  tracks = [walker, follower, square(3, F64.nan())]
  report = advise(shuttle, tracks, [Path { moves: [ahead(8.0)] }], usual_plans, bare)
  expect report.invalid == [InvalidTrack { id: 3, fault: :center }]
  expect report.paths[0].outcomes == advice_for([walker, follower]).outcomes
  expect advice_for(tracks, []).outcomes.is_empty()
}

test "every plan strikes a walker who's too close, forward or in reverse" {
  way = each(1.0, -1.0)
  path = advice_for([square(1, way * 8.5)], moves: [ahead(way * 8.0)])
  hits = [hit(1, 0.79s, 7.21), hit(1, 0.84s, 6.32), hit(1, 1s, 4.0)].map(one => Hit {
    ..one,
    is_from_behind: way < 0.0,
  })

  expect_hits(path, [[hits[0]], [hits[1]], [hits[2]]])
}

test "a contact that begins by the time the brakes come on is a hit at that same time" {
  path = advice_for([square(1, 6.5)], [brake(1.0, 1s), brake(4.0, 1s), brake(2.0, 1s)])
  begins = path.report.contacts[0].begins
  expect (begins - 500ms).abs() < 1ms
  expect path.outcomes.all(outcome => outcome.hits == [hit(1, begins, 8.0)])
}

test "a shuttle that's touched as it waits strikes only if it then drives on" {
  crossing = Track { ..square(1, 0.0), center: vec2(2.25, -3.0), velocity: vec2(0.0, 3.0) }
  path = advice_for([crossing], [brake(1.0, 3s), brake(2.0)], [ahead(0.0, 2s), ahead(2.0, 3s)])
  expect_hits(path, [[hit(1, 500ms, 2.0)], [hit(1, 500ms, 0.0)]])
}

test "an overlap is a hit at exactly zero, and from behind only if it keeps up" {
  keeps_up = advice_for([square(1, -2.0, each(8.0, 9.0))])
  expect keeps_up.outcomes.map(outcome => outcome.hits[0]) == List.filled(3, from_behind(1, 0s))

  left_behind = advice_for([square(1, -2.0, each(0.0, 7.99))])
  expect left_behind.outcomes.map(outcome => outcome.hits[0]) == List.filled(3, hit(1, 0s, 8.0))
}
