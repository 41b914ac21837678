// Cases of contacts and the choice of a plan that were worked out by hand.

import math { pi }
import vectors { vec2 }
import ./tests/fixtures { ahead, bare, brake, crate, shuttle, square, straight }

// When a track begins and ceases to touch, to the nearest millisecond.
fn times(track: Track, path: Path, settings: Settings = bare) -> (Int, Int)? {
  threat = try assess(shuttle, [track], [path], [], settings).paths[0].threat()
  ((threat.begins + 500us).ms(), (threat.ends + 500us).ms())
}

test "the shuttle drives through a box ahead, and misses one beside or behind it" {
  expect times(crate(13.0, 0.0), straight(5.0)) == (2000, 3200)
  expect times(crate(13.0, 2.01), straight(5.0)) is none
  expect times(crate(-13.0, 0.0), straight(5.0)) is none
  expect times(crate(-13.0, 0.0), straight(-5.0)) == (2000, 3200)
}

test "a box's heading matters" {
  pole = Track { ..crate(13.0, 3.0), length: 6.0, width: 0.0 }
  expect times(pole, straight(5.0)) is none
  expect times(Track { ..pole, heading: pi / 2.0 }, straight(5.0)) == (2200, 3000)
  expect times(Track { ..pole, heading: pi / 4.0 }, straight(5.0)) == (1776, 2600)
}

test "a crossing object is a threat only if both are there at once" {
  expect times(Track { ..crate(13.0, -7.0), velocity: vec2(0.0, 2.0) }, straight(5.0))
    == (2500, 3200)
  expect times(Track { ..crate(13.0, -7.0), velocity: vec2(0.0, 5.0) }, straight(5.0)) is none
}

test "a fast object can't pass through between the ends of a move" {
  dart = Track { ..crate(0.0, -202.0), velocity: vec2(0.0, 1000.0) }
  expect times(dart, straight(0.0)) == (200, 204)
}

test "a brief contact early in a very long move keeps its times" {
  dart = Track { ..crate(0.0, -202.0), velocity: vec2(0.0, 1000.0) }
  wait = Path { moves: [ahead(0.0, 1000h)] }
  expect times(dart, wait, Settings { ..bare, horizon: 1000h }) == (200, 204)
}

test "an uncertain speed reaches farther as time passes" {
  unsure = Track { ..crate(0.0, 6.0), speed_error: 2.0 }
  expect times(unsure, straight(0.0)) == (2000, 5000)
  expect times(Track { ..unsure, sideways_error: 1.0 }, straight(0.0)) == (4000, 5000)
}

test "an older track is met sooner" {
  settings = Settings { horizon: 5s, margin: 0.5, margin_growth: 1.0 }
  expect times(crate(13.0, 0.0), straight(5.0), settings) == (1900, 3300)
  expect times(Track { ..crate(13.0, 0.0), age: 2s }, straight(5.0), settings) == (1500, 3700)
}

test "a bare touch counts, even at the horizon" {
  expect times(crate(13.0, 2.0), straight(5.0)) == (2000, 3200)
  expect times(crate(28.0, 0.0), straight(5.0)) == (5000, 5000)
  expect times(crate(28.01, 0.0), straight(5.0)) is none
}

test "an object that's met twice has one contact, from the first touch to the last" {
  there = ahead(8.0, 2500ms)
  expect times(crate(7.0, 0.0), Path { moves: [there, Move { ..there, speed: -8.0 }] })
    == (500, 4500)
}

test "an overlap now is at exactly zero, whatever happens next" {
  track = Track { ..crate(each(2.9, 3.0), 0.0), velocity: vec2(each(-3.0, 0.0, 50.0), 0.0) }
  path = straight(each(-5.0, 0.0, 5.0), each(0.0, pi / 2.0))
  report = assess(shuttle, [track], [path], [], Settings { ..bare, horizon: each(0s, 5s) })
  expect report.paths[0].threat()?.begins == 0s
}

test "an overlap is found by a shuttle that barely moves" {
  creep = straight(each(1e-160, 3e-162, 7e-163, 5e-324), 0.7)
  expect times(crate(2.99, 1.99), creep)?.0 == 0
}

test "an overlap that lasts ends exactly at the horizon" {
  report =
    assess(shuttle, [crate(0.0, 0.0)], [straight(0.0)], [], Settings { ..bare, horizon: 4.1s })
  expect report.paths[0].contacts == [Contact { id: 1, begins: 0s, ends: 4.1s }]
}

test "each path has its own threat, and a tie goes to the earlier track" {
  crates = [crate(20.0, 0.0, 1), crate(9.0, 0.0, 3), crate(9.0, 0.0, 2), crate(0.0, 9.0, 4)]
  report =
    assess(shuttle, crates, [straight(5.0), straight(5.0, pi / 2.0), straight(0.0)], [], bare)
  expect report.paths.map(path => path.threat()?.id) == [some(3), some(4), none]
  expect report.paths[0].contacts.map(contact => contact.id) == [3, 2, 1]
}

test "a tie goes to the earlier track even if the later one leaves first" {
  crates = [crate(2.0, 0.0, 1), crate(-2.0, 0.0, 2)]
  expect assess(shuttle, crates, [straight(5.0)], [], bare).paths[0].threat()?.id == 1
}

test "a threat is found in any lane, beside an invalid track" {
  var crates = List.filled_by(35, i => crate(10.0, 50.0, u64(i)))
  at = each(0..35)
  crates[at].center.y = 0.0
  crates.insert(3, crate(F64.nan(), 0.0, 99))
  report = assess(shuttle, crates, [straight(5.0)], [], bare)
  expect report.paths[0].contacts.map(contact => contact.id) == [u64(at)]
  expect report.invalid == [InvalidTrack { id: 99, fault: :center }]
}

// The plan for a shuttle that's going at 10 m/s, and so needs 50 / deceleration meters to stop.
fn braking_for(objects: [Track], plans: [BrakingPlan]) -> Braking {
  assess(shuttle, objects, [straight(10.0)], plans, bare).paths[0].braking
}

test "the gentlest plan that stops in time is chosen, wherever it's listed" {
  plans = [brake(5.0), brake(2.0), brake(8.0), brake(4.0)]
  expect braking_for([], plans) == :clear(1)
  expect braking_for([crate(28.02, 0.0)], plans) == :clear(1)
  expect braking_for([crate(28.0, 0.0)], plans) == :clear(3)
  expect braking_for([crate(15.5, 0.0)], plans) == :clear(0)
  expect braking_for([crate(9.0, 0.0)], plans) == :none_clear
  expect braking_for([], []) == :none_clear
}

test "of plans that brake equally hard, the latest is gentlest, and then the first listed" {
  plans = [brake(5.0), brake(5.0, 500ms), brake(5.0, 500ms), brake(5.0, 1s)]
  expect braking_for([crate(20.0, 0.0)], plans) == :clear(1)
}

test "harder braking isn't always safer" {
  // The first plan passes in front of the cyclist, the second meets it, and the third stops short.
  cyclist = Track { ..crate(13.0, -12.0), velocity: vec2(0.0, 4.0) }
  expect braking_for([cyclist], [brake(1.0)]) == :clear(0)
  expect braking_for([cyclist], [brake(4.0)]) == :none_clear
  expect braking_for([cyclist], [brake(4.0), brake(6.0)]) == :clear(1)
}

test "a deceleration of minus zero doesn't brake, and ties with zero" {
  van = Shuttle { ..shuttle, length: 4.8, width: 2.1 }
  post = square(25.0, side: 0.6)
  path = Path { moves: [ahead(8.0)] }
  report = assess(van, [post], [path], [brake(-0.0)], Settings { ..bare, margin: 0.2 })
  expect report.paths[0].braking == :none_clear
  expect braking_for([], [brake(0.0), brake(-0.0)]) == :clear(0)
  expect braking_for([], [brake(-0.0), brake(0.0)]) == :clear(0)
}

test "a shuttle that has stopped can still be hit" {
  follower = Track { ..crate(-30.0, 0.0), velocity: vec2(9.0, 0.0) }
  report = assess(shuttle, [follower], [straight(10.0)], [brake(5.0)], bare).paths[0]
  expect report.threat() is none and report.braking == :none_clear
}

test "a plan is found however many gentler ones are listed" {
  gentle = List.filled_by(each(7, 8, 9, 16, 30), n => brake(F64(n) / 20.0))
  expect braking_for([crate(28.02, 0.0)], [brake(3.0), brake(2.0)] + gentle) == :clear(1)
  expect braking_for([crate(28.02, 0.0)], gentle) == :none_clear
}

test "no plan is clear of an object that already overlaps" {
  expect braking_for([crate(-3.0, 0.0)], [brake(0.0), brake(9.0, 9s)]) == :none_clear
}
