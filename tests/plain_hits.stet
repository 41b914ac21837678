// The plain version of a hit's direction and strike speed, and of the advice.

import contact { Advice, BrakingPlan, Outcome, Shuttle, Track }
import ./plain { enlarged }
import ./plain_braking { Leg }
import ./scenarios { Scenario }

// A moment between two legs belongs to the later one, even if rounding has put that a hair later.
pub fn leg_at(legs: [Leg], time: F64) -> Size {
  legs.find_last_where(leg => leg.starts <= time + 1e-10) else panic("the first leg starts now")
}

pub fn shuttle_at(scenario: Scenario, legs: [Leg], time: F64) -> Shuttle {
  leg = legs[leg_at(legs, time)]
  center = scenario.shuttle.center + leg.true_place_at(time)
  Shuttle { ..scenario.shuttle, center, heading: leg.facing.y.atan2(leg.facing.x) }
}

// Rounding mustn't decide an exact tie, so places or speeds that are this close count as equal.
const tie = 1e-9

// How far the enlarged box's foremost corner is ahead of the shuttle's center.
fn lead(scenario: Scenario, leg: Leg, track: Track, time: F64) -> F64 {
  // Map coordinates would be too coarse.
  local = Track { ..track, center: track.center - scenario.shuttle.center }
  var foremost = -F64.infinity()
  for corner in enlarged(local, scenario.settings, time) {
    foremost = max(foremost, (corner - leg.true_place_at(time)).dot(leg.facing))
  }

  foremost
}

fn is_faster(leg: Leg, track: Track, time: F64) -> Bool {
  leg.speed_at(time) > track.velocity.dot(leg.facing) + tie
}

pub fn is_from_behind(scenario: Scenario, legs: [Leg], track: Track, time: F64) -> Bool {
  leg = legs[leg_at(legs, time)]
  lead(scenario, leg, track, time) < -tie and not is_faster(leg, track, time)
}

pub fn strike_speed(scenario: Scenario, legs: [Leg], track: Track, time: F64) -> F64 {
  var greatest = 0.0
  counts_all = not is_from_behind(scenario, legs, track, time)
  for n in leg_at(legs, time)..legs.size {
    // A leg that takes no time has no moment of its own, unless it's the last.
    (leg, is_last) = (legs[n], n + 1 == legs.size)
    if leg.ends == leg.starts and not is_last { continue }

    // No leg speeds up, so the first moment that counts is its fastest.
    first = max(time, leg.starts)
    greatest =
      max(greatest, if counts_all { leg.speed_at(first).abs() } else { -leg.speed_at(first) })
    level = first_level(scenario, leg, track, first, is_last) else continue
    if is_faster(leg, track, level) { greatest = max(greatest, leg.speed_at(level)) }
  }

  greatest
}

// A leg's first moment, from `first` on, at which the box isn't wholly behind the shuttle's center.
fn first_level(scenario: Scenario, leg: Leg, track: Track, first: F64, owns_end: Bool) -> F64? {
  if lead(scenario, leg, track, first) >= -tie { return first }
  if lead(scenario, leg, track, leg.ends) < if owns_end { -tie } else { tie } { return none }

  var behind = first, level = leg.ends
  for _ in 0..50 {
    middle = (behind + level) / 2.0
    if lead(scenario, leg, track, middle) < 0.0 { behind = middle } else { level = middle }
  }

  level
}

// The advice for some outcomes, if no track is invalid.
pub fn plain_advice(plans: [BrakingPlan], outcomes: [Outcome]) -> Advice {
  most_hits = outcomes.map(outcome => outcome.hits.size).max() else 0
  speeds = outcomes.map(outcome => greatest_first(outcome, most_hits + 1))
  var clear: Int? = none, struck: Int? = none, strikes: Int? = none
  for at, plan in plans {
    if outcomes[at].hits.is_empty() and (clear is none or is_harder(plans[clear else 0], plan)) {
      clear = at
    }

    if speeds[at][0] == 0.0 and (struck is none or is_harder(plans[struck else 0], plan)) {
      struck = at
    }

    best = strikes else at
    wins_tie = speeds[at] == speeds[best] and is_harder(plan, plans[best])
    if strikes is none or speeds[at] < speeds[best] or wins_tie { strikes = at }
  }

  if clear is some(at) { return :clear(at) }
  if struck is some(at) { return :struck(at) }
  if strikes is some(at) { :strikes(at) } else { :no_plans }
}

// A plan's strike speeds, with zeros once it has run out of hits.
fn greatest_first(outcome: Outcome, count: Size) -> List<F64> {
  List.filled_by(count, n => outcome.hits.get(n)?.strike_speed else 0.0).sorted().reversed()
}

fn is_harder(a: BrakingPlan, b: BrakingPlan) -> Bool {
  a.deceleration > b.deceleration or (a.deceleration == b.deceleration and a.delay < b.delay)
}
