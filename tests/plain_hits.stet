// The plain version of a hit's direction and strike speed, and of the advice.

import contact { Advice, BrakingPlan, Outcome, Shuttle, Track }
import ./plain { enlarged }
import ./plain_braking { Leg }
import ./scenes { Scene }

// A moment between two legs belongs to the later one, even if rounding has put that a hair later.
pub fn leg_at(legs: [Leg], time: F64) -> Size {
  legs.find_last_where(leg => leg.starts <= time + 1e-10) else panic("the first leg starts now")
}

pub fn shuttle_at(scene: Scene, legs: [Leg], time: F64) -> Shuttle {
  leg = legs[leg_at(legs, time)]
  center = scene.shuttle.center + leg.true_place_at(time)
  Shuttle { ..scene.shuttle, center, heading: leg.facing.y.atan2(leg.facing.x) }
}

// Rounding mustn't decide an exact tie, so places or speeds that are this close count as equal.
const tie = 1e-9

fn is_wholly_behind(scene: Scene, leg: Leg, track: Track, time: F64) -> Bool {
  // Map coordinates would be too coarse.
  local = Track { ..track, center: track.center - scene.shuttle.center }
  center = leg.true_place_at(time)
  enlarged(local, scene.settings, time).all(corner => (corner - center).dot(leg.facing) < -tie)
}

fn is_faster(leg: Leg, track: Track, time: F64) -> Bool {
  leg.speed_at(time) > track.velocity.dot(leg.facing) + tie
}

pub fn is_from_behind(scene: Scene, legs: [Leg], track: Track, time: F64) -> Bool {
  leg = legs[leg_at(legs, time)]
  is_wholly_behind(scene, leg, track, time) and not is_faster(leg, track, time)
}

pub fn strike_speed(legs: [Leg], time: F64, is_from_behind: Bool) -> F64 {
  var greatest = 0.0
  for n in leg_at(legs, time)..legs.size {
    // A leg that takes no time has no moment of its own, unless it's the last.
    if legs[n].ends == legs[n].starts and n + 1 < legs.size { continue }

    speed = legs[n].speed_at(max(time, legs[n].starts))
    greatest = max(greatest, if is_from_behind { -speed } else { speed.abs() })
  }

  greatest
}

// The advice for some outcomes, if no track is invalid.
pub fn advice_for(plans: [BrakingPlan], outcomes: [Outcome]) -> Advice {
  most_hits = outcomes.map(outcome => outcome.hits.size).max() else 0
  speeds = outcomes.map(outcome => greatest_first(outcome, most_hits + 1))
  var clear: Int? = none, struck: Int? = none, strikes: Int? = none
  for at, plan in plans {
    if outcomes[at].hits.is_empty() and (clear is none or is_harder(plans[clear else 0], plan)) {
      clear = at
    }

    if speeds[at][0] == 0.0 and (struck is none or is_harder(plans[struck else 0], plan)) {
      struck = at
    }

    best = strikes else at
    wins_tie = speeds[at] == speeds[best] and is_harder(plan, plans[best])
    if strikes is none or speeds[at] < speeds[best] or wins_tie { strikes = at }
  }

  if clear is some(at) { return :clear(at) }
  if struck is some(at) { return :struck(at) }
  if strikes is some(at) { :strikes(at) } else { :no_plans }
}

// A plan's strike speeds, with zeros once it has run out of hits.
fn greatest_first(outcome: Outcome, count: Size) -> List<F64> {
  List.filled_by(count, n => outcome.hits.get(n)?.strike_speed else 0.0).sorted().reversed()
}

fn is_harder(a: BrakingPlan, b: BrakingPlan) -> Bool {
  a.deceleration > b.deceleration or (a.deceleration == b.deceleration and a.delay < b.delay)
}
