// Judges the package's answers by the plain version.

import contact { BrakingPlan, Contact, Hit, Shuttle, Track }
import ./plain { Times, clearance, contact_times, overlap }
import ./plain_braking { Leg, lay_out, simulate_braking }
import ./plain_hits { is_from_behind, shuttle_at, strike_speed }
import ./scenarios { Scenario }

// README.md's tolerance. A time alone can't have one, since a graze makes it arbitrarily sensitive.
const margin_tolerance = 0.002
const time_tolerance = 1e-6

fn covers(outer: Times?, inner: Times?) -> Bool {
  small = inner else return true
  large = outer else return false
  large.begins <= small.begins + time_tolerance and large.ends >= small.ends - time_tolerance
}

// Whether each contact covers the plain one, and is covered by that of a slightly larger box.
pub fn contacts_match(scenario: Scenario, contacts: [Contact]) -> Bool {
  by_id = Map.of(contacts, c => {
    (c.id, Times { begins: c.begins.float_seconds(), ends: c.ends.float_seconds() })
  })

  var wider = scenario.settings
  wider.margin += margin_tolerance
  by_id.size == contacts.size and scenario.tracks.all(track => {
    found: Times? = by_id.get(track.id)
    exact = contact_times(scenario.shuttle, scenario.path, track, scenario.settings)
    covers(found, exact)
      and covers(contact_times(scenario.shuttle, scenario.path, track, wider), found)
      and (exact?.begins != 0.0 or found?.begins == 0.0)
  })
}

// README.md's extra room for the braking simulation.
const braking_tolerance = 0.01

// Whether the plain simulation agrees that a plan is clear, or that it isn't. Either answer is
// right for a box that only comes within the tolerance.
pub fn plan_matches(scenario: Scenario, plan: BrakingPlan, is_clear: Bool) -> Bool {
  if is_clear { return not plain_touches(scenario, plan, -1.0) }

  var wider = scenario
  wider.settings.margin += braking_tolerance + margin_tolerance
  plain_touches(wider, plan, 1.0)
}

pub fn plain_touches(scenario: Scenario, plan: BrakingPlan, slack_sign: F64) -> Bool {
  legs = legs_under(scenario, plan)
  scenario.tracks.any(track => first_touch(scenario, legs, track, slack_sign) is not none)
}

pub fn legs_under(scenario: Scenario, plan: BrakingPlan) -> List<Leg> {
  horizon = scenario.settings.horizon
  simulate_braking(lay_out(scenario.path, scenario.shuttle.heading, horizon), plan, horizon)
}

// Each end of the shuttle is moved out by `slack_sign` times its leg's slack, so that a touch is
// certain if that's -1, and a miss is if it's 1.
pub fn first_touch(scenario: Scenario, legs: [Leg], track: Track, slack_sign: F64) -> F64? {
  shuttle = scenario.shuttle
  for leg in legs {
    from = Shuttle {
      center: shuttle.center + leg.from,
      heading: leg.facing.y.atan2(leg.facing.x),
      length: shuttle.length + 2.0 * slack_sign * leg.slack,
      width: shuttle.width,
    }

    if from.length < 0.0 { continue }

    to = Shuttle { ..from, center: shuttle.center + leg.to() }
    span = Times { begins: leg.starts, ends: leg.ends }
    if overlap(from, to, span, track, scenario.settings) is some(times) { return times.begins }
  }

  none
}

// Whether a plan's hits are in order, and each track has the one that the plain version gives it.
// The identifiers have to rise from track to track.
pub fn hits_match(scenario: Scenario, plan: BrakingPlan, hits: [Hit]) -> Bool {
  (legs, by_id) = (legs_under(scenario, plan), Map.of(hits, hit => (hit.id, hit)))
  var wider = scenario
  wider.settings.margin += braking_tolerance + margin_tolerance
  hits.map(hit => (hit.time, hit.id)).is_sorted()
    and scenario.tracks.count(track => by_id.has(track.id)) == hits.size
    and scenario.tracks.all(track => {
      latest = first_touch(scenario, legs, track, -1.0)
      hit = by_id.get(track.id) else return latest is none
      earliest = first_touch(wider, legs, track, 1.0) else return false
      time = hit.time.float_seconds()
      earliest - time_tolerance <= time <= (latest else time) + time_tolerance
        and is_in_time(scenario, legs, track, time)
        and is_described(scenario, legs, track, hit)
    })
}

// This has no slack, so it's far finer than `first_touch`, but it looks at just one moment.
fn is_in_time(scenario: Scenario, legs: [Leg], track: Track, time: F64) -> Bool {
  before = time - 1.001 * time_tolerance
  before < 0.0
    or clearance(shuttle_at(scenario, legs, before), track, scenario.settings, before) > 0.0
}

fn is_described(scenario: Scenario, legs: [Leg], track: Track, hit: Hit) -> Bool {
  time = hit.time.float_seconds()
  speed = strike_speed(scenario, legs, track, time)
  hit.is_from_behind == is_from_behind(scenario, legs, track, time)
    and (hit.strike_speed - speed).abs() < 1e-7
    and (speed > 1e-12 or hit.strike_speed == 0.0)
}
