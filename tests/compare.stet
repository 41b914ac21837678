// Judges the package's answers by the plain version.

import contact { BrakingPlan, Contact, Shuttle }
import ./plain { Times, contact_times, overlap }
import ./plain_braking { lay_out, simulate_braking }
import ./scenes { Scene }

// README.md's tolerance. A time alone can't have one, since a graze makes it arbitrarily sensitive.
const margin_tolerance = 0.002
const time_tolerance = 1e-6

fn covers(outer: Times?, inner: Times?) -> Bool {
  small = inner else return true
  large = outer else return false
  large.begins <= small.begins + time_tolerance and large.ends >= small.ends - time_tolerance
}

// Whether each contact covers the plain one, and is covered by that of a slightly larger box.
pub fn contacts_match(scene: Scene, contacts: [Contact]) -> Bool {
  by_id = Map.of(contacts, c => {
    (c.id, Times { begins: c.begins.float_seconds(), ends: c.ends.float_seconds() })
  })

  var wider = scene.settings
  wider.margin += margin_tolerance
  by_id.size == contacts.size and scene.tracks.all(track => {
    found: Times? = by_id.get(track.id)
    exact = contact_times(scene.shuttle, scene.path, track, scene.settings)
    covers(found, exact)
      and covers(contact_times(scene.shuttle, scene.path, track, wider), found)
      and (exact?.begins != 0.0 or found?.begins == 0.0)
  })
}

// README.md's extra room for the braking simulation.
const braking_tolerance = 0.01

// Whether the plain simulation agrees that a plan is clear, or that it isn't. Either answer is
// right for a box that only comes within the tolerance.
pub fn plan_matches(scene: Scene, plan: BrakingPlan, is_clear: Bool) -> Bool {
  if is_clear { return not plain_touches(scene, plan, -1.0) }

  var wider = scene
  wider.settings.margin += braking_tolerance + margin_tolerance
  plain_touches(wider, plan, 1.0)
}

// Each end of the shuttle is moved out by `slack_sign` times its leg's slack, so that a touch is
// certain if that's -1, and a miss is if it's 1.
pub fn plain_touches(scene: Scene, plan: BrakingPlan, slack_sign: F64) -> Bool {
  (shuttle, horizon) = (scene.shuttle, scene.settings.horizon)
  simulate_braking(lay_out(scene.path, shuttle.heading, horizon), plan, horizon).any(leg => {
    from = Shuttle {
      center: shuttle.center + leg.from,
      heading: leg.facing.y.atan2(leg.facing.x),
      length: shuttle.length + 2.0 * slack_sign * leg.slack,
      width: shuttle.width,
    }

    to = Shuttle { ..from, center: shuttle.center + leg.to() }
    span = Times { begins: leg.starts, ends: leg.ends }
    from.length >= 0.0
      and scene.tracks.any(track => overlap(from, to, span, track, scene.settings) is not none)
  })
}
