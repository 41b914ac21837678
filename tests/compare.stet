// Judges the package's answers by the plain version.

import contact { Contact }
import ./plain { Times, contact_times }
import ./scenes { Scene }

// README.md's tolerance. A time alone can't have one, since a graze makes it arbitrarily sensitive.
const margin_tolerance = 0.002
const time_tolerance = 1e-6

fn covers(outer: Times?, inner: Times?) -> Bool {
  small = inner else return true
  large = outer else return false
  large.begins <= small.begins + time_tolerance and large.ends >= small.ends - time_tolerance
}

// Whether each contact covers the plain one, and is covered by that of a slightly larger box.
pub fn contacts_match(scene: Scene, contacts: [Contact]) -> Bool {
  by_id = Map.of(contacts, c => {
    (c.id, Times { begins: c.begins.float_seconds(), ends: c.ends.float_seconds() })
  })

  var wider = scene.settings
  wider.margin += margin_tolerance
  by_id.size == contacts.size and scene.tracks.all(track => {
    found: Times? = by_id.get(track.id)
    exact = contact_times(scene.shuttle, scene.path, track, scene.settings)
    covers(found, exact)
      and covers(contact_times(scene.shuttle, scene.path, track, wider), found)
      and (exact?.begins != 0.0 or found?.begins == 0.0)
  })
}
