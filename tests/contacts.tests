import contact { Settings, Track }
import random
import ./compare { contacts_match }
import ./halving { Graze }
import ./plain { Corners, contact_times, corners, direction }
import ./scenarios { any_scenario, between }

test "times match the plain version, and the earliest comes first" (seed: u64) {
  var rng = random.new(seed)
  scenario = any_scenario(edit rng, rng.below(70))
  contacts = scenario.contacts()
  expect contacts_match(scenario, contacts)
  expect contacts.map(found => found.begins).is_sorted()
}

test "the comparison with the plain version notices a contact that's lost, late or early" {
  var rng = random.new(1)
  scenario = any_scenario(edit rng, 200)
  var contacts = scenario.contacts()
  expect contacts_match(scenario, contacts)
  expect not contacts_match(scenario, contacts[1..])

  contacts[contacts.size / 2].begins += each(-20ms, 1ms)
  expect not contacts_match(scenario, contacts)
}

// Random boxes seldom graze, so this searches for the least margin at which the plain version finds
// a contact. There, F32 rounding alone would decide the answer if the boxes weren't padded.
test "rounding never hides the faintest touch" (seed: u64) {
  var rng = random.new(seed)
  scenario = any_scenario(edit rng, 1)
  margins = Graze { clear: 0.0, touching: 1000.0 }.narrowed(40, margin => {
    settings = Settings { ..scenario.settings, margin }
    contact_times(scenario.shuttle, scenario.path, scenario.tracks[0], settings) is none
  })

  expect scenario.with_margin(margins.touching).contacts().size == 1
}

// Whether any sides cross. This uses no shadows or gaps, so it shares no idea with either version.
fn outlines_cross(a: Corners, b: Corners) -> Bool {
  for i in 0..4 {
    for j in 0..4 {
      (p, q, r, s) = (a[i], a[(i + 1) % 4], b[j], b[(j + 1) % 4])
      splits_b = (q - p).cross(r - p) * (q - p).cross(s - p) < -1e-6
      splits_a = (s - r).cross(p - r) * (s - r).cross(q - r) < -1e-6
      if splits_a and splits_b { return true }
    }
  }

  false
}

test "a real object, at any speed within its error, never hits the shuttle unannounced" (
  seed: u64,
) {
  var rng = random.new(seed)
  scenario = any_scenario(edit rng, 40)
  contacts = scenario.contacts()
  shuttle = scenario.shuttle
  for track in scenario.tracks {
    velocity = track.velocity + velocity_error(edit rng, track)
    var center = shuttle.center, now = 0s
    for move in scenario.path.moves {
      now += move.duration
      if now >= scenario.settings.horizon { break }

      center = center + direction(move.heading).scale(move.speed * move.duration.float_seconds())
      place = track.center + velocity.scale((track.age + now).float_seconds())
      object = corners(place, track.heading, track.length, track.width)
      if outlines_cross(object, corners(center, move.heading, shuttle.length, shuttle.width)) {
        expect contacts.any(found => found.id == track.id and found.begins <= now <= found.ends)
      }
    }
  }
}

// An error that's as large as the track allows.
fn velocity_error(edit rng: random.Rng, track: Track) -> contact.Vector {
  error = direction(between(edit rng, 0.0, 7.0))
  across = track.sideways_error else track.speed_error
  error.times(contact.Vector { x: track.speed_error, y: across }).rotate(direction(track.heading))
}
