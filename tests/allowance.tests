// Tracks that are stamped a little in the future.

import contact { Hit, InvalidTrack, Settings, Track }
import random
import ./answers { advice_for, expect_contact, hit }
import ./compare { contacts_match, hits_match, plan_matches }
import ./fixtures { ahead, bare, lenient, square }
import ./scenarios { any_plan, any_plans, any_scenario, between, stamp_ahead }

test "a track within the allowance is assessed" {
  path = advice_for([square(24.5, age: each(-20ms, -50ms))], settings: lenient)
  expect_contact(path, 1, 2.75s, 3.375s)
  expect path.report.braking == :clear(1) and path.advice == :clear(1)
}

test "a track beyond the allowance is invalid for its age, and the allowance is usually zero" {
  (age, settings) = each((-50_001us, lenient), (-1us, bare))
  path = advice_for([square(24.5, age: age)], settings: settings, invalid: [
    InvalidTrack { id: 1, fault: :age },
  ])
  expect path.report.contacts.is_empty()
  expect path.report.braking == :clear_of_valid_tracks(0)
  expect path.advice == :clear_of_valid_tracks(0)
}

test "a track gets to its reported center only when its stamp comes due" {
  expect_contact(
    advice_for([square(42.0, speed: -10.0, age: -50ms)], settings: lenient),
    1,
    2.222s,
    2.5s,
  )
  expect_contact(advice_for([square(42.0, speed: -10.0)], settings: lenient), 1, 2.194s, 2.472s)
}

test "a track that will have left by its stamp can still overlap now" {
  path = advice_for([square(2.8, speed: 10.0, age: -50ms)], settings: lenient)
  expect_contact(path, 1, 0s, 100ms)
  expect path.report.contacts[0].begins == 0s
  hit = Hit { id: 1, time: 0s, is_from_behind: false, strike_speed: 8.0 }
  expect path.outcomes.map(outcome => outcome.hits) == [[hit], [hit], [hit]]
  expect path.advice == :strikes(2)

  gone = advice_for([square(2.8, speed: 10.0)], settings: lenient)
  expect gone.report.contacts.is_empty() and gone.advice == :clear(0)
}

test "the allowance doesn't change an old track's box" {
  old_track = Track { ..square(24.5, age: 100ms), speed_error: 0.3 }
  settings = Settings { ..bare, margin: 0.2, margin_growth: 0.5 }
  path = advice_for([old_track], settings: Settings { ..settings, clock_allowance: 50ms })
  expect_contact(path, 1, 2.617s, 3.543s)
  expect path == advice_for([old_track], settings: settings)
}

test "neither a speed error nor the margin's growth hides an overlap that's stamped ahead" {
  // Its back is 1 cm inside the shuttle's margin, and it's leaving.
  margin = each(0.0, 0.2)
  track = Track {
    ..square(3.49 + margin, speed: 20.0, age: -50ms),
    speed_error: each(0.0, 0.3, 11.0, 1e9),
  }

  path = advice_for([track], settings: Settings {
    ..lenient,
    margin,
    margin_growth: each(0.0, 0.5, 1e9),
  })

  expect path.report.threat()?.begins == 0s and path.report.braking == :none_clear
  expect path.outcomes.map(outcome => outcome.hits[0].time) == [0s, 0s, 0s]
}

test "a walker in the lane is a threat in every frame, with ages from -5 to 45 ms" {
  settings = Settings { horizon: 5s, margin: 0.2, margin_growth: 0.5, clock_allowance: 5ms }
  walker = Track { ..square(24.5, age: each(-5..=45) * 1ms), speed_error: 0.3 }
  expect advice_for([walker], settings: settings).report.threat()?.id == 1
}

test "contacts, plans and hits match the plain version when tracks are stamped ahead" (seed: u64) {
  var rng = random.new(seed)
  var scenario = any_scenario(edit rng, rng.below(40))
  stamp_ahead(edit rng, edit scenario)
  plan = any_plan(edit rng)
  report = scenario.assessed([plan])
  path = scenario.path_advice([plan])
  expect report.invalid.is_empty() and report.paths == [path.report]
  expect contacts_match(scenario, path.report.contacts)
  expect plan_matches(scenario, plan, path.report.braking == :clear(0))
  expect hits_match(scenario, plan, path.outcomes[0].hits)
}

// This doesn't use the plain version, which would share a mistake in the formula for a box.
test "more doubt about a track that's stamped ahead never loses or shortens its contact" (
  seed: u64,
) {
  var rng = random.new(seed)
  var scenario = any_scenario(edit rng, 60)
  stamp_ahead(edit rng, edit scenario)
  before = scenario.contacts()

  scenario.settings.margin_growth += between(edit rng, 0.1, 2.0)
  for edit track in scenario.tracks { track.speed_error += between(edit rng, 0.1, 2.0) }
  after = scenario.contacts()
  for found in before {
    expect after.any(wider => {
      wider.id == found.id and wider.begins <= found.begins + 1us and wider.ends >= found.ends - 1us
    })
  }
}

test "the allowance changes no answer when no age is negative" (seed: u64) {
  var rng = random.new(seed)
  var scenario = any_scenario(edit rng, rng.between(1, 40))
  if rng.chance(0.3) { scenario.tracks[0].width = -1.0 }
  listed = any_plans(edit rng, 4)
  report = scenario.assessed(listed)
  advised = scenario.advised(listed)

  for allowance in [1us, rng.below(1_000_000) * 1us, 1s] {
    scenario.settings.clock_allowance = allowance
    expect scenario.assessed(listed) == report
    expect scenario.advised(listed) == advised
  }
}
