// Invalid tracks: which fault each comes back with, and what's said of the others meanwhile.

import contact { InvalidTrack, Track, assess }
import ./answers { advice_for, expect_contact }
import ./fixtures { ahead, bare, brake, crate, follower, lenient, shuttle, square, walker }

const lost = square(F64.nan(), id: 3)
const just_lost: [InvalidTrack] = [InvalidTrack { id: 3, fault: :center }]

test "invalid tracks come back even with no path to try" {
  expect assess(shuttle, [crate(0.0, F64.infinity())], [], [], bare).invalid.size == 1
}

test "an invalid track comes back, and has no hits" {
  path = advice_for([walker, follower, lost], invalid: just_lost)
  expect path.outcomes == advice_for([walker, follower]).outcomes
  expect path.advice == :struck_among_valid_tracks(1)

  unplanned = advice_for([walker, follower, lost], [], invalid: just_lost)
  expect unplanned.outcomes.is_empty() and unplanned.advice == :no_plans
}

test "advice of each kind shows that it covers only the valid tracks" {
  expect advice_for([lost, walker], invalid: just_lost).advice == :clear_of_valid_tracks(1)
  expect advice_for([lost, square(8.5)], invalid: just_lost).advice
    == :strikes_among_valid_tracks(2)
}

test "no plan is called simply clear while a track is invalid" {
  (plans, moves) = ([brake(2.0)], List.filled(10, ahead(10.0, 500ms)))
  alone = advice_for([lost], plans, moves, invalid: just_lost)
  expect alone.report.braking == :clear_of_valid_tracks(0)

  blocked = advice_for([lost, crate(9.0, 0.0)], plans, moves, invalid: just_lost)
  expect blocked.report.braking == :none_clear
}

test "the allowance excuses no other fault, and the earliest field's is still reported" {
  tracks = [
    square(F64.nan(), age: -20ms),
    Track { ..square(30.0, age: -60ms, id: 2), width: -1.0 },
    square(24.5, age: -20ms, id: 3),
  ]

  invalid = [InvalidTrack { id: 1, fault: :center }, InvalidTrack { id: 2, fault: :size }]
  path = advice_for(tracks, settings: lenient, invalid: invalid)
  expect_contact(path, 3, 2.75s, 3.375s)
  expect path.report.braking == :clear_of_valid_tracks(1)
  expect path.advice == :clear_of_valid_tracks(1)
}

test "a track's age comes after its speed error, and before its sideways error" {
  tracks = [
    Track { ..square(30.0, age: -1us), sideways_error: -1.0 },
    Track { ..square(30.0, age: -1us, id: 2), speed_error: -1.0 },
    Track { ..square(30.0, id: 3), sideways_error: -1.0 },
  ]

  others = [
    InvalidTrack { id: 2, fault: :speed_error },
    InvalidTrack { id: 3, fault: :speed_error },
  ]
  _ = advice_for(tracks, invalid: [InvalidTrack { id: 1, fault: :age }, others[0], others[1]])
  _ = advice_for(tracks, settings: lenient, invalid: [
    InvalidTrack { id: 1, fault: :speed_error },
    others[0],
    others[1],
  ])
}
