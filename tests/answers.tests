// Gets and checks the answer to a case that was worked out by hand.

import contact {
  BrakingPlan, Hit, InvalidTrack, Move, Path, PathAdvice, Settings, Track, advise, assess,
}
import ./fixtures { ahead, bare, shuttle, usual_plans }

// Makes both calls on one path. They have to agree, and to return just these invalid tracks.
pub fn advice_for(
  tracks: [Track],
  plans: [BrakingPlan] = usual_plans,
  moves: [Move] = [ahead(8.0)],
  settings: Settings = bare,
  invalid: [InvalidTrack] = [],
) -> PathAdvice {
  paths = [Path { moves }]
  report = assess(shuttle, tracks, paths, plans, settings)
  advised = advise(shuttle, tracks, paths, plans, settings)
  expect report.invalid == invalid and advised.invalid == invalid
  expect report.paths == [advised.paths[0].report]
  advised.paths[0]
}

pub fn hit(id: u64, time: Duration, strike_speed: F64) -> Hit {
  Hit { id, time, is_from_behind: false, strike_speed }
}

pub fn from_behind(id: u64, time: Duration, strike_speed: F64 = 0.0) -> Hit {
  Hit { id, time, is_from_behind: true, strike_speed }
}

// Times are good to 0.01 s, and speeds to 0.05 m/s, but a zero is exact.
fn is_close(found: Hit, wanted: Hit) -> Bool {
  time_error = if wanted.time == 0s { 0s } else { 10ms }
  speed_error = if wanted.strike_speed == 0.0 { 0.0 } else { 0.05 }
  (found.id, found.is_from_behind) == (wanted.id, wanted.is_from_behind)
    and (found.time - wanted.time).abs() <= time_error
    and (found.strike_speed - wanted.strike_speed).abs() <= speed_error
}

pub fn expect_hits(path: PathAdvice, wanted: [[Hit]]) {
  expect path.outcomes.map(outcome => outcome.hits.size) == wanted.map(hits => hits.size)
  for at, hits in wanted {
    for n, one in hits { expect is_close(path.outcomes[at].hits[n], one) }
  }
}

pub fn expect_contact(path: PathAdvice, id: u64, begins: Duration, ends: Duration) {
  expect path.report.contacts.map(found => found.id) == [id]
  found = path.report.contacts[0]
  expect (found.begins - begins).abs() <= 2ms and (found.ends - ends).abs() <= 2ms
}
