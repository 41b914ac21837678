// Calculates when each tracked object would touch a shuttle along its candidate paths.
//
// Lengths are in meters, speeds in meters per second, and headings in radians counterclockwise from
// the x axis. Everything is in one frame that's fixed to the ground, whose origin can be anywhere.

pub module

import ./core/advice { strikes_slower }
import ./core/choice
import ./core/contacts
import ./core/forecast { Forecaster, an_overlap_is_always_hit, is_forecast_of }
import ./core/geometry
import ./core/hits { ExactScene }
import ./core/margins { are_valid_settings }
import ./core/parts { answers_for }
import ./core/paths { is_usable, is_valid_move, is_valid_shuttle, time_of }
import ./core/plans { is_valid_plan }
import ./core/scene { Scene, an_overlap_is_listed, really_overlaps }
import ./core/setup { Setup }
import ./core/survey { Surveyor, an_overlap_is_reported, earliest_is_first, is_report_on }
import ./core/tracks { Screened, are_invalid_tracks_of, is_valid, screen, valid_tracks }

pub type Vector = geometry.Vector
pub type Track = tracks.Track
pub type Fault = tracks.Fault
pub type InvalidTrack = tracks.InvalidTrack
pub type Shuttle = paths.Shuttle
pub type Move = paths.Move
pub type Path = paths.Path
pub type Settings = margins.Settings
pub type BrakingPlan = plans.BrakingPlan
pub type Contact = contacts.Contact
pub type Braking = choice.Braking
pub type PathReport = survey.PathReport
pub type Hit = hits.Hit
pub type Outcome = hits.Outcome
pub type Advice = advice.Advice
pub type PathAdvice = forecast.PathAdvice

// A mistake in the caller's own input. A bad track isn't one of these, since the others still
// matter. Paths, moves and plans are counted from 0.
pub type Problem = bad_shuttle | bad_settings | bad_move(Int, Int) | short_path(Int) | bad_plan(Int)

Problem is Shown {
  fn text(self) -> Text {
    match self {
      :bad_shuttle => "the shuttle has a negative size, or a number that's out of range"
      :bad_settings => "the horizon, a margin or the clock allowance is negative or out of range"
      :bad_move(path, move) => "move {move} of path {path} has a number that's out of range"
      :short_path(path) => "path {path} ends before the horizon: add a move that drives on or waits"
      :bad_plan(plan) => "braking plan {plan} has a number that's negative or out of range"
    }
  }
}

pub data Report {
  paths: List<PathReport>,      // One for each candidate, in their order.
  invalid: List<InvalidTrack>,  // The tracks that couldn't be assessed, in their order.
}

// Tries every candidate path against every track, both as planned and with each braking plan.
pub fn assess(
  shuttle: Shuttle,
  objects: [Track],
  candidates: [Path],
  plans: [BrakingPlan],
  settings: Settings,
) -> Report fails Problem {
  // Whatever it's given, a call ends with a report or a Problem.
  claim never panics
  claim terminates

  // The tracks have no say in this, so no bad track can cost the caller the others' answers.
  claim succeeds == is_acceptable(shuttle, candidates, plans, settings)
  claim if fails Problem(problem) { problem.is_real(shuttle, candidates, plans, settings) }

  claim if succeeds {
    are_invalid_tracks_of(result.invalid, objects, settings.clock_allowance)
  }

  claim if succeeds { result.paths.size == candidates.size }

  // Nothing is called clear while some track couldn't be assessed.
  claim if succeeds and result.paths.any(path => path.braking is :clear(_)) {
    every track in objects { is_valid(track, settings.clock_allowance) }
  }

  // Each report is the answer for its own path, among just the valid tracks.
  claim if succeeds {
    any seen: Setup {
      seen.is_of(shuttle, objects, plans, settings)
        and every p, path in result.paths { is_report_on(path, seen, candidates[p]) }
    }
  }

  // An object that already overlaps is at exactly zero on every path, and no plan is clear of it.
  claim if succeeds {
    every track in valid_tracks(objects, settings.clock_allowance) {
      if really_overlaps(track, shuttle, settings) {
        every path in result.paths { path.has_overlap(track.id) }
      }
    }
  }

  // The threat is the earliest contact. It's the first listed, so a tie goes to the earlier track.
  claim if succeeds {
    every path in result.paths {
      path.threat() == path.contacts.get(0) and every contact in path.contacts {
        path.threat() is some(first) and first.begins <= contact.begins
      }
    }
  }

  (setup, screened) = prepare(shuttle, objects, plans, settings)
  reports = answers_for(Surveyor { setup }, candidates) catch _ {
    fail first_problem(candidates, settings.horizon)
  }

  prove every p, path in reports {
    every contact in path.contacts { path.contacts[0].begins <= contact.begins }
  } by {
    earliest_is_first(path, setup, candidates[p])
  }

  spec valid = valid_tracks(objects, settings.clock_allowance)
  prove every n, track in valid {
    every p, path in reports {
      if really_overlaps(track, shuttle, settings) { path.has_overlap(track.id) }
    }
  } by {
    an_overlap_is_listed(setup.scene, shuttle, valid, settings, n)
    an_overlap_is_reported(path, setup, candidates[p], n)
  }

  Report { paths: reports, invalid: screened.invalid }
}

pub data AdviceReport {
  paths: List<PathAdvice>,      // One for each candidate, in their order.
  invalid: List<InvalidTrack>,  // The tracks that couldn't be assessed, in their order.
}

// Does all that `assess` does, and also says what each plan would hit on each path, and
// which plan to follow even if none is clear.
pub fn advise(
  shuttle: Shuttle,
  objects: [Track],
  candidates: [Path],
  plans: [BrakingPlan],
  settings: Settings,
) -> AdviceReport fails Problem {
  claim never panics
  claim terminates

  claim succeeds == is_acceptable(shuttle, candidates, plans, settings)
  claim if fails Problem(problem) { problem.is_real(shuttle, candidates, plans, settings) }

  claim if succeeds {
    are_invalid_tracks_of(result.invalid, objects, settings.clock_allowance)
  }

  claim if succeeds { result.paths.size == candidates.size }

  // Each path has its own report, hits and advice, among just the valid tracks.
  claim if succeeds {
    any seen: Setup {
      seen.is_of(shuttle, objects, plans, settings)
        and every p, path in result.paths { is_forecast_of(path, seen, candidates[p]) }
    }
  }

  // Whenever a plan is listed, one is advised, and no listed plan has lower strike speeds, either
  // at their greatest or compared from there down.
  claim if succeeds and plans.size > 0 {
    every path in result.paths {
      path.advice.plan() is some(at)
        and 0 <= at < path.outcomes.size
        and path.outcomes.size == plans.size
        and every other in path.outcomes {
          path.outcomes[at].strike_speed() <= other.strike_speed()
            and not strikes_slower(other, path.outcomes[at])
        }
    }
  }

  // A plan with a hit is never advised as clear.
  claim if succeeds {
    every path in result.paths {
      if path.advice is :clear(at) | :clear_of_valid_tracks(at) {
        path.outcomes.get(at) is some(outcome) and outcome.hits.is_empty()
      }
    }
  }

  // No advice seems to cover a track that couldn't be assessed.
  claim if succeeds
      and result.paths.any(path => path.advice is :clear(_) | :struck(_) | :strikes(_)) {
    every track in objects { is_valid(track, settings.clock_allowance) }
  }

  // An object that already overlaps is a hit at exactly zero under every plan.
  claim if succeeds {
    every track in valid_tracks(objects, settings.clock_allowance) {
      if really_overlaps(track, shuttle, settings) {
        every path in result.paths { path.has_overlap(track.id) }
      }
    }
  }

  (setup, screened) = prepare(shuttle, objects, plans, settings)
  exact = ExactScene(shuttle, objects, screened.valid, settings)
  advised = answers_for(Forecaster(setup, exact), candidates) catch _ {
    fail first_problem(candidates, settings.horizon)
  }

  spec valid = valid_tracks(objects, settings.clock_allowance)
  prove every n, track in valid {
    every p, path in advised {
      if really_overlaps(track, shuttle, settings) { path.has_overlap(track.id) }
    }
  } by {
    an_overlap_is_listed(setup.scene, shuttle, valid, settings, n)
    an_overlap_is_always_hit(path, setup, candidates[p], n)
  }

  AdviceReport { paths: advised, invalid: screened.invalid }
}

// Both calls start with this. The paths are checked later, as they're laid out.
inline fn prepare(
  shuttle: Shuttle,
  objects: [Track],
  plans: [BrakingPlan],
  settings: Settings,
) -> (Setup, Screened) fails Problem {
  if not shuttle.is_valid() { fail :bad_shuttle }
  if not settings.is_valid() { fail :bad_settings }
  if plans.find_where(plan => not plan.is_valid()) is some(at) { fail :bad_plan(at) }

  screened = screen(objects, settings.clock_allowance)
  scene = Scene(shuttle, objects, screened.valid, settings)
  (Setup(scene, not screened.invalid.is_empty(), settings.horizon, plans), screened)
}

// Whether the caller's own input has no mistake.
spec fn is_acceptable(
  shuttle: Shuttle,
  candidates: [Path],
  plans: [BrakingPlan],
  settings: Settings,
) -> Bool {
  is_valid_shuttle(shuttle)
    and are_valid_settings(settings)
    and plans.all(plan => is_valid_plan(plan))
    and candidates.all(path => is_usable(path, settings.horizon.micros()))
}

// Whether it names something that really is wrong.
spec fn Problem.is_real(
  self,
  shuttle: Shuttle,
  candidates: [Path],
  plans: [BrakingPlan],
  settings: Settings,
) -> Bool {
  match self {
    :bad_shuttle => not is_valid_shuttle(shuttle)
    :bad_settings => not are_valid_settings(settings)
    :bad_plan(at) => plans.get(at) is some(plan) and not is_valid_plan(plan)
    :bad_move(p, m) => has_bad_move(candidates, p, m)
    :short_path(p) => has_short_path(candidates, p, settings.horizon)
  }
}

spec fn has_bad_move(candidates: [Path], p: Int, m: Int) -> Bool {
  candidates.get(p) is some(path) and path.moves.get(m) is some(move) and not is_valid_move(move)
}

spec fn has_short_path(candidates: [Path], p: Int, horizon: Duration) -> Bool {
  candidates.get(p) is some(path) and time_of(path.moves, path.moves.size) < horizon.micros()
}

fn first_problem(candidates: [Path], horizon: Duration) -> Problem {
  proved require any path in candidates { not is_usable(path, horizon.micros()) }
  claim never panics
  claim match result {
    :bad_move(p, m) => has_bad_move(candidates, p, m)
    :short_path(p) => has_short_path(candidates, p, horizon)
    else => false
  }

  for p, path in candidates {
    if path.moves.find_where(move => not move.is_valid()) is some(m) { return :bad_move(p, m) }

    // To guess that the shuttle stops dead, or that it drives on, could hide a collision.
    if path.duration() < horizon { return :short_path(p) }
  }

  panic("a path is refused only if it has a problem")
}
