// Calculates when each tracked object would touch a shuttle along its candidate paths.
//
// Lengths are in meters, speeds in meters per second, and headings in radians counterclockwise from
// the x axis. Everything is in one frame that's fixed to the ground, whose origin can be anywhere.

pub module

import ./core/braking
import ./core/choice { verdict }
import ./core/contacts
import ./core/geometry
import ./core/margins
import ./core/paths
import ./core/scene { Scene }
import ./core/survey { Survey, is_earliest_first, survey_in_parts }
import ./core/tracks { invalid_ids, is_valid, screen }

pub type Vector = geometry.Vector
pub type Track = tracks.Track
pub type Fault = tracks.Fault
pub type InvalidTrack = tracks.InvalidTrack
pub type Shuttle = paths.Shuttle
pub type Move = paths.Move
pub type Path = paths.Path
pub type Settings = margins.Settings
pub type BrakingPlan = braking.BrakingPlan
pub type Contact = contacts.Contact
pub type Braking = choice.Braking

// A mistake in the caller's own input. A bad track isn't one of these, since the others still
// matter. Paths, moves and plans are counted from 0.
pub type Problem = bad_shuttle | bad_settings | bad_move(Int, Int) | short_path(Int) | bad_plan(Int)

Problem is Shown {
  fn text(self) -> Text {
    match self {
      :bad_shuttle => "the shuttle has a negative size, or a number that's out of range"
      :bad_settings => "the horizon or a margin is negative or out of range"
      :bad_move(path, move) => "move {move} of path {path} has a number that's out of range"
      :short_path(path) => "path {path} ends before the horizon: add a move that drives on or waits"
      :bad_plan(plan) => "braking plan {plan} has a number that's negative or out of range"
    }
  }
}

pub data PathReport {
  // One for each object that touches the shuttle if it drives the path as planned. The earliest is
  // first, and those that begin together are in the order of their tracks.
  contacts: List<Contact>,
  // This is worked out even for a path with no threat, where braking could cause one from behind.
  braking: Braking,
}

// The earliest contact on the path, if there's any.
pub fn PathReport.threat(self) -> Contact? { @contacts.first() }

pub data Report {
  paths: List<PathReport>,      // One for each candidate, in their order.
  invalid: List<InvalidTrack>,  // The tracks that couldn't be assessed, in their order.
}

// Tries every candidate path against every track, both as planned and with each braking plan.
pub fn assess(
  shuttle: Shuttle,
  objects: [Track],
  candidates: [Path],
  plans: [BrakingPlan],
  settings: Settings,
) -> Report fails Problem {
  spec is_well_formed = shuttle.is_valid()
    and settings.is_valid()
    and plans.all(plan => plan.is_valid())
    and candidates.all(path => is_usable(path, settings.horizon))

  // The tracks have no say in this, so no bad track can cost the caller the others' answers.
  claim if is_well_formed { succeeds }
  tested claim if succeeds { is_well_formed }

  claim if succeeds {
    result.invalid.map(track => track.id) == invalid_ids(objects)
  }

  claim if succeeds { result.paths.size == candidates.size }

  // Nothing is called clear while some track couldn't be assessed.
  claim if succeeds and result.paths.any(path => path.braking is :clear(_)) {
    every track in objects { is_valid(track) }
  }

  // The threat is the earliest contact.
  claim if succeeds {
    every path in result.paths {
      every contact in path.contacts {
        path.threat() is some(first) and first.begins <= contact.begins
      }
    }
  }

  if not shuttle.is_valid() { fail :bad_shuttle }
  if not settings.is_valid() { fail :bad_settings }
  if plans.find_where(plan => not plan.is_valid()) is some(at) { fail :bad_plan(at) }

  screened = screen(objects)
  around = Scene(shuttle, objects, screened.valid, settings)
  has_invalid_tracks = not screened.invalid.is_empty()
  parts = survey_in_parts(around, candidates, plans, settings.horizon) catch _ {
    fail first_problem(candidates, settings.horizon)
  }

  reports = path_reports(parts, candidates.size, has_invalid_tracks)
  Report { paths: reports, invalid: screened.invalid }
}

// Each part is freed as soon as it's copied.
fn path_reports(
  take parts: List<Survey>,
  path_count: Size,
  has_invalid_tracks: Bool,
) -> List<PathReport> {
  claim result.size == (old parts).sum(part => part.paths.size)
  claim every path in result { is_earliest_first(path.contacts) }
  claim if has_invalid_tracks {
    every path in result { path.braking is not :clear(_) }
  }

  var reports = List<PathReport>()
  reports.reserve_exact(path_count)
  for part in take parts {
    for path, finding in part.paths {
      reports.push(PathReport {
        contacts: part.contacts_of(path),
        braking: verdict(finding.plan, has_invalid_tracks),
      })
    }
  }

  reports
}

spec fn is_usable(path: Path, horizon: Duration) -> Bool {
  path.moves.all(move => move.is_valid()) and path.duration() >= horizon
}

fn first_problem(candidates: [Path], horizon: Duration) -> Problem {
  claim not candidates.all(path => is_usable(path, horizon))

  for p, path in candidates {
    if path.moves.find_where(move => not move.is_valid()) is some(m) { return :bad_move(p, m) }

    // To guess that the shuttle stops dead, or that it drives on, could hide a collision.
    if path.duration() < horizon { return :short_path(p) }
  }

  panic("a path is refused only if it has a problem")
}
