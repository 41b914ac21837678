// Calculates when each tracked object would touch a shuttle along its candidate paths.
//
// Lengths are in meters, speeds in meters per second, and headings in radians counterclockwise from
// the x axis. Everything is in one frame that's fixed to the ground, whose origin can be anywhere.

pub module

import ./core/scene { Scene }
import ./core/braking
import ./core/choice { Chooser, verdict }
import ./core/contacts { Finder }
import ./core/course { Batch }
import ./core/geometry
import ./core/margins
import ./core/nearby { Nearby }
import ./core/paths
import ./core/tracks { invalid_ids, is_valid, screen }

pub type Vector = geometry.Vector
pub type Track = tracks.Track
pub type Fault = tracks.Fault
pub type InvalidTrack = tracks.InvalidTrack
pub type Shuttle = paths.Shuttle
pub type Move = paths.Move
pub type Path = paths.Path
pub type Settings = margins.Settings
pub type BrakingPlan = braking.BrakingPlan
pub type Contact = contacts.Contact
pub type Braking = choice.Braking

// A mistake in the caller's own input. A bad track isn't one of these, since the others still
// matter. Paths, moves and plans are counted from 0.
pub type Problem = bad_shuttle | bad_settings | bad_move(Int, Int) | short_path(Int) | bad_plan(Int)

Problem is Shown {
  fn text(self) -> Text {
    match self {
      :bad_shuttle => "the shuttle has a negative size, or a number that's out of range"
      :bad_settings => "the horizon or a margin is negative or out of range"
      :bad_move(path, move) => "move {move} of path {path} has a number that's out of range"
      :short_path(path) => "path {path} ends before the horizon: add a move that drives on or waits"
      :bad_plan(plan) => "braking plan {plan} has a number that's negative or out of range"
    }
  }
}

pub data PathReport {
  // One for each object that touches the shuttle if it drives the path as planned. The earliest is
  // first, and those that begin together are in the order of their tracks.
  contacts: List<Contact>,
  // This is worked out even for a path with no threat, where braking could cause one from behind.
  braking: Braking,
}

// The earliest contact on the path, if there's any.
pub fn PathReport.threat(self) -> Contact? { @contacts.first() }

pub data Report {
  paths: List<PathReport>,      // One for each candidate, in their order.
  invalid: List<InvalidTrack>,  // The tracks that couldn't be assessed, in their order.
}

// Tries every candidate path against every track, both as planned and with each braking plan.
pub fn assess(
  shuttle: Shuttle,
  objects: [Track],
  candidates: [Path],
  plans: [BrakingPlan],
  settings: Settings,
) -> Report fails Problem {
  // The tracks have no say in this, so no bad track can cost the caller the others' answers.
  tested claim succeeds
    == (shuttle.is_valid()
      and settings.is_valid()
      and plans.all(plan => plan.is_valid())
      and candidates.all(
        path => path.moves.all(move => move.is_valid()) and path.duration() >= settings.horizon
      ))

  claim if succeeds {
    result.invalid.map(track => track.id) == invalid_ids(objects)
  }

  claim if succeeds { result.paths.size == candidates.size }

  // Nothing is called clear while some track couldn't be assessed.
  claim if succeeds and result.paths.any(path => path.braking is :clear(_)) {
    every track in objects { is_valid(track) }
  }

  // The threat is the earliest contact.
  tested claim if succeeds {
    every path in result.paths {
      every contact in path.contacts {
        path.threat() is some(first) and first.begins <= contact.begins
      }
    }
  }

  if not shuttle.is_valid() { fail :bad_shuttle }
  if not settings.is_valid() { fail :bad_settings }
  if plans.find_where(plan => not plan.is_valid()) is some(at) { fail :bad_plan(at) }

  screened = screen(objects)
  around = Scene(shuttle, objects, screened.valid, settings)
  has_invalid_tracks = not screened.invalid.is_empty()
  reports = assess_paths(around, candidates, plans, settings.horizon, has_invalid_tracks) catch _ {
    fail first_problem(candidates, settings.horizon)
  }

  Report { paths: reports, invalid: screened.invalid }
}

fn first_problem(candidates: [Path], horizon: Duration) -> Problem {
  for p, path in candidates {
    if path.moves.find_where(move => not move.is_valid()) is some(m) { return :bad_move(p, m) }

    // To guess that the shuttle stops dead, or that it drives on, could hide a collision.
    if path.duration() < horizon { return :short_path(p) }
  }

  panic("a path is refused only if it has a problem")
}

fn assess_paths(
  around: Scene,
  candidates: [Path],
  plans: [BrakingPlan],
  horizon: Duration,
  has_invalid_tracks: Bool,
) -> List<PathReport> {
  var batch = Batch(around.size, horizon), nearby = Nearby(), finder = Finder(around)
  var chooser = Chooser(plans, horizon), threats = List<contacts.Touch?>()
  var reports = List<PathReport>()
  reports.reserve_exact(candidates.size)
  while reports.size < candidates.size {
    batch.lay_out(candidates[reports.size..])
    nearby.cover(around, batch.all())
    finder.search(nearby, batch)
    threats.clear()
    for path in 0..batch.path_count() {
      touches = finder.next_path(around, batch, path)
      threats.push(touches.first())
      reports.push(PathReport {
        contacts: touches.map(touch => touch.contact(around)),
        braking: :none_clear,
      })
    }

    chooser.choose(around, nearby, batch, threats)
    for path, edit report in reports.last_items(batch.path_count()) {
      report.braking = verdict(chooser.chosen[path], has_invalid_tracks)
    }
  }

  reports
}
