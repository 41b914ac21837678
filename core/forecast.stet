// Takes the paths through the stages that find each plan's hits, and advise one.

import parallel
import ./advice { Advice, advice_on, gentlest_clear }
import ./braking { BrakingPlan }
import ./choice { gentlest_first, verdict }
import ./contacts { Contact, Finder }
import ./course { BadPath, Batch }
import ./hits { Forecaster, Outcome }
import ./margins { Hazard }
import ./nearby { Nearby }
import ./paths { Path }
import ./scene { Scene }
import ./sizes { even_cuts }
import ./survey { PathReport, most_paths_in_part }

pub data PathAdvice {
  report: PathReport,       // What `assess` says of the path.
  outcomes: List<Outcome>,  // One for each plan, in their order.
  advice: Advice,
}

// `order` has the plans' positions, gentlest first.
fn PathAdvice.new(
  take contacts: List<Contact>,
  take outcomes: List<Outcome>,
  plans: [BrakingPlan],
  order: [Int],
  has_invalid_tracks: Bool,
) -> PathAdvice {
  braking = verdict(gentlest_clear(outcomes, order), has_invalid_tracks)
  advice = advice_on(plans, outcomes, order, has_invalid_tracks)
  PathAdvice { report: PathReport { contacts, braking }, outcomes, advice }
}

// `hazards` are the scene's boxes in F64, and `heading` is the shuttle's own.
pub fn advise_paths(
  scene: Scene,
  hazards: [Hazard],
  heading: F64,
  paths: [Path],
  plans: [BrakingPlan],
  horizon: Duration,
  has_invalid_tracks: Bool,
) -> List<PathAdvice> fails BadPath {
  cuts = even_cuts(paths.size, most_paths_in_part)
  parts = parallel.filled_by(cuts.size - 1, n => {
    own = paths[cuts[n]..cuts[n + 1]]
    advise_part(scene, hazards, heading, own, plans, horizon, has_invalid_tracks)
  })

  var advised = List<PathAdvice>()
  advised.reserve_exact(paths.size)
  for part in take parts { advised.append(part else fail BadPath {}) }
  advised
}

// This runs on one thread, a batch at a time. It returns none if some path is bad.
fn advise_part(
  scene: Scene,
  hazards: [Hazard],
  heading: F64,
  paths: [Path],
  plans: [BrakingPlan],
  horizon: Duration,
  has_invalid_tracks: Bool,
) -> List<PathAdvice>? {
  var batch = Batch(scene.size, horizon), nearby = Nearby(scene), finder = Finder(scene)
  var forecaster = Forecaster(plans, heading, horizon), advised = List<PathAdvice>()
  order = gentlest_first(plans)
  advised.reserve_exact(paths.size)
  while advised.size < paths.size {
    decreases paths.size - advised.size

    batch.lay_out(paths[advised.size..]) catch _ { return none }
    nearby.cover(scene, batch.all())
    finder.search(scene, nearby, batch)
    for path in 0..batch.path_count() {
      var contacts = List<Contact>()
      _ = finder.next_path(scene, batch, path, edit contacts)
      outcomes = forecaster.outcomes(scene, hazards, nearby, batch, path, finder.latest_touches())
      advised.push(PathAdvice(contacts, outcomes, plans, order, has_invalid_tracks))
    }
  }

  advised
}
