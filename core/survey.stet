// Takes the paths through every stage: laying them out, finding their contacts and choosing a plan.

import parallel
import ./braking { BrakingPlan }
import ./choice { Braking, Chooser, verdict }
import ./contacts { Contact, Finder, Touch }
import ./course { BadPath, Batch }
import ./nearby { Nearby }
import ./paths { Path, is_usable }
import ./scene { Scene }
import ./sizes { even_cuts }

pub data PathReport {
  // One for each object that touches the shuttle if it drives the path as planned. The earliest is
  // first, and those that begin together are in the order of their tracks.
  contacts: List<Contact>,
  // This is worked out even for a path with no threat, where braking could cause one from behind.
  braking: Braking,
}

// The earliest contact on the path, if there's any.
pub fn PathReport.threat(self) -> Contact? { @contacts.first() }

// Where one path's contacts are, and the position of its gentlest clear plan.
data Finding { from: Size, to: Size, plan: Int? = none }

pub spec fn is_earliest_first(contacts: [Contact]) -> Bool {
  every at in 0..contacts.size { contacts[0].begins <= contacts[at].begins }
}

// The contacts are all in one list, for the caller's thread to copy. Small lists that one thread
// makes and another frees would leave megabytes in the allocator's caches.
type Survey { paths: List<Finding> = [], contacts: List<Contact> = [] }
  claim every finding in @paths {
    finding.from <= finding.to <= @contacts.size and every at in finding.from..finding.to {
      @contacts[finding.from].begins <= @contacts[at].begins
    }
  }

fn Survey.contacts_of(self, path: Size) -> List<Contact> {
  require path < @paths.size
  claim is_earliest_first(result)

  @contacts[@paths[path].from..@paths[path].to]
}

// Sorts the touches too. The earliest is first, and a tie goes to the earlier track.
fn Survey.add_path(edit self, scene: Scene, edit touches: [Touch]) {
  claim @paths.size == old @paths.size + 1

  touches.sort_by(touch => (touch.begins, touch.track))
  from = @contacts.size
  for touch in touches { @contacts.push(touch.contact(scene)) }
  @paths.push(Finding { from, to: @contacts.size })
}

fn Survey.set_plan(edit self, path: Size, plan: Int?) {
  claim @paths.size == old @paths.size

  @paths[path].plan = plan
}

// The paths are shared among the cores in parts. Each part has to find its own way around the
// scene, so a much smaller one wouldn't be worth waking a thread for.
const most_paths_in_part = 64

pub fn path_reports(
  scene: Scene,
  paths: [Path],
  plans: [BrakingPlan],
  horizon: Duration,
  has_invalid_tracks: Bool,
) -> List<PathReport> fails BadPath {
  claim succeeds == every path in paths { is_usable(path, horizon.micros()) }
  claim if succeeds { result.size == paths.size }
  claim if succeeds {
    every path in result { is_earliest_first(path.contacts) }
  }

  claim if succeeds and has_invalid_tracks {
    every path in result { path.braking is not :clear(_) }
  }

  cuts = even_cuts(paths.size, most_paths_in_part)
  surveys = parallel.filled_by(
    cuts.size - 1,
    n => survey(scene, paths[cuts[n]..cuts[n + 1]], plans, horizon),
  )

  // Each part is freed as soon as it's copied.
  var reports = List<PathReport>()
  reports.reserve_exact(paths.size)
  for n, found in take surveys {
    invariant reports.size == cuts[n]
    invariant every p in 0..reports.size { is_usable(paths[p], horizon.micros()) }

    spec own = paths[cuts[n]..cuts[n + 1]]
    prove every p in cuts[n]..cuts[n + 1] { identical(paths[p], own[p - cuts[n]]) }
    part = found else fail BadPath {}
    for p, finding in part.paths {
      reports.push(PathReport {
        contacts: part.contacts_of(p),
        braking: verdict(finding.plan, has_invalid_tracks),
      })
    }
  }

  reports
}

// Room is made for this many on each path at first.
const usual_contacts = 8

// This runs on one thread, a batch at a time. It returns none if some path is bad.
fn survey(scene: Scene, paths: [Path], plans: [BrakingPlan], horizon: Duration) -> Survey? {
  claim (result is not none) == every path in paths { is_usable(path, horizon.micros()) }
  claim if result is some(found) { found.paths.size == paths.size }

  var batch = Batch(scene.size, horizon), nearby = Nearby(scene), finder = Finder(scene)
  var chooser = Chooser(plans, horizon), threats = List<Touch?>(), found = Survey {}
  found.paths.reserve_exact(paths.size)
  found.contacts.reserve_exact(usual_contacts * paths.size)
  while found.paths.size < paths.size {
    decreases paths.size - found.paths.size
    invariant nearby.is_for(scene)
    invariant found.paths.size <= paths.size and batch.horizon == horizon.micros()
    invariant every p in 0..found.paths.size { is_usable(paths[p], horizon.micros()) }

    first = found.paths.size
    batch.lay_out(paths[first..]) catch _ { return none }
    nearby.cover(scene, batch.all())
    finder.search(scene, nearby, batch)
    threats.clear()
    for path in 0..batch.path_count() {
      edit touches = finder.next_path(scene, batch, path)
      found.add_path(scene, edit touches)
      threats.push(touches.first())
    }

    chooser.choose(scene, nearby, batch, threats)
    for path, plan in chooser.chosen { found.set_plan(first + path, plan) }
  }

  found
}
