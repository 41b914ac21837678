// Takes the paths through every stage: laying them out, finding their contacts and choosing a plan.

import parallel
import ./braking { BrakingPlan }
import ./choice { Chooser }
import ./contacts { Contact, Finder, Touch }
import ./course { BadPath, Batch }
import ./nearby { Nearby }
import ./paths { Path }
import ./scene { Scene }
import ./sizes { even_share }

// Where one path's contacts are, and the position of its gentlest clear plan.
pub data Finding { from: Size, to: Size, plan: Int? = none }

pub spec fn is_earliest_first(contacts: [Contact]) -> Bool {
  every at in 0..contacts.size { contacts[0].begins <= contacts[at].begins }
}

// The contacts are all in one list, for the caller's thread to copy. Small lists that one thread
// makes and another frees would leave megabytes in the allocator's caches.
pub type Survey { pub readonly paths: List<Finding> = [], contacts: List<Contact> = [] }
  claim every finding in @paths {
    finding.from <= finding.to <= @contacts.size and every at in finding.from..finding.to {
      @contacts[finding.from].begins <= @contacts[at].begins
    }
  }

pub fn Survey.contacts_of(self, path: Size) -> List<Contact> {
  require path < @paths.size
  claim is_earliest_first(result)

  @contacts[@paths[path].from..@paths[path].to]
}

// Sorts the touches too. The earliest is first, and a tie goes to the earlier track.
fn Survey.add_path(edit self, scene: Scene, edit touches: [Touch]) {
  claim @paths.size == old @paths.size + 1

  touches.sort_by(touch => (touch.begins, touch.track))
  from = @contacts.size
  for touch in touches { @contacts.push(touch.contact(scene)) }
  @paths.push(Finding { from, to: @contacts.size })
}

fn Survey.set_plan(edit self, path: Size, plan: Int?) {
  claim @paths.size == old @paths.size

  @paths[path].plan = plan
}

// The paths are shared among the cores in parts. Each part has to find its own way around the
// scene, so a much smaller one wouldn't be worth waking a thread for.
const most_paths_in_part = 64

pub fn survey_in_parts(
  scene: Scene,
  paths: [Path],
  plans: [BrakingPlan],
  horizon: Duration,
) -> List<Survey> fails BadPath {
  claim if succeeds { result.sum(part => part.paths.size) == paths.size }

  parts = paths.chunks(even_share(paths.size, most_paths_in_part)).list()
  surveys = parallel.map(parts, part => survey(scene, part, plans, horizon))
  prove every n in 0..parts.size { surveys[n].paths.size == parts[n].size }
  surveys
}

// Room is made for this many on each path at first.
const usual_contacts = 8

// This runs on one thread, a batch at a time.
fn survey(scene: Scene, paths: [Path], plans: [BrakingPlan], horizon: Duration) -> Survey
    fails BadPath {
  claim if succeeds { result.paths.size == paths.size }

  var batch = Batch(scene.size, horizon), nearby = Nearby(scene), finder = Finder(scene)
  var chooser = Chooser(plans, horizon), threats = List<Touch?>(), found = Survey {}
  found.paths.reserve_exact(paths.size)
  found.contacts.reserve_exact(usual_contacts * paths.size)
  while found.paths.size < paths.size {
    decreases paths.size - found.paths.size

    first = found.paths.size
    batch.lay_out(paths[first..])
    nearby.cover(scene, batch.all())
    finder.search(nearby, batch)
    threats.clear()
    for path in 0..batch.path_count() {
      edit touches = finder.next_path(scene, batch, path)
      found.add_path(scene, edit touches)
      threats.push(touches.first())
    }

    chooser.choose(scene, nearby, batch, threats)
    for path, plan in chooser.chosen { found.set_plan(first + path, plan) }
  }

  found
}
