// Takes some paths through every stage, a batch at a time, on one thread.

import ./braking { BrakingPlan }
import ./choice { Chooser }
import ./contacts { Contact, Finder, Touch }
import ./course { BadPath, Batch }
import ./nearby { Nearby }
import ./paths { Path }
import ./scene { Scene }

// Where one path's contacts are, and the position of its gentlest clear plan.
pub data Finding { from: Size, to: Size, plan: Int? = none }

// The contacts are all in one list, for the caller's thread to copy. Small lists that one thread
// makes and another frees would leave megabytes in the allocator's caches.
pub data Survey { paths: List<Finding> = [], contacts: List<Contact> = [] }

pub inline fn Survey.contacts_of(self, finding: Finding) -> List<Contact> {
  @contacts[finding.from..finding.to]
}

// Room is made for this many on each path at first.
const usual_contacts = 8

pub fn survey(scene: Scene, paths: [Path], plans: [BrakingPlan], horizon: Duration) -> Survey
    fails BadPath {
  claim if succeeds { result.paths.size == paths.size }

  var batch = Batch(scene.size, horizon), nearby = Nearby(scene), finder = Finder(scene)
  var chooser = Chooser(plans, horizon), threats = List<Touch?>(), found = Survey {}
  found.paths.reserve_exact(paths.size)
  found.contacts.reserve_exact(usual_contacts * paths.size)
  while found.paths.size < paths.size {
    decreases paths.size - found.paths.size

    first = found.paths.size
    batch.lay_out(paths[first..])
    nearby.cover(scene, batch.all())
    finder.search(nearby, batch)
    threats.clear()
    for path in 0..batch.path_count() {
      touches = finder.next_path(scene, batch, path)
      threats.push(touches.first())
      found.paths.push(Finding {
        from: found.contacts.size,
        to: found.contacts.size + touches.size,
      })

      for touch in touches { found.contacts.push(touch.contact(scene)) }
    }

    chooser.choose(scene, nearby, batch, threats)
    for path, plan in chooser.chosen { found.paths[first + path].plan = plan }
  }

  found
}
