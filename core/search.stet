// The first stages of both calls, which lay out a batch of paths and find their contacts.

import ./contacts { Contact, ContactFinder, FoundContact, are_contacts_on, is_threat_on }
import ./course { BadPath, Batch, a_course_runs_forward, is_course_of, runs_forward }
import ./nearby { Nearby }
import ./paths { Path, is_usable }
import ./setup { Setup }

// This keeps its lists from one batch to the next.
pub type Search { pub readonly batch: Batch, pub readonly nearby: Nearby, finder: ContactFinder }

pub spec fn Search.is_for(self, setup: Setup) -> Bool {
  identical(@batch.size, setup.scene.size)
    and @batch.horizon == setup.horizon.micros()
    and @nearby.is_for(setup.scene)
    and @finder.is_for(setup.scene)
}

pub inline fn Search.new(setup: Setup) -> Search {
  claim result.is_for(setup)

  scene = setup.scene
  Search {
    batch: Batch(scene.size, setup.horizon),
    nearby: Nearby(scene),
    finder: ContactFinder(scene),
  }
}

// Whether its batch is ready for the braking plans to be tried on.
pub spec fn Search.is_ready(self, setup: Setup) -> Bool {
  @is_for(setup)
    and @nearby.is_ready(setup.scene, @batch.all())
    and every p in 0..@batch.path_count() { runs_forward(@batch.course(p)) }
}

// Whether it's ready, and has given out the contacts of just the paths before one.
pub spec fn Search.is_at(self, setup: Setup, path: Size) -> Bool {
  @is_ready(setup)
    and path <= @batch.path_count()
    and @finder.is_at(setup.scene, @batch.all(), @batch.first_of(path))
}

// Takes the first few of some paths as its batch, and searches them.
pub inline fn Search.next_batch(edit self, setup: Setup, paths: [Path]) fails BadPath {
  proved require @is_for(setup)
  claim if fails {
    any path in paths { not is_usable(path, setup.horizon.micros()) }
  }

  claim if succeeds {
    @is_at(setup, 0) and min(paths.size, 1) <= @batch.path_count() <= paths.size
  }

  claim if succeeds {
    every p in 0..@batch.path_count() {
      is_usable(paths[p], setup.horizon.micros())
        and is_course_of(@batch.course(p), paths[p], setup.scene.size, setup.horizon.micros())
    }
  }

  @batch.lay_out(paths)
  @nearby.cover(setup.scene, @batch.all())
  @finder.search(setup.scene, @nearby, @batch)
  prove every p in 0..@batch.path_count() { runs_forward(@batch.course(p)) } by {
    a_course_runs_forward(@batch.course(p), paths[p], setup.scene.size, setup.horizon.micros())
  }
}

// Adds the contacts on each of the batch's paths in turn to a list, and returns the threat.
pub inline fn Search.next_path(
  edit self,
  setup: Setup,
  path: Size,
  edit contacts: List<Contact>,
) -> FoundContact? {
  proved require @is_at(setup, path), path < @batch.path_count()
  claim @is_at(setup, path + 1) and identical(@batch, old @batch)
  claim (old contacts).is_prefix_of(contacts)
  claim are_contacts_on(contacts[old contacts.size..], setup.scene, @batch.course(path))
  claim is_threat_on(result, setup.scene, @batch.course(path), @batch.first_of(path))
  claim @has_found_on(setup, path)

  @finder.next_path(setup.scene, @batch, path, edit contacts)
}

// The latest path's contacts, as they were found.
pub inline fn Search.latest_found(self) -> [FoundContact] { @finder.latest_found() }

pub spec fn Search.has_found_on(self, setup: Setup, path: Size) -> Bool {
  path < @batch.path_count()
    and @finder.has_found_on(setup.scene, @batch.course(path), @batch.first_of(path))
}
