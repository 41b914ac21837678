// What the neighborhoods and the queue hold, and the lemmas about them.

part of nearby

spec fn are_copies(pool: [NearBlock], scene: Scene) -> Bool {
  every block in pool {
    every k in 0..block.count {
      block.tracks[k] < scene.ids.size and identical(block.boxes.box(k), scene.box(block.tracks[k]))
    }
  }
}

// A track stays in its place once it's in the pool.
spec fn extends(pool: [NearBlock], earlier: [NearBlock]) -> Bool {
  earlier.size <= pool.size and every b, block in earlier {
    block.count <= pool[b].count
      and every k in 0..block.count { pool[b].tracks[k] == block.tracks[k] }
  }
}

spec fn are_in(blocks: [Size], pool: [NearBlock]) -> Bool {
  every b in blocks { b < pool.size }
}

spec fn has_track(blocks: [Size], pool: [NearBlock], track: Int) -> Bool {
  opaque
  any b in blocks {
    b < pool.size and any k in 0..pool[b].count { pool[b].tracks[k] == track }
  }
}

spec fn has_bit(bits: u64, k: Int) -> Bool { 0 <= k < 64 and (bits >> k) & 1 == 1 }

spec fn is_taken(taken: [u16], track: Int) -> Bool {
  0 <= track and track / lanes < taken.size and has_lane(taken[track / lanes], track % lanes)
}

spec fn is_new(new: u64, four: Int, track: Int) -> Bool { has_bit(new, track - 64 * four) }

spec fn is_region(region: Bounds) -> Bool {
  not (region.front.is_nan()
    or region.back.is_nan()
    or region.left.is_nan()
    or region.right.is_nan())
}

// A side that's a NaN meets nothing, so any region holds it.
spec fn holds(region: Bounds, inner: Bounds) -> Bool {
  not (inner.front > region.front
    or inner.back > region.back
    or inner.left > region.left
    or inner.right > region.right)
}

spec fn Neighborhood.has_all(self, scene: Scene, region: Bounds) -> Bool {
  every track in 0..scene.ids.size {
    if scene.reach(track).meets(region) { is_taken(@taken, track) }
  }
}

spec fn Neighborhood.is_for(self, scene: Scene, pool: [NearBlock]) -> Bool {
  is_region(@region)
    and are_in(@blocks, pool)
    and (@taken.size == 0 or (@taken.size == scene.reaches.size and @has_all(scene, @region)))
    and every track in 0..scene.ids.size {
      if is_taken(@taken, track) { has_track(@blocks, pool, track) }
    }
}

proof fn stays_for(
  neighborhood: Neighborhood,
  scene: Scene,
  earlier: [NearBlock],
  pool: [NearBlock],
) {
  require neighborhood.is_for(scene, earlier), extends(pool, earlier)
  claim neighborhood.is_for(scene, pool)
}

proof fn covers_what_it_holds(nearby: Nearby, scene: Scene, stretch: Stretch, region: Bounds) {
  require nearby.is_for(scene), is_region(region), holds(region, scene.bounds(stretch))
  require nearby.neighborhoods[neighborhood_of(stretch)].has_all(scene, region)
  claim nearby.covers(scene, stretch)
}

spec fn Suspects.is_from(self, pool: [NearBlock]) -> Bool {
  @block < pool.size and every k in 0..lanes {
    if has_lane(@passed, k) { k < pool[@block].count }
  }
}

spec fn Suspects.has(self, pool: [NearBlock], track: Int) -> Bool {
  @block < pool.size
    and any k in 0..lanes { has_lane(@passed, k) and pool[@block].tracks[k] == track }
}
