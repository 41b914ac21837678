// Narrows all the boxes down to the few that may touch the shuttle on one stretch of a path.
//
// Most boxes are far from every path, and the first part of a path passes fewer than the last. So
// each of the first few stretches has a neighborhood, which holds the boxes that ever come into a
// region around it. The paths share those, and one grows when a path leaves its region. That only
// saves time: a box counts for a stretch only if it comes into the stretch's own bounds.

part proofs/nearby

import masks
import ./course { Area, Stretch }
import ./rows { first_lane, first_lanes, greater, has_lane, lanes, without_first_lane }
import ./scene { Block, Scene }
import ./sizes { make_room }
import ./sweep { Bounds, MovingBox, may_enter }

// The last one serves all the later stretches too.
const neighborhoods = 4

inline fn neighborhood_of(stretch: Stretch) -> Int { min(stretch.number, neighborhoods - 1) }

type BoxCount = Int where 0 <= it <= lanes

// Up to sixteen of a neighborhood's boxes, and their tracks' numbers.
data NearBlock { boxes: Block = Block {}, tracks: [Size; lanes] = [0; lanes], count: BoxCount = 0 }

const empty_region = Bounds { front: -1e30, back: -1e30, left: -1e30, right: -1e30 }

data Neighborhood {
  region: Bounds = empty_region,
  blocks: List<Size> = [],  // Its blocks' positions in the pool.
  // For each of the scene's blocks, the lanes that are here already. It's empty until it first
  // grows.
  taken: List<u16> = [],
}

pub type Nearby { neighborhoods: [Neighborhood; neighborhoods], pool: List<NearBlock> = [] }

// Whether each box here is a copy of the scene's, and each neighborhood has all that it should.
pub spec fn Nearby.is_for(self, scene: Scene) -> Bool {
  opaque
  are_copies(@pool, scene)
    and every n in 0..neighborhoods { @neighborhoods[n].is_for(scene, @pool) }
}

// Whether a stretch's neighborhood has every box that's near it.
pub spec fn Nearby.covers(self, scene: Scene, stretch: Stretch) -> Bool {
  opaque
  every track in 0..scene.ids.size {
    if scene.is_near(track, stretch) {
      has_track(@neighborhoods[neighborhood_of(stretch)].blocks, @pool, track)
    }
  }
}

pub spec fn Nearby.is_ready(self, scene: Scene, stretches: [Stretch]) -> Bool {
  @is_for(scene) and every stretch in stretches { @covers(scene, stretch) }
}

// The neighborhoods in a busy street fit in this many blocks.
const usual_blocks = 32

pub fn Nearby.new(scene: Scene) -> Nearby {
  claim result.is_for(scene)

  var nearby = Nearby {
    neighborhoods: [Neighborhood {}, Neighborhood {}, Neighborhood {}, Neighborhood {}],
  }

  nearby.pool.reserve_exact(min(neighborhoods * scene.blocks.size, usual_blocks))
  nearby
}

// Grows the neighborhoods, if they have to, so that they have every box that could touch the
// shuttle on these stretches.
pub simd fn Nearby.cover(edit self, scene: Scene, stretches: [Stretch]) {
  proved require @is_for(scene)
  claim @is_ready(scene, stretches)

  var wanted = [empty_region; neighborhoods]
  for n in 0..neighborhoods { wanted[n] = @neighborhoods[n].region }
  for s, stretch in stretches {
    invariant every n in 0..neighborhoods { is_region(wanted[n]) }
    invariant every r in 0..s {
      holds(wanted[neighborhood_of(stretches[r])], scene.bounds(stretches[r]))
    }

    n = neighborhood_of(stretch)
    wanted[n] = union(scene.bounds(stretch), wanted[n])
  }

  for n in 0..neighborhoods {
    invariant @is_for(scene)
    invariant every m in 0..n { @neighborhoods[m].has_all(scene, wanted[m]) }

    if wanted[n] != @neighborhoods[n].region or @neighborhoods[n].taken.size < scene.reaches.size {
      spec earlier = @pool
      @neighborhoods[n].grow(wanted[n], scene, edit @pool)
      prove every m in 0..neighborhoods { @neighborhoods[m].is_for(scene, @pool) } by {
        if m != n { stays_for(@neighborhoods[m], scene, earlier, @pool) }
      }
    }
  }

  prove every stretch in stretches { @covers(scene, stretch) } by {
    covers_what_it_holds(self, scene, stretch, wanted[neighborhood_of(stretch)])
  }
}

// A NaN in `a` is ignored.
inline fn union(a: Bounds, b: Bounds) -> Bounds {
  claim if is_region(b) { is_region(result) and holds(result, a) and holds(result, b) }

  Bounds {
    front: greater(a.front, b.front),
    back: greater(a.back, b.back),
    left: greater(a.left, b.left),
    right: greater(a.right, b.right),
  }
}

inline fn Neighborhood.grow(edit self, region: Bounds, scene: Scene, edit pool: List<NearBlock>) {
  proved require is_region(region), are_copies(pool, scene), @is_for(scene, pool)
  claim are_copies(pool, scene) and extends(pool, old pool)
  claim @is_for(scene, pool) and @has_all(scene, region)

  @region = region
  @taken.grow_to(scene.reaches.size, 0)
  for four in 0..(scene.reaches.size + 3) / 4 {
    invariant every track in 0..scene.ids.size {
      if is_taken(@taken, track) { has_track(@blocks, pool, track) }
    }

    invariant every track in 0..min(64 * four, scene.ids.size) {
      if scene.reach(track).meets(region) { is_taken(@taken, track) }
    }

    var new = take_inside(edit @taken, scene, four, region)
    while new != 0 {
      decreases new
      invariant every track in 0..scene.ids.size {
        if is_taken(@taken, track) { has_track(@blocks, pool, track) or is_new(new, four, track) }
      }

      track = 64 * four + masks.first_set_bit(new)
      if track < scene.ids.size { add_track(edit @blocks, scene, track, edit pool) }
      new = masks.clear_first_set_bit(new)
    }
  }
}

// Marks the boxes in four blocks that come into a region, and returns a bit for each that's new.
inline fn take_inside(edit taken: [u16], scene: Scene, four: Size, region: Bounds) -> u64 {
  proved require taken.size == scene.reaches.size
  claim every track in 0..scene.ids.size {
    is_taken(taken, track) == (is_taken(old taken, track) or is_new(result, four, track))
      and (track / 64 != four or is_taken(taken, track) or not scene.reach(track).meets(region))
  }

  var new: u64 = 0
  for b in 4 * four..min(4 * four + 4, scene.reaches.size) {
    invariant every track in 0..scene.ids.size {
      is_taken(taken, track) == (is_taken(old taken, track) or is_new(new, four, track))
        and (not 4 * four <= track / lanes < b
          or is_taken(taken, track)
          or not scene.reach(track).meets(region))
    }

    reach = scene.reaches[b]
    inside = masks.bitmask_x16(k => reach.bounds(k).meets(region))
    new = with_quarter(new, b - 4 * four, inside & ~taken[b])
    taken[b] |= inside
  }

  new
}

inline fn with_quarter(bits: u64, quarter: Int, more: u16) -> u64 {
  require 0 <= quarter < 4
  claim every k in 0..64 {
    has_bit(result, k) == (has_bit(bits, k) or (k / lanes == quarter and has_lane(more, k % lanes)))
  }

  bits | (u64(more) << (quarter * lanes))
}

inline fn add_track(
  edit blocks: List<Size>,
  scene: Scene,
  track: Size,
  edit pool: List<NearBlock>,
) {
  proved require track < scene.ids.size, are_copies(pool, scene), are_in(blocks, pool)
  claim are_copies(pool, scene) and extends(pool, old pool) and are_in(blocks, pool)
  claim has_track(blocks, pool, track)
  claim every other in 0..scene.ids.size {
    if has_track(old blocks, old pool, other) { has_track(blocks, pool, other) }
  }

  if blocks.is_empty() or pool[blocks[blocks.size - 1]].count == lanes {
    blocks.push(pool.size)
    pool.push(NearBlock {})
  }

  edit block = pool[blocks[blocks.size - 1]]
  block.boxes.put(block.count, scene.box(track))
  block.tracks[block.count] = track
  block.count += 1
}

// The boxes in one block that may touch the shuttle on a stretch.
data Suspects { stretch: Size = 0, block: Size = 0, passed: u16 = 0 }

// A queue of boxes to try on stretches.
//
// Which boxes pass can't be predicted, so nothing here branches on it. Each block is written, and
// only the count depends on what passed.
pub type Pairs {
  queue: List<Suspects> = [],  // Only those from `first` to `end` are in use.
  first: Size = 0,
  end: Size = 0,
  pub readonly size: Size = 0,  // The number of pairs.
}
  claim @first <= @end <= @queue.size and every at in @first..@end { @queue[at].passed != 0 }
  claim @size == @queue[@first..@end].sum(suspects => suspects.passed.count_ones())

pub fn Pairs.new() -> Pairs { Pairs {} }

pub inline fn Pairs.clear(edit self) {
  claim every nearby: Nearby { @is_from(nearby) }
  claim @size == 0 and @is_in_order(0)

  (@first, @end, @size) = (0, 0, 0)
}

// Whether a track's box is waiting to be tried on the stretch at some position.
pub spec fn Pairs.has(self, nearby: Nearby, position: Int, track: Int) -> Bool {
  opaque
  any at in @first..@end {
    @queue[at].stretch == position and @queue[at].has(nearby.pool, track)
  }
}

// Whether each pair has one of these boxes.
pub spec fn Pairs.is_from(self, nearby: Nearby) -> Bool {
  opaque
  every at in @first..@end { @queue[at].is_from(nearby.pool) }
}

// Whether the stretches' positions never go down, and are all below some limit.
pub spec fn Pairs.is_in_order(self, limit: Int) -> Bool {
  opaque
  every at in @first..@end {
    @queue[at].stretch < limit
      and every before in @first..at { @queue[before].stretch <= @queue[at].stretch }
  }
}

pub proof fn Pairs.has_none(self, nearby: Nearby) {
  claim if @size == 0 {
    every position: Size {
      every track: Size { not @has(nearby, position, track) }
    }
  }
}

// Adds each box that may touch the shuttle on a stretch between two times. `position` is what the
// stretch will be known by.
pub inline fn Pairs.add(
  edit self,
  scene: Scene,
  nearby: Nearby,
  stretch: Stretch,
  position: Size,
  starts: F32,
  ends: F32,
) {
  proved require nearby.is_for(scene), nearby.covers(scene, stretch), @is_from(nearby)
  claim @is_from(nearby)
  claim if (old self).is_in_order(position) { @is_in_order(position + 1) }
  claim every other: Size {
    every track in 0..scene.ids.size {
      if (old self).has(nearby, other, track) { @has(nearby, other, track) }
    }
  }

  claim every other: Size {
    every track in 0..scene.ids.size {
      if @has(nearby, other, track) and not (old self).has(nearby, other, track) {
        other == position and may_enter(scene.box(track), stretch.area, starts, ends)
      }
    }
  }

  claim every track in 0..scene.ids.size {
    if scene.is_near(track, stretch) and may_enter(scene.box(track), stretch.area, starts, ends) {
      @has(nearby, position, track)
    }
  }

  (blocks, pool, area) =
    (nearby.neighborhoods[neighborhood_of(stretch)].blocks[..], nearby.pool[..], stretch.area)
  make_room(edit @queue, @end + blocks.size, Suspects {})
  edit queue = @queue[..]
  var end = @end, size = @size
  for b, block in blocks {
    invariant old @end <= end <= old @end + b
      and every at in 0..old @end { queue[at] == (old @queue)[at] }
    invariant size == queue[@first..end].sum(suspects => suspects.passed.count_ones())
    invariant every at in old @end..end {
      queue[at].stretch == position
        and queue[at].passed != 0
        and queue[at].block < pool.size
        and queue[at].passed == pool[queue[at].block].entering(area, starts, ends)
    }

    invariant every a in 0..b {
      pool[blocks[a]].entering(area, starts, ends) == 0
        or any at in old @end..end { queue[at].block == blocks[a] }
    }

    entering = pool[block].entering(area, starts, ends)
    queue[end] = Suspects { stretch: position, block, passed: entering }
    end += Int(entering != 0)
    size += entering.count_ones()
  }

  (@end, @size) = (end, size)
  prove every track in 0..scene.ids.size {
    if scene.is_near(track, stretch) and may_enter(scene.box(track), stretch.area, starts, ends) {
      @has(nearby, position, track)
    }
  } by {
    prove has_track(blocks, pool, track)
    prove every a in 0..blocks.size {
      every k in 0..pool[blocks[a]].count {
        if pool[blocks[a]].tracks[k] == track { @has(nearby, position, track) }
      }
    } by {
      prove identical(pool[blocks[a]].boxes.box(k), scene.box(track))
      prove has_lane(pool[blocks[a]].entering(area, starts, ends), k)
    }
  }
}

inline fn NearBlock.entering(self, area: Area, starts: F32, ends: F32) -> u16 {
  claim every k in 0..lanes {
    has_lane(result, k) == (k < @count and may_enter(@boxes.box(k), area, starts, ends))
  }

  first_lanes(@count) & masks.bitmask_x16(k => may_enter(@boxes.box(k), area, starts, ends))
}

pub data Pair { stretch: Size, track: Size, box: MovingBox }

// Takes the first pair out of the queue.
pub inline fn Pairs.next(edit self, scene: Scene, nearby: Nearby) -> Pair {
  require @size > 0
  proved require nearby.is_for(scene), @is_from(nearby)
  claim @size == old @size - 1 and @is_from(nearby)
  claim result.track < scene.ids.size and identical(result.box, scene.box(result.track))
  claim (old self).has(nearby, result.stretch, result.track)
  claim every position: Size {
    every track in 0..scene.ids.size {
      (old self).has(nearby, position, track)
        == (@has(nearby, position, track) or (position == result.stretch and track == result.track))
    }
  }

  claim every limit: Size {
    if (old self).is_in_order(limit) {
      @is_in_order(limit) and every position in 0..result.stretch {
        every track in 0..scene.ids.size { not @has(nearby, position, track) }
      }
    }
  }

  suspects = @queue[@first]
  (block, k) = (nearby.pool[suspects.block], first_lane(suspects.passed))
  left = without_first_lane(suspects.passed)
  @queue[@first].passed = left
  @first += Int(left == 0)
  @size -= 1
  Pair { stretch: suspects.stretch, track: block.tracks[k], box: block.boxes.box(k) }
}
