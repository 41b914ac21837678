// Narrows all the boxes down to the few that may touch the shuttle on one stretch of a path.
//
// Most boxes are far from every path, and the first part of a path passes fewer than the last. So
// each of the first few stretches has a neighborhood, which holds the boxes that ever come into a
// region around it. The paths share those, and one grows when a path leaves its region. That only
// saves time: a box counts for a stretch only if it comes into the stretch's own bounds.

import masks
import ./course { Area, Stretch }
import ./rows { Lane, greater, lanes }
import ./scene { Block, Scene }
import ./sizes { make_room }
import ./sweep { Bounds, MovingBox, may_enter }

// The last one serves all the later stretches too.
const neighborhoods = 4

inline fn neighborhood_of(stretch: Stretch) -> Int { min(stretch.number, neighborhoods - 1) }

// Sixteen of a neighborhood's boxes, and their tracks' numbers.
data NearBlock { boxes: Block = Block {}, tracks: [Size; lanes] = [0; lanes] }

const empty_region = Bounds { front: -1e30, back: -1e30, left: -1e30, right: -1e30 }

data Neighborhood {
  region: Bounds = empty_region,
  count: Size = 0,
  blocks: List<Size> = [],  // Its blocks' positions in the pool.
  taken: List<u16> = [],    // For each of the scene's blocks, the lanes that are here already.
}

pub type Nearby { neighborhoods: [Neighborhood; neighborhoods], pool: List<NearBlock> = [] }

// The neighborhoods in a busy street fit in this many blocks.
const usual_blocks = 32

pub fn Nearby.new(scene: Scene) -> Nearby {
  var nearby = Nearby {
    neighborhoods: [Neighborhood {}, Neighborhood {}, Neighborhood {}, Neighborhood {}],
  }

  nearby.pool.reserve_exact(min(neighborhoods * scene.blocks.size, usual_blocks))
  nearby
}

// Grows the neighborhoods, if they have to, so that they have every box that could touch the
// shuttle on these stretches.
pub simd fn Nearby.cover(edit self, scene: Scene, stretches: [Stretch]) {
  var wanted = [empty_region; neighborhoods]
  for stretch in stretches {
    n = neighborhood_of(stretch)
    wanted[n] = union(wanted[n], scene.bounds(stretch))
  }

  for n, edit neighborhood in @neighborhoods {
    region = union(neighborhood.region, wanted[n])
    if region != neighborhood.region { neighborhood.grow(region, scene, edit @pool) }
  }
}

inline fn union(a: Bounds, b: Bounds) -> Bounds {
  Bounds {
    front: greater(a.front, b.front),
    back: greater(a.back, b.back),
    left: greater(a.left, b.left),
    right: greater(a.right, b.right),
  }
}

inline fn Neighborhood.grow(edit self, region: Bounds, scene: Scene, edit pool: List<NearBlock>) {
  @region = region
  @taken.grow_to(scene.reaches.size, 0)
  for first in 0..scene.reaches.size by 4 {
    var new: u64 = 0
    for b, reach in scene.reaches[first..].first_items(4) {
      inside = masks.bitmask_x16(k => reach.bounds(k).meets(region))
      new |= u64(inside & ~@taken[first + b]) << (b * lanes)
      @taken[first + b] |= inside
    }

    while new != 0 {
      @add(scene, first * lanes + masks.first_set_bit(new), edit pool)
      new = masks.clear_first_set_bit(new)
    }
  }
}

inline fn Neighborhood.add(edit self, scene: Scene, track: Size, edit pool: List<NearBlock>) {
  if @count % lanes == 0 {
    @blocks.push(pool.size)
    pool.push(NearBlock {})
  }

  edit block = pool[@blocks[@count / lanes]]
  block.boxes.put(@count % lanes, scene.box(track))
  block.tracks[@count % lanes] = track
  @count += 1
}

// The boxes in one block that may touch the shuttle on a stretch.
data Suspects { stretch: Size = 0, block: Size = 0, lanes: u16 = 0 }

// A queue of boxes to try on stretches.
//
// Which boxes pass can't be predicted, so nothing here branches on it. Each block is written, and
// only the count depends on what passed.
pub type Pairs {
  queue: List<Suspects> = [],  // Those after the first `count` are spare.
  count: Size = 0,
  pub readonly size: Size = 0,  // The number of pairs.
}

pub fn Pairs.new() -> Pairs { Pairs {} }

// Adds each box that may touch the shuttle on a stretch between two times. The stretch has to be
// covered, and `position` is what it'll be known by.
pub inline fn Pairs.add(
  edit self,
  nearby: Nearby,
  stretch: Stretch,
  position: Size,
  starts: F32,
  ends: F32,
) {
  (blocks, pool, area) =
    (nearby.neighborhoods[neighborhood_of(stretch)].blocks[..], nearby.pool[..], stretch.area)
  make_room(edit @queue, @count + blocks.size, Suspects {})
  edit queue = @queue[..]
  var count = @count, size = @size
  for block in blocks {
    entering = masks.bitmask_x16(k => may_enter(pool[block].boxes.box(k), area, starts, ends))
    queue[count] = Suspects { stretch: position, block, lanes: entering }
    count += Int(entering != 0)
    size += entering.count_ones()
  }

  (@count, @size) = (count, size)
}

pub data Pair { stretch: Size, track: Size }

// Empties the queue. It visits the pairs in order, until `visit` returns false.
pub inline fn Pairs.drain(edit self, nearby: Nearby, visit: fn(Pair, MovingBox) -> Bool) {
  (count, size) = (replace(edit @count, 0), replace(edit @size, 0))
  edit queue = @queue[..count]
  pool = nearby.pool[..]
  var at = 0
  for _ in 0..size {
    suspects = queue[at]
    (block, k) = (pool[suspects.block], first_lane(suspects.lanes))
    left = suspects.lanes & (suspects.lanes - 1)
    queue[at].lanes = left
    at += Int(left == 0)
    if not visit(Pair { stretch: suspects.stretch, track: block.tracks[k] }, block.boxes.box(k)) {
      return
    }
  }
}

inline fn first_lane(mask: u16) -> Lane { mask.trailing_zeros() }
