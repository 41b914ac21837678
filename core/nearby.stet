// Narrows all the boxes down to the few that may touch the shuttle on one stretch of a path.
//
// Most boxes are far from every path, and the first part of a path passes fewer than the last. So
// each quarter of a path has a neighborhood, which holds the boxes that ever come into a region
// around it. All the paths share it, and it grows when one of them leaves that region.

import masks
import ./course { Area, HalfSize }
import ./padding { shuttle_padding }
import ./blocks { Block }
import ./rows { Row, greater, lanes, row }
import ./sweep { Bounds, MovingBox, bounds_of, may_enter, may_touch }

const quarters = 4

pub type Quarter = Int where 0 <= it < quarters

pub inline fn quarter_of(stretch: Size) -> Quarter { min(stretch, quarters - 1) }

data BoundsRows { front: Row, back: Row, left: Row, right: Row }

const nowhere = Bounds { front: -1e30, back: -1e30, left: -1e30, right: -1e30 }

data Neighborhood {
  region: Bounds = nowhere,
  blocks: List<Block> = [],
  tracks: List<Size> = [],  // The position of the track in each lane that's in use.
  taken: List<u16> = [],    // For each of the frame's blocks, the lanes that are here already.
}

pub type Surroundings {
  // Bounds are taken along and across the shuttle, since a street mostly runs that way.
  facing_x: F32,
  facing_y: F32,
  blocks: List<Block>,
  bounds: List<BoundsRows>,
  neighborhoods: [Neighborhood; quarters],
}

pub simd fn Surroundings.new(
  take blocks: List<Block>,
  heading: F64,
  horizon: Duration,
) -> Surroundings {
  (facing_x, facing_y, ends) =
    (F32(heading.cos()), F32(heading.sin()), F32(horizon.float_seconds()))
  var bounds = List<BoundsRows>()
  bounds.reserve_exact(blocks.size)
  for block in blocks {
    var front = [F32(0); lanes]
    var back = [F32(0); lanes]
    var left = [F32(0); lanes]
    var right = [F32(0); lanes]
    for k in 0..lanes {
      found = block.box(k).bounds(facing_x, facing_y, ends)
      (front[k], back[k], left[k], right[k]) = (found.front, found.back, found.left, found.right)
    }

    bounds.push(BoundsRows { front, back, left, right })
  }

  neighborhoods = [Neighborhood {}, Neighborhood {}, Neighborhood {}, Neighborhood {}]
  Surroundings { facing_x, facing_y, blocks, bounds, neighborhoods }
}

// The tracks that touch the shuttle as it stands now, which a path's first move may turn away from.
pub simd fn Surroundings.overlapping(self, size: HalfSize) -> List<Size> {
  padding = shuttle_padding(size, 0.0)
  shuttle = Area {
    facing_x: @facing_x,
    facing_y: @facing_y,
    half_length: size.length + padding,
    half_width: size.width + padding,
  }

  var tracks = List<Size>()
  for b, block in @blocks {
    var left = u64(masks.bitmask_x16(k => may_touch(block.box(k), shuttle, 0.0, 0.0)))
    while left != 0 {
      tracks.push(b * lanes + masks.first_set_bit(left))
      left = masks.clear_first_set_bit(left)
    }
  }

  tracks
}

// Grows a quarter's neighborhood, if it has to, so that it has every box that could enter the area.
pub inline fn Surroundings.cover(edit self, quarter: Quarter, area: Area) {
  (wanted, region) = (bounds_of(area, @facing_x, @facing_y), @neighborhoods[quarter].region)
  is_covered = (wanted.front <= region.front)
    & (wanted.back <= region.back)
    & (wanted.left <= region.left)
    & (wanted.right <= region.right)
  if not is_covered { @neighborhoods[quarter].grow(wanted, @blocks, @bounds) }
}

simd fn Neighborhood.grow(edit self, wanted: Bounds, blocks: [Block], bounds: [BoundsRows]) {
  region = Bounds {
    front: greater(wanted.front, @region.front),
    back: greater(wanted.back, @region.back),
    left: greater(wanted.left, @region.left),
    right: greater(wanted.right, @region.right),
  }

  @region = region

  // A box that's left out has to be too far off for any padding or slack to reach. Otherwise a
  // path's answer could depend on the paths before it.
  room =
    0.02 + (region.front.abs() + region.back.abs() + region.left.abs() + region.right.abs()) * 1e-4
  @taken.grow_to(blocks.size, 0)
  for b, reach in bounds {
    inside = masks.bitmask_x16(k => {
      (reach.back[k] >= -region.front - room)
        & (reach.front[k] >= -region.back - room)
        & (reach.right[k] >= -region.left - room)
        & (reach.left[k] >= -region.right - room)
    })

    var left = u64(inside & ~@taken[b])
    @taken[b] |= inside
    while left != 0 {
      k = masks.first_set_bit(left)
      left = masks.clear_first_set_bit(left)
      at = @tracks.size
      if at % lanes == 0 { @blocks.push(Block {}) }
      @blocks[at / lanes].copy_lane(at % lanes, blocks[b], k)
      @tracks.push(b * lanes + k)
    }
  }
}

pub inline fn Surroundings.box(self, track: Size) -> MovingBox {
  @blocks[track / lanes].box(track % lanes)
}

// A box that may touch the shuttle on a stretch. `place` is where it is in its neighborhood.
pub data Pair { stretch: Size = 0, place: Size = 0, quarter: Quarter = 0 }

// Writes a pair for each box that may enter an area between two times, from `pairs[count]` on, and
// returns the new count. The area has to be covered.
pub inline fn Surroundings.add_pairs(
  self,
  stretch: Size,
  quarter: Quarter,
  area: Area,
  starts: F32,
  ends: F32,
  edit pairs: List<Pair>,
  first_count: Size,
) -> Size {
  blocks = @neighborhoods[quarter].blocks[..]
  var count = first_count, first = 0
  while first < blocks.size {
    var left: u64 = 0
    for b, block in blocks[first..].first_items(4) {
      entering = masks.bitmask_x16(k => may_enter(block.box(k), area, starts, ends))
      left |= u64(entering) <<% (b * lanes)
    }

    if pairs.size < count + 64 { pairs.grow_to(count + 64, Pair {}) }
    var at = count
    count += left.count_ones()

    // Writing a few spare ones is quicker than a branch that can't be predicted.
    loop {
      edit next = pairs[at..at + 4]
      for k in 0..4 {
        next[k] = Pair { stretch, place: first * lanes + masks.first_set_bit(left), quarter }
        left = masks.clear_first_set_bit(left)
      }

      at += 4
      if left == 0 { break }
    }

    first += 4
  }

  count
}

pub inline fn Surroundings.track_of(self, pair: Pair) -> Size {
  @neighborhoods[pair.quarter].tracks[pair.place]
}
