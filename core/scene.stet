// The shuttle and the enlarged boxes of all the valid tracks, in the F32 form that the vector loops
// read. It's made once for each frame.

part proofs/scene

import masks
import ./course { Area, HalfSize, Stretch }
import ./geometry { Vector }
import ./margins { Hazard, Settings, enlarge }
import ./padding { least_padding, padding_per_meter, shuttle_padding }
import ./paths { Shuttle }
import ./rows { Lane, Row, WideRow, facing_of, facings, has_lane, lanes, row }
import ./sweep {
  Bounds, ExactBox, MovingBox, bounds_of, is_facing, may_touch, may_touch_finds_every_overlap,
  pads_shuttle, really_touch, standing_still, taxi, ulp,
}
import ./tracks { Track }

// No box can reach this far, so that's where a block keeps the lanes that it doesn't use.
const nowhere: F32 = 1e30

// Sixteen boxes, side by side.
pub data Block {
  x: Row = [nowhere; lanes],
  y: Row = [0.0; lanes],
  facing_x: Row = [1.0; lanes],
  facing_y: Row = [0.0; lanes],
  velocity_x: Row = [0.0; lanes],
  velocity_y: Row = [0.0; lanes],
  half_length: Row = [0.0; lanes],
  half_width: Row = [0.0; lanes],
  length_growth: Row = [0.0; lanes],
  width_growth: Row = [0.0; lanes],
}

pub inline fn Block.box(self, k: Lane) -> MovingBox {
  MovingBox {
    x: @x[k],
    y: @y[k],
    facing_x: @facing_x[k],
    facing_y: @facing_y[k],
    velocity_x: @velocity_x[k],
    velocity_y: @velocity_y[k],
    half_length: @half_length[k],
    half_width: @half_width[k],
    length_growth: @length_growth[k],
    width_growth: @width_growth[k],
  }
}

pub inline fn Block.put(edit self, k: Lane, box: MovingBox) {
  (@x[k], @y[k]) = (box.x, box.y)
  (@facing_x[k], @facing_y[k]) = (box.facing_x, box.facing_y)
  (@velocity_x[k], @velocity_y[k]) = (box.velocity_x, box.velocity_y)
  (@half_length[k], @half_width[k]) = (box.half_length, box.half_width)
  (@length_growth[k], @width_growth[k]) = (box.length_growth, box.width_growth)
}

// The bounds of everywhere that each box in a block gets to within the horizon.
pub data Reaches { front: Row, back: Row, left: Row, right: Row }

pub inline fn Reaches.bounds(self, k: Lane) -> Bounds {
  Bounds { front: @front[k], back: @back[k], left: @left[k], right: @right[k] }
}

// The valid tracks are numbered in order, and number n is in lane `n % lanes` of block `n / lanes`.
pub type Scene {
  pub readonly size: HalfSize,
  // Bounds are taken along and across the shuttle as it stands, since a street mostly runs that
  // way.
  pub readonly facing_x: F32,
  pub readonly facing_y: F32,
  pub readonly ids: List<u64>,
  pub readonly blocks: List<Block>,
  pub readonly reaches: List<Reaches>,
  // The tracks that touch the shuttle now, which a path's first move may turn away from.
  pub readonly overlapping: List<Size>,
}
  claim @blocks.size == @reaches.size == (@ids.size + lanes - 1) / lanes
  claim every n, track in @overlapping {
    track < @ids.size and every m in 0..n { @overlapping[m] < track }
  }

// Whether a scene has a shuttle and just these tracks, each with its own identifier and box.
pub spec fn is_scene_of(
  scene: Scene,
  shuttle: Shuttle,
  tracks: [Track],
  settings: Settings,
) -> Bool {
  opaque
  identical(scene.size, half_size_of(shuttle))
    and identical(scene.facing_x, F32(shuttle.heading.cos()))
    and identical(scene.facing_y, F32(shuttle.heading.sin()))
    and scene.ids.size == tracks.size
    and every n, track in tracks {
      scene.ids[n] == track.id
        and identical(scene.box(n), box_of(enlarge(track, settings, shuttle.center)))
        and identical(
          scene.reach(n),
          scene.box(n)
            .bounds(scene.facing_x, scene.facing_y, F32(settings.horizon.float_seconds())),
        )
        and scene.overlapping.has(n)
          == may_touch(scene.box(n), standing(scene.size, scene.facing_x, scene.facing_y), 0.0, 0.0)
    }
}

pub spec fn box_of(hazard: Hazard) -> MovingBox {
  opaque
  (facing_x, facing_y) = facing_of(hazard.heading)
  padded(MovingBox { ..rounded(hazard), facing_x, facing_y })
}

pub inline fn Scene.box(self, track: Size) -> MovingBox {
  @blocks[track / lanes].box(track % lanes)
}

pub inline fn Scene.reach(self, track: Size) -> Bounds {
  @reaches[track / lanes].bounds(track % lanes)
}

pub inline fn Scene.bounds(self, stretch: Stretch) -> Bounds {
  bounds_of(stretch.area, @facing_x, @facing_y)
}

// Whether a box comes into a stretch's bounds at any time within the horizon.
pub inline fn Scene.is_near(self, track: Size, stretch: Stretch) -> Bool {
  track < @ids.size and @reach(track).meets(@bounds(stretch))
}

// `valid` has the positions of the valid tracks.
pub simd fn Scene.new(
  shuttle: Shuttle,
  tracks: [Track],
  valid: [Size],
  settings: Settings,
) -> Scene {
  proved require every at in valid { at < tracks.size }
  claim is_scene_of(result, shuttle, valid.map(at => tracks[at]), settings)

  size = half_size_of(shuttle)
  (facing_x, facing_y) = (F32(shuttle.heading.cos()), F32(shuttle.heading.sin()))
  blocks = pack(tracks, valid, settings, shuttle.center)
  reaches = reaches_of(blocks, facing_x, facing_y, F32(settings.horizon.float_seconds()))
  overlapping = find_overlapping(blocks, valid.size, standing(size, facing_x, facing_y))
  Scene {
    size,
    facing_x,
    facing_y,
    ids: valid.map(at => tracks[at].id),
    blocks,
    reaches,
    overlapping,
  }
}

pub inline fn half_size_of(shuttle: Shuttle) -> HalfSize {
  HalfSize { length: F32(shuttle.length / 2.0), width: F32(shuttle.width / 2.0) }
}

inline fn pack(tracks: [Track], valid: [Size], settings: Settings, origin: Vector) -> List<Block> {
  proved require every at in valid { at < tracks.size }
  claim result.size == (valid.size + lanes - 1) / lanes
  claim every n, at in valid {
    identical(result[n / lanes].box(n % lanes), box_of(enlarge(tracks[at], settings, origin)))
  }

  var blocks = List.filled(valid.size.ceil_div(lanes), Block {})
  var headings = List.filled(blocks.size, [0.0; lanes])
  for n, at in valid {
    invariant every m in 0..n {
      identical(
        blocks[m / lanes].box(m % lanes),
        rounded(enlarge(tracks[valid[m]], settings, origin)),
      ) and identical(headings[m / lanes][m % lanes], tracks[valid[m]].heading)
    }

    hazard = enlarge(tracks[at], settings, origin)
    headings[n / lanes][n % lanes] = hazard.heading
    blocks[n / lanes].put(n % lanes, rounded(hazard))
  }

  for b, edit block in blocks { block.finish(headings[b]) }

  blocks
}

// This leaves the facing for a vector loop to fill in.
inline fn rounded(hazard: Hazard) -> MovingBox {
  MovingBox {
    x: F32(hazard.center.x),
    y: F32(hazard.center.y),
    facing_x: 1.0,
    facing_y: 0.0,
    velocity_x: F32(hazard.velocity.x),
    velocity_y: F32(hazard.velocity.y),
    half_length: F32(hazard.half_size.x),
    half_width: F32(hazard.half_size.y),
    length_growth: F32(hazard.growth.x),
    width_growth: F32(hazard.growth.y),
  }
}

// Turns and pads the boxes.
inline fn Block.finish(edit self, headings: WideRow) {
  claim @is_finished(old self, headings)

  facing = facings(headings)
  (@facing_x, @facing_y) = (facing.x, facing.y)
  for k in 0..lanes { @put(k, padded(@box(k))) }
}

inline fn padded(box: MovingBox) -> MovingBox {
  extent = box.x.abs() + box.y.abs() + box.half_length + box.half_width
  speeds = box.velocity_x.abs() + box.velocity_y.abs() + box.length_growth + box.width_growth
  (padding, growth) = (extent.mul_add(padding_per_meter, least_padding), speeds * padding_per_meter)
  MovingBox {
    ..box,
    half_length: box.half_length + padding,
    half_width: box.half_width + padding,
    length_growth: box.length_growth + growth,
    width_growth: box.width_growth + growth,
  }
}

inline fn reaches_of(blocks: [Block], facing_x: F32, facing_y: F32, horizon: F32) -> List<Reaches> {
  claim result.size == blocks.size
  claim every b, block in blocks {
    every k in 0..lanes {
      identical(result[b].bounds(k), block.box(k).bounds(facing_x, facing_y, horizon))
    }
  }

  var reaches = List<Reaches>()
  reaches.reserve_exact(blocks.size)
  for b, block in blocks {
    invariant reaches.size == b and every a in 0..b {
      identical(reaches[a], blocks[a].reaches(facing_x, facing_y, horizon))
    }

    reaches.push(block.reaches(facing_x, facing_y, horizon))
  }

  reaches
}

inline fn Block.reaches(self, facing_x: F32, facing_y: F32, horizon: F32) -> Reaches {
  claim every k in 0..lanes {
    identical(result.bounds(k), @box(k).bounds(facing_x, facing_y, horizon))
  }

  Reaches {
    front: row(k => @box(k).bounds(facing_x, facing_y, horizon).front),
    back: row(k => @box(k).bounds(facing_x, facing_y, horizon).back),
    left: row(k => @box(k).bounds(facing_x, facing_y, horizon).left),
    right: row(k => @box(k).bounds(facing_x, facing_y, horizon).right),
  }
}

// The shuttle as it stands now.
inline fn standing(size: HalfSize, facing_x: F32, facing_y: F32) -> Area {
  padding = shuttle_padding(size, 0.0)
  Area { facing_x, facing_y, half_length: size.length + padding, half_width: size.width + padding }
}

inline fn find_overlapping(blocks: [Block], count: Size, shuttle: Area) -> List<Size> {
  proved require count <= blocks.size * lanes
  claim every n, track in result {
    track < count and every m in 0..n { result[m] < track }
  }

  claim every n in 0..count {
    result.has(n) == may_touch(blocks[n / lanes].box(n % lanes), shuttle, 0.0, 0.0)
  }

  var tracks = List<Size>()
  for b, block in blocks {
    invariant every n, track in tracks {
      track < min(b * lanes, count) and every m in 0..n { tracks[m] < track }
    }

    touching = masks.bitmask_x16(k => may_touch(block.box(k), shuttle, 0.0, 0.0))
    if touching == 0 { continue }

    for k in 0..lanes {
      invariant every n, track in tracks {
        track < min(b * lanes + k, count) and every m in 0..n { tracks[m] < track }
      }

      invariant every n in 0..min(b * lanes + k, count) {
        tracks.has(n) == may_touch(blocks[n / lanes].box(n % lanes), shuttle, 0.0, 0.0)
      }

      if has_lane(touching, k) and b * lanes + k < count { tracks.push(b * lanes + k) }
    }
  }

  tracks
}
