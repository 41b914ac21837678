// The shuttle and the enlarged boxes of all the valid tracks, in the F32 form that the vector loops
// read. It's made once for each frame.

import masks
import ./course { Area, HalfSize, Stretch }
import ./margins { Settings, enlarge }
import ./padding { least_padding, padding_per_meter, shuttle_padding }
import ./paths { Shuttle }
import ./rows { Lane, Row, facings, lanes, row }
import ./sweep { Bounds, MovingBox, bounds_of, may_touch }
import ./tracks { Track }

// No box can reach this far, so that's where a block keeps the lanes that it doesn't use.
const nowhere: F32 = 1e30

// Sixteen boxes, side by side.
pub data Block {
  x: Row = [nowhere; lanes],
  y: Row = [0.0; lanes],
  facing_x: Row = [1.0; lanes],
  facing_y: Row = [0.0; lanes],
  velocity_x: Row = [0.0; lanes],
  velocity_y: Row = [0.0; lanes],
  half_length: Row = [0.0; lanes],
  half_width: Row = [0.0; lanes],
  length_growth: Row = [0.0; lanes],
  width_growth: Row = [0.0; lanes],
}

pub inline fn Block.box(self, k: Lane) -> MovingBox {
  MovingBox {
    x: @x[k],
    y: @y[k],
    facing_x: @facing_x[k],
    facing_y: @facing_y[k],
    velocity_x: @velocity_x[k],
    velocity_y: @velocity_y[k],
    half_length: @half_length[k],
    half_width: @half_width[k],
    length_growth: @length_growth[k],
    width_growth: @width_growth[k],
  }
}

pub inline fn Block.put(edit self, k: Lane, box: MovingBox) {
  (@x[k], @y[k]) = (box.x, box.y)
  (@facing_x[k], @facing_y[k]) = (box.facing_x, box.facing_y)
  (@velocity_x[k], @velocity_y[k]) = (box.velocity_x, box.velocity_y)
  (@half_length[k], @half_width[k]) = (box.half_length, box.half_width)
  (@length_growth[k], @width_growth[k]) = (box.length_growth, box.width_growth)
}

// The bounds of everywhere that each box in a block gets to within the horizon.
pub data Reaches { front: Row, back: Row, left: Row, right: Row }

pub inline fn Reaches.bounds(self, k: Lane) -> Bounds {
  Bounds { front: @front[k], back: @back[k], left: @left[k], right: @right[k] }
}

// The valid tracks are numbered in order, and number n is in lane `n % lanes` of block `n / lanes`.
pub data Scene {
  size: HalfSize,
  // Bounds are taken along and across the shuttle as it stands, since a street mostly runs that
  // way.
  facing_x: F32,
  facing_y: F32,
  ids: List<u64> = [],
  blocks: List<Block> = [],
  reaches: List<Reaches> = [],
  // The tracks that touch the shuttle now, which a path's first move may turn away from.
  overlapping: List<Size> = [],
}

pub inline fn Scene.box(self, track: Size) -> MovingBox {
  @blocks[track / lanes].box(track % lanes)
}

pub inline fn Scene.bounds(self, stretch: Stretch) -> Bounds {
  bounds_of(stretch.area, @facing_x, @facing_y)
}

// Whether a box comes into a stretch's bounds at any time within the horizon.
pub inline fn Scene.is_near(self, track: Size, stretch: Stretch) -> Bool {
  @reaches[track / lanes].bounds(track % lanes).meets(@bounds(stretch))
}

// `valid` has the positions of the valid tracks.
pub simd fn Scene.new(
  shuttle: Shuttle,
  tracks: [Track],
  valid: [Size],
  settings: Settings,
) -> Scene {
  var scene = Scene {
    size: HalfSize { length: F32(shuttle.length / 2.0), width: F32(shuttle.width / 2.0) },
    facing_x: F32(shuttle.heading.cos()),
    facing_y: F32(shuttle.heading.sin()),
    ids: valid.map(at => tracks[at].id),
    blocks: List.filled(valid.size.ceil_div(lanes), Block {}),
  }

  var headings = List.filled(scene.blocks.size, [0.0; lanes])
  for n, at in valid {
    hazard = enlarge(tracks[at], settings, shuttle.center)
    headings[n / lanes][n % lanes] = hazard.heading
    scene.blocks[n / lanes].put(n % lanes, MovingBox {
      x: F32(hazard.center.x),
      y: F32(hazard.center.y),
      facing_x: 1.0,
      facing_y: 0.0,
      velocity_x: F32(hazard.velocity.x),
      velocity_y: F32(hazard.velocity.y),
      half_length: F32(hazard.half_size.x),
      half_width: F32(hazard.half_size.y),
      length_growth: F32(hazard.growth.x),
      width_growth: F32(hazard.growth.y),
    })
  }

  for b, edit block in scene.blocks {
    facing = facings(headings[b])
    (block.facing_x, block.facing_y) = (facing.x, facing.y)
    block.pad()
  }

  horizon = F32(settings.horizon.float_seconds())
  scene.reaches.reserve_exact(scene.blocks.size)
  for block in scene.blocks {
    scene.reaches.push(block.reaches(scene.facing_x, scene.facing_y, horizon))
  }

  scene.overlapping = scene.find_overlapping()
  scene
}

inline fn Block.pad(edit self) {
  for k in 0..lanes {
    extent = @x[k].abs() + @y[k].abs() + @half_length[k] + @half_width[k]
    speeds = @velocity_x[k].abs() + @velocity_y[k].abs() + @length_growth[k] + @width_growth[k]
    (padding, growth) =
      (extent.mul_add(padding_per_meter, least_padding), speeds * padding_per_meter)
    (@half_length[k], @half_width[k]) = (@half_length[k] + padding, @half_width[k] + padding)
    (@length_growth[k], @width_growth[k]) = (@length_growth[k] + growth, @width_growth[k] + growth)
  }
}

inline fn Block.reaches(self, facing_x: F32, facing_y: F32, horizon: F32) -> Reaches {
  Reaches {
    front: row(k => @box(k).bounds(facing_x, facing_y, horizon).front),
    back: row(k => @box(k).bounds(facing_x, facing_y, horizon).back),
    left: row(k => @box(k).bounds(facing_x, facing_y, horizon).left),
    right: row(k => @box(k).bounds(facing_x, facing_y, horizon).right),
  }
}

inline fn Scene.find_overlapping(self) -> List<Size> {
  padding = shuttle_padding(@size, 0.0)
  shuttle = Area {
    facing_x: @facing_x,
    facing_y: @facing_y,
    half_length: @size.length + padding,
    half_width: @size.width + padding,
  }

  var tracks = List<Size>()
  for b, block in @blocks {
    var left = u64(masks.bitmask_x16(k => may_touch(block.box(k), shuttle, 0.0, 0.0)))
    while left != 0 {
      tracks.push(b * lanes + masks.first_set_bit(left))
      left = masks.clear_first_set_bit(left)
    }
  }

  tracks
}
