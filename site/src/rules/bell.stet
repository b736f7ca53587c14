// A bell is a stack of bronze rings, and the tuning brush is the only thing that changes one.
// Lengths are whole microns, so a cut is exact and a saved bell reads back as it was.
import json { Json }

pub const ring_count = 33
pub const lip = ring_count - 1

// Ring 0 is the crown, which the bell hangs from.
pub type RingIndex = Int where 0 <= it <= lip

pub const largest_radius = 700_000
pub const largest_depth = 1_100_000

pub type Radius = Int where 1_000 <= it <= largest_radius
pub type Depth = Int where 0 <= it <= largest_depth
pub type Wall = Int where 1 <= it <= 200_000

// The radius and the depth below the crown are those of the bell's outer face.
pub data Ring { radius: Radius, depth: Depth, wall: Wall }
pub type Rings = List<Ring> where it.size == ring_count
pub data Bell { rings: Rings }

pub Bell is Json

// `depth` is how far the middle of the brush cuts in one pass.
pub table Brush | label: Str | depth: Int {
  fine          | "Fine"     | 200
  coarse        | "Coarse"   | 1_500
}

// One pass of the brush, all the way round the inside of the bell.
pub data Cut { ring: RingIndex, brush: Brush }

// The brush is soft, so it also takes a little from two rings on either side.
pub fn Cut.depth_at(self, ring: Int) -> Int {
  require 0 <= ring <= lip
  claim 0 <= result <= @brush.depth
  claim if ring == @ring { result == @brush.depth }
  claim (result > 0) == ((ring - @ring).abs() <= 2)

  match (ring - @ring).abs() {
    0 => @brush.depth
    1 => @brush.depth * 3 / 4
    2 => @brush.depth / 4
    else => 0
  }
}

pub fn Bell.is_pierced_by(self, cut: Cut) -> Bool {
  claim result == (any i in 0..ring_count { cut.depth_at(i) >= @rings[i].wall })

  for i, ring in @rings {
    if cut.depth_at(i) >= ring.wall { return true }
  }

  false
}

// Returns none, and so refuses the whole cut, if it would go through any ring.
pub fn Bell.shaved(self, cut: Cut) -> Bell? {
  claim never panics
  claim (result is none) == (any i in 0..ring_count { cut.depth_at(i) >= @rings[i].wall })
  claim if result is some(after) {
    every i in 0..ring_count { after.rings[i].wall == @rings[i].wall - cut.depth_at(i) }
  }

  // However the brush is shaped, it leaves no hole, adds no bronze and doesn't mark the outside.
  claim if result is some(after) {
    every i, ring in after.rings {
      0 < ring.wall <= @rings[i].wall
        and ring.radius == @rings[i].radius
        and ring.depth == @rings[i].depth
    }
  }

  if @is_pierced_by(cut) { return none }
  Bell {
    rings: List.filled_by(ring_count, i => Ring {
      ..@rings[i],
      wall: @rings[i].wall - cut.depth_at(i),
    }),
  }
}

pub fn Bell.widest_radius(self) -> Int {
  @rings.map(ring => ring.radius).max() else panic("a bell has rings")
}

pub fn Bell.height(self) -> Int { @rings[lip].depth }

pub fn millimeters(microns: Int) -> F64 { F64(microns) / 1e3 }
pub fn meters(microns: Int) -> F64 { F64(microns) / 1e6 }

pub fn centimeters(microns: Int) -> Text { "{(F64(microns) / 1e4).to_fixed(0)} cm" }
