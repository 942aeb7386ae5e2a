import ./mesh { next_corner }
import ./rules { can_link, following }
import ./surface { Surface }

// One triangle's side of an edge. Each edge has a low end and a high end, by their points' numbers.
pub data Side {
  low_point: u32,
  high_point: u32,
  // The triangle's corners at the two ends.
  low_corner: u32,
  high_corner: u32,
}

pub fn Side.triangle(self) -> u32 { @low_corner / 3 }

// Whether the triangle's winding goes from the low end to the high one. Two triangles that make one
// surface go opposite ways along their edge.
pub fn Side.is_rising(self) -> Bool { next_corner(@low_corner) == @high_corner }

pub fn Side.is_beside(self, other: Side) -> Bool {
  @low_point == other.low_point and @high_point == other.high_point
}

// The corner at which the triangle's winding enters the side.
pub spec fn Side.start(self) -> Int {
  if following(@low_corner) == @high_corner { @low_corner } else { @high_corner }
}

// Whether this is a side of one of the surface's triangles, which has an area.
pub spec fn Side.is_on(self, surface: Surface) -> Bool {
  @low_corner < surface.mesh.indices.size
    and @high_corner < surface.mesh.indices.size
    and @low_corner / 3 == @high_corner / 3
    and @low_corner != @high_corner
    and can_link(surface, :smooth, @low_corner)
    and @low_point == point_of(surface, @low_corner)
    and @high_point == point_of(surface, @high_corner)
    and @low_point <= @high_point
    and (@low_point < @high_point or @start() == @high_corner)
}

pub spec fn point_of(surface: Surface, corner: Int) -> u32 {
  require 0 <= corner < surface.mesh.indices.size

  surface.points[surface.mesh.indices[corner]]
}
