// Finds the edges that triangles share.

import ./mesh { next_corner }
import ./surface { Surface }

// One triangle's side of an edge. Each edge has a low end and a high end, by their points' numbers.
pub data Side {
  high_point: u32,
  // The triangle's corners at the two ends.
  low_corner: u32,
  high_corner: u32,
}

pub fn Side.triangle(self) -> u32 { @low_corner / 3 }

// Whether the triangle's winding goes from the low end to the high one. Two triangles that make one
// surface go opposite ways along their edge.
pub fn Side.is_rising(self) -> Bool { next_corner(@low_corner) == @high_corner }

// Calls `visit` with all the sides of each edge that has more than one. Triangles with no area are
// left out.
pub inline fn each_shared_edge(surface: Surface, visit: fn([Side])) {
  points = surface.points

  // This is a counting sort by the low end. Each point's cursor ends up at the end of its sides.
  var cursors = List.filled(points.size + 1, u32(0))
  each_side(surface, (low_point, _) => cursors[Int(low_point) + 1] += 1)
  for point in 1..cursors.size { cursors[point] += cursors[point - 1] }

  var sides =
    List.filled(cursors[points.size], Side { high_point: 0, low_corner: 0, high_corner: 0 })
  each_side(surface, (low_point, side) => {
    sides[cursors[low_point]] = side
    cursors[low_point] += 1
  })

  var start = 0
  for end in cursors {
    sides[start..end].sort_by(side => side.high_point)
    while start < end {
      var next = start + 1
      while next < end and sides[next].high_point == sides[start].high_point { next += 1 }
      if next - start > 1 { visit(sides[start..next]) }
      start = next
    }
  }
}

// Calls `visit` with each side of each triangle that has an area, and the point at its low end.
inline fn each_side(surface: Surface, visit: fn(u32, Side)) {
  for triangle, face in surface.faces {
    if not face.has_area { continue }

    for corner in 3 * triangle..3 * triangle + 3 {
      from = u32(corner)
      to = next_corner(from)
      from_point = surface.point_at(from)
      to_point = surface.point_at(to)
      (low_corner, high_corner) = if from_point < to_point { (from, to) } else { (to, from) }
      high_point = max(from_point, to_point)
      visit(min(from_point, to_point), Side { high_point, low_corner, high_corner })
    }
  }
}
