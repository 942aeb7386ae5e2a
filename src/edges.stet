// Finds the edges that triangles share. Vertices with the same position count as one *point*, so
// triangles are neighbors even if they have no vertex in common.

import vectors { Vec3 }
import ./faces { Face }
import ./mesh { Mesh, next_corner }

// One triangle's side of an edge. Each edge has a low end and a high end, by their points' numbers.
pub data Side {
  high_point: u32,
  // The triangle's corners at the two ends.
  low_corner: u32,
  high_corner: u32,
}

pub fn Side.triangle(self) -> u32 { @low_corner / 3 }

// Whether the triangle's winding goes from the low end to the high one. Two triangles that make one
// surface go opposite ways along their edge.
pub fn Side.is_rising(self) -> Bool { next_corner(@low_corner) == @high_corner }

// Calls `visit` with all the sides of each edge that has more than one. Triangles with no area are
// left out.
pub inline fn each_shared_edge(mesh: Mesh, faces: [Face], visit: fn([Side])) {
  points = number_points(mesh.positions)

  // This is a counting sort by the low end. Each point's cursor ends up at the end of its sides.
  var cursors = List.filled(points.size + 1, u32(0))
  each_side(mesh, faces, points, (low_point, _) => cursors[Int(low_point) + 1] += 1)
  for point in 1..cursors.size { cursors[point] += cursors[point - 1] }

  var sides =
    List.filled(cursors[points.size], Side { high_point: 0, low_corner: 0, high_corner: 0 })
  each_side(mesh, faces, points, (low_point, side) => {
    sides[cursors[low_point]] = side
    cursors[low_point] += 1
  })

  var start = 0
  for end in cursors {
    sides[start..end].sort_by(side => side.high_point)
    while start < end {
      var next = start + 1
      while next < end and sides[next].high_point == sides[start].high_point { next += 1 }
      if next - start > 1 { visit(sides[start..next]) }
      start = next
    }
  }
}

// Calls `visit` with each side of each triangle that has an area, and the point at its low end.
inline fn each_side(mesh: Mesh, faces: [Face], points: [u32], visit: fn(u32, Side)) {
  for triangle, face in faces {
    if not face.has_area() { continue }

    for corner in 3 * triangle..3 * triangle + 3 {
      from = u32(corner)
      to = next_corner(from)
      from_point = points[mesh.indices[from]]
      to_point = points[mesh.indices[to]]
      (low_corner, high_corner) = if from_point < to_point { (from, to) } else { (to, from) }
      high_point = max(from_point, to_point)
      visit(min(from_point, to_point), Side { high_point, low_corner, high_corner })
    }
  }
}

// Returns each vertex's point, which is the number of the first vertex with its position.
fn number_points(positions: [Vec3<F32>]) -> List<u32> {
  var first_at = Map<(u32, u32, u32), u32>(), points = List<u32>()
  for vertex, position in positions {
    key = (exact_key(position.x), exact_key(position.y), exact_key(position.z))
    points.push(first_at.get_or_insert(key, u32(vertex)))
  }

  points
}

// A key that's equal when the numbers are. Mirroring a model turns 0 into -0, whose bits differ.
pub fn exact_key(number: F32) -> u32 {
  if number == 0 { 0 } else { number.bits() }
}
