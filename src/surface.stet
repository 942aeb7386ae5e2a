// Gathers what decides whether faces are joined. Vertices with the same position count as one
// *point*, so triangles are neighbors even if they have no vertex in common.

import vectors { Vec3 }
import ./faces { Face, faces_of }
import ./mesh { Mesh }
import ./smoothing_groups { SmoothingGroups }

// Positions are rounded, so the faces of a hexagonal column meet at a little over or under 60
// degrees. Without some slack, a crease angle of 60 would make only some of its edges sharp.
const slack_degrees = 0.01

// The most that two faces' normals may differ across a smooth edge.
pub type CreaseAngle { pub readonly min_cosine: F64 }

pub fn CreaseAngle.of(degrees: F32) -> CreaseAngle? {
  claim (result is not none) == (0 <= degrees <= 180)

  if not 0 <= degrees <= 180 { return none }

  limit = F64(degrees) + slack_degrees
  CreaseAngle { min_cosine: if limit < 180 { limit.to_radians().cos() } else { -F64.infinity() } }
}

// What two flat faces are judged by, whatever the caller's angle is.
pub const flat_angle: CreaseAngle = CreaseAngle.of(0) else panic("0 is a crease angle")

pub type Surface {
  pub readonly mesh: Mesh,
  pub readonly angle: CreaseAngle,
  pub readonly groups: SmoothingGroups,
  // Each triangle's face.
  pub readonly faces: List<Face>,
  // Each vertex's point.
  pub readonly points: List<u32>,
}
  claim 3 * @faces.size == @mesh.indices.size and @points.size == @mesh.positions.size
  claim @groups.fits(@faces.size)
  claim every point in @points { point < @points.size }
  claim every face in @faces {
    face.mapping == :unmapped or (face.has_area and @mesh.has_texture())
  }
  claim every a in 0..@points.size {
    every b in 0..@points.size {
      (@points[a] == @points[b])
        == (position_key(@mesh.positions[a]) == position_key(@mesh.positions[b]))
    }
  }

pub fn Surface.of(take mesh: Mesh, angle: CreaseAngle, groups: SmoothingGroups) -> Surface {
  from mesh, groups
  proved require groups.fits(mesh.triangle_count())

  claim never panics
  claim identical(result.mesh, mesh) and identical(result.angle, angle)
  claim identical(result.groups, groups)

  faces = faces_of(mesh)
  points = number_points(mesh.positions)
  Surface { mesh, angle, groups, faces, points }
}

pub fn Surface.corner_count(self) -> Size { @mesh.indices.size }

pub fn Surface.face_at(self, corner: Size) -> Face {
  require corner < @mesh.indices.size

  claim never panics

  @faces[corner / 3]
}

pub fn Surface.point_at(self, corner: Size) -> u32 {
  require corner < @mesh.indices.size

  claim never panics

  @points[@mesh.indices[corner]]
}

// Returns each vertex's point, which is the number of the first vertex with its position.
fn number_points(positions: [Vec3<F32>]) -> List<u32> {
  proved require positions.size < 1 << 32

  claim never panics
  claim result.size == positions.size and every point in result { point < result.size }
  claim every a in 0..result.size {
    every b in 0..result.size {
      (result[a] == result[b]) == (position_key(positions[a]) == position_key(positions[b]))
    }
  }

  var first_at = Map<(u32, u32, u32), u32>(), points = List<u32>()
  for vertex, position in positions {
    invariant points.size == vertex and first_at.size <= vertex
    invariant every key, first in first_at {
      first < vertex and position_key(positions[first]) == key
    }

    invariant every done in 0..vertex {
      first_at.get(position_key(positions[done])) == points[done]
    }

    points.push(first_at.get_or_insert(position_key(position), u32(vertex)))
  }

  points
}

pub fn position_key(position: Vec3<F32>) -> (u32, u32, u32) {
  (exact_key(position.x), exact_key(position.y), exact_key(position.z))
}

// A key that's equal when the numbers are. Mirroring a model turns 0 into -0, whose bits differ.
pub fn exact_key(number: F32) -> u32 {
  if number == 0 { 0 } else { number.bits() }
}
