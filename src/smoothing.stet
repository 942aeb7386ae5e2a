// Decides which corners share a normal, and which share a tangent.

import ./edges { Side, each_shared_edge }
import ./faces { Face }
import ./groups { Groups, Joins }
import ./mesh { Mesh }

// Positions are rounded, so the faces of a hexagonal column meet at a little over or under 60
// degrees. Without some slack, a crease angle of 60 would make only some of its edges sharp.
const slack_degrees = 0.01

// The most that two faces' normals may differ across a smooth edge.
pub type CreaseAngle { min_cosine: F64 }

pub fn CreaseAngle.of(degrees: F32) -> CreaseAngle? {
  if not 0 <= degrees <= 180 { return none }

  limit = F64(degrees) + slack_degrees
  CreaseAngle { min_cosine: if limit < 180 { limit.to_radians().cos() } else { -F64.infinity() } }
}

pub data Smoothing {
  // A fan is the corners around one point whose faces are joined by smooth edges. They share a
  // normal.
  fans: Groups,
  // A patch is the part of a fan that's joined by edges with no seam. Its corners share a tangent.
  patches: Groups,
}

pub fn Smoothing.of(mesh: Mesh, faces: [Face], angle: CreaseAngle) -> Smoothing {
  var fans = Joins.new(), patches = Joins.new()
  each_shared_edge(mesh, faces, sides => {
    for at, a in sides {
      for b in sides[..at] {
        if not is_smooth(a, b, faces, angle) { continue }

        fans.add(a, b)
        if is_seamless(a, b, mesh, faces) { patches.add(a, b) }
      }
    }
  })

  Smoothing {
    fans: fans.groups(faces, face => face.has_area()),
    patches: patches.groups(faces, face => face.mapping != :unmapped),
  }
}

// Whether the edge is smooth between these two of its sides.
fn is_smooth(a: Side, b: Side, faces: [Face], angle: CreaseAngle) -> Bool {
  a.is_rising() != b.is_rising()
    and faces[a.triangle()].normal.dot(faces[b.triangle()].normal) >= angle.min_cosine
}

// Whether the texture carries on across the edge, with no jump and no mirroring.
fn is_seamless(a: Side, b: Side, mesh: Mesh, faces: [Face]) -> Bool {
  mapping = faces[a.triangle()].mapping
  mapping != :unmapped
    and mapping == faces[b.triangle()].mapping
    and mesh.uv_at(a.low_corner) == mesh.uv_at(b.low_corner)
    and mesh.uv_at(a.high_corner) == mesh.uv_at(b.high_corner)
}
