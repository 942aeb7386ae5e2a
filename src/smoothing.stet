// Decides which corners share a normal. A *fan* is the corners around one point whose faces are
// joined by smooth edges.

import ./edges { Side, each_shared_edge }
import ./faces { Face }
import ./groups { Groups, Joins }
import ./mesh { Mesh }

// Positions are rounded, so the faces of a hexagonal column meet at a little over or under 60
// degrees. Without some slack, a crease angle of 60 would make only some of its edges sharp.
const slack_degrees = 0.01

// The most that two faces' normals may differ across a smooth edge.
pub type CreaseAngle { min_cosine: F64 }

pub fn CreaseAngle.of(degrees: F32) -> CreaseAngle? {
  if not 0 <= degrees <= 180 { return none }

  limit = F64(degrees) + slack_degrees
  CreaseAngle { min_cosine: if limit < 180 { limit.to_radians().cos() } else { -F64.infinity() } }
}

pub fn find_fans(mesh: Mesh, faces: [Face], angle: CreaseAngle) -> Groups {
  var fans = Joins.new()
  each_shared_edge(mesh, faces, sides => {
    for at, a in sides {
      for b in sides[..at] {
        if is_smooth(a, b, faces, angle) { fans.add(a, b) }
      }
    }
  })

  fans.groups(faces, face => face.has_area())
}

// Whether the edge is smooth between these two of its sides.
fn is_smooth(a: Side, b: Side, faces: [Face], angle: CreaseAngle) -> Bool {
  a.is_rising() != b.is_rising()
    and faces[a.triangle()].normal.dot(faces[b.triangle()].normal) >= angle.min_cosine
}
