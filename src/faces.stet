// Works out which way each triangle faces. The arithmetic is in F64, where no product of the
// caller's F32s overflows or vanishes, so a model's scale doesn't matter.

import vectors { Vec3 }
import ./mesh { Mesh }

pub data Face {
  // A unit vector toward the side from which the corners run counterclockwise. It's zero if the
  // triangle has no area.
  normal: Vec3<F64>,
}

pub fn faces_of(mesh: Mesh) -> List<Face> {
  List.filled_by(mesh.triangle_count(), triangle => {
    [a, b, c] = mesh.triangle(triangle)
    Face { normal: (b - a).cross(c - a).normalize_or_zero() }
  })
}

pub fn Face.has_area(self) -> Bool { @normal != Vec3.zero() }

// The angle at each of a triangle's corners, in radians.
pub fn corner_angles(triangle: [Vec3<F64>; 3]) -> [F64; 3] {
  [a, b, c] = triangle
  twice_area = (b - a).cross(c - a).length()
  [
    twice_area.atan2((b - a).dot(c - a)),
    twice_area.atan2((c - b).dot(a - b)),
    twice_area.atan2((a - c).dot(b - c)),
  ]
}
