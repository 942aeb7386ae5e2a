// Averages the faces in each group. A face counts by the angle of its corner, so the result doesn't
// depend on how a flat polygon was cut into triangles.

import vectors { Vec3 }
import ./faces { Face, corner_angles }
import ./groups { Groups }
import ./mesh { Mesh }

// When unit vectors cancel to less than this, what's left is rounding error and not a direction.
const noise = 1e-9

type Average { sum: Vec3<F64> = Vec3.zero(), weight: F64 = 0 }

fn Average.add(edit self, direction: Vec3<F64>, weight: F64) {
  @sum += direction * weight
  @weight += weight
}

fn Average.direction(self) -> Vec3<F64>? {
  if @sum.length() > noise * @weight { @sum.normalize() } else { none }
}

// Returns each fan's unit normal.
pub fn fan_normals(mesh: Mesh, faces: [Face], fans: Groups) -> List<Vec3<F64>> {
  var averages = List.filled(fans.count, Average {}), normals = List<Vec3<F64>>()
  for triangle, face in faces {
    if not face.has_area() { continue }

    for k, angle in corner_angles(mesh.triangle(triangle)) {
      fan = fans.of_corner[3 * triangle + k]
      averages[fan].add(face.normal, angle)
      if fan == normals.size { normals.push(face.normal) }
    }
  }

  // A fan whose faces cancel out keeps the normal of its first.
  for fan, average in averages {
    if average.direction() is some(normal) { normals[fan] = normal }
  }

  normals
}
