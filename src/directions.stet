// Averages the directions of the faces in each group.

import vectors { Vec3 }
import ./groups { Groups, no_group }

// When unit vectors cancel to less than this, what's left is rounding error and not a direction.
const noise = 1e-8

type Total { sum: Vec3<F64> = Vec3.zero(), weight: F64 = 0 }

// Returns each group's unit direction, given each triangle's. A face counts by the angle of its
// corner, so the result doesn't depend on how a flat polygon was cut into triangles. A group whose
// faces cancel out takes the direction of its first.
pub inline fn average_by_group(
  groups: Groups,
  angles: [F64],
  direction_of: fn(Size) -> Vec3<F64>,
) -> List<Vec3<F64>> {
  var totals = List.filled(groups.count(), Total {})
  for triangle in 0..angles.size / 3 {
    if groups.of_corner[3 * triangle] == no_group { continue }

    direction = direction_of(triangle)
    for corner in 3 * triangle..3 * triangle + 3 {
      edit total = totals[groups.of_corner[corner]]
      total.sum += direction * angles[corner]
      total.weight += angles[corner]
    }
  }

  List.filled_by(
    groups.count(),
    group => unit(totals[group].sum, totals[group].weight)
      else direction_of(groups.first_triangle(group)),
  )
}

// Returns the unit vector at right angles to a unit normal that's closest to a direction. If
// there's no direction, or it's along the normal, any will do.
pub fn tangent_toward(direction: Vec3<F64>, normal: Vec3<F64>) -> Vec3<F64> {
  unit(direction - normal * normal.dot(direction), 1)
    else normal.unit_perpendicular()
    else panic("a normal is a unit vector")
}

// Normalizes a sum of vectors whose lengths add up to `weight`, unless they've canceled out.
fn unit(sum: Vec3<F64>, weight: F64) -> Vec3<F64>? {
  length = sum.length()
  if length > noise * weight { sum / length } else { none }
}
