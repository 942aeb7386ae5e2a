// Averages the directions of the faces in each group.

import vectors { Vec3 }
import ./faces { corner_angles, face_tangent }
import ./groups { Groups, no_group }
import ./rules { Link }
import ./surface { Surface }

// Faces cancel out if the average of their unit directions is no longer than this. What's left may
// come from the rounding of their coordinates.
const canceled_length = 1e-4

// A unit vector is along a normal if no more than this is left of it at right angles to the normal.
const noise = 1e-8

type Total { sum: Vec3<F64> = Vec3.zero(), weight: F64 = 0 }

// The normal of a fan, or the direction of a patch's texture. It reads no face outside the group.
pub spec fn average(surface: Surface, groups: Groups, link: Link, group: u32) -> Vec3<F64> {
  opaque

  require groups.of_corner.size == surface.mesh.indices.size, group < groups.first_corners.size

  angles = corner_angles(surface.mesh)
  Total { sum, weight } = total_of(surface, groups, link, angles, group, angles.size)
  unit(sum, canceled_length * weight)
    else direction_of(surface, link, groups.first_corners[group] / 3)
}

// Adds up a group's corners among the first `count`.
spec fn total_of(
  surface: Surface,
  groups: Groups,
  link: Link,
  angles: [F64],
  group: Int,
  count: Int,
) -> Total {
  require angles.size == surface.mesh.indices.size,
    groups.of_corner.size == angles.size,
    0 <= count <= angles.size

  if count == 0 { return Total {} }

  last = count - 1
  total = total_of(surface, groups, link, angles, group, last)
  if groups.of_corner[last] != group { return total }

  Total {
    sum: total.sum + direction_of(surface, link, last / 3) * angles[last],
    weight: total.weight + angles[last],
  }
}

// Returns each group's unit direction. A face counts by the angle of its corner, so the result
// doesn't depend on how a flat polygon was cut into triangles. A group whose faces cancel out takes
// the direction of its first.
pub inline fn average_by_group(
  surface: Surface,
  groups: Groups,
  link: Link,
  angles: [F64],
) -> List<Vec3<F64>> {
  proved require groups.only_has_joined(surface, link)
    and identical(angles, corner_angles(surface.mesh))

  claim never panics
  claim terminates
  claim result.size == groups.count()
  claim every group, direction in result {
    identical(direction, average(surface, groups, link, u32(group)))
  }

  var totals = List.filled(groups.count(), Total {})
  for triangle in 0..angles.size / 3 {
    invariant every group, total in totals {
      identical(total, total_of(surface, groups, link, angles, group, 3 * triangle))
    }

    if groups.of_corner[3 * triangle] == no_group { continue }

    direction = direction_of(surface, link, triangle)
    for corner in 3 * triangle..3 * triangle + 3 {
      invariant every group, total in totals {
        identical(total, total_of(surface, groups, link, angles, group, corner))
      }

      edit total = totals[groups.of_corner[corner]]
      total.sum += direction * angles[corner]
      total.weight += angles[corner]
    }
  }

  List.filled_by(
    groups.count(),
    group => unit(totals[group].sum, canceled_length * totals[group].weight)
      else direction_of(surface, link, groups.first_triangle(group)),
  )
}

// What a face adds to a fan's normal, or to a patch's tangent.
inline fn direction_of(surface: Surface, link: Link, triangle: Size) -> Vec3<F64> {
  require triangle < surface.faces.size

  claim never panics

  face = surface.faces[triangle]
  match link {
    :smooth => face.normal
    :seamless => face_tangent(surface.mesh, triangle, face.mapping)
  }
}

// Returns the unit vector at right angles to a unit normal that's closest to a direction. If
// there's no direction, or it's along the normal, any will do. It's none if the normal is broken.
pub fn tangent_toward(direction: Vec3<F64>, normal: Vec3<F64>) -> Vec3<F64>? {
  claim never panics

  unit(direction - normal * normal.dot(direction), noise) else normal.unit_perpendicular()
}

// Normalizes a vector, unless it's no longer than the limit.
fn unit(vector: Vec3<F64>, limit: F64) -> Vec3<F64>? {
  length = vector.length()
  if length > limit { vector / length } else { none }
}
