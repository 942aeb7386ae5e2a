// Averages the directions of the faces in each cluster.

import vectors { Vec3 }
import ./clusters { Clusters, no_cluster }
import ./faces { corner_angles, face_tangent }
import ./rules { Link }
import ./surface { Surface }

// Faces cancel out if the average of their unit directions is no longer than this. What's left may
// come from the rounding of their coordinates.
const canceled_length = 1e-4

// A unit vector is along a normal if no more than this is left of it at right angles to the normal.
const noise = 1e-8

type Total { sum: Vec3<F64> = Vec3.zero(), weight: F64 = 0 }

// The normal of a fan, or the direction of a patch's texture. It reads no face outside the cluster.
pub spec fn average(surface: Surface, clusters: Clusters, link: Link, cluster: u32) -> Vec3<F64> {
  opaque

  require clusters.of_corner.size == surface.mesh.indices.size,
    cluster < clusters.first_corners.size

  angles = corner_angles(surface.mesh)
  Total { sum, weight } = total_of(surface, clusters, link, angles, cluster, angles.size)
  unit(sum, canceled_length * weight)
    else direction_of(surface, link, clusters.first_corners[cluster] / 3)
}

// Adds up a cluster's corners among the first `count`.
spec fn total_of(
  surface: Surface,
  clusters: Clusters,
  link: Link,
  angles: [F64],
  cluster: Int,
  count: Int,
) -> Total {
  require angles.size == surface.mesh.indices.size,
    clusters.of_corner.size == angles.size,
    0 <= count <= angles.size

  if count == 0 { return Total {} }

  last = count - 1
  total = total_of(surface, clusters, link, angles, cluster, last)
  if clusters.of_corner[last] != cluster { return total }

  Total {
    sum: total.sum + direction_of(surface, link, last / 3) * angles[last],
    weight: total.weight + angles[last],
  }
}

// Returns each cluster's unit direction. A face counts by the angle of its corner, so the result
// doesn't depend on how a flat polygon was cut into triangles. A cluster whose faces cancel out
// takes the direction of its first.
pub inline fn average_by_cluster(
  surface: Surface,
  clusters: Clusters,
  link: Link,
  angles: [F64],
) -> List<Vec3<F64>> {
  proved require clusters.only_has_joined(surface, link)
    and identical(angles, corner_angles(surface.mesh))

  claim never panics
  claim terminates
  claim result.size == clusters.count()
  claim every cluster, direction in result {
    identical(direction, average(surface, clusters, link, u32(cluster)))
  }

  var totals = List.filled(clusters.count(), Total {})
  for triangle in 0..angles.size / 3 {
    invariant every cluster, total in totals {
      identical(total, total_of(surface, clusters, link, angles, cluster, 3 * triangle))
    }

    if clusters.of_corner[3 * triangle] == no_cluster { continue }

    direction = direction_of(surface, link, triangle)
    for corner in 3 * triangle..3 * triangle + 3 {
      invariant every cluster, total in totals {
        identical(total, total_of(surface, clusters, link, angles, cluster, corner))
      }

      edit total = totals[clusters.of_corner[corner]]
      total.sum += direction * angles[corner]
      total.weight += angles[corner]
    }
  }

  List.filled_by(
    clusters.count(),
    cluster => unit(totals[cluster].sum, canceled_length * totals[cluster].weight)
      else direction_of(surface, link, clusters.first_triangle(cluster)),
  )
}

// What a face adds to a fan's normal, or to a patch's tangent.
inline fn direction_of(surface: Surface, link: Link, triangle: Size) -> Vec3<F64> {
  require triangle < surface.faces.size

  claim never panics

  face = surface.faces[triangle]
  match link {
    :smooth => face.normal
    :seamless => face_tangent(surface.mesh, triangle, face.mapping)
  }
}

// Returns the unit vector at right angles to a unit normal that's closest to a direction. If
// there's no direction, or it's along the normal, any will do. It's none if the normal is broken.
pub fn tangent_toward(direction: Vec3<F64>, normal: Vec3<F64>) -> Vec3<F64>? {
  claim never panics

  unit(direction - normal * normal.dot(direction), noise) else normal.unit_perpendicular()
}

// Normalizes a vector, unless it's no longer than the limit.
fn unit(vector: Vec3<F64>, limit: F64) -> Vec3<F64>? {
  length = vector.length()
  if length > limit { vector / length } else { none }
}
