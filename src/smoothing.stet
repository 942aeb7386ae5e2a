// Decides which corners share a normal, and which share a tangent.

import ./edges { Side, each_shared_edge, exact_key }
import ./faces { Face, Mapping }
import ./groups { Groups, Joins }
import ./mesh { Mesh }

// Positions are rounded, so the faces of a hexagonal column meet at a little over or under 60
// degrees. Without some slack, a crease angle of 60 would make only some of its edges sharp.
const slack_degrees = 0.01

// The most that two faces' normals may differ across a smooth edge.
pub type CreaseAngle { min_cosine: F64 }

pub fn CreaseAngle.of(degrees: F32) -> CreaseAngle? {
  if not 0 <= degrees <= 180 { return none }

  limit = F64(degrees) + slack_degrees
  CreaseAngle { min_cosine: if limit < 180 { limit.to_radians().cos() } else { -F64.infinity() } }
}

pub data Smoothing {
  // A fan is the corners around one point whose faces are joined by smooth edges. They share a
  // normal.
  fans: Groups,
  // A patch is the part of a fan that's joined by edges with no seam. Its corners share a tangent.
  patches: Groups,
}

pub fn Smoothing.of(mesh: Mesh, faces: [Face], angle: CreaseAngle) -> Smoothing {
  var fans = Joins.new(), patches = Joins.new()
  each_shared_edge(mesh, faces, sides => {
    if sides is [a, b] {
      if is_smooth(a, b, faces, angle) {
        fans.add(a, b)
        if Texturing.of(a, mesh, faces) is some(texturing)
            and texturing == Texturing.of(b, mesh, faces) {
          patches.add(a, b)
        }
      }
    } else {
      ring = sorted_around_edge(sides, mesh, faces)
      join_ring(edit fans, ring, faces, angle)
      for texturing, alike in ring.group_by(side => Texturing.of(side, mesh, faces)) {
        if texturing is not none { join_ring(edit patches, alike, faces, angle) }
      }
    }
  })

  Smoothing {
    fans: fans.groups(faces, face => face.has_area()),
    patches: patches.groups(faces, face => face.mapping != :unmapped),
  }
}

// Whether the edge is smooth between these two of its sides.
fn is_smooth(a: Side, b: Side, faces: [Face], angle: CreaseAngle) -> Bool {
  a.is_rising() != b.is_rising()
    and faces[a.triangle()].normal.dot(faces[b.triangle()].normal) >= angle.min_cosine
}

// How a face's texture meets an edge. Where two sides agree, the texture carries on across the
// edge, with no jump and no mirroring.
type Texturing { mapping: Mapping, low_uv: (u32, u32), high_uv: (u32, u32) }

fn Texturing.of(side: Side, mesh: Mesh, faces: [Face]) -> Texturing? {
  mapping = faces[side.triangle()].mapping
  if mapping == :unmapped { return none }

  Texturing {
    mapping,
    low_uv: uv_key(mesh, side.low_corner),
    high_uv: uv_key(mesh, side.high_corner),
  }
}

fn uv_key(mesh: Mesh, corner: u32) -> (u32, u32) {
  uv = mesh.uvs[mesh.indices[corner]]
  (exact_key(uv.x), exact_key(uv.y))
}

// The normals of an edge's faces are all at right angles to it, so they lie on a circle. This puts
// the sides in that circle's order.
fn sorted_around_edge(sides: [Side], mesh: Mesh, faces: [Face]) -> List<Side> {
  along = mesh.position_at(sides[0].high_corner) - mesh.position_at(sides[0].low_corner)
  x_axis = faces[sides[0].triangle()].normal
  y_axis = along.normalize_or_zero().cross(x_axis)
  sides.sorted_by(side => {
    normal = faces[side.triangle()].normal
    normal.dot(y_axis).atan2(normal.dot(x_axis))
  })
}

// Gives the same groups as joining every smooth pair would, in linear time. Each side is tried only
// with the nearest one in each direction that runs the opposite way. That's enough, because the
// sides between a smooth pair are all closer together than that pair, and so form a chain.
fn join_ring(edit joins: Joins, ring: [Side], faces: [Face], angle: CreaseAngle) {
  for is_backward in [false, true] {
    var nearest: [Side?; 2] = [none, none]

    // The second lap is for pairs that span the ring's ends.
    for step in 0..2 * ring.size {
      at = step % ring.size
      side = ring[if is_backward { ring.size - 1 - at } else { at }]
      if nearest[Int(not side.is_rising())] is some(other)
          and is_smooth(side, other, faces, angle) {
        joins.add(side, other)
      }

      nearest[Int(side.is_rising())] = side
    }
  }
}
