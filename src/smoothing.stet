// Decides which corners share a normal, and which share a tangent.

import ./edges { edge_end, sides_by_edge }
import ./faces { Mapping }
import ./groups { Groups, Joins }
import ./mesh { Mesh }
import ./side { Side }
import ./surface { Surface, exact_key }

pub data Smoothing {
  // A fan is the corners around one point whose faces are joined by smooth edges. They share a
  // normal.
  fans: Groups,
  // A patch is the part of a fan that's joined by edges with no seam. Its corners share a tangent.
  patches: Groups,
}

pub fn Smoothing.of(surface: Surface) -> Smoothing {
  var fans = Joins.new(), patches = Joins.new()
  join_edges(edit fans, edit patches, sides_by_edge(surface), surface)
  Smoothing {
    fans: fans.groups(surface.faces, face => face.has_area),
    patches: patches.groups(surface.faces, face => face.mapping != :unmapped),
  }
}

fn join_edges(edit fans: Joins, edit patches: Joins, sides: [Side], surface: Surface) {
  var start = 0
  while start < sides.size {
    end = edge_end(sides, start)
    if end - start == 2 {
      join_pair(edit fans, edit patches, sides[start], sides[start + 1], surface)
    } else if end - start > 2 {
      join_crowd(edit fans, edit patches, sides[start..end], surface)
    }

    start = end
  }
}

fn join_pair(edit fans: Joins, edit patches: Joins, a: Side, b: Side, surface: Surface) {
  if not is_smooth(a, b, surface) { return }

  fans.add(a, b)
  if Texturing.of(a, surface) is some(texturing) and texturing == Texturing.of(b, surface) {
    patches.add(a, b)
  }
}

fn join_crowd(edit fans: Joins, edit patches: Joins, sides: [Side], surface: Surface) {
  ring = sorted_around_edge(sides, surface)
  join_ring(edit fans, ring, surface)
  for texturing, alike in ring.group_by(side => Texturing.of(side, surface)) {
    if texturing is not none { join_ring(edit patches, alike, surface) }
  }
}

// Whether the edge is smooth between these two of its sides.
fn is_smooth(a: Side, b: Side, surface: Surface) -> Bool {
  a.is_rising() != b.is_rising()
    and surface.faces[a.triangle()].normal.dot(surface.faces[b.triangle()].normal)
      >= surface.angle.min_cosine
}

// How a face's texture meets an edge. Where two sides agree, the texture carries on across the
// edge, with no jump and no mirroring.
type Texturing { mapping: Mapping, low_uv: (u32, u32), high_uv: (u32, u32) }

fn Texturing.of(side: Side, surface: Surface) -> Texturing? {
  mapping = surface.faces[side.triangle()].mapping
  if mapping == :unmapped { return none }

  Texturing {
    mapping,
    low_uv: uv_key(surface.mesh, side.low_corner),
    high_uv: uv_key(surface.mesh, side.high_corner),
  }
}

fn uv_key(mesh: Mesh, corner: u32) -> (u32, u32) {
  uv = mesh.uvs[mesh.indices[corner]]
  (exact_key(uv.x), exact_key(uv.y))
}

// The normals of an edge's faces are all at right angles to it, so they lie on a circle. This puts
// the sides in that circle's order.
fn sorted_around_edge(sides: [Side], surface: Surface) -> List<Side> {
  along =
    surface.mesh.position_at(sides[0].high_corner) - surface.mesh.position_at(sides[0].low_corner)
  x_axis = surface.faces[sides[0].triangle()].normal
  y_axis = along.normalize_or_zero().cross(x_axis)
  sides.sorted_by(side => {
    normal = surface.faces[side.triangle()].normal
    normal.dot(y_axis).atan2(normal.dot(x_axis))
  })
}

// Gives the same groups as joining every smooth pair would, in linear time. Each side is tried only
// with the nearest one in each direction that runs the opposite way. That's enough, because the
// sides between a smooth pair are all closer together than that pair, and so form a chain.
fn join_ring(edit joins: Joins, ring: [Side], surface: Surface) {
  for is_backward in [false, true] {
    var nearest: [Side?; 2] = [none, none]

    // The second lap is for pairs that span the ring's ends.
    for step in 0..2 * ring.size {
      at = step % ring.size
      side = ring[if is_backward { ring.size - 1 - at } else { at }]
      if nearest[Int(not side.is_rising())] is some(other) and is_smooth(side, other, surface) {
        joins.add(side, other)
      }

      nearest[Int(side.is_rising())] = side
    }
  }
}
