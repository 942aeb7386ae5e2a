// Says which faces are joined, in terms of their positions and texture coordinates. Claims hold the
// code to these definitions, so they mustn't use the code that finds edges and clusters.

import vectors { Vec2, Vec3 }
import ./surface { Surface, flat_angle }

// Faces share a normal across a smooth edge, and a tangent too if it's seamless.
pub type Link = smooth | seamless

// An edge is crowded if more than two faces are on it.
pub type Route = any_edges | uncrowded_edges

// The corners that follow and precede this one around its triangle.
pub spec fn following(corner: Int) -> Int {
  if corner % 3 == 2 { corner - 2 } else { corner + 1 }
}

pub spec fn preceding(corner: Int) -> Int {
  if corner % 3 == 0 { corner + 2 } else { corner - 1 }
}

pub spec fn position(surface: Surface, corner: Int) -> Vec3<F32> {
  require 0 <= corner < surface.mesh.indices.size

  surface.mesh.positions[surface.mesh.indices[corner]]
}

pub spec fn uv(surface: Surface, corner: Int) -> Vec2<F32> {
  require 0 <= corner < surface.mesh.indices.size and not surface.mesh.uvs.is_empty()

  surface.mesh.uvs[surface.mesh.indices[corner]]
}

// Whether this is a corner of a triangle that has an area. To be seamless, it needs one in the
// texture too.
pub spec fn can_link(surface: Surface, link: Link, corner: Int) -> Bool {
  0 <= corner < surface.mesh.indices.size
    and surface.faces[corner / 3].has_area
    and (link == :smooth or surface.faces[corner / 3].mapping != :unmapped)
}

// Whether the crease angle and the smoothing groups both let an edge between these two triangles be
// smooth.
pub spec fn may_be_smooth(surface: Surface, a: Int, b: Int) -> Bool {
  opaque

  require 0 <= a < surface.faces.size, 0 <= b < surface.faces.size

  cosine = surface.faces[a].normal.dot(surface.faces[b].normal)
  is_gentle = cosine >= surface.angle.min_cosine
  match surface.groups {
    :no_list => is_gentle
    :numbers(values) | :masks(values) if values[a] == 0 and values[b] == 0 =>
      cosine >= flat_angle.min_cosine
    :numbers(values) => is_gentle and values[a] == values[b]
    :masks(values) => is_gentle and (values[a] & values[b]) != 0
  }
}

// Whether two corners are at one point, and a's triangle leaves it by a smooth or seamless edge
// that b's arrives by.
pub spec fn is_linked(surface: Surface, link: Link, a: Int, b: Int) -> Bool {
  opaque

  if not (can_link(surface, link, a) and can_link(surface, link, b)) { return false }

  (face_a, face_b) = (surface.faces[a / 3], surface.faces[b / 3])
  position(surface, a) == position(surface, b)
    and position(surface, following(a)) == position(surface, preceding(b))
    and position(surface, following(a)) != position(surface, a)
    and may_be_smooth(surface, a / 3, b / 3)
    and (link == :smooth
      or (face_a.mapping == face_b.mapping
        and uv(surface, a) == uv(surface, b)
        and uv(surface, following(a)) == uv(surface, preceding(b))))
}

// Whether two triangles with an area leave these corners along the same edge, in either direction.
pub spec fn leave_by_one_edge(surface: Surface, a: Int, b: Int) -> Bool {
  opaque

  if not (can_link(surface, :smooth, a) and can_link(surface, :smooth, b)) { return false }

  ends = (position(surface, a), position(surface, following(a)))
  ends == (position(surface, b), position(surface, following(b)))
    or ends == (position(surface, following(b)), position(surface, b))
}

// Whether a and b are linked, by an edge that the route may take.
pub spec fn is_step(surface: Surface, link: Link, route: Route, a: Int, b: Int) -> Bool {
  opaque

  is_linked(surface, link, a, b)
    and (route == :any_edges or every other in 0..surface.mesh.indices.size {
      if leave_by_one_edge(surface, a, other) { other == a or other == preceding(b) }
    })
}

// Whether steps lead from a to b, around their point. A corner is joined to itself.
pub spec fn is_joined(surface: Surface, link: Link, route: Route, a: Int, b: Int) -> Bool {
  opaque

  any path: Path { leads(surface, link, route, path, a, b) }
}

pub spec data Path { corners: List<Int> }

pub spec fn leads(
  surface: Surface,
  link: Link,
  route: Route,
  path: Path,
  from: Int,
  to: Int,
) -> Bool {
  corners = path.corners
  corners.size > 0
    and corners[0] == from
    and corners[corners.size - 1] == to
    and every at in 1..corners.size {
      is_step(surface, link, route, corners[at - 1], corners[at])
        or is_step(surface, link, route, corners[at], corners[at - 1])
    }
}

// Whether these indices, with this count of vertices, keep apart all the corners that have to be.
// Each corner uses its own vertex or a copy. Corners only share a vertex if they did before, and
// are joined as far as they can be.
pub spec fn keeps_apart(surface: Surface, route: Route, indices: [u32], vertex_count: Int) -> Bool {
  given = surface.mesh.indices
  own_count = surface.mesh.positions.size
  indices.size == given.size
    and own_count <= vertex_count
    and every a in 0..given.size {
      indices[a] == given[a] or own_count <= indices[a] < vertex_count
    }
    and every a in 0..given.size {
      every b in 0..given.size {
        if indices[a] == indices[b] {
          given[a] == given[b]
            and may_share(surface, :smooth, route, a, b)
            and may_share(surface, :seamless, route, a, b)
        }
      }
    }
}

pub spec fn may_share(surface: Surface, link: Link, route: Route, a: Int, b: Int) -> Bool {
  not can_link(surface, link, a)
    or not can_link(surface, link, b)
    or is_joined(surface, link, route, a, b)
}

// Whether there's no way to keep the corners apart with fewer vertices. Crowded edges count as
// sharp here, since it isn't proved that all of their smooth pairs are found.
pub spec fn is_fewest(surface: Surface, vertex_count: Int) -> Bool {
  opaque

  every indices: List<u32> {
    every count: Int {
      if keeps_apart(surface, :uncrowded_edges, indices, count) { vertex_count <= count }
    }
  }
}

// Whether the triangles with no area still have the indices that they were given.
pub spec fn leaves_unseen(surface: Surface, indices: [u32]) -> Bool {
  indices.size == surface.mesh.indices.size and every corner in 0..indices.size {
    surface.faces[corner / 3].has_area or indices[corner] == surface.mesh.indices[corner]
  }
}

// Whether no triangle with an area uses this vertex.
pub spec fn is_unseen(surface: Surface, indices: [u32], vertex: Int) -> Bool {
  every corner, index in indices { index != vertex or not can_link(surface, :smooth, corner) }
}
