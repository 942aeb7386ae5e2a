// Judges two sides of one edge.

import ./clusters { Joins }
import ./faces { Mapping }
import ./mesh { Mesh }
import ./path_lemmas { seamless_is_smooth }
import ./rules { Link, following, is_linked, leave_by_one_edge, may_be_smooth, position, uv }
import ./side { Side, point_of }
import ./smoothing_groups { flat_family, membership }
import ./surface { Surface, exact_key, flat_angle }

pub spec fn are_on_one_edge(a: Side, b: Side, surface: Surface) -> Bool {
  a.is_on(surface) and b.is_on(surface) and a.is_beside(b)
}

// Whether the rules link two sides' triangles at the end where the first starts.
pub spec fn links(side: Side, other: Side, surface: Surface, link: Link) -> Bool {
  is_linked(surface, link, side.start(), following(other.start()))
}

// Whether the edge is smooth between these two of its sides.
pub fn is_smooth(a: Side, b: Side, surface: Surface) -> Bool {
  proved require are_on_one_edge(a, b, surface)

  claim never panics
  claim result == links(a, b, surface, :smooth) and result == links(b, a, surface, :smooth)

  proof judges_smoothness(a, b, surface)
  a.is_rising() != b.is_rising() and meet_smoothly(a.triangle(), b.triangle(), surface)
}

inline fn meet_smoothly(a: u32, b: u32, surface: Surface) -> Bool {
  proved require a < surface.faces.size and b < surface.faces.size

  claim never panics
  claim result == may_be_smooth(surface, a, b) and result == may_be_smooth(surface, b, a)

  (one, other) = (membership(surface.groups, a), membership(surface.groups, b))
  angle = if one.family == flat_family { flat_angle } else { surface.angle }
  one.family == other.family
    and (one.bits & other.bits) != 0
    and surface.faces[a].normal.dot(surface.faces[b].normal) >= angle.min_cosine
}

// How a face's texture meets an edge. Where two sides agree, the texture carries on across the
// edge, with no jump and no mirroring.
pub data Texturing { mapping: Mapping, low_uv: (u32, u32), high_uv: (u32, u32) }

pub fn Texturing.of(side: Side, surface: Surface) -> Texturing? {
  proved require side.is_on(surface)

  claim never panics

  mapping = surface.faces[side.triangle()].mapping
  if mapping == :unmapped { return none }

  Texturing {
    mapping,
    low_uv: uv_key(surface.mesh, side.low_corner),
    high_uv: uv_key(surface.mesh, side.high_corner),
  }
}

fn uv_key(mesh: Mesh, corner: u32) -> (u32, u32) {
  uv = mesh.uvs[mesh.indices[corner]]
  (exact_key(uv.x), exact_key(uv.y))
}

// Whether two sides have a texture, which carries on from one to the other.
pub spec fn share_texture(a: Side, b: Side, surface: Surface) -> Bool {
  opaque

  require a.is_on(surface), b.is_on(surface)

  Texturing.of(a, surface) is not none and Texturing.of(a, surface) == Texturing.of(b, surface)
}

// Joins two triangles' corners at each end of an edge that links them.
pub fn join_sides(edit joins: Joins, a: Side, b: Side, surface: Surface, link: Link) {
  proved require joins.only_has_joined(surface, link) and are_on_one_edge(a, b, surface)
  proved require links(a, b, surface, link) and links(b, a, surface, link)

  claim never panics
  claim terminates
  claim joins.only_has_joined(surface, link) and joins.includes(old joins)
  claim joins.root(a.start()) == joins.root(following(b.start()))
  claim joins.root(b.start()) == joins.root(following(a.start()))

  proof judges_smoothness(a, b, surface)
  proof seamless_is_smooth(surface, link, a.start(), following(b.start()))
  joins.add(a.low_corner, b.low_corner, surface, link)
  joins.add(a.high_corner, b.high_corner, surface, link)
}

pub proof fn ends_of(side: Side, surface: Surface) {
  require side.is_on(surface)

  claim if side.is_rising() {
    side.start() == side.low_corner and following(side.low_corner) == side.high_corner
  } else {
    side.start() == side.high_corner and following(side.high_corner) == side.low_corner
  }
}

pub proof fn points_are_positions(surface: Surface, a: Int, b: Int) {
  require 0 <= a < surface.mesh.indices.size, 0 <= b < surface.mesh.indices.size

  claim (point_of(surface, a) == point_of(surface, b))
    == (position(surface, a) == position(surface, b))

  (p, q) = (position(surface, a), position(surface, b))
  keys_are_exact(p.x, q.x)
  keys_are_exact(p.y, q.y)
  keys_are_exact(p.z, q.z)
}

proof fn uv_keys_are_exact(surface: Surface, a: u32, b: u32) {
  require surface.mesh.has_texture(), a < surface.mesh.indices.size, b < surface.mesh.indices.size

  claim (uv_key(surface.mesh, a) == uv_key(surface.mesh, b)) == (uv(surface, a) == uv(surface, b))

  (p, q) = (uv(surface, a), uv(surface, b))
  keys_are_exact(p.x, q.x)
  keys_are_exact(p.y, q.y)
}

proof fn keys_are_exact(a: F32, b: F32) {
  require a.is_finite(), b.is_finite()

  claim (exact_key(a) == exact_key(b)) == (a == b)
}

proof fn judges_smoothness(a: Side, b: Side, surface: Surface) {
  require are_on_one_edge(a, b, surface)

  claim links(a, b, surface, :smooth)
    == (a.is_rising() != b.is_rising() and may_be_smooth(surface, a.triangle(), b.triangle()))

  points_are_positions(surface, a.start(), following(b.start()))
  points_are_positions(surface, following(a.start()), b.start())
}

pub proof fn judges_seams(a: Side, b: Side, surface: Surface) {
  require are_on_one_edge(a, b, surface)

  claim links(a, b, surface, :seamless)
    == (links(a, b, surface, :smooth) and share_texture(a, b, surface))

  judges_smoothness(a, b, surface)
  if surface.mesh.has_texture() {
    uv_keys_are_exact(surface, a.low_corner, b.low_corner)
    uv_keys_are_exact(surface, a.high_corner, b.high_corner)
  }
}

pub proof fn judges_edges(a: Side, b: Side, surface: Surface) {
  require a.is_on(surface), b.is_on(surface)

  claim a.is_beside(b) == leave_by_one_edge(surface, a.start(), b.start())

  ends_of(a, surface)
  ends_of(b, surface)
  points_are_positions(surface, a.low_corner, b.low_corner)
  points_are_positions(surface, a.low_corner, b.high_corner)
  points_are_positions(surface, a.high_corner, b.low_corner)
  points_are_positions(surface, a.high_corner, b.high_corner)
  unfold leave_by_one_edge(surface, a.start(), b.start())
}
