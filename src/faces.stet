// Works out which way each triangle faces, and how its texture lies. The arithmetic is in F64,
// where no product of the caller's F32s overflows or vanishes, so a model's scale doesn't matter.

import math { exact_sum }
import vectors { Vec2, Vec3 }
import ./mesh { Mesh }

// Rounding leaves corners that were in a line with a tiny area, which may face any way. So a
// triangle with an angle of more than this counts as having none, in space or in the texture.
const widest_degrees = 179.99

// At that angle, a side leaves the line of the one before it with this slope.
const straight_slope = (180 - widest_degrees).to_radians().tan()

// Seen from a corner whose sides part with less than this slope, rounding would show in a normal.
const tip_slope = 1e-9

// How a texture looks from a face's front. A face is unmapped if it has no area, either in space or
// in the texture.
pub type Mapping = upright | mirrored | unmapped

pub data Face {
  // A unit vector toward the side from which the corners run counterclockwise. It's zero if the
  // triangle has no area.
  normal: Vec3<F64>,
  has_area: Bool,
  mapping: Mapping,
}

pub fn faces_of(mesh: Mesh) -> List<Face> {
  claim never panics
  claim 3 * result.size == mesh.indices.size
  claim every face in result {
    face.mapping == :unmapped or (face.has_area and mesh.has_texture())
  }

  List.filled_by(mesh.triangle_count(), triangle => {
    [a, b, c] = mesh.triangle(triangle)
    match normal_of(a, b, c) {
      some(normal) => Face { normal, has_area: true, mapping: mapping_of(mesh, triangle) }
      none => Face { normal: Vec3.zero(), has_area: false, mapping: :unmapped }
    }
  })
}

// Returns none if the triangle has no area.
fn normal_of(a: Vec3<F64>, b: Vec3<F64>, c: Vec3<F64>) -> Vec3<F64>? {
  if is_in_line(a, b, c) { return none }

  area_vector(a, b, c).normalize()
}

// Points out of the triangle's front, and is as long as twice its area.
inline fn area_vector(a: Vec3<F64>, b: Vec3<F64>, c: Vec3<F64>) -> Vec3<F64> {
  across = (b - a).cross(c - a)
  if is_far_tip(b - a, c - a) { (c - b).cross(a - b) } else { across }
}

// Whether a corner's two sides make the tip of a needle, which has to be measured from its base.
inline fn is_far_tip(one: Vec3<F64>, other: Vec3<F64>) -> Bool {
  across = one.cross(other)
  limit = tip_slope * one.dot(other)

  // The first tests follow from the last, and settle most triangles sooner.
  across.z.abs() < limit and across.y.abs() < limit and across.dot(across) < limit * limit
}

inline fn is_in_line(a: Vec3<F64>, b: Vec3<F64>, c: Vec3<F64>) -> Bool {
  runs_straight(b - a, c - b) or runs_straight(c - b, a - c) or runs_straight(a - c, b - a)
}

// Whether the angle between a side and the next is over the limit. Each corner is judged by its own
// two sides, since the area as seen from a far tip can be mostly rounding error.
fn runs_straight(side: Vec3<F64>, next: Vec3<F64>) -> Bool {
  run = side.dot(next)
  run > 0 and side.cross(next).length() < straight_slope * run
}

fn mapping_of(mesh: Mesh, triangle: Size) -> Mapping {
  if not mesh.has_texture() { return :unmapped }

  [a, b, c] = mesh.uv_triangle(triangle)
  if is_in_line(Vec3.of(a, 0), Vec3.of(b, 0), Vec3.of(c, 0)) { return :unmapped }

  area = uv_area(a, b, c)
  if area > 0 { :upright } else if area < 0 { :mirrored } else { :unmapped }
}

// Twice a triangle's area in the texture. Its sign is exact, even from the far tip of a needle.
fn uv_area(a: Vec2<F64>, b: Vec2<F64>, c: Vec2<F64>) -> F64 {
  (one, other) = (b - a, c - a)
  (left, right) = (one.x * other.y, one.y * other.x)

  // Each product is rounded three times, by at most half an epsilon each time.
  rounding = 2 * F64.epsilon() * (left.abs() + right.abs())
  if (left - right).abs() >= rounding { return left - right }

  // This is slower, but a product of two F32s isn't rounded at all.
  exact_sum([a.x * b.y, -a.y * b.x, b.x * c.y, -b.y * c.x, c.x * a.y, -c.y * a.x])
}

// The unit vector along a face in which u grows and v stays the same. An unmapped face has none.
pub fn face_tangent(mesh: Mesh, triangle: Size, mapping: Mapping) -> Vec3<F64> {
  if mapping == :unmapped { return Vec3.zero() }

  [a, b, c] = mesh.triangle(triangle)
  [uv_a, uv_b, uv_c] = mesh.uv_triangle(triangle)
  along = if is_far_tip(b - a, c - a) {
    along_u(c - b, a - b, uv_c - uv_b, uv_a - uv_b)
  } else {
    along_u(b - a, c - a, uv_b - uv_a, uv_c - uv_a)
  }

  if mapping == :mirrored { -along } else { along }
}

// Takes the two sides of one corner, in space and then in the texture.
inline fn along_u(
  one: Vec3<F64>,
  other: Vec3<F64>,
  uv_one: Vec2<F64>,
  uv_other: Vec2<F64>,
) -> Vec3<F64> {
  (one * uv_other.y - other * uv_one.y).normalize_or_zero()
}

// The angle at each corner, in radians.
pub fn corner_angles(mesh: Mesh) -> List<F64> {
  claim never panics
  claim terminates
  claim result.size == mesh.indices.size

  var angles = List<F64>()
  for triangle in 0..mesh.triangle_count() {
    [a, b, c] = mesh.triangle(triangle)
    twice_area = area_vector(a, b, c).length()
    angles.push(twice_area.atan2((b - a).dot(c - a)))
    angles.push(twice_area.atan2((c - b).dot(a - b)))
    angles.push(twice_area.atan2((a - c).dot(b - c)))
  }

  angles
}
