// A slow and obvious version of the rules, which agreement.tests compares the library with. It must
// share no code with the library, or one slip would change both. It only imports its inputs' types.

import big { Integer }
import vectors { Vec2, Vec3, vec2, vec3 }
import ./creases { SmoothingGroups }
import ./src/samples { Model }

// A triangle as seen from one of its corners, which is first in each array. Its handedness is 0 if
// it has no area in the texture.
pub data Corner { points: [Vec3<F64>; 3], uvs: [Vec2<F64>; 3], handedness: F64, group: Group }

pub type Group = ungrouped | number(u32) | mask(u32)

pub fn corners_of(model: Model, groups: SmoothingGroups = :no_list) -> List<Corner> {
  List.filled_by(model.indices.size, corner => {
    first = corner - corner % 3
    [a, b, c] = [0, 1, 2].map(k => model.vertices[model.indices[first + (corner + k) % 3]])
      else panic("a triangle has three corners")
    uvs = [uv(a), uv(b), uv(c)]
    handedness = if is_in_line(uvs.map(at => Vec3.of(at, 0))) { 0.0 } else { sign_of_area(uvs) }
    group: Group = match groups {
      :no_list => :ungrouped
      :numbers(values) => :number(values[corner / 3])
      :masks(values) => :mask(values[corner / 3])
    }

    Corner { points: [point(a), point(b), point(c)], uvs, handedness, group }
  })
}

pub fn point(vertex: [F32; 5]) -> Vec3<F64> { vec3(vertex[0], vertex[1], vertex[2]).to_f64() }

fn uv(vertex: [F32; 5]) -> Vec2<F64> { vec2(vertex[3], vertex[4]).to_f64() }

// Returns 1, -1 or 0. It works in whole numbers, so that nothing is rounded.
pub fn sign_of_area(uvs: [Vec2<F64>; 3]) -> F64 {
  [a, b, c] = uvs
  F64(steps(a.x, b.x).mul(steps(a.y, c.y)).sub(steps(a.y, b.y).mul(steps(a.x, c.x))).sign())
}

// How many of the smallest F32 it is from one F32 to another.
fn steps(from: F64, to: F64) -> Integer { whole(to.ldexp(149)).sub(whole(from.ldexp(149))) }

fn whole(number: F64) -> Integer {
  Integer.from_float(number) else panic("the number is finite")
}

fn Corner.edge(self, to: Size) -> Vec3<F64> { @points[to] - @points[0] }

fn Corner.uv_edge(self, to: Size) -> Vec2<F64> { @uvs[to] - @uvs[0] }

// This is taken at the corner with the shortest sides, since a needle's long ones are nearly
// parallel.
pub fn Corner.normal(self) -> Vec3<F64> {
  [a, b, c] = @points
  sides = [(b - a, c - a), (c - b, a - b), (a - c, b - c)]
  (one, other) = sides.min_by(((u, v)) => u.length() * v.length()) else panic("there are three")
  one.cross(other).normalize_or_zero()
}

pub fn Corner.has_area(self) -> Bool { @normal() != Vec3.zero() and not is_in_line(@points) }

fn is_in_line(points: [Vec3<F64>]) -> Bool {
  [a, b, c] = points else panic("a triangle has three corners")
  angles = [angle_between(b - a, c - a), angle_between(a - b, c - b), angle_between(a - c, b - c)]
  angles.any(angle => angle.to_degrees() > 179.99)
}

pub fn Corner.is_mapped(self) -> Bool { @has_area() and @handedness != 0 }

fn Corner.angle(self) -> F64 { angle_between(@edge(1), @edge(2)) }

// How the position changes with u.
pub fn Corner.tangent(self) -> Vec3<F64> {
  ((@edge(1) * @uv_edge(2).y - @edge(2) * @uv_edge(1).y) * @handedness).normalize_or_zero()
}

// This is accurate near 0 and 180 degrees too, where acos isn't.
fn angle_between(a: Vec3<F64>, b: Vec3<F64>) -> F64 {
  (from, to) = (a.normalize_or_zero(), b.normalize_or_zero())
  2 * (from - to).length().atan2((from + to).length())
}

fn share_group(a: Group, b: Group) -> Bool {
  match a {
    :ungrouped => true
    :number(number) => number != 0 and a == b
    :mask(mask) => b is :mask(other) and (mask & other) != 0
  }
}

fn Corner.is_flat(self) -> Bool { @group is :number(0) | :mask(0) }

// Whether a's triangle leaves their point by a smooth edge that b's arrives by.
pub fn is_smooth(a: Corner, b: Corner, degrees: F64) -> Bool {
  are_flat = a.is_flat() and b.is_flat()
  limit = if are_flat { 0.0 } else { degrees }
  a.points[0] == b.points[0]
    and a.points[1] == b.points[2]
    and a.has_area()
    and b.has_area()
    and angle_between(a.normal(), b.normal()).to_degrees() <= limit + 0.01
    and (are_flat or share_group(a.group, b.group))
}

pub fn is_seamless(a: Corner, b: Corner, degrees: F64) -> Bool {
  is_smooth(a, b, degrees)
    and a.handedness * b.handedness > 0
    and a.uvs[0] == b.uvs[0]
    and a.uvs[1] == b.uvs[2]
}

// The corners that a chain of joins leads to, in order.
pub fn reached(corners: [Corner], start: Int, is_joined: fn(Corner, Corner) -> Bool) -> List<Int> {
  var found: List<Int> = [start], done = 0
  while done < found.size {
    a = corners[found[done]]
    for number, b in corners {
      if is_joined(a, b) or is_joined(b, a) { found.push_unique(number) }
    }

    done += 1
  }

  found.sorted()
}

// Returns none if the directions cancel out.
pub fn average(corners: [Corner], group: [Int], direction: fn(Corner) -> Vec3<F64>) -> Vec3<F64>? {
  var sum = Vec3<F64>.zero()
  for number in group { sum += direction(corners[number]) * corners[number].angle() }
  weight = group.sum(number => corners[number].angle())
  if sum.length() / weight > 0.0001 { sum.normalize() } else { none }
}

// Returns the indices once each group has a vertex of its own. The first group to use a vertex
// keeps it, and the copies are numbered from `count`, in the order of their first corners.
pub fn with_copies(indices: [u32], groups: [Int?], edit count: Int) -> List<u32> {
  var changed = copy indices
  for corner, group in groups {
    users = List
      .filled_by(corner + 1, other => other)
      .filter(other => indices[other] == indices[corner] and groups[other] is not none)
    if group is none or groups[users[0]] == group { continue }

    first = users.first_where(other => groups[other] == group) else panic("the corner is one")
    changed[corner] = if first < corner { changed[first] } else { u32(count) }
    if first == corner { count += 1 }
  }

  changed
}
