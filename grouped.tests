// Tests smoothing groups, on small models whose answers were worked out by hand, and then on random
// meshes.

import vectors { Vec3, vec3 }
import ./creases { Layout, SmoothingGroups }
import ./plain { corners_of }
import ./ridge { expect_joined, expect_split }
import ./shaded { Buffers, each_kind, is_close, shaded }
import ./src/samples {
  Model, any_layout, cube_corner, ridge_normal, roof, roof_normals, untextured,
}
import ./tangles { Degrees, any_values, book, sheaf, splintered, tangle }

test "an edge is smooth only if its faces have the same number and the angle allows it" {
  expect_joined(30, :numbers([5, 5]))
  expect_split(10, :numbers([5, 5]))
  expect_split(each(F32(30), 180), :numbers([1, 3]))
}

test "masks share a group if any bit is set in both" {
  expect_joined(30, :masks([1, 3]))
  expect_split(10, :masks([1, 3]))
  expect_split(each(F32(30), 180), :masks([1, 2]))
  expect_joined(30, :masks([2147483648, 4294967295]))
}

test "flat faces that aren't in one plane are split at any angle" {
  expect_split(each(F32(30), 180), each_kind([0, 0]))
}

test "faces in one plane are joined if both are flat, and not if just one is" {
  var model = roof()
  model.vertices[3] = [0, -1, 0, 0, 1]
  values: [u32; 2] = each([0, 0], [0, 1], [1, 0], [1, 2])
  actual = shaded(model, 30, untextured, each_kind(values))
  if values == [0, 0] {
    expect actual.vertex_count == 4 and actual.indices == model.indices
  } else {
    expect actual.vertex_count == 6 and actual.indices == [0, 1, 2, 4, 5, 3]
  }

  for corner in 0..6 { expect actual.normal(corner) == vec3(0, 0, 1) }
}

test "flat faces stay joined up to 0.01 degrees" {
  (degrees, count) = each((0.0099, 4), (0.0101, 6))
  var model = roof()
  model.vertices[3] = [0, -1, F32(degrees.to_radians().tan()), 0, 1]
  expect shaded(model, 30, untextured, each_kind([0, 0])).vertex_count == count
}

test "faces with different numbers are apart all around a point" {
  actual = shaded(cube_corner(), 180, untextured, :numbers([1, 3, 2]))
  expect actual.vertex_count == 9 and actual.indices == [0, 2, 1, 4, 5, 3, 6, 7, 8]
}

test "faces that share no group are still joined at a point by way of another" {
  actual = shaded(cube_corner(), 180, untextured, :masks([1, 3, 2]))
  expect actual.vertex_count == 5 and actual.indices == [0, 2, 1, 0, 1, 3, 0, 3, 4]
  normals: List<Vec3<F64>> = [
    vec3(-0.57735, -0.57735, -0.57735),
    vec3(0, -0.707107, -0.707107),
    vec3(0, 0, -1),
    vec3(-0.707107, -0.707107, 0),
    vec3(-1, 0, 0),
  ]
  for corner, vertex in actual.indices { expect is_close(actual.normal(corner), normals[vertex]) }
}

test "a mirrored seam shares its normal only within a group" {
  second = each(u32(5), 6)
  actual = shaded(roof(), 30, groups: :numbers([5, second]))
  expect actual.vertex_count == 6 and actual.indices == [0, 1, 2, 4, 5, 3]
  for corner in 0..6 {
    is_shared = second == 5 and corner % 3 < 2
    normal = if is_shared { ridge_normal } else { roof_normals[corner / 3] }
    expect is_close(actual.normal(corner), normal)
    expect is_close(actual.tangent(corner), vec3(1, 0, 0))
    expect actual.handedness(corner) == if corner < 3 { 1 } else { -1 }
  }
}

test "each pair of four faces on an edge is judged by itself" {
  var model = roof()
  model.vertices.extend([[0, -1, 0, 0, 0], [0, 0.96, 0.28, 0, 0]])
  model.indices.extend([1, 0, 4, 0, 1, 5])
  groups: SmoothingGroups = each(:numbers([1, 1, 2, 2]), :masks([1, 5, 2, 2]))
  actual = shaded(model, 30, untextured, groups)
  expect actual.vertex_count == 8 and actual.indices == [0, 1, 2, 1, 0, 3, 6, 7, 4, 7, 6, 5]
  for corner in [0, 1, 6, 7] { expect is_close(actual.normal(corner), ridge_normal) }
  expect actual.shaded(30, groups) == actual
}

test "faces with one bit don't come between a pair with another, whichever bits they are" {
  // The second pair's normals lie between the roof's own, and two upright faces lie between them
  // the long way around.
  var model = roof()
  model.vertices.extend([[0, -1, -0.1, 0, 0], [0, 1, 0.2, 0, 0], [0, 0, 1, 0, 0]])
  model.indices.extend([1, 0, 4, 0, 1, 5, 0, 1, 6, 1, 0, 6])
  for bit in 0..32 {
    outer = u32(1) << bit
    for shift in 1..32 {
      inner = outer.rotate_left(shift)
      actual = shaded(model, 30, untextured, :masks([outer, outer, inner, inner, inner, inner]))
      expect actual.indices == [0, 1, 2, 1, 0, 3, 7, 8, 4, 8, 7, 5, 9, 10, 6, 11, 12, 13]
    }
  }
}

test "the copies that groups call for count toward the capacity" {
  before = Buffers.of(roof(), spare: 1, layout: untextured)
  expect before.shaded(30, :numbers([1, 2])) fails :needs_capacity(6)
}

test "a list of the wrong length is refused whatever the room, unless the angle is bad too" {
  before = Buffers.of(roof(), spare: each(0, 1, 6), layout: untextured)
  values: [u32; 3] = [1, 2, 3]
  groups: SmoothingGroups = each_kind(values[..each(0, 1, 3)])
  expect before.shaded(30, groups) fails :bad_group_count
  expect before.shaded(181, groups) fails :bad_crease_angle
}

test "a broken model's own reason comes before its list's" {
  groups: SmoothingGroups = each_kind([])
  var model = roof()
  model.vertices[3][0] = F32.nan()
  expect shaded(model, 30, groups: groups) fails :not_finite(3)
  expect shaded(Model { ..roof(), indices: [0, 1, 4] }, 30, groups: groups) fails :bad_index(2)
  expect shaded(
    Model { ..roof(), indices: [0, 1, 2, 3] },
    30,
    groups: groups,
  ) fails :partial_triangle
  expect shaded(roof(), 30, Layout { ..untextured, normal: 0 }, groups) fails :bad_layout
}

test "an empty list suits a mesh with no triangles" {
  expect shaded(Model { ..roof(), indices: [] }, 30, groups: each_kind([])).vertex_count == 4
}

test "shading a second time with the same smoothing groups changes nothing" (
  seed: u64,
  degrees: Degrees,
) {
  model = each(tangle(seed), book(seed))
  values = any_values(model, seed)
  groups = each_kind(values)
  once = shaded(model, F32(degrees), groups: groups)
  expect once.shaded(F32(degrees), groups) == once
}

type Nonzero = u32 where it > 0

test "one smoothing group for every triangle is exactly like no list, unless it's 0" (
  seed: u64,
  degrees: Degrees,
  value: Nonzero,
) {
  model = each(tangle(seed), book(seed), splintered(seed, miss: 0.0002), sheaf(seed, digits: 37))
  values = List.filled(model.indices.size / 3, u32(value))
  layout = any_layout(~seed)
  expect shaded(model, F32(degrees), layout, each_kind(values))
    == shaded(model, F32(degrees), layout)
}

test "the smoothing group of a triangle with no area changes nothing" (
  seed: u64,
  degrees: Degrees,
) {
  model = splintered(seed, miss: 0.0002)
  values = any_values(model, seed)
  var others = any_values(model, ~seed)
  for number, corner in corners_of(model) {
    if corner.has_area() { others[number / 3] = values[number / 3] }
  }

  expect shaded(model, F32(degrees), groups: :numbers(others))
    == shaded(model, F32(degrees), groups: :numbers(values))
  expect shaded(model, F32(degrees), groups: :masks(others))
    == shaded(model, F32(degrees), groups: :masks(values))
}
