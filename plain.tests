// A slow and obvious version of the rules, which shares no code with the library, and tests that
// compare the two on tangled meshes.

import big { Integer }
import vectors { Vec2, Vec3, vec2, vec3 }
import ./creases { Layout, SmoothingGroups, TextureLayout }
import ./shaded { each_kind, is_close, shaded }
import ./src/samples { Model, any_layout, square, textured, untextured }
import ./tangles { Degrees, any_values, book, sheaf, splintered, squeezed, streaked, tangle }

// A triangle as seen from one of its corners, which is first in each array. Its handedness is 0 if
// it has no area in the texture.
data Corner { points: [Vec3<F64>; 3], uvs: [Vec2<F64>; 3], handedness: F64, group: Group }

type Group = ungrouped | number(u32) | mask(u32)

fn corners_of(model: Model, groups: SmoothingGroups = :no_list) -> List<Corner> {
  List.filled_by(model.indices.size, corner => {
    first = corner - corner % 3
    [a, b, c] = [0, 1, 2].map(k => model.vertices[model.indices[first + (corner + k) % 3]])
      else panic("a triangle has three corners")
    uvs = [uv(a), uv(b), uv(c)]
    handedness = if is_in_line(uvs.map(at => Vec3.of(at, 0))) { 0.0 } else { sign_of_area(uvs) }
    group: Group = match groups {
      :no_list => :ungrouped
      :numbers(values) => :number(values[corner / 3])
      :masks(values) => :mask(values[corner / 3])
    }

    Corner { points: [point(a), point(b), point(c)], uvs, handedness, group }
  })
}

fn point(vertex: [F32; 5]) -> Vec3<F64> { vec3(vertex[0], vertex[1], vertex[2]).to_f64() }

fn uv(vertex: [F32; 5]) -> Vec2<F64> { vec2(vertex[3], vertex[4]).to_f64() }

// Returns 1, -1 or 0. It works in whole numbers, so that nothing is rounded.
fn sign_of_area(uvs: [Vec2<F64>; 3]) -> F64 {
  [a, b, c] = uvs
  F64(steps(a.x, b.x).mul(steps(a.y, c.y)).sub(steps(a.y, b.y).mul(steps(a.x, c.x))).sign())
}

// How many of the smallest F32 it is from one F32 to another.
fn steps(from: F64, to: F64) -> Integer { whole(to.ldexp(149)).sub(whole(from.ldexp(149))) }

fn whole(number: F64) -> Integer {
  Integer.from_float(number) else panic("the number is finite")
}

fn Corner.edge(self, to: Size) -> Vec3<F64> { @points[to] - @points[0] }

fn Corner.uv_edge(self, to: Size) -> Vec2<F64> { @uvs[to] - @uvs[0] }

// This is taken at the corner with the shortest sides, since a needle's long ones are nearly
// parallel.
fn Corner.normal(self) -> Vec3<F64> {
  [a, b, c] = @points
  sides = [(b - a, c - a), (c - b, a - b), (a - c, b - c)]
  (one, other) = sides.min_by(((u, v)) => u.length() * v.length()) else panic("there are three")
  one.cross(other).normalize_or_zero()
}

fn Corner.has_area(self) -> Bool { @normal() != Vec3.zero() and not is_in_line(@points) }

fn is_in_line(points: [Vec3<F64>]) -> Bool {
  [a, b, c] = points else panic("a triangle has three corners")
  angles = [angle_between(b - a, c - a), angle_between(a - b, c - b), angle_between(a - c, b - c)]
  angles.any(angle => angle.to_degrees() > 179.99)
}

fn Corner.is_mapped(self) -> Bool { @has_area() and @handedness != 0 }

fn Corner.angle(self) -> F64 { angle_between(@edge(1), @edge(2)) }

// How the position changes with u.
fn Corner.tangent(self) -> Vec3<F64> {
  ((@edge(1) * @uv_edge(2).y - @edge(2) * @uv_edge(1).y) * @handedness).normalize_or_zero()
}

// This is accurate near 0 and 180 degrees too, where acos isn't.
fn angle_between(a: Vec3<F64>, b: Vec3<F64>) -> F64 {
  (from, to) = (a.normalize_or_zero(), b.normalize_or_zero())
  2 * (from - to).length().atan2((from + to).length())
}

fn share_group(a: Group, b: Group) -> Bool {
  match a {
    :ungrouped => true
    :number(number) => number != 0 and a == b
    :mask(mask) => b is :mask(other) and (mask & other) != 0
  }
}

fn Corner.is_flat(self) -> Bool { @group is :number(0) | :mask(0) }

// Whether a's triangle leaves their point by a smooth edge that b's arrives by.
fn is_smooth(a: Corner, b: Corner, degrees: F64) -> Bool {
  are_flat = a.is_flat() and b.is_flat()
  limit = if are_flat { 0.0 } else { degrees }
  a.points[0] == b.points[0]
    and a.points[1] == b.points[2]
    and a.has_area()
    and b.has_area()
    and angle_between(a.normal(), b.normal()).to_degrees() <= limit + 0.01
    and (are_flat or share_group(a.group, b.group))
}

fn is_seamless(a: Corner, b: Corner, degrees: F64) -> Bool {
  is_smooth(a, b, degrees)
    and a.handedness * b.handedness > 0
    and a.uvs[0] == b.uvs[0]
    and a.uvs[1] == b.uvs[2]
}

// The corners that a chain of joins leads to, in order.
fn reached(corners: [Corner], start: Int, is_joined: fn(Corner, Corner) -> Bool) -> List<Int> {
  var found: List<Int> = [start], done = 0
  while done < found.size {
    a = corners[found[done]]
    for number, b in corners {
      if is_joined(a, b) or is_joined(b, a) { found.push_unique(number) }
    }

    done += 1
  }

  found.sorted()
}

// Returns none if the directions cancel out.
fn average(corners: [Corner], group: [Int], direction: fn(Corner) -> Vec3<F64>) -> Vec3<F64>? {
  var sum = Vec3<F64>.zero()
  for number in group { sum += direction(corners[number]) * corners[number].angle() }
  weight = group.sum(number => corners[number].angle())
  if sum.length() / weight > 0.0001 { sum.normalize() } else { none }
}

// Returns the indices once each group has a vertex of its own. The first group to use a vertex
// keeps it, and the copies are numbered from `count`, in the order of their first corners.
fn with_copies(indices: [u32], groups: [Int?], edit count: Int) -> List<u32> {
  var changed = copy indices
  for corner, group in groups {
    users = List
      .filled_by(corner + 1, other => other)
      .filter(other => indices[other] == indices[corner] and groups[other] is not none)
    if group is none or groups[users[0]] == group { continue }

    first = users.first_where(other => groups[other] == group) else panic("the corner is one")
    changed[corner] = if first < corner { changed[first] } else { u32(count) }
    if first == corner { count += 1 }
  }

  changed
}

test "normals, tangents and copies agree with the plain version" (seed: u64, degrees: Degrees) {
  // The splinters fall on both sides of the limit for a triangle in a line.
  model = each(tangle(seed), book(seed), splintered(seed, miss: 0.0002))
  expect_agreement(model, degrees, each(textured, any_layout(~seed)))
}

test "they agree with smoothing groups" (seed: u64, degrees: Degrees) {
  model =
    each(tangle(seed), book(seed), splintered(seed, miss: 0.0002), streaked(seed), squeezed(seed))
  values = any_values(model, seed)
  expect_agreement(model, degrees, each(textured, any_layout(~seed)), each_kind(values))
}

test "they agree where the two sides of a sheet share a group, and cancel out" (seed: u64) {
  model = book(seed).two_sided()
  values = any_values(model, seed)
  expect_agreement(model, 180, textured, each_kind(values))
}

test "they agree on a pile of one triangle's fronts and backs" (seed: u64) {
  model = Model { ..square(), indices: square().indices[..3].repeat(6) }.two_sided()
  values = any_values(model, seed)
  groups = each_kind(values)
  expect_agreement(model, 180, each(textured, untextured), groups)

  // Every smooth edge is a mirrored seam, so no two triangles share a vertex.
  expect shaded(model, 180, groups: groups).vertex_count == 4 + 3 * 11
}

test "they agree if the texture coordinates are the position's own x and y" (
  seed: u64,
  degrees: Degrees,
) {
  var model = tangle(seed)
  for edit vertex in model.vertices { (vertex[3], vertex[4]) = (vertex[0], vertex[1]) }
  expect_agreement(model, degrees, Layout {
    ..textured,
    texture: TextureLayout { uv: 0, tangent: 32 },
  })
}

test "they agree however thin the triangles are in the texture" (seed: u64, degrees: Degrees) {
  expect_agreement(each(streaked(seed), squeezed(seed)), degrees, textured)
}

// Two faces with no seam between them, whose tangents' average is only `length` long.
fn opposed(length: F32) -> Model {
  Model {
    vertices: [[0, 0, 0, 0, 0], [0, 1, 0, 0, 1], [length, 1, 0, 1, 0], [-length, 1, 0, -1, 0]],
    indices: [0, 2, 1, 0, 1, 3],
  }
}

test "they agree where two tangents come close to the limit for canceling out" {
  expect_agreement(opposed(each(F32(2.6e-8), 0.000099, 0.000101)), 110, textured)
}

test "they agree where a triangle in a line in the texture would nearly cancel a tangent" {
  expect_agreement(streaked(2664956362136231135), 110, textured)
}

test "they agree where a thin corner decides between two faces that nearly cancel" {
  // The first seed has an average that's just over the limit, and the second one that's under it.
  expect_agreement(splintered(each(u64(3), 12297), miss: 0.0002), 132, textured)
}

fn expect_agreement(
  model: Model,
  degrees: Degrees,
  layout: Layout,
  groups: SmoothingGroups = :no_list,
) {
  corners = corners_of(model, groups)
  actual = shaded(model, F32(degrees), layout, groups)

  // Each corner's fan and patch, by the first corner in it.
  var fan_of = List<Int?>.filled(corners.size, none), patch_of = copy fan_of

  // Each vertex needs a version for each patch, and for each fan that it has no patch in.
  var fans = Set<(u32, Int)>(), mapped_fans = Set<(u32, Int)>(), patches = Set<(u32, Int)>()
  for number, corner in corners {
    if not corner.has_area() { continue }

    fan = reached(corners, number, (a, b) => is_smooth(a, b, F64(degrees)))
    normal = average(corners, fan, each => each.normal()) else corners[fan[0]].normal()
    expect is_close(actual.normal(number), normal)
    expect actual.normal(number) == actual.normal(fan[0])
    fans.add((model.indices[number], fan[0]))
    fan_of[number] = fan[0]
    if layout.texture is none or not corner.is_mapped() { continue }

    patch = reached(corners, number, (a, b) => is_seamless(a, b, F64(degrees)))
    along = average(corners, patch, each => each.tangent()) else corners[patch[0]].tangent()
    across = normal.cross(along).cross(normal)
    if across.length() > 1e-6 {
      expect is_close(actual.tangent(number), across / across.length())
    }

    expect actual.tangent(number) == actual.tangent(patch[0])
    expect F64(actual.handedness(number)) == corner.handedness
    mapped_fans.add((model.indices[number], fan[0]))
    patches.add((model.indices[number], patch[0]))
    patch_of[number] = patch[0]
  }

  versions = patches.size + fans.size - mapped_fans.size
  originals = Set.of(fans.map(((vertex, _)) => vertex)).size
  expect actual.vertex_count == model.vertices.size + versions - originals

  // Copies for creases come before copies for seams.
  var count = model.vertices.size
  creased = with_copies(model.indices, fan_of, edit count)
  expect actual.indices == with_copies(creased, patch_of, edit count)

  // A vertex is only mirrored if one of its faces is.
  var mirrored = Set<u32>()
  for number, corner in corners {
    if corner.is_mapped() and corner.handedness < 0 { mirrored.add(actual.indices[number]) }
  }

  if layout.texture is none { return }
  for number, vertex in actual.indices {
    expect actual.handedness(number) == if mirrored.has(vertex) { -1 } else { 1 }
  }
}

// The proofs stop at crowded edges, where the library only tries some of the pairs.
test "smooth faces on a crowded edge share their frames, however thin the others are" (
  seed: u64,
  degrees: Degrees,
) {
  expect_sharing(sheaf(seed, digits: each(0, 8, 18, 37)), degrees)
}

test "needles on an edge don't come between two ordinary faces" {
  expect_sharing(sheaf(3124810675052419552, digits: 18), 43)
}

test "faces in other groups don't come between a smooth pair" (seed: u64, degrees: Degrees) {
  model = each(sheaf(seed, digits: 0), sheaf(seed, digits: 18), sheaf(seed, digits: 37), book(seed))
  values = any_values(model, seed)
  expect_sharing(model, degrees, each_kind(values))
}

fn expect_sharing(model: Model, degrees: Degrees, groups: SmoothingGroups = :no_list) {
  corners = corners_of(model, groups)
  actual = shaded(model, F32(degrees), groups: groups)
  for i, a in corners {
    for j, b in corners {
      if is_smooth(a, b, F64(degrees)) { expect actual.normal(i) == actual.normal(j) }
      if is_seamless(a, b, F64(degrees)) { expect actual.tangent(i) == actual.tangent(j) }
    }
  }
}

// Which corners are in a line is settled on the grid, where it's exact and needs no limit.
test "triangles in a line change nothing for the rest, however a model is turned" (
  seed: u64,
  degrees: Degrees,
) {
  on_grid = splintered(seed, miss: 0)
  is_seen = corners_of(on_grid).map(corner => corner.normal() != Vec3.zero())
  model = on_grid.turned(seed)
  var seen = Model { ..model, indices: [] }
  for corner, index in model.indices {
    if is_seen[corner] { seen.indices.push(index) }
  }

  actual = shaded(model, F32(degrees))
  expected = shaded(seen, F32(degrees))
  var seen_corner = 0
  for corner, index in model.indices {
    if is_seen[corner] {
      expect actual.vertex_at(corner) == expected.vertex_at(seen_corner)
      expect actual.indices[corner] == expected.indices[seen_corner]
      seen_corner += 1
    } else {
      expect actual.indices[corner] == index
      expect actual.position(corner) == point(model.vertices[index])
      if not seen.indices.has(index) { expect actual.normal(corner) == vec3(0, 0, 1) }
    }
  }

  expect actual.vertex_count == expected.vertex_count
}

// This is settled on the grid too, so it holds whatever the limit is.
test "texture coordinates in a line change nothing for the rest, however a texture is turned" (
  seed: u64,
  degrees: Degrees,
) {
  on_grid = tangle(seed)
  is_flat = corners_of(on_grid).map(corner => sign_of_area(corner.uvs) == 0)
  model = on_grid.with_texture_turned(seed)
  actual = shaded(model, F32(degrees))
  unturned = shaded(on_grid, F32(degrees))
  expect actual.vertex_count == unturned.vertex_count and actual.indices == unturned.indices

  // Here each of those triangles has a single point of the texture, and so no tangent to give.
  var blanked = model.unshared()
  for corner, edit vertex in blanked.vertices {
    if is_flat[corner] { (vertex[3], vertex[4]) = (0, 0) }
  }

  expected = shaded(blanked, F32(degrees))
  for number, corner in corners_of(model) {
    expect actual.normal(number) == unturned.normal(number)
    expect actual.handedness(number) == unturned.handedness(number)
    if corner.has_area() and not is_flat[number] {
      expect actual.tangent(number) == expected.tangent(number)
    }
  }
}

test "the value of a triangle with no area changes nothing" (seed: u64, degrees: Degrees) {
  model = splintered(seed, miss: 0.0002)
  values = any_values(model, seed)
  var others = any_values(model, ~seed)
  for number, corner in corners_of(model) {
    if corner.has_area() { others[number / 3] = values[number / 3] }
  }

  expect shaded(model, F32(degrees), groups: :numbers(others))
    == shaded(model, F32(degrees), groups: :numbers(values))
  expect shaded(model, F32(degrees), groups: :masks(others))
    == shaded(model, F32(degrees), groups: :masks(values))
}
