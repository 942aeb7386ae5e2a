// A slow and obvious version of the rules, which shares no code with the library, and tests that
// compare the two on tangled meshes.

import big { Integer }
import random
import vectors { Vec2, Vec3, vec2, vec3 }
import ./creases { Layout, SmoothingGroups, TextureLayout, shade }
import ./shaded { Buffers, each_kind, is_close, shaded }
import ./src/samples { Model, any_layout, square, textured, untextured }
import ./tangles { Degrees, any_values, book, sheaf, splintered, squeezed, streaked, tangle }

// A triangle as seen from one of its corners, which is first in each array. Its handedness is 0 if
// it has no area in the texture.
data Corner { points: [Vec3<F64>; 3], uvs: [Vec2<F64>; 3], handedness: F64, group: Group }

type Group = ungrouped | number(u32) | mask(u32)

fn corners_of(model: Model, groups: SmoothingGroups = :no_list) -> List<Corner> {
  List.filled_by(model.indices.size, corner => {
    first = corner - corner % 3
    [a, b, c] = [0, 1, 2].map(k => model.vertices[model.indices[first + (corner + k) % 3]])
      else panic("a triangle has three corners")
    uvs = [uv(a), uv(b), uv(c)]
    handedness = if is_in_line(uvs.map(at => Vec3.of(at, 0))) { 0.0 } else { sign_of_area(uvs) }
    group: Group = match groups {
      :no_list => :ungrouped
      :numbers(values) => :number(values[corner / 3])
      :masks(values) => :mask(values[corner / 3])
    }

    Corner { points: [point(a), point(b), point(c)], uvs, handedness, group }
  })
}

fn point(vertex: [F32; 5]) -> Vec3<F64> { vec3(vertex[0], vertex[1], vertex[2]).to_f64() }

fn uv(vertex: [F32; 5]) -> Vec2<F64> { vec2(vertex[3], vertex[4]).to_f64() }

// Returns 1, -1 or 0. It works in whole numbers, so that nothing is rounded.
fn sign_of_area(uvs: [Vec2<F64>; 3]) -> F64 {
  [a, b, c] = uvs
  F64(steps(a.x, b.x).mul(steps(a.y, c.y)).sub(steps(a.y, b.y).mul(steps(a.x, c.x))).sign())
}

// How many of the smallest F32 it is from one F32 to another.
fn steps(from: F64, to: F64) -> Integer { whole(to.ldexp(149)).sub(whole(from.ldexp(149))) }

fn whole(number: F64) -> Integer {
  Integer.from_float(number) else panic("the number is finite")
}

fn Corner.edge(self, to: Size) -> Vec3<F64> { @points[to] - @points[0] }

fn Corner.uv_edge(self, to: Size) -> Vec2<F64> { @uvs[to] - @uvs[0] }

// This is taken at the corner with the shortest sides, since a needle's long ones are nearly
// parallel.
fn Corner.normal(self) -> Vec3<F64> {
  [a, b, c] = @points
  sides = [(b - a, c - a), (c - b, a - b), (a - c, b - c)]
  (one, other) = sides.min_by(((u, v)) => u.length() * v.length()) else panic("there are three")
  one.cross(other).normalize_or_zero()
}

fn Corner.has_area(self) -> Bool { @normal() != Vec3.zero() and not is_in_line(@points) }

fn is_in_line(points: [Vec3<F64>]) -> Bool {
  [a, b, c] = points else panic("a triangle has three corners")
  angles = [angle_between(b - a, c - a), angle_between(a - b, c - b), angle_between(a - c, b - c)]
  angles.any(angle => angle.to_degrees() > 179.99)
}

fn Corner.is_mapped(self) -> Bool { @has_area() and @handedness != 0 }

fn Corner.angle(self) -> F64 { angle_between(@edge(1), @edge(2)) }

// How the position changes with u.
fn Corner.tangent(self) -> Vec3<F64> {
  ((@edge(1) * @uv_edge(2).y - @edge(2) * @uv_edge(1).y) * @handedness).normalize_or_zero()
}

// This is accurate near 0 and 180 degrees too, where acos isn't.
fn angle_between(a: Vec3<F64>, b: Vec3<F64>) -> F64 {
  (from, to) = (a.normalize_or_zero(), b.normalize_or_zero())
  2 * (from - to).length().atan2((from + to).length())
}

fn share_group(a: Group, b: Group) -> Bool {
  match a {
    :ungrouped => true
    :number(number) => number != 0 and a == b
    :mask(mask) => b is :mask(other) and (mask & other) != 0
  }
}

fn Corner.is_flat(self) -> Bool { @group is :number(0) | :mask(0) }

// Whether a's triangle leaves their point by a smooth edge that b's arrives by.
fn is_smooth(a: Corner, b: Corner, degrees: F64) -> Bool {
  are_flat = a.is_flat() and b.is_flat()
  limit = if are_flat { 0.0 } else { degrees }
  a.points[0] == b.points[0]
    and a.points[1] == b.points[2]
    and a.has_area()
    and b.has_area()
    and angle_between(a.normal(), b.normal()).to_degrees() <= limit + 0.01
    and (are_flat or share_group(a.group, b.group))
}

fn is_seamless(a: Corner, b: Corner, degrees: F64) -> Bool {
  is_smooth(a, b, degrees)
    and a.handedness * b.handedness > 0
    and a.uvs[0] == b.uvs[0]
    and a.uvs[1] == b.uvs[2]
}

// The corners that a chain of joins leads to, in order.
fn reached(corners: [Corner], start: Int, is_joined: fn(Corner, Corner) -> Bool) -> List<Int> {
  var found: List<Int> = [start], done = 0
  while done < found.size {
    a = corners[found[done]]
    for number, b in corners {
      if is_joined(a, b) or is_joined(b, a) { found.push_unique(number) }
    }

    done += 1
  }

  found.sorted()
}

// Returns none if the directions cancel out.
fn average(corners: [Corner], group: [Int], direction: fn(Corner) -> Vec3<F64>) -> Vec3<F64>? {
  var sum = Vec3<F64>.zero()
  for number in group { sum += direction(corners[number]) * corners[number].angle() }
  weight = group.sum(number => corners[number].angle())
  if sum.length() / weight > 0.0001 { sum.normalize() } else { none }
}

// Returns the indices once each group has a vertex of its own. The first group to use a vertex
// keeps it, and the copies are numbered from `count`, in the order of their first corners.
fn with_copies(indices: [u32], groups: [Int?], edit count: Int) -> List<u32> {
  var changed = copy indices
  for corner, group in groups {
    users = List
      .filled_by(corner + 1, other => other)
      .filter(other => indices[other] == indices[corner] and groups[other] is not none)
    if group is none or groups[users[0]] == group { continue }

    first = users.first_where(other => groups[other] == group) else panic("the corner is one")
    changed[corner] = if first < corner { changed[first] } else { u32(count) }
    if first == corner { count += 1 }
  }

  changed
}

type Nonzero = u32 where it > 0

test "normals, tangents and copies agree with the plain version" (seed: u64, degrees: Degrees) {
  // The splinters fall on both sides of the limit for a triangle in a line.
  model = each(tangle(seed), book(seed), splintered(seed, miss: 0.0002))
  expect_agreement(model, degrees, each(textured, any_layout(~seed)))
}

test "they agree with smoothing groups" (seed: u64, degrees: Degrees) {
  model =
    each(tangle(seed), book(seed), splintered(seed, miss: 0.0002), streaked(seed), squeezed(seed))
  values = any_values(model, seed)
  expect_agreement(model, degrees, each(textured, any_layout(~seed)), each_kind(values))
}

test "they agree where the two sides of a sheet share a group, and cancel out" (seed: u64) {
  model = book(seed).two_sided()
  values = any_values(model, seed)
  expect_agreement(model, 180, textured, each_kind(values))
}

test "they agree on a pile of one triangle's fronts and backs" (seed: u64) {
  model = Model { ..square(), indices: square().indices[..3].repeat(6) }.two_sided()
  values = any_values(model, seed)
  groups = each_kind(values)
  expect_agreement(model, 180, each(textured, untextured), groups)

  // Every smooth edge is a mirrored seam, so no two triangles share a vertex.
  expect shaded(model, 180, groups: groups).vertex_count == 4 + 3 * 11
}

test "they agree if the texture coordinates are the position's own x and y" (
  seed: u64,
  degrees: Degrees,
) {
  var model = tangle(seed)
  for edit vertex in model.vertices { (vertex[3], vertex[4]) = (vertex[0], vertex[1]) }
  expect_agreement(model, degrees, Layout {
    ..textured,
    texture: TextureLayout { uv: 0, tangent: 32 },
  })
}

test "they agree however thin the triangles are in the texture" (seed: u64, degrees: Degrees) {
  expect_agreement(each(streaked(seed), squeezed(seed)), degrees, textured)
}

// Two faces with no seam between them, whose tangents' average is only `length` long.
fn opposed(length: F32) -> Model {
  Model {
    vertices: [[0, 0, 0, 0, 0], [0, 1, 0, 0, 1], [length, 1, 0, 1, 0], [-length, 1, 0, -1, 0]],
    indices: [0, 2, 1, 0, 1, 3],
  }
}

test "they agree where two tangents come close to the limit for canceling out" {
  expect_agreement(opposed(each(F32(2.6e-8), 0.000099, 0.000101)), 110, textured)
}

test "they agree where a triangle in a line in the texture would nearly cancel a tangent" {
  expect_agreement(streaked(2664956362136231135), 110, textured)
}

test "they agree where a thin corner decides between two faces that nearly cancel" {
  // The first seed has an average that's just over the limit, and the second one that's under it.
  expect_agreement(splintered(each(u64(3), 12297), miss: 0.0002), 132, textured)
}

fn expect_agreement(
  model: Model,
  degrees: Degrees,
  layout: Layout,
  groups: SmoothingGroups = :no_list,
) {
  corners = corners_of(model, groups)
  actual = shaded(model, F32(degrees), layout, groups)

  // Each corner's fan and patch, by the first corner in it.
  var fan_of = List<Int?>.filled(corners.size, none), patch_of = copy fan_of

  // Each vertex needs a version for each patch, and for each fan that it has no patch in.
  var fans = Set<(u32, Int)>(), mapped_fans = Set<(u32, Int)>(), patches = Set<(u32, Int)>()
  for number, corner in corners {
    if not corner.has_area() { continue }

    fan = reached(corners, number, (a, b) => is_smooth(a, b, F64(degrees)))
    normal = average(corners, fan, each => each.normal()) else corners[fan[0]].normal()
    expect is_close(actual.normal(number), normal)
    expect actual.normal(number) == actual.normal(fan[0])
    fans.add((model.indices[number], fan[0]))
    fan_of[number] = fan[0]
    if layout.texture is none or not corner.is_mapped() { continue }

    patch = reached(corners, number, (a, b) => is_seamless(a, b, F64(degrees)))
    along = average(corners, patch, each => each.tangent()) else corners[patch[0]].tangent()
    across = normal.cross(along).cross(normal)
    if across.length() > 1e-6 {
      expect is_close(actual.tangent(number), across / across.length())
    }

    expect actual.tangent(number) == actual.tangent(patch[0])
    expect F64(actual.handedness(number)) == corner.handedness
    mapped_fans.add((model.indices[number], fan[0]))
    patches.add((model.indices[number], patch[0]))
    patch_of[number] = patch[0]
  }

  versions = patches.size + fans.size - mapped_fans.size
  originals = Set.of(fans.map(((vertex, _)) => vertex)).size
  expect actual.vertex_count == model.vertices.size + versions - originals

  // Copies for creases come before copies for seams.
  var count = model.vertices.size
  creased = with_copies(model.indices, fan_of, edit count)
  expect actual.indices == with_copies(creased, patch_of, edit count)

  // A vertex is only mirrored if one of its faces is.
  var mirrored = Set<u32>()
  for number, corner in corners {
    if corner.is_mapped() and corner.handedness < 0 { mirrored.add(actual.indices[number]) }
  }

  if layout.texture is none { return }
  for number, vertex in actual.indices {
    expect actual.handedness(number) == if mirrored.has(vertex) { -1 } else { 1 }
  }
}

// The proofs stop at crowded edges, where the library only tries some of the pairs.
test "smooth faces on a crowded edge share their frames, however thin the others are" (
  seed: u64,
  degrees: Degrees,
) {
  expect_sharing(sheaf(seed, digits: each(0, 8, 18, 37)), degrees)
}

test "needles on an edge don't come between two ordinary faces" {
  expect_sharing(sheaf(3124810675052419552, digits: 18), 43)
}

test "faces in other groups don't come between a smooth pair" (seed: u64, degrees: Degrees) {
  model = each(sheaf(seed, digits: 0), sheaf(seed, digits: 18), sheaf(seed, digits: 37), book(seed))
  values = any_values(model, seed)
  expect_sharing(model, degrees, each_kind(values))
}

fn expect_sharing(model: Model, degrees: Degrees, groups: SmoothingGroups = :no_list) {
  corners = corners_of(model, groups)
  actual = shaded(model, F32(degrees), groups: groups)
  for i, a in corners {
    for j, b in corners {
      if is_smooth(a, b, F64(degrees)) { expect actual.normal(i) == actual.normal(j) }
      if is_seamless(a, b, F64(degrees)) { expect actual.tangent(i) == actual.tangent(j) }
    }
  }
}

// Scaling by a power of two rounds nothing.
test "a model's size changes nothing, even on a crowded edge" (seed: u64, degrees: Degrees) {
  model = each(tangle(seed), book(seed))
  exponent = each(-140, -60, 60, 120)
  var scaled = copy model
  for edit vertex in scaled.vertices {
    for edit number in vertex { number = number.ldexp(exponent) }
  }

  actual = shaded(scaled, F32(degrees))
  expected = shaded(model, F32(degrees))
  expect actual.indices == expected.indices
  for corner in 0..model.indices.size {
    expect actual.normal(corner) == expected.normal(corner)
    expect actual.tangent(corner) == expected.tangent(corner)
    expect actual.handedness(corner) == expected.handedness(corner)
  }
}

// Which corners are in a line is settled on the grid, where it's exact and needs no limit.
test "triangles in a line change nothing for the rest, however a model is turned" (
  seed: u64,
  degrees: Degrees,
) {
  on_grid = splintered(seed, miss: 0)
  is_seen = corners_of(on_grid).map(corner => corner.normal() != Vec3.zero())
  model = on_grid.turned(seed)
  var seen = Model { ..model, indices: [] }
  for corner, index in model.indices {
    if is_seen[corner] { seen.indices.push(index) }
  }

  actual = shaded(model, F32(degrees))
  expected = shaded(seen, F32(degrees))
  var seen_corner = 0
  for corner, index in model.indices {
    if is_seen[corner] {
      expect actual.vertex_at(corner) == expected.vertex_at(seen_corner)
      expect actual.indices[corner] == expected.indices[seen_corner]
      seen_corner += 1
    } else {
      expect actual.indices[corner] == index
      expect actual.position(corner) == point(model.vertices[index])
      if not seen.indices.has(index) { expect actual.normal(corner) == vec3(0, 0, 1) }
    }
  }

  expect actual.vertex_count == expected.vertex_count
}

// This is settled on the grid too, so it holds whatever the limit is.
test "texture coordinates in a line change nothing for the rest, however a texture is turned" (
  seed: u64,
  degrees: Degrees,
) {
  on_grid = tangle(seed)
  is_flat = corners_of(on_grid).map(corner => sign_of_area(corner.uvs) == 0)
  model = on_grid.with_texture_turned(seed)
  actual = shaded(model, F32(degrees))
  unturned = shaded(on_grid, F32(degrees))
  expect actual.vertex_count == unturned.vertex_count and actual.indices == unturned.indices

  // Here each of those triangles has a single point of the texture, and so no tangent to give.
  var blanked = model.unshared()
  for corner, edit vertex in blanked.vertices {
    if is_flat[corner] { (vertex[3], vertex[4]) = (0, 0) }
  }

  expected = shaded(blanked, F32(degrees))
  for number, corner in corners_of(model) {
    expect actual.normal(number) == unturned.normal(number)
    expect actual.handedness(number) == unturned.handedness(number)
    if corner.has_area() and not is_flat[number] {
      expect actual.tangent(number) == expected.tangent(number)
    }
  }
}

test "only normals, tangents and copies are written" (seed: u64, degrees: Degrees) {
  model = tangle(seed)
  layout = each(textured, any_layout(~seed))
  stride = layout.stride
  before = model.bytes(model.indices.size, layout)
  actual = shaded(model, F32(degrees), layout)
  for corner, source in model.indices {
    expect own_data(actual.vertex_at(corner), layout)
      == own_data(before.chunk(source, stride), layout)
  }

  for vertex in 0..before.size / stride {
    is_used = actual.indices.has(u32(vertex))
    expect is_used == (actual.bytes.chunk(vertex, stride) != before.chunk(vertex, stride))
    if vertex >= model.vertices.size { expect is_used == (vertex < actual.vertex_count) }
  }
}

// A vertex with its normal and tangent wiped.
fn own_data(vertex: [u8], layout: Layout) -> List<u8> {
  var bytes = copy vertex
  bytes[layout.normal..layout.normal + 12].fill(0)
  if layout.texture is some(texture) { bytes[texture.tangent..texture.tangent + 16].fill(0) }
  bytes
}

test "the reported capacity is enough, and one fewer isn't" (seed: u64, degrees: Degrees) {
  model = tangle(seed)
  count = model.vertices.size
  needed = shaded(model, F32(degrees)).vertex_count
  var indices = copy model.indices
  if needed > count {
    var short = model.bytes(spare: needed - count - 1)
    expect shade(edit short, count, textured, edit indices, F32(degrees)) fails :needs_capacity(
      needed
    )
    expect short == model.bytes(spare: needed - count - 1) and indices == model.indices
  }

  var exact = model.bytes(spare: needed - count)
  expect shade(edit exact, count, textured, edit indices, F32(degrees)) == needed
}

test "shading a second time changes nothing" (seed: u64, degrees: Degrees) {
  once = shaded(tangle(seed), F32(degrees))
  var twice = copy once
  twice.vertex_count =
    shade(edit twice.bytes, once.vertex_count, textured, edit twice.indices, F32(degrees))
  expect twice == once
}

test "nor does shading a second time with the same groups" (seed: u64, degrees: Degrees) {
  model = each(tangle(seed), book(seed))
  values = any_values(model, seed)
  groups = each_kind(values)
  once = shaded(model, F32(degrees), groups: groups)
  expect once.shaded(F32(degrees), groups) == once
}

test "one value for every triangle is exactly like no list, unless it's 0" (
  seed: u64,
  degrees: Degrees,
  value: Nonzero,
) {
  model = each(tangle(seed), book(seed), splintered(seed, miss: 0.0002), sheaf(seed, digits: 37))
  values = List.filled(model.indices.size / 3, u32(value))
  layout = any_layout(~seed)
  expect shaded(model, F32(degrees), layout, each_kind(values))
    == shaded(model, F32(degrees), layout)
}

test "the value of a triangle with no area changes nothing" (seed: u64, degrees: Degrees) {
  model = splintered(seed, miss: 0.0002)
  values = any_values(model, seed)
  var others = any_values(model, ~seed)
  for number, corner in corners_of(model) {
    if corner.has_area() { others[number / 3] = values[number / 3] }
  }

  expect shaded(model, F32(degrees), groups: :numbers(others))
    == shaded(model, F32(degrees), groups: :numbers(values))
  expect shaded(model, F32(degrees), groups: :masks(others))
    == shaded(model, F32(degrees), groups: :masks(values))
}

test "16-bit indices get the answer that 32-bit ones do" (seed: u64, degrees: Degrees) {
  model = each(tangle(seed), book(seed), splintered(seed, miss: 0.0002))
  values = any_values(model, seed)
  before = Buffers.of(model, spare: each(0, 5, model.indices.size), layout: any_layout(~seed))
  expect_same_answer(before, F32(degrees), each(:no_list, :numbers(values), :masks(values)))
}

test "they get the same reason, however many things are wrong" (seed: u64) {
  var model = tangle(seed), values = any_values(model, seed), rng = random.new(~seed)
  if rng.below(4) == 0 { values.push(1) }
  if rng.below(4) == 0 { model.vertices[0][rng.below(5)] = F32.nan() }
  if rng.below(4) == 0 { model.scatter([0, 1, u32(rng.below(65536))], edit rng) }
  if rng.below(4) == 0 { model.indices.push(0) }

  var before = Buffers.of(model, spare: rng.below(20))
  if rng.below(4) == 0 { before.vertex_count += 20 }
  if rng.below(4) == 0 { before.layout.stride = u32(rng.below(48)) }
  expect_same_answer(before, if rng.below(4) == 0 { 181 } else { 30 }, each_kind(values))
}

fn expect_same_answer(before: Buffers, degrees: F32, groups: SmoothingGroups) {
  expected = before.shaded(degrees, groups) catch expected_problem {
    _ = before.shaded(degrees, groups, :bits16) catch problem {
      expect problem == expected_problem
      return
    }

    panic("only the 32-bit indices were refused")
  }

  expect before.shaded(degrees, groups, :bits16) == expected
}

test "they're refused just if the answer has an index that they can't hold" {
  var model = book(u64(each(0..8)))
  copies = shaded(model, 30).vertex_count - model.vertices.size
  model.vertices.grow_to(each(65536, 65537) - copies, [0; 5])
  before = Buffers.of(model, spare: each(copies / 2, copies))
  if shaded(model, 30).indices.all(index => index <= 65535) {
    expect_same_answer(before, 30, :no_list)
  } else {
    expect before.shaded(30, width: :bits16) fails :too_large_for_u16
  }
}

const extremes: List<F32> = [0, -0.0, 1, 1.0000001, -1, 1e-45, -1e-30, 1e-7, 1e20, 3.4e38, -3.4e38]

test "every corner gets a usable frame, whatever the numbers" (seed: u64, degrees: Degrees) {
  var model = tangle(seed), rng = random.new(~seed)
  for edit vertex in model.vertices {
    for edit number in vertex {
      if rng.below(2) == 0 { number = extremes[rng.below(extremes.size)] }
    }
  }

  expect_usable_frames(model, degrees, seed)
}

// A normal that came out as zero or NaN would be the one panic that the proofs allow.
test "every corner gets a usable frame, when tiny and huge numbers are mixed" (
  seed: u64,
  degrees: Degrees,
) {
  var model = each(tangle(seed), sheaf(seed, digits: 37)), rng = random.new(~seed)
  scales = List.filled_by(1 + rng.below(3), _ => 10.0.powi(rng.below(85) - 46))
  for edit vertex in model.vertices {
    for edit number in vertex {
      if rng.below(3) > 0 {
        number = F32((2 * rng.float() - 1) * scales[rng.below(scales.size)])
      }
    }
  }

  // At 180 degrees, the two sides of a sheet cancel out.
  expect_usable_frames(model, degrees, seed)
  expect_usable_frames(model.two_sided(), 180, seed)
}

fn expect_usable_frames(model: Model, degrees: Degrees, seed: u64) {
  values = any_values(model, seed)
  expect_usable(shaded(model, F32(degrees)))
  expect_usable(shaded(model, F32(degrees), groups: :numbers(values)))
  expect_usable(shaded(model, F32(degrees), groups: :masks(values)))
}

fn expect_usable(actual: Buffers) {
  for corner in 0..actual.indices.size {
    expect actual.normal(corner).length().is_near(1, 1e-6)
    expect actual.tangent(corner).length().is_near(1, 1e-6)
    expect actual.normal(corner).dot(actual.tangent(corner)).abs() < 1e-6
    expect actual.handedness(corner).abs() == 1
  }
}

// The layouts are close to valid, and often are, so that the random bytes get read as floats.
test "random buffers are shaded or refused, and never cause a panic" (seed: u64, degrees: Degrees) {
  var rng = random.new(seed)
  texture = TextureLayout { uv: u32(25 + rng.below(4)), tangent: u32(35 + rng.below(4)) }
  layout = Layout {
    stride: u32(53 + rng.below(8)),
    position: u32(rng.below(3)),
    normal: u32(13 + rng.below(3)),
    texture: if rng.below(4) == 0 { none } else { texture },
  }

  before = List.filled_by(rng.below(1500), _ => u8(rng.below(256)))
  indices_before = List.filled_by(3 * rng.below(8), _ => u32(rng.below(5)))

  var bytes = copy before, indices = copy indices_before
  count = shade(edit bytes, 4 + rng.below(4), layout, edit indices, F32(degrees)) catch _ {
    expect bytes == before and indices == indices_before
    return
  }

  expect indices.all(index => index < count)
}
