// Compares the library with the plain version in plain.tests, on tangled meshes.

import ./creases { Layout, SmoothingGroups, TextureLayout }
import ./plain { average, corners_of, is_seamless, is_smooth, reached, with_copies }
import ./shaded { each_kind, is_close, shaded }
import ./src/samples { Model, any_layout, square, textured, untextured }
import ./tangles { Degrees, any_values, book, sheaf, splintered, squeezed, streaked, tangle }

test "the plain version agrees on normals, tangents and copies" (seed: u64, degrees: Degrees) {
  // The splinters fall on both sides of the limit for a triangle in a line.
  model = each(tangle(seed), book(seed), splintered(seed, miss: 0.0002))
  expect_agreement(model, degrees, each(textured, any_layout(~seed)))
}

test "the plain version agrees on meshes with smoothing groups" (seed: u64, degrees: Degrees) {
  model =
    each(tangle(seed), book(seed), splintered(seed, miss: 0.0002), streaked(seed), squeezed(seed))
  values = any_values(model, seed)
  expect_agreement(model, degrees, each(textured, any_layout(~seed)), each_kind(values))
}

test "the plain version agrees where the two sides of a sheet share a group, and cancel out" (
  seed: u64,
) {
  model = book(seed).two_sided()
  values = any_values(model, seed)
  expect_agreement(model, 180, textured, each_kind(values))
}

test "the plain version agrees on a pile of one triangle's fronts and backs" (seed: u64) {
  model = Model { ..square(), indices: square().indices[..3].repeat(6) }.two_sided()
  values = any_values(model, seed)
  groups = each_kind(values)
  expect_agreement(model, 180, each(textured, untextured), groups)

  // Every smooth edge is a mirrored seam, so no two triangles share a vertex.
  expect shaded(model, 180, groups: groups).vertex_count == 4 + 3 * 11
}

test "the plain version agrees if the texture coordinates are the position's own x and y" (
  seed: u64,
  degrees: Degrees,
) {
  var model = tangle(seed)
  for edit vertex in model.vertices { (vertex[3], vertex[4]) = (vertex[0], vertex[1]) }
  expect_agreement(model, degrees, Layout {
    ..textured,
    texture: TextureLayout { uv: 0, tangent: 32 },
  })
}

test "the plain version agrees however thin the triangles are in the texture" (
  seed: u64,
  degrees: Degrees,
) {
  expect_agreement(each(streaked(seed), squeezed(seed)), degrees, textured)
}

// Two faces with no seam between them, whose tangents' average is only `length` long.
fn opposed(length: F32) -> Model {
  Model {
    vertices: [[0, 0, 0, 0, 0], [0, 1, 0, 0, 1], [length, 1, 0, 1, 0], [-length, 1, 0, -1, 0]],
    indices: [0, 2, 1, 0, 1, 3],
  }
}

test "the plain version agrees where two tangents come close to the limit for canceling out" {
  expect_agreement(opposed(each(F32(2.6e-8), 0.000099, 0.000101)), 110, textured)
}

test "the plain version agrees where texture coordinates in a line would nearly cancel a tangent" {
  expect_agreement(streaked(2664956362136231135), 110, textured)
}

test "the plain version agrees where a thin corner decides between two faces that nearly cancel" {
  // The first seed has an average that's just over the limit, and the second one that's under it.
  expect_agreement(splintered(each(u64(3), 12297), miss: 0.0002), 132, textured)
}

fn expect_agreement(
  model: Model,
  degrees: Degrees,
  layout: Layout,
  groups: SmoothingGroups = :no_list,
) {
  corners = corners_of(model, groups)
  actual = shaded(model, F32(degrees), layout, groups)

  // Each corner's fan and patch, by the first corner in it.
  var fan_of = List<Int?>.filled(corners.size, none), patch_of = copy fan_of

  // Each vertex needs a version for each patch, and for each fan that it has no patch in.
  var fans = Set<(u32, Int)>(), mapped_fans = Set<(u32, Int)>(), patches = Set<(u32, Int)>()
  for number, corner in corners {
    if not corner.has_area() { continue }

    fan = reached(corners, number, (a, b) => is_smooth(a, b, F64(degrees)))
    normal = average(corners, fan, each => each.normal()) else corners[fan[0]].normal()
    expect is_close(actual.normal(number), normal)
    expect actual.normal(number) == actual.normal(fan[0])
    fans.add((model.indices[number], fan[0]))
    fan_of[number] = fan[0]
    if layout.texture is none or not corner.is_mapped() { continue }

    patch = reached(corners, number, (a, b) => is_seamless(a, b, F64(degrees)))
    along = average(corners, patch, each => each.tangent()) else corners[patch[0]].tangent()
    across = normal.cross(along).cross(normal)
    if across.length() > 1e-6 {
      expect is_close(actual.tangent(number), across / across.length())
    }

    expect actual.tangent(number) == actual.tangent(patch[0])
    expect F64(actual.handedness(number)) == corner.handedness
    mapped_fans.add((model.indices[number], fan[0]))
    patches.add((model.indices[number], patch[0]))
    patch_of[number] = patch[0]
  }

  versions = patches.size + fans.size - mapped_fans.size
  originals = Set.of(fans.map(((vertex, _)) => vertex)).size
  expect actual.vertex_count == model.vertices.size + versions - originals

  // Copies for creases come before copies for seams.
  var count = model.vertices.size
  creased = with_copies(model.indices, fan_of, edit count)
  expect actual.indices == with_copies(creased, patch_of, edit count)

  // A vertex is only mirrored if one of its faces is.
  var mirrored = Set<u32>()
  for number, corner in corners {
    if corner.is_mapped() and corner.handedness < 0 { mirrored.add(actual.indices[number]) }
  }

  if layout.texture is none { return }
  for number, vertex in actual.indices {
    expect actual.handedness(number) == if mirrored.has(vertex) { -1 } else { 1 }
  }
}

// The proofs stop at crowded edges, where the library only tries some of the pairs.
test "smooth faces on a crowded edge share their frames, however thin the others are" (
  seed: u64,
  degrees: Degrees,
) {
  expect_sharing(sheaf(seed, digits: each(0, 8, 18, 37)), degrees)
}

test "needles on a crowded edge don't come between two ordinary faces" {
  expect_sharing(sheaf(3124810675052419552, digits: 18), 43)
}

test "faces in other smoothing groups don't come between a smooth pair on a crowded edge" (
  seed: u64,
  degrees: Degrees,
) {
  model = each(sheaf(seed, digits: 0), sheaf(seed, digits: 18), sheaf(seed, digits: 37), book(seed))
  values = any_values(model, seed)
  expect_sharing(model, degrees, each_kind(values))
}

fn expect_sharing(model: Model, degrees: Degrees, groups: SmoothingGroups = :no_list) {
  corners = corners_of(model, groups)
  actual = shaded(model, F32(degrees), groups: groups)
  for i, a in corners {
    for j, b in corners {
      if is_smooth(a, b, F64(degrees)) { expect actual.normal(i) == actual.normal(j) }
      if is_seamless(a, b, F64(degrees)) { expect actual.tangent(i) == actual.tangent(j) }
    }
  }
}
