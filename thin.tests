// Tests thin triangles: those whose corners are in a line, and those that are still real faces.

import random
import vectors { Vec3, vec2, vec3 }
import ./creases { shade }
import ./plain { corners_of, point, sign_of_area }
import ./shaded { is_close, shaded }
import ./src/samples { Model, cube, cube_normals, textured, untextured }
import ./tangles { Degrees, splintered, tangle }

// A flat plate on a slope. Vertex 2 is partway from 0 to 1.
fn plate() -> Model {
  Model {
    vertices: [
      [0, 0, 0, 0, 0],
      [0.6, 0.64, 0.48, 1, 0],
      [0.42, 0.448, 0.336, 0.7, 0],
      [-0.5, 0.8, 0.6, 0.5, 1],
      [1.1, -0.16, -0.12, 0.5, -1],
    ],
    indices: [0, 2, 3, 2, 1, 3, 0, 1, 2, 1, 0, 4],
  }
}

test "a sloping plate is flat beside a triangle whose corners are in a line" {
  layout = each(untextured, textured)
  actual = shaded(plate(), 30, layout)
  for corner in 0..12 {
    expect is_close(actual.normal(corner), vec3(0, -0.6, 0.8))
    if layout == textured {
      expect is_close(actual.tangent(corner), vec3(0.6, 0.64, 0.48))
      expect actual.handedness(corner) == 1
    }
  }

  expect actual.vertex_count == 7 and actual.indices == [0, 2, 3, 2, 1, 3, 0, 1, 2, 5, 6, 4]
}

test "the plate asks for 7 vertices if it has room for 6" {
  var bytes = plate().bytes(spare: 1), indices = plate().indices
  expect shade(edit bytes, 5, each(untextured, textured), edit indices, 30) fails :needs_capacity(7)
  expect bytes == plate().bytes(spare: 1) and indices == plate().indices
}

// The triangles of a turned box, with their sides' normals. Vertex 8 is partway from 6 to 7.
const box_triangles: List<([u32; 3], Vec3<F64>?)> = [
  ([0, 4, 6], vec3(-0.6, -0.64, -0.48)),
  ([0, 6, 2], vec3(-0.6, -0.64, -0.48)),
  ([1, 3, 7], vec3(0.6, 0.64, 0.48)),
  ([1, 7, 5], vec3(0.6, 0.64, 0.48)),
  ([0, 1, 5], vec3(0.8, -0.48, -0.36)),
  ([0, 5, 4], vec3(0.8, -0.48, -0.36)),
  ([6, 8, 7], none),
  ([6, 7, 3], vec3(-0.8, 0.48, 0.36)),
  ([6, 3, 2], vec3(-0.8, 0.48, 0.36)),
  ([0, 2, 3], vec3(0, 0.6, -0.8)),
  ([0, 3, 1], vec3(0, 0.6, -0.8)),
  ([4, 5, 7], vec3(0, -0.6, 0.8)),
  ([4, 7, 8], vec3(0, -0.6, 0.8)),
  ([4, 8, 6], vec3(0, -0.6, 0.8)),
]

const box_points: List<Vec3<F32>> = [
  vec3(0.2, -0.52, -1.64),
  vec3(1.4, 0.76, -0.68),
  vec3(-1.4, 0.44, -0.92),
  vec3(-0.2, 1.72, 0.04),
  vec3(0.2, -1.72, -0.04),
  vec3(1.4, -0.44, 0.92),
  vec3(-1.4, -0.76, 0.68),
  vec3(-0.2, 0.52, 1.64),
]

test "a turned box with a point on an edge has flat sides, at any scale" {
  (partway, degrees) =
    each((vec3(F32(-1.16), -0.504, 0.872), F32(30)), (vec3(F32(-1.04), -0.376, 0.968), F32(60)))
  scale = each(F32(1), 1024, 1.0 / 1024)
  model = Model {
    vertices: (box_points + [partway]).map(p => [p.x * scale, p.y * scale, p.z * scale, 0, 0]),
    indices: box_triangles.flat_map((([a, b, c], _)) => [a, b, c]),
  }

  box = shaded(model, degrees, untextured)
  for triangle, (indices, side) in box_triangles {
    match side {
      some(normal) => for k in 0..3 { expect is_close(box.normal(3 * triangle + k), normal) }
      none => expect box.indices.chunk(triangle, 3) == indices
    }
  }

  expect box.vertex_count == 25
}

type BelowSquare = u8 where it < 90

test "a box with a point on any edge has flat sides, however it's turned" (
  seed: u64,
  degrees: BelowSquare,
) {
  var rng = random.new(~seed), model = cube()
  cut = 3 * rng.below(12)
  first = rng.below(3)
  [a, b, c] = [0, 1, 2].map(k => model.indices[cut + (first + k) % 3]) else panic("there are three")
  partway = model.add_between(a, b, F32(0.1 + 0.8 * rng.float()))
  model.indices.remove_range(cut, cut + 3)
  for corners in [[a, partway, c], [partway, b, c], [a, b, partway]] {
    model.scatter(corners, edit rng)
  }

  box = shaded(model.turned(seed), F32(degrees), untextured)
  for triangle in 0..14 {
    corners = model.indices.chunk(triangle, 3)
    if [a, b, partway].all(vertex => corners.has(vertex)) { continue }

    [p, q, r] = [0, 1, 2].map(k => box.position(3 * triangle + k)) else panic("there are three")
    flat = (q - p).cross(r - p).normalize_or_zero()
    for k in 0..3 { expect (box.normal(3 * triangle + k) - flat).length() < 1e-5 }
  }
}

test "a triangle has no area once any of its angles is over 179.99 degrees" {
  // These heights make angles of 179.9885 and 179.9908 degrees.
  (height, normal) = each((F32(0.0001), vec3(0.0, -1, 0)), (F32(0.00008), vec3(0.0, 0, 1)))
  first = u32(each(0..3))
  model = Model {
    vertices: [[-1, 0, 0, 0, 0], [1, 0, 0, 0, 0], [0, 0, height, 0, 0]],
    indices: [first, (first + 1) % 3, (first + 2) % 3],
  }

  expect shaded(model, 30, untextured).normal(each(0..3)) == normal
}

test "the limit is the same however a triangle is turned, and however long its sides are" (
  seed: u64,
) {
  var rng = random.new(~seed)
  [one, other] = List.filled_by(2, _ => 10.0.pow(30 * rng.float() - 15)) else panic("there are two")
  degrees = each(179.9899, 179.9901)
  tip = vec2(degrees.to_radians().cos(), degrees.to_radians().sin()) * other
  vertices: List<[F32; 5]> = [[0; 5], [F32(one), 0, 0, 0, 0], [F32(tip.x), F32(tip.y), 0, 0, 0]]

  first = u32(each(0..3))
  model = Model { vertices, indices: [first, (first + 1) % 3, (first + 2) % 3] }.turned(seed)
  expect (shaded(model, 30, untextured).normal(0) == vec3(0, 0, 1)) == (degrees > 179.99)
}

test "a needle is shaded the same whichever corner is first, however long it is" (seed: u64) {
  // The needle is folded up from the edge that it shares with an ordinary face.
  far = F32(10.0.powi(each(3, 8, 9, 10, 13, 16, 20, 37)))
  vertices: List<[F32; 5]> = [
    [0, 0, 0, 0, 0],
    [0, 1, 0, 0.25, 1],
    [far, 0, far / 4, 1, 0.25],
    [-1, 0, 0, -1, 0],
  ]
  from_base = shaded(Model { vertices, indices: [0, 1, 3, 0, 2, 1] }.turned(seed), 30)
  from_tip = shaded(Model { vertices, indices: [0, 1, 3, 2, 1, 0] }.turned(seed), 30)
  expect from_base.vertex_count == 4 and from_tip.vertex_count == 4
  for (corner, same) in [(3, 5), (4, 3), (5, 4)] {
    expect is_close(from_base.normal(corner), from_tip.normal(same))
    expect is_close(from_base.tangent(corner), from_tip.tangent(same))
  }
}

test "a long thin bar and a small box far away have six flat sides" {
  (low, high) =
    each(([F32(0), 0, 0], [F32(10_000), 0.01, 0.01]), ([F32(1_000_000); 3], [F32(1_000_001); 3]))
  var model = cube()
  for edit vertex in model.vertices {
    for axis in 0..3 {
      vertex[axis] = if vertex[axis] < 0 { low[axis] } else { high[axis] }
    }
  }

  box = shaded(model, 30, untextured)
  expect box.vertex_count == 24
  for corner in 0..36 { expect box.normal(corner) == cube_normals[corner / 6] }
}

test "the faces at the tip of a long thin spike don't count as canceling out" {
  // Their average is 0.000106 long, and their angles add up to less than 0.001.
  model = Model {
    vertices: [
      [1.5, 0, 0, 0, 0],
      [0, 1.5, 0, 0, 0],
      [-1.5, 0, 0, 0, 0],
      [0, -1.5, 0, 0, 0],
      [0, 0, -10_000, 0, 0],
    ],
    indices: [4, 1, 0, 4, 2, 1, 4, 3, 2, 4, 0, 3],
  }

  expect is_close(shaded(model, 100, untextured).normal(0), vec3(0, 0, -1))
}

// Two texture coordinates are tiny, as sines and cosines that were meant to be zero are.
test "a needle in the texture has its tangent and its w, whichever corner is first" {
  first = u32(each(0..3))
  model = Model {
    vertices: [[0, 0, 0, 1e-17, 0], [1, 0, 0, 0, 0], [0, 1, 0, 1, 1]],
    indices: [first, (first + 1) % 3, (first + 2) % 3],
  }

  face = shaded(model, 30)
  for corner in 0..3 {
    expect is_close(face.tangent(corner), vec3(-1, 0, 0)) and face.handedness(corner) == -1
  }
}

test "a triangle that's exactly in a line in the texture needs no copy, whichever corner is first" {
  first = u32(each(0..3))
  tiny = F32(1).ldexp(-54)
  model = Model {
    vertices: [
      [0, 0, 0, tiny, 3 * tiny],
      [1, 0, 0, 0.125, 0.375],
      [0, 1, 0, 0.25, 0.75],
      [-1, 0, 0, -1, 0],
    ],
    indices: [first, (first + 1) % 3, (first + 2) % 3, 0, 2, 3],
  }

  tile = shaded(model, 30)
  expect tile.vertex_count == 4 and tile.handedness(each(0..6)) == 1
}

// A square whose second triangle is in a line in the texture, until it's rounded.
fn edge_on_square(u: F32, v: F32) -> Model {
  Model {
    vertices: [[0, 0, 0, 0.1, 0.2], [1, 0, 0, 0.9, 0.2], [1, 1, 0, 0.9, 1], [0, 1, 0, u, v]],
    indices: [0, 1, 2, 0, 2, 3],
  }
}

test "texture coordinates in a line don't bend a neighbor's tangent" {
  model = each(edge_on_square(0.7, 0.8), edge_on_square(0.3, 0.4))
  tile = shaded(model, 30)
  expect tile.vertex_count == 4 and tile.indices == model.indices
  for corner in 0..6 {
    expect tile.normal(corner) == vec3(0, 0, 1) and tile.handedness(corner) == 1
  }

  for corner in 0..3 { expect is_close(tile.tangent(corner), vec3(1, 0, 0)) }
}

test "texture coordinates in a line need no spare room" {
  model = edge_on_square(0.3, 0.4)
  var bytes = model.bytes(), indices = copy model.indices
  expect shade(edit bytes, 4, textured, edit indices, 30) == 4
  expect indices == model.indices and shaded(model, 30).bytes.starts_with(bytes)
}

test "a triangle has no area in the texture once any of its angles there is over 179.99 degrees" {
  // These heights make angles of 179.9885 and 179.9908 degrees, in a triangle that's mirrored.
  (height, has_area) = each((F32(0.0001), true), (F32(0.00008), false))
  (given, copied) = each(
    ([u32(1), 0, 3], [u32(4), 5, 3]),
    ([u32(0), 3, 1], [u32(4), 3, 5]),
    ([u32(3), 1, 0], [u32(3), 4, 5]),
  )
  model = Model {
    vertices: [[0, 0, 0, -1, 0], [1, 0, 0, 1, 0], [0, 1, 0, 0, 1], [0, -1, 0, 0, height]],
    indices: [0, 1, 2, given[0], given[1], given[2]],
  }

  tile = shaded(model, 30)
  if has_area {
    expect tile.vertex_count == 6 and tile.indices[..3] == [0, 1, 2] and tile.indices[3..] == copied
    for corner in 0..6 {
      expect is_close(tile.tangent(corner), vec3(1, 0, 0))
      expect tile.handedness(corner) == if corner < 3 { 1 } else { -1 }
    }
  } else {
    expect tile.vertex_count == 4 and tile.indices == model.indices
    for corner in 0..6 { expect tile.handedness(corner) == 1 }
  }
}

test "the limit in the texture is the same at any turn, and a needle there is a real face" (
  seed: u64,
) {
  var rng = random.new(~seed)
  [one, other] = List.filled_by(2, _ => 10.0.pow(60 * rng.float() - 30)) else panic("there are two")
  degrees = each(90.0, 179.9899, 179.9901)
  tip = vec2(degrees.to_radians().cos(), -degrees.to_radians().sin()) * other
  vertices: List<[F32; 5]> = [[0; 5], [1, 0, 0, F32(one), 0], [0, 1, 0, F32(tip.x), F32(tip.y)]]

  // The triangle is mirrored if it has an area in the texture.
  first = u32(each(0..3))
  model = Model { vertices, indices: [first, (first + 1) % 3, (first + 2) % 3] }
  face = shaded(model.with_texture_turned(seed), 30)
  expect face.handedness(0) == if degrees > 179.99 { 1 } else { -1 }
}

// Which corners are in a line is settled on the grid, where it's exact and needs no limit.
test "triangles in a line change nothing for the rest, however a model is turned" (
  seed: u64,
  degrees: Degrees,
) {
  on_grid = splintered(seed, miss: 0)
  is_seen = corners_of(on_grid).map(corner => corner.normal() != Vec3.zero())
  model = on_grid.turned(seed)
  var seen = Model { ..model, indices: [] }
  for corner, index in model.indices {
    if is_seen[corner] { seen.indices.push(index) }
  }

  actual = shaded(model, F32(degrees))
  expected = shaded(seen, F32(degrees))
  var seen_corner = 0
  for corner, index in model.indices {
    if is_seen[corner] {
      expect actual.vertex_at(corner) == expected.vertex_at(seen_corner)
      expect actual.indices[corner] == expected.indices[seen_corner]
      seen_corner += 1
    } else {
      expect actual.indices[corner] == index
      expect actual.position(corner) == point(model.vertices[index])
      if not seen.indices.has(index) { expect actual.normal(corner) == vec3(0, 0, 1) }
    }
  }

  expect actual.vertex_count == expected.vertex_count
}

// This is settled on the grid too, so it holds whatever the limit is.
test "texture coordinates in a line change nothing for the rest, however a texture is turned" (
  seed: u64,
  degrees: Degrees,
) {
  on_grid = tangle(seed)
  is_flat = corners_of(on_grid).map(corner => sign_of_area(corner.uvs) == 0)
  model = on_grid.with_texture_turned(seed)
  actual = shaded(model, F32(degrees))
  unturned = shaded(on_grid, F32(degrees))
  expect actual.vertex_count == unturned.vertex_count and actual.indices == unturned.indices

  // Here each of those triangles has a single point of the texture, and so no tangent to give.
  var blanked = model.unshared()
  for corner, edit vertex in blanked.vertices {
    if is_flat[corner] { (vertex[3], vertex[4]) = (0, 0) }
  }

  expected = shaded(blanked, F32(degrees))
  for number, corner in corners_of(model) {
    expect actual.normal(number) == unturned.normal(number)
    expect actual.handedness(number) == unturned.handedness(number)
    if corner.has_area() and not is_flat[number] {
      expect actual.tangent(number) == expected.tangent(number)
    }
  }
}
