import vectors { Vec3, vec3 }
import ./shaded { Buffers, Width, is_close, shaded }
import ./src/samples {
  Model, any_layout, column, cube, cube_normals, mirrored_tiles, roof, square, stride, textured,
  untextured,
}
import ./tangles { Degrees, tangle }

test "a cube gets flat faces at any scale, and its copies keep their colors" {
  scale = each(F32(1), 1e-44, 3e38)
  var model = cube()
  for edit vertex in model.vertices {
    for edit number in vertex { number *= scale }
  }

  box = shaded(model, 30)
  expect box.vertex_count == 24
  for corner, source in model.indices {
    expect box.normal(corner) == cube_normals[corner / 6]
    expect box.color(corner) == source
  }
}

test "a rounded cube's normals don't lean toward the faces' diagonals" {
  box = shaded(cube(), 100)
  expect box.vertex_count == 8
  for corner in 0..36 {
    expect is_close(box.normal(corner), box.position(corner) / 3.0.sqrt())
  }
}

test "a column is round across its texture seam, and even with no shared vertices" {
  model = each(column(16), column(16).unshared())
  wall = shaded(model, 30)
  expect wall.vertex_count == model.vertices.size
  for corner in 0..wall.indices.size {
    expect is_close(wall.normal(corner), Vec3.of(wall.position(corner).xy(), 0))
  }
}

test "if the copies won't fit, nothing changes and the exact capacity is reported" {
  before = cube().bytes(spare: each(0, 15)) + List.filled(each(0, stride - 1), u8(7))
  var bytes = copy before, indices = cube().indices
  expect shade(edit bytes, 8, textured, edit indices, 30) fails :needs_capacity(24)
  expect bytes == before and indices == cube().indices

  bytes.grow_to(24 * stride, 0)
  expect shade(edit bytes, 8, textured, edit indices, 30) == 24
}

test "a bad crease angle is refused" {
  expect shaded(square(), each(F32(-1), 181, F32.nan())) fails :bad_crease_angle
}

test "a crease angle of -0 gives what 0 does" {
  width = each(Width.all)
  (y, z, count) = each((F32(-0.96), F32(-0.28), 6), (F32(-1), F32(0), 4))
  var model = roof()
  model.vertices[3] = [0, y, z, 0, 1]
  before = Buffers.of(model, spare: 2, layout: untextured)
  actual = before.shaded(F32.from_bits(0x8000_0000), width: width)
  expect actual.vertex_count == count and actual == before.shaded(0, width: width)
}

test "a mesh with no triangles is left as it is" {
  expect shaded(Model { vertices: [], indices: [] }, 30).vertex_count == 0
  expect shaded(Model { ..square(), indices: [] }, 30).bytes == square().bytes()
}

test "a triangle with no area uses its neighbors' vertices" {
  var model = cube()
  model.indices = [0, 0, 7] + model.indices
  box = shaded(model, 30)
  expect box.vertex_count == 24 and box.indices[..3] == [0, 0, 7]
  expect box.normal(0) == cube_normals[0]
}

test "a vertex that's only in triangles with no area still gets a unit normal" {
  expect shaded(Model { ..square(), indices: [0, 1, 1] }, 30).normal(0) == vec3(0, 0, 1)
}

test "faces that cancel out take the first one's normal" {
  sheet = shaded(Model { ..square(), indices: [2, 1, 0, 0, 1, 2] }, 180, untextured)
  expect sheet.vertex_count == 4
  expect sheet.normal(each(0..6)) == vec3(0, 0, -1)
}

test describe {
  :needs_capacity(24) => "the buffer needs room for 24 vertices"
  :bad_crease_angle   => "the crease angle isn't from 0 to 180 degrees"
  :bad_layout         => "the layout's fields overlap, or don't fit in its stride"
  :bad_vertex_count   => "the vertex count doesn't fit the buffer"
  :partial_triangle   => "the index count isn't a multiple of three"
  :too_large          => "the mesh is too large for 32-bit indices"
  :bad_index(7)       => "the index at 7 isn't one of the vertices"
  :not_finite(3)      => "vertex 3 has a number that isn't finite"
  :bad_group_count    => "there isn't one smoothing group for each triangle"
  :too_large_for_u16  => "the mesh needs copies that 16-bit indices can't number"
}

test "a tangent points the way that u grows, however the texture is turned or stretched" {
  scale = each(F32(1), 1e-40, 1e38)
  var model = square()
  for edit vertex in model.vertices { (vertex[3], vertex[4]) = (scale * vertex[1], -vertex[0]) }

  tile = shaded(model, 30)
  corner = each(0..6)
  expect tile.tangent(corner) == vec3(0, 1, 0) and tile.handedness(corner) == 1
}

test "a column's tangents go around it" {
  model = each(column(16), column(16).unshared())
  wall = shaded(model, 30)
  for corner in 12..wall.indices.size - 12 {
    expect is_close(wall.tangent(corner), vec3(0.0, 0, 1).cross(wall.normal(corner)))
  }
}

// The tiles that are opposite each other have the same handedness, and their tangents would cancel.
test "each of four mirrored tiles gets its own tangent" {
  tiles = shaded(mirrored_tiles(bulge: 0), 30)
  expect tiles.vertex_count == 16
  for tile, (x, y) in [(-1.0, -1.0), (1.0, -1.0), (-1.0, 1.0), (1.0, 1.0)] {
    for corner in 6 * tile..6 * tile + 6 {
      bitangent = tiles.normal(corner).cross(tiles.tangent(corner)) * F64(tiles.handedness(corner))
      expect tiles.tangent(corner) == vec3(x, 0, 0) and bitangent == vec3(0, y, 0)
    }
  }
}

test "copies for creases come before copies for seams, even if the seam's triangle is first" {
  // The second triangle mirrors the first across x = 0, and the third is folded up along y = 0.
  model = Model {
    vertices: [
      [0, 0, 0, 0, 0],
      [1, 0, 0, 1, 0],
      [0, 1, 0, 0, 1],
      [-1, 0, 0, 1, 0],
      [0, 0, 1, 0, -1],
    ],
    indices: [0, 1, 2, 0, 2, 3, 1, 0, 4],
  }

  expect shaded(model, 30).indices == [0, 1, 2, 7, 8, 3, 5, 6, 4]
}

test "a first triangle keeps its vertices even if it has no area in the texture" {
  model = Model {
    vertices: [[0, 0, 0, 0, 0], [1, 0, 0, 1, 0], [0, 1, 0, 1, 0], [0, 0, 1, 0, 1]],
    indices: [0, 1, 2, 1, 0, 3],
  }

  expect shaded(model, 30).indices == [0, 1, 2, 4, 5, 3]
}

test "a mirrored seam doesn't show in the normals" {
  ridge = shaded(mirrored_tiles(bulge: 0.1), 30)
  for corner in 0..24 {
    if ridge.position(corner).x == 0 { expect is_close(ridge.normal(corner), vec3(0, 0, 1)) }
  }
}

test "without a texture, seams need no copies and tangents aren't written" {
  tiles = shaded(mirrored_tiles(bulge: 0), 30, untextured)
  expect tiles.vertex_count == 9 and Buffers { ..tiles, layout: textured }.handedness(0).is_nan()
}

test "a face with no area in the texture borrows its neighbor's tangent" {
  var model = square()
  model.vertices[1] = [1, 0, 0, 0, 0]
  tile = shaded(model, 30)
  expect tile.vertex_count == 4 and tile.tangent(0) == vec3(1, 0, 0)
  expect tile.tangent(1).length() == 1 and tile.tangent(1).z == 0
}

test "only normals, tangents and copies are written" (seed: u64, degrees: Degrees) {
  model = tangle(seed)
  layout = each(textured, any_layout(~seed))
  before = model.bytes(model.indices.size, layout)
  actual = shaded(model, F32(degrees), layout)
  for corner, source in model.indices {
    expect own_data(actual.vertex_at(corner), layout)
      == own_data(before.chunk(source, layout.stride), layout)
  }

  for vertex in 0..before.size / layout.stride {
    is_used = actual.indices.has(u32(vertex))
    expect is_used
      == (actual.bytes.chunk(vertex, layout.stride) != before.chunk(vertex, layout.stride))
    if vertex >= model.vertices.size { expect is_used == (vertex < actual.vertex_count) }
  }
}

// A vertex with its normal and tangent wiped.
fn own_data(vertex: [u8], layout: Layout) -> List<u8> {
  var bytes = copy vertex
  bytes[layout.normal..layout.normal + 12].fill(0)
  if layout.texture is some(texture) { bytes[texture.tangent..texture.tangent + 16].fill(0) }
  bytes
}

test "the reported capacity is enough, and one fewer isn't" (seed: u64, degrees: Degrees) {
  model = tangle(seed)
  needed = shaded(model, F32(degrees)).vertex_count
  copies = needed - model.vertices.size
  if copies > 0 {
    expect Buffers.of(model, spare: copies - 1).shaded(F32(degrees)) fails :needs_capacity(needed)
  }

  expect Buffers.of(model, spare: copies).shaded(F32(degrees)).vertex_count == needed
}

test "shading a second time changes nothing" (seed: u64, degrees: Degrees) {
  once = shaded(tangle(seed), F32(degrees))
  expect once.shaded(F32(degrees)) == once
}
