import arrays
import vectors { Vec3, vec3 }
import ./shaded { is_close, shaded }
import ./src/samples { Model, column, cube, square, stride, textured, untextured }

const axes: List<Vec3<F64>> = [
  vec3(-1, 0, 0),
  vec3(1, 0, 0),
  vec3(0, -1, 0),
  vec3(0, 1, 0),
  vec3(0, 0, -1),
  vec3(0, 0, 1),
]

test "a cube gets flat faces at any scale, and its copies keep their colors" {
  scale = each(F32(1), 1e-44, 3e38)
  var model = cube()
  for edit vertex in model.vertices { vertex = arrays.map(vertex, number => number * scale) }

  box = shaded(model, 30)
  expect box.vertex_count == 24
  for corner, source in model.indices {
    expect box.normal(corner) == axes[corner / 6]
    expect box.color(corner) == source
  }
}

test "a rounded cube's normals don't lean toward the faces' diagonals" {
  box = shaded(cube(), 100)
  expect box.vertex_count == 8
  for corner in 0..36 {
    expect is_close(box.normal(corner), box.position(corner) / 3.0.sqrt())
  }
}

test "a column is round across its texture seam, and even with no shared vertices" {
  model = each(column(16), column(16).unshared())
  wall = shaded(model, 30)
  expect wall.vertex_count == model.vertices.size
  for corner in 0..wall.indices.size {
    expect is_close(wall.normal(corner), Vec3.of(wall.position(corner).xy(), 0))
  }
}

test "if the copies won't fit, nothing changes and the exact capacity is reported" {
  before = cube().bytes(spare: each(0, 15)) + List.filled(each(0, stride - 1), u8(7))
  var bytes = copy before, indices = cube().indices
  expect shade(edit bytes, 8, textured, edit indices, 30) fails :needs_capacity(24)
  expect bytes == before and indices == cube().indices

  bytes.grow_to(24 * stride, 0)
  expect shade(edit bytes, 8, textured, edit indices, 30) == 24
}

test "a bad crease angle is refused" {
  expect shaded(square(), each(F32(-1), 181, F32.nan())) fails :bad_crease_angle
}

test "a mesh with no triangles is left as it is" {
  expect shaded(Model { vertices: [], indices: [] }, 30).vertex_count == 0
  expect shaded(Model { ..square(), indices: [] }, 30).bytes == square().bytes()
}

test "a triangle with no area uses its neighbors' vertices" {
  var model = cube()
  model.indices = [0, 0, 7] + model.indices
  box = shaded(model, 30)
  expect box.vertex_count == 24 and box.indices[..3] == [0, 0, 7]
  expect box.normal(0) == axes[0]
}

test "a vertex that's only in triangles with no area still gets a unit normal" {
  expect shaded(Model { ..square(), indices: [0, 1, 1] }, 30).normal(0) == vec3(0, 0, 1)
}

test "faces that cancel out take the first one's normal" {
  sheet = shaded(Model { ..square(), indices: [2, 1, 0, 0, 1, 2] }, 180, untextured)
  expect sheet.vertex_count == 4
  expect sheet.normal(each(0..6)) == vec3(0, 0, -1)
}

test describe {
  :needs_capacity(24) => "the buffer needs room for 24 vertices"
  :not_finite(3)      => "vertex 3 has a number that isn't finite"
}
