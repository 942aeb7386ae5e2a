import vectors { vec2, vec3 }
import ./samples { square, textured, untextured }

test "positions and texture coordinates are unpacked" {
  model = square()
  mesh = model.mesh()
  expect mesh.positions.size == 4 and mesh.positions[1] == vec3(1, 0, 0)
  expect mesh.uvs.size == 4 and mesh.uvs[3] == vec2(0, 1)
  expect model.mesh(untextured).uvs.is_empty()
}

test "buffers that don't agree with their description are refused" {
  bytes = square().bytes()
  expect used_part(bytes, 4, Layout { ..textured, stride: 0 }) fails :bad_layout
  expect used_part(bytes, each(-1, 5, Int.max_value()), textured) fails :bad_vertex_count
  expect Mesh.read(bytes, textured, [0, 1, 2, 3]) fails :partial_triangle
}

test "an index can't point into the spare capacity" {
  bytes = square().bytes(spare: 1)
  expect Mesh.read(used_part(bytes, 4, textured), textured, [0, 4, 1]) fails :bad_index(1)
}

test "a number that isn't finite is refused only if it's used" {
  field = each(0..5)
  var model = square()
  model.vertices[3][field] = each(F32.nan(), F32.infinity(), -F32.infinity())
  expect model.mesh() fails :not_finite(3)
  if field >= 3 { expect model.mesh(untextured) succeeds }

  model.indices.truncate(3)
  expect model.mesh() succeeds
}

test can_number {
  0xffff_fffc, 3 => true
  0xffff_fffd, 3 => false
}
