// Tests which reason a call is refused with, when it has more than one fault.

import ./shaded { Buffers, Width }
import ./src/samples { Model, roof, untextured }

test "a call with everything wrong is refused for each reason in turn, as the others are mended" {
  width = each(Width.all)
  var model = Model { ..roof(), indices: [0, 1, 2, 1, 0, 7, 0] }
  model.vertices[2][2] = F32.nan()
  var call = Buffers.of(model, spare: 0, layout: untextured)
  call.layout.normal = untextured.position
  call.vertex_count = 9
  expect call.shaded(181, :numbers([1]), width) fails :bad_crease_angle
  expect call.shaded(10, :numbers([1]), width) fails :bad_layout

  call.layout = untextured
  expect call.shaded(10, :numbers([1]), width) fails :bad_vertex_count

  call.vertex_count = 4
  expect call.shaded(10, :numbers([1]), width) fails :partial_triangle

  call.indices.truncate(6)
  expect call.shaded(10, :numbers([1]), width) fails :bad_index(5)

  call.indices[5] = 3
  expect call.shaded(10, :numbers([1]), width) fails :not_finite(2)

  call.bytes = roof().bytes(layout: untextured)
  expect call.shaded(10, :numbers([1]), width) fails :bad_group_count
  expect call.shaded(10, :numbers([1, 1]), width) fails :needs_capacity(6)

  call.bytes = roof().bytes(spare: 2, layout: untextured)
  expect call.shaded(10, :numbers([1, 1]), width).vertex_count == 6
}

test "of two bad vertices or two bad indices, the first in the indices is blamed" {
  width = each(Width.all)
  model = Model {
    vertices: [[0, 0, 0, 0, 0], [F32.nan(), 0, 0, 0, 0], [0, 1, 0, 0, 0], [0, 0, F32.nan(), 0, 0]],
    indices: [0, 3, 2, 0, 1, 2],
  }

  var call = Buffers.of(model, spare: 0, layout: untextured)
  expect call.shaded(30, width: width) fails :not_finite(3)

  call.indices = [0, 1, 2, 0, 3, 2]
  expect call.shaded(30, width: width) fails :not_finite(1)

  call.indices = [0, 3, 2, 9, 1, 8]
  expect call.shaded(30, width: width) fails :bad_index(3)
}
