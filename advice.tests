// Checks what README.md says about shading in parts, and about choosing a crease angle.

import vectors { Vec3, vec3 }
import ./creases { shade }
import ./shaded { is_close, shaded }
import ./src/layout { load_vec3 }
import ./src/samples { Model, stride, untextured }

fn model_of(positions: [[F32; 3]], take indices: List<u32>) -> Model {
  Model { vertices: positions.map(([x, y, z]) => [x, y, z, 0, 0]), indices }
}

// Shades one part of a buffer that has no spare room, and returns every vertex's normal.
fn shade_part(edit bytes: [u8], part: [u32]) -> List<Vec3<F32>> {
  var indices = copy part
  count = bytes.size / stride
  expect shade(edit bytes, count, untextured, edit indices, 30) == count
  List.filled_by(count, vertex => load_vec3(bytes.chunk(vertex, stride), untextured.normal))
}

test "a later part overwrites the normal of a vertex that it shares" {
  var bytes = model_of([[0, 0, 0], [1, 0, 0], [0, 1, 0], [0, 0, 1]], []).bytes()
  expect shade_part(edit bytes, [0, 1, 2])[0] == vec3(0, 0, 1)
  expect shade_part(edit bytes, [1, 0, 3])[0] == vec3(0, 1, 0)
}

test "parts with vertices of their own keep their normals" {
  model = model_of([[0, 0, 0], [1, 0, 0], [0, 1, 0], [1, 0, 0], [0, 0, 0], [0, 0, 1]], [])
  var bytes = model.bytes()
  _ = shade_part(edit bytes, [0, 1, 2])
  for vertex, normal in shade_part(edit bytes, [3, 4, 5]) {
    expected: Vec3<F32> = if vertex < 3 { vec3(0, 0, 1) } else { vec3(0, 1, 0) }
    expect normal == expected
  }
}

test "a two-sided sheet in one group has its own back at 170 degrees, and not at 180" {
  (degrees, back) = each((F32(170), -1.0), (F32(180), 1.0))
  side: List<[F32; 3]> = [[0, 0, 0], [1, 0, 0], [0, 1, 0]]
  model = model_of(side + side, [0, 1, 2, 3, 5, 4])
  actual = shaded(model, degrees, untextured, :numbers([1, 1]))
  expect actual.indices == model.indices
  for corner in 0..6 {
    expect actual.normal(corner) == vec3(0, 0, if corner < 3 { 1.0 } else { back })
  }
}

test "a needle that's as wide as rounding bends its neighbors" {
  plate = model_of(
    [[1, 1, 1], [1.0000002, 1, 1.0000001], [1, 2, 1], [1, 0, 1], [0, 1, 1], [2, 1, 1]],
    [4, 0, 2, 4, 3, 0, 1, 5, 2, 1, 3, 5, 0, 1, 2, 1, 0, 3],
  )
  bend = shaded(plate, each(F32(30), 170), untextured).normal(1).z.acos()
  expect bend.to_degrees().round() == 13
}

test "two-sided sheets that meet in a T are mislit from 90 degrees up" {
  (degrees, underside) = each((F32(89), -1.0), (F32(90), 1.0), (F32(170), 1.0))
  fronts =
    model_of([[0, 0, 0], [0, 1, 0], [-1, 0, 0], [1, 0, 0], [0, 0, 1]], [0, 1, 2, 1, 0, 3, 0, 1, 4])

  // The last corner is on the shared edge, under the floor.
  expect is_close(shaded(fronts.two_sided(), degrees, untextured).normal(17), vec3(0, 0, underside))
}
