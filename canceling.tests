// Tests faces whose normals or tangents cancel out, or nearly do.

import vectors { Vec3, vec3 }
import ./shaded { is_close, shaded }
import ./src/samples { Model, untextured }

test "a sloping two-sided sheet has its first face's normal if its rim is smooth" {
  model = Model {
    vertices: [
      [0.1, 0.2, 0.3, 0, 0],
      [0.7, 0.84, 0.78, 0, 0],
      [-0.1, 1.32, 1.14, 0, 0],
      [-0.7, 0.68, 0.66, 0, 0],
    ],
    indices: [0, 1, 2, 0, 2, 3, 1, 0, 3, 1, 3, 2],
  }

  front: Vec3<F64> = vec3(0, -0.6, 0.8)
  smooth = shaded(model, 180, untextured)
  expect smooth.vertex_count == 4
  for corner in 0..12 { expect is_close(smooth.normal(corner), front) }

  sharp = shaded(model, 179, untextured)
  expect sharp.vertex_count == 8 and sharp.indices == [0, 1, 2, 0, 2, 3, 4, 5, 6, 4, 6, 7]
  for corner in 0..12 {
    expect is_close(sharp.normal(corner), if corner < 6 { front } else { -front })
  }
}

test "a point that a texture wraps around has its first face's tangent" {
  model = Model {
    vertices: [
      [0, 0, 0, 0.5, 1],
      [1, 0, 0, 0, 0],
      [-0.5, 0.866025, 0, 1, 0],
      [-0.5, -0.866025, 0, 2, 0],
      [1, 0, 0, 3, 0],
    ],
    indices: [0, 1, 2, 0, 2, 3, 0, 3, 4],
  }

  disc = shaded(model, 30)
  expect disc.vertex_count == 5
  expect is_close(disc.tangent(0), vec3(-0.866025, 0.5, 0)) and disc.handedness(0) == 1
}

test "the faces at a spike's tip cancel out once their average is no longer than 0.0001" {
  // These depths make averages that are 0.000101 and 0.000098 long.
  (depth, normal) =
    each((F32(7000), vec3(0.0, 0, -1)), (F32(7200), vec3(0.707107, 0.707107, -0.000098)))
  model = Model {
    vertices: [
      [1, 0, 0, 0, 0],
      [0, 1, 0, 0, 0],
      [-1, 0, 0, 0, 0],
      [0, -1, 0, 0, 0],
      [0, 0, -depth, 0, 0],
    ],
    indices: [4, 1, 0, 4, 2, 1, 4, 3, 2, 4, 0, 3],
  }

  spike = shaded(model, 100, untextured)
  expect spike.vertex_count == 5 and is_close(spike.normal(0), normal)
}
