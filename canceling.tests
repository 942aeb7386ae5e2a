// Tests faces whose normals or tangents cancel out, or nearly do.

import math { tau }
import random
import vectors { Vec3, vec3 }
import ./shaded { is_close, shaded }
import ./src/samples { Model, untextured }

test "a sloping two-sided sheet has its first face's normal if its rim is smooth" {
  model = Model {
    vertices: [
      [0.1, 0.2, 0.3, 0, 0],
      [0.7, 0.84, 0.78, 0, 0],
      [-0.1, 1.32, 1.14, 0, 0],
      [-0.7, 0.68, 0.66, 0, 0],
    ],
    indices: [0, 1, 2, 0, 2, 3, 1, 0, 3, 1, 3, 2],
  }

  front: Vec3<F64> = vec3(0, -0.6, 0.8)
  smooth = shaded(model, 180, untextured)
  expect smooth.vertex_count == 4
  for corner in 0..12 { expect is_close(smooth.normal(corner), front) }

  sharp = shaded(model, 179, untextured)
  expect sharp.vertex_count == 8 and sharp.indices == [0, 1, 2, 0, 2, 3, 4, 5, 6, 4, 6, 7]
  for corner in 0..12 {
    expect is_close(sharp.normal(corner), if corner < 6 { front } else { -front })
  }
}

test "a point that a texture wraps around has its first face's tangent" {
  model = Model {
    vertices: [
      [0, 0, 0, 0.5, 1],
      [1, 0, 0, 0, 0],
      [-0.5, 0.866025, 0, 1, 0],
      [-0.5, -0.866025, 0, 2, 0],
      [1, 0, 0, 3, 0],
    ],
    indices: [0, 1, 2, 0, 2, 3, 0, 3, 4],
  }

  disc = shaded(model, 30)
  expect disc.vertex_count == 5
  expect is_close(disc.tangent(0), vec3(-0.866025, 0.5, 0)) and disc.handedness(0) == 1
}

test "the faces at a spike's tip cancel out once their average is no longer than 0.0001" {
  // These depths make averages that are 0.000101 and 0.000098 long.
  (depth, normal) =
    each((F32(7000), vec3(0.0, 0, -1)), (F32(7200), vec3(0.707107, 0.707107, -0.000098)))
  model = Model {
    vertices: [
      [1, 0, 0, 0, 0],
      [0, 1, 0, 0, 0],
      [-1, 0, 0, 0, 0],
      [0, -1, 0, 0, 0],
      [0, 0, -depth, 0, 0],
    ],
    indices: [4, 1, 0, 4, 2, 1, 4, 3, 2, 4, 0, 3],
  }

  spike = shaded(model, 100, untextured)
  expect spike.vertex_count == 5 and is_close(spike.normal(0), normal)
}

type Sides = u32 where 3 <= it <= 12

// A vertex on the rim of a regular polygon, whose u counts the sides from the start.
fn on_rim(step: u32, sides: Sides) -> [F32; 5] {
  turn = tau * F64(step % sides) / F64(sides)
  [F32(turn.cos()), F32(turn.sin()), 0, F32(step), 0]
}

// The first triangle that uses a vertex, by itself, and the vertex's corner in it.
fn first_face(model: Model, vertex: u32) -> (Model, Size) {
  corner = model.indices.find(vertex) else panic("the vertex is used")
  (Model { ..model, indices: model.indices.chunk(corner / 3, 3) }, corner % 3)
}

test "a two-sided sheet has its first faces' normals, however it's cut and turned" (
  seed: u64,
  sides: Sides,
) {
  var rng = random.new(~seed)
  var flat = Model {
    vertices: List.filled_by(sides, step => on_rim(u32(step), sides)),
    indices: [],
  }

  back = u32(rng.below(sides))
  for step in u32(1)..sides - 1 {
    flat.scatter([0, step, step + 1], edit rng)
    flat.scatter([back, (back + step + 1) % sides, (back + step) % sides], edit rng)
  }

  model = flat.turned(seed)
  sheet = shaded(model, 180, untextured)
  expect sheet.vertex_count == sides
  for corner, vertex in model.indices {
    (face, at) = first_face(model, vertex)
    expect is_close(sheet.normal(corner), shaded(face, 180).normal(at))
  }
}

test "a wrapped texture's middle has its first face's tangent, however it's cut and turned" (
  seed: u64,
  sides: Sides,
) {
  var rng = random.new(~seed), flat = Model { vertices: [[0, 0, 0, 0.5, 1]], indices: [] }
  for step in u32(0)..=sides { flat.vertices.push(on_rim(step, sides)) }
  for step in u32(1)..=sides { flat.scatter([0, step, step + 1], edit rng) }

  model = flat.turned(seed)
  disc = shaded(model, 30)
  (face, at) = first_face(model, 0)
  expected = shaded(face, 30).tangent(at)
  expect disc.indices == model.indices
  for corner, vertex in model.indices {
    if vertex == 0 { expect is_close(disc.tangent(corner), expected) }
  }
}

test "a tangent that's nearly along its normal doesn't count as canceling out" {
  // A needle gives the tangent, and the face that's folded up from it gives most of the normal.
  width = each(F32(1e-4), 1e-7)
  u = each(F32(1), -1)
  model = Model {
    vertices: [[0, 0, 0, 0, 0], [width, 1, 0, u, 1], [0, 1, 0, 0, 1], [0, 0, 1, 0, 0]],
    indices: [0, 1, 2, 0, 2, 3],
  }

  fold = shaded(model, 100)
  expect is_close(fold.tangent(0), vec3(0, F64(u), 0).cross(fold.normal(0)))
}
