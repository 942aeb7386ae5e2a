// Makes awkward meshes from a seed, and the other inputs of the generated tests.

import math { tau }
import random
import vectors { vec2 }
import ./src/samples { Model }

// Any crease angle that a call accepts, in whole degrees.
pub type Degrees = u8 where it <= 180

// Random triangles on a few points of a small grid, so that many share an edge, lie in one plane or
// have no area. Several vertices may be at one point, with the same texture coordinates or others.
pub fn tangle(seed: u64) -> Model {
  var rng = random.new(seed)
  places =
    List.filled_by(3 + rng.below(5), _ => [F32(rng.below(3)), F32(rng.below(3)), F32(rng.below(2))])
  vertices: List<[F32; 5]> = List.filled_by(places.size + rng.below(4), number => {
    [x, y, z] = places[number % places.size]
    if rng.below(4) == 0 {
      [x, y, z, F32(rng.below(3)), F32(rng.below(3))]
    } else {
      [x, y, z, x, y]
    }
  })

  Model { vertices, indices: List.filled_by(3 * rng.below(20), _ => u32(rng.below(vertices.size))) }
}

// A tangle with points partway along some lines, and a thin triangle at each that has neighbors on
// all three sides. Each point misses its line by up to `miss`.
pub fn splintered(seed: u64, miss: F32) -> Model {
  var model = tangle(seed), rng = random.new(~seed)
  count = model.vertices.size
  for _ in 0..1 + rng.below(3) {
    [a, b, c, d] = List.filled_by(4, _ => u32(rng.below(count))) else panic("there are four")
    partway = model.add_between(a, b, F32(1 + rng.below(3)) / 4)
    model.vertices[partway][rng.below(3)] += miss * F32(rng.below(9)) / 8
    for corners in [[a, b, partway], [a, partway, c], [partway, b, c], [b, a, d]] {
      model.scatter(corners, edit rng)
    }
  }

  model
}

// A tangle whose triangles are thin in the texture, with coordinates of very different sizes.
pub fn streaked(seed: u64) -> Model {
  var model = tangle(seed), rng = random.new(~seed)
  exponents = [0, -50 - rng.below(10), rng.below(270) - 149]
  slope = F32(rng.below(11) - 5)
  for edit vertex in model.vertices {
    [u, v] = List.filled_by(2, _ => F32(rng.below(15) - 7).ldexp(exponents[rng.below(3)]))
      else panic("there are two")

    // Most are on one line, or as close to it as a float can be.
    on_line = slope * u
    (vertex[3], vertex[4]) = (u, [on_line, on_line, on_line.nextafter(v), v][rng.below(4)])
  }

  model
}

// A tangle whose texture is squeezed until its triangles' widest angles are around 179.99 degrees.
pub fn squeezed(seed: u64) -> Model {
  var model = tangle(seed), rng = random.new(~seed)
  for edit vertex in model.vertices {
    (vertex[3], vertex[4]) = (F32(rng.float()), F32(0.0001 * rng.float()))
  }

  model.with_texture_turned(seed)
}

// Many triangles on one edge, at random angles and wound either way.
pub fn book(seed: u64) -> Model {
  var rng = random.new(seed)
  var model = Model { vertices: [[0, 0, 0, 0, 0], [0, 0, 1, 0, 1], [0, 0, 1, 0, 2]], indices: [] }
  for _ in 0..3 + rng.below(16) {
    top = u32(1 + rng.below(2))
    tip = u32(model.vertices.size)
    model.vertices.push([F32(rng.below(9) - 4), F32(rng.below(9) - 4), 0, F32(rng.below(3) - 1), 0])
    model.indices.extend(if rng.below(2) == 0 { [0, top, tip] } else { [top, 0, tip] })
  }

  model
}

// Many triangles on one short edge that lies any way, with their tips up to 10^`digits` times as
// far.
pub fn sheaf(seed: u64, digits: Int) -> Model {
  var rng = random.new(seed)
  var model = Model { vertices: [[0, 0, 0, 0, 0], [0, 0, 1, 0, 1]], indices: [] }
  for _ in 0..3 + rng.below(30) {
    turn = tau * rng.float()
    tip = vec2(turn.cos(), turn.sin()) * 10.0.powi(rng.below(digits + 1))
    number = u32(model.vertices.size)
    model.vertices.push([F32(tip.x), F32(tip.y), 0, F32(rng.below(3) - 1), 0])
    model.scatter(if rng.below(2) == 0 { [0, 1, number] } else { [1, 0, number] }, edit rng)
  }

  model.turned(seed)
}

// A value for each triangle. They're drawn from a few, so that neighbors often have the same.
pub fn any_values(model: Model, seed: u64) -> List<u32> {
  var rng = random.new(seed +% 1)
  choices = List.filled_by(1 + rng.below(6), _ => any_value(edit rng))
  List.filled_by(model.indices.size / 3, _ => choices[rng.below(choices.size)])
}

fn any_value(edit rng: random.Rng) -> u32 {
  (one, other) = (u32(1) << rng.below(32), u32(1) << rng.below(32))
  few = u32(rng.below(16))
  [0, few, few.rotate_right(2), one, one | other, ~one, u32(rng.below(1 << 32))][rng.below(7)]
}
