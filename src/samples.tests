// Models for the tests, and the buffers that a viewer would keep them in.

import math { tau }
import random
import vectors { Vec3, vec2, vec3 }
import ./layout { Layout, TextureLayout }
import ./mesh { Mesh }
import ./surface { CreaseAngle, Surface }

// A vertex is a position, a normal, texture coordinates, a tangent and a color.
pub const stride = 52

pub const textured = Layout {
  stride,
  position: 0,
  normal: 12,
  texture: TextureLayout { uv: 24, tangent: 32 },
}

pub const untextured = Layout { ..textured, texture: none }

// A layout with its fields in any order, packed or with gaps of any alignment. Some have no
// texture.
pub fn any_layout(seed: u64) -> Layout {
  var rng = random.new(seed)
  has_texture = rng.below(3) > 0
  widest_gap = rng.below(6)

  // These are the position, the normal, the texture coordinates and the tangent.
  sizes = [12, 12, 8, 16]
  var order = List.filled_by(if has_texture { 4 } else { 2 }, field => field)
  rng.shuffle(edit order)

  var starts = [u32(0); 4], end = rng.below(widest_gap + 1)
  for field in order {
    starts[field] = u32(end)
    end += sizes[field] + rng.below(widest_gap + 1)
  }

  [position, normal, uv, tangent] = starts
  texture = if has_texture { some(TextureLayout { uv, tangent }) } else { none }
  Layout { stride: u32(end), position, normal, texture }
}

// Each vertex is x, y, z, u and v.
pub data Model { vertices: List<[F32; 5]>, indices: List<u32> }

// Returns the vertices, and then room for `spare` more. Each vertex ends with its own number as its
// color, unless a field is there, and the bytes that hold nothing yet read as NaNs.
pub fn Model.bytes(self, spare: Size = 0, layout: Layout = textured) -> List<u8> {
  var bytes = List.filled((@vertices.size + spare) * layout.stride, u8(0xff))
  for number, [x, y, z, u, v] in @vertices {
    edit vertex = bytes.chunk(number, layout.stride)
    vertex.store_le32(vertex.size - 4, u32(number))
    for k, value in [x, y, z] { vertex.store_le32(layout.position + 4 * k, value.bits()) }
    if layout.texture is some(texture) {
      for k, value in [u, v] { vertex.store_le32(texture.uv + 4 * k, value.bits()) }
    }
  }

  bytes
}

pub fn Model.mesh(self, layout: Layout = textured) -> Mesh { Mesh.read(@bytes(), layout, @indices) }

pub fn Model.surface(self, degrees: F32) -> Surface {
  Surface.of(@mesh(), CreaseAngle.of(degrees) else panic("the angle is valid"), :no_list)
}

// A unit square that faces +z, whose texture coordinates are its x and y.
pub fn square() -> Model {
  Model {
    vertices: [[0, 0, 0, 0, 0], [1, 0, 0, 1, 0], [1, 1, 0, 1, 1], [0, 1, 0, 0, 1]],
    indices: [0, 1, 2, 0, 2, 3],
  }
}

// The same triangles with a vertex for each corner, as in an STL file.
pub fn Model.unshared(self) -> Model {
  Model {
    vertices: @indices.map(index => @vertices[index]),
    indices: List.filled_by(@indices.size, corner => u32(corner)),
  }
}

// The model turned at random about the origin, with its positions rounded as an importer's are.
pub fn Model.turned(self, seed: u64) -> Model {
  var rng = random.new(seed)
  spins = List.filled_by(3, _ => tau * rng.float()).map(angle => vec2(angle.cos(), angle.sin()))
  vertices: List<[F32; 5]> = @vertices.map(([x, y, z, u, v]) => {
    var point = vec3(x, y, z).to_f64()
    for spin in spins {
      spun = point.xy().rotate(spin)
      point = vec3(spun.y, point.z, spun.x)
    }

    [F32(point.x), F32(point.y), F32(point.z), u, v]
  })

  Model { vertices, indices: @indices }
}

// The model with its texture turned at random about the origin, and those coordinates rounded.
pub fn Model.with_texture_turned(self, seed: u64) -> Model {
  var rng = random.new(seed)
  angle = tau * rng.float()
  vertices: List<[F32; 5]> = @vertices.map(([x, y, z, u, v]) => {
    spun = vec2(u, v).to_f64().rotate(vec2(angle.cos(), angle.sin()))
    [x, y, z, F32(spun.x), F32(spun.y)]
  })

  Model { vertices, indices: @indices }
}

// Adds a vertex that's a share of the way from one to another, and returns its number.
pub fn Model.add_between(edit self, from: u32, to: u32, share: F32) -> u32 {
  var vertex = @vertices[from]
  for k, edit number in vertex { number += (@vertices[to][k] - number) * share }
  @vertices.push(vertex)
  u32(@vertices.size - 1)
}

// Puts a triangle at a random place in the list, with any of its corners first.
pub fn Model.scatter(edit self, corners: [u32; 3], edit rng: random.Rng) {
  at = 3 * rng.below(@indices.size / 3 + 1)
  first = rng.below(3)
  for k in 0..3 { @indices.insert(at + k, corners[(first + k) % 3]) }
}

// Two faces whose normals differ by 16.26 degrees. The texture is mirrored at their ridge.
pub fn roof() -> Model {
  Model {
    vertices: [[0, 0, 0, 0, 0], [1, 0, 0, 1, 0], [0, 1, 0, 0, 1], [0, -0.96, -0.28, 0, 1]],
    indices: [0, 1, 2, 1, 0, 3],
  }
}

pub const roof_normals: List<Vec3<F64>> = [vec3(0, 0, 1), vec3(0, -0.28, 0.96)]
pub const ridge_normal: Vec3<F64> = vec3(0, -0.141421, 0.989949)

// Three faces around the origin, at right angles to each other.
pub fn cube_corner() -> Model {
  Model {
    vertices: [[0, 0, 0, 0, 0], [1, 0, 0, 0, 0], [0, 1, 0, 0, 0], [0, 0, 1, 0, 0]],
    indices: [0, 2, 1, 0, 1, 3, 0, 3, 2],
  }
}

// A cube around the origin, with a vertex for each of its eight points. A vertex's bits say which
// of x, y and z are 1 and not -1.
pub fn cube() -> Model {
  quads: List<[u32; 4]> = [
    [0, 4, 6, 2],
    [1, 3, 7, 5],
    [0, 1, 5, 4],
    [2, 6, 7, 3],
    [0, 2, 3, 1],
    [4, 5, 7, 6],
  ]
  Model {
    vertices: List.filled_by(8, bits => [sign(bits & 1), sign(bits & 2), sign(bits & 4), 0, 0]),
    indices: quads.flat_map(([a, b, c, d]) => [a, b, c, a, c, d]),
  }
}

// Which way each side of the cube faces, in the order of its triangles.
pub const cube_normals: List<Vec3<F64>> = [
  vec3(-1, 0, 0),
  vec3(1, 0, 0),
  vec3(0, -1, 0),
  vec3(0, 1, 0),
  vec3(0, 0, -1),
  vec3(0, 0, 1),
]

fn sign(bit: Int) -> F32 {
  if bit == 0 { -1 } else { 1 }
}

// The wall of a column around the z axis. Its texture wraps once, so the first two vertices are
// repeated at the end.
pub fn column(sides: Size) -> Model {
  var model = Model { vertices: [], indices: [] }
  for step in 0..=sides {
    turn = F32(step % sides) / F32(sides) * F32(tau)
    u = F32(step) / F32(sides)
    model.vertices.extend([[turn.cos(), turn.sin(), 0, u, 0], [turn.cos(), turn.sin(), 1, u, 1]])
  }

  for step in 0..sides {
    first = u32(2 * step)
    model.indices.extend([first, first + 2, first + 3, first, first + 3, first + 1])
  }

  model
}

// Adds a back to each triangle, which uses the same vertices.
pub fn Model.two_sided(self) -> Model { Model { ..self, indices: @indices + @indices.reversed() } }

// Four squares around the origin, whose texture is mirrored across both axes. It bulges toward +z.
pub fn mirrored_tiles(bulge: F32) -> Model {
  var model = Model { vertices: [], indices: [] }
  for y in [F32(-1), 0, 1] {
    for x in [F32(-1), 0, 1] {
      model.vertices.push([x, y, -bulge * x.abs(), x.abs(), y.abs()])
    }
  }

  for first in [u32(0), 1, 3, 4] {
    model.indices.extend([first, first + 1, first + 4, first, first + 4, first + 3])
  }

  model
}
