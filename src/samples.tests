// Models for the tests, and the buffers that a viewer would keep them in.

import ./layout { Layout, TextureLayout }
import ./mesh { Mesh }

// A vertex is a position, a normal, texture coordinates, a tangent and a color.
pub const stride = 52
pub const color_at = 48

pub const textured = Layout {
  stride,
  position: 0,
  normal: 12,
  texture: TextureLayout { uv: 24, tangent: 32 },
}

pub const untextured = Layout { ..textured, texture: none }

// Each vertex is x, y, z, u and v.
pub data Model { vertices: List<[F32; 5]>, indices: List<u32> }

// Returns the vertices, and then room for `spare` more. Each vertex has its own number as its
// color, and the bytes that hold nothing yet read as NaNs.
pub fn Model.bytes(self, spare: Size = 0) -> List<u8> {
  var bytes = List.filled((@vertices.size + spare) * stride, u8(0xff))
  for number, [x, y, z, u, v] in @vertices {
    for (at, value) in [(0, x), (4, y), (8, z), (24, u), (28, v)] {
      bytes.store_le32(number * stride + at, value.bits())
    }

    bytes.store_le32(number * stride + color_at, u32(number))
  }

  bytes
}

pub fn Model.mesh(self, layout: Layout = textured) -> Mesh {
  Mesh.read(@bytes(), @vertices.size, layout, @indices)
}

// A unit square that faces +z, whose texture coordinates are its x and y.
pub fn square() -> Model {
  Model {
    vertices: [[0, 0, 0, 0, 0], [1, 0, 0, 1, 0], [1, 1, 0, 1, 1], [0, 1, 0, 0, 1]],
    indices: [0, 1, 2, 0, 2, 3],
  }
}

// The same triangles with a vertex for each corner, as in an STL file.
pub fn Model.unshared(self) -> Model {
  Model {
    vertices: @indices.map(index => @vertices[index]),
    indices: List.filled_by(@indices.size, corner => u32(corner)),
  }
}
