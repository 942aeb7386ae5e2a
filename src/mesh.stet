// Checks the caller's buffers, and unpacks the geometry in them.
//
// A *corner* is a position in the list of indices, so triangle t has corners 3t, 3t + 1 and 3t + 2.

import vectors { Vec2, Vec3 }
import ./layout { Layout, load_vec2, load_vec3 }
import ./problem { Problem }

pub type Mesh {
  pub readonly indices: [u32],
  pub readonly positions: List<Vec3<F32>>,
  // This is empty if the layout has no texture.
  pub readonly uvs: List<Vec2<F32>>,
}
  claim every index in @indices { index < @positions.size }

pub fn Mesh.read(vertices: [u8], vertex_count: Int, layout: Layout, indices: [u32]) -> Mesh
    fails Problem {
  from indices
  claim if succeeds {
    layout.is_valid()
      and result.positions.size == vertex_count
      and result.indices == indices
      and vertex_count * layout.stride <= vertices.size
  }

  if not layout.is_valid() { fail :bad_layout }
  if not 0 <= vertex_count <= layout.capacity(vertices) { fail :bad_vertex_count }
  if indices.size % 3 != 0 { fail :partial_triangle }
  if not can_number(vertex_count, indices.size) { fail :too_large }
  if indices.find_where(index => index >= vertex_count) is some(at) { fail :bad_index(at) }

  positions = List.filled_by(
    vertex_count,
    vertex => load_vec3(vertices.chunk(vertex, layout.stride), layout.position),
  )
  uvs = match layout.texture {
    some(texture) => List.filled_by(
      vertex_count,
      vertex => load_vec2(vertices.chunk(vertex, layout.stride), texture.uv),
    )
    none => []
  }

  for vertex in indices {
    is_finite = positions[vertex].is_finite() and (uvs.is_empty() or uvs[vertex].is_finite())
    if not is_finite { fail :not_finite(vertex) }
  }

  Mesh { indices, positions, uvs }
}

// Whether 32-bit indices would be enough even if every corner needed a copy. The largest index is
// never used, since graphics APIs reserve it for restarting a strip.
fn can_number(vertex_count: Size, corner_count: Size) -> Bool {
  vertex_count + corner_count <= u32.max_value()
}

pub fn Mesh.triangle_count(self) -> Size { @indices.size / 3 }

pub fn Mesh.position_at(self, corner: Size) -> Vec3<F64> { @positions[@indices[corner]].to_f64() }

pub fn Mesh.triangle(self, number: Size) -> [Vec3<F64>; 3] {
  [@position_at(3 * number), @position_at(3 * number + 1), @position_at(3 * number + 2)]
}

pub fn Mesh.has_texture(self) -> Bool { not @uvs.is_empty() }

pub fn Mesh.uv_at(self, corner: Size) -> Vec2<F64> { @uvs[@indices[corner]].to_f64() }

pub fn Mesh.uv_triangle(self, number: Size) -> [Vec2<F64>; 3] {
  [@uv_at(3 * number), @uv_at(3 * number + 1), @uv_at(3 * number + 2)]
}

// The corner that follows this one around its triangle.
pub fn next_corner(corner: u32) -> u32 {
  if corner % 3 == 2 { corner - 2 } else { corner + 1 }
}
