// Checks the caller's buffers, and unpacks the geometry in them.
//
// A *corner* is a position in the list of indices, so triangle t has corners 3t, 3t + 1 and 3t + 2.

import vectors { Vec2, Vec3 }
import ./layout { Layout, load_vec2, load_vec3 }
import ./problem { Problem }

pub type Mesh {
  pub readonly indices: [u32],
  pub readonly positions: List<Vec3<F32>>,
  // This is empty if the layout has no texture.
  pub readonly uvs: List<Vec2<F32>>,
}
  claim @indices.size % 3 == 0 and @positions.size + @indices.size < 1 << 32
  claim @uvs.is_empty() or @uvs.size == @positions.size
  claim every index in @indices { index < @positions.size }
  claim every index in @indices {
    @positions[index].is_finite() and (@uvs.is_empty() or @uvs[index].is_finite())
  }

// Returns the buffer without its spare capacity. A mesh is read from this, so how much room there
// is can't affect how much is needed.
pub fn used_part(vertices: [u8], vertex_count: Int, layout: Layout) -> [u8] fails Problem {
  from vertices
  claim succeeds == (layout.is_valid() and 0 <= vertex_count * layout.stride <= vertices.size)
  claim if succeeds { result == vertices[..vertex_count * layout.stride] }

  if not layout.is_valid() { fail :bad_layout }
  if not 0 <= vertex_count <= layout.capacity(vertices) { fail :bad_vertex_count }
  vertices[..vertex_count * layout.stride]
}

// Whether the mesh has just these vertices' positions and texture coordinates.
pub spec fn Mesh.is_unpacked_from(self, vertices: [u8], layout: Layout) -> Bool {
  require layout.is_valid()

  count = vertices.size / layout.stride
  @positions.size == count
    and @uvs.size == (if layout.texture is none { 0 } else { count })
    and every vertex in 0..count {
      bytes = vertices.chunk(vertex, layout.stride)
      identical(@positions[vertex], load_vec3(bytes, layout.position))
        and if layout.texture is some(texture) {
          identical(@uvs[vertex], load_vec2(bytes, texture.uv))
        } else {
          true
        }
    }
}

pub fn Mesh.read(vertices: [u8], layout: Layout, indices: [u32]) -> Mesh fails Problem {
  from indices
  require layout.is_valid()

  spec count = vertices.size / layout.stride
  claim if succeeds {
    result.is_unpacked_from(vertices, layout) and result.indices == indices
  }

  // Every mesh that's well formed is accepted, and no other.
  claim succeeds
    == (indices.size % 3 == 0 and count + indices.size < 1 << 32 and every index in indices {
      index < count and is_finite(vertices.chunk(index, layout.stride), layout)
    })

  vertex_count = layout.capacity(vertices)
  check_counts(vertex_count, indices.size)
  if indices.find_where(index => index >= vertex_count) is some(at) { fail :bad_index(at) }

  positions = List.filled_by(
    vertex_count,
    vertex => load_vec3(vertices.chunk(vertex, layout.stride), layout.position),
  )
  uvs = match layout.texture {
    some(texture) => List.filled_by(
      vertex_count,
      vertex => load_vec2(vertices.chunk(vertex, layout.stride), texture.uv),
    )
    none => []
  }

  for vertex in indices {
    has_finite_uv = uvs.is_empty() or uvs[vertex].is_finite()
    if not (positions[vertex].is_finite() and has_finite_uv) { fail :not_finite(vertex) }
  }

  Mesh { indices, positions, uvs }
}

pub spec fn is_finite(vertex: [u8], layout: Layout) -> Bool {
  load_vec3(vertex, layout.position).is_finite()
    and if layout.texture is some(texture) {
      load_vec2(vertex, texture.uv).is_finite()
    } else {
      true
    }
}

// Refuses a mesh whose counts are wrong, whatever its buffers hold.
pub fn check_counts(vertex_count: Size, corner_count: Size) fails Problem {
  if corner_count % 3 != 0 { fail :partial_triangle }
  if not can_number(vertex_count, corner_count) { fail :too_large }
}

// Whether 32-bit indices would be enough even if every corner needed a copy. The largest index is
// never used, since graphics APIs reserve it for restarting a strip.
fn can_number(vertex_count: Size, corner_count: Size) -> Bool {
  vertex_count + corner_count <= u32.max_value()
}

pub fn Mesh.triangle_count(self) -> Size { @indices.size / 3 }

pub fn Mesh.position_at(self, corner: Size) -> Vec3<F64> { @positions[@indices[corner]].to_f64() }

pub fn Mesh.triangle(self, number: Size) -> [Vec3<F64>; 3] {
  [@position_at(3 * number), @position_at(3 * number + 1), @position_at(3 * number + 2)]
}

pub fn Mesh.has_texture(self) -> Bool { not @uvs.is_empty() }

pub fn Mesh.uv_at(self, corner: Size) -> Vec2<F64> { @uvs[@indices[corner]].to_f64() }

pub fn Mesh.uv_triangle(self, number: Size) -> [Vec2<F64>; 3] {
  [@uv_at(3 * number), @uv_at(3 * number + 1), @uv_at(3 * number + 2)]
}

// The corner that follows this one around its triangle.
pub fn next_corner(corner: u32) -> u32 {
  require corner < u32.max_value()

  claim never panics

  if corner % 3 == 2 { corner - 2 } else { corner + 1 }
}
