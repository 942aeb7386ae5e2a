// Makes the planned changes to the caller's vertices.

import vectors { Vec3, Vec4 }
import ./layout { Layout }

// What's written to a vertex.
pub data Frame { normal: Vec3<F32>, tangent: Vec4<F32> }

pub fn append_copies(edit vertices: [u8], vertex_count: Size, layout: Layout, sources: [u32]) {
  stride = Int(layout.stride)
  for vertex in vertex_count..sources.size {
    vertices.copy_items(sources[vertex] * stride, vertex * stride, stride)
  }
}

pub fn store_frames(edit vertices: [u8], layout: Layout, frames: [Frame?]) {
  for vertex, maybe_frame in frames {
    frame = maybe_frame else continue
    store_frame(edit vertices.chunk(vertex, layout.stride), layout, frame)
  }
}

fn store_frame(edit vertex: [u8], layout: Layout, frame: Frame) {
  Frame { normal, tangent } = frame
  store_floats(edit vertex, layout.normal, [normal.x, normal.y, normal.z])
  if layout.texture is some(texture) {
    store_floats(edit vertex, texture.tangent, [tangent.x, tangent.y, tangent.z, tangent.w])
  }
}

inline fn store_floats(edit bytes: [u8], at: Size, numbers: [F32]) {
  require at + 4 * numbers.size <= bytes.size

  for k, number in numbers { bytes.store_le32(at + 4 * k, number.bits()) }
}
