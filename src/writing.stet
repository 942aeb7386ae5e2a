// Makes the planned changes to the caller's vertices.

import vectors { Vec3, Vec4 }
import ./layout { Layout, load_float, load_vec3 }
import ./split { Split }

// What's written to a vertex.
pub data Frame { normal: Vec3<F32>, tangent: Vec4<F32> }

// Whether two vertices are the same, byte for byte, apart from their normals and tangents.
pub spec fn has_same_data(a: [u8], b: [u8], layout: Layout) -> Bool {
  a.size == b.size and every at in 0..a.size {
    a[at] == b[at]
      or layout.normal <= at < layout.normal + 12
      or (layout.texture is some(texture) and texture.tangent <= at < texture.tangent + 16)
  }
}

// Reads a vertex's frame as the caller would. Its tangent is zero if the layout has none.
pub spec fn frame_in(vertex: [u8], layout: Layout) -> Frame {
  opaque

  require layout.is_valid(), vertex.size == layout.stride

  Frame {
    normal: load_vec3(vertex, layout.normal),
    tangent: match layout.texture {
      some(texture) =>
        Vec4.of(load_vec3(vertex, texture.tangent), load_float(vertex, texture.tangent + 12))
      none => Vec4.zero()
    },
  }
}

pub spec fn holds_frame(vertex: [u8], layout: Layout, frame: Frame) -> Bool {
  require layout.is_valid(), vertex.size == layout.stride

  stored = frame_in(vertex, layout)
  identical(stored.normal, frame.normal)
    and (layout.texture is none or identical(stored.tangent, frame.tangent))
}

pub fn append_copies(edit vertices: [u8], split: Split, stride: u32) {
  require split.sources.size * stride <= vertices.size

  claim never allocates
  claim never panics
  claim every vertex in 0..split.sources.size {
    vertices.chunk(vertex, stride) == (old vertices).chunk(split.sources[vertex], stride)
  }

  claim vertices[split.sources.size * stride..] == (old vertices)[split.sources.size * stride..]

  sources = split.sources
  for vertex in split.own_count..sources.size {
    // Each vertex so far matches its source, since the caller's own are never overwritten.
    invariant every done in 0..vertex {
      vertices.chunk(done, stride) == (old vertices).chunk(sources[done], stride)
    }

    vertices.copy_items(Int(sources[vertex]) * stride, vertex * stride, stride)
  }
}

pub fn store_frames(edit vertices: [u8], layout: Layout, frames: [Frame?]) {
  require layout.is_valid(), frames.size * layout.stride <= vertices.size

  claim never allocates
  claim never panics
  claim every vertex in 0..frames.size {
    has_same_data(
      vertices.chunk(vertex, layout.stride),
      (old vertices).chunk(vertex, layout.stride),
      layout,
    )
  }

  claim every vertex, maybe_frame in frames {
    match maybe_frame {
      some(frame) => holds_frame(vertices.chunk(vertex, layout.stride), layout, frame)
      none => vertices.chunk(vertex, layout.stride) == (old vertices).chunk(vertex, layout.stride)
    }
  }

  claim vertices[frames.size * layout.stride..] == (old vertices)[frames.size * layout.stride..]

  for vertex, maybe_frame in frames {
    invariant vertices[vertex * layout.stride..] == (old vertices)[vertex * layout.stride..]

    frame = maybe_frame else continue
    store_frame(edit vertices.chunk(vertex, layout.stride), layout, frame)
  }
}

fn store_frame(edit vertex: [u8], layout: Layout, frame: Frame) {
  require layout.is_valid(), vertex.size == layout.stride

  claim has_same_data(vertex, old vertex, layout)
  claim holds_frame(vertex, layout, frame)

  Frame { normal, tangent } = frame
  store_floats(edit vertex, layout.normal, [normal.x, normal.y, normal.z])
  if layout.texture is some(texture) {
    store_floats(edit vertex, texture.tangent, [tangent.x, tangent.y, tangent.z, tangent.w])
  }
}

inline fn store_floats(edit bytes: [u8], at: Size, numbers: [F32]) {
  require at + 4 * numbers.size <= bytes.size

  claim every other in 0..bytes.size {
    at <= other < at + 4 * numbers.size or bytes[other] == (old bytes)[other]
  }

  claim every k, number in numbers { bytes.load_le32(at + 4 * k) == number.bits() }

  for k, number in numbers { bytes.store_le32(at + 4 * k, number.bits()) }
}
