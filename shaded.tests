// Shades a sample model, and reads the result as a viewer would.

import vectors { Vec3 }
import ./creases {
  Layout, SmoothingGroups, TextureLayout, shade, shade_u16_with_groups, shade_with_groups,
}
import ./src/layout as layouts { load_float, load_vec3 }
import ./src/samples { Model, textured, untextured }

pub data Shaded { bytes: List<u8>, vertex_count: Size, indices: List<u32>, layout: Layout }

// Shades the model in a buffer that has room for every corner to be copied.
pub fn shaded(model: Model, degrees: F32, layout: Layout = textured) -> Shaded {
  var bytes = model.bytes(model.indices.size, layout), indices = copy model.indices
  vertex_count = shade(edit bytes, model.vertices.size, layout, edit indices, degrees)
  Shaded { bytes, vertex_count, indices, layout }
}

pub fn shaded_with(
  model: Model,
  degrees: F32,
  groups: SmoothingGroups,
  layout: Layout = textured,
) -> Shaded {
  var bytes = model.bytes(model.indices.size, layout), indices = copy model.indices
  vertex_count =
    shade_with_groups(edit bytes, model.vertices.size, layout, edit indices, degrees, groups)
  Shaded { bytes, vertex_count, indices, layout }
}

// Runs the rest of the test with the values as numbers, and again with them as masks.
pub fn each_kind(values: [u32]) -> SmoothingGroups {
  if each(true, false) { :numbers(values) } else { :masks(values) }
}

pub fn Shaded.again(self, degrees: F32, groups: SmoothingGroups) -> Shaded {
  var bytes = copy @bytes, indices = copy @indices
  vertex_count =
    shade_with_groups(edit bytes, @vertex_count, @layout, edit indices, degrees, groups)
  Shaded { bytes, vertex_count, indices, layout: @layout }
}

// The buffers before a call.
pub fn unshaded(model: Model, spare: Size, layout: Layout = untextured) -> Shaded {
  bytes = model.bytes(spare, layout)
  Shaded { bytes, vertex_count: model.vertices.size, indices: model.indices, layout }
}

// Makes a call with the indices in 16 bits, and checks that a refusal changes nothing.
pub fn shaded_u16(before: Shaded, degrees: F32, groups: SmoothingGroups = :no_list) -> Shaded {
  given = before.indices.map(index => u16(index))
  var bytes = copy before.bytes, indices = copy given
  vertex_count = shade_u16_with_groups(
    edit bytes,
    before.vertex_count,
    before.layout,
    edit indices,
    degrees,
    groups,
  ) catch problem {
    expect bytes == before.bytes and indices == given
    fail problem
  }

  Shaded { bytes, vertex_count, indices: indices.map(index => u32(index)), layout: before.layout }
}

pub fn Shaded.vertex_at(self, corner: Size) -> [u8] {
  @bytes.chunk(@indices[corner], @layout.stride)
}

pub fn Shaded.position(self, corner: Size) -> Vec3<F64> {
  load_vec3(@vertex_at(corner), @layout.position).to_f64()
}

pub fn Shaded.normal(self, corner: Size) -> Vec3<F64> {
  load_vec3(@vertex_at(corner), @layout.normal).to_f64()
}

pub fn Shaded.tangent(self, corner: Size) -> Vec3<F64> {
  load_vec3(@vertex_at(corner), @texture().tangent).to_f64()
}

pub fn Shaded.handedness(self, corner: Size) -> F32 {
  load_float(@vertex_at(corner), @texture().tangent + 12)
}

pub fn Shaded.color(self, corner: Size) -> u32 { @vertex_at(corner).load_le32(@layout.stride - 4) }

fn Shaded.texture(self) -> TextureLayout { @layout.texture else panic("the layout has a texture") }

// Whether two directions are the same, apart from rounding to F32.
pub fn is_close(a: Vec3<F64>, b: Vec3<F64>) -> Bool { (a - b).length() < 1e-6 }
