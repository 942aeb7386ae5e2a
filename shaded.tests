// Shades a sample model, and reads the result as a viewer would.

import vectors { Vec3 }
import ./creases {
  Layout, SmoothingGroups, TextureLayout, shade, shade_u16, shade_u16_with_groups,
  shade_with_groups,
}
import ./src/layout as layouts { load_float, load_vec3 }
import ./src/samples { Model, textured }

// What a caller holds, before or after a call.
pub data Buffers { bytes: List<u8>, vertex_count: Size, indices: List<u32>, layout: Layout }

// The size of the indices that a call is given.
pub type Width = bits32 | bits16

// The model before any call, with room for `spare` more vertices.
pub fn Buffers.of(model: Model, spare: Size, layout: Layout = textured) -> Buffers {
  bytes = model.bytes(spare, layout)
  Buffers { bytes, vertex_count: model.vertices.size, indices: model.indices, layout }
}

// Makes whichever of the four exported calls suits the groups and the width, and returns what it
// leaves. If the call is refused, this checks that it changed nothing.
pub fn Buffers.shaded(
  self,
  degrees: F32,
  groups: SmoothingGroups = :no_list,
  width: Width = :bits32,
) -> Buffers {
  var bytes = copy @bytes, wide = copy @indices, narrow = List<u16>()
  if width == :bits16 { narrow = @indices.map(index => u16(index)) }

  count = match (width, groups) {
    (:bits32, :no_list) => shade(edit bytes, @vertex_count, @layout, edit wide, degrees)
    (:bits16, :no_list) => shade_u16(edit bytes, @vertex_count, @layout, edit narrow, degrees)
    (:bits32, _) =>
      shade_with_groups(edit bytes, @vertex_count, @layout, edit wide, degrees, groups)
    (:bits16, _) =>
      shade_u16_with_groups(edit bytes, @vertex_count, @layout, edit narrow, degrees, groups)
  } catch problem {
    expect bytes == @bytes and indices_left(width, wide, narrow) == @indices
    fail problem
  }

  indices = indices_left(width, wide, narrow)
  Buffers { bytes, vertex_count: count, indices, layout: @layout }
}

fn indices_left(width: Width, wide: [u32], narrow: [u16]) -> List<u32> {
  if width == :bits16 { narrow.map(index => u32(index)) } else { copy wide }
}

// This is short for shading the model with room for every corner to be copied.
pub fn shaded(
  model: Model,
  degrees: F32,
  layout: Layout = textured,
  groups: SmoothingGroups = :no_list,
) -> Buffers {
  Buffers.of(model, spare: model.indices.size, layout: layout).shaded(degrees, groups)
}

// Runs the rest of the test with the values as numbers, and again with them as masks.
pub fn each_kind(values: [u32]) -> SmoothingGroups {
  if each(true, false) { :numbers(values) } else { :masks(values) }
}

pub fn Buffers.vertex_at(self, corner: Size) -> [u8] {
  @bytes.chunk(@indices[corner], @layout.stride)
}

pub fn Buffers.position(self, corner: Size) -> Vec3<F64> {
  load_vec3(@vertex_at(corner), @layout.position).to_f64()
}

pub fn Buffers.normal(self, corner: Size) -> Vec3<F64> {
  load_vec3(@vertex_at(corner), @layout.normal).to_f64()
}

pub fn Buffers.tangent(self, corner: Size) -> Vec3<F64> {
  load_vec3(@vertex_at(corner), @texture().tangent).to_f64()
}

pub fn Buffers.handedness(self, corner: Size) -> F32 {
  load_float(@vertex_at(corner), @texture().tangent + 12)
}

pub fn Buffers.color(self, corner: Size) -> u32 { @vertex_at(corner).load_le32(@layout.stride - 4) }

fn Buffers.texture(self) -> TextureLayout { @layout.texture else panic("the layout has a texture") }

// Whether two directions are the same, apart from rounding to F32.
pub fn is_close(a: Vec3<F64>, b: Vec3<F64>) -> Bool { (a - b).length() < 1e-6 }
