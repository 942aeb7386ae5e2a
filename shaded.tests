// Shades a sample model, and reads the result as a viewer would.

import vectors { Vec3 }
import ./creases { Layout, shade }
import ./src/layout as layouts { load_float, load_vec3 }
import ./src/samples { Model, color_at, stride, textured }

pub data Shaded { bytes: List<u8>, vertex_count: Size, indices: List<u32> }

// Shades the model in a buffer that has room for every corner to be copied.
pub fn shaded(model: Model, degrees: F32, layout: Layout = textured) -> Shaded {
  var bytes = model.bytes(spare: model.indices.size), indices = copy model.indices
  vertex_count = shade(edit bytes, model.vertices.size, layout, edit indices, degrees)
  Shaded { bytes, vertex_count, indices }
}

pub fn Shaded.vertex_at(self, corner: Size) -> [u8] { @bytes.chunk(@indices[corner], stride) }

pub fn Shaded.position(self, corner: Size) -> Vec3<F64> {
  load_vec3(@vertex_at(corner), 0).to_f64()
}

pub fn Shaded.normal(self, corner: Size) -> Vec3<F64> { load_vec3(@vertex_at(corner), 12).to_f64() }

pub fn Shaded.tangent(self, corner: Size) -> Vec3<F64> {
  load_vec3(@vertex_at(corner), 32).to_f64()
}

pub fn Shaded.handedness(self, corner: Size) -> F32 { load_float(@vertex_at(corner), 44) }

pub fn Shaded.color(self, corner: Size) -> u32 { @vertex_at(corner).load_le32(color_at) }

// Whether two directions are the same, apart from rounding to F32.
pub fn is_close(a: Vec3<F64>, b: Vec3<F64>) -> Bool { (a - b).length() < 1e-6 }
