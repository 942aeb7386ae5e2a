// Describes the caller's interleaved vertices, and reads their fields.

import vectors { Vec2, Vec3, vec2, vec3 }

// Where each field is in a vertex, in bytes from its start. Fields are 32-bit floats, and needn't
// be aligned. A vertex may hold anything else in its other bytes.
pub data Layout {
  // The size of a whole vertex.
  stride: u32,
  // Three floats, which are read.
  position: u32,
  // Three floats, which are written.
  normal: u32,
  // Leave this out for a model that has no texture coordinates or needs no tangents.
  texture: TextureLayout?,
}

pub data TextureLayout {
  // Two floats, which are read.
  uv: u32,
  // Four floats, which are written: the direction in which u grows, and then w, which is 1 or -1.
  // v grows toward w * cross(normal, tangent).
  tangent: u32,
}

// The bytes of a vertex that one field takes up.
data Span { start: Int, end: Int }

fn floats(start: u32, count: u8) -> Span { Span { start, end: Int(start) + 4 * Int(count) } }

fn Span.is_apart_from(self, other: Span) -> Bool { @end <= other.start or other.end <= @start }

// Whether a byte is in the vertex if any field has it, and in just one field if it's written.
spec fn is_sound_at(layout: Layout, at: Int) -> Bool {
  var reads = Int(layout.position <= at < layout.position + 12)
  var writes = Int(layout.normal <= at < layout.normal + 12)
  if layout.texture is some(texture) {
    reads += Int(texture.uv <= at < texture.uv + 8)
    writes += Int(texture.tangent <= at < texture.tangent + 16)
  }

  (reads + writes == 0 or at < layout.stride) and (writes == 0 or reads + writes == 1)
}

// Whether every field is inside the vertex, and writing one can't change another.
pub fn Layout.is_valid(self) -> Bool {
  claim result == every at: Int { is_sound_at(self, at) }

  // If any byte is at fault, so is the last byte of some field.
  prove if every at: Int { is_sound_at(self, at) } {
    is_sound_at(self, @position + 11)
      and is_sound_at(self, @normal + 11)
      and if @texture is some(fields) {
        is_sound_at(self, fields.uv + 7) and is_sound_at(self, fields.tangent + 15)
      } else {
        true
      }
  }

  position = floats(@position, 3)
  normal = floats(@normal, 3)
  if position.end > @stride or normal.end > @stride { return false }
  if not normal.is_apart_from(position) { return false }

  texture = @texture else return true
  uv = floats(texture.uv, 2)
  tangent = floats(texture.tangent, 4)
  uv.end <= @stride
    and tangent.end <= @stride
    and normal.is_apart_from(uv)
    and tangent.is_apart_from(position)
    and tangent.is_apart_from(normal)
    and tangent.is_apart_from(uv)
}

// How many whole vertices a buffer has room for.
pub fn Layout.capacity(self, vertices: [u8]) -> Size {
  require @stride > 0

  vertices.size / @stride
}

// The float that a little-endian caller keeps in these four bytes.
spec fn float_at(bytes: [u8], at: Int) -> F32 {
  require 0 <= at, at + 4 <= bytes.size

  F32.from_bits(
    u32(bytes[at] + 0x100 * bytes[at + 1] + 0x1_0000 * bytes[at + 2] + 0x100_0000 * bytes[at + 3])
  )
}

pub fn load_vec2(bytes: [u8], at: Size) -> Vec2<F32> {
  require at + 8 <= bytes.size

  claim identical(result, vec2(float_at(bytes, at), float_at(bytes, at + 4)))

  vec2(load_float(bytes, at), load_float(bytes, at + 4))
}

pub fn load_vec3(bytes: [u8], at: Size) -> Vec3<F32> {
  require at + 12 <= bytes.size

  claim identical(
    result,
    vec3(float_at(bytes, at), float_at(bytes, at + 4), float_at(bytes, at + 8)),
  )

  vec3(load_float(bytes, at), load_float(bytes, at + 4), load_float(bytes, at + 8))
}

pub fn load_float(bytes: [u8], at: Size) -> F32 {
  require at + 4 <= bytes.size

  claim identical(result, float_at(bytes, at))

  F32.from_bits(bytes.load_le32(at))
}
