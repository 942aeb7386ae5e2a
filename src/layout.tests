fn plain(stride: u32, position: u32, normal: u32) -> Layout {
  Layout { stride, position, normal, texture: none }
}

// The position is at 16 and the normal at 28, with room before and after them.
fn textured(uv: u32, tangent: u32) -> Layout {
  Layout { ..plain(64, 16, 28), texture: TextureLayout { uv, tangent } }
}

test "fields may be in any order, and needn't be aligned" {
  expect plain(24, 0, 12).is_valid()
  expect plain(24, 12, 0).is_valid()
  expect plain(27, 1, 15).is_valid()
  expect textured(56, 0).is_valid()
  expect textured(40, 48).is_valid()
}

test "fields that are only read may overlap" { expect textured(16, 0).is_valid() }

test "a field has to be inside its vertex" {
  expect not plain(0, 0, 0).is_valid()
  expect not plain(24, 13, 0).is_valid()
  expect not plain(24, 0, 13).is_valid()
  expect not plain(24, 0, u32.max_value()).is_valid()
  expect not textured(57, 0).is_valid()
  expect not textured(0, 49).is_valid()
}

test "a field that's written can't share a byte with another" {
  expect not plain(64, 0, 11).is_valid()
  expect not plain(64, 11, 0).is_valid()
  expect not textured(39, 0).is_valid()
  expect not textured(56, 1).is_valid()
  expect not textured(56, 39).is_valid()
  expect not textured(56, 41).is_valid()
  expect not textured(41, 48).is_valid()
}

test "part of a vertex adds no capacity" { expect plain(24, 0, 12).capacity([u8(0); 71]) == 2 }
