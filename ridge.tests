// The two answers that the sample roof's ridge can get, for tests of what decides between them.

import ./creases { SmoothingGroups }
import ./shaded { Buffers, Width, is_close }
import ./src/samples { ridge_normal, roof, roof_normals, untextured }

pub fn expect_joined(degrees: F32, groups: SmoothingGroups, width: Width = :bits32) {
  actual = settled_roof(degrees, groups, width)
  expect actual.vertex_count == 4 and actual.indices == roof().indices
  for corner in 0..2 { expect is_close(actual.normal(corner), ridge_normal) }
}

pub fn expect_split(degrees: F32, groups: SmoothingGroups, width: Width = :bits32) {
  actual = settled_roof(degrees, groups, width)
  expect actual.vertex_count == 6 and actual.indices == [0, 1, 2, 4, 5, 3]
  for corner in 0..6 {
    expect is_close(actual.normal(corner), roof_normals[corner / 3])
  }
}

// Shades the roof with just the room that a split needs, or with more, and checks that a second
// call changes nothing.
fn settled_roof(degrees: F32, groups: SmoothingGroups, width: Width) -> Buffers {
  actual = Buffers.of(roof(), spare: each(2, 6), layout: untextured).shaded(degrees, groups, width)
  expect actual.shaded(degrees, groups, width) == actual
  actual
}
