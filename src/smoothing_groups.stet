// The caller's say in where the creases are.

// A list has one value for each triangle, in order. A value of 0 means that the face is flat.
pub type SmoothingGroups =
  // The crease angle alone decides.
  | no_list
  // As in OBJ files, two faces share a group if their values are equal and not 0.
  | numbers([u32])
  // As in 3DS and FBX files, each bit is a group, and two faces share one if it's set in both.
  | masks([u32])

pub fn SmoothingGroups.fits(self, triangle_count: Size) -> Bool {
  match self {
    :no_list => true
    :numbers(values) | :masks(values) => values.size == triangle_count
  }
}

// Where a face stands among the groups, in a form that's the same for every kind of list. The
// groups let two faces be joined just if they're of one family and have a bit in common.
pub data Membership { family: u32, bits: u32 }

pub const flat_family: u32 = 0

pub inline fn membership(groups: SmoothingGroups, triangle: Size) -> Membership {
  match groups {
    :no_list => Membership { family: 1, bits: 1 }
    :numbers(values) => Membership { family: values[triangle], bits: 1 }
    :masks(values) if values[triangle] == 0 => Membership { family: flat_family, bits: 1 }
    :masks(values) => Membership { family: 1, bits: values[triangle] }
  }
}
