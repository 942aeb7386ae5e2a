// Rules about more than one call.

import ./creases { Layout, SmoothingGroups, shade_with_groups }

// Whatever count of vertices one call returns or asks for, a call on the same mesh in any other
// buffer returns that count if it has the room, and asks for that count if it hasn't.
pub fn capacity_is_exact(
  edit first: [u8],
  edit second: [u8],
  vertex_count: Size,
  layout: Layout,
  indices: [u32],
  crease_degrees: F32,
  groups: SmoothingGroups,
) -> Bool {
  spec used = vertex_count * layout.stride
  proved require used <= first.size and used <= second.size and first[..used] == second[..used]

  claim result

  var first_indices = copy indices, second_indices = copy indices
  needed = shade_with_groups(
    edit first,
    vertex_count,
    layout,
    edit first_indices,
    crease_degrees,
    groups,
  ) catch problem {
    :needs_capacity(count) = problem else return true
    count
  }

  has_room = needed <= second.size / layout.stride
  count = shade_with_groups(
    edit second,
    vertex_count,
    layout,
    edit second_indices,
    crease_degrees,
    groups,
  ) catch problem {
    return not has_room and problem == :needs_capacity(needed)
  }

  has_room and count == needed
}
