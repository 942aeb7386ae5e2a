// Rules about more than one call, and about what smoothing groups must never do.

import ./creases {
  Layout, Problem, SmoothingGroups, shade, shade_u16, shade_u16_with_groups, shade_with_groups,
}
import ./src/path_lemmas { carries_along }
import ./src/rules { Link, is_joined, is_linked }
import ./src/surface { Surface }

// Whatever count of vertices one call returns or asks for, a call on the same mesh in any other
// buffer returns that count if it has the room, and asks for that count if it hasn't.
pub fn capacity_is_exact(
  edit first: [u8],
  edit second: [u8],
  vertex_count: Size,
  layout: Layout,
  indices: [u32],
  crease_degrees: F32,
  groups: SmoothingGroups,
) -> Bool {
  spec used = vertex_count * layout.stride
  proved require used <= first.size and used <= second.size and first[..used] == second[..used]

  claim result

  var first_indices = copy indices, second_indices = copy indices
  needed = shade_with_groups(
    edit first,
    vertex_count,
    layout,
    edit first_indices,
    crease_degrees,
    groups,
  ) catch problem {
    :needs_capacity(count) = problem else return true
    count
  }

  has_room = needed <= second.size / layout.stride
  count = shade_with_groups(
    edit second,
    vertex_count,
    layout,
    edit second_indices,
    crease_degrees,
    groups,
  ) catch problem {
    return not has_room and problem == :needs_capacity(needed)
  }

  has_room and count == needed
}

// `shade` gives the same answer and buffers as a call with no list, so that one's claims cover it.
pub fn shade_is_a_call_with_no_list(
  vertices: [u8],
  vertex_count: Int,
  layout: Layout,
  indices: [u32],
  crease_degrees: F32,
) -> Bool {
  claim result

  var first = copy vertices, first_indices = copy indices, first_problem: Problem? = none
  first_count = shade(
    edit first,
    vertex_count,
    layout,
    edit first_indices,
    crease_degrees,
  ) catch problem {
    first_problem = problem
    0
  }

  var second = copy vertices, second_indices = copy indices, second_problem: Problem? = none
  second_count = shade_with_groups(
    edit second,
    vertex_count,
    layout,
    edit second_indices,
    crease_degrees,
    :no_list,
  ) catch problem {
    second_problem = problem
    0
  }

  first_count == second_count
    and first_problem == second_problem
    and first == second
    and first_indices == second_indices
}

// The same goes for `shade_u16`.
pub fn shade_u16_is_a_call_with_no_list(
  vertices: [u8],
  vertex_count: Int,
  layout: Layout,
  indices: [u16],
  crease_degrees: F32,
) -> Bool {
  claim result

  var first = copy vertices, first_indices = copy indices, first_problem: Problem? = none
  first_count = shade_u16(
    edit first,
    vertex_count,
    layout,
    edit first_indices,
    crease_degrees,
  ) catch problem {
    first_problem = problem
    0
  }

  var second = copy vertices, second_indices = copy indices, second_problem: Problem? = none
  second_count = shade_u16_with_groups(
    edit second,
    vertex_count,
    layout,
    edit second_indices,
    crease_degrees,
    :no_list,
  ) catch problem {
    second_problem = problem
    0
  }

  first_count == second_count
    and first_problem == second_problem
    and first == second
    and first_indices == second_indices
}

// 16-bit indices get the answer and the buffers that 32-bit ones do, so that call's claims cover
// them. The one exception is a mesh that needs a copy after vertex 65535, which is always refused.
pub fn width_changes_nothing(
  vertices: [u8],
  vertex_count: Int,
  layout: Layout,
  indices: [u16],
  crease_degrees: F32,
  groups: SmoothingGroups,
) -> Bool {
  claim result

  var wide = copy vertices, wide_problem: Problem? = none
  var wide_indices = indices.map(index => u32(index))
  wide_count = shade_with_groups(
    edit wide,
    vertex_count,
    layout,
    edit wide_indices,
    crease_degrees,
    groups,
  ) catch problem {
    wide_problem = problem
    0
  }

  var narrow = copy vertices, narrow_indices = copy indices, narrow_problem: Problem? = none
  narrow_count = shade_u16_with_groups(
    edit narrow,
    vertex_count,
    layout,
    edit narrow_indices,
    crease_degrees,
    groups,
  ) catch problem {
    narrow_problem = problem
    0
  }

  needed = if wide_problem is some(:needs_capacity(count)) { count } else { wide_count }
  if needed > max(vertex_count, 65536) { return narrow_problem is some(:too_large_for_u16) }

  // The calls end in the same way, and so they write the same things. Without these steps the
  // search takes minutes, or gets stuck.
  proof {
    prove (narrow_problem is none) == (wide_problem is none)
    prove narrow_count == wide_count
    prove narrow_problem == wide_problem
    prove narrow_indices.map(index => u32(index)) == wide_indices
    prove narrow == wide
  }

  narrow_count == wide_count
    and narrow_problem == wide_problem
    and narrow == wide
    and narrow_indices.map(index => u32(index)) == wide_indices
}

// A face only bends those that it's joined to, so the next two say which creases are always kept.
// No chain of faces joins two that have different numbers, at any angle.
pub proof fn numbers_stay_apart(surface: Surface, values: [u32], link: Link, a: Size, b: Size) {
  require surface.groups is :numbers(given) and given == values
  require a / 3 < values.size, b / 3 < values.size, is_joined(surface, link, :any_edges, a, b)

  claim values[a / 3] == values[b / 3]

  carries_along(surface, link, :any_edges, corner => Int(values.get(corner / 3) else 0), a, b)
}

// If some faces have no bit in common with any of the rest, no chain joins them to the rest. Flat
// faces are one such part.
pub proof fn masks_stay_apart(
  surface: Surface,
  values: [u32],
  is_in_part: [Bool],
  link: Link,
  a: Size,
  b: Size,
) {
  require surface.groups is :masks(given) and given == values, is_in_part.size == values.size
  require every i in 0..values.size {
    every j in 0..values.size {
      if is_in_part[i] != is_in_part[j] { (values[i] & values[j]) == 0 and values[i] != values[j] }
    }
  }

  require a / 3 < values.size, b / 3 < values.size, is_joined(surface, link, :any_edges, a, b)

  claim is_in_part[a / 3] == is_in_part[b / 3]

  carries_along(
    surface,
    link,
    :any_edges,
    corner => Int(is_in_part.get(corner / 3) else false),
    a,
    b,
  )
}

// One value for every triangle, other than 0, makes just the same edges smooth as no list does.
pub proof fn one_value_is_like_no_list(
  grouped: Surface,
  plain: Surface,
  value: u32,
  link: Link,
  a: Int,
  b: Int,
) {
  require identical(grouped.mesh, plain.mesh), identical(grouped.faces, plain.faces)
  require identical(grouped.angle, plain.angle), plain.groups is :no_list, value != 0
  require grouped.groups is :numbers(values) | :masks(values)
    and every each in values { each == value }

  claim is_linked(grouped, link, a, b) == is_linked(plain, link, a, b)
}
