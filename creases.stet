// Computes normals and tangents for a triangle mesh, in the caller's own buffers.

pub module

import vectors { vec3 }
import ./src/frames { frames_of, normal_is_broken }
import ./src/layout as layouts
import ./src/mesh { Mesh, check_counts, used_part }
import ./src/plan { Plan }
import ./src/problem as problems
import ./src/results {
  averages_are_shared, has_averages, has_own_handedness, read_frames, shares_frames,
}
import ./src/rules { is_fewest, is_unseen, keeps_apart, leaves_unseen }
import ./src/smoothing_groups
import ./src/surface { CreaseAngle, Surface }
import ./src/writing { append_copies, frame_in, has_same_data, store_frames }

pub type Layout = layouts.Layout
pub type TextureLayout = layouts.TextureLayout
pub type Problem = problems.Problem
pub type SmoothingGroups = smoothing_groups.SmoothingGroups

// Writes a normal and a tangent to each vertex that a triangle uses, and returns the new count of
// vertices.
//
// `vertices` is the whole buffer: `vertex_count` vertices, and then the spare room for copies.
// `indices` has three for each triangle, counterclockwise from its front. An edge is sharp if its
// faces' normals differ by more than `crease_degrees`. If the call fails, neither buffer changes.
export fn shade(
  edit vertices: [u8],
  vertex_count: Int,
  layout: Layout,
  edit indices: [u32],
  crease_degrees: F32,
) -> Size fails Problem {
  claim never panics except [normal_is_broken]
  claim terminates

  shade_with_groups(edit vertices, vertex_count, layout, edit indices, crease_degrees, :no_list)
}

// Does the same as `shade`, but an edge is also sharp if its faces share no smoothing group. Two
// faces that both have the value 0 are judged as at a crease angle of 0.
export fn shade_with_groups(
  edit vertices: [u8],
  vertex_count: Int,
  layout: Layout,
  edit indices: [u32],
  crease_degrees: F32,
  groups: SmoothingGroups,
) -> Size fails Problem {
  spec stride = Int(layout.stride)

  // The call always ends, and only a normal that's zero or NaN could make it panic.
  claim never panics except [normal_is_broken]
  claim terminates

  // A call that's refused changes nothing.
  claim if fails { vertices == old vertices and indices == old indices }

  // Every corner keeps its place in the list, and its vertex's data.
  claim if succeeds {
    every corner in 0..indices.size {
      indices[corner] < result
        and has_same_data(
          vertices.chunk(indices[corner], stride),
          (old vertices).chunk((old indices)[corner], stride),
          layout,
        )
    }
  }

  // No layout that's accepted lets a normal or a tangent spoil a position.
  spec position = Int(layout.position)
  claim if succeeds {
    every corner in 0..indices.size {
      vertices.chunk(indices[corner], stride)[position..position + 12]
        == (old vertices).chunk((old indices)[corner], stride)[position..position + 12]
    }
  }

  // The caller's vertices stay where they are, and nothing after the last copy is written.
  claim if succeeds {
    vertex_count <= result
      and result * stride <= vertices.size
      and vertices[result * stride..] == (old vertices)[result * stride..]
      and every vertex in 0..vertex_count {
        has_same_data(vertices.chunk(vertex, stride), (old vertices).chunk(vertex, stride), layout)
      }
  }

  // Triangles with no area keep their indices, and corners only share a vertex if they're joined.
  spec given = surface_of(old vertices, vertex_count, layout, old indices, crease_degrees, groups)
  claim if succeeds { leaves_unseen(given, indices) }
  claim if succeeds { keeps_apart(given, :any_edges, indices, result) }

  // Each corner is given the average of the faces that are joined to it, and of no others.
  claim if succeeds { has_averages(given, read_frames(vertices, layout, indices)) }

  // Faces that are joined share a normal, and a tangent too if there's no seam between them.
  claim if succeeds { shares_frames(given, read_frames(vertices, layout, indices)) }

  // No face's texture is flipped by a neighbor's.
  claim if succeeds {
    has_own_handedness(given, read_frames(vertices, layout, indices))
  }

  // A vertex that's never seen still gets a normal, and one that isn't used at all is left alone.
  claim if succeeds {
    every vertex in indices {
      if is_unseen(given, indices, vertex) {
        frame_in(vertices.chunk(vertex, stride), layout).normal == vec3(0, 0, 1)
      }
    }
  }

  claim if succeeds {
    every vertex in 0..vertex_count {
      indices.has(u32(vertex))
        or vertices.chunk(vertex, stride) == (old vertices).chunk(vertex, stride)
    }
  }

  // Every copy is needed.
  claim if succeeds { is_fewest(given, result) }
  claim every needed: Size {
    if fails :needs_capacity(needed) { is_fewest(given, needed) }
  }

  // A sound mesh is shaded if its copies fit, and otherwise the caller is told how many it needs.
  claim if CreaseAngle.of(crease_degrees) is some(angle)
      and used_part(old vertices, vertex_count, layout) returns used
      and Mesh.read(used, layout, old indices) returns mesh
      and groups.fits(indices.size / 3) {
    needed = Plan.of(Surface.of(mesh, angle, groups)).split.vertex_count()
    if needed * stride <= vertices.size {
      succeeds and result == needed
    } else {
      fails :needs_capacity(needed)
    }
  } else {
    fails and not fails :needs_capacity(_)
  }

  // A list is only accepted if it has one value for each triangle, and only blamed if it hasn't.
  spec is_wrong_length =
    groups is :numbers(values) | :masks(values) and 3 * values.size != indices.size
  claim if is_wrong_length {
    fails and not fails :needs_capacity(_)
  } else {
    never fails :bad_group_count
  }

  surface = surface_of(vertices, vertex_count, layout, indices, crease_degrees, groups)
  plan = Plan.of(surface)
  write_vertices(edit vertices, layout, surface, plan)
  indices.copy_from(plan.split.indices)
  plan.split.vertex_count()
}

// Does the same as `shade`, with 16-bit indices. A mesh is refused if it needs a copy that they
// can't number.
export fn shade_u16(
  edit vertices: [u8],
  vertex_count: Int,
  layout: Layout,
  edit indices: [u16],
  crease_degrees: F32,
) -> Size fails Problem {
  claim never panics except [normal_is_broken]
  claim terminates

  shade_u16_with_groups(edit vertices, vertex_count, layout, edit indices, crease_degrees, :no_list)
}

// Does the same as `shade_with_groups`, with 16-bit indices. A mesh is refused if it needs a copy
// that they can't number.
export fn shade_u16_with_groups(
  edit vertices: [u8],
  vertex_count: Int,
  layout: Layout,
  edit indices: [u16],
  crease_degrees: F32,
  groups: SmoothingGroups,
) -> Size fails Problem {
  claim never panics except [normal_is_broken]
  claim terminates

  // A call that's refused changes nothing.
  claim if fails { vertices == old vertices and indices == old indices }

  // No index is cut short, so every corner keeps its vertex's data.
  spec stride = Int(layout.stride)
  claim if succeeds {
    every corner in 0..indices.size {
      indices[corner] < result
        and has_same_data(
          vertices.chunk(indices[corner], stride),
          (old vertices).chunk((old indices)[corner], stride),
          layout,
        )
    }
  }

  // These are `surface_of`'s first checks. Widening too many indices could use up the memory before
  // it refused them.
  if CreaseAngle.of(crease_degrees) is none { fail :bad_crease_angle }
  check_counts(layout.capacity(used_part(vertices, vertex_count, layout)), indices.size)

  wide = indices.map(index => u32(index))
  surface = surface_of(vertices, vertex_count, layout, wide, crease_degrees, groups)
  plan = Plan.of(surface)
  needed = plan.split.vertex_count()

  // No amount of room would help, so this comes before asking for any.
  has_copies = needed > vertex_count
  if has_copies and needed - 1 > u16.max_value() { fail :too_large_for_u16 }

  write_vertices(edit vertices, layout, surface, plan)
  for corner, index in plan.split.indices { indices[corner] = u16(index) }
  prove indices.map(index => u32(index)) == plan.split.indices
  needed
}

// Writes a plan's copies, normals and tangents if there's room, and otherwise changes nothing.
fn write_vertices(edit vertices: [u8], layout: Layout, surface: Surface, plan: Plan) fails Problem {
  proved require layout.is_valid(), plan.sharing.follows_rules(surface)
  proved require if surface.mesh.has_texture() { layout.texture is not none }

  spec stride = Int(layout.stride)
  needed = plan.split.vertex_count()
  if needed > layout.capacity(vertices) { fail :needs_capacity(needed) }
  frames = frames_of(plan, surface)

  // Nothing from here on fails or allocates, so even a lack of memory leaves the buffers alone.
  append_copies(edit vertices, plan.split, layout.stride)
  store_frames(edit vertices, layout, frames)
  prove every vertex, source in plan.split.sources {
    has_same_data(vertices.chunk(vertex, stride), (old vertices).chunk(source, stride), layout)
  }

  proof averages_are_shared(
    surface,
    plan.sharing,
    read_frames(vertices, layout, plan.split.indices),
  )
}

fn surface_of(
  vertices: [u8],
  vertex_count: Int,
  layout: Layout,
  indices: [u32],
  crease_degrees: F32,
  groups: SmoothingGroups,
) -> Surface fails Problem {
  from indices, groups

  // The claims above are about this surface, so it has to be the caller's.
  claim if succeeds {
    result.mesh.indices == indices
      and result.mesh.is_unpacked_from(vertices[..vertex_count * layout.stride], layout)
      and identical(some(result.angle), CreaseAngle.of(crease_degrees))
      and identical(result.groups, groups)
  }

  angle = CreaseAngle.of(crease_degrees) else fail :bad_crease_angle
  mesh = Mesh.read(used_part(vertices, vertex_count, layout), layout, indices)
  if not groups.fits(mesh.triangle_count()) { fail :bad_group_count }
  Surface.of(mesh, angle, groups)
}

// Says what went wrong, in a line for a log.
export fn describe(problem: Problem) -> Text {
  claim never panics

  "{problem}"
}
