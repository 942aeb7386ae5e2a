// Computes normals and tangents for a triangle mesh, in the caller's own buffers.

pub module

import ./src/layout as layouts
import ./src/mesh { Mesh }
import ./src/plan { Plan }
import ./src/problem as problems
import ./src/smoothing { CreaseAngle }
import ./src/writing { append_copies, store_frames }

pub type Layout = layouts.Layout
pub type TextureLayout = layouts.TextureLayout
pub type Problem = problems.Problem

// Writes a normal and a tangent to each vertex that a triangle uses, and returns the new count of
// vertices.
//
// `vertices` is the whole buffer: `vertex_count` vertices, and then the spare room for copies.
// `indices` has three for each triangle, counterclockwise from its front. An edge is sharp if its
// faces' normals differ by more than `crease_degrees`. If the call fails, neither buffer changes.
export fn shade(
  edit vertices: [u8],
  vertex_count: Int,
  layout: Layout,
  edit indices: [u32],
  crease_degrees: F32,
) -> Size fails Problem {
  angle = CreaseAngle.of(crease_degrees) else fail :bad_crease_angle
  mesh = Mesh.read(vertices, vertex_count, layout, indices)
  plan = Plan.of(mesh, angle)
  needed = plan.split.vertex_count()
  if needed > layout.capacity(vertices) { fail :needs_capacity(needed) }
  frames = plan.frames(mesh)

  // Nothing from here on fails or allocates, so even a lack of memory leaves the buffers alone.
  append_copies(edit vertices, vertex_count, layout, plan.split.sources)
  store_frames(edit vertices, layout, frames)
  indices.copy_from(plan.split.indices)
  needed
}

// Says what went wrong, in a line for a log.
export fn describe(problem: Problem) -> Text { "{problem}" }
