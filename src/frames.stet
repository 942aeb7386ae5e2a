// Works out the normal and the tangent of each vertex.

import vectors { Vec3, Vec4, vec3 }
import ./clusters { no_cluster, patch_has_one_mapping }
import ./directions { average, average_by_cluster, tangent_toward }
import ./faces { Mapping, corner_angles }
import ./plan { Plan }
import ./rules { is_unseen }
import ./sharing { Sharing }
import ./surface { Surface }
import ./writing { Frame }

// For a vertex whose triangles all have no area, and so are never seen.
const unseen_normal: Vec3<F64> = vec3(0, 0, 1)

// Whether a normal is the average of a corner's fan, if the corner is in one.
pub spec fn is_normal_of(
  normal: Vec3<F32>,
  surface: Surface,
  sharing: Sharing,
  corner: Int,
) -> Bool {
  require sharing.follows_rules(surface), 0 <= corner < surface.mesh.indices.size

  fan = sharing.fans.of_corner[corner]
  fan == no_cluster or identical(normal, average(surface, sharing.fans, :smooth, fan).to_f32())
}

// Whether a tangent is the average of a corner's patch, if the corner is in one, and has the
// handedness of the corner's own face.
pub spec fn is_tangent_of(
  tangent: Vec4<F32>,
  surface: Surface,
  sharing: Sharing,
  corner: Int,
) -> Bool {
  require sharing.follows_rules(surface), 0 <= corner < surface.mesh.indices.size

  (fan, patch) = (sharing.fans.of_corner[corner], sharing.patches.of_corner[corner])
  if patch == no_cluster { return true }

  normal = average(surface, sharing.fans, :smooth, fan)
  along = average(surface, sharing.patches, :seamless, patch)
  is_toward(tangent, along, normal, surface.faces[corner / 3].mapping)
}

pub spec fn is_toward(
  tangent: Vec4<F32>,
  along: Vec3<F64>,
  normal: Vec3<F64>,
  mapping: Mapping,
) -> Bool {
  opaque

  tangent_toward(along, normal) is some(direction)
    and identical(tangent, Vec4.of(direction.to_f32(), if mapping == :mirrored { -1 } else { 1 }))
}

// Returns each vertex's frame, or none if no triangle uses it.
pub fn frames_of(plan: Plan, surface: Surface) -> List<Frame?> {
  proved require plan.sharing.follows_rules(surface)

  spec indices = plan.split.indices
  claim never panics except [normal_is_broken]
  claim terminates
  claim result.size == plan.split.sources.size
  claim every vertex, frame in result { (frame is not none) == indices.has(u32(vertex)) }
  claim every corner in 0..indices.size {
    result[indices[corner]] is some(frame)
      and is_normal_of(frame.normal, surface, plan.sharing, corner)
      and is_tangent_of(frame.tangent, surface, plan.sharing, corner)
  }

  claim every corner in 0..indices.size {
    if is_unseen(surface, indices, indices[corner]) and result[indices[corner]] is some(frame) {
      frame.normal == vec3(0, 0, 1)
    }
  }

  Sharing { fans, patches } = plan.sharing
  angles = corner_angles(surface.mesh)
  normals = average_by_cluster(surface, fans, :smooth, angles)
  tangents = average_by_cluster(surface, patches, :seamless, angles)
  fan_of_vertex = plan.split.clusters_by_vertex(fans.of_corner)
  patch_of_vertex = plan.split.clusters_by_vertex(patches.of_corner)

  var frames = List<Frame?>.filled(plan.split.vertex_count(), none)
  for corner, vertex in plan.split.indices {
    invariant frames.size == plan.split.sources.size
    invariant every done in 0..corner { frames[indices[done]] is not none }
    invariant every at, frame in frames { frame is none or indices.has(u32(at)) }
    invariant every other in 0..indices.size {
      if frames[indices[other]] is some(frame) {
        is_normal_of(frame.normal, surface, plan.sharing, other)
          and is_tangent_of(frame.tangent, surface, plan.sharing, other)
      }
    }

    invariant every at, made in frames {
      if made is some(frame) and fan_of_vertex[at] == no_cluster { frame.normal == vec3(0, 0, 1) }
    }

    if frames[vertex] is not none { continue }

    fan = fan_of_vertex[vertex]
    patch = patch_of_vertex[vertex]
    normal = if fan == no_cluster { unseen_normal } else { normals[fan] }
    frame = if patch == no_cluster {
      frame_toward(Vec3.zero(), normal, :unmapped)
    } else {
      frame_toward(tangents[patch], normal, surface.faces[patches.first_triangle(patch)].mapping)
    }

    prove every other in 0..indices.size {
      if indices[other] == vertex and patches.of_corner[other] != no_cluster {
        is_tangent_of(frame.tangent, surface, plan.sharing, other)
      }
    } by {
      patch_has_one_mapping(patches, surface, other)
    }

    frames[vertex] = frame
  }

  frames
}

fn frame_toward(along: Vec3<F64>, normal: Vec3<F64>, mapping: Mapping) -> Frame {
  claim identical(result.normal, normal.to_f32())
    and is_toward(result.tangent, along, normal, mapping)

  tangent = tangent_toward(along, normal) else normal_is_broken()
  Frame {
    normal: normal.to_f32(),
    tangent: Vec4.of(tangent.to_f32(), if mapping == :mirrored { -1 } else { 1 }),
  }
}

// That a normal is neither zero nor NaN depends on rounding, and is only tested.
pub fn normal_is_broken() -> never { panic("a normal is a unit vector") }
