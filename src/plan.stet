// Works out all that a call will write, so that it can still be refused with nothing changed.

import vectors { Vec3, Vec4, vec3 }
import ./directions { average_by_group, tangent_toward }
import ./faces { corner_angles, face_tangent }
import ./groups { no_group }
import ./needs { splits_enough, splits_no_more }
import ./rules { is_fewest, keeps_apart, leaves_unseen }
import ./smoothing { Smoothing }
import ./split { Split }
import ./surface { Surface }
import ./writing { Frame }

// For a vertex whose triangles all have no area, and so are never seen.
const unseen_normal: Vec3<F64> = vec3(0, 0, 1)

pub type Plan { pub readonly split: Split, smoothing: Smoothing }

pub fn Plan.of(surface: Surface) -> Plan {
  claim result.split.own_count == surface.mesh.positions.size
    and result.split.stands_for(surface.mesh.indices)
  claim never panics
  claim terminates
  claim leaves_unseen(surface, result.split.indices)
  claim keeps_apart(surface, :any_edges, result.split.indices, result.split.sources.size)
  claim is_fewest(surface, result.split.sources.size)

  mesh = surface.mesh
  smoothing = Smoothing.of(surface)

  // Fans go first, so that an unmapped corner, which is in no patch, stays on a vertex of its fan.
  var split = Split.new(mesh.indices, u32(mesh.positions.size))
  spec whole = split
  split.separate(smoothing.fans.of_corner)
  spec creased = split
  split.separate(smoothing.patches.of_corner)
  proof splits_enough(surface, smoothing, whole, creased, split)
  proof splits_no_more(surface, smoothing, whole, creased, split)
  Plan { split, smoothing }
}

// Returns each vertex's frame, or none if no triangle uses it.
pub fn Plan.frames(self, surface: Surface) -> List<Frame?> {
  claim result.size == @split.sources.size

  Smoothing { fans, patches } = @smoothing
  angles = corner_angles(surface.mesh)
  normals = average_by_group(fans, angles, triangle => surface.faces[triangle].normal)
  tangents = average_by_group(
    patches,
    angles,
    triangle => face_tangent(surface.mesh, triangle, surface.faces[triangle].mapping),
  )
  fan_of_vertex = @split.groups_by_vertex(fans.of_corner)
  patch_of_vertex = @split.groups_by_vertex(patches.of_corner)

  var frames = List<Frame?>.filled(@split.vertex_count(), none)
  for vertex in @split.indices {
    if frames[vertex] is not none { continue }

    fan = fan_of_vertex[vertex]
    patch = patch_of_vertex[vertex]
    normal = if fan == no_group { unseen_normal } else { normals[fan] }
    frames[vertex] = if patch == no_group {
      frame(normal, Vec3.zero(), is_mirrored: false)
    } else {
      is_mirrored = surface.faces[patches.first_triangle(patch)].mapping == :mirrored
      frame(normal, tangents[patch], is_mirrored)
    }
  }

  frames
}

fn frame(normal: Vec3<F64>, texture_direction: Vec3<F64>, is_mirrored: Bool) -> Frame {
  tangent = tangent_toward(texture_direction, normal).to_f32()
  Frame { normal: normal.to_f32(), tangent: Vec4.of(tangent, if is_mirrored { -1 } else { 1 }) }
}
