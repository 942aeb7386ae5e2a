// Works out all that a call will write, so that it can still be refused with nothing changed.

import vectors { Vec3, vec3 }
import ./directions { fan_normals }
import ./faces { Face, faces_of }
import ./groups { Groups, no_group }
import ./writing { Frame }
import ./mesh { Mesh }
import ./smoothing { CreaseAngle, find_fans }
import ./split { Split }

// For a vertex whose triangles all have no area, and so are never seen.
const unseen_normal: Vec3<F64> = vec3(0, 0, 1)

pub type Plan { pub readonly split: Split, faces: List<Face>, fans: Groups }

pub fn Plan.of(mesh: Mesh, angle: CreaseAngle) -> Plan {
  faces = faces_of(mesh)
  fans = find_fans(mesh, faces, angle)
  var split = Split.new(mesh.indices, u32(mesh.positions.size))
  split.separate(fans.of_corner)
  Plan { split, faces, fans }
}

// Returns each vertex's frame, or none if no triangle uses it.
pub fn Plan.frames(self, mesh: Mesh) -> List<Frame?> {
  normals = fan_normals(mesh, @faces, @fans)
  fan_of_vertex = @split.groups_by_vertex(@fans.of_corner)

  var frames = List<Frame?>.filled(@split.vertex_count(), none)
  for vertex in @split.indices {
    if frames[vertex] is not none { continue }

    fan = fan_of_vertex[vertex]
    normal = if fan == no_group { unseen_normal } else { normals[fan] }
    frames[vertex] = Frame { normal: normal.to_f32() }
  }

  frames
}
