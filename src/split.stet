// Plans the copies of vertices, and the indices that use them, without touching the caller's
// buffers.

import ./groups { no_group }

pub type Split {
  // The vertex that each corner will use.
  pub readonly indices: List<u32>,
  // The caller's vertex that each vertex comes from. The caller's own are first, and then the
  // copies.
  pub readonly sources: List<u32>,
}

pub fn Split.new(indices: [u32], vertex_count: u32) -> Split {
  Split { indices: copy indices, sources: List.filled_by(vertex_count, vertex => u32(vertex)) }
}

pub fn Split.vertex_count(self) -> Size { @sources.size }

// Makes sure that corners in different groups use different vertices. The first group to use a
// vertex keeps it, and each other gets one copy. A corner that's in no group stays where it is.
pub fn Split.separate(edit self, group_of_corner: [u32]) {
  require group_of_corner.size == @indices.size

  var keepers = List.filled(@sources.size, no_group), copies = Map<(u32, u32), u32>()
  for corner, group in group_of_corner {
    if group == no_group { continue }

    vertex = @indices[corner]
    if keepers[vertex] == no_group { keepers[vertex] = group }
    if keepers[vertex] == group { continue }

    next = u32(@sources.size)
    @indices[corner] = copies.get_or_insert((vertex, group), next)
    if @indices[corner] == next { @sources.push(@sources[vertex]) }
  }
}

// Returns the group of each vertex, for groups that have been separated.
pub fn Split.groups_by_vertex(self, group_of_corner: [u32]) -> List<u32> {
  require group_of_corner.size == @indices.size

  var of_vertex = List.filled(@sources.size, no_group)
  for corner, group in group_of_corner {
    if group != no_group { of_vertex[@indices[corner]] = group }
  }

  of_vertex
}
