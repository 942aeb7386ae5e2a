// Sorts corners into clusters, by joining them two at a time.
//
// A *cluster* is the corners around one point that share a direction. It's a *fan* if that's their
// normal, and a *patch* if it's their tangent.

import graph { UnionFind }
import ./path_lemmas { carries_along, joins_back, joins_itself, joins_through, link_joins }
import ./rules { Link, can_link, is_joined, is_linked, is_step }
import ./surface { Surface }

// Clusters are numbered in the order of their first corners. A corner may be in none.
pub type Clusters { pub readonly of_corner: List<u32>, pub readonly first_corners: List<u32> }
  claim every cluster in @of_corner { cluster == no_cluster or cluster < @first_corners.size }
  claim every cluster, first in @first_corners {
    first < @of_corner.size and @of_corner[first] == cluster and cluster != no_cluster
  }

pub fn Clusters.count(self) -> Size { @first_corners.size }

pub fn Clusters.first_triangle(self, cluster: Size) -> u32 { @first_corners[cluster] / 3 }

// There are fewer corners than this, so no cluster has it as its number.
pub const no_cluster = u32.max_value()

// Whether the corners that have a cluster are those that can link, and each cluster's are all
// joined.
pub spec fn Clusters.only_has_joined(self, surface: Surface, link: Link) -> Bool {
  @of_corner.size == surface.mesh.indices.size
    and every a in 0..@of_corner.size {
      (@of_corner[a] != no_cluster) == can_link(surface, link, a)
    }
    and every a in 0..@of_corner.size {
      every b in 0..@of_corner.size {
        if @of_corner[a] != no_cluster and @of_corner[a] == @of_corner[b] {
          is_joined(surface, link, :any_edges, a, b)
        }
      }
    }
}

// Whether each cluster's corners are all joined, and no step over an uncrowded edge leaves its
// cluster.
pub spec fn Clusters.follows_rules(self, surface: Surface, link: Link) -> Bool {
  @only_has_joined(surface, link) and every a in 0..@of_corner.size {
    every b in 0..@of_corner.size {
      if is_step(surface, link, :uncrowded_edges, a, b) { @of_corner[a] == @of_corner[b] }
    }
  }
}

pub type Joins { sets: UnionFind }

// The first corner of those that this one has been joined to.
pub spec fn Joins.root(self, corner: Int) -> Int { @sets.smallest_in_set(corner) }

pub spec fn Joins.only_has_joined(self, surface: Surface, link: Link) -> Bool {
  every corner in 0..surface.mesh.indices.size {
    is_joined(surface, link, :any_edges, corner, @root(corner))
      and can_link(surface, link, corner) == can_link(surface, link, @root(corner))
  }
}

pub spec fn only_have_joined(fans: Joins, patches: Joins, surface: Surface) -> Bool {
  fans.only_has_joined(surface, :smooth) and patches.only_has_joined(surface, :seamless)
}

pub spec fn Joins.has_uncrowded_steps(self, surface: Surface, link: Link) -> Bool {
  every a in 0..surface.mesh.indices.size {
    every b in 0..surface.mesh.indices.size {
      if is_step(surface, link, :uncrowded_edges, a, b) { @root(a) == @root(b) }
    }
  }
}

pub fn Joins.new(surface: Surface, link: Link) -> Joins {
  claim result.only_has_joined(surface, link)

  prove every corner in 0..surface.mesh.indices.size {
    is_joined(surface, link, :any_edges, corner, corner)
  } by {
    joins_itself(surface, link, corner)
  }

  Joins { sets: UnionFind.new() }
}

pub fn Joins.add(edit self, a: u32, b: u32, surface: Surface, link: Link) {
  proved require @only_has_joined(surface, link)
  proved require is_linked(surface, link, a, b) or is_linked(surface, link, b, a)

  spec before = old self
  claim never panics
  claim terminates
  claim @only_has_joined(surface, link) and @root(a) == @root(b) and @includes(before)

  // A path runs from a's root to a, over the new link, and on from b to its root.
  proof {
    joins_back(surface, link, a, @root(a))
    link_joins(surface, link, a, b)
    joins_through(surface, link, @root(a), a, b)
    joins_through(surface, link, @root(a), b, @root(b))
  }

  _ = @sets.union(a, b)
}

// Whether all that was joined earlier still is.
pub spec fn Joins.includes(self, earlier: Joins) -> Bool {
  every a: u32 {
    every b: u32 {
      if earlier.root(a) == earlier.root(b) { @root(a) == @root(b) }
    }
  }
}

// Numbers the clusters. Only the corners that can link get one.
pub fn Joins.clusters(edit self, surface: Surface, link: Link) -> Clusters {
  proved require @only_has_joined(surface, link) and @has_uncrowded_steps(surface, link)

  spec before = old self
  spec count = surface.mesh.indices.size
  claim never panics
  claim terminates
  claim result.follows_rules(surface, link)

  var of_corner = List.filled(surface.corner_count(), no_cluster), first_corners = List<u32>()
  for corner in 0..surface.corner_count() {
    invariant every any_corner in 0..count { @root(any_corner) == before.root(any_corner) }
    invariant every other in 0..count {
      if other < corner and can_link(surface, link, other) {
        of_corner[other] < first_corners.size
          and first_corners[of_corner[other]] == before.root(other)
      } else {
        of_corner[other] == no_cluster
      }
    }

    face = surface.face_at(corner)
    if not (if link == :smooth { face.has_area } else { face.mapping != :unmapped }) { continue }

    first = @sets.find(corner)  // A set's root is its smallest member.
    if first == corner {
      of_corner[corner] = u32(first_corners.size)
      first_corners.push(u32(corner))
    } else {
      of_corner[corner] = of_corner[first]
    }
  }

  prove every a in 0..count {
    every b in 0..count {
      if before.root(a) == before.root(b) { is_joined(surface, link, :any_edges, a, b) }
    }
  } by {
    joins_back(surface, link, b, before.root(b))
    joins_through(surface, link, a, before.root(a), b)
  }

  Clusters { of_corner, first_corners }
}

pub proof fn joined_share_cluster(
  clusters: Clusters,
  surface: Surface,
  link: Link,
  a: Int,
  b: Int,
) {
  require clusters.follows_rules(surface, link), is_joined(surface, link, :uncrowded_edges, a, b)
  require 0 <= a < clusters.of_corner.size, 0 <= b < clusters.of_corner.size

  claim clusters.of_corner[a] == clusters.of_corner[b]

  carries_along(
    surface,
    link,
    :uncrowded_edges,
    corner => Int(clusters.of_corner.get(corner) else no_cluster),
    a,
    b,
  )
}

// A patch is never partly mirrored.
pub proof fn patch_has_one_mapping(patches: Clusters, surface: Surface, corner: Int) {
  require patches.only_has_joined(surface, :seamless)
  require 0 <= corner < patches.of_corner.size, patches.of_corner[corner] != no_cluster

  spec first = patches.first_corners[patches.of_corner[corner]]
  claim surface.faces[first / 3].mapping == surface.faces[corner / 3].mapping

  carries_along(
    surface,
    :seamless,
    :any_edges,
    other => mapping_label(surface, other),
    corner,
    first,
  )
}

spec fn mapping_label(surface: Surface, corner: Int) -> Int {
  if surface.faces.get(corner / 3) is some(face) { Int(face.mapping) } else { -1 }
}
