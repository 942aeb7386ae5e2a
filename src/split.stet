// Plans the copies of vertices, and the indices that use them, without touching the caller's
// buffers.

import ./clusters { no_cluster }

pub type Split {
  // The vertex that each corner will use.
  pub readonly indices: List<u32>,
  // The caller's vertex that each vertex comes from. The caller's own are first, and then the
  // copies.
  pub readonly sources: List<u32>,
  // How many of the vertices are the caller's own.
  pub readonly own_count: Size,
}
  claim @own_count <= @sources.size
  claim every vertex in 0..@own_count { @sources[vertex] == vertex }
  claim every source in @sources { source < @own_count }
  claim every index in @indices { index < @sources.size }
  claim @own_count + @indices.size < 1 << 32 and uses_all(@indices, @own_count, @sources.size)

// Whether each vertex in a range is used by some corner.
spec fn uses_all(indices: [u32], from: Int, to: Int) -> Bool {
  every vertex in from..to {
    any corner in 0..indices.size { indices[corner] == vertex }
  }
}

proof fn copies_are_few(indices: [u32], from: Int, to: Int) {
  require from <= to, uses_all(indices, from, to)

  claim to - from <= indices.size

  used = indices.map(index => Int(index))
  prove every vertex in from..to { used.has(vertex) }

  pigeonhole(range_list(from, to), vertex => vertex, used)
}

pub spec fn Split.source_of(self, corner: Int) -> Int { @sources[@indices[corner]] }

// Whether each corner uses the vertex that the caller gave it, or a copy of that one.
pub spec fn Split.stands_for(self, indices: [u32]) -> Bool {
  @indices.size == indices.size
    and every corner in 0..indices.size { @source_of(corner) == indices[corner] }
}

pub fn Split.new(indices: [u32], vertex_count: u32) -> Split {
  proved require every index in indices { index < vertex_count }
  proved require vertex_count + indices.size < 1 << 32

  claim never panics
  claim result.own_count == vertex_count and result.stands_for(indices)
  claim result.indices == indices and result.sources.size == vertex_count

  sources = List.filled_by(vertex_count, vertex => u32(vertex))
  Split { indices: copy indices, sources, own_count: vertex_count }
}

pub fn Split.vertex_count(self) -> Size { @sources.size }

// Whether this is an earlier split with these clusters separated, and with nothing else changed.
pub spec fn Split.separates(self, before: Split, clusters: [u32]) -> Bool {
  count = clusters.size
  @indices.size == count
    and before.indices.size == count
    and before.sources.size <= @sources.size
    // A corner stays where it is, unless it's in a cluster and moves to a new copy.
    and every a in 0..count {
      @indices[a] == before.indices[a]
        or (clusters[a] != no_cluster and @indices[a] >= before.sources.size)
    }
    // Corners in clusters share a vertex just if they did before, and their cluster is the same.
    and every a in 0..count {
      every b in 0..count {
        if clusters[a] != no_cluster and clusters[b] != no_cluster {
          (@indices[a] == @indices[b])
            == (before.indices[a] == before.indices[b] and clusters[a] == clusters[b])
        }
      }
    }
    // If any cluster used a vertex, one still does.
    and every a in 0..count {
      if clusters[a] != no_cluster {
        any keeper in 0..count {
          clusters[keeper] != no_cluster and @indices[keeper] == before.indices[a]
        }
      }
    }
}

// Makes sure that corners in different clusters use different vertices. The first cluster to use a
// vertex keeps it, and each other gets one copy. A corner that's in no cluster stays where it is.
pub fn Split.separate(edit self, cluster_of_corner: [u32]) {
  require cluster_of_corner.size == @indices.size

  spec before = old self
  claim never panics
  claim @own_count == before.own_count and @indices.size == before.indices.size
  claim every corner in 0..@indices.size { @source_of(corner) == before.source_of(corner) }
  claim @separates(before, cluster_of_corner)

  var keepers = List.filled(@sources.size, no_cluster), copies = Map<(u32, u32), u32>()
  spec var keys = List<(u32, u32)>()
  for corner, cluster in cluster_of_corner {
    invariant keepers.size == before.sources.size and @sources.size == keepers.size + keys.size
    invariant copies.size == keys.size and uses_all(@indices, @own_count, @sources.size)

    // A vertex's keeper is the cluster of a corner that's still on it.
    invariant every vertex, keeper in keepers {
      keeper == no_cluster or any done in 0..corner {
        cluster_of_corner[done] == keeper and @indices[done] == vertex
      }
    }

    // Each copy was made for one vertex and cluster, which `keys` remembers.
    invariant every key, added in copies {
      key.0 < keepers.size <= added < @sources.size
        and @sources[added] == @sources[key.0]
        and keys[added - keepers.size] == key
    }

    // A corner that's done is on its cluster's version of its vertex.
    invariant every done in 0..corner {
      if cluster_of_corner[done] != no_cluster {
        keepers[before.indices[done]] != no_cluster
          and if keepers[before.indices[done]] == cluster_of_corner[done] {
            @indices[done] == before.indices[done]
          } else {
            copies.get((before.indices[done], cluster_of_corner[done])) == @indices[done]
          }
      }
    }

    if cluster == no_cluster { continue }

    vertex = @indices[corner]
    if keepers[vertex] == no_cluster { keepers[vertex] = cluster }
    if keepers[vertex] == cluster { continue }

    proof copies_are_few(@indices, @own_count, @sources.size)
    next = u32(@sources.size)
    @indices[corner] = copies.get_or_insert((vertex, cluster), next)
    if @indices[corner] == next {
      @sources.push(@sources[vertex])
      spec keys = keys + [(vertex, cluster)]
    }
  }
}

// Whether no vertex is used by two clusters.
pub spec fn Split.has_separated(self, clusters: [u32]) -> Bool {
  clusters.size == @indices.size and every a in 0..clusters.size {
    every b in 0..clusters.size {
      if @indices[a] == @indices[b] and clusters[a] != no_cluster and clusters[b] != no_cluster {
        clusters[a] == clusters[b]
      }
    }
  }
}

// Returns the cluster of each vertex, for clusters that have been separated.
pub fn Split.clusters_by_vertex(self, cluster_of_corner: [u32]) -> List<u32> {
  require cluster_of_corner.size == @indices.size
  proved require @has_separated(cluster_of_corner)

  claim never panics
  claim result.size == @sources.size
  claim every corner, cluster in cluster_of_corner {
    cluster == no_cluster or result[@indices[corner]] == cluster
  }

  claim every vertex, cluster in result {
    cluster == no_cluster or any corner in 0..@indices.size {
      @indices[corner] == vertex and cluster_of_corner[corner] == cluster
    }
  }

  var of_vertex = List.filled(@sources.size, no_cluster)
  for corner, cluster in cluster_of_corner {
    if cluster != no_cluster { of_vertex[@indices[corner]] = cluster }
  }

  of_vertex
}
