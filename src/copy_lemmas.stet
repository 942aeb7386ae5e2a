// Lemmas which show that separating the fans, and then the patches, makes just the copies that are
// needed.

import ./clusters { joined_share_cluster, no_cluster }
import ./rules { is_fewest, keeps_apart, leaves_unseen }
import ./sharing { Sharing }
import ./split { Split }
import ./surface { Surface }

spec fn are_stages(
  surface: Surface,
  sharing: Sharing,
  whole: Split,
  creased: Split,
  last: Split,
) -> Bool {
  sharing.follows_rules(surface)
    and whole.indices == surface.mesh.indices
    and whole.sources.size == surface.mesh.positions.size
    and last.own_count == surface.mesh.positions.size
    and creased.separates(whole, sharing.fans.of_corner)
    and last.separates(creased, sharing.patches.of_corner)
}

pub proof fn splits_enough(
  surface: Surface,
  sharing: Sharing,
  whole: Split,
  creased: Split,
  last: Split,
) {
  require are_stages(surface, sharing, whole, creased, last), last.stands_for(surface.mesh.indices)

  claim leaves_unseen(surface, last.indices)
  claim keeps_apart(surface, :any_edges, last.indices, last.sources.size)
}

pub proof fn splits_no_more(
  surface: Surface,
  sharing: Sharing,
  whole: Split,
  creased: Split,
  last: Split,
) {
  require are_stages(surface, sharing, whole, creased, last)

  claim is_fewest(surface, last.sources.size)

  prove every rival: List<u32> {
    every count: Int {
      if keeps_apart(surface, :uncrowded_edges, rival, count) { last.sources.size <= count }
    }
  } by {
    needs_as_many(surface, sharing, whole, creased, last, rival, count)
  }
}

// Each of our vertices has a different counterpart among a rival's, so the rival has as many.
proof fn needs_as_many(
  surface: Surface,
  sharing: Sharing,
  whole: Split,
  creased: Split,
  last: Split,
  rival: [u32],
  count: Int,
) {
  require are_stages(surface, sharing, whole, creased, last)
  require keeps_apart(surface, :uncrowded_edges, rival, count)

  claim last.sources.size <= count

  prove every v in 0..last.sources.size {
    every w in 0..v {
      counterpart(sharing, last, rival, v) != counterpart(sharing, last, rival, w)
    }
  } by {
    counterparts_differ(surface, sharing, whole, creased, last, rival, count, v, w)
  }

  pigeonhole_in_range(
    range_list(0, last.sources.size),
    v => counterpart(sharing, last, rival, v),
    0,
    count,
  )
}

proof fn counterparts_differ(
  surface: Surface,
  sharing: Sharing,
  whole: Split,
  creased: Split,
  last: Split,
  rival: [u32],
  count: Int,
  v: Int,
  w: Int,
) {
  require are_stages(surface, sharing, whole, creased, last)
  require keeps_apart(surface, :uncrowded_edges, rival, count), 0 <= w < v < last.sources.size

  claim counterpart(sharing, last, rival, v) != counterpart(sharing, last, rival, w)

  (fans, patches) = (sharing.fans, sharing.patches)
  decider_is_on(surface, sharing, whole, creased, last, v)
  decider_is_on(surface, sharing, whole, creased, last, w)
  if decider(sharing, last, v) is some(a)
      and decider(sharing, last, w) is some(b)
      and rival[a] == rival[b] {
    joined_share_cluster(fans, surface, :smooth, a, b)
    if patches.of_corner[a] != no_cluster and patches.of_corner[b] != no_cluster {
      joined_share_cluster(patches, surface, :seamless, a, b)
    }
  }
}

proof fn decider_is_on(
  surface: Surface,
  sharing: Sharing,
  whole: Split,
  creased: Split,
  last: Split,
  vertex: Int,
) {
  require are_stages(surface, sharing, whole, creased, last), 0 <= vertex < last.sources.size

  spec (fan_of, patch_of) = (sharing.fans.of_corner, sharing.patches.of_corner)
  claim if decider(sharing, last, vertex) is some(corner) {
    0 <= corner < last.indices.size
      and last.indices[corner] == vertex
      and fan_of[corner] != no_cluster
  }

  // A decider with no patch is on a vertex that no patch ever used.
  claim if decider(sharing, last, vertex) is some(corner) and patch_of[corner] == no_cluster {
    creased.indices[corner] == vertex and every other in 0..last.indices.size {
      patch_of[other] == no_cluster or creased.indices[other] != vertex
    }
  }

  claim if decider(sharing, last, vertex) is none {
    vertex < last.own_count and every other in 0..last.indices.size {
      fan_of[other] == no_cluster or whole.indices[other] != vertex
    }
  }
}

// The rival's vertex for the corner that decides what this one of ours holds. A vertex with no such
// corner is one of the caller's, which the rival keeps too.
spec fn counterpart(sharing: Sharing, last: Split, rival: [u32], vertex: Int) -> Int {
  if decider(sharing, last, vertex) is some(corner) {
    Int(rival.get(corner) else 0)
  } else {
    vertex
  }
}

// A corner on this vertex that's in a patch, or failing that, in a fan.
spec fn decider(sharing: Sharing, last: Split, vertex: Int) -> Int? {
  user(last.indices, sharing.patches.of_corner, vertex, last.indices.size)
    else user(last.indices, sharing.fans.of_corner, vertex, last.indices.size)
}

// The last of the first `count` corners that uses this vertex and has a cluster.
spec fn user(indices: [u32], clusters: [u32], vertex: Int, count: Int) -> Int? {
  claim match result {
    some(corner) => 0 <= corner < count and is_user(indices, clusters, vertex, corner)
    none => every corner in 0..count { not is_user(indices, clusters, vertex, corner) }
  }

  if count <= 0 { return none }
  if is_user(indices, clusters, vertex, count - 1) {
    count - 1
  } else {
    user(indices, clusters, vertex, count - 1)
  }
}

spec fn is_user(indices: [u32], clusters: [u32], vertex: Int, corner: Int) -> Bool {
  0 <= corner < min(indices.size, clusters.size)
    and indices[corner] == vertex
    and clusters[corner] != no_cluster
}
