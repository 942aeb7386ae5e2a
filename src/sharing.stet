// Decides which corners share a normal, and which share a tangent. It goes through the edges,
// and joins the two faces on each if it can. An edge with more than two is left to crowds.stet.

import ./clusters { Clusters, Joins, only_have_joined }
import ./crowds { join_crowd }
import ./edge_lemmas { finishes_all, finishes_edge, has_pair, has_steps_from }
import ./edges { are_all_sides, edge_end, is_sorted_by_edge, sides_by_edge }
import ./pairs { Texturing, are_on_one_edge, is_smooth, join_sides, judges_seams }
import ./side { Side }
import ./surface { Surface }

pub data Sharing {
  // A fan is the corners around one point whose faces are joined by smooth edges. They share a
  // normal.
  fans: Clusters,
  // A patch is the part of a fan that's joined by edges with no seam. Its corners share a tangent.
  patches: Clusters,
}

pub spec fn Sharing.follows_rules(self, surface: Surface) -> Bool {
  @fans.follows_rules(surface, :smooth) and @patches.follows_rules(surface, :seamless)
}

pub fn Sharing.of(surface: Surface) -> Sharing {
  claim never panics
  claim terminates
  claim result.follows_rules(surface)

  var fans = Joins.new(surface, :smooth), patches = Joins.new(surface, :seamless)
  join_edges(edit fans, edit patches, sides_by_edge(surface), surface)
  Sharing { fans: fans.clusters(surface, :smooth), patches: patches.clusters(surface, :seamless) }
}

fn join_edges(edit fans: Joins, edit patches: Joins, sides: [Side], surface: Surface) {
  proved require only_have_joined(fans, patches, surface)
  proved require are_all_sides(sides, surface) and is_sorted_by_edge(sides)

  claim never panics
  claim terminates
  claim only_have_joined(fans, patches, surface)
  claim fans.has_uncrowded_steps(surface, :smooth)
    and patches.has_uncrowded_steps(surface, :seamless)

  var start = 0
  while start < sides.size {
    invariant start == 0 or start == sides.size or not sides[start].is_beside(sides[start - 1])

    // Nothing has been joined wrongly, and no uncrowded edge so far has been missed.
    invariant only_have_joined(fans, patches, surface)
      and has_steps_from(fans, sides, start, surface, :smooth)
      and has_steps_from(patches, sides, start, surface, :seamless)

    spec (fans_before, patches_before) = (fans, patches)
    end = edge_end(sides, start)
    if end - start == 2 {
      join_pair(edit fans, edit patches, sides[start], sides[start + 1], surface)
    } else if end - start > 2 {
      join_crowd(edit fans, edit patches, sides[start..end], surface)
    }

    proof finishes_edge(fans, fans_before, sides, start, end, surface, :smooth)
    proof finishes_edge(patches, patches_before, sides, start, end, surface, :seamless)
    start = end
  }

  // Each corner starts one of the sides, so all the steps have now been seen.
  proof {
    finishes_all(fans, sides, surface, :smooth)
    finishes_all(patches, sides, surface, :seamless)
  }
}

fn join_pair(edit fans: Joins, edit patches: Joins, a: Side, b: Side, surface: Surface) {
  proved require only_have_joined(fans, patches, surface) and are_on_one_edge(a, b, surface)

  claim never panics
  claim terminates
  claim only_have_joined(fans, patches, surface)
  claim fans.includes(old fans) and has_pair(fans, a, b, surface, :smooth)
  claim patches.includes(old patches) and has_pair(patches, a, b, surface, :seamless)

  proof judges_seams(a, b, surface)
  proof judges_seams(b, a, surface)
  if not is_smooth(a, b, surface) { return }

  join_sides(edit fans, a, b, surface, :smooth)
  if Texturing.of(a, surface) is some(texturing) and texturing == Texturing.of(b, surface) {
    join_sides(edit patches, a, b, surface, :seamless)
  }
}
