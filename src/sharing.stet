// Decides which corners share a normal, and which share a tangent.

import ./edges { are_all_sides, edge_end, is_sorted_by_edge, sides_by_edge }
import ./clusters { Clusters, Joins }
import ./pairs { Texturing, are_on_one_edge, is_smooth, join_sides, judges_seams, share_texture }
import ./progress { finishes_all, finishes_edge, has_pair, has_steps_from }
import ./rules { Link }
import ./side { Side }
import ./smoothing_groups { membership }
import ./surface { Surface }

pub data Sharing {
  // A fan is the corners around one point whose faces are joined by smooth edges. They share a
  // normal.
  fans: Clusters,
  // A patch is the part of a fan that's joined by edges with no seam. Its corners share a tangent.
  patches: Clusters,
}

pub spec fn Sharing.follows_rules(self, surface: Surface) -> Bool {
  @fans.follows_rules(surface, :smooth) and @patches.follows_rules(surface, :seamless)
}

pub fn Sharing.of(surface: Surface) -> Sharing {
  claim never panics
  claim terminates
  claim result.follows_rules(surface)

  var fans = Joins.new(surface, :smooth), patches = Joins.new(surface, :seamless)
  join_edges(edit fans, edit patches, sides_by_edge(surface), surface)
  Sharing { fans: fans.clusters(surface, :smooth), patches: patches.clusters(surface, :seamless) }
}

spec fn only_have_joined(fans: Joins, patches: Joins, surface: Surface) -> Bool {
  fans.only_has_joined(surface, :smooth) and patches.only_has_joined(surface, :seamless)
}

fn join_edges(edit fans: Joins, edit patches: Joins, sides: [Side], surface: Surface) {
  proved require only_have_joined(fans, patches, surface)
  proved require are_all_sides(sides, surface) and is_sorted_by_edge(sides)

  claim never panics
  claim terminates
  claim only_have_joined(fans, patches, surface)
  claim fans.has_uncrowded_steps(surface, :smooth)
    and patches.has_uncrowded_steps(surface, :seamless)

  var start = 0
  while start < sides.size {
    invariant start == 0 or start == sides.size or not sides[start].is_beside(sides[start - 1])

    // Nothing has been joined wrongly, and no uncrowded edge so far has been missed.
    invariant only_have_joined(fans, patches, surface)
      and has_steps_from(fans, sides, start, surface, :smooth)
      and has_steps_from(patches, sides, start, surface, :seamless)

    spec (fans_before, patches_before) = (fans, patches)
    end = edge_end(sides, start)
    if end - start == 2 {
      join_pair(edit fans, edit patches, sides[start], sides[start + 1], surface)
    } else if end - start > 2 {
      join_crowd(edit fans, edit patches, sides[start..end], surface)
    }

    proof finishes_edge(fans, fans_before, sides, start, end, surface, :smooth)
    proof finishes_edge(patches, patches_before, sides, start, end, surface, :seamless)
    start = end
  }

  // Each corner starts one of the sides, so all the steps have now been seen.
  proof {
    finishes_all(fans, sides, surface, :smooth)
    finishes_all(patches, sides, surface, :seamless)
  }
}

fn join_pair(edit fans: Joins, edit patches: Joins, a: Side, b: Side, surface: Surface) {
  proved require only_have_joined(fans, patches, surface) and are_on_one_edge(a, b, surface)

  claim never panics
  claim terminates
  claim only_have_joined(fans, patches, surface)
  claim fans.includes(old fans) and has_pair(fans, a, b, surface, :smooth)
  claim patches.includes(old patches) and has_pair(patches, a, b, surface, :seamless)

  proof judges_seams(a, b, surface)
  proof judges_seams(b, a, surface)
  if not is_smooth(a, b, surface) { return }

  join_sides(edit fans, a, b, surface, :smooth)
  if Texturing.of(a, surface) is some(texturing) and texturing == Texturing.of(b, surface) {
    join_sides(edit patches, a, b, surface, :seamless)
  }
}

fn join_crowd(edit fans: Joins, edit patches: Joins, sides: [Side], surface: Surface) {
  proved require only_have_joined(fans, patches, surface) and 0 < sides.size < 1 << 32
  proved require every side in sides { are_on_one_edge(side, sides[0], surface) }

  claim never panics
  claim terminates
  claim only_have_joined(fans, patches, surface)
  claim fans.includes(old fans) and patches.includes(old patches)

  ring = sorted_around_edge(sides, surface)
  family = family_of(ring[0], surface)
  if ring.all(side => family_of(side, surface) == family) {
    join_family(edit fans, edit patches, ring, surface)
    return
  }

  // Each family gets a ring of its own, so that no other's faces come between a smooth pair.
  for _, members in by_family(ring, surface) {
    join_family(edit fans, edit patches, members, surface)
  }
}

fn family_of(side: Side, surface: Surface) -> u32 {
  proved require side.is_on(surface)

  claim never panics

  membership(surface.groups, side.triangle()).family
}

fn by_family(ring: [Side], surface: Surface) -> Map<u32, List<Side>> {
  proved require ring.size < 1 << 32 and every side in ring { side.is_on(surface) }

  claim never panics
  claim every _, members in result {
    0 < members.size <= ring.size and every side in members { ring.has(side) }
  }

  var families = Map<u32, List<Side>>()
  for done, side in ring {
    invariant every _, members in families {
      0 < members.size <= done and every member in members { ring.has(member) }
    }

    families.get_or_insert(family_of(side, surface), []).push(side)
  }

  families
}

fn join_family(edit fans: Joins, edit patches: Joins, ring: [Side], surface: Surface) {
  proved require only_have_joined(fans, patches, surface) and 0 < ring.size < 1 << 32
  proved require every side in ring { are_on_one_edge(side, ring[0], surface) }

  claim never panics
  claim terminates
  claim only_have_joined(fans, patches, surface)
  claim fans.includes(old fans) and patches.includes(old patches)

  join_ring(edit fans, ring, surface, :smooth)
  for texturing, alike in by_texturing(ring, surface) {
    if texturing is not none { join_ring(edit patches, alike, surface, :seamless) }
  }
}

fn by_texturing(ring: [Side], surface: Surface) -> Map<Texturing?, List<Side>> {
  proved require ring.size < 1 << 32 and every side in ring { side.is_on(surface) }

  claim never panics
  claim every texturing, alike in result {
    every side in alike { ring.has(side) and Texturing.of(side, surface) == texturing }
  }

  ring.group_by(side => Texturing.of(side, surface))
}

// The normals of an edge's faces are all at right angles to it, so they lie on a circle. This puts
// the sides in that circle's order.
fn sorted_around_edge(sides: [Side], surface: Surface) -> List<Side> {
  proved require sides.size > 0 and every side in sides { side.is_on(surface) }

  claim never panics
  claim result.size == sides.size and every side in result { sides.has(side) }

  along =
    surface.mesh.position_at(sides[0].high_corner) - surface.mesh.position_at(sides[0].low_corner)
  x_axis = surface.faces[sides[0].triangle()].normal
  y_axis = along.normalize_or_zero().cross(x_axis)
  sides.sorted_by(side => {
    normal = surface.faces[side.triangle()].normal
    normal.dot(y_axis).atan2(normal.dot(x_axis))
  })
}

// Gives the same clusters as joining every smooth pair would, in linear time. The sides are of one
// family. For each of its bits, a side is tried only with the nearest one in each direction that
// has that bit and runs the opposite way. That's enough, because the sides with that bit between a
// smooth pair are all closer together than that pair, and so form a chain.
fn join_ring(edit joins: Joins, ring: [Side], surface: Surface, link: Link) {
  proved require joins.only_has_joined(surface, link)
  proved require every a in ring {
    every b in ring {
      are_on_one_edge(a, b, surface) and (link == :smooth or share_texture(a, b, surface))
    }
  }

  claim never panics
  claim terminates
  claim joins.only_has_joined(surface, link) and joins.includes(old joins)

  // A two-sided sheet has many rings this short, which aren't worth setting up a sweep for.
  if ring.size == 2 { join_if_smooth(edit joins, ring[0], ring[1], surface, link) }
  if ring.size <= 2 { return }

  for is_backward in [false, true] {
    // For each winding and each bit, where the latest side that has them is in the ring. If no side
    // has, that's past the end.
    var nearest: [[Size; 32]; 2] = [[ring.size; 32]; 2]

    // The first lap only takes notes, so that the second sees the pairs that span the ring's ends.
    for step in 0..2 * ring.size {
      at = if is_backward { ring.size - 1 - step % ring.size } else { step % ring.size }
      side = ring[at]
      winding = Int(side.is_rising())
      var bits = membership(surface.groups, side.triangle()).bits, tried = at
      while bits != 0 {
        decreases bits

        bit = bits.trailing_zeros()
        bits &= bits - 1
        nearest[winding][bit] = at
        other = nearest[1 - winding][bit]
        if step >= ring.size and other < ring.size and other != tried {
          tried = other
          join_if_smooth(edit joins, side, ring[other], surface, link)
        }
      }
    }
  }
}

inline fn join_if_smooth(edit joins: Joins, a: Side, b: Side, surface: Surface, link: Link) {
  proved require joins.only_has_joined(surface, link)
  proved require are_on_one_edge(a, b, surface)
    and (link == :smooth or share_texture(a, b, surface))

  claim never panics
  claim terminates
  claim joins.only_has_joined(surface, link) and joins.includes(old joins)

  proof judges_seams(a, b, surface)
  if is_smooth(a, b, surface) { join_sides(edit joins, a, b, surface, link) }
}
