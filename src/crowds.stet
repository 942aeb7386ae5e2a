// Joins the faces on a *crowded* edge, which has more than two. Trying every pair would be too
// slow, so the sides are put in a ring around the edge, and only near neighbors are tried.
//
// It's proved that no wrong pair is joined here, but only tested that every smooth pair is.

import ./clusters { Joins, only_have_joined }
import ./pairs { Texturing, are_on_one_edge, is_smooth, join_sides, judges_seams, share_texture }
import ./rules { Link }
import ./side { Side }
import ./smoothing_groups { membership }
import ./surface { Surface }

pub fn join_crowd(edit fans: Joins, edit patches: Joins, sides: [Side], surface: Surface) {
  proved require only_have_joined(fans, patches, surface) and 0 < sides.size < 1 << 32
  proved require every side in sides { are_on_one_edge(side, sides[0], surface) }

  claim never panics
  claim terminates
  claim only_have_joined(fans, patches, surface)
  claim fans.includes(old fans) and patches.includes(old patches)

  ring = sorted_around_edge(sides, surface)
  family = family_of(ring[0], surface)
  if ring.all(side => family_of(side, surface) == family) {
    join_family(edit fans, edit patches, ring, surface)
    return
  }

  // Each family gets a ring of its own, so that no other's faces come between a smooth pair.
  for _, members in by_family(ring, surface) {
    join_family(edit fans, edit patches, members, surface)
  }
}

fn family_of(side: Side, surface: Surface) -> u32 {
  proved require side.is_on(surface)

  claim never panics

  membership(surface.groups, side.triangle()).family
}

fn by_family(ring: [Side], surface: Surface) -> Map<u32, List<Side>> {
  proved require ring.size < 1 << 32 and every side in ring { side.is_on(surface) }

  claim never panics
  claim every _, members in result {
    0 < members.size <= ring.size and every side in members { ring.has(side) }
  }

  var families = Map<u32, List<Side>>()
  for done, side in ring {
    invariant every _, members in families {
      0 < members.size <= done and every member in members { ring.has(member) }
    }

    families.get_or_insert(family_of(side, surface), []).push(side)
  }

  families
}

fn join_family(edit fans: Joins, edit patches: Joins, ring: [Side], surface: Surface) {
  proved require only_have_joined(fans, patches, surface) and 0 < ring.size < 1 << 32
  proved require every side in ring { are_on_one_edge(side, ring[0], surface) }

  claim never panics
  claim terminates
  claim only_have_joined(fans, patches, surface)
  claim fans.includes(old fans) and patches.includes(old patches)

  join_ring(edit fans, ring, surface, :smooth)
  for texturing, alike in by_texturing(ring, surface) {
    if texturing is not none { join_ring(edit patches, alike, surface, :seamless) }
  }
}

fn by_texturing(ring: [Side], surface: Surface) -> Map<Texturing?, List<Side>> {
  proved require ring.size < 1 << 32 and every side in ring { side.is_on(surface) }

  claim never panics
  claim every texturing, alike in result {
    every side in alike { ring.has(side) and Texturing.of(side, surface) == texturing }
  }

  ring.group_by(side => Texturing.of(side, surface))
}

// The normals of an edge's faces are all at right angles to it, so they lie on a circle. This puts
// the sides in that circle's order.
fn sorted_around_edge(sides: [Side], surface: Surface) -> List<Side> {
  proved require sides.size > 0 and every side in sides { side.is_on(surface) }

  claim never panics
  claim result.size == sides.size and every side in result { sides.has(side) }

  along =
    surface.mesh.position_at(sides[0].high_corner) - surface.mesh.position_at(sides[0].low_corner)
  x_axis = surface.faces[sides[0].triangle()].normal
  y_axis = along.normalize_or_zero().cross(x_axis)
  sides.sorted_by(side => {
    normal = surface.faces[side.triangle()].normal
    normal.dot(y_axis).atan2(normal.dot(x_axis))
  })
}

// Gives the same clusters as joining every smooth pair would, in linear time. The sides are of one
// family. For each of its bits, a side is tried only with the nearest one in each direction that
// has that bit and runs the opposite way. That's enough, because the sides with that bit between a
// smooth pair are all closer together than that pair, and so form a chain.
fn join_ring(edit joins: Joins, ring: [Side], surface: Surface, link: Link) {
  proved require joins.only_has_joined(surface, link)
  proved require every a in ring {
    every b in ring {
      are_on_one_edge(a, b, surface) and (link == :smooth or share_texture(a, b, surface))
    }
  }

  claim never panics
  claim terminates
  claim joins.only_has_joined(surface, link) and joins.includes(old joins)

  // A two-sided sheet has many rings this short, which aren't worth setting up a sweep for.
  if ring.size == 2 { join_if_smooth(edit joins, ring[0], ring[1], surface, link) }
  if ring.size <= 2 { return }

  for is_backward in [false, true] {
    // For each winding and each bit, where the latest side that has them is in the ring. If no side
    // has, that's past the end.
    var nearest: [[Size; 32]; 2] = [[ring.size; 32]; 2]

    // The first lap only takes notes, so that the second sees the pairs that span the ring's ends.
    for step in 0..2 * ring.size {
      at = if is_backward { ring.size - 1 - step % ring.size } else { step % ring.size }
      side = ring[at]
      winding = Int(side.is_rising())
      var bits = membership(surface.groups, side.triangle()).bits, tried = at
      while bits != 0 {
        decreases bits

        bit = bits.trailing_zeros()
        bits &= bits - 1
        nearest[winding][bit] = at
        other = nearest[1 - winding][bit]
        if step >= ring.size and other < ring.size and other != tried {
          tried = other
          join_if_smooth(edit joins, side, ring[other], surface, link)
        }
      }
    }
  }
}

inline fn join_if_smooth(edit joins: Joins, a: Side, b: Side, surface: Surface, link: Link) {
  proved require joins.only_has_joined(surface, link)
  proved require are_on_one_edge(a, b, surface)
    and (link == :smooth or share_texture(a, b, surface))

  claim never panics
  claim terminates
  claim joins.only_has_joined(surface, link) and joins.includes(old joins)

  proof judges_seams(a, b, surface)
  if is_smooth(a, b, surface) { join_sides(edit joins, a, b, surface, link) }
}
