// Lemmas which show that going through the sorted sides, an edge at a time, misses no step over an
// uncrowded edge.

import ./clusters { Joins }
import ./edges { are_all_sides }
import ./pairs { judges_edges, links }
import ./path_lemmas { seamless_is_smooth }
import ./rules { Link, can_link, following, is_linked, is_step, leave_by_one_edge, preceding }
import ./side { Side }
import ./surface { Surface }

// Whether two sides are joined at each end where the rules link them.
pub spec fn has_pair(joins: Joins, a: Side, b: Side, surface: Surface, link: Link) -> Bool {
  (not links(a, b, surface, link) or joins.root(a.start()) == joins.root(following(b.start())))
    and (not links(b, a, surface, link)
      or joins.root(b.start()) == joins.root(following(a.start())))
}

// Whether the steps over the first `done` sides have been taken.
pub spec fn has_steps_from(
  joins: Joins,
  sides: [Side],
  done: Int,
  surface: Surface,
  link: Link,
) -> Bool {
  opaque

  require 0 <= done <= sides.size

  every at in 0..done {
    every b in 0..surface.mesh.indices.size {
      if is_step(surface, link, :uncrowded_edges, sides[at].start(), b) {
        joins.root(sides[at].start()) == joins.root(b)
      }
    }
  }
}

pub proof fn finishes_edge(
  joins: Joins,
  earlier: Joins,
  sides: [Side],
  start: Int,
  end: Int,
  surface: Surface,
  link: Link,
) {
  require are_all_sides(sides, surface), is_whole_edge(sides, start, end)
  require has_steps_from(earlier, sides, start, surface, link), joins.includes(earlier)
  require end - start != 2 or has_pair(joins, sides[start], sides[start + 1], surface, link)

  claim has_steps_from(joins, sides, end, surface, link)

  prove every at in start..end {
    every b in 0..surface.mesh.indices.size {
      if is_step(surface, link, :uncrowded_edges, sides[at].start(), b) {
        joins.root(sides[at].start()) == joins.root(b)
      }
    }
  } by {
    step_is_a_pair(sides, start, end, at, b, surface, link)
  }
}

pub proof fn finishes_all(joins: Joins, sides: [Side], surface: Surface, link: Link) {
  require are_all_sides(sides, surface), has_steps_from(joins, sides, sides.size, surface, link)

  claim joins.has_uncrowded_steps(surface, link)
}

spec fn is_whole_edge(sides: [Side], start: Int, end: Int) -> Bool {
  0 <= start < end <= sides.size
    and every at in 0..sides.size { sides[at].is_beside(sides[start]) == (start <= at < end) }
}

// An uncrowded edge that links two corners has just their two sides.
proof fn step_is_a_pair(
  sides: [Side],
  start: Int,
  end: Int,
  at: Int,
  b: Int,
  surface: Surface,
  link: Link,
) {
  require are_all_sides(sides, surface), is_whole_edge(sides, start, end), start <= at < end
  require is_step(surface, link, :uncrowded_edges, sides[at].start(), b)

  claim end - start == 2 and following(sides[2 * start + 1 - at].start()) == b
  claim links(sides[at], sides[2 * start + 1 - at], surface, link)

  a = sides[at].start()
  step_is_on_one_edge(surface, link, a, b)
  prove every other in 0..sides.size {
    (start <= other < end) == (sides[other].start() == a or sides[other].start() == preceding(b))
  } by {
    judges_edges(sides[at], sides[other], surface)
  }

  // No side is in the list twice, so there is no room for a third.
  if end - start > 2 { prove sides[start].start() != sides[start + 1].start() }
}

proof fn step_is_on_one_edge(surface: Surface, link: Link, a: Int, b: Int) {
  require is_step(surface, link, :uncrowded_edges, a, b)

  claim can_link(surface, :smooth, a) and can_link(surface, :smooth, preceding(b))
  claim a != preceding(b)
    and following(preceding(b)) == b
    and leave_by_one_edge(surface, a, preceding(b))
}
