// Finds the edges that triangles share.

import ./mesh { next_corner }
import ./rules { can_link, following }
import ./side { Side, point_of }
import ./surface { Surface }

// Whether the list has each side of each triangle with an area once, and nothing else.
pub spec fn are_all_sides(sides: [Side], surface: Surface) -> Bool {
  sides.size <= surface.corner_count()
    and sides.all_distinct(side => side.start())
    and every side in sides { side.is_on(surface) }
    and every corner in 0..surface.corner_count() {
      if can_link(surface, :smooth, corner) {
        any side in sides { side.start() == corner }
      }
    }
}

pub spec fn is_sorted_by_edge(sides: [Side]) -> Bool {
  every j in 0..sides.size {
    every i in 0..j {
      sides[i].low_point < sides[j].low_point
        or (sides[i].low_point == sides[j].low_point and sides[i].high_point <= sides[j].high_point)
    }
  }
}

// Returns the sides of the triangles that have an area, with those of each edge next to each other.
pub fn sides_by_edge(surface: Surface) -> List<Side> {
  claim never panics
  claim terminates
  claim are_all_sides(result, surface) and is_sorted_by_edge(result)

  var sides = sides_by_low_point(surface)
  sort_by_high_point(edit sides)
  sides
}

// Returns where the sides of the edge that begins at `start` end.
pub fn edge_end(sides: [Side], start: Size) -> Size {
  require start < sides.size

  claim never panics
  claim terminates
  claim start < result <= sides.size
  claim every at in start..result { sides[at].is_beside(sides[start]) }
  claim result == sides.size or not sides[result].is_beside(sides[start])

  var end = start + 1
  while end < sides.size and sides[end].is_beside(sides[start]) { end += 1 }
  end
}

fn sort_by_high_point(edit sides: [Side]) {
  proved require is_sorted_by_low_point(sides)

  claim never panics
  claim terminates
  claim is_permutation(sides, old sides) and is_sorted_by_edge(sides)

  var start = 0
  while start < sides.size {
    invariant is_sorted_by_edge(sides[..start])
    invariant 0 == start
      or start == sides.size
      or sides[start - 1].low_point < sides[start].low_point

    var end = start + 1
    while end < sides.size and sides[end].low_point == sides[start].low_point { end += 1 }
    sides[start..end].sort_by(side => side.high_point)
    start = end
  }
}

spec fn is_sorted_by_low_point(sides: [Side]) -> Bool {
  every j in 0..sides.size {
    every i in 0..j { sides[i].low_point <= sides[j].low_point }
  }
}

// This is a counting sort. Each point's cursor says where its next side goes.
fn sides_by_low_point(surface: Surface) -> List<Side> {
  claim never panics
  claim are_all_sides(result, surface) and is_sorted_by_low_point(result)

  var cursors = first_places(surface)
  spec starts = cursors

  // Where each corner's side was put.
  spec var places = List<Int>()
  blank = Side { low_point: 0, high_point: 0, low_corner: 0, high_corner: 0 }
  var sides = List.filled(cursors[surface.points.size], blank)
  for corner in 0..surface.corner_count() {
    invariant cursors.size == starts.size
      and sides.size == starts[surface.points.size]
      and places.size == corner
    invariant every point in 0..surface.points.size {
      cursors[point] == starts[point] + count_at(surface, point, corner)
        and cursors[point] <= starts[point + 1]
    }

    invariant every point in 0..surface.points.size {
      every at in Int(starts[point])..Int(cursors[point]) {
        sides[at].is_on(surface)
          and sides[at].low_point == point
          and sides[at].start() < corner
          and places[sides[at].start()] == at
      }
    }

    invariant every done in 0..corner {
      if can_link(surface, :smooth, done) {
        starts[low_point_of(surface, done)] <= places[done] < cursors[low_point_of(surface, done)]
          and sides[places[done]].start() == done
      }
    }

    spec places = places + [Int(cursors[low_point_of(surface, corner)])]
    if not surface.face_at(corner).has_area { continue }

    side = side_from(surface, u32(corner))
    proof count_grows(surface, side.low_point, corner + 1, surface.corner_count())
    prove every done in 0..corner {
      if can_link(surface, :smooth, done) { places[done] != cursors[side.low_point] }
    }

    sides[cursors[side.low_point]] = side
    cursors[side.low_point] += 1
  }

  prove every at in 0..sides.size {
    any point in 0..surface.points.size { starts[point] <= at < starts[point + 1] }
  }

  sides
}

// Returns how many sides have a lower low end than each point, and then how many there are in all.
fn first_places(surface: Surface) -> List<u32> {
  spec points = surface.points.size
  spec corners = surface.corner_count()
  claim never panics
  claim result.size == points + 1 and result[0] == 0 and result[points] <= corners
  claim every point in 0..points {
    result[point + 1] == result[point] + count_at(surface, point, corners)
  }

  claim every j in 0..=points {
    every i in 0..j { result[i] <= result[j] }
  }

  var counts = List.filled(surface.points.size + 1, u32(0))
  for corner in 0..surface.corner_count() {
    invariant counts.size == points + 1 and counts[0] == 0
    invariant every point in 0..points { counts[point + 1] == count_at(surface, point, corner) }

    if surface.face_at(corner).has_area {
      counts[Int(side_from(surface, u32(corner)).low_point) + 1] += 1
    }
  }

  for point in 1..counts.size {
    invariant every done in 0..point { counts[done] == count_below(surface, done, corners) }
    invariant every left in point..counts.size {
      counts[left] == count_at(surface, left - 1, corners)
    }

    counts[point] += counts[point - 1]
  }

  counts
}

inline fn side_from(surface: Surface, from: u32) -> Side {
  proved require from < surface.corner_count() and can_link(surface, :smooth, from)

  claim result.is_on(surface)
    and result.start() == from
    and result.low_point == low_point_of(surface, from)

  to = next_corner(from)
  (from_point, to_point) = (surface.point_at(from), surface.point_at(to))
  (low_corner, high_corner) = if from_point < to_point { (from, to) } else { (to, from) }
  Side {
    low_point: min(from_point, to_point),
    high_point: max(from_point, to_point),
    low_corner,
    high_corner,
  }
}

spec fn low_point_of(surface: Surface, corner: Int) -> Int {
  require 0 <= corner < surface.corner_count()

  claim 0 <= result < surface.points.size

  min(point_of(surface, corner), point_of(surface, following(corner)))
}

// How many of the sides that start at the first `corners` corners have a low end below this point.
spec fn count_below(surface: Surface, point: Int, corners: Int) -> Int {
  require 0 <= corners <= surface.corner_count()

  claim 0 <= result <= corners
  claim if point <= 0 { result == 0 }

  if corners == 0 { return 0 }
  last = corners - 1
  count_below(surface, point, last)
    + Int(can_link(surface, :smooth, last) and low_point_of(surface, last) < point)
}

spec fn count_at(surface: Surface, point: Int, corners: Int) -> Int {
  require 0 <= corners <= surface.corner_count()

  count_below(surface, point + 1, corners) - count_below(surface, point, corners)
}

proof fn count_grows(surface: Surface, point: Int, fewer: Int, more: Int) {
  require 0 <= fewer <= more <= surface.corner_count()

  claim count_at(surface, point, fewer) <= count_at(surface, point, more)
}
