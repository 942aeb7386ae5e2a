// Sorts corners into groups, by joining them two at a time.

import graph { UnionFind }
import ./faces { Face }
import ./side { Side }

// Groups are numbered in the order of their first corners. A corner may be in none.
pub data Groups { of_corner: List<u32>, first_triangles: List<u32> }

pub fn Groups.count(self) -> Size { @first_triangles.size }

// There are fewer corners than this, so no group has it as its number.
pub const no_group = u32.max_value()

pub type Joins { sets: UnionFind }

pub fn Joins.new() -> Joins { Joins { sets: UnionFind.new() } }

// Joins two triangles' corners at each end of an edge that they share.
pub fn Joins.add(edit self, a: Side, b: Side) {
  _ = @sets.union(a.low_corner, b.low_corner)
  _ = @sets.union(a.high_corner, b.high_corner)
}

// Numbers the groups. Only the corners of faces that take part get one, and only they may have been
// joined.
pub fn Joins.groups(edit self, faces: [Face], takes_part: fn(Face) -> Bool) -> Groups {
  var of_corner = List.filled(3 * faces.size, no_group), first_triangles = List<u32>()
  for triangle, face in faces {
    if not takes_part(face) { continue }

    for corner in 3 * triangle..3 * triangle + 3 {
      first = @sets.find(corner)  // A set's root is its smallest member.
      if first == corner {
        of_corner[corner] = u32(first_triangles.size)
        first_triangles.push(u32(triangle))
      } else {
        of_corner[corner] = of_corner[first]
      }
    }
  }

  Groups { of_corner, first_triangles }
}
