# Notes

## Open questions about the spec
None.

## Rules that must always hold
The library's rules hold with or without smoothing groups, and are checked as strongly either way.

1. My model keeps its shape. Every triangle keeps its order and its exact corner positions, and each
   corner keeps the rest of my data too, such as its color.
2. A broken model is refused with a reason, and never crashes my viewer. Any call that's refused leaves
   my buffers untouched.
3. If the copies won't fit, I'm told the exact capacity: that many vertices is enough, and one fewer
   isn't.
4. Faces joined around a vertex by smooth edges share one normal there, even if they cancel out. No
   other face bends their normal or their tangent. An edge is smooth only if both the crease angle and
   my smoothing groups allow it, so a crease that the groups ask for is kept at any angle.
5. The two sides of a mirrored seam get their own tangents, and still share their normal.
6. Every corner gets a unit normal, and a unit tangent at right angles to it, however bad its
   triangle is. I never get a NaN.
7. A triangle with no area never bends another face's normal or tangent, never joins two faces, and
   never needs a copy. It keeps its indices, and its smoothing group changes nothing. One with no area
   in the texture still counts toward normals, but never bends or joins tangents, and never needs a copy
   for one. In both cases, that includes any triangle with an angle of more than 179.99 degrees.
8. Giving every triangle the same value, other than 0, gives exactly the answer of giving no list.
9. The width of my indices never changes how a model is lit. A mesh that's shaded with 16-bit indices
   has, byte for byte, the vertices that it gets with 32-bit ones.
10. The viewer never changes the model's file.
11. In the viewer, a face that doesn't cross or touch itself keeps its outline, unless the file is
    refused. A corner that's repeated straight away doesn't count as touching.

## Other rules
These are the ones that neither SPEC.md nor README.md gives.

### The library
- Faces are joined by their positions, with 0 equal to -0, and not by their indices. Importers repeat a
  vertex at every texture seam, and going by index would leave a line in the lighting there. So a crease
  can't be forced by repeating vertices: only the angle or the smoothing groups make one.
- An edge stays smooth up to 0.01 degrees past the crease angle, so that rounding doesn't make only some
  of a regular shape's edges sharp. Two flat faces, whose value is 0, get that much to spare too.
- Faces that share no smoothing group still share a normal at a point if smooth edges join them around it.
- If more than two faces share an edge, each pair is judged by itself, so both sides of a two-sided
  sheet stay smooth.
- Faces share a tangent across a smooth edge if both or neither are mirrored, and their texture
  coordinates agree at both of its ends.
- Of the triangles that have an area, the first to use a vertex keeps it. The vertex's tangent is that
  of the first triangle on it that has an area in the texture too. If there's none, it gets some tangent
  at right angles to its normal, with a w of 1.
- Copies for creases come before copies for seams, each in the order of the indices.
- A needle is a real face in the texture as it is in space, however long it is and whichever corner is
  first.
- 16-bit indices only limit the numbers of copies. A buffer with more than 65536 vertices in use is
  shaded if it needs no copy.
- A call that has several faults is refused for the first of `bad_crease_angle`, `bad_layout`,
  `bad_vertex_count`, `partial_triangle`, `too_large`, `bad_index`, `not_finite`, `bad_group_count`,
  `too_large_for_u16` and `needs_capacity`. Of two bad indices, or two vertices that aren't finite, the
  one that's earlier in the indices is blamed.

### The viewer
- A fourth argument other than `--groups`, or a picture's name that begins with `--`, gets the usage line
  and exit code 2.
- Any other error goes to standard error after `viewer: `, exits with 1, and writes no picture. Only the
  first of these is reported.
  1. `the picture would overwrite the model`, if they're one file by any name or link. Any other file may
     be replaced.
  2. `can't open` or `can't read` and the model's name, or else the file's first bad line:
     - `bad vertex: ` and the line, if a coordinate isn't wholly a number that the viewer can read.
     - `bad face: ` and its first line, if it has fewer than three corners, or if an entry, up to its
       first slash, isn't a whole number or is too large to read.
     - `bad smoothing group: ` and the line, if an `s` line hasn't exactly one value, apart from a comment.
  3. The library's reason for refusing the model.
  4. `bad crease angle: ` and what was given, if that isn't wholly a number that the viewer can read, or
     else the library's reason for refusing the angle.
  5. `no faces`.
  6. `can't write` and the picture's name.
- UTF-8 byte order marks at the start of any line change nothing.
- If a face's line ends in a backslash, apart from white space and any comment, the backslash counts as
  a space, and the face goes on with the next line, if there is one. No other line is continued.
- A face is cut as a fan from its first corner, unless a triangle of that is wound backward. A triangle
  with no area doesn't count, nor does one whose corners are in a line and that rounding to floats could
  have turned over. So a point that's written on a straight side doesn't make a face concave.
- Without `--groups`, `s` lines are ignored. With it, their values are numbers and not masks, and the
  left-hand view stays melted.
- An `s` line's value goes to every triangle of the faces after it, until the next one. It's `off` for
  0, `on` for 1, or digits alone, up to 4294967295. Faces before the first `s` line share a group that
  no `s` line can name.
