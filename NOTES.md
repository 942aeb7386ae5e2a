# Notes

## Open questions about the spec
None.

## Rules that must always hold
1. My model keeps its shape. Every triangle keeps its order and its exact corner positions, and each
   corner keeps the rest of my data too, such as its color.
2. A call that's refused leaves my buffers untouched.
3. If the copies won't fit, I'm told the exact capacity: that many vertices is enough, and one fewer
   isn't.
4. Faces joined around a vertex by smooth edges share one normal there, and no other face bends it.
5. The two sides of a mirrored seam get their own tangents, and still share their normal.
6. Every corner gets a unit normal, and a unit tangent at right angles to it, however bad its
   triangle is. I never get a NaN.
7. A broken model is refused with a reason, and never crashes my viewer.
8. A triangle whose corners are in a line, which means that it has an angle of more than 179.99
   degrees, never bends another face's normal or tangent, never joins two faces, and never needs a
   copy. It keeps its place, its indices and its exact corner positions.
9. A triangle whose texture coordinates are in a line, by the same limit, never bends another face's
   tangent, never joins two faces' tangents, and never needs a copy for a tangent. It still counts
   toward normals.
10. Faces that cancel out still share one unit normal.
11. A crease that my smoothing groups ask for is never smoothed over, at any crease angle. A face bends
    another's normal or tangent at a point only if edges that both the groups and the angle allow join
    them there.
12. Giving every triangle the same value, other than 0, gives exactly the answer of giving no list.
13. Rules 1 to 10 hold with smoothing groups too, and are checked as strongly.
14. The width of my indices never changes how a model is lit. A mesh that's shaded with 16-bit indices
    has, byte for byte, the vertices that it gets with 32-bit ones.
15. Callers with 32-bit indices compile unchanged, and get the same answers as fast.
16. The viewer never changes the model's file.
17. In the viewer, a face that doesn't cross or touch itself keeps its outline, unless the file is
    refused.

## Other rules
- Faces are joined by their positions, and not by their indices. Importers repeat a vertex at every
  texture seam, and going by index would leave a line in the lighting there. So a crease can't be
  forced by repeating vertices: only the angle or the smoothing groups make one.
- Positions are the same only if they're exactly equal, with 0 equal to -0.
- The caller gives the crease angle, and faces that meet at exactly that angle are smooth. An edge
  stays smooth up to 0.01 degrees past it, so that rounding doesn't make only some of a regular
  shape's edges sharp.
- The caller may give a smoothing group value for each triangle. An edge is then smooth only if the
  angle allows it and its faces share a group: numbers that are equal and not 0, or masks with a bit in
  common. Faces that share none still share a normal at a point if smooth edges join them around it.
- A value of 0 means flat. Two faces that both have it are judged as at a crease angle of 0, with its
  0.01 degrees to spare. If just one has it, their edge is sharp.
- A list without exactly one value for each triangle is refused, even if it's empty. Every other reason
  comes before that one, apart from copies that 16 bits can't number, and then lack of room, which
  comes last.
- A call with 16-bit indices is refused with `too_large_for_u16` if a copy would be vertex 65536 or
  later. That's so even if the buffer is short, since no room would be enough. A copy may get index 65535.
- 16-bit indices only limit the numbers of copies. A buffer with more than 65536 vertices in use is
  shaded if it needs no copy.
- If more than two faces share an edge, each pair is judged by itself, so both sides of a two-sided
  sheet stay smooth.
- Faces aren't joined if they only touch at a point, or if they're wound against each other.
- Each face counts toward a normal or a tangent by the angle of its corner. If the faces cancel out,
  so that the average of their unit directions is no longer than 0.0001, the first of them decides.
- Faces share a tangent across a smooth edge if both or neither are mirrored, and their texture
  coordinates agree at both of its ends.
- Of the triangles that have an area, the first to use a vertex keeps it. The vertex's tangent is that
  of the first triangle on it that has an area in the texture too. Copies for creases come before
  copies for seams, each in the order of the indices. Vertices are never merged or removed.
- A vertex that no triangle uses is left alone, and may hold anything.
- A triangle with no area joins nothing, and keeps its indices. A vertex that only such triangles use
  gets the normal (0, 0, 1). Their smoothing groups change nothing.
- A triangle with no area in the texture joins no tangents, and needs no copy for one. A vertex that
  only such triangles use gets some tangent at right angles to its normal, with a w of 1.
- A needle is a real face, in space or in the texture, however long it is and whichever corner is first.
- A position or texture coordinate that's infinite or NaN is refused, if a triangle uses it.
- A layout is refused if a field sticks out of the vertex, or the normal or tangent overlaps a field.
- Shading a mesh again with the same angle and smoothing groups changes nothing.
- If the model and the picture are one file, by any name or link, the viewer says
  `viewer: the picture would overwrite the model`, before it reads anything. That goes to standard
  error, and exits with 1. Any other file may be replaced.
- A picture's name that begins with `--` gets the usage line and exit code 2.
- The viewer gives the same picture, words and exit code if any line begins with UTF-8 byte order marks.
- The viewer cuts a face as a fan from its first corner, unless a triangle of that is wound backward. A
  triangle with no area doesn't count, nor does one whose corners are in a line and that rounding to
  floats could have turned over. So a point that's written on a straight side doesn't make it concave.
- A corner that's repeated straight away doesn't count as an outline touching itself.
- If a face's line ends in a backslash, apart from white space and any comment, the backslash counts as
  a space, and the face goes on with the next line, if there is one. No other line is continued. A bad
  face is shown by its first line.
- If a face's entry, up to its first slash, isn't a whole number or is too large to read, the viewer
  says `viewer: bad face: ` and the line. If a vertex's coordinate or the crease angle isn't wholly a
  number that it can read, it says `viewer: bad vertex: ` and the line, or `viewer: bad crease angle: `
  and what it was given. Each goes to standard error, exits with 1, and writes no picture.
- A face with fewer than three corners is a bad face. If the viewer finds no face, and nothing else is
  wrong with the file or the crease angle, it says `viewer: no faces`, in the same way.
- The viewer ignores `s` lines unless its fourth argument is `--groups`. Any other fourth argument gets
  the usage line and exit code 2. With the option, the right-hand view uses them as numbers, and the
  left-hand one stays melted.
- An `s` line's value goes to every triangle of the faces after it, until the next one. It's `off` for
  0, `on` for 1, or digits alone, up to 4294967295. Faces before the first `s` line share a group that
  no `s` line can name. An `s` line without exactly one such value, apart from a comment, gives
  `viewer: bad smoothing group: ` and the line, in the same way as a bad face.
