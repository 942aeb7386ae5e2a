# Reviews

## 2027-01-07, after 16-bit indices (499978f)
**No bug found.**

### What I tried
- 500,000 random tangled meshes from C++, and 200,000 of them again with a release build, against a
  separate model of NOTES.md's rules. They had crowded edges, ties, -0, seams, numbers and masks. The
  counts, indices, normals and tangents all agreed. So did a second shading, 16-bit indices in the
  middle of a list, and a buffer that was one vertex short.
- 40,000 triangles with coordinates from 1e-37 to 1e37, against exact fractions.
- Copies on each side of vertex 65535, extreme counts, angles and layouts, a 6 GB buffer, all the
  arguments side by side in one block, and a caller that flushes tiny floats, rounds up and traps.
- A million triangles in eleven shapes and orders, which took at most 2.1 s each. Ten million took 14 s.
- README.md's three calls, and the viewer on odd, doubled, cut and large files.

### For the owner to decide
I saw each of these. None breaks a written rule, but each could hurt a user.

1. **Shading one part of a list can spoil another.** Take the vertices (0, 0, 0), (1, 0, 0), (0, 1, 0)
   and (0, 0, 1), with spare room, and the list 0 1 2 1 0 3. Shade each triangle in a call of its own,
   at 30 degrees. Both calls succeed with no copies, and the second changes vertex 0's normal from
   (0, 0, 1) to (0, 1, 0), so the first triangle is lit 90 degrees off there. README.md suggests
   shading "in parts", and doesn't say that each part needs its own vertices.
2. **Each part pays for the whole vertex buffer.** A grid of a million vertices and two million
   triangles takes 1.2 s in one call. As 1,000 ranges of its 32-bit indices, it takes 162 s.
3. **At 180 degrees, a two-sided sheet's back is lit as its front.** That's the angle at which
   README.md lets the groups decide. With a triangle and its reverse in one group, each with its own
   vertices, both get (0, 0, 1). At 179 degrees the back gets (0, 0, -1).
4. **A copy may get index 65535,** as when the ticket's roof is split with 65,534 vertices in use. The
   call succeeds, but glTF forbids that index, and WebGL 2 always takes it for a restart.
5. **A 16-bit call refuses a copy after vertex 65535,** as with 65,535 in use. This is NOTES.md's open
   question. Both buffers are left alone, and I agree with the choice.
6. **Flat polygons far from the origin get needless copies.** Of 1,000 turned squares with sides of 0.1
   and the value 0, none was split on its diagonal with coordinates of 10 to 20. With 100 to 200, 66
   were, and with 1,000 to 2,000, 477.
7. **The viewer draws some files wrongly, and exits with 0.**
   - A concave face is partly filled in, as with the L whose corners are (2, 0), (2, 1), (1, 1), (1, 2),
     (0, 2) and (0, 0). Only a comment in viewer.cpp says that faces have to be convex.
   - Two files that each begin with a byte order mark and a `v` line, joined by `cat`, lose the second
     one's first vertex. With a triangle in each, as `f -3 -2 -1`, it reads 5 vertices and draws the
     wrong shape.
   - bolt.obj in UTF-16, or with only carriage returns between its lines, gives a blank picture and
     "0 vertices became 0".

Two limits that the owner has accepted are as README.md says. A texture that's squeezed 100,000 to 1
lost its tangent. And at a crease angle of 180, a sloping plate 0.1 wide with a point halfway along
its diagonal was flat at the origin, but had a normal 62 degrees off at (1000, 1000, 1000).
