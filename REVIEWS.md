# Reviews

## 2027-01-07, after 16-bit indices (499978f)
**No bug found.**

### What I tried
- 500,000 random tangled meshes from C++, and 200,000 of them again with a release build, against a
  separate model of NOTES.md's rules. They had crowded edges, ties, -0, seams, numbers and masks. The
  counts, indices, normals and tangents all agreed. So did a second shading, 16-bit indices in the
  middle of a list, and a buffer that was one vertex short.
- 40,000 triangles with coordinates from 1e-37 to 1e37, against exact fractions.
- Copies on each side of vertex 65535, extreme counts, angles and layouts, a 6 GB buffer, all the
  arguments side by side in one block, and a caller that flushes tiny floats, rounds up and traps.
- A million triangles in eleven shapes and orders, which took at most 2.1 s each. Ten million took 14 s.
- README.md's three calls, and the viewer on odd, doubled, cut and large files.

### For the owner to decide
I saw each of these. None breaks a written rule, but each could hurt a user.

1. **Shading one part of a list can spoil another.** Take the vertices (0, 0, 0), (1, 0, 0), (0, 1, 0)
   and (0, 0, 1), with spare room, and the list 0 1 2 1 0 3. Shade each triangle in a call of its own,
   at 30 degrees. Both calls succeed with no copies, and the second changes vertex 0's normal from
   (0, 0, 1) to (0, 1, 0), so the first triangle is lit 90 degrees off there. README.md suggests
   shading "in parts", and doesn't say that each part needs its own vertices.
2. **Each part pays for the whole vertex buffer.** A grid of a million vertices and two million
   triangles takes 1.2 s in one call. As 1,000 ranges of its 32-bit indices, it takes 162 s.
3. **At 180 degrees, a two-sided sheet's back is lit as its front.** That's the angle at which
   README.md lets the groups decide. With a triangle and its reverse in one group, each with its own
   vertices, both get (0, 0, 1). At 179 degrees the back gets (0, 0, -1).
4. **A copy may get index 65535,** as when the ticket's roof is split with 65,534 vertices in use. The
   call succeeds, but glTF forbids that index, and WebGL 2 always takes it for a restart.
5. **A 16-bit call refuses a copy after vertex 65535,** as with 65,535 in use. This is NOTES.md's open
   question. Both buffers are left alone, and I agree with the choice.
6. **Flat polygons far from the origin get needless copies.** Of 1,000 turned squares with sides of 0.1
   and the value 0, none was split on its diagonal with coordinates of 10 to 20. With 100 to 200, 66
   were, and with 1,000 to 2,000, 477.
7. **The viewer draws some files wrongly, and exits with 0.**
   - A concave face is partly filled in, as with the L whose corners are (2, 0), (2, 1), (1, 1), (1, 2),
     (0, 2) and (0, 0). Only a comment in viewer.cpp says that faces have to be convex.
   - Two files that each begin with a byte order mark and a `v` line, joined by `cat`, lose the second
     one's first vertex. With a triangle in each, as `f -3 -2 -1`, it reads 5 vertices and draws the
     wrong shape.
   - bolt.obj in UTF-16, or with only carriage returns between its lines, gives a blank picture and
     "0 vertices became 0".

Two limits that the owner has accepted are as README.md says. A texture that's squeezed 100,000 to 1
lost its tangent. And at a crease angle of 180, a sloping plate 0.1 wide with a point halfway along
its diagonal was flat at the origin, but had a normal 62 degrees off at (1000, 1000, 1000).

## 2027-01-07, a second look at the same code (f7ad27f)
**One bug, in the viewer. None in the library.**

### The bug: the viewer takes minutes on a model made of long, thin faces
**Input.** A bundle of 10,000 tubes with 48 sides each, such as a CAD program gives for a heat
exchanger. It has 960,000 triangles. Save this script's output as tubes.obj, and run
`dist/viewer tubes.obj 30 tubes.pgm`.
```python
from math import cos, sin, pi
for tube in range(10000):
    for side in range(48):
        x, y = tube % 100 + 0.4 * cos(side * pi / 24), tube // 100 + 0.4 * sin(side * pi / 24)
        print(f"v {x:.6f} {y:.6f} 0\nv {x:.6f} {y:.6f} 500")
    for side in range(48):
        a, b = 96 * tube + 2 * side + 1, 96 * tube + 2 * ((side + 1) % 48) + 1
        print("f", a, b, b + 1, a + 1)
```
**The right answer** is the picture in seconds. README.md gives 0.3 to 5 seconds for shading a million
triangles, and the viewer takes 4 s in all if these tubes are 1 long in place of 500. A throwaway copy
of the viewer saved the long tubes' picture, byte for byte, in 14 s.

**What it did.** It printed nothing for 204 s, and then saved the picture and exited with 0. Two like
bundles took 139 s and 156 s. The first 1,000 tubes alone took 33 s, and a disc that's one face with
100,000 corners took 18 s.

### What I tried
I left out the random meshes and extreme numbers above. Apart from what's listed here, all was right.
- Spheres, a torus, a tube, a cone, a Möbius strip and a helicoid, of up to two million triangles,
  against their true normals, tangents and w.
- 100,000 meshes with each buffer against an unreadable page. Those that were one byte short of room
  were refused with both buffers read-only.
- Running out of memory at each allocation on 300 of them, and at every limit on a mesh with crowded
  edges. Nothing leaked, and a call that stopped left the buffers alone.
- A million calls in a row, 20,000 short-lived threads, 16 first calls at once, a 32 KB stack, a fork,
  and four threads on neighboring ranges of one 16-bit list.
- The header as C++11 to C++23, and the library inside a shared object.
- Rule 15, against the library from before 16-bit indices (7dd6a4f). Its callers compile unchanged, and
  its large.cpp runs the same number of instructions, to 0.1%. Twelve meshes of a million triangles got
  the same bytes, in under 4 s each. They included voxels, layered sheets and positions that might
  collide in a hash table.
- The viewer on a pipe, a full disk, vertex colors, names that look like `v` or `f` lines, and faces
  that come before their vertices.

### For the owner to decide
I saw each of these. None breaks a written rule, but each could hurt a user.

1. **The textbook sphere gets a dark hole at one pole, at 179 or 180 degrees.** Take 32 by 16 quads,
   each cut in two, with the corners (cos 2πu sin πv, cos πv, sin 2πu sin πv) worked out in floats. As
   `sinf(π)` is -0.00000009, one pole is a tiny ring with needles that face inward, and a needle is a
   real face. That pole's normals point into the sphere, 174 degrees off, on all 32 faces that can be
   seen there. It happens in README.md's call with groups at 180, and in the viewer's left-hand view.
   From 30 to 120 degrees it looks right, but gets 95 copies, where a sphere with exact poles gets none.
2. **A needle too thin to see dents a flat plate, even at 30 degrees and near the origin.** Take the
   vertices (1, 1, 1), (1.0000002, 1, 1.0000001), (1, 2, 1), (1, 0, 1), (0, 1, 1) and (2, 1, 1), and the
   triangles 4 0 2, 4 3 0, 1 5 2, 1 3 5, 0 1 2 and 1 0 3. It's flat to the last bit of a float, but
   vertex 0's normal is 13 degrees off. Of 1,000 such plates, turned at random, 302 were over 5 degrees
   off. README.md only warns of a dent from coordinates that were "rounded coarsely".
3. **Where two-sided sheets meet in a T, a back is lit as a front from 90 degrees up,** and not just
   at 180, as the first review's case 3 has it. Take the vertices (0, 0, 0), (0, 1, 0), (-1, 0, 0),
   (1, 0, 0) and (0, 0, 1), and the triangles 0 1 2, 1 0 3 and 0 1 4, and then their reverses. At 89
   degrees each has its own face's normal. At 90 all six have (0, 0, 1) on the shared edge, even the
   floor's underside, since the wall's faces join it to the top.
4. **The viewer has three more ways to save a wrong picture and exit with 0.**
   - A face that goes on to the next line loses the rest of its corners if the backslash touches an
     entry with a slash. `f 1/1 2/2 3/3\` and then `4/4` draws a triangle. With a space before the
     backslash, it's refused as a bad face.
   - A face with fewer than three corners is dropped, even `f 1 99` in a file with four vertices.
   - Map coordinates are rounded to floats. A square with sides of 0.1 at (500000, 4500000, 0) gives a
     blank picture.
5. **The viewer doesn't question the picture's name.** Given the model's own name, it overwrites the
   model. `viewer bolt.obj 30 --groups` ignores the groups and saves a file named `--groups`. With
   `/dev/stdout` sent to a file, its line of words overwrites the picture's header.
