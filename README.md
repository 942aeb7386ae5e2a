# Creases
Creases is a library that works out how a triangle mesh should be lit. A C++ program gives it interleaved
vertices and triangle indices, and it writes each vertex's *normal,* the direction that it faces, and its
*tangent,* the direction that its texture runs.

A model looks melted if its corners are shaded as if they were round. So where faces meet too sharply, or
a texture is mirrored, the library appends copies of the vertices and rewrites the indices. If the copies
won't fit, it changes nothing and says exactly how much room it needs.

The library is written in Stet. It's proved that your model keeps its shape and its data, and that the
room it asks for is exact. The arithmetic that finds each direction is only tested.
[What's proved](#whats-proved) and [What's only tested](#whats-only-tested) have the full lists.

## Call it from C++
Save this program as example.cpp, in the folder that holds this README.
```cpp
#include <cstddef>
#include <cstdio>
#include "creases.h"

struct Vertex { float position[3], normal[3], uv[2], tangent[4]; };

int main() {
  // Two triangles that meet at a right angle, with room for four more vertices.
  Vertex vertices[8] = {{{0, 0, 0}, {}, {0, 0}, {}}, {{1, 0, 0}, {}, {1, 0}, {}},
                        {{0, 1, 0}, {}, {0, 1}, {}}, {{0, 0, 1}, {}, {0, -1}, {}}};
  uint32_t indices[6] = {0, 1, 2, 1, 0, 3};
  creases_Layout layout = {
      .stride = sizeof(Vertex),
      .position = offsetof(Vertex, position),
      .normal = offsetof(Vertex, normal),
      .texture = {true, {.uv = offsetof(Vertex, uv), .tangent = offsetof(Vertex, tangent)}},
  };

  creases_IntOrProblem result = creases_shade(
      {reinterpret_cast<uint8_t *>(vertices), sizeof vertices}, 4, &layout, {indices, 6}, 30);
  if (result.kind == creases_IntOrProblem_failed) return 1;
  std::printf("%d vertices\n", int(result.ok));
}
```
Then run these commands in that folder. They build the library and its header, build the program, and
run it.
```sh
stet build --lib c creases.stet -o dist/c
c++ -std=c++20 -O2 -Idist/c example.cpp dist/c/libcreases.a -pthread -o dist/example
dist/example
```
The program prints this, since the edge between the triangles is sharp, and each of its ends gets a copy.
```text
6 vertices
```
To build a library to ship, write `release` in place of `build`. The header, creases.h, calls its claims
"not proved" after `stet build`, which skips the proofs, and proved after `stet release`.

### The arguments and the result
- The first argument is the whole buffer, in bytes, and the second is how many vertices are in use.
- The layout says where each field is in a vertex. For normals alone, write `.texture = {}`.
- The indices are 32 bits wide in this call, and a triangle's run counterclockwise from its front.
- The last argument is the crease angle, from 0 to 180 degrees. An edge is sharp if its faces' normals
  differ by more than that.
- A call that succeeds returns the new count of vertices. `creases_describe` puts any failure into words.
- A failure of kind `creases_Problem_needs_capacity` holds the number of vertices to make room for.
  [model.hpp](hosts/cpp/model.hpp) grows a `std::vector` and calls again. Spare room for as many
  vertices as there are indices is always enough.
- A tangent points the way that u grows, and v grows toward `w * cross(normal, tangent)`. They aren't
  MikkTSpace's, so a normal map that was baked for those may look slightly different.
- Threads may shade different buffers at once. The two buffers mustn't overlap, or the call aborts.

### With smoothing groups
To let a model's own groups say where its creases are, make this call in place of the one above.
```cpp
  uint32_t values[2] = {1, 2};  // One for each triangle, in order.
  creases_SmoothingGroups groups = {.kind = creases_SmoothingGroups_numbers, .numbers = {values, 2}};
  creases_IntOrProblem result = creases_shade_with_groups(
      {reinterpret_cast<uint8_t *>(vertices), sizeof vertices}, 4, &layout, {indices, 6}, 170, &groups);
```
- An edge is smooth only if the crease angle allows it and its faces share a group. So at 170 degrees,
  the groups decide every edge but those that fold almost straight back.
- Use 170 and not 180, which smooths those too. That lights a two-sided sheet's back as its front, and
  turns the normals inward at a sphere's pole that rounding has opened into a tiny ring. Both are
  avoided at 170, unless the sphere has only a few bands. It doesn't avoid the limits on needles and on
  sheets that meet in a T, which are given [below](#fine-points-and-limits).
- With *numbers,* as in OBJ files, two faces share a group if their values are equal and not 0.
- With *masks,* as in 3DS and FBX files, they share one if some bit is set in both. For those, write
  `{.kind = creases_SmoothingGroups_masks, .masks = {values, 2}}`. Always set the kind, since leaving
  it out means that there's no list.
- 0 means flat. Two faces that both have it are judged as at a crease angle of 0, so a flat polygon
  isn't split along its diagonals. If just one has it, their edge is sharp.
- A list of the wrong length, even an empty one, is refused with `creases_Problem_bad_group_count`.
- The list is only read, so threads may share it. It mustn't overlap either buffer.

### With 16-bit indices
If your indices are 16 bits wide, make this call instead.
```cpp
  uint16_t indices[6] = {0, 1, 2, 1, 0, 3};
  creases_IntOrProblem result = creases_shade_u16(
      {reinterpret_cast<uint8_t *>(vertices), sizeof vertices}, 4, &layout, {indices, 6}, 30);
```
- For smoothing groups, call `creases_shade_u16_with_groups`, and add `&groups`. Their values are still
  32 bits wide.
- The answer is the one that 32-bit indices get. The indices are rewritten in place, and may start at
  any entry of a longer list.
- If a copy would be vertex 65536 or later, the call is refused with `creases_Problem_too_large_for_u16`,
  whatever the room. Shade that mesh with 32-bit indices, or in parts.
- Each part needs vertices of its own, since a later call overwrites the normal and the tangent of any
  that it shares. Nothing is smoothed between parts.
- 65535 is an ordinary index, and a copy may get it. So draw with primitive restart off.
- The call widens the indices in its scratch memory, which takes 12 more bytes a triangle.

## See it in the viewer
The viewer is a small caller that draws an OBJ file into a PGM picture.
```sh
stet build --lib c creases.stet -o dist/c
c++ -std=c++20 -O2 -Idist/c hosts/cpp/viewer.cpp dist/c/libcreases.a -pthread -o dist/viewer
dist/viewer hosts/cpp/bolt.obj 30 dist/bolt.pgm
```
That prints "66 vertices became 126", and draws a bolt twice: melted on the left, and with a crease angle
of 30 degrees on the right. Add `--groups` as the last argument, and the right-hand view follows the
file's `s` lines too.

## Fine points and limits
[NOTES.md](NOTES.md) has the rules that must always hold, and those that are finer than these.

### Thin triangles
- A triangle with an angle of more than 179.99 degrees has its corners in a line, and counts as having
  no area. It keeps its indices, and has no effect on other faces.
- The same limit applies in the texture. A triangle with no area there still counts toward normals,
  but toward no tangent or w, and needs no copy for one. So a texture that's squeezed about 10,000 to 1
  can lose its tangent.
- A *needle,* which is a long thin triangle with no such angle, is a real face. With groups or without,
  it bends its neighbors even if it's only as wide as rounding.

### Faces that cancel out
- A normal or a tangent is the average of its faces' unit directions, weighted by corner angle. Faces
  cancel out if that's no longer than 0.0001, and the first of them then decides. So the tip of a spike
  that's sharper than about 0.01 degrees gets its first face's normal.
- Two-sided sheets that meet in a T are mislit from 90 degrees up, with groups or without.

### Rounding
- Coordinates that were rounded coarsely can still miss the limit for a line or the one for canceling
  out, and leave a dent or bend a tangent.
- A small flat polygon that's far from the origin can get needless copies, since rounding tilts its
  triangles against each other. Of 1,000 turned squares with sides of 0.1 and the group value 0, none was
  split with coordinates of 10 to 20, and about half were with 1,000 to 2,000.

### Time and memory
- A million triangles in a smooth grid take about 0.3 seconds on one core, and 140 MB of scratch memory.
  Scattered at random over three million vertices, they take 3 seconds and 520 MB. If they're all on one
  edge, with smoothing groups, they take 2 to 5 seconds.
- Each call takes time for the whole vertex buffer, apart from its spare room, however few triangles it
  has. A grid of a million vertices took 1.2 seconds in one call, and 162 seconds as 1,000 ranges of its
  indices.
- Running out of memory aborts the process, unless the call is inside `creases_TRY`, as
  [tests.cpp](hosts/cpp/tests.cpp) shows.

### The viewer
- The viewer rounds coordinates to floats. So a square with sides of 0.1 at (500000, 4500000, 0) gives a
  blank picture.
- It takes each face as it's seen from the direction where its area is greatest. A face may be concave,
  and is cut into triangles that cover just its outline, on its own corners and wound as it is. An
  outline that crosses or touches itself may be cut in any way.
- A flat face can still get copies where a triangle has its corners in a line, as when its details are
  10,000 times smaller than it is.

## What's proved
These hold for every mesh and layout, with or without smoothing groups, unless memory runs out. They
hold for 16-bit indices too, apart from their one extra refusal.

An edge between two faces is *smooth* if both have exactly the same positions at its ends, they're
wound the same way, and the crease angle and the groups allow it. Faces are *joined* at a point if
smooth edges lead from one to the other around it. An edge is a *seam* if the texture jumps or is
mirrored there.

The proofs stop in three places.
- **Arithmetic is only tested.** That includes which way a face points, whether it has an area, whether
  it's mirrored, and the limit that a crease angle stands for. So it's proved which faces count toward
  a normal or a tangent, given those answers, but not that it points the right way.
- **An edge with more than two faces on it is *crowded*,** as on a two-sided sheet. It's proved that
  no wrong pair is joined there, but only tested that every smooth pair is. The two rules marked †
  are proved as if such edges were sharp.
- **Your pointers and sizes are taken on trust,** as are Stet's own libraries. A null pointer to the
  layout or the groups crashes. Arguments that overlap, or a kind of groups that isn't in the header,
  may abort the call.

**Your data**
- Every triangle keeps its order and its exact corner positions. Each corner keeps every other byte
  of its vertex too, apart from the normal and the tangent.
- Your vertices keep their numbers, every index is below the new count, and nothing after the last
  copy is written. A vertex that no triangle uses isn't written either.
- A call that's refused changes neither buffer.

**Normals and tangents,** as you read them from your buffer
- Faces that are joined at a point have the same normal there. If they're joined with no seam, they
  have the same tangent too. †
- A face's normal at a corner comes only from itself and the faces that are joined to it there. Its
  tangent comes only from that normal, itself and the faces that are joined to it with no seam.
- Two faces only share a vertex if they're joined there with no seam.
- A corner's w is -1 if its own face is mirrored and 1 if it isn't, whatever its neighbors are.

Two kinds of triangle have their own rules in place of those.
- One with no area keeps its indices, joins no faces, counts toward no normal or tangent, and needs no
  copy. A vertex that only such triangles use gets the normal (0, 0, 1).
- One with no area in the texture follows the rules for normals. But it joins no tangents, counts
  toward none, and needs no copy for one, so it may have a neighbor's tangent and w.

**Smoothing groups**
- Faces with different numbers are never joined.
- With masks, a part of a model is never joined to the rest if the two use different bits, unless both
  have faces with the value 0.
- Giving every triangle one value, other than 0, makes the same edges smooth as giving no list. That
  the buffers then match byte for byte is only tested.

**16-bit indices**
- A mesh that needs a copy after vertex 65535 is refused for that reason, and is never asked for room.
- Every other call gives what it would with 32-bit indices: the same count or the same refusal, the
  same index values, and the same vertices, byte for byte.

**Capacity**
- Every copy is needed to keep apart faces that aren't joined, or that have a seam between them. They're
  kept apart even if their normals happen to agree, and your own vertices are never merged or reused. †
- The reported capacity is exact. The same mesh succeeds with that count in any buffer that has the
  room, and is told the same number in any that hasn't.

**Refusals and crashes**
- A call is refused if it lacks room or breaks one of these rules, and for nothing else.
  - The crease angle is from 0 to 180.
  - The layout's fields are inside the vertex, and nothing overlaps the normal or the tangent.
  - The vertex count fits the buffer, and there are fewer than 2³² vertices and indices in all.
  - The indices come in threes, and each is one of the vertices.
  - The positions and texture coordinates that the triangles use are finite.
  - A list of groups has one value for each triangle.
- A call that breaks one of them is never asked for more room.
- Every call ends, and no index, sum or conversion can go out of range. The one check that could still
  abort a call is given below.

[rules.stet](src/rules.stet) says exactly what joined means, and [results.stet](src/results.stet) says
what's written.

## What's checked on every call
A call aborts, before anything is written, if it has worked out a normal that's NaN. A normal of zero
is only caught where the texture gives its vertex no tangent, and a normal's length isn't checked.
That no mesh causes any of these is only tested, on numbers from the smallest float to the largest.

## What's only tested
These are tested and not proved. For the first three, [agreement.tests](agreement.tests) compares the
library with a slow, plain version in [plain.tests](plain.tests), on random tangled meshes in random
layouts, with numbers, with masks and with no list.
- The arithmetic. Besides what's named above, that's each triangle's own tangent and corner angles, the
  limit for flat faces, scaling an average to unit length, faces that cancel out, and turning a tangent
  to lie at right angles to its normal.
- That every smooth pair of faces on a crowded edge is joined.
- Which triangle keeps a vertex, and the order of the copies.
- That every corner gets a unit normal, and a unit tangent at right angles to it.
- That shading a mesh again, with the same angle and groups, changes nothing.
- Which reason a broken model is refused with.
- That the entries around a C++ caller's 16-bit indices aren't touched.
- Calls from C++, including from several threads, with too little memory, and on a million triangles.
  [test/hosts.sh](test/hosts.sh) runs those.
- The first example above, which [test/readme.sh](test/readme.sh) builds and runs as it's shown.
- The advice on crease angles and on shading in parts, in [advice.tests](advice.tests).
- The viewer, whose pictures, words, exit codes and times [test/viewer.sh](test/viewer.sh) checks, with a
  file for each subject in [test/viewer/](test/viewer). That includes leaving the model's file alone.
  [outline_tests.cpp](hosts/cpp/outline_tests.cpp) checks how it cuts random faces.

## Finding your way around
`stet prove --thorough` checks the proofs, and `stet test --thorough --scripts` runs all the tests.
- [creases.stet](creases.stet) has the exported calls and their claims, and [proved.stet](proved.stet)
  has the rules that take more than one call to state.
- [src/](src) has the steps of a call. mesh.stet checks the buffers, and sharing.stet sorts the corners
  into those that share a normal or a tangent. split.stet plans the copies, frames.stet works out the
  directions, and writing.stet stores them. The files that end in _lemmas only serve the proofs.
- The .tests files beside this one each have a subject, apart from four that hold helpers.
  shaded.tests makes the calls, tangles.tests makes random meshes, ridge.tests checks a sample roof, and
  plain.tests is the plain version.
- [hosts/cpp/](hosts/cpp) has the viewer and the C++ tests, and [test/](test) has the scripts that build
  and run them.
