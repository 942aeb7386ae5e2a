# Creases
Computes lighting normals and texture tangents for a triangle mesh, in a C++ program's own
interleaved buffers. Where faces meet too sharply, or a texture is mirrored, it appends copies of the
vertices and rewrites the indices. If the copies won't fit, it changes nothing and says exactly how
much room it needs.

## Try it
```sh
stet build --lib c creases.stet -o dist/c
c++ -std=c++20 -O2 -Idist/c hosts/cpp/viewer.cpp dist/c/libcreases.a -pthread -o dist/viewer
dist/viewer hosts/cpp/bolt.obj 30 dist/bolt.pgm
```
That draws a bolt twice: melted on the left, and with a crease angle of 30 degrees on the right. To
build a library to ship, write `release` in place of `build`.

Add `--groups` as the last argument, and the right-hand view follows the file's `s` lines too.

## Call it
```cpp
#include <cstddef>
#include <cstdio>
#include "creases.h"

struct Vertex { float position[3], normal[3], uv[2], tangent[4]; };

int main() {
  // Two triangles that meet at a right angle, with room for four more vertices.
  Vertex vertices[8] = {{{0, 0, 0}, {}, {0, 0}, {}}, {{1, 0, 0}, {}, {1, 0}, {}},
                        {{0, 1, 0}, {}, {0, 1}, {}}, {{0, 0, 1}, {}, {0, -1}, {}}};
  uint32_t indices[6] = {0, 1, 2, 1, 0, 3};
  creases_Layout layout = {
      .stride = sizeof(Vertex),
      .position = offsetof(Vertex, position),
      .normal = offsetof(Vertex, normal),
      .texture = {true, {.uv = offsetof(Vertex, uv), .tangent = offsetof(Vertex, tangent)}},
  };

  creases_IntOrProblem result = creases_shade(
      {reinterpret_cast<uint8_t *>(vertices), sizeof vertices}, 4, &layout, {indices, 6}, 30);
  if (result.kind == creases_IntOrProblem_failed) return 1;
  std::printf("%d vertices\n", int(result.ok));  // 6 vertices
}
```
- The first argument is the whole buffer, in bytes, and the second is how many vertices are in use.
- A failure of kind `creases_Problem_needs_capacity` holds the number of vertices to make room for.
  [model.hpp](hosts/cpp/model.hpp) grows a `std::vector` and calls again. Spare room for as many
  vertices as there are indices is always enough. `creases_describe` puts any failure into words.
- Indices are 32 bits in this call, and a triangle's run counterclockwise from its front.
- An edge is sharp if its faces' normals differ by more than the crease angle, from 0 to 180 degrees.
- A triangle with an angle of more than 179.99 degrees has its corners in a line, and counts as having
  no area. It keeps its indices, and has no effect on other faces. A long thin triangle with no such
  angle is a real face.
- The same limit applies in the texture. A triangle with no area there still counts toward normals,
  but toward no tangent or w, and needs no copy for one. So a texture that's squeezed about 10,000 to 1
  can lose its tangent.
- Faces cancel out if the average of their unit normals or tangents, weighted by corner angle, is no
  longer than 0.0001. The first of them then decides. So the tip of a spike that's sharper than about
  0.01 degrees gets its first face's normal.
- Coordinates that were rounded coarsely can still miss either limit, and leave a dent or bend a
  tangent.
- A tangent points the way that u grows, and v grows toward `w * cross(normal, tangent)`. They aren't
  MikkTSpace's, so a normal map that was baked for those may look slightly different. For normals
  alone, write `.texture = {}`.
- Threads may shade different buffers at once. The two buffers mustn't overlap, or the call aborts.

### With smoothing groups
To let a model's own groups say where its creases are, make this call in place of the one above.
```cpp
  uint32_t values[2] = {1, 2};  // One for each triangle, in order.
  creases_SmoothingGroups groups = {.kind = creases_SmoothingGroups_numbers, .numbers = {values, 2}};
  creases_IntOrProblem result = creases_shade_with_groups(
      {reinterpret_cast<uint8_t *>(vertices), sizeof vertices}, 4, &layout, {indices, 6}, 180, &groups);
```
- An edge is smooth only if the crease angle allows it and its faces share a group. So at 180 degrees,
  the groups alone decide.
- With *numbers,* as in OBJ files, two faces share a group if their values are equal and not 0.
- With *masks,* as in 3DS and FBX files, they share one if some bit is set in both. For those, write
  `{.kind = creases_SmoothingGroups_masks, .masks = {values, 2}}`. Always set the kind, since leaving
  it out means that there's no list.
- 0 means flat. Two faces that both have it are judged as at a crease angle of 0, so a flat polygon
  isn't split along its diagonals. If just one has it, their edge is sharp.
- A list of the wrong length, even an empty one, is refused with `creases_Problem_bad_group_count`.
- The list is only read, so threads may share it. It mustn't overlap either buffer.

### With 16-bit indices
```cpp
  uint16_t indices[6] = {0, 1, 2, 1, 0, 3};
  creases_IntOrProblem result = creases_shade_u16(
      {reinterpret_cast<uint8_t *>(vertices), sizeof vertices}, 4, &layout, {indices, 6}, 30);
```
- For smoothing groups, call `creases_shade_u16_with_groups`, and add `&groups`. Their values are still
  32 bits wide.
- The answer is the one that 32-bit indices get. The indices are rewritten in place, and may start at
  any entry of a longer list.
- If a copy would be vertex 65536 or later, the call is refused with `creases_Problem_too_large_for_u16`,
  whatever the room. Shade that mesh with 32-bit indices, or in parts.
- 65535 is an ordinary index, and a copy may get it. So draw with primitive restart off.
- The call widens the indices in its scratch memory, which takes 12 more bytes a triangle.

### Time and memory
A million triangles in a smooth grid take about 0.3 seconds on one core, and 140 MB of scratch memory.
Scattered at random over three million vertices, they take 3 seconds and 520 MB. All on one edge,
with smoothing groups, they take 2 to 5 seconds. Running out of memory aborts the process,
unless the call is inside `creases_TRY`, as [tests.cpp](hosts/cpp/tests.cpp) shows.
[NOTES.md](NOTES.md) has the finer rules.

## What's proved
These hold for every input and every layout, with or without smoothing groups, unless memory runs out.
They hold for 16-bit indices too, apart from their one extra refusal.

**Your data**
- Every triangle keeps its order and its exact corner positions. Each corner keeps every other byte
  of its vertex too, apart from the normal and the tangent.
- Your vertices keep their numbers, every index is below the new count, and nothing after the last
  copy is written. A vertex that no triangle uses isn't written either.
- A call that's refused changes neither buffer.

**Normals and tangents,** as you read them from your buffer
- Faces that are joined around a point by smooth edges have the same normal there. If those edges
  have no seam in the texture, they have the same tangent too. The proof stops at a *crowded* edge,
  which is one with more than two faces on it, as on a two-sided sheet.
- At each corner of a triangle with an area, the normal is worked out from its own face and faces that
  smooth edges join to it, and no other face counts. If it has an area in the texture, its tangent is
  worked out from that normal and the faces that are joined with no seam. That either then points the
  right way is only tested.
- Two faces with an area only share a vertex if they're joined there. If both have an area in the
  texture, they have to be joined with no seam.
- A corner's w is -1 if its own face is mirrored and 1 if it's upright, whatever its neighbors are.
- A triangle with no area keeps its indices, joins no faces, counts toward no normal or tangent, and
  needs no copy. A vertex that only such triangles use gets the normal (0, 0, 1).
- A triangle with no area in the texture joins no tangents, counts toward none, and needs no copy for
  one. Finding the triangles of either kind is only tested.

**Smoothing groups**
- A smooth edge, above, is one that both the groups and the angle allow. So a face only bends
  another at a point if such edges join them there, even if the edges are crowded.
- Faces with different numbers are never joined. Nor is one part of a model joined to the rest if
  their masks have no bit in common, unless both have flat faces.
- One value for every triangle, other than 0, makes the same edges smooth as no list does. That the
  buffers then match byte for byte is only tested.

**16-bit indices**
- A mesh that needs a copy after vertex 65535 is refused for that reason, and is never asked for room.
- Every other call gives what it would with 32-bit indices: the same count or the same refusal, the
  same index values, and the same vertices, byte for byte.

**Capacity**
- Every copy is needed: nothing can keep those faces apart with fewer, short of merging or reusing
  your vertices. Faces that aren't joined are kept apart even if their normals happen to agree. If
  there are crowded edges, it's only proved that there are no more copies than if those were sharp.
- The reported capacity is exact. The same mesh succeeds with that count in any buffer that has the
  room, and is told the same number in any that hasn't.

**Refusals and crashes**
- An angle is accepted just if it's from 0 to 180, and a layout just if its fields are inside the
  vertex and nothing overlaps the normal or the tangent. With those, and a vertex count that fits the
  buffer, a mesh with whole triangles, indices in range and finite numbers is refused only for lack of
  room, for having 2³² or more vertices and indices in all, or for the length of its list of groups.
- A list without one value for each triangle is always refused, and never for lack of room. No other
  list is refused for its length.
- Every call ends, and no index, sum or conversion can go out of range. If nothing that you pass overlaps,
  and the groups' kind is one of the header's, just one check is left that could abort, which is given below.

[rules.stet](src/rules.stet) says what joined means, and [results.stet](src/results.stet) says what's
written. The proofs take Stet's own libraries on trust.

## What's checked on every call
Before anything is written, a call aborts if it has worked out a normal that no tangent can be at
right angles to, such as zero or NaN. That no mesh causes this is only tested, on numbers from the
smallest float to the largest.

## What's only tested
The first three are compared with a plain version in [plain.tests](plain.tests), on random tangled
meshes in random layouts, with numbers, with masks and with no list.
- The floating-point arithmetic, which the proofs take as it comes: each triangle's own normal,
  tangent and corner angles, whether it has an area in space and in the texture, whether it's mirrored,
  the limits that a crease angle and a value of 0 stand for, scaling an average to unit length, when
  faces cancel out and what happens then, and turning a tangent to lie at right angles to its normal.
- That every smooth pair of faces on a crowded edge is joined.
- Which triangle keeps a vertex, and the order of the copies.
- That every corner gets a unit normal, and a unit tangent at right angles to it.
- That shading a mesh again changes nothing.
- Which reason a broken model is refused with.
- That the entries around a C++ caller's 16-bit indices aren't touched.
- Calls from C++, including from several threads, with too little memory, and on a million triangles.
  [test/hosts.sh](test/hosts.sh) runs those.
- The viewer, whose pictures, words and exit codes [test/viewer.sh](test/viewer.sh) compares.
