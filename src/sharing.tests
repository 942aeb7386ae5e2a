import ./clusters { no_cluster }
import ./samples { Model, column, cube, square }

fn fans(model: Model, degrees: F32) -> Clusters { Sharing.of(model.surface(degrees)).fans }

test "a flat edge is smooth at any angle" {
  expect fans(square(), each(F32(0), 30, 180)).of_corner == [0, 1, 2, 0, 2, 3]
}

test "a cube's edges are sharp below 90 degrees" {
  expect fans(cube(), 89.98).count() == 24
  expect fans(cube(), 90).count() == 8
}

test "rounding doesn't decide which of a column's edges are sharp" {
  sides = each(3, 6, 8, 12, 36, 360)
  degrees = 360 / F32(sides)
  expect fans(column(sides), degrees).count() == 2 * sides
  expect fans(column(sides), degrees - 0.02).count() == 4 * sides
}

test "faces that are wound against each other aren't joined" {
  expect fans(Model { ..square(), indices: [0, 1, 2, 0, 3, 2] }, 180).count() == 6
}

test "faces that only touch at a point aren't joined" {
  var bow_tie = square()
  bow_tie.vertices.push([-1, 0, 0, 0, 0])
  bow_tie.indices = [0, 1, 2, 0, 3, 4]
  expect fans(bow_tie, 180).count() == 6
}

test "each side of a two-sided sheet is smooth by itself" {
  expect fans(column(12).two_sided(), 45).count() == 48
  expect fans(square().two_sided(), 179).count() == 8
  expect fans(square().two_sided(), 180).count() == 4
}

test "a triangle with no area is in no fan" {
  expect fans(Model { ..square(), indices: [0, 0, 1] }, 30).of_corner == [no_cluster; 3]
}

test "a square that's repeated many times doesn't take a test for each pair" {
  expect fans(Model { ..square(), indices: square().indices.repeat(20_000) }, 30).count() == 40_002
}
