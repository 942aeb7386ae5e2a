import vectors { vec3 }
import ./faces { faces_of }
import ./samples { Model, square }

// The triangles on each shared edge.
fn shared_edges(model: Model) -> List<List<u32>> {
  mesh = model.mesh()
  var edges = List<List<u32>>()
  each_shared_edge(mesh, faces_of(mesh), sides => edges.push(sides.map(side => side.triangle())))
  edges
}

test "a square's triangles share only its diagonal, with or without shared vertices" {
  expect shared_edges(square()) == [[0, 1]]
  expect shared_edges(square().unshared()) == [[0, 1]]
}

test "a triangle with no area shares nothing" {
  var model = square()
  model.vertices.push([0.5, 0.5, 0, 0, 0])
  model.indices.extend([0, 4, 2, 0, 0, 1])
  expect shared_edges(model) == [[0, 1]]
}

test "an edge may have more than two sides" {
  var model = square()
  model.vertices.push([0, 0, 1, 0, 0])
  model.indices.extend([4, 2, 0])
  expect shared_edges(model) == [[0, 1, 2]]
}

test "positions are one point only if they're exactly equal" {
  nearly_one = F32(1).nextafter(2)
  expect number_points([vec3(0, 1, 0), vec3(0, nearly_one, 0), vec3(-0.0, 1, 0)]) == [0, 1, 0]
}
