import ./samples { Model, square }

// The triangles on each shared edge.
fn shared_edges(model: Model) -> List<List<u32>> {
  sides = sides_by_edge(model.surface(30))
  var edges = List<List<u32>>(), start = 0
  while start < sides.size {
    end = edge_end(sides, start)
    if end - start > 1 { edges.push(sides[start..end].map(side => side.triangle())) }
    start = end
  }

  edges
}

test "a square's triangles share only its diagonal, with or without shared vertices" {
  expect shared_edges(square()) == [[0, 1]]
  expect shared_edges(square().unshared()) == [[0, 1]]
}

test "a triangle with no area shares nothing" {
  var model = square()
  model.vertices.push([0.5, 0.5, 0, 0, 0])
  model.indices.extend([0, 4, 2, 0, 0, 1])
  expect shared_edges(model) == [[0, 1]]
}

test "an edge may have more than two sides" {
  var model = square()
  model.vertices.push([0, 0, 1, 0, 0])
  model.indices.extend([4, 2, 0])
  expect shared_edges(model) == [[0, 1, 2]]
}
