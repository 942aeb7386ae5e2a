test "the first cluster keeps a vertex, and each other gets one copy" {
  clusters: List<u32> = [7, 7, 8, 9, 8, 8]
  var split = Split.new([1, 0, 1, 1, 1, 0], 3)
  split.separate(clusters)
  expect split.indices == [1, 0, 3, 4, 3, 5]
  expect split.sources == [0, 1, 2, 1, 1, 0]
  expect split.clusters_by_vertex(clusters) == [7, 7, no_cluster, 8, 9, 8]
}

test "a corner in no cluster neither keeps a vertex nor needs a copy" {
  var split = Split.new([0, 0, 0], 1)
  split.separate([no_cluster, 5, no_cluster])
  expect split.indices == [0, 0, 0] and split.vertex_count() == 1
}

test "a copy of a copy comes from the caller's vertex" {
  var split = Split.new([0, 0, 0], 1)
  split.separate([0, 1, 1])
  split.separate([0, 1, 2])
  expect split.indices == [0, 1, 2] and split.sources == [0, 0, 0]
}

type Few = u32 where it < 4

test "corners share a vertex just if they did and are in one cluster" (corners: List<(Few, Few)>) {
  var split = Split.new(corners.map(corner => u32(corner.0)), 4)
  split.separate(corners.map(corner => u32(corner.1)))
  for i, a in corners {
    expect split.sources[split.indices[i]] == a.0
    for j, b in corners { expect (split.indices[i] == split.indices[j]) == (a == b) }
  }

  for added in 4..split.vertex_count() { expect split.indices.has(u32(added)) }
}
