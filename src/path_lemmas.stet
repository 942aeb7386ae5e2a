// Lemmas about the paths that join corners.

import ./rules { Link, Path, Route, can_link, is_joined, is_linked, is_step, leads }
import ./surface { Surface }

pub proof fn joins_itself(surface: Surface, link: Link, a: Int) {
  claim is_joined(surface, link, :any_edges, a, a)

  path_joins(surface, link, Path { corners: [a] }, a, a)
}

pub proof fn link_joins(surface: Surface, link: Link, a: Int, b: Int) {
  require is_linked(surface, link, a, b) or is_linked(surface, link, b, a)

  claim is_joined(surface, link, :any_edges, a, b)

  unfold is_step(surface, link, :any_edges, a, b)
  unfold is_step(surface, link, :any_edges, b, a)
  path_joins(surface, link, Path { corners: [a, b] }, a, b)
}

pub proof fn joins_back(surface: Surface, link: Link, a: Int, b: Int) {
  require is_joined(surface, link, :any_edges, a, b)

  claim is_joined(surface, link, :any_edges, b, a)

  unfold is_joined(surface, link, :any_edges, a, b)
  prove every path: Path {
    if leads(surface, link, :any_edges, path, a, b) { is_joined(surface, link, :any_edges, b, a) }
  } by {
    path_joins(surface, link, Path { corners: path.corners.reversed() }, b, a)
  }
}

pub proof fn joins_through(surface: Surface, link: Link, a: Int, b: Int, c: Int) {
  require is_joined(surface, link, :any_edges, a, b), is_joined(surface, link, :any_edges, b, c)

  claim is_joined(surface, link, :any_edges, a, c)

  prove every first: Path {
    every second: Path {
      if leads(surface, link, :any_edges, first, a, b)
          and leads(surface, link, :any_edges, second, b, c) {
        is_joined(surface, link, :any_edges, a, c)
      }
    }
  } by {
    path_joins(surface, link, Path { corners: first.corners + second.corners[1..] }, a, c)
  }
}

proof fn path_joins(surface: Surface, link: Link, path: Path, a: Int, b: Int) {
  require leads(surface, link, :any_edges, path, a, b)

  claim is_joined(surface, link, :any_edges, a, b)
}

// What no step changes is the same for any two corners that are joined.
pub proof fn carries_along(
  surface: Surface,
  link: Link,
  route: Route,
  label: fn(Int) -> Int,
  a: Int,
  b: Int,
) {
  require is_joined(surface, link, route, a, b)
  require every from: Int {
    every to: Int {
      if is_step(surface, link, route, from, to) { label(from) == label(to) }
    }
  }

  claim label(a) == label(b)

  unfold is_joined(surface, link, route, a, b)
  prove every path: Path {
    if leads(surface, link, route, path, a, b) { label(a) == label(b) }
  } by {
    prove every at in 0..path.corners.size { label(path.corners[at]) == label(a) }
  }
}

pub proof fn seamless_is_smooth(surface: Surface, link: Link, a: Int, b: Int) {
  claim if is_linked(surface, link, a, b) { is_linked(surface, :smooth, a, b) }
}

pub proof fn seamless_path_is_smooth(surface: Surface, a: Int, b: Int) {
  require is_joined(surface, :seamless, :uncrowded_edges, a, b)

  claim is_joined(surface, :smooth, :uncrowded_edges, a, b)

  prove every from: Int {
    every to: Int {
      if is_step(surface, :seamless, :uncrowded_edges, from, to) {
        is_step(surface, :smooth, :uncrowded_edges, from, to)
      }
    }
  }
}

// A triangle with no area is joined to nothing, and one with none in the texture has no seamless
// edge.
pub proof fn ends_can_link(surface: Surface, link: Link, route: Route, a: Int, b: Int) {
  require a != b, is_joined(surface, link, route, a, b)

  claim can_link(surface, link, a) and can_link(surface, link, b)
}
