// Times large models of several shapes, and checks what comes back.
// Usage: large [TRIANGLES]
#include <algorithm>
#include <chrono>
#include <cmath>
#include <cstdio>
#include <cstring>
#include <numbers>
#include <numeric>
#include <random>

#include "model.hpp"

namespace {

Vertex vertex_at(double x, double y, double z, double u, double v) {
  return {.position = {float(x), float(y), float(z)}, .normal = {}, .uv = {float(u), float(v)}, .tangent = {}, .color = 0};
}

// A square grid. If it's folded like a fan, each inner column of vertices is on a crease.
Model grid(uint32_t side, bool is_folded) {
  Model model;
  for (uint32_t y = 0; y <= side; y++) {
    for (uint32_t x = 0; x <= side; x++) {
      double height = is_folded ? x % 2 : std::sin(x * 0.1) * std::cos(y * 0.1);
      model.vertices.push_back(vertex_at(x, y, height, x, y));
      uint32_t a = y * (side + 1) + x, b = a + side + 1;
      if (x < side && y < side) model.indices.insert(model.indices.end(), {a, a + 1, b + 1, a, b + 1, b});
    }
  }

  return model;
}

// A vertex for each corner, as in an STL file.
Model unshared(const Model &shared) {
  Model model = {{}, shared.indices};
  for (uint32_t index : shared.indices) model.vertices.push_back(shared.vertices[index]);
  std::iota(model.indices.begin(), model.indices.end(), 0);
  return model;
}

Model shuffled(Model model) {
  std::mt19937 random(1);
  for (size_t left = model.indices.size() / 3; left > 1; left--) {
    uint32_t *last = &model.indices[3 * (left - 1)], *other = &model.indices[3 * (random() % left)];
    if (other != last) std::swap_ranges(last, last + 3, other);
  }

  return model;
}

// Every triangle is on one edge, like the pages of a book. They're all wound the same way, so none
// is joined to another. Each page is wider than the last, or else leans further along the spine.
Model book(uint32_t pages, bool is_leaning) {
  Model model = {{vertex_at(0, 0, 0, 0, 0), vertex_at(0, 0, 1, 0, 1)}, {}};
  for (uint32_t page = 0; page < pages; page++) {
    double width = is_leaning ? 1 : page + 1;
    model.vertices.push_back(vertex_at(width * std::cos(page), width * std::sin(page), is_leaning ? page : 0, 1, 0));
    model.indices.insert(model.indices.end(), {0, 1, page + 2});
  }

  return model;
}

// A leaning page has an angle of 180 degrees less atan(1 / (page - 1)). That's over 179.99 after
// this many, so the rest have no area.
constexpr uint32_t seen_leaning_pages = 5731;

// Every triangle is on one vertex, in the middle of a flat disc.
Model disc(uint32_t slices) {
  Model model = {{vertex_at(0, 0, 0, 0, 0)}, {}};
  for (uint32_t slice = 0; slice < slices; slice++) {
    double turn = 2 * std::numbers::pi * slice / slices;
    model.vertices.push_back(vertex_at(std::cos(turn), std::sin(turn), 0, std::cos(turn), std::sin(turn)));
    model.indices.insert(model.indices.end(), {0, slice + 1, (slice + 1) % slices + 1});
  }

  return model;
}

bool is_unit(const float *v) { return std::fabs(std::hypot(v[0], v[1], v[2]) - 1) < 1e-6; }

// Shades the model in a buffer with room for just the copies that it should need.
bool run(const char *name, const Model &before, size_t copies) {
  Model model = before;
  model.vertices.resize(before.vertices.size() + copies);
  auto start = std::chrono::steady_clock::now();
  creases_IntOrProblem result = try_shade(model, before.vertices.size(), 30);
  std::chrono::duration<double, std::milli> time = std::chrono::steady_clock::now() - start;

  bool is_right = result.kind == creases_IntOrProblem_ok && size_t(result.ok) == model.vertices.size();
  for (size_t corner = 0; is_right && corner < model.indices.size(); corner++) {
    const Vertex &vertex = model.vertices.at(model.indices[corner]);
    is_right = is_unit(vertex.normal) && is_unit(vertex.tangent) &&
               std::memcmp(vertex.position, before.vertices[before.indices[corner]].position, 12) == 0;
  }

  std::printf("%-9s %9zu triangles %9zu copies %7.0f ms%s\n", name, model.indices.size() / 3, copies, time.count(),
              is_right ? "" : "  WRONG");
  return is_right;
}

}  // namespace

int main(int argc, char **argv) {
  uint32_t triangles = argc > 1 ? uint32_t(std::stoul(argv[1])) : 1'000'000;
  uint32_t side = uint32_t(std::sqrt(triangles / 2));
  bool is_right = run("smooth", grid(side, false), 0);
  is_right &= run("creased", grid(side, true), size_t(side - 1) * (side + 1));
  is_right &= run("unshared", unshared(grid(side, false)), 0);
  is_right &= run("shuffled", shuffled(grid(side, false)), 0);
  is_right &= run("book", book(triangles, false), 2 * size_t(triangles - 1));
  is_right &= run("leaning", book(triangles, true), 2 * size_t(std::min(triangles, seen_leaning_pages) - 1));
  is_right &= run("disc", disc(triangles), 0);
  return is_right ? 0 : 1;
}
