// Times large models of several shapes, and checks what comes back.
// Usage: large [TRIANGLES]
#include <algorithm>
#include <bit>
#include <chrono>
#include <cmath>
#include <cstdio>
#include <cstring>
#include <numbers>
#include <numeric>
#include <random>

#include "model.hpp"

namespace {

Vertex vertex_at(double x, double y, double z, double u, double v) {
  return {.position = {float(x), float(y), float(z)}, .normal = {}, .uv = {float(u), float(v)}, .tangent = {}, .color = 0};
}

// A square grid. If it's folded like a fan, each inner column of vertices is on a crease.
Model grid(uint32_t side, bool is_folded) {
  Model model;
  for (uint32_t y = 0; y <= side; y++) {
    for (uint32_t x = 0; x <= side; x++) {
      double height = is_folded ? x % 2 : std::sin(x * 0.1) * std::cos(y * 0.1);
      model.vertices.push_back(vertex_at(x, y, height, x, y));
      uint32_t a = y * (side + 1) + x, b = a + side + 1;
      if (x < side && y < side) model.indices.insert(model.indices.end(), {a, a + 1, b + 1, a, b + 1, b});
    }
  }

  return model;
}

// A vertex for each corner, as in an STL file.
Model unshared(const Model &shared) {
  Model model = {{}, shared.indices};
  for (uint32_t index : shared.indices) model.vertices.push_back(shared.vertices[index]);
  std::iota(model.indices.begin(), model.indices.end(), 0);
  return model;
}

Model shuffled(Model model) {
  std::mt19937 random(1);
  for (size_t left = model.indices.size() / 3; left > 1; left--) {
    uint32_t *last = &model.indices[3 * (left - 1)], *other = &model.indices[3 * (random() % left)];
    if (other != last) std::swap_ranges(last, last + 3, other);
  }

  return model;
}

// Every triangle is on one edge, like the pages of a book. They're all wound the same way, so none
// is joined to another. Each page is wider than the last, or else leans further along the spine.
Model book(uint32_t pages, bool is_leaning) {
  Model model = {{vertex_at(0, 0, 0, 0, 0), vertex_at(0, 0, 1, 0, 1)}, {}};
  for (uint32_t page = 0; page < pages; page++) {
    double width = is_leaning ? 1 : page + 1;
    model.vertices.push_back(vertex_at(width * std::cos(page), width * std::sin(page), is_leaning ? page : 0, 1, 0));
    model.indices.insert(model.indices.end(), {0, 1, page + 2});
  }

  return model;
}

// A leaning page has an angle of 180 degrees less atan(1 / (page - 1)). That's over 179.99 after
// this many, so the rest have no area.
constexpr uint32_t seen_leaning_pages = 5731;

// Every triangle is on one vertex, in the middle of a flat disc.
Model disc(uint32_t slices) {
  Model model = {{vertex_at(0, 0, 0, 0, 0)}, {}};
  for (uint32_t slice = 0; slice < slices; slice++) {
    double turn = 2 * std::numbers::pi * slice / slices;
    model.vertices.push_back(vertex_at(std::cos(turn), std::sin(turn), 0, std::cos(turn), std::sin(turn)));
    model.indices.insert(model.indices.end(), {0, slice + 1, (slice + 1) % slices + 1});
  }

  return model;
}

// Winds every second triangle the other way, so that those on one edge can be joined.
Model alternating(Model model) {
  for (size_t first = 3; first < model.indices.size(); first += 6) std::swap(model.indices[first], model.indices[first + 1]);
  return model;
}

// A book whose pages face both ways, with no seam between them.
Model two_way_book(uint32_t pages) {
  Model model = alternating(book(pages, false));
  for (uint32_t page = 1; page < pages; page += 2) model.vertices[page + 2].uv[0] = -1;
  return model;
}

// One triangle over and over, so that all of them are on each of its three edges.
Model pile(uint32_t triangles) {
  Model model = {{vertex_at(0, 0, 0, 0, 0), vertex_at(1, 0, 0, 1, 0), vertex_at(0, 1, 0, 0, 1)}, {}};
  for (uint32_t triangle = 0; triangle < triangles; triangle++) model.indices.insert(model.indices.end(), {0, 1, 2});
  return model;
}

// The model's triangles over and over, until there are at least this many.
Model layered(const Model &layer, uint32_t triangles) {
  Model model = layer;
  while (model.indices.size() / 3 < triangles) {
    model.indices.insert(model.indices.end(), layer.indices.begin(), layer.indices.end());
  }

  return model;
}

// A smoothing group for each triangle.
std::vector<uint32_t> values(uint32_t triangles, uint32_t value_of(uint32_t triangle)) {
  std::vector<uint32_t> list;
  for (uint32_t triangle = 0; triangle < triangles; triangle++) list.push_back(value_of(triangle));
  return list;
}

uint32_t all_different(uint32_t triangle) { return std::rotl(triangle, 12); }

uint32_t three_groups(uint32_t triangle) { return 1u << triangle % 3; }

uint32_t every_bit(uint32_t) { return UINT32_MAX; }

// A face that's wound one way has a different nearest neighbor for each of its 32 bits.
uint32_t one_or_every_bit(uint32_t triangle) { return triangle % 2 ? UINT32_MAX : 1u << triangle / 2 % 32; }

bool is_unit(const float *v) { return std::fabs(std::hypot(v[0], v[1], v[2]) - 1) < 1e-6; }

void report(const char *name, const Model &model, size_t copies, double milliseconds, bool is_right) {
  std::printf("%-9s %9zu triangles %9zu copies %7.0f ms%s\n", name, model.indices.size() / 3, copies, milliseconds,
              is_right ? "" : "  WRONG");
}

// Shades the model in a buffer with room for just the copies that it should need.
bool run(const char *name, const Model &before, size_t copies, std::optional<creases_SmoothingGroups> groups = {},
         float crease_degrees = 30) {
  Model model = before;
  model.vertices.resize(before.vertices.size() + copies);
  auto start = std::chrono::steady_clock::now();
  creases_IntOrProblem result = try_shade(model, before.vertices.size(), crease_degrees, groups);
  std::chrono::duration<double, std::milli> time = std::chrono::steady_clock::now() - start;

  bool is_right = result.kind == creases_IntOrProblem_ok && size_t(result.ok) == model.vertices.size();
  for (size_t corner = 0; is_right && corner < model.indices.size(); corner++) {
    const Vertex &vertex = model.vertices.at(model.indices[corner]);
    is_right = is_unit(vertex.normal) && is_unit(vertex.tangent) &&
               std::memcmp(vertex.position, before.vertices[before.indices[corner]].position, 12) == 0;
  }

  report(name, model, copies, time.count(), is_right);
  return is_right;
}

// With 16-bit indices, a model should get the answer for 32-bit ones, or be refused if they can't hold it.
bool run_u16(const char *name, Model model) {
  Model expected = model;
  shade(expected, 30);
  size_t count = model.vertices.size();
  model.vertices.resize(expected.vertices.size());
  const Model before = model;
  std::vector<uint16_t> indices(model.indices.begin(), model.indices.end());
  creases_MutableBytes bytes = bytes_of(model);

  auto start = std::chrono::steady_clock::now();
  creases_IntOrProblem result =
      creases_shade_u16(bytes, int64_t(count), &vertex_layout, {indices.data(), indices.size()}, 30);
  std::chrono::duration<double, std::milli> time = std::chrono::steady_clock::now() - start;

  bool fits = std::ranges::max(expected.indices) <= UINT16_MAX;
  bool is_shaded = result.kind == creases_IntOrProblem_ok && size_t(result.ok) == expected.vertices.size();
  bool is_refused =
      result.kind == creases_IntOrProblem_failed && result.failed.kind == creases_Problem_too_large_for_u16;
  const Model &after = fits ? expected : before;
  bool is_right = (fits ? is_shaded : is_refused) && std::ranges::equal(indices, after.indices) &&
                  std::memcmp(bytes.data, after.vertices.data(), bytes.size) == 0;
  report(name, model, model.vertices.size() - count, time.count(), is_right);
  return is_right;
}

}  // namespace

int main(int argc, char **argv) {
  uint32_t triangles = argc > 1 ? uint32_t(std::stoul(argv[1])) : 1'000'000;
  uint32_t side = uint32_t(std::sqrt(triangles / 2));
  bool is_right = run("smooth", grid(side, false), 0);
  is_right &= run("creased", grid(side, true), size_t(side - 1) * (side + 1));
  is_right &= run("unshared", unshared(grid(side, false)), 0);
  is_right &= run("shuffled", shuffled(grid(side, false)), 0);
  is_right &= run("book", book(triangles, false), 2 * size_t(triangles - 1));
  is_right &= run("leaning", book(triangles, true), 2 * size_t(std::min(triangles, seen_leaning_pages) - 1));
  is_right &= run("disc", disc(triangles), 0);

  // These have smoothing groups. It takes a few hundred pages for each group to be joined all around.
  uint32_t pages = std::max(triangles, 1000u);
  Model two_way = two_way_book(pages);
  is_right &= run("apart", two_way, 2 * size_t(pages - 1), as_numbers(values(pages, all_different)));
  is_right &= run("numbers", two_way, 4, as_numbers(values(pages, three_groups)));
  is_right &= run("masks", two_way, 4, as_masks(values(pages, three_groups)));
  is_right &= run("all bits", two_way, 0, as_masks(values(pages, every_bit)));
  is_right &= run("mixed", two_way, 0, as_masks(values(pages, one_or_every_bit)));

  // At 180 degrees, the pile's backs are joined to its fronts. But they're mirrored, so no two share a tangent.
  is_right &= run("pile", alternating(pile(pages)), 3 * size_t(pages - 1),
                  as_masks(values(pages, one_or_every_bit)), 180);

  // These have 16-bit indices. At a million triangles, the second needs 70,560 vertices.
  is_right &= run_u16("16-bit", layered(grid(250, false), triangles));
  is_right &= run_u16("too many", layered(grid(180, true), triangles));
  return is_right ? 0 : 1;
}
