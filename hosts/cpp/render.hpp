// Draws a shaded model in shades of gray, and saves two such views as a PGM picture.
//
// The functions are static so that the compiler inlines those with one caller. Without that, long thin
// triangles take a third more work.
#pragma once

#include <algorithm>
#include <array>
#include <cmath>
#include <fstream>
#include <utility>

#include "model.hpp"

namespace render {

// A float can't hold the width of a huge model, or the scale that a tiny one needs.
using Vec3 = std::array<double, 3>;

constexpr int view_size = 400;  // The width and height of each view, in pixels.

// Turns a vector so that the model is seen from above and to one view_size.
static Vec3 to_view(Vec3 v) {
  double x = 0.96 * v[0] + 0.28 * v[2], z = 0.96 * v[2] - 0.28 * v[0];
  return {x, 0.866 * v[1] - 0.5 * z, 0.5 * v[1] + 0.866 * z};
}

// Returns each corner's place in a view that the model nearly fills, and its nearness.
static std::vector<Vec3> project(const Model &model) {
  std::vector<Vec3> points;
  Vec3 low = {INFINITY, INFINITY, INFINITY}, high = {-INFINITY, -INFINITY, -INFINITY};
  for (uint32_t index : model.indices) {
    // Measuring from the model's first corner keeps its detail, however far away it is.
    const float *from = model.vertices[model.indices[0]].position, *to = model.vertices[index].position;
    Vec3 p = points.emplace_back(to_view({double(to[0]) - from[0], double(to[1]) - from[1], double(to[2]) - from[2]}));
    for (int k = 0; k < 3; k++) low[k] = std::min(low[k], p[k]), high[k] = std::max(high[k], p[k]);
  }

  double scale = 0.9 * view_size / std::max(high[0] - low[0], high[1] - low[1]);
  for (Vec3 &p : points) {
    p[0] = view_size / 2 + scale * (p[0] - (low[0] + high[0]) / 2);
    p[1] = view_size / 2 - scale * (p[1] - (low[1] + high[1]) / 2);
  }

  return points;
}

// Positive if a projected triangle shows its front, so that its corners run counterclockwise in the
// picture. Rows count downward, which is why the terms are the other way around from plane::twice_area.
static double twice_front_area(Vec3 a, Vec3 b, Vec3 c) {
  return (c[0] - a[0]) * (b[1] - a[1]) - (b[0] - a[0]) * (c[1] - a[1]);
}

// A pixel is drawn unless a corner's weight there is below this, so that rounding leaves no cracks.
constexpr double least_weight = -1e-5;

// Returns the first and last columns in which a triangle might be drawn on row y.
static std::pair<int, int> columns(Vec3 a, Vec3 b, Vec3 c, int y) {
  // Inside a view, rounding changes an area by far less than 1e-8.
  double least_area = least_weight * twice_front_area(a, b, c) - 1e-8;
  double first = int(std::min({a[0], b[0], c[0]})), last = int(std::max({a[0], b[0], c[0]}));
  for (auto [from, to] : {std::pair{a, b}, {b, c}, {c, a}}) {
    // The area between a pixel and this side grows by the same amount with each column.
    double growth = to[1] - from[1], shortfall = least_area - twice_front_area({0.5, y + 0.5, 0}, from, to);
    if (growth > 0) first = std::max(first, shortfall / growth);
    if (growth < 0) last = std::min(last, shortfall / growth);
  }

  if (first > last) return {0, -1};
  return {int(std::ceil(first)), int(last)};
}

static uint8_t brightness(Vec3 normal) {
  double lit = (-0.48 * normal[0] + 0.6 * normal[1] + 0.64 * normal[2]) / std::hypot(normal[0], normal[1], normal[2]);
  return uint8_t(50 + 200 * std::max(0.0, lit));
}

// Returns a gray level for each pixel.
static std::vector<uint8_t> draw(const Model &model) {
  std::vector<uint8_t> pixels(view_size * view_size, 20);
  std::vector<double> nearest(view_size * view_size, -INFINITY);
  std::vector<Vec3> points = project(model);
  for (size_t first = 0; first < model.indices.size(); first += 3) {
    const uint32_t *triangle = &model.indices[first];
    Vec3 a = points[first], b = points[first + 1], c = points[first + 2];
    double area = twice_front_area(a, b, c);
    if (!(area > 0)) continue;

    for (int y = int(std::min({a[1], b[1], c[1]})); y <= int(std::max({a[1], b[1], c[1]})); y++) {
      for (auto [x, last] = columns(a, b, c, y); x <= last; x++) {
        Vec3 p = {x + 0.5, y + 0.5, 0};
        Vec3 weights = {twice_front_area(p, b, c) / area, twice_front_area(a, p, c) / area, twice_front_area(a, b, p) / area};
        double nearness = weights[0] * a[2] + weights[1] * b[2] + weights[2] * c[2];
        if (std::ranges::min(weights) < least_weight || nearness <= nearest.at(y * view_size + x)) continue;

        Vec3 normal = {};
        for (int corner = 0; corner < 3; corner++) {
          for (int k = 0; k < 3; k++) normal[k] += weights[corner] * model.vertices[triangle[corner]].normal[k];
        }

        nearest[y * view_size + x] = nearness;
        pixels[y * view_size + x] = brightness(to_view(normal));
      }
    }
  }

  return pixels;
}

static void save_side_by_side(const char *path, const std::vector<uint8_t> &left, const std::vector<uint8_t> &right) {
  std::ofstream file(path, std::ios::binary);
  file << "P5\n" << 2 * view_size << ' ' << view_size << "\n255\n";
  for (int y = 0; y < view_size; y++) {
    for (auto *view : {&left, &right}) file.write(reinterpret_cast<const char *>(&(*view)[y * view_size]), view_size);
  }

  if (!file.flush()) throw std::runtime_error(std::string("can't write ") + path);
}

}  // namespace render
