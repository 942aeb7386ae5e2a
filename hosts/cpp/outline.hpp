// Cuts a face with any number of corners into triangles that cover just its outline.
//
// Start from `cut`, at the end. It projects the face onto a plane, and keeps a fan from the first corner
// if that's right. Otherwise plane.hpp cuts it. The tests are in outline_tests.cpp.
#pragma once

#include <span>

#include "model.hpp"
#include "plane.hpp"

namespace outline {

using plane::Point;
using Direction = std::array<double, 3>;

// A face as seen from the direction where its area is greatest, so that it runs counterclockwise.
struct Projection {
  std::vector<Point> points;
  std::vector<Point> rounding;  // How far each point could have moved when it was read as floats.
};

// Returns nothing if the face has no area from any direction.
inline std::optional<Projection> projection_of(const std::vector<Vertex> &vertices, std::span<const uint32_t> face) {
  Direction normal;
  for (int axis = 0; axis < 3; axis++) {
    plane::ExactSum area;
    for (size_t k = 0; k < face.size(); k++) {
      const float *from = vertices[face[k]].position, *to = vertices[face[(k + 1) % face.size()]].position;
      area.add(double(from[(axis + 1) % 3]) * to[(axis + 2) % 3]);
      area.add(-double(from[(axis + 2) % 3]) * to[(axis + 1) % 3]);
    }

    normal[axis] = area.value();
  }

  if (normal == Direction{}) return std::nullopt;

  // If the face looks along an axis, these are the other two, and nothing is rounded.
  auto [x, y, z] = normal;
  double level = std::hypot(x, y), length = std::hypot(level, z);
  Direction right = level == 0 ? Direction{1, 0, 0} : Direction{-y / level, x / level, 0};
  Direction up = {-z / length * right[1], z / length * right[0], level / length};

  Projection projection = {std::vector<Point>(face.size()), std::vector<Point>(face.size())};
  for (size_t k = 0; k < face.size(); k++) {
    for (int axis = 0; axis < 3; axis++) {
      double coordinate = vertices[face[k]].position[axis];
      projection.points[k].x += coordinate * right[axis];
      projection.points[k].y += coordinate * up[axis];
      projection.rounding[k].x += std::abs(coordinate * right[axis]) * FLT_EPSILON / 2;
      projection.rounding[k].y += std::abs(coordinate * up[axis]) * FLT_EPSILON / 2;
    }
  }

  return projection;
}

// The library gives no area to a triangle with an angle of more than 179.99 degrees (src/faces.stet). At
// that angle, a side leaves the line of the one before it with this slope, the tangent of 0.01 degrees.
constexpr double straight_slope = 1.745329e-4;

// Whether a triangle has an angle that's over that limit.
inline bool is_in_line(Point a, Point b, Point c) {
  auto runs_straight = [](Point side, Point next) { return std::abs(cross(side, next)) < straight_slope * dot(side, next); };
  return runs_straight(b - a, c - b) || runs_straight(c - b, a - c) || runs_straight(a - c, b - a);
}

// Whether a fan from the first corner stays inside the outline, so that no triangle is wound backward.
// One that's in a line doesn't count, if just rounding could have turned it over.
inline bool suits_a_fan(const Projection &projection) {
  auto area_lost_by = [&](size_t corner, Point far_side) {
    Point moved = projection.rounding[corner];
    return moved.x * std::abs(far_side.y) + moved.y * std::abs(far_side.x);
  };

  for (size_t k = 2; k < projection.points.size(); k++) {
    Point a = projection.points[0], b = projection.points[k - 1], c = projection.points[k];
    double area = plane::twice_area(a, b, c);
    if (area >= 0) continue;

    double rounding = area_lost_by(0, c - b) + area_lost_by(k - 1, a - c) + area_lost_by(k, b - a);
    if (-area > rounding || !is_in_line(a, b, c)) return false;
  }

  return true;
}

// It can only fail if the outline crosses or touches itself.
inline std::optional<std::vector<uint32_t>> cut_concave(const Projection &projection, std::span<const uint32_t> face) {
  auto is_repeated = [&](size_t k) { return projection.points[k] == projection.points[(k + 1) % face.size()]; };
  std::vector<Point> points;
  std::vector<uint32_t> corners, indices;
  for (size_t k = 0; k < face.size(); k++) {
    if (!is_repeated(k)) points.push_back(projection.points[k]), corners.push_back(face[k]);
  }

  std::optional<std::vector<size_t>> triangles = plane::Sweep::cut(points);
  if (!triangles) return std::nullopt;

  // A triangle that's in a line joins no others, so those beside it would need copies.
  plane::fatten(points, *triangles);
  for (size_t corner : *triangles) indices.push_back(corners[corner]);

  // A corner that's repeated adds nothing to the outline, and gets a triangle that covers nothing.
  uint32_t previous = corners.back();
  for (size_t k = 0; k < face.size(); k++) {
    if (is_repeated(k)) indices.insert(indices.end(), {previous, face[k], face[(k + 1) % face.size()]});
    else previous = face[k];
  }

  return indices;
}

// Returns the indices of a face's triangles, which are two fewer than its corners. They're a fan from
// the first corner, unless that's wrong and there's a better way.
inline std::vector<uint32_t> cut(const std::vector<Vertex> &vertices, std::span<const uint32_t> face) {
  // The library will report a corner that isn't one of the vertices.
  if (face.size() > 3 && std::ranges::max(face) < vertices.size()) {
    std::optional<Projection> projection = projection_of(vertices, face);
    if (projection && !suits_a_fan(*projection)) {
      if (auto indices = cut_concave(*projection, face)) return *indices;
    }
  }

  std::vector<uint32_t> fan;
  for (size_t k = 2; k < face.size(); k++) fan.insert(fan.end(), {face[0], face[k - 1], face[k]});
  return fan;
}

}  // namespace outline
