// How a viewer might keep a model and have it shaded. Copy this, and change Vertex to suit.
#pragma once

#include <cstddef>
#include <cstdint>
#include <optional>
#include <stdexcept>
#include <string>
#include <vector>

#include "creases.h"

struct Vertex {
  float position[3];
  float normal[3];
  float uv[2];
  float tangent[4];
  uint32_t color;
};

inline constexpr creases_Layout vertex_layout = {
    .stride = sizeof(Vertex),
    .position = offsetof(Vertex, position),
    .normal = offsetof(Vertex, normal),
    .texture = {.is_some = true, .value = {.uv = offsetof(Vertex, uv), .tangent = offsetof(Vertex, tangent)}},
};

struct Model {
  std::vector<Vertex> vertices;
  std::vector<uint32_t> indices;
};

// These borrow a list that has a value for each triangle.
inline creases_SmoothingGroups as_numbers(const std::vector<uint32_t> &values) {
  return {.kind = creases_SmoothingGroups_numbers, .numbers = {values.data(), values.size()}};
}

inline creases_SmoothingGroups as_masks(const std::vector<uint32_t> &values) {
  return {.kind = creases_SmoothingGroups_masks, .masks = {values.data(), values.size()}};
}

inline creases_MutableBytes bytes_of(Model &model) {
  return {reinterpret_cast<uint8_t *>(model.vertices.data()), model.vertices.size() * sizeof(Vertex)};
}

// Makes one call. The vertices after the first `count` are the spare capacity.
inline creases_IntOrProblem try_shade(Model &model, size_t count, float crease_degrees,
                                      std::optional<creases_SmoothingGroups> groups = {}) {
  creases_MutableBytes bytes = bytes_of(model);
  creases_MutableU32Slice indices = {model.indices.data(), model.indices.size()};
  if (!groups) return creases_shade(bytes, int64_t(count), &vertex_layout, indices, crease_degrees);
  return creases_shade_with_groups(bytes, int64_t(count), &vertex_layout, indices, crease_degrees, &*groups);
}

inline std::string describe(const creases_Problem &problem) {
  creases_Text text = creases_describe(&problem);
  std::string message(text.data, text.size);
  creases_drop_Text(&text);
  return message;
}

// Shades the model, and grows it by just what its copies need. Throws if the model is broken.
inline void shade(Model &model, float crease_degrees, std::optional<creases_SmoothingGroups> groups = {}) {
  size_t count = model.vertices.size();
  creases_IntOrProblem result = try_shade(model, count, crease_degrees, groups);
  if (result.kind == creases_IntOrProblem_failed && result.failed.kind == creases_Problem_needs_capacity) {
    model.vertices.resize(size_t(result.failed.needs_capacity));
    result = try_shade(model, count, crease_degrees, groups);
  }

  if (result.kind == creases_IntOrProblem_failed) throw std::runtime_error(describe(result.failed));
}
