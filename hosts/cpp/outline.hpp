// Cuts a face with any number of corners into triangles.
#pragma once

#include <span>

#include "model.hpp"

namespace outline {

// Returns the indices of a face's triangles, which are two fewer than its corners.
inline std::vector<uint32_t> cut(const std::vector<Vertex> &, std::span<const uint32_t> face) {
  std::vector<uint32_t> fan;
  for (size_t k = 2; k < face.size(); k++) fan.insert(fan.end(), {face[0], face[k - 1], face[k]});
  return fan;
}

}  // namespace outline
