// Tests outline.hpp. It has random faces cut into triangles, and judges those in whole numbers, where
// nothing is rounded. The judging must share no code with the cutting.
#include <algorithm>
#include <array>
#include <chrono>
#include <cmath>
#include <cstdio>
#include <map>
#include <numeric>
#include <random>

#include "outline.hpp"

namespace {

using Whole = std::array<int64_t, 3>;
using Corners = std::vector<Whole>;
using Indices = std::vector<uint32_t>;

std::mt19937 random_bits(1);
int64_t draw(int64_t low, int64_t high) { return low + int64_t(random_bits() % (high - low + 1)); }

Whole operator-(Whole a, Whole b) { return {a[0] - b[0], a[1] - b[1], a[2] - b[2]}; }
Whole cross(Whole a, Whole b) { return {a[1] * b[2] - a[2] * b[1], a[2] * b[0] - a[0] * b[2], a[0] * b[1] - a[1] * b[0]}; }
int64_t dot(Whole a, Whole b) { return a[0] * b[0] + a[1] * b[1] + a[2] * b[2]; }

// A face with whole coordinates, as seen from the direction where its area is greatest.
struct ExactFace {
  Corners corners;
  Whole toward = {};

  explicit ExactFace(Corners given) : corners(std::move(given)) {
    for (size_t k = 0; k < corners.size(); k++) toward = toward - cross(at(k + 1), at(k));
  }

  Whole at(size_t k) const { return corners[k % corners.size()]; }
  int64_t area(size_t a, size_t b, size_t c) const { return dot(toward, cross(at(b) - at(a), at(c) - at(a))); }

  bool is_on_side(size_t corner, size_t side) const {
    Whole back = cross(toward, at(side) - at(corner)), on = cross(toward, at(side + 1) - at(corner));
    return area(side, side + 1, corner) == 0 && dot(back, on) <= 0;
  }

  bool straddles(size_t side, size_t other) const {
    int64_t start = area(other, other + 1, side), end = area(other, other + 1, side + 1);
    return std::min(start, end) < 0 && std::max(start, end) > 0;
  }

  bool crosses_or_touches_itself() const {
    for (size_t k = 0; k < corners.size(); k++) {
      for (size_t side = k + 1; side < k + corners.size() - 1; side++) {
        if (is_on_side(k, side) || (straddles(k, side) && straddles(side, k))) return true;
      }
    }

    return false;
  }

  // If no triangle is wound backward, and their sides cancel out but for the outline, then each point
  // inside it is covered once, and no other is.
  bool is_covered_by(const Indices &triangles) const {
    std::map<std::pair<size_t, size_t>, int> sides;
    auto add = [&](size_t from, size_t to) { sides[std::minmax(from, to)] += from < to ? 1 : -1; };
    for (size_t k = 0; k < corners.size(); k++) add((k + 1) % corners.size(), k);
    for (size_t k = 0; k < triangles.size(); k += 3) {
      if (area(triangles[k], triangles[k + 1], triangles[k + 2]) < 0) return false;
      for (size_t side = 0; side < 3; side++) add(triangles[k + side], triangles[k + (side + 1) % 3]);
    }

    return std::ranges::all_of(sides, [](auto side) { return side.second == 0; });
  }
};

// Grows an outline a corner at a time. The grid is small, so many of its corners are in line.
Corners random_outline(int64_t height) {
  int64_t width = draw(2, 9);
  auto corner = [&] { return Whole{draw(0, width), draw(0, width), draw(0, height)}; };
  Corners corners;
  do corners = {corner(), corner(), corner()};
  while (ExactFace(corners).crosses_or_touches_itself());

  for (int64_t tries = draw(1, 120); tries > 0; tries--) {
    Corners grown = corners;
    grown.insert(grown.begin() + draw(0, int64_t(corners.size())), corner());
    if (!ExactFace(grown).crosses_or_touches_itself()) corners = grown;
  }

  return corners;
}

// Gives each corner the position that `place` returns for it.
template <class Place>
Model placed(const Corners &corners, Place place) {
  Model model;
  for (Whole corner : corners) {
    float *position = model.vertices.emplace_back().position;
    for (int k = 0; k < 3; k++) position[k] = float(place(corner, k));
  }

  return model;
}

// Swaps the axes around, and moves and scales the corners across the range of floats, with no rounding.
Model placed_exactly(const Corners &corners) {
  int64_t turn = draw(0, 2), offset = draw(0, 1) * draw(-16000000, 16000000), exponent = draw(-149, 103);
  return placed(corners, [&](Whole corner, int k) { return std::ldexp(corner[(k + turn) % 3] + offset, int(exponent)); });
}

// Turns the corners any way, so that those that were in line are a little off it.
Model placed_roughly(const Corners &corners) {
  Whole x, y;
  do x = {draw(-99, 99), draw(-99, 99), draw(-99, 99)}, y = cross(x, {draw(-9, 9), draw(-9, 9), draw(-9, 9)});
  while (y == Whole{});
  return placed(corners, [&](Whole corner, int k) {
    return double(corner[0] * x[k]) / std::sqrt(dot(x, x)) + double(corner[1] * y[k]) / std::sqrt(dot(y, y));
  });
}

Indices cut(const Model &model) {
  Indices face(model.vertices.size());
  std::iota(face.begin(), face.end(), 0);
  return outline::cut(model.vertices, face);
}

std::map<std::string, int> failures;
void expect(bool holds, const std::string &kind, const char *rule) {
  if (!holds) failures[kind + ": " + rule]++;
}

void judge(const std::string &kind, const Corners &corners, Model model, bool is_flat) {
  Indices fan;
  for (uint32_t k = 2; k < corners.size(); k++) fan.insert(fan.end(), {0, k - 1, k});

  ExactFace face(corners);
  model.indices = cut(model);
  expect(model.indices.size() == fan.size() && face.is_covered_by(model.indices), kind, "it keeps its outline");
  if (face.is_covered_by(fan)) {
    expect(model.indices == fan, kind, "it keeps a fan that's right");
  } else if (is_flat) {
    shade(model, 0);
    expect(model.vertices.size() == corners.size(), kind, "it needs no copies");
  }
}

void a_face_keeps_its_outline() {
  Corners flat = random_outline(0), bent = random_outline(draw(1, 9)), repeated = flat;
  for (int64_t count = draw(1, 3); count > 0; count--) {
    int64_t at = draw(0, int64_t(repeated.size()) - 1);
    repeated.insert(repeated.begin() + at, repeated[at]);
  }

  for (size_t first = 0; first < flat.size(); first++) {
    judge("a flat face", flat, placed_exactly(flat), true);
    judge("a rounded face", flat, placed_roughly(flat), true);
    judge("a bent face", bent, placed_exactly(bent), false);
    judge("a face that repeats a corner", repeated, placed_exactly(repeated), true);
    for (Corners *corners : {&flat, &bent, &repeated}) std::ranges::rotate(*corners, corners->begin() + 1);
  }
}

// An L's arms, or the gap in a U, can be far thinner than a double could add to their length.
void a_thin_face_keeps_its_outline() {
  Corners wall = {{3, 0, 0}, {3, 1, 0}, {1, 1, 0}, {1, 3, 0}, {0, 3, 0}, {0, 0, 0}};
  Corners slit = {{-3, -3, 0}, {3, -3, 0}, {3, 3, 0}, {1, 3, 0}, {1, 0, 0}, {0, 0, 0}, {0, 3, 0}, {-3, 3, 0}};
  for (Corners corners : {wall, slit}) {
    for (int exponent = 0; exponent >= -149; exponent--) {
      for (size_t first = 0; first < corners.size(); first++) {
        Model model = placed(corners, [&](Whole corner, int k) { return std::ldexp(corner[k], corner[k] == 1 ? exponent : 0); });

        // Any width up to 1/1024 puts the corners on the same sides of each other.
        Corners alike = corners;
        for (Whole &corner : alike) {
          for (int64_t &number : corner) number *= number == 1 ? 1 << std::max(0, 10 + exponent) : 1 << 10;
        }

        expect(ExactFace(alike).is_covered_by(cut(model)), "a thin face", "it keeps its outline");
        std::ranges::rotate(corners, corners.begin() + 1);
      }
    }
  }
}

// A slanting saw blade has only long, thin triangles. Trying them one by one would take minutes.
void a_large_face_keeps_its_outline() {
  constexpr int64_t teeth = 200000;
  Corners corners = {{teeth + 9, teeth - 9, 0}};
  for (int64_t k = teeth; k >= 0; k--) corners.push_back({k - k % 2, k + k % 2, 0});
  corners.push_back({9, -9, 0});

  auto start = std::chrono::steady_clock::now();
  Indices triangles = cut(placed_exactly(corners));
  expect(std::chrono::steady_clock::now() - start < std::chrono::seconds(10), "a large face", "it's cut in seconds");
  expect(ExactFace(corners).is_covered_by(triangles), "a large face", "it keeps its outline");
}

void a_tangle_is_still_cut() {
  Corners corners(draw(3, 20));
  int64_t width = draw(0, 5), height = draw(0, 1);
  for (Whole &corner : corners) corner = {draw(0, width), draw(0, width), draw(0, height)};
  Indices triangles = cut(placed_exactly(corners));
  expect(triangles.size() == 3 * (corners.size() - 2) && std::ranges::max(triangles) < corners.size(), "a tangle",
         "it's cut on its own corners");
}

}  // namespace

int main() {
  for (int round = 0; round < 3000; round++) a_face_keeps_its_outline();
  for (int round = 0; round < 30000; round++) a_tangle_is_still_cut();
  a_thin_face_keeps_its_outline();
  a_large_face_keeps_its_outline();

  for (auto &[rule, count] : failures) std::fprintf(stderr, "failed %d times: %s\n", count, rule.c_str());
  return failures.empty() ? 0 : 1;
}
