// Cuts a polygon in a plane into triangles, in a time of about n log n for n corners. `Sweep::cut`
// finds some triangles that cover it, and `fatten` then makes them less thin.
#pragma once

#include <algorithm>
#include <array>
#include <cfloat>
#include <cmath>
#include <compare>
#include <cstdint>
#include <map>
#include <numeric>
#include <optional>
#include <tuple>
#include <vector>

namespace plane {

struct Point {
  double x, y;
  auto operator<=>(const Point &) const = default;
};

inline Point operator-(Point a, Point b) { return {a.x - b.x, a.y - b.y}; }
inline double dot(Point a, Point b) { return a.x * b.x + a.y * b.y; }
inline double cross(Point a, Point b) { return a.x * b.y - a.y * b.x; }

// A sum that isn't rounded until it's read.
class ExactSum {
 public:
  void add(double term) {
    size_t kept = 0;
    for (double part : parts) {
      double sum = term + part, added = sum - term, lost = (term - (sum - added)) + (part - added);
      if (lost != 0) parts[kept++] = lost;
      term = sum;
    }

    parts.resize(kept);
    if (term != 0) parts.push_back(term);
  }

  void add_product(double a, double b) {
    add(a * b);
    add(std::fma(a, b, -(a * b)));
  }

  double value() const { return std::accumulate(parts.begin(), parts.end(), 0.0); }

 private:
  std::vector<double> parts;  // Each is what rounding left out of the next.
};

// Positive if the corners run counterclockwise, and 0 if they're in a line. The sign is exact.
inline double twice_area(Point a, Point b, Point c) {
  double left = (b.x - a.x) * (c.y - a.y), right = (b.y - a.y) * (c.x - a.x);
  if (std::abs(left - right) >= 2 * DBL_EPSILON * (std::abs(left) + std::abs(right))) return left - right;

  ExactSum sum;
  for (auto [from, to] : {std::pair{a, b}, {b, c}, {c, a}}) {
    sum.add_product(from.x, to.y);
    sum.add_product(-from.y, to.x);
  }

  return sum.value();
}

// Passes a line over a counterclockwise polygon from left to right, and cuts triangles off behind it.
// Side k runs from corner k to the next.
class Sweep {
 public:
  // Returns three corners for each triangle. It can only fail if the polygon crosses or touches itself.
  static std::optional<std::vector<size_t>> cut(const std::vector<Point> &points) {
    Sweep sweep(points);
    std::vector<size_t> order(points.size());
    std::iota(order.begin(), order.end(), 0);
    std::ranges::sort(order, [&](size_t a, size_t b) { return sweep.is_earlier(a, b); });
    for (size_t corner : order) {
      if (!sweep.pass(corner)) return std::nullopt;
    }

    if (sweep.triangles.size() != 3 * (points.size() - 2)) return std::nullopt;
    return std::move(sweep.triangles);
  }

 private:
  enum End { bottom, top };

  struct Link {
    size_t corner;
    std::array<size_t, 2> toward;  // The next link toward each end of its chain.
  };

  // A stretch of the line that's inside the polygon. All that's behind a chain of links has been cut.
  // The chain bulges toward the line, and runs from the side below the gap to the side above it.
  struct Gap {
    std::array<size_t, 2> ends;
    size_t latest;  // The link that the line passed last.
  };

  // Orders the sides that the line is on, from the bottom up.
  struct IsBelow {
    const Sweep *sweep;
    bool operator()(size_t a, size_t b) const {
      return sweep->is_earlier(a, b) ? sweep->area(a, sweep->after(a), b) > 0 : sweep->area(b, sweep->after(b), a) < 0;
    }
  };

  using Gaps = std::multimap<size_t, Gap, IsBelow>;  // By the side below each.

  explicit Sweep(const std::vector<Point> &points) : points(points), gaps(IsBelow{this}), gap_at(points.size()) {}

  size_t before(size_t corner) const { return (corner == 0 ? points.size() : corner) - 1; }
  size_t after(size_t corner) const { return (corner + 1) % points.size(); }
  bool is_earlier(size_t a, size_t b) const { return std::tie(points[a], a) < std::tie(points[b], b); }
  double area(size_t a, size_t b, size_t c) const { return twice_area(points[a], points[b], points[c]); }

  // Moves the line past a corner. Returns false if the corner should be in a gap, and none is below it.
  bool pass(size_t corner) {
    size_t previous = before(corner);
    bool ends_bottom = is_earlier(previous, corner), ends_top = is_earlier(after(corner), corner);
    if (ends_bottom && ends_top && gap_at[previous] == gap_at[corner]) {
      extend(take(previous), bottom, corner);  // The gap closes.
    } else if (ends_bottom && ends_top) {
      Gap below = extend(take(corner), top, corner);
      merge(below, extend(take(previous), bottom, corner));
    } else if (ends_bottom) {
      put(extend(take(previous), bottom, corner));
    } else if (ends_top) {
      put(extend(take(corner), top, corner));
    } else if (area(previous, corner, after(corner)) > 0) {
      size_t link = add({corner, {}});
      put({{link, link}, link});  // A gap opens.
    } else {
      auto above = gaps.upper_bound(corner);
      if (above == gaps.begin()) return false;
      split(take(std::prev(above)->first), corner);
    }

    return true;
  }

  // Adds a corner at one end of a gap's chain, and cuts off a triangle for each step that it can see.
  Gap extend(Gap gap, End end, size_t corner) {
    End other = end == top ? bottom : top;
    size_t link = gap.ends[end];
    for (; link != gap.ends[other]; link = links[link].toward[other]) {
      size_t upper = links[link].corner, lower = links[links[link].toward[other]].corner;
      if (end == bottom) std::swap(upper, lower);
      if (area(corner, upper, lower) <= 0) break;
      triangles.insert(triangles.end(), {corner, upper, lower});
    }

    gap.ends[end] = gap.latest = add({corner, {link, link}});
    links[link].toward[end] = gap.latest;
    return gap;
  }

  // Joins two gaps whose chains meet at one corner.
  void merge(Gap below, Gap above) {
    connect(below.latest, links[above.latest].toward[top]);
    put({{below.ends[bottom], above.ends[top]}, below.latest});
  }

  // Parts a gap around a corner that's inside it, from which the latest link can always be seen.
  void split(Gap gap, size_t corner) {
    size_t copy = add(links[gap.latest]);
    bool is_top = gap.latest == gap.ends[top];
    if (!is_top) connect(copy, links[copy].toward[top]);
    put(extend({{gap.ends[bottom], gap.latest}, gap.latest}, top, corner));
    put(extend({{copy, is_top ? copy : gap.ends[top]}, copy}, bottom, corner));
  }

  size_t add(Link link) {
    links.push_back(link);
    return links.size() - 1;
  }

  void connect(size_t lower, size_t upper) { links[lower].toward[top] = upper, links[upper].toward[bottom] = lower; }

  void put(Gap gap) {
    size_t below = links[gap.ends[bottom]].corner, above = before(links[gap.ends[top]].corner);
    gap_at[below] = gap_at[above] = gaps.emplace(below, gap);
  }

  // This does no search, since sides that cross have no true order.
  Gap take(size_t side) { return gaps.extract(gap_at[side]).mapped(); }

  const std::vector<Point> &points;
  Gaps gaps;
  std::vector<Gaps::iterator> gap_at;  // For each side that the line is on.
  std::vector<Link> links;
  std::vector<size_t> triangles;
};

// Keeps track of which triangles are neighbors, as their diagonals are swapped. Here side k runs from
// the corner triangles[k] to the next one of its triangle. A diagonal is two sides, which are *twins*.
class Diagonals {
 public:
  Diagonals(const std::vector<Point> &points, std::vector<size_t> &triangles)
      : points(points), triangles(triangles), twins(triangles.size(), none) {
    std::map<std::pair<size_t, size_t>, size_t> unpaired;
    for (size_t side = 0; side < triangles.size(); side++) {
      size_t from = triangles[side], to = triangles[next(side)];
      if (auto twin = unpaired.extract({to, from})) pair_up(side, twin.mapped());
      else unpaired[{from, to}] = side;
    }
  }

  // Whether a side is a diagonal that can be swapped, and the cotangents of the two angles across from it
  // add up to less than the limit. Its triangles are abc and bad, and would become dbc and cad.
  [[gnu::always_inline]] bool should_swap(size_t ab, double limit) const {
    size_t ba = twins[ab];
    if (ba == none) return false;

    Point a = start(ab), b = start(next(ab)), c = start(next(next(ab))), d = start(next(next(ba)));
    if (cotangent(c, a, b) + cotangent(d, b, a) >= limit) return false;
    return twice_area(d, b, c) > 0 && twice_area(c, a, d) > 0;
  }

  // Swaps a diagonal, and returns the four sides around its triangles, which may now need swapping.
  std::array<size_t, 4> swap(size_t ab) {
    size_t ba = twins[ab], bc = next(ab), ca = next(bc), ad = next(ba), db = next(ad);
    triangles[ab] = triangles[db], triangles[ba] = triangles[ca];
    pair_up(ab, twins[db]), pair_up(ba, twins[ca]), pair_up(ca, db);
    return {ab, bc, ba, ad};
  }

 private:
  static constexpr size_t none = SIZE_MAX;  // The twin of a side that's on the outline.

  static size_t next(size_t side) { return side % 3 == 2 ? side - 2 : side + 1; }
  static double cotangent(Point tip, Point a, Point b) { return dot(a - tip, b - tip) / twice_area(tip, a, b); }
  Point start(size_t side) const { return points[triangles[side]]; }

  void pair_up(size_t side, size_t twin) {
    twins[side] = twin;
    if (twin != none) twins[twin] = side;
  }

  const std::vector<Point> &points;
  std::vector<size_t> &triangles;
  std::vector<size_t> twins;
};

// These are limits on the sum of the cotangents of the two angles across from a diagonal, which is below 0
// just if those angles add up to more than 180 degrees.
constexpr double nearly_in_line = -1e3;  // One of the angles is then over 179.94 degrees.
constexpr double worth_swapping = -1e-9;  // It's short of 0, so that rounding doesn't swap a tie back and forth.

// Going on to the end could take n * n swaps for n corners, so there's a budget. 64 is a trade of time
// against thin triangles, and any number would keep the outline. Most faces need under 2 for each corner.
// A curved band can need n / 100 for each, so this is enough for one with several thousand corners.
constexpr size_t swaps_per_corner = 64;

// Makes triangles less thin, by swapping the diagonal of any pair whose angles across from it add up to
// more than 180 degrees. They cover what they did before.
inline void fatten(const std::vector<Point> &points, std::vector<size_t> &triangles) {
  Diagonals diagonals(points, triangles);
  size_t budget = swaps_per_corner * points.size();

  // The flattest triangles go first, in case the budget runs out.
  for (double limit : {nearly_in_line, worth_swapping}) {
    std::vector<size_t> pending(triangles.size());
    std::iota(pending.begin(), pending.end(), 0);
    while (!pending.empty() && budget > 0) {
      size_t side = pending.back();
      pending.pop_back();
      if (!diagonals.should_swap(side, limit)) continue;

      for (size_t around : diagonals.swap(side)) pending.push_back(around);
      budget--;
    }
  }
}

}  // namespace plane
