// A small viewer. It loads an OBJ file, and draws it twice into a PGM picture: on the left with
// every edge smooth, and on the right with its creases. With --groups, those follow the file's
// smoothing groups too.
#include <sys/stat.h>

#include <algorithm>
#include <array>
#include <cctype>
#include <charconv>
#include <cmath>
#include <fstream>
#include <iostream>
#include <map>
#include <optional>
#include <sstream>
#include <string_view>
#include <type_traits>

#include "model.hpp"
#include "outline.hpp"

namespace {

// A float can't hold the width of a huge model, or the scale that a tiny one needs.
using Vec3 = std::array<double, 3>;

constexpr int side = 400;  // The width and height of each view, in pixels.

// Skips any byte order marks at the line's start. Returns false if there's no next line.
bool read_line(std::istream &file, std::string &line) {
  if (!std::getline(file, line)) return false;

  constexpr std::string_view mark = "\xEF\xBB\xBF";
  size_t start = 0;
  while (std::string_view(line).substr(start).starts_with(mark)) start += mark.size();
  line.erase(0, start);
  return true;
}

std::string without_comment(const std::string &line) { return line.substr(0, line.find('#')); }

// If the text ends in a backslash, apart from white space, makes that a space and returns true.
bool blank_last_backslash(std::string &text) {
  size_t last = text.find_last_not_of(" \t\v\f\r");
  if (last == text.npos || text[last] != '\\') return false;
  text[last] = ' ';
  return true;
}

// Returns a line without its comment. If it's a face that goes on, reads the rest and adds that.
std::string read_statement(std::istream &file, const std::string &line) {
  std::string face = without_comment(line), word;
  bool goes_on = blank_last_backslash(face) && std::istringstream(face) >> word && word == "f";
  if (!goes_on) return without_comment(line);

  for (std::string next; goes_on && read_line(file, next); face += next) {
    next = without_comment(next);
    goes_on = blank_last_backslash(next);
  }

  return face;
}

// Returns nothing unless all of the text is one int or float, and it fits.
template <class Number>
std::optional<Number> parse(const std::string &text) try {
  size_t used;
  Number number;
  if constexpr (std::is_same_v<Number, int>) number = std::stoi(text, &used);
  else number = std::stof(text, &used);
  return used == text.size() ? std::optional(number) : std::nullopt;
} catch (const std::logic_error &) {  // This covers both invalid_argument and out_of_range.
  return std::nullopt;
}

// Returns whether all of the next word is a number. Unlike stof, a stream can read the tiniest floats.
bool read_coordinate(std::istream &words, float &number) {
  return words >> number && (words.eof() || std::isspace(words.peek()));
}

// Returns nothing unless the rest of an s line is exactly one value.
std::optional<uint32_t> read_smoothing_group(std::istream &words) {
  std::string word, extra;
  if (!(words >> word) || words >> extra) return std::nullopt;
  if (word == "off") return 0;
  if (word == "on") return 1;

  uint32_t value;
  auto [end, error] = std::from_chars(word.data(), word.data() + word.size(), value);
  return error == std::errc() && end == word.data() + word.size() ? std::optional(value) : std::nullopt;
}

struct Obj {
  Model model;
  std::vector<uint32_t> groups;  // A number for each triangle.
};

// Reads only positions and faces, and their smoothing groups if it's asked to.
Obj load_obj(const char *path, bool uses_groups) {
  std::ifstream file(path);
  if (!file) throw std::runtime_error(std::string("can't open ") + path);

  // A file can name every value, so its groups are renumbered to leave 1 for the faces before any s line.
  std::map<uint32_t, uint32_t> numbers = {{0, 0}};
  uint32_t group = 1;

  Obj obj;
  Model &model = obj.model;
  std::vector<std::vector<uint32_t>> faces;
  for (std::string line, word; read_line(file, line);) {
    std::istringstream words(read_statement(file, line));
    if (!(words >> word)) continue;

    if (word == "v") {
      for (float &coordinate : model.vertices.emplace_back().position) {
        if (!read_coordinate(words, coordinate)) throw std::runtime_error("bad vertex: " + line);
      }
    } else if (word == "f") {
      std::vector<uint32_t> &face = faces.emplace_back();
      while (words >> word) {
        // It counts from 1, or back from the end if it's negative.
        std::optional<int> number = parse<int>(word.substr(0, word.find('/')));
        if (!number) throw std::runtime_error("bad face: " + line);
        face.push_back(uint32_t(*number < 0 ? int(model.vertices.size()) + *number : *number - 1));
      }

      if (face.size() < 3) throw std::runtime_error("bad face: " + line);
      obj.groups.insert(obj.groups.end(), face.size() - 2, group);
    } else if (word == "s" && uses_groups) {
      std::optional<uint32_t> value = read_smoothing_group(words);
      if (!value) throw std::runtime_error("bad smoothing group: " + line);
      group = numbers.try_emplace(*value, uint32_t(numbers.size() + 1)).first->second;
    }
  }

  if (file.bad()) throw std::runtime_error(std::string("can't read ") + path);

  // This comes last, since a face may come before its vertices.
  for (const std::vector<uint32_t> &face : faces) {
    std::ranges::copy(outline::cut(model.vertices, face), std::back_inserter(model.indices));
  }

  return obj;
}

// Turns a vector so that the model is seen from above and to one side.
Vec3 to_view(Vec3 v) {
  double x = 0.96 * v[0] + 0.28 * v[2], z = 0.96 * v[2] - 0.28 * v[0];
  return {x, 0.866 * v[1] - 0.5 * z, 0.5 * v[1] + 0.866 * z};
}

// Returns each corner's place in a view that the model nearly fills, and its nearness.
std::vector<Vec3> project(const Model &model) {
  std::vector<Vec3> points;
  Vec3 low = {INFINITY, INFINITY, INFINITY}, high = {-INFINITY, -INFINITY, -INFINITY};
  for (uint32_t index : model.indices) {
    // Measuring from the model's first corner keeps its detail, however far away it is.
    const float *from = model.vertices[model.indices[0]].position, *to = model.vertices[index].position;
    Vec3 p = points.emplace_back(to_view({double(to[0]) - from[0], double(to[1]) - from[1], double(to[2]) - from[2]}));
    for (int k = 0; k < 3; k++) low[k] = std::min(low[k], p[k]), high[k] = std::max(high[k], p[k]);
  }

  double scale = 0.9 * side / std::max(high[0] - low[0], high[1] - low[1]);
  for (Vec3 &p : points) {
    p = {side / 2 + scale * (p[0] - (low[0] + high[0]) / 2), side / 2 - scale * (p[1] - (low[1] + high[1]) / 2), p[2]};
  }

  return points;
}

double twice_area(Vec3 a, Vec3 b, Vec3 c) { return (c[0] - a[0]) * (b[1] - a[1]) - (b[0] - a[0]) * (c[1] - a[1]); }

// A pixel is drawn unless a corner's weight there is below this, so that rounding leaves no cracks.
constexpr double least_weight = -1e-5;

// Returns the first and last columns in which a triangle might be drawn on row y.
std::pair<int, int> columns(Vec3 a, Vec3 b, Vec3 c, int y) {
  // Inside a view, rounding changes an area by far less than 1e-8.
  double least_area = least_weight * twice_area(a, b, c) - 1e-8;
  double first = int(std::min({a[0], b[0], c[0]})), last = int(std::max({a[0], b[0], c[0]}));
  for (auto [from, to] : {std::pair{a, b}, {b, c}, {c, a}}) {
    // The area between a pixel and this side grows by the same amount with each column.
    double growth = to[1] - from[1], shortfall = least_area - twice_area({0.5, y + 0.5, 0}, from, to);
    if (growth > 0) first = std::max(first, shortfall / growth);
    if (growth < 0) last = std::min(last, shortfall / growth);
  }

  if (first > last) return {0, -1};
  return {int(std::ceil(first)), int(last)};
}

uint8_t brightness(Vec3 normal) {
  double lit = (-0.48 * normal[0] + 0.6 * normal[1] + 0.64 * normal[2]) / std::hypot(normal[0], normal[1], normal[2]);
  return uint8_t(50 + 200 * std::max(0.0, lit));
}

// Returns a gray level for each pixel.
std::vector<uint8_t> draw(const Model &model) {
  std::vector<uint8_t> pixels(side * side, 20);
  std::vector<double> nearest(side * side, -INFINITY);
  std::vector<Vec3> points = project(model);
  for (size_t first = 0; first < model.indices.size(); first += 3) {
    const uint32_t *triangle = &model.indices[first];
    Vec3 a = points[first], b = points[first + 1], c = points[first + 2];
    double area = twice_area(a, b, c);
    if (!(area > 0)) continue;

    for (int y = int(std::min({a[1], b[1], c[1]})); y <= int(std::max({a[1], b[1], c[1]})); y++) {
      for (auto [x, last] = columns(a, b, c, y); x <= last; x++) {
        Vec3 p = {x + 0.5, y + 0.5, 0};
        Vec3 weights = {twice_area(p, b, c) / area, twice_area(a, p, c) / area, twice_area(a, b, p) / area};
        double nearness = weights[0] * a[2] + weights[1] * b[2] + weights[2] * c[2];
        if (std::ranges::min(weights) < least_weight || nearness <= nearest.at(y * side + x)) continue;

        Vec3 normal = {};
        for (int corner = 0; corner < 3; corner++) {
          for (int k = 0; k < 3; k++) normal[k] += weights[corner] * model.vertices[triangle[corner]].normal[k];
        }

        nearest[y * side + x] = nearness;
        pixels[y * side + x] = brightness(to_view(normal));
      }
    }
  }

  return pixels;
}

void save_side_by_side(const char *path, const std::vector<uint8_t> &left, const std::vector<uint8_t> &right) {
  std::ofstream file(path, std::ios::binary);
  file << "P5\n" << 2 * side << ' ' << side << "\n255\n";
  for (int y = 0; y < side; y++) {
    for (auto *view : {&left, &right}) file.write(reinterpret_cast<const char *>(&(*view)[y * side]), side);
  }

  if (!file.flush()) throw std::runtime_error(std::string("can't write ") + path);
}

bool is_same_file(const char *one, const char *other) {
  struct stat a, b;
  return stat(one, &a) == 0 && stat(other, &b) == 0 && a.st_dev == b.st_dev && a.st_ino == b.st_ino;
}

}  // namespace

int main(int argc, char **argv) try {
  bool uses_groups = argc == 5 && std::string_view(argv[4]) == "--groups";
  if ((argc != 4 && !uses_groups) || std::string_view(argv[3]).starts_with("--")) {
    std::cerr << "usage: viewer MODEL.obj CREASE_DEGREES PICTURE.pgm [--groups]\n";
    return 2;
  }

  if (is_same_file(argv[1], argv[3])) throw std::runtime_error("the picture would overwrite the model");

  auto [creased, groups] = load_obj(argv[1], uses_groups);
  Model melted = creased;
  size_t loaded = creased.vertices.size();
  shade(melted, 180);
  std::optional<float> degrees = parse<float>(argv[2]);
  if (!degrees) throw std::runtime_error(std::string("bad crease angle: ") + argv[2]);
  shade(creased, *degrees, uses_groups ? std::optional(as_numbers(groups)) : std::nullopt);
  if (creased.indices.empty()) throw std::runtime_error("no faces");

  save_side_by_side(argv[3], draw(melted), draw(creased));
  std::cout << loaded << " vertices became " << creased.vertices.size() << "\n";
} catch (const std::exception &error) {
  std::cerr << "viewer: " << error.what() << "\n";
  return 1;
}
