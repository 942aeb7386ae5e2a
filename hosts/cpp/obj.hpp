// Reads the positions, faces and smoothing groups in an OBJ file, and ignores its other lines.
#pragma once

#include <algorithm>
#include <cctype>
#include <charconv>
#include <fstream>
#include <map>
#include <optional>
#include <sstream>
#include <string_view>

#include "model.hpp"
#include "outline.hpp"
#include "parse.hpp"

namespace obj {

// Skips any byte order marks at the line's start. Returns false if there's no next line.
static bool read_line(std::istream &file, std::string &line) {
  if (!std::getline(file, line)) return false;

  constexpr std::string_view mark = "\xEF\xBB\xBF";
  size_t start = 0;
  while (std::string_view(line).substr(start).starts_with(mark)) start += mark.size();
  line.erase(0, start);
  return true;
}

static std::string without_comment(const std::string &line) { return line.substr(0, line.find('#')); }

// If the text ends in a backslash, apart from white space, makes that a space and returns true.
static bool blank_last_backslash(std::string &text) {
  size_t last = text.find_last_not_of(" \t\v\f\r");
  if (last == text.npos || text[last] != '\\') return false;
  text[last] = ' ';
  return true;
}

// Returns a line without its comment. If it's a face that goes on, reads the rest and adds that.
static std::string read_statement(std::istream &file, const std::string &line) {
  std::string face = without_comment(line), word;
  bool goes_on = blank_last_backslash(face) && std::istringstream(face) >> word && word == "f";
  if (!goes_on) return without_comment(line);

  for (std::string next; goes_on && read_line(file, next); face += next) {
    next = without_comment(next);
    goes_on = blank_last_backslash(next);
  }

  return face;
}

// Returns whether all of the next word is a number. Unlike stof, a stream can read the tiniest floats.
static bool read_coordinate(std::istream &words, float &number) {
  return words >> number && (words.eof() || std::isspace(words.peek()));
}

// Returns nothing unless the rest of a v line begins with three coordinates.
static std::optional<Vertex> read_vertex(std::istream &words) {
  Vertex vertex{};
  for (float &coordinate : vertex.position) {
    if (!read_coordinate(words, coordinate)) return std::nullopt;
  }

  return vertex;
}

// Returns nothing unless the rest of an f line is three or more corners. `vertex_count` is how many
// vertices came before it.
static std::optional<std::vector<uint32_t>> read_corners(std::istream &words, size_t vertex_count) {
  std::vector<uint32_t> corners;
  for (std::string word; words >> word;) {
    // It counts from 1, or back from the end if it's negative.
    std::optional<int> number = parse<int>(word.substr(0, word.find('/')));
    if (!number) return std::nullopt;
    corners.push_back(uint32_t(*number < 0 ? int(vertex_count) + *number : *number - 1));
  }

  if (corners.size() < 3) return std::nullopt;
  return corners;
}

// Returns nothing unless the rest of an s line is exactly one value.
static std::optional<uint32_t> read_smoothing_group(std::istream &words) {
  std::string word, extra;
  if (!(words >> word) || words >> extra) return std::nullopt;
  if (word == "off") return 0;
  if (word == "on") return 1;

  uint32_t value;
  auto [end, error] = std::from_chars(word.data(), word.data() + word.size(), value);
  return error == std::errc() && end == word.data() + word.size() ? std::optional(value) : std::nullopt;
}

// The faces before any s line need a group of their own, but a file can name every value. So its values
// are given new numbers, from 2 up. 0 still means flat.
class GroupNumbers {
 public:
  static constexpr uint32_t unnamed = 1;

  uint32_t of(uint32_t value) { return numbers.try_emplace(value, uint32_t(numbers.size() + 1)).first->second; }

 private:
  std::map<uint32_t, uint32_t> numbers = {{0, 0}};
};

struct Face {
  std::vector<uint32_t> corners;
  uint32_t group;
};

struct Contents {
  std::vector<Vertex> vertices;
  std::vector<Face> faces;
};

// Throws at the first bad line. Unless it's asked to use s lines, it skips even bad ones.
static Contents read(const char *path, bool uses_groups) {
  std::ifstream file(path);
  if (!file) throw std::runtime_error(std::string("can't open ") + path);

  Contents contents;
  GroupNumbers numbers;
  uint32_t group = GroupNumbers::unnamed;
  for (std::string line, word; read_line(file, line);) {
    std::istringstream words(read_statement(file, line));
    if (!(words >> word)) continue;

    if (word == "v") {
      std::optional<Vertex> vertex = read_vertex(words);
      if (!vertex) throw std::runtime_error("bad vertex: " + line);
      contents.vertices.push_back(*vertex);
    } else if (word == "f") {
      std::optional<std::vector<uint32_t>> corners = read_corners(words, contents.vertices.size());
      if (!corners) throw std::runtime_error("bad face: " + line);
      contents.faces.push_back({std::move(*corners), group});
    } else if (word == "s" && uses_groups) {
      std::optional<uint32_t> value = read_smoothing_group(words);
      if (!value) throw std::runtime_error("bad smoothing group: " + line);
      group = numbers.of(*value);
    }
  }

  if (file.bad()) throw std::runtime_error(std::string("can't read ") + path);
  return contents;
}

struct Triangles {
  Model model;
  std::vector<uint32_t> groups;  // A number for each triangle.
};

// This needs the whole file, since a face may come before its vertices.
static Triangles cut_faces(Contents contents) {
  Triangles triangles = {{std::move(contents.vertices), {}}, {}};
  Model &model = triangles.model;
  for (const Face &face : contents.faces) {
    std::ranges::copy(outline::cut(model.vertices, face.corners), std::back_inserter(model.indices));
    triangles.groups.resize(model.indices.size() / 3, face.group);
  }

  return triangles;
}

}  // namespace obj
