// A small viewer. It loads an OBJ file, and draws it twice into a PGM picture: on the left with
// every edge smooth, and on the right with its creases. With --groups, those follow the file's
// smoothing groups too.
#include <sys/stat.h>

#include <algorithm>
#include <cctype>
#include <charconv>
#include <fstream>
#include <iostream>
#include <map>
#include <optional>
#include <sstream>
#include <string_view>
#include <type_traits>

#include "model.hpp"
#include "outline.hpp"
#include "render.hpp"

namespace {

// Skips any byte order marks at the line's start. Returns false if there's no next line.
bool read_line(std::istream &file, std::string &line) {
  if (!std::getline(file, line)) return false;

  constexpr std::string_view mark = "\xEF\xBB\xBF";
  size_t start = 0;
  while (std::string_view(line).substr(start).starts_with(mark)) start += mark.size();
  line.erase(0, start);
  return true;
}

std::string without_comment(const std::string &line) { return line.substr(0, line.find('#')); }

// If the text ends in a backslash, apart from white space, makes that a space and returns true.
bool blank_last_backslash(std::string &text) {
  size_t last = text.find_last_not_of(" \t\v\f\r");
  if (last == text.npos || text[last] != '\\') return false;
  text[last] = ' ';
  return true;
}

// Returns a line without its comment. If it's a face that goes on, reads the rest and adds that.
std::string read_statement(std::istream &file, const std::string &line) {
  std::string face = without_comment(line), word;
  bool goes_on = blank_last_backslash(face) && std::istringstream(face) >> word && word == "f";
  if (!goes_on) return without_comment(line);

  for (std::string next; goes_on && read_line(file, next); face += next) {
    next = without_comment(next);
    goes_on = blank_last_backslash(next);
  }

  return face;
}

// Returns nothing unless all of the text is one int or float, and it fits.
template <class Number>
std::optional<Number> parse(const std::string &text) try {
  size_t used;
  Number number;
  if constexpr (std::is_same_v<Number, int>) number = std::stoi(text, &used);
  else number = std::stof(text, &used);
  return used == text.size() ? std::optional(number) : std::nullopt;
} catch (const std::logic_error &) {  // This covers both invalid_argument and out_of_range.
  return std::nullopt;
}

// Returns whether all of the next word is a number. Unlike stof, a stream can read the tiniest floats.
bool read_coordinate(std::istream &words, float &number) {
  return words >> number && (words.eof() || std::isspace(words.peek()));
}

// Returns nothing unless the rest of an s line is exactly one value.
std::optional<uint32_t> read_smoothing_group(std::istream &words) {
  std::string word, extra;
  if (!(words >> word) || words >> extra) return std::nullopt;
  if (word == "off") return 0;
  if (word == "on") return 1;

  uint32_t value;
  auto [end, error] = std::from_chars(word.data(), word.data() + word.size(), value);
  return error == std::errc() && end == word.data() + word.size() ? std::optional(value) : std::nullopt;
}

struct Obj {
  Model model;
  std::vector<uint32_t> groups;  // A number for each triangle.
};

// Reads only positions and faces, and their smoothing groups if it's asked to.
Obj load_obj(const char *path, bool uses_groups) {
  std::ifstream file(path);
  if (!file) throw std::runtime_error(std::string("can't open ") + path);

  // A file can name every value, so its groups are renumbered to leave 1 for the faces before any s line.
  std::map<uint32_t, uint32_t> numbers = {{0, 0}};
  uint32_t group = 1;

  Obj obj;
  Model &model = obj.model;
  std::vector<std::vector<uint32_t>> faces;
  for (std::string line, word; read_line(file, line);) {
    std::istringstream words(read_statement(file, line));
    if (!(words >> word)) continue;

    if (word == "v") {
      for (float &coordinate : model.vertices.emplace_back().position) {
        if (!read_coordinate(words, coordinate)) throw std::runtime_error("bad vertex: " + line);
      }
    } else if (word == "f") {
      std::vector<uint32_t> &face = faces.emplace_back();
      while (words >> word) {
        // It counts from 1, or back from the end if it's negative.
        std::optional<int> number = parse<int>(word.substr(0, word.find('/')));
        if (!number) throw std::runtime_error("bad face: " + line);
        face.push_back(uint32_t(*number < 0 ? int(model.vertices.size()) + *number : *number - 1));
      }

      if (face.size() < 3) throw std::runtime_error("bad face: " + line);
      obj.groups.insert(obj.groups.end(), face.size() - 2, group);
    } else if (word == "s" && uses_groups) {
      std::optional<uint32_t> value = read_smoothing_group(words);
      if (!value) throw std::runtime_error("bad smoothing group: " + line);
      group = numbers.try_emplace(*value, uint32_t(numbers.size() + 1)).first->second;
    }
  }

  if (file.bad()) throw std::runtime_error(std::string("can't read ") + path);

  // This comes last, since a face may come before its vertices.
  for (const std::vector<uint32_t> &face : faces) {
    std::ranges::copy(outline::cut(model.vertices, face), std::back_inserter(model.indices));
  }

  return obj;
}

bool is_same_file(const char *one, const char *other) {
  struct stat a, b;
  return stat(one, &a) == 0 && stat(other, &b) == 0 && a.st_dev == b.st_dev && a.st_ino == b.st_ino;
}

}  // namespace

int main(int argc, char **argv) try {
  bool uses_groups = argc == 5 && std::string_view(argv[4]) == "--groups";
  if ((argc != 4 && !uses_groups) || std::string_view(argv[3]).starts_with("--")) {
    std::cerr << "usage: viewer MODEL.obj CREASE_DEGREES PICTURE.pgm [--groups]\n";
    return 2;
  }

  if (is_same_file(argv[1], argv[3])) throw std::runtime_error("the picture would overwrite the model");

  auto [creased, groups] = load_obj(argv[1], uses_groups);
  Model melted = creased;
  size_t loaded = creased.vertices.size();
  shade(melted, 180);
  std::optional<float> degrees = parse<float>(argv[2]);
  if (!degrees) throw std::runtime_error(std::string("bad crease angle: ") + argv[2]);
  shade(creased, *degrees, uses_groups ? std::optional(as_numbers(groups)) : std::nullopt);
  if (creased.indices.empty()) throw std::runtime_error("no faces");

  render::save_side_by_side(argv[3], render::draw(melted), render::draw(creased));
  std::cout << loaded << " vertices became " << creased.vertices.size() << "\n";
} catch (const std::exception &error) {
  std::cerr << "viewer: " << error.what() << "\n";
  return 1;
}
