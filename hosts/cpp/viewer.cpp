// A small viewer. It loads an OBJ file, and draws it twice into a PGM picture: on the left with
// every edge smooth, and on the right with its creases. With --groups, those follow the file's
// smoothing groups too. This is just the command: obj.hpp reads the file, and render.hpp draws it.
#include <sys/stat.h>

#include <iostream>
#include <optional>
#include <string_view>

#include "model.hpp"
#include "obj.hpp"
#include "parse.hpp"
#include "render.hpp"

namespace {

bool is_same_file(const char *one, const char *other) {
  struct stat a, b;
  return stat(one, &a) == 0 && stat(other, &b) == 0 && a.st_dev == b.st_dev && a.st_ino == b.st_ino;
}

float read_crease_angle(const std::string &text) {
  std::optional<float> degrees = parse<float>(text);
  if (!degrees) throw std::runtime_error("bad crease angle: " + text);
  return *degrees;
}

// Each step throws if something is wrong, so their order decides which of several errors is reported.
// NOTES.md gives that order, and test/viewer/error_order.sh checks it.
void view(const char *model_path, const char *angle, const char *picture_path, bool uses_groups) {
  if (is_same_file(model_path, picture_path)) throw std::runtime_error("the picture would overwrite the model");

  auto [creased, groups] = obj::cut_faces(obj::read(model_path, uses_groups));
  size_t loaded = creased.vertices.size();

  // This comes before the angle is read, so that a broken model is reported ahead of a bad angle.
  Model melted = creased;
  shade(melted, 180);

  shade(creased, read_crease_angle(angle), uses_groups ? std::optional(as_numbers(groups)) : std::nullopt);

  // This comes after both calls, so that it's only reported if the model and the angle have no other fault.
  if (creased.indices.empty()) throw std::runtime_error("no faces");

  render::save_side_by_side(picture_path, render::draw(melted), render::draw(creased));
  std::cout << loaded << " vertices became " << creased.vertices.size() << "\n";
}

}  // namespace

int main(int argc, char **argv) try {
  bool uses_groups = argc == 5 && std::string_view(argv[4]) == "--groups";
  if ((argc != 4 && !uses_groups) || std::string_view(argv[3]).starts_with("--")) {
    std::cerr << "usage: viewer MODEL.obj CREASE_DEGREES PICTURE.pgm [--groups]\n";
    return 2;
  }

  view(argv[1], argv[2], argv[3], uses_groups);
} catch (const std::exception &error) {
  std::cerr << "viewer: " << error.what() << "\n";
  return 1;
}
